// What the server saves, and the rules that it follows. Rows are held in memory, and each change is
// synced to a log on disk before the reply is sent.
import server/backend { User }
import server/members
import server/private_rows { Private, Reader, read_as }
import server/saved_state
import server/store
import ./build { Build, Entry }
import ./consent
import ./outbox { Line, LineIndexes }
import ./plan { Plan }
import ./roles { Role }
import ./rules
import ./rules_spec { may_record, may_save }

// A form shows the message that follows each `where`.
pub type UserName = Text
  where not it.is_blank() and it.char_count() <= 100, "Enter a name of up to 100 characters."

// How many letters someone has caused on their latest day of doing so, in UTC.
pub data MailCount { day: Int, sent: Int }

// People have been told a build's dates as they stood at `told_at`, and that day ends at `due`.
pub data Watch { told_at: Moment, due: Moment }

pub data WatchIndexes { due: store.Due }

pub WatchIndexes is store.Indexes<Text, Watch> {
  fn add_keys(edit self, _id: Text, watch: Watch) { @due.add(watch.due) }
}

pub type State {
  // By user id. Show these to others, and not email addresses.
  pub names: store.Table<Text, UserName> = store.Table(),

  // By id, which is also each row's owner. access.stet says who may look inside. Other modules can
  // only change it through `put_build`, `put_record` and `remove_build`.
  pub readonly builds: store.Table<Text, Private<Build>, store.InMemory, BuildIndexes> =
    store.Table(),

  // By build and id, oldest first.
  pub history: store.Table<(Text, Text), Private<Entry>> = store.Table(),

  pub mail_counts: store.Table<Text, MailCount> = store.Table(),  // by user id

  // By build id.
  pub watches: store.Table<Text, Watch, store.InMemory, WatchIndexes> = store.Table(),

  // By build id, the ids of the contractors whose news was held back by the limit on mail.
  pub unmailed: store.Table<Text, List<Text>> = store.Table(),

  // By build and address, the letters that are waiting for an earlier one to go.
  pub lines: store.Table<Text, Line, store.InMemory, LineIndexes> = store.Table(),
}

pub State is store.Tables

// The build that's saved under this id, for claims.
pub spec fn State.saved_build(self, id: Str) -> Build? { @builds.row(id)?.read(read_as(id)) }

// Each caller has to prove that it keeps the rules, so that goes for a mutation that's added later.
pub fn State.put_build(edit self, user: User, tx: saved_state.Tx, build: Build) {
  proved require may_save(@saved_build(build.id), build, user.id, tx.now)
  claim identical(@saved_build(build.id), some(build))
  claim @builds.differs_only_at(old @builds, build.id)

  @builds.put(build.id, Private(build.id, build))
}

// The same, for the homeowner's record of the days that this job was worked.
pub fn State.put_record(edit self, user: User, tx: saved_state.Tx, build: Build, job_id: Str) {
  proved require @saved_build(build.id) is some(was)
    and was.homeowner_id == user.id
    and may_record(was, build, job_id, was.today(tx.now))
  claim identical(@saved_build(build.id), some(build))
  claim @builds.differs_only_at(old @builds, build.id)

  @builds.put(build.id, Private(build.id, build))
}

pub fn State.remove_build(edit self, user: User, id: Str) {
  proved require @saved_build(id)?.homeowner_id == user.id

  @builds.remove(id)
}

pub data BuildIndexes {
  member: store.Index<Text>,
  invited: store.Index<Text>,

  // By user and day. It's unique, so nobody can be booked at two builds on one day.
  booked: store.Index<(Text, Int)>,
}

pub BuildIndexes is store.Indexes<Text, Private<Build>> {
  fn add_keys(edit self, _id: Text, stored: Private<Build>) {
    build = stored.read_for_index(@member)
    @member.add(build.homeowner_id)
    for contractor in build.plan.crew {
      match contractor.standing {
        :joined(user_id) if user_id != build.homeowner_id => @member.add(user_id)
        :invited => @invited.add("{contractor.email}")
        else => {}
      }
    }

    if build.is_sample { return }
    for job in build.plan.jobs {
      some(:joined(user_id)) = build.plan.contractor(job.contractor_id)?.standing else continue
      for day in job.reserved { @booked.add_unique((user_id, day)) }
    }
  }
}

pub const database = saved_state.Database<State>.new()

// Users sign in with an email address that they've shown is theirs. Their session is in a cookie.
pub const store_options: saved_state.Options = saved_state.Options {
  members: members.Options {
    token_transport: :cookie,
    names: :confirmed_emails,
    // So that an admin who leaves can be removed by another. Any admin can then demote or disable
    // the rest.
    top_role: Role.admin.rank(),
  },
}

pub State is saved_state.Stored {
  keeps_members = true
  keeps_jobs = true
  staff_role = Role.staff.rank()  // The lowest rank for an export that takes `Staff`.

  // This runs after every change, whichever mutation, job or sign-up made it. If a rule is broken,
  // nothing is saved. To add a rule, copy one of these, and test it in state.tests.
  fn rules(before: State, after: State, edit tx: saved_state.Tx) {
    // A new table won't compile until it's listed here. Give it a rule, or write `name: _`.
    State { names, builds, history, mail_counts: _, watches: _, unmailed: _, lines: _ } = after

    only_own_name = names.all_changes(before.names, (member_id, _, _) => member_id == tx.user_id)
    tx.guard_rule(
      "only staff can set someone else's name",
      only_own_name or tx.role >= Role.staff.rank(),
    )

    user_id = copy tx.user_id
    by_homeowner = builds.all_changes(before.builds, (id, old_row, new_row) => {
      reader = read_as(id)
      match (old_row?.read(reader), new_row?.read(reader)) {
        (some(was), some(now)) => rules.only_homeowner_plans(was, now, user_id)
        (some(build), none) | (none, some(build)) => build.homeowner_id == user_id
        (none, none) => false
      }
    })

    tx.guard_rule("only its homeowner starts, plans or deletes a build", by_homeowner)

    joins_self = all_edits(before, after, read_as, (was, now) => {
      rules.people_join_for_themselves(was, now, user_id)
    })

    tx.guard_rule("people join a crew for themselves, and only if invited", joins_self)

    own_days = all_edits(before, after, read_as, (was, now) => {
      rules.contractors_set_own_days(was, now, user_id)
    })

    tx.guard_rule("only a contractor offers or withdraws their days", own_days)

    moment = tx.now
    by_consent = all_edits(before, after, read_as, (was, now) => {
      consent.dates_change_by_consent(was, now, user_id, moment)
    })

    tx.guard_rule("dates stay reserved until new ones are accepted or they're released", by_consent)

    drops_nothing = all_edits(before, after, read_as, (was, now) => {
      consent.delays_drop_no_dates(was.plan, now.plan)
    })

    tx.guard_rule("recording a delay changes nobody's reserved days", drops_nothing)

    are_facts =
      all_edits(before, after, read_as, (was, now) => { consent.records_stay(was, now, moment) })
    tx.guard_rule(
      "a recorded day stays until the record or the job's contractor changes",
      are_facts,
    )

    is_unedited = history.all_changes(
      before.history,
      (_, old_row, new_row) => old_row is none or new_row is none,
    )
    tx.guard_rule("the history isn't rewritten", is_unedited)
  }

  // These are true of every saved build, and a release tests them on the rows that it starts with.
  fn invariants(before: State, after: State, edit checks: saved_state.Checks) {
    in_order = all_edits(before, after, read_as, (_, now) => { rules.jobs_can_be_done(now.plan) })
    checks.guard_rule("each job has a contractor, and none waits for itself", in_order)

    are_sound =
      all_edits(before, after, read_as, (_, now) => { rules.bookings_are_sound(now.plan) })
    checks.guard_rule("each reserved day was offered, and is for just one job", are_sound)

    are_long_enough = all_edits(before, after, read_as, (_, now) => {
      now.plan.jobs.all(job => job.days_left() >= 0)
    })

    checks.guard_rule("no job has more recorded days than it needs", are_long_enough)

    is_made_up =
      all_edits(before, after, read_as, (_, now) => { rules.sample_has_nobody_else(now) })
    checks.guard_rule("nobody else has a part in a sample", is_made_up)

    are_distinct = all_edits(before, after, read_as, (_, now) => { rules.has_unique_ids(now.plan) })
    checks.guard_rule("no two jobs or contractors have the same id", are_distinct)
  }
}

// Tests each build that a change saves, as it was and as it is now. A new one was empty. The
// caller passes `read_as`, since main.stet doesn't let a helper look inside a build by itself.
fn all_edits(
  before: State,
  after: State,
  reader_for: fn(Str) -> Reader,
  is_allowed: fn(Build, Build) -> Bool,
) -> Bool {
  after.builds.all_changes(before.builds, (id, old_row, new_row) => {
    reader = reader_for(id)
    now = new_row?.read(reader) else return new_row is none
    is_allowed(old_row?.read(reader) else Build { ..now, plan: Plan {} }, now)
  })
}
