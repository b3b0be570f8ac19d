// The mail about builds: an invitation, and any news of the dates. A letter is saved in the change
// that causes it, and outbox.stet sends it afterwards.
import calls
import email { Email }
import json { Json }
import time
import server/backend { Tx }
import ../share/days { Day }
import ./account
import ./build { Build }
import ./crew
import ./news { Outlook }
import ./outbox
import ./plan { Contractor, Plan }
import ./state { MailCount, State }
import ./unmailed

// Anyone can join and invite any address, so this keeps the site from being used for spam.
const max_per_day = 100

// `build_id` is the build to link to, or none for the first screen. outbox.stet fills in `line`.
pub data Letter { to: Email, subject: Text, text: Text, build_id: Text?, line: Text = "" }

pub Letter is Json { is_saved = true }

pub fn invite(edit db: State, edit tx: Tx, build: Build, contractor: Contractor) {
  if is_at_limit(db, tx) {
    fail calls.invalid("You've sent all the mail that you can today. Invite them tomorrow.")
  }

  homeowner = account.name_of(db, build.homeowner_id)
  post(edit db, edit tx, build.id, Letter {
    to: contractor.email,
    subject: "You're invited to a build",
    text: "{homeowner} has invited you to {build.name} ({contractor.trade}). To offer your free days, sign in or create an account with this address.",
    build_id: none,
  })
}

// Tells each contractor what a save means for them.
pub fn tell_of_save(edit db: State, edit tx: Tx, change: news.Change) {
  (build, favor) = (change.now.build, change.new_favor())
  for contractor in build.plan.crew {
    if not is_told(contractor, tx) { continue }
    releases = news.releases_for(contractor.id, change.was.build.plan, build.plan, change.now.today)
    var sentences = releases + change.moves_for(contractor.id)
    if change.record_for(contractor.id) is some(record) { sentences.insert(0, record) }
    if sentences.is_empty() { continue }
    if favor is some((asked_id, asked)) and asked_id == contractor.id {
      sentences.push(asked.sentence())
    }

    // Past the limit, the homeowner is asked to phone them. A release still goes, since it may
    // leave nothing to look at. It can't be spam, as it's of days that they accepted.
    if releases.is_empty() and is_at_limit(db, tx) {
      unmailed.add(edit db, build, contractor.id)
    } else {
      post(edit db, edit tx, build.id, about_dates(build, contractor.email, sentences))
    }
  }
}

// Deleting a build releases all of its days, so these go past the limit too.
pub fn tell_of_deletion(edit db: State, edit tx: Tx, build: Build) {
  today = build.today(tx.now)
  for contractor in build.plan.crew {
    releases = news.releases_for(contractor.id, build.plan, Plan {}, today)
    if releases.is_empty() or not is_told(contractor, tx) { continue }
    letter = about_dates(build, contractor.email, releases)
    post(edit db, edit tx, build.id, Letter { ..letter, build_id: none })
  }
}

// Tells the homeowner and her crew what a new day has changed. Nobody caused these letters, so they
// go straight to the outbox, and count toward no limit.
pub fn tell_of_lapses(edit db: State, edit tx: Tx, build: Build, told_on: Day, today: Day) {
  change = news.Change {
    origin: :new_day,
    was: Outlook(build, told_on),
    now: Outlook(build, today),
  }

  if change.was.visits == change.now.visits { return }
  var for_homeowner = change.lapses()
  for contractor in build.plan.crew {
    sentences = change.moves_for(contractor.id)
    if contractor.is_user(build.homeowner_id) {
      for_homeowner += sentences
    } else if contractor.standing is :joined(_) and not sentences.is_empty() {
      outbox.add(edit db, edit tx, build.id, about_dates(build, contractor.email, sentences))
    }
  }

  if crew.address_of(tx.members.get(build.homeowner_id)) is some(address) {
    outbox.add(edit db, edit tx, build.id, about_dates(build, address, for_homeowner))
  }
}

// Nobody is told of their own change.
fn is_told(contractor: Contractor, tx: Tx) -> Bool {
  contractor.standing is :joined(_) and not contractor.is_user(tx.user_id)
}

fn about_dates(build: Build, to: Email, sentences: [Text]) -> Letter {
  subject = "Your dates at {build.name.words().list().join(" ")}"
  Letter { to, subject, text: sentences.join("\n"), build_id: build.id }
}

fn is_at_limit(db: State, tx: Tx) -> Bool { mail_today(db, tx).sent >= max_per_day }

// How much mail the user has caused today.
fn mail_today(db: State, tx: Tx) -> MailCount {
  day = time.date(tx.now).day_number()
  if db.mail_counts.get(tx.user_id) is some(count) and count.day == day { return count }
  MailCount { day, sent: 0 }
}

// Adds a letter to the outbox, and counts it toward the user's limit.
fn post(edit db: State, edit tx: Tx, build_id: Str, letter: Letter) {
  (sender, count) = (copy tx.user_id, mail_today(db, tx))
  db.mail_counts.put(sender, MailCount { ..count, sent: count.sent + 1 })
  outbox.add(edit db, edit tx, build_id, letter)
}
