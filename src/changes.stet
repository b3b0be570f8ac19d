// Saves a build, adds an entry to its history and tells its crew.
import server/backend { Tx, User }
import server/private_rows { Private }
import ./access
import ./account
import ./build { Build, Entry }
import ./forecast { finish, forecast }
import ./letters
import ./news { Change, Origin, Outlook }
import ./overnight
import ./rules_spec { may_record, may_save }
import ./state { State }

const max_entries = 500

// `deed` finishes a sentence that begins with the user's name, as in "added “Framing”".
pub fn save(user: User, edit db: State, edit tx: Tx, build: Build, deed: Str) {
  proved require may_save(db.saved_build(build.id), build, user.id, tx.now)
  claim if succeeds { identical(db.saved_build(build.id), some(build)) }
  claim db.builds.differs_only_at(old db.builds, build.id)

  saved = access.visible_build(db, user, build.id) else build
  db.put_build(user, tx, build)
  origin: Origin = if access.is_homeowner(user, build) { :homeowner } else { :contractor }
  announce(user, edit db, edit tx, origin, saved, build, deed)
}

// Saves the homeowner's record of the days that this job was worked.
pub fn save_record(user: User, edit db: State, edit tx: Tx, build: Build, job_id: Str, deed: Str) {
  proved require db.saved_build(build.id) is some(was)
    and was.homeowner_id == user.id
    and may_record(was, build, job_id, was.today(tx.now))
  claim if succeeds { identical(db.saved_build(build.id), some(build)) }
  claim db.builds.differs_only_at(old db.builds, build.id)

  saved = access.own_build(db, user, build.id)
  db.put_record(user, tx, build, job_id)
  announce(user, edit db, edit tx, :record(job_id), saved, build, deed)
}

// Writes the mail and the history for a change from `saved` to `build`.
fn announce(
  user: User,
  edit db: State,
  edit tx: Tx,
  origin: Origin,
  saved: Build,
  build: Build,
  deed: Str,
) {
  claim identical(db.builds, old db.builds)

  overnight.catch_up(edit db, edit tx, saved)

  // A new time zone can change what day it is, and when the next begins.
  overnight.watch(edit db, build, tx.now)
  change = Change {
    origin,
    was: Outlook(saved, saved.today(tx.now)),
    now: Outlook(build, build.today(tx.now)),
  }

  letters.tell_of_save(edit db, edit tx, change)
  entry = Entry {
    at: tx.now,
    text: "{account.name_of(db, user.id)} {deed}",
    finish_was: finish(change.was.visits),
    finish: finish(change.now.visits),
  }

  db.history.insert((build.id, tx.new_id()), Private(build.id, entry))
  if db.history.count_under(build.id) > max_entries {
    for key in db.history.all().under(build.id).limit(1).keys() { db.history.remove(key) }
  }
}

// Contractors tap many days, so those only go in the history if they move a job.
pub fn save_free_days(user: User, edit db: State, edit tx: Tx, build: Build, deed: Str) {
  proved require may_save(db.saved_build(build.id), build, user.id, tx.now)
  claim if succeeds { identical(db.saved_build(build.id), some(build)) }
  claim db.builds.differs_only_at(old db.builds, build.id)

  was = access.joined_build(db, user, build.id)
  today = build.today(tx.now)
  if forecast(was.plan, today) == forecast(build.plan, today) {
    overnight.catch_up(edit db, edit tx, was)
    db.put_build(user, tx, build)
  } else {
    save(user, edit db, edit tx, build, deed)
  }
}

pub fn delete(user: User, edit db: State, edit tx: Tx, build: Build) {
  proved require db.saved_build(build.id)?.homeowner_id == user.id

  letters.tell_of_deletion(edit db, edit tx, build)
  db.remove_build(user, build.id)
  db.watches.remove(build.id)
  db.unmailed.remove(build.id)
  for key in db.history.all().under(build.id).keys() { db.history.remove(key) }
}
