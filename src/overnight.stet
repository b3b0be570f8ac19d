// A proposal follows the calendar, so a build's dates can change when nobody has touched it. Each
// real build is looked at as its day begins, and whatever has changed is mailed.
import server/backend { Tx }
import server/jobs
import ./access
import ./build { Build }
import ./letters
import ./state { database, State, Watch }

// Runs until the server stops.
pub fn keep_watch() {
  jobs.when_due(database, db => db.watches.times(it => it.due), start_day)
}

// The letters and the next watch are saved in one change, so a restart can't lose them or write
// them again.
pub fn start_day(edit db: State, edit tx: Tx, build_id: Str) {
  claim identical(db.builds, old db.builds)

  build = access.watched_build(db, build_id)
  catch_up(edit db, edit tx, build)
}

// Mails what the days have changed since the build was last looked at. A save begins with this,
// since it may come before `start_day` does.
pub fn catch_up(edit db: State, edit tx: Tx, saved: Build) {
  claim identical(db.builds, old db.builds)

  (told_on, today) =
    (saved.today(db.watches.get(saved.id)?.told_at else tx.now), saved.today(tx.now))
  if told_on < today {
    letters.tell_of_lapses(edit db, edit tx, saved, told_on, today)
  }

  watch(edit db, saved, tx.now)
}

// A sample is never watched, and so sends no mail.
pub fn watch(edit db: State, build: Build, told_at: Moment) {
  if build.is_sample { return }
  db.watches.put(build.id, Watch { told_at, due: build.end_of_day(told_at) })
}
