// Brings what earlier releases saved up to date. Older baselines are upgraded as they're read,
// in ripple_upgrades.stet.
import server/backend { Tx }
import server/jobs { Queue }
import server/rules
import ./access
import ./letters { Letter }
import ./outbox { Letters }
import ./overnight
import ./state { database, State }

// This runs at each start, before anything is served or sent.
pub fn run() {
  database.change(rules.no_caller(), (db, tx) => line_up_older_letters(edit db, edit tx))
  database.change(rules.no_caller(), (db, tx) => watch_older_builds(edit db, tx.now))
}

// Earlier releases queued each letter under whoever caused it. This puts any that are still to go
// in their lines. One about a deleted build names no build, so its subject has to tell.
fn line_up_older_letters(edit db: State, edit tx: Tx) {
  var older = List<jobs.Job<Letter>>()
  for sender in db.names.all().keys() {
    // allow(mass-assignment): only this server writes the jobs
    while Letters {}.first_for(tx, sender) is some(job) {
      Letters {}.cancel(edit tx, job)
      older.push(job)
    }
  }

  unsent = older.sorted_by(job => job.added_at).map(job => job.value)
  for letter in unsent {
    linked = unsent.first_where(it => {
      it.to == letter.to and it.subject == letter.subject and it.build_id is not none
    })

    outbox.add(edit db, edit tx, letter.build_id else (linked?.build_id else ""), letter)
  }
}

// Earlier releases kept no watches. They last told a crew its dates when they last added to its
// history.
fn watch_older_builds(edit db: State, now: Moment) {
  for id in db.builds.all().keys() {
    if db.watches.has(id) { continue }
    (build, told_at) = (access.watched_build(db, id), access.last_changed(db, id) else now)
    overnight.watch(edit db, build, told_at)
  }
}
