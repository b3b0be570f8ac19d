// Accepting a job's dates, releasing them, and marking the job as done.
import calls { Seen }
import server/backend { Tx, User }
import ../share/days { Day, listed }
import ./access
import ./build { Build }
import ./changes
import ./jobs { JobDates, dates_of }
import ./plan { Job }
import ./reserving { releasable_days, visit_of }
import ./state { State }

// `days` leaves out any that are recorded, since those aren't the contractor's to accept.
pub data Proposal { job_id: Text, title: Text, days: List<Day> }

// This reserves the new days and frees the old ones in one step.
export mutation accept(
  user: User,
  edit db: State,
  edit tx: Tx,
  build_id: Text,
  seen: Seen<Proposal>,
) {
  var build = access.joined_build(db, user, build_id)
  job = access.open_job(build, seen.value.job_id)
  _ = access.own_place(user, build, job.contractor_id)
  today = build.today(tx.now)
  visit = visit_of(build.plan, job, today)
  proposed = job.unrecorded(visit.days)
  if visit.status is :booked and proposed == seen.value.days { return }
  if visit.status is not :proposed { fail calls.invalid("Those dates are no longer proposed.") }
  seen.check_unchanged(
    Proposal { job_id: job.id, title: job.title, days: proposed },
    message: "The proposal has changed since you saw it. Have another look before you accept.",
  )

  build.plan.put_job(reserving.accepted(build.plan, job, visit, today))
  changes.save(user, edit db, edit tx, build, "accepted {listed(proposed)} for “{job.title}”")
  withdraw_elsewhere(user, edit db, edit tx, build, proposed)
}

// A contractor may offer one day to several builds, and the first one to book it gets it.
fn withdraw_elsewhere(user: User, edit db: State, edit tx: Tx, booked_at: Build, taken: [Day]) {
  rivals = access.rivals_of(db, user, booked_at)
  for done, other in rivals {
    invariant every later in rivals[done..] { identical(db.saved_build(later.id), some(later)) }

    var contractor =
      copy (other.plan.crew.first_where(it => access.is_contractor(user, it)) else continue)
    withdrawn = contractor.offered.filter(day => taken.has(day))
    if withdrawn.is_empty() { continue }
    contractor.offered.retain(day => not taken.has(day))
    var build = copy other
    build.plan.put_contractor(contractor)
    changes.save_free_days(user, edit db, edit tx, build, "withdrew {listed(withdrawn)}")
  }
}

export mutation release(
  user: User,
  edit db: State,
  edit tx: Tx,
  build_id: Text,
  seen: Seen<JobDates>,
) {
  var build = access.own_build(db, user, build_id)
  var job = access.open_job(build, seen.value.job_id)
  seen.check_unchanged(dates_of(job))
  today = build.today(tx.now)
  visit = visit_of(build.plan, job, today)
  freed = releasable_days(job, visit, today)
  if freed.is_empty() { fail calls.invalid("“{job.title}” has no dates to release.") }

  job.reserved.retain(day => not freed.has(day))
  build.plan.put_job(job)
  changes.save(user, edit db, edit tx, build, "released {listed(freed)} from “{job.title}”")
}

// A job that ends early frees the days that it didn't need.
export mutation mark_done(
  user: User,
  edit db: State,
  edit tx: Tx,
  build_id: Text,
  seen: Seen<JobDates>,
) {
  var build = access.own_build(db, user, build_id)
  var job = access.open_job(build, seen.value.job_id)
  seen.check_unchanged(dates_of(job))
  today = build.today(tx.now)
  check_can_finish(build, job)
  is_booked = visit_of(build.plan, job, today).status is :booked
  job.reserved.retain(day => day <= today or job.recorded.has(day))
  if not is_booked or (job.reserved.is_empty() and job.recorded.is_empty()) {
    fail calls.invalid("A job can only be marked as done once its booking has begun.")
  }

  job.is_done = true
  build.plan.put_job(job)
  changes.save(user, edit db, edit tx, build, "marked “{job.title}” as done")
}

pub fn check_can_finish(build: Build, job: Job) {
  for link in job.links {
    before = access.job(build, link.job_id)
    if not before.is_done { fail calls.invalid("Mark “{before.title}” as done first.") }
  }
}

export mutation reopen(user: User, edit db: State, edit tx: Tx, build_id: Text, job_id: Text) {
  var build = access.own_build(db, user, build_id)
  var job = access.job(build, job_id)
  if not job.is_done { return }
  _ = access.contractor(build, job.contractor_id)
  for later in build.plan.jobs {
    if later.is_done and later.links.any(link => link.job_id == job_id) {
      fail calls.invalid("Reopen “{later.title}” first.")
    }
  }

  job.is_done = false
  build.plan.put_job(job)
  changes.save(user, edit db, edit tx, build, "reopened “{job.title}”")
}
