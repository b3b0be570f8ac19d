// The homeowner's list of jobs: who does each, how long it takes and what has to come first.
import calls { Edit, Seen }
import time
import server/backend { Tx, User }
import ../share/days { Day, date_of, horizon }
import ./access
import ./build { Build }
import ./changes
import ./ordering
import ./plan { Job, Label, Link, Note, WorkDays }
import ./reserving
import ./state { State }

const max_jobs = 60

pub data JobDetails {
  title: Label,
  contractor_id: Text,
  length: WorkDays = 1,
  not_before: time.Date? = none,
  links: List<Link> = [],
  note: Note = "",
}

// A job's dates as someone saw them when they decided something about it.
pub data JobDates { job_id: Text, title: Text, reserved: List<Day> }

pub fn details_of(job: Job) -> JobDetails {
  Job { title, contractor_id, length, links, note, .. } = job
  JobDetails { title, contractor_id, length, not_before: job.not_before.map(date_of), links, note }
}

pub fn dates_of(job: Job) -> JobDates {
  JobDates { job_id: job.id, title: job.title, reserved: job.reserved }
}

// Returns the new job's id.
export mutation add(
  user: User,
  edit db: State,
  edit tx: Tx,
  build_id: Text,
  details: JobDetails,
) -> Text {
  var build = access.own_build(db, user, build_id)
  if build.plan.jobs.size >= max_jobs {
    fail calls.invalid("A build can have up to {max_jobs} jobs.")
  }

  blank = Job { id: tx.new_id(), title: details.title, contractor_id: details.contractor_id }
  check_details(build, blank, details, build.today(tx.now))
  build.plan.jobs.push(with_details(blank, details))
  build.last_delay = none
  changes.save(user, edit db, edit tx, build, "added “{details.title}”")
  blank.id
}

export mutation update(
  user: User,
  edit db: State,
  edit tx: Tx,
  build_id: Text,
  id: Text,
  change: Edit<JobDetails>,
) -> JobDetails {
  var build = access.own_build(db, user, build_id)
  var job = access.open_job(build, id)
  details = change.over(details_of(job))
  today = build.today(tx.now)
  check_details(build, job, details, today)
  if JobDetails { ..details, title: job.title, note: job.note } != details_of(job) {
    build.last_delay = none
  }

  if details.contractor_id != job.contractor_id {
    check_is_released(build, job, today)
    job.reserved = []  // Whatever was worked is done again by the new contractor.
  }

  build.plan.put_job(with_details(job, details))
  spec edited = build.plan
  build.plan.jobs = ordering.ordered(build.plan.jobs)
    else fail calls.invalid("That would make “{details.title}” wait for itself.")

  // Putting the jobs in order changes none of them, which `changes.save` needs to know.
  prove every it in edited.jobs { build.plan.jobs.has(it) }
  prove every it in build.plan.jobs { edited.jobs.has(it) }

  reserving.free_spare_days(edit build.plan, job, today)
  changes.save(user, edit db, edit tx, build, "edited “{details.title}”")
  details
}

export mutation delete(
  user: User,
  edit db: State,
  edit tx: Tx,
  build_id: Text,
  seen: Seen<JobDates>,
) {
  var build = access.own_build(db, user, build_id)
  job = access.open_job(build, seen.value.job_id)
  seen.check_unchanged(dates_of(job))
  build.plan.jobs = ordering.without(build.plan.jobs, job)
  build.last_delay = none
  changes.save(user, edit db, edit tx, build, "deleted “{job.title}”")
}

fn with_details(job: Job, details: JobDetails) -> Job {
  JobDetails { title, contractor_id, length, links, note, .. } = details
  not_before = details.not_before?.day_number()
  Job { ..job, title, contractor_id, length, not_before, links, note }
}

fn check_details(build: Build, job: Job, details: JobDetails, today: Day) {
  _ = access.contractor(build, details.contractor_id)

  // A date that was saved long ago can stay.
  start = details.not_before?.day_number()
  if start != job.not_before and start is some(day) and (Int(day) - today).abs() > horizon {
    fail calls.invalid("Choose a date within a year.", field: "not_before")
  }

  if details.links.any(link => build.plan.job(link.job_id) is none) {
    fail calls.invalid("One of the jobs that it comes after has been deleted.")
  }

  if Set.of(details.links.map(link => link.job_id)).size < details.links.size {
    fail calls.invalid("List each job that it comes after only once.")
  }
}

fn check_is_released(build: Build, job: Job, today: Day) {
  visit = reserving.visit_of(build.plan, job, today)
  if reserving.releasable_days(job, visit, today).is_empty() { return }
  name = access.contractor(build, job.contractor_id).name
  fail calls.invalid("Release {name}'s dates before you give this job to someone else.")
}
