// The homeowner's list of jobs: who does each, how long it takes and what has to come first.
import calls { Edit, Seen }
import time
import server/backend { Now, Tx, User }
import ../share/days { Day, counted, date_of, horizon, listed }
import ./access
import ./build { Build }
import ./changes
import ./forecast_spec { days_to_place }
import ./ordering
import ./plan { Job, Label, Link, Note, WorkDays }
import ./reserving
import ./rules_spec { ids_differ, is_released, keeps_dates, may_save }
import ./state { State }

const max_jobs = 60

pub data JobDetails {
  title: Label,
  contractor_id: Text,
  length: WorkDays = 1,
  not_before: time.Date? = none,
  links: List<Link> = [],
  note: Note = "",
}

// A job's dates as someone saw them when they decided something about it.
pub data JobDates { job_id: Text, title: Text, reserved: List<Day>, recorded: List<Day> }

pub fn details_of(job: Job) -> JobDetails {
  Job { title, contractor_id, length, links, note, .. } = job
  JobDetails { title, contractor_id, length, not_before: job.not_before.map(date_of), links, note }
}

pub fn dates_of(job: Job) -> JobDates {
  JobDates { job_id: job.id, title: job.title, reserved: job.reserved, recorded: job.recorded }
}

// Returns the new job's id.
export mutation add(
  user: User,
  edit db: State,
  edit tx: Tx,
  build_id: Text,
  details: JobDetails,
) -> Text {
  var build = access.own_build(db, user, build_id)
  if build.plan.jobs.size >= max_jobs {
    fail calls.invalid("A build can have up to {max_jobs} jobs.")
  }

  blank = Job { id: tx.new_id(), title: details.title, contractor_id: details.contractor_id }
  check_details(build, blank, details, build.today(tx.now))
  build.plan.jobs.push(with_details(blank, details))
  build.baseline = none
  changes.save(user, edit db, edit tx, build, "added “{details.title}”")
  blank.id
}

// The reserved and recorded days that saving these details would drop. An edit that would be
// refused drops none, and `update` says why.
export query released_by(
  user: User,
  db: State,
  now: Now,
  build_id: Text,
  id: Text,
  details: JobDetails,
) -> List<Day> {
  build = access.own_build(db, user, build_id)
  job = access.open_job(build, id)
  tried = edited(build, job, details, now) catch _ { return [] }
  days_to_confirm(job, tried)
}

// `shown` is the days that she has agreed to release.
export mutation update(
  user: User,
  edit db: State,
  edit tx: Tx,
  build_id: Text,
  id: Text,
  shown: Seen<List<Day>>,
  change: Edit<JobDetails>,
) -> JobDetails {
  claim if succeeds {
    (old db).saved_build(build_id)?.plan.job(id) is some(was)
      and db.saved_build(build_id)?.plan.job(id) is some(now)
      and every day in was.reserved { shown.value.has(day) or now.reserved.has(day) }
      and every day in was.recorded { shown.value.has(day) or now.recorded.has(day) }
  }

  saved = access.own_build(db, user, build_id)
  job = access.open_job(saved, id)
  details = change.over(details_of(job))
  build = edited(saved, job, details, tx.now)
  released = days_to_confirm(job, build)
  if not released.is_empty() {
    shown.check_unchanged(
      released,
      message: "The dates have changed, and this would now release {listed(released)}. Have another look before you save.",
    )
  }

  changes.save(user, edit db, edit tx, build, "edited “{details.title}”")
  details
}

fn edited(saved: Build, was: Job, details: JobDetails, now: Moment) -> Build {
  proved require saved.plan.jobs.has(was) and not was.is_done
  claim if succeeds {
    result.id == saved.id and may_save(saved, result, saved.homeowner_id, now)
  }

  var build = copy saved, job = copy was
  today = build.today(now)
  check_details(build, job, details, today)
  if JobDetails { ..details, title: job.title, note: job.note } != details_of(job) {
    build.baseline = none
  }

  if details.contractor_id != job.contractor_id {
    check_is_released(build, job, today)

    // Whatever was worked is done again by the new contractor.
    (job.reserved, job.recorded) = ([], [])
  }

  changed = with_details(job, details)
  check_covers_record(changed)
  build.plan.put_job(changed)
  spec unordered = build.plan
  build.plan.jobs = ordering.ordered(build.plan.jobs)
    else fail calls.invalid("That would make “{details.title}” wait for itself.")

  // Putting the jobs in order changes none of them, which `may_save` depends on.
  prove every it in unordered.jobs { build.plan.jobs.has(it) }
  prove every it in build.plan.jobs { unordered.jobs.has(it) }

  reserving.free_surplus_days(edit build.plan, job, today)
  prove if ids_differ(saved.plan) and ids_differ(build.plan) {
    every it in build.plan.jobs {
      if it.id == was.id {
        it.delays == was.delays
          and (keeps_dates(was, it) or is_released(saved, build, was, it, today))
      } else {
        saved.plan.jobs.has(it)
      }
    }
  }

  build
}

// The days that she's asked about. An edit only changes a record by giving its job away, and the
// job then loses all of its days.
fn days_to_confirm(was: Job, build: Build) -> List<Day> {
  claim if build.plan.job(was.id) is some(now) {
    every day in was.reserved { result.has(day) or now.reserved.has(day) }
      and every day in was.recorded { result.has(day) or now.recorded.has(day) }
  }

  keeps_record = build.plan.job(was.id)?.recorded == was.recorded
  if keeps_record {
    reserving.released_days(was, build.plan)
  } else {
    was.with_record(was.booking())
  }
}

export mutation delete(
  user: User,
  edit db: State,
  edit tx: Tx,
  build_id: Text,
  seen: Seen<JobDates>,
) {
  var build = access.own_build(db, user, build_id)
  job = access.open_job(build, seen.value.job_id)
  seen.check_unchanged(dates_of(job))
  build.plan.jobs = ordering.without(build.plan.jobs, job)
  build.baseline = none
  changes.save(user, edit db, edit tx, build, "deleted “{job.title}”")
}

fn with_details(job: Job, details: JobDetails) -> Job {
  JobDetails { title, contractor_id, length, links, note, .. } = details
  not_before = details.not_before?.day_number()
  Job { ..job, title, contractor_id, length, not_before, links, note }
}

fn check_details(build: Build, job: Job, details: JobDetails, today: Day) {
  _ = access.contractor(build, details.contractor_id)

  // A date that was saved long ago can stay.
  start = details.not_before?.day_number()
  if start != job.not_before and start is some(day) and (Int(day) - today).abs() > horizon {
    fail calls.invalid("Choose a date within a year.", field: "not_before")
  }

  if details.links.any(link => build.plan.job(link.job_id) is none) {
    fail calls.invalid("One of the jobs that it comes after has been deleted.")
  }

  if Set.of(details.links.map(link => link.job_id)).size < details.links.size {
    fail calls.invalid("List each job that it comes after only once.")
  }
}

pub fn check_covers_record(job: Job) {
  claim succeeds == (days_to_place(job) >= 0)

  if job.days_left() >= 0 { return }
  fail calls.invalid(
    "“{job.title}” has {counted(job.recorded.size)} recorded as worked, so it can't be shorter than that."
  )
}

fn check_is_released(build: Build, job: Job, today: Day) {
  visit = reserving.visit_of(build.plan, job, today)
  if reserving.releasable_days(job, visit, today).is_empty() { return }
  name = access.contractor(build, job.contractor_id).name
  fail calls.invalid("Release {name}'s dates before you give this job to someone else.")
}
