// What each step of changes.tests should do, worked out from NOTES.md and from what the homeowners
// were shown before it. It calls none of the server's code. A contractor has one name at both
// builds.
import ../share/days { Day }
import ../share/setback { Setback }
import ./jobs { JobDetails }
import ./plan { Link }
import ./ripple { Shift }
import ./schedule { JobRow, Schedule }

pub type Soon = Int where -2 <= it <= 12  // days from today
pub type Few = Int where 1 <= it <= 3
pub type Which = Int where 0 <= it <= 5

pub type Act =
  | accept
  | offer(Soon)
  | withdraw(Soon)
  | release
  | start_late(Soon)
  | lose(Soon)
  | overrun(Few)
  | take_back
  | mark_done
  | reopen
  | resize(Few)
  | follow(Which)
  | reassign(Which)
  | annotate
  | add(Which)  // a job for this contractor, after the step's
  | delete
  | dismiss
  | grant_favor  // Its contractor offers the days that the homeowner is told to ask for.
  | let_pass(Few)

pub fn setback_of(act: Act, today: Day) -> Setback? {
  match act {
    :start_late(offset) => :late_start(today + offset)
    :lose(offset) => :lost_days(today + offset, today + offset + 2)
    :overrun(extra) => :overrun(extra)
    else => none
  }
}

pub fn details_after(build: Schedule, job: JobRow, act: Act) -> JobDetails {
  var details = copy job.details
  match act {
    :resize(length) => details.length = length
    :follow(other) => details.links = [Link { job_id: build.jobs[other % build.jobs.size].id }]
    :reassign(other) => details.contractor_id = build.crew[other % 3].id
    :annotate => details.note += "!"
    else => {}
  }

  details
}

pub fn row(build: Schedule, id: Str) -> JobRow {
  copy (build.jobs.first_where(job => job.id == id) else panic("there's no such job"))
}

pub fn offers_of(build: Schedule, name: Str) -> List<Day> {
  build.crew.first_where(it => it.name == name)?.offered else panic("they aren't in the crew")
}

pub fn is_reserved(build: Schedule, name: Str, day: Day) -> Bool {
  build.jobs.any(job => job.contractor.name == name and job.dates.reserved.has(day))
}

pub fn favor_days(build: Schedule) -> List<Day> { build.ripple?.favor?.days else [] }

fn is_or_follows(build: Schedule, id: Str, first_id: Str) -> Bool {
  id == first_id
    or row(build, id).details.links.any(link => is_or_follows(build, link.job_id, first_id))
}

// Whether the step works when the right person takes it.
pub fn is_allowed(build: Schedule, other: Schedule, job: JobRow, act: Act) -> Bool {
  (name, today, is_open) = (job.contractor.name, build.today, job.status is not :done)
  wanted = details_after(build, job, act)
  match act {
    :offer(offset) => offset >= 0 and not is_reserved(other, name, today + offset)
    :withdraw(offset) => not is_reserved(build, name, today + offset)
    :accept => job.status is :proposed | :booked
    :release => not job.releasable.is_empty()
    :start_late(offset) => is_open and job.delays.size < 20 and offset >= 0
    :lose(_) | :overrun(_) => is_open and job.delays.size < 20
    :take_back => is_open and not job.delays.is_empty()
    :mark_done => job.status is :booked
      and job.days[0] <= today
      and job.details.links.all(link => row(build, link.job_id).status is :done)
    :reopen => is_open or not build.jobs.any(later => {
      later.status is :done and later.details.links.any(link => link.job_id == job.id)
    })
    :follow(_) => is_open and not is_or_follows(build, wanted.links[0].job_id, job.id)
    :reassign(_) => is_open and (wanted == job.details or job.releasable.is_empty())
    :resize(_) | :annotate | :delete => is_open
    :grant_favor => favor_days(build).all(day => not is_reserved(other, name, day))
    :add(_) | :dismiss | :let_pass(_) => true
  }
}

// Checks all that a step which worked should have done to its own build.
pub fn check_outcome(before: Schedule, after: Schedule, job: JobRow, act: Act) {
  check_offers(before, after, (name, day, was_offered) => match act {
    :offer(offset) | :withdraw(offset)
      if name == job.contractor.name and day == before.today + offset => act is :offer(_)
    :grant_favor => was_offered or (name == job.contractor.name and favor_days(before).has(day))
    else => was_offered
  })

  if act is :grant_favor and before.ripple?.favor is some(favor) {
    expect after.finish == favor.finish
  }

  growth = match act {
    :add(_) => 1
    :delete => -1
    else => 0
  }

  expect after.jobs.size == before.jobs.size + growth
  if act is :delete {
    check_links_passed_on(before, after, job)
    return
  }

  now = row(after, job.id)
  expect now.details == details_after(before, job, act)
  expect now.dates.reserved == reserved_after(job, now, act, before.today)
  expect (now.status is :done)
    == (act is :mark_done or (job.status is :done and act is not :reopen))
  kept = job.delays[if act is :take_back { 1 } else { 0 }..].map(it => it.setback)
  added: List<Setback> = if setback_of(act, before.today) is some(setback) { [setback] } else { [] }
  expect now.delays.map(it => it.setback) == kept + added
}

fn reserved_after(was: JobRow, now: JobRow, act: Act, today: Day) -> List<Day> {
  held = was.dates.reserved
  if act is :accept { return was.days }
  if act is :release { return held.filter(day => not was.releasable.has(day)) }
  if act is :mark_done { return held.filter(day => day <= today) }
  if now.contractor.id != was.contractor.id { return [] }
  suits_it = now.status is not :waiting and held.all(day => {
    day >= (now.ready else day) and now.delays.all(delay => match delay.setback {
      :late_start(earliest) => day >= earliest
      :lost_days(first, last) => day < first or day > last
      :overrun(_) => true
    })
  })

  if suits_it and now.days_needed < min(was.days_needed, held.size) {
    held[..now.days_needed]
  } else {
    held
  }
}

fn check_links_passed_on(before: Schedule, after: Schedule, gone: JobRow) {
  for later in after.jobs {
    for first in after.jobs {
      expect is_or_follows(after, later.id, first.id) == is_or_follows(before, later.id, first.id)
    }
  }

  expect after.jobs.map(it => it.id) == before.jobs.map(it => it.id).filter(id => id != gone.id)
}

// Accepting days at one build withdraws them from the other. No other step touches that one.
pub fn check_effect_elsewhere(before: Schedule, after: Schedule, job: JobRow, act: Act) {
  if act is not :accept {
    expect after == before
    return
  }

  check_offers(before, after, (name, day, was_offered) => {
    was_offered and not (name == job.contractor.name and job.days.has(day))
  })
}

// Days that have passed unused are left out, since they may be dropped.
fn check_offers(before: Schedule, after: Schedule, should_be_offered: fn(Str, Day, Bool) -> Bool) {
  for member in before.crew {
    now = offers_of(after, member.name)
    for day in before.today..before.today + 60 {
      expect now.has(day) == should_be_offered(member.name, day, member.offered.has(day))
    }
  }
}

// ## The spread of a delay

// The delay whose spread is being shown, and the build just before and after it was recorded.
pub data Latest { job_id: Text, setback: Setback, was: Schedule, at_first: Schedule }

pub fn latest_after(
  latest: Latest?,
  before: Schedule,
  after: Schedule,
  job: JobRow,
  act: Act,
) -> Latest? {
  if setback_of(act, before.today) is some(setback) {
    return Latest { job_id: job.id, setback, was: before, at_first: after }
  }

  is_replanned = act is not :annotate and details_after(before, job, act) != job.details
  if is_replanned or act is :dismiss | :take_back | :add(_) | :delete { none } else { latest }
}

pub fn check_spread(build: Schedule, latest: Latest?) {
  expect (build.ripple is none) == (latest is none)
  (some(spread), some(delay)) = (build.ripple, latest) else return
  expect spread.job_id == delay.job_id
    and spread.cause is :delay(it)
    and it.setback == delay.setback
  expect spread.finish_was == delay.was.finish
  expect spread.finish == as_charged(build, delay).finish
  listed = build.jobs.filter(job => is_listed(build, job, delay))
  expect spread.shifts == listed.map(job => shift_of(build, job, delay))
  if delay.at_first.jobs.map(it => it.days) == delay.was.jobs.map(it => it.days) {
    expect spread.shifts.is_empty() and spread.finish == spread.finish_was
  }

  // The sort is stable, so a tie goes to the job that's higher in the list.
  ranked = spread.shifts
    .filter(it => it.slip > it.arrived)
    .sorted_by(it => (not it.holds_up_finish, it.arrived - it.slip))
  expect spread.biggest_jump == ranked.first()

  favor = spread.favor else return
  asked = row(build, spread.biggest_jump?.job_id else never).contractor.name
  expect not favor.days.is_empty() and build.finish is some(finish) and favor.finish < finish
  for day in favor.days {
    expect day >= build.today and days.weekday_name(day) is not "Sat" | "Sun"
    expect not offers_of(build, asked).has(day)
  }
}

fn is_listed(build: Schedule, job: JobRow, delay: Latest) -> Bool {
  was = row(delay.was, job.id).days
  if was.is_empty() or was == job.days { return false }
  row(delay.at_first, job.id).days != was or job.details.links.any(link => {
    still_fits = clears_on(build, link) is some(first) and first <= was[0]
    not still_fits and is_listed(build, row(build, link.job_id), delay)
  })
}

// The build with each job that isn't listed on its dates from before the delay.
fn as_charged(build: Schedule, delay: Latest) -> Schedule {
  jobs = build.jobs.map(job => if is_listed(build, job, delay) {
    copy job
  } else {
    row(delay.was, job.id)
  })

  is_known = jobs.all(job => not job.days.is_empty())
  Schedule {
    ..build,
    jobs,
    finish: if is_known { jobs.flat_map(job => job.days).max() } else { none },
  }
}

fn shift_of(build: Schedule, job: JobRow, delay: Latest) -> Shift {
  was = row(delay.was, job.id).days
  arrived = if job.id == delay.job_id {
    match delay.setback {
      :late_start(earliest) => max(0, Int(earliest) - was[0])
      :lost_days(first, last) =>
        Int(last) + 1 - (was.first_where(day => first <= day <= last) else (last + 1))
      :overrun(extra) => extra
    }
  } else {
    max(
      0,
      (could_start(build, job) else 0) - (could_start(delay.was, row(delay.was, job.id)) else 0),
    )
  }

  slip = if job.days.last() is some(end) { Int(end) - was[was.size - 1] } else { 0 }
  Shift {
    job_id: job.id,
    was,
    now: job.days,
    arrived,
    slip,
    holds_up_finish: holds_up_finish(build, as_charged(build, delay), job.id, delay),
  }
}

// The first day after the wait for this link. It's none if that job has no dates.
fn clears_on(build: Schedule, link: Link) -> Int? {
  Int(try row(build, link.job_id).days.last()) + link.wait + 1
}

fn could_start(build: Schedule, job: JobRow) -> Int? {
  var first = 0
  for link in job.details.links { first = max(first, try clears_on(build, link)) }

  first
}

// This is about the finish that's charged to the delay.
fn holds_up_finish(build: Schedule, charged: Schedule, id: Str, delay: Latest) -> Bool {
  finish = charged.finish else return false
  row(charged, id).days.has(finish) or charged.jobs.any(later => later.details.links.any(link => {
    link.job_id == id
      and clears_on(charged, link) == could_start(build, later)
      and (later.days.last() else never) > (row(delay.was, later.id).days.last() else 0)
      and holds_up_finish(build, charged, later.id, delay)
  }))
}
