// What each step of changes.tests should do, worked out from NOTES.md and from what the homeowners
// were shown before it. It calls none of the server's code. A contractor has one name at both
// builds.
import ../share/days { Day }
import ../share/favor { Favor }
import ../share/setback { Setback }
import ./jobs { JobDates, JobDetails }
import ./plan { Link }
import ./records { Effect, Move }
import ./ripple { Shift }
import ./schedule { JobRow, Schedule }

pub type Soon = Int where -2 <= it <= 12  // days from today
pub type Few = Int where 1 <= it <= 3
pub type Position = Int where 0 <= it <= 5  // in the jobs or the crew, going round if they're fewer

pub type Lately = Int where -4 <= it <= 1  // days from today
pub type UpToTwo = Int where 0 <= it <= 2

// She keeps the first few of the days that her form starts with, and picks some of these others.
pub data Picks { keeps: UpToTwo, others: [Lately; 2], adds: UpToTwo, is_finished: Bool }

// A step that's taken on a job. acts.tests plays it, and a test that wants only some kinds draws
// them with a `where`.
pub type Act =
  | accept
  | offer(Soon)
  | withdraw(Soon)
  | release
  | start_late(Soon)
  | lose(Soon)
  | overrun(Few)
  | take_back
  | record(Picks)
  | mark_done
  | reopen
  | resize(Few)
  | follow(Position)
  | reassign(Position)
  | annotate
  | add(Position)  // a job for this contractor, after the step's
  | delete
  | dismiss
  | grant_favor  // Its contractor offers the days that the homeowner is told to ask for.
  | let_pass(Few)

pub fn setback_of(act: Act, today: Day) -> Setback? {
  match act {
    :start_late(offset) => :late_start(today + offset)
    :lose(offset) => :lost_days(today + offset, today + offset + 2)
    :overrun(extra) => :overrun(extra)
    else => none
  }
}

pub fn picked_days(job: JobRow, picks: Picks, today: Day) -> List<Day> {
  kept = job.worked[..min(picks.keeps, job.worked.size)]
  wanted = Set.of(kept + picks.others[..picks.adds].map(offset => Day(today + offset)))
  var picked = List<Day>()
  for day in wanted { picked.push(day) }

  picked.sorted()
}

pub fn details_after(build: Schedule, job: JobRow, act: Act) -> JobDetails {
  var details = copy job.details
  match act {
    :resize(length) => details.length = length
    :follow(other) => details.links = [Link { job_id: build.jobs[other % build.jobs.size].id }]
    :reassign(other) => details.contractor_id = build.crew[other % 3].id
    :annotate => details.note += "!"
    :record(picks) =>
      details.length += max(0, picked_days(job, picks, build.today).size - job.days_needed)
    else => {}
  }

  details
}

pub fn row(build: Schedule, id: Str) -> JobRow {
  copy (build.jobs.first_where(job => job.id == id) else panic("there's no such job"))
}

pub fn offers_of(build: Schedule, name: Str) -> List<Day> {
  build.crew.first_where(it => it.name == name)?.offered else panic("they aren't in the crew")
}

pub fn is_reserved(build: Schedule, name: Str, day: Day) -> Bool {
  build.jobs.any(job => job.contractor.name == name and job.dates.reserved.has(day))
}

pub fn favor_days(build: Schedule) -> List<Day> { build.ripple?.favor?.days else [] }

fn is_or_follows(build: Schedule, id: Str, first_id: Str) -> Bool {
  id == first_id
    or row(build, id).details.links.any(link => is_or_follows(build, link.job_id, first_id))
}

// Whether the step works when the right person takes it.
pub fn is_allowed(build: Schedule, other: Schedule, job: JobRow, act: Act) -> Bool {
  (name, today, is_open) = (job.contractor.name, build.today, job.status is not :done)
  wanted = details_after(build, job, act)
  unworked = job.days_needed - job.dates.recorded.size
  can_finish = job.details.links.all(link => row(build, link.job_id).status is :done)
  match act {
    :offer(offset) => offset >= 0 and not is_reserved(other, name, today + offset)
    :withdraw(offset) => not is_reserved(build, name, today + offset)
    :accept => job.status is :proposed | :booked
    :release => not job.releasable.is_empty()
    :start_late(offset) => is_open and job.delays.size < 20 and offset >= 0
    :lose(_) | :overrun(_) => is_open and job.delays.size < 20
    :take_back => is_open and match job.delays.first()?.setback {
      some(:overrun(extra)) => extra <= unworked
      some(_) => true
      none => false
    }
    :record(picks) => {
      picked = picked_days(job, picks, today)
      is_open
        and picked.all(day => day <= today)
        and (not picks.is_finished or (can_finish and not picked.is_empty()))
    }
    :mark_done => job.status is :booked and job.days[0] <= today and can_finish
    :reopen => is_open or not build.jobs.any(later => {
      later.status is :done and later.details.links.any(link => link.job_id == job.id)
    })
    :follow(_) => is_open and not is_or_follows(build, wanted.links[0].job_id, job.id)
    :reassign(_) => is_open and (wanted == job.details or job.releasable.is_empty())
    :resize(length) => is_open and job.details.length - length <= unworked
    :annotate | :delete => is_open
    :grant_favor => favor_days(build).all(day => not is_reserved(other, name, day))
    :add(_) | :dismiss | :let_pass(_) => true
  }
}

// Checks all that a step which worked should have done to its own build.
pub fn check_outcome(before: Schedule, after: Schedule, job: JobRow, act: Act) {
  check_offers(before, after, (name, day, was_offered) => match act {
    :offer(offset) | :withdraw(offset)
      if name == job.contractor.name and day == before.today + offset => act is :offer(_)
    :grant_favor => was_offered or (name == job.contractor.name and favor_days(before).has(day))
    else => was_offered
  })

  if act is :grant_favor and before.ripple?.favor is some(favor) {
    expect after.finish == favor.finish
  }

  growth = match act {
    :add(_) => 1
    :delete => -1
    else => 0
  }

  expect after.jobs.size == before.jobs.size + growth
  if act is :delete {
    check_links_passed_on(before, after, job)
    return
  }

  now = row(after, job.id)
  expect now.details == details_after(before, job, act)
  expect now.dates.reserved == reserved_after(job, now, act, before.today)
  expect now.dates.recorded == recorded_after(job, now, act, before.today)
  is_finished = act is :mark_done or (act is :record(picks) and picks.is_finished)
  expect (now.status is :done) == (is_finished or (job.status is :done and act is not :reopen))
  if act is :record(_) and is_finished { expect now.days == now.dates.recorded }
  kept = job.delays[if act is :take_back { 1 } else { 0 }..].map(it => it.setback)
  added: List<Setback> = if setback_of(act, before.today) is some(setback) { [setback] } else { [] }
  expect now.delays.map(it => it.setback) == kept + added
}

fn recorded_after(was: JobRow, now: JobRow, act: Act, today: Day) -> List<Day> {
  if act is :record(picks) { return picked_days(was, picks, today) }
  if now.contractor.id == was.contractor.id { was.dates.recorded } else { [] }
}

fn reserved_after(was: JobRow, now: JobRow, act: Act, today: Day) -> List<Day> {
  (held, recorded) = (was.dates.reserved, now.dates.recorded)
  picked = held.filter(day => recorded.has(day))
  if act is :accept {
    return picked + was.days.filter(day => not recorded.has(day))
  }

  if act is :release { return held.filter(day => not was.releasable.has(day)) }
  if act is :mark_done { return held.filter(day => day <= today) }
  if now.contractor.id != was.contractor.id { return [] }
  if act is not :record(_) and now.days_needed >= was.days_needed { return held }

  rest = held.filter(day => not recorded.has(day) and (day >= today or act is not :record(_)))
  left = if now.status is :done { 0 } else { now.days_needed - recorded.size }
  suits_it = now.status is not :waiting and rest.all(day => suits(now, day))
  picked + if left == 0 or (suits_it and left < rest.size) { rest[..left] } else { rest[..] }
}

fn suits(job: JobRow, day: Day) -> Bool {
  day >= (job.ready else day) and job.delays.all(delay => match delay.setback {
    :late_start(earliest) => day >= earliest
    :lost_days(first, last) => day < first or day > last
    :overrun(_) => true
  })
}

// What the contractor's letter has to say of a job that has just lost its booking or run out of
// days, so that they don't come on a day that's off.
pub fn warning_for(was: JobRow, now: JobRow, today: Day) -> Text? {
  title = now.details.title
  off = now.booking.filter(day => day >= today and not suits(now, day))
  match now.status {
    _ if now.status == was.status => none
    :short_of_days if off.is_empty() => "“{title}” needs more free days from you."
    :short_of_days =>
      "“{title}” can no longer stay on {days.listed(off)}, and needs more free days from you."
    _ if now.booking.is_empty() => none
    :proposed =>
      "Can you move “{title}” from {days.listed(now.booking)} to {days.listed(now.planned)}?"
    :waiting => "“{title}” may have to move, since a job before it has no dates."
    :booked | :done => none
  }
}

// What she's shown before a record is saved has to be what it then does.
pub fn check_effect(before: Schedule, after: Schedule, job: JobRow, effect: Effect) {
  kept = row(after, job.id).dates.reserved
  expect effect.lost == job.dates.reserved.filter(day => not kept.has(day))
  expect effect.finish_was == before.finish and effect.finish == after.finish
  expect effect.moves
    == before.jobs
      .map(it => Move {
        job_id: it.id,
        title: it.details.title,
        was: it.days,
        now: row(after, it.id).days,
      })
      .filter(move => move.was != move.now)
}

pub fn check_worked_days(build: Schedule) {
  for job in build.jobs {
    JobDates { reserved, recorded, .. } = job.dates
    passed = reserved.filter(day => day < build.today and suits(job, day) and not recorded.has(day))
    expect job.worked == (recorded + passed).sorted()
    if recorded.size == job.days_needed {
      expect job.status is :booked | :done and job.days == recorded and job.booking.is_empty()
    }
  }
}

fn check_links_passed_on(before: Schedule, after: Schedule, gone: JobRow) {
  for later in after.jobs {
    for first in after.jobs {
      expect is_or_follows(after, later.id, first.id) == is_or_follows(before, later.id, first.id)
    }
  }

  expect after.jobs.map(it => it.id) == before.jobs.map(it => it.id).filter(id => id != gone.id)
}

// Accepting days at one build withdraws them from the other. No other step touches that one.
pub fn check_effect_elsewhere(before: Schedule, after: Schedule, job: JobRow, act: Act) {
  if act is not :accept {
    expect after == before
    return
  }

  check_offers(before, after, (name, day, was_offered) => {
    was_offered and not (name == job.contractor.name and job.planned.has(day))
  })
}

// Days that have passed unused are left out, since they may be dropped.
fn check_offers(before: Schedule, after: Schedule, should_be_offered: fn(Str, Day, Bool) -> Bool) {
  for member in before.crew {
    now = offers_of(after, member.name)
    for day in before.today..before.today + 60 {
      expect now.has(day) == should_be_offered(member.name, day, member.offered.has(day))
    }
  }
}

// ## The spread of a delay

// The delay whose spread is being shown, and the build just before and after it was recorded. It
// has no setback if it's a record of days worked.
pub data Latest { job_id: Text, setback: Setback?, was: Schedule, at_first: Schedule }

pub fn latest_after(
  latest: Latest?,
  before: Schedule,
  after: Schedule,
  job: JobRow,
  act: Act,
) -> Latest? {
  if setback_of(act, before.today) is some(setback) {
    return Latest { job_id: job.id, setback, was: before, at_first: after }
  }

  if act is :record(_) {
    ended = job.days.last() else return latest
    if row(after, job.id).days.last() is some(end) and end <= ended { return latest }
    return Latest { job_id: job.id, setback: none, was: before, at_first: after }
  }

  is_replanned = act is not :annotate and details_after(before, job, act) != job.details
  if is_replanned or act is :dismiss | :take_back | :add(_) | :delete { none } else { latest }
}

pub fn check_spread(build: Schedule, latest: Latest?) {
  expect (build.ripple is none) == (latest is none)
  (some(spread), some(delay)) = (build.ripple, latest) else return
  expect spread.job_id == delay.job_id
  expect delay.setback == if spread.cause is :delay(it) { some(it.setback) } else { none }
  expect spread.finish_was == delay.was.finish
  expect spread.finish == as_charged(build, delay).finish
  listed = build.jobs.filter(job => is_listed(build, job, delay))
  expect spread.shifts == listed.map(job => shift_of(build, job, delay))
  if delay.at_first.jobs.map(it => it.days) == delay.was.jobs.map(it => it.days) {
    expect spread.shifts.is_empty() and spread.finish == spread.finish_was
  }

  // The sort is stable, so a tie goes to the job that's higher in the list.
  ranked = spread.shifts
    .filter(it => it.slip > it.arrived)
    .sorted_by(it => (not it.holds_up_finish, it.arrived - it.slip))
  expect spread.biggest_jump == ranked.first()

  if spread.favor is some(favor) { check_can_be_asked(build, favor) }
}

fn check_can_be_asked(build: Schedule, favor: Favor) {
  asked = row(build, build.ripple?.biggest_jump?.job_id else never).contractor.name
  expect not favor.days.is_empty() and build.finish is some(finish) and favor.finish < finish
  for day in favor.days {
    expect day >= build.today and days.weekday_name(day) is not "Sat" | "Sun"
    expect not offers_of(build, asked).has(day)
  }
}

// `shown` is what this contractor is asked for. If their visit is the biggest jump, it's what the
// homeowner is shown, unless another's spare day could have to do with that.
pub fn check_favor_shown(build: Schedule, contractor_id: Str, shown: Favor?) {
  jump = build.ripple?.biggest_jump
  if jump is none or row(build, jump?.job_id else never).contractor.id != contractor_id {
    expect shown is none
    return
  }

  hers = build.ripple?.favor
  expect build.ripple?.must_ask == (hers is not none and shown?.days != hers?.days)
  hidden = build.crew.filter(it => it.id != contractor_id).flat_map(it => it.spare)
  could_differ = build.finish is some(finish) and hidden.any(day => day < finish)
  if not could_differ { expect shown == hers }
  favor = shown else return
  check_can_be_asked(build, favor)
  expect favor.days.has(favor.finish)
    or build.crew.any(it => it.id == contractor_id and it.offered.has(favor.finish))
    or build.jobs.any(job => job.days.has(favor.finish) or job.dates.reserved.has(favor.finish))
}

// A day is only called the earliest if the contractor has no spare one before it that would do.
pub fn reason_for_jump(build: Schedule, job: JobRow) -> Text {
  name = job.contractor.name
  last = job.planned.last() else return "it was worked on {days.listed(job.dates.recorded)}"
  if job.planned == job.booking { return "{name} has accepted {days.listed(job.booking)}" }
  spare = build.crew.first_where(it => it.name == name)?.spare else never
  expect not spare.any(day => day < last and suits(job, day))
  what = if job.dates.recorded.is_empty() { "it" } else { "the rest" }
  "the earliest that {name} can do {what} is {days.listed(job.planned)}"
}

fn is_listed(build: Schedule, job: JobRow, delay: Latest) -> Bool {
  was = row(delay.was, job.id).days
  if was.is_empty() or was == job.days { return false }
  row(delay.at_first, job.id).days != was or job.details.links.any(link => {
    still_fits = was.all(day => {
      job.dates.recorded.has(day) or (clears_on(build, link) is some(first) and first <= day)
    })

    not still_fits and is_listed(build, row(build, link.job_id), delay)
  })
}

// The build with each job that isn't listed on its dates from before the delay.
fn as_charged(build: Schedule, delay: Latest) -> Schedule {
  jobs = build.jobs.map(job => if is_listed(build, job, delay) {
    copy job
  } else {
    row(delay.was, job.id)
  })

  is_known = jobs.all(job => not job.days.is_empty())
  Schedule {
    ..build,
    jobs,
    finish: if is_known { jobs.flat_map(job => job.days).max() } else { none },
  }
}

fn shift_of(build: Schedule, job: JobRow, delay: Latest) -> Shift {
  was = row(delay.was, job.id).days
  arrived = if job.id == delay.job_id {
    at_stake = was.filter(day => not job.dates.recorded.has(day))
    match delay.setback {
      some(:late_start(earliest)) => max(0, Int(earliest) - (at_stake.first() else earliest))
      some(:lost_days(first, last)) =>
        Int(last) + 1 - (at_stake.first_where(day => first <= day <= last) else (last + 1))
      some(:overrun(extra)) => extra
      none => max(0, Int(job.dates.recorded.last() else 0) - was[was.size - 1])
    }
  } else if could_start(delay.was, row(delay.was, job.id)) is some(could) {
    max(0, (could_start(build, job) else 0) - could)
  } else {
    0
  }

  slip = if job.days.last() is some(end) { Int(end) - was[was.size - 1] } else { 0 }
  Shift {
    job_id: job.id,
    was,
    now: job.days,
    arrived,
    slip,
    holds_up_finish: holds_up_finish(build, as_charged(build, delay), job.id, delay),
  }
}

// The first day after the wait for this link. It's none if that job has no dates.
fn clears_on(build: Schedule, link: Link) -> Int? {
  Int(try row(build, link.job_id).days.last()) + link.wait + 1
}

fn could_start(build: Schedule, job: JobRow) -> Int? {
  var first = 0
  for link in job.details.links { first = max(first, try clears_on(build, link)) }

  first
}

// This is about the finish that's charged to the delay.
fn holds_up_finish(build: Schedule, charged: Schedule, id: Str, delay: Latest) -> Bool {
  finish = charged.finish else return false
  row(charged, id).days.has(finish) or charged.jobs.any(later => later.details.links.any(link => {
    link.job_id == id
      and clears_on(charged, link) == could_start(build, later)
      and (later.days.last() else never) > (row(delay.was, later.id).days.last() else 0)
      and holds_up_finish(build, charged, later.id, delay)
  }))
}
