// Works out when each job will happen. This is where a delay spreads: each job in turn keeps its
// booking if that still fits, and otherwise is offered its contractor's earliest free days. Its
// recorded days are facts, so only the rest are placed.
part forecast_labels
part forecast_offers

import ../share/days { Day, Days }
import ./favors_spec { hides_spare_days }
import ./forecast_spec {
  are_twins, could_take, fits, days_to_place, days_to_work, differ_only_in_labels,
  has_dates_if_it_can, has_no_clash, is_available, is_held_up, is_ready_day, keeps_what_fits,
  offers_for, says_when_ready, takes_earliest,
}
import ./plan { Job, Plan }

pub type Status =
  | done
  | booked         // Any days that it needs on top of its record are reserved, and fit.
  | proposed       // Its contractor has yet to accept its days.
  | short_of_days  // Its contractor hasn't offered enough days.
  | waiting        // Something that it depends on has no dates.

// `ready` is the first day that the jobs before it allow. `days` includes the recorded ones. A
// visit that's short of days or waiting has none, though its job may still have some reserved or
// recorded.
pub data Visit { job_id: Text, contractor_id: Text, status: Status, ready: Int?, days: Days }

// A job that depends on nothing has been ready for as long as there have been dates.
pub const always = -719_528

// Gives a visit for each job, in the same order.
pub fn forecast(plan: Plan, today: Day) -> List<Visit> {
  claim result.size == plan.jobs.size
  claim every i, job in plan.jobs {
    result[i].job_id == job.id and result[i].contractor_id == job.contractor_id
  }

  claim every i, job in plan.jobs { says_when_ready(job, result[..i], result[i]) }
  claim every i, job in plan.jobs { keeps_what_fits(job, result[..i], result[i]) }
  claim every i, job in plan.jobs { takes_earliest(plan, job, result[..i], today, result[i]) }
  claim every i, job in plan.jobs {
    has_dates_if_it_can(plan, job, result[..i], today, result[i])
  }

  claim every i, job in plan.jobs { identical(result[i], place(plan, job, result[..i], today)) }

  // Nobody is expected for more days than a job needs, or for fewer.
  claim every i, job in plan.jobs {
    if result[i].status is :booked | :proposed {
      result[i].days.size == max(days_to_work(job), job.recorded.size)
    }
  }

  // A job that has dates has all of its recorded days, and waits for nothing if they're enough.
  claim every i, job in plan.jobs {
    if result[i].days.size > 0 or job.recorded.size >= days_to_work(job) {
      every day in job.recorded { result[i].days.has(day) }
    }
  }

  // Nobody is expected at two jobs on one day, unless the homeowner has recorded it for one.
  claim if has_no_clash(plan) {
    every i, a in result {
      every j, b in result[..i] {
        if a.contractor_id == b.contractor_id {
          every day in a.days {
            not b.days.has(day) or plan.jobs[i].recorded.has(day) or plan.jobs[j].recorded.has(day)
          }
        }
      }
    }
  }

  var visits = List<Visit>()
  for job in plan.jobs { visits.push(place(plan, job, visits, today)) }

  visits
}

// The last day of work. It's none if there are no jobs, or while any has no dates.
pub fn finish(visits: [Visit]) -> Day? {
  claim (result is none) == (visits.is_empty() or visits.any(visit => visit.days.is_empty()))
  claim if result is some(last) {
    visits.any(visit => visit.days.has(last)) and every visit in visits {
      every day in visit.days { day <= last }
    }
  }

  if visits.any(visit => visit.days.is_empty()) { return none }
  visits.filter_map(visit => visit.days.last()).max()
}

pub fn visit_for(visits: [Visit], job_id: Str) -> read Visit? {
  visits.first_where(visit => visit.job_id == job_id)
}

fn place(plan: Plan, job: Job, earlier: [Visit], today: Day) -> Visit {
  claim result.job_id == job.id and result.contractor_id == job.contractor_id
  claim says_when_ready(job, earlier, result)
  claim keeps_what_fits(job, earlier, result)
  claim takes_earliest(plan, job, earlier, today, result)
  claim has_dates_if_it_can(plan, job, earlier, today, result)
  claim if result.status is :proposed {
    taken = offers_for(plan, job)
      .filter(day => could_take(plan, job, earlier, today, day))[..days_to_place(job)]
    every day: Day {
      result.days.has(day) == (job.recorded.has(day) or taken.has(day))
    }
  }

  ready = ready_day(job, earlier)
  visit = Visit {
    job_id: job.id,
    contractor_id: job.contractor_id,
    status: :waiting,
    ready,
    days: [],
  }

  booking = job.booking()
  if job.is_done {
    return Visit { ..visit, status: :done, days: job.with_record(booking) }
  }

  if job.days_left() <= 0 {
    return Visit { ..visit, status: :booked, days: job.recorded }
  }

  start = ready else return visit
  if booking.size == job.days_left() and booking.all(day => suits(job, start, day)) {
    return Visit { ..visit, status: :booked, days: job.with_record(booking) }
  }

  days = earliest_days(plan, job, earlier, start, today)
  if days.size < job.days_left() { return Visit { ..visit, status: :short_of_days } }
  Visit { ..visit, status: :proposed, days: job.with_record(days) }
}

// This is none if a job that it depends on has no dates.
fn ready_day(job: Job, earlier: [Visit]) -> Int? {
  claim (result is none) == is_held_up(job, earlier)
  claim if result is some(ready) { is_ready_day(job, earlier, ready) }

  var ready: Int = job.not_before else always
  for link in job.links {
    last = try visit_for(earlier, link.job_id)?.days.last()
    ready = max(ready, Int(last) + link.wait + 1)
  }

  ready
}

// Whether the job could be worked on that day, if its contractor were free.
pub fn suits(job: Job, ready: Int, day: Day) -> Bool {
  day >= ready and not job.delays.any(delay => delay.setback.rules_out(day))
}

// Gives as many as the job still needs, or all that there are.
fn earliest_days(plan: Plan, job: Job, earlier: [Visit], ready: Int, today: Day) -> Days {
  proved require is_ready_day(job, earlier, ready) and days_to_place(job) > 0
  spec offered = offers_for(plan, job)
  claim result.size
    == min(days_to_place(job), offered.count(day => could_take(plan, job, earlier, today, day)))
  claim result == offered.filter(day => could_take(plan, job, earlier, today, day))[..result.size]
  claim every day in result { could_take(plan, job, earlier, today, day) }
  claim every day: Day {
    if could_take(plan, job, earlier, today, day) and not result.has(day) {
      every taken in result { taken < day }
    }
  }

  var found = plan.offered_by(job.contractor_id).filter(day => {
    suits(job, ready, day) and is_free(plan, job, earlier, today, day)
  })

  found.truncate(job.days_left())
  found
}

// A job can reuse its own booking, even if a day of it has passed or is in another job's record.
fn is_free(plan: Plan, job: Job, earlier: [Visit], today: Day, day: Day) -> Bool {
  claim if offers_for(plan, job).has(day) { result == is_available(plan, job, earlier, today, day) }

  is_reserved = plan.jobs.any(other => {
    other.contractor_id == job.contractor_id and other.id != job.id and other.reserved.has(day)
  })

  if is_reserved or job.recorded.has(day) { return false }
  if job.reserved.has(day) { return true }
  is_taken = earlier.any(visit => visit.contractor_id == job.contractor_id and visit.days.has(day))
  day >= today and not is_taken and not plan.has_record_of(job.contractor_id, day)
}
