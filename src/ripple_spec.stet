// What's promised about the spread of a delay, written for the prover. Like forecast_spec.stet, it
// never runs and calls none of the program's functions.
import ../share/days { Day }
import ../share/setback { Setback }
import ./forecast { Visit }
import ./forecast_spec { days_of }
import ./plan { Job, Link, Plan }
import ./ripple { Baseline, Shift }

// The job had dates before the delay, and has others now, or none.
pub spec fn has_moved(baseline: Baseline, visit: Visit) -> Bool {
  was = days_of(baseline.visits, visit.job_id)
  was.size > 0 and was != visit.days
}

// The job isn't on its dates from before the delay. Either recording the delay moved it, or those
// dates no longer fit after a listed job. In `earlier`, only the listed jobs have moved.
pub spec fn is_listed(baseline: Baseline, job: Job, earlier: [Visit], visit: Visit) -> Bool {
  has_moved(baseline, visit)
    and (baseline.moved.has(visit.job_id) or any link in job.links {
      earlier.first_where(it => it.job_id == link.job_id) is some(before)
        and has_moved(baseline, before)
        and not fits_after(job, days_of(baseline.visits, visit.job_id), before, link.wait)
    })
}

// A recorded day fits whatever comes before it.
spec fn fits_after(job: Job, planned: [Day], before: Visit, wait: Int) -> Bool {
  every day in planned {
    job.recorded.has(day) or (before.days.last() is some(end) and day > end + wait)
  }
}

// The delay is charged with a listed job as it is now, and with any other as it was.
pub spec fn is_charged(
  baseline: Baseline,
  job: Job,
  earlier: [Visit],
  visit: Visit,
  charged: Visit,
) -> Bool {
  match baseline.visits.first_where(it => it.job_id == visit.job_id) {
    some(was) if not is_listed(baseline, job, earlier, visit) => charged == was
    else => charged == visit
  }
}

pub spec fn charges(baseline: Baseline, plan: Plan, visits: [Visit], charged: [Visit]) -> Bool {
  visits.size == plan.jobs.size and charged.size == visits.size and every i, job in plan.jobs {
    is_charged(baseline, job, charged[..i], visits[i], charged[i])
  }
}

pub spec fn record_of(plan: Plan, job_id: Str) -> [Day] {
  if plan.jobs.first_where(it => it.id == job_id) is some(job) { job.recorded } else { [] }
}

// `recorded` is the record of the job that was set back. A delay can't take those days, and a
// record's own delay is how far its last day is past the job's old end.
pub spec fn measures(baseline: Baseline, recorded: [Day], visit: Visit, shift: Shift) -> Bool {
  was = days_of(baseline.visits, visit.job_id)
  shift.job_id == visit.job_id
    and shift.was == was
    and shift.now == visit.days
    and was.size > 0
    and shift.slip == (if visit.days.last() is some(end) { end - was[was.size - 1] } else { 0 })
    and if visit.job_id == baseline.job_id {
      match baseline.cause {
        :delay(delay) =>
          is_cost_of(delay.setback, was.filter(day => not recorded.has(day)), shift.arrived)
        :record(_) => shift.arrived
          == if recorded.last() is some(last) { max(0, last - was[was.size - 1]) } else { 0 }
      }
    } else {
      is_later_start(baseline, visit, shift.arrived)
    }
}

// The delay that reaches the job that it was recorded for. That's from the first of its days that's
// ruled out until it may be worked on again.
pub spec fn is_cost_of(setback: Setback, planned: [Day], cost: Int) -> Bool {
  match setback {
    :late_start(earliest) => cost == max(0, earliest - (planned.first() else earliest))
    :lost_days(first, last) => match planned.first_where(day => first <= day <= last) {
      some(lost) => cost == last + 1 - lost
      none => cost == 0
    }
    :overrun(extra) => cost == extra
  }
}

// The delay that reaches any other job is how much later it can start, if that's known.
spec fn is_later_start(baseline: Baseline, visit: Visit, arrived: Int) -> Bool {
  match (baseline.visits.first_where(it => it.job_id == visit.job_id)?.ready, visit.ready) {
    (some(was), some(now)) => arrived == max(0, now - was)
    else => arrived == 0
  }
}

// A job holds up the finish if it ends last, or if a later job that holds it up is running late and
// can start no sooner because of it.
pub spec fn is_what_holds_up(
  baseline: Baseline,
  plan: Plan,
  visits: [Visit],
  finish: Day,
  ids: Set<Text>,
) -> Bool {
  visits.size == plan.jobs.size and every i, job in plan.jobs {
    ids.has(job.id)
      == (visits[i].days.has(finish) or any j in i + 1..visits.size {
        ids.has(plan.jobs[j].id)
          and not is_on_time(baseline, visits[j])
          and starts_after(plan.jobs[j].links, visits[j], visits, job.id)
      })
  }
}

// The job ends no later than it did before the delay, so it passes none of that on.
pub spec fn is_on_time(baseline: Baseline, visit: Visit) -> Bool {
  days_of(baseline.visits, visit.job_id).last() is some(was)
    and visit.days.last() is some(now)
    and now <= was
}

// The visit is ready on the very day that the wait after this job is over.
pub spec fn starts_after(links: [Link], visit: Visit, visits: [Visit], job_id: Str) -> Bool {
  any link in links {
    link.job_id == job_id
      and days_of(visits, job_id).last() is some(end)
      and visit.ready is some(ready)
      and ready == end + link.wait + 1
  }
}

pub spec fn are_visits_of(plan: Plan, visits: [Visit]) -> Bool {
  visits.size == plan.jobs.size and every i, job in plan.jobs { visits[i].job_id == job.id }
}
