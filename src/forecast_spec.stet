// What the brief promises about dates, written for the prover. None of this runs, and it's kept
// apart from forecast.stet so that one slip can't change both. For the same reason, it calls none
// of the program's functions.
import ../share/days { Day }
import ./forecast { Visit }
import ./plan { Job, Plan }

pub const first_day_of_all = -719_528

// The job's own length, and the extra days of each overrun.
pub spec fn days_to_work(job: Job) -> Int {
  job.length + job.delays.sum(delay => match delay.setback {
    :overrun(extra) => extra
    :late_start(_) | :lost_days(_, _) => 0
  })
}

// Its recorded days count toward those that it needs.
pub spec fn days_to_place(job: Job) -> Int { days_to_work(job) - job.recorded.size }

pub spec fn booking_of(job: Job) -> [Day] { job.reserved.filter(day => not job.recorded.has(day)) }

// The days that the job's contractor has offered.
pub spec fn offers_for(plan: Plan, job: Job) -> [Day] {
  if plan.crew.first_where(it => it.id == job.contractor_id) is some(contractor) {
    contractor.offered
  } else {
    []
  }
}

pub spec fn days_of(visits: [Visit], job_id: Str) -> [Day] {
  if visits.first_where(it => it.job_id == job_id) is some(visit) { visit.days } else { [] }
}

// Something that the job depends on has no dates.
pub spec fn is_held_up(job: Job, earlier: [Visit]) -> Bool {
  any link in job.links { days_of(earlier, link.job_id).size == 0 }
}

// The day is after everything that the job depends on, waits included, and no delay rules it out.
pub spec fn is_in_order(job: Job, earlier: [Visit], day: Day) -> Bool {
  is_after_links(job, earlier, day)
    and (if job.not_before is some(first) { day >= first })
    and escapes_delays(job, day)
}

pub spec fn escapes_delays(job: Job, day: Day) -> Bool {
  every delay in job.delays {
    match delay.setback {
      :late_start(earliest) => day >= earliest
      :lost_days(first, last) => day < first or day > last
      :overrun(_) => true
    }
  }
}

pub spec fn is_after_links(job: Job, earlier: [Visit], day: Int) -> Bool {
  every link in job.links {
    days_of(earlier, link.job_id).size > 0
      and every worked in days_of(earlier, link.job_id) { day > worked + link.wait }
  }
}

// It's the first day that the job's links and its own earliest start allow. With neither, that's
// the first day that there is.
pub spec fn is_ready_day(job: Job, earlier: [Visit], ready: Int) -> Bool {
  start: Int = job.not_before else first_day_of_all
  ready >= start
    and is_after_links(job, earlier, ready)
    and (ready == start or not is_after_links(job, earlier, ready - 1))
}

// A visit says when its job could start, unless something before it has no dates.
pub spec fn says_when_ready(job: Job, earlier: [Visit], visit: Visit) -> Bool {
  match visit.ready {
    some(ready) => is_ready_day(job, earlier, ready)
    none => is_held_up(job, earlier)
  }
}

// A job that needs no more days stands on its record, whatever happens before it.
pub spec fn fits(job: Job, earlier: [Visit]) -> Bool {
  days_to_place(job) <= 0
    or (booking_of(job).size == days_to_place(job)
      and every day in booking_of(job) { is_in_order(job, earlier, day) })
}

// The contractor has offered the day, it isn't in the job's record, and no other job has it
// reserved. It's either the job's own or still open.
pub spec fn is_available(plan: Plan, job: Job, earlier: [Visit], today: Day, day: Day) -> Bool {
  offers_for(plan, job).has(day)
    and not job.recorded.has(day)
    and every other in plan.jobs {
      if other.contractor_id == job.contractor_id and other.reserved.has(day) { other.id == job.id }
    }
    and (job.reserved.has(day) or is_open(plan, job, earlier, today, day))
}

// The day hasn't gone by, and the contractor is neither recorded nor expected at any job then.
pub spec fn is_open(plan: Plan, job: Job, earlier: [Visit], today: Day, day: Day) -> Bool {
  day >= today
    and every other in plan.jobs {
      if other.contractor_id == job.contractor_id { not other.recorded.has(day) }
    }
    and every visit in earlier {
      if visit.contractor_id == job.contractor_id { not visit.days.has(day) }
    }
}

pub spec fn could_take(plan: Plan, job: Job, earlier: [Visit], today: Day, day: Day) -> Bool {
  is_in_order(job, earlier, day) and is_available(plan, job, earlier, today, day)
}

// A job that's done stays where it is, and so does a booking that still fits. No other is booked.
pub spec fn keeps_what_fits(job: Job, earlier: [Visit], visit: Visit) -> Bool {
  (visit.status is :done) == job.is_done
    and (visit.status is :booked) == (not job.is_done and fits(job, earlier))
    and if visit.status is :booked and days_to_place(job) <= 0 {
      visit.days == job.recorded
    } else if visit.status is :done | :booked {
      visit.days.size == job.recorded.size + booking_of(job).size and every day: Day {
        visit.days.has(day) == (job.recorded.has(day) or job.reserved.has(day))
      }
    } else {
      true
    }
}

// A moved job keeps its record and gets just the other days that it needs. None that it could have
// had is passed over.
pub spec fn takes_earliest(
  plan: Plan,
  job: Job,
  earlier: [Visit],
  today: Day,
  visit: Visit,
) -> Bool {
  if visit.status is :proposed {
    visit.days.size == days_to_work(job)
      and every day in job.recorded { visit.days.has(day) }
      and every day in visit.days {
        job.recorded.has(day) or could_take(plan, job, earlier, today, day)
      }
      and every day: Day {
        if could_take(plan, job, earlier, today, day) and not visit.days.has(day) {
          every taken in visit.days { job.recorded.has(taken) or taken < day }
        }
      }
  }
}

// A job only goes without dates if something before it has none, or there are too few to take. Its
// contractor is only asked for more days if it isn't waiting.
pub spec fn has_dates_if_it_can(
  plan: Plan,
  job: Job,
  earlier: [Visit],
  today: Day,
  visit: Visit,
) -> Bool {
  match visit.status {
    :waiting => visit.days.size == 0 and is_held_up(job, earlier)
    :short_of_days => visit.days.size == 0
      and not is_held_up(job, earlier)
      and offers_for(plan, job).count(day => could_take(plan, job, earlier, today, day))
        < days_to_place(job)
    else => true
  }
}

// A recorded day counts as worked. So does a booked day that has passed, unless a delay to this job
// or to one before it rules it out.
pub spec fn was_worked(job: Job, visit: Visit, today: Day, day: Day) -> Bool {
  job.recorded.has(day)
    or (job.reserved.has(day)
      and day < today
      and escapes_delays(job, day)
      and if visit.ready is some(ready) { day >= ready })
}

// The contractor is expected on site. A job that's short of days still wants those that it has
// reserved, as long as they suit it, and a recorded day always does.
pub spec fn is_due(job: Job, visit: Visit, day: Day) -> Bool {
  match visit.status {
    :booked => visit.days.has(day)
    :proposed => job.reserved.has(day) and visit.days.has(day)
    :short_of_days => job.reserved.has(day)
      and (job.recorded.has(day)
        or (escapes_delays(job, day) and if visit.ready is some(ready) { day >= ready }))
    :waiting | :done => false
  }
}

// No two jobs have the same id, or the same contractor on the same reserved day.
pub spec fn has_no_clash(plan: Plan) -> Bool {
  every i, a in plan.jobs {
    every j, b in plan.jobs {
      if i != j {
        a.id != b.id
          and if a.contractor_id == b.contractor_id {
            every day in a.reserved { not b.reserved.has(day) }
          }
      }
    }
  }
}

pub spec fn reserves_only_offers(plan: Plan) -> Bool {
  every job in plan.jobs {
    every day in job.reserved { offers_for(plan, job).has(day) }
  }
}

// The plans are the same, apart from their delays' ids and reasons.
pub spec fn differ_only_in_labels(a: Plan, b: Plan) -> Bool {
  a.crew == b.crew
    and a.jobs.size == b.jobs.size
    and every i, job in a.jobs { are_twins(job, b.jobs[i]) }
}

pub spec fn are_twins(a: Job, b: Job) -> Bool {
  a == Job { ..b, delays: a.delays }
    and a.delays.size == b.delays.size
    and every i, delay in a.delays { delay.setback == b.delays[i].setback }
}
