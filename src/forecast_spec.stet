// What the brief promises about dates, written for the prover. None of this runs, and it's kept
// apart from forecast.stet so that one slip can't change both.
import ../share/days { Day }
import ./forecast { Visit, visit_for }
import ./plan { Job, Plan }

// The day is after everything that the job depends on, waits included, and no delay rules it out.
pub spec fn is_in_order(job: Job, earlier: [Visit], day: Day) -> Bool {
  is_after_links(job, earlier, day)
    and (if job.not_before is some(first) { day >= first })
    and every delay in job.delays {
      match delay.setback {
        :late_start(earliest) => day >= earliest
        :lost_days(first, last) => day < first or day > last
        :overrun(_) => true
      }
    }
}

pub spec fn is_after_links(job: Job, earlier: [Visit], day: Int) -> Bool {
  every link in job.links {
    visit_for(earlier, link.job_id) is some(before)
      and before.days.size > 0
      and every worked in before.days { day > worked + link.wait }
  }
}

// It's the first day that the job's links and its own earliest start allow.
pub spec fn is_ready_day(job: Job, earlier: [Visit], ready: Int) -> Bool {
  every day: Day {
    (day >= ready)
      == (is_after_links(job, earlier, day) and (if job.not_before is some(first) { day >= first }))
  }
}

pub spec fn fits(job: Job, earlier: [Visit]) -> Bool {
  job.reserved.size >= job.days_needed()
    and every day in job.reserved { is_in_order(job, earlier, day) }
}

// The contractor has offered the day, it hasn't gone by unworked, and no other job has it.
pub spec fn is_available(plan: Plan, job: Job, earlier: [Visit], today: Day, day: Day) -> Bool {
  plan.offered_by(job.contractor_id).has(day)
    and (day >= today or job.reserved.has(day))
    and every other in plan.jobs {
      if other.contractor_id == job.contractor_id and other.reserved.has(day) { other.id == job.id }
    }
    and every visit in earlier {
      if visit.contractor_id == job.contractor_id { not visit.days.has(day) }
    }
}

pub spec fn could_take(plan: Plan, job: Job, earlier: [Visit], today: Day, day: Day) -> Bool {
  is_in_order(job, earlier, day) and is_available(plan, job, earlier, today, day)
}

// A job that's done stays where it is, and so does a booking that still fits. No other is booked.
pub spec fn keeps_what_fits(job: Job, earlier: [Visit], visit: Visit) -> Bool {
  (visit.status is :done) == job.is_done
    and (visit.status is :booked) == (not job.is_done and fits(job, earlier))
    and if visit.status is :done | :booked { visit.days == job.reserved }
}

// A moved job gets just the days that it needs, and none that it could have had is passed over.
pub spec fn takes_earliest(
  plan: Plan,
  job: Job,
  earlier: [Visit],
  today: Day,
  visit: Visit,
) -> Bool {
  if visit.status is :proposed {
    visit.days.size == job.days_needed()
      and every day in visit.days { could_take(plan, job, earlier, today, day) }
      and every day: Day {
        if could_take(plan, job, earlier, today, day) and not visit.days.has(day) {
          every taken in visit.days { taken < day }
        }
      }
  }
}

// A job only goes without dates if something before it has none, or there are too few to take.
pub spec fn has_dates_if_it_can(
  plan: Plan,
  job: Job,
  earlier: [Visit],
  today: Day,
  visit: Visit,
) -> Bool {
  match visit.status {
    :waiting => visit.days.size == 0
      and any link in job.links { (visit_for(earlier, link.job_id)?.days.size else 0) == 0 }
    :short_of_days => visit.days.size == 0
      and plan.offered_by(job.contractor_id)
          .count(day => could_take(plan, job, earlier, today, day))
        < job.days_needed()
    else => true
  }
}

// No two jobs have the same id, or the same contractor on the same reserved day.
pub spec fn has_no_clash(plan: Plan) -> Bool {
  every i, a in plan.jobs {
    every j, b in plan.jobs {
      if i != j {
        a.id != b.id
          and if a.contractor_id == b.contractor_id {
            every day in a.reserved { not b.reserved.has(day) }
          }
      }
    }
  }
}
