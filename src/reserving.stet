// How a job's reserved days change: its contractor accepts new ones, or the homeowner lets some go.
import ../share/days { Day, Days }
import ../share/surplus { surplus_days }
import ./forecast { Visit, visit_for }
import ./forecast_spec {
  booking_of, days_to_place, days_to_work, has_no_clash, is_due, is_in_order, was_worked,
}
import ./plan { Job, Plan }
import ./rules_spec { can_be_done, frees_surplus_days, ids_differ, reserves_proposal }

pub fn visit_of(plan: Plan, job: Job, today: Day) -> Visit {
  claim result.job_id == job.id and forecast.forecast(plan, today).has(result)
  claim if ids_differ(plan) and plan.jobs.has(job) and result.status is :proposed {
    every day in job.recorded { result.days.has(day) } and every other in plan.jobs {
      if other.id != job.id and other.contractor_id == job.contractor_id {
        every day in result.days { job.recorded.has(day) or not other.reserved.has(day) }
      }
    }
  }

  visits = forecast.forecast(plan, today)
  visit_for(visits, job.id) else panic("each job has a visit")
}

// The job once its proposal is accepted. That reserves none of its recorded days, and frees none.
pub fn accepted(plan: Plan, job: Job, visit: Visit, today: Day) -> Job {
  proved require plan.jobs.has(job) and identical(visit, visit_of(plan, job, today))
  proved require visit.status is :proposed
  claim identical(result, Job { ..job, reserved: result.reserved })
  claim if ids_differ(plan) { reserves_proposal(plan, job, result, today) }
  claim if ids_differ(plan) and has_no_clash(plan) {
    every other in plan.jobs {
      if other.id != job.id and other.contractor_id == job.contractor_id {
        every day in result.reserved { not other.reserved.has(day) }
      }
    }
  }

  reserved = visit.days.filter(day => job.reserved.has(day) or not job.recorded.has(day))
  Job { ..job, reserved }
}

// The recorded days, and the reserved ones that have passed and weren't lost to a delay.
pub fn worked_days(job: Job, visit: Visit, today: Day) -> Days {
  claim every day: Day { result.has(day) == was_worked(job, visit, today, day) }

  ready = visit.ready else forecast.always
  job.with_record(job.booking().filter(day => day < today and forecast.suits(job, ready, day)))
}

// The days that the job's contractor is expected on site.
pub fn due_days(job: Job, visit: Visit) -> Days {
  claim every day: Day { result.has(day) == is_due(job, visit, day) }

  match visit.status {
    :booked => visit.days
    :proposed => job.reserved.filter(day => visit.days.has(day))
    :short_of_days => {
      ready = visit.ready else forecast.always
      job.reserved.filter(day => job.recorded.has(day) or forecast.suits(job, ready, day))
    }
    :waiting | :done => []
  }
}

// Unless it's recorded as worked, nobody is expected on a day that they haven't accepted, that a
// delay rules out, or that comes before the job can start.
pub proof fn nobody_comes_in_vain(plan: Plan, today: Day) {
  claim if forecast.forecast(plan, today) returns visits {
    every i, job in plan.jobs {
      every day: Day {
        if is_due(job, visits[i], day) and not job.recorded.has(day) {
          job.reserved.has(day) and is_in_order(job, visits[..i], day)
        }
      }
    }
  }
}

// The reserved days that a release would free.
pub fn releasable_days(job: Job, visit: Visit, today: Day) -> Days {
  claim every day: Day {
    result.has(day)
      == (job.reserved.has(day) and not job.is_done and not was_worked(job, visit, today, day))
  }

  worked = worked_days(job, visit, today)
  job.reserved.filter(day => not job.is_done and not worked.has(day))
}

// The days that the job had reserved, and doesn't have in this plan. That's all of them if it's
// gone.
pub fn released_days(was: Job, now: Plan) -> Days {
  kept = now.job(was.id) else return was.reserved
  was.reserved.filter(day => not kept.reserved.has(day))
}

// When the homeowner makes a job shorter, it frees its surplus days. `was` is the job before her
// change.
pub fn free_surplus_days(edit plan: Plan, was: Job, today: Day) {
  claim identical(plan.crew, old plan.crew) and plan.jobs.size == (old plan.jobs).size
  claim every i, job in old plan.jobs { plan.jobs[i].id == job.id }
  claim if ids_differ(old plan) and can_be_done(old plan) { can_be_done(plan) }
  claim if has_no_clash(old plan) { has_no_clash(plan) }
  claim if ids_differ(old plan) {
    every i, job in old plan.jobs { is_same_or_trimmed(was, job, plan.jobs[i]) }
  }

  job = copy (plan.job(was.id) else return)
  if job.days_needed() < was.days_needed() { plan.put_job(without_surplus_days(plan, job, today)) }
}

pub fn without_surplus_days(plan: Plan, job: Job, today: Day) -> Job {
  claim identical(result, Job { ..job, reserved: result.reserved })
  claim identical(result, job) or frees_surplus_days(job.reserved, result)
  claim if days_to_place(job) == 0 { booking_of(result).size == 0 }

  booking = job.booking()
  surplus = surplus_days(booking, job.days_left(), () => {
    visit_of(plan, job, today).ready is some(ready)
      and booking.all(day => forecast.suits(job, ready, day))
  })

  Job { ..job, reserved: job.reserved.filter(day => not surplus.has(day)) }
}

pub spec fn is_same_or_trimmed(was: Job, job: Job, now: Job) -> Bool {
  identical(now, job)
    or (job.id == was.id
      and days_to_work(job) < days_to_work(was)
      and days_to_work(now) == days_to_work(job)
      and frees_surplus_days(job.reserved, now)
      and identical(now, Job { ..job, reserved: now.reserved }))
}
