// How a job's reserved days change: its contractor accepts new ones, or the homeowner lets some go.
import ../share/days { Day, Days }
import ./forecast { Visit, visit_for }
import ./forecast_spec { was_worked }
import ./plan { Job, Plan }

pub fn visit_of(plan: Plan, job: Job, today: Day) -> Visit {
  visits = forecast.forecast(plan, today)
  visit_for(visits, job.id) else panic("each job has a visit")
}

// The reserved days that have passed, apart from any that were lost to a delay.
pub fn worked_days(job: Job, visit: Visit, today: Day) -> Days {
  claim every day: Day { result.has(day) == was_worked(job, visit, today, day) }

  ready = visit.ready else forecast.always
  job.reserved.filter(day => day < today and forecast.suits(job, ready, day))
}

// The reserved days that a release would free.
pub fn releasable_days(job: Job, visit: Visit, today: Day) -> Days {
  claim every day: Day {
    result.has(day)
      == (job.reserved.has(day) and not job.is_done and not was_worked(job, visit, today, day))
  }

  worked = worked_days(job, visit, today)
  job.reserved.filter(day => not job.is_done and not worked.has(day))
}

// When the homeowner makes a booked job shorter, it keeps its first days and frees the rest.
// `was` is the job before her change.
pub fn free_spare_days(edit plan: Plan, was: Job, today: Day) {
  var job = copy (plan.job(was.id) else return)
  if job.days_needed() >= was.days_needed() { return }
  if visit_of(plan, job, today).status is not :booked { return }
  job.reserved.truncate(job.days_needed())
  plan.put_job(job)
}
