// How a job's reserved days change: its contractor accepts new ones, or the homeowner lets some go.
import ../share/days { Day, Days }
import ./forecast { Visit, visit_for }
import ./forecast_spec { days_to_work, has_no_clash, was_worked }
import ./plan { Job, Plan }
import ./rules_spec { can_be_done, ids_differ }

pub fn visit_of(plan: Plan, job: Job, today: Day) -> Visit {
  claim result.job_id == job.id and forecast.forecast(plan, today).has(result)
  claim if ids_differ(plan) and plan.jobs.has(job) and result.status is :proposed {
    every other in plan.jobs {
      if other.id != job.id and other.contractor_id == job.contractor_id {
        every day in result.days { not other.reserved.has(day) }
      }
    }
  }

  visits = forecast.forecast(plan, today)
  visit_for(visits, job.id) else panic("each job has a visit")
}

// The reserved days that have passed, apart from any that were lost to a delay.
pub fn worked_days(job: Job, visit: Visit, today: Day) -> Days {
  claim every day: Day { result.has(day) == was_worked(job, visit, today, day) }

  ready = visit.ready else forecast.always
  job.reserved.filter(day => day < today and forecast.suits(job, ready, day))
}

// The reserved days that a release would free.
pub fn releasable_days(job: Job, visit: Visit, today: Day) -> Days {
  claim every day: Day {
    result.has(day)
      == (job.reserved.has(day) and not job.is_done and not was_worked(job, visit, today, day))
  }

  worked = worked_days(job, visit, today)
  job.reserved.filter(day => not job.is_done and not worked.has(day))
}

// When the homeowner makes a job shorter, and all of its reserved days suit it, it keeps the first
// and frees the rest. `was` is the job before her change.
pub fn free_spare_days(edit plan: Plan, was: Job, today: Day) {
  claim identical(plan.crew, old plan.crew) and plan.jobs.size == (old plan.jobs).size
  claim every i, job in old plan.jobs { plan.jobs[i].id == job.id }
  claim if ids_differ(old plan) and can_be_done(old plan) { can_be_done(plan) }
  claim if has_no_clash(old plan) { has_no_clash(plan) }
  claim if ids_differ(old plan) {
    every i, job in old plan.jobs { is_same_or_trimmed(was, job, plan.jobs[i]) }
  }

  var job = copy (plan.job(was.id) else return)
  if job.days_needed() >= min(was.days_needed(), job.reserved.size) { return }
  ready = visit_of(plan, job, today).ready else return
  if not job.reserved.all(day => forecast.suits(job, ready, day)) { return }
  job.reserved.truncate(job.days_needed())
  plan.put_job(job)
}

pub spec fn is_same_or_trimmed(was: Job, job: Job, now: Job) -> Bool {
  needed = days_to_work(job)
  identical(now, job)
    or (job.id == was.id
      and needed < days_to_work(was)
      and needed <= job.reserved.size
      and now.reserved == job.reserved[..needed]
      and identical(now, Job { ..job, reserved: now.reserved }))
}
