// The brief's main promise: old dates stay reserved until their contractor accepts new ones or the
// homeowner releases them. `State.rules` asks these of each build that a change saves.
import ../share/days { Day, Days }
import ./build { Build }
import ./forecast
import ./plan { Job, Plan }
import ./reserving

pub fn dates_change_by_consent(was: Build, now: Build, user_id: Str, moment: Moment) -> Bool {
  if was.is_sample and was.plan == Plan {} { return true }  // A sample starts out booked.
  (is_homeowner, today) = (user_id == was.homeowner_id, was.today(moment))
  now.plan.jobs.all(job => job.reserved.is_empty() or was.plan.job(job.id) is not none)
    and was.plan.jobs.all(old_job => match now.plan.job(old_job.id) {
      some(job) => is_kept(old_job, job)
        or is_accepted(was.plan, old_job, job, user_id, today)
        or (is_homeowner and not old_job.is_done and is_released(was, now, old_job, job, today))
        or (is_homeowner and is_recorded(was, now, old_job, job, today))
      none => is_homeowner and not old_job.is_done
    })
}

// The harm that the promise is there to prevent. It holds whatever counts as a release.
pub fn delays_drop_no_dates(was: Plan, now: Plan) -> Bool {
  not now.jobs.any(job => has_new_delay(was, job))
    or was.jobs.all(old_job => now.job(old_job.id) is some(job) and is_kept(old_job, job))
}

// A record only changes by being recorded again, or goes when its job is given away or deleted.
pub fn records_stay(was: Build, now: Build, moment: Moment) -> Bool {
  now.plan.jobs.all(job => match was.plan.job(job.id) {
    some(old_job) if old_job.contractor_id == job.contractor_id =>
      job.recorded == old_job.recorded or is_recorded(was, now, old_job, job, was.today(moment))
    else => job.recorded.is_empty()
  })
}

fn has_new_delay(was: Plan, job: Job) -> Bool {
  job.delays.any(delay => was.job(job.id)?.delays.has(delay) != true)
}

fn is_kept(old_job: Job, job: Job) -> Bool {
  job.contractor_id == old_job.contractor_id and job.reserved == old_job.reserved
}

// The job's own contractor has reserved just the days that were proposed. A recorded day is
// reserved if it was before.
fn is_accepted(was: Plan, old_job: Job, job: Job, user_id: Str, today: Day) -> Bool {
  job.contractor_id == old_job.contractor_id
    and was.contractor(job.contractor_id)?.standing == some(:joined(user_id))
    and forecast.forecast(was, today).any(visit => {
      visit.job_id == job.id
        and visit.status is :proposed
        and job.reserved
          == visit.days.filter(day => old_job.reserved.has(day) or not old_job.recorded.has(day))
    })
}

// Apart from deleting a job, these are the ways in which a homeowner lets its days go.
fn is_released(was: Build, now: Build, old_job: Job, job: Job, today: Day) -> Bool {
  // A job only goes to another contractor once it has no days still to come.
  if job.contractor_id != old_job.contractor_id {
    return job.reserved.is_empty() and old_job.booking().all(day => day < today)
  }

  if job.is_done {
    return job.reserved == old_job.reserved.filter(day => day <= today or old_job.recorded.has(day))
  }

  if job.days_needed() < old_job.days_needed() {
    return job.reserved == first_needed(job, old_job.reserved)
  }

  // Her Release button keeps the days that were worked, and changes nothing else.
  worked = reserving.worked_days(old_job, reserving.visit_of(was.plan, old_job, today), today)
  var released = copy was
  released.plan.put_job(Job {
    ..old_job,
    reserved: old_job.reserved.filter(day => worked.has(day)),
  })

  now == released
}

// Those of the days that are in the job's record, and as many of the others as it needs.
fn first_needed(job: Job, days: Days) -> Days {
  others = job.unrecorded(days)
  days.filter(day => not others.has(day) or others.count(it => it <= day) <= job.days_left())
}

// A record changes no other job. This one keeps the reserved days that are in it. Unless it's
// finished, it also keeps those to come, or as many as it needs.
fn is_recorded(was: Build, now: Build, old_job: Job, job: Job, today: Day) -> Bool {
  Job { length, reserved, recorded, is_done, .. } = job
  var changed = Build { ..was, baseline: now.baseline }
  changed.plan.put_job(Job { ..old_job, length, reserved, recorded, is_done })
  kept = old_job.reserved.filter(day => recorded.has(day) or (day >= today and not is_done))
  now == changed
    and not old_job.is_done
    and not (is_done and recorded.is_empty())
    and job.days_needed() == max(old_job.days_needed(), recorded.size)
    and recorded.all(day => day <= today or old_job.recorded.has(day))
    and ((reserved == kept and job.days_left() > 0) or reserved == first_needed(job, kept))
}
