// What one save may do to a build, written for the prover. Whoever calls `State.put_build` or
// `State.put_record` has to prove it. rules.stet and consent.stet check the same on every save. All
// that this shares with them or with the mutations is `forecast`, which has claims of its own, and
// `Build.today`.
import ../share/days { Day }
import ./build { Build }
import ./forecast { forecast }
import ./forecast_spec { booking_of, days_to_place, days_to_work, has_no_clash, was_worked }
import ./plan { Contractor, Job, Plan }

// Ids are random, so no proof can show that they differ. `State.invariants` checks that.
pub spec fn may_save(saved: Build?, now: Build, user_id: Str, moment: Moment) -> Bool {
  match saved {
    none => now.homeowner_id == user_id and (now.is_sample or now.plan == Plan {})
    some(was) => if ids_differ(was.plan) and ids_differ(now.plan) {
      dates_stay_reserved(was, now, user_id, moment)
        and delays_drop_no_dates(was.plan, now.plan)
        and records_stay(was.plan, now.plan)
        and only_homeowner_plans(was, now, user_id)
        and contractors_set_own_days(was.plan, now.plan, user_id)
        and people_join_for_themselves(was, now, user_id)
        and (if can_be_done(was.plan) { can_be_done(now.plan) })
        and (if has_no_clash(was.plan) { has_no_clash(now.plan) })
    }
  }
}

pub spec fn ids_differ(plan: Plan) -> Bool {
  every i, a in plan.jobs {
    every j, b in plan.jobs { i == j or a.id != b.id }
  }
    and every i, a in plan.crew {
      every j, b in plan.crew { i == j or a.id != b.id }
    }
}

// Each job has a contractor, and follows all that it waits for, so none waits for itself.
pub spec fn can_be_done(plan: Plan) -> Bool {
  every job in plan.jobs { has_contractor(plan, job.contractor_id) } and are_in_order(plan.jobs)
}

pub spec fn are_in_order(jobs: [Job]) -> Bool {
  every i, job in jobs {
    every link in job.links {
      any earlier in jobs[..i] { earlier.id == link.job_id }
    }
  }
}

pub spec fn has_contractor(plan: Plan, id: Str) -> Bool {
  any it in plan.crew { it.id == id }
}

// ## Who may change what

// All that anyone else can change is a job's reserved days, and a contractor's standing and days.
pub spec fn only_homeowner_plans(was: Build, now: Build, user_id: Str) -> Bool {
  now.homeowner_id == was.homeowner_id
    and now.is_sample == was.is_sample
    and if user_id != was.homeowner_id {
      now == Build { ..was, plan: now.plan }
        and now.plan.jobs.size == was.plan.jobs.size
        and now.plan.crew.size == was.plan.crew.size
        and every i, job in now.plan.jobs {
          job == Job { ..was.plan.jobs[i], reserved: job.reserved }
        }
        and every i, it in now.plan.crew {
          it == Contractor { ..was.plan.crew[i], standing: it.standing, offered: it.offered }
        }
    }
}

pub spec fn contractors_set_own_days(was: Plan, now: Plan, user_id: Str) -> Bool {
  every it in now.crew {
    (it.offered.size == 0 or has_contractor(was, it.id)) and every before in was.crew {
      if before.id == it.id and before.offered != it.offered { before.standing == :joined(user_id) }
    }
  }
}

// Nobody is signed up by someone else, or takes a place that wasn't open. Only the homeowner
// invites, and only she or the contractor can end their place.
pub spec fn people_join_for_themselves(was: Build, now: Build, user_id: Str) -> Bool {
  is_homeowner = user_id == was.homeowner_id
  every it in now.plan.crew {
    (has_contractor(was.plan, it.id) or it.standing == :invited or it.standing == :joined(user_id))
      and every before in was.plan.crew {
        if before.id == it.id and before.standing != it.standing {
          match it.standing {
            :invited => is_homeowner and before.standing is not :joined(_)
            :declined => before.standing is :invited
            :removed => is_homeowner or before.standing == :joined(user_id)
            :joined(id) => id == user_id
              and (before.standing is :invited
                or (is_homeowner and before.standing is not :joined(_)))
          }
        }
      }
  }
}

// ## Dates

// Old dates stay reserved until their contractor accepts new ones or the homeowner releases them.
pub spec fn dates_stay_reserved(was: Build, now: Build, user_id: Str, moment: Moment) -> Bool {
  every job in now.plan.jobs { job.reserved.size == 0 or has_job(was.plan, job.id) }
    and every old_job in was.plan.jobs {
      may_release = user_id == was.homeowner_id and not old_job.is_done
      (may_release or has_job(now.plan, old_job.id)) and every job in now.plan.jobs {
        if job.id == old_job.id and not keeps_dates(old_job, job) {
          if may_release and is_released(was, now, old_job, job, was.today(moment)) {
            true
          } else {
            is_accepted(was.plan, old_job, job, user_id, was.today(moment))
          }
        }
      }
    }
}

// Whatever counts as a release, recording a delay isn't one.
pub spec fn delays_drop_no_dates(was: Plan, now: Plan) -> Bool {
  has_no_new_delay(was, now) or every old_job in was.jobs {
    any job in now.jobs { job.id == old_job.id and keeps_dates(old_job, job) }
  }
}

pub spec fn has_no_new_delay(was: Plan, now: Plan) -> Bool {
  every job in now.jobs {
    every delay in job.delays {
      any old_job in was.jobs { old_job.id == job.id and old_job.delays.has(delay) }
    }
  }
}

pub spec fn has_job(plan: Plan, id: Str) -> Bool {
  any job in plan.jobs { job.id == id }
}

pub spec fn keeps_dates(old_job: Job, job: Job) -> Bool {
  job.contractor_id == old_job.contractor_id and job.reserved == old_job.reserved
}

// The job's own contractor has reserved just the days that were proposed.
pub spec fn is_accepted(was: Plan, old_job: Job, job: Job, user_id: Str, today: Day) -> Bool {
  job.contractor_id == old_job.contractor_id
    and any it in was.crew {
      it.id == job.contractor_id and it.standing == :joined(user_id)
    }
    and reserves_proposal(was, old_job, job, today)
}

// A recorded day isn't proposed, so it's reserved just if it was before.
pub spec fn reserves_proposal(was: Plan, old_job: Job, job: Job, today: Day) -> Bool {
  any visit in forecast(was, today) {
    visit.job_id == job.id and visit.status is :proposed and every day: Day {
      job.reserved.has(day)
        == if old_job.recorded.has(day) { old_job.reserved.has(day) } else { visit.days.has(day) }
    }
  }
}

// She gives the job away once it has no days to come, marks it as done, shortens it, or presses
// Release, which keeps the days that were worked and changes no other job.
pub spec fn is_released(was: Build, now: Build, old_job: Job, job: Job, today: Day) -> Bool {
  if job.contractor_id != old_job.contractor_id {
    job.reserved.size == 0 and every day in booking_of(old_job) { day < today }
  } else if job.is_done {
    every day: Day {
      job.reserved.has(day)
        == (old_job.reserved.has(day) and (day <= today or old_job.recorded.has(day)))
    }
  } else if days_to_work(job) < days_to_work(old_job) {
    frees_surplus_days(old_job.reserved, job)
  } else {
    job == Job { ..old_job, reserved: job.reserved }
      and every other in was.plan.jobs { other.id == job.id or now.plan.jobs.has(other) }
      and any visit in forecast(was.plan, today) {
        visit.job_id == job.id and every day: Day {
          job.reserved.has(day)
            == (old_job.reserved.has(day) and was_worked(old_job, visit, today, day))
        }
      }
  }
}

// Of the days that it held, the job keeps those that are recorded, and just the first of the others
// that it needs.
pub spec fn frees_surplus_days(held: [Day], job: Job) -> Bool {
  others = held.filter(day => not job.recorded.has(day))
  0 <= days_to_place(job) <= others.size and every day: Day {
    job.reserved.has(day)
      == (held.has(day) and (job.recorded.has(day) or others[..days_to_place(job)].has(day)))
  }
}

// ## Days worked

// No other save records a day, and one only drops a record by giving its job away or deleting it.
// Nor does it make a job shorter than its record.
pub spec fn records_stay(was: Plan, now: Plan) -> Bool {
  every job in now.jobs {
    (job.recorded.size == 0 or has_job(was, job.id)) and every old_job in was.jobs {
      if old_job.id == job.id {
        if job.contractor_id == old_job.contractor_id {
          job.recorded == old_job.recorded
            and (days_to_place(job) >= 0 or days_to_place(old_job) < 0)
        } else {
          job.recorded.size == 0
        }
      }
    }
  }
}

// Recording changes one job that isn't done, and the card, and nothing else.
pub spec fn may_record(was: Build, now: Build, job_id: Str, today: Day) -> Bool {
  if ids_differ(was.plan) {
    now == Build { ..was, plan: now.plan, baseline: now.baseline }
      and now.plan.crew == was.plan.crew
      and now.plan.jobs.size == was.plan.jobs.size
      and every i, old_job in was.plan.jobs {
        if old_job.id == job_id {
          is_recorded(old_job, now.plan.jobs[i], today)
        } else {
          now.plan.jobs[i] == old_job
        }
      }
      and (if can_be_done(was.plan) { can_be_done(now.plan) })
      and (if has_no_clash(was.plan) { has_no_clash(now.plan) })
  }
}

// The job reserves nothing new, and keeps the reserved days that are picked. It loses the others if
// they've passed or it's finished, and otherwise only if they're surplus.
pub spec fn is_recorded(old_job: Job, job: Job, today: Day) -> Bool {
  kept = old_job.reserved.filter(day => job.recorded.has(day) or (day >= today and not job.is_done))
  not old_job.is_done
    and job == Job {
      ..old_job,
      length: job.length,
      reserved: job.reserved,
      recorded: job.recorded,
      is_done: job.is_done,
    }
    and days_to_work(job) == max(days_to_work(old_job), job.recorded.size)
    and every day in job.recorded { day <= today or old_job.recorded.has(day) }
    and every day in job.reserved { old_job.reserved.has(day) }
    and every day in old_job.reserved {
      if job.recorded.has(day) { job.reserved.has(day) }
    }
    and (if job.is_done { job.recorded.size > 0 })
    and (if job.is_done or days_to_place(job) == 0 { booking_of(job).size == 0 })
    and (job.reserved == kept or frees_surplus_days(kept, job))
}
