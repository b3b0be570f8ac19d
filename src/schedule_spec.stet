// What the schedule that's sent to someone has to say, written for the prover. The functions that
// it calls have claims of their own, so this carries those through to the reply.
import ../share/days { Day }
import ./build { Build }
import ./favors
import ./forecast { Visit, finish, forecast }
import ./forecast_spec { booking_of, days_to_work, first_day_of_all, is_due, was_worked }
import ./plan { Job }
import ./ripple { Baseline }
import ./schedule { JobRow, Ripple, Schedule }

pub spec fn shows(build: Build, user_id: Str, today: Day, shown: Schedule) -> Bool {
  shows_dates(build, today, shown) and match (build.baseline, shown.ripple) {
    (some(baseline), some(spread)) => shows_ripple(build, user_id, today, baseline, spread)
    (none, none) => true
    else => false
  }
}

pub spec fn shows_dates(build: Build, today: Day, shown: Schedule) -> Bool {
  visits = forecast(build.plan, today)
  shown.id == build.id
    and shown.today == today
    and shown.finish == finish(visits)
    and shown.jobs.size == build.plan.jobs.size
    and every i, job in build.plan.jobs { shows_job(job, visits[i], today, shown.jobs[i]) }
}

pub spec fn shows_job(job: Job, visit: Visit, today: Day, row: JobRow) -> Bool {
  row.id == job.id
    and row.contractor.id == job.contractor_id
    and row.status == visit.status
    and row.days == visit.days
    and row.dates.job_id == job.id
    and row.dates.reserved == job.reserved
    and row.dates.recorded == job.recorded
    and row.planned == visit.days.filter(day => not job.recorded.has(day))
    and row.booking == booking_of(job)
    and every day: Day { row.worked.has(day) == was_worked(job, visit, today, day) }
    and every day: Day { row.due.has(day) == is_due(job, visit, day) }
    and row.days_needed == days_to_work(job)
    and row.delays == job.delays
    and row.ready
      == (if visit.ready is some(day) and day > first_day_of_all { Day.of(day) } else { none })
    and every day: Day {
      row.releasable.has(day)
        == (job.reserved.has(day) and not job.is_done and not was_worked(job, visit, today, day))
    }
}

pub spec fn shows_ripple(
  build: Build,
  user_id: Str,
  today: Day,
  baseline: Baseline,
  spread: Ripple,
) -> Bool {
  charged = ripple.charged_visits(baseline, build.plan, forecast(build.plan, today))
  spread.job_id == baseline.job_id
    and spread.cause == baseline.cause
    and spread.finish_was == finish(baseline.visits)
    and spread.finish == finish(charged)
    and spread.shifts == ripple.shifts_since(baseline, build.plan, charged)
    and spread.biggest_jump == ripple.biggest_jump(spread.shifts)
    and match spread.biggest_jump {
      some(shift) if user_id == build.homeowner_id =>
        spread.favor == favors.for_homeowner(build.plan, shift.job_id, today)
      some(shift) if is_their_job(build, shift.job_id, user_id) =>
        spread.favor == favors.for_contractor(build.plan, shift.job_id, today)
      else => spread.favor is none
    }
    and spread.must_ask
      == (user_id == build.homeowner_id
        and spread.biggest_jump is some(shift)
        and spread.favor is some(hers)
        and not is_their_job(build, shift.job_id, user_id)
        and not (favors.for_contractor(build.plan, shift.job_id, today) is some(theirs)
          and theirs.days == hers.days))
}

spec fn is_their_job(build: Build, job_id: Str, user_id: Str) -> Bool {
  build.plan.jobs.first_where(it => it.id == job_id) is some(job)
    and build.plan.crew.first_where(it => it.id == job.contractor_id) is some(contractor)
    and contractor.standing == :joined(user_id)
}

// A contractor gets nobody else's address, phone number or list of free days.
pub spec fn hides_details(build: Build, user_id: Str, shown: Schedule) -> Bool {
  shown.crew.size == build.plan.crew.size and every i, member in shown.crew {
    if user_id != build.homeowner_id and build.plan.crew[i].standing != :joined(user_id) {
      member.details is none and member.offered.size == 0 and member.spare.size == 0
    }
  }
}
