// Finds the favor to ask of a contractor: the days that would bring the finish forward.
part favors_lemmas

import ../share/days { Day }
import ../share/favor { Favor }
import ./favors_spec {
  adds_offer, could_be_worked, differ_only_in_spare_days, hides_spare_days, is_on_schedule,
  is_weekday,
}
import ./forecast { Visit }
import ./forecast_spec { offers_for }
import ./plan { Job, Plan }

// Which of a contractor's jobs to ask for days for, in the order that they're tried. The job's own
// days may be no use unless their earlier jobs get theirs too. Failing that, it may be their later
// jobs that need days, or all of them.
type Scope = the_job | up_to_the_job | after_the_job | all_jobs

// Finds the first weekdays on which this job's contractor could bring the finish forward. It goes
// by everyone's free days, so only the homeowner may be shown it.
pub fn for_homeowner(plan: Plan, job_id: Str, today: Day) -> Favor? {
  // If the job's contractor offers those days, the build does finish then, and that's sooner.
  claim if result is some(favor) {
    plan.jobs.first_where(it => it.id == job_id) is some(asked)
      and forecast.finish(
        forecast.forecast(with_offer(plan, asked.contractor_id, favor.days), today)
      ) == favor.finish
      and every day in favor.days { not offers_for(plan, asked).has(day) }
  }

  claim if result is some(favor) {
    forecast.finish(forecast.forecast(plan, today)) is some(current) and favor.finish < current
  }

  claim if result is some(favor) {
    every day in favor.days { day >= today and is_weekday(day) }
  }

  claim if result is some(favor) {
    favor.days.has(favor.finish) or could_be_worked(plan, favor.finish)
  }

  contractor_id = (try plan.job(job_id)).contractor_id
  position = try plan.jobs.find_where(job => job.id == job_id)
  visits = forecast.forecast(plan, today)
  (build_end, job_end) = (try forecast.finish(visits), try visits[position].days.last())
  offered = plan.offered_by(contractor_id)
  askable = weekdays_from(today, build_end)
    .filter(day => not offered.has(day) and not plan.has_record_of(contractor_id, day))

  // Where each job would go if the contractor could come on any of those days.
  at_best = forecast.forecast(with_offer(plan, contractor_id, askable), today)
  for scope in Scope.all {
    (in_scope, deadline) = match scope {
      :the_job => (at_best[position..position + 1], job_end)
      :up_to_the_job => (at_best[..position + 1], job_end)
      :after_the_job => (at_best[position + 1..], build_end)
      :all_jobs => (at_best[..], build_end)
    }

    theirs = in_scope.filter(visit => visit.contractor_id == contractor_id)
    wanted = askable.filter(day => day < deadline and theirs.any(visit => visit.days.has(day)))
    if wanted.is_empty() { continue }
    helped = with_offer(plan, contractor_id, wanted)
    finish = forecast.finish(forecast.forecast(helped, today)) else continue
    proof ends_on_its_own_days(plan, contractor_id, wanted, helped, today, finish)
    if finish < build_end { return Favor { days: wanted, finish } }
  }

  none
}

// The same, for that contractor to see. It's worked out without the others' spare days, which
// they may not know of. So it can differ from the homeowner's, and from what then happens.
pub fn for_contractor(plan: Plan, job_id: Str, today: Day) -> Favor? {
  claim result == match plan.jobs.first_where(it => it.id == job_id) {
    some(asked) => for_homeowner(as_known_to(plan, asked.contractor_id, today), job_id, today)
    none => none
  }

  claim if result is some(favor) {
    plan.jobs.first_where(it => it.id == job_id) is some(asked) and every day in favor.days {
      day >= today and is_weekday(day) and not offers_for(plan, asked).has(day)
    }
  }

  // It's sooner than the finish on their schedule.
  claim if result is some(favor) {
    forecast.finish(forecast.forecast(plan, today)) is some(current) and favor.finish < current
  }

  // The finish is a day that they're asked for or have offered, or that everyone can already see.
  claim if result is some(favor) {
    plan.jobs.first_where(it => it.id == job_id) is some(asked)
      and (favor.days.has(favor.finish)
        or offers_for(plan, asked).has(favor.finish)
        or is_on_schedule(plan, forecast.forecast(plan, today), favor.finish))
  }

  asked = try plan.job(job_id)
  known = as_known_to(plan, asked.contractor_id, today)
  favor = try for_homeowner(known, job_id, today)

  // Their own days are all still there.
  prove every day in offers_for(plan, asked) { offers_for(known, asked).has(day) }
  proof forecast.spare_days_are_ignored(plan, known, asked.contractor_id, today)
  proof has_only_known_days(plan, forecast.forecast(plan, today), asked, known, favor.finish)
  favor
}

// Of the others' days, this keeps just those that the schedule shows to the whole crew.
fn as_known_to(plan: Plan, contractor_id: Str, today: Day) -> Plan {
  claim hides_spare_days(plan, forecast.forecast(plan, today), contractor_id, result)

  visits = forecast.forecast(plan, today)
  var known = copy plan
  for edit other in known.crew {
    if other.id == contractor_id { continue }
    id = copy other.id
    other.offered.retain(day => {
      plan.job_on(id, day) is not none
        or visits.any(visit => visit.contractor_id == id and visit.days.has(day))
    })
  }

  known
}

fn weekdays_from(first: Day, until: Day) -> List<Day> {
  claim every day: Day {
    result.has(day) == (first <= day < until and is_weekday(day))
  }

  var found = List<Day>()
  for day in first..until {
    if days.date_of(day).weekday() <= 5 { found.push(day) }
  }

  found
}

fn with_offer(plan: Plan, contractor_id: Str, extra: [Day]) -> Plan {
  claim adds_offer(plan, contractor_id, extra, result)

  var changed = copy plan
  for edit contractor in changed.crew {
    if contractor.id != contractor_id { continue }
    contractor.offered =
      (contractor.offered + extra.filter(day => not contractor.offered.has(day))).sorted()
  }

  changed
}
