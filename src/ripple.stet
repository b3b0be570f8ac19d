// How far one delay has spread, found by comparing the forecast from before it with the one now.
import ../share/days { Day }
import ../share/setback { Setback }
import ./forecast { Visit, visit_for }
import ./plan { Delay, Plan }

// A delay, and the forecast just before it was recorded.
pub data Baseline { job_id: Text, delay: Delay, visits: List<Visit> }

// A job that has moved. `now` is empty if it has lost its dates.
pub data Shift {
  key job_id: Text,
  was: List<Day>,
  now: List<Day>,
  arrived: Int,  // The days of delay that reached it.
  slip: Int,     // How much later it ends, or 0 if it has no dates.
  holds_up_finish: Bool,
}

// How much the delay grows at this visit.
pub fn Shift.jump(self) -> Int { @slip - @arrived }

pub fn shifts_since(baseline: Baseline, plan: Plan, visits: [Visit]) -> List<Shift> {
  critical = jobs_that_set_finish(plan, visits)
  visits.filter_map(now => {
    was = try visit_for(baseline.visits, now.job_id)
    ended = try was.days.last()
    if was.days == now.days { return none }
    Shift {
      job_id: now.job_id,
      was: was.days,
      now: now.days,
      arrived: if now.job_id == baseline.job_id {
        days_lost(baseline.delay.setback, was.days)
      } else {
        max(0, (now.ready else forecast.always) - (was.ready else forecast.always))
      },
      slip: Int(now.days.last() else ended) - ended,
      holds_up_finish: critical.has(now.job_id),
    }
  })
}

// The visit where the delay grows most, of those that hold up the finish if there are any.
pub fn biggest_jump(shifts: [Shift]) -> Shift? {
  claim (result is none) == every shift in shifts { shift.slip <= shift.arrived }
  claim if result is some(biggest) {
    shifts.has(biggest) and every other in shifts {
      if other.slip > other.arrived {
        if other.holds_up_finish == biggest.holds_up_finish {
          other.slip - other.arrived <= biggest.slip - biggest.arrived
        } else {
          biggest.holds_up_finish
        }
      }
    }
  }

  jumps = shifts.filter(shift => shift.jump() > 0)
  critical = jumps.filter(shift => shift.holds_up_finish)
  (if critical.is_empty() { jumps } else { critical }).max_by(shift => shift.jump())
}

// What the setback would cost a job whose contractor could come on any day.
fn days_lost(setback: Setback, planned: [Day]) -> Int {
  first_lost = planned.first_where(day => setback.rules_out(day))
  match setback {
    :late_start(earliest) => Int(earliest) - (first_lost else earliest)
    :lost_days(_, last) => if first_lost is some(day) { Int(last) - day + 1 } else { 0 }
    :overrun(extra) => extra
  }
}

// The jobs that end last, the jobs that each of those waits longest for, and so on back.
fn jobs_that_set_finish(plan: Plan, visits: [Visit]) -> Set<Text> {
  last_day = forecast.finish(visits) else return Set()
  var found = Set.of(visits.filter(visit => visit.days.has(last_day)).map(visit => visit.job_id))
  for i, job in reverse plan.jobs {
    if not found.has(job.id) { continue }
    for link in job.links {
      ended = visit_for(visits, link.job_id)?.days.last() else continue
      if visits[i].ready == Int(ended) + link.wait + 1 { found.add(link.job_id) }
    }
  }

  found
}

// Some days to ask a contractor for, and the finish if they agreed.
pub data Favor { days: List<Day>, finish: Day }

// Finds the first weekdays that would suit this job, unless they wouldn't bring the finish forward.
pub fn favor_to_ask(plan: Plan, job_id: Str, today: Day) -> Favor? {
  visits = forecast.forecast(plan, today)
  visit = try visit_for(visits, job_id)
  offered = plan.offered_by(visit.contractor_id)
  weekdays = weekdays_from(today, try visit.days.last())
  at_best = forecast.forecast(with_offer(plan, visit.contractor_id, weekdays), today)
  wanted = (try visit_for(at_best, job_id)).days.filter(day => not offered.has(day))
  finish =
    try forecast.finish(forecast.forecast(with_offer(plan, visit.contractor_id, wanted), today))
  if finish < (try forecast.finish(visits)) { Favor { days: wanted, finish } } else { none }
}

fn weekdays_from(first: Day, until: Day) -> List<Day> {
  var found = List<Day>()
  for day in first..until {
    if days.date_of(day).weekday() <= 5 { found.push(day) }
  }

  found
}

fn with_offer(plan: Plan, contractor_id: Str, extra: [Day]) -> Plan {
  var changed = copy plan
  for edit contractor in changed.crew {
    if contractor.id != contractor_id { continue }
    contractor.offered =
      (contractor.offered + extra.filter(day => not contractor.offered.has(day))).sorted()
  }

  changed
}
