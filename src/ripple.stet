// How far one delay has spread, found by comparing the forecast from before it with the one now.
part ripple_upgrades

import server/store
import ../share/days { Day, Days }
import ../share/setback { Setback }
import ./forecast { Visit, visit_for }
import ./forecast_spec { days_of }
import ./plan { Delay, Job, Link, Plan }
import ./ripple_spec {
  are_visits_of, charges, has_moved, is_charged, is_listed, is_cost_of, is_on_time,
  is_what_holds_up, measures, record_of, starts_after,
}
import ./rules_spec { are_in_order, ids_differ }

// What set a job back: a delay, or a record of its days worked, which has only an id to keep.
pub type Cause = delay(Delay) | record(id: Text)

pub fn Cause.id(self) -> Text {
  match self {
    :delay(delay) => delay.id
    :record(id) => id
  }
}

// A cause, the forecast just before it was recorded, and the ids of the jobs that recording it
// moved.
pub data Baseline { job_id: Text, cause: Cause, visits: List<Visit>, moved: List<Text> }

// Takes the forecasts from just before and just after the cause is recorded.
pub fn Baseline.new(job_id: Str, cause: Cause, before: [Visit], after: [Visit]) -> Baseline {
  claim result.job_id == job_id and result.cause == cause and result.visits == before
  claim every id: Text {
    result.moved.has(id) == any visit in after { visit.job_id == id and has_moved(result, visit) }
  }

  moved = after.filter(visit => differs_from(before, visit)).map(visit => visit.job_id)
  Baseline { job_id, cause, visits: before, moved }
}

// Whether the job has lost its dates, or now ends later.
pub fn is_set_back(job_id: Str, before: [Visit], after: [Visit]) -> Bool {
  claim result
    == (days_of(before, job_id).last() is some(ended)
      and (days_of(after, job_id).size == 0 or any day in days_of(after, job_id) { day > ended }))

  ended = visit_for(before, job_id)?.days.last() else return false
  ends = visit_for(after, job_id)?.days.last() else return true
  ends > ended
}

fn differs_from(before: [Visit], now: Visit) -> Bool {
  visit_for(before, now.job_id) is some(was) and not was.days.is_empty() and was.days != now.days
}

// `finish` is as the delay alone leaves it.
pub data Spread { finish: Day?, shifts: List<Shift>, biggest_jump: Shift? }

// How far the delay has spread, given the plan's forecast as it is now.
pub fn spread_since(baseline: Baseline, plan: Plan, visits: [Visit]) -> Spread {
  proved require are_visits_of(plan, visits)
  claim result.finish == forecast.finish(charged_visits(baseline, plan, visits))
  claim result.shifts == shifts_since(baseline, plan, charged_visits(baseline, plan, visits))
  claim result.biggest_jump == biggest_jump(result.shifts)
  claim if baseline.moved.is_empty() { result.shifts.is_empty() }
  claim if baseline.moved.is_empty() and are_visits_of(plan, baseline.visits) and ids_differ(plan) {
    result.finish == forecast.finish(baseline.visits)
  }

  charged = charged_visits(baseline, plan, visits)
  prove if baseline.moved.is_empty() and are_visits_of(plan, baseline.visits) and ids_differ(plan) {
    every i, visit in charged { visit == baseline.visits[i] }
  }

  shifts = shifts_since(baseline, plan, charged)
  Spread { finish: forecast.finish(charged), biggest_jump: biggest_jump(shifts), shifts }
}

// The forecast that the delay has to answer for. A job that it has reached is where it is now, and
// any other is where it was before.
pub fn charged_visits(baseline: Baseline, plan: Plan, visits: [Visit]) -> List<Visit> {
  proved require are_visits_of(plan, visits)
  claim are_visits_of(plan, result) and charges(baseline, plan, visits, result)

  // A delay that moved nothing leaves every job where it was.
  claim if baseline.moved.is_empty() {
    every visit in result { not has_moved(baseline, visit) }
  }

  var charged = List<Visit>()
  for i, now in visits {
    charged.push(charged_visit(baseline, plan.jobs[i], charged, now))
  }

  charged
}

fn charged_visit(baseline: Baseline, job: Job, earlier: [Visit], now: Visit) -> Visit {
  claim result.job_id == now.job_id and is_charged(baseline, job, earlier, now, result)
  claim has_moved(baseline, result) == is_listed(baseline, job, earlier, now)

  was = visit_for(baseline.visits, now.job_id) else return now
  if not differs_from(baseline.visits, now) { return was }
  planned = job.unrecorded(was.days)
  is_pushed = job.links.any(link => {
    before = visit_for(earlier, link.job_id) else return false
    still_fits = planned.all(day => before.days.last() is some(end) and day > Int(end) + link.wait)
    differs_from(baseline.visits, before) and not still_fits
  })

  if is_pushed or baseline.moved.has(now.job_id) { now } else { was }
}

// A job that has moved. `now` is empty if it has lost its dates.
pub data Shift {
  key job_id: Text,
  was: List<Day>,
  now: List<Day>,
  arrived: Int,  // The days of delay that reached it.
  slip: Int,     // How much later it ends, or 0 if it has no dates.
  holds_up_finish: Bool,
}

// How much the delay grows at this visit.
pub fn Shift.jump(self) -> Int { @slip - @arrived }

// Gives them in the order of the jobs.
pub fn shifts_since(baseline: Baseline, plan: Plan, visits: [Visit]) -> List<Shift> {
  spec moved = visits.filter(visit => has_moved(baseline, visit))
  claim result.size == moved.size
  claim every i, visit in moved {
    measures(baseline, record_of(plan, baseline.job_id), visit, result[i])
  }

  claim every shift in result {
    shift.holds_up_finish == jobs_that_set_finish(baseline, plan, visits).has(shift.job_id)
  }

  critical = jobs_that_set_finish(baseline, plan, visits)
  recorded: Days = plan.job(baseline.job_id)?.recorded else []
  var shifts = List<Shift>()
  for at, now in visits {
    invariant shifts.size == visits[..at].filter(visit => has_moved(baseline, visit)).size

    if shift_of(baseline, recorded, now, critical.has(now.job_id)) is some(shift) {
      shifts.push(shift)
    }
  }

  shifts
}

// `recorded` is the record of the job that was set back.
fn shift_of(baseline: Baseline, recorded: Days, now: Visit, holds_up_finish: Bool) -> Shift? {
  claim (result is not none) == has_moved(baseline, now)
  claim if result is some(shift) {
    measures(baseline, recorded, now, shift) and shift.holds_up_finish == holds_up_finish
  }

  was = try visit_for(baseline.visits, now.job_id)
  ended = try was.days.last()
  if was.days == now.days { return none }
  Shift {
    job_id: now.job_id,
    was: was.days,
    now: now.days,
    arrived: if now.job_id == baseline.job_id {
      match baseline.cause {
        :delay(delay) => cost_of(delay.setback, was.days.filter(day => not recorded.has(day)))
        :record(_) => max(0, Int(recorded.last() else ended) - ended)
      }
    } else if (was.ready, now.ready) is (some(could), some(can)) {
      max(0, can - could)
    } else {
      0
    },
    slip: Int(now.days.last() else ended) - ended,
    holds_up_finish,
  }
}

// The visit where the delay grows most, of those that hold up the finish if there are any.
pub fn biggest_jump(shifts: [Shift]) -> Shift? {
  claim (result is none) == every shift in shifts { shift.slip <= shift.arrived }
  claim if result is some(biggest) {
    shifts.has(biggest) and every other in shifts {
      if other.slip > other.arrived {
        if other.holds_up_finish == biggest.holds_up_finish {
          other.slip - other.arrived <= biggest.slip - biggest.arrived
        } else {
          biggest.holds_up_finish
        }
      }
    }
  }

  // A tie goes to the first.
  claim if result is some(biggest) {
    shifts.first_where(other => {
      other.holds_up_finish == biggest.holds_up_finish
        and other.slip - other.arrived == biggest.slip - biggest.arrived
    }) == biggest
  }

  jumps = shifts.filter(shift => shift.jump() > 0)
  critical = jumps.filter(shift => shift.holds_up_finish)
  (if critical.is_empty() { jumps } else { critical }).max_by(shift => shift.jump())
}

// What the setback would cost a job whose contractor could come on any day.
fn cost_of(setback: Setback, planned: Days) -> Int {
  claim is_cost_of(setback, planned, result)

  first_lost = planned.first_where(day => setback.rules_out(day))
  match setback {
    :late_start(earliest) => Int(earliest) - (first_lost else earliest)
    :lost_days(_, last) => if first_lost is some(day) { Int(last) - day + 1 } else { 0 }
    :overrun(extra) => extra
  }
}

// The jobs that end last, the jobs that each of those waits longest for, and so on back. The trail
// stops at a job that still ends on time, since its slack has absorbed whatever came before it.
fn jobs_that_set_finish(baseline: Baseline, plan: Plan, visits: [Visit]) -> Set<Text> {
  claim match forecast.finish(visits) {
    some(last) => if are_visits_of(plan, visits) and ids_differ(plan) and are_in_order(plan.jobs) {
      is_what_holds_up(baseline, plan, visits, last, result)
    }
    none => result.size == 0
  }

  last_day = forecast.finish(visits) else return Set()
  var found = Set.of(visits.filter(visit => visit.days.has(last_day)).map(visit => visit.job_id))
  spec is_sound = are_visits_of(plan, visits) and ids_differ(plan) and are_in_order(plan.jobs)
  for i, job in reverse plan.jobs {
    invariant if is_sound {
      every k, it in plan.jobs {
        found.has(it.id)
          == (visits[k].days.has(last_day) or any j in max(i, k + 1)..visits.size {
            found.has(plan.jobs[j].id)
              and not is_on_time(baseline, visits[j])
              and starts_after(plan.jobs[j].links, visits[j], visits, it.id)
          })
      }
    }

    prove if is_sound {
      every k in i..visits.size {
        not starts_after(job.links, visits[i], visits, plan.jobs[k].id)
      }
    }

    if found.has(job.id) and is_running_late(baseline, visits[i]) {
      add_last_links(edit found, job.links, visits[i], visits)
    }
  }

  found
}

// A job that had no dates before the delay, or has none now, counts as late.
fn is_running_late(baseline: Baseline, visit: Visit) -> Bool {
  claim result == not is_on_time(baseline, visit)

  ended = visit_for(baseline.visits, visit.job_id)?.days.last() else return true
  visit.days.is_empty() or visit.days.any(day => day > ended)
}

// Adds the jobs that this visit waits longest for.
fn add_last_links(edit found: Set<Text>, links: [Link], visit: Visit, visits: [Visit]) {
  claim every id: Text {
    found.has(id) == ((old found).has(id) or starts_after(links, visit, visits, id))
  }

  for link in links {
    ended = visit_for(visits, link.job_id)?.days.last() else continue
    if visit.ready == Int(ended) + link.wait + 1 { found.add(link.job_id) }
  }
}
