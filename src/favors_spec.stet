// What's promised about a favor, written for the prover. Like forecast_spec.stet, it never runs and
// calls none of the program's functions.
import ../share/days { Day }
import ./forecast { Visit }
import ./forecast_spec { offers_for }
import ./plan { Contractor, Plan }

// The plan is the same, except that this contractor has offered these days too.
pub spec fn adds_offer(was: Plan, contractor_id: Str, extra: [Day], now: Plan) -> Bool {
  identical(now.jobs, was.jobs) and now.crew.size == was.crew.size and every i, it in was.crew {
    now.crew[i] == Contractor { ..it, offered: now.crew[i].offered } and every day: Day {
      now.crew[i].offered.has(day)
        == (it.offered.has(day) or (it.id == contractor_id and extra.has(day)))
    }
  }
}

// The plan is the same, except that each other contractor has only the days that their jobs have.
pub spec fn hides_spare_days(was: Plan, visits: [Visit], contractor_id: Str, now: Plan) -> Bool {
  identical(now.jobs, was.jobs) and now.crew.size == was.crew.size and every i, it in was.crew {
    now.crew[i] == Contractor { ..it, offered: now.crew[i].offered } and every day: Day {
      now.crew[i].offered.has(day)
        == (it.offered.has(day) and (it.id == contractor_id or is_used(was, visits, it.id, day)))
    }
  }
}

// The plans are the same, apart from the other contractors' spare days, which no job has.
pub spec fn differ_only_in_spare_days(
  a: Plan,
  b: Plan,
  visits: [Visit],
  contractor_id: Str,
) -> Bool {
  identical(a.jobs, b.jobs) and a.crew.size == b.crew.size and every i, it in a.crew {
    b.crew[i] == Contractor { ..it, offered: b.crew[i].offered } and every day: Day {
      if it.id == contractor_id or is_used(a, visits, it.id, day) {
        b.crew[i].offered.has(day) == it.offered.has(day)
      }
    }
  }
}

spec fn is_used(plan: Plan, visits: [Visit], contractor_id: Str, day: Day) -> Bool {
  any job in plan.jobs { job.contractor_id == contractor_id and job.reserved.has(day) }
    or any visit in visits { visit.contractor_id == contractor_id and visit.days.has(day) }
}

// The day is reserved or recorded for some job, or its contractor has offered it.
pub spec fn could_be_worked(plan: Plan, day: Day) -> Bool {
  any job in plan.jobs {
    job.reserved.has(day) or job.recorded.has(day) or offers_for(plan, job).has(day)
  }
}

// Some job has the day, whether it's reserved, recorded or proposed.
pub spec fn is_on_schedule(plan: Plan, visits: [Visit], day: Day) -> Bool {
  any job in plan.jobs { job.reserved.has(day) or job.recorded.has(day) }
    or any visit in visits { visit.days.has(day) }
}

// Day 0 was a Thursday.
pub spec fn is_weekday(day: Day) -> Bool { (day + 3).floor_mod(7) < 5 }
