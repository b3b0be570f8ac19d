// Plans for the tests of the rules. A job's id is its title, and a contractor's is their name.
import ../share/days { in_march, march }
import ./forecast
import ./ripple { Baseline, Shift, spread_since }

pub fn address(text: Str) -> Email { Email.read(text) else panic("that isn't an address") }

pub fn free_on(name: Label, days: [Int]) -> Contractor {
  Contractor {
    id: name,
    name,
    trade: "Builder",
    email: address("{name}@example.com"),
    standing: :joined(name),
    offered: in_march(days),
  }
}

pub fn booked(title: Label, contractor_id: Str, days: [Int], after: [(Str, WaitDays)] = []) -> Job {
  Job {
    id: title,
    title,
    contractor_id,
    length: max(1, days.size),
    links: after.map(((job_id, wait)) => Link { job_id, wait }),
    reserved: in_march(days),
  }
}

// Everything is booked, and it finishes on March 19. The framing has a day to spare, and so does
// the wiring, but the electrician's next free day is much later.
pub fn cottage() -> Plan {
  Plan {
    crew: [
      free_on("cal", [2, 3, 4, 10]),
      free_on("fay", [8, 9, 10, 11, 19, 26, 29]),
      free_on("eli", [11, 23, 30]),
    ],
    jobs: [
      booked("slab", "cal", [2]),
      booked("framing", "fay", [8, 9], after: [("slab", 4)]),
      booked("wiring", "eli", [11], after: [("framing", 0)]),
      booked("drywall", "fay", [19], after: [("wiring", 0)]),
    ],
  }
}

pub fn delayed(plan: Plan, job_id: Str, setback: Setback) -> Plan {
  var changed = copy plan
  for edit job in changed.jobs {
    if job.id == job_id { job.delays.push(Delay { id: "{job.delays.size}", setback }) }
  }

  changed
}

// The delay is recorded on March 1.
pub fn shifts_after(plan: Plan, job_id: Str, setback: Setback, today: Int = 1) -> List<Shift> {
  late = delayed(plan, job_id, setback)
  (before, after) = (forecast.forecast(plan, march(1)), forecast.forecast(late, march(1)))
  baseline = Baseline(job_id, :delay(Delay { id: "", setback }), before, after)
  spread_since(baseline, late, forecast.forecast(late, march(today))).shifts
}
