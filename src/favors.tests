import ../share/days { in_march, march }
import ../share/setback { Setback }
import ./plan { Link, booked, cottage, delayed, free_on, shifts_after }
import ./ripple { biggest_jump }

test "a day that's already recorded isn't asked for" {
  plan = Plan {
    crew: [free_on("cal", [20])],
    jobs: [Job { ..booked("slab", "cal", []), length: 2, recorded: [march(1)] }],
  }

  expect for_homeowner(plan, "slab", march(1)) == Favor { days: [march(2)], finish: march(2) }
}

test "the favor to ask is the first weekday that would bring the finish forward" {
  late = delayed(cottage(), "framing", :late_start(march(10)))
  expect for_homeowner(late, "wiring", march(1)) == Favor { days: [march(12)], finish: march(19) }
  expect for_homeowner(late, "slab", march(1)) is none

  over_weekend = delayed(cottage(), "wiring", :late_start(march(13)))
  expect for_homeowner(over_weekend, "wiring", march(1))?.days == [march(15)]
}

test "there's a day to ask for when the same contractor does the job before" {
  plan = Plan {
    crew: [free_on("cal", [3, 5, 9, 26])],
    jobs: [booked("forms", "cal", [3]), booked("pour", "cal", [5], after: [("forms", 0)])],
  }

  expect biggest_jump(shifts_after(plan, "forms", :late_start(march(4))))?.job_id == "pour"
  late = delayed(plan, "forms", :late_start(march(4)))
  expect for_homeowner(late, "pour", march(1)) == Favor { days: [march(4)], finish: march(5) }
}

test "there are days to ask for when the same contractor comes back for a later job" {
  plan = Plan {
    crew: [free_on("fay", [2, 4, 22, 26]), free_on("eli", [3, 23])],
    jobs: [
      booked("framing", "fay", [2]),
      booked("wiring", "eli", [3], after: [("framing", 0)]),
      booked("drywall", "fay", [4], after: [("wiring", 0)]),
    ],
  }

  expect biggest_jump(shifts_after(plan, "framing", :late_start(march(3))))?.job_id == "framing"
  late = delayed(plan, "framing", :late_start(march(3)))
  expect for_homeowner(late, "framing", march(1)) == Favor { days: [march(24)], finish: march(24) }
}

test "a favor isn't shared if its finish is another's spare day" {
  var late = delayed(cottage(), "framing", :late_start(march(10)))
  favor = Favor { days: [march(12)], finish: march(19) }
  expect for_contractor(late, "wiring", march(1)) == favor

  late.jobs[3].reserved = []
  expect for_homeowner(late, "wiring", march(1)) == favor
  expect for_contractor(late, "wiring", march(1)) is none
}

test "a contractor's favor doesn't count on another's spare day, but does on a proposed one" {
  plan = Plan {
    crew: [free_on("fay", [2, 22, 26]), free_on("eli", [4, 23])],
    jobs: [
      booked("framing", "fay", [2]),
      booked("wiring", "eli", [], after: [("framing", 0)]),
      booked("drywall", "fay", [], after: [("wiring", 0)]),
    ],
  }

  // The 22nd is Fay's own day, but it takes Eli's being free on the 4th.
  var late = delayed(plan, "framing", :late_start(march(3)))
  expect for_homeowner(late, "framing", march(1)) == Favor { days: [march(3)], finish: march(22) }
  theirs = Favor { days: [march(24)], finish: march(24) }
  expect for_contractor(late, "framing", march(1)) == theirs

  late.crew[1].offered = [march(23)]
  expect for_contractor(late, "framing", march(1)) == theirs
}

type InMarch = Int where 1 <= it <= 31
type ShortWait = Int where 0 <= it <= 2
type Length = Int where 1 <= it <= 3
data Stage { is_cals: Bool, wait: ShortWait, free: [InMarch; 3] }

const ten_weeks: List<Int> = List.filled_by(70, i => i + 1)

// Each job waits for the one before it, and they're booked as early as they can be.
fn chain_of(stages: [Stage], lengths: [Length]) -> Plan {
  var plan = Plan {}
  for name in ["cal", "fay"] {
    theirs = stages.filter(stage => stage.is_cals == (name == "cal"))
    free = ten_weeks.filter(day => day > 50 or theirs.any(stage => stage.free.any(it => it == day)))
    plan.crew.push(free_on(name, free))
  }

  for i, stage in stages {
    var job = booked("job {i}", if stage.is_cals { "cal" } else { "fay" }, [])
    job.length = lengths[i]
    if i > 0 {
      job.links = [Link { job_id: "job {i - 1}", wait: stage.wait }]
    }

    plan.jobs.push(job)
  }

  for i, visit in forecast.forecast(plan, march(1)) { plan.jobs[i].reserved = visit.days }

  plan
}

test "if any one weekday would bring a job and the finish forward, there's a favor to ask" (
  stages: [Stage; 3],
  start: InMarch,
) {
  late = delayed(chain_of(stages, [1, 1, 1]), "job {each(0, 1)}", :late_start(march(start)))
  visits = forecast.forecast(late, march(1))
  finish = forecast.finish(visits) else never
  for at, job in late.jobs {
    would_help = in_march(ten_weeks).any(day => {
      tried = forecast.forecast(with_offer(late, job.contractor_id, [day]), march(1))
      days.weekday_name(day) is not "Sat" | "Sun"
        and tried[at].days < visits[at].days
        and (forecast.finish(tried) else never) < finish
    })

    if would_help { expect for_homeowner(late, job.id, march(1)) is not none }
  }
}

test "the biggest jump has days to ask for if a few would help, however long the jobs are" (
  stages: [Stage; 3],
  lengths: [Length; 3],
  start: InMarch,
) {
  (plan, late_id) = (chain_of(stages, lengths), "job {each(0, 1)}")
  setback = each(Setback.late_start(march(start)), :overrun(1))
  jump = biggest_jump(shifts_after(plan, late_id, setback)) else return
  late = delayed(plan, late_id, setback)
  asked = late.job(jump.job_id)?.contractor_id else never
  finish = forecast.finish(forecast.forecast(late, march(1))) else never
  weekdays = in_march(ten_weeks).filter(day => days.weekday_name(day) is not "Sat" | "Sun")
  for first in 0..weekdays.size - 2 {
    for count in 1..=3 {
      tried = forecast.forecast(with_offer(late, asked, weekdays[first..first + count]), march(1))
      if (forecast.finish(tried) else never) < finish {
        expect for_homeowner(late, jump.job_id, march(1)) is not none
        return
      }
    }
  }
}
