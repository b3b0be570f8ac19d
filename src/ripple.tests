import ../share/days { in_march, march }
import ./plan { Link, booked, cottage, delayed, free_on }

// The delay is recorded on March 1.
fn shifts_after(plan: Plan, job_id: Str, setback: Setback, today: Int = 1) -> List<Shift> {
  late = delayed(plan, job_id, setback)
  (before, after) = (forecast.forecast(plan, march(1)), forecast.forecast(late, march(1)))
  baseline = Baseline(job_id, :delay(Delay { id: "", setback }), before, after)
  shifts_since(
    baseline,
    late,
    charged_visits(baseline, late, forecast.forecast(late, march(today))),
  )
}

// Gives the delay as it reaches each job and as it leaves, as in "wiring 2 to 12".
fn outline(shifts: [Shift]) -> List<Text> {
  shifts.map(shift => "{shift.job_id} {shift.arrived} to {shift.slip}")
}

test "two days of delay become twelve at the electrician, and the drywall wins five back" {
  shifts = shifts_after(cottage(), "framing", :late_start(march(10)))
  expect outline(shifts) == ["framing 2 to 2", "wiring 2 to 12", "drywall 12 to 7"]
  expect biggest_jump(shifts)?.job_id == "wiring"
}

test "the delayed job can make the biggest jump itself" {
  shifts = shifts_after(
    cottage(),
    "wiring",
    each(Setback.late_start(march(12)), :lost_days(march(5), march(11))),
  )
  expect outline(shifts) == ["wiring 1 to 12", "drywall 12 to 7"]
  expect biggest_jump(shifts)?.job_id == "wiring"
}

test "a delay that the slack absorbs makes no jump" {
  shifts = shifts_after(cottage(), "framing", :overrun(1))
  expect outline(shifts) == ["framing 1 to 1"] and biggest_jump(shifts) is none
  expect shifts_after(cottage(), "framing", :lost_days(march(3), march(5))).is_empty()
}

test "a jump that holds up the finish comes before a bigger one that doesn't" {
  var plan = cottage()
  plan.crew.push(free_on("pat", [10, 25]))
  plan.jobs.push(booked("gutters", "pat", [10], after: [("framing", 0)]))
  shifts = shifts_after(plan, "framing", :late_start(march(10)))
  expect outline(shifts)[3] == "gutters 2 to 15"
  expect biggest_jump(shifts)?.job_id == "wiring"

  plan.crew[3].offered = in_march([10, 27])
  expect biggest_jump(shifts_after(plan, "framing", :late_start(march(10))))?.job_id == "gutters"
}

test "only what the last job waits longest for holds up the finish" {
  var plan = cottage()
  plan.crew.push(free_on("pat", [3, 22]))
  plan.jobs.insert(1, booked("path", "pat", [3], after: [("slab", 0)]))
  plan.jobs[4].links.push(Link { job_id: "path" })
  shifts = shifts_after(plan, "slab", :late_start(march(4)))
  expect shifts.filter(shift => shift.holds_up_finish).map(shift => shift.job_id)
    == ["slab", "path", "drywall"]
}

test "a jump that a later booking absorbs doesn't come before a bigger one" {
  plan = Plan {
    crew: [free_on("cal", [2, 3]), free_on("fay", [3, 5, 30]), free_on("eli", [3, 25])],
    jobs: [
      booked("slab", "cal", [2]),
      booked("framing", "fay", [3], after: [("slab", 0)]),
      booked("trench", "eli", [3], after: [("slab", 0)]),
      booked("paint", "fay", [30], after: [("framing", 0)]),
    ],
  }

  shifts = shifts_after(plan, "slab", :late_start(march(3)))
  expect outline(shifts) == ["slab 1 to 1", "framing 1 to 2", "trench 1 to 22"]
  expect biggest_jump(shifts)?.job_id == "trench"
}

test "of two equal jumps, the first is pointed out" {
  plan = Plan {
    crew: [free_on("cal", [1, 4]), free_on("fay", [2, 7])],
    jobs: [booked("slab", "cal", [1]), booked("framing", "fay", [2], after: [("slab", 0)])],
  }

  shifts = shifts_after(plan, "slab", :late_start(march(2)))
  expect outline(shifts) == ["slab 1 to 3", "framing 3 to 5"]
  expect biggest_jump(shifts)?.job_id == "slab"
}

test "jobs that lose their dates are listed, and make no jump" {
  shifts = shifts_after(cottage(), "wiring", :late_start(march(31)))
  expect shifts.map(shift => shift.now.size) == [0, 0] and biggest_jump(shifts) is none
}

test "a job whose proposed day the delayed job took is listed, though it doesn't wait for that" {
  plan = Plan {
    crew: [free_on("cal", [3, 5, 9])],
    jobs: [booked("path", "cal", [3]), booked("steps", "cal", [])],
  }

  expect outline(shifts_after(plan, "path", :late_start(march(4))))
    == ["path 1 to 2", "steps 0 to 4"]
}

test "a listed job's lapse is followed all the way down, but not one that the delay didn't move" {
  shifts = shifts_after(cottage(), "slab", :late_start(march(3)), today: each(5, 11))
  expect shifts.map(shift => shift.job_id) == ["slab", "framing", "wiring", "drywall"]

  var plan = cottage()
  plan.jobs[0].reserved = []
  expect shifts_after(plan, "slab", :late_start(march(2)), today: 5).is_empty()
}

test "a delay isn't charged with a recorded day that it rules out" {
  var plan = cottage()
  plan.jobs[1].recorded = [march(8)]
  setback = each(Setback.lost_days(march(8), march(9)), :late_start(march(10)))
  expect outline(shifts_after(plan, "framing", setback)) == ["framing 1 to 1"]
}

test "a job isn't pushed by a delay that only its recorded days don't fit after" {
  var plan = cottage()
  (plan.jobs[1].recorded, plan.jobs[1].reserved) = ([march(1)], [march(10)])
  late = delayed(plan, "slab", :late_start(march(3)))
  (before, after) = (forecast.forecast(plan, march(1)), forecast.forecast(late, march(1)))
  baseline = Baseline("slab", :delay(late.jobs[0].delays[0]), before, after)

  var released = copy late
  released.jobs[1].reserved = []
  charged = charged_visits(baseline, released, forecast.forecast(released, march(1)))
  expect outline(shifts_since(baseline, released, charged)) == ["slab 1 to 1"]
}

test "a day that's already recorded isn't asked for" {
  plan = Plan {
    crew: [free_on("cal", [20])],
    jobs: [Job { ..booked("slab", "cal", []), length: 2, recorded: [march(1)] }],
  }

  expect favor_to_ask(plan, "slab", march(1)) == Favor { days: [march(2)], finish: march(2) }
}

test "a delay that an earlier release saved has moved its own job if it hit that job's days" {
  (setback, count) = each(
    (Setback.late_start(march(2)), 0),
    (Setback.late_start(march(3)), 1),
    (Setback.overrun(1), 1),
  )
  visits = forecast.forecast(cottage(), march(1))
  saved = BaselineV1 { job_id: "slab", delay: Delay { id: "", setback }, visits }
  expect Baseline.upgrade(BaselineV2.upgrade(saved)) == Baseline {
    job_id: "slab",
    cause: :delay(saved.delay),
    visits,
    moved: List.filled(count, Text("slab")),
  }
}

test "the favor to ask is the first weekday that would bring the finish forward" {
  late = delayed(cottage(), "framing", :late_start(march(10)))
  expect favor_to_ask(late, "wiring", march(1)) == Favor { days: [march(12)], finish: march(19) }
  expect favor_to_ask(late, "slab", march(1)) is none

  over_weekend = delayed(cottage(), "wiring", :late_start(march(13)))
  expect favor_to_ask(over_weekend, "wiring", march(1))?.days == [march(15)]
}

test "there's a day to ask for when the same contractor does the job before" {
  plan = Plan {
    crew: [free_on("cal", [3, 5, 9, 26])],
    jobs: [booked("forms", "cal", [3]), booked("pour", "cal", [5], after: [("forms", 0)])],
  }

  expect biggest_jump(shifts_after(plan, "forms", :late_start(march(4))))?.job_id == "pour"
  late = delayed(plan, "forms", :late_start(march(4)))
  expect favor_to_ask(late, "pour", march(1)) == Favor { days: [march(4)], finish: march(5) }
}

test "there are days to ask for when the same contractor comes back for a later job" {
  plan = Plan {
    crew: [free_on("fay", [2, 4, 22, 26]), free_on("eli", [3, 23])],
    jobs: [
      booked("framing", "fay", [2]),
      booked("wiring", "eli", [3], after: [("framing", 0)]),
      booked("drywall", "fay", [4], after: [("wiring", 0)]),
    ],
  }

  expect biggest_jump(shifts_after(plan, "framing", :late_start(march(3))))?.job_id == "framing"
  late = delayed(plan, "framing", :late_start(march(3)))
  expect favor_to_ask(late, "framing", march(1)) == Favor { days: [march(24)], finish: march(24) }
}

test "a favor isn't shared if its finish is another's unused free day" {
  var late = delayed(cottage(), "framing", :late_start(march(10)))
  favor = Favor { days: [march(12)], finish: march(19) }
  expect favor_to_share(late, "wiring", march(1)) == favor

  late.jobs[3].reserved = []
  expect favor_to_ask(late, "wiring", march(1)) == favor
  expect favor_to_share(late, "wiring", march(1)) is none
}

test "a contractor's favor doesn't count on another's unused day, but does on a proposed one" {
  plan = Plan {
    crew: [free_on("fay", [2, 22, 26]), free_on("eli", [4, 23])],
    jobs: [
      booked("framing", "fay", [2]),
      booked("wiring", "eli", [], after: [("framing", 0)]),
      booked("drywall", "fay", [], after: [("wiring", 0)]),
    ],
  }

  // The 22nd is Fay's own day, but it takes Eli's being free on the 4th.
  var late = delayed(plan, "framing", :late_start(march(3)))
  expect favor_to_ask(late, "framing", march(1)) == Favor { days: [march(3)], finish: march(22) }
  theirs = Favor { days: [march(24)], finish: march(24) }
  expect favor_to_share(late, "framing", march(1)) == theirs

  late.crew[1].offered = [march(23)]
  expect favor_to_share(late, "framing", march(1)) == theirs
}

type InMarch = Int where 1 <= it <= 31
type ShortWait = Int where 0 <= it <= 2
type Length = Int where 1 <= it <= 3
data Stage { is_cals: Bool, wait: ShortWait, free: [InMarch; 3] }

const ten_weeks: List<Int> = List.filled_by(70, i => i + 1)

// Each job waits for the one before it, and they're booked as early as they can be.
fn chain_of(stages: [Stage], lengths: [Length]) -> Plan {
  var plan = Plan {}
  for name in ["cal", "fay"] {
    theirs = stages.filter(stage => stage.is_cals == (name == "cal"))
    free = ten_weeks.filter(day => day > 50 or theirs.any(stage => stage.free.any(it => it == day)))
    plan.crew.push(free_on(name, free))
  }

  for i, stage in stages {
    var job = booked("job {i}", if stage.is_cals { "cal" } else { "fay" }, [])
    job.length = lengths[i]
    if i > 0 {
      job.links = [Link { job_id: "job {i - 1}", wait: stage.wait }]
    }

    plan.jobs.push(job)
  }

  for i, visit in forecast.forecast(plan, march(1)) { plan.jobs[i].reserved = visit.days }

  plan
}

test "if any one weekday would bring a job and the finish forward, there's a favor to ask" (
  stages: [Stage; 3],
  start: InMarch,
) {
  late = delayed(chain_of(stages, [1, 1, 1]), "job {each(0, 1)}", :late_start(march(start)))
  visits = forecast.forecast(late, march(1))
  finish = forecast.finish(visits) else never
  for at, job in late.jobs {
    would_help = in_march(ten_weeks).any(day => {
      tried = forecast.forecast(with_offer(late, job.contractor_id, [day]), march(1))
      days.weekday_name(day) is not "Sat" | "Sun"
        and tried[at].days < visits[at].days
        and (forecast.finish(tried) else never) < finish
    })

    if would_help { expect favor_to_ask(late, job.id, march(1)) is not none }
  }
}

test "the biggest jump has days to ask for if a few would help, however long the jobs are" (
  stages: [Stage; 3],
  lengths: [Length; 3],
  start: InMarch,
) {
  (plan, late_id) = (chain_of(stages, lengths), "job {each(0, 1)}")
  setback = each(Setback.late_start(march(start)), :overrun(1))
  jump = biggest_jump(shifts_after(plan, late_id, setback)) else return
  late = delayed(plan, late_id, setback)
  asked = late.job(jump.job_id)?.contractor_id else never
  finish = forecast.finish(forecast.forecast(late, march(1))) else never
  weekdays = in_march(ten_weeks).filter(day => days.weekday_name(day) is not "Sat" | "Sun")
  for first in 0..weekdays.size - 2 {
    for count in 1..=3 {
      tried = forecast.forecast(with_offer(late, asked, weekdays[first..first + count]), march(1))
      if (forecast.finish(tried) else never) < finish {
        expect favor_to_ask(late, jump.job_id, march(1)) is not none
        return
      }
    }
  }
}
