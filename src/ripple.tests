import ../share/days { in_march, march }
import ./plan { Link, booked, cottage, delayed, free_on, shifts_after }

// Gives the delay as it reaches each job and as it leaves, as in "wiring 2 to 12".
fn outline(shifts: [Shift]) -> List<Text> {
  shifts.map(shift => "{shift.job_id} {shift.arrived} to {shift.slip}")
}

test "two days of delay become twelve at the electrician, and the drywall wins five back" {
  shifts = shifts_after(cottage(), "framing", :late_start(march(10)))
  expect outline(shifts) == ["framing 2 to 2", "wiring 2 to 12", "drywall 12 to 7"]
  expect biggest_jump(shifts)?.job_id == "wiring"
}

test "the delayed job can make the biggest jump itself" {
  shifts = shifts_after(
    cottage(),
    "wiring",
    each(Setback.late_start(march(12)), :lost_days(march(5), march(11))),
  )
  expect outline(shifts) == ["wiring 1 to 12", "drywall 12 to 7"]
  expect biggest_jump(shifts)?.job_id == "wiring"
}

test "a delay that the slack absorbs makes no jump" {
  shifts = shifts_after(cottage(), "framing", :overrun(1))
  expect outline(shifts) == ["framing 1 to 1"] and biggest_jump(shifts) is none
  expect shifts_after(cottage(), "framing", :lost_days(march(3), march(5))).is_empty()
}

test "a jump that holds up the finish comes before a bigger one that doesn't" {
  var plan = cottage()
  plan.crew.push(free_on("pat", [10, 25]))
  plan.jobs.push(booked("gutters", "pat", [10], after: [("framing", 0)]))
  shifts = shifts_after(plan, "framing", :late_start(march(10)))
  expect outline(shifts)[3] == "gutters 2 to 15"
  expect biggest_jump(shifts)?.job_id == "wiring"

  plan.crew[3].offered = in_march([10, 27])
  expect biggest_jump(shifts_after(plan, "framing", :late_start(march(10))))?.job_id == "gutters"
}

test "only what the last job waits longest for holds up the finish" {
  var plan = cottage()
  plan.crew.push(free_on("pat", [3, 22]))
  plan.jobs.insert(1, booked("path", "pat", [3], after: [("slab", 0)]))
  plan.jobs[4].links.push(Link { job_id: "path" })
  shifts = shifts_after(plan, "slab", :late_start(march(4)))
  expect shifts.filter(shift => shift.holds_up_finish).map(shift => shift.job_id)
    == ["slab", "path", "drywall"]
}

test "a jump that a later booking absorbs doesn't come before a bigger one" {
  plan = Plan {
    crew: [free_on("cal", [2, 3]), free_on("fay", [3, 5, 30]), free_on("eli", [3, 25])],
    jobs: [
      booked("slab", "cal", [2]),
      booked("framing", "fay", [3], after: [("slab", 0)]),
      booked("trench", "eli", [3], after: [("slab", 0)]),
      booked("paint", "fay", [30], after: [("framing", 0)]),
    ],
  }

  shifts = shifts_after(plan, "slab", :late_start(march(3)))
  expect outline(shifts) == ["slab 1 to 1", "framing 1 to 2", "trench 1 to 22"]
  expect biggest_jump(shifts)?.job_id == "trench"
}

test "of two equal jumps, the first is pointed out" {
  plan = Plan {
    crew: [free_on("cal", [1, 4]), free_on("fay", [2, 7])],
    jobs: [booked("slab", "cal", [1]), booked("framing", "fay", [2], after: [("slab", 0)])],
  }

  shifts = shifts_after(plan, "slab", :late_start(march(2)))
  expect outline(shifts) == ["slab 1 to 3", "framing 3 to 5"]
  expect biggest_jump(shifts)?.job_id == "slab"
}

test "jobs that lose their dates are listed, and make no jump" {
  shifts = shifts_after(cottage(), "wiring", :late_start(march(31)))
  expect shifts.map(shift => shift.now.size) == [0, 0] and biggest_jump(shifts) is none
}

test "a job whose proposed day the delayed job took is listed, though it doesn't wait for that" {
  plan = Plan {
    crew: [free_on("cal", [3, 5, 9])],
    jobs: [booked("path", "cal", [3]), booked("steps", "cal", [])],
  }

  expect outline(shifts_after(plan, "path", :late_start(march(4))))
    == ["path 1 to 2", "steps 0 to 4"]
}

test "a listed job's lapse is followed all the way down, but not one that the delay didn't move" {
  shifts = shifts_after(cottage(), "slab", :late_start(march(3)), today: each(5, 11))
  expect shifts.map(shift => shift.job_id) == ["slab", "framing", "wiring", "drywall"]

  var plan = cottage()
  plan.jobs[0].reserved = []
  expect shifts_after(plan, "slab", :late_start(march(2)), today: 5).is_empty()
}

test "a delay isn't charged with a recorded day that it rules out" {
  var plan = cottage()
  plan.jobs[1].recorded = [march(8)]
  setback = each(Setback.lost_days(march(8), march(9)), :late_start(march(10)))
  expect outline(shifts_after(plan, "framing", setback)) == ["framing 1 to 1"]
}

test "a job isn't pushed by a delay that only its recorded days don't fit after" {
  var plan = cottage()
  (plan.jobs[1].recorded, plan.jobs[1].reserved) = ([march(1)], [march(10)])
  late = delayed(plan, "slab", :late_start(march(3)))
  (before, after) = (forecast.forecast(plan, march(1)), forecast.forecast(late, march(1)))
  baseline = Baseline("slab", :delay(late.jobs[0].delays[0]), before, after)

  var released = copy late
  released.jobs[1].reserved = []
  spread = spread_since(baseline, released, forecast.forecast(released, march(1)))
  expect outline(spread.shifts) == ["slab 1 to 1"]
}

test "a delay that an earlier release saved has moved its own job if it hit that job's days" {
  (setback, count) = each(
    (Setback.late_start(march(2)), 0),
    (Setback.late_start(march(3)), 1),
    (Setback.overrun(1), 1),
  )
  visits = forecast.forecast(cottage(), march(1))
  saved = BaselineV1 { job_id: "slab", delay: Delay { id: "", setback }, visits }
  expect Baseline.upgrade(BaselineV2.upgrade(saved)) == Baseline {
    job_id: "slab",
    cause: :delay(saved.delay),
    visits,
    moved: List.filled(count, Text("slab")),
  }
}
