import ../share/days { in_march, march }
import ./plan { booked, cottage, delayed, free_on }

// Gives each visit's status and its days in March, as in "booked 8 9".
fn outline(plan: Plan, today: Int = 1) -> List<Text> {
  forecast(plan, march(today)).map(visit => {
    ([Text(visit.status.name)] + visit.days.map(day => "{day - march(0)}")).join(" ")
  })
}

test "a delay moves only the bookings that no longer fit" {
  late = delayed(cottage(), "slab", :late_start(march(3)))
  expect outline(late) == ["proposed 3", "booked 8 9", "booked 11", "booked 19"]
  expect finish(forecast(late, march(1))) == march(19)
}

test "a delay spreads through the waits and the gaps in each contractor's days" {
  late = delayed(cottage(), "framing", :late_start(march(10)))
  expect outline(late) == ["booked 2", "proposed 10 11", "proposed 23", "proposed 26"]
  expect finish(forecast(late, march(1))) == march(26)

  slab_late = delayed(cottage(), "slab", :late_start(march(4)))
  expect outline(slab_late) == ["proposed 4", "proposed 9 10", "booked 11", "booked 19"]
}

test "a booking stays even if an earlier day is free, or its own has passed" {
  plan = Plan { crew: [free_on("cal", [2, 9])], jobs: [booked("slab", "cal", [9])] }
  expect outline(plan, today: each(1, 9, 20)) == ["booked 9"]
}

test "a moved job can't take another's old date, though that one is moving too" {
  plan = Plan {
    crew: [free_on("cal", [3, 5, 9, 12])],
    jobs: [booked("forms", "cal", [3]), booked("pour", "cal", [5], after: [("forms", 0)])],
  }

  expect outline(delayed(plan, "forms", :late_start(march(4)))) == ["proposed 9", "proposed 12"]
}

test "of two jobs that want one day, the first in the list gets it" {
  plan = Plan {
    crew: [free_on("cal", [3, 5])],
    jobs: [booked("path", "cal", []), booked("steps", "cal", [])],
  }

  expect outline(plan) == ["proposed 3", "proposed 5"]
  expect outline(plan, today: 4) == ["proposed 5", "short_of_days"]
}

test "a job that's under way keeps the days that were worked" {
  rained_off = delayed(cottage(), "framing", :lost_days(march(9), march(10)))
  expect outline(rained_off, today: 10)[1] == "proposed 8 11"
  expect outline(delayed(cottage(), "framing", :overrun(1)), today: 11)[1] == "proposed 8 9 11"
}

test "if a contractor runs out of days, what follows waits and the finish is unknown" {
  late = delayed(cottage(), "framing", :late_start(march(27)))
  expect outline(late) == ["booked 2", "short_of_days", "waiting", "waiting"]
  expect finish(forecast(late, march(1))) is none
  expect finish([]) is none
}

test "a job waits for the last of its links, and for its own first day" {
  var plan = cottage()
  plan.jobs.push(booked("path", "cal", [], after: [("slab", 9), ("framing", 0)]))
  plan.crew[0].offered = in_march([2, 10, 11, 12, 15])
  expect outline(plan)[4] == "proposed 12"
  plan.jobs[4].not_before = march(13)
  expect outline(plan)[4] == "proposed 15"
}

fn worked_on(plan: Plan, position: Int, days: [Int]) -> Plan {
  var changed = copy plan
  changed.jobs[position].recorded = in_march(days)
  changed
}

test "recorded days count toward a job, and only the rest have to fit" {
  late = delayed(worked_on(cottage(), 1, [8]), "framing", :lost_days(march(8), march(9)))
  expect outline(late, today: 9)[1..] == ["proposed 8 10", "booked 11", "booked 19"]

  // The 5th wasn't offered, and the slab's wait wasn't over.
  var early = worked_on(cottage(), 1, [5])
  early.jobs[1].reserved = [march(9)]
  expect outline(early, today: 6)[1] == "booked 5 9"
}

test "a job that needs no more stands on its record, and later jobs wait from that" {
  var plan = delayed(worked_on(cottage(), 1, [10, 11]), "slab", :late_start(march(12)))
  plan.jobs[1].reserved = []
  expect outline(plan, today: 12) == ["short_of_days", "booked 10 11", "proposed 23", "proposed 26"]
}

test "a job that's partly recorded has no dates while the rest of it has none" {
  late = delayed(worked_on(cottage(), 1, [8]), each("slab", "framing"), :late_start(march(30)))
  expect outline(late, today: 9)[2] == "waiting" and finish(forecast(late, march(9))) is none
}

test "a recorded day isn't proposed for the contractor's other jobs, wherever they're listed" {
  plan = Plan {
    crew: [free_on("cal", [3, 5]), free_on("fay", [3])],
    jobs: [booked("path", "cal", []), booked("steps", "cal", []), booked("gate", "fay", [])],
  }

  expect outline(worked_on(plan, 0, [3]), today: 3) == ["booked 3", "proposed 5", "proposed 3"]
  expect outline(worked_on(plan, 1, [3]), today: 3) == ["proposed 5", "booked 3", "proposed 3"]
}

test "a job keeps a reserved day that's recorded for another, even if it moves" {
  plan = Plan {
    crew: [free_on("cal", [3, 5, 9])],
    jobs: [booked("path", "cal", []), booked("steps", "cal", [3])],
  }

  shared = worked_on(plan, 0, [3])
  expect outline(shared, today: each(3, 4)) == ["booked 3", "booked 3"]
  expect outline(delayed(shared, "steps", :overrun(1)), today: 4) == ["booked 3", "proposed 3 5"]
}
