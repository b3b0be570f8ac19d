import ../share/days { in_march, march }
import ./plan { booked, cottage, delayed, free_on }

// Gives each visit's status and its days in March, as in "booked 8 9".
fn outline(plan: Plan, today: Int = 1) -> List<Text> {
  forecast(plan, march(today)).map(visit => {
    ([Text(visit.status.name)] + visit.days.map(day => "{day - march(0)}")).join(" ")
  })
}

test "a delay moves only the bookings that no longer fit" {
  late = delayed(cottage(), "slab", :late_start(march(3)))
  expect outline(late) == ["proposed 3", "booked 8 9", "booked 11", "booked 19"]
  expect finish(forecast(late, march(1))) == march(19)
}

test "a delay spreads through the waits and the gaps in each contractor's days" {
  late = delayed(cottage(), "framing", :late_start(march(10)))
  expect outline(late) == ["booked 2", "proposed 10 11", "proposed 23", "proposed 26"]
  expect finish(forecast(late, march(1))) == march(26)

  slab_late = delayed(cottage(), "slab", :late_start(march(4)))
  expect outline(slab_late) == ["proposed 4", "proposed 9 10", "booked 11", "booked 19"]
}

test "a booking stays even if an earlier day is free, or its own has passed" {
  plan = Plan { crew: [free_on("cal", [2, 9])], jobs: [booked("slab", "cal", [9])] }
  expect outline(plan, today: each(1, 9, 20)) == ["booked 9"]
}

test "a moved job can't take another's old date, though that one is moving too" {
  plan = Plan {
    crew: [free_on("cal", [3, 5, 9, 12])],
    jobs: [booked("forms", "cal", [3]), booked("pour", "cal", [5], after: [("forms", 0)])],
  }

  expect outline(delayed(plan, "forms", :late_start(march(4)))) == ["proposed 9", "proposed 12"]
}

test "of two jobs that want one day, the first in the list gets it" {
  plan = Plan {
    crew: [free_on("cal", [3, 5])],
    jobs: [booked("path", "cal", []), booked("steps", "cal", [])],
  }

  expect outline(plan) == ["proposed 3", "proposed 5"]
  expect outline(plan, today: 4) == ["proposed 5", "short_of_days"]
}

test "a job that's under way keeps the days that were worked" {
  rained_off = delayed(cottage(), "framing", :lost_days(march(9), march(10)))
  expect outline(rained_off, today: 10)[1] == "proposed 8 11"
  expect outline(delayed(cottage(), "framing", :overrun(1)), today: 11)[1] == "proposed 8 9 11"
}

test "if a contractor runs out of days, what follows waits and the finish is unknown" {
  late = delayed(cottage(), "framing", :late_start(march(27)))
  expect outline(late) == ["booked 2", "short_of_days", "waiting", "waiting"]
  expect finish(forecast(late, march(1))) is none
  expect finish([]) is none
}

test "a job waits for the last of its links, and for its own first day" {
  var plan = cottage()
  plan.jobs.push(booked("path", "cal", [], after: [("slab", 9), ("framing", 0)]))
  plan.crew[0].offered = in_march([2, 10, 11, 12, 15])
  expect outline(plan)[4] == "proposed 12"
  plan.jobs[4].not_before = march(13)
  expect outline(plan)[4] == "proposed 15"
}
