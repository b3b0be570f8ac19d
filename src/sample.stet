// A made-up build to try things on, in which the homeowner plays every contractor too.
import email { Email }
import ../share/days { Day, date_of }
import ./plan { Contractor, Job, Label, Link, Plan, WaitDays }

// Each day is a count from next Monday.
const crew: [(Label, Label, [Int])] = [
  ("Marco", "Excavation", [-11, 3]),
  ("Priya", "Plumber", [0, 3, 14, 24, 31, 36, 42, 49, 57]),
  ("Rosa", "Concrete", [2, 4, 10, 18]),
  ("Dale", "Carpenter", [7, 8, 9, 10, 11, 15, 16, 18, 22, 29, 30, 37, 39, 43, 44]),
  ("Tom", "Roofer", [11, 17, 25, 31]),
  ("Sam", "Electrician", [10, 23, 35]),
  ("Noor", "Painter", [21, 22, 28, 29, 35, 38, 45, 46, 52, 53]),
]

// A job's title, its contractor, its days, and what it comes after with the wait.
const jobs: [(Label, Str, [Int], [(Str, WaitDays)])] = [
  ("Dig the footings", "Marco", [-11], []),
  ("Lay the drains", "Priya", [0], [("Dig the footings", 0)]),
  ("Pour the slab", "Rosa", [2], [("Lay the drains", 0)]),
  ("Frame the walls", "Dale", [7, 8, 9], [("Pour the slab", 4)]),
  ("Put on the roof", "Tom", [11], [("Frame the walls", 0)]),
  ("Run the wiring", "Sam", [10], [("Frame the walls", 0)]),
  ("Hang the drywall", "Dale", [15, 16], [("Put on the roof", 0), ("Run the wiring", 1)]),
  ("Paint", "Noor", [21, 22], [("Hang the drywall", 2)]),
  ("Fit the bathroom", "Priya", [24], [("Paint", 0)]),
]

pub fn plan_for(homeowner_id: Str, today: Day) -> Plan {
  monday = date_of(today).monday().day_number() + 7
  Plan {
    crew: crew.map(((name, trade, free)) => Contractor {
      id: id_for(name),
      name,
      trade,
      email: Email.read("{id_for(name)}@example.com") else panic("that's an address"),
      standing: :joined(homeowner_id),
      offered: free.map(offset => Day(monday + offset)),
    }),
    jobs: jobs.map(((title, contractor, booked, after)) => Job {
      id: id_for(title),
      title,
      contractor_id: id_for(contractor),
      length: booked.size,
      links: after.map(((other, wait)) => Link { job_id: id_for(other), wait }),
      reserved: booked.map(offset => Day(monday + offset)),
      is_done: booked.all(offset => offset < 0),
    }),
  }
}

fn id_for(name: Str) -> Text { name.lower_ascii().replace(" ", "-") }
