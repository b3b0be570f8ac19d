import ./plan { Link, booked, cottage }

fn ids(jobs: [Job]) -> List<Text> { jobs.map(job => job.id) }

test "a job moves down the list to follow what it now waits for, and the rest stay" {
  var jobs = cottage().jobs
  jobs.push(booked("permit", "cal", []))
  expect ordered(jobs) == jobs
  jobs[2].links.push(Link { job_id: "permit" })
  expect ordered(jobs).map(ids) == some(["slab", "framing", "permit", "wiring", "drywall"])
}

test "jobs that wait for each other, or for themselves, have no order" {
  var jobs = cottage().jobs
  jobs[0].links.push(Link { job_id: each("slab", "framing", "drywall", "missing") })
  expect ordered(jobs) is none
}

test "deleting a job passes its links on, with the longer wait" {
  var jobs = cottage().jobs
  if each(false, true) { jobs[2].links.push(Link { job_id: "slab", wait: 1 }) }
  rest = without(jobs, jobs[1])
  expect ids(rest) == ["slab", "wiring", "drywall"]
  expect rest[1].links == [Link { job_id: "slab", wait: 4 }] and rest[2] == jobs[3]
}
