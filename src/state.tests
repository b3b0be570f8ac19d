// These tests break each rule in `State.rules` on purpose. The mutations never do, so nothing else
// would notice if a rule were weakened or removed. The same works for a rule that you add.

import ../share/days { date_of, in_march, march }
import ./plan { Contractor, Delay, Job, Link, Standing, address, booked, cottage, free_on }
import ./sample

// Saves a build without `put_build`, whose callers are proved not to break the rules.
fn State.force(edit self, build: Build) { @builds.put(build.id, Private(build.id, build)) }

fn anns_build() -> Build {
  var plan = cottage()
  plan.crew[2].standing = :invited
  plan.jobs[3].not_before = march(20)  // So March 26 is proposed for the drywall.
  Build { id: "1", homeowner_id: "ann", name: "Cottage", zone: "UTC", plan }
}

pub fn state_with_anns_build() -> State {
  var state = State {}
  state.force(anns_build())
  state
}

// Returns whether the rules let `user_id` make this edit, starting from a State that has Ann's
// build.
fn is_allowed(user_id: Str, role: Int = 0, today: Int = 1, make_edit: fn(edit State)) -> Bool {
  var before = state_with_anns_build()
  before.history.put(("1", "a"), entry("Ann started the build"))
  var after = copy before
  var tx = saved_state.fake_tx(user_id, date_of(march(today)).start_of_day(), role)
  make_edit(edit after)
  saved_state.run_rules(before, after, edit tx)
  tx.broken_rule is none
}

fn may_edit(user_id: Str, today: Int = 1, make_edit: fn(edit Build)) -> Bool {
  var build = anns_build()
  make_edit(edit build)
  is_allowed(user_id, today: today, current => current.force(build))
}

test "only staff can set someone else's name" {
  expect is_allowed("ann", current => current.names.put("ann", "Ann"))
  expect not is_allowed("bo", current => current.names.put("ann", "Ann"))
  expect is_allowed("bo", Role.staff.rank(), current => current.names.put("ann", "Ann"))
}

test "only its homeowner starts, plans or deletes a build" {
  user = each("ann", "cal", "mal")
  another = Build { id: "2", homeowner_id: "ann", name: "Shed", zone: "UTC" }
  expect is_allowed(user, current => current.force(another)) == (user == "ann")
  expect is_allowed(user, current => current.builds.remove("1")) == (user == "ann")
  expect may_edit(user, build => { build.plan.jobs[1].links = [] }) == (user == "ann")
  expect may_edit(user, build => { build.plan.crew[0].email = address("mal@example.com") })
    == (user == "ann")
  expect not may_edit(user, build => { build.homeowner_id = "mal" })
}

fn may_set(user_id: Str, position: Int, standing: Standing) -> Bool {
  may_edit(user_id, build => { build.plan.crew[position].standing = standing })
}

test "people join a crew for themselves, and only if invited" {
  expect may_set("eli", 2, :joined("eli")) and may_set("eli", 2, :declined)
  expect not may_set("ann", 2, :joined("eli"))
  expect not may_set("mal", 0, :joined("mal")) and not may_set("ann", 0, :joined("ann"))
  expect may_set(each("cal", "ann"), 0, :removed) and not may_set("ann", 0, :invited)
  expect not may_set("fay", 0, each(Standing.removed, :invited, :declined))
}

test "each job has a contractor, and none waits for itself" {
  expect may_edit("ann", build => build.plan.jobs[3].links.push(Link { job_id: "slab" }))
  expect not may_edit("ann", build => build.plan.jobs[0].links.push(Link { job_id: "drywall" }))
  expect not may_edit("ann", build => { _ = build.plan.crew.remove(0) })
  expect not may_edit("ann", build => { build.plan.jobs[3].id = "slab" })
}

test "no two jobs or contractors have the same id" {
  expect not may_edit("ann", build => build.plan.jobs.push(booked("slab", "cal", [2])))
  twin = anns_build().plan.crew[2]
  expect not may_edit("ann", build => build.plan.crew.push(twin))
  expect may_edit("ann", build => build.plan.crew.push(Contractor {
    ..twin,
    id: "eve",
    offered: [],
  }))
}

test "only a contractor offers or withdraws their days" {
  user = each("cal", "fay", "ann")
  expect may_edit(user, build => build.plan.crew[0].offered.push(march(20))) == (user == "cal")
  expect may_edit(user, build => build.plan.crew[0].offered.truncate(1)) == (user == "cal")
}

fn may_reserve(user_id: Str, position: Int, days: [Int], today: Int = 1) -> Bool {
  may_edit(user_id, today: today, build => { build.plan.jobs[position].reserved = in_march(days) })
}

test "dates stay reserved until new ones are accepted or they're released" {
  user = each("ann", "fay", "cal")
  expect may_reserve(user, 3, [26]) == (user == "fay")
  expect may_reserve(user, 3, []) == (user == "ann")
  expect not may_reserve(user, 3, [29])     // It isn't the earliest.
  expect not may_reserve(user, 1, [9, 10])  // The booking still fits.
  expect not may_edit(user, build => { build.plan.jobs[0].contractor_id = "fay" })
}

test "a release keeps just the days that were worked, and is a change of its own" {
  expect may_reserve("ann", 1, [8], today: 9)
  expect not may_reserve("ann", 1, [], today: 9)
  expect not may_reserve("ann", 1, [each(8, 9)])

  expect not may_edit("ann", build => {
    build.plan.jobs[3].reserved = []
    match each(0..4) {
      0 => build.plan.jobs[2].reserved = []
      1 => build.plan.jobs[3].note = "Use the side gate."
      2 => build.plan.jobs[0].length = 2
      else => build.target = march(30)
    }
  })
}

// Whether Ann may leave the framing, which has March 8 and 9, with these days as she edits it.
fn may_leave(days: [Int], today: Int, make_edit: fn(edit Job)) -> Bool {
  may_edit("ann", today: today, build => {
    build.plan.jobs[1].reserved = in_march(days)
    make_edit(edit build.plan.jobs[1])
  })
}

test "a job that's shortened, done or given away only loses the days that it should" {
  expect may_leave([8], 1, job => { job.length = 1 })
  expect not may_leave([9], 1, job => { job.length = 1 })
  expect not may_leave([], 1, job => { job.length = 1 })
  expect not may_leave([8], 1, job => { job.length = 3 })

  expect may_leave([8], 8, job => { job.is_done = true })
  expect not may_leave([8], 9, job => { job.is_done = true })

  expect may_leave([], 10, job => { job.contractor_id = "cal" })
  expect not may_leave([], 9, job => { job.contractor_id = "cal" })
}

// Whether Ann may record these days for the framing on March 9, and leave it with those.
fn may_record_as(picked: [Int], is_done: Bool, left_with: [Int]) -> Bool {
  may_leave(left_with, 9, job => { (job.recorded, job.is_done) = (in_march(picked), is_done) })
}

test "a record reserves nothing, and only loses the days that it should" {
  expect may_record_as([8], false, [8, 9]) and may_record_as([7], false, [9])
  expect may_record_as([6, 7], false, []) and may_record_as([7], true, [])
  expect not may_record_as([7], false, []) and not may_record_as([7, 8], false, [])
  expect not may_record_as([], true, []) and not may_record_as([8], false, [8, 10])
  expect not may_record_as([7, 10], false, []) and not may_record_as([6, 7], false, [9])
}

// Whether the user may make this edit on March 9, once these days are recorded for the framing.
fn may_follow_record(user_id: Str, picked: [Int] = [7], make_edit: fn(edit Job)) -> Bool {
  var build = anns_build()
  (build.plan.jobs[1].recorded, build.plan.jobs[1].reserved) = (in_march(picked), [])
  var before = State {}
  before.force(build)
  make_edit(edit build.plan.jobs[1])
  var after = copy before
  after.force(build)
  var tx = saved_state.fake_tx(user_id, date_of(march(9)).start_of_day(), 0)
  saved_state.run_rules(before, after, edit tx)
  tx.broken_rule is none
}

test "a recorded day stays until the homeowner changes the record or gives the job away" {
  user = each("ann", "fay")
  expect may_follow_record(user, job => { job.recorded = [march(6)] }) == (user == "ann")
  expect may_follow_record(user, job => { (job.contractor_id, job.recorded) = ("cal", []) })
    == (user == "ann")
  expect not may_follow_record(user, job => { job.contractor_id = "cal" })
  expect not may_follow_record(user, job => {
    job.recorded = []
    job.delays.push(Delay { id: "1", setback: :lost_days(march(7), march(7)) })
  })

  expect not may_edit("ann", build => build.plan.jobs.push(Job {
    ..booked("path", "cal", []),
    recorded: [march(1)],
  }))
}

test "accepting the rest of a job doesn't reserve its recorded days" {
  expect may_follow_record("fay", job => { job.reserved = [march(9)] })
  expect not may_follow_record("fay", job => { job.reserved = in_march([7, 9]) })
}

test "no job has more recorded days than it needs" {
  expect may_follow_record("ann", picked: [6, 7], job => { job.length = 3 })
  expect not may_follow_record("ann", picked: [6, 7], job => { job.length = 1 })
}

test "a delay can't drop old dates, even along with something that releases them" {
  delay = Delay { id: "1", setback: :late_start(march(10)) }
  expect may_edit("ann", build => build.plan.jobs[1].delays.push(delay))
  expect not may_edit("ann", build => {
    build.plan.jobs[1].delays.push(delay)
    match each(0..4) {
      0 => build.plan.jobs[1].reserved = []
      1 => build.plan.jobs[2].reserved = []
      2 => (build.plan.jobs[1].length, build.plan.jobs[1].reserved) = (1, [march(8)])
      else => build.plan.jobs.truncate(3)
    }
  })
}

test "a new job has no dates, and one that's done keeps its own" {
  expect may_edit("ann", build => build.plan.jobs.push(booked("path", "cal", [])))
  expect not may_edit(each("ann", "cal"), build => build.plan.jobs.push(booked("path", "cal", [
    10,
  ])))

  var was = anns_build()
  was.plan.jobs[3].is_done = true
  var now = copy was
  if each(true, false) { now.plan.jobs.truncate(3) } else { now.plan.jobs[3].reserved = [] }
  expect not consent.dates_change_by_consent(was, now, "ann", date_of(march(1)).start_of_day())
}

test "each reserved day was offered, and is for just one job" {
  expect not may_edit("cal", build => { build.plan.crew[0].offered = [] })

  var plan = cottage()
  expect rules.bookings_are_sound(plan)
  plan.jobs[3].reserved = [march(9)]
  expect not rules.bookings_are_sound(plan)
}

test "nobody else has a part in a sample, and no real build becomes one" {
  var made_up = Build { id: "2", homeowner_id: "ann", name: "Sample", zone: "UTC", is_sample: true }
  made_up.plan = sample.plan_for("ann", march(1))
  expect is_allowed("ann", current => current.force(made_up))
  expect not is_allowed("ann", current => current.force(Build { ..made_up, is_sample: false }))
  expect not may_edit("ann", build => { build.is_sample = true })

  made_up.plan.crew.push(Contractor { ..free_on("cal", []), standing: :invited })
  expect not is_allowed("ann", current => current.force(made_up))
}

fn entry(text: Text) -> Private<Entry> {
  Private("1", Entry { at: Moment.epoch(), text, finish_was: none, finish: none })
}

test "the history isn't rewritten" {
  expect is_allowed("ann", current => current.history.put(("1", "b"), entry("Ann added a job")))
  expect not is_allowed("ann", current => current.history.put(("1", "a"), entry("Cal did it")))
}

test "each booked day is in the index that keeps builds from sharing one" {
  saved = state_with_anns_build()
  expect saved.builds.find(it => it.booked, ("cal", march(2))) is some(("1", _))
  expect saved.builds.find(it => it.booked, ("cal", march(3))) is none
}
