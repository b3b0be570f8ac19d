// These tests break each rule in `State.rules` on purpose. The mutations never do, so nothing else
// would notice if a rule were weakened or removed. The same works for a rule that you add.

import ../share/days { date_of, in_march, march }
import ./plan { Contractor, Link, Standing, address, cottage, free_on }
import ./sample

fn anns_build() -> Build {
  var plan = cottage()
  plan.crew[2].standing = :invited
  plan.jobs[3].not_before = march(20)  // So March 26 is proposed for the drywall.
  Build { id: "1", homeowner_id: "ann", name: "Cottage", zone: "UTC", plan }
}

// Returns whether the rules let `user_id` make this edit, starting from a State that has Ann's
// build.
fn is_allowed(user_id: Str, role: Int = 0, make_edit: fn(edit State)) -> Bool {
  var before = State {}
  before.put_build(anns_build())
  before.history.put(("1", "a"), entry("Ann started the build"))
  var after = copy before, tx = saved_state.fake_tx(user_id, date_of(march(1)).start_of_day(), role)
  make_edit(edit after)
  saved_state.run_rules(before, after, edit tx)
  tx.broken_rule is none
}

fn may_edit(user_id: Str, make_edit: fn(edit Build)) -> Bool {
  var build = anns_build()
  make_edit(edit build)
  is_allowed(user_id, current => current.put_build(build))
}

test "only staff can set someone else's name" {
  expect is_allowed("ann", current => current.names.put("ann", "Ann"))
  expect not is_allowed("bo", current => current.names.put("ann", "Ann"))
  expect is_allowed("bo", Role.staff.rank(), current => current.names.put("ann", "Ann"))
}

test "only its homeowner starts, plans or deletes a build" {
  user = each("ann", "cal", "mal")
  another = Build { id: "2", homeowner_id: "ann", name: "Shed", zone: "UTC" }
  expect is_allowed(user, current => current.put_build(another)) == (user == "ann")
  expect is_allowed(user, current => current.builds.remove("1")) == (user == "ann")
  expect may_edit(user, build => { build.plan.jobs[1].links = [] }) == (user == "ann")
  expect may_edit(user, build => { build.plan.crew[0].email = address("mal@example.com") })
    == (user == "ann")
  expect not may_edit(user, build => { build.homeowner_id = "mal" })
}

fn may_set(user_id: Str, position: Int, standing: Standing) -> Bool {
  may_edit(user_id, build => { build.plan.crew[position].standing = standing })
}

test "people join a crew for themselves, and only if invited" {
  expect may_set("eli", 2, :joined("eli")) and may_set("eli", 2, :declined)
  expect not may_set("ann", 2, :joined("eli"))
  expect not may_set("mal", 0, :joined("mal")) and not may_set("ann", 0, :joined("ann"))
  expect may_set(each("cal", "ann"), 0, :removed) and not may_set("ann", 0, :invited)
  expect not may_set("fay", 0, each(Standing.removed, :invited, :declined))
}

test "each job has a contractor, and none waits for itself" {
  expect may_edit("ann", build => build.plan.jobs[3].links.push(Link { job_id: "slab" }))
  expect not may_edit("ann", build => build.plan.jobs[0].links.push(Link { job_id: "drywall" }))
  expect not may_edit("ann", build => { _ = build.plan.crew.remove(0) })
  expect not may_edit("ann", build => { build.plan.jobs[3].id = "slab" })
}

test "only a contractor offers or withdraws their days" {
  user = each("cal", "fay", "ann")
  expect may_edit(user, build => build.plan.crew[0].offered.push(march(20))) == (user == "cal")
  expect may_edit(user, build => build.plan.crew[0].offered.truncate(1)) == (user == "cal")
}

fn may_reserve(user_id: Str, position: Int, days: [Int]) -> Bool {
  may_edit(user_id, build => { build.plan.jobs[position].reserved = in_march(days) })
}

test "dates stay reserved until new ones are accepted or they're released" {
  user = each("ann", "fay", "cal")
  expect may_reserve(user, 3, [26]) == (user == "fay")
  expect may_reserve(user, 3, []) == (user == "ann")
  expect not may_reserve(user, 3, [29])     // It isn't the earliest.
  expect not may_reserve(user, 1, [9, 10])  // The booking still fits.
  expect not may_edit(user, build => { build.plan.jobs[0].contractor_id = "fay" })
}

test "each reserved day was offered, and is for just one job" {
  expect not may_edit("cal", build => { build.plan.crew[0].offered = [] })

  var plan = cottage()
  expect rules.bookings_are_sound(plan)
  plan.jobs[3].reserved = [march(9)]
  expect not rules.bookings_are_sound(plan)
}

test "nobody else has a part in a sample, and no real build becomes one" {
  var made_up = Build { id: "2", homeowner_id: "ann", name: "Sample", zone: "UTC", is_sample: true }
  made_up.plan = sample.plan_for("ann", march(1))
  expect is_allowed("ann", current => current.put_build(made_up))
  expect not is_allowed("ann", current => current.put_build(Build { ..made_up, is_sample: false }))
  expect not may_edit("ann", build => { build.is_sample = true })

  made_up.plan.crew.push(Contractor { ..free_on("cal", []), standing: :invited })
  expect not is_allowed("ann", current => current.put_build(made_up))
}

fn entry(text: Text) -> Private<Entry> {
  Private("1", Entry { at: Moment.epoch(), text, finish_was: none, finish: none })
}

test "the history isn't rewritten" {
  expect is_allowed("ann", current => current.history.put(("1", "b"), entry("Ann added a job")))
  expect not is_allowed("ann", current => current.history.put(("1", "a"), entry("Cal did it")))
}

test "each booked day is in the index that keeps builds from sharing one" {
  var saved = State {}
  saved.put_build(anns_build())
  expect saved.builds.find(it => it.booked, ("cal", march(2))) is some(("1", _))
  expect saved.builds.find(it => it.booked, ("cal", march(3))) is none
}
