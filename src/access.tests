import calls { Edit, Seen }
import server/access_test { Customer }
import server/scenarios { TestClient, anonymous }
import server/two_worlds
import ../share/days { date_of, march }
import ./account { joined, signed_in }
import ./crew { ContractorDetails }
import ./helpers { Project, booked_project, contact, enlist, hire, job_for }
import ./jobs { JobDates }
import ./main { play }
import ./people { invited }
import ./builds
import ./schedule
import ./history
import ./bookings

// This fails if a user can see or change what's another's, or use what's only for staff. It finds
// each export by itself, so it also covers those that are added later.
test "each route keeps users apart" with scenarios {
  set_time_limit(5m)
  access_test.run(play, set_up_users, [
    :shared("/_calls/account/join"),
    :shared("/_calls/reset/*"),
  ])
}

test "the other contractors can't tell which spare days one has, or his number" with scenarios {
  set_time_limit(5m)
  two_worlds.run(play, worlds => {
    project = booked_project()
    Project { id, ann, cal, fay, .. } = project
    project.delay("Framing", :late_start(march(10)))
    details = contact("cal", "Concrete")
    _ = worlds.secretly(owner: ann, outsiders: [copy fay.client, anonymous()], () => {
      project.offer(cal, [17])
      ann.post_call(Server.crew.update(id, cal.id, Edit.of(details, ContractorDetails {
        ..details,
        phone: "555 0101",
      })))
    })
  })
}

test "the site's admin can't see a build" with scenarios {
  play(() => {
    (project, admin) = (booked_project(), signed_in("admin"))
    expect admin.send(Server.builds.list()).is_empty()
    expect admin.send(Server.schedule.get(project.id)) fails e and e.kind is :not_found
    expect admin.send(Server.history.list(project.id)) fails e and e.kind is :not_found
  })
}

// The first test lets a `:shared` route send anything. This one plays a scene twice, changing only
// a secret, and fails if any route then sends an outsider something different. Copy it for each
// thing that your app hides, such as a private title or a bid.
test "only staff can tell what a member's email address is" with scenarios {
  set_time_limit(5m)
  two_worlds.run(play, worlds => {
    (admin, (bo, _)) = (signed_in("admin"), invited("bo"))
    _ = worlds.secretly_either(
      owner: admin,
      outsiders: [bo, anonymous()],
      () => admin.post_call(Server.people.invite("Ann", "ann@example.com", :member)),
      () => admin.post_call(Server.people.invite("Ann", "amy@example.com", :member)),
    )
  })
}

// List what a lower role may use after `except`, so that a route that's added later is refused too.
const only_for_admins = """
  /_calls/people/* except /_calls/people/list /_calls/people/invite /_calls/people/withdraw
  /_calls/people/set_disabled
  """

// This is called for each of two users, on one server. If the test can't make an export work, it
// prints a line to add here, and a release waits for that.
fn set_up_users(name: Str) -> Customer {
  (user, signed_out, admin) = (joined(name), joined("old-{name}"), signed_in("admin"))
  expect signed_out.post("/_calls/sign_out", "").status() == 204
  ((clerk, _), (leaver, leaver_id)) =
    (invited("clerk-{name}", :staff), invited("left-{name}", :staff))
  newcomer = joined("worker-{name}")
  changing = Server.account.change_password("a-password", "another-password")
  worker = newcomer.with_login(newcomer.post_call(changing))
  build_id = user.send(Server.builds.create("UTC", "{name} cottage"))
  spare = hire(user, build_id, "spare-{name}", "Roofer")
  set_up_build(name, build_id, user, worker)
  set_up_side_jobs(name, user, worker)
  removal = user.new_call(Server.crew.remove(build_id, spare.id))
  Customer {
    people: [user, worker, copy spare.client],
    staff: [copy admin, copy clerk],
    staff_only: ["/_calls/people/*"],
    refused: [(signed_out, "/_calls/account/my_name"), (clerk, only_for_admins)],
    leavers: [
      (leaver, admin.new_call(Server.people.set_disabled(leaver_id, true))),
      (copy spare.client, removal),
    ],
  }
}

// Takes a build through each of its states, and sends each call that only works in one of them.
fn set_up_build(name: Str, id: Text, homeowner: TestClient, worker_client: TestClient) {
  worker = enlist(homeowner, id, worker_client, "worker-{name}")
  project = Project { id, ann: homeowner, cal: worker, fay: worker, eli: worker }
  details = contact("worker-{name}", "Concrete")
  _ = homeowner.send(Server.crew.update(id, worker.id, Edit.of(details, ContractorDetails {
    ..details,
    phone: "555",
  })))

  project.offer(worker, [1, 3, 5, 8, 9, 10])
  project.offer(worker, [10], is_free: false)

  (dig, slab, path) = ("Dig {name}", "Slab {name}", "Path {name}")
  dig_id = project.book(worker, job_for(worker, dig))
  slab_id = project.book(worker, job_for(worker, slab, after: [(dig_id, 1)]))
  _ = project.book(worker, job_for(worker, path, after: [(dig_id, 0), (slab_id, 0)]))
  project.edit_job(path, job => { job.not_before = date_of(march(2)) })
  homeowner.send(Server.bookings.mark_done(id, project.seen(dig)))
  project.delay(slab, :late_start(march(4)), reason: "Rain at {name}")
  homeowner.send(Server.bookings.release(id, project.seen(path)))
  gate_id = project.add_job(job_for(worker, "Gate {name}"))
  homeowner.send(Server.jobs.delete(id, project.seen(gate_id)))
}

// The homeowner works on the other's build too. She leaves a third, which is then deleted.
fn set_up_side_jobs(name: Str, homeowner: TestClient, neighbor: TestClient) {
  shed_id = neighbor.send(Server.builds.create("UTC", "{name} shed"))
  helper = enlist(neighbor, shed_id, homeowner, name)
  shed = Project { id: shed_id, ann: neighbor, cal: helper, fay: helper, eli: helper }
  shed.offer(helper, [20])
  _ = shed.book(helper, job_for(helper, "Base {name}"))

  fence_id = neighbor.send(Server.builds.create("UTC", "{name} fence"))
  homeowner.send(Server.crew.leave(fence_id, enlist(neighbor, fence_id, homeowner, name).id))
  neighbor.send(Server.builds.delete(fence_id, Seen.of(List<JobDates>())))

  deck_id = neighbor.send(Server.builds.create("UTC", "{name} deck"))
  _ = neighbor.send(Server.crew.invite(deck_id, contact(name, "Helper")))
}
