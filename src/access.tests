import calls { Edit, Seen }
import server/access_test { Customer }
import server/scenarios { TestClient, anonymous, wait }
import server/two_worlds
import ../share/days { Day, date_of, march }
import ./account { joined, signed_in }
import ./crew { ContractorDetails }
import ./helpers { Hired, Project, booked_project, contact, enlist, hire, job_for }
import ./jobs { JobDates, JobDetails }
import ./main { play }
import ./people { invited }
import ./builds
import ./schedule { Schedule }
import ./history
import ./bookings { Proposal }
import ./delays
import ./free_days
import ./plan { Label }
import ./records { Record }
import ./unmailed { Contact }

// This fails if a user can see or change what's another's, or use what's only for staff. It finds
// each export by itself, so it also covers those that are added later.
test "each route keeps users apart" with scenarios {
  set_time_limit(5m)
  access_test.run(play, set_up_users, [
    :shared("/_calls/account/join"),
    :shared("/_calls/reset/*"),
  ])
}

test "the other contractors can't tell which spare days one has, or his number" with scenarios {
  set_time_limit(10m)
  two_worlds.run(play, worlds => {
    project = booked_project()
    Project { id, ann, cal, fay, .. } = project
    project.delay("Framing", :late_start(march(10)))
    (details, known) = (contact("cal", "Concrete"), project.schedule())
    _ = worlds.secretly(owner: ann, outsiders: [copy fay.client, anonymous()], () => {
      project.offer(cal, [17])
      ann.post_call(Server.crew.update(id, cal.id, Edit.of(details, ContractorDetails {
        ..details,
        phone: "555 0101",
      })))
    })

    try_each_write(fay.client, known)
    _ = invited("dee")  // She sets her password by a mailed link, which can't be made up either.
  })
}

test "the day that a contractor is asked for doesn't tell them of another's spare day"
    with scenarios {
  set_time_limit(10m)
  two_worlds.run(play, worlds => {
    project = booked_project()
    Project { id, ann, fay, eli, .. } = project
    project.delay("Framing", :late_start(march(10)))
    project.release("Drywall")
    project.offer(fay, [19], is_free: false)

    // With the secret, the homeowner is told that the 12th would make the finish the 17th.
    (known, offering) = (project.schedule(), Server.free_days.set(id, fay.id, [march(17)], true))
    _ = worlds.secretly(owner: ann, outsiders: [copy eli.client], () => {
      fay.client.post_call(offering)
    })

    // He has to look first, since accepting the 23rd takes the favor away.
    _ = eli.client.post_call(Server.schedule.get(id))
    try_each_write(eli.client, known)
    _ = invited("dee")
  })
}

test "neither the admin nor someone who's only invited can tell how a build is going"
    with scenarios {
  set_time_limit(10m)
  two_worlds.run(play, except: ["POST /_calls/crew/answer"], worlds => {
    (ann, (dee, _)) = (joined("ann"), invited("dee"))
    project = own_work(ann, "ann")
    _ = ann.send(Server.crew.invite(project.id, contact("dee", "Roofer")))
    (known, outsiders) = (project.schedule(), [dee, signed_in("admin")])
    _ = worlds.secretly(owner: ann, outsiders: outsiders, () => {
      _ = project.add_job(job_for(project.cal, "Vault"))
      ann.post_call(Server.delays.record(project.id, project.seen("Base"), :overrun(1), "Bankrupt"))
    })

    for outsider in outsiders { try_each_write(outsider, known) }
  })
}

test "recording a day doesn't tell the homeowner that it's booked at another build" with scenarios {
  set_time_limit(10m)
  two_worlds.run(play, worlds => {
    ((ann, _), cal) = (invited("ann"), joined("cal"))
    sauna = own_work(cal, "cal")
    sauna.offer(sauna.cal, [2])
    _ = sauna.add_job(job_for(sauna.cal, "Cabin"))
    accepting = sauna.accepting("Cabin")
    id = ann.send(Server.builds.create("UTC", "Cottage"))
    worker = enlist(ann, id, cal, "cal")
    project = Project { id, ann, cal: worker, fay: worker, eli: worker }
    _ = project.add_job(job_for(worker, "Slab"))
    _ = worlds.secretly(owner: cal, outsiders: [ann], () => cal.post_call(accepting))

    wait(24h)
    project.record("Slab", [2])
    try_each_write(ann, project.schedule())
  })
}

// A build whose homeowner has booked its one job for themselves, starting today.
fn own_work(homeowner: TestClient, name: Label) -> Project {
  id = homeowner.send(Server.builds.create("UTC", "Sauna"))
  worker = Hired {
    client: homeowner,
    id: homeowner.send(Server.crew.invite(id, contact(name, "Concrete"))),
  }

  project = Project { id, ann: homeowner, cal: worker, fay: worker, eli: worker }
  project.offer(worker, [1, 15])
  _ = project.book(worker, job_for(worker, "Base"))
  project
}

// two_worlds can't make up arguments that have to agree, such as a job's id and its dates. So this
// sends each such call about each job and contractor. It's `known` from before the secret, so that
// the calls are the same in both worlds.
fn try_each_write(outsider: TestClient, known: Schedule) {
  id = known.id
  for job in known.jobs {
    (seen, proposal) =
      (Seen.of(job.dates), Proposal { job_id: job.id, title: job.details.title, days: job.planned })
    _ = outsider.post_call(Server.delays.preview(id, job.id, :late_start(march(12))))
    record = Record { days: [march(1)], is_finished: false }
    _ = outsider.post_call(Server.records.preview(id, job.id, record))
    _ = outsider.post_call(Server.jobs.add(id, job.details))
    _ = outsider.post_call(Server.jobs.released_by(id, job.id, JobDetails {
      ..job.details,
      length: 1,
    }))

    _ = outsider.post_call(
      Server.jobs.update(
        id,
        job.id,
        Seen.of(job.releasable),
        Edit.of(job.details, JobDetails { ..job.details, note: "Changed" }),
      )
    )

    for call in [
      Server.records.save(id, job.id, Seen.of(job.dates.recorded), Seen.of(List<Day>()), record),
      Server.bookings.mark_done(id, seen),
      Server.bookings.reopen(id, job.id),
      Server.delays.record(id, seen, :late_start(march(12)), ""),
      Server.delays.take_back(id, seen, job.delays.first()?.id else ""),
      Server.bookings.release(id, seen),
      Server.jobs.delete(id, seen),
      Server.bookings.accept(id, Seen.of(proposal)),
    ] {
      _ = outsider.post_call(call)
    }
  }

  for member in known.crew {
    details = member.details else never
    _ = outsider.post_call(Server.crew.invite(id, details))
    _ = outsider.post_call(Server.crew.update(id, member.id, Edit.of(details, details)))
    for call in [
      Server.free_days.set(id, member.id, [march(17)], true),
      Server.free_days.set(id, member.id, [march(17)], false),
      Server.crew.leave(id, member.id),
      Server.crew.remove(id, member.id),
    ] {
      _ = outsider.post_call(call)
    }
  }

  _ = outsider.post_call(Server.unmailed.dismiss(id, Seen.of(List<Contact>())))

  // Some of those may have worked, and changed the dates.
  latest = outsider.send(Server.schedule.get(id)) catch _ { known }
  _ = outsider.post_call(Server.builds.delete(id, Seen.of(latest.jobs.map(job => job.dates))))
}

test "the site's admin can't see a build" with scenarios {
  play(() => {
    (project, admin) = (booked_project(), signed_in("admin"))
    expect admin.send(Server.builds.list()).is_empty()
    expect admin.send(Server.schedule.get(project.id)) fails e and e.kind is :not_found
    expect admin.send(Server.history.list(project.id)) fails e and e.kind is :not_found
  })
}

// The first test lets a `:shared` route send anything. This one plays a scene twice, changing only
// a secret, and fails if any route then sends an outsider something different. Copy it for each
// thing that your app hides, such as a private title or a bid.
test "only staff can tell what a member's email address is" with scenarios {
  set_time_limit(5m)
  two_worlds.run(play, worlds => {
    (admin, (bo, _)) = (signed_in("admin"), invited("bo"))
    sauna = own_work(bo, "bo")
    _ = worlds.secretly_either(
      owner: admin,
      outsiders: [bo, anonymous()],
      () => admin.post_call(Server.people.invite("Ann", "ann@example.com", :member)),
      () => admin.post_call(Server.people.invite("Ann", "amy@example.com", :member)),
    )

    // Inviting an address to his crew mustn't tell him whether it has an account.
    for name in ["ann", "amy"] {
      _ = bo.send(Server.crew.invite(sauna.id, contact(name, "Roofer")))
    }

    try_each_write(bo, sauna.schedule())
  })
}

// List what a lower role may use after `except`, so that a route that's added later is refused too.
const only_for_admins = """
  /_calls/people/* except /_calls/people/list /_calls/people/invite /_calls/people/withdraw
  /_calls/people/set_disabled
  """

// This is called for each of two users, on one server. If the test can't make an export work, it
// prints a line to add here, and a release waits for that.
fn set_up_users(name: Str) -> Customer {
  (user, signed_out, admin) = (joined(name), joined("old-{name}"), signed_in("admin"))
  expect signed_out.post("/_calls/sign_out", "").status() == 204
  ((clerk, _), (leaver, leaver_id)) =
    (invited("clerk-{name}", :staff), invited("left-{name}", :staff))
  newcomer = joined("worker-{name}")
  changing = Server.account.change_password("a-password", "another-password")
  worker = newcomer.with_login(newcomer.post_call(changing))
  build_id = user.send(Server.builds.create("UTC", "{name} cottage"))
  spare = hire(user, build_id, "spare-{name}", "Roofer")
  set_up_build(name, build_id, user, worker)
  set_up_side_jobs(name, user, worker)
  removal = user.new_call(Server.crew.remove(build_id, spare.id))
  Customer {
    people: [user, worker, copy spare.client],
    staff: [copy admin, copy clerk],
    staff_only: ["/_calls/people/*"],
    refused: [(signed_out, "/_calls/account/my_name"), (clerk, only_for_admins)],
    leavers: [
      (leaver, admin.new_call(Server.people.set_disabled(leaver_id, true))),
      (copy spare.client, removal),
    ],
  }
}

// Takes a build through each of its states, and sends each call that only works in one of them.
fn set_up_build(name: Str, id: Text, homeowner: TestClient, worker_client: TestClient) {
  worker = enlist(homeowner, id, worker_client, "worker-{name}")
  project = Project { id, ann: homeowner, cal: worker, fay: worker, eli: worker }
  details = contact("worker-{name}", "Concrete")
  _ = homeowner.send(Server.crew.update(id, worker.id, Edit.of(details, ContractorDetails {
    ..details,
    phone: "555",
  })))

  project.offer(worker, [1, 3, 5, 8, 9, 10])
  project.offer(worker, [10], is_free: false)

  (dig, slab, path) = ("Dig {name}", "Slab {name}", "Path {name}")
  dig_id = project.book(worker, job_for(worker, dig))
  slab_id = project.book(worker, job_for(worker, slab, after: [(dig_id, 1)]))
  _ = project.book(worker, job_for(worker, path, after: [(dig_id, 0), (slab_id, 0)]))
  project.edit_job(path, job => { job.not_before = date_of(march(2)) })
  project.mark_done(dig)
  project.delay(slab, :overrun(1))
  project.take_back(slab)
  project.delay(slab, :late_start(march(4)), reason: "Rain at {name}")
  project.release(path)
  gate_id = project.add_job(job_for(worker, "Gate {name}"))
  project.record(gate_id, [0, 1])
  homeowner.send(Server.jobs.delete(id, project.seen(gate_id)))
  homeowner.send(Server.unmailed.dismiss(id, Seen.of(List<Contact>())))
}

// The homeowner works on the other's build too. She leaves a third, which is then deleted.
fn set_up_side_jobs(name: Str, homeowner: TestClient, neighbor: TestClient) {
  shed_id = neighbor.send(Server.builds.create("UTC", "{name} shed"))
  helper = enlist(neighbor, shed_id, homeowner, name)
  shed = Project { id: shed_id, ann: neighbor, cal: helper, fay: helper, eli: helper }
  shed.offer(helper, [20])
  _ = shed.book(helper, job_for(helper, "Base {name}"))

  fence_id = neighbor.send(Server.builds.create("UTC", "{name} fence"))
  homeowner.send(Server.crew.leave(fence_id, enlist(neighbor, fence_id, homeowner, name).id))
  neighbor.send(Server.builds.delete(fence_id, Seen.of(List<JobDates>())))

  deck_id = neighbor.send(Server.builds.create("UTC", "{name} deck"))
  _ = neighbor.send(Server.crew.invite(deck_id, contact(name, "Helper")))
}
