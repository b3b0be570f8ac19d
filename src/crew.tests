import test_tabs { css }
import server/scenarios { TestClient, becomes_true, wait }
import ./account { joined }
import ./builds
import ./helpers { Hired, booked_project, contact, hire, job_for }
import ./main { play }
import ./bookings
import ./schedule

with scenarios

fn new_build(homeowner: TestClient) -> Text {
  homeowner.send(Server.builds.create("UTC", "Cottage"))
}

fn build_count(person: TestClient) -> Int { person.send(Server.builds.list()).size }

test "only the person whose address was invited can join, however it was capitalized" {
  play(() => {
    (ann, cal, mal) = (joined("ann"), joined("cal"), joined("mal"))
    id = new_build(ann)
    _ = ann.send(Server.crew.invite(id, contact("Cal", "Concrete", email: "Cal@Example.com")))
    expect mal.send(Server.crew.invitations()).is_empty()
    expect mal.send(Server.crew.answer(id, true)) fails e and e.kind is :not_found

    expect cal.send(Server.crew.invitations())
      == [Invitation { build_id: id, build: "Cottage", homeowner: "ann", trade: "Concrete" }]
    expect build_count(cal) == 0
    cal.send(Server.crew.answer(id, true))
    expect build_count(cal) == 1 and cal.send(Server.crew.invitations()).is_empty()
  })
}

test "an invitation ends when it's declined, withdrawn or sent to another address" {
  play(() => {
    (ann, cal) = (joined("ann"), joined("cal"))
    (id, details) = (new_build(ann), contact("cal", "Concrete"))
    cal_id = ann.send(Server.crew.invite(id, details))
    match each("declined", "withdrawn", "moved") {
      "declined" => cal.send(Server.crew.answer(id, false))
      "withdrawn" => ann.send(Server.crew.remove(id, cal_id))
      else =>
        _ = ann.send(Server.crew.update(id, cal_id, Edit.of(details, contact("cy", "Concrete"))))
    }

    expect cal.send(Server.crew.answer(id, true)) fails e and e.message.contains("no longer open")
  })
}

test "nobody is in a crew twice, and a joined contractor's address is fixed" {
  play(() => {
    ann = joined("ann")
    id = new_build(ann)
    cal = hire(ann, id, "cal", "Concrete")
    expect ann.send(Server.crew.invite(id, contact("cal", "Paving"))) fails e
      and e.message == "cal is already in the crew with that address."
    change = Edit.of(contact("cal", "Concrete"), contact("cy", "Concrete"))
    expect ann.send(Server.crew.update(id, cal.id, change)) fails e
      and e.message.contains("can't change")
  })
}

test "a contractor can't change the crew, and loses the build when they're removed" {
  play(() => {
    ann = joined("ann")
    id = new_build(ann)
    (cal, details) = (hire(ann, id, "cal", "Concrete"), contact("cal", "Concrete"))
    expect cal.client.send(Server.crew.invite(id, contact("cy", "Roofer"))) fails e
      and e.kind is :forbidden
    expect cal.client.send(Server.crew.update(id, cal.id, Edit.of(details, details))) fails e
      and e.kind is :forbidden
    expect cal.client.send(Server.crew.remove(id, cal.id)) fails e and e.kind is :forbidden
    ann.send(Server.crew.remove(id, cal.id))
    expect build_count(cal.client) == 0
  })
}

test "a build has up to 30 contractors, and removing one makes room" {
  play(() => {
    ann = joined("ann")
    id = new_build(ann)
    ids = List.filled_by(30, i => ann.send(Server.crew.invite(id, contact("crew{i}", "Roofer"))))
    one_more = Server.crew.invite(id, contact("cal", "Concrete"))
    expect ann.send(one_more) fails e and e.message == "A build can have up to 30 contractors."
    ann.send(Server.crew.remove(id, ids[0]))
    _ = ann.send(one_more)
  })
}

test "someone who has left or been removed can't let themselves back in" {
  play(() => {
    project = booked_project()
    (id, cal) = (project.id, project.cal)
    wait(24h)

    // A finished job keeps his place in the saved crew.
    project.mark_done("Slab")
    if each(true, false) {
      cal.client.send(Server.crew.leave(id, cal.id))
    } else {
      project.ann.send(Server.crew.remove(id, cal.id))
    }

    expect cal.client.send(Server.crew.answer(id, each(true, false))) fails e
      and e.kind is :not_found
    expect cal.client.send(Server.schedule.get(id)) fails e and e.kind is :not_found
  })
}

test "someone who declined can be invited again" {
  play(() => {
    (ann, cal) = (joined("ann"), joined("cal"))
    (id, details) = (new_build(ann), contact("cal", "Concrete"))
    cal_id = ann.send(Server.crew.invite(id, details))
    cal.send(Server.crew.answer(id, false))
    _ = ann.send(Server.crew.update(id, cal_id, Edit.of(details, details)))
    cal.send(Server.crew.answer(id, true))
  })
}

// ## Through the page

test "a homeowner invites a contractor, and sees them join" with test_tabs {
  play(() => {
    ann = joined("ann")
    tab = ann.open_tab("/builds/{new_build(ann)}/crew")
    tab.click("Invite a contractor")
    tab.type("Name", "Cal")
    tab.type("Trade", "Concrete")
    tab.type("Email", "cal@example.com")
    tab.click("Send invitation")
    expect tab.is_visible("Not joined yet")

    phone = joined("cal").open_tab("/")
    expect phone.is_visible("ann invited you to Cottage")
    phone.click("Join Cottage")
    expect phone.is_visible("For ann")
    expect becomes_true(5s, () => not tab.is_visible("Not joined yet"))
  })
}

test "a homeowner edits and removes a contractor, whose details others can't see" with test_tabs {
  play(() => {
    ann = joined("ann")
    id = new_build(ann)
    (_, fay) = (hire(ann, id, "cal", "Concrete"), hire(ann, id, "fay", "Framing"))
    tab = ann.open_tab("/builds/{id}/crew")
    tab.click("Edit cal")
    tab.type("Phone (optional)", "555 0101")
    tab.click("Save")
    expect tab.texts(css(".contact")) == ["cal@example.com", "555 0101", "fay@example.com"]

    phone = fay.client.open_tab("/builds/{id}/crew")
    expect phone.texts(css(".contact")) == ["fay@example.com"]
    expect not phone.is_visible("Invite a contractor") and not phone.is_visible("Remove cal")

    tab.click("Remove cal")
    tab.click("Remove")
    expect tab.texts(css(".member h3")) == ["fay"]
  })
}

test "a contractor can leave once their work is done, and keeps their name on it" with test_tabs {
  play(() => {
    project = booked_project()
    leaving = Server.crew.leave(project.id, project.cal.id)
    expect project.cal.client.send(leaving) fails e
      and e.message.starts_with("“Slab” is still yours.")
    scenarios.wait(48h)
    project.mark_done("Slab")
    expect project.fay.client.send(leaving) fails e and e.kind is :forbidden

    phone = project.open(project.cal.client, "/crew")
    phone.click("Leave this build")
    phone.click("Leave")
    expect phone.address() == "/" and build_count(project.cal.client) == 0
    expect project.job("Slab").contractor.name == "cal"
    expect project.ann.send(Server.bookings.reopen(project.id, project.job("Slab").id)) fails e
      and e.message == "That contractor is no longer in the crew."
  })
}

test "a job says so if its contractor hasn't joined" with test_tabs {
  play(() => {
    project = booked_project()
    tom = Hired {
      ..project.cal,
      id: project.ann.send(Server.crew.invite(project.id, contact("Tom", "Roofer"))),
    }

    _ = project.add_job(job_for(tom, "Roof"))
    expect project.open(project.ann).texts(css(".when")) == ["Tom hasn't joined yet"]
  })
}
