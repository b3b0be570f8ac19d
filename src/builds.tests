import test_tabs { css, open_tab }
import server/scenarios { anonymous, becomes_true, kill, start }
import ../share/days { march }
import ./account { join_by_form, joined }
import ./helpers { booked_project }
import ./main { play }

test "a newcomer starts a build, which nobody else sees" with scenarios, test_tabs {
  play(() => {
    tab = open_tab("/")
    join_by_form(tab, "ann")
    tab.type("Name your build", "Garden cottage")
    tab.click("Start a build")
    tab.visit("/")
    expect tab.texts(css(".build-card h3")) == ["Garden cottage"]
    expect joined("mal").send(Server.builds.list()).is_empty()
    expect anonymous().send(Server.builds.list()) fails e and e.kind is :signed_out
  })
}

test "a build is started once, even if that's sent again after a crash" with scenarios {
  play(() => {
    ann = joined("ann")
    same_call = ann.with_header("idempotency-key", "k1")
    id = same_call.send(Server.builds.create("UTC", "Cottage"))
    kill()
    start([])
    expect same_call.send(Server.builds.create("UTC", "Cottage")) == id
    expect ann.send(Server.builds.list()).size == 1
  })
}

test "nobody has more than twenty builds" with scenarios {
  play(() => {
    ann = joined("ann")
    for number in 1..=20 { _ = ann.send(Server.builds.create("UTC", "Shed {number}")) }
    expect ann.send(Server.builds.create("UTC", "One more")) fails e
      and e.message.contains("up to 20 builds")
  })
}

test "the first screen gives each build's finish, and what's waiting for whom"
    with scenarios, test_tabs {
  play(() => {
    project = booked_project()
    project.delay("Framing", :late_start(march(10)))
    expect project.ann.open_tab("/").texts(css(".build-card"))
      == ["Cottage Your build Finishing Mar 26, 2027 0 of 4 jobs done"]
    expect project.fay.client.open_tab("/").texts(css(".build-card .badge"))
      == ["2 jobs waiting for you"]
    expect project.cal.client.open_tab("/").count(css(".build-card .badge")) == 0
  })
}

test "the homeowner sets a target and a zone, and later deletes the build"
    with scenarios, test_tabs {
  play(() => {
    project = booked_project()
    tab = project.open(project.ann, "/settings")
    tab.type("Hoping to finish by (optional)", "2027-03-22")
    tab.type(css("#zone"), "los angeles")
    tab.click(css("[role=option]", text: "America/Los Angeles"))
    tab.click("Save")
    expect project.ann.send(Server.builds.settings(project.id)).zone == "America/Los_Angeles"
    tab.click("Schedule")
    expect tab.is_visible("3 days before the target of Mar 22")
    project.delay("Framing", :late_start(march(10)))
    expect becomes_true(5s, () => tab.is_visible("4 days past the target of Mar 22"))

    tab.click("Settings")
    tab.click("Delete this build")
    tab.click("Delete")
    expect tab.address() == "/" and project.cal.client.send(Server.builds.list()).is_empty()
  })
}

test "only the homeowner sets up or deletes a build, and its zone has to exist" with scenarios {
  play(() => {
    project = booked_project()
    (cal, saved) = (project.cal.client, project.ann.send(Server.builds.settings(project.id)))
    updating = Server.builds.update(project.id, Edit.of(saved, Settings { ..saved, zone: "Mars" }))
    expect cal.send(Server.builds.settings(project.id)) fails e and e.kind is :forbidden
    expect cal.send(updating) fails e and e.kind is :forbidden
    expect cal.send(project.deleting_build()) fails e and e.kind is :forbidden
    expect project.ann.send(updating) fails e and e.message.contains("time zone")
  })
}
