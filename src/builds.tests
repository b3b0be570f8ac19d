import test_tabs { css, open_tab }
import server/scenarios { anonymous, kill, start }
import ./account { join_by_form, joined }
import ./main { play }

test "a newcomer starts a build, which nobody else sees" with scenarios, test_tabs {
  play(() => {
    tab = open_tab("/")
    join_by_form(tab, "ann")
    tab.type("Name your build", "Garden cottage")
    tab.click("Start a build")
    tab.visit("/")
    expect tab.texts(css(".build-card h3")) == ["Garden cottage"]
    expect joined("mal").send(Server.builds.list()).is_empty()
    expect anonymous().send(Server.builds.list()) fails e and e.kind is :signed_out
  })
}

test "a build is started once, even if that's sent again after a crash" with scenarios {
  play(() => {
    ann = joined("ann")
    same_call = ann.with_header("idempotency-key", "k1")
    id = same_call.send(Server.builds.create("UTC", "Cottage"))
    kill()
    start([])
    expect same_call.send(Server.builds.create("UTC", "Cottage")) == id
    expect ann.send(Server.builds.list()).size == 1
  })
}

test "nobody has more than twenty builds" with scenarios {
  play(() => {
    ann = joined("ann")
    for number in 1..=20 { _ = ann.send(Server.builds.create("UTC", "Shed {number}")) }
    expect ann.send(Server.builds.create("UTC", "One more")) fails e
      and e.message.contains("up to 20 builds")
  })
}
