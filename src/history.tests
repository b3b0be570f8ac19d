import test_tabs { css }
import server/scenarios
import ../share/days { in_march, listed, march }
import ./helpers { booked_project, job_for, staffed_project }
import ./main { play }

with scenarios

test "the history says who did what, and how the finish moved" with test_tabs {
  play(() => {
    project = booked_project()
    project.delay("Framing", :late_start(march(10)), reason: "No lumber")
    project.offer(project.eli, [40])  // This moves nothing, so it's left out.
    project.offer(project.eli, [15])
    project.release("Framing")
    project.eli.client.send(project.accepting("Wiring"))

    tab = project.open(project.ann)
    tab.click("History")
    expect tab.texts(css(".history p"))[..5] == [
      "eli accepted Mon, Mar 15 for “Wiring”",
      "ann released Mar 8 and 9 from “Framing”",
      "eli offered Mon, Mar 15",
      "ann recorded a delay: Framing can't start until Wed, Mar 10 (No lumber)",
      "fay accepted Fri, Mar 19 for “Drywall”",
    ]
    expect tab.texts(css(".history .badge"))[..2]
      == ["Finish Mar 19 (−7 days)", "Finish Mar 26 (+7 days)"]
  })
}

test "a contractor can't read the history" with test_tabs {
  play(() => {
    project = booked_project()
    expect not project.open(project.cal.client).is_visible("History")
    expect project.cal.client.send(Server.history.list(project.id)) fails e and e.kind is :forbidden
  })
}

test "only the latest 500 entries are kept" {
  set_time_limit(2m)
  play(() => {
    project = booked_project()
    for number in 1..=500 {
      project.edit_job("Slab", job => { job.note = "Note {number}" })
    }

    events = project.ann.send(Server.history.list(project.id))
    expect events.size == 500 and events.all(it => it.text == "ann edited “Slab”")
  })
}

test "withdrawing days that were never offered doesn't fill the history with them" {
  play(() => {
    project = staffed_project()
    _ = project.add_job(job_for(project.cal, "Slab"))
    project.offer(project.cal, [2])
    project.offer(project.cal, List.filled_by(5000, i => i), is_free: false)
    expect project.ann.send(Server.history.list(project.id))[0].text == "cal withdrew Tue, Mar 2"
  })
}

type InMarch = Int where 3 <= it <= 12

test "an entry about free days names just those that changed" (
  before: List<InMarch>,
  picked: List<InMarch>,
  is_free: Bool,
) {
  play(() => {
    project = staffed_project()
    _ = project.add_job(job_for(project.cal, "Slab"))

    // The slab moves as March 2 comes or goes, so there's always an entry.
    offered = List
      .filled_by(12, i => i + 1)
      .filter(day => before.any(it => it == day) or (day == 2 and not is_free))
    chosen = List.filled_by(12, i => i + 1).filter(day => picked.any(it => it == day) or day == 2)
    project.offer(project.cal, offered)
    project.offer(project.cal, chosen, is_free: is_free)

    changed = in_march(chosen.filter(day => offered.has(day) != is_free))
    expect project.ann.send(Server.history.list(project.id))[0].text
      == "cal {if is_free { "offered" } else { "withdrew" }} {listed(changed)}"
  })
}
