import tasks
import test_tabs { css }
import server/scenarios { becomes_true, wait }
import ../share/days { in_march, march }
import ./helpers { contact, job_for, staffed_project }
import ./main { play }
import ./schedule

with scenarios

test "a contractor offers days from today to a year ahead, and offering twice is harmless" {
  play(() => {
    project = staffed_project()
    project.offer(project.cal, [5, 366])
    project.offer(project.cal, [1, 5])
    expect project.offer(project.cal, [0, 2]) fails e
      and e.message == "Sun, Feb 28 has already passed."
    expect project.offer(project.cal, [367]) fails e and e.message.contains("up to a year")
    expect project.offered_by(project.cal) == in_march([1, 5, 366])
  })
}

test "today is the date where the build is" {
  play(() => {
    project = staffed_project(zone: "Pacific/Honolulu")  // It's still Sunday night there.
    project.offer(project.cal, [0])
    wait(2h)
    expect project.offer(project.fay, [0]) fails e and e.message.contains("already passed")
  })
}

test "nobody else sets a contractor's days, and the other contractors can't see them" {
  play(() => {
    project = staffed_project()
    project.offer(project.cal, [5])
    setting = Server.free_days.set(project.id, project.cal.id, [march(5)], each(true, false))
    for other in [copy project.ann, copy project.fay.client] {
      expect other.send(setting) fails e and e.message == "Only cal can do that."
    }

    expect project.fay.client.send(Server.schedule.get(project.id)).crew[0].offered.is_empty()
  })
}

test "days that are tapped on a calendar become the job's proposal" with test_tabs {
  play(() => {
    project = staffed_project()
    _ = project.add_job(job_for(project.cal, "Slab", length: 2))
    calendar = "/builds/{project.id}/crew/{project.cal.id}"
    (phone, laptop) = (project.cal.client.open_tab(calendar), project.ann.open_tab(calendar))
    for day in ["Thu, Mar 4", "Tue, Mar 9", "Fri, Apr 2", "Tue, Mar 2", "Thu, Mar 4"] {
      phone.click(day)
    }

    expect phone.texts(css(".day[aria-pressed=true] time")) == ["2", "9", "2"]
    expect project.job("Slab").days == in_march([2, 9])
    expect becomes_true(5s, () => laptop.texts(css(".day.proposed time")) == ["2", "9"])
    expect laptop.is_disabled("Fri, Apr 2")
    laptop.click("Crew")
    expect laptop.texts(css(".contact-days"))
      == ["1 spare day, from Apr 2", "No spare days", "No spare days"]
  })
}

test "a tapped day shows at once, and goes back if it can't be saved" with test_tabs {
  play(() => {
    project = staffed_project()
    phone = project.cal.client.open_tab("/builds/{project.id}/crew/{project.cal.id}")
    phone.set_network(:offline)
    phone.click("Thu, Mar 4")
    expect phone.attribute("Thu, Mar 4", "aria-pressed") == "true"
    wait(1m)
    expect phone.attribute("Thu, Mar 4", "aria-pressed") == "false"
  })
}

test "a proposed day is marked apart from a free one" with test_tabs {
  play(() => {
    project = staffed_project()
    project.offer(project.cal, [4, 5])
    _ = project.add_job(job_for(project.cal, "Slab"))
    tab = project.open(project.cal.client, "/crew/{project.cal.id}")
    expect tab.texts(css(".day.proposed[aria-description=Proposed]")) == ["4"]
    expect tab.texts(css(".day.free:not(.proposed, [aria-description])")) == ["5"]
  })
}
