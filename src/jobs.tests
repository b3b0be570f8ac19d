import test_tabs { BrowserTab, css }
import server/scenarios { wait }
import ../share/days { march }
import ./helpers { Project, booked_project, job_for, mail_to, quiet_moment, staffed_project }
import ./main { play }
import ./crew

with scenarios

fn titles(project: Project) -> List<Text> { project.schedule().jobs.map(job => job.details.title) }

test "a job can't wait for itself, for a deleted job, or twice for the same one" {
  play(() => {
    project = staffed_project()
    slab = project.add_job(job_for(project.cal, "Slab"))
    framing = project.add_job(job_for(project.fay, "Framing", after: [(slab, 4)]))
    expect project.edit_job(slab, job => job.links.push(Link {
      job_id: each(slab, framing),
    })) fails e and e.message == "That would make “Slab” wait for itself."

    expect project.add_job(job_for(project.eli, "Wiring", after: [("gone", 0)])) fails e
      and e.message.contains("has been deleted")
    expect project.add_job(job_for(project.eli, "Wiring", after: [(slab, 0), (slab, 1)])) fails e
      and e.message.contains("only once")
  })
}

test "a job needs someone in the crew, and a date within a year" {
  play(() => {
    project = staffed_project()
    far_off = JobDetails {
      ..job_for(project.cal, "Slab"),
      not_before: date_of(march(each(367, -365))),
    }

    expect project.add_job(far_off) fails e and e.message == "Choose a date within a year."
    project.ann.send(Server.crew.remove(project.id, project.eli.id))
    expect project.add_job(job_for(project.eli, "Wiring")) fails e and e.kind is :not_found
  })
}

test "a build has up to 60 jobs" {
  play(() => {
    project = staffed_project()
    for number in 1..=60 { _ = project.add_job(job_for(project.cal, "Job {number}")) }
    expect project.add_job(job_for(project.cal, "One more")) fails e
      and e.message == "A build can have up to 60 jobs."
  })
}

test "a contractor isn't removed while they have a job to do" {
  play(() => {
    project = staffed_project()
    slab = project.add_job(job_for(project.cal, "Slab"))
    expect project.ann.send(Server.crew.remove(project.id, project.cal.id)) fails e
      and e.message == "Give “Slab” to someone else first, or delete it."
    project.delete_job(slab)
    project.ann.send(Server.crew.remove(project.id, project.cal.id))
  })
}

test "the list stays in an order in which the jobs can be done" {
  play(() => {
    project = staffed_project()
    framing = project.add_job(job_for(project.fay, "Framing"))
    slab = project.add_job(job_for(project.cal, "Slab"))
    project.edit_job(framing, job => job.links.push(Link { job_id: slab }))
    expect titles(project) == ["Slab", "Framing"]
  })
}

test "a contractor can't add, edit or delete even their own job" {
  play(() => {
    project = staffed_project()
    (cal, details) = (project.cal.client, job_for(project.cal, "Slab"))
    slab = project.add_job(details)
    expect cal.send(Server.jobs.add(project.id, details)) fails e and e.kind is :forbidden
    expect cal.send(Server.jobs.released_by(project.id, slab, details)) fails e
      and e.kind is :forbidden
    expect cal.send(
      Server.jobs.update(project.id, slab, Seen.of(List<Day>()), Edit.of(details, details))
    ) fails e and e.kind is :forbidden
    expect cal.send(Server.jobs.delete(project.id, Seen.of(project.job(slab).dates))) fails e
      and e.message == "Only the homeowner can do that."
  })
}

// ## Through the page

test "a homeowner adds a job that waits for another, edits it and deletes it" with test_tabs {
  play(() => {
    project = staffed_project()
    _ = project.add_job(job_for(project.cal, "Slab"))
    tab = project.ann.open_tab("/builds/{project.id}/jobs")
    tab.click("Add a job")
    tab.type("Job", "Framing")
    tab.type("Contractor", project.fay.id)
    tab.type("Days of work", "45")
    tab.type("Comes after", "sla")
    tab.click(css("[role=option]", text: "Slab"))
    tab.type("Days to wait after Slab", "7")
    tab.click("Add job")
    expect tab.is_visible("Enter from 1 to 30 days.")
    tab.type("Days of work", "3")
    tab.click("Add job")
    expect tab.texts(css("tbody td")) == [
      "Slab", "cal", "1", "", "No dates yet", "Needs free days",
      "Framing", "fay", "3", "Slab + 7 days", "No dates yet", "Waiting",
    ]

    tab.click("Framing")
    tab.click("Edit")
    tab.type("Days to wait after Slab", "1")
    tab.click("Save")
    expect tab.texts(css("dd")) == ["fay, Carpenter", "No dates yet", "3 days", "Slab + 1 day"]
    tab.click("Delete job")
    tab.click("Delete")
    expect titles(project) == ["Slab"] and tab.address() == "/builds/{project.id}/jobs"
  })
}

test "a job's screen says what it waits for, when it can start and what it holds up"
    with test_tabs {
  play(() => {
    project = booked_project()
    tab = project.open(project.eli.client, "/jobs/{project.job("Framing").id}")
    expect tab.texts(css("dd")) == [
      "fay, Carpenter", "Mar 8 and 9", "Mar 8 and 9", "2 days", "Slab + 4 days", "Sun, Mar 7",
      "Wiring",
    ]
    expect not tab.is_visible("Edit") and not tab.is_visible("Release dates")
  })
}

// Opens the framing's form and cuts it to one day, but doesn't save.
fn cutting_framing(project: Project) -> BrowserTab {
  tab = project.open(project.ann, "/jobs/{project.job("Framing").id}")
  tab.click("Edit")
  tab.type("Days of work", "1")
  tab
}

test "an edit that would release a day names it, and waits for her answer" with test_tabs {
  play(() => {
    project = booked_project()
    (before, since, tab) = (project.schedule(), quiet_moment(), cutting_framing(project))
    tab.click("Save")
    expect tab.is_visible("Release Tue, Mar 9?")
    tab.click(css("[role=alertdialog] button", text: "Cancel"))
    expect project.schedule() == before and tab.value("Days of work") == "1"

    tab.click("Save")
    tab.click("Release and save")
    expect project.outline()[1] == "booked 8" and tab.count(css("dialog")) == 0
    expect mail_to("fay", since) == ["You're no longer needed on Tue, Mar 9 for “Framing”."]
  })
}

test "an edit that only releases a day that has passed asks first, but isn't mailed"
    with test_tabs {
  play(() => {
    project = booked_project()
    wait(24h * 9)
    (since, tab) = (quiet_moment(), cutting_framing(project))
    tab.click("Save")
    expect tab.is_visible("Release Tue, Mar 9?")
    tab.click("Release and save")
    wait(1m)
    expect project.outline()[1] == "booked 8" and since.outgoing_calls("MAIL").is_empty()
  })
}

test "an edit asks about a day that was accepted while its form was open" with test_tabs {
  play(() => {
    project = booked_project()
    project.delay("Framing", :late_start(march(10)))
    tab = cutting_framing(project)
    project.fay.client.send(project.accepting("Framing"))
    wait(each(0s, 10s))
    tab.click("Save")
    expect project.outline()[1] == "booked 10 11" and tab.is_visible("Release Thu, Mar 11?")
    tab.click("Release and save")
    expect project.outline()[1] == "booked 10"
  })
}

test "an edit saves nothing if it would by then release days that she wasn't shown" {
  play(() => {
    project = booked_project()
    was_asked = each(true, false)
    if not was_asked { project.delay("Framing", :late_start(march(10))) }
    framing = project.job("Framing")
    cut = JobDetails { ..framing.details, length: 1 }
    shown = Seen.of(project.ann.send(Server.jobs.released_by(project.id, framing.id, cut)))
    if was_asked { project.delay("Framing", :late_start(march(10))) }
    project.fay.client.send(project.accepting("Framing"))

    (before, change) = (project.schedule(), Edit.of(framing.details, cut))
    expect project.ann.send(Server.jobs.update(project.id, framing.id, shown, change)) fails e
      and e.message.contains("would now release Thu, Mar 11")
    expect project.schedule() == before
  })
}

test "if the days change while she's being asked, she's asked again" with test_tabs {
  play(() => {
    project = booked_project()
    tab = cutting_framing(project)
    tab.click("Save")
    project.delay("Framing", :late_start(march(10)))
    project.fay.client.send(project.accepting("Framing"))
    wait(each(0s, 10s))
    tab.click("Release and save")
    expect project.outline()[1] == "booked 10 11"
    expect tab.has_text(css("dialog"), "Have another look before you save.")

    tab.click("Save")
    expect tab.is_visible("Release Thu, Mar 11?")
    tab.click("Release and save")
    expect project.outline()[1] == "booked 10"
  })
}
