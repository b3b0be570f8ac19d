import tasks
import test_tabs { css }
import server/scenarios { becomes_true, kill, start, wait }
import ../share/days { in_march, march }
import ./helpers { Project, booked_project, job_for, mail_to, quiet_moment, staffed_project }
import ./main { play }
import ./free_days

with scenarios

// Moves the wiring without recording a delay.
fn put_off_wiring(project: Project) {
  project.edit_job("Wiring", job => { job.not_before = days.date_of(march(12)) })
}

test "old dates stay reserved until their own contractor accepts the new ones" {
  play(() => {
    project = booked_project()
    put_off_wiring(project)
    expect project.outline()[2..] == ["proposed 23 holding 11", "proposed 26 holding 19"]
    expect project.offer(project.eli, [11], is_free: false) fails e
      and e.message.starts_with("Thu, Mar 11 is reserved for “Wiring”.")
    for other in [copy project.ann, copy project.fay.client] {
      expect other.send(project.accepting("Wiring")) fails e
        and e.message == "Only eli can do that."
    }

    project.fay.client.send(project.accepting("Drywall"))
    expect project.outline()[2..] == ["proposed 23 holding 11", "booked 26"]
    project.eli.client.send(project.accepting("Wiring"))
    expect project.outline()[2] == "booked 23"
    project.offer(project.eli, [11], is_free: false)
  })
}

test "only the homeowner releases dates, and that leaves the proposal open" {
  play(() => {
    project = booked_project()
    put_off_wiring(project)
    releasing = project.releasing("Wiring")
    expect project.eli.client.send(releasing) fails e and e.kind is :forbidden
    project.ann.send(releasing)
    expect project.outline()[2] == "proposed 23"
    expect project.release("Wiring") fails e and e.message == "“Wiring” has no dates to release."
  })
}

test "a release keeps the days that have been worked" {
  play(() => {
    project = booked_project()
    wait(24h * 8)
    project.release("Framing")
    expect project.outline()[1] == "proposed 8 9 holding 8"
  })
}

test "a proposal that has changed, or whose day has passed, isn't accepted" {
  play(() => {
    project = booked_project()
    put_off_wiring(project)
    as_seen = project.accepting("Wiring")
    if each(true, false) { project.offer(project.eli, [15]) } else { wait(24h * 23) }
    expect project.eli.client.send(as_seen) fails e and e.message.contains("proposal has changed")
    expect project.job("Wiring").dates.reserved == [march(11)]
  })
}

test "if an acceptance and a release cross, the accepted dates are never lost" {
  play(() => {
    project = booked_project()
    put_off_wiring(project)
    (accepting, releasing) = (project.accepting("Wiring"), project.releasing("Wiring"))
    simulate(only: [], () => {
      _ = tasks.map_index(2, i => {
        if i == 0 {
          project.eli.client.post_call(accepting)
        } else {
          project.ann.post_call(releasing)
        }
      })
    })

    expect project.outline()[2] == "booked 23"
  })
}

test "an acceptance that's sent again after a crash does no harm" {
  play(() => {
    project = booked_project()
    put_off_wiring(project)
    accepting = project.accepting("Wiring")
    _ = simulate(() => project.eli.client.post_call(accepting))
    kill()
    start([])
    project.eli.client.send(accepting)
    expect project.outline()[2] == "booked 23"
  })
}

test "of two builds that want the same day at once, just one gets it" {
  play(() => {
    cottage = staffed_project()
    projects = [cottage.start_sauna([:cal]), cottage]
    for project in projects {
      _ = project.add_job(job_for(project.cal, "Slab"))
      project.offer(project.cal, [2, 9])
    }

    both = projects.map(project => project.accepting("Slab"))
    simulate(only: [], () => {
      _ = tasks.map_index(2, i => projects[i].cal.client.post_call(both[i]))
    })

    expect projects.map(project => copy project.outline()[0]).sorted() == ["booked 2", "proposed 9"]

    loser = projects.first_where(project => project.job("Slab").status is :proposed) else never
    expect loser.offer(loser.cal, [2]) fails e and e.message.contains("already booked")
    expect loser.cal.client.send(Server.free_days.booked_elsewhere(loser.id)).map(it => it.day)
      == [march(2)]
  })
}

test "a booked job isn't given away until it's released, and a shorter one frees its last days" {
  play(() => {
    project = booked_project()
    expect project.edit_job("Framing", job => { job.contractor_id = project.cal.id }) fails e
      and e.message == "Release fay's dates before you give this job to someone else."
    project.edit_job("Framing", job => { job.length = 1 })
    expect project.job("Framing").dates.reserved == in_march([8])
    project.release("Framing")
    project.edit_job("Framing", job => { job.contractor_id = project.cal.id })
    expect project.outline()[1] == "proposed 10"
  })
}

test "an edit or a take-back that doesn't shorten a job frees none of its days" {
  play(() => {
    project = booked_project()
    project.delay("Framing", :lost_days(march(3), march(3)))

    // The framing is shortened while it has to move, so it keeps both of its days.
    project.edit_job("Slab", job => { job.not_before = days.date_of(march(10)) })
    project.edit_job("Framing", job => { job.length = 1 })
    project.edit_job("Slab", job => { job.not_before = none })
    expect project.outline()[1] == "proposed 8 holding 8 9"

    if each(true, false) {
      project.edit_job("Framing", job => { job.note = "Use the side gate." })
    } else {
      project.take_back("Framing")
    }

    expect project.outline()[1] == "proposed 8 holding 8 9"
  })
}

test "a booking that's left with a surplus day is proposed again, and keeps it until that's accepted" {
  play(() => {
    project = booked_project()
    project.edit_job("Slab", job => { job.not_before = days.date_of(march(10)) })
    project.edit_job("Framing", job => { job.length = 1 })
    since = quiet_moment()
    project.edit_job("Slab", job => { job.not_before = none })
    expect project.outline() == ["booked 2", "proposed 8 holding 8 9", "booked 11", "booked 19"]
    expect mail_to("fay", since)[0] == "Can you move “Framing” from Mar 8 and 9 to Mon, Mar 8?"

    project.fay.client.send(project.accepting("Framing"))
    expect project.outline()[1] == "booked 8" and project.schedule().crew[1].spare.has(march(9))
  })
}

test "jobs are marked as done in order, once they've begun, and reopened in reverse" {
  play(() => {
    project = booked_project()
    expect project.mark_done("Slab") fails e and e.message.contains("once its booking has begun")
    wait(24h * 7)
    expect project.cal.client.send(project.marking_done("Slab")) fails e and e.kind is :forbidden
    expect project.mark_done("Framing") fails e and e.message == "Mark “Slab” as done first."
    for title in ["Slab", "Framing"] { project.mark_done(title) }
    expect project.outline() == ["done 2", "done 8", "booked 11", "booked 19"]
    expect project.edit_job("Slab", job => { job.length = 2 }) fails e
      and e.message.contains("as done")

    reopening = Server.bookings.reopen(project.id, project.job("Slab").id)
    expect project.cal.client.send(reopening) fails e and e.kind is :forbidden
    expect project.ann.send(reopening) fails e and e.message == "Reopen “Framing” first."
    project.ann.send(Server.bookings.reopen(project.id, project.job("Framing").id))
    expect project.outline()[1] == "proposed 8 9 holding 8"
  })
}

// ## Through the page

test "each contractor sees the whole picture, and answers only for their own move" with test_tabs {
  play(() => {
    project = booked_project()
    put_off_wiring(project)
    (laptop, phone) = (project.open(project.ann), project.open(project.eli.client))
    expect laptop.texts(css(".stats dd"))
      == ["Mar 26, 2027", "Tue, Mar 2", "Slab, cal", "2 jobs", "0 of 4"]
    expect phone.texts(css(".when")) == ["Thu, Mar 11 to Tue, Mar 23", "Fri, Mar 19 to Fri, Mar 26"]
    expect not phone.is_visible("Accept Drywall") and not phone.is_visible("Release old dates")
    expect not laptop.is_visible("Accept Wiring")

    phone.set_network(each(:ok, :lost_reply(1)))
    phone.click("Accept Wiring")
    expect becomes_true(20s, () => laptop.texts(css(".move a")) == ["Drywall"])
    expect becomes_true(20s, () => phone.texts(css(".next dd")) == ["Tue, Mar 23", "Wiring, eli"])
  })
}

test "a contractor who can't make it gets their next day, and is asked for more" with test_tabs {
  play(() => {
    project = booked_project()
    put_off_wiring(project)
    phone = project.open(project.eli.client)
    phone.click("Can't make it for Wiring")
    phone.click("Withdraw")
    expect phone.texts(css(".when strong")) == ["Tue, Mar 30", "Needs 1 day from Wed, Mar 31"]
    expect phone.texts(css(".finish dd")) == ["Not known yet", "More free days are needed"]
    phone.click("My days")
    expect phone.texts(css(".day.old")) == ["11"] and phone.texts(css(".day.proposed")) == ["30"]
  })
}

test "a contractor isn't booked for a day that changed as they pressed Accept" with test_tabs {
  play(() => {
    project = booked_project()
    put_off_wiring(project)
    phone = project.open(project.fay.client)
    phone.set_network(:late_request(2s))
    phone.click("Accept Drywall")
    project.edit_job("Drywall", job => { job.links[0].wait = 3 })
    expect becomes_true(10s, () => phone.has_text(css("body"), "The proposal has changed"))
    expect project.outline()[3] == "proposed 29 holding 19"
  })
}

test "the homeowner releases an old date, and marks a job as done early" with test_tabs {
  play(() => {
    project = booked_project()
    put_off_wiring(project)
    wait(24h * 7)
    tab = project.open(project.ann)
    tab.click("Release the dates of Wiring")
    expect tab.is_visible("Release Thu, Mar 11?")
    tab.click("Release")
    expect tab.texts(css(".when"))[0] == "Tue, Mar 23"

    project.mark_done("Slab")
    tab.visit("/builds/{project.id}/jobs/{project.job("Framing").id}")
    tab.click("Mark as done")
    expect tab.is_visible("This releases Tue, Mar 9.")
    tab.click("It's done")
    expect project.outline()[1] == "done 8" and tab.is_visible("Reopen")
  })
}

test "the homeowner is asked about a job whose day has passed, and not before" with test_tabs {
  play(() => {
    project = booked_project()
    wait(24h * 8)
    tab = project.open(project.ann)
    expect tab.texts(css(".overdue small")) == ["cal, Tue, Mar 2"]
    expect tab.texts(css(".next dd")) == ["Today", "Framing, fay"]
    expect project.open(project.cal.client).count(css(".overdue")) == 0
    tab.click("Slab is done")
    expect tab.count(css(".overdue")) == 0 and tab.is_visible("1 of 4")
  })
}

test "the answer that it was on other days opens the job's record, and saves nothing"
    with test_tabs {
  play(() => {
    project = booked_project()
    wait(24h * 4)
    (before, tab) = (project.schedule(), project.open(project.ann))
    tab.click("Slab was worked on other days")
    expect tab.is_visible("Tap each day that cal worked on “Slab”.")
    expect tab.texts(css(".day[aria-pressed=true]")) == ["2"]
    expect tab.is_visible("Worked on Tue, Mar 2.") and project.schedule() == before
  })
}

test "a contractor's calendar shows the day that they're booked at another build" with test_tabs {
  play(() => {
    project = booked_project()
    sauna = project.start_sauna([:cal])
    phone = sauna.open(sauna.cal.client, "/crew/{sauna.cal.id}")
    expect phone.texts(css(".day.elsewhere")) == ["2"]
    expect sauna.open(sauna.ann, "/crew/{sauna.cal.id}").count(css(".elsewhere")) == 0
  })
}

type Twist = nothing | second_overrun | lost_day | pushed_back | stranded | begun

// The framing needs two more days, and has got into each state that it can.
fn each_overrun_framing() -> Project {
  project = booked_project()
  project.delay("Framing", :overrun(2))
  if each(true, false) { project.fay.client.send(project.accepting("Framing")) }
  match each(Twist.all) {
    :nothing => {}
    :second_overrun => project.delay("Framing", :overrun(1))
    :lost_day => project.delay("Framing", :lost_days(march(11), march(11)))
    :pushed_back => project.delay("Slab", :late_start(march(4)))
    :stranded => project.delay("Slab", :late_start(march(20)))
    :begun => {
      wait(24h * 8)
      project.mark_done("Slab")
    }
  }

  project
}

test "each button that can release dates first names just the days that it will" with test_tabs {
  set_time_limit(5m)
  play(() => {
    project = each_overrun_framing()
    (button, confirmation) = each(
      ("Take back: Framing needs 2 more days", "Take it back"),
      ("Release the dates of Framing", "Release"),
      ("Delete job", "Delete"),
      ("Mark as done", "It's done"),
    )

    was = project.job("Framing")
    tab = project.open(project.ann, "/jobs/{was.id}")
    if confirmation == "It's done" and not tab.is_visible(button) { return }
    tab.click(button)
    warning = tab.texts(css("dialog")).join("").lower_ascii()
    tab.click(confirmation)
    kept: List<Day> =
      project.schedule().jobs.first_where(it => it.id == was.id)?.dates.reserved else []
    freed = was.dates.reserved.filter(day => not kept.has(day))
    if freed.is_empty() {
      expect not warning.contains("release")
    } else {
      named = listed(freed).lower_ascii()
      expect warning.contains("releases {named}.") or warning.contains("release {named}?")
    }
  })
}

test "each edit first names just the days that it will release, or asks nothing" with test_tabs {
  set_time_limit(10m)
  play(() => {
    project = each_overrun_framing()
    (length, field, entry): (Str, Str, Text) = each(
      ("1", "Job", "Walls"),
      ("3", "Job", "Walls"),
      ("1", "Not before (optional)", "2027-03-09"),
      ("1", "Days to wait after Slab", "0"),
      ("2", "Contractor", project.eli.id),
    )

    // A job can only be given away once its days have passed.
    if field == "Contractor" { wait(24h * 12) }
    was = project.job("Framing")
    tab = project.open(project.ann, "/jobs/{was.id}")
    tab.click("Edit")
    tab.type("Days of work", length)
    tab.type(field, entry)
    tab.click("Save")
    questions = tab.texts(css("[role=alertdialog] h2"))
    if not questions.is_empty() {
      expect project.job(was.id) == was
      tab.click("Release and save")
    }

    now = project.job(was.id)
    expect (now.details == was.details) == (field == "Contractor" and not was.releasable.is_empty())
    freed = was.dates.reserved.filter(day => not now.dates.reserved.has(day))
    expect questions.join("") == if freed.is_empty() { "" } else { "Release {listed(freed)}?" }
  })
}
