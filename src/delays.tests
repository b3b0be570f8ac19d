import calls { Edit }
import test_tabs { BrowserTab, css }
import server/scenarios { becomes_true, kill, move_clock, start, wait }
import ../share/days { date_of, march }
import ../share/favor { Favor }
import ./crew { ContractorDetails }
import ./acts { job_at, take_act }
import ./helpers { InCottage, Person, Project, booked_project, contact, job_for, staffed_project }
import ./main { play }
import ./model { Act, Few }

with scenarios

test "a delay proposes new dates, keeps the old ones, and lasts through a restart" {
  play(() => {
    project = booked_project()
    project.delay("Framing", :late_start(march(10)))
    kill()
    start([])
    expect project.outline() == [
      "booked 2",
      "proposed 10 11 holding 8 9",
      "proposed 23 holding 11",
      "proposed 26 holding 19",
    ]

    build = project.schedule()
    spread = build.ripple else never
    expect (spread.finish_was, build.finish) == (some(march(19)), some(march(26)))
    expect spread.biggest_jump?.job_id == project.job("Wiring").id
    expect spread.favor == Favor { days: [march(12)], finish: march(19) }
    expect project.favor_for(project.eli) == spread.favor
    expect project.favor_for(project.fay) is none and project.favor_for(project.cal) is none
  })
}

test "one more free day undoes the jump, and the booking that fits again stays" {
  play(() => {
    project = booked_project()
    project.delay("Framing", :late_start(march(10)))
    project.offer(project.eli, [15])
    expect project.outline()[2..] == ["proposed 15 holding 11", "booked 19"]
    expect project.schedule().ripple?.shifts.map(shift => shift.slip) == some([2, 4])
  })
}

test "a preview shows what recording would, and saves nothing" {
  play(() => {
    project = booked_project()
    (before, setback) = (project.schedule(), Setback.overrun(2))
    :shown(tried) = project.ann.send(
      Server.delays.preview(project.id, project.job("Framing").id, setback)
    ) else never
    expect project.schedule() == before
    project.delay("Framing", setback)
    expect tried.jobs.map(job => job.days) == project.schedule().jobs.map(job => job.days)
    expect tried.finish == march(26)
  })
}

test "taking a delay back restores the bookings that haven't been moved yet" {
  play(() => {
    project = booked_project()
    project.delay("Framing", :late_start(march(10)))
    project.fay.client.send(project.accepting("Drywall"))
    undo = project.taking_back("Framing")
    project.ann.send(undo)
    expect project.outline() == ["booked 2", "booked 8 9", "booked 11", "booked 26"]
    expect project.schedule().ripple is none
    expect project.ann.send(undo) fails e and e.message.contains("already been taken back")
  })
}

test "taking back an overrun frees the extra day" {
  play(() => {
    project = booked_project()
    project.delay("Framing", :overrun(1))
    project.fay.client.send(project.accepting("Framing"))
    project.take_back("Framing")
    expect project.outline()[1] == "booked 8 9"
  })
}

test "a delay's dates have to make sense" {
  play(() => {
    project = booked_project()
    wait(48h)
    expect project.delay("Slab", :late_start(march(2))) fails e
      and e.message == "Tue, Mar 2 has already passed."
    expect project.delay("Slab", :lost_days(march(5), march(4))) fails e
      and e.message.contains("can't be before the first")
    expect project.delay(
      "Slab",
      each(Setback.late_start(march(400)), :lost_days(0, march(4))),
    ) fails e and e.message == "Choose dates within a year."

    // Yesterday's rain can still be recorded, and the slab isn't given a day that has passed.
    project.offer(project.cal, [3], is_free: false)
    project.delay("Slab", :lost_days(march(2), march(2)))
    expect project.outline()[0] == "proposed 4 holding 2"
  })
}

test "a job has up to 20 delays" {
  play(() => {
    project = booked_project()
    for _ in 0..20 { project.delay("Slab", :overrun(1)) }
    expect project.delay("Slab", :overrun(1)) fails e
      and e.message == "A job can have up to 20 delays."
  })
}

test "a contractor can't try, record, dismiss or take back a delay" {
  play(() => {
    project = booked_project()
    project.delay("Slab", :overrun(1))
    (cal, slab) = (project.cal.client, project.job("Slab"))
    expect cal.send(Server.delays.preview(project.id, slab.id, :overrun(1))) fails e
      and e.kind is :forbidden
    for call in [
      Server.delays.record(project.id, project.seen("Slab"), :overrun(1), ""),
      Server.delays.dismiss(project.id, slab.delays[0].id),
      project.taking_back("Slab"),
    ] {
      expect cal.send(call) fails e and e.kind is :forbidden
    }
  })
}

test "a change to the plan isn't blamed on the last delay" {
  play(() => {
    project = booked_project()
    project.delay("Framing", :late_start(march(10)))
    project.edit_job("Drywall", job => { job.note = "Use the side gate." })
    expect project.schedule().ripple is not none
    project.edit_job("Drywall", job => { job.length = 2 })
    expect project.schedule().ripple is none
  })
}

// ## Through the page

test "the homeowner sees what a delay would do, records it, and the crew is asked" with test_tabs {
  play(() => {
    project = booked_project()
    (tab, phone) = (project.open(project.ann), project.open(project.eli.client))
    expect not phone.is_visible("Record a delay")
    tab.click("Record a delay")
    tab.type("Which job is delayed?", project.job("Framing").id)
    expect tab.value("Can't start until") == "2027-03-09"
    expect tab.texts(css(".ripple .stack > p"))
      == ["The finish holds at Fri, Mar 19.", "No visit makes the delay any longer."]

    tab.type("Can't start until", "2027-03-10")
    tab.type("Why? The crew will see this (optional)", "No lumber")
    expected: List<Text> = [
      "The finish moves from Fri, Mar 19 to Fri, Mar 26, 7 days later.",
      "The delay grows from 2 days to 12 here, since the earliest that eli can do it is Tue, Mar 23.",
      "If eli could come on Fri, Mar 12, you'd finish on Fri, Mar 19.",
    ]
    expect tab.texts(css(".ripple .stack > p")) == expected and project.schedule().ripple is none

    tab.click("Record and propose dates")
    expect tab.texts(css(".ripple .stack > p")) == expected
      and tab.is_visible("Biggest jump: Wiring")
    expect tab.texts(css(".bars li")) == ["Framing +2 days", "Wiring +12 days", "Drywall +7 days"]
    expect becomes_true(5s, () => phone.is_visible("Accept Wiring"))
    expect phone.is_visible("Framing can't start until Wed, Mar 10")
      and phone.is_visible("No lumber")
    expect not phone.is_visible("Dismiss")

    tab.click("Dismiss")
    expect tab.count(css(".ripple")) == 0 and tab.count(css(".move")) == 3
  })
}

test "a delay that a contractor has no days for says so, and can be taken back" with test_tabs {
  play(() => {
    project = booked_project()
    wiring = "/jobs/{project.job("Wiring").id}"
    tab = project.open(project.ann, wiring)
    tab.click("Record a delay")
    tab.type("What has happened?", "lost_days")
    tab.type("Last day lost", "2027-03-04")
    expect tab.is_visible("The last day that's lost can't be before the first.")
    tab.type("Last day lost", "2027-03-31")
    tab.click("Record and propose dates")
    expect tab.is_visible("Wiring loses Mar 11 to Mar 31") and tab.is_visible("It stops at Wiring")
    expect tab.texts(css(".bars li")) == ["Wiring No dates", "Drywall No dates"]

    tab.visit("/builds/{project.id}{wiring}")
    tab.click("Take back: Wiring loses Mar 11 to Mar 31")
    tab.click("Take it back")
    expect project.outline() == ["booked 2", "booked 8 9", "booked 11", "booked 19"]
  })
}

test "a delay is recorded once, whatever the network does" with test_tabs {
  play(() => {
    project = booked_project()
    tab = project.open(project.ann, "/delay")
    tab.type("What has happened?", "overrun")
    tab.set_network(each(:lost_request(1), :lost_reply(1), :repeat(5s)))
    tab.click("Record and propose dates")
    wait(45s)
    expect project.outline()[0] == "proposed 2 3 holding 2"
  })
}

test "the homeowner is told which day taking back an overrun releases" with test_tabs {
  play(() => {
    project = booked_project()
    project.delay("Framing", :overrun(1))
    project.fay.client.send(project.accepting("Framing"))
    tab = project.open(project.ann, "/jobs/{project.job("Framing").id}")
    tab.click("Take back: Framing needs 1 more day")
    expect tab.is_visible("This releases Wed, Mar 10.")
  })
}

test "a take-back doesn't release a day that was accepted while she was deciding" with test_tabs {
  play(() => {
    project = booked_project()
    project.delay("Framing", :overrun(1))
    tab = project.open(project.ann, "/jobs/{project.job("Framing").id}")
    tab.click("Take back: Framing needs 1 more day")
    project.fay.client.send(project.accepting("Framing"))
    wait(each(0s, 10s))
    tab.click("Take it back")
    expect project.outline()[1] == "booked 8 9 10"
  })
}

test "the card leaves out a job that moved for another reason, and gives both finishes"
    with test_tabs {
  play(() => {
    project = booked_project()
    project.release("Drywall")
    project.delay("Slab", :late_start(march(3)))
    project.offer(project.fay, [19], is_free: false)
    tab = project.open(project.ann)
    expect tab.texts(css(".finish dd")) == ["Mar 26, 2027"]
    expect tab.texts(css(".bars li")) == ["Slab +1 day"]
    expect tab.texts(css(".ripple .stack > p")) == [
      "The delay leaves the finish on Fri, Mar 19.",
      "Other changes make it Fri, Mar 26.",
      "No visit makes the delay any longer.",
    ]
    expect tab.texts(css(".remark")) == ["+1 day"] and tab.count(css(".job.jump")) == 0

    project.offer(project.fay, [26, 29], is_free: false)
    tab.reload()
    expect tab.is_visible("Other changes leave it unknown until more days are offered.")
    expect not tab.is_visible("It stops at Drywall")
  })
}

test "the card charges a delay with its own part of a later finish" with test_tabs {
  play(() => {
    project = booked_project()
    project.offer(project.cal, [31])
    _ = project.add_job(job_for(project.cal, "Path"))
    project.delay("Framing", :late_start(march(10)))
    project.offer(project.cal, [3, 4, 10], is_free: false)
    tab = project.open(project.ann)
    expect tab.texts(css(".ripple .stack > p"))[..2] == [
      "The delay moves the finish from Fri, Mar 19 to Fri, Mar 26, 7 days later.",
      "Other changes make it Wed, Mar 31.",
    ]
    expect tab.is_visible("Biggest jump: Wiring") and project.schedule().ripple?.favor is none
  })
}

test "the card takes in a job that no longer fits after one that it lists" with test_tabs {
  play(() => {
    project = booked_project()
    project.delay("Slab", :late_start(march(3)))
    project.offer(project.cal, [3], is_free: false)
    expect project.outline()[..2] == ["proposed 4 holding 2", "proposed 9 10 holding 8 9"]
    tab = project.open(project.ann)
    expect tab.texts(css(".bars li")) == ["Slab +2 days", "Framing +1 day"]
    expect tab.is_visible("Biggest jump: Slab")
      and tab.is_visible("The finish holds at Fri, Mar 19.")
    expect not tab.has_text(css(".ripple"), "Other changes")
  })
}

test "a job of two days that makes the biggest jump has a day to ask for" with test_tabs {
  play(() => {
    project = booked_project()
    project.offer(project.fay, [10, 11], is_free: false)
    project.offer(project.fay, [31])
    project.delay("Slab", :late_start(march(4)))
    expect project.outline()[1] == "proposed 9 26 holding 8 9"
    tab = project.open(project.ann)
    expect tab.is_visible("The finish moves from Fri, Mar 19 to Wed, Mar 31, 12 days later.")
    expect tab.is_visible("Biggest jump: Framing")
    expect tab.is_visible("If fay could come on Wed, Mar 10, you'd finish on Fri, Mar 19.")
  })
}

test "a delay can bring the finish forward, and its old day stays reserved" with test_tabs {
  play(() => {
    project = booked_project()
    project.offer(project.fay, [12, 13])
    project.delay("Drywall", :overrun(1))
    expect project.outline()[3] == "proposed 12 13 holding 19"
    expect project.open(project.ann).texts(css(".outcome"))
      == ["The finish moves from Fri, Mar 19 to Sat, Mar 13, 6 days sooner."]
  })
}

test "the card says when the finish isn't known, or wasn't before the delay" with test_tabs {
  play(() => {
    project = booked_project()
    project.delay("Wiring", :late_start(march(31)))
    expect project.open(project.ann).texts(css(".outcome"))
      == ["The finish isn't known until more days are offered."]

    project.delay("Slab", :late_start(march(3)))
    project.offer(project.eli, [31])
    project.offer(project.fay, [32])
    expect project.open(project.ann).texts(css(".ripple .stack > p"))[..2]
      == ["The finish wasn't known before the delay.", "Other changes make it Thu, Apr 1."]
  })
}

test "only the homeowner's card has a link to call the contractor" with test_tabs {
  play(() => {
    project = booked_project()
    Project { id, ann, fay, eli, .. } = project
    details = contact("eli", "Electrician")
    with_phone = ContractorDetails { ..details, phone: "555 0101" }
    _ = ann.send(Server.crew.update(id, eli.id, Edit.of(details, with_phone)))
    project.delay("Framing", :late_start(march(10)))
    expect project.open(ann).texts(css(".callout a[href^='tel:']")) == ["Call eli on 555 0101"]
    for contractor in [fay, eli] {
      tab = project.open(contractor.client)
      expect tab.is_visible("Biggest jump: Wiring") and tab.count(css(".ripple a")) == 0
    }
  })
}

// ## The form stays on its job

const why = "Why? The crew will see this (optional)"

// Each delay that has been recorded, as in "Slab needs 1 more day: Rain".
fn recorded_delays(project: Project) -> List<Text> {
  project.schedule().jobs.flat_map(job => {
    job.delays.map(delay => "{delay.setback.sentence(job.details.title)}: {delay.reason}")
  })
}

// She enters the 10th and a reason, for whichever job the form opens on.
fn filled_form(project: Project) -> BrowserTab {
  tab = project.open(project.ann)
  tab.click("Record a delay")
  tab.type("Can't start until", "2027-03-10")
  tab.type(why, "Rain")
  tab
}

test "the form stays on its job when one that's higher in the list gets dates" with test_tabs {
  play(() => {
    project = staffed_project()
    project.offer(project.cal, [2, 3, 4, 10])
    _ = project.add_job(job_for(project.eli, "Meter"))
    _ = project.book(project.cal, job_for(project.cal, "Slab"))
    tab = filled_form(project)
    project.offer(project.eli, [5, 23])
    wait(10s)
    tab.click("Record and propose dates")
    expect recorded_delays(project) == ["Slab can't start until Wed, Mar 10: Rain"]
    expect project.outline() == ["proposed 5", "proposed 10 holding 2"]
  })
}

test "the form stays on its job when midnight passes" with test_tabs {
  play(() => {
    project = booked_project()
    wait(date_of(march(3)).start_of_day() - Clock.now() - 5m)
    tab = filled_form(project)
    wait(10m)
    tab.click("Record and propose dates")
    expect recorded_delays(project) == ["Slab can't start until Wed, Mar 10: Rain"]
  })
}

test "the form saves nothing once its job is done or deleted, and says why" with test_tabs {
  play(() => {
    project = booked_project()
    wait(24h)
    (tab, is_done) = (filled_form(project), each(true, false))
    if is_done { project.mark_done("Slab") } else { project.delete_job("Slab") }
    wait(10s)
    tab.click("Record and propose dates")
    expect recorded_delays(project).is_empty()
    expect tab.screen().contains(
      if is_done { "“Slab” has been marked as done." } else { "That job has been deleted." }
    )
    expect tab.value("Can't start until") == "2027-03-10" and tab.value(why) == "Rain"
  })
}

test "a reload keeps the form on its job too" with test_tabs {
  play(() => {
    project = booked_project()
    wait(24h)
    (tab, is_done) = (filled_form(project), each(true, false))
    if is_done { project.mark_done("Slab") } else { wait(24h) }
    tab.reload()
    expect tab.value("Which job is delayed?") == project.job("Slab").id
    expect tab.is_visible("“Slab” has been marked as done.") == is_done
  })
}

test "from the screen of a job that's done, the form opens on the next job" with test_tabs {
  play(() => {
    project = booked_project()
    wait(24h)
    project.mark_done("Slab")
    tab = project.open(project.ann, "/jobs/{project.job("Slab").id}")
    tab.click("Record a delay")
    expect tab.value("Which job is delayed?") == project.job("Framing").id
    tab.back()
    expect tab.is_visible("Reopen")
  })
}

test "choosing another job starts the form afresh" with test_tabs {
  play(() => {
    project = booked_project()
    tab = filled_form(project)
    expect tab.value("Which job is delayed?") == project.job("Slab").id
    tab.type("Which job is delayed?", project.job("Wiring").id)
    expect tab.value("Can't start until") == "2027-03-12" and tab.value(why) == ""
  })
}

test "an old link to a deleted job's form says so, and saves nothing" with test_tabs {
  play(() => {
    project = booked_project()
    drywall = project.job("Drywall").id
    project.delete_job("Drywall")
    tab = project.open(project.ann, "/delay?job={drywall}")
    expect tab.value("Which job is delayed?") == drywall
    expect tab.texts(css("option[value='{drywall}']")) == ["A deleted job"]
    expect tab.is_visible("That job has been deleted.")
    tab.click("Record and propose dates")
    expect recorded_delays(project).is_empty()
  })
}

test "a contractor who opens the form is told who can record a delay" with test_tabs {
  play(() => {
    project = booked_project()
    tab = project.open(project.fay.client, "/delay")
    expect tab.is_visible("Only ann can record a delay.")
    expect not tab.is_visible("Record and propose dates")
  })
}

type Meanwhile = Act
  where it is :offer(_) | :withdraw(_) | :accept | :release | :mark_done | :delete | :let_pass(_)

fn let_happen(project: Project, position: InCottage, act: Meanwhile) {
  build = project.schedule()
  if build.jobs.is_empty() { return }
  match act {
    // Few of the jobs have begun, so it takes a record to get one done.
    :mark_done => project.record(job_at(build, position).id, [1], is_finished: true)
    :let_pass(count) => move_clock(24h * count)  // An open tab would poll all through a wait.
    else => take_act(project, position, act)
  }
}

// Enters one of the three kinds of delay, and returns it.
fn enter(tab: BrowserTab, kind: Few) -> Setback {
  tab.type(why, "Rain")
  match kind {
    1 => {
      tab.type("What has happened?", "late_start")
      tab.type("Can't start until", "2027-03-25")
      :late_start(march(25))
    }
    2 => {
      tab.type("What has happened?", "lost_days")
      tab.type("First day lost", "2027-03-04")
      tab.type("Last day lost", "2027-03-12")
      :lost_days(march(4), march(12))
    }
    else => {
      tab.type("What has happened?", "overrun")
      tab.type("Extra days of work", "4")
      :overrun(4)
    }
  }
}

test "whatever happens while the form is open, it records what she entered on its job, or nothing" (
  chosen: InCottage?,
  kind: Few,
  events: [(InCottage, Meanwhile); 5],
) with test_tabs {
  set_time_limit(5m)
  play(() => {
    project = booked_project()
    tab = project.open(project.ann, "/delay")
    meant = project.schedule().jobs[chosen else 0]
    if chosen is not none { tab.type("Which job is delayed?", meant.id) }
    entered = enter(tab, kind)
    for (position, event) in events {
      let_happen(project, position, event) catch refusal { expect refusal.kind is :invalid }
    }

    // If the job's own dates have changed, the first press is stopped so that she looks again.
    wait(1m)
    tab.click("Record and propose dates")
    if tab.is_visible("Record and propose dates") { tab.click("Record and propose dates") }
    match project.schedule().jobs.first_where(job => job.id == meant.id)?.status {
      none => expect recorded_delays(project).is_empty() and tab.screen().contains("been deleted")
      some(:done) => expect recorded_delays(project).is_empty()
        and tab.screen().contains("“{meant.details.title}” has been marked as done.")
      else => expect recorded_delays(project) == ["{entered.sentence(meant.details.title)}: Rain"]
    }
  })
}

// ## Why the delay grows

// What the card says of its biggest jump, to the homeowner or to one of the three contractors.
fn jump_on_card(project: Project, reader: Person) -> List<Text> {
  tab = project.open(project.client_of(reader))
  said = tab.texts(css(".callout p"))
  tab.close()
  said
}

fn jump_on_each_card(project: Project) -> List<List<Text>> {
  Person.all.map(reader => jump_on_card(project, reader))
}

test "once the later day is accepted, no card calls it the earliest" with test_tabs {
  play(() => {
    project = booked_project()
    project.delay("Framing", :late_start(march(10)))
    grows = "The delay grows from 2 days to 12 here, since"
    for said in jump_on_each_card(project) {
      expect said[0] == "{grows} the earliest that eli can do it is Tue, Mar 23."
    }

    project.eli.client.send(project.accepting("Wiring"))
    accepted: List<Text> = ["{grows} eli has accepted Tue, Mar 23."]
    expect jump_on_each_card(project) == List.filled(4, accepted)
    project.offer(project.eli, [12])
    expect jump_on_each_card(project) == List.filled(4, accepted)
    expect project.outline()[2] == "booked 23"
  })
}

test "whatever follows a delay, each card gives a true reason for its biggest jump" (
  late: InCottage,
  is_accepted: Bool,
  reader: Person,
  events: [(InCottage, Meanwhile); 4],
) with test_tabs {
  set_time_limit(5m)
  play(() => {
    project = booked_project()
    delayed = project.schedule().jobs[late]
    project.delay(delayed.id, :late_start(delayed.days[0] + 2))
    jumping = project.schedule().ripple?.biggest_jump?.job_id else return
    at = project.schedule().jobs.find_where(job => job.id == jumping) else never
    if is_accepted { let_happen(project, at, :accept) }
    for (position, event) in events {
      let_happen(project, position, event) catch refusal { expect refusal.kind is :invalid }
      build = project.schedule()
      if build.jobs.any(job => job.status is :short_of_days) { continue }
      job = model.row(build, build.ripple?.biggest_jump?.job_id else continue)
      expect jump_on_card(project, reader)[0]
        .ends_with(", since {model.reason_for_jump(build, job)}.")
    }
  })
}
