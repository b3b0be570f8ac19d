import tasks
import test_tabs { BrowserTab, css }
import server/scenarios { kill, move_clock, start, wait }
import ../share/days { in_march, march }
import ./account { signed_in }
import ./bookings
import ./helpers { Project, booked_project, job_for }
import ./history
import ./jobs { JobDetails }
import ./main { play }

with scenarios

test "a record counts toward its job, frees the surplus days, and can stand by itself" {
  play(() => {
    project = booked_project()
    wait(24h * 6)
    expect project.effect_of("Framing", [7]).lost == [march(9)]
    project.record("Framing", [7])
    expect project.outline()[1..] == ["booked 7 8 holding 8", "booked 11", "booked 19"]
    expect project.schedule().ripple is none

    // The slab's wait wasn't over on the 6th.
    expect project.effect_of("Framing", [6, 7]).lost == [march(8)]
    project.record("Framing", [6, 7])
    project.delay("Slab", :lost_days(march(2), march(2)))
    expect project.outline() == ["proposed 10 holding 2", "booked 6 7", "booked 11", "booked 19"]
    expect project.job("Framing").dates.reserved.is_empty()
  })
}

test "a preview has the jobs that would move, both finishes and the days that would be lost" {
  play(() => {
    project = booked_project()
    wait(24h * 9)
    before = project.schedule()
    effect = project.effect_of("Framing", [8])
    expect effect.moves.map(move => (move.title, move.was, move.now))
      == [("Framing", in_march([8, 9]), in_march([8, 10]))]
    expect effect.lost == [march(9)] and effect.finish == march(19)

    cleared = project.effect_of("Framing", [])
    expect cleared.moves.map(move => move.title) == ["Framing", "Wiring", "Drywall"]
    expect (cleared.finish_was, cleared.finish) == (some(march(19)), some(march(26)))
    expect project.schedule() == before
  })
}

test "a finished job is done on just its record, and the history says so" {
  play(() => {
    project = booked_project()
    wait(24h * 7)
    project.mark_done("Slab")
    expect project.effect_of("Framing", [5], is_finished: true).lost == in_march([8, 9])
    project.record("Framing", [5], is_finished: true)
    expect project.outline()[1] == "done 5" and project.job("Framing").dates.reserved.is_empty()
    expect project.ann.send(Server.history.list(project.id))[0].text
      == "ann recorded “Framing” as worked on Fri, Mar 5, and finished"
    expect project.record("Framing", [8]) fails e and e.message.ends_with("marked as done.")
  })
}

test "a booking with surplus days keeps them all if one doesn't suit, unless none is needed" {
  play(() => {
    project = booked_project()
    project.delay("Framing", :lost_days(march(9), march(9)))
    wait(24h * 6)
    project.record("Framing", [7])
    expect project.outline()[1] == "proposed 7 8 holding 8 9"
    project.record("Framing", [6, 7])
    expect project.outline()[1] == "booked 6 7"
  })
}

test "a record that can't be true is refused, and changes nothing" {
  play(() => {
    project = booked_project()
    wait(24h * 8)
    before = project.schedule()
    for (title, picked, is_finished, why) in [
      ("Framing", [10], false, "Wed, Mar 10 hasn't come yet."),
      ("Framing", [9 - 366], false, "Choose days within the past year."),
      ("Framing", [8], true, "Mark “Slab” as done first."),
    ] {
      expect project.record(title, picked, is_finished: is_finished) fails e and e.message == why
    }

    expect project.record("Slab", [], is_finished: true) fails e
      and e.message == "A finished job needs at least one day."
    expect project.fay.client.send(project.recording("Framing", [8])) fails e
      and e.kind is :forbidden
    expect project.schedule() == before
    project.record("Framing", [9 - 365, 9])
  })
}

test "days of work grow to match a record, as far as 30, not counting overruns" {
  play(() => {
    project = booked_project()
    extra = each(0, 3)
    if extra > 0 { project.delay("Slab", :overrun(extra)) }
    longest = List.filled_by(31 + extra, i => i - 40)
    expect project.record("Slab", longest) fails e
      and e.message == "A job can have up to 30 days of work."
    project.record("Slab", longest[1..])
    expect project.job("Slab").details.length == 30
    project.record("Slab", [1])
    expect project.job("Slab").details.length == 30
  })
}

test "a day that was worked over a year ago can stay in the record" {
  play(() => {
    var project = booked_project()
    wait(24h * 380)
    project.ann = signed_in("ann")
    project.record("Framing", [8])
    project.record("Framing", [8, 380])
    expect project.record("Framing", [8, 9]) fails e and e.message.contains("past year")
  })
}

test "nothing is saved if the days that it would lose, or the record, have changed" {
  play(() => {
    project = booked_project()
    wait(24h * 8)
    recording = project.recording("Framing", [8])
    if each(true, false) { wait(24h) } else { project.record("Framing", [8]) }
    before = project.schedule()
    expect project.ann.send(recording) fails e and e.code == "changed_elsewhere"
    expect project.schedule() == before
  })
}

test "when a record races an acceptance and another record, no day is lost unseen" {
  play(() => {
    project = booked_project()
    project.delay("Framing", :late_start(march(10)))
    wait(24h * 9)
    project.mark_done("Slab")
    (ann, fay) = (project.ann, project.fay.client)
    racers = [
      (ann, project.recording("Framing", [10], is_finished: true)),
      (fay, project.accepting("Framing")),
      (ann, project.recording("Framing", [7])),
    ]

    first = each(0..3)
    worked = tasks.map_index(3, i => {
      (client, call) = racers[(first + i) % 3]
      client.post_call(call).status() == 200
    })

    // Each changes what the others were shown, so just one of them is saved.
    expect worked.count(it => it) == 1
    winner = (first + (worked.find(true) else never)) % 3
    expect project.outline()[1] == ["done 10", "booked 10 11", "proposed 7 10"][winner]
  })
}

test "a recorded day is no longer free for that contractor's other jobs here" {
  play(() => {
    project = booked_project()
    _ = project.add_job(job_for(project.cal, "Path"))
    wait(48h)
    expect project.outline()[4] == "proposed 3"
    project.record("Slab", [3], is_finished: true)
    expect project.outline()[4] == "proposed 4"
  })
}

// Ann's build, and Bo's, where March 5 is proposed to her concreter.
fn competing_for_the_5th() -> (Project, Project) {
  project = booked_project()
  sauna = project.start_sauna([:cal])
  sauna.offer(sauna.cal, [5])
  _ = sauna.add_job(job_for(sauna.cal, "Base"))
  (project, sauna)
}

test "neither a record nor accepting the rest of its job touches another build" {
  play(() => {
    (project, sauna) = competing_for_the_5th()
    Project { id, ann: bo, cal, .. } = sauna
    if each(true, false) { cal.client.send(sauna.accepting("Base")) }
    wait(24h * 4)
    before = (sauna.schedule(), bo.send(Server.history.list(id)))
    project.record("Slab", [5])
    expect project.outline() == [
      "booked 5",
      "proposed 10 11 holding 8 9",
      "proposed 23 holding 11",
      "proposed 26 holding 19",
    ]
    project.delay("Slab", :overrun(1))
    cal.client.send(project.accepting("Slab"))
    expect (sauna.schedule(), bo.send(Server.history.list(id))) == before
  })
}

test "a record outlasts a delay, a release, an acceptance and a restart" {
  play(() => {
    project = booked_project()
    wait(24h * 8)
    project.record("Framing", [8])
    expect project.outline()[1] == "booked 8 9"
    project.delay("Framing", :lost_days(march(8), march(9)))
    framing = project.job("Framing")
    expect framing.planned == [march(10)] and framing.releasable == [march(9)]
    project.release("Framing")
    expect project.outline()[1] == "proposed 8 10 holding 8"
    project.fay.client.send(project.accepting("Framing"))
    kill()
    start([])
    expect project.outline()[1..3] == ["booked 8 10", "booked 11"]
    expect project.job("Framing").dates.recorded == [march(8)]
  })
}

test "a reopened job stands on its record, and can't be cut below it" {
  play(() => {
    project = booked_project()
    wait(24h * 10)
    project.mark_done("Slab")
    project.record("Framing", [8, 9, 10], is_finished: true)
    expect project.job("Framing").details.length == 3
    expect project.outline()[1..] == ["done 8 9 10 holding 8 9", "booked 11", "booked 19"]
    project.ann.send(Server.bookings.reopen(project.id, project.job("Framing").id))
    expect project.outline()[1] == "booked 8 9 10 holding 8 9"
    expect project.edit_job("Framing", job => { job.length = 2 }) fails e
      and e.message == "“Framing” has 3 days recorded as worked, so it can't be shorter than that."

    project.delay("Framing", :overrun(1))
    expect project.job("Framing").planned == [march(11)]
    expect project.outline()[2..] == ["proposed 23 holding 11", "proposed 26 holding 19"]
    project.fay.client.send(project.accepting("Framing"))
    expect project.outline()[1] == "booked 8 9 10 11 holding 8 9 11"
  })
}

test "shortening a job to its record frees the rest, even if they don't suit it" {
  play(() => {
    project = booked_project()
    wait(24h * 6)
    project.record("Framing", [7])
    project.delay("Slab", :late_start(march(30)))
    expect project.outline()[1] == "waiting holding 8"
    project.edit_job("Framing", job => { job.length = 1 })
    expect project.outline()[1..3] == ["booked 7", "booked 11"]
    expect project.job("Framing").dates.reserved.is_empty()
  })
}

test "an overrun can't be taken back once its days are recorded" {
  play(() => {
    project = booked_project()
    project.delay("Slab", :overrun(1))
    wait(48h)
    project.record("Slab", [2, 3])
    expect project.take_back("Slab") fails e and e.message.contains("can't be shorter")
  })
}

test "marking a job as done keeps its recorded days" {
  play(() => {
    project = booked_project()
    wait(24h * 6)
    project.mark_done("Slab")
    project.record("Framing", [7])
    project.mark_done("Framing")
    expect project.outline()[1] == "done 7"
  })
}

test "giving a job away drops its record, after naming the days" {
  play(() => {
    project = booked_project()
    wait(24h * 7)
    project.record("Framing", [5, 8])
    framing = project.job("Framing")
    given = JobDetails { ..framing.details, contractor_id: project.eli.id, length: 1 }
    expect project.ann.send(Server.jobs.released_by(project.id, framing.id, given))
      == in_march([5, 8])
    project.edit_job("Framing", job => { job = given })
    expect project.job("Framing").dates.recorded.is_empty()
    expect project.outline()[1] == "proposed 23"
  })
}

// Gives the delay as it reaches each job on the card and as it leaves, as in "Wiring 2 to 12".
fn card(project: Project) -> List<Text> {
  spread = project.schedule().ripple else return []
  spread.shifts.map(it => "{project.job(it.job_id).details.title} {it.arrived} to {it.slip}")
}

test "a slab that's poured late hardens from that day, and gets a card" with test_tabs {
  play(() => {
    project = booked_project()
    wait(24h * 4)
    project.record("Slab", [4], is_finished: true)
    expect project.outline() == ["done 4", "proposed 9 10 holding 8 9", "booked 11", "booked 19"]
    expect project.job("Slab").dates.reserved.is_empty()
    expect card(project) == ["Slab 2 to 2", "Framing 2 to 1"]

    tab = project.open(project.ann)
    expect tab.texts(css(".ripple h2")) == ["Slab was worked on Thu, Mar 4"]
    expect tab.texts(css(".bars .number")) == ["+2 days", "+1 day"]
    expect tab.is_visible("The finish holds at Fri, Mar 19.") and tab.count(css(".callout")) == 0
    tab.click("Dismiss")
    expect project.schedule().ripple is none and project.outline()[0] == "done 4"
  })
}

test "a day that wasn't worked makes a jump, with a day to ask for" with test_tabs {
  play(() => {
    project = booked_project()
    project.offer(project.fay, [10, 11], is_free: false)
    project.offer(project.fay, [31])
    wait(24h * 9)
    expect project.job("Framing").worked == in_march([8, 9])
    project.record("Framing", [8])
    expect project.outline()[1..]
      == ["proposed 8 26 holding 8", "proposed 30 holding 11", "proposed 31 holding 19"]
    expect project.open(project.ann).texts(css(".callout :is(h3, p)")) == [
      "Biggest jump: Framing",
      "The delay grows from 0 days to 17 here, since the earliest that fay can do the rest is Fri, Mar 26.",
      "If fay could come on Wed, Mar 10, you'd finish on Fri, Mar 19.",
    ]

    // The card stays, and follows the record.
    id = project.schedule().ripple?.id
    wait(48h)
    project.record("Framing", [8, 12])
    expect project.schedule().ripple?.id == id and card(project)[0] == "Framing 3 to 3"
  })
}

test "a record that leaves its job without dates gets a card too" with test_tabs {
  play(() => {
    project = booked_project()
    wait(24h * 10)
    project.record("Slab", [])
    expect project.open(project.ann).texts(css(".ripple :is(h2, h3)"))
      == ["Slab wasn't worked on as planned", "It stops at Slab"]
  })
}

test "a job that was worked later than its delay allowed can be the biggest jump" with test_tabs {
  play(() => {
    project = booked_project()
    project.delay("Wiring", :late_start(march(12)))
    wait(24h * 15)
    project.record("Wiring", [16])
    expect project.open(project.ann).texts(css(".callout p"))
      == ["The delay grows from 1 day to 5 here, since it was worked on Tue, Mar 16."]
  })
}

fn open_form(project: Project, title: Str) -> BrowserTab {
  tab = project.open(project.ann, "/jobs/{project.job(title).id}")
  tab.click("Record days worked")
  tab
}

fn outcome(tab: BrowserTab) -> List<Text> { tab.texts(css(".outcome :is(p, li)")) }

test "the form says what a record would do, and saving it does that" with test_tabs {
  play(() => {
    project = booked_project()
    project.delay("Framing", :late_start(march(10)))
    wait(24h * 11)
    expect project.schedule().finish is none
    project.mark_done("Slab")
    tab = open_form(project, "Framing")
    expect tab.is_visible("No days are picked.") and tab.is_disabled("Sat, Mar 13")
    tab.click("Thu, Mar 11")
    tab.click("Wed, Mar 10")
    tab.click("The job is finished")
    expect outcome(tab) == [
      "Framing loses its reservation for Mar 8 and 9.",
      "The finish is unknown, and becomes Fri, Mar 26.",
      "Framing moves from Mar 26 and 29 to Mar 10 and 11.",
      "Wiring moves from Tue, Mar 30 to Tue, Mar 23.",
      "Drywall moves from no dates to Fri, Mar 26.",
    ]

    tab.click("Save the record")
    expect project.outline()
      == ["done 2", "done 10 11", "proposed 23 holding 11", "proposed 26 holding 19"]
    expect tab.texts(css(".ripple :is(h2, h3)"))
      == ["Framing can't start until Wed, Mar 10", "Biggest jump: Wiring"]
  })
}

test "the form starts with the days that count as worked, and says why it can't save"
    with test_tabs {
  play(() => {
    project = booked_project()
    wait(24h * 9)
    tab = open_form(project, "Framing")
    expect tab.texts(css(".day[aria-pressed=true]")) == ["8", "9"]
    expect outcome(tab)
      == ["Framing loses no reserved days.", "The finish stays Fri, Mar 19.", "No job moves."]
    tab.click("Wed, Mar 10")
    expect tab.is_visible("Worked on Mar 8, 9 and 10. That makes it a job of 3 days.")
    tab.click("The job is finished")
    expect tab.is_visible("Mark “Slab” as done first.") and not tab.is_visible("Save the record")

    fays = project.open(project.fay.client, "/jobs/{project.job("Framing").id}")
    expect not fays.is_visible("Record days worked")
    fays.visit("{fays.address()}/worked")
    expect fays.is_visible("Only ann can record the days that were worked.")
  })
}

test "a form that's left open past midnight saves nothing until she has looked again"
    with test_tabs {
  play(() => {
    project = booked_project()
    wait(24h * 8)
    tab = open_form(project, "Framing")
    expect tab.texts(css(".day[aria-pressed=true]")) == ["8"]

    // The page hasn't heard of the new day, has just heard, or heard long ago.
    if each(true, false) { move_clock(16h) } else { wait(each(15h, 23h)) }
    tab.click("Save the record")
    expect project.outline()[1] == "booked 8 9" and project.job("Framing").dates.recorded.is_empty()
    expect outcome(tab).has("Framing loses its reservation for Tue, Mar 9.")
    tab.click("Save the record")
    expect project.outline()[1] == "proposed 8 10 holding 8"
  })
}

test "a record that has changed in another tab isn't replaced until she has looked again"
    with test_tabs {
  play(() => {
    project = booked_project()
    wait(24h * 8)
    tab = open_form(project, "Drywall")
    tab.click("Fri, Mar 5")
    project.record("Drywall", [4])
    if each(true, false) { tab.click("Save the record") } else { wait(10s) }
    expect project.job("Drywall").dates.recorded == [march(4)]
    expect not tab.is_visible("Save the record")
    tab.click("Look again")
    expect tab.is_visible("Worked on Fri, Mar 5. This replaces the record of Thu, Mar 4.")
    tab.click("Save the record")
    expect project.job("Drywall").dates.recorded == [march(5)]
  })
}

// On March 9 the framing has the 5th and 8th recorded, and the 9th and 10th proposed. Only the 8th
// and 9th are reserved.
fn half_framed() -> Project {
  project = booked_project()
  wait(24h * 8)
  project.delay("Framing", :overrun(2))
  project.record("Framing", [5, 8])
  project
}

test "the crew sees recorded days apart from the others, on every calendar" with test_tabs {
  play(() => {
    project = half_framed()
    if each(false, true) { project.delay("Framing", :late_start(march(30))) }
    timeline = project.open(project.eli.client)
    expect timeline.texts(css(".track .recorded")) == ["5", "8"]
    expect timeline.count(css(".track [aria-label^='Mon, Mar 8']")) == 1
    expect timeline.count(css("[aria-label='Mon, Mar 8: Recorded as worked']")) == 1

    month = project.open(project.eli.client, "/calendar")
    expect month.texts(css(".square:has(.recorded) time")) == ["5", "8"]
    own = project.open(project.fay.client, "/crew/{project.fay.id}")
    expect own.texts(css(".day.recorded")) == ["5", "8"]
    expect own.count(css(".day.recorded:is(.booked, .proposed, .old)")) == 0
    job = project.open(project.eli.client, "/jobs/{project.job("Framing").id}")
    expect job.texts(css(".facts > *"))[4..6] == ["Recorded as worked", "Mar 5 and 8"]
  })
}

test "a contractor is only shown the rest of a job to accept or turn down" with test_tabs {
  play(() => {
    project = half_framed()
    tab = project.open(project.fay.client, "/crew/{project.fay.id}")
    expect tab.texts(css(".when :is(.muted, strong)")) == ["Tue, Mar 9", "Mar 9 and 10"]
    tab.click("Can't make it for Framing")
    expect tab.is_visible("Withdraw Wed, Mar 10?")
    tab.click("Cancel")
    tab.click("Accept Framing")
    expect project.outline()[1] == "booked 5 8 9 10 holding 8 9 10"
  })
}

test "she's told of the record before she gives its job away or deletes it" with test_tabs {
  play(() => {
    project = half_framed()
    project.release("Framing")
    tab = project.open(project.ann, "/jobs/{project.job("Framing").id}")
    if each(true, false) {
      tab.click("Delete job")
    } else {
      tab.click("Edit")
      tab.type("Contractor", "eli (Electrician)")
      tab.click("Save")
    }

    expect tab.has_text(
      css("[role=alertdialog]"),
      "The record of work on Mar 5 and 8 will be dropped.",
    )
  })
}

test "taking back an overrun names the days that a record leaves surplus" with test_tabs {
  play(() => {
    project = half_framed()
    project.fay.client.send(project.accepting("Framing"))
    tab = project.open(project.ann, "/jobs/{project.job("Framing").id}")
    tab.click("Take back: Framing needs 2 more days")
    expect tab.is_visible("This releases Mar 9 and 10.")
    tab.click("Take it back")
    expect project.outline()[1] == "booked 5 8 holding 8"
  })
}

// All that Ann is shown as she records the slab as finished on the 5th.
fn screens_of_late_slab(is_booked_elsewhere: Bool) -> List<Text> {
  var screens = List<Text>()
  play(() => {
    (project, sauna) = competing_for_the_5th()
    if is_booked_elsewhere { sauna.cal.client.send(sauna.accepting("Base")) }
    wait(24h * 4)
    tab = open_form(project, "Slab")
    for target in ["Tue, Mar 2", "Fri, Mar 5", "The job is finished", "Save the record"] {
      tab.click(target)
      screens += tab.texts(css("body"))
    }

    expect project.outline()[0] == "done 5"
    for path in ["/calendar", "/jobs", "/crew", "/crew/{project.cal.id}"] {
      screens += project.open(project.ann, path).texts(css("body"))
    }

    own = project.open(project.cal.client, "/crew/{project.cal.id}")
    expect own.texts(css(".day.recorded")) == ["5"]
  })

  screens
}

test "recording a day looks the same whether or not it's booked at another build" with test_tabs {
  screens = screens_of_late_slab(true)
  expect screens[2].contains("Slab loses its reservation for Tue, Mar 2.")
  expect screens == screens_of_late_slab(false)
}
