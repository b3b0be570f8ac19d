// Who is shown a favor, and what its button does. Its mail is in letters.tests.
import tasks
import test_tabs { BrowserTab, css }
import server/scenarios { becomes_true, wait }
import ../share/days { date_of, in_march, march }
import ./account { joined }
import ./helpers {
  Hired, InCottage, Project, booked_project, contact, job_for, mail_to, quiet_moment,
}
import ./main { play }
import ./model
import ./crew
import ./free_days

with scenarios

const the_12th = "If you could come on Fri, Mar 12, the build would finish on Fri, Mar 19."

// The wiring makes the biggest jump, to the 23rd.
fn delayed_project() -> Project {
  project = booked_project()
  project.delay("Framing", :late_start(march(10)))
  project
}

// The sentence and its button.
fn favor_on(tab: BrowserTab) -> List<Text> { tab.texts(css(".favor > *")) }

// A contractor's favor is on their card and on My days.
fn either_screen(project: Project, contractor: Hired) -> BrowserTab {
  project.open(contractor.client, if each(true, false) { "" } else { "/crew/{contractor.id}" })
}

test "just the contractor who makes the biggest jump is shown the day, which changes nothing"
    with test_tabs {
  play(() => {
    project = delayed_project()
    Project { ann, cal, fay, eli, .. } = project
    before = project.schedule()
    expect favor_on(either_screen(project, eli)) == [the_12th, "Offer this day"]
    for other in [cal, fay] {
      for path in ["", "/crew/{other.id}", "/crew/{eli.id}"] {
        expect favor_on(project.open(other.client, path)).is_empty()
      }
    }

    expect favor_on(project.open(ann))
      == ["If eli could come on Fri, Mar 12, you'd finish on Fri, Mar 19."]
    expect favor_on(project.open(ann, "/crew/{eli.id}")).is_empty()
    expect project.schedule() == before
  })
}

test "one press offers the day, which is only booked once it's accepted" with test_tabs {
  play(() => {
    project = delayed_project()
    (phone, laptop) = (either_screen(project, project.eli), project.open(project.ann))
    since = quiet_moment()
    phone.click("Offer this day")
    expect project.offered_by(project.eli) == in_march([11, 12, 23, 30])
    expect project.outline()[2..] == ["proposed 12 holding 11", "booked 19"]
    expect mail_to("fay", since) == ["“Drywall” stays on Fri, Mar 19 after all."]
    expect favor_on(phone).is_empty() and favor_on(laptop).is_empty()
    phone.click("Accept Wiring")
    expect project.outline()[2..] == ["booked 12", "booked 19"]
  })
}

test "a press that arrives after its day offers nothing, and the favor moves on" with test_tabs {
  play(() => {
    project = delayed_project()
    project.fay.client.send(project.accepting("Framing"))
    wait(24h * 11)
    since = quiet_moment()
    wait(date_of(march(13)).start_of_day() - Clock.now() - 5s)
    phone = either_screen(project, project.eli)
    expect favor_on(phone) == [the_12th, "Offer this day"]
    phone.set_network(:offline)
    phone.click("Offer this day")
    wait(10s)
    phone.set_network(:ok)
    expect becomes_true(20s, () => phone.screen().contains("Fri, Mar 12 has already passed."))
    wait(1h)
    expect project.offered_by(project.eli) == in_march([11, 23, 30])
    expect favor_on(phone)[0]
      == "If you could come on Mon, Mar 15, the build would finish on Fri, Mar 19."
    expect since.outgoing_calls("MAIL").is_empty()
  })
}

test "the favor goes when the contractor accepts the later day, or the card is dismissed"
    with test_tabs {
  play(() => {
    project = delayed_project()
    (phone, laptop) = (either_screen(project, project.eli), project.open(project.ann))
    expect favor_on(phone).size == 2 and favor_on(laptop).size == 1
    if each(true, false) { phone.click("Accept Wiring") } else { laptop.click("Dismiss") }
    expect becomes_true(5s, () => favor_on(phone).is_empty() and favor_on(laptop).is_empty())
  })
}

test "a press that races with accepting the later day never books the day that it offers" {
  play(() => {
    project = delayed_project()
    Project { id, eli, .. } = project
    racers = [Server.free_days.set(id, eli.id, [march(12)], true), project.accepting("Wiring")]
    first = each(0, 1)
    worked = tasks.map_index(2, i => eli.client.post_call(racers[(first + i) % 2]).status() == 200)
    expect worked[first] and project.offered_by(eli) == in_march([11, 12, 23, 30])
    expect project.outline()[2]
      == if worked[1 - first] { "booked 23" } else { "proposed 12 holding 11" }
    expect project.favor_for(eli) is none
  })
}

test "a record's card has a day to offer too" with test_tabs {
  play(() => {
    project = booked_project()
    project.offer(project.fay, [10, 11], is_free: false)
    project.offer(project.fay, [31])
    wait(24h * 9)
    project.record("Framing", [8])
    phone = either_screen(project, project.fay)
    expect favor_on(phone)[0]
      == "If you could come on Wed, Mar 10, the build would finish on Fri, Mar 19."
    expect project.favor_for(project.eli) is none
    phone.click("Offer this day")
    expect project.outline()[1..] == ["proposed 8 10 holding 8", "booked 11", "booked 19"]
  })
}

// The wiring takes two days, and is proposed for the 23rd and 24th.
fn longer_project() -> Project {
  project = booked_project()
  project.offer(project.eli, [10, 24])
  project.edit_job("Wiring", job => { job.length = 2 })
  project.eli.client.send(project.accepting("Wiring"))
  project.delay("Framing", :late_start(march(10)))
  expect project.outline()[2] == "proposed 23 24 holding 10 11"
  project
}

test "one press offers several days" with test_tabs {
  play(() => {
    project = longer_project()
    phone = either_screen(project, project.eli)
    expect favor_on(phone) == [
      "If you could come on Mar 12 and 15, the build would finish on Fri, Mar 19.",
      "Offer these days",
    ]
    phone.click("Offer these days")
    expect project.outline()[2..] == ["proposed 12 15 holding 10 11", "booked 19"]
  })
}

test "a press offers none of the days if one is booked at another build" with test_tabs {
  play(() => {
    project = longer_project()
    sauna = project.start_sauna([:eli])
    sauna.offer(sauna.eli, [15])
    _ = sauna.book(sauna.eli, job_for(sauna.eli, "Heater"))
    (before, phone) = (project.schedule(), either_screen(project, project.eli))
    phone.click("Offer these days")
    expect phone.screen().contains("You're already booked at Sauna on Mon, Mar 15.")
    expect project.schedule() == before
  })
}

test "nobody has a favor if there's no biggest jump" with test_tabs {
  play(() => {
    project = booked_project()
    project.delay("Slab", :late_start(march(3)))
    expect favor_on(either_screen(project, project.cal)).is_empty()
    expect favor_on(project.open(project.ann)).is_empty()
    expect project.favor_for(project.fay) is none and project.favor_for(project.eli) is none
  })
}

test "only the homeowner has the favor if its finish is another contractor's spare day"
    with test_tabs {
  play(() => {
    project = delayed_project()
    project.release("Drywall")
    expect favor_on(project.open(project.ann))
      == ["If eli could come on Fri, Mar 12, you'd finish on Fri, Mar 19."]
    expect favor_on(either_screen(project, project.eli)).is_empty()
  })
}

test "the homeowner has the button for her own job, but not in a preview" with test_tabs {
  play(() => {
    tab = joined("ann").open_tab("/")
    tab.click("Try a sample build")
    build = tab.address()
    tab.click("put off the slab")
    tab.type("Can't start until", "2027-03-12")
    hers = "If Sam could come on Mon, Mar 22, you'd finish on Thu, Apr 8."
    expect favor_on(tab) == [hers]
    tab.click("Record and propose dates")
    expect favor_on(tab) == [hers, "Offer this day"]
    tab.visit("{build}/crew/dale")
    expect favor_on(tab).is_empty()
    tab.visit("{build}/crew/sam")
    expect favor_on(tab) == [
      "If you could come on Mon, Mar 22, the build would finish on Thu, Apr 8.",
      "Offer this day",
    ]
  })
}

// ## Their favor and hers

const ask_yourself = "They haven't been shown this, so ask them yourself."
const the_24th = "If you could come on Wed, Mar 24, the build would finish on Wed, Mar 24."

// What her card says after the reason for the jump.
fn advice(tab: BrowserTab) -> List<Text> { tab.texts(css(".callout p"))[1..] }

test "a contractor's favor stays as it was when another offers a day that no job uses"
    with test_tabs {
  play(() => {
    project = booked_project()
    Project { ann, fay, eli, .. } = project
    project.offer(fay, [17])
    project.delay("Framing", :late_start(march(11)))
    expect favor_on(project.open(fay.client)) == [the_24th, "Offer this day"]
    expect advice(project.open(ann))
      == ["If fay could come on Wed, Mar 24, you'd finish on Wed, Mar 24."]

    before = project.outline()
    project.offer(eli, [15])
    expect project.outline() == before
    phone = either_screen(project, fay)
    expect favor_on(phone) == [the_24th, "Offer this day"]
    expect not phone.screen().contains(ask_yourself)
    expect advice(project.open(ann))
      == ["If fay could come on Fri, Mar 12, you'd finish on Fri, Mar 19.", ask_yourself]

    phone.click("Offer this day")
    expect project.offered_by(fay) == in_march([8, 9, 10, 11, 17, 19, 24, 26, 29])
    expect project.schedule().finish == march(24)
  })
}

test "their favor and their letter are the same if that day is offered before the delay"
    with test_tabs {
  play(() => {
    project = booked_project()
    project.offer(project.fay, [17])
    project.offer(project.eli, [15])
    since = quiet_moment()
    project.delay("Framing", :late_start(march(11)))
    expect favor_on(project.open(project.fay.client)) == [the_24th, "Offer this day"]
    expect mail_to("fay", since).last() == the_24th
  })
}

test "she's told to ask if the contractor has no favor, but not in a preview" with test_tabs {
  play(() => {
    project = booked_project()
    project.release("Drywall")
    tab = project.open(project.ann, "/delay?job={project.job("Framing").id}")
    tab.type("Can't start until", "2027-03-10")
    hers = "If eli could come on Fri, Mar 12, you'd finish on Fri, Mar 19."
    expect advice(tab) == [hers]
    tab.click("Record and propose dates")
    expect advice(tab) == [hers, ask_yourself]
    expect advice(project.open(project.eli.client)).is_empty()
  })
}

test "she isn't told to ask if they're shown the same days with another finish" with test_tabs {
  play(() => {
    project = booked_project()
    project.offer(project.fay, [22])
    project.delay("Drywall", :overrun(1))
    project.delay("Framing", :late_start(march(10)))
    expect advice(project.open(project.ann))
      == ["If eli could come on Fri, Mar 12, you'd finish on Mon, Mar 22."]
    phone = project.open(project.eli.client)
    expect favor_on(phone)[0]
      == "If you could come on Fri, Mar 12, the build would finish on Fri, Mar 26."
    phone.click("Offer this day")
    expect project.schedule().finish == march(22)
  })
}

test "she isn't told to ask for her own job" with test_tabs {
  play(() => {
    project = booked_project()
    Project { id, ann, .. } = project
    herself = Hired { client: ann, id: ann.send(Server.crew.invite(id, contact("ann", "Wiring"))) }
    project.offer(herself, [11, 23])
    project.release("Wiring")
    project.edit_job("Wiring", job => { job.contractor_id = herself.id })
    project.release("Drywall")
    project.delay("Framing", :late_start(march(10)))
    expect advice(project.open(ann))
      == ["If ann could come on Fri, Mar 12, you'd finish on Fri, Mar 19. Offer this day"]
  })
}

type DaysLate = Int where 2 <= it <= 5
type MidMarch = Int where 12 <= it <= 25

test "whatever the others have spare, a contractor gets the favor that she would without those days" (
  offers: [MidMarch; 4],
  released: InCottage,
  late: DaysLate,
) {
  set_time_limit(3m)
  play(() => {
    project = booked_project()
    crew = [project.cal, project.fay, project.eli, project.fay]  // for each job
    for i, day in offers { project.offer(crew[i], [day]) }
    jobs = project.schedule().jobs
    project.release(jobs[released].id)
    (delayed, since) = (jobs[each(1, 2)], quiet_moment())
    project.delay(delayed.id, :late_start(delayed.days[0] + late))
    build = project.schedule()
    at = build.jobs.find_where(job => job.id == build.ripple?.biggest_jump?.job_id) else return
    shown = project.favor_for(crew[at])
    mailed = mail_to(build.jobs[at].contractor.name, since).filter(it => it.starts_with("If you"))
    expect mailed.first() == shown?.sentence()
    model.check_favor_shown(build, crew[at].id, shown)

    for i, other in crew[..3] {
      if other.id == crew[at].id { continue }
      other.client.send(Server.free_days.set(project.id, other.id, build.crew[i].spare, false))
    }

    expect project.favor_for(crew[at]) == shown and project.schedule().ripple?.favor == shown
  })
}
