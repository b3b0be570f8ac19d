import calls { Edit, Seen }
import test_tabs { css }
import server/scenarios { wait }
import ../share/days { march }
import ./builds
import ./crew { ContractorDetails }
import ./acts { take_act }
import ./helpers { InCottage, Project, booked_project, contact, job_for, mail_to, quiet_moment }
import ./main { play }
import ./model { Act, Soon }

with scenarios

test "a delay is mailed to just the contractors whose jobs move" {
  play(() => {
    project = booked_project()
    since = quiet_moment()
    project.delay("Framing", :late_start(march(10)))
    expect mail_to("fay", since) == [
      "Can you move “Framing” from Mar 8 and 9 to Mar 10 and 11?",
      "Can you move “Drywall” from Fri, Mar 19 to Fri, Mar 26?",
    ]
    expect mail_to("eli", since) == [
      "Can you move “Wiring” from Thu, Mar 11 to Tue, Mar 23?",
      "If you could come on Fri, Mar 12, the build would finish on Fri, Mar 19.",
    ]
    expect since.outgoing_calls("MAIL").size == 2
    expect mail_to("cal", since).is_empty() and mail_to("ann", since).is_empty()
    expect since.outgoing_calls("MAIL eli@example.com")[0].body
      .contains("https://app.example/builds/{project.id}")
  })
}

test "a contractor hears when another's days free them or strand them, but not of their own" {
  play(() => {
    project = booked_project()
    project.delay("Framing", :late_start(march(10)))
    since = quiet_moment()
    project.offer(project.eli, [15])
    expect mail_to("fay", since) == ["“Drywall” stays on Fri, Mar 19 after all."]
    project.offer(project.eli, [15, 23, 30], is_free: false)
    expect mail_to("fay", since)[1]
      == "“Drywall” may have to move, since a job before it has no dates."
    expect mail_to("eli", since).is_empty()
  })
}

test "nobody is mailed when a contractor's days only nudge another's open proposal" {
  play(() => {
    project = booked_project()
    project.delay("Framing", :late_start(march(10)))
    since = quiet_moment()
    project.offer(project.fay, [11], is_free: false)
    expect project.outline()[1..]
      == ["proposed 10 26 holding 8 9", "proposed 30 holding 11", "short_of_days holding 19"]
    wait(1m)
    expect since.outgoing_calls("MAIL").is_empty()
  })
}

test "a contractor is told of released dates, even if the whole build is deleted" {
  play(() => {
    project = booked_project()
    since = quiet_moment()
    project.release("Slab")
    expect mail_to("cal", since)
      == ["You're no longer needed on Tue, Mar 2 for “Slab”.", "Can you do “Slab” on Tue, Mar 2?"]
    project.delete_build()
    expect mail_to("eli", since) == ["You're no longer needed on Thu, Mar 11 for “Wiring”."]
  })
}

test "invitations are mailed, up to a hundred letters a day" {
  play(() => {
    ann = account.joined("ann")
    (id, since) = (ann.send(Server.builds.create("UTC", "Cottage")), quiet_moment())
    inviting = Server.crew.invite(id, contact("cy", "Roofer"))
    for _ in 0..100 { ann.send(Server.crew.remove(id, ann.send(inviting))) }
    expect mail_to("cy", since)[0].starts_with("ann has invited you to Cottage (Roofer).")
    expect ann.send(inviting) fails e and e.message.contains("Invite them tomorrow")
    wait(24h)
    _ = ann.send(inviting)
  })
}

fn use_up_mail(project: Project) {
  inviting = Server.crew.invite(project.id, contact("cy", "Roofer"))
  loop {
    id = project.ann.send(inviting) catch e {
      expect e.message.contains("Invite them tomorrow")
      return
    }

    project.ann.send(Server.crew.remove(project.id, id))
  }
}

test "a contractor hears that a build is gone, however much mail its homeowner has sent" {
  play(() => {
    project = booked_project()
    use_up_mail(project)
    since = quiet_moment()
    project.delete_build()
    expect mail_to("eli", since) == ["You're no longer needed on Thu, Mar 11 for “Wiring”."]
  })
}

type Release =
  | button
  | job_deleted
  | build_deleted
  | shortened
  | overrun_taken_back
  | done_early
  | recorded

test "every kind of release is mailed, below the limit or past it" {
  set_time_limit(3m)
  play(() => {
    project = booked_project()
    project.delay("Framing", :overrun(1))
    project.fay.client.send(project.accepting("Framing"))
    wait(24h * 8)
    project.mark_done("Slab")
    if each(false, true) { use_up_mail(project) }

    (since, release) = (quiet_moment(), each(Release.all))
    match release {
      :button => project.release("Framing")
      :job_deleted => project.delete_job("Framing")
      :build_deleted => project.delete_build()
      :shortened => project.edit_job("Framing", job => { job.length = 1 })
      :overrun_taken_back => project.take_back("Framing")
      :done_early => project.mark_done("Framing")
      :recorded => project.record("Framing", [8, 9], is_finished: true)
    }

    freed = if release is :button | :job_deleted | :build_deleted {
      "Mar 9 and 10"
    } else {
      "Wed, Mar 10"
    }

    expect mail_to("fay", since).has("You're no longer needed on {freed} for “Framing”.")
  })
}

test "past the limit, news that releases nothing isn't mailed" {
  play(() => {
    project = booked_project()
    use_up_mail(project)
    since = quiet_moment()
    project.delay("Framing", :late_start(march(10)))
    expect mail_to("fay", since).is_empty()
  })
}

test "past the limit, the page says at once whom a delay wasn't mailed to" with test_tabs {
  play(() => {
    project = booked_project()
    use_up_mail(project)
    since = quiet_moment()
    tab = project.open(project.ann, "/delay?job={project.job("Framing").id}")
    tab.type("Can't start until", "2027-03-10")
    tab.click("Record and propose dates")
    expect tab.texts(css(".unmailed li")) == ["fay (Carpenter)", "eli (Electrician)"]
    expect project.outline()[1] == "proposed 10 11 holding 8 9"
    wait(1m)
    expect since.outgoing_calls("MAIL").is_empty()
  })
}

// Each kind of change, and those whom it's news to.
table Change     | concerns: Str {
  delayed        | "cal fay eli"
  taken_back     | "fay eli"
  added          | "cal"
  edited         | "fay eli"
  deleted        | "fay eli"
  released       | "cal"
  recorded       | "eli"
  new_zone       | "eli"
  days_withdrawn | "eli"
}

fn make(project: Project, change: Change) {
  Project { cal, fay, .. } = project
  match change {
    :delayed => project.delay("Slab", :late_start(march(10)))
    :taken_back => project.take_back("Framing")
    :added => { _ = project.add_job(job_for(cal, "Path")) }
    :edited => project.edit_job("Wiring", job => { job.length = 2 })
    :deleted => project.delete_job("Framing")
    :released => project.release("Slab")
    :recorded => project.record("Meter", [0])
    :new_zone => project.move_to("Asia/Tokyo")
    :days_withdrawn => project.offer(fay, [10, 11, 26], is_free: false)
  }
}

test "whatever the change, each contractor it concerns is either mailed or named on her page"
    with test_tabs {
  set_time_limit(5m)
  play(() => {
    project = booked_project()
    project.offer(project.eli, [1, 2])
    _ = project.add_job(job_for(project.eli, "Meter"))
    project.delay("Framing", :late_start(march(10)))
    wait(10h)

    (change, is_past_limit) = (each(Change.all), each(false, true))
    if is_past_limit and change is :days_withdrawn {
      fay = project.fay.client
      use_up_mail(Project {
        ..project,
        id: fay.send(Server.builds.create("UTC", "Shed")),
        ann: fay,
      })
    } else if is_past_limit {
      use_up_mail(project)
    }

    since = quiet_moment()
    make(project, change)
    listed = project.open(project.ann, "/jobs").texts(css(".unmailed li"))
    for name in ["cal", "fay", "eli"] {
      (is_mailed, is_named) =
        (not mail_to(name, since).is_empty(), listed.any(it => it.starts_with(name)))
      expect (is_mailed or is_named) == change.concerns.contains(name)
      if is_named { expect is_past_limit and not is_mailed }
    }
  })
}

test "the names stay, with their numbers, until the homeowner has told them all" with test_tabs {
  play(() => {
    project = booked_project()
    Project { id, ann, cal, .. } = project
    details = contact("cal", "Concrete")
    _ = ann.send(Server.crew.update(id, cal.id, Edit.of(details, ContractorDetails {
      ..details,
      phone: "555 0101",
    })))

    use_up_mail(project)
    tab = project.open(ann, "/jobs/{project.job("Slab").id}")
    tab.click("Edit")
    tab.type("Days of work", "2")
    tab.click("Save")
    expect tab.texts(css(".unmailed li")) == ["cal (Concrete) 555 0101"]

    dismissing = Server.unmailed.dismiss(id, Seen.of(ann.send(Server.unmailed.list(id))))
    expect cal.client.send(Server.unmailed.list(id)) fails e and e.kind is :forbidden
    expect cal.client.send(dismissing) fails e and e.kind is :forbidden
    project.delay("Drywall", :overrun(1))
    expect ann.send(dismissing) fails e and e.code == "changed_elsewhere"

    wait(24h)
    tab.reload()
    expect tab.texts(css(".unmailed li")) == ["cal (Concrete) 555 0101", "fay (Carpenter)"]
    tab.click("I've told them")
    expect tab.count(css(".unmailed")) == 0
  })
}

test "a record goes in one letter with its contractor's moves" {
  play(() => {
    project = booked_project()
    project.delay("Framing", :late_start(march(10)))
    wait(24h * 11)
    project.mark_done("Slab")
    since = quiet_moment()
    project.record("Framing", [10, 11], is_finished: true)
    expect mail_to("fay", since) == [
      "The homeowner recorded “Framing” as worked on Mar 10 and 11, and finished.",
      "Can you move “Drywall” from Fri, Mar 19 to Fri, Mar 26?",
    ]
    expect mail_to("eli", since) == ["Can you move “Wiring” from Thu, Mar 11 to Tue, Mar 23?"]
    expect since.outgoing_calls("MAIL").size == 2
  })
}

test "a record is mailed with what it releases, and again if it's taken away" {
  play(() => {
    project = booked_project()
    wait(24h * 6)
    since = quiet_moment()
    project.record("Framing", [7])
    expect mail_to("fay", since) == [
      "The homeowner recorded “Framing” as worked on Sun, Mar 7, and not finished.",
      "You're no longer needed on Tue, Mar 9 for “Framing”.",
    ]
    expect since.outgoing_calls("MAIL").size == 1

    project.record("Framing", [])
    expect mail_to("fay", since)[2..] == [
      "The homeowner recorded that “Framing” hasn't been worked on.",
      "Can you move “Framing” from Mon, Mar 8 to Mar 8 and 9?",
    ]
  })
}

test "a record that only confirms accepted days isn't mailed, but one that leaves one out is" {
  play(() => {
    project = booked_project()
    wait(24h * 8)
    since = quiet_moment()
    project.record("Slab", [2], is_finished: true)
    project.record("Framing", [8])
    wait(24h)
    expect since.outgoing_calls("MAIL").is_empty()
    project.record("Framing", [8], is_finished: true)
    expect mail_to("fay", since)
      == ["The homeowner recorded “Framing” as worked on Mon, Mar 8, and finished."]
  })
}

test "only the days that aren't recorded are asked for, or lapse" {
  play(() => {
    project = booked_project()
    wait(24h * 10)
    project.record("Framing", [8, 9, 10])
    since = quiet_moment()
    project.delay("Framing", :overrun(1))
    expect mail_to("fay", since)[0] == "Can you do “Framing” on Thu, Mar 11?"
    wait(24h)
    expect mail_to("ann", since)[0] == "The proposal of Thu, Mar 11 for “Framing” has lapsed."
  })
}

test "a recorded day isn't taken for a lapse when another job's proposal lapses" {
  play(() => {
    project = booked_project()
    project.record("Slab", [1])
    _ = project.add_job(job_for(project.cal, "Path"))
    since = quiet_moment()
    wait(48h)
    expect mail_to("ann", since)
      == ["The proposal of Tue, Mar 2 for “Path” has lapsed.", "The finish is still Fri, Mar 19."]
  })
}

test "a record that gets a card asks for the day that would help, after its moves" {
  play(() => {
    project = booked_project()
    project.offer(project.fay, [10, 11], is_free: false)
    project.offer(project.fay, [31])
    wait(24h * 9)
    since = quiet_moment()
    project.record("Framing", [8])
    expect mail_to("fay", since) == [
      "The homeowner recorded “Framing” as worked on Mon, Mar 8, and not finished.",
      "Can you do “Framing” on Fri, Mar 26?",
      "Can you move “Drywall” from Fri, Mar 19 to Wed, Mar 31?",
      "If you could come on Wed, Mar 10, the build would finish on Fri, Mar 19.",
    ]
    expect mail_to("eli", since) == ["Can you move “Wiring” from Thu, Mar 11 to Tue, Mar 30?"]
    expect since.outgoing_calls("MAIL").size == 2
  })
}

test "a delay with no biggest jump only asks for the move" {
  play(() => {
    project = booked_project()
    since = quiet_moment()
    project.delay("Slab", :late_start(march(3)))
    expect mail_to("cal", since) == ["Can you move “Slab” from Tue, Mar 2 to Wed, Mar 3?"]
  })
}

test "a letter doesn't name a finish that's another contractor's spare day" {
  play(() => {
    project = booked_project()
    project.release("Drywall")
    since = quiet_moment()
    project.delay("Framing", :late_start(march(10)))
    expect project.schedule().ripple?.favor?.finish == march(19)
    expect mail_to("eli", since) == ["Can you move “Wiring” from Thu, Mar 11 to Tue, Mar 23?"]
  })
}

type LaterNews = released | recorded | lapsed

test "no later letter asks for the day, though the card still does" {
  play(() => {
    project = booked_project()
    project.offer(project.eli, [1, 2])
    _ = project.add_job(job_for(project.eli, "Meter"))
    project.delay("Framing", :late_start(march(10)))
    since = quiet_moment()
    match each(LaterNews.all) {
      :released => project.release("Wiring")
      :recorded => project.record("Meter", [0])
      :lapsed => wait(24h)
    }

    lines = mail_to("eli", since)
    expect not lines.is_empty() and not lines.any(line => line.starts_with("If you could"))
    expect project.favor_for(project.eli)?.days == [march(12)]
  })
}

// ## Running out of days

test "a contractor who runs out of days is told that their booking is off, and it stays reserved" {
  play(() => {
    project = booked_project()
    project.offer(project.eli, [23, 30], is_free: false)
    since = quiet_moment()
    project.delay("Framing", :late_start(march(10)))
    expect mail_to("eli", since)
      == ["“Wiring” can no longer stay on Thu, Mar 11, and needs more free days from you."]
    expect project.outline()[2] == "short_of_days holding 11"
    expect since.outgoing_calls("MAIL").size == 2
  })
}

test "they're only told of the days that no longer suit the job" {
  play(() => {
    project = booked_project()
    project.offer(project.fay, [10, 11, 26, 29], is_free: false)
    since = quiet_moment()
    project.delay("Framing", :late_start(march(9)))
    expect mail_to("fay", since)[0]
      == "“Framing” can no longer stay on Mon, Mar 8, and needs more free days from you."
  })
}

test "they're just asked for more days if all their reserved ones still suit" {
  play(() => {
    project = booked_project()
    wait(24h * 7)
    since = quiet_moment()
    project.delay("Framing", :overrun(5))
    expect mail_to("fay", since) == [
      "“Framing” needs more free days from you.",
      "“Drywall” may have to move, since a job before it has no dates.",
    ]
  })
}

test "a job that's already short of days gets no further letter when its days are ruled out"
    with test_tabs {
  play(() => {
    project = booked_project()
    wait(24h * 7)
    project.delay("Framing", :overrun(5))
    since = quiet_moment()
    project.delay("Framing", :late_start(march(10)))
    wait(1m)
    expect since.outgoing_calls("MAIL").is_empty()
    expect project.outline()[1] == "short_of_days holding 8 9"
    expect project.open(project.fay.client).texts(css(".next dd")) == ["None booked"]
  })
}

test "today is named, but not a day that has passed or is recorded as worked" {
  play(() => {
    project = booked_project()
    project.offer(project.fay, [10, 11, 26, 29], is_free: false)
    wait(24h * 8)
    is_recorded = each(false, true)
    if is_recorded { project.record("Framing", [8, 9]) }
    since = quiet_moment()
    project.delay("Framing", :lost_days(march(8), march(9)))
    if is_recorded { project.delay("Framing", :overrun(1)) }
    expect mail_to("fay", since)[0]
      == if is_recorded {
        "“Framing” needs more free days from you."
      } else {
        "“Framing” can no longer stay on Tue, Mar 9, and needs more free days from you."
      }
  })
}

type Mishap = Act where it is :start_late(0..=12) | :lose(_) | :overrun(_)

test "whatever unseats a booking, its contractor's letter says so" (
  is_withdrawn: [Bool; 9],
  days_gone: Soon,
  mishaps: [(InCottage, Mishap); 5],
) {
  set_time_limit(3m)
  play(() => {
    project = booked_project()
    Project { cal, fay, eli, .. } = project
    spare = [
      (cal, 3),
      (cal, 4),
      (cal, 10),
      (fay, 10),
      (fay, 11),
      (fay, 26),
      (fay, 29),
      (eli, 23),
      (eli, 30),
    ]

    for i, (contractor, day) in spare {
      if is_withdrawn[i] { project.offer(contractor, [day], is_free: false) }
    }

    wait(24h * days_gone.abs())
    for (position, mishap) in mishaps {
      (before, since) = (project.schedule(), quiet_moment())
      take_act(project, position, mishap)
      for i, now in project.schedule().jobs {
        expect now.dates == before.jobs[i].dates
        if model.warning_for(before.jobs[i], now, before.today) is some(warning) {
          expect mail_to(now.contractor.name, since).has(warning)
        }
      }
    }
  })
}
