import tasks
import server/scenarios { Checkpoint, kill, move_clock, power_loss, start, wait }
import ../share/days { march }
import ./builds
import ./helpers {
  Hired, InCottage, Project, booked_project, contact, job_for, mail_to, quiet_moment,
  staffed_project,
}
import ./main { play }
import ./model
import ./crew

with scenarios

// The slab is proposed for March 3, and nobody is going to accept that.
fn late_slab() -> Project {
  project = booked_project()
  project.delay("Slab", :late_start(march(3)))
  project
}

// How many letters Ann, Cal, Fay and Eli have had.
fn letter_counts(since: Checkpoint) -> List<Int> {
  wait(1m)
  ["ann", "cal", "fay", "eli"].map(name => since.outgoing_calls("MAIL {name}@example.com").size)
}

fn expect_news_of_the_fifth(since: Checkpoint) {
  expect letter_counts(since) == [1, 1, 1, 1]
  expect mail_to("cal", since) == ["Can you move “Slab” from Tue, Mar 2 to Wed, Mar 10?"]
  expect mail_to("eli", since) == ["Can you move “Wiring” from Thu, Mar 11 to Tue, Mar 30?"]
  expect mail_to("fay", since) == [
    "Can you move “Framing” from Mar 8 and 9 to Mar 26 and 29?",
    "“Drywall” can no longer stay on Fri, Mar 19, and needs more free days from you.",
  ]
  expect mail_to("ann", since).has("The finish was Fri, Mar 19, and is now unknown.")
}

test "a lapse is mailed within the hour, to the homeowner and those whose jobs it moves" {
  play(() => {
    project = late_slab()
    since = quiet_moment()
    wait(62h)  // It's just after 23:00 on the 3rd.
    expect letter_counts(since) == [0, 0, 0, 0]

    wait(90m)
    expect letter_counts(since) == [1, 1, 1, 0]
    expect mail_to("cal", since) == ["Can you move “Slab” from Tue, Mar 2 to Thu, Mar 4?"]
    expect mail_to("fay", since) == ["Can you move “Framing” from Mar 8 and 9 to Mar 9 and 10?"]
    expect mail_to("ann", since) == [
      "The proposal of Wed, Mar 3 for “Slab” has lapsed.",
      "“Framing” can no longer stay on Mar 8 and 9.",
      "The finish is still Fri, Mar 19.",
    ]
    expect project.outline()
      == ["proposed 4 holding 2", "proposed 9 10 holding 8 9", "booked 11", "booked 19"]

    fourth = quiet_moment()
    wait(24h)
    expect_news_of_the_fifth(fourth)

    fifth = quiet_moment()
    kill()
    start([])
    wait(36h)
    expect letter_counts(fifth) == [0, 0, 0, 0]
    expect project.outline() == [
      "proposed 10 holding 2",
      "proposed 26 29 holding 8 9",
      "proposed 30 holding 11",
      "short_of_days holding 19",
    ]
  })
}

test "after days of downtime, each person gets one letter about how things stand" {
  play(() => {
    _ = late_slab()
    since = quiet_moment()
    wait(48h)
    kill()
    wait(48h)
    start([])
    expect_news_of_the_fifth(since)
    expect mail_to("ann", since) == [
      "The proposal of Wed, Mar 3 for “Slab” has lapsed.",
      "“Framing” can no longer stay on Mar 8 and 9.",
      "“Wiring” can no longer stay on Thu, Mar 11.",
      "“Drywall” can no longer stay on Fri, Mar 19.",
      "The finish was Fri, Mar 19, and is now unknown.",
    ]
  })
}

test "a lapse that leaves its job short of days tells her of each booking that's in doubt" {
  play(() => {
    project = booked_project()
    project.offer(project.cal, [4, 10], is_free: false)
    project.delay("Slab", :late_start(march(3)))
    since = quiet_moment()
    wait(63h)  // The 4th has just begun.
    expect mail_to("cal", since) == ["“Slab” needs more free days from you."]
    expect mail_to("ann", since) == [
      "The proposal of Wed, Mar 3 for “Slab” has lapsed.",
      "“Framing” may have to move from Mar 8 and 9.",
      "“Wiring” may have to move from Thu, Mar 11.",
      "“Drywall” may have to move from Fri, Mar 19.",
      "The finish was Fri, Mar 19, and is now unknown.",
    ]
  })
}

type Start = Int where 1 <= it <= 12
type Nights = Int where 1 <= it <= 4

// In the last two, someone saves the build before the server has noticed the new day.
type Night = quiet | restart | down(Nights) | early_edit | early_offers

fn let_pass(project: Project, night: Night) {
  match night {
    :quiet => wait(24h)
    :restart => {
      wait(24h)
      power_loss()
      start([])
    }
    :down(count) => {
      kill()
      wait(24h * count)
      start([])
    }
    :early_edit => {
      move_clock(24h)
      project.edit_job("Slab", job => { job.note += "!" })
    }
    :early_offers => {
      move_clock(24h)
      crew = [project.cal, project.fay, project.eli]
      _ = tasks.map_index(3, i => project.offer(crew[i], [90], is_free: false))
    }
  }
}

test "whatever changes overnight, its contractor and the homeowner are told once" (
  delays: [(InCottage, Start); 2],
  nights: [Night; 6],
) {
  set_time_limit(3m)
  play(() => {
    project = late_slab()
    for (position, day) in delays {
      project.delay(project.schedule().jobs[position].id, :late_start(march(day)))
    }

    for night in nights {
      (before, since) = (project.schedule().jobs, quiet_moment())
      let_pass(project, night)
      counts = letter_counts(since)
      var told = Set<Text>()
      for i, now in project.schedule().jobs {
        was = before[i]
        expect now.dates == was.dates
        if now.status == was.status and now.days == was.days { continue }
        for name in [Text("ann"), now.contractor.name] { told.add(name) }
        expect mail_to(now.contractor.name, since).any(line => line.contains(now.details.title))
        if model.warning_for(was, now, project.schedule().today) is some(warning) {
          expect mail_to(now.contractor.name, since).has(warning)
        }

        if was.status is :booked {
          expect mail_to("ann", since).any(line => line.contains(now.details.title))
        }
      }

      expect counts == ["ann", "cal", "fay", "eli"].map(name => if told.has(name) { 1 } else { 0 })
    }
  })
}

test "a change of time zone that makes it tomorrow is mailed like her other changes" {
  play(() => {
    project = late_slab()
    wait(58h)  // It's 19:00 on the 3rd, and the 4th in Tokyo.
    since = quiet_moment()
    project.move_to("Asia/Tokyo")
    wait(12h)
    expect letter_counts(since) == [0, 1, 1, 0]
  })
}

test "the day turns at the build's own midnight, even as its clocks change" {
  play(() => {
    // The hours from the start of the scene until March 14 ends there.
    (zone, hours) = each(("Pacific/Auckland", 314), ("America/Los_Angeles", 334))
    project = staffed_project(zone: zone)
    project.offer(project.cal, [14, 20])
    _ = project.add_job(job_for(project.cal, "Slab"))
    since = quiet_moment()
    wait(1h * hours - 20m)
    expect letter_counts(since) == [0, 0, 0, 0]
    wait(30m)
    expect letter_counts(since) == [1, 1, 0, 0]
    expect mail_to("ann", since)[1] == "The finish was Sun, Mar 14, and is now Sat, Mar 20."
  })
}

test "a homeowner who does a job herself gets one letter for both" {
  play(() => {
    project = late_slab()
    ann = Hired {
      client: project.ann,
      id: project.ann.send(Server.crew.invite(project.id, contact("ann", "Paving"))),
    }

    project.offer(ann, [4, 22])
    _ = project.book(ann, job_for(ann, "Path", after: [(project.job("Slab").id, 0)]))
    since = quiet_moment()
    wait(72h)
    expect letter_counts(since) == [1, 1, 1, 0]
    expect mail_to("ann", since) == [
      "The proposal of Wed, Mar 3 for “Slab” has lapsed.",
      "“Framing” can no longer stay on Mar 8 and 9.",
      "“Path” can no longer stay on Thu, Mar 4.",
      "The finish was Fri, Mar 19, and is now Mon, Mar 22.",
      "Can you move “Path” from Thu, Mar 4 to Mon, Mar 22?",
    ]
  })
}

test "the letters about a lapse neither count toward the hundred nor stop at it" {
  play(() => {
    // The limit goes by the day in UTC, and this lapse comes in the middle of one.
    project = late_slab()
    project.move_to("Asia/Tokyo")
    wait(48h)
    inviting = Server.crew.invite(project.id, contact("cy", "Roofer"))
    sent = each(99, 100)
    for _ in 0..sent {
      project.ann.send(Server.crew.remove(project.id, project.ann.send(inviting)))
    }

    since = quiet_moment()
    move_clock(7h)
    project.edit_job("Slab", job => { job.note = "Use the side gate." })
    expect letter_counts(since) == [1, 1, 1, 0]
    if sent == 99 { _ = project.ann.send(inviting) }
  })
}

test "the letters outlast a crash while the mail relay is down" {
  play(() => {
    _ = late_slab()
    wait(62h)
    scenarios.set_peer("smtp", :down)
    wait(2h)
    power_loss()
    scenarios.set_peer("smtp", :ok)
    since = quiet_moment()
    start([])
    wait(30m)
    expect letter_counts(since) == [1, 1, 1, 0]
  })
}

test "neither a sample nor a deleted build sends mail overnight" {
  play(() => {
    project = late_slab()
    project.delete_build()
    sample = Project { ..project, id: project.ann.send(Server.builds.create_sample("UTC")) }
    sample.delay("Pour the slab", :late_start(march(12)))
    since = quiet_moment()
    if each(false, true) { start([]) }
    wait(24h * 13)
    expect sample.job("Pour the slab").days == [march(18)]
    sample.edit_job("Paint", job => { job.note = "Green" })
    wait(1m)
    expect since.outgoing_calls("MAIL").is_empty()
  })
}
