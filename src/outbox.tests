import server/scenarios {
  Behavior, PeerResponse, becomes_true, checkpoint, kill, power_loss, set_peer, set_peer_behavior,
  start, wait,
}
import ../share/days { march }
import ./acts { job_at, take_act }
import ./helpers { InCottage, Person, Project, booked_project, contact, mail_to, quiet_moment }
import ./main { play }
import ./model { Act }
import ./builds
import ./crew

with scenarios

// The relay says to try this address later, and takes any other.
fn defer_mail_to(name: Str, code: Int = 451) {
  behavior = Behavior { response: :status(code), path: "{name}@example.com" }
  set_peer_behavior("smtp", behavior, optional: true)
}

const move_wiring: List<Text> = [
  "Can you move “Wiring” from Thu, Mar 11 to Tue, Mar 23?",
  "If you could come on Fri, Mar 12, the build would finish on Fri, Mar 19.",
]

const wiring_stays: List<Text> = ["“Wiring” stays on Thu, Mar 11 after all."]

const carpenters_news: List<Text> = [
  "Can you move “Framing” from Mar 8 and 9 to Mar 10 and 11?",
  "Can you move “Drywall” from Fri, Mar 19 to Fri, Mar 26?",
  "“Framing” stays on Mar 8 and 9 after all.",
  "“Drywall” stays on Fri, Mar 19 after all.",
]

test "a letter that the relay held up still comes before the one that takes it back" {
  play(() => {
    project = booked_project()
    since = quiet_moment()
    set_peer("smtp", :down)
    project.delay("Framing", :late_start(march(10)))
    wait(10m)
    if each(false, true) {
      kill()
      start([])
    }

    wait(10m)
    set_peer("smtp", :ok)
    project.take_back("Framing")
    wait(15m)
    expect mail_to("eli", since) == move_wiring + wiring_stays
    expect mail_to("fay", since) == carpenters_news
  })
}

test "a letter that's failing holds up nobody else's" {
  play(() => {
    project = booked_project()
    since = quiet_moment()
    defer_mail_to("eli", code: each(421, 451, 530))
    project.delay("Framing", :late_start(march(10)))
    wait(5s)
    project.take_back("Framing")
    expect becomes_true(1s, () => since.outgoing_calls("MAIL fay@example.com").size == 2)
    expect mail_to("fay", since) == carpenters_news and mail_to("eli", since).is_empty()
    set_peer("smtp", :ok)
    wait(15m)
    expect mail_to("eli", since) == move_wiring + wiring_stays
  })
}

test "a letter that's failing doesn't hold up that person's letters about another build" {
  play(() => {
    project = booked_project()
    since = quiet_moment()
    defer_mail_to("eli")
    project.delay("Framing", :late_start(march(10)))
    expect mail_to("eli", since).is_empty()
    set_peer("smtp", :ok)
    shed = project.ann.send(Server.builds.create("UTC", "Shed"))
    _ = project.ann.send(Server.crew.invite(shed, contact("eli", "Electrician")))
    expect mail_to("eli", since) is [only] and only.starts_with("ann has invited you to Shed")
  })
}

test "a letter that's given up holds up none" {
  play(() => {
    project = booked_project()
    since = quiet_moment()
    failure = each(PeerResponse.status(550), :down, :stall)
    set_peer("smtp", :down)
    project.delay("Framing", :late_start(march(10)))
    project.take_back("Framing")
    set_peer("smtp", failure)
    if failure is :status(_) {
      expect becomes_true(1m, () => since.was_logged("gave up"))
    } else {
      wait(73h)
    }

    mended = checkpoint()  // A relay that hangs has taken each try, without saying so.
    set_peer("smtp", :ok)
    wait(15m)
    expect mail_to("eli", mended) == wiring_stays
  })
}

type Relay = up | down | hanging | deferring(Person)
type Mailed = Act where it is :start_late(_) | :take_back | :release

// What follows the act. An offer is of a day that can bring the wiring forward from the 23rd.
type Sequel = nothing | offer_wiring(MidMarch) | restart
type MidMarch = Int where 12 <= it <= 20

table Pause | time: Duration {
  brief     | 1s
  short     | 3m
  long      | 50m
}

data Turn { relay: Relay, job: InCottage, act: Mailed, sequel: Sequel, pause: Pause }

fn set_relay(relay: Relay) {
  response: PeerResponse = match relay {
    :down => :down
    :hanging => :stall
    :up | :deferring(_) => :ok
  }

  set_peer("smtp", response, optional: true)
  if relay is :deferring(person) { defer_mail_to(person.name) }
}

// The act is left out if it would be refused, as when its job has nothing to take back.
fn take_turn(project: Project, turn: Turn) {
  set_relay(turn.relay)
  build = project.schedule()
  if model.is_allowed(build, build, job_at(build, turn.job), turn.act) {
    take_act(project, turn.job, turn.act)
  }

  match turn.sequel {
    :nothing => {}
    :offer_wiring(day) => project.offer(project.eli, [day])
    :restart => {
      power_loss()
      start([])
    }
  }

  wait(turn.pause.time)
}

// What each person is mailed. The slab's proposal lapses an hour in, and the build is deleted at
// the end. A letter that comes twice running counts once, since a restart can repeat one.
fn mail_after(turns: [Turn]) -> List<List<Text>> {
  var inboxes = List<List<Text>>()
  play(() => {
    project = booked_project()
    project.delay("Slab", :late_start(march(3)))
    wait(62h + 30s)
    since = quiet_moment()
    for turn in turns { take_turn(project, turn) }

    set_relay(:up)
    project.delete_build()
    wait(2h)
    for person in Person.all {
      var inbox = List<Text>()
      for mail in since.outgoing_calls("MAIL {person.name}@example.com") {
        text = mail.body.cut_text("https://").0
        if inbox.last() != text { inbox.push(text) }
      }

      inboxes.push(inbox)
    }
  })

  inboxes
}

test "whatever the relay does, each person gets the same letters in the same order" (
  turns: [Turn; 10],
) {
  set_time_limit(5m)
  expect mail_after(turns) == mail_after(turns.map(turn => Turn { ..turn, relay: :up }))
}
