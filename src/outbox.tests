import server/scenarios { Behavior, kill, set_peer, set_peer_behavior, start, wait }
import ../share/days { march }
import ./delays
import ./helpers { Project, booked_project }
import ./letters { mail_to, quiet_moment }
import ./main { play }

with scenarios

fn take_back(project: Project, title: Str) {
  delay_id = project.job(title).delays[0].id
  project.ann.send(Server.delays.take_back(project.id, project.seen(title), delay_id))
}

const move_wiring: List<Text> = [
  "Can you move “Wiring” from Thu, Mar 11 to Tue, Mar 23?",
  "If you could come on Fri, Mar 12, the build would finish on Fri, Mar 19.",
]

const wiring_stays: List<Text> = ["“Wiring” stays on Thu, Mar 11 after all."]

const carpenters_news: List<Text> = [
  "Can you move “Framing” from Mar 8 and 9 to Mar 10 and 11?",
  "Can you move “Drywall” from Fri, Mar 19 to Fri, Mar 26?",
  "“Framing” stays on Mar 8 and 9 after all.",
  "“Drywall” stays on Fri, Mar 19 after all.",
]

test "a letter that the relay held up still comes before the one that takes it back" {
  play(() => {
    project = booked_project()
    since = quiet_moment()
    set_peer("smtp", :down)
    project.delay("Framing", :late_start(march(10)))
    wait(10m)
    if each(false, true) {
      kill()
      start([])
    }

    wait(10m)
    set_peer("smtp", :ok)
    take_back(project, "Framing")
    wait(15m)
    expect mail_to("eli", since) == move_wiring + wiring_stays
    expect mail_to("fay", since) == carpenters_news
  })
}

test "a letter that's failing holds up nobody else's" {
  play(() => {
    project = booked_project()
    since = quiet_moment()
    set_peer_behavior("smtp", Behavior { response: :status(451), path: "eli@example.com" })
    project.delay("Framing", :late_start(march(10)))
    take_back(project, "Framing")
    expect mail_to("fay", since) == carpenters_news and mail_to("eli", since).is_empty()
    set_peer_behavior("smtp", Behavior { response: :ok, path: "eli@example.com" })
    wait(15m)
    expect mail_to("eli", since) == move_wiring + wiring_stays
  })
}
