// Who did what, and what it did to the finish. Only the homeowner sees this.
import widgets/relative_time { RelativeTime }
import ../../share/days { short }
import ../../src/history { Event }
import ./build_frame { BuildFrame }
import ./job_status { signed }

view HistoryScreen(build_id: Text) at "/builds/{build_id}/history" in BuildFrame {
  live events = await Server.history.list(build_id)

  <h2>"History"</h2>
  <ul class="list history">
    for it in @events {
      <li>
        <div><p>{it.text}</p><small><RelativeTime at={it.at} is_past={true}/></small></div>
        if it.finish != it.finish_was { <FinishChange change={it}/> }
      </li>
    }
  </ul>
}

view FinishChange(change: Event) {
  match (change.finish_was, change.finish) {
    (some(was), some(now)) => <span
      class="badge"
      class.warning={now > was}
      class.success={now < was}
    >
      "Finish {short(now)} ({signed(Int(now) - was)})"
    </span>
    (none, some(now)) => <span class="badge">"Finish {short(now)}"</span>
    (_, none) => <span class="badge danger">"Finish not known"</span>
  }
}
