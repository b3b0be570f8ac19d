// A build's first screen: when it will finish, and what's waiting for whom.
import locale
import ../../share/days { Day, counted, date_of, named, short }
import ../../src/delays
import ../../src/schedule { Schedule }
import ./build_frame { BuildFrame }
import ./open_moves { OpenMoves, is_open }
import ./overdue { Overdue }
import ./ripple_card { RippleCard }
import ./timeline { Timeline }

view ScheduleScreen(build_id: Text) at "/builds/{build_id}" in BuildFrame {
  live build = await Server.schedule.get(build_id)

  // A contractor's own moves come first. A homeowner begins with the whole picture.
  live mine = @build.jobs.filter(job => job.contractor.is_me)
  live others = @build.jobs.filter(job => @build.is_mine or not job.contractor.is_me)

  if @build.jobs.is_empty() {
    <FirstSteps build={@build}/>
  } else {
    if @build.is_sample and @build.ripple is none {
      <p class="alert">
        <span>
          "In this sample you play every contractor too. To see a delay spread, "
          <a href="/builds/{build_id}/delay?job=pour-the-slab">"put off the slab"</a>
          " by a day or two."
        </span>
      </p>
    }
    if not @build.is_mine {
      <OpenMoves title="Waiting for you" build={@build} jobs={@mine}/>
    }
    <Figures build={@build}/>
    if @build.is_mine { <Overdue build={@build}/> }
    if @build.ripple is some(spread) {
      <RippleCard build={@build} spread={spread} is_preview={false}>
        if @build.is_mine {
          <button class="small ghost" on.click={await Server.delays.dismiss(build_id, spread.id)}>
            "Dismiss"
          </button>
        }
      </RippleCard>
    }
    <Timeline build={@build}/>
    <OpenMoves title="Waiting for the crew" build={@build} jobs={@others}/>
  }
}

view FirstSteps(build: Schedule) {
  if not build.is_mine {
    <p class="empty">"{build.homeowner} hasn't listed any jobs yet. You can already offer days."</p>
    return
  }
  <ol class="cards steps">
    <li class="card stack">
      <h3>"1. Invite your crew"</h3>
      <p class="muted">"Each contractor signs in and marks the days that they can come."</p>
      <a class="button" class.primary={build.crew.is_empty()} href="/builds/{build.id}/crew">
        "Go to the crew"
      </a>
    </li>
    <li class="card stack">
      <h3>"2. List the jobs"</h3>
      <p class="muted">
        "Say what has to come first, and any waits, such as for concrete to harden."
      </p>
      <a class="button" class.primary={not build.crew.is_empty()} href="/builds/{build.id}/jobs">
        "Go to the jobs"
      </a>
    </li>
    <li class="card stack">
      <h3>"3. Watch the dates fill in"</h3>
      <p class="muted">
        "Each job is offered its contractor's earliest free days. If something slips, record the delay to see how far it spreads."
      </p>
    </li>
  </ol>
}

view Figures(build: Schedule) {
  live open_count = build.jobs.count(is_open)
  live done_count = build.jobs.count(job => job.status is :done)

  <dl class="stats">
    <Finish build={build}/>
    <NextVisit build={build}/>
    <div>
      <dt>"Waiting for a contractor"</dt>
      <dd>{@open_count.with_noun("job", "jobs")}</dd>
    </div>
    <div><dt>"Done"</dt><dd>"{@done_count} of {build.jobs.size}"</dd></div>
  </dl>
}

view Finish(build: Schedule) {
  <div class="finish">
    <dt>
      if build.jobs.any(is_open) { "Finish, if all accept" } else { "Finish" }
    </dt>
    if build.finish is some(day) {
      <dd>{locale.date(date_of(day))}</dd>
      if build.target is some(target) {
        <dd class.danger={day > target}>{against_target(day, target)}</dd>
      }
    } else {
      <dd>"Not known yet"</dd>
      <dd class="danger">"More free days are needed"</dd>
    }
  </div>
}

fn against_target(finish: Day, target: Day) -> Text {
  if finish == target { return "Right on target" }
  side = if finish > target { "past" } else { "before" }
  "{counted((Int(finish) - target).abs())} {side} the target of {short(target)}"
}

// A contractor is shown their own next visit.
view NextVisit(build: Schedule) {
  live coming = build.jobs
    .filter(job => build.is_mine or job.contractor.is_me)
    .flat_map(job => job.due.filter(day => day >= build.today).map(day => (day, job)))

  <div class="next">
    <dt>
      if build.is_mine { "Next on site" } else { "Your next visit" }
    </dt>
    if @coming.min_by(((day, _)) => day) is some((day, job)) {
      <dd>
        if day == build.today { "Today" } else { "{named(day)}" }
      </dd>
      <dd>"{job.details.title}, {job.contractor.name}"</dd>
    } else {
      <dd>"None booked"</dd>
    }
  </div>
}
