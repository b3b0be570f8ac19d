// What a delay or a record has done: the new finish, the biggest jump, and how late each moved job
// is.
import icons { Icon }
import ../../share/days { Day, counted, listed, named }
import ../../src/ripple { Shift }
import ../../src/schedule { JobRow, Ripple, Schedule }
import ./favor_row { FavorRow }
import ./job_status { find_job, signed, title_of }

// `children` is any buttons to go beside the heading.
pub view RippleCard(build: Schedule, spread: Ripple, is_preview: Bool, children: view()) {
  <div class="card stack ripple">
    <div class="top">
      <hgroup>
        <h2>{heading_for(build, spread)}</h2>
        if spread.cause is :delay(delay) and not delay.reason.is_blank() { <p>{delay.reason}</p> }
      </hgroup>
      children()
    </div>
    <div class="parts">
      <div class="stack">
        if spread.finish == build.finish {
          <p class="outcome">{outcome_text(spread.finish_was, build.finish)}</p>
        } else {
          <p class="outcome">{charged_text(spread.finish_was, spread.finish)}</p>
          <p>{other_changes_text(build.finish)}</p>
        }
        <Cause build={build} spread={spread} is_preview={is_preview}/>
      </div>
      if not spread.shifts.is_empty() { <Bars build={build} spread={spread}/> }
    </div>
  </div>
}

fn heading_for(build: Schedule, spread: Ripple) -> Text {
  title = title_of(build, spread.job_id)
  if spread.cause is :delay(delay) { return delay.setback.sentence(title) }
  match find_job(build, spread.job_id) {
    some(job) if not job.dates.recorded.is_empty() =>
      "{title} was worked on {listed(job.dates.recorded)}"
    else => "{title} wasn't worked on as planned"
  }
}

fn outcome_text(was: Day?, now: Day?) -> Text {
  day = now else return "The finish isn't known until more days are offered."
  before = was else return "The finish is now {named(day)}."
  if day == before { return "The finish holds at {named(day)}." }
  "The finish moves {move_text(before, day)}."
}

// The delay's own part, where the build's finish is another.
fn charged_text(was: Day?, now: Day?) -> Text {
  before = was else return "The finish wasn't known before the delay."
  day = now else return "The delay leaves the finish unknown."
  if day == before { return "The delay leaves the finish on {named(day)}." }
  "The delay moves the finish {move_text(before, day)}."
}

fn other_changes_text(finish: Day?) -> Text {
  day = finish else return "Other changes leave it unknown until more days are offered."
  "Other changes make it {named(day)}."
}

fn move_text(was: Day, now: Day) -> Text {
  direction = if now > was { "later" } else { "sooner" }
  "from {named(was)} to {named(now)}, {counted((Int(now) - was).abs())} {direction}"
}

view Cause(build: Schedule, spread: Ripple, is_preview: Bool) {
  live stuck = build.jobs.first_where(job => {
    job.status is :short_of_days and spread.shifts.any(shift => shift.job_id == job.id)
  })

  if @stuck is some(job) {
    <Callout build={build} job={job} heading="It stops at {job.details.title}">
      <p>"{job.contractor.name} has too few free days left, and needs to offer more."</p>
    </Callout>
  } else if spread.biggest_jump is some(shift) and find_job(build, shift.job_id) is some(job) {
    <Callout build={build} job={job} heading="Biggest jump: {job.details.title}">
      <p>
        "The delay grows from {counted(shift.arrived)} to {shift.slip} here, since {reason_for(job)}."
      </p>
      if spread.favor is some(favor) {
        <FavorRow
          build_id={build.id}
          contractor_id={job.contractor.id}
          favor={favor}
          can_offer={job.contractor.is_me and not is_preview}
        >
          if build.is_mine {
            "If {job.contractor.name} could come on {listed(favor.days)}, you'd finish on "
            <strong>{named(favor.finish)}</strong>
            "."
          } else {
            {favor.sentence()}
          }
        </FavorRow>
      }
      if spread.must_ask and not is_preview {
        <p>"They haven't been shown this, so ask them yourself."</p>
      }
    </Callout>
  } else if spread.shifts.is_empty() {
    <p class="muted">"No job has to move."</p>
  } else {
    <p class="muted">"No visit makes the delay any longer."</p>
  }
}

fn reason_for(job: JobRow) -> Text {
  if job.planned.is_empty() { return "it was worked on {listed(job.days)}" }
  if job.status is :booked | :done {
    return "{job.contractor.name} has accepted {listed(job.planned)}"
  }

  what = if job.dates.recorded.is_empty() { "it" } else { "the rest" }
  "the earliest that {job.contractor.name} can do {what} is {listed(job.planned)}"
}

view Callout(build: Schedule, job: JobRow, heading: Str, children: view()) {
  live phone = build.crew.first_where(it => it.id == job.contractor.id)?.details?.phone else ""

  <div class="stack callout">
    <h3><Icon name={icons.trending_up}/>{heading}</h3>
    children()
    if not @phone.is_blank() and not job.contractor.is_me {
      <a href="tel:{@phone}">"Call {job.contractor.name} on {@phone}"</a>
    }
  </div>
}

// Each bar is how late a job ends. Its colored part is what that visit added.
view Bars(build: Schedule, spread: Ripple) {
  live longest = max(1, spread.shifts.map(shift => shift.slip).max() else 1)

  <ul class="bars" aria-label="How late each moved job ends">
    for shift in spread.shifts {
      <li class.biggest={spread.biggest_jump?.job_id == shift.job_id}>
        <span class="title">{title_of(build, shift.job_id)}</span>
        <Bar shift={shift} longest={@longest}/>
        <span class="number">
          if shift.now.is_empty() { "No dates" } else { "{signed(shift.slip)}" }
        </span>
      </li>
    }
  </ul>
}

view Bar(shift: Shift, longest: Int) {
  live late = max(0, shift.slip)
  live inherited = min(@late, shift.arrived)

  <span class="bar">
    <i style.width="{@inherited * 100 / longest}%"></i>
    <i class="added" style.width="{(@late - @inherited) * 100 / longest}%"></i>
  </span>
}
