// The jobs that are waiting for a contractor, either to accept dates or to offer more.
import calls
import icons { Icon }
import widgets/dialog
import widgets/toasts
import ../../share/days { counted, listed, named }
import ../../src/bookings { Proposal }
import ../../src/free_days
import ../../src/schedule { JobRow, Schedule }
import ./job_status { Who, first_open_day }

pub fn is_open(job: JobRow) -> Bool { job.status is :proposed | :short_of_days }

// Draws nothing if none of these jobs is open.
pub view OpenMoves(title: Str, build: Schedule, jobs: List<JobRow>) {
  live open = jobs.filter(is_open)

  if not @open.is_empty() {
    <div class="card stack">
      <h2>{title}</h2>
      <ul class="list">
        for job in @open { <Move build={build} job={job}/> }
      </ul>
    </div>
  }
}

view Move(build: Schedule, job: JobRow) {
  <li class="move" tabindex="-1">
    <div class="what">
      <a href="/builds/{build.id}/jobs/{job.id}">{job.details.title}</a>
      <small><Who job={job}/></small>
    </div>
    <p class="when">
      if not job.booking.is_empty() {
        <span class="muted">{listed(job.booking)}</span>
        <span class="sr-only">" to "</span>
        <Icon name={icons.arrow_right}/>
      }
      if job.status is :proposed {
        <strong>{listed(job.planned)}</strong>
      } else {
        <strong class="danger">{shortage_text(build, job)}</strong>
      }
    </p>
    <div class="row">
      if build.is_mine and not job.releasable.is_empty() {
        <ReleaseButton build={build} job={job}/>
      }
      if job.contractor.is_me and job.status is :proposed {
        <AnswerButtons build={build} job={job}/>
      }
      if job.contractor.is_me and job.status is :short_of_days {
        <a class="button small" href="/builds/{build.id}/crew/{job.contractor.id}">"Offer days"</a>
      }
    </div>
  </li>
}

fn shortage_text(build: Schedule, job: JobRow) -> Text {
  has_joined =
    build.crew.any(member => member.id == job.contractor.id and member.presence is :joined)
  if not has_joined { return "{job.contractor.name} hasn't joined yet" }
  "Needs {counted(job.days_to_come)} from {named(first_open_day(job, build.today))}"
}

view AnswerButtons(build: Schedule, job: JobRow) {
  live title = job.details.title
  live decision = calls.deciding_on(Proposal { job_id: job.id, title: @title, days: job.planned })
  live new_days = job.planned.filter(day => not job.booking.has(day))

  fn turn_down() {
    unwanted = copy @new_days
    detail = "You'll no longer be free then, and your next free days will be proposed instead."
    if await dialog.confirm("Withdraw {listed(unwanted)}?", detail: detail, accept: "Withdraw") {
      await Server.free_days.set(build.id, job.contractor.id, unwanted, false)
    }
  }

  if not @new_days.is_empty() {
    <button class="small" aria-label="Can't make it for {@title}" on.click={await turn_down()}>
      "Can't make it"
    </button>
  }
  <button
    class="small primary"
    aria-label="Accept {@title}"
    on.click={
      booking = "{@title} is booked for {listed(job.planned)}."
      await Server.bookings.accept(build.id, @decision.seen)
      toasts.show(booking, kind: :success)
    }
  >
    "Accept"
  </button>
}

pub view ReleaseButton(build: Schedule, job: JobRow) {
  live decision = calls.deciding_on(job.dates)

  fn release() {
    detail =
      "{job.contractor.name} will no longer be held to that, and has to accept any new dates."
    if await dialog.confirm(
      "Release {listed(job.releasable)}?",
      detail: detail,
      accept: "Release",
    ) {
      await Server.bookings.release(build.id, @decision.seen)
    }
  }

  <button
    class="small"
    aria-label="Release the dates of {job.details.title}"
    on.click={await release()}
  >
    if job.status is :booked { "Release dates" } else { "Release old dates" }
  </button>
}
