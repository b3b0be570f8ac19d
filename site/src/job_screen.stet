// One job: its dates, what it waits for, and what the homeowner can do about it.
import calls
import router
import widgets/dialog
import ../../share/days { Day, counted, listed, named }
import ../../share/refusals { job_is_deleted }
import ../../share/surplus { surplus_days }
import ../../src/bookings
import ../../src/delays
import ../../src/jobs
import ../../src/plan { Delay }
import ../../src/schedule { JobRow, Schedule }
import ./build_frame { BuildFrame }
import ./job_form { EditJobDialog }
import ./job_status {
  StageBadge, Who, dates_text, find_job, first_open_day, links_text, record_warning,
}
import ./open_moves { OpenMoves, ReleaseButton, is_open }

view JobScreen(build_id: Text, id: Text) at "/builds/{build_id}/jobs/{id}" in BuildFrame {
  live build = await Server.schedule.get(build_id)

  if find_job(@build, id) is some(job) {
    <JobPanel build={@build} job={job}/>
  } else {
    <p class="empty">{job_is_deleted}</p>
  }
}

view JobPanel(build: Schedule, job: JobRow) {
  live title = job.details.title
  live decision = calls.deciding_on(job.dates)
  var is_editing = false

  fn delete() {
    var effects = List<Text>()
    if not job.dates.reserved.is_empty() {
      effects.push("This releases {listed(job.dates.reserved)}.")
    }

    if not job.dates.recorded.is_empty() { effects.push(record_warning(job)) }

    if await dialog.confirm(
      "Delete “{@title}”?",
      detail: effects.join(" "),
      accept: "Delete",
      is_destructive: true,
    ) {
      await Server.jobs.delete(build.id, @decision.seen)
      router.push("/builds/{build.id}/jobs")
    }
  }

  fn mark_done() {
    unused = job.planned.filter(day => day > build.today)
    is_sure = unused.is_empty()
      or await dialog.confirm(
        "Did it finish early?",
        detail: "This releases {listed(unused)}.",
        accept: "It's done",
      )
    if is_sure { await Server.bookings.mark_done(build.id, @decision.seen) }
  }

  <header>
    <div class="row heading"><h2>{@title}</h2><StageBadge job={job} today={build.today}/></div>
    if build.is_mine and job.status is not :done {
      <button on.click={@is_editing = true}>"Edit"</button>
      <button on.click={await delete()}>"Delete job"</button>
      <a class="button" href="/builds/{build.id}/jobs/{job.id}/worked">"Record days worked"</a>
    }
    if build.is_mine and job.status is :done {
      <button on.click={await Server.bookings.reopen(build.id, job.id)}>"Reopen"</button>
    }
    if build.is_mine and job.status is :booked and job.days.any(day => day <= build.today) {
      <button class="primary" on.click={await mark_done()}>"Mark as done"</button>
    }
  </header>
  <OpenMoves title="Waiting for {job.contractor.name}" build={build} jobs={[job]}/>
  <Facts build={build} job={job}/>
  if not job.delays.is_empty() { <Delays build={build} job={job}/> }
  if @is_editing {
    <EditJobDialog build={build} job={job} on.close={@is_editing = false}/>
  }
}

view Facts(build: Schedule, job: JobRow) {
  live followers =
    build.jobs.filter(other => other.details.links.any(link => link.job_id == job.id))

  <dl class="card facts">
    <dt>"Contractor"</dt>
    <dd><Who job={job}/> ", {job.contractor.trade}"</dd>
    <dt>"Dates"</dt>
    <dd>{dates_text(job)}</dd>
    if not job.dates.recorded.is_empty() {
      <dt>"Recorded as worked"</dt>
      <dd>{listed(job.dates.recorded)}</dd>
    }
    if not is_open(job) and not job.releasable.is_empty() {
      <dt>"Reserved"</dt>
      <dd class="row">
        {listed(job.releasable)}
        if build.is_mine { <ReleaseButton build={build} job={job}/> }
      </dd>
    }
    <dt>"Takes"</dt>
    <dd>{counted(job.days_needed)}</dd>
    if not job.details.links.is_empty() {
      <dt>"Comes after"</dt>
      <dd>{links_text(build, job)}</dd>
    }
    if job.ready is some(day) {
      <dt>"Can start from"</dt>
      <dd>{named(first_open_day(job, day))}</dd>
    }
    if not @followers.is_empty() {
      <dt>"Holds up"</dt>
      <dd>{@followers.map(other => other.details.title).join(", ")}</dd>
    }
    if not job.details.note.is_blank() {
      <dt>"Note"</dt>
      <dd class="note">{job.details.note}</dd>
    }
  </dl>
}

view Delays(build: Schedule, job: JobRow) {
  live decision = calls.deciding_on(job.dates)

  fn take_back(delay: Delay) {
    freed = released_by_taking_back(job, delay)
    detail = if freed.is_empty() {
      "Any new dates that have been accepted stay booked."
    } else {
      "This releases {listed(freed)}."
    }

    if await dialog.confirm("Take back this delay?", detail: detail, accept: "Take it back") {
      await Server.delays.take_back(build.id, @decision.seen, delay.id)
    }
  }

  <h3>"Delays"</h3>
  <ul class="list delays">
    for delay in job.delays key delay.id {
      sentence = delay.setback.sentence(job.details.title)
      <li tabindex="-1">
        <div>{sentence} <small>{delay.reason}</small></div>
        if build.is_mine and job.status is not :done {
          <button
            class="small"
            aria-label="Take back: {sentence}"
            on.click={await take_back(delay)}
          >
            "Take back"
          </button>
        }
      </li>
    }
  </ul>
}

// Taking back an overrun shortens the job.
fn released_by_taking_back(job: JobRow, delay: Delay) -> List<Day> {
  :overrun(extra) = delay.setback else return []
  needed = job.days_needed - extra - job.dates.recorded.size
  if needed < 0 { return [] }  // That will be refused.
  surplus_days(job.booking, needed, () => {
    job.status is not :waiting and job.booking.all(day => first_open_day(job, day) == day)
  })
}
