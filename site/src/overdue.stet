// Asks the homeowner about the jobs whose booked days have all passed. Until she says otherwise,
// the forecast takes them to have happened.
import calls
import ../../share/days { listed }
import ../../src/bookings
import ../../src/schedule { JobRow, Schedule }
import ./job_status { stage_of }

pub view Overdue(build: Schedule) {
  live jobs = build.jobs.filter(job => stage_of(job, build.today) is :to_check)

  if not @jobs.is_empty() {
    <div class="card stack overdue">
      <h2>"Did these get finished?"</h2>
      <ul class="list">
        for job in @jobs { <Question build_id={build.id} job={job}/> }
      </ul>
    </div>
  }
}

view Question(build_id: Text, job: JobRow) {
  live title = job.details.title
  live decision = calls.deciding_on(job.dates)

  <li tabindex="-1">
    <div>{@title} <small>"{job.contractor.name}, {listed(job.days)}"</small></div>
    <a
      class="button small"
      aria-label="{@title} is delayed"
      href="/builds/{build_id}/delay?job={job.id}"
    >
      "No, it's delayed"
    </a>
    <button
      class="small"
      aria-label="{@title} is done"
      on.click={await Server.bookings.mark_done(build_id, @decision.seen)}
    >
      "Yes, it's done"
    </button>
    <a
      class="button small"
      aria-label="{@title} was worked on other days"
      href="/builds/{build_id}/jobs/{job.id}/worked"
    >
      "It was worked on other days"
    </a>
  </li>
}
