// The form that records a delay. It shows what the delay would do as it's filled in.
import calls
import router
import time
import ../../share/days { Day, date_of }
import ../../share/refusals { job_is_deleted, job_is_done }
import ../../share/setback { ExtraDays, Setback }
import ../../src/delays
import ../../src/jobs { JobDates }
import ../../src/plan { Note }
import ../../src/schedule { JobRow, Schedule }
import ./build_frame { BuildFrame }
import ./job_status { dates_text, find_job, title_of }
import ./layout { Field }
import ./ripple_card { RippleCard }
import ./timeline { Timeline }

table Kind   | label: Str {
  late_start | "It starts late"
  lost_days  | "It loses some days"
  overrun    | "It takes longer"
}

view DelayScreen(build_id: Text, edit job: Text = "") at "/builds/{build_id}/delay" in BuildFrame {
  live build = await Server.schedule.get(build_id)
  live open_jobs = @build.jobs.filter(it => it.status is not :done)

  // The job that it opens on goes in the address, which only her own choice then changes.
  task open_on_next_job {
    run while @job.is_empty() and not @open_jobs.is_empty()

    next = @open_jobs.find_where(it => it.days.any(day => day >= @build.today))
    @job = @open_jobs[next else 0].id
  }

  if not @build.is_mine {
    <p class="empty">"Only {@build.homeowner} can record a delay."</p>
  } else if not @job.is_empty() {
    <DelayForm key={@job} build={@build} job_id={@job}>
      <label>
        "Which job is delayed?"
        <select value={@job} on.change={@job = value}>
          if not @open_jobs.any(it => it.id == @job) {
            <option value={@job}>{title_of(@build, @job)}</option>
          }
          for it in @open_jobs {
            <option value={it.id}>"{it.details.title} ({dates_text(it)})"</option>
          }
        </select>
      </label>
    </DelayForm>
  } else if @open_jobs.is_empty() {
    <p class="empty">"There's no job left to delay."</p>
  }
}

// `deciding_on` needs dates for as long as its view is up, and a deleted job has none. Drawing
// another view then would lose what she has typed.
const never_sent = JobDates { job_id: "", title: "", reserved: [], recorded: [] }

// `children` is the field that chooses the job. The form stays up if that's done or deleted.
view DelayForm(build: Schedule, job_id: Text, children: view()) {
  live job = find_job(build, job_id)
  live has_begun = @job?.days.any(day => day < build.today) == true
  live start = @job.map(it => next_day(it, build.today)) else build.today
  var kind: Kind = if @has_begun { :lost_days } else { :late_start }
  var earliest: time.Date? = date_of(max(@start + 1, build.today))
  var first: time.Date? = date_of(@start)
  var last: time.Date? = date_of(@start)
  var extra: ExtraDays? = 1
  live setback = setback_of(@kind, @earliest, @first, @last, @extra)

  live decision = calls.deciding_on(@job?.dates else never_sent)

  fn record(reason: Note) {
    // The server would refuse these too, but it wouldn't be asked. Deleting or finishing the job
    // can change its dates, so `decision` would stop the press first, and not say why.
    row = @job else fail calls.invalid(job_is_deleted)
    if row.status is :done { fail calls.invalid(job_is_done(row.details.title)) }

    entered = @setback else fail calls.invalid("Say how long the delay is.")
    await Server.delays.record(build.id, @decision.seen, entered, reason)
    router.push("/builds/{build.id}")
  }

  <form class="card" key={job_id} on.submit={await record(form)}>
    <h2>"Record a delay"</h2>
    <div class="fields">
      children()
      <label>
        "What has happened?"
        <select value={edit @kind}>
          for choice in Kind.all { <option value={choice.name}>{choice.label}</option> }
        </select>
      </label>
      match @kind {
        :late_start => <Field
          label="Can't start until"
          type="date"
          value={edit @earliest}
          required
        />
        :lost_days => <div class="pair">
          <Field label="First day lost" type="date" value={edit @first} required/>
          <Field label="Last day lost" type="date" value={edit @last} required/>
        </div>
        :overrun => <Field
          label="Extra days of work"
          inputmode="numeric"
          value={edit @extra}
          required
        />
      }
    </div>
    <div class="last-line">
      <Field
        label="Why? The crew will see this (optional)"
        name="reason"
        placeholder="The lumber is back-ordered"
      />
      <div class="row">
        <button type="button" on.click={router.push("/builds/{build.id}")}>"Cancel"</button>
        <button class="primary">"Record and propose dates"</button>
      </div>
    </div>
  </form>
  if @setback is some(entered) {
    <Preview build_id={build.id} job_id={job_id} setback={entered}/>
  }
}

view Preview(build_id: Text, job_id: Text, setback: Setback) {
  live preview = Server.delays.preview(build_id, job_id, setback)

  match @preview {
    some(:shown(tried)) => {
      if tried.ripple is some(spread) {
        <RippleCard build={tried} spread={spread} is_preview={true}>
          <span class="badge">"Not recorded yet"</span>
        </RippleCard>
      }
      <Timeline build={tried}/>
    }
    some(:refused(problem)) => <p class="alert warning" role="status">{problem}</p>
    none => <div class="skeleton"></div>
  }
}

// The job's next planned day of work, or else its last day.
fn next_day(job: JobRow, today: Day) -> Day {
  job.planned.first_where(day => day >= today) else (job.days.last() else today)
}

fn setback_of(
  kind: Kind,
  earliest: time.Date?,
  first: time.Date?,
  last: time.Date?,
  extra: ExtraDays?,
) -> Setback? {
  match kind {
    :late_start => :late_start(try earliest?.day_number())
    :lost_days => :lost_days(try first?.day_number(), try last?.day_number())
    :overrun => :overrun(try extra)
  }
}
