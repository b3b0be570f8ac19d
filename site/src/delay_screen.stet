// The form that records a delay. It shows what the delay would do as it's filled in.
import calls
import router
import time
import ../../share/days { Day, date_of }
import ../../share/setback { ExtraDays, Setback }
import ../../src/delays
import ../../src/plan { Note }
import ../../src/schedule { JobRow, Schedule }
import ./build_frame { BuildFrame }
import ./job_status { dates_text }
import ./layout { Field }
import ./ripple_card { RippleCard }
import ./timeline { Timeline }

table Kind   | label: Str {
  late_start | "It starts late"
  lost_days  | "It loses some days"
  overrun    | "It takes longer"
}

view DelayScreen(build_id: Text, edit job: Text = "") at "/builds/{build_id}/delay" in BuildFrame {
  live build = await Server.schedule.get(build_id)
  live open_jobs = @build.jobs.filter(it => it.status is not :done)
  live next = @open_jobs.first_where(it => it.days.any(day => day >= @build.today))
  live chosen = @open_jobs.first_where(it => it.id == @job) else (@next else @open_jobs.first())

  if not @build.is_mine {
    <p class="empty">"Only {@build.homeowner} can record a delay."</p>
  } else if @chosen is some(row) {
    <DelayForm key={row.id} build={@build} job={row}>
      <label>
        "Which job is delayed?"
        <select value={row.id} on.change={@job = value}>
          for it in @open_jobs {
            <option value={it.id}>"{it.details.title} ({dates_text(it)})"</option>
          }
        </select>
      </label>
    </DelayForm>
  } else {
    <p class="empty">"There's no job left to delay."</p>
  }
}

// `children` is the field that chooses the job.
view DelayForm(build: Schedule, job: JobRow, children: view()) {
  var kind: Kind = if job.days.any(day => day < build.today) { :lost_days } else { :late_start }
  var earliest: time.Date? = date_of(max(next_day(job, build.today) + 1, build.today))
  var first: time.Date? = date_of(next_day(job, build.today))
  var last: time.Date? = date_of(next_day(job, build.today))
  var extra: ExtraDays? = 1
  live setback = setback_of(@kind, @earliest, @first, @last, @extra)
  live decision = calls.deciding_on(job.dates)

  fn record(reason: Note) {
    entered = @setback else fail calls.invalid("Say how long the delay is.")
    await Server.delays.record(build.id, @decision.seen, entered, reason)
    router.push("/builds/{build.id}")
  }

  <form class="card" on.submit={await record(form)}>
    <h2>"Record a delay"</h2>
    <div class="fields">
      children()
      <label>
        "What has happened?"
        <select value={edit @kind}>
          for choice in Kind.all { <option value={choice.name}>{choice.label}</option> }
        </select>
      </label>
      match @kind {
        :late_start => <Field
          label="Can't start until"
          type="date"
          value={edit @earliest}
          required
        />
        :lost_days => <div class="pair">
          <Field label="First day lost" type="date" value={edit @first} required/>
          <Field label="Last day lost" type="date" value={edit @last} required/>
        </div>
        :overrun => <Field
          label="Extra days of work"
          inputmode="numeric"
          value={edit @extra}
          required
        />
      }
    </div>
    <div class="last-line">
      <Field
        label="Why? The crew will see this (optional)"
        name="reason"
        placeholder="The lumber is back-ordered"
      />
      <div class="row">
        <button type="button" on.click={router.push("/builds/{build.id}")}>"Cancel"</button>
        <button class="primary">"Record and propose dates"</button>
      </div>
    </div>
  </form>
  if @setback is some(entered) {
    <Preview build_id={build.id} job_id={job.id} setback={entered}/>
  }
}

view Preview(build_id: Text, job_id: Text, setback: Setback) {
  live preview = Server.delays.preview(build_id, job_id, setback)

  match @preview {
    some(:shown(tried)) => {
      if tried.ripple is some(spread) {
        <RippleCard build={tried} spread={spread} is_preview={true}>
          <span class="badge">"Not recorded yet"</span>
        </RippleCard>
      }
      <Timeline build={tried}/>
    }
    some(:refused(problem)) => <p class="alert warning" role="status">{problem}</p>
    none => <div class="skeleton"></div>
  }
}

// The job's next planned day of work, or else its last day.
fn next_day(job: JobRow, today: Day) -> Day {
  job.planned.first_where(day => day >= today) else (job.days.last() else today)
}

fn setback_of(
  kind: Kind,
  earliest: time.Date?,
  first: time.Date?,
  last: time.Date?,
  extra: ExtraDays?,
) -> Setback? {
  match kind {
    :late_start => :late_start(try earliest?.day_number())
    :lost_days => :lost_days(try first?.day_number(), try last?.day_number())
    :overrun => :overrun(try extra)
  }
}
