// The form that records the days that a job was really worked. It shows what that would do as the
// days are picked.
import calls { Seen }
import router
import ../../share/days { Day, Days, counted, date_of, horizon, listed, named }
import ../../share/finish { finish_sentence }
import ../../share/refusals { job_is_deleted, job_is_done }
import ../../src/records { Effect, Record }
import ../../src/schedule { JobRow, Schedule }
import ./build_frame { BuildFrame }
import ./job_status { find_job }
import ./month { Month, MonthButtons, month_start }

view RecordScreen(build_id: Text, id: Text) at "/builds/{build_id}/jobs/{id}/worked" in BuildFrame {
  live build = await Server.schedule.get(build_id)

  match find_job(@build, id) {
    none => <p class="empty">{job_is_deleted}</p>
    some(_) if not @build.is_mine => <p class="empty">
      "Only {@build.homeowner} can record the days that were worked."
    </p>
    some(job) if job.status is :done => <p class="empty">{job_is_done(job.details.title)}</p>
    some(job) => <RecordForm key={job.id} build={@build} job={job}/>
  }
}

view RecordForm(build: Schedule, job: JobRow) {
  var picked: Days = job.worked
  var is_finished = false

  // The record that she knows she's replacing. This isn't a second `deciding_on`, since deciding on
  // one thing lets an old change to the other go by.
  var replaced = job.dates.recorded
  live record = Record { days: @picked, is_finished: @is_finished }
  live trial = Server.records.preview(build.id, job.id, @record)

  fn save(shown: Seen<List<Day>>) {
    // allow(unchecked-edit): no refresh changes `replaced`, only her pressing Look again
    await Server.records.save(build.id, job.id, Seen.of(@replaced), shown, @record)
    router.push("/builds/{build.id}")
  }

  fn cancel() { router.push("/builds/{build.id}/jobs/{job.id}") }

  <div class="card stack">
    <DayPicker today={build.today} job={job} picked={edit @picked}/>
    <p class="picked" role="status">
      if @picked.is_empty() { "No days are picked." } else { "Worked on {listed(@picked)}." }
      if @picked.size > job.days_needed { " That makes it a job of {counted(@picked.size)}." }
      if not job.dates.recorded.is_empty() and job.dates.recorded != @picked {
        " This replaces the record of {listed(job.dates.recorded)}."
      }
    </p>
    <label><input type="checkbox" checked={edit @is_finished}/> "The job is finished"</label>
    match @trial {
      _ if job.dates.recorded != @replaced => <p class="alert warning" role="status">
        <span>
          "The record has changed since you opened this form. It now has {days_text(job.dates.recorded)}."
        </span>
        <button class="small" on.click={@replaced = job.dates.recorded}>"Look again"</button>
      </p>

      // The key keeps her own picks from counting as a change that she hasn't seen.
      some(:shown(effect)) => <Outcome
        key={(@picked, @is_finished)}
        title={job.details.title}
        effect={effect}
        on.save={await save(value)}
        on.cancel={cancel()}
      />
      some(:refused(problem)) => {
        <p class="alert warning" role="status">{problem}</p>
        <div class="row"><button class="end" on.click={cancel()}>"Cancel"</button></div>
      }
      none => <div class="skeleton"></div>
    }
  </div>
}

view DayPicker(today: Day, job: JobRow, edit picked: Days) {
  var offset = 0

  fn toggle(day: Day) {
    @picked = if @picked.has(day) {
      @picked.filter(other => other != day)
    } else {
      (@picked + [day]).sorted()
    }
  }

  <div class="row top">
    <hgroup>
      <h2>"Record days worked"</h2>
      <p>"Tap each day that {job.contractor.name} worked on “{job.details.title}”."</p>
    </hgroup>
    <MonthButtons offset={edit @offset}/>
  </div>
  <div class="months trade-{job.contractor.color}">
    for months_on in @offset - 1..=@offset {
      <Month first={month_start(today, months_on)}>
        view cell(day) {
          is_in_reach = today - horizon <= day <= today or job.worked.has(day)
          <button
            class="plain day"
            class.today={day == today}
            class.past={not is_in_reach}
            class.recorded={@picked.has(day)}
            class.old={job.dates.reserved.has(day) and not @picked.has(day)}
            aria-label={named(day)}
            aria-pressed={@picked.has(day)}
            disabled={not is_in_reach}
            on.click={toggle(day)}
          >
            <time>"{date_of(day).day}"</time>
          </button>
        }
      </Month>
    }
  </div>
  <div class="legend trade-{job.contractor.color}">
    <span><i class="mark recorded"></i>"Worked"</span>
    <span><i class="mark old"></i>"Reserved"</span>
  </div>
}

view Outcome(title: Str, effect: Effect, on.save: Seen<List<Day>>, on.cancel) {
  live decision = calls.deciding_on(effect.lost)

  <form class="outcome" on.submit={await on.save(@decision.seen)}>
    <h3>"If you save this"</h3>
    if effect.lost.is_empty() {
      <p>"{title} loses no reserved days."</p>
    } else {
      <p class="alert warning">"{title} loses its reservation for {listed(effect.lost)}."</p>
    }
    <p>{finish_sentence(effect.finish_was, effect.finish, :to_come)}</p>
    if effect.moves.is_empty() {
      <p>"No job moves."</p>
    } else {
      <ul>
        for move in effect.moves {
          <li><b>{move.title}</b> " moves from {days_text(move.was)} to {days_text(move.now)}."</li>
        }
      </ul>
    }
    <footer>
      <button type="button" on.click={on.cancel()}>"Cancel"</button>
      <button class="primary">"Save the record"</button>
    </footer>
  </form>
}

fn days_text(dates: [Day]) -> Text {
  if dates.is_empty() { "no dates" } else { listed(dates) }
}
