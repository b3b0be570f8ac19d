// Recording a delay, trying one out first, and taking one back.
import calls { Seen }
import server/backend { Now, Tx, User }
import ../share/days { Day, horizon, named }
import ../share/setback { Setback }
import ./access
import ./build { Build }
import ./changes
import ./forecast
import ./forecast_spec { days_to_place }
import ./jobs { JobDates, dates_of }
import ./plan { Delay, Job, Note }
import ./reserving
import ./ripple { Baseline }
import ./ripple_spec { has_moved }
import ./rules_spec {
  dates_stay_reserved, has_no_new_delay, ids_differ, is_released, keeps_dates, records_stay,
}
import ./schedule { Schedule }
import ./schedule_spec { shows }
import ./state { State }

const max_delays = 20

pub type Preview = shown(Schedule) | refused(Text)

// The schedule as it would be after this delay. Nothing is saved.
export query preview(
  user: User,
  db: State,
  now: Now,
  build_id: Text,
  job_id: Text,
  setback: Setback,
) -> Preview {
  claim succeeds == (db.saved_build(build_id)?.homeowner_id == user.id)
  claim if succeeds {
    db.saved_build(build_id) is some(saved)
      and (result is :shown(_)) == can_be_delayed(saved, job_id, setback, saved.today(now))
  }

  claim if succeeds and result is :shown(tried) {
    db.saved_build(build_id) is some(saved)
      and saved.plan.job(job_id) is some(late)
      and shows(
        with_delay(saved, late, Delay { id: "", setback }, saved.today(now)),
        user.id,
        saved.today(now),
        tried,
      )
  }

  build = access.own_build(db, user, build_id)
  job = access.open_job(build, job_id) catch refusal { return :refused(refusal.message) }
  today = build.today(now)
  if problem_with(job, setback, today) is some(problem) { return :refused(problem) }
  :shown(schedule.describe(db, user, with_delay(build, job, Delay { id: "", setback }, today), now))
}

export mutation record(
  user: User,
  edit db: State,
  edit tx: Tx,
  build_id: Text,
  seen: Seen<JobDates>,
  setback: Setback,
  reason: Note,
) {
  claim if succeeds {
    (old db).saved_build(build_id) is some(was)
      and db.saved_build(build_id) is some(now)
      and now.baseline?.cause is some(:delay(delay))
      and delay.setback == setback
      and delay.reason == reason
      and was.homeowner_id == user.id
      and can_be_delayed(was, seen.value.job_id, setback, was.today(tx.now))
      and adds_delay(was, seen.value.job_id, delay, was.today(tx.now), now)
  }

  build = access.own_build(db, user, build_id)
  job = access.open_job(build, seen.value.job_id)
  seen.check_unchanged(dates_of(job))
  today = build.today(tx.now)
  if problem_with(job, setback, today) is some(problem) { fail calls.invalid(problem) }
  delayed = with_delay(build, job, Delay { id: tx.new_id(), setback, reason }, today)
  why = if reason.is_blank() { "" } else { " ({reason})" }
  changes.save(
    user,
    edit db,
    edit tx,
    delayed,
    "recorded a delay: {setback.sentence(job.title)}{why}",
  )
}

// Dates that have been accepted since stay booked, apart from an overrun's extra days.
export mutation take_back(
  user: User,
  edit db: State,
  edit tx: Tx,
  build_id: Text,
  seen: Seen<JobDates>,
  delay_id: Text,
) {
  var build = access.own_build(db, user, build_id)
  job = access.open_job(build, seen.value.job_id)
  at = job.delays.find_where(it => it.id == delay_id)
    else fail calls.not_found("That delay has already been taken back.")
  seen.check_unchanged(dates_of(job))
  spec saved = build
  var restored = copy job
  delay = restored.delays.remove(at)
  jobs.check_covers_record(restored)
  build.plan.put_job(restored)
  reserving.free_surplus_days(edit build.plan, job, build.today(tx.now))
  build.baseline = none
  prove if ids_differ(saved.plan) and ids_differ(build.plan) {
    every it in build.plan.jobs {
      if it.id == job.id {
        it.delays == restored.delays
          and it.recorded == job.recorded
          and days_to_place(it) >= 0
          and (keeps_dates(job, it) or is_released(saved, build, job, it, saved.today(tx.now)))
      } else {
        saved.plan.jobs.has(it)
      }
    }
  }

  prove if ids_differ(saved.plan) and ids_differ(build.plan) {
    has_no_new_delay(saved.plan, build.plan)
      and records_stay(saved.plan, build.plan)
      and dates_stay_reserved(saved, build, user.id, tx.now)
  }

  changes.save(
    user,
    edit db,
    edit tx,
    build,
    "took back a delay: {delay.setback.sentence(job.title)}",
  )
}

// Takes the card down. Its delay or record stays. `delay_id` is the card's `Ripple.id`, so it may
// be a record's. It keeps that name since pages send it by name.
export mutation dismiss(user: User, edit db: State, edit tx: Tx, build_id: Text, delay_id: Text) {
  var build = access.own_build(db, user, build_id)
  if build.baseline?.cause.id() != delay_id { return }
  build.baseline = none
  db.put_build(user, tx, build)
}

pub fn with_delay(build: Build, job: Job, delay: Delay, today: Day) -> Build {
  claim if build.plan.job(job.id) == job { adds_delay(build, job.id, delay, today, result) }

  var changed = copy build, late = copy job
  late.delays.push(delay)
  changed.plan.put_job(late)
  (before, after) = (forecast.forecast(build.plan, today), forecast.forecast(changed.plan, today))
  changed.baseline = Baseline(job.id, :delay(delay), before, after)
  changed
}

pub spec fn can_be_delayed(build: Build, job_id: Str, setback: Setback, today: Day) -> Bool {
  build.plan.jobs.first_where(it => it.id == job_id) is some(job)
    and not job.is_done
    and job.delays.size < 20
    and match setback {
      :late_start(earliest) => today <= earliest <= today + 365
      :lost_days(first, last) => today - 365 <= first <= last <= today + 365
      :overrun(_) => true
    }
}

// The job has one more delay. The forecast from just before is kept, with the jobs that have moved
// since, and nothing else has changed.
pub spec fn adds_delay(was: Build, job_id: Str, delay: Delay, today: Day, now: Build) -> Bool {
  now == Build { ..was, plan: now.plan, baseline: now.baseline }
    and now.baseline is some(baseline)
    and baseline.job_id == job_id
    and baseline.cause == :delay(delay)
    and baseline.visits == forecast.forecast(was.plan, today)
    and every id: Text {
      baseline.moved.has(id) == any visit in forecast.forecast(now.plan, today) {
        visit.job_id == id and has_moved(baseline, visit)
      }
    }
    and now.plan.crew == was.plan.crew
    and now.plan.jobs.size == was.plan.jobs.size
    and if ids_differ(was.plan) {
      every i, job in was.plan.jobs {
        after = now.plan.jobs[i]
        after == Job { ..job, delays: after.delays }
          and after.delays == if job.id == job_id { job.delays + [delay] } else { job.delays }
      }
    }
}

fn problem_with(job: Job, setback: Setback, today: Day) -> Text? {
  if job.delays.size >= max_delays { return "A job can have up to {max_delays} delays." }
  too_far = "Choose dates within a year."
  match setback {
    :late_start(earliest) if earliest < today => "{named(earliest)} has already passed."
    :late_start(earliest) if earliest > today + horizon => too_far
    :lost_days(first, last) if last < first => "The last day that's lost can't be before the first."
    :lost_days(first, last) if first < today - horizon or last > today + horizon => too_far
    else => none
  }
}
