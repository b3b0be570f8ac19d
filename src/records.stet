// Recording the days that a job was really worked, and trying that out first.
import calls { Seen }
import server/backend { Now, Tx, User }
import ../share/days { Day, Days, horizon, listed, named }
import ./access
import ./bookings
import ./build { Build }
import ./changes
import ./forecast { finish, forecast }
import ./forecast_spec { days_to_work }
import ./news
import ./plan { Job, WorkDays }
import ./reserving
import ./ripple { Baseline }
import ./rules_spec { is_recorded, may_record }
import ./state { State }

// What the homeowner says happened.
pub data Record { days: Days, is_finished: Bool }

// A job whose days would change. Either list is empty if it has no dates.
pub data Move { key job_id: Text, title: Text, was: List<Day>, now: List<Day> }

// `lost` is the reserved days that the job would lose.
pub data Effect { moves: List<Move>, finish_was: Day?, finish: Day?, lost: List<Day> }

pub type Trial = shown(Effect) | refused(Text)

// What saving this record would do. Nothing is saved.
export query preview(
  user: User,
  db: State,
  now: Now,
  build_id: Text,
  job_id: Text,
  record: Record,
) -> Trial {
  build = access.own_build(db, user, build_id)
  today = build.today(now)
  job = access.open_job(build, job_id) catch refusal { return :refused(refusal.message) }
  tried = with_record(build, job, record, today) catch refusal { return :refused(refusal.message) }
  (before, after) = (forecast(build.plan, today), forecast(tried.plan, today))
  var moves = List<Move>()
  for i, it in build.plan.jobs {
    move = Move { job_id: it.id, title: it.title, was: before[i].days, now: after[i].days }
    if move.was != move.now { moves.push(move) }
  }

  lost = reserving.released_days(job, tried.plan)
  :shown(Effect { moves, finish_was: finish(before), finish: finish(after), lost })
}

// `replaced` is the job's record as she saw it, and `shown` is the days that she was told it would
// lose.
export mutation save(
  user: User,
  edit db: State,
  edit tx: Tx,
  build_id: Text,
  job_id: Text,
  replaced: Seen<List<Day>>,
  shown: Seen<List<Day>>,
  record: Record,
) {
  // It saves just what she said, over the record that she saw, and frees just the days that she
  // was shown. `may_record` says that it reserves none.
  claim if succeeds {
    (old db).saved_build(build_id)?.plan.job(job_id) is some(was)
      and db.saved_build(build_id)?.plan.job(job_id) is some(now)
      and was.recorded == replaced.value
      and now.recorded == record.days
      and now.is_done == record.is_finished
      and every day: Day {
        shown.value.has(day) == (was.reserved.has(day) and not now.reserved.has(day))
      }
  }

  claim db.builds.differs_only_at(old db.builds, build_id)

  saved = access.own_build(db, user, build_id)
  was = access.open_job(saved, job_id)
  replaced.check_unchanged(
    was.recorded,
    message: "The record has changed since you saw it. Have another look before you save.",
  )

  today = saved.today(tx.now)
  var build = with_record(saved, was, record, today)
  job = access.job(build, job_id)
  lost = reserving.released_days(was, build.plan)
  loss = if lost.is_empty() { "none of its days" } else { listed(lost) }
  shown.check_unchanged(
    lost,
    message: "The dates have changed, and “{job.title}” would now lose {loss}. Have another look before you save.",
  )

  (before, after) = (forecast(saved.plan, today), forecast(build.plan, today))
  if ripple.is_set_back(job_id, before, after) {
    build.baseline = Baseline(job_id, :record(tx.new_id()), before, after)
  }

  changes.save_record(user, edit db, edit tx, build, job_id, news.record_deed(job))
}

fn with_record(saved: Build, was: Job, record: Record, today: Day) -> Build {
  proved require saved.plan.jobs.has(was) and not was.is_done
  claim if succeeds {
    result.id == saved.id and may_record(saved, result, was.id, today)
  }

  claim if succeeds {
    result.plan.job(was.id) is some(job)
      and job.recorded == record.days
      and job.is_done == record.is_finished
  }

  check_record(saved, was, record, today)
  var build = copy saved, job = copy was
  (job.recorded, job.is_done) = (record.days, record.is_finished)
  job.reserved.retain(day => record.days.has(day) or (day >= today and not record.is_finished))
  if job.days_left() < 0 {
    job.length = WorkDays.of(job.length - job.days_left())
      else fail calls.invalid("A job can have up to 30 days of work.")
  }

  prove days_to_work(job) == max(days_to_work(was), job.recorded.size)
  prove identical(
    job.reserved,
    was.reserved.filter(day => job.recorded.has(day) or (day >= today and not job.is_done)),
  )
  build.plan.put_job(job)
  trimmed = reserving.without_surplus_days(build.plan, job, today)
  prove days_to_work(trimmed) == days_to_work(job)
  prove is_recorded(was, trimmed, today)
  build.plan.put_job(trimmed)
  build
}

fn check_record(build: Build, job: Job, record: Record, today: Day) {
  claim if succeeds {
    every day in record.days { day <= today or job.recorded.has(day) }
  }

  claim if succeeds and record.is_finished { record.days.size > 0 }

  // A day that already counts as worked can stay, however long ago it was.
  worked = reserving.worked_days(job, reserving.visit_of(build.plan, job, today), today)
  for day in record.days {
    if worked.has(day) { continue }
    if day > today { fail calls.invalid("{named(day)} hasn't come yet.") }
    if day < today - horizon { fail calls.invalid("Choose days within the past year.") }
  }

  if not record.is_finished { return }
  if record.days.is_empty() { fail calls.invalid("A finished job needs at least one day.") }
  bookings.check_can_finish(build, job)
}
