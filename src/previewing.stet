// Proves that a preview shows what recording the delay would. Nothing calls this code.
import calls { Seen }
import server/backend { Tx, User }
import ../share/days { Day }
import ../share/setback { Setback }
import ./access
import ./build { Build }
import ./delays { adds_delay }
import ./forecast { labels_are_ignored }
import ./forecast_spec { differ_only_in_labels }
import ./jobs { JobDates }
import ./plan { Delay, Note }
import ./rules
import ./rules_spec { ids_differ }
import ./schedule { Schedule }
import ./schedule_spec { shows_dates }
import ./state { State }

// If a delay can be recorded, its preview at that moment wasn't refused, and had the same dates
// and the same finish as the schedule has afterwards.
pub fn preview_is_what_recording_does(
  user: User,
  edit db: State,
  edit tx: Tx,
  build_id: Text,
  seen: Seen<JobDates>,
  setback: Setback,
  reason: Note,
) -> ProofOnly<Bool> {
  claim if succeeds { result }

  before = access.own_build(db, user, build_id)
  if not rules.has_unique_ids(before.plan) { return proof_only(true) }  // That's never saved.
  (now, job_id) = (tx.now, seen.value.job_id)
  today = before.today(now)

  preview = delays.preview(user, db, now, build_id, job_id, setback) catch _ { :refused("") }
  delays.record(user, edit db, edit tx, build_id, seen, setback, reason)
  recorded = schedule.get(user, db, now, build_id)
  prove tx.now == now
  :shown(tried) = preview else return proof_only(false)

  // The rest only names the two plans, which differ in nothing but the delay's id and reason.
  after = access.visible_build(db, user, build_id) else return proof_only(false)
  job = before.plan.job(job_id) else return proof_only(false)
  some(:delay(delay)) = after.baseline?.cause else return proof_only(false)
  prove delay.setback == setback and adds_delay(before, job_id, delay, today, after)
  prove identical(after.zone, before.zone)
  if after.today(now) != today { return proof_only(false) }
  unlabeled = Delay { id: "", setback }
  trial = delays.with_delay(before, job, unlabeled, today)
  prove adds_delay(before, job_id, unlabeled, today, trial)
  prove shows_dates(trial, today, tried) and shows_dates(after, today, recorded)
  proof same_setback(before, job_id, unlabeled, delay, today, trial, after)
  proof same_dates(trial, after, today, tried, recorded)
  proof_only(have_same_dates(tried, recorded))
}

proof fn same_setback(
  was: Build,
  job_id: Str,
  one: Delay,
  other: Delay,
  today: Day,
  a: Build,
  b: Build,
) {
  require ids_differ(was.plan) and one.setback == other.setback
  require adds_delay(was, job_id, one, today, a) and adds_delay(was, job_id, other, today, b)
  claim differ_only_in_labels(a.plan, b.plan)
}

proof fn same_dates(a: Build, b: Build, today: Day, one: Schedule, other: Schedule) {
  require differ_only_in_labels(a.plan, b.plan)
  require shows_dates(a, today, one) and shows_dates(b, today, other)
  claim have_same_dates(one, other)

  labels_are_ignored(a.plan, b.plan, today)
}

spec fn have_same_dates(a: Schedule, b: Schedule) -> Bool {
  a.finish == b.finish and a.jobs.size == b.jobs.size and every i, row in a.jobs {
    other = b.jobs[i]
    row.id == other.id
      and row.status == other.status
      and row.days == other.days
      and row.dates.reserved == other.dates.reserved
  }
}
