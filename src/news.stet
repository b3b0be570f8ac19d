// What people should be told after a change to a plan, or a new day.
import ../share/days { Day, listed }
import ../share/favor { Favor }
import ../share/finish { finish_sentence }
import ./build { Build }
import ./favors
import ./forecast { Visit, visit_for }
import ./plan { Job, Plan }
import ./reserving
import ./ripple
import ./ripple_spec { are_visits_of }

// A build on one day, with its forecast.
pub type Outlook {
  pub readonly build: Build,
  pub readonly today: Day,
  pub readonly visits: List<Visit>,
}
  claim are_visits_of(@build.plan, @visits)

pub fn Outlook.new(build: Build, today: Day) -> Outlook {
  Outlook { build, today, visits: forecast.forecast(build.plan, today) }
}

// Where a change came from. A record is the homeowner's, of the days that this job was worked.
pub type Origin = homeowner | record(job_id: Text) | contractor | new_day

pub data Change { origin: Origin, was: Outlook, now: Outlook }

// Gives a sentence for each of the contractor's jobs that has let go of days still to come.
pub fn releases_for(id: Str, was: Plan, now: Plan, today: Day) -> List<Text> {
  was.jobs.filter(job => job.contractor_id == id).filter_map(job => {
    freed = reserving.released_days(job, now).filter(day => day >= today)
    if freed.is_empty() {
      none
    } else {
      "You're no longer needed on {listed(freed)} for “{job.title}”."
    }
  })
}

// Gives a sentence about the job that was just recorded, if it's this contractor's. There's none if
// the record only confirms days that they accepted, and so takes away none that counted as worked.
pub fn Change.record_for(self, id: Str) -> Text? {
  :record(job_id) = @origin else return none
  (before, job) = (try @was.build.plan.job(job_id), try @now.build.plan.job(job_id))
  worked = reserving.worked_days(before, try visit_for(@was.visits, job_id), @now.today)
  only_confirms =
    job.recorded.all(day => before.reserved.has(day)) and worked.all(day => job.recorded.has(day))
  if job.contractor_id != id or only_confirms { none } else { "The homeowner {record_deed(job)}." }
}

// As in "recorded “Slab” as worked on Thu, Mar 4, and finished".
pub fn record_deed(job: Job) -> Text {
  if job.recorded.is_empty() { return "recorded that “{job.title}” hasn't been worked on" }
  state = if job.is_done { "finished" } else { "not finished" }
  "recorded “{job.title}” as worked on {listed(job.recorded)}, and {state}"
}

// Gives a sentence for each job whose outlook has changed. Another contractor's every tap can nudge
// a proposal, so one that's already open isn't told of again for that.
pub fn Change.moves_for(self, id: Str) -> List<Text> {
  @now.build.plan.jobs.filter(job => job.contractor_id == id).filter_map(job => {
    before = @was.visits.first_where(it => it.job_id == job.id and it.contractor_id == id)
    visit = try visit_for(@now.visits, job.id)
    is_news =
      before?.status != visit.status or (@origin is not :contractor and before?.days != visit.days)
    if is_news { sentence_for(job, before, visit, @now.today) } else { none }
  })
}

fn sentence_for(job: Job, before: Visit?, visit: Visit, today: Day) -> Text? {
  (booking, planned) = (job.booking(), job.unrecorded(visit.days))
  match visit.status {
    :proposed if booking.is_empty() => "Can you do “{job.title}” on {listed(planned)}?"
    :proposed => "Can you move “{job.title}” from {listed(booking)} to {listed(planned)}?"
    :short_of_days => shortage_for(job, visit, today)
    :waiting if not booking.is_empty() =>
      "“{job.title}” may have to move, since a job before it has no dates."
    :booked if before?.status is some(:proposed | :short_of_days | :waiting) =>
      "“{job.title}” stays on {listed(visit.days)} after all."
    else => none
  }
}

// It names the reserved days that no longer suit the job, so that they don't come then.
fn shortage_for(job: Job, visit: Visit, today: Day) -> Text {
  due = reserving.due_days(job, visit)
  off = job.reserved.filter(day => day >= today and not due.has(day))
  if off.is_empty() { return "“{job.title}” needs more free days from you." }
  "“{job.title}” can no longer stay on {listed(off)}, and needs more free days from you."
}

// If the change has put up a card, gives the id of the contractor who makes its biggest jump, and
// the favor that they're asked.
pub fn Change.new_favor(self) -> (Text, Favor)? {
  Outlook { build, today, visits } = @now
  baseline = try build.baseline
  if baseline.cause.id() == @was.build.baseline?.cause.id() { return none }
  jump = try ripple.spread_since(baseline, build.plan, visits).biggest_jump
  asked = try build.plan.job(jump.job_id)
  (asked.contractor_id, try favors.for_contractor(build.plan, asked.id, today))
}

// What the homeowner is told when only the day has changed: the proposals that have lapsed, the
// bookings that they've unseated, and the finish.
pub fn Change.lapses(self) -> List<Text> {
  Change { was, now, .. } = self
  var sentences = List<Text>()
  for i, job in was.build.plan.jobs {
    (status, planned) = (was.visits[i].status, job.unrecorded(was.visits[i].days))
    if planned.any(day => day < now.today and not job.reserved.has(day)) {
      sentences.push("The proposal of {listed(planned)} for “{job.title}” has lapsed.")
    } else if status is :booked and now.visits[i].status is not :booked {
      sentences.push(
        if now.visits[i].status is :waiting {
          "“{job.title}” may have to move from {listed(planned)}."
        } else {
          "“{job.title}” can no longer stay on {listed(planned)}."
        }
      )
    }
  }

  sentences + [finish_sentence(forecast.finish(was.visits), forecast.finish(now.visits), :past)]
}
