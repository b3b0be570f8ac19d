// A build as one person may see it. Each of a build's screens draws from this.
import server/backend { Now, User }
import ../share/days { Day }
import ../share/favor { Favor }
import ./access
import ./account
import ./build { Build }
import ./crew { ContractorDetails }
import ./favors
import ./forecast { Status, Visit }
import ./jobs { JobDates, JobDetails }
import ./plan { Contractor, Delay, Job }
import ./reserving
import ./ripple { Baseline, Cause, Shift, Spread }
import ./ripple_spec { are_visits_of }
import ./rules_spec { ids_differ }
import ./schedule_spec { hides_details, shows, shows_job, shows_ripple }
import ./state { State }

pub type Presence = invited | declined | joined | removed

pub data CrewMember {
  key id: Text,
  name: Text,
  trade: Text,
  color: Int,
  presence: Presence,
  is_me: Bool,

  // Only they and the homeowner get these.
  details: ContractorDetails?,
  offered: List<Day>,
  spare: List<Day>,  // The offered days still to come that no job has or wants.
}

pub data Worker { id: Text, name: Text, trade: Text, color: Int, is_me: Bool }

pub data JobRow {
  key id: Text,
  details: JobDetails,
  dates: JobDates,
  contractor: Worker,
  status: Status,
  ready: Day?,  // The first day that the jobs before it allow, if they set one.
  days: List<Day>,
  planned: List<Day>,  // Those of its days that aren't recorded.
  booking: List<Day>,  // Those of its reserved days that aren't recorded.
  worked: List<Day>,
  due: List<Day>,  // The days that its contractor is expected on site.
  days_needed: Int,
  days_to_come: Int,  // Those that it needs, less those that have been worked.
  releasable: List<Day>,
  delays: List<Delay>,
}

// What the card shows: the spread of the latest delay, or of a record that set its job back.
pub data Ripple {
  id: Text,  // Its cause's.
  job_id: Text,
  cause: Cause,
  finish_was: Day?,
  finish: Day?,  // As the delay alone leaves it. Other changes can make the build's own differ.
  shifts: List<Shift>,
  biggest_jump: Shift?,
  favor: Favor?,  // What to ask of whoever makes that jump. Only they and the homeowner get one.
  // The homeowner has to ask for those days, since the contractor isn't shown them.
  must_ask: Bool,
}

pub data Schedule {
  id: Text,
  name: Text,
  homeowner: Text,
  is_mine: Bool,
  is_sample: Bool,
  today: Day,
  finish: Day?,
  target: Day?,
  crew: List<CrewMember>,
  jobs: List<JobRow>,
  ripple: Ripple?,
}

const color_count = 8

export query get(user: User, db: State, now: Now, build_id: Text) -> Schedule {
  claim succeeds
    == (db.saved_build(build_id) is some(build)
      and (build.homeowner_id == user.id
        or any it in build.plan.crew { it.standing == :joined(user.id) }))
  claim if succeeds {
    db.saved_build(build_id) is some(build)
      and shows(build, user.id, build.today(now), result)
      and hides_details(build, user.id, result)
  }

  describe(db, user, access.joined_build(db, user, build_id), now)
}

pub fn describe(db: State, user: User, build: Build, now: Moment) -> Schedule {
  claim shows(build, user.id, build.today(now), result)
  claim hides_details(build, user.id, result)

  today = build.today(now)
  visits = forecast.forecast(build.plan, today)
  members = build.plan.crew.map(contractor => crew_member(user, build, contractor, visits, today))
  Schedule {
    id: build.id,
    name: build.name,
    homeowner: account.name_of(db, build.homeowner_id),
    is_mine: access.is_homeowner(user, build),
    is_sample: build.is_sample,
    today,
    finish: forecast.finish(visits),
    target: build.target,
    crew: members,
    jobs: List.filled_by(visits.size, i => job_row(build.plan.jobs[i], visits[i], members, today)),
    ripple: build.baseline.map(baseline => ripple_since(baseline, user, build, visits, today)),
  }
}

fn ripple_since(
  baseline: Baseline,
  user: User,
  build: Build,
  visits: [Visit],
  today: Day,
) -> Ripple {
  proved require identical(visits, forecast.forecast(build.plan, today))
  claim shows_ripple(build, user.id, today, baseline, result)

  // A delay that moved nothing is never shown as costing anything.
  claim if baseline.moved.is_empty() { result.shifts.is_empty() and result.biggest_jump is none }
  claim if baseline.moved.is_empty()
      and are_visits_of(build.plan, baseline.visits)
      and ids_differ(build.plan) {
    result.finish == result.finish_was
  }

  Spread { finish, shifts, biggest_jump } = ripple.spread_since(baseline, build.plan, visits)
  favor = match biggest_jump?.job_id {
    some(id) if access.is_homeowner(user, build) => favors.for_homeowner(build.plan, id, today)
    some(id) if access.is_own_job(user, build, id) => favors.for_contractor(build.plan, id, today)
    else => none
  }

  must_ask = favor is some(hers)
    and biggest_jump is some(shift)
    and not access.is_own_job(user, build, shift.job_id)
    and favors.for_contractor(build.plan, shift.job_id, today)?.days != hers.days
  Ripple {
    id: baseline.cause.id(),
    job_id: baseline.job_id,
    cause: baseline.cause,
    finish_was: forecast.finish(baseline.visits),
    finish,
    shifts,
    biggest_jump,
    favor,
    must_ask,
  }
}

fn job_row(job: Job, visit: Visit, members: [CrewMember], today: Day) -> JobRow {
  claim shows_job(job, visit, today, result)

  CrewMember { id, name, trade, color, is_me, .. } = members.first_where(
    member => member.id == job.contractor_id
  ) else panic("a job's contractor stays in the crew")

  worked = reserving.worked_days(job, visit, today)
  JobRow {
    id: job.id,
    details: jobs.details_of(job),
    dates: jobs.dates_of(job),
    contractor: Worker { id, name, trade, color, is_me },
    status: visit.status,
    ready: if visit.ready is some(day) and day != forecast.always { Day.of(day) } else { none },
    days: visit.days,
    planned: job.unrecorded(visit.days),
    booking: job.booking(),
    worked,
    due: reserving.due_days(job, visit),
    days_needed: job.days_needed(),
    days_to_come: job.days_needed() - worked.size,
    releasable: reserving.releasable_days(job, visit, today),
    delays: job.delays,
  }
}

fn crew_member(
  user: User,
  build: Build,
  contractor: Contractor,
  visits: [Visit],
  today: Day,
) -> CrewMember {
  claim if user.id != build.homeowner_id and contractor.standing != :joined(user.id) {
    result.details is none and result.offered.is_empty() and result.spare.is_empty()
  }

  is_open = access.may_see_details(user, build, contractor)
  position = build.plan.crew.find_where(other => other.id == contractor.id) else 0
  CrewMember {
    id: contractor.id,
    name: contractor.name,
    trade: contractor.trade,
    color: position % color_count,
    presence: match contractor.standing {
      :invited => :invited
      :declined => :declined
      :joined(_) => :joined
      :removed => :removed
    },
    is_me: access.is_contractor(user, contractor),
    details: if is_open { crew.details_of(contractor) } else { none },
    offered: if is_open { contractor.offered } else { [] },
    spare: if is_open { spare_days(build, contractor, visits, today) } else { [] },
  }
}

fn spare_days(build: Build, contractor: Contractor, visits: [Visit], today: Day) -> List<Day> {
  planned =
    visits.filter(visit => visit.contractor_id == contractor.id).flat_map(visit => visit.days)
  contractor.offered.filter(day => {
    day >= today
      and not planned.has(day)
      and build.plan.job_on(contractor.id, day) is none
      and not build.plan.has_record_of(contractor.id, day)
  })
}
