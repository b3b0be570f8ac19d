// What one change may do to a build. `State.rules` asks these after every change, whichever
// mutation made it, so they don't rely on the mutations' own checks.
import ./build { Build }
import ./forecast_spec
import ./ordering
import ./plan { Contractor, Job, Plan }
import ./rules_spec

// All that others can change is what contractors answer for.
pub fn only_homeowner_plans(was: Build, now: Build, user_id: Str) -> Bool {
  (now.homeowner_id, now.is_sample) == (was.homeowner_id, was.is_sample)
    and (user_id == was.homeowner_id or homeowners_part(now) == homeowners_part(was))
}

fn homeowners_part(build: Build) -> Build {
  var part = copy build
  for edit job in part.plan.jobs { job.reserved = [] }
  for edit contractor in part.plan.crew {
    (contractor.standing, contractor.offered) = (:invited, [])
  }

  part
}

// People join for themselves, if they're invited, and may leave. The homeowner invites and removes.
pub fn people_join_for_themselves(was: Build, now: Build, user_id: Str) -> Bool {
  is_homeowner = user_id == was.homeowner_id
  now.plan.crew.all(contractor => {
    standing = was.plan.contractor(contractor.id)?.standing
    standing == contractor.standing or match contractor.standing {
      :invited => is_homeowner and not has_joined(was, contractor)
      :removed => is_homeowner or standing == some(:joined(user_id))
      :declined => standing == some(:invited)
      :joined(id) => id == user_id
        and (standing == some(:invited) or is_homeowner and not has_joined(was, contractor))
    }
  })
}

fn has_joined(build: Build, contractor: Contractor) -> Bool {
  build.plan.contractor(contractor.id)?.standing is some(:joined(_))
}

pub fn has_unique_ids(plan: Plan) -> Bool {
  claim result == rules_spec.ids_differ(plan)

  for i, job in plan.jobs {
    if plan.jobs[..i].any(other => other.id == job.id) { return false }
  }

  for i, contractor in plan.crew {
    if plan.crew[..i].any(other => other.id == contractor.id) { return false }
  }

  true
}

pub fn jobs_can_be_done(plan: Plan) -> Bool {
  ordering.is_ordered(plan.jobs)
    and plan.jobs.all(job => plan.contractor(job.contractor_id) is not none)
}

pub fn contractors_set_own_days(was: Build, now: Build, user_id: Str) -> Bool {
  now.plan.crew.all(contractor => {
    contractor.is_user(user_id) or contractor.offered == was.plan.offered_by(contractor.id)
  })
}

pub fn bookings_are_sound(plan: Plan) -> Bool {
  // So the forecast of a saved plan never has anyone at two jobs on one day.
  claim if result { forecast_spec.has_no_clash(plan) }
  claim if result { forecast_spec.reserves_only_offers(plan) }

  for i, job in plan.jobs {
    offered = plan.offered_by(job.contractor_id)
    if not job.reserved.all(day => offered.has(day)) { return false }
    if plan.jobs[..i].any(other => clash(job, other)) { return false }
  }

  true
}

fn clash(a: Job, b: Job) -> Bool {
  a.id == b.id
    or (a.contractor_id == b.contractor_id and a.reserved.any(day => b.reserved.has(day)))
}

pub fn sample_has_nobody_else(build: Build) -> Bool {
  not build.is_sample
    or build.plan.crew.all(it => it.is_user(build.homeowner_id) or it.standing is :removed)
}
