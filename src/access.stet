// Who may see and do what. Queries and mutations get their builds from these functions, and don't
// test the user themselves.
import calls
import email { Email }
import server/backend { User }
import server/private_rows
import ../share/refusals { job_is_deleted, job_is_done }
import ./build { Build, Entry }
import ./plan { Contractor, Job }
import ./state { State }

// Returns none if there's no such build, or if the user has no part in it.
pub fn visible_build(db: State, user: User, id: Str) -> Build? {
  claim if result is some(build) {
    build.homeowner_id == user.id or any it in build.plan.crew { it.standing == :joined(user.id) }
  }

  claim if result is some(build) { build.id == id and identical(db.saved_build(id), result) }

  stored = try db.builds.get(id)
  build = try stored.read(private_rows.read_as(id))
  if build.id != id { panic("a build is saved under its own id") }
  if build.has_member(user.id) { build } else { none }
}

// The builds that the user has a part in, oldest first.
pub fn builds_of(db: State, user: User) -> List<Build> {
  claim every build in result { identical(db.saved_build(build.id), some(build)) }
  claim every i, a in result {
    every b in result[..i] { a.id != b.id }
  }

  ids = db.builds.all_with_key(it => it.member, user.id).keys()
  prove every i, a in ids {
    every b in ids[..i] { a != b }
  }

  ids.filter_map(id => visible_build(db, user, id))
}

// The user's other builds, which compete with this one for their days. A sample competes with none.
pub fn rivals_of(db: State, user: User, build: Build) -> List<Build> {
  claim every other in result { identical(db.saved_build(other.id), some(other)) }
  claim every i, a in result {
    every b in result[..i] { a.id != b.id }
  }

  builds_of(db, user)
    .filter(other => other.id != build.id and not other.is_sample and not build.is_sample)
}

pub fn is_homeowner(user: User, build: Build) -> Bool { build.homeowner_id == user.id }

pub fn is_contractor(user: User, contractor: Contractor) -> Bool { contractor.is_user(user.id) }

// The jobs that the user is to do.
pub fn jobs_of(user: User, build: Build) -> List<Job> {
  build.plan.jobs.filter(job => build.plan.contractor(job.contractor_id)?.is_user(user.id) == true)
}

pub fn is_own_job(user: User, build: Build, job_id: Str) -> Bool {
  build.plan.job(job_id) is some(found)
    and build.plan.contractor(found.contractor_id)?.is_user(user.id) == true
}

// Whether the user may see how to reach this contractor, and when they're free.
pub fn may_see_details(user: User, build: Build, contractor: Contractor) -> Bool {
  is_homeowner(user, build) or is_contractor(user, contractor)
}

// A stranger gets the same answer as for a build that doesn't exist.
pub fn joined_build(db: State, user: User, id: Str) -> Build {
  visible_build(db, user, id) else fail calls.not_found("That build isn't one of yours.")
}

// For the changes that only a homeowner may make.
pub fn own_build(db: State, user: User, id: Str) -> Build {
  claim if succeeds { result.homeowner_id == user.id }

  build = joined_build(db, user, id)
  if not is_homeowner(user, build) { fail calls.forbidden("Only the homeowner can do that.") }
  build
}

pub fn contractor(build: Build, id: Str) -> Contractor {
  if build.plan.contractor(id) is some(found) and found.standing is not :removed { return found }
  fail calls.not_found("That contractor is no longer in the crew.")
}

// For what only a contractor may do for themselves.
pub fn own_place(user: User, build: Build, contractor_id: Str) -> Contractor {
  claim if succeeds {
    result.id == contractor_id and result.standing == :joined(user.id)
  }

  found = contractor(build, contractor_id)
  if not is_contractor(user, found) { fail calls.forbidden("Only {found.name} can do that.") }
  found
}

pub fn job(build: Build, id: Str) -> Job {
  build.plan.job(id) else fail calls.not_found(job_is_deleted)
}

pub fn open_job(build: Build, id: Str) -> Job {
  found = job(build, id)
  if found.is_done { fail calls.invalid(job_is_done(found.title)) }

  found
}

// `address` has to be the caller's own. Returns none unless it has an open invitation.
pub fn invitation(db: State, address: Email, build_id: Str) -> (Build, Contractor)? {
  claim if result is some((_, invited)) {
    invited.standing is :invited and invited.email == address
  }

  stored = try db.builds.get(build_id)
  build = try stored.read(private_rows.read_as(build_id))
  if build.id != build_id { panic("a build is saved under its own id") }
  (build, try build.invitation_for(address))
}

pub fn invitations_to(db: State, address: Email) -> List<(Build, Contractor)> {
  ids = db.builds.all_with_key(it => it.invited, "{address}").keys()
  ids.filter_map(id => invitation(db, address, id))
}

// Gives each entry with its id, newest first.
pub fn history(db: State, user: User, build_id: Str) -> List<(Text, Entry)> {
  claim if succeeds { visible_build(db, user, build_id)?.homeowner_id == user.id }

  _ = own_build(db, user, build_id)
  reader = private_rows.read_as(build_id)
  rows = db.history.all().under(build_id).reversed().to_list()
  rows.filter_map((((_, id), stored)) => (id, try stored.read(reader)))
}

// For the mail that goes overnight, which no user has asked for. main.stet says who may call it.
pub fn watched_build(db: State, id: Str) -> Build {
  stored = db.builds.get(id) else panic("a watch is removed with its build")
  stored.read(private_rows.read_as(id)) else panic("a build is saved under its own id")
}

// The time of the latest entry in a build's history. This is only for that mail too.
pub fn last_changed(db: State, build_id: Str) -> Moment? {
  latest = db.history.all().under(build_id).reversed().limit(1).values()
  latest.first()?.read(private_rows.read_as(build_id))?.at
}
