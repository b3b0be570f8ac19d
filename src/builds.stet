// Starting, listing, setting up and deleting builds.
import calls { Edit, Seen }
import time
import tzdata
import server/backend { Now, Tx, User }
import ../share/days { Day, date_of }
import ./access
import ./account
import ./build { Build }
import ./changes
import ./forecast
import ./jobs { JobDates }
import ./plan { Label }
import ./sample
import ./state { State }

const max_builds = 20

pub data BuildCard {
  key id: Text,
  name: Text,
  homeowner: Text,
  is_mine: Bool,
  finish: Day?,
  job_count: Int,
  done_count: Int,
  waiting_count: Int,  // The jobs that are waiting for the user to accept dates or offer more.
}

pub data Settings { name: Label, target: time.Date?, zone: Text? }

export query list(user: User, db: State, now: Now) -> List<BuildCard> {
  access.builds_of(db, user).map(build => {
    visits = forecast.forecast(build.plan, build.today(now))
    my_jobs = access.jobs_of(user, build).map(job => job.id)
    BuildCard {
      id: build.id,
      name: build.name,
      homeowner: account.name_of(db, build.homeowner_id),
      is_mine: access.is_homeowner(user, build),
      finish: forecast.finish(visits),
      job_count: visits.size,
      done_count: visits.count(visit => visit.status is :done),
      waiting_count: visits.count(
        visit => visit.status is :proposed | :short_of_days and my_jobs.has(visit.job_id)
      ),
    }
  })
}

// Returns the new build's id.
export mutation create(user: User, edit db: State, edit tx: Tx, zone: Text, name: Label) -> Text {
  check_has_room(db, user)
  id = unused_id(db, edit tx)
  build = Build { id, homeowner_id: user.id, name, zone: known_zone(zone) }
  changes.save(user, edit db, edit tx, build, "started the build")
  id
}

export mutation create_sample(user: User, edit db: State, edit tx: Tx, zone: Text) -> Text {
  check_has_room(db, user)
  id = unused_id(db, edit tx)
  var build = Build {
    id,
    homeowner_id: user.id,
    name: "Sample cottage",
    zone: known_zone(zone),
    is_sample: true,
  }

  build.plan = sample.plan_for(user.id, build.today(tx.now))
  changes.save(user, edit db, edit tx, build, "started the sample")
  id
}

export query settings(user: User, db: State, build_id: Text) -> Settings {
  settings_of(access.own_build(db, user, build_id))
}

export query zones(_user: User) -> List<Text> {
  tzdata.names().filter(name => name == "UTC" or (name.has('/') and not name.starts_with("Etc/")))
}

export mutation update(
  user: User,
  edit db: State,
  edit tx: Tx,
  build_id: Text,
  change: Edit<Settings>,
) -> Settings {
  var build = access.own_build(db, user, build_id)
  wanted = change.over(settings_of(build))
  zone = wanted.zone else ""
  if tzdata.load(zone) is none {
    fail calls.invalid("Choose a time zone from the list.", field: "zone")
  }

  (build.name, build.target, build.zone) = (wanted.name, wanted.target?.day_number(), zone)
  changes.save(user, edit db, edit tx, build, "changed the settings")
  wanted
}

export mutation delete(
  user: User,
  edit db: State,
  edit tx: Tx,
  build_id: Text,
  seen: Seen<List<JobDates>>,
) {
  build = access.own_build(db, user, build_id)
  seen.check_unchanged(build.plan.jobs.map(jobs.dates_of))
  changes.delete(user, edit db, edit tx, build)
}

fn settings_of(build: Build) -> Settings {
  Settings { name: build.name, target: build.target.map(date_of), zone: build.zone }
}

fn check_has_room(db: State, user: User) {
  if access.builds_of(db, user).count(build => access.is_homeowner(user, build)) >= max_builds {
    fail calls.invalid("You can have up to {max_builds} builds. Delete one to start another.")
  }
}

// Saving a build replaces any other that has its id.
fn unused_id(db: State, edit tx: Tx) -> Text {
  id = tx.new_id()
  if db.builds.has(id) { panic("a new id isn't in use") }
  id
}

// A browser may name a zone that's newer than this server, which shouldn't stop anyone starting.
fn known_zone(zone: Str) -> Text {
  if tzdata.load(zone) is none { "UTC" } else { zone }
}
