// Starting a build, and listing someone's builds.
import calls
import tzdata
import server/backend { Tx, User }
import ./access
import ./account
import ./build { Build }
import ./changes
import ./plan { Label }
import ./sample
import ./state { State }

const max_builds = 20

pub data BuildCard { key id: Text, name: Text, homeowner: Text, is_mine: Bool }

export query list(user: User, db: State) -> List<BuildCard> {
  access.builds_of(db, user).map(build => BuildCard {
    id: build.id,
    name: build.name,
    homeowner: account.name_of(db, build.homeowner_id),
    is_mine: access.is_homeowner(user, build),
  })
}

// Returns the new build's id.
export mutation create(user: User, edit db: State, edit tx: Tx, zone: Text, name: Label) -> Text {
  check_has_room(db, user)
  id = tx.new_id()
  build = Build { id, homeowner_id: user.id, name, zone: known_zone(zone) }
  changes.save(user, edit db, edit tx, build, "started the build")
  id
}

export mutation create_sample(user: User, edit db: State, edit tx: Tx, zone: Text) -> Text {
  check_has_room(db, user)
  id = tx.new_id()
  var build = Build {
    id,
    homeowner_id: user.id,
    name: "Sample cottage",
    zone: known_zone(zone),
    is_sample: true,
  }

  build.plan = sample.plan_for(user.id, build.today(tx.now))
  changes.save(user, edit db, edit tx, build, "started the sample")
  id
}

fn check_has_room(db: State, user: User) {
  if access.builds_of(db, user).count(build => access.is_homeowner(user, build)) >= max_builds {
    fail calls.invalid("You can have up to {max_builds} builds. Delete one to start another.")
  }
}

// A browser may name a zone that's newer than this server, which shouldn't stop anyone starting.
fn known_zone(zone: Str) -> Text {
  if tzdata.load(zone) is none { "UTC" } else { zone }
}
