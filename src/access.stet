// Who may see and do what. Queries and mutations get their builds from these functions, and don't
// test the user themselves.
import server/backend { User }
import server/private_rows
import ./build { Build }
import ./state { State }

// Returns none if there's no such build, or if the user has no part in it.
pub fn visible_build(db: State, user: User, id: Str) -> Build? {
  claim if result is some(build) { build.has_member(user.id) }

  stored = try db.builds.get(id)
  build = try stored.read(private_rows.read_as(id))
  if build.has_member(user.id) { build } else { none }
}

// The builds that the user has a part in, oldest first.
pub fn builds_of(db: State, user: User) -> List<Build> {
  ids = db.builds.all_with_key(it => it.member, user.id).keys()
  ids.filter_map(id => visible_build(db, user, id))
}

pub fn is_homeowner(user: User, build: Build) -> Bool { build.homeowner_id == user.id }
