// The contractors whose news was held back by the limit on mail, for the homeowner to phone.
import calls { Seen }
import server/backend { User }
import ./access
import ./build { Build }
import ./state { State }

pub data Contact { key id: Text, name: Text, trade: Text, phone: Text }

export query list(user: User, db: State, build_id: Text) -> List<Contact> {
  contacts(db, access.own_build(db, user, build_id))
}

export mutation dismiss(user: User, edit db: State, build_id: Text, seen: Seen<List<Contact>>) {
  seen.check_unchanged(contacts(db, access.own_build(db, user, build_id)))
  db.unmailed.remove(build_id)
}

pub fn add(edit db: State, build: Build, contractor_id: Str) {
  var ids = contacts(db, build).map(contact => contact.id)
  if ids.has(contractor_id) { return }
  ids.push(contractor_id)
  db.unmailed.put(build.id, ids)
}

fn contacts(db: State, build: Build) -> List<Contact> {
  ids = db.unmailed.get(build.id) else return []
  build.plan.crew
    .filter(it => ids.has(it.id) and it.standing is :joined(_))
    .map(it => Contact { id: it.id, name: it.name, trade: it.trade, phone: it.phone })
}
