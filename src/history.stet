// Who did what to a build, and what it did to the finish.
import server/backend { User }
import ../share/days { Day }
import ./access
import ./state { State }

pub data Event { key id: Text, at: Moment, text: Text, finish_was: Day?, finish: Day? }

// Gives the newest first.
export query list(user: User, db: State, build_id: Text) -> List<Event> {
  access.history(db, user, build_id).map(((id, entry)) => Event {
    id,
    at: entry.at,
    text: entry.text,
    finish_was: entry.finish_was,
    finish: entry.finish,
  })
}
