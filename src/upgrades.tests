import server/private_rows { Private }
import server/saved_state
import ../share/days { date_of, march }
import ./build { Entry }
import ./plan { address }
import ./state { Watch, state_with_anns_build }

test "letters that an earlier release left unsent go first in their line" {
  var db = state_with_anns_build()
  for name in ["ann", "fay"] { db.names.put(name, name) }
  var tx = saved_state.fake_tx("", Clock.now())
  letter = Letter { to: address("eli@example.com"), subject: "Cottage", text: "1", build_id: "b" }
  Letters {}.add(edit tx, "ann", letter)
  Letters {}.add(edit tx, "fay", Letter { ..letter, text: "2", build_id: none })
  line_up_older_letters(edit db, edit tx)
  outbox.add(edit db, edit tx, "b", Letter { ..letter, text: "3" })
  name = "b eli@example.com"
  expect Letters {}.first_for(tx, name)?.value.text == "1"
  expect ["ann", "fay", name].map(owner => Letters {}.count_for(tx, owner)) == [0, 0, 1]
  expect db.lines.get(name)?.waiting.map(it => it.text) == some(["2", "3"])
}

test "a build that an earlier release saved is watched from its last change" {
  var saved = state_with_anns_build()
  [first, second, third, ninth] =
    [1, 2, 3, 9].map(day => date_of(march(day)).start_of_day()) else never
  for (id, at) in [("a", first), ("b", second + 5h)] {
    saved.history.put(("1", id), Private("1", Entry {
      at,
      text: "",
      finish_was: none,
      finish: none,
    }))
  }

  watch_older_builds(edit saved, ninth)
  expect saved.watches.get("1") == Watch { told_at: second + 5h, due: third }
}
