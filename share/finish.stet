// The words for what a change does to the finish, in a letter about it or in its preview.
import ./days { Day, named }

pub type Tense = past | to_come

pub fn finish_sentence(was: Day?, now: Day?, tense: Tense) -> Text {
  (before, after) = (was.map(named) else "unknown", now.map(named) else "unknown")
  match tense {
    :past if was == now => "The finish is still {after}."
    :past => "The finish was {before}, and is now {after}."
    :to_come if was == now => "The finish stays {after}."
    :to_come => "The finish is {before}, and becomes {after}."
  }
}
