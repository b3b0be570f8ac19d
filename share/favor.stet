// The days that would help after a delay, and the words in which a contractor is asked for them.
import ./days { Day, listed, named }

// Some days to ask a contractor for, and the finish if they agreed.
pub data Favor { days: List<Day>, finish: Day }

pub fn Favor.sentence(self) -> Text {
  "If you could come on {listed(@days)}, the build would finish on {named(@finish)}."
}
