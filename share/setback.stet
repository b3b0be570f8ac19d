// The ways in which a job can be delayed, and the words for each.
import ./days { Day, named, short }

pub type ExtraDays = Int where 1 <= it <= 30, "Enter from 1 to 30 days."

pub type Setback =
  | late_start(earliest: Day)
  | lost_days(first: Day, last: Day)
  | overrun(extra: ExtraDays)

pub fn Setback.rules_out(self, day: Day) -> Bool {
  match self {
    :late_start(earliest) => day < earliest
    :lost_days(first, last) => first <= day <= last
    :overrun(_) => false
  }
}

// As in "Framing can't start until Wed, Mar 10".
pub fn Setback.sentence(self, job_title: Str) -> Text {
  match self {
    :late_start(earliest) => "{job_title} can't start until {named(earliest)}"
    :lost_days(first, last) if first == last => "{job_title} loses {named(first)}"
    :lost_days(first, last) => "{job_title} loses {short(first)} to {short(last)}"
    :overrun(extra) => "{job_title} needs {extra.with_noun("more day", "more days")}"
  }
}
