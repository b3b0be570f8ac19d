// Calendar days, and the words for them that the page, the history and the mail all use.
import time

// A day is a count from 1970, so that a wait is just an addition.
pub type Day = time.DayNumber

// Some days, earliest first, with none twice.
pub type Days = List<Day> where is_ascending(it), "List each day once, earliest first."

// How many days ahead anyone can plan.
pub const horizon = 365

pub fn is_ascending(days: [Day]) -> Bool {
  claim result == every i in 0..days.size {
    every j in i + 1..days.size { days[i] < days[j] }
  }

  for i in 1..days.size {
    if days[i - 1] >= days[i] { return false }
  }

  true
}

pub fn date_of(day: Day) -> time.Date { time.Date.from_day_number(day) }

const weekday_names: [Str] = ["Mon", "Tue", "Wed", "Thu", "Fri", "Sat", "Sun"]

pub fn weekday_name(day: Day) -> Str { weekday_names[date_of(day).weekday() - 1] }
pub fn month_name(day: Day) -> Str { time.month_names[date_of(day).month - 1].first_bytes(3) }

// As in "Mar 4".
pub fn short(day: Day) -> Text { "{month_name(day)} {date_of(day).day}" }

// As in "Thu, Mar 4".
pub fn named(day: Day) -> Text { "{weekday_name(day)}, {short(day)}" }

// As in "Mar 30, 31 and Apr 2". One day by itself has its weekday too.
pub fn listed(days: [Day]) -> Text {
  if days is [only] { return named(only) }
  var text = ""
  for i, day in days {
    if i > 0 {
      text.add(if i == days.size - 1 { " and " } else { ", " })
    }

    is_same_month = i > 0 and date_of(days[i - 1]).year_month() == date_of(day).year_month()
    text.add(if is_same_month { "{date_of(day).day}" } else { short(day) })
  }

  text
}

// As in "1 day" or "3 days".
pub fn counted(count: Int) -> Text { count.with_noun("day", "days") }
