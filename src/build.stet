// A building project, as it's saved.
import email { Email }
import time
import tzdata
import server/store
import ../share/days { Day, date_of }
import ./plan { Contractor, Label, Plan }
import ./ripple { Baseline }

pub data Build {
  id: Text,
  homeowner_id: Text,
  name: Label,
  zone: Text,           // The site's time zone, which decides what day it is.
  target: Day? = none,  // When the homeowner hopes to finish.
  // The homeowner plays all of its contractors, and its dates aren't real.
  is_sample: Bool = false,
  plan: Plan = Plan {},

  // What the card compares with: the latest delay, or record that set its job back, and the dates
  // from before it. It's kept until it's dismissed, or the jobs change so that it no longer
  // compares.
  baseline: Baseline? = none,
}

// The saved name is from before a record could have a card.
pub Build is store.Row { baseline as "last_delay" }

// An entry in a build's history, with the finish before and after what it tells of.
pub data Entry { at: Moment, text: Text, finish_was: Day?, finish: Day? }

pub fn Build.has_member(self, user_id: Str) -> Bool {
  @homeowner_id == user_id or @plan.crew.any(contractor => contractor.is_user(user_id))
}

pub fn Build.today(self, now: Moment) -> Day {
  local = tzdata.load(@zone)?.to_local(now).date else time.date(now)
  local.day_number()
}

// When the next day begins on site.
pub fn Build.end_of_day(self, now: Moment) -> Moment {
  tomorrow = date_of(@today(now) + 1)
  tzdata.load(@zone)?.start_of_day(tomorrow) else tomorrow.start_of_day()
}

// The place in the crew that's waiting for whoever has this address.
pub fn Build.invitation_for(self, address: Email) -> read Contractor? {
  @plan.crew.first_where(
    contractor => contractor.standing is :invited and contractor.email == address
  )
}
