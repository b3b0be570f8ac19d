// A build's jobs and its crew. Only what people have said is saved: the jobs, the delays, and the
// days offered, accepted and worked. forecast.stet works out the proposals from that.
import email { Email }
import ../share/days { Day, Days }
import ../share/setback { Setback }
import ./forecast_spec { has_no_clash }
import ./rules_spec { can_be_done }

pub type Label = Text
  where not it.is_blank() and it.char_count() <= 60, "Enter up to 60 characters."

pub type Note = Text where it.char_count() <= 500, "Keep this to 500 characters."
pub type Phone = Text where it.char_count() <= 30, "Enter a phone number of up to 30 characters."
pub type WorkDays = Int where 1 <= it <= 30, "Enter from 1 to 30 days."
pub type WaitDays = Int where 0 <= it <= 120, "Enter from 0 to 120 days."

pub type Standing = invited | declined | joined(user_id: Text) | removed

pub data Contractor {
  id: Text,
  name: Label,
  trade: Label,
  email: Email,
  phone: Phone = "",
  standing: Standing = :invited,
  offered: Days = [],  // This includes the days that are reserved.
}

// A job that has to end first, and the whole days to leave after it, as for concrete to harden.
pub data Link { key job_id: Text, wait: WaitDays = 0 }

pub data Delay { id: Text, setback: Setback, reason: Note = "" }

pub data Job {
  id: Text,
  title: Label,
  contractor_id: Text,
  length: WorkDays = 1,
  links: List<Link> = [],
  not_before: Day? = none,
  note: Note = "",
  delays: List<Delay> = [],
  reserved: Days = [],  // The days that its contractor last accepted, even if they no longer fit.
  recorded: Days = [],  // The days that the homeowner says were worked, reserved or not.
  is_done: Bool = false,
}

// Each job comes after all those that it's linked to.
pub data Plan { jobs: List<Job> = [], crew: List<Contractor> = [] }

pub fn Plan.job(self, id: Str) -> read Job? { @jobs.first_where(job => job.id == id) }

pub fn Plan.contractor(self, id: Str) -> read Contractor? {
  @crew.first_where(contractor => contractor.id == id)
}

// The job that has this day of the contractor's reserved.
pub fn Plan.job_on(self, contractor_id: Str, day: Day) -> read Job? {
  @jobs.first_where(job => job.contractor_id == contractor_id and job.reserved.has(day))
}

// Whether the contractor is recorded as having worked that day, on any of these jobs.
pub fn Plan.has_record_of(self, contractor_id: Str, day: Day) -> Bool {
  @jobs.any(job => job.recorded.has(day) and job.contractor_id == contractor_id)
}

pub fn Plan.put_job(edit self, job: Job) {
  claim identical(@crew, old @crew) and @jobs.size == (old @jobs).size
  claim every i, was in old @jobs {
    identical(@jobs[i], if was.id == job.id { job } else { was })
  }

  claim if can_be_done(old self) and every was in old @jobs {
    if was.id == job.id {
      was.links == job.links and was.contractor_id == job.contractor_id
    }
  } {
    can_be_done(self)
  }

  claim if has_no_clash(old self) and every other in old @jobs {
    if other.id != job.id and other.contractor_id == job.contractor_id {
      every day in job.reserved { not other.reserved.has(day) }
    }
  } {
    has_no_clash(self)
  }

  for edit saved in @jobs {
    if saved.id == job.id { saved = job }
  }
}

pub fn Plan.put_contractor(edit self, contractor: Contractor) {
  claim identical(@jobs, old @jobs) and @crew.size == (old @crew).size
  claim every i, was in old @crew {
    identical(@crew[i], if was.id == contractor.id { contractor } else { was })
  }

  for edit saved in @crew {
    if saved.id == contractor.id { saved = contractor }
  }
}

pub fn Contractor.is_user(self, user_id: Str) -> Bool { @standing is :joined(id) and id == user_id }

pub fn Plan.offered_by(self, contractor_id: Str) -> Days {
  @contractor(contractor_id)?.offered else []
}

pub fn Job.days_needed(self) -> Int {
  claim result >= @length

  @length + @delays.sum(delay => if delay.setback is :overrun(extra) { extra } else { 0 })
}

// The days that it needs on top of its record.
pub fn Job.days_left(self) -> Int { @days_needed() - @recorded.size }

pub fn Job.unrecorded(self, days: Days) -> Days { days.filter(day => not @recorded.has(day)) }

// The reserved days that aren't in its record. Only these have to fit, and only these can move.
pub fn Job.booking(self) -> Days { @unrecorded(@reserved) }

// These days, along with those that are recorded.
pub fn Job.with_record(self, days: Days) -> Days {
  proved require every day in days { not @recorded.has(day) }
  claim never panics
  claim result.size == @recorded.size + days.size
  claim every day: Day { result.has(day) == (@recorded.has(day) or days.has(day)) }

  proof are_few(@recorded, @recorded.size)
  proof are_few(days, days.size)
  (@recorded + days).sorted()
}

// There are only so many dates, so two lists of them always fit in one.
proof fn are_few(days: Days, count: Int) {
  require 0 <= count <= days.size
  claim count == 0 or days[count - 1] >= days[0] + count - 1

  if count > 1 { are_few(days, count - 1) }
}
