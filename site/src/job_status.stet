// How a job's state is put into words, the same on every screen.
import ../../share/days { Day, counted, listed }
import ../../src/schedule { JobRow, Schedule }

pub table Stage | label: Str        | tone: Literal {
  done          | "Done"            | ""
  booked        | "Booked"          | "success"
  under_way     | "Under way"       | "success"
  to_check      | "Finished?"       | "warning"
  proposed      | "Proposed"        | "warning"
  moving        | "Move proposed"   | "warning"
  short_of_days | "Needs free days" | "danger"
  waiting       | "Waiting"         | ""
}

pub fn stage_of(job: JobRow, today: Day) -> Stage {
  match job.status {
    :done => :done
    :booked if job.days.all(day => day < today) => :to_check
    :booked if job.days.any(day => day <= today) => :under_way
    :booked => :booked
    :proposed => if job.booking.is_empty() { :proposed } else { :moving }
    :short_of_days => :short_of_days
    :waiting => :waiting
  }
}

pub view StageBadge(job: JobRow, today: Day) {
  live stage = stage_of(job, today)

  <span class="badge {@stage.tone}">{@stage.label}</span>
}

pub fn dates_text(job: JobRow) -> Text {
  if job.days.is_empty() { "No dates yet" } else { listed(job.days) }
}

// For a step that takes the job's record with it.
pub fn record_warning(job: JobRow) -> Text {
  "The record of work on {listed(job.dates.recorded)} will be dropped."
}

// As in "+3 days".
pub fn signed(count: Int) -> Text { "{if count < 0 { "−" } else { "+" }}{counted(count.abs())}" }

// The first day, from this one on, that the jobs before it and its own delays allow.
pub fn first_open_day(job: JobRow, from: Day) -> Day {
  var day = max(from, job.ready else from)
  while job.delays.any(delay => delay.setback.rules_out(day)) { day += 1 }

  day
}

// It's none if the job has been deleted.
pub fn find_job(build: Schedule, id: Str) -> read JobRow? {
  from build

  build.jobs.first_where(job => job.id == id)
}

pub fn title_of(build: Schedule, job_id: Str) -> Text {
  find_job(build, job_id)?.details.title else "A deleted job"
}

// As in "Pour the slab + 7 days, Permit".
pub fn links_text(build: Schedule, job: JobRow) -> Text {
  job.details.links
    .map(link => {
      title = title_of(build, link.job_id)
      if link.wait == 0 { title } else { "{title} + {counted(link.wait)}" }
    })
    .join(", ")
}

// A contractor's name after a dot of their color.
pub view Who(job: JobRow) {
  <span class="who trade-{job.contractor.color}">{job.contractor.name}</span>
}
