// The jobs down the side and the days along the top, with each contractor's free days as dots.
import ../../share/days { Day, date_of, month_name, named, short, weekday_name }
import ../../src/schedule { JobRow, Schedule }
import ./job_status { Who, signed, stage_of }

// The days that are drawn, which are whole weeks.
data Window { first: Day, size: Int }

// A build that's far along leaves out the jobs that were done weeks ago.
fn window_for(build: Schedule) -> Window {
  open = build.jobs.filter(job => job.status is not :done)
  days = open.flat_map(job => job.days + job.dates.reserved)
    + open.filter_map(job => job.ready).filter(day => day > build.today)
  done =
    build.jobs.flat_map(job => job.days).filter(day => day >= build.today - 14 or open.is_empty())
  all = days + done
  first = date_of(min(all.min() else build.today, build.today)).monday().day_number()

  // The few days at the end are room for a label.
  last = max((all.max() else first) + 4, first + 27)
  Window { first, size: ((last - first) / 7 + 1) * 7 }
}

fn Window.has(self, day: Int) -> Bool { @first <= day < @first + @size }
fn Window.column(self, day: Int) -> Int { (day - @first).clamp(0, @size) + 1 }

pub view Timeline(build: Schedule) {
  live window = window_for(build)

  <div class="card frame">
    <div class="scroller" tabindex="0" role="group" aria-label="Timeline">
      <div class="chart" style.--days="{@window.size}">
        <Dates window={@window} today={build.today}/>
        <div class="rows">
          <Backdrop build={build} window={@window}/>
          for job in build.jobs { <JobLine build={build} job={job} window={@window}/> }
        </div>
      </div>
    </div>
    <p class="legend trade-0">
      <span><i class="mark booked"></i>"Booked"</span>
      <span><i class="mark proposed"></i>"Proposed"</span>
      <span><i class="mark old"></i>"Old date, still reserved"</span>
      <span>
        <i class="dot"></i>if build.is_mine { "Contractor is free" } else { "You're free" }
      </span>
      <span><i class="idle"></i>"Site ready, contractor not"</span>
    </p>
  </div>
}

view Dates(window: Window, today: Day) {
  <div class="line dates" aria-hidden="true">
    <div class="label"></div>
    <div class="track">
      for day in window.first..window.first + window.size {
        date = date_of(day)
        <span class.today={day == today}>
          if date.day == 1 or (day == window.first and date.day < 28) { <b>{month_name(day)}</b> }
          <small>{weekday_name(day).first_bytes(1)}</small>
          "{date.day}"
        </span>
      }
    </div>
  </div>
}

// The weekends, today, and a line from each job to those that wait for it. One unit is a day across
// and a job down.
view Backdrop(build: Schedule, window: Window) {
  live height = build.jobs.size

  <svg viewBox="0 0 {window.size} {@height}" preserveAspectRatio="none" aria-hidden="true">
    for week in 0..window.size / 7 {
      <rect class="weekend" x={week * 7 + 5} y="0" width="2" height={@height}/>
    }
    <rect class="now" x={build.today - window.first} y="0" width="1" height={@height}/>
    for row, job in build.jobs {
      for link in job.details.links {
        above = build.jobs.find_where(other => other.id == link.job_id) else continue
        ended = build.jobs[above].days.last() else continue
        if not window.has(job.ready else ended) { continue }
        <path d="M {F64(ended - window.first) + 0.5} {above}.5 V {row}.5 H {(job.ready else (ended + 1)) - window.first}"/>
      }
    }
  </svg>
}

view JobLine(build: Schedule, job: JobRow, window: Window) {
  live is_jump = build.ripple?.biggest_jump?.job_id == job.id

  <div
    class="line job trade-{job.contractor.color}"
    class.jump={@is_jump}
    class.done={job.status is :done}
  >
    <div class="label">
      <a href="/builds/{build.id}/jobs/{job.id}">{job.details.title}</a>
      <small><Who job={job}/></small>
    </div>
    <div class="track">
      if job.ready is some(ready) and job.days.last() is some(last) and job.status is not :done {
        <i class="idle" style.grid-column="{window.column(ready)} / {window.column(last) + 1}"></i>
      }
      for day in spare_days(build, job) if window.has(day) {
        <i
          class="dot"
          style.grid-column="{window.column(day)}"
          title="{job.contractor.name} is free on {named(day)}"
        ></i>
      }
      for day in job.dates.reserved if not job.days.has(day) and window.has(day) {
        if job.status is :waiting {
          <Mark
            day={day}
            window={window}
            look="booked unsure"
            meaning="Reserved, but may have to move"
          />
        } else {
          <Mark day={day} window={window} look="old" meaning="Old date, still reserved"/>
        }
      }
      for day in job.days if window.has(day) {
        look: Literal = if job.status is :proposed { "proposed" } else { "booked" }
        <Mark day={day} window={window} look={look} meaning={stage_of(job, build.today).label}/>
      }
      <Remark build={build} job={job} window={window}/>
    </div>
  </div>
}

view Mark(day: Day, window: Window, look: Literal, meaning: Str) {
  <span
    class="mark {look}"
    role="img"
    aria-label="{named(day)}: {meaning}"
    data-tip="{named(day)}: {meaning}"
    style.grid-column="{window.column(day)}"
  >
    "{date_of(day).day}"
  </span>
}

// A few words after a job's last mark.
view Remark(build: Schedule, job: JobRow, window: Window) {
  live slip = build.ripple?.shifts.first_where(shift => shift.job_id == job.id)?.slip else 0
  live last = (job.days + job.dates.reserved).max()
  live column = window.column(
    if @last is some(day) { day + 1 } else { max(job.ready else build.today, build.today) }
  )

  text: Text = match job.status {
    :done if @last is some(day) and not window.has(day) => "Done on {short(day)}"
    :done => "Done"
    :short_of_days => "Needs free days"
    :waiting => "Waiting"
    else => if @slip == 0 { "" } else { signed(@slip) }
  }

  if not text.is_empty() {
    <span
      class="remark"
      class.danger={job.status is :short_of_days}
      style.grid-column="{@column} / -1"
    >
      <span>{text}</span>
    </span>
  }
}

// The days on which a job's contractor is still free, if the viewer may know.
fn spare_days(build: Schedule, job: JobRow) -> List<Day> {
  if job.status is :done { return [] }
  build.crew.first_where(member => member.id == job.contractor.id)?.spare else []
}
