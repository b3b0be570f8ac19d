// The jobs down the side and the days along the top, with each contractor's free days as dots.
import ../../share/days { Day, date_of, month_name, named, short, weekday_name }
import ../../src/schedule { JobRow, Schedule }
import ./job_status { Who, first_open_day, signed, stage_of }

// The days that are drawn.
data Window { first: Day, size: Int }

// A build that's far along leaves out the jobs that were done over a week ago.
fn window_for(build: Schedule) -> Window {
  is_finished = build.jobs.all(job => job.status is :done)
  shown = build.jobs.flat_map(job => match job.status {
    :done => job.days.filter(day => is_finished or day >= build.today - 7)
    :short_of_days => drawn_days(job) + [first_open_day(job, build.today)]
    else => drawn_days(job)
  })

  earliest = shown.min() else build.today
  first = (if is_finished { earliest } else { min(earliest, build.today) }) - 1

  // A job with no dates needs room for a longer remark.
  last = (shown.max() else first) + (if build.finish is none { 7 } else { 1 })
  Window { first, size: max(last - first + 1, 28) }
}

fn drawn_days(job: JobRow) -> List<Day> { job.dates.recorded + job.booking + job.planned }

fn Window.has(self, day: Int) -> Bool { @first <= day < @first + @size }
fn Window.column(self, day: Int) -> Int { (day - @first).clamp(0, @size) + 1 }

pub view Timeline(build: Schedule) {
  live window = window_for(build)
  var is_zoomed = false

  <div class="card frame" class.zoomed={@is_zoomed}>
    <div class="scroller" tabindex="0" role="group" aria-label="Timeline">
      <div class="chart" style.--days="{@window.size}">
        <Dates window={@window} today={build.today}/>
        <div class="rows">
          <Backdrop build={build} window={@window}/>
          for job in build.jobs { <JobLine build={build} job={job} window={@window}/> }
        </div>
      </div>
    </div>
    <div class="foot">
      <Legend is_homeowner={build.is_mine}/>
      <button class="small" on.click={@is_zoomed = not @is_zoomed}>
        if @is_zoomed { "Show all" } else { "Zoom in" }
      </button>
    </div>
  </div>
}

view Legend(is_homeowner: Bool) {
  <div class="legend trade-0">
    <span><i class="mark recorded"></i>"Recorded as worked"</span>
    <span><i class="mark booked"></i>"Booked"</span>
    <span><i class="mark proposed"></i>"Proposed"</span>
    <span><i class="mark old"></i>"Old date, still reserved"</span>
    <span>
      <i class="dot"></i>if is_homeowner { "Contractor is free" } else { "You're free" }
    </span>
    <span><i class="wait"></i>"Has to wait"</span>
    <span><i class="idle"></i>"Ready for the visit"</span>
  </div>
}

view Dates(window: Window, today: Day) {
  <div class="line dates" aria-hidden="true">
    <div class="label"></div>
    <div class="track">
      for day in window.first..window.first + window.size {
        date = date_of(day)
        <span class.today={day == today} class.monday={date.weekday() == 1}>
          // The first month is only named if that won't run into the next one's name.
          has_room = 30 - date.day > window.size / 8
          if date.day == 1 or (day == window.first and has_room) { <b>{month_name(day)}</b> }
          <small>{weekday_name(day).first_bytes(1)}</small>
          "{date.day}"
        </span>
      }
    </div>
  </div>
}

// The weekends, today, and a line from each job to those that wait for it. One unit is a day across
// and a job down.
view Backdrop(build: Schedule, window: Window) {
  live height = build.jobs.size

  <svg viewBox="0 0 {window.size} {@height}" preserveAspectRatio="none" aria-hidden="true">
    for x in 0..window.size if date_of(window.first + x).weekday() > 5 {
      <rect class="weekend" x={x} y="0" width="1" height={@height}/>
    }
    <rect class="now" x={build.today - window.first} y="0" width="1" height={@height}/>
    for row, job in build.jobs {
      for link in job.details.links {
        above = build.jobs.find_where(other => other.id == link.job_id) else continue
        ended = build.jobs[above].days.last() else continue
        ready = first_open_day(job, ended + 1)
        if not window.has(ready) { continue }
        <path d="M {F64(ended - window.first) + 0.5} {above}.5 V {row}.5 H {ready - window.first}"/>
      }
    }
  </svg>
}

view JobLine(build: Schedule, job: JobRow, window: Window) {
  live is_jump = build.ripple?.biggest_jump?.job_id == job.id

  <div
    class="line job trade-{job.contractor.color}"
    class.jump={@is_jump}
    class.done={job.status is :done}
  >
    <div class="label">
      <a href="/builds/{build.id}/jobs/{job.id}">{job.details.title}</a>
      <small><Who job={job}/></small>
    </div>
    <div class="track">
      if job.ready is some(day) and job.planned.last() is some(last) and job.status is not :done {
        ready = first_open_day(job, day)
        if ready < last {
          <i class="idle" style.grid-column="{window.column(ready)} / {window.column(last)}"></i>
        }
      }
      for day in spare_days(build, job) if window.has(day) {
        <i
          class="dot"
          style.grid-column="{window.column(day)}"
          title="{job.contractor.name} is free on {named(day)}"
        ></i>
      }
      for day in job.booking if not job.days.has(day) and window.has(day) {
        if job.status is :waiting {
          <Mark
            day={day}
            window={window}
            look="booked unsure"
            meaning="Reserved, but may have to move"
          />
        } else {
          <Mark day={day} window={window} look="old" meaning="Old date, still reserved"/>
        }
      }
      for day in job.dates.recorded if window.has(day) {
        <Mark day={day} window={window} look="recorded" meaning="Recorded as worked"/>
      }
      for day in job.planned if window.has(day) {
        look: Literal = if job.status is :proposed { "proposed" } else { "booked" }
        <Mark day={day} window={window} look={look} meaning={stage_of(job, build.today).label}/>
      }
      <Remark build={build} job={job} window={window}/>
    </div>
  </div>
}

view Mark(day: Day, window: Window, look: Literal, meaning: Str) {
  <span
    class="mark {look}"
    role="img"
    aria-label="{named(day)}: {meaning}"
    data-tip="{named(day)}: {meaning}"
    style.grid-column="{window.column(day)}"
  >
    "{date_of(day).day}"
  </span>
}

// A few words after a job's last mark.
view Remark(build: Schedule, job: JobRow, window: Window) {
  live slip = build.ripple?.shifts.first_where(shift => shift.job_id == job.id)?.slip else 0
  live last = drawn_days(job).max()
  live after = if @last is some(day) and job.status is not :short_of_days {
    day + 1
  } else {
    max(first_open_day(job, build.today), (@last else build.today) + 1)
  }

  text: Text = match job.status {
    :done if @last is some(day) and not window.has(day) => "Done on {short(day)}"
    :done => "Done"
    :short_of_days => "Needs free days"
    :waiting => "Waiting"
    else => if @slip == 0 { "" } else { signed(@slip) }
  }

  if not text.is_empty() {
    <span
      class="remark"
      class.danger={job.status is :short_of_days}
      style.grid-column="{min(window.column(@after), window.size)}"
    >
      <span>{text}</span>
    </span>
  }
}

// The days on which a job's contractor is still free, if the viewer may know.
fn spare_days(build: Schedule, job: JobRow) -> List<Day> {
  if job.status is :done { return [] }
  build.crew.first_where(member => member.id == job.contractor.id)?.spare else []
}
