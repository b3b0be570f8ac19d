// Who is on site on each day of a month.
import ../../share/days { Day, date_of, weekday_name }
import ../../src/schedule { JobRow, Schedule }
import ./build_frame { BuildFrame }
import ./month { Month, MonthButtons, month_start }

table Look | class: Literal | label: Str {
  recorded | "recorded"     | "Recorded as worked"
  booked   | "booked"       | "Booked"
  proposed | "proposed"     | "Proposed"
  old      | "old"          | "Reserved, but moving"
}

view CalendarScreen(build_id: Text) at "/builds/{build_id}/calendar" in BuildFrame {
  live build = await Server.schedule.get(build_id)
  var offset = 0

  <div class="calendar">
    <div class="buttons"><MonthButtons offset={edit @offset}/></div>
    <Month first={month_start(@build.today, @offset)} is_list_on_phone={true}>
      view cell(day) { <Square build={@build} day={day}/> }
    </Month>
  </div>
  <div class="legend trade-0">
    for look in Look.all { <span><i class="mark {look.class}"></i>{look.label}</span> }
  </div>
}

view Square(build: Schedule, day: Day) {
  live is_finish = build.finish == day
  live is_idle = build.jobs.all(job => look_on(job, day) is none)

  <div class="square" class.today={day == build.today} class.idle={@is_idle and day != build.today}>
    <p>
      <span class="narrow-only">"{weekday_name(day)} "</span>
      <time>"{date_of(day).day}"</time>
      if @is_finish { <span class="badge primary">"Finish"</span> }
    </p>
    for job in build.jobs {
      look = look_on(job, day) else continue
      <a
        class="mark {look.class} trade-{job.contractor.color}"
        href="/builds/{build.id}/jobs/{job.id}"
        data-tip="{job.details.title}: {look.label}"
      >
        <b>{job.details.title}</b>
        <small>{job.contractor.name}</small>
        <span class="sr-only">{look.label}</span>
      </a>
    }
  </div>
}

fn look_on(job: JobRow, day: Day) -> Look? {
  if job.dates.recorded.has(day) { return :recorded }
  if job.days.has(day) {
    return if job.status is :proposed { :proposed } else { :booked }
  }

  if job.dates.reserved.has(day) { :old } else { none }
}
