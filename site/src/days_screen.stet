// One contractor's calendar. They tap the days that they're free, and the homeowner can look.
import ../../share/days { Day, date_of, named }
import ../../src/free_days { OtherBooking }
import ../../src/schedule { CrewMember, Schedule }
import ./build_frame { BuildFrame }
import ./favor_row { FavorRow, favor_for }
import ./month { Month, MonthButtons, month_start }
import ./open_moves { OpenMoves }

view DaysScreen(build_id: Text, id: Text) at "/builds/{build_id}/crew/{id}" in BuildFrame {
  live build = await Server.schedule.get(build_id)
  live elsewhere = await Server.free_days.booked_elsewhere(build_id)

  if @build.crew.first_where(it => it.id == id and it.details is not none) is some(member) {
    if member.is_me and favor_for(@build, id) is some(favor) {
      <div class="card">
        <FavorRow build_id={build_id} contractor_id={id} favor={favor} can_offer={true}>
          {favor.sentence()}
        </FavorRow>
      </div>
    }
    <OpenMoves
      title={if member.is_me { "Waiting for you" } else { "Waiting for {member.name}" }}
      build={@build}
      jobs={@build.jobs.filter(job => job.contractor.id == id)}
    />
    <FreeDays
      build={@build}
      member={member}
      elsewhere={if member.is_me { @elsewhere } else { [] }}
    />
  } else {
    <p class="empty">"Only a contractor and the homeowner can see their days."</p>
  }
}

view FreeDays(build: Schedule, member: CrewMember, elsewhere: List<OtherBooking>) {
  var offset = 0

  <header>
    <hgroup>
      <h2>
        if member.is_me { "When can you come, {member.name}?" } else { "{member.name}'s days" }
      </h2>
      <p>
        if member.is_me {
          "Tap each day that you're free. Nothing is booked until you accept it."
        } else {
          "Only {member.name} can change these."
        }
      </p>
    </hgroup>
    <MonthButtons offset={edit @offset}/>
  </header>
  <div class="months trade-{member.color}">
    for months_on in @offset..@offset + 3 {
      <Month first={month_start(build.today, months_on)}>
        view cell(day) {
          if elsewhere.first_where(booking => booking.day == day) is some(booking)
              and recorded_for(build, member, day) is none {
            <span class="day elsewhere" title="Booked at {booking.build}">
              <time>"{date_of(day).day}"</time>
            </span>
          } else {
            <DayButton build={build} member={member} day={day}/>
          }
        }
      </Month>
    }
  </div>
  <div class="legend trade-{member.color}">
    <span><i class="mark free"></i>"Free"</span>
    <span><i class="mark proposed"></i>"Proposed"</span>
    <span><i class="mark booked"></i>"Booked"</span>
    <span><i class="mark recorded"></i>"Recorded as worked"</span>
    <span><i class="mark old"></i>"Old date, still reserved"</span>
    if not elsewhere.is_empty() {
      <span><i class="mark elsewhere"></i>"Booked at another build"</span>
    }
  </div>
}

// The title of a job that they're recorded as having worked on that day.
fn recorded_for(build: Schedule, member: CrewMember, day: Day) -> Text? {
  build.jobs.first_where(
    job => job.contractor.id == member.id and job.dates.recorded.has(day)
  )?.details.title
}

view DayButton(build: Schedule, member: CrewMember, day: Day) {
  live jobs = build.jobs.filter(job => job.contractor.id == member.id)
  live reserved_for = @jobs.first_where(job => job.booking.has(day))
  live planned = @jobs.first_where(job => job.planned.has(day))
  live worked_on = recorded_for(build, member, day)

  // A tap shows at once. If the server refuses it, the day goes back.
  live unsaved = Server.free_days.set.pending.last_where(call => {
    call.args.contractor_id == member.id and call.args.chosen.has(day)
  })

  live is_free = @unsaved?.args.is_free else member.offered.has(day)
  live is_in_reach = build.today <= day <= build.today + days.horizon

  <button
    class="plain day"
    class.today={day == build.today}
    class.past={not @is_in_reach}
    class.free={@is_free and @is_in_reach}
    class.proposed={@is_free and @planned?.status == some(:proposed)}
    class.booked={@planned?.status is some(:booked | :done)}
    class.old={@reserved_for is not none and @planned is none}
    class.recorded={@worked_on is not none}
    aria-label={named(day)}
    aria-description={if @planned?.status == some(:proposed) { "Proposed" }}
    aria-pressed={@is_free}
    title={
      @worked_on.map(title => "{title}: Recorded as worked")
        else (@reserved_for?.details.title else (@planned?.details.title else ""))
    }
    disabled={not member.is_me or not @is_in_reach}
    on.click={Server.free_days.set(build.id, member.id, [day], not @is_free)}
  >
    <time>"{date_of(day).day}"</time>
  </button>
}
