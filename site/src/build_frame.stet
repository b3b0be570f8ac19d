// The heading and the tabs that go around each of a build's screens.
import icons { Icon }
import router
import ../../src/schedule
import ./job_status { find_job }
import ./layout { Shell }
import ./unmailed_notice { UnmailedNotice }

table Section | label: Str | is_for_homeowner: Bool {
  calendar    | "Calendar" | false
  jobs        | "Jobs"     | false
  crew        | "Crew"     | false
  history     | "History"  | true
  settings    | "Settings" | true
}

pub view BuildFrame(build_id: Text, children: view()) at "/builds/{build_id}" in Shell {
  live build = await Server.schedule.get(build_id)
  live my_places = @build.crew.filter(member => member.is_me)
  live is_at_my_days = @my_places is [me] and router.segments().get(3) == me.id
  live section = if @is_at_my_days { "my days" } else { router.segments().get(2) else "" }

  <title>{@build.name}</title>
  <header>
    <hgroup>
      <h1>{@build.name}</h1>
      if not @build.is_mine { <p>"For {@build.homeowner}"</p> }
    </hgroup>
    if @build.is_mine and @section != "delay" and @build.jobs.any(job => job.status is not :done) {
      on_screen = if @section == "jobs" { router.segments().get(3) else "" } else { "" }
      is_delayable = find_job(@build, on_screen) is some(it) and it.status is not :done
      job = if is_delayable { on_screen } else { "" }
      <a class="button" class.primary={@section == ""} href="/builds/{build_id}/delay?job={job}">
        <Icon name={icons.cloud_rain}/>"Record a delay"
      </a>
    }
  </header>
  <nav aria-label="This build">
    <a href="/builds/{build_id}" aria-current={if @section == "" { "page" }}>
      "Schedule"
    </a>
    if @my_places is [me] {
      <a href="/builds/{build_id}/crew/{me.id}" aria-current={if @is_at_my_days { "page" }}>
        "My days"
      </a>
    }
    for it in Section.all if @build.is_mine or not it.is_for_homeowner {
      <a href="/builds/{build_id}/{it.name}" aria-current={if @section == it.name { "page" }}>
        {it.label}
      </a>
    }
  </nav>
  if @build.is_mine { <UnmailedNotice build_id={build_id}/> }
  children()
}
