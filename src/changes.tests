// Two builds share a crew, and everyone does things to them in any order. Each step is tried by the
// wrong person first. It then has to work or be refused just as model.tests says, and what the
// homeowners are shown has to keep the brief's promises.
import server/scenarios { wait }
import ./account { signed_in }
import ./acts { actor_for, job_at, perform }
import ./delays
import ./helpers { InCottage, Person, Project, booked_project, job_for }
import ./main { play }
import ./model { Act, Latest, Picks, Position, Soon, offers_of, setback_of }
import ./schedule { JobRow, Schedule }

type Site = cottage | sauna
type Meddler = ann | bo | cal | fay | eli

data Step { site: Site, job: Position, act: Act, meddler: Meddler }

test "no run of steps breaks a promise" (steps: [Step; 40]) with scenarios {
  set_time_limit(5m)
  play(() => run(steps))
}

test "a day that's booked at one build stops being proposed at the other" with scenarios {
  play(() => run([
    Step { site: :cottage, job: 0, act: :start_late(2), meddler: :bo },
    Step { site: each(Site.cottage, :sauna), job: 0, act: :accept, meddler: :ann },
    Step { site: each(Site.cottage, :sauna), job: 0, act: :offer(2), meddler: :fay },
  ]))
}

test "the finish is as promised once a contractor offers the day that was asked for"
    with scenarios {
  play(() => run([
    Step { site: :cottage, job: 1, act: :start_late(9), meddler: :fay },
    Step { site: :cottage, job: 0, act: :grant_favor, meddler: :ann },
  ]))
}

// These keep a delay's card up, where most runs soon take it down.
type Aftermath = Act where it is :release | :accept | :offer(_) | :withdraw(_) | :let_pass(_)

test "whatever happens after a delay, its card has just what it caused" (
  late: InCottage,
  lost: Soon,
  later: [(InCottage, Aftermath); 16],
) with scenarios {
  set_time_limit(5m)
  var acts: List<(Position, Act)> = [(2, :release), (late, :lose(lost))]
  for (job, act) in later { acts.push((job, act)) }

  // Unless it has been accepted by then, the wiring's proposal lapses.
  for _ in 0..4 { acts.push((0, :let_pass(3))) }
  play(() => run(acts.map(((job, act)) => Step { site: :cottage, job, act, meddler: :bo })))
}

// These are the steps that a record has most to do with.
type OnSite = Act
  where it is :record(_) | :accept | :release | :lose(_) | :overrun(_) | :take_back | :resize(_)
    or it is :mark_done | :reopen

type UpToFive = Int where 0 <= it <= 5

test "whatever happens on site, a record stays and counts" (
  waits: UpToFive,
  days: [(InCottage, Picks, InCottage, OnSite); 10],
) with scenarios {
  set_time_limit(5m)
  var acts: List<(Position, Act)> = List.filled(waits, (Position(0), Act.let_pass(2)))
  for (recorded, picks, job, act) in days {
    acts.extend([(recorded, :record(picks)), (job, act), (0, :let_pass(1))])
  }

  play(() => run(acts.map(((job, act)) => Step { site: :cottage, job, act, meddler: :fay })))
}

fn run(steps: [Step]) {
  var projects = two_projects()
  var before = projects.map(project => project.schedule())
  var latest: List<Latest?> = [none, none]
  for number, step in steps {
    (here, there) = (Int(step.site), 1 - Int(step.site))
    if before[here].jobs.is_empty() { continue }
    job = job_of(before[here], step)
    if step.act is :let_pass(count) {
      wait(24h * count)
      sign_in_again(edit projects)
    }

    preview = setback_of(step.act, before[here].today).map(setback => {
      projects[here].ann.send(Server.delays.preview(before[here].id, job.id, setback))
    })

    worked = step.act is not :let_pass(_) and take_step(projects, before, job, step, "Job {number}")
    after = projects.map(project => project.schedule())
    if worked {
      model.check_outcome(before[here], after[here], job, step.act)
      model.check_effect_elsewhere(before[there], after[there], job, step.act)
      latest[here] = model.latest_after(latest[here], before[here], after[here], job, step.act)
    } else if step.act is not :let_pass(_) {
      expect after == before
    }

    if preview is some(:shown(tried)) {
      expect worked and unlabeled(tried) == unlabeled(after[here])
    }

    if preview is some(:refused(_)) { expect not worked }
    for i in 0..2 {
      model.check_spread(after[i], latest[i])
      check_favors(projects[i], after[i])
      model.check_worked_days(after[i])
      check_can_be_worked(after[i], after[1 - i])
      check_reservations(before[i], after[i], job.id, step.act)
    }

    before = after
  }
}

fn check_favors(project: Project, build: Schedule) {
  if build.ripple is none { return }
  for contractor in [project.cal, project.fay, project.eli] {
    model.check_favor_shown(build, contractor.id, project.favor_for(contractor))
  }
}

fn job_of(build: Schedule, step: Step) -> JobRow {
  if step.act is :grant_favor and build.ripple?.biggest_jump is some(shift) {
    return model.row(build, shift.job_id)
  }

  job_at(build, step.job)
}

// A preview's delay has no id or reason yet.
fn unlabeled(build: Schedule) -> Schedule {
  var plain = copy build
  if edit plain.ripple is some(spread) {
    spread.id = ""
    if edit spread.cause is :delay(delay) { (delay.id, delay.reason) = ("", "") }
  }

  for edit job in plain.jobs {
    for edit delay in job.delays { (delay.id, delay.reason) = ("", "") }
  }

  plain
}

// Bo's sauna has the cottage's crew, who have offered it their spare days. Nothing is booked yet.
fn two_projects() -> List<Project> {
  cottage = booked_project()
  sauna = cottage.start_sauna([:cal, :fay, :eli])
  Project { cal, fay, eli, .. } = sauna
  sauna.offer(cal, [3, 4, 10])
  sauna.offer(fay, [10, 11, 26, 29])
  sauna.offer(eli, [23, 30])
  base = sauna.add_job(job_for(cal, "Base"))
  cabin = sauna.add_job(job_for(fay, "Cabin", after: [(base, 1)]))
  _ = sauna.add_job(job_for(eli, "Heater", after: [(cabin, 0)]))
  [cottage, sauna]
}

// A session lasts 30 days, and a run can take longer.
fn sign_in_again(edit projects: List<Project>) {
  (cal, fay, eli) = (signed_in("cal"), signed_in("fay"), signed_in("eli"))
  (projects[0].ann, projects[1].ann) = (signed_in("ann"), signed_in("bo"))
  for edit project in projects {
    (project.cal.client, project.fay.client, project.eli.client) = (cal, fay, eli)
  }
}

// Where the meddler stands at this build. It's none for the other build's homeowner.
fn person_at(site: Site, meddler: Meddler) -> Person? {
  match (site, meddler) {
    (:cottage, :ann) | (:sauna, :bo) => :ann
    (_, :ann | :bo) => none
    else => Person.from_name(meddler.name)
  }
}

// Returns whether it worked. `title` is for a job that it adds.
fn take_step(projects: [Project], before: [Schedule], job: JobRow, step: Step, title: Str) -> Bool {
  (build, other) = (before[Int(step.site)], before[1 - Int(step.site)])
  (project, actor) = (projects[Int(step.site)], actor_for(job, step.act))
  meddler = person_at(step.site, step.meddler)
  if meddler != actor {
    client = meddler.map(person => project.client_of(person)) else projects[1 - Int(step.site)].ann

    // Anyone in the build may be told that a job is done, before they're told that it isn't theirs.
    is_told_done = step.act is :accept and job.status is :done
    expect perform(client, build, job, step.act, title: title) fails e
      and if meddler is none {
        e.kind is :not_found
      } else if is_told_done {
        e.kind is :invalid
      } else {
        e.kind is :forbidden
      }
  }

  is_allowed = model.is_allowed(build, other, job, step.act)
  perform(project.client_of(actor), build, job, step.act, title: title) catch refusal {
    expect not is_allowed and refusal.kind is :invalid | :not_found
    return false
  }

  expect is_allowed
  true
}

// Apart from its recorded days, each job follows what it waits for, and its contractor is free for
// it and for nothing else, here or at the other build.
fn check_can_be_worked(build: Schedule, other: Schedule) {
  for job in build.jobs {
    offered = offers_of(build, job.contractor.name)
    others = build.jobs.filter(it => it.id != job.id and it.contractor.id == job.contractor.id)
    for day in job.days.filter(it => not job.dates.recorded.has(it)) {
      expect offered.has(day) and (day >= build.today or job.dates.reserved.has(day))
      expect others.all(it => not it.planned.has(day) and not it.dates.reserved.has(day))
      expect job.dates.reserved.has(day) or others.all(it => not it.dates.recorded.has(day))
      expect not model.is_reserved(other, job.contractor.name, day)
      for link in job.details.links {
        earlier = build.jobs.first_where(it => it.id == link.job_id) else never
        expect earlier.days.last() is some(ended) and day > ended + link.wait
      }
    }
  }
}

// Only a step that's about a job's own booking changes what it has reserved or recorded.
fn check_reservations(before: Schedule, after: Schedule, job_id: Str, act: Act) {
  for was in before.jobs {
    now = after.jobs.first_where(it => it.id == was.id) else {
      expect was.id == job_id and act is :delete
      continue
    }

    if now.dates.recorded != was.dates.recorded {
      expect was.id == job_id and act is :record(_) | :reassign(_)
    }

    if now.dates.reserved == was.dates.reserved { continue }
    expect was.id == job_id
    if act is :accept {
      expect now.booking == was.planned
    } else {
      expect act is :release | :mark_done | :resize(_) | :take_back | :reassign(_) | :record(_)
      expect now.dates.reserved.all(day => was.dates.reserved.has(day))
    }
  }
}
