// Two builds share a crew, and everyone does things to them in any order. Each step is tried by the
// wrong person first. It then has to work or be refused just as model.tests says, and what the
// homeowners are shown has to keep the brief's promises.
import calls { Edit, Seen }
import server/scenarios { TestClient, wait }
import ../share/days { Day }
import ./account { signed_in }
import ./bookings { Proposal }
import ./delays
import ./free_days
import ./helpers { Project, booked_project, job_for }
import ./jobs { JobDetails }
import ./main { play }
import ./model {
  Act, Few, Latest, Picks, Soon, Which, details_after, favor_days, offers_of, setback_of,
}
import ./plan { Link }
import ./records { Record }
import ./schedule { JobRow, Schedule }

type Site = cottage | sauna
type Person = ann | bo | cal | fay | eli

data Step { site: Site, job: Which, act: Act, meddler: Person }

test "no run of steps breaks a promise" (steps: [Step; 40]) with scenarios {
  set_time_limit(5m)
  play(() => run(steps))
}

test "a day that's booked at one build stops being proposed at the other" with scenarios {
  play(() => run([
    Step { site: :cottage, job: 0, act: :start_late(2), meddler: :bo },
    Step { site: each(Site.cottage, :sauna), job: 0, act: :accept, meddler: :ann },
    Step { site: each(Site.cottage, :sauna), job: 0, act: :offer(2), meddler: :fay },
  ]))
}

test "the finish is as promised once a contractor offers the day that was asked for"
    with scenarios {
  play(() => run([
    Step { site: :cottage, job: 1, act: :start_late(9), meddler: :fay },
    Step { site: :cottage, job: 0, act: :grant_favor, meddler: :ann },
  ]))
}

type InCottage = Int where 0 <= it <= 3

// These keep a delay's card up, where most runs soon take it down.
type Aftermath = release | accept | offer(Soon) | withdraw(Soon) | let_pass(Few)

test "whatever happens after a delay, its card has just what it caused" (
  late: InCottage,
  lost: Soon,
  later: [(InCottage, Aftermath); 16],
) with scenarios {
  set_time_limit(5m)
  var acts: List<(Which, Act)> = [(2, :release), (late, :lose(lost))]
  for (job, what) in later {
    acts.push(
      (
        job,
        match what {
          :release => :release
          :accept => :accept
          :offer(offset) => :offer(offset)
          :withdraw(offset) => :withdraw(offset)
          :let_pass(count) => :let_pass(count)
        },
      )
    )
  }

  // Unless it has been accepted by then, the wiring's proposal lapses.
  for _ in 0..4 { acts.push((0, :let_pass(3))) }
  play(() => run(acts.map(((job, act)) => Step { site: :cottage, job, act, meddler: :bo })))
}

// These are the steps that a record has most to do with.
type OnSite =
  | record(Picks)
  | accept
  | release
  | lose(Soon)
  | overrun(Few)
  | take_back
  | resize(Few)
  | mark_done
  | reopen

test "whatever happens on site, a record stays and counts" (
  start: Which,
  days: [(InCottage, Picks, InCottage, OnSite); 10],
) with scenarios {
  set_time_limit(5m)
  var acts: List<(Which, Act)> = List.filled(start, (Which(0), Act.let_pass(2)))
  for (recorded, picks, job, what) in days {
    act: Act = match what {
      :record(again) => :record(again)
      :accept => :accept
      :release => :release
      :lose(offset) => :lose(offset)
      :overrun(extra) => :overrun(extra)
      :take_back => :take_back
      :resize(length) => :resize(length)
      :mark_done => :mark_done
      :reopen => :reopen
    }

    acts.extend([(recorded, :record(picks)), (job, act), (0, :let_pass(1))])
  }

  play(() => run(acts.map(((job, act)) => Step { site: :cottage, job, act, meddler: :fay })))
}

fn run(steps: [Step]) {
  var projects = two_projects()
  var before = projects.map(project => project.schedule())
  var latest: List<Latest?> = [none, none]
  for number, step in steps {
    (here, there) = (Int(step.site), 1 - Int(step.site))
    if before[here].jobs.is_empty() { continue }
    job = job_of(before[here], step)
    if step.act is :let_pass(count) {
      wait(24h * count)
      sign_in_again(edit projects)
    }

    preview = setback_of(step.act, before[here].today).map(setback => {
      projects[here].ann.send(Server.delays.preview(before[here].id, job.id, setback))
    })

    worked = step.act is not :let_pass(_) and take_step(projects, before, job, step, "Job {number}")
    after = projects.map(project => project.schedule())
    if worked {
      model.check_outcome(before[here], after[here], job, step.act)
      model.check_effect_elsewhere(before[there], after[there], job, step.act)
      latest[here] = model.latest_after(latest[here], before[here], after[here], job, step.act)
    } else if step.act is not :let_pass(_) {
      expect after == before
    }

    if preview is some(:shown(tried)) {
      expect worked and unlabeled(tried) == unlabeled(after[here])
    }

    if preview is some(:refused(_)) { expect not worked }
    for i in 0..2 {
      model.check_spread(after[i], latest[i])
      check_favors(projects[i], after[i])
      model.check_worked_days(after[i])
      check_can_be_worked(after[i], after[1 - i])
      check_reservations(before[i], after[i], job.id, step.act)
    }

    before = after
  }
}

fn check_favors(project: Project, build: Schedule) {
  if build.ripple is none { return }
  for contractor in [project.cal, project.fay, project.eli] {
    model.check_favor_shown(build, contractor.id, project.favor_for(contractor))
  }
}

fn job_of(build: Schedule, step: Step) -> JobRow {
  if step.act is :grant_favor and build.ripple?.biggest_jump is some(shift) {
    return model.row(build, shift.job_id)
  }

  copy build.jobs[step.job % build.jobs.size]
}

// A preview's delay has no id or reason yet.
fn unlabeled(build: Schedule) -> Schedule {
  var plain = copy build
  if edit plain.ripple is some(spread) {
    spread.id = ""
    if edit spread.cause is :delay(delay) { (delay.id, delay.reason) = ("", "") }
  }

  for edit job in plain.jobs {
    for edit delay in job.delays { (delay.id, delay.reason) = ("", "") }
  }

  plain
}

// Bo's sauna has the cottage's crew, who have offered it their spare days. Nothing is booked yet.
fn two_projects() -> List<Project> {
  cottage = booked_project()
  sauna = cottage.start_sauna()
  Project { cal, fay, eli, .. } = sauna
  sauna.offer(cal, [3, 4, 10])
  sauna.offer(fay, [10, 11, 26, 29])
  sauna.offer(eli, [23, 30])
  base = sauna.add_job(job_for(cal, "Base"))
  cabin = sauna.add_job(job_for(fay, "Cabin", after: [(base, 1)]))
  _ = sauna.add_job(job_for(eli, "Heater", after: [(cabin, 0)]))
  [cottage, sauna]
}

// A session lasts 30 days, and a run can take longer.
fn sign_in_again(edit projects: List<Project>) {
  (cal, fay, eli) = (signed_in("cal"), signed_in("fay"), signed_in("eli"))
  (projects[0].ann, projects[1].ann) = (signed_in("ann"), signed_in("bo"))
  for edit project in projects {
    (project.cal.client, project.fay.client, project.eli.client) = (cal, fay, eli)
  }
}

fn client_of(projects: [Project], person: Person) -> TestClient {
  match person {
    :ann => projects[0].ann
    :bo => projects[1].ann
    :cal => projects[0].cal.client
    :fay => projects[0].fay.client
    :eli => projects[0].eli.client
  }
}

// Returns whether it worked. `title` is for a job that it adds.
fn take_step(projects: [Project], before: [Schedule], job: JobRow, step: Step, title: Str) -> Bool {
  (build, other) = (before[Int(step.site)], before[1 - Int(step.site)])
  (homeowner, stranger) = if step.site is :cottage {
    (Person.ann, Person.bo)
  } else {
    (Person.bo, Person.ann)
  }

  actor = if step.act is :offer(_) | :withdraw(_) | :accept | :grant_favor {
    Person.from_name(job.contractor.name) else never
  } else {
    homeowner
  }

  if step.meddler != actor {
    // Anyone in the build may be told that a job is done, before they're told that it isn't theirs.
    is_told_done = step.act is :accept and job.status is :done
    expect perform(client_of(projects, step.meddler), build, job, step.act, title) fails e
      and if step.meddler == stranger {
        e.kind is :not_found
      } else if is_told_done {
        e.kind is :invalid
      } else {
        e.kind is :forbidden
      }
  }

  is_allowed = model.is_allowed(build, other, job, step.act)
  perform(client_of(projects, actor), build, job, step.act, title) catch refusal {
    expect not is_allowed and refusal.kind is :invalid | :not_found
    return false
  }

  expect is_allowed
  true
}

fn perform(client: TestClient, build: Schedule, job: JobRow, act: Act, title: Str) {
  (id, today, seen) = (build.id, build.today, Seen.of(job.dates))
  match act {
    :offer(offset) | :withdraw(offset) =>
      client.send(Server.free_days.set(id, job.contractor.id, [today + offset], act is :offer(_)))
    :accept => {
      proposal = Proposal { job_id: job.id, title: job.details.title, days: job.planned }
      client.send(Server.bookings.accept(id, Seen.of(proposal)))
    }
    :release => client.send(Server.bookings.release(id, seen))
    :start_late(_) | :lose(_) | :overrun(_) =>
      client.send(Server.delays.record(id, seen, setback_of(act, today) else never, "Rain"))
    :take_back => client.send(Server.delays.take_back(id, seen, job.delays.first()?.id else ""))
    :record(picks) => {
      record = Record { days: model.picked_days(job, picks, today), is_finished: picks.is_finished }
      trial = client.send(Server.records.preview(id, job.id, record)) catch _ { :refused("") }
      lost: List<Day> = if trial is :shown(effect) { effect.lost } else { [] }
      client.send(
        Server.records.save(id, job.id, Seen.of(job.dates.recorded), Seen.of(lost), record)
      )
      :shown(effect) = trial else panic("its preview was refused")
      model.check_effect(build, client.send(Server.schedule.get(id)), job, effect)
    }
    :mark_done => client.send(Server.bookings.mark_done(id, seen))
    :reopen => client.send(Server.bookings.reopen(id, job.id))
    :resize(_) | :follow(_) | :reassign(_) | :annotate => {
      details = details_after(build, job, act)
      shown = client.send(Server.jobs.released_by(id, job.id, details)) catch _ { [] }
      _ = client.send(Server.jobs.update(id, job.id, Seen.of(shown), Edit.of(job.details, details)))
      now = model.row(client.send(Server.schedule.get(id)), job.id).dates
      kept = now.reserved + now.recorded
      expect shown == (job.dates.recorded + job.booking).filter(day => not kept.has(day))
    }
    :add(worker) => {
      links = [Link { job_id: job.id }]
      details = JobDetails { title, contractor_id: build.crew[worker % 3].id, links }
      _ = client.send(Server.jobs.add(id, details))
    }
    :delete => client.send(Server.jobs.delete(id, seen))
    :dismiss => client.send(Server.delays.dismiss(id, build.ripple?.id else ""))
    :grant_favor =>
      client.send(Server.free_days.set(id, job.contractor.id, favor_days(build), true))
    :let_pass(_) => never
  }
}

// Apart from its recorded days, each job follows what it waits for, and its contractor is free for
// it and for nothing else, here or at the other build.
fn check_can_be_worked(build: Schedule, other: Schedule) {
  for job in build.jobs {
    offered = offers_of(build, job.contractor.name)
    others = build.jobs.filter(it => it.id != job.id and it.contractor.id == job.contractor.id)
    for day in job.days.filter(it => not job.dates.recorded.has(it)) {
      expect offered.has(day) and (day >= build.today or job.dates.reserved.has(day))
      expect others.all(it => not it.planned.has(day) and not it.dates.reserved.has(day))
      expect job.dates.reserved.has(day) or others.all(it => not it.dates.recorded.has(day))
      expect not model.is_reserved(other, job.contractor.name, day)
      for link in job.details.links {
        earlier = build.jobs.first_where(it => it.id == link.job_id) else never
        expect earlier.days.last() is some(ended) and day > ended + link.wait
      }
    }
  }
}

// Only a step that's about a job's own booking changes what it has reserved or recorded.
fn check_reservations(before: Schedule, after: Schedule, job_id: Str, act: Act) {
  for was in before.jobs {
    now = after.jobs.first_where(it => it.id == was.id) else {
      expect was.id == job_id and act is :delete
      continue
    }

    if now.dates.recorded != was.dates.recorded {
      expect was.id == job_id and act is :record(_) | :reassign(_)
    }

    if now.dates.reserved == was.dates.reserved { continue }
    expect was.id == job_id
    if act is :accept {
      expect now.booking == was.planned
    } else {
      expect act is :release | :mark_done | :resize(_) | :take_back | :reassign(_) | :record(_)
      expect now.dates.reserved.all(day => was.dates.reserved.has(day))
    }
  }
}
