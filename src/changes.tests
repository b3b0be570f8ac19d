// Everyone does things to one build in any order. Whatever happens, each call has to work or be
// refused in words, and what the homeowner is shown has to keep the brief's promises.
import calls { Edit, Seen }
import server/scenarios { wait }
import ./account { signed_in }
import ./bookings
import ./delays
import ./free_days
import ./helpers { Hired, Project, booked_project }
import ./jobs { JobDetails }
import ./main { play }
import ./plan { Link }
import ./schedule { JobRow, Schedule }

type Soon = Int where -2 <= it <= 12  // days from today
type Few = Int where 1 <= it <= 3
type Which = Int where 0 <= it <= 3

type Act =
  | offer(Soon)
  | withdraw(Soon)
  | accept
  | release
  | start_late(Soon)
  | lose(Soon)
  | overrun(Few)
  | take_back
  | mark_done
  | reopen
  | resize(Few)
  | follow(Which)
  | reassign(Which)
  | delete
  | let_pass(Few)

data Step { job: Which, act: Act }

test "no run of steps breaks a promise" (steps: [Step; 30]) with scenarios {
  set_time_limit(5m)
  play(() => {
    var project = booked_project()
    var before = project.schedule()
    for step in steps {
      if before.jobs.is_empty() { return }
      job = copy before.jobs[step.job % before.jobs.size]
      perform(project, before, job, step.act) catch refusal {
        expect refusal.kind is :invalid | :not_found
      }

      if step.act is :let_pass(_) { sign_in_again(edit project) }
      after = project.schedule()
      check_can_be_worked(after)
      check_reservations(before, after, job.id, step.act)
      before = after
    }
  })
}

// A session lasts 30 days, and a run can take longer.
fn sign_in_again(edit project: Project) {
  project.ann = signed_in("ann")
  project.cal.client = signed_in("cal")
  project.fay.client = signed_in("fay")
  project.eli.client = signed_in("eli")
}

fn worker_for(project: Project, job: JobRow) -> Hired {
  copy ([project.cal, project.fay, project.eli].first_where(it => it.id == job.contractor.id)
    else never)
}

fn perform(project: Project, build: Schedule, job: JobRow, act: Act) {
  (ann, id, title, today) = (project.ann, project.id, job.details.title, build.today)
  worker = worker_for(project, job)
  match act {
    :offer(offset) =>
      worker.client.send(Server.free_days.set(id, worker.id, [today + offset], true))
    :withdraw(offset) =>
      worker.client.send(Server.free_days.set(id, worker.id, [today + offset], false))
    :accept => worker.client.send(project.accepting(title))
    :release => ann.send(Server.bookings.release(id, Seen.of(job.dates)))
    :start_late(offset) => project.delay(title, :late_start(today + offset))
    :lose(offset) => project.delay(title, :lost_days(today + offset, today + offset + 2))
    :overrun(extra) => project.delay(title, :overrun(extra))
    :take_back => ann.send(Server.delays.take_back(id, job.id, job.delays.first()?.id else ""))
    :mark_done => ann.send(Server.bookings.mark_done(id, Seen.of(job.dates)))
    :reopen => ann.send(Server.bookings.reopen(id, job.id))
    :resize(length) => project.edit_job(title, it => { it.length = length })
    :follow(other) => project.edit_job(title, it => {
      it.links = [Link { job_id: build.jobs[other % build.jobs.size].id }]
    })
    :reassign(other) =>
      project.edit_job(title, it => { it.contractor_id = build.crew[other % 3].id })
    :delete => ann.send(Server.jobs.delete(id, Seen.of(job.dates)))
    :let_pass(count) => wait(24h * count)
  }
}

// Each job follows what it waits for, and its contractor is free for it and for nothing else.
fn check_can_be_worked(build: Schedule) {
  for job in build.jobs {
    offered = build.crew.first_where(it => it.id == job.contractor.id)?.offered else never
    others = build.jobs.filter(it => it.id != job.id and it.contractor.id == job.contractor.id)
    for day in job.days {
      expect offered.has(day) and (day >= build.today or job.dates.reserved.has(day))
      expect others.all(it => not it.days.has(day) and not it.dates.reserved.has(day))
      for link in job.details.links {
        earlier = build.jobs.first_where(it => it.id == link.job_id) else never
        expect earlier.days.last() is some(ended) and day > ended + link.wait
      }
    }
  }
}

// Only a step that's about a job's own booking changes what it has reserved.
fn check_reservations(before: Schedule, after: Schedule, job_id: Str, act: Act) {
  for was in before.jobs {
    now = after.jobs.first_where(it => it.id == was.id) else continue
    if now.dates.reserved == was.dates.reserved { continue }
    expect was.id == job_id
    if act is :accept {
      expect now.dates.reserved == was.days
    } else {
      expect act is :release | :mark_done | :resize(_) | :take_back | :reassign(_)
      expect now.dates.reserved.all(day => was.dates.reserved.has(day))
    }
  }
}
