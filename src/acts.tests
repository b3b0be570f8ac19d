// Plays the acts that the drawn tests are made of. model.tests says what each should do.
import calls { Edit, Seen }
import server/scenarios { TestClient }
import ../share/days { Day }
import ./bookings { Proposal }
import ./delays
import ./free_days
import ./helpers { Person, Project }
import ./jobs { JobDetails }
import ./model { Act, Position, details_after, favor_days, setback_of }
import ./plan { Link }
import ./records { Record }
import ./schedule { JobRow, Schedule }

pub fn job_at(build: Schedule, position: Position) -> JobRow {
  copy build.jobs[position % build.jobs.size]
}

// Whose step it is. Ann stands for the homeowner.
pub fn actor_for(job: JobRow, act: Act) -> Person {
  if act is not :offer(_) | :withdraw(_) | :accept | :grant_favor { return :ann }
  Person.from_name(job.contractor.name) else never
}

// Has the right person take the step.
pub fn take_act(project: Project, position: Position, act: Act) {
  build = project.schedule()
  job = job_at(build, position)
  perform(project.client_of(actor_for(job, act)), build, job, act)
}

// Sends the act's call as this client, whoever that is. `title` is for a job that it adds. Letting
// days pass is up to each test, since that depends on what it has open.
pub fn perform(client: TestClient, build: Schedule, job: JobRow, act: Act, title: Str = "Extra") {
  (id, today, seen) = (build.id, build.today, Seen.of(job.dates))
  match act {
    :offer(offset) | :withdraw(offset) =>
      client.send(Server.free_days.set(id, job.contractor.id, [today + offset], act is :offer(_)))
    :accept => {
      proposal = Proposal { job_id: job.id, title: job.details.title, days: job.planned }
      client.send(Server.bookings.accept(id, Seen.of(proposal)))
    }
    :release => client.send(Server.bookings.release(id, seen))
    :start_late(_) | :lose(_) | :overrun(_) =>
      client.send(Server.delays.record(id, seen, setback_of(act, today) else never, "Rain"))
    :take_back => client.send(Server.delays.take_back(id, seen, job.delays.first()?.id else ""))
    :record(picks) => {
      record = Record { days: model.picked_days(job, picks, today), is_finished: picks.is_finished }
      trial = client.send(Server.records.preview(id, job.id, record)) catch _ { :refused("") }
      lost: List<Day> = if trial is :shown(effect) { effect.lost } else { [] }
      client.send(
        Server.records.save(id, job.id, Seen.of(job.dates.recorded), Seen.of(lost), record)
      )
      :shown(effect) = trial else panic("its preview was refused")
      model.check_effect(build, client.send(Server.schedule.get(id)), job, effect)
    }
    :mark_done => client.send(Server.bookings.mark_done(id, seen))
    :reopen => client.send(Server.bookings.reopen(id, job.id))
    :resize(_) | :follow(_) | :reassign(_) | :annotate => {
      details = details_after(build, job, act)
      shown = client.send(Server.jobs.released_by(id, job.id, details)) catch _ { [] }
      _ = client.send(Server.jobs.update(id, job.id, Seen.of(shown), Edit.of(job.details, details)))
      now = model.row(client.send(Server.schedule.get(id)), job.id).dates
      kept = now.reserved + now.recorded
      expect shown == (job.dates.recorded + job.booking).filter(day => not kept.has(day))
    }
    :add(worker) => {
      links = [Link { job_id: job.id }]
      details = JobDetails { title, contractor_id: build.crew[worker % 3].id, links }
      _ = client.send(Server.jobs.add(id, details))
    }
    :delete => client.send(Server.jobs.delete(id, seen))
    :dismiss => client.send(Server.delays.dismiss(id, build.ripple?.id else ""))
    :grant_favor =>
      client.send(Server.free_days.set(id, job.contractor.id, favor_days(build), true))
    :let_pass(_) => never
  }
}
