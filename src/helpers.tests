// What the scenes share. A scene starts on Monday, March 1, 2027. A method such as `release` takes
// a step as Ann, and one such as `releasing` gives the call, to be sent later or by someone else.
import calls { Edit, ExportCall, Seen }
import test_tabs { BrowserTab }
import server/scenarios { Checkpoint, TestClient, checkpoint, wait }
import ../share/days { Day, in_march, march }
import ../share/favor { Favor }
import ../share/setback { Setback }
import ./account { joined }
import ./bookings { Proposal }
import ./builds { Settings }
import ./crew { ContractorDetails }
import ./delays
import ./free_days
import ./jobs { JobDates, JobDetails }
import ./plan { Label, Link, WaitDays, WorkDays, address }
import ./records { Effect, Record }
import ./schedule { JobRow, Schedule }

pub fn contact(name: Label, trade: Label, email: Str? = none) -> ContractorDetails {
  ContractorDetails { name, trade, email: address(email else "{name}@example.com") }
}

// Someone who has joined a build, and their id in its crew.
pub data Hired { client: TestClient, id: Text }

pub fn hire(homeowner: TestClient, build_id: Str, name: Label, trade: Label) -> Hired {
  enlist(homeowner, build_id, joined(name), name, trade: trade)
}

// The same, for someone who already has an account.
pub fn enlist(
  homeowner: TestClient,
  build_id: Str,
  client: TestClient,
  name: Label,
  trade: Label = "Concrete",
) -> Hired {
  id = homeowner.send(Server.crew.invite(build_id, contact(name, trade)))
  client.send(Server.crew.answer(build_id, true))
  Hired { client, id }
}

// Ann's build, and its crew.
pub data Project { id: Text, ann: TestClient, cal: Hired, fay: Hired, eli: Hired }

pub type Person = ann | cal | fay | eli

pub fn Project.client_of(self, person: Person) -> TestClient {
  match person {
    :ann => @ann
    :cal => @cal.client
    :fay => @fay.client
    :eli => @eli.client
  }
}

pub fn staffed_project(zone: Str = "UTC") -> Project {
  ann = joined("ann")
  id = ann.send(Server.builds.create(zone, "Cottage"))
  (cal, fay) = (hire(ann, id, "cal", "Concrete"), hire(ann, id, "fay", "Carpenter"))
  Project { id, ann, cal, fay, eli: hire(ann, id, "eli", "Electrician") }
}

pub fn job_for(
  contractor: Hired,
  title: Label,
  length: WorkDays = 1,
  after: [(Text, WaitDays)] = [],
) -> JobDetails {
  links = after.map(((job_id, wait)) => Link { job_id, wait })
  JobDetails { title, contractor_id: contractor.id, length, links }
}

pub fn Project.open(self, person: TestClient, path: Str = "") -> BrowserTab {
  person.open_tab("/builds/{@id}{path}")
}

pub fn Project.schedule(self) -> Schedule { @ann.send(Server.schedule.get(@id)) }

pub fn Project.offered_by(self, contractor: Hired) -> List<Day> {
  @schedule().crew.first_where(member => member.id == contractor.id)?.offered else []
}

// The days that this contractor is asked for.
pub fn Project.favor_for(self, contractor: Hired) -> Favor? {
  contractor.client.send(Server.schedule.get(@id)).ripple?.favor
}

// Finds a job by its id or its title.
pub fn Project.job(self, name: Str) -> JobRow {
  copy (@schedule().jobs.first_where(job => job.id == name or job.details.title == name)
    else panic("there's no such job"))
}

pub fn Project.add_job(self, details: JobDetails) -> Text {
  @ann.send(Server.jobs.add(@id, details))
}

pub fn Project.edit_job(self, name: Str, change: fn(edit JobDetails)) {
  job = @job(name)
  var details = copy job.details
  change(edit details)
  shown = Seen.of(@ann.send(Server.jobs.released_by(@id, job.id, details)))
  _ = @ann.send(Server.jobs.update(@id, job.id, shown, Edit.of(job.details, details)))
}

pub fn Project.move_to(self, zone: Str) {
  saved = @ann.send(Server.builds.settings(@id))
  _ = @ann.send(Server.builds.update(@id, Edit.of(saved, Settings { ..saved, zone })))
}

pub fn Project.deleting_build(self) -> ExportCall<()> {
  Server.builds.delete(@id, Seen.of(@schedule().jobs.map(job => job.dates)))
}

pub fn Project.delete_build(self) { @ann.send(@deleting_build()) }

pub fn Project.delete_job(self, title: Str) { @ann.send(Server.jobs.delete(@id, @seen(title))) }

pub fn Project.offer(self, contractor: Hired, days: [Int], is_free: Bool = true) {
  contractor.client.send(Server.free_days.set(@id, contractor.id, in_march(days), is_free))
}

pub fn Project.seen(self, title: Str) -> Seen<JobDates> { Seen.of(@job(title).dates) }

pub fn Project.delay(self, title: Str, setback: Setback, reason: Str = "") {
  @ann.send(Server.delays.record(@id, @seen(title), setback, reason))
}

// The call that takes back the job's first delay.
pub fn Project.taking_back(self, title: Str) -> ExportCall<()> {
  Server.delays.take_back(@id, @seen(title), @job(title).delays[0].id)
}

pub fn Project.take_back(self, title: Str) { @ann.send(@taking_back(title)) }

pub fn Project.releasing(self, title: Str) -> ExportCall<()> {
  Server.bookings.release(@id, @seen(title))
}

pub fn Project.release(self, title: Str) { @ann.send(@releasing(title)) }

pub fn Project.marking_done(self, title: Str) -> ExportCall<()> {
  Server.bookings.mark_done(@id, @seen(title))
}

pub fn Project.mark_done(self, title: Str) { @ann.send(@marking_done(title)) }

// What Ann is shown before she records these days in March.
pub fn Project.effect_of(self, title: Str, days: [Int], is_finished: Bool = false) -> Effect {
  record = Record { days: in_march(days), is_finished }
  :shown(effect) = @ann.send(Server.records.preview(@id, @job(title).id, record))
    else panic("that record would be refused")
  effect
}

// The call that records them, once she has seen what that would do now.
pub fn Project.recording(
  self,
  title: Str,
  days: [Int],
  is_finished: Bool = false,
) -> ExportCall<()> {
  (job, record) = (@job(title), Record { days: in_march(days), is_finished })
  lost: List<Day> = match @ann.send(Server.records.preview(@id, job.id, record)) {
    :shown(effect) => effect.lost
    :refused(_) => []
  }

  Server.records.save(@id, job.id, Seen.of(job.dates.recorded), Seen.of(lost), record)
}

pub fn Project.record(self, title: Str, days: [Int], is_finished: Bool = false) {
  @ann.send(@recording(title, days, is_finished: is_finished))
}

// The call that accepts what's proposed for this job now.
pub fn Project.accepting(self, title: Str) -> ExportCall<()> {
  job = @job(title)
  Server.bookings.accept(@id, Seen.of(Proposal { job_id: job.id, title, days: job.planned }))
}

// Gives each job's status, its days in March and any others that it has reserved, as in
// "proposed 23 holding 11". Its days include those that are recorded.
pub fn Project.outline(self) -> List<Text> {
  @schedule().jobs.map(job => {
    held = job.dates.reserved
    holding = if held.is_empty() or held == job.days { "" } else { " holding{numbers(held)}" }
    "{job.status.name}{numbers(job.days)}{holding}"
  })
}

fn numbers(days: [Int]) -> Text { days.map(day => " {day - march(0)}").join("") }

// The same build as `plan.cottage`: the slab on March 2, the framing on the 8th and 9th, the wiring
// on the 11th and the drywall on the 19th.
pub fn booked_project() -> Project {
  project = staffed_project()
  Project { cal, fay, eli, .. } = project
  project.offer(cal, [2, 3, 4, 10])
  project.offer(fay, [8, 9, 10, 11, 19, 26, 29])
  project.offer(eli, [11, 23, 30])
  slab = project.book(cal, job_for(cal, "Slab"))
  framing = project.book(fay, job_for(fay, "Framing", length: 2, after: [(slab, 4)]))
  wiring = project.book(eli, job_for(eli, "Wiring", after: [(framing, 0)]))
  _ = project.book(fay, job_for(fay, "Drywall", after: [(wiring, 0)]))
  project
}

// The position of one of `booked_project`'s jobs.
pub type InCottage = Int where 0 <= it <= 3

pub fn Project.book(self, contractor: Hired, details: JobDetails) -> Text {
  id = @add_job(details)
  contractor.client.send(@accepting(details.title))
  id
}

// Bo's sauna, which these of the crew join too. He stands where Ann does in these helpers.
pub fn Project.start_sauna(self, joining: [Person]) -> Project {
  bo = joined("bo")
  var sauna = Project { ..self, id: bo.send(Server.builds.create("UTC", "Sauna")), ann: bo }
  if joining.has(:cal) { sauna.cal = enlist(bo, sauna.id, @cal.client, "cal") }
  if joining.has(:fay) { sauna.fay = enlist(bo, sauna.id, @fay.client, "fay") }
  if joining.has(:eli) { sauna.eli = enlist(bo, sauna.id, @eli.client, "eli") }
  sauna
}

// ## Mail

// A checkpoint from after any earlier mail has gone.
pub fn quiet_moment() -> Checkpoint {
  wait(1m)
  checkpoint()
}

// The lines of each mail that they've been sent, without the links.
pub fn mail_to(name: Str, since: Checkpoint) -> List<Text> {
  wait(1m)
  since.outgoing_calls("MAIL {name}@example.com").flat_map(call => {
    call.body.lines()
      .filter(line => not line.is_blank() and not line.starts_with("https://"))
      .map(line => Text(line))
  })
}
