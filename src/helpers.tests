// What the scenes share. A scene starts on Monday, March 1, 2027.
import calls { Edit }
import server/scenarios { TestClient }
import ../share/days { in_march }
import ./account { joined }
import ./builds
import ./crew { ContractorDetails }
import ./free_days
import ./jobs { JobDetails }
import ./plan { Label, Link, WaitDays, WorkDays, address }
import ./schedule { JobRow, Schedule }

pub fn contact(name: Label, trade: Label, email: Str? = none) -> ContractorDetails {
  ContractorDetails { name, trade, email: address(email else "{name}@example.com") }
}

// Someone who has joined a build, and their id in its crew.
pub data Hired { client: TestClient, id: Text }

pub fn hire(homeowner: TestClient, build_id: Str, name: Label, trade: Label) -> Hired {
  id = homeowner.send(Server.crew.invite(build_id, contact(name, trade)))
  client = joined(name)
  client.send(Server.crew.answer(build_id, true))
  Hired { client, id }
}

// Ann's build, and its crew.
pub data Project { id: Text, ann: TestClient, cal: Hired, fay: Hired, eli: Hired }

pub fn staffed_project(zone: Str = "UTC") -> Project {
  ann = joined("ann")
  id = ann.send(Server.builds.create(zone, "Cottage"))
  (cal, fay) = (hire(ann, id, "cal", "Concrete"), hire(ann, id, "fay", "Carpenter"))
  Project { id, ann, cal, fay, eli: hire(ann, id, "eli", "Electrician") }
}

pub fn job_for(
  contractor: Hired,
  title: Label,
  length: WorkDays = 1,
  after: [(Text, WaitDays)] = [],
) -> JobDetails {
  links = after.map(((job_id, wait)) => Link { job_id, wait })
  JobDetails { title, contractor_id: contractor.id, length, links }
}

pub fn Project.schedule(self) -> Schedule { @ann.send(Server.schedule.get(@id)) }

// Finds a job by its id or its title.
pub fn Project.job(self, name: Str) -> JobRow {
  copy (@schedule().jobs.first_where(job => job.id == name or job.details.title == name)
    else panic("there's no such job"))
}

pub fn Project.add_job(self, details: JobDetails) -> Text {
  @ann.send(Server.jobs.add(@id, details))
}

pub fn Project.edit_job(self, name: Str, change: fn(edit JobDetails)) {
  job = @job(name)
  var details = copy job.details
  change(edit details)
  _ = @ann.send(Server.jobs.update(@id, job.id, Edit.of(job.details, details)))
}

pub fn Project.offer(self, contractor: Hired, days: [Int], is_free: Bool = true) {
  contractor.client.send(Server.free_days.set(@id, contractor.id, in_march(days), is_free))
}
