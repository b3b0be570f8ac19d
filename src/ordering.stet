// Keeps a plan's jobs in an order in which they can be done.
import ./plan { Job }

// Each job comes after all those that it's linked to, so none can wait for itself.
pub fn is_ordered(jobs: [Job]) -> Bool {
  claim result == every i, job in jobs { follows(job, jobs[..i]) }

  for i, job in jobs {
    if not follows(job, jobs[..i]) { return false }
  }

  true
}

fn follows(job: Job, earlier: [Job]) -> Bool {
  job.links.all(link => earlier.any(other => other.id == link.job_id))
}

// Moves a job down the list only as far as it has to. Returns none if some wait for each other.
pub fn ordered(jobs: [Job]) -> List<Job>? {
  claim if result is some(sorted) { is_ordered(sorted) and is_permutation(sorted, jobs) }

  var placed = List<Job>(), left: List<Job> = copy jobs
  while not left.is_empty() {
    invariant is_ordered(placed) and is_permutation(placed + left, jobs)

    next = try left.find_where(job => follows(job, placed))
    placed.push(left.remove(next))
  }

  placed
}

// Whatever waited for the job now waits for what it did, so the rest stay in order.
pub fn without(jobs: [Job], gone: Job) -> List<Job> {
  var rest = jobs.filter(job => job.id != gone.id)
  for edit job in rest {
    if not job.links.any(link => link.job_id == gone.id) { continue }
    job.links.retain(link => link.job_id != gone.id)
    for inherited in gone.links {
      match job.links.find_where(link => link.job_id == inherited.job_id) {
        some(at) => job.links[at].wait = max(job.links[at].wait, inherited.wait)
        none => job.links.push(inherited)
      }
    }
  }

  rest
}
