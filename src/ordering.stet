// Keeps a plan's jobs in an order in which they can be done.
import ./plan { Job, Link }
import ./rules_spec { are_in_order }

// Each job comes after all those that it's linked to, so none can wait for itself.
pub fn is_ordered(jobs: [Job]) -> Bool {
  claim result == are_in_order(jobs)

  for i, job in jobs {
    if not follows(job, jobs[..i]) { return false }
  }

  true
}

fn follows(job: Job, earlier: [Job]) -> Bool {
  job.links.all(link => earlier.any(other => other.id == link.job_id))
}

// Moves a job down the list only as far as it has to. Returns none if some wait for each other.
pub fn ordered(jobs: [Job]) -> List<Job>? {
  claim if result is some(sorted) { is_ordered(sorted) and is_permutation(sorted, jobs) }

  var placed = List<Job>(), left: List<Job> = copy jobs
  while not left.is_empty() {
    invariant is_ordered(placed) and is_permutation(placed + left, jobs)

    next = try left.find_where(job => follows(job, placed))
    placed.push(left.remove(next))
  }

  placed
}

// Whatever waited for the job now waits for what it did, so the rest stay in order.
pub fn without(jobs: [Job], gone: Job) -> List<Job> {
  spec others = jobs.filter(job => job.id != gone.id)
  claim result.size == others.size
  claim every i, job in others { result[i] == Job { ..job, links: result[i].links } }
  claim every i, job in others { inherits(job.links, gone, result[i].links) }
  claim if is_ordered(jobs) and jobs.first_where(job => job.id == gone.id) == gone {
    is_ordered(result)
  }

  var rest = List<Job>()
  for job in jobs {
    if job.id != gone.id {
      rest.push(Job { ..job, links: links_without(job.links, gone) })
    }
  }

  rest
}

fn links_without(links: [Link], gone: Job) -> List<Link> {
  claim inherits(links, gone, result)

  var kept = links.filter(link => link.job_id != gone.id)
  if not links.any(link => link.job_id == gone.id) { return kept }
  for inherited in gone.links {
    match kept.find_where(link => link.job_id == inherited.job_id) {
      some(at) => kept[at].wait = max(kept[at].wait, inherited.wait)
      none => kept.push(inherited)
    }
  }

  kept
}

// A job keeps its other links, and has those of `gone` too if it waited for that. No wait gets
// shorter, and no link is made up.
spec fn inherits(was: [Link], gone: Job, now: [Link]) -> Bool {
  waited = any link in was { link.job_id == gone.id }
  every link in was { link.job_id == gone.id or waits_for(now, link) }
    and (if waited {
      every link in gone.links { waits_for(now, link) }
    })
    and every link in now {
      (was.has(link) and link.job_id != gone.id) or (waited and gone.links.has(link))
    }
}

spec fn waits_for(links: [Link], wanted: Link) -> Bool {
  any link in links { link.job_id == wanted.job_id and link.wait >= wanted.wait }
}
