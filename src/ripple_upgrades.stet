// The baselines that earlier releases saved, which the store upgrades as it reads them.
part of ripple

pub Baseline is store.Row {
  version = 3

  fn upgrade(take old: BaselineV2) -> Baseline {
    Baseline { job_id: old.job_id, cause: :delay(old.delay), visits: old.visits, moved: old.moved }
  }
}

data BaselineV2 { job_id: Text, delay: Delay, visits: List<Visit>, moved: List<Text> }

pub BaselineV2 is store.Row {
  version = 2

  // The first version didn't say what had moved. That can still be told of the delayed job, and the
  // jobs that it pushed follow from it.
  fn upgrade(take old: BaselineV1) -> BaselineV2 {
    BaselineV1 { job_id, delay, visits } = take old
    planned: List<Day> = visit_for(visits, job_id)?.days else []
    was_hit = planned.any(day => delay.setback is :overrun(_) or delay.setback.rules_out(day))
    BaselineV2 { job_id, delay, visits, moved: if was_hit { [job_id] } else { [] } }
  }
}

data BaselineV1 { job_id: Text, delay: Delay, visits: List<Visit> }

pub BaselineV1 is store.Row
