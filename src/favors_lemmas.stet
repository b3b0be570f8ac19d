// What follows from the claims in favors.stet, and the lemmas that they need.
part of favors

// If two builds have the same schedule, the others' spare days can't change what a contractor is
// asked for, or whether they're asked at all.
pub proof fn spare_days_change_no_favor(a: Plan, b: Plan, asked: Job, today: Day) {
  require a.jobs.first_where(it => it.id == asked.id) == asked
  require identical(forecast.forecast(a, today), forecast.forecast(b, today))
  require differ_only_in_spare_days(a, b, forecast.forecast(a, today), asked.contractor_id)
  claim if for_contractor(a, asked.id, today) returns one
      and for_contractor(b, asked.id, today) returns other {
    one == other
  }

  if as_known_to(a, asked.contractor_id, today) returns one
      and as_known_to(b, asked.contractor_id, today) returns other {
    prove every i in 0..one.crew.size { one.crew[i].offered == other.crew[i].offered } by {
      same_members_sorted(one.crew[i].offered, other.crew[i].offered, (x, y) => x < y)
    }

    prove identical(one, other)
  }
}

proof fn has_only_known_days(plan: Plan, visits: [Visit], asked: Job, known: Plan, day: Day) {
  require hides_spare_days(plan, visits, asked.contractor_id, known)
  claim if could_be_worked(known, day) {
    offers_for(plan, asked).has(day) or is_on_schedule(plan, visits, day)
  }
}

proof fn ends_on_its_own_days(
  plan: Plan,
  id: Str,
  extra: [Day],
  helped: Plan,
  today: Day,
  last: Day,
) {
  require adds_offer(plan, id, extra, helped)
  require forecast.finish(forecast.forecast(helped, today)) == last
  claim extra.has(last) or could_be_worked(plan, last)

  prove could_be_worked(helped, last)
}
