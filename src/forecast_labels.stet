// Lemmas for previewing.stet.
part of forecast

// A delay's id and its reason make no difference, so a preview can do without them.
pub proof fn labels_are_ignored(a: Plan, b: Plan, today: Day) {
  require differ_only_in_labels(a, b)
  claim if forecast(a, today) returns one and forecast(b, today) returns other {
    identical(one, other)
  }

  if forecast(a, today) returns one and forecast(b, today) returns other {
    agree_up_to(a, b, today, one, other, a.jobs.size)
  }
}

proof fn agree_up_to(a: Plan, b: Plan, today: Day, one: [Visit], other: [Visit], count: Int) {
  require differ_only_in_labels(a, b) and 0 <= count <= a.jobs.size
  require one.size == a.jobs.size and other.size == b.jobs.size
  require every i, job in a.jobs { identical(one[i], place(a, job, one[..i], today)) }
  require every i, job in b.jobs { identical(other[i], place(b, job, other[..i], today)) }
  claim identical(one[..count], other[..count])

  if count > 0 {
    agree_up_to(a, b, today, one, other, count - 1)
    places_agree(a, b, a.jobs[count - 1], b.jobs[count - 1], one[..count - 1], today)
  }
}

proof fn places_agree(a: Plan, b: Plan, job: Job, twin: Job, earlier: [Visit], today: Day) {
  require differ_only_in_labels(a, b) and are_twins(job, twin)
  claim if place(a, job, earlier, today) returns one
      and place(b, twin, earlier, today) returns other {
    identical(one, other)
  }

  prove days_to_work(job) == days_to_work(twin)
  prove every day: Day {
    could_take(a, job, earlier, today, day) == could_take(b, twin, earlier, today, day)
  }

  prove fits(job, earlier) == fits(twin, earlier)
  prove is_held_up(job, earlier) == is_held_up(twin, earlier)
  prove identical(
    offers_for(a, job).filter(day => could_take(a, job, earlier, today, day)),
    offers_for(b, twin).filter(day => could_take(b, twin, earlier, today, day)),
  )
  prove offers_for(a, job).count(day => could_take(a, job, earlier, today, day))
    == offers_for(b, twin).count(day => could_take(b, twin, earlier, today, day))

  if place(a, job, earlier, today) returns one and place(b, twin, earlier, today) returns other {
    prove one.status == other.status
    prove every day: Day { one.days.has(day) == other.days.has(day) }
    same_members_sorted(one.days, other.days, (x, y) => x < y)
  }
}
