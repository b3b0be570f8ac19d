// Lemmas for the favor that favors.stet gives a contractor.
part of forecast

// Taking away free days that no job has moves no job.
pub proof fn spare_days_are_ignored(full: Plan, known: Plan, contractor_id: Str, today: Day) {
  require hides_spare_days(full, forecast(full, today), contractor_id, known)
  claim if forecast(full, today) returns one and forecast(known, today) returns other {
    identical(one, other)
  }

  if forecast(full, today) returns one and forecast(known, today) returns other {
    stay_up_to(full, known, contractor_id, today, one, other, full.jobs.size)
  }
}

proof fn stay_up_to(
  full: Plan,
  known: Plan,
  contractor_id: Str,
  today: Day,
  one: [Visit],
  other: [Visit],
  count: Int,
) {
  require hides_spare_days(full, one, contractor_id, known) and 0 <= count <= full.jobs.size
  require one.size == full.jobs.size and other.size == known.jobs.size
  require every i, job in full.jobs { identical(one[i], place(full, job, one[..i], today)) }
  require every i, job in known.jobs { identical(other[i], place(known, job, other[..i], today)) }
  claim identical(one[..count], other[..count])

  if count > 0 {
    stay_up_to(full, known, contractor_id, today, one, other, count - 1)
    place_stays(full, known, full.jobs[count - 1], one[..count - 1], today, one[count - 1])
  }
}

proof fn place_stays(full: Plan, known: Plan, job: Job, earlier: [Visit], today: Day, one: Visit) {
  require identical(full.jobs, known.jobs) and identical(one, place(full, job, earlier, today))
  require every day in offers_for(known, job) { offers_for(full, job).has(day) }
  require every day in offers_for(full, job) {
    if one.days.has(day) { offers_for(known, job).has(day) }
  }

  claim if place(known, job, earlier, today) returns other { identical(one, other) }

  prove every day in offers_for(known, job) {
    could_take(known, job, earlier, today, day) == could_take(full, job, earlier, today, day)
  }

  open = offers_for(full, job).filter(day => could_take(full, job, earlier, today, day))
  fewer = offers_for(known, job).filter(day => could_take(known, job, earlier, today, day))
  kept = open.filter(day => offers_for(known, job).has(day))
  prove every day in fewer { open.has(day) and offers_for(known, job).has(day) }
  prove every day in open {
    if offers_for(known, job).has(day) { fewer.has(day) }
  }

  prove open.strictly_sorted((x, y) => x < y) and fewer.strictly_sorted((x, y) => x < y)
  is_what_is_kept(open, offers_for(known, job), fewer)
  prove fewer == kept
  if one.status is :proposed {
    prove every day in open[..days_to_place(job)] { offers_for(known, job).has(day) }
    keeps_first(open, offers_for(known, job), days_to_place(job))
  }

  if place(known, job, earlier, today) returns other {
    prove one.status == other.status
    prove every day: Day { one.days.has(day) == other.days.has(day) }
    same_members_sorted(one.days, other.days, (x, y) => x < y)
  }
}

proof fn is_what_is_kept(days: [Day], allowed: [Day], fewer: [Day]) {
  require days.strictly_sorted((x, y) => x < y) and fewer.strictly_sorted((x, y) => x < y)
  require every day: Day { fewer.has(day) == (days.has(day) and allowed.has(day)) }
  claim fewer == days.filter(day => allowed.has(day))

  same_members_sorted(fewer, days.filter(day => allowed.has(day)), (x, y) => x < y)
}

proof fn keeps_first(days: [Day], allowed: [Day], count: Int) {
  require 0 <= count <= days.size and every day in days[..count] { allowed.has(day) }

  spec kept = days.filter(day => allowed.has(day))
  claim kept.size >= count and kept[..count] == days[..count]
}
