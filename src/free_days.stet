// The days that a contractor offers to a build.
import calls
import server/backend { Tx, User }
import ../share/days { Day, Days, listed, named }
import ./access
import ./build { Build }
import ./changes
import ./plan { Contractor }
import ./state { State }

pub data OtherBooking { day: Day, build: Text }

// The days that the user has reserved at their other builds, which they can't offer to this one.
export query booked_elsewhere(user: User, db: State, build_id: Text) -> List<OtherBooking> {
  bookings_outside(db, user, access.joined_build(db, user, build_id))
}

fn bookings_outside(db: State, user: User, build: Build) -> List<OtherBooking> {
  access.rivals_of(db, user, build).flat_map(other => {
    reserved = access.jobs_of(user, other).flat_map(job => job.reserved)
    reserved.map(day => OtherBooking { day, build: other.name })
  })
}

// Offers these days or withdraws them. Withdrawing a proposed day is how a contractor turns it
// down.
export mutation set(
  user: User,
  edit db: State,
  edit tx: Tx,
  build_id: Text,
  contractor_id: Text,
  chosen: Days,
  is_free: Bool,
) {
  // An offer is of all those days and no others, none of which has passed. It changes no job.
  claim if succeeds and is_free {
    (old db).saved_build(build_id) is some(was)
      and db.saved_build(build_id) is some(now)
      and identical(now.plan.jobs, was.plan.jobs)
      and every day in chosen {
        day >= was.today(tx.now) and now.plan.offered_by(contractor_id).has(day)
      }
      and every day in now.plan.offered_by(contractor_id) {
        chosen.has(day) or was.plan.offered_by(contractor_id).has(day)
      }
  }

  var build = access.joined_build(db, user, build_id)
  var contractor = access.own_place(user, build, contractor_id)
  today = build.today(tx.now)
  elsewhere = bookings_outside(db, user, build)
  for day in chosen {
    if is_free {
      check_can_offer(day, today, elsewhere)
    } else {
      check_can_withdraw(build, contractor, day)
    }
  }

  changed = chosen.filter(day => contractor.offered.has(day) != is_free)

  // Days that went by unused are dropped here, so that the list doesn't grow for ever.
  kept = contractor.offered.filter(day => {
    not chosen.has(day) and (day >= today or build.plan.job_on(contractor_id, day) is not none)
  })

  contractor.offered = if is_free { (kept + chosen).sorted() } else { kept }
  prove every day in contractor.offered {
    chosen.has(day) or build.plan.offered_by(contractor_id).has(day)
  }

  build.plan.put_contractor(contractor)
  prove identical(build.plan.offered_by(contractor_id), contractor.offered)
  verb = if is_free { "offered" } else { "withdrew" }
  changes.save_free_days(user, edit db, edit tx, build, "{verb} {listed(changed)}")
}

fn check_can_offer(day: Day, today: Day, elsewhere: [OtherBooking]) {
  if day < today { fail calls.invalid("{named(day)} has already passed.") }
  if day > today + days.horizon { fail calls.invalid("You can offer days up to a year ahead.") }
  if elsewhere.first_where(booking => booking.day == day) is some(booking) {
    fail calls.invalid("You're already booked at {booking.build} on {named(day)}.")
  }
}

fn check_can_withdraw(build: Build, contractor: Contractor, day: Day) {
  if build.plan.job_on(contractor.id, day) is some(job) {
    fail calls.invalid(
      "{named(day)} is reserved for “{job.title}”. Ask the homeowner to release it or to record a delay."
    )
  }
}
