// Which days a job releases when it's shortened. The server releases them, and the page names them
// before it asks.
import ./days { Day }

// The days of a booking beyond the first that its job needs. It has none to release unless all of
// its days suit the job, or the job needs none of them.
pub fn surplus_days(booking: [Day], needed: Size, all_suit: fn() -> Bool) -> [Day] {
  if booking.size > needed and (needed == 0 or all_suit()) { booking[needed..] } else { [] }
}
