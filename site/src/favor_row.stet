// The days that would bring the finish forward, and the button with which a contractor offers them.
import widgets/toasts
import ../../share/days { listed }
import ../../share/favor { Favor }
import ../../src/free_days
import ../../src/schedule { Schedule }
import ./job_status { find_job }

// The days that this contractor is asked for, if their visit is the biggest jump.
pub fn favor_for(build: Schedule, contractor_id: Str) -> Favor? {
  spread = try build.ripple
  job = try find_job(build, try spread.biggest_jump?.job_id)
  if job.contractor.id == contractor_id { spread.favor } else { none }
}

// `children` is the sentence. There's no button unless the user may offer the days.
pub view FavorRow(
  build_id: Text,
  contractor_id: Text,
  favor: Favor,
  can_offer: Bool,
  children: view(),
) {
  fn offer() {
    offered = "You've offered {listed(favor.days)}. Nothing is booked until you accept."
    await Server.free_days.set(build_id, contractor_id, favor.days, true)
    toasts.show(offered, kind: :success)
  }

  <p class="row favor">
    <span>children()</span>
    if can_offer {
      <button class="small" on.click={await offer()}>
        if favor.days.size == 1 { "Offer this day" } else { "Offer these days" }
      </button>
    }
  </p>
}
