// When every payment fails more, every large slice is a suspect. So a label or pair is only singled
// out if other traffic was spared, or the rest was hit clearly less.
import ./contrast { is_hit_harder, is_spared, rise }
import ./suspects { Suspect }
import ./tallies { Tally }

// `shared_rise` is the rise in failure rate that all of the traffic had, or 0 if some was spared.
pub data Spread { singled_out: List<Suspect>, shared_rise: F64 }

// `all` is the unclaimed traffic, and `z` is how many standard deviations chance can account for.
pub fn of(take suspects: List<Suspect>, all: Tally, z: F64) -> Spread {
  var shared_rise = rise(all)
  suspects.retain(suspect => {
    outside = all.minus(suspect.unclaimed)
    if is_spared(outside, suspect.unclaimed) {
      shared_rise = 0.0
    } else if is_hit_harder(suspect.unclaimed, outside, z) {
      shared_rise = min(shared_rise, max(rise(outside), 0.0))
    } else {
      return false
    }

    true
  })

  Spread { singled_out: suspects, shared_rise }
}
