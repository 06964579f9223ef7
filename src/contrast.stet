// Compares a part of the window's traffic with the traffic outside it. Neither test passes if the
// outside is too thin to tell, or has no attempts at all.
import ./baseline { as_failures }
import ./tallies { Tally }

// The outside shows next to no rise, and clearly would have if it had been hit like `part`.
pub fn is_spared(outside: Tally, part: Tally) -> Bool {
  Comparison { extra, extra_if_hit, variance, .. } = compare(outside, part) else return false
  extra <= extra_if_hit * spared_share + 2.0 * variance.sqrt()
    and extra_if_hit - extra >= 3.0 * (variance + extra_if_hit).sqrt()
}

// Rates drift, so traffic with up to this share of an outage's rise still counts as spared.
const spared_share = 0.1

// `part` stands out by its margin and `z` standard deviations, even if the outside's rise is
// counted as usual.
pub fn is_hit_harder(part: Tally, outside: Tally, z: F64) -> Bool {
  Comparison { extra, extra_if_hit, variance, scale } = compare(outside, part) else return false
  shared = max(extra, 0.0) * scale
  margin = part.expected.margin + shared * baseline.drift
  noise = part.expected.variance + shared / 2.0 + scale * scale * (variance + extra_if_hit)
  extra_in(part) - shared >= margin + z * noise.sqrt()
}

// How far the failure rate is above what was expected.
pub fn rise(tally: Tally) -> F64 { extra_in(tally) / F64(tally.window.attempts) }

// Of the outside. An outage that hit both alike would give the part `scale` times its extra
// failures. Those add to the variance too, or one lucky attempt would look spared.
data Comparison { extra: F64, extra_if_hit: F64, variance: F64, scale: F64 }

// Traffic that always fails can't get worse, so it's no more use here than no traffic.
fn compare(outside: Tally, part: Tally) -> Comparison? {
  if usual_successes(outside) <= 0.0 { return none }

  // An outage can add the same points to every rate, or take the same share of what would have
  // succeeded. The part gets the benefit of whichever excuses more.
  scale = max(
    F64(part.window.attempts) / F64(outside.window.attempts),
    usual_successes(part) / usual_successes(outside),
  )

  Comparison {
    extra: extra_in(outside),
    extra_if_hit: extra_in(part) / scale,
    variance: outside.expected.variance,
    scale,
  }
}

// It isn't rounded, since a fraction of a failure matters in thin traffic.
fn extra_in(tally: Tally) -> F64 {
  F64(tally.window.failures) - as_failures(tally.expected.failures)
}

fn usual_successes(tally: Tally) -> F64 {
  F64(tally.window.attempts) - as_failures(tally.expected.failures)
}
