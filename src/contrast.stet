// Compares a part of the window's traffic with the traffic outside it. Neither test passes if the
// outside is too thin to tell, or has no attempts at all.
import ./baseline { Expectation, as_failures }
import ./tallies { Tally }
import ./traffic { Counts }

// The outside shows next to no rise, and clearly would have if it had been hit like `part`.
pub fn is_spared(outside: Tally, part: Tally) -> Bool {
  claim if result { outside.window.attempts > 0 }

  views_of(outside).any(view => {
    extra_if_hit = extra_in(part) / (view.scale_to(part) else return false)
    view.extra <= extra_if_hit * spared_share + 2.0 * view.variance.sqrt()
      and extra_if_hit - view.extra >= view.doubt + 3.0 * view.variance_if(extra_if_hit).sqrt()
  })
}

// Rates drift, so traffic with up to this share of an outage's rise still counts as spared.
const spared_share = 0.1

// `part` stands out by its margin and `z` standard deviations, even if the outside's rise is
// counted as usual.
pub fn is_hit_harder(part: Tally, outside: Tally, z: F64) -> Bool {
  claim if result { outside.window.attempts > 0 }

  views_of(outside).any(view => {
    scale = view.scale_to(part) else return false
    shared = max(view.extra + view.doubt, 0.0) * scale
    margin = part.expected.margin + shared * baseline.drift
    variance = part.expected.variance
      + shared / 2.0
      + scale * scale * view.variance_if(extra_in(part) / scale)
    extra_in(part) - shared >= margin + z * variance.sqrt()
  })
}

// How far the failure rate is above what was expected.
pub fn rise(tally: Tally) -> F64 { extra_in(tally) / F64(tally.window.attempts) }

fn extra_in(tally: Tally) -> F64 { view_of(tally.window, tally.expected).extra }

// Some traffic, for comparing. `extra` isn't rounded, since a fraction of a failure matters in thin
// traffic, and `doubt` is how much more of it an estimate that's too high could be hiding.
data View { attempts: F64, usual_successes: F64, extra: F64, variance: F64, doubt: F64 = 0.0 }

fn view_of(window: Counts, expected: Expectation) -> View {
  usual = as_failures(expected.failures)
  View {
    attempts: F64(window.attempts),
    usual_successes: F64(window.attempts) - usual,
    extra: F64(window.failures) - usual,
    variance: expected.variance,
  }
}

// The measured cells are also tried alone, so that one rough estimate can't drown what they show.
fn views_of(outside: Tally) -> [View; 2] {
  [
    view_of(outside.measured_window, outside.measured_expected),
    View { ..view_of(outside.window, outside.expected), doubt: outside.expected.margin / 2.0 },
  ]
}

// An outage that hit both alike would give `part` this many times the extra failures. It can add
// the same points to every rate, or take the same share of what would have succeeded, and `part`
// gets the benefit of whichever excuses more. Traffic that always fails can't show an outage.
fn View.scale_to(self, part: Tally) -> F64? {
  if @attempts <= 0.0 or @usual_successes <= 0.0 { return none }
  other = view_of(part.window, part.expected)
  max(other.attempts / @attempts, other.usual_successes / @usual_successes)
}

// The failures that an outage would have added count too, or one lucky attempt would look spared.
fn View.variance_if(self, extra_if_hit: F64) -> F64 { @variance + extra_if_hit }
