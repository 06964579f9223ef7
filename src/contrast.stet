// Compares a part of the window's traffic with the traffic outside it. Neither test passes if the
// outside is too thin to tell, or has no attempts at all.
import ./baseline { Expectation, as_failures, million }
import ./chance
import ./outages
import ./suspects
import ./tallies { Tally }
import ./traffic { Counts }

// The outside shows next to no rise, and clearly would have if it had been hit like `part`.
pub fn is_spared(outside: Tally, part: Tally) -> Bool {
  claim if result { outside.window.attempts > 0 }
  claim if is_plainly_spared(outside, part) { result }

  proof plain_contrast_shows(outside, part)
  in_any_view(outside, part, view => view.is_spared_beside(part))
}

fn View.is_spared_beside(self, part: Tally) -> Bool {
  spec hit = view_of(part.window, part.expected)
  claim if @is_plainly_apart(hit) { result }

  scale = @scale_to(part) else return false
  extra_if_hit = extra_in(part) / scale
  proof equal_hit_would_show(self, hit, scale, extra_if_hit)
  @extra <= extra_if_hit * spared_share + noise_deviations * @variance.sqrt()
    and extra_if_hit - @extra >= @doubt + telling_deviations * @variance_if(extra_if_hit).sqrt()
}

// Rates drift, so traffic with up to this share of an outage's rise still counts as spared.
const spared_share = 0.1

// A rise in the outside of up to this many standard deviations may be noise.
const noise_deviations = 2.0

// The outside is too thin to tell unless it's this many below what an equal hit would have given
// it.
const telling_deviations = 3.0

// `part` stands out by its margin and `z` standard deviations, even if the outside's rise is
// counted as usual. Or it has collapsed, even if twice that rise is. The doubling stands in for the
// chance in the outside's history, which would hide a total outage if that history is short.
pub fn is_hit_harder(part: Tally, outside: Tally, z: F64) -> Bool {
  claim if result { outside.window.attempts > 0 }

  in_any_view(outside, part, view => {
    scale = view.scale_to(part) else return false
    shared = max(view.extra + view.doubt, 0.0) * scale
    margin = part.expected.margin + shared * baseline.drift
    variance = part.expected.variance
      + shared / 2.0
      + scale * scale * view.variance_if(extra_in(part) / scale)
    if extra_in(part) - shared >= margin + z * variance.sqrt() { return true }

    missed_if_thin = z * (scale * max(extra_in(part), 0.0)).sqrt()
    part.has_collapsed(z, shared: 2.0 * shared + missed_if_thin)
  })
}

// `uncertain` rose by at least a quarter as much as `known`, and neither was hit clearly harder. It
// takes no more, since luck in a short history often hides much of a rise. So can excused failures.
pub fn rose_alike(uncertain: Tally, known: Tally, z: F64) -> Bool {
  view = view_of(uncertain.window, uncertain.expected)
  scale = view.scale_to(known) else return true
  (view.extra + uncertain.expected.excused) * scale >= extra_in(known) * alike_share
    and not is_hit_harder(known, uncertain, z)
    and not is_hit_harder(uncertain, known, z)
}

const alike_share = 0.25

// How far the failure rate is above what was expected.
pub fn rise(tally: Tally) -> F64 { extra_in(tally) / F64(tally.window.attempts) }

fn extra_in(tally: Tally) -> F64 { view_of(tally.window, tally.expected).extra }

// ## When some of the outside can speak for all of it

// The part of the outside whose usual rate is best known.
pub data Sample { window: Counts, history: Counts }

// It can, unless all of the outside shares `part`'s rise. The smaller the sample is, the less
// evidence of that it takes.
pub fn Sample.can_speak_for(self, outside: Tally, part: Tally) -> Bool {
  is_all = @window.attempts == outside.window.attempts
  is_all or not (seems_to_share_rise(outside, part) and @is_outweighed_by(outside, part))
}

// The outside has risen by more than rates drift, and by half as much as `part`, counting excused
// failures.
fn seems_to_share_rise(outside: Tally, part: Tally) -> Bool {
  view = view_of(outside.window, outside.expected)
  scale = view.scale_to(part) else return false
  view.extra > as_failures(outside.expected.failures) * baseline.drift
    and (view.extra + outside.expected.excused) * scale >= extra_in(part) * least_shared_rise
}

const least_shared_rise = 0.5  // As a share of `part`'s.

fn Sample.is_outweighed_by(self, outside: Tally, part: Tally) -> Bool {
  if is_beyond_margin(outside) { return true }
  @is_sliver_beside(outside) and (@is_sliver_beside(part) or @rest_has_clearly_risen(outside))
}

fn is_beyond_margin(tally: Tally) -> Bool {
  extra_in(tally) > tally.expected.margin + noise_deviations * tally.expected.variance.sqrt()
}

fn Sample.rest_has_clearly_risen(self, outside: Tally) -> Bool {
  chance.has_clearly_risen(outside.window.minus(@window), outside.history.minus(@history))
}

// A sample is a sliver beside traffic that has over this many times its attempts.
const sliver_ratio = 10

fn Sample.is_sliver_beside(self, other: Tally) -> Bool {
  sliver_ratio * @window.attempts < other.window.attempts
}

// ## Views

// Some traffic, for comparing. `extra` isn't rounded, since a fraction of a failure matters in thin
// traffic, and `doubt` is how much more of it an estimate that's too high could be hiding.
data View { attempts: F64, usual_successes: F64, extra: F64, variance: F64, doubt: F64 = 0.0 }

fn view_of(window: Counts, expected: Expectation) -> View {
  usual = as_failures(expected.failures)
  View {
    attempts: F64(window.attempts),
    usual_successes: F64(window.attempts) - usual,
    extra: F64(window.failures) - usual,
    variance: expected.variance,
  }
}

// Tries all of the outside, and its measured cells alone if they can speak for it, so that one
// rough estimate can't drown what they show. Excused failures keep the outside from being blamed,
// but are no sign that it was spared.
fn in_any_view(outside: Tally, part: Tally, passes: fn(View) -> Bool) -> Bool {
  measured = Sample { window: outside.measured_window, history: outside.measured_history }
  doubt = outside.expected.margin / 2.0 + outside.expected.excused
  (measured.can_speak_for(outside, part)
      and passes(view_of(outside.measured_window, outside.measured_expected)))
    or passes(View { ..view_of(outside.window, outside.expected), doubt })
}

// An outage that hit both alike would give `part` this many times the extra failures. It can add
// the same points to every rate, or take the same share of what would have succeeded, and `part`
// gets the benefit of whichever excuses more. Traffic that always fails can't show an outage.
fn View.scale_to(self, part: Tally) -> F64? {
  if @attempts <= 0.0 or @usual_successes <= 0.0 { return none }
  other = view_of(part.window, part.expected)
  max(other.attempts / @attempts, other.usual_successes / @usual_successes)
}

// The failures that an outage would have added count too, or one lucky attempt would look spared.
fn View.variance_if(self, extra_if_hit: F64) -> F64 { @variance + extra_if_hit }

// ## Lemmas

// `part` is a clear outage that stands apart from the rest of `all`, as `outages` defines those.
pub spec fn stands_apart(part: Tally, all: Tally) -> Bool {
  opaque

  attempts = all.window.attempts - part.window.attempts
  failures = all.window.failures - part.window.failures
  usual = all.expected.failures - part.expected.failures
  all.is_sharp(outages.most_cells)
    and suspects.is_clear(part, outages.most_cells)
    and 10 * (part.window.failures * million - part.expected.failures)
      >= part.window.attempts * million
    and attempts >= part.window.attempts
    and 4 * usual <= attempts * million
    and 200 * (failures * million - usual) <= attempts * million
}

pub proof fn rest_is_plainly_spared(part: Tally, all: Tally, outside: Tally) {
  require identical(outside, all.minus(part))
  claim if stands_apart(part, all) { is_plainly_spared(outside, part) }
}

// The same, once the rest has been worked out.
pub spec fn is_plainly_spared(outside: Tally, part: Tally) -> Bool {
  opaque

  Counts { attempts, failures } = outside.measured_window
  usual = outside.measured_expected
  part.window.failures >= outages.enough_failures
    and part.window.failures * million >= 2 * part.expected.failures
    and 10 * (part.window.failures * million - part.expected.failures)
      >= part.window.attempts * million
    and part.window.attempts <= attempts <= outages.most_attempts
    and attempts == outside.window.attempts
    and 4 * usual.failures <= attempts * million
    and 200 * (failures * million - usual.failures) <= attempts * million
    and 0.0 <= usual.variance <= F64(part.window.failures) * 1.6 + F64(attempts) * 0.6
}

// The same, with room for rounding.
spec fn View.is_plainly_apart(self, hit: View) -> Bool {
  1000.0 <= hit.attempts <= @attempts <= 1e10
    and 0.0 <= hit.usual_successes <= hit.attempts
    and 499.0 <= hit.extra <= 1e10
    and hit.extra >= hit.attempts * 0.099
    and @attempts * 0.74 <= @usual_successes <= @attempts
    and -1e10 <= @extra <= @attempts * 0.0051
    and 0.0 <= @variance <= hit.extra * 3.3 + @attempts * 0.61
    and @doubt == 0.0
}

proof fn plain_contrast_shows(outside: Tally, part: Tally) {
  claim if is_plainly_spared(outside, part) {
    view_of(outside.measured_window, outside.measured_expected)
      .is_plainly_apart(view_of(part.window, part.expected))
  }
}

// Hit like `hit`, the view would have had at least 360 more failures, or 7% of its attempts. That
// dwarfs both its own rise and its noise.
proof fn equal_hit_would_show(view: View, hit: View, scale: F64, extra_if_hit: F64) {
  require identical(
    scale,
    max(hit.attempts / view.attempts, hit.usual_successes / view.usual_successes),
  )
  require identical(extra_if_hit, hit.extra / scale)
  claim if view.is_plainly_apart(hit) {
    view.extra <= extra_if_hit * spared_share + 2.0 * view.variance.sqrt()
      and extra_if_hit - view.extra >= view.doubt + 3.0 * (view.variance + extra_if_hit).sqrt()
  }

  if view.is_plainly_apart(hit) {
    prove 9e-8 <= scale <= 1.36
    prove scale * view.attempts <= hit.attempts * 1.36
    prove 360.0 <= extra_if_hit <= 1e18
    prove extra_if_hit >= hit.extra * 0.73
    prove extra_if_hit >= view.attempts * 0.072
    prove 0.0 <= view.variance + extra_if_hit <= extra_if_hit * 15.0
    prove 0.0 <= (view.variance + extra_if_hit).sqrt() <= extra_if_hit * 0.25
    prove 0.0 <= view.variance.sqrt() <= 1e6
  }
}
