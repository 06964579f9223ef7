// Compares a part of the window's traffic with the traffic outside it. Neither test passes if the
// outside is too thin to tell, or has no attempts at all.
import ./baseline { Expectation, as_failures, million }
import ./chance
import ./outages
import ./suspects
import ./tallies { Tally }
import ./traffic { Counts }

// The outside shows next to no rise, and clearly would have if it had been hit like `part`.
pub fn is_spared(outside: Tally, part: Tally) -> Bool {
  claim if result { outside.window.attempts > 0 }
  claim if is_plainly_spared(outside, part) { result }

  proof plain_contrast_shows(outside, part)
  views_of(outside, part).any(view => view.is_spared_beside(part))
}

fn View.is_spared_beside(self, part: Tally) -> Bool {
  spec hit = view_of(part.window, part.expected)
  claim if @is_plainly_apart(hit) { result }

  scale = @scale_to(part) else return false
  extra_if_hit = extra_in(part) / scale
  proof equal_hit_would_show(self, hit, scale, extra_if_hit)
  @extra <= extra_if_hit * spared_share + 2.0 * @variance.sqrt()
    and extra_if_hit - @extra >= @doubt + 3.0 * @variance_if(extra_if_hit).sqrt()
}

// Rates drift, so traffic with up to this share of an outage's rise still counts as spared.
const spared_share = 0.1

// `part` stands out by its margin and `z` standard deviations, even if the outside's rise is
// counted as usual. Or it has collapsed, even if twice that rise is. The doubling stands in for the
// chance in the outside's history, which would hide a total outage if that history is short.
pub fn is_hit_harder(part: Tally, outside: Tally, z: F64) -> Bool {
  claim if result { outside.window.attempts > 0 }

  views_of(outside, part).any(view => {
    scale = view.scale_to(part) else return false
    shared = max(view.extra + view.doubt, 0.0) * scale
    margin = part.expected.margin + shared * baseline.drift
    variance = part.expected.variance
      + shared / 2.0
      + scale * scale * view.variance_if(extra_in(part) / scale)
    if extra_in(part) - shared >= margin + z * variance.sqrt() { return true }

    missed_if_thin = z * (scale * max(extra_in(part), 0.0)).sqrt()
    part.has_collapsed(z, shared: 2.0 * shared + missed_if_thin)
  })
}

// `uncertain` rose by at least a quarter as much as `known`, and neither was hit clearly harder. It
// takes no more, since luck in a short history often hides much of a rise. So can excused failures.
pub fn rose_alike(uncertain: Tally, known: Tally, z: F64) -> Bool {
  view = view_of(uncertain.window, uncertain.expected)
  scale = view.scale_to(known) else return true
  (view.extra + uncertain.expected.excused) * scale >= extra_in(known) * alike_share
    and not is_hit_harder(known, uncertain, z)
    and not is_hit_harder(uncertain, known, z)
}

const alike_share = 0.25

// The part of some traffic whose usual rate is best known.
pub data Sample { window: Counts, history: Counts }

// It can't stand for an outside that shows half of `part`'s rise, counting excused failures. The
// smaller it is, the less evidence of that rise it takes.
pub fn Sample.can_speak_for(self, outside: Tally, part: Tally) -> Bool {
  if @window.attempts == outside.window.attempts { return true }
  view = view_of(outside.window, outside.expected)
  scale = view.scale_to(part) else return true
  shares_rise = view.extra > as_failures(outside.expected.failures) * baseline.drift
    and (view.extra + outside.expected.excused) * scale >= extra_in(part) / 2.0
  if not shares_rise { return true }
  if view.extra > outside.expected.margin + 2.0 * view.variance.sqrt() { return false }
  if not @is_sliver_beside(outside) { return true }

  not @is_sliver_beside(part)
    and not chance.has_clearly_risen(outside.window.minus(@window), outside.history.minus(@history))
}

fn Sample.is_sliver_beside(self, other: Tally) -> Bool {
  10 * @window.attempts < other.window.attempts
}

// How far the failure rate is above what was expected.
pub fn rise(tally: Tally) -> F64 { extra_in(tally) / F64(tally.window.attempts) }

fn extra_in(tally: Tally) -> F64 { view_of(tally.window, tally.expected).extra }

// Some traffic, for comparing. `extra` isn't rounded, since a fraction of a failure matters in thin
// traffic, and `doubt` is how much more of it an estimate that's too high could be hiding.
data View { attempts: F64, usual_successes: F64, extra: F64, variance: F64, doubt: F64 = 0.0 }

fn view_of(window: Counts, expected: Expectation) -> View {
  usual = as_failures(expected.failures)
  View {
    attempts: F64(window.attempts),
    usual_successes: F64(window.attempts) - usual,
    extra: F64(window.failures) - usual,
    variance: expected.variance,
  }
}

// The measured cells are also tried alone, so that one rough estimate can't drown what they show.
// Excused failures keep the outside from being blamed, but are no sign that it was spared.
fn views_of(outside: Tally, part: Tally) -> [View; 2] {
  doubt = outside.expected.margin / 2.0 + outside.expected.excused
  whole = View { ..view_of(outside.window, outside.expected), doubt }
  measured = Sample { window: outside.measured_window, history: outside.measured_history }
  if not measured.can_speak_for(outside, part) { return [whole, whole] }
  [view_of(outside.measured_window, outside.measured_expected), whole]
}

// An outage that hit both alike would give `part` this many times the extra failures. It can add
// the same points to every rate, or take the same share of what would have succeeded, and `part`
// gets the benefit of whichever excuses more. Traffic that always fails can't show an outage.
fn View.scale_to(self, part: Tally) -> F64? {
  if @attempts <= 0.0 or @usual_successes <= 0.0 { return none }
  other = view_of(part.window, part.expected)
  max(other.attempts / @attempts, other.usual_successes / @usual_successes)
}

// The failures that an outage would have added count too, or one lucky attempt would look spared.
fn View.variance_if(self, extra_if_hit: F64) -> F64 { @variance + extra_if_hit }

// ## Lemmas

// `part` is a clear outage that stands apart from the rest of `all`, as `outages` defines those.
pub spec fn stands_apart(part: Tally, all: Tally) -> Bool {
  opaque

  attempts = all.window.attempts - part.window.attempts
  failures = all.window.failures - part.window.failures
  usual = all.expected.failures - part.expected.failures
  all.is_sharp(outages.most_cells)
    and suspects.is_clear(part, outages.most_cells)
    and 10 * (part.window.failures * million - part.expected.failures)
      >= part.window.attempts * million
    and attempts >= part.window.attempts
    and 4 * usual <= attempts * million
    and 200 * (failures * million - usual) <= attempts * million
}

pub proof fn rest_is_plainly_spared(part: Tally, all: Tally, outside: Tally) {
  require identical(outside, all.minus(part))
  claim if stands_apart(part, all) { is_plainly_spared(outside, part) }
}

// The same, once the rest has been worked out.
pub spec fn is_plainly_spared(outside: Tally, part: Tally) -> Bool {
  opaque

  Counts { attempts, failures } = outside.measured_window
  usual = outside.measured_expected
  part.window.failures >= outages.enough_failures
    and part.window.failures * million >= 2 * part.expected.failures
    and 10 * (part.window.failures * million - part.expected.failures)
      >= part.window.attempts * million
    and part.window.attempts <= attempts <= outages.most_attempts
    and attempts == outside.window.attempts
    and 4 * usual.failures <= attempts * million
    and 200 * (failures * million - usual.failures) <= attempts * million
    and 0.0 <= usual.variance <= F64(part.window.failures) * 1.6 + F64(attempts) * 0.6
}

// The same, with room for rounding.
spec fn View.is_plainly_apart(self, hit: View) -> Bool {
  1000.0 <= hit.attempts <= @attempts <= 1e10
    and 0.0 <= hit.usual_successes <= hit.attempts
    and 499.0 <= hit.extra <= 1e10
    and hit.extra >= hit.attempts * 0.099
    and @attempts * 0.74 <= @usual_successes <= @attempts
    and -1e10 <= @extra <= @attempts * 0.0051
    and 0.0 <= @variance <= hit.extra * 3.3 + @attempts * 0.61
    and @doubt == 0.0
}

proof fn plain_contrast_shows(outside: Tally, part: Tally) {
  claim if is_plainly_spared(outside, part) {
    view_of(outside.measured_window, outside.measured_expected)
      .is_plainly_apart(view_of(part.window, part.expected))
  }
}

// Hit like `hit`, the view would have had at least 360 more failures, or 7% of its attempts. That
// dwarfs both its own rise and its noise.
proof fn equal_hit_would_show(view: View, hit: View, scale: F64, extra_if_hit: F64) {
  require identical(
    scale,
    max(hit.attempts / view.attempts, hit.usual_successes / view.usual_successes),
  )
  require identical(extra_if_hit, hit.extra / scale)
  claim if view.is_plainly_apart(hit) {
    view.extra <= extra_if_hit * spared_share + 2.0 * view.variance.sqrt()
      and extra_if_hit - view.extra >= view.doubt + 3.0 * (view.variance + extra_if_hit).sqrt()
  }

  if view.is_plainly_apart(hit) {
    prove 9e-8 <= scale <= 1.36
    prove scale * view.attempts <= hit.attempts * 1.36
    prove 360.0 <= extra_if_hit <= 1e18
    prove extra_if_hit >= hit.extra * 0.73
    prove extra_if_hit >= view.attempts * 0.072
    prove 0.0 <= view.variance + extra_if_hit <= extra_if_hit * 15.0
    prove 0.0 <= (view.variance + extra_if_hit).sqrt() <= extra_if_hit * 0.25
    prove 0.0 <= view.variance.sqrt() <= 1e6
  }
}
