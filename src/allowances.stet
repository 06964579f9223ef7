// A slice may usually fail more than its estimates say, or its history may have been lucky. It
// isn't to blame for those failures, so the slices that overlap it mustn't be either.
part of baseline

// How far a slice may be above its estimates.
data Allowance {
  // The excess may multiply its cells' rates, or add the same points to each. The margin covers
  // both.
  share: F64 = 0.0,
  points: F64 = 0.0,

  // The highest failure rate that its history could account for. A collapse is measured from there.
  highest_rate: F64 = 0.0,
}

// `growth` is that of all of the traffic.
fn allow_usual_rates(cells: [Cell], edit estimates: [Estimate], shape: Shape, growth: F64) {
  fits = fits_by_slice(cells, estimates, shape)
  for is_rollout in [false, true] {
    if is_rollout and not has_version(shape) { continue }
    allowances = fits.slices.map(fit => fit.allowance(is_rollout, growth))
    for at, edit estimate in estimates {
      if has_version(shape) and estimate.version.is_rolling_out != is_rollout { continue }
      estimate.allow(allowances[fits.slice_at[at]])
    }
  }
}

fn Estimate.allow(edit self, allowance: Allowance) {
  Allowance { share, points, highest_rate } = allowance
  @error = max(@error, share * (1.0 + drift))
  @least_margin = max(@least_margin, points * (1.0 + drift))
  usual_rate = min(@rate + max(@rate * share, points), 1.0)
  @highest_rate = max(@highest_rate, max(usual_rate, highest_rate))
}

fn Fit.allowance(self, is_rollout: Bool, growth: F64) -> Allowance {
  if @history.attempts == 0 or @window.attempts == 0 { return Allowance {} }
  has_outgrown = is_rollout or (@window.attempts >= enough_for_a_slice and @has_surged(growth))
  if not has_outgrown and @window.attempts <= @history.attempts { return Allowance {} }

  may_be_luck = not chance.has_clearly_risen(@window, @history)
  highest_rate = @usual_rate(is_steady: may_be_luck)
  if not (has_outgrown and gives_usual_rate(@history)) { return Allowance { highest_rate } }

  // A version is judged by the older ones, and a trial by similar traffic, so luck excuses less.
  is_steady = if is_rollout {
    is_within_chance(@window, @history)
  } else {
    may_be_luck and @history.attempts >= more_than_a_trial
  }

  excess = @excess_at(@usual_rate(is_steady), is_rollout)
  if excess * (1.0 + drift) <= @expected * drift { return Allowance { highest_rate } }
  share = if @expected > 0.0 { excess / @expected } else { 0.0 }
  Allowance { share, points: excess / F64(@window.attempts), highest_rate }
}

// If the slice `is_steady`, any rise is put down to a lucky history.
fn Fit.usual_rate(self, is_steady: Bool) -> F64 {
  if is_steady {
    max(@history.failure_rate(), @window.failure_rate())
  } else {
    @history.failure_rate()
  }
}

// How many of its failures above the estimates that rate accounts for.
fn Fit.excess_at(self, usual_rate: F64, is_rollout: Bool) -> F64 {
  var usual = min(usual_rate * F64(@window.attempts), F64(@window.failures))

  // A history that was in riskier traffic accounts for less. But a thin one's own failures may be
  // all that makes that traffic look risky, unless the older versions showed it.
  if @predicted > 0.0 and (is_rollout or not @is_thin()) {
    usual = min(usual, @expected * usual_rate * F64(@history.attempts) / @predicted)
  }

  usual - @expected
}

// The failures beyond the `expected` ones that its labels' `highest_rate` accounts for, or luck in
// a history that the cell has far outgrown.
fn allowed_in(cell: Cell, expected: Millionths, highest_rate: F64 = 0.0) -> F64 {
  Cell { window, history, .. } = cell
  var usual = highest_rate * F64(window.attempts)
  if 0.0 < most_growth * F64(history.attempts) < F64(window.attempts)
      and not chance.has_clearly_risen(window, history) {
    usual = max(usual, F64(window.failures))
  }

  max(usual - as_failures(expected), 0.0)
}
