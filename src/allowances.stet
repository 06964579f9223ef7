// A slice may usually fail more than its estimates say, or its history may have been lucky. It
// isn't to blame for those failures, so the slices that overlap it mustn't be either.
part of baseline

// How far a slice may be above its estimates.
data Allowance {
  // The excess may multiply its cells' rates, or add the same points to each. The margin covers
  // both.
  share: F64 = 0.0,
  points: F64 = 0.0,

  // The highest failure rate that its history could account for. A collapse is measured from there.
  highest_rate: F64 = 0.0,
}

// `all` has all of the traffic.
fn allow_for_labels(cells: [Cell], edit estimates: [Estimate], shape: Shape, all: Fit) {
  fits = fits_by_slice(cells, shape, at => estimates[at].rate)
  ordinary = fits.slices.map(fit => fit.allowance(all, is_rollout: false))
  rolling_out = fits.slices.map(fit => fit.allowance(all, is_rollout: true))
  for at, edit estimate in estimates {
    (fit, slice) = (fits.of_cell(at), fits.slice_at[at])
    is_rollout = has_version(shape) and estimate.version.is_rolling_out
    estimate.allow(if is_rollout { rolling_out[slice] } else { ordinary[slice] })
    if not is_rollout { estimate.allow_rate(fit.rate_anywhere(estimate)) }
    if fit.history.attempts > 0 and (is_rollout or fit.has_surged(all.growth())) {
      estimate.has_grown_label = true
    }
  }
}

// When a label grows, so do all of its pairs, and each has only a part of its history. The luck in
// those parts would hide the label's own rise, so they get no allowance for it.
fn allow_for_pairs(
  cells: [Cell],
  older: [Older],
  edit estimates: [Estimate],
  shape: Shape,
  all: Fit,
) {
  fits = fits_by_slice(cells, shape, at => {
    if has_version(shape) { estimates[at].rate_beside(older[at]) } else { estimates[at].rate }
  })

  allowances = fits.slices.map(fit => {
    if fit.has_surged(all.growth()) and gives_usual_rate(fit.history) {
      fit.allowance(all, is_rollout: false)
    } else {
      Allowance {}
    }
  })

  for at, edit estimate in estimates {
    fit = fits.of_cell(at)
    estimate.allow_rate(fit.rate_anywhere(estimate))
    if not estimate.has_grown_label or fit.has_own_risk() {
      estimate.allow(allowances[fits.slice_at[at]])
    }
  }
}

// Its history was worse than its estimates predict. Of so many pairs, some are by chance, so this
// takes three standard deviations, or three times the failures and some other sign.
fn Fit.has_own_risk(self) -> Bool {
  if @is_worse_than_predicted(deviations: 3.0) { return true }
  gives_usual_rate(@history)
    and F64(@history.failures) > 3.0 * @predicted
    and (@is_worse_than_predicted() or not chance.has_risen(@window, @history))
}

fn Estimate.allow_rate(edit self, usual_rate: F64) {
  points = if usual_rate > @rate * (1.0 + drift) { usual_rate - @rate } else { 0.0 }
  @allow(Allowance { points, highest_rate: usual_rate })
}

// A rate that the slice may have in any of its cells, even if it hasn't surged. The labels that its
// history went with take on some of its failures, which leaves its estimates too low elsewhere.
fn Fit.rate_anywhere(self, estimate: Estimate) -> F64 {
  if @window.attempts < enough_for_a_slice { return 0.0 }
  if @has_own_risk() { return min(@history.failure_rate(), @window.failure_rate()) }
  if @history.attempts < enough_for_a_slice
      or @predicted <= 0.0
      or estimate.older_growth is not none {
    return 0.0
  }

  min(@safest_rate * F64(@history.failures) / @predicted, 1.0)
}

fn Estimate.allow(edit self, allowance: Allowance) {
  Allowance { share, points, highest_rate } = allowance
  @error = max(@error, share * (1.0 + drift))
  @least_margin = max(@least_margin, points * (1.0 + drift))
  usual_rate = min(@rate + max(@rate * share, points), 1.0)
  @highest_rate = max(@highest_rate, max(usual_rate, highest_rate))
}

fn Fit.allowance(self, all: Fit, is_rollout: Bool) -> Allowance {
  if @history.attempts == 0 or @window.attempts == 0 { return Allowance {} }
  has_gained_share = is_rollout or @has_surged(all.growth())
  if not has_gained_share and @window.attempts <= @history.attempts { return Allowance {} }

  may_be_luck = not chance.has_clearly_risen(@window, @history)
  highest_rate = @usual_rate(is_put_down_to_luck: may_be_luck)
  if not (has_gained_share and gives_usual_rate(@history)) { return Allowance { highest_rate } }

  // A trial is judged by similar traffic, so luck doesn't excuse it. A version is judged by the
  // older ones unless its history was clearly worse, so luck excuses less.
  is_put_down_to_luck = if is_rollout and not @is_worse_than_predicted() {
    chance.is_within_chance(@window, @history)
  } else {
    may_be_luck and @history.attempts >= more_than_a_trial
  }

  excess = @excess_at(@usual_rate(is_put_down_to_luck), all, is_rollout)
  if excess * (1.0 + drift) <= @expected * drift { return Allowance { highest_rate } }
  share = if @expected > 0.0 { excess / @expected } else { 0.0 }
  Allowance { share, points: excess / F64(@window.attempts), highest_rate }
}

// Its earlier rate, or the window's if the rise to that is put down to a lucky history.
fn Fit.usual_rate(self, is_put_down_to_luck: Bool) -> F64 {
  if is_put_down_to_luck {
    max(@history.failure_rate(), @window.failure_rate())
  } else {
    @history.failure_rate()
  }
}

// How many of its failures above the estimates that rate accounts for.
fn Fit.excess_at(self, usual_rate: F64, all: Fit, is_rollout: Bool) -> F64 {
  var usual = min(usual_rate * F64(@window.attempts), F64(@window.failures))

  // A history that was in riskier traffic accounts for less. But its own failures may be all that
  // makes that traffic look risky, unless the older versions showed it.
  may_be_the_risk = @is_thin() or @history.failure_rate() > 2.0 * all.history.failure_rate()
  if @predicted > 0.0 and (is_rollout or not may_be_the_risk) {
    usual = min(usual, @expected * usual_rate * F64(@history.attempts) / @predicted)
  }

  usual - @expected
}

// The failures beyond the `expected` ones that its labels' `highest_rate` accounts for. If the cell
// has outgrown a history of its own, that decides whether its rise could be luck.
fn allowed_in(cell: Cell, expected: Millionths, highest_rate: F64 = 0.0) -> F64 {
  Cell { window, history, .. } = cell
  var usual = highest_rate * F64(window.attempts)
  if has_outgrown_history(cell) {
    if chance.has_clearly_risen(window, history) { return 0.0 }
    usual = max(usual, F64(window.failures))
  }

  max(usual - as_failures(expected), 0.0)
}
