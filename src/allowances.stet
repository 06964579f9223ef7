// The last step of an estimate. A slice may usually fail more than its cells' rates say, or its
// history may have been lucky. It isn't to blame for those failures, so the slices that overlap it
// mustn't be either. This changes no rate, and no expected failures.
part of baseline

// What a cell is allowed for the labels and pairs that it's in. The fields are as in `Estimate`.
data Allowance { margin: Margin = Margin {}, highest_rate: F64 = 0.0 }

// How far one slice's usual rate may be above its cells' rates. That may multiply each by a `share`
// more, or add the same `points` to each, so their margins cover both. `highest_rate` is the most
// that its history could account for.
data Excess { share: F64 = 0.0, points: F64 = 0.0, highest_rate: F64 = 0.0 }

// `rate` is the cell's.
fn Allowance.cover(edit self, excess: Excess, rate: F64) {
  Excess { share, points, highest_rate } = excess
  @margin =
    @margin.at_least(Margin { share: share * (1.0 + drift), points: points * (1.0 + drift) })
  usual_rate = min(rate + max(rate * share, points), 1.0)
  @highest_rate = max(@highest_rate, max(usual_rate, highest_rate))
}

// Returns one for each cell, in the same order. `all` has all of the traffic.
fn allowances_for(cells: [Cell], older: [Older], rates: [ChosenRate], all: Fit) -> List<Allowance> {
  var allowances = List.filled(cells.size, Allowance {})
  var has_gaining_label = List.filled(cells.size, false)
  for shape in slices.single_shapes {
    fits = fits_by_slice(cells, shape, at => rates[at].rate)
    ordinarily = fits.slices.map(fit => fit.excess(all, is_rollout: false))
    in_rollout = fits.slices.map(fit => fit.excess(all, is_rollout: true))
    for at, chosen in rates {
      (fit, slice) = (fits.of_cell(at), fits.slice_at[at])
      is_rollout = has_version(shape) and chosen.is_in_rollout()
      if is_rollout {
        allowances[at].cover(in_rollout[slice], chosen.rate)
      } else {
        allowances[at].cover(ordinarily[slice], chosen.rate)
        allowances[at].cover(fit.excess_anywhere(chosen), chosen.rate)
      }

      if fit.history.attempts > 0 and fit.has_gained_share(all, is_rollout) {
        has_gaining_label[at] = true
      }
    }
  }

  for shape in slices.pair_shapes {
    fits = fits_by_slice(cells, shape, at => {
      if has_version(shape) { rates[at].rate_beside(older[at]) } else { rates[at].rate }
    })

    excesses = fits.slices.map(fit => fit.excess_as_pair(all))
    for at, chosen in rates {
      fit = fits.of_cell(at)
      allowances[at].cover(fit.excess_anywhere(chosen), chosen.rate)

      // When a label gains share, so do all of its pairs, and each has only a part of its history.
      // The luck in those parts would hide the label's own rise, so they get no allowance for it.
      if not has_gaining_label[at] or fit.has_own_risk() {
        allowances[at].cover(excesses[fits.slice_at[at]], chosen.rate)
      }
    }
  }

  allowances
}

// ## A slice that spreads into other cells

// Its history was worse than its estimates predict. Of so many pairs, some are by chance, so this
// takes three standard deviations, or three times the failures and some other sign.
fn Fit.has_own_risk(self) -> Bool {
  if @is_worse_than_predicted(deviations: 3.0) { return true }
  gives_usual_rate(@history)
    and F64(@history.failures) > 3.0 * @predicted
    and (@is_worse_than_predicted() or not chance.has_risen(@window, @history))
}

fn Fit.excess_anywhere(self, chosen: ChosenRate) -> Excess {
  usual_rate = @rate_anywhere(chosen.basis)
  points = if usual_rate > chosen.rate * (1.0 + drift) { usual_rate - chosen.rate } else { 0.0 }
  Excess { points, highest_rate: usual_rate }
}

// A rate that the slice may have in any of its cells, even if it hasn't surged. The labels that its
// history went with take on some of its failures, which leaves its estimates too low elsewhere.
fn Fit.rate_anywhere(self, basis: Basis) -> F64 {
  if @window.attempts < enough_for_a_slice { return 0.0 }
  if @has_own_risk() { return min(@history.failure_rate(), @window.failure_rate()) }
  if @history.attempts < enough_for_a_slice or @predicted <= 0.0 or basis is :older_versions(_) {
    return 0.0
  }

  min(@safest_rate * F64(@history.failures) / @predicted, 1.0)
}

// ## A slice that has grown

fn Fit.has_gained_share(self, all: Fit, is_rollout: Bool) -> Bool {
  is_rollout or @has_surged(all.growth())
}

fn Fit.excess_as_pair(self, all: Fit) -> Excess {
  if not (@has_surged(all.growth()) and gives_usual_rate(@history)) { return Excess {} }
  @excess(all, is_rollout: false)
}

// Any growth bears on a collapse, but only a gain in share widens a margin.
fn Fit.excess(self, all: Fit, is_rollout: Bool) -> Excess {
  if @history.attempts == 0 or @window.attempts == 0 { return Excess {} }
  has_gained_share = @has_gained_share(all, is_rollout)
  if not has_gained_share and @window.attempts <= @history.attempts { return Excess {} }

  may_be_luck = not chance.has_clearly_risen(@window, @history)
  highest_rate = @usual_rate(is_put_down_to_luck: may_be_luck)
  if not (has_gained_share and gives_usual_rate(@history)) { return Excess { highest_rate } }

  // A trial is judged by similar traffic, so luck doesn't excuse it. A version is judged by the
  // older ones unless its history was clearly worse, so luck excuses less.
  is_put_down_to_luck = if is_rollout and not @is_worse_than_predicted() {
    chance.is_within_chance(@window, @history)
  } else {
    may_be_luck and @history.attempts >= more_than_a_trial
  }

  extra = @extra_failures_at(@usual_rate(is_put_down_to_luck), all, is_rollout)
  if extra * (1.0 + drift) <= @expected * drift { return Excess { highest_rate } }
  share = if @expected > 0.0 { extra / @expected } else { 0.0 }
  Excess { share, points: extra / F64(@window.attempts), highest_rate }
}

// Its earlier rate, or the window's if the rise to that is put down to a lucky history.
fn Fit.usual_rate(self, is_put_down_to_luck: Bool) -> F64 {
  if is_put_down_to_luck {
    max(@history.failure_rate(), @window.failure_rate())
  } else {
    @history.failure_rate()
  }
}

// How many of its failures above the estimates that rate accounts for.
fn Fit.extra_failures_at(self, usual_rate: F64, all: Fit, is_rollout: Bool) -> F64 {
  var usual = min(usual_rate * F64(@window.attempts), F64(@window.failures))

  // A history that was in riskier traffic accounts for less. But its own failures may be all that
  // makes that traffic look risky, unless the older versions showed it.
  may_be_the_risk = @is_thin() or @history.failure_rate() > 2.0 * all.history.failure_rate()
  if @predicted > 0.0 and (is_rollout or not may_be_the_risk) {
    usual = min(usual, @expected * usual_rate * F64(@history.attempts) / @predicted)
  }

  usual - @expected
}
