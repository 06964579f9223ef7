// The first step of an estimate, which predicts each cell's rate from its labels' histories.
part of baseline

data LabelRate {
  rate: F64,
  growth: LabelGrowth,
  margin: Margin = Margin {},
  excused_rate: F64 = 0.0,  // The highest that one of its labels' short histories excuses.
  version: Version = Version {},
}

// Labels that go together settle in a few rounds. The limit bounds the time that it can take.
const most_refits = 10

// Starts every cell at the rate of `all` of the traffic. Then, for each slice in turn, scales its
// cells' rates to predict the failures that the slice really had. This is iterative proportional
// fitting.
fn rates_from_labels(cells: [Cell], older: [Older], all: Fit) -> List<LabelRate> {
  growth = all.growth()
  var rates = List.filled(cells.size, LabelRate {
    rate: all.history.failure_rate(),
    growth: LabelGrowth { highest: 0.0, thin: if all.is_thin() { growth } else { 0.0 } },
  })

  for shape in slices.single_shapes {
    // A version is judged just before it's fitted, while the rates owe nothing to its history.
    if has_version(shape) {
      versions = judge_versions(cells, older, at => rates[at].rate, growth)
      for at, cell in cells { rates[at].version = versions[cell.labels.app_version] }
    }

    fits = fits_by_slice(cells, shape, at => rates[at].rate)
    for at, edit each in rates { each.fit_label(shape, fits.of_cell(at), growth) }
  }

  // A label that's fitted early takes on some of the failures of those that it goes with.
  for _ in 0..most_refits {
    var is_settled = true
    for shape in slices.single_shapes {
      fits = fits_by_slice(cells, shape, at => rates[at].rate)
      for at, edit each in rates {
        if each.version.ignores(shape) { continue }
        factor = fits.of_cell(at).factor(later_smoothing)
        if (factor - 1.0).abs() >= drift { is_settled = false }
        each.scale(factor)
      }
    }

    if is_settled { break }
  }

  for shape in slices.pair_shapes {
    fits = fits_by_slice(cells, shape, at => rates[at].rate)
    for at, edit each in rates { each.fit_pair(shape, fits.of_cell(at), growth) }
  }

  rates
}

// Once its labels are fitted, a slice usually behaves as they predict, so it takes more failures to
// show otherwise.
const later_smoothing = 20.0

fn LabelRate.scale(edit self, factor: F64) { @rate = min(@rate * factor, 1.0) }

// The errors of many small labels cancel out while each keeps its share of the traffic, so they
// count as chance. If one doubles its share, all of its cells have its error, which needs a margin.
fn LabelRate.fit_label(edit self, shape: Shape, fit: Fit, overall_growth: F64) {
  if not @version.ignores(shape) { @scale(fit.factor(smoothing: 1.0)) }
  @excused_rate = max(@excused_rate, fit.excused_rate())
  if has_version(shape) and @version.is_rolling_out {
    @margin = @margin.at_least(@version.margin())
  } else if fit.history.attempts < enough_for_a_slice {
    @margin = @margin.at_least(rough_margin)
  } else if fit.has_doubled_share(overall_growth) {
    // Labels can share one lucky history and each lower `rate`, so this is in points too.
    luck = Margin { share: fit.four_errors(), points: @rate * fit.four_errors() }
    @margin = @margin.at_least(rough_margin).at_least(luck)
  } else {
    @growth.highest = max(@growth.highest, fit.growth())
    if fit.is_thin() { @growth.thin = max(@growth.thin, fit.growth()) }
  }
}

fn LabelRate.fit_pair(edit self, shape: Shape, fit: Fit, overall_growth: F64) {
  if not @version.ignores(shape) { @scale(fit.factor(later_smoothing)) }
  if not has_version(shape) and fit.has_surged(overall_growth) {
    @margin = @margin.at_least(rough_margin)
  }
}

// A short history moves a rate too little, or not at all. So if it has clearly more failures than
// predicted, it excuses failures as a cell's does: up to its own rate, and what happened.
fn Fit.excused_rate(self) -> F64 {
  is_short = @history.attempts < enough_for_a_slice or @predicted < 2.0
  if not (is_short and @is_worse_than_predicted() and @window.attempts > 0) { return 0.0 }
  min(@history.failure_rate(), @window.failure_rate())
}
