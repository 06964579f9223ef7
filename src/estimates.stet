// A new app version has no history, and a small merchant has little, so their cells' rates are
// estimated. An estimate can be too low, and growth mustn't be blamed for that. So it forgives
// failures in four ways, and `Estimate` has a field for each.
part of baseline

data Estimate {
  rate: F64,

  // These raise the expected failures, so they're the only way that shows in a reply's numbers.
  excuses: Excuses,

  // A slice's extra failures have to exceed its cells' margins, unless it has collapsed.
  margin: Margin,

  // They also have to exceed chance, which includes that of the history behind `rate`.
  basis: Basis,

  // This only bears on a collapse, which is measured from here. It's the highest rate that one of
  // the cell's labels or pairs could account for, with luck.
  highest_rate: F64,
}

// Returns one for each cell, in the same order. Each step only reads those before it.
fn estimate_each(cells: [Cell]) -> List<Estimate> {
  var all = Fit {}
  for cell in cells { all.add(cell, 0.0) }
  older = older_versions(cells)

  // label_rates.stet gives each cell the rate that its labels' histories predict. In a rollout,
  // rollouts.stet then chooses the older versions' rate in its place.
  chosen = choose_rates(cells, rates_from_labels(cells, older, all), older)

  // A slice may usually fail more than its cells' rates say. allowances.stet covers that gap, so it
  // has to wait until those rates are final.
  allowances = allowances_for(cells, older, chosen, all)

  List.filled_by(cells.size, at => Estimate {
    rate: chosen[at].rate,
    excuses: chosen[at].excuses,
    margin: chosen[at].margin
      .at_least(allowances[at].margin)
      .at_least(margin_for_size(cells[at], chosen[at].basis)),
    basis: chosen[at].basis,
    highest_rate: allowances[at].highest_rate,
  })
}

fn Estimate.applied_to(self, cell: Cell) -> Expectation {
  window = cell.window
  estimated = to_millionths(@rate * F64(window.attempts))
  failures = max(estimated, @excuses.failures_in(cell))
  Expectation {
    failures,
    margin: max(as_failures(failures) * @margin.share, F64(window.attempts) * @margin.points),
    variance: @basis.variance(window, failures, estimated),
    excused: as_failures(failures - estimated),
    allowed: allowed_in(cell, failures, @highest_rate),
    uncertain_attempts: if @is_uncertain(cell) { window.attempts } else { 0 },
  }
}

// The cell has outgrown the history that its rate comes from, or is forgiven more than the ordinary
// margin. An excuse counts whether or not it was needed, or the rest of the traffic would be a
// biased sample.
fn Estimate.is_uncertain(self, cell: Cell) -> Bool {
  @basis.growth() > most_growth or @margin.share > drift or @excuses.could_exceed(@rate, cell)
}

// ## Excuses

// A history that's too short to set a rate still excuses failures up to its own. Three can: the
// cell's own, one of its labels', and that of the older versions that it has moved from. This has
// the rates of the last two, or 0 if they excuse nothing.
data Excuses { label_rate: F64, older_rate: F64 }

// None may excuse more than happened, or one failure in two earlier attempts would hide other
// cells' extra failures. `label_rate` has already been held to what happened in all of that label.
fn Excuses.failures_in(self, cell: Cell) -> Millionths {
  Cell { window, history, .. } = cell
  at_own = if history.attempts > 0 { measure(window, history).failures } else { 0 }
  by_own = min(at_own, i128(window.failures) * million)
  by_label = to_millionths(@label_rate * F64(window.attempts))
  by_older = to_millionths(min(@older_rate * F64(window.attempts), F64(window.failures)))
  max(by_own, max(by_label, by_older))
}

fn Excuses.could_exceed(self, rate: F64, cell: Cell) -> Bool {
  F64(cell.history.failures) > rate * F64(cell.history.attempts)
    or @label_rate > rate
    or @older_rate > rate
}

// ## Margins

// How far the true rate may be above an estimate: by a `share` of it, or by some `points`,
// whichever is more. Margins for different reasons don't add up, and the widest applies.
data Margin { share: F64 = drift, points: F64 = 0.0 }

fn Margin.at_least(self, other: Margin) -> Margin {
  Margin { share: max(@share, other.share), points: max(@points, other.points) }
}

// For traffic that's new, or has gained share.
const rough_margin = Margin { share: 0.5 }

// A large cell may fail in a way that its labels don't show, and no others cancel that out.
fn margin_for_size(cell: Cell, basis: Basis) -> Margin {
  is_rough = cell.window.attempts >= enough_for_a_slice and basis is :labels(_)
  if is_rough { rough_margin } else { Margin {} }
}

// ## Chance

// The history that a rate comes from. A growth is the window's attempts for each one in that
// history, and the larger it is, the further that history's luck carries.
type Basis = labels(LabelGrowth) | older_versions(F64)

// The highest growth among a cell's labels, apart from those that have a margin instead. `thin`
// is the same of just the thin histories, including that of all of the traffic.
data LabelGrowth { highest: F64, thin: F64 }

fn Basis.growth(self) -> F64 {
  match self {
    :labels(growth) => growth.highest
    :older_versions(growth) => growth
  }
}

// `expected` includes the excused failures, and `estimated` doesn't.
fn Basis.variance(self, window: Counts, expected: Millionths, estimated: Millionths) -> F64 {
  in_window = count_variance(window, expected)
  match self {
    :labels(growth) => in_window + growth.added_variance(window, estimated)
    :older_versions(growth) => in_window * (1.0 + growth)
  }
}

// If a history is thin, luck can make the estimate far too low, or even 0. So the variance is also
// taken at the rate that's halfway to the actual one.
fn LabelGrowth.added_variance(self, window: Counts, estimated: Millionths) -> F64 {
  halfway = count_variance(window, estimated)
  if_lucky = halfway * (1.0 - halfway / F64(window.attempts))

  // All of the slices share that luck, so half of it keeps false alarms to about one in twenty.
  max(as_failures(estimated) * @highest, if_lucky * @thin / 2.0)
}
