// Works out how many failures each cell would have had at its usual rate. Every cell is judged by
// its own rate, so a shift toward traffic that always fails more creates no extra failures.
part allowances, fits, rollouts

import ./chance { enough_for_a_slice }
import ./outages { most_attempts }
import ./slices { Shape, SliceKey }
import ./traffic { Cell, Counts }

// Expected failures are fractions. In millionths of a failure, they add up without rounding.
pub type Millionths = i128 where it >= 0
pub const million = 1_000_000

pub data Expectation {
  failures: Millionths = 0,
  margin: F64 = 0.0,  // The extra failures that a harmless error in the rate could account for.
  variance: F64 = 0.0,  // Of the difference that chance makes between actual and expected failures.
  excused: F64 = 0.0,  // The part of `failures` that only a short history gives a reason to expect.
  // The extra failures that a label's usual rate or a lucky history could give.
  allowed: F64 = 0.0,
  uncertain_attempts: Int = 0,  // Those whose usual rate isn't well known.
}

pub fn Expectation.plus(self, other: Expectation) -> Expectation {
  Expectation {
    failures: @failures + other.failures,
    margin: @margin + other.margin,
    variance: @variance + other.variance,
    excused: @excused + other.excused,
    allowed: @allowed + other.allowed,
    uncertain_attempts: @uncertain_attempts + other.uncertain_attempts,
  }
}

pub fn Expectation.minus(self, part: Expectation) -> Expectation {
  Expectation {
    failures: @failures - part.failures,
    margin: @margin - part.margin,
    variance: max(@variance - part.variance, 0.0),  // Rounding can leave it just below 0.
    excused: @excused - part.excused,
    allowed: @allowed - part.allowed,
    uncertain_attempts: @uncertain_attempts - part.uncertain_attempts,
  }
}

pub fn as_failures(amount: Millionths) -> F64 { F64(amount) / F64(million) }

// The cell had no failures, or failed no more often than it did in the earlier weeks.
pub spec fn is_no_worse(cell: Cell) -> Bool {
  cell.window.failures == 0
    or (cell.history.attempts > 0
      and cell.window.failures * cell.history.attempts
        <= cell.history.failures * cell.window.attempts)
}

// The cell has 100 earlier attempts, or as many as in the window, so it has a rate of its own.
pub spec fn has_own_rate(cell: Cell) -> Bool {
  cell.history.attempts >= 100 or cell.history.attempts >= cell.window.attempts
}

// The millionths of a failure that the window's attempts come to at the cell's own rate, or 0 if it
// has none.
pub spec fn at_own_rate(cell: Cell) -> Int {
  if cell.history.attempts == 0 or not has_own_rate(cell) { return 0 }
  cell.window.attempts * cell.history.failures * million / cell.history.attempts
}

// `failures` is what the cells' own rates give, rounded up. It may be more if some have none.
pub spec fn is_expected_of(failures: Int, cells: [Cell]) -> Bool {
  opaque

  usual = cells.sum(at_own_rate)
  failures * million >= usual and (not cells.all(has_own_rate) or (failures - 1) * million < usual)
}

// A cell that has a rate of its own is expected to fail at just that rate.
pub spec fn Expectation.suits(self, cell: Cell) -> Bool {
  if has_own_rate(cell) { @failures == at_own_rate(cell) } else { true }
}

// The margin is at most a tenth of the expected failures, and the variance is at most the expected
// and the actual ones together, apart from the rounding of `steps` additions.
pub spec fn Expectation.is_sharp(self, window: Counts, steps: Int) -> Bool {
  0 <= steps <= outages.most_cells
    and window.attempts <= most_attempts
    and @failures <= window.attempts * million
    and 0.0 <= @margin <= F64(@failures) * 1e-7 + F64(steps) * 1e-4
    and 0.0 <= @variance <= F64(window.failures) + F64(@failures) * 1e-6 + F64(steps) * 1e-4
}

// The same, of one cell, whose own rounding leaves room for that of an addition.
pub spec fn Expectation.is_sharp_for(self, window: Counts) -> Bool {
  window.attempts <= most_attempts
    and @failures <= window.attempts * million
    and 0.0 <= @margin <= F64(@failures) * 1e-7 + 5e-5
    and 0.0 <= @variance <= F64(window.failures) + F64(@failures) * 1e-6 + 5e-5
}

// The history is at least as large as the window, which is what keeps the variance small.
pub spec fn is_ample(window: Counts, history: Counts) -> Bool {
  window.attempts <= history.attempts and window.attempts <= most_attempts
}

// Returns an expectation for each cell, in the same order.
pub fn expectations(cells: [Cell]) -> List<Expectation> {
  require cells.any(cell => cell.history.attempts > 0)
  claim result.size == cells.size
  claim every at, cell in cells {
    if is_no_worse(cell) { result[at].failures >= cell.window.failures * million }
  }

  claim every at, cell in cells { result[at].suits(cell) }
  claim every at, cell in cells {
    if is_ample(cell.window, cell.history) { result[at].is_sharp_for(cell.window) }
  }

  estimates = estimate_rates(cells)
  List.filled_by(cells.size, at => expectation_of(cells[at], estimates[at]))
}

// With fewer earlier attempts than this, a cell's rate is too rough to apply to more traffic.
const enough_for_a_cell = 100

// The cell is expected to fail at its own earlier rate, and not at an estimate.
pub fn is_measured(cell: Cell) -> Bool {
  cell.history.attempts >= min(cell.window.attempts, enough_for_a_cell)
}

fn expectation_of(cell: Cell, estimate: Estimate) -> Expectation {
  claim if is_no_worse(cell) { result.failures >= cell.window.failures * million }
  claim result.suits(cell)
  claim if is_ample(cell.window, cell.history) { result.is_sharp_for(cell.window) }

  Cell { window, history, .. } = cell
  if window.attempts == 0 { return Expectation {} }
  uncertain_attempts = if is_uncertain(cell, estimate) { window.attempts } else { 0 }
  if is_measured(cell) {
    measured = measure(window, history)
    return Expectation {
      ..measured,
      allowed: allowed_in(cell, measured.failures),
      uncertain_attempts,
    }
  }

  estimated = to_millionths(estimate.rate * F64(window.attempts))
  var failures = max(estimated, to_millionths(estimate.excusable * F64(window.attempts)))

  // Even a short history excuses failures up to its own rate. It mustn't expect more than happened,
  // or one failure in two earlier attempts would hide other cells' extra failures.
  if history.attempts > 0 {
    excusable = min(measure(window, history).failures, i128(window.failures) * million)
    failures = max(failures, excusable)
  }

  // So does the short history of the older versions that it has moved from.
  by_older = min(estimate.older_excusable * F64(window.attempts), F64(window.failures))
  failures = max(failures, to_millionths(by_older))

  error = estimate.error_in(cell)
  Expectation {
    failures,
    margin: max(as_failures(failures) * error, F64(window.attempts) * estimate.least_margin),
    variance: count_variance(window, failures) * (1.0 + (estimate.older_growth else 0.0))
      + estimate.history_variance(window, estimated),
    excused: as_failures(failures - estimated),
    allowed: allowed_in(cell, failures, estimate.highest_rate),
    uncertain_attempts,
  }
}

// A large cell may fail in a way that its labels don't show, and no others cancel that out.
fn Estimate.error_in(self, cell: Cell) -> F64 {
  is_rough = cell.window.attempts >= enough_for_a_slice and @older_growth is none
  if is_rough { max(@error, rough_error) } else { @error }
}

// What chance in the history adds. If that's thin, luck can make the estimate far too
// low, or even 0, so the variance is also taken at the rate that's halfway to the actual one.
fn Estimate.history_variance(self, window: Counts, estimated: Millionths) -> F64 {
  halfway = count_variance(window, estimated)
  if_lucky = halfway * (1.0 - halfway / F64(window.attempts))

  // All of the slices share that luck, so half of it keeps false alarms to about one in twenty.
  max(as_failures(estimated) * @growth, if_lucky * @thin_growth / 2.0)
}

const most_growth = 10.0

// The cell has a history of its own, but over ten times as many attempts in the window.
fn has_outgrown_history(cell: Cell) -> Bool {
  0.0 < most_growth * F64(cell.history.attempts) < F64(cell.window.attempts)
}

// The cell has outgrown the history that its usual rate comes from, or a short history entitles it
// to more than the ordinary margin. An excuse counts whether or not it was needed, or the rest of
// the traffic would be a biased sample.
fn is_uncertain(cell: Cell, estimate: Estimate) -> Bool {
  if is_measured(cell) { return has_outgrown_history(cell) }

  (estimate.older_growth else estimate.growth) > most_growth
    or estimate.error_in(cell) > drift
    or max(estimate.excusable, estimate.older_excusable) > estimate.rate
    or F64(cell.history.failures) > estimate.rate * F64(cell.history.attempts)
}

// Real rates drift from week to week, so in a large slice even a harmless rise is beyond chance.
pub const drift = 0.1

// What to expect of `window` at the rate in `history`. A shorter history makes that less certain.
pub fn measure(window: Counts, history: Counts) -> Expectation {
  require history.attempts > 0
  claim if is_ample(window, history) { result.is_sharp_for(window) }

  failures = i128(window.attempts) * history.failures * million / history.attempts
  growth = F64(window.attempts) / F64(history.attempts)
  variance = count_variance(window, failures) * (1.0 + growth)
  Expectation { failures, margin: as_failures(failures) * drift, variance }
}

// A count's variance is about its mean. Taking the mean halfway between the expected and the actual
// count keeps a few failures from looking impossible where hardly any were expected.
fn count_variance(window: Counts, expected: Millionths) -> F64 {
  (F64(window.failures) + as_failures(expected)) / 2.0
}

fn to_millionths(failures: F64) -> Millionths {
  whole = failures.floor()
  fraction = ((failures - whole) * F64(million)).round()
  i128(whole.to_int() else panic("failures are no more than attempts")) * million
    + (fraction.to_int() else panic("a fraction is under 1"))
}

// ## Estimates
// A new app version has no history, and a small merchant has little. Their cells' rates come from
// what's known of their labels, or from the older versions (rollouts.stet).

// One or two failures in under ten attempts may be only a trial, so they give a slice no usual
// rate.
pub fn gives_usual_rate(history: Counts) -> Bool {
  history.attempts >= more_than_a_trial or (history.attempts > 0 and history.failures is not 1..=2)
}

const more_than_a_trial = 10

// How far the true rate may be above an estimate for traffic that's new, or has surged.
const rough_error = 0.5

data Estimate {
  rate: F64,
  error: F64 = drift,  // How far the true rate may be above `rate`, as a share of it.

  // A floor under that, as a rate, since labels can share one lucky history and each lower `rate`.
  least_margin: F64 = 0.0,

  growth: F64 = 0.0,  // The most attempts that one of its other labels has for each earlier one.
  thin_growth: F64 = 0.0,  // The same, of just the thin histories, including that of all traffic.
  excusable: F64 = 0.0,  // The highest rate that one of its labels' short histories excuses.
  highest_rate: F64 = 0.0,  // The highest that one of its labels could account for, with luck.
  has_grown_label: Bool = false,  // One of its labels has surged, or is rolling out.
  version: Version = Version {},

  // If `rate` was measured on older versions, how many times their history it's stretched over.
  older_growth: F64? = none,
  older_excusable: F64 = 0.0,  // Their rate, if their history is too short for that.
}

// A short history moves an estimate too little, or not at all. So if it has clearly more failures
// than predicted, it excuses failures as a cell's does: up to its own rate, and what happened.
fn Fit.excusable_rate(self) -> F64 {
  is_short = @history.attempts < enough_for_a_slice or @predicted < 2.0
  if not (is_short and @is_worse_than_predicted() and @window.attempts > 0) { return 0.0 }
  min(@history.failure_rate(), @window.failure_rate())
}

// Labels that go together settle in a few rounds. The limit bounds the time that it can take.
const most_refits = 10

// Starts every cell at the overall rate. Then, for each slice in turn, scales its cells' rates to
// predict the failures that the slice really had. This is iterative proportional fitting.
fn estimate_rates(cells: [Cell]) -> List<Estimate> {
  var all = Fit {}
  for cell in cells { all.add(cell, 0.0) }
  growth = all.growth()
  rate = all.history.failure_rate()
  thin_growth = if all.is_thin() { growth } else { 0.0 }
  var estimates = List.filled(cells.size, Estimate { rate, thin_growth })
  singles = slices.shapes.filter(shape => shape.second is none)
  pairs = slices.shapes.filter(shape => shape.second is not none)
  older = older_versions(cells)
  for shape in singles {
    if has_version(shape) { judge_versions(cells, older, edit estimates, growth) }
    fits = fits_by_slice(cells, shape, at => estimates[at].rate)
    for at, edit estimate in estimates { estimate.fit_label(shape, fits.of_cell(at), growth) }
  }

  // A label that's fitted early takes on some of the failures of those that it goes with.
  for _ in 0..most_refits {
    var is_settled = true
    for shape in singles {
      fits = fits_by_slice(cells, shape, at => estimates[at].rate)
      for at, edit estimate in estimates {
        if estimate.version.ignores(shape) { continue }
        factor = fits.of_cell(at).factor(later_smoothing)
        if (factor - 1.0).abs() >= drift { is_settled = false }
        estimate.scale(factor)
      }
    }

    if is_settled { break }
  }

  for shape in pairs {
    fits = fits_by_slice(cells, shape, at => estimates[at].rate)
    for at, edit estimate in estimates { estimate.fit_pair(shape, fits.of_cell(at), growth) }
  }

  for at, cell in cells { estimates[at].follow(older[at], cell) }
  for shape in singles { allow_for_labels(cells, edit estimates, shape, all) }
  for shape in pairs { allow_for_pairs(cells, older, edit estimates, shape, all) }

  estimates
}

// Adding `smoothing` to both sides of the ratio keeps a small count from moving the rate far.
fn Fit.factor(self, smoothing: F64) -> F64 {
  if @history.attempts < enough_for_a_slice { return 1.0 }
  (F64(@history.failures) + smoothing) / (@predicted + smoothing)
}

// Once its labels are fitted, a slice usually behaves as they predict, so it takes more failures to
// show otherwise.
const later_smoothing = 20.0

fn Estimate.scale(edit self, factor: F64) { @rate = min(@rate * factor, 1.0) }

// The errors of many small labels cancel out while each keeps its share of the traffic, so they
// count as chance. If one surges, all of its cells share its error, and that needs a margin.
fn Estimate.fit_label(edit self, shape: Shape, fit: Fit, growth: F64) {
  if not @version.ignores(shape) { @scale(fit.factor(smoothing: 1.0)) }
  @excusable = max(@excusable, fit.excusable_rate())
  if has_version(shape) and @version.is_rolling_out {
    @error = max(@error, @version.error)
  } else if fit.history.attempts < enough_for_a_slice {
    @error = max(@error, rough_error)
  } else if fit.has_doubled_share(growth) {
    @error = max(@error, max(fit.four_errors(), rough_error))
    @least_margin = max(@least_margin, @rate * fit.four_errors())
  } else {
    @growth = max(@growth, fit.growth())
    if fit.is_thin() { @thin_growth = max(@thin_growth, fit.growth()) }
  }
}

fn Estimate.fit_pair(edit self, shape: Shape, fit: Fit, growth: F64) {
  if not @version.ignores(shape) { @scale(fit.factor(later_smoothing)) }
  if not has_version(shape) and fit.has_surged(growth) { @error = max(@error, rough_error) }
}
