// Works out how many failures each cell would have had at its usual rate. Every cell is judged by
// its own rate, so a shift toward traffic that always fails more creates no extra failures.
import ./slices { SliceKey }
import ./traffic { Cell, Counts }

// Expected failures are fractions. In millionths of a failure, they add up without rounding.
pub type Millionths = i128 where it >= 0
pub const million = 1_000_000

pub data Expectation {
  failures: Millionths = 0,
  estimated: Millionths = 0,  // The part of `failures` that comes from estimated rates.
  variance: F64 = 0.0,  // Of the difference that chance makes between actual and expected failures.
}

pub fn Expectation.plus(self, other: Expectation) -> Expectation {
  Expectation {
    failures: @failures + other.failures,
    estimated: @estimated + other.estimated,
    variance: @variance + other.variance,
  }
}

pub fn as_failures(amount: Millionths) -> F64 { F64(amount) / F64(million) }

// Returns an expectation for each cell, in the same order.
pub fn expectations(cells: [Cell]) -> List<Expectation> {
  require cells.any(cell => cell.history.attempts > 0)

  rates = estimate_rates(cells)
  List.filled_by(cells.size, at => expectation_of(cells[at], rates[at]))
}

// With fewer earlier attempts than this, a cell's rate is too rough to apply to more traffic.
const enough_for_a_cell = 100

fn expectation_of(cell: Cell, estimated_rate: F64) -> Expectation {
  Cell { window, history, .. } = cell
  if window.attempts == 0 { return Expectation {} }
  if history.attempts >= min(window.attempts, enough_for_a_cell) { return measure(window, history) }

  var failures = to_millionths(estimated_rate * F64(window.attempts))

  // Even a short history excuses failures up to its own rate. It mustn't expect more than happened,
  // or one failure in two earlier attempts would hide other cells' extra failures.
  if history.attempts > 0 {
    excused = min(measure(window, history).failures, i128(window.failures) * million)
    failures = max(failures, excused)
  }

  Expectation { failures, estimated: failures, variance: count_variance(window, failures) }
}

// What to expect of `window` at the rate in `history`. A shorter history makes that less certain.
pub fn measure(window: Counts, history: Counts) -> Expectation {
  require history.attempts > 0

  failures = i128(window.attempts) * history.failures * million / history.attempts
  growth = F64(window.attempts) / F64(history.attempts)
  Expectation { failures, variance: count_variance(window, failures) * (1.0 + growth) }
}

// A count's variance is about its mean. Taking the mean halfway between the expected and the actual
// count keeps a few failures from looking impossible where hardly any were expected.
fn count_variance(window: Counts, expected: Millionths) -> F64 {
  (F64(window.failures) + as_failures(expected)) / 2.0
}

fn to_millionths(failures: F64) -> Millionths {
  whole = failures.floor()
  fraction = ((failures - whole) * F64(million)).round()
  i128(whole.to_int() else panic("failures are no more than attempts")) * million
    + (fraction.to_int() else panic("a fraction is under 1"))
}

// ## Estimates
// A new app version has no history, and a small merchant has little. Their cells' rates come from
// what's known of their labels.

// With fewer earlier attempts than this, a slice's rate says next to nothing.
pub const enough_for_a_slice = 30

// Added to both sides of a ratio of failures, so that a small count moves an estimate less.
const smoothing = 2.0

data Fit { history: Counts = Counts {}, predicted: F64 = 0.0 }

// Starts every cell at the overall rate. Then, for each slice in turn, scales its cells' rates to
// predict the failures that the slice really had. This is one round of iterative proportional
// fitting.
fn estimate_rates(cells: [Cell]) -> List<F64> {
  failures = cells.sum(cell => cell.history.failures)
  var rates = List.filled(cells.size, F64(failures) / F64(cells.sum(cell => cell.history.attempts)))
  for shape in slices.shapes {
    var fits = Map<SliceKey, Fit>()
    for at, cell in cells {
      edit fit = fits.get_or_insert(shape.key_of(cell.labels), Fit {})
      fit.history = fit.history.plus(cell.history)
      fit.predicted += rates[at] * F64(cell.history.attempts)
    }

    for at, cell in cells {
      fit = fits[shape.key_of(cell.labels)]
      if fit.history.attempts < enough_for_a_slice { continue }
      scale = (F64(fit.history.failures) + smoothing) / (fit.predicted + smoothing)
      rates[at] = min(rates[at] * scale, 1.0)
    }
  }

  rates
}
