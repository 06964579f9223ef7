// Works out how many failures each cell would have had at its usual rate. Every cell is judged by
// its own rate, so a shift toward traffic that always fails more creates no extra failures.
//
// A cell with enough history is *measured*, and the rest are *estimated*. estimates.stet says how,
// and how the other parts fit together.
part allowances, estimates, fits, label_rates, rollouts

import ./chance { enough_for_a_slice }
import ./outages { most_attempts }
import ./slices { Shape, SliceKey }
import ./traffic { Cell, Counts }

// Expected failures are fractions. In millionths of a failure, they add up without rounding.
pub type Millionths = i128 where it >= 0
pub const million = 1_000_000

pub data Expectation {
  failures: Millionths = 0,
  margin: F64 = 0.0,  // The extra failures that a harmless error in the rate could account for.
  variance: F64 = 0.0,  // Of the difference that chance makes between actual and expected failures.
  excused: F64 = 0.0,  // The part of `failures` that only a short history gives a reason to expect.
  // The extra failures that a label's usual rate or a lucky history could give. They only keep a
  // rise from counting as a collapse.
  allowed: F64 = 0.0,
  uncertain_attempts: Int = 0,  // Those whose usual rate isn't well known.
}

pub fn Expectation.plus(self, other: Expectation) -> Expectation {
  Expectation {
    failures: @failures + other.failures,
    margin: @margin + other.margin,
    variance: @variance + other.variance,
    excused: @excused + other.excused,
    allowed: @allowed + other.allowed,
    uncertain_attempts: @uncertain_attempts + other.uncertain_attempts,
  }
}

pub fn Expectation.minus(self, part: Expectation) -> Expectation {
  Expectation {
    failures: @failures - part.failures,
    margin: @margin - part.margin,
    variance: max(@variance - part.variance, 0.0),  // Rounding can leave it just below 0.
    excused: @excused - part.excused,
    allowed: @allowed - part.allowed,
    uncertain_attempts: @uncertain_attempts - part.uncertain_attempts,
  }
}

pub fn as_failures(amount: Millionths) -> F64 { F64(amount) / F64(million) }

// The cell had no failures, or failed no more often than it did in the earlier weeks.
pub spec fn is_no_worse(cell: Cell) -> Bool {
  cell.window.failures == 0
    or (cell.history.attempts > 0
      and cell.window.failures * cell.history.attempts
        <= cell.history.failures * cell.window.attempts)
}

// The cell has 100 earlier attempts, or as many as in the window, so it has a rate of its own.
pub spec fn has_own_rate(cell: Cell) -> Bool {
  cell.history.attempts >= 100 or cell.history.attempts >= cell.window.attempts
}

// The millionths of a failure that the window's attempts come to at the cell's own rate, or 0 if it
// has none.
pub spec fn at_own_rate(cell: Cell) -> Int {
  if cell.history.attempts == 0 or not has_own_rate(cell) { return 0 }
  cell.window.attempts * cell.history.failures * million / cell.history.attempts
}

// `failures` is what the cells' own rates give, rounded up. It may be more if some have none.
pub spec fn is_expected_of(failures: Int, cells: [Cell]) -> Bool {
  opaque

  usual = cells.sum(at_own_rate)
  failures * million >= usual and (not cells.all(has_own_rate) or (failures - 1) * million < usual)
}

// A cell that has a rate of its own is expected to fail at just that rate.
pub spec fn Expectation.suits(self, cell: Cell) -> Bool {
  if has_own_rate(cell) { @failures == at_own_rate(cell) } else { true }
}

// The margin is at most a tenth of the expected failures, and the variance is at most the expected
// and the actual ones together, apart from the rounding of `steps` additions.
pub spec fn Expectation.is_sharp(self, window: Counts, steps: Int) -> Bool {
  0 <= steps <= outages.most_cells
    and window.attempts <= most_attempts
    and @failures <= window.attempts * million
    and 0.0 <= @margin <= F64(@failures) * 1e-7 + F64(steps) * 1e-4
    and 0.0 <= @variance <= F64(window.failures) + F64(@failures) * 1e-6 + F64(steps) * 1e-4
}

// The same, of one cell, whose own rounding leaves room for that of an addition.
pub spec fn Expectation.is_sharp_for(self, window: Counts) -> Bool {
  window.attempts <= most_attempts
    and @failures <= window.attempts * million
    and 0.0 <= @margin <= F64(@failures) * 1e-7 + 5e-5
    and 0.0 <= @variance <= F64(window.failures) + F64(@failures) * 1e-6 + 5e-5
}

// The history is at least as large as the window, which is what keeps the variance small.
pub spec fn is_ample(window: Counts, history: Counts) -> Bool {
  window.attempts <= history.attempts and window.attempts <= most_attempts
}

// Returns an expectation for each cell, in the same order.
pub fn expectations(cells: [Cell]) -> List<Expectation> {
  require cells.any(cell => cell.history.attempts > 0)
  claim result.size == cells.size
  claim every at, cell in cells {
    if is_no_worse(cell) { result[at].failures >= cell.window.failures * million }
  }

  claim every at, cell in cells { result[at].suits(cell) }
  claim every at, cell in cells {
    if is_ample(cell.window, cell.history) { result[at].is_sharp_for(cell.window) }
  }

  estimates = estimate_each(cells)
  List.filled_by(cells.size, at => expectation_of(cells[at], estimates[at]))
}

// With fewer earlier attempts than this, a cell's rate is too rough to apply to more traffic.
const enough_for_a_cell = 100

// The cell is expected to fail at its own earlier rate, and not at an estimate.
pub fn is_measured(cell: Cell) -> Bool {
  cell.history.attempts >= min(cell.window.attempts, enough_for_a_cell)
}

fn expectation_of(cell: Cell, estimate: Estimate) -> Expectation {
  claim if is_no_worse(cell) { result.failures >= cell.window.failures * million }
  claim result.suits(cell)
  claim if is_ample(cell.window, cell.history) { result.is_sharp_for(cell.window) }

  Cell { window, history, .. } = cell
  if window.attempts == 0 { return Expectation {} }
  if not is_measured(cell) { return estimate.applied_to(cell) }

  measured = measure(window, history)
  Expectation {
    ..measured,
    allowed: allowed_in(cell, measured.failures),
    uncertain_attempts: if has_outgrown_history(cell) { window.attempts } else { 0 },
  }
}

// A usual rate is uncertain if it's applied to over this many times the attempts that it came from.
const most_growth = 10.0

fn has_outgrown_history(cell: Cell) -> Bool {
  0.0 < most_growth * F64(cell.history.attempts) < F64(cell.window.attempts)
}

// The failures beyond the `expected` ones that its labels' `highest_rate` accounts for. If the cell
// has outgrown a history of its own, that decides whether its rise could be luck.
fn allowed_in(cell: Cell, expected: Millionths, highest_rate: F64 = 0.0) -> F64 {
  Cell { window, history, .. } = cell
  var usual = highest_rate * F64(window.attempts)
  if has_outgrown_history(cell) {
    if chance.has_clearly_risen(window, history) { return 0.0 }
    usual = max(usual, F64(window.failures))
  }

  max(usual - as_failures(expected), 0.0)
}

// Real rates drift from week to week, so in a large slice even a harmless rise is beyond chance.
pub const drift = 0.1

// What to expect of `window` at the rate in `history`. A shorter history makes that less certain.
pub fn measure(window: Counts, history: Counts) -> Expectation {
  require history.attempts > 0
  claim if is_ample(window, history) { result.is_sharp_for(window) }

  failures = i128(window.attempts) * history.failures * million / history.attempts
  growth = F64(window.attempts) / F64(history.attempts)
  variance = count_variance(window, failures) * (1.0 + growth)
  Expectation { failures, margin: as_failures(failures) * drift, variance }
}

// A count's variance is about its mean. Taking the mean halfway between the expected and the actual
// count keeps a few failures from looking impossible where hardly any were expected.
fn count_variance(window: Counts, expected: Millionths) -> F64 {
  (F64(window.failures) + as_failures(expected)) / 2.0
}

fn to_millionths(failures: F64) -> Millionths {
  whole = failures.floor()
  fraction = ((failures - whole) * F64(million)).round()
  i128(whole.to_int() else panic("failures are no more than attempts")) * million
    + (fraction.to_int() else panic("a fraction is under 1"))
}

// One or two failures in under ten attempts may be only a trial, so they give a slice no usual
// rate.
pub fn gives_usual_rate(history: Counts) -> Bool {
  history.attempts >= more_than_a_trial or (history.attempts > 0 and history.failures is not 1..=2)
}

const more_than_a_trial = 10
