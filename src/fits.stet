// Compares a slice's earlier failures with those that its cells' estimated rates would have given.
// Each step of estimating a rate goes by such a comparison.
part of baseline

// A slice's traffic, and the failures that the estimates so far would give it: `predicted` in the
// earlier weeks, and `expected` in the window.
data Fit {
  window: Counts = Counts {},
  history: Counts = Counts {},
  predicted: F64 = 0.0,
  expected: F64 = 0.0,
  safest_rate: F64 = 1.0,  // The lowest estimate among its cells that have history.
}

fn Fit.add(edit self, cell: Cell, rate: F64) {
  @window = @window.plus(cell.window)
  @history = @history.plus(cell.history)
  @predicted += rate * F64(cell.history.attempts)
  @expected += rate * F64(cell.window.attempts)
  if cell.history.attempts > 0 { @safest_rate = min(@safest_rate, rate) }
}

fn Fit.growth(self) -> F64 { F64(@window.attempts) / F64(@history.attempts) }

const enough_earlier_failures = 10

// Its history has too few attempts or failures to show how uncertain it is.
fn Fit.is_thin(self) -> Bool {
  @history.attempts < enough_for_a_slice or @history.failures < enough_earlier_failures
}

// The slice has more than twice its earlier share of the traffic. `growth` is that of all of it.
fn Fit.has_doubled_share(self, growth: F64) -> Bool {
  F64(@window.attempts) > 2.0 * growth * F64(@history.attempts)
}

// The same, with enough attempts to matter. A slice with only a few often doubles by chance.
fn Fit.has_surged(self, growth: F64) -> Bool {
  @window.attempts >= enough_for_a_slice and @has_doubled_share(growth)
}

// Four standard errors of the slice's earlier rate, as a share of it.
fn Fit.four_errors(self) -> F64 { 4.0 / (F64(@history.failures) + 1.0).sqrt() }

// How many more failures its history had than were predicted, and that number's standard deviation.
fn Fit.gap(self) -> F64 { F64(@history.failures) - @predicted }
fn Fit.deviation(self) -> F64 { ((F64(@history.failures) + @predicted) / 2.0).sqrt() }

fn Fit.is_worse_than_predicted(self, deviations: F64 = 2.0) -> Bool {
  @gap() > deviations * @deviation()
}

// What to scale its cells' rates by. Adding `smoothing` to both sides of the ratio keeps a small
// count from moving them far.
fn Fit.factor(self, smoothing: F64) -> F64 {
  if @history.attempts < enough_for_a_slice { return 1.0 }
  (F64(@history.failures) + smoothing) / (@predicted + smoothing)
}

// `slice_at` has each cell's position in `slices`, so that its labels are only looked up once.
data Fits { slices: List<Fit>, slice_at: List<Int> }

fn Fits.of_cell(self, at: Int) -> Fit { @slices[@slice_at[at]] }

fn fits_by_slice(cells: [Cell], shape: Shape, rate_at: fn(Int) -> F64) -> Fits {
  var fits = Fits { slices: [], slice_at: [] }, positions = Map<SliceKey, Int>()
  for at, cell in cells {
    position = positions.get_or_insert(shape.key_of(cell.labels), fits.slices.size)
    if position == fits.slices.size { fits.slices.push(Fit {}) }
    fits.slices[position].add(cell, rate_at(at))
    fits.slice_at.push(position)
  }

  fits
}
