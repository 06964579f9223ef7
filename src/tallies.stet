// Adds up cells, slice by slice.
import ./baseline { Expectation, million }
import ./outages
import ./slices { Shape, Slice, SliceKey }
import ./traffic { Cell, Counts }

pub data RatedCell { cell: read Cell, expected: Expectation }

pub fn RatedCell.is_uncertain(self) -> Bool { @expected.uncertain_attempts > 0 }

pub spec fn RatedCell.excuses_usual_failures(self) -> Bool {
  not baseline.is_no_worse(@cell) or @expected.failures >= @cell.window.failures * million
}

pub spec fn RatedCell.is_sharp(self) -> Bool {
  baseline.is_ample(@cell.window, @cell.history) and @expected.is_sharp_for(@cell.window)
}

// What `outages.has_ample_history` gives, once the cells are rated.
pub spec fn are_sharp(cells: [RatedCell]) -> Bool {
  cells.size <= outages.most_cells
    and cells.sum(rated => rated.cell.window.attempts) <= outages.most_attempts
    and every rated in cells { rated.is_sharp() }
}

pub fn rate(cells: [Cell]) -> List<RatedCell> {
  claim result.map(rated => rated.cell) == cells
  claim every rated in result { rated.excuses_usual_failures() }
  claim every rated in result { rated.expected.suits(rated.cell) }
  claim if outages.has_ample_history(cells) { are_sharp(result) }

  expectations = baseline.expectations(cells)
  var rated = List<RatedCell>()
  for at, cell in cells { rated.push(RatedCell { cell, expected: expectations[at] }) }
  rated
}

pub data Tally {
  window: Counts = Counts {},
  history: Counts = Counts {},
  expected: Expectation = Expectation {},

  // The same, of just the cells whose usual rates were measured and not estimated.
  measured_window: Counts = Counts {},
  measured_history: Counts = Counts {},
  measured_expected: Expectation = Expectation {},
} where measured_window.attempts <= window.attempts

// It's the sum of at most `steps` sharp cells, all of which are measured.
pub spec fn Tally.is_sharp(self, steps: Int) -> Bool {
  opaque

  @expected.is_sharp(@window, steps)
    and @window.attempts <= @history.attempts
    and @measured_window == @window
    and identical(@measured_expected, @expected)
}

pub fn Tally.plus(self, rated: RatedCell) -> Tally {
  claim every steps in 0..outages.most_cells {
    if @is_sharp(steps) and rated.is_sharp() and result.window.attempts <= outages.most_attempts {
      result.is_sharp(steps + 1)
    }
  }

  var sum = self
  sum.window = @window.plus(rated.cell.window)
  sum.history = @history.plus(rated.cell.history)
  sum.expected = @expected.plus(rated.expected)
  if baseline.is_measured(rated.cell) {
    sum.measured_window = @measured_window.plus(rated.cell.window)
    sum.measured_history = @measured_history.plus(rated.cell.history)
    sum.measured_expected = @measured_expected.plus(rated.expected)
  }

  sum
}

// The traffic outside `part`, which has to be some of this tally's cells.
pub fn Tally.minus(self, part: Tally) -> Tally {
  Tally {
    window: @window.minus(part.window),
    history: @history.minus(part.history),
    expected: @expected.minus(part.expected),
    measured_window: @measured_window.minus(part.measured_window),
    measured_history: @measured_history.minus(part.measured_history),
    measured_expected: @measured_expected.minus(part.measured_expected),
  }
}

// Rounded up, so that a part of a failure is never blamed on a slice.
pub fn Tally.expected_failures(self) -> Int { Int((@expected.failures + million - 1) / million) }

// Negative if there were fewer failures than usual.
pub fn Tally.extra_failures(self) -> Int { @window.failures - @expected_failures() }

// It lost over half of the payments that would usually have succeeded, and at least `z` standard
// deviations of them. No margin hides that. `shared` is any further failures to count as usual.
pub fn Tally.has_collapsed(self, z: F64, shared: F64 = 0.0) -> Bool {
  successes = F64(@window.attempts - @window.failures)
  usual =
    F64(@window.attempts) - baseline.as_failures(@expected.failures) - @expected.allowed - shared
  usual > 2.0 * successes and usual - successes >= z * (usual + successes).sqrt()
}

pub fn total(cells: [RatedCell]) -> Tally {
  claim result.window.failures == cells.sum(rated => rated.cell.window.failures)
  claim result.is_of(cells, :everything)
  claim if are_sharp(cells) { result.is_sharp(outages.most_cells) }

  var tally = Tally {}
  for at, rated in cells {
    invariant tally.is_of(cells[..at], :everything)
    invariant if are_sharp(cells) { tally.is_sharp(at) }

    tally = tally.plus(rated)
  }

  proof stays_sharp(tally, cells.size, outages.most_cells)
  tally
}

pub fn total_in(cells: [RatedCell], slice: Slice) -> Tally {
  claim result.is_of(cells, slice)

  total(cells.filter(rated => slice.covers(rated.cell.labels)))
}

// Adds up `amount` over the cells in a slice.
pub spec fn sum_in(cells: [RatedCell], slice: Slice, amount: fn(RatedCell) -> Int) -> Int {
  cells.sum(rated => if slice.covers(rated.cell.labels) { amount(rated) } else { 0 })
}

pub spec fn attempts_in(cells: [RatedCell], slice: Slice) -> Int {
  sum_in(cells, slice, rated => rated.cell.window.attempts)
}

pub spec fn failures_in(cells: [RatedCell], slice: Slice) -> Int {
  sum_in(cells, slice, rated => rated.cell.window.failures)
}

pub spec fn Tally.is_of(self, cells: [RatedCell], slice: Slice) -> Bool {
  @window.attempts == sum_in(cells, slice, rated => rated.cell.window.attempts)
    and @window.failures == sum_in(cells, slice, rated => rated.cell.window.failures)
    and @history.attempts == sum_in(cells, slice, rated => rated.cell.history.attempts)
    and @history.failures == sum_in(cells, slice, rated => rated.cell.history.failures)
    and @expected.failures == sum_in(cells, slice, rated => rated.expected.failures)
}

pub fn by_slice(cells: [RatedCell], shape: Shape) -> Map<SliceKey, Tally> {
  claim every key, tally in result { tally.is_of(cells, shape.slice_at(key)) }
  claim every key: SliceKey {
    if shape.fits(key) and attempts_in(cells, shape.slice_at(key)) > 0 { result.has(key) }
  }

  claim if are_sharp(cells) {
    every _, tally in result { tally.is_sharp(outages.most_cells) }
  }

  var tallies = Map<SliceKey, Tally>()
  for at, rated in cells {
    invariant every key, _ in tallies { shape.fits(key) }
    invariant every key: SliceKey {
      if shape.fits(key) {
        (tallies.get(key) else Tally {}).is_of(cells[..at], shape.slice_at(key))
      }
    }

    invariant if are_sharp(cells) {
      every _, tally in tallies { tally.is_sharp(at) }
    }

    prove every key, tally in tallies {
      if are_sharp(cells) {
        tally.is_sharp(at + 1)
          and tally.window.attempts + rated.cell.window.attempts <= outages.most_attempts
      }
    } by {
      stays_sharp(tally, at, at + 1)
      next_cell_fits(cells, at, shape.slice_at(key))
    }

    prove if are_sharp(cells) {
      rated.is_sharp() and (Tally {}).is_sharp(at) and at < outages.most_cells
    }

    edit tally = tallies.get_or_insert(shape.key_of(rated.cell.labels), Tally {})
    tally = tally.plus(rated)
  }

  prove every _, tally in tallies {
    if are_sharp(cells) { tally.is_sharp(outages.most_cells) }
  } by {
    stays_sharp(tally, cells.size, outages.most_cells)
  }

  tallies
}

// ## Lemmas

proof fn stays_sharp(tally: Tally, steps: Int, more: Int) {
  claim if tally.is_sharp(steps) and steps <= more <= outages.most_cells { tally.is_sharp(more) }
}

proof fn next_cell_fits(cells: [RatedCell], at: Int, slice: Slice) {
  require 0 <= at < cells.size
  claim attempts_in(cells[..at], slice) + cells[at].cell.window.attempts
    <= cells.sum(rated => rated.cell.window.attempts)
}
