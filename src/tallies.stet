// Adds up cells, slice by slice.
import ./baseline { Expectation, million }
import ./slices { Shape, SliceKey }
import ./traffic { Cell, Counts }

pub data RatedCell { cell: read Cell, expected: Expectation }

pub fn rate(cells: [Cell]) -> List<RatedCell> {
  expectations = baseline.expectations(cells)
  var rated = List<RatedCell>()
  for at, cell in cells { rated.push(RatedCell { cell, expected: expectations[at] }) }
  rated
}

pub data Tally {
  window: Counts = Counts {},
  history: Counts = Counts {},
  expected: Expectation = Expectation {},
}

pub fn Tally.plus(self, rated: RatedCell) -> Tally {
  Tally {
    window: @window.plus(rated.cell.window),
    history: @history.plus(rated.cell.history),
    expected: @expected.plus(rated.expected),
  }
}

// Rounded up, so that a part of a failure is never blamed on a slice.
pub fn Tally.expected_failures(self) -> Int { Int((@expected.failures + million - 1) / million) }

// Negative if there were fewer failures than usual.
pub fn Tally.extra_failures(self) -> Int { @window.failures - @expected_failures() }

pub fn total(cells: [RatedCell]) -> Tally {
  var tally = Tally {}
  for rated in cells { tally = tally.plus(rated) }
  tally
}

pub fn by_slice(cells: [RatedCell], shape: Shape) -> Map<SliceKey, Tally> {
  var tallies = Map<SliceKey, Tally>()
  for rated in cells {
    edit tally = tallies.get_or_insert(shape.key_of(rated.cell.labels), Tally {})
    tally = tally.plus(rated)
  }

  tallies
}
