import ./samples { cell, name_of }
import ./traffic { Cell }

fn spread_of(cells: [Cell]) -> Spread {
  rated = tallies.rate(cells)
  shortlist = suspects.shortlist(rated)
  of(shortlist.suspects_in(rated), rated, tallies.total(rated), shortlist.z())
}

test "the shared rise is the one outside the slice that's hit harder" {
  found = spread_of([
    cell("upi SBI", (9_000, 10_000), (500, 10_000)),
    cell("upi HDFC", (3_000, 10_000), (500, 10_000)),
  ])
  expect found.shared_rise == 0.25
}

test "a label that confines an outage singles out its pairs too, however many they are" {
  var cells = List.filled_by(12, bank => cell("upi {bank}", (350, 1_000), (50, 1_000)))
  cells.push(cell("card Yes", (5, 100), (50, 1_000)))
  found = spread_of(cells)
  expect found.shared_rise == 0.0
  names = found.singled_out.map(suspect => name_of(suspect.slice))
  for bank in 0..12 { expect names.has("upi+{bank}") }
}

// Here no group confines the outage, so only the test of each suspect can show it.
test "no rise is shared if the traffic outside any suspect was spared" {
  found = spread_of([
    cell("upi HDFC KA 5.2 acme", (0, 0), (50, 1_000)),
    cell("upi SBI MH 5.1 acme", (1_000, 10_000), (0, 1)),
    cell("card HDFC KA 5.2 acme", (20, 20), (0, 1_000_000_000)),
    cell("wallet Axis MH 5.2 bolt", (35, 100), (50_000_000, 1_000_000_000)),
  ])
  expect found.shared_rise == 0.0 and not found.singled_out.is_empty()
}
