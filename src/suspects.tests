import ./samples { cell, name_of }
import ./traffic { Cell }

fn suspect_names(cells: [Cell]) -> List<Text> {
  rated = tallies.rate(cells)
  shortlist(rated).suspects_in(rated).map(suspect => name_of(suspect.slice))
}

test "every single label and pair of a failing cell is a suspect" {
  names = suspect_names([
    cell("upi HDFC", (400, 1_000), (200, 4_000)),
    cell("card SBI", (50, 1_000), (200, 4_000)),
  ])
  expect names.size == 15 and names.has("HDFC") and names.has("upi+HDFC")
  expect not names.any(name => name.contains("card") or name.contains("SBI"))
}

test "a shift toward traffic that always fails more makes no suspect" {
  expect suspect_names([
    cell("upi HDFC", (50, 1_000), (200, 4_000)),
    cell("upi SBI", (30_000, 100_000), (120, 400)),
  ]) == []
}

test "a slice at its usual rate overall isn't a suspect, even if part of it is" {
  names = suspect_names([
    cell("upi HDFC", (1_000, 10_000), (200, 4_000)),
    cell("card HDFC", (400, 2_000), (800, 4_000)),
    cell("upi SBI", (50, 1_000), (200, 4_000)),
  ])
  expect names.has("upi+HDFC") and not names.has("HDFC")
}

test "a handful of failures could be chance" {
  expect suspect_names([cell("upi", (4, 10), (0, 40))]) == []
  expect suspect_names([cell("upi", (10, 10), (0, 40))]) != []
}

test "a large slice has to fail a tenth more than usual, beyond chance" {
  history = (200_000, 4_000_000)
  expect suspect_names([cell("upi", (55_800, 1_000_000), history)]) == []
  expect suspect_names([cell("upi", (55_900, 1_000_000), history)]) != []
}

test "a new merchant has to fail half as much again as its estimate, and a new version a tenth" {
  (name, words, enough) = each(("bolt", "5.1 bolt", 7_800), ("5.2", "5.2 acme", 5_800))
  before = cell("upi HDFC MH 5.1", (0, 0), (50_000, 1_000_000))
  expect suspect_names([before, cell("upi HDFC MH {words}", (enough - 100, 100_000), (0, 0))]) == []
  expect suspect_names([before, cell("upi HDFC MH {words}", (enough, 100_000), (0, 0))]).has(name)
}

test "no window has enough slices for z to reach its cap" {
  z = Shortlist { risen: Set(), slices_tried: outages.most_cells * slices.shapes.size }.z()
  expect 6.1 < z < 6.2 and z < largest_z
}

fn rises(window: (Int, Int), history: (Int, Int)) -> Bool {
  both = cell("upi", window, history)
  is_shortlisted(both.window, both.history)
}

test "a slice's overall rate has to rise by two standard deviations" {
  expect rises((1_072, 10_000), (4_000, 40_000)) and not rises((1_071, 10_000), (4_000, 40_000))

  // A short history makes its usual rate less certain.
  expect rises((1_750, 10_000), (10, 100)) and not rises((1_700, 10_000), (10, 100))
}

test "with under 30 earlier attempts, any rise will do" {
  expect rises((7, 100), (2, 29)) and not rises((7, 100), (2, 30))
  expect not rises((6, 100), (2, 29))
}

test "one or two failures in under ten attempts give a slice no usual rate" {
  expect rises((1, 100), (1, 2)) and rises((1, 100), (2, 9))
  expect not rises((1, 100), (3, 9)) and not rises((1, 100), (1, 10))
}

test "a slice with no attempts in the window doesn't count as tried" {
  rated = tallies.rate([cell("upi", (5, 100), (5, 100)), cell("card", (0, 0), (5, 100))])
  expect shortlist(rated).slices_tried == 15
}
