// Which label or pair names an outage, and in what order several are listed.
import ../explanation { explain, listed }
import ../samples { cell, grid }
import ../traffic { Cell }

// ## A label or its pairs

test "an outage is named by a single label or a pair, whichever fits it" {
  expect listed(grid(labels => if labels.bank == "SBI" { 300 } else { 0 })) == ["SBI 3600"]
  expect listed(grid(labels => if labels.bank == "SBI" and labels.method == "upi" {
    300
  } else {
    0
  })) == ["upi+SBI 1200"]
}

test "a single label is listed rather than a pair with the same traffic" {
  expect listed([
    cell("upi SBI", (500, 1_000), (50, 1_000)),
    cell("upi HDFC", (50, 1_000), (50, 1_000)),
  ]) == ["SBI 450"]
}

test "a label that's healthy elsewhere gives way to its failing pairs" {
  cells = grid(labels => if labels.method == "upi" and labels.bank != "ICICI" { 300 } else { 0 })
  expect listed(cells) == ["upi+HDFC 1200", "upi+SBI 1200"]
}

// UPI has these extra failures at banks 0, 1 and so on, where cards are healthy.
fn upi_by_bank(extra_failures: [Int]) -> List<Cell> {
  var cells = List<Cell>()
  for bank, extra in extra_failures {
    cells.push(cell("upi {bank}", (50 + extra, 1_000), (200, 4_000)))
    cells.push(cell("card {bank}", (50, 1_000), (200, 4_000)))
  }

  cells
}

test "a label gives way to three of its pairs, but not to four, or for a small gain" {
  expect listed(upi_by_bank([300, 300, 300, 0])) == ["upi+0 300", "upi+1 300", "upi+2 300"]
  expect listed(upi_by_bank([300, 300, 300, 300, 0])) == ["upi 1200"]
  expect listed(upi_by_bank([300, 300, 120])) == ["upi 720"]
}

test "a label gives way to a bank, and not to a pair, if the bank has no other traffic" {
  cells = upi_by_bank([300, 300, 0])
    .filter(each => each.labels.method == "upi" or each.labels.bank == "2")
  expect listed(cells) == ["0 300", "1 300"]
}

test "a label that fails everywhere isn't split, though some parts fail more" {
  cells = grid(labels => {
    if labels.method != "upi" { 0 } else if labels.bank == "ICICI" { 200 } else { 300 }
  })

  expect listed(cells) == ["upi 3200"]
}

// ## The order

test "among labels with the same traffic, the order is method, bank, region, version, merchant" {
  (failing, name) = each(
    ("card SBI KA 5.2 bolt", "card"),
    ("upi SBI KA 5.2 bolt", "SBI"),
    ("upi HDFC KA 5.2 bolt", "KA"),
    ("upi HDFC MH 5.2 bolt", "5.2"),
  )
  expect listed([cell("upi", (50, 1_000), (50, 1_000)), cell(failing, (500, 1_000), (50, 1_000))])
    == ["{name} 450"]
}

test "a sharp outage is listed before a wider one that explains more" {
  expect listed([
    cell("upi HDFC", (1_500, 10_000), (500, 10_000)),
    cell("upi SBI", (550, 1_000), (50, 1_000)),
    cell("upi Yes", (500, 10_000), (500, 10_000)),
  ]) == ["SBI 500", "HDFC 1000"]
}

// ## Whatever the rest of the traffic does

test "two failing banks are named, and not a label that all of the traffic has" {
  cells = grid(labels => if labels.bank != "ICICI" { 300 } else { 0 })
  expect listed(cells) == ["HDFC 3600", "SBI 3600"]
}

test "an outage is found even if other slices did better by as much" {
  cells = [cell("upi HDFC", (400, 1_000), (200, 1_000)), cell("upi SBI", (0, 1_000), (200, 1_000))]
  expect listed(cells) == ["HDFC 200"]
  expect explain(cells, 5).total.extra_failures() == 0
}

test "an outage is found among small merchants, whose combinations differ from week to week" {
  var cells = List<Cell>()
  for merchant in 0..1_000 {
    for (method, failures) in [("upi", 2), ("card", 1)] {
      for week in 0..5 {
        words = "{method} HDFC r{(merchant + week) % 20} 5.1 m{merchant}"
        cells.push(
          if week == 0 { cell(words, (failures, 10), (0, 0)) } else { cell(words, (0, 0), (1, 10)) }
        )
      }
    }
  }

  expect listed(cells) == ["upi 1000"]
}
