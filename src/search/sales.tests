// New or surging traffic has an uncertain usual rate, which mustn't hide an outage.
import ../explanation { entries, listed, names }
import ../labels { Labels }
import ../samples { cell, failing, is_in }
import ../traffic { Cell }

// All of it usually fails 5%. bolt has grown from 100 attempts at each bank to 150,000.
fn bolt_sale(percent_failing: fn(Labels) -> Int) -> List<Cell> {
  var cells = List<Cell>()
  for bank in ["SBI", "HDFC"] {
    cells.push(cell("upi {bank}", (0, 20_000), (1_000, 20_000)))
    cells.push(cell("upi {bank} MH 5.1 bolt", (0, 150_000), (5, 100)))
  }

  failing(cells, percent_failing)
}

test "a sale doesn't hide an outage of everything" {
  expect entries(bolt_sale(_ => 10)) == ["all 340000 34000 17000 17000"]
}

test "an outage is found though most of the window is one combination that grew 3,000 times" {
  expect listed([
    cell("upi HDFC MH 5.1 acme", (6_000, 40_000), (8_000, 160_000)),
    cell("upi HDFC MH 5.1 fab", (45_000, 300_000), (5, 100)),
  ]) == ["all 34000"]
}

test "a sale doesn't hide a bank's outage" {
  expect entries(bolt_sale(labels => if labels.bank == "SBI" { 10 } else { 5 }))
    == ["SBI 170000 17000 8500 8500"]
}

test "a sale isn't blamed for a rise of its own within chance, or for an outage that spared it" {
  expect entries(bolt_sale(_ => 5)) == []
  expect entries(bolt_sale(labels => if labels.merchant == "bolt" { 7 } else { 5 })) == []
  expect entries(bolt_sale(labels => if labels.merchant == "acme" { 10 } else { 5 }))
    == ["acme 40000 4000 2000 2000"]
}

// Five merchants have steady traffic. Most of the window has the labels `surge`, with this history
// at each bank and method. All of it usually fails 5%.
fn beside_surge(surge: Str, history: (Int, Int)) -> List<Cell> {
  var cells = List<Cell>()
  for method in ["upi", "card"] {
    for bank in ["SBI", "HDFC", "ICICI"] {
      for merchant in 0..5 {
        cells.push(cell("{method} {bank} MH 5.1 m{merchant}", (0, 4_000), (800, 16_000)))
      }

      cells.push(cell("{method} {bank} {surge}", (0, 150_000), history))
    }
  }

  cells
}

test "an outage is named whole, whatever new or surging traffic it hit too" {
  name = each("all", "SBI", "upi", "upi+SBI")
  surge = each("MH 5.1 bolt", "AS 5.1 m0", "MH 5.2 m0", "MH 5.2 bolt")
  history = each((0, 0), (1, 2), (1, 20), (3, 50), (3, 100), (7, 100), (50, 1_000))
  percent = each(8, 10, 35)
  cells =
    failing(beside_surge(surge, history), labels => if is_in(name, labels) { percent } else { 5 })
  expect names(cells) == [name]
}

test "an outage isn't widened to new or surging traffic that it spared" {
  name = each("m1", "SBI+m1", "SBI+MH")
  history = each((0, 0), (1, 20), (5, 100), (50, 1_000))
  cells = beside_surge("AS 5.1 bolt", history)
  expect names(failing(cells, labels => if is_in(name, labels) { 10 } else { 5 })) == [name]
}

test "two banks' outages are both named whole during a sale" {
  cells = beside_surge("MH 5.1 bolt", (5, 100))
  expect listed(failing(cells, labels => if labels.bank == "ICICI" { 5 } else { 10 }))
    == ["SBI 17000", "HDFC 17000"]
}

test "a sale that's hit clearly harder than its bank keeps its own entry" {
  expect names(bolt_sale(labels => {
    if labels.bank != "SBI" { 5 } else if labels.merchant == "bolt" { 60 } else { 10 }
  })) == ["SBI+bolt", "SBI"]
}

test "of two labels with the same well-known traffic, the one that has the sale is named" {
  expect listed([
    cell("upi HDFC MH 5.1 acme", (1_000, 20_000), (1_000, 20_000)),
    cell("card SBI MH 5.1 chai", (2_000, 20_000), (1_000, 20_000)),
    cell("upi SBI MH 5.1 bolt", (15_000, 150_000), (5, 100)),
  ]) == ["SBI 8500"]
}

test "a bank that has all of the well-known traffic is named if uncertain traffic was spared" {
  (failures, name) = each((1_000, "SBI"), (2_000, "all"))
  expect names([
    cell("upi SBI MH 5.1 acme", (2_000, 20_000), (1_000, 20_000)),
    cell("upi SBI MH 5.1 bolt", (15_000, 150_000), (5, 100)),
    cell("upi HDFC MH 5.1 bolt", (failures, 20_000), (50, 1_000)),
  ]) == [name]
}

test "a mild outage gets no entry beside a sale that's too uncertain to show that it was spared" {
  expect listed(bolt_sale(labels => if labels.merchant == "acme" { 8 } else { 5 })) == []
}

// SBI is five points worse, but its overall rate fell from 15% to 12%, so it may not be blamed.
test "a bank's parts are listed if a sale of safer payments has lowered its overall rate" {
  var cells = List<Cell>()
  for (bank, points) in [("SBI", 5), ("HDFC", 0)] {
    for merchant in ["acme", "chai"] {
      for (method, percent) in [("upi", 5), ("card", 25)] {
        words = "{method} {bank} MH 5.1 {merchant}"
        cells.push(cell(words, (100 * (percent + points), 10_000), (100 * percent, 10_000)))
      }
    }

    cells.push(cell("upi {bank} MH 5.1 bolt", (1_500 * (5 + points), 150_000), (5, 100)))
  }

  expect listed(cells) == ["upi+SBI 8500", "card+SBI 1000"]
}
