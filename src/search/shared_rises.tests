// When all of the traffic fails more, a label or pair is only listed if other traffic was spared,
// or if it was hit clearly harder.
import ../explanation { entries, explain, listed, names }
import ../samples { cell, grid, is_in, labels_of }
import ../traffic { Cell }
import ./generated { Drawn, Percent }

// ## A rise that everything shares

test "all of the traffic is listed in place of a label that the whole window has" {
  expect listed([
    cell("upi HDFC", (350, 1_000), (50, 1_000)),
    cell("card SBI KA 5.0 bolt", (0, 0), (50, 1_000)),
  ]) == ["all 300"]
}

test "a rise too small to blame on all of the traffic isn't blamed on a label that seldom fails" {
  expect listed([
    cell("upi", (15_000, 1_000_000), (10_000, 1_000_000)),
    cell("card", (205_000, 1_000_000), (200_000, 1_000_000)),
  ]) == []
}

// An outage adds the same points to every failure rate, or takes the same share of the payments
// that would have succeeded.
type Worsening = by_points | by_share

// The cell in such an outage. Its attempts are multiples of 10,000, so that the rates are exact.
fn Drawn.worsened(self, how: Worsening, percent: Percent) -> Cell {
  (attempts, earlier) = ((Int(@attempts) + 1) * 10_000, (Int(@earlier) + 1) * 10_000)

  // In hundredths of a percent. Added points mustn't take a rate past 100%.
  usual = @earlier_rate * if how is :by_points { 100 - percent } else { 100 }
  rate = usual + percent * if how is :by_points { 100 } else { 100 - @earlier_rate }
  cell(@words(), (attempts * rate / 10_000, attempts), (earlier * usual / 10_000, earlier))
}

test "when all of the traffic gets worse alike, no label or pair is blamed" (
  first: Drawn,
  others: List<Drawn>,
  how: Worsening,
  percent: Percent,
) {
  cells = ([first] + others).map(drawn => drawn.worsened(how, percent))
  expect names(cells, max_causes: 10).all(name => name == "all")
}

type ClearRise = Int where 20 <= it <= 100

test "a clear rise in all of the traffic is one cause, which explains every extra failure" (
  first: Drawn,
  others: List<Drawn>,
  points: ClearRise,
) {
  cells = ([first] + others).map(drawn => {
    Drawn { ..drawn, earlier: drawn.attempts }.worsened(:by_points, points)
  })

  expect listed(cells) == ["all {cells.sum(each => each.window.attempts) * points / 100}"]
}

// ## A slice that's hit harder

test "a slice that's hit clearly harder comes before all of the traffic" {
  cells = grid(labels => if labels.bank == "SBI" { 500 } else { 300 })
  expect listed(cells) == ["SBI 6000", "all 7200"]
  expect listed(cells, max_causes: 1) == ["SBI 6000"]

  expect listed(grid(labels => if labels.bank == "SBI" { 330 } else { 300 })) == ["all 11160"]
}

test "a pair that's hit harder isn't widened to its label by the rise that everything shares" {
  cells = grid(labels => if labels.bank == "SBI" and labels.method == "upi" { 600 } else { 300 })
  expect listed(cells) == ["upi+SBI 2400", "all 9600"]
}

// ## What counts as spared

test "a label with nearly all of the traffic is named, unless the rest is too thin to tell" {
  (attempts, name) = each((1, "all"), (20, "all"), (40, "upi"), (1_000, "upi"))
  expect names([
    cell("upi", (350_000, 1_000_000), (50_000, 1_000_000)),
    cell("card", (attempts / 20, attempts), (50, 1_000)),
  ]) == [name]
}

test "banks with nearly all of the traffic are named if a small one is spared" {
  var cells = List<Cell>()
  for method in ["upi", "card"] {
    for (bank, failures, attempts) in [("HDFC", 350, 1_000), ("SBI", 350, 1_000), ("Yes", 3, 60)] {
      cells.push(cell("{method} {bank}", (failures, attempts), (50, 1_000)))
    }
  }

  expect listed(cells) == ["HDFC 600", "SBI 600"]
}

test "pairs with nearly all of the traffic are named if the other pairs are spared" {
  expect listed([
    cell("upi HDFC", (3_500, 10_000), (50, 1_000)),
    cell("upi SBI", (5, 100), (50, 1_000)),
    cell("card HDFC", (5, 100), (50, 1_000)),
    cell("card SBI", (3_500, 10_000), (50, 1_000)),
  ]) == ["upi+HDFC 3000", "card+SBI 3000"]
}

test "a method and a bank that both fail mildly are named, if what has neither is spared" {
  var cells = List<Cell>()
  for method in ["upi", "card"] {
    for bank in 0..20 {
      attempts = if bank == 0 { 4_000 } else { 200 }
      percent = if method == "upi" or bank == 0 { 9 } else { 5 }
      cells.push(cell("{method} {bank}", (attempts * percent / 100, attempts), (50, 1_000)))
    }
  }

  expect listed(cells) == ["0 320", "upi 152"]
}

test "up to ten labels are named for sparing one other, and more are all of the traffic" {
  failing = each(10, 11)
  var cells = List.filled_by(failing, bank => cell("upi {bank}", (350, 1_000), (50, 1_000)))
  cells.push(cell("upi Yes", (50, 1_000), (50, 1_000)))
  expect listed(cells, max_causes: 10)
    == if failing == 10 { List.filled_by(10, bank => "{bank} 300") } else { ["all 3300"] }
}

test "traffic that hardly ever fails isn't called spared for one lucky attempt" {
  expect listed([cell("upi", (3_000, 10_000), (0, 10_000)), cell("card", (0, 1), (0, 10_000))])
    == ["all 3000"]
}

test "an outage gets no entry if it's small beside other traffic that always fails" {
  cells = [
    cell("upi", (3_500, 10_000), (500, 10_000)),
    cell("card", (50_000, 50_000), (50_000, 50_000)),
  ]
  expect listed(cells) == [] and explain(cells, 5).total.extra_failures() == 3_000
}

// ## A rise that spares a little traffic

// A hundred merchants usually fail 5%, and have less history at HDFC. So does tiny, which still
// does.
fn beside_tiny(sbi_failures: Int, hdfc_failures: Int, tiny: (Int, Int)) -> List<Cell> {
  var cells = ["SBI", "HDFC"].map(bank => cell("upi {bank} MH 5.1 tiny", tiny, tiny))
  for merchant in 0..100 {
    cells.push(cell("upi SBI MH 5.1 m{merchant}", (sbi_failures, 100), (5, 100)))
    cells.push(cell("upi HDFC MH 5.1 m{merchant}", (hdfc_failures, 100), (4, 80)))
  }

  cells
}

test "a bank isn't blamed if the other fails as much, though a tiny merchant was spared" {
  expect entries(beside_tiny(90, 90, (1, 20))) == ["all 20040 18002 1002 17000"]
  expect entries(beside_tiny(35, 35, (3, 60))) == ["all 20120 7006 1006 6000"]
}

test "a bank that fails more than the other is named, beside that tiny merchant" {
  expect entries(beside_tiny(90, 5, (1, 20))) == ["SBI 10020 9001 501 8500"]
  expect entries(beside_tiny(90, 35, (1, 20)))
    == ["SBI 10020 9001 501 8500", "all 10020 3501 501 3000"]
}

// One label's traffic has ample history. The rest has less, so its rates are estimated or
// uncertain. There are too many merchants to list one by one.
test "no label is singled out for a rise that all but a small merchant share, whatever their history" {
  name = each("method0", "bank0", "merchant0", "method0+bank0")
  (attempts, earlier) = (each(200, 2_000), each(0, 10, 20, 40, 80, 100))
  (percent, spared_attempts) = (each(10, 15, 35, 90), each(20, 60, 400))
  var cells = List<Cell>()
  for n in 0..4 {
    words = "method{n & 1} bank{n >> 1} MH 5.1"
    spared = (spared_attempts / 20, spared_attempts)
    cells.push(cell("{words} small", spared, spared))
    for merchant in 0..40 {
      hit = "{words} merchant{merchant}"
      short = ((merchant + 1) * earlier / 20 - merchant * earlier / 20, earlier)  // 5% overall
      history = if is_in(name, labels_of(hit)) { (400, 8_000) } else { short }
      cells.push(cell(hit, (attempts * percent / 100, attempts), history))
    }
  }

  found = names(cells)
  if percent >= 35 or not found.is_empty() { expect found == ["all"] }
}
