import ./company { Change }
import ./labels { Labels }
import ./samples { cell, each_shape, failing, grid, is_in, labels_of, name_of, numbered_labels }
import ./slices { Dimension }

// Each cause's name.
fn names(cells: [Cell], max_causes: Size = 5) -> List<Text> {
  explain(cells, max_causes).causes.map(cause => name_of(cause.slice))
}

// Each cause, as its name and the failures that it explains.
fn listed(cells: [Cell], max_causes: Size = 5) -> List<Text> {
  explain(cells, max_causes).causes.map(cause => "{name_of(cause.slice)} {cause.explained}")
}

// Each cause's name, and then its attempts, failures, expected failures and explained failures.
fn entries(cells: [Cell]) -> List<Text> {
  explain(cells, 5).causes.map(cause => {
    Counts { attempts, failures } = cause.window
    "{name_of(cause.slice)} {attempts} {failures} {failures - cause.explained} {cause.explained}"
  })
}

test "a usual window has no causes, and all of its failures are left over" {
  explanation = explain(grid(_ => 0), 5)
  expect explanation.causes.is_empty()
  expect explanation.leftover == 1_800 and explanation.total.extra_failures() == 0
}

test "an outage is named by a single label or a pair, whichever fits it" {
  expect listed(grid(labels => if labels.bank == "SBI" { 300 } else { 0 })) == ["SBI 3600"]
  expect listed(grid(labels => if labels.bank == "SBI" and labels.method == "upi" {
    300
  } else {
    0
  })) == ["upi+SBI 1200"]
}

test "failures in two slices go to the one that's listed first" {
  cells = grid(labels => {
    if labels.bank == "SBI" { 500 } else if labels.method == "card" { 200 } else { 0 }
  })

  explanation = explain(cells, 5)
  expect listed(cells) == ["SBI 6000", "card 1600"]
  expect explanation.causes[1].window == Counts { attempts: 8_000, failures: 2_000 }
  expect explanation.leftover == 1_800

  expect listed(cells, max_causes: 1) == ["SBI 6000"]
  expect explain(cells, 1).leftover == 3_400
}

test "a single label is listed rather than a pair with the same traffic" {
  expect listed([
    cell("upi SBI", (500, 1_000), (50, 1_000)),
    cell("upi HDFC", (50, 1_000), (50, 1_000)),
  ]) == ["SBI 450"]
}

test "a label that's healthy elsewhere gives way to its failing pairs" {
  cells = grid(labels => if labels.method == "upi" and labels.bank != "ICICI" { 300 } else { 0 })
  expect listed(cells) == ["upi+HDFC 1200", "upi+SBI 1200"]
}

// UPI has these extra failures at banks 0, 1 and so on, where cards are healthy.
fn upi_by_bank(extra_failures: [Int]) -> List<Cell> {
  var cells = List<Cell>()
  for bank, extra in extra_failures {
    cells.push(cell("upi {bank}", (50 + extra, 1_000), (200, 4_000)))
    cells.push(cell("card {bank}", (50, 1_000), (200, 4_000)))
  }

  cells
}

test "a label gives way to three of its pairs, but not to four, or for a small gain" {
  expect listed(upi_by_bank([300, 300, 300, 0])) == ["upi+0 300", "upi+1 300", "upi+2 300"]
  expect listed(upi_by_bank([300, 300, 300, 300, 0])) == ["upi 1200"]
  expect listed(upi_by_bank([300, 300, 120])) == ["upi 720"]
}

test "a label gives way to a bank, and not to a pair, if the bank has no other traffic" {
  cells = upi_by_bank([300, 300, 0])
    .filter(each => each.labels.method == "upi" or each.labels.bank == "2")
  expect listed(cells) == ["0 300", "1 300"]
}

test "among labels with the same traffic, the order is method, bank, region, version, merchant" {
  (failing, name) = each(
    ("card SBI KA 5.2 bolt", "card"),
    ("upi SBI KA 5.2 bolt", "SBI"),
    ("upi HDFC KA 5.2 bolt", "KA"),
    ("upi HDFC MH 5.2 bolt", "5.2"),
  )
  expect listed([cell("upi", (50, 1_000), (50, 1_000)), cell(failing, (500, 1_000), (50, 1_000))])
    == ["{name} 450"]
}

test "a sharp outage is listed before a wider one that explains more" {
  expect listed([
    cell("upi HDFC", (1_500, 10_000), (500, 10_000)),
    cell("upi SBI", (550, 1_000), (50, 1_000)),
    cell("upi Yes", (500, 10_000), (500, 10_000)),
  ]) == ["SBI 500", "HDFC 1000"]
}

test "two failing banks are named, and not a label that all of the traffic has" {
  cells = grid(labels => if labels.bank != "ICICI" { 300 } else { 0 })
  expect listed(cells) == ["HDFC 3600", "SBI 3600"]
}

test "a label that fails everywhere isn't split, though some parts fail more" {
  cells = grid(labels => {
    if labels.method != "upi" { 0 } else if labels.bank == "ICICI" { 200 } else { 300 }
  })

  expect listed(cells) == ["upi 3200"]
}

test "an outage is found beside a slice that grew at its usual rate" {
  expect listed([
    cell("upi HDFC", (50, 1_000), (200, 4_000)),
    cell("upi SBI", (30_000, 100_000), (1_200, 4_000)),
    cell("upi ICICI", (350, 1_000), (200, 4_000)),
  ]) == ["ICICI 300"]
}

test "a small merchant isn't blamed for growing into other banks at its usual rate" {
  var cells = List<Cell>()
  for bank in ["HDFC", "SBI", "ICICI", "Axis"] {
    cells.push(cell("upi {bank}", (500, 10_000), (2_000, 40_000)))
    earlier = if bank == "HDFC" { (8, 20) } else { (0, 0) }
    cells.push(cell("upi {bank} MH 5.1 fab", (200, 500), earlier))
  }

  expect listed(cells) == []
}

test "an outage is found even if other slices did better by as much" {
  cells = [cell("upi HDFC", (400, 1_000), (200, 1_000)), cell("upi SBI", (0, 1_000), (200, 1_000))]
  expect listed(cells) == ["HDFC 200"]
  expect explain(cells, 5).total.extra_failures() == 0
}

test "an outage is found among small merchants, whose combinations differ from week to week" {
  var cells = List<Cell>()
  for merchant in 0..1_000 {
    for (method, failures) in [("upi", 2), ("card", 1)] {
      for week in 0..5 {
        words = "{method} HDFC r{(merchant + week) % 20} 5.1 m{merchant}"
        cells.push(
          if week == 0 { cell(words, (failures, 10), (0, 0)) } else { cell(words, (0, 0), (1, 10)) }
        )
      }
    }
  }

  expect listed(cells) == ["upi 1000"]
}

test "a window needs history, but needn't have traffic" {
  expect explain([], 5) fails NoHistory {}
  expect explain([cell("upi", (500, 1_000), (0, 0))], 5) fails NoHistory {}
  expect explain([cell("upi", (0, 0), (5, 100))], 5).leftover == 0
}

// ## Outages of all of the traffic

test "a slice that's hit clearly harder comes before all of the traffic" {
  cells = grid(labels => if labels.bank == "SBI" { 500 } else { 300 })
  expect listed(cells) == ["SBI 6000", "all 7200"]
  expect listed(cells, max_causes: 1) == ["SBI 6000"]

  expect listed(grid(labels => if labels.bank == "SBI" { 330 } else { 300 })) == ["all 11160"]
}

test "a pair that's hit harder isn't widened to its label by the rise that everything shares" {
  cells = grid(labels => if labels.bank == "SBI" and labels.method == "upi" { 600 } else { 300 })
  expect listed(cells) == ["upi+SBI 2400", "all 9600"]
}

test "all of the traffic is listed in place of a label that the whole window has" {
  expect listed([
    cell("upi HDFC", (350, 1_000), (50, 1_000)),
    cell("card SBI KA 5.0 bolt", (0, 0), (50, 1_000)),
  ]) == ["all 300"]
}

test "a label with nearly all of the traffic is named, unless the rest is too thin to tell" {
  (attempts, name) = each((1, "all"), (20, "all"), (40, "upi"), (1_000, "upi"))
  expect names([
    cell("upi", (350_000, 1_000_000), (50_000, 1_000_000)),
    cell("card", (attempts / 20, attempts), (50, 1_000)),
  ]) == [name]
}

test "banks with nearly all of the traffic are named if a small one is spared" {
  var cells = List<Cell>()
  for method in ["upi", "card"] {
    for (bank, failures, attempts) in [("HDFC", 350, 1_000), ("SBI", 350, 1_000), ("Yes", 3, 60)] {
      cells.push(cell("{method} {bank}", (failures, attempts), (50, 1_000)))
    }
  }

  expect listed(cells) == ["HDFC 600", "SBI 600"]
}

test "pairs with nearly all of the traffic are named if the other pairs are spared" {
  expect listed([
    cell("upi HDFC", (3_500, 10_000), (50, 1_000)),
    cell("upi SBI", (5, 100), (50, 1_000)),
    cell("card HDFC", (5, 100), (50, 1_000)),
    cell("card SBI", (3_500, 10_000), (50, 1_000)),
  ]) == ["upi+HDFC 3000", "card+SBI 3000"]
}

test "a method and a bank that both fail mildly are named, if what has neither is spared" {
  var cells = List<Cell>()
  for method in ["upi", "card"] {
    for bank in 0..20 {
      attempts = if bank == 0 { 4_000 } else { 200 }
      percent = if method == "upi" or bank == 0 { 9 } else { 5 }
      cells.push(cell("{method} {bank}", (attempts * percent / 100, attempts), (50, 1_000)))
    }
  }

  expect listed(cells) == ["0 320", "upi 152"]
}

test "up to ten labels are named for sparing one other, and more are all of the traffic" {
  failing = each(10, 11)
  var cells = List.filled_by(failing, bank => cell("upi {bank}", (350, 1_000), (50, 1_000)))
  cells.push(cell("upi Yes", (50, 1_000), (50, 1_000)))
  expect listed(cells, max_causes: 10)
    == if failing == 10 { List.filled_by(10, bank => "{bank} 300") } else { ["all 3300"] }
}

test "traffic that hardly ever fails isn't called spared for one lucky attempt" {
  expect listed([cell("upi", (3_000, 10_000), (0, 10_000)), cell("card", (0, 1), (0, 10_000))])
    == ["all 3000"]
}

test "an old version's outage is named though only a new one, with no history, is spared" {
  expect listed([
    cell("upi HDFC MH 5.1", (3_500, 10_000), (500, 10_000)),
    cell("upi HDFC MH 5.2", (500, 10_000), (0, 0)),
  ]) == ["5.1 3000"]
}

test "an old version isn't blamed for a shared rise because a new one beats its estimate" {
  expect listed([
    cell("upi HDFC MH 5.1", (100_000, 1_000_000), (50_000, 1_000_000)),
    cell("upi HDFC MH 5.2", (88_000, 1_000_000), (0, 0)),
  ]) == ["all 88000"]
}

test "an old version isn't blamed for a shared rise because a new one once failed a payment" {
  expect listed([
    cell("upi HDFC MH 5.1", (3_500, 10_000), (2_000, 40_000)),
    cell("upi HDFC MH 5.2", (700, 2_000), (1, 2)),
  ]) == ["all 3000"]
}

test "a new version whose few earlier payments all failed doesn't hide a bank's outage" {
  var cells: List<Cell> = [cell("upi HDFC MH 5.1", (0, 0), (5_000, 100_000))]
  for bank in ["HDFC", "SBI", "ICICI", "Axis"] {
    failures = if bank == "SBI" { 3_500 } else { 500 }
    earlier = if bank == "HDFC" { (3, 3) } else { (0, 0) }
    cells.push(cell("upi {bank} MH 5.2", (failures, 10_000), earlier))
  }

  expect names(cells) == ["SBI"]
}

test "a rise too small to blame on all of the traffic isn't blamed on a label that seldom fails" {
  expect listed([
    cell("upi", (15_000, 1_000_000), (10_000, 1_000_000)),
    cell("card", (205_000, 1_000_000), (200_000, 1_000_000)),
  ]) == []
}

test "an outage gets no entry if it's small beside other traffic that always fails" {
  cells = [
    cell("upi", (3_500, 10_000), (500, 10_000)),
    cell("card", (50_000, 50_000), (50_000, 50_000)),
  ]
  expect listed(cells) == [] and explain(cells, 5).total.extra_failures() == 3_000
}

test "one failure in two earlier attempts excuses that combination, and no other" {
  healthy = cell("upi HDFC MH 5.1", (500, 10_000), (2_000, 40_000))
  tried = cell("upi HDFC MH 5.2", (4_500, 10_000), (1, 2))
  expect listed([healthy, tried]) == []
  expect names([healthy, tried, cell("upi SBI MH 5.2", (4_500, 10_000), (0, 0))]) == ["SBI"]
}

test "the rest of the traffic isn't blamed for growing beside an outage" {
  expect listed([
    cell("upi SBI", (900, 1_000), (50, 1_000)),
    cell("upi HDFC", (50, 1_000), (50, 1_000)),
    cell("card HDFC", (30_000, 100_000), (300, 1_000)),
  ]) == ["SBI 850"]
}

// ## Changes of mix

fn new_mix(upi: (Int, Int), card: (Int, Int)) -> List<Cell> {
  [cell("upi SBI", upi, (500, 10_000)), cell("card SBI", card, (2_500, 10_000))]
}

test "all of the traffic is judged by its present mix, though its overall rate fell" {
  expect entries(new_mix((4_000, 40_000), (3_000, 10_000))) == ["all 50000 7000 4500 2500"]
  expect entries(new_mix((2_000, 40_000), (2_500, 10_000))) == []
  expect entries(new_mix((500, 10_000), (10_000, 40_000))) == []
}

test "an outage of the whole window is listed, though traffic that failed more has stopped" {
  cells = [cell("upi", (3_500, 10_000), (500, 10_000)), cell("card", (0, 0), (50_000, 100_000))]
  expect listed(cells) == ["all 3000"]
}

// ## Rollouts

// Each bank failed 10% on 5.1. Now four fifths of its traffic has the labels `moved_to` instead.
fn rollout(percent_failing: fn(Labels) -> Int, moved_to: Str = "5.2 acme") -> List<Cell> {
  var cells = List<Cell>()
  for bank in ["SBI", "HDFC", "ICICI"] {
    cells.push(cell("upi {bank}", (0, 20_000), (10_000, 100_000)))
    cells.push(cell("upi {bank} MH {moved_to}", (0, 80_000), (0, 0)))
  }

  failing(cells, percent_failing)
}

test "a bank's outage isn't blamed on its old app version during a rollout" {
  expect entries(rollout(labels => if labels.bank == "SBI" { 14 } else { 10 }))
    == ["SBI 100000 14000 10000 4000"]
}

test "a bank's mild outage is found when all of its traffic is on a new app version" {
  var cells = List<Cell>()
  for (bank, failures) in [("HDFC", 10_000), ("SBI", 14_500)] {
    cells.push(cell("upi {bank} MH 5.1", (0, 0), (40_000, 400_000)))
    cells.push(cell("upi {bank} MH 5.2", (failures, 100_000), (0, 0)))
  }

  expect listed(cells) == ["SBI 4500"]
}

test "an outage of everything is found during a rollout" {
  expect entries(rollout(_ => 14)) == ["all 300000 42000 30000 12000"]
  expect entries(rollout(_ => 10)) == []
}

test "a new version has the ordinary margin, and a new merchant a margin of half" {
  expect entries(rollout(labels => if labels.app_version == "5.2" { 14 } else { 10 }))
    == ["5.2 240000 33600 24000 9600"]
  expect entries(rollout(labels => if labels.merchant == "bolt" { 14 } else { 10 }, "5.1 bolt"))
    == []
}

// The grid on 5.1, where 10% usually fail, and `percent` of the traffic moves to 5.2. The first
// combination had the `trial` payments on 5.2.
fn moved_grid(percent: Int, trial: (Int, Int)) -> List<Cell> {
  var cells = List<Cell>()
  for n in 0..16 {
    words = "method{n & 1} bank{(n >> 1) & 1} region{(n >> 2) & 1} 5.1 merchant{n >> 3}"
    cells.push(cell(words, (0, 200 * (100 - percent)), (2_000, 20_000)))
    history = if n == 0 { trial } else { (0, 0) }
    cells.push(cell(words.replace("5.1", "5.2"), (0, 200 * percent), history))
  }

  cells
}

test "a mild outage is named whole, however far a rollout has got, and whatever its trial showed" {
  name = each("all", "method1", "bank0", "region1", "merchant0", "method1+bank1")
  percent = each(20, 80, 100)
  trial = each((0, 0), (0, 2), (0, 20), (2, 20), (1, 50), (4, 50))
  cells = failing(moved_grid(percent, trial), labels => if is_in(name, labels) { 14 } else { 10 })
  extra = cells.count(each => is_in(name, each.labels)) * 400

  // 14% is within chance of 4 in 50, and no older version is left to show the outage.
  is_hidden = name == "all" and trial == (4, 50) and percent == 100
  expect listed(cells) == if is_hidden { [] } else { ["{name} {extra}"] }
}

test "a version that's rolling out in one region has the ordinary margin there" {
  (percent, expected) = each((10, List<Text>()), (14, ["SBI 4000"]))
  var cells =
    rollout(labels => if labels.bank == "SBI" and labels.region == "MH" { percent } else { 10 })
  cells.push(cell("upi Axis KA 5.2", (30_000, 300_000), (30_000, 300_000)))
  expect listed(cells) == expected
}

test "a rollout isn't blamed for a rise that chance in a short history could give" {
  (older, trial) = each(((7, 100), (0, 0)), ((3, 50), (0, 0)), ((1_000, 10_000), (10, 100)))
  expect listed([
    cell("upi SBI MH 5.1", (0, 0), older),
    cell("upi SBI MH 5.2", (11_200, 80_000), (0, 0)),
    cell("upi HDFC MH 5.1", (0, 0), older),
    cell("upi HDFC MH 5.2", (0, 0), trial),
    cell("card Axis KA 5.1 bolt", (1_000, 10_000), (1_000, 10_000)),
  ]) == []
}

// 5.2's trial failed as 5.1 does, and now it's five points worse at both banks. That's within
// chance of 100 trial payments, and beyond that of 300.
test "a bank that seldom fails isn't blamed for a version that broke after its trial" {
  (trial, expected) = each((50, List<Text>()), (150, ["5.2"]))
  var cells = List<Cell>()
  for (bank, percent) in [("SBI", 2), ("HDFC", 18)] {
    for region in 0..trial / 50 {
      words = "upi {bank} {region}"
      cells.push(cell("{words} 5.1", (200 * percent, 20_000), (1_000 * percent, 100_000)))
      cells.push(cell("{words} 5.2", (800 * (percent + 5), 80_000), (percent / 2, 50)))
    }
  }

  expect names(cells) == expected
}

// ## Sales

// All of it usually fails 5%. bolt has grown from 100 attempts at each bank to 150,000.
fn bolt_sale(percent_failing: fn(Labels) -> Int) -> List<Cell> {
  var cells = List<Cell>()
  for bank in ["SBI", "HDFC"] {
    cells.push(cell("upi {bank}", (0, 20_000), (1_000, 20_000)))
    cells.push(cell("upi {bank} MH 5.1 bolt", (0, 150_000), (5, 100)))
  }

  failing(cells, percent_failing)
}

test "a sale doesn't hide an outage of everything" {
  expect entries(bolt_sale(_ => 10)) == ["all 340000 34000 17000 17000"]
}

test "an outage is found though most of the window is one combination that grew 3,000 times" {
  expect listed([
    cell("upi HDFC MH 5.1 acme", (6_000, 40_000), (8_000, 160_000)),
    cell("upi HDFC MH 5.1 fab", (45_000, 300_000), (5, 100)),
  ]) == ["all 34000"]
}

test "a sale doesn't hide a bank's outage" {
  expect entries(bolt_sale(labels => if labels.bank == "SBI" { 10 } else { 5 }))
    == ["SBI 170000 17000 8500 8500"]
}

test "a sale isn't blamed for a rise of its own within chance, or for an outage that spared it" {
  expect entries(bolt_sale(_ => 5)) == []
  expect entries(bolt_sale(labels => if labels.merchant == "bolt" { 7 } else { 5 })) == []
  expect entries(bolt_sale(labels => if labels.merchant == "acme" { 10 } else { 5 }))
    == ["acme 40000 4000 2000 2000"]
}

// Five merchants have steady traffic. Most of the window has the labels `surge`, with this history
// at each bank and method. All of it usually fails 5%.
fn beside_surge(surge: Str, history: (Int, Int)) -> List<Cell> {
  var cells = List<Cell>()
  for method in ["upi", "card"] {
    for bank in ["SBI", "HDFC", "ICICI"] {
      for merchant in 0..5 {
        cells.push(cell("{method} {bank} MH 5.1 m{merchant}", (0, 4_000), (800, 16_000)))
      }

      cells.push(cell("{method} {bank} {surge}", (0, 150_000), history))
    }
  }

  cells
}

test "an outage is named whole, whatever new or surging traffic it hit too" {
  name = each("all", "SBI", "upi", "upi+SBI")
  surge = each("MH 5.1 bolt", "AS 5.1 m0", "MH 5.2 m0", "MH 5.2 bolt")
  history = each((0, 0), (1, 2), (1, 20), (3, 50), (3, 100), (7, 100), (50, 1_000))
  percent = each(8, 10, 35)
  cells =
    failing(beside_surge(surge, history), labels => if is_in(name, labels) { percent } else { 5 })
  expect names(cells) == [name]
}

test "an outage isn't widened to new or surging traffic that it spared" {
  name = each("m1", "SBI+m1", "SBI+MH")
  history = each((0, 0), (1, 20), (5, 100), (50, 1_000))
  cells = beside_surge("AS 5.1 bolt", history)
  expect names(failing(cells, labels => if is_in(name, labels) { 10 } else { 5 })) == [name]
}

test "two banks' outages are both named whole during a sale" {
  cells = beside_surge("MH 5.1 bolt", (5, 100))
  expect listed(failing(cells, labels => if labels.bank == "ICICI" { 5 } else { 10 }))
    == ["SBI 17000", "HDFC 17000"]
}

test "a sale that's hit clearly harder than its bank keeps its own entry" {
  expect names(bolt_sale(labels => {
    if labels.bank != "SBI" { 5 } else if labels.merchant == "bolt" { 60 } else { 10 }
  })) == ["SBI+bolt", "SBI"]
}

test "of two labels with the same well-known traffic, the one that has the sale is named" {
  expect listed([
    cell("upi HDFC MH 5.1 acme", (1_000, 20_000), (1_000, 20_000)),
    cell("card SBI MH 5.1 chai", (2_000, 20_000), (1_000, 20_000)),
    cell("upi SBI MH 5.1 bolt", (15_000, 150_000), (5, 100)),
  ]) == ["SBI 8500"]
}

test "a bank that has all of the well-known traffic is named if uncertain traffic was spared" {
  (failures, name) = each((1_000, "SBI"), (2_000, "all"))
  expect names([
    cell("upi SBI MH 5.1 acme", (2_000, 20_000), (1_000, 20_000)),
    cell("upi SBI MH 5.1 bolt", (15_000, 150_000), (5, 100)),
    cell("upi HDFC MH 5.1 bolt", (failures, 20_000), (50, 1_000)),
  ]) == [name]
}

test "a mild outage gets no entry beside a sale that's too uncertain to show that it was spared" {
  expect listed(bolt_sale(labels => if labels.merchant == "acme" { 8 } else { 5 })) == []
}

// SBI is five points worse, but its overall rate fell from 15% to 12%, so it may not be blamed.
test "a bank's parts are listed if a sale of safer payments has lowered its overall rate" {
  var cells = List<Cell>()
  for (bank, points) in [("SBI", 5), ("HDFC", 0)] {
    for merchant in ["acme", "chai"] {
      for (method, percent) in [("upi", 5), ("card", 25)] {
        words = "{method} {bank} MH 5.1 {merchant}"
        cells.push(cell(words, (100 * (percent + points), 10_000), (100 * percent, 10_000)))
      }
    }

    cells.push(cell("upi {bank} MH 5.1 bolt", (1_500 * (5 + points), 150_000), (5, 100)))
  }

  expect listed(cells) == ["upi+SBI 8500", "card+SBI 1000"]
}

// ## Trial payments

// 5.2 fails 35% everywhere, and 5.1 its usual 5%. All of 5.2's history is in one combination.
fn release_after(trial: (Int, Int)) -> List<Cell> {
  var cells = List<Cell>()
  for method in ["upi", "card"] {
    for bank in ["HDFC", "SBI", "ICICI"] {
      for (region, merchant) in [("MH", "acme"), ("MH", "bolt"), ("KA", "acme"), ("KA", "bolt")] {
        words = "{method} {bank} {region} 5.2 {merchant}"
        history = if words == "upi SBI MH 5.2 acme" { trial } else { (0, 0) }
        cells.push(cell(words.replace("5.2", "5.1"), (50, 1_000), (50, 1_000)))
        cells.push(cell(words, (1_400, 4_000), history))
      }
    }
  }

  cells
}

test "a broken version is named, though it failed one of its two trial payments" {
  [cause] = explain(release_after((1, 2)), 5).causes else panic("there should be one entry")
  expect name_of(cause.slice) == "5.2"
  expect cause.window == Counts { attempts: 96_000, failures: 33_600 }
  expect 27_500 <= cause.explained <= 27_700
}

test "a version that failed 7 of 20 earlier payments grew at its usual rate" {
  expect listed(release_after((7, 20))) == []
}

// ## Generated traffic

type Choice = Int where 0 <= it <= 2
type Percent = Int where 0 <= it <= 100

data Drawn {
  labels: [Choice; 5],
  attempts: u16,
  rate: Percent,
  earlier: u16,
  earlier_rate: Percent,
}

fn Drawn.words(self) -> Text { @labels.map(choice => "{choice}").join(" ") }

fn Drawn.to_cell(self) -> Cell {
  (attempts, earlier) = (Int(@attempts), Int(@earlier))
  cell(@words(), (attempts * @rate / 100, attempts), (earlier * @earlier_rate / 100, earlier))
}

test "every failure is explained once or left over" (first: Drawn, others: List<Drawn>) {
  var cells = ([first] + others).map(drawn => drawn.to_cell())
  cells.push(cell("upi", (1, 10), (4, 40)))
  explanation = explain(cells, 10)
  expect explanation.causes.sum(cause => cause.explained) + explanation.leftover
    == cells.sum(each => each.window.failures)

  for cause in explanation.causes {
    inside = cells.filter(each => cause.slice.covers(each.labels))
    expect cause.window.attempts == inside.sum(each => each.window.attempts)
    expect 0 < cause.explained <= inside.sum(each => each.window.failures)
    cells.retain(each => not cause.slice.covers(each.labels))

    // A label that all of the traffic has says nothing.
    expect (cause.slice is :everything) == cells.all(each => each.window.attempts == 0)
  }
}

test "growth at the usual rates is never blamed" (first: Drawn, others: List<(Drawn, u8)>) {
  var cells = List<Cell>()
  for (drawn, growth) in [(first, u8(200))] + others {
    earlier = Int(drawn.earlier) + 1
    failures = earlier * drawn.earlier_rate / 100
    cells.push(cell(drawn.words(), (failures * growth, earlier * growth), (failures, earlier)))
  }

  expect listed(cells) == []
}

// Each combination has a rate of its own, which its labels may give no sign of.
test "a move to a new version at the usual rates is never blamed" (
  first: Drawn,
  others: List<(Drawn, u8, u8)>,
) {
  var cells = List<Cell>(), seen = Set<Text>()
  for (drawn, stayed, moved) in [(first, u8(0), u8(200))] + others {
    [method, bank, region, _, merchant] = drawn.labels
    words = "{method} {bank} {region} 5.1 {merchant}"
    if not seen.add(words) { continue }
    earlier = Int(drawn.earlier) + 1
    failures = earlier * drawn.earlier_rate / 100
    cells.push(cell(words, (failures * stayed, earlier * stayed), (failures, earlier)))
    cells.push(cell(words.replace("5.1", "5.2"), (failures * moved, earlier * moved), (0, 0)))
  }

  expect listed(cells) == []
  if cells.all(each => each.history.attempts == 0 or each.history.attempts >= 100) {
    expect explain(cells, 5).total.extra_failures() == 0
  }
}

// One label's earlier attempts were all in one combination, and now it's in every other.
test "growth into new combinations at a label's usual rate is never blamed" {
  (place, others_percent) = (each(0..5), each(1, 2, 5, 12))
  (earlier, percent) = (each(10, 20, 25, 30, 50, 100, 1_000), each(10, 20, 40, 60, 100))
  (attempts, earlier_failures) = (each(100, 10_000), earlier * percent / 100)
  if earlier_failures * 100 != earlier * percent { return }

  var cells = List<Cell>()
  for at, usual in grid(_ => 0) {
    var words = Dimension.all.map(dimension => dimension.value_in(usual.labels))
    cells.push(cell(words.join(" "), (10 * others_percent, 1_000), (40 * others_percent, 4_000)))
    words[place] = "grown"
    history = if at == 0 { (earlier_failures, earlier) } else { (0, 0) }
    grown = cell(words.join(" "), (attempts * percent / 100, attempts), history)
    if not cells.any(other => other.labels == grown.labels) { cells.push(grown) }
  }

  expect listed(cells) == []
}

// A label, or a pair of old labels, is new apart from a few trial payments, and now fails 35%. The
// trial was in a combination that has no traffic now, so it excuses none of that.
test "a label or pair that failed one or two of under ten trial payments is judged as a new one" {
  (place, is_pair) = (each(0..5), each(false, true))
  (earlier, earlier_failures) = (each(2, 5, 9), each(1, 2))
  (first, second) = (Dimension.all[place].name, Dimension.all[(place + 1) % 5].name)
  name = if is_pair { "{first}1+{second}1" } else { "{first}1" }

  var cells = List<Cell>()
  for n in 0..32 {
    words = numbered_labels(n)
    is_hit = is_in(name, labels_of(words))
    (window, history) = if is_hit { ((350, 1_000), (0, 0)) } else { ((50, 1_000), (200, 4_000)) }
    cells.push(cell(words, window, history))
  }

  as_new = explain(cells, 5).causes.map(cause => cause.slice)
  expect as_new.size == 1 and as_new[0].labels().size == if is_pair { 2 } else { 1 }

  cells[31] = Cell { ..cells[31], window: Counts {} }
  cells[31].history = Counts { attempts: earlier, failures: earlier_failures }
  expect explain(cells, 5).causes.map(cause => cause.slice) == as_new
}

// An outage adds the same points to every failure rate, or takes the same share of the payments
// that would have succeeded.
type Worsening = by_points | by_share

// The cell in such an outage. Its attempts are multiples of 10,000, so that the rates are exact.
fn Drawn.worsened(self, how: Worsening, percent: Percent) -> Cell {
  (attempts, earlier) = ((Int(@attempts) + 1) * 10_000, (Int(@earlier) + 1) * 10_000)

  // In hundredths of a percent. Added points mustn't take a rate past 100%.
  usual = @earlier_rate * if how is :by_points { 100 - percent } else { 100 }
  rate = usual + percent * if how is :by_points { 100 } else { 100 - @earlier_rate }
  cell(@words(), (attempts * rate / 10_000, attempts), (earlier * usual / 10_000, earlier))
}

test "when all of the traffic gets worse alike, no label or pair is blamed" (
  first: Drawn,
  others: List<Drawn>,
  how: Worsening,
  percent: Percent,
) {
  cells = ([first] + others).map(drawn => drawn.worsened(how, percent))
  expect names(cells, max_causes: 10).all(name => name == "all")
}

// All of the traffic usually fails 5% of the time. Some of it has only a few earlier attempts, of
// which chance may have failed none, or far more than that.
test "no label or pair is blamed for a shared rise, whatever chance did to a short history" {
  words = each("card", "upi HDFC MH 5.2", "card SBI KA 5.2 bolt")
  (attempts, percent) = (each(200, 2_000, 200_000), each(7, 10, 15, 35, 100))
  for earlier in 1..100 {
    for earlier_failures in 0..=min(earlier, 2 + earlier / 10) {
      cells = [
        cell("upi", (100 * percent, 10_000), (2_000, 40_000)),
        cell(words, (attempts * percent / 100, attempts), (earlier_failures, earlier)),
      ]
      expect names(cells).all(name => name == "all")
    }
  }
}

type ClearRise = Int where 20 <= it <= 100

test "a clear rise in all of the traffic is one cause, which explains every extra failure" (
  first: Drawn,
  others: List<Drawn>,
  points: ClearRise,
) {
  cells = ([first] + others).map(drawn => {
    Drawn { ..drawn, earlier: drawn.attempts }.worsened(:by_points, points)
  })

  expect listed(cells) == ["all {cells.sum(each => each.window.attempts) * points / 100}"]
}

test "whatever the mix does, all of the traffic is listed just if each part's rate rose" {
  (upi, card) = (each(10_000, 40_000, 400_000), each(0, 10_000, 40_000, 400_000))
  points = each(0, 5, 20)
  expect listed([
    cell("upi", (upi * (5 + points) / 100, upi), (5_000, 100_000)),
    cell("card", (card * (25 + points) / 100, card), (25_000, 100_000)),
  ]) == if points == 0 { [] } else { ["all {(upi + card) * points / 100}"] }
}

// ## Noisy traffic
// Each test draws the same twenty companies every time.

fn names_in_each_company(change: fn(Labels) -> Change) -> List<Text> {
  List.filled_by(20, seed => names(company.draw(seed, change)).sorted().join(" "))
}

fn every_time(found: Text) -> List<Text> { List.filled(20, found) }

fn outage(is_hit: Bool, share: F64) -> Change {
  Change { outage: if is_hit { share } else { 0.0 } }
}

test "noise is not blamed" {
  expect names_in_each_company(_ => Change {}) == every_time("")
}

test "an outage of all of the traffic is found in noise" {
  share = each(0.05, 0.3, 1.0)
  expect names_in_each_company(_ => outage(true, share)) == every_time("all")
}

test "a bank's outage is found in noise" {
  expect names_in_each_company(labels => outage(labels.bank == "SBI", 0.1)) == every_time("SBI")
}

test "a pair that's hit harder than the rest is found in noise" {
  expect names_in_each_company(labels => {
    outage(true, if labels.method == "upi" and labels.bank == "HDFC" { 0.6 } else { 0.3 })
  }) == every_time("all upi+HDFC")
}

test "an outage at every bank but the smallest is found in noise" {
  expect names_in_each_company(labels => outage(labels.bank != "Yes", 0.3))
    == every_time("Axis HDFC ICICI Kotak SBI")
}

test "a small pair's outage is found in noise" {
  expect names_in_each_company(
    labels => outage(labels.method == "wallet" and labels.region == "AS", 0.4)
  ) == every_time("wallet+AS")
}

test "overlapping outages are both found in noise" {
  expect names_in_each_company(labels => {
    outage(labels.merchant == "chai" or (labels.method == "upi" and labels.bank == "HDFC"), 0.3)
  }) == every_time("chai upi+HDFC")
}

test "UPI's outage at the two largest banks is found in noise" {
  expect names_in_each_company(labels => {
    outage(labels.method == "upi" and labels.bank is "HDFC" | "SBI", 0.3)
  }) == every_time("upi+HDFC upi+SBI")
}

test "a new app version is blamed only if it's broken" {
  (earlier_traffic, share) = (each(0.0, 0.002), each(0.0, 0.3))
  expect names_in_each_company(labels => {
    if labels.app_version == "5.2" { Change { earlier_traffic, outage: share } } else { Change {} }
  }) == every_time(if share == 0.0 { "" } else { "5.2" })
}

test "a bank's outage is found while a new app version rolls out" {
  expect names_in_each_company(labels => Change {
    ..outage(labels.bank == "SBI", 0.2),
    earlier_traffic: if labels.app_version == "5.2" { 0.002 } else { 1.0 },
  }) == every_time("SBI")
}

test "a mild outage is found in noise while a new app version rolls out" {
  (name, share) = each(("all", 0.035), ("SBI", 0.055), ("5.2", 0.035))
  expect names_in_each_company(labels => Change {
    ..outage(is_in(name, labels), share),
    earlier_traffic: if labels.app_version == "5.2" { 0.0 } else { 1.0 },
  }) == every_time(name)
}

// A rise can be within chance of a small trial, and a larger trial's short histories can excuse
// much of a mild one.
test "a version that broke after its trial is named, or nothing is" {
  (earlier_traffic, share) = (each(0.0005, 0.002, 0.005, 0.05), each(0.035, 0.05))
  found = names_in_each_company(labels => {
    if labels.app_version == "5.2" { Change { earlier_traffic, outage: share } } else { Change {} }
  })

  expect found.filter(name => name != "" and name != "5.2") == []
  if earlier_traffic == 0.05 and share == 0.05 { expect found == every_time("5.2") }
}

test "a rough estimate doesn't get a label blamed for an outage of all of the traffic" {
  (share, is_sale) = (each(0.05, 0.3), each(false, true))
  found = names_in_each_company(labels => {
    change = outage(true, share)
    if is_sale and labels.merchant == "fab" { return sale(change) }
    if not is_sale and labels.app_version == "5.2" {
      return Change { ..change, earlier_traffic: 0.002 }
    }

    change
  })

  expect found.filter(name => name != "" and name != "all") == []
}

fn sale(change: Change) -> Change {
  Change { ..change, traffic: 20.0, earlier_traffic: 0.01, usual_risk: 4.0 }
}

test "a bank's outage is named whole in noise, during a sale or after a small trial" {
  is_sale = each(false, true)
  expect names_in_each_company(labels => {
    change = outage(labels.bank == "SBI", 0.1)
    if is_sale and labels.merchant == "fab" {
      return Change { ..change, traffic: 40.0, earlier_traffic: 0.01 }
    }

    if not is_sale and labels.app_version == "5.2" {
      return Change { ..change, earlier_traffic: 0.002 }
    }

    change
  }) == every_time("SBI")
}

test "a merchant's outage is found beside a sale whose usual rate is a rough estimate" {
  expect names_in_each_company(labels => {
    if labels.merchant == "fab" { sale(Change {}) } else { outage(labels.merchant == "acme", 0.1) }
  }) == every_time("acme")
}

test "a sale at a small merchant whose payments often fail is not blamed on anything" {
  earlier_traffic = each(0.01, 0.1, 1.0)
  expect names_in_each_company(labels => {
    if labels.merchant != "fab" { return Change {} }
    Change { traffic: 20.0, earlier_traffic, usual_risk: 4.0 }
  }) == every_time("")
}

// ## Many merchants
// Each test draws the same four companies every time.

fn names_among_many_merchants(change: fn(Labels) -> Change) -> Set<Text> {
  Set.of(List.filled_by(4, seed => names(company.draw_with_many_merchants(seed, change)).join(" ")))
}

test "an outage is named among many merchants, though most combinations have no history" {
  set_time_limit(120s)
  (name, share) = each(
    ("all", 0.05),
    ("method0", 0.06),
    ("bank0", 0.1),
    ("region0", 0.1),
    ("version0", 0.08),
    ("merchant3", 0.25),
    ("method0+bank0", 0.15),
  )
  expect names_among_many_merchants(labels => outage(is_in(name, labels), share))
    == Set.of([Text(name)])
}

test "an outage is named among many merchants, though one's sale has most of the traffic" {
  set_time_limit(120s)
  name = each("all", "bank0")
  expect names_among_many_merchants(labels => Change {
    ..outage(is_in(name, labels), 0.1),
    traffic: if labels.merchant == "merchant100" { 1_500.0 } else { 1.0 },
  }) == Set.of([Text(name)])
}

test "noise, growth and a sale are not blamed among many merchants" {
  set_time_limit(120s)
  (growth, method_growth, is_sale) =
    each((1.0, 1.0, false), (4.0, 1.0, false), (1.0, 2.0, false), (1.0, 1.0, true))
  expect names_among_many_merchants(labels => {
    if is_sale and labels.merchant == "merchant50" {
      return Change { traffic: 100.0, usual_risk: 4.0 }
    }

    if labels.method != "method1" { return Change { traffic: growth } }
    Change { traffic: growth * method_growth, usual_risk: 3.0 }
  }) == Set.of([Text("")])
}

// ## Chance in a short history

test "a small merchant isn't told that everything broke because its few earlier payments went well" {
  (failures, history) = each((100, (0, 20)), (100, (0, 1)), (100, (0, 50)), (200, (1, 20)))
  expect entries([cell("upi SBI", (failures, 2_000), history)]) == []
}

test "a rise that's far beyond the chance in a short history is listed" {
  expect entries([cell("upi SBI", (1_200, 2_000), (0, 20))]) == ["all 2000 1200 0 1200"]
}

// How many of the same 100 draws get an entry.
fn draws_listed(draw: fn(Int) -> List<Cell>) -> Int {
  List.filled_by(100, seed => names(draw(seed))).count(found => not found.is_empty())
}

test "chance in a merchant's short history seldom gets an entry" {
  (earlier, percent) = (each(1, 3, 10, 20, 40, 80), each(2, 5, 10, 30, 60, 90))
  expect draws_listed(seed => {
    company.draw_merchant(seed, "acme", percent, attempts: 1_000, earlier_attempts: earlier)
  }) <= 5
}

test "a large rise nearly always gets an entry, though the history is short" {
  expect draws_listed(seed => {
    company.draw_merchant(
      seed,
      "acme",
      usual_percent: 5,
      attempts: 1_000,
      earlier_attempts: 40,
      rise: 55,
    )
  }) >= 90
}

// With under ten earlier attempts it would be judged as a new merchant, by the other's rate.
test "chance in a short history seldom gets an entry, beside a merchant who fails less" {
  (earlier, percent, other_percent) = (each(10, 20, 40, 80), each(2, 5, 15, 60), each(0, 1))
  other = company.draw_merchant(0, "acme", other_percent, attempts: 5_000, earlier_attempts: 20_000)
  expect draws_listed(seed => {
    other + company.draw_merchant(seed, "bolt", percent, attempts: 5_000, earlier_attempts: earlier)
  }) <= 5
}

// ## What a short history can hide

fn after_trial(words: Str, failures: Int, trial: (Int, Int)) -> List<Cell> {
  [cell("upi SBI", (2_000, 40_000), (4_000, 80_000)), cell(words, (failures, 40_000), trial)]
}

test "a total outage is listed, though some trial payments failed" {
  (words, name) =
    each(("upi SBI MH 5.2", "5.2"), ("upi SBI MH 5.1 bolt", "bolt"), ("upi HDFC", "HDFC"))
  expect entries(after_trial(words, 40_000, (3, 10))) == ["{name} 40000 40000 12000 28000"]
  expect entries(after_trial(words, 40_000, (7, 20))) == ["{name} 40000 40000 14000 26000"]
}

test "growth at a trial's rate isn't an outage" {
  (failures, trial) = each((12_000, (3, 10)), (14_000, (7, 20)), (40_000, (3, 3)))
  expect entries(after_trial("upi SBI MH 5.2", failures, trial)) == []
}

// 32 combinations that fail `others_percent`, where 5% is usual. Those in the slice `name` fail
// `percent`, and all of their history is the `trial`, in one of them.
fn grown_from(trial: (Int, Int), name: Str, percent: Int, others_percent: Int = 5) -> List<Cell> {
  List.filled_by(32, n => {
    words = numbered_labels(n)
    if is_in(name, labels_of(words)) {
      cell(words, (50 * percent, 5_000), if n == 31 { trial } else { (0, 0) })
    } else {
      cell(words, (10 * others_percent, 1_000), (200, 4_000))
    }
  })
}

test "a total outage is named after any history in which a payment succeeded" {
  name = each(each_shape)
  (earlier, percent) = (each(3, 10, 20, 30, 50, 100, 300), each(0, 10, 30, 50, 70, 90))
  expect names(grown_from((earlier * percent / 100, earlier), name, 100)) == [name]
}

test "a total outage of everything is listed after any history in which a payment succeeded" {
  for earlier in 1..=120 {
    for failures in 0..earlier {
      expect names([cell("upi", (40_000, 40_000), (failures, earlier))]) == ["all"]
    }
  }
}

test "a total outage after a short history comes before a milder rise in the rest" {
  (name, trial) = (each(each_shape), each((3, 10), (7, 20), (25, 50)))
  expect names(grown_from(trial, name, 100, others_percent: 20)) == [name, "all"]
}

test "a total outage is named though the traffic beside it has as short a history" {
  failures = each(0..=5)
  expect names([
    cell("upi SBI", (40_000, 40_000), (failures, 10)),
    cell("upi HDFC", (4_000 * failures, 40_000), (failures, 10)),
  ]) == ["SBI"]
}

test "a total outage isn't put down to its labels' usual rates if its own history shows otherwise" {
  expect names([
    cell("card SBI KA 5.1 bolt", (1_000, 1_000), (35, 50)),
    cell("upi HDFC MH 5.2 bolt", (50, 1_000), (1, 20)),
    cell("card HDFC MH 5.2 acme", (100, 1_000), (2, 20)),
    cell("upi HDFC MH 5.1 acme", (50, 1_000), (50, 1_000)),
  ]) == ["SBI"]
}

test "a short history hides a loss of half of the successes, or a rise that its luck could explain" {
  words = each("upi SBI MH 5.2", "upi SBI MH 5.1 bolt")
  (trial, most_hidden) = each(((7, 20), 67), ((3, 10), 67), ((5, 10), 83), ((9, 10), 99))
  expect names(after_trial(words, 400 * most_hidden, trial)) == []
  expect names(after_trial(words, 400 * (most_hidden + 1), trial)).size == 1
}

// ## A rise that spares a little traffic

// A hundred merchants usually fail 5%, and have less history at HDFC. So does tiny, which still
// does.
fn beside_tiny(sbi_failures: Int, hdfc_failures: Int, tiny: (Int, Int)) -> List<Cell> {
  var cells = ["SBI", "HDFC"].map(bank => cell("upi {bank} MH 5.1 tiny", tiny, tiny))
  for merchant in 0..100 {
    cells.push(cell("upi SBI MH 5.1 m{merchant}", (sbi_failures, 100), (5, 100)))
    cells.push(cell("upi HDFC MH 5.1 m{merchant}", (hdfc_failures, 100), (4, 80)))
  }

  cells
}

test "a bank isn't blamed if the other fails as much, though a tiny merchant was spared" {
  expect entries(beside_tiny(90, 90, (1, 20))) == ["all 20040 18002 1002 17000"]
  expect entries(beside_tiny(35, 35, (3, 60))) == ["all 20120 7006 1006 6000"]
}

test "a bank that fails more than the other is named, beside that tiny merchant" {
  expect entries(beside_tiny(90, 5, (1, 20))) == ["SBI 10020 9001 501 8500"]
  expect entries(beside_tiny(90, 35, (1, 20)))
    == ["SBI 10020 9001 501 8500", "all 10020 3501 501 3000"]
}

// One label's traffic has ample history. The rest has less, so its rates are estimated or
// uncertain. There are too many merchants to list one by one.
test "no label is singled out for a rise that all but a small merchant share, whatever their history" {
  name = each("method0", "bank0", "merchant0", "method0+bank0")
  (attempts, earlier) = (each(200, 2_000), each(0, 10, 20, 40, 80, 100))
  (percent, spared_attempts) = (each(10, 15, 35, 90), each(20, 60, 400))
  var cells = List<Cell>()
  for n in 0..4 {
    words = "method{n & 1} bank{n >> 1} MH 5.1"
    spared = (spared_attempts / 20, spared_attempts)
    cells.push(cell("{words} small", spared, spared))
    for merchant in 0..40 {
      hit = "{words} merchant{merchant}"
      short = ((merchant + 1) * earlier / 20 - merchant * earlier / 20, earlier)  // 5% overall
      history = if is_in(name, labels_of(hit)) { (400, 8_000) } else { short }
      cells.push(cell(hit, (attempts * percent / 100, attempts), history))
    }
  }

  found = names(cells)
  if percent >= 35 or not found.is_empty() { expect found == ["all"] }
}

// ## A pair that spreads

// Card at SBI has traffic in MH, and 5,000 new attempts with the labels `spread_to`. The rest fails
// 5%.
fn card_at_sbi(percent: Int, earlier: Int, spread_to: Str) -> List<Cell> {
  var cells: List<Cell> = [
    cell("card SBI MH", (earlier * percent / 100, earlier), (earlier * 40 / 100, earlier)),
    cell("card SBI {spread_to}", (50 * percent, 5_000), (0, 0)),
  ]
  for pair in ["upi SBI", "upi HDFC", "card HDFC"] {
    for region in ["MH", "KA"] {
      cells.push(cell("{pair} {region}", (500, 10_000), (500, 10_000)))
    }
  }

  cells
}

test "nothing is blamed when a pair spreads at its usual rate" {
  expect entries(card_at_sbi(40, each(300, 100), each("KA", "MH 5.1 bolt"))) == []
}

test "a pair that spreads and gets worse is named" {
  [cause] = explain(card_at_sbi(90, 300, "KA"), 5).causes else panic("there should be one entry")
  expect name_of(cause.slice) == "card+SBI"
  expect cause.window == Counts { attempts: 5_300, failures: 4_770 }
}

// Of 32 combinations, those in the slice always fail `percent`. Its history is in the last one, or
// also in each that differs from that by one label. Those keep their size, and the others are new.
test "nothing is blamed when any label or pair spreads into new combinations at its usual rate" {
  (name, has_neighbors) = (each(each_shape), each(false, true))
  (earlier, attempts) = (each(10, 30, 100, 300, 10_000), each(100, 5_000))
  (percent, others_percent) = (each(20, 40, 100), each(0, 5))
  cells = List.filled_by(32, n => {
    words = numbered_labels(n)
    if not is_in(name, labels_of(words)) {
      usual = (100 * others_percent, 10_000)
      return cell(words, usual, usual)
    }

    usual = (earlier * percent / 100, earlier)
    is_old = words.count("0") <= if has_neighbors { 1 } else { 0 }
    if is_old {
      cell(words, usual, usual)
    } else {
      cell(words, (attempts * percent / 100, attempts), (0, 0))
    }
  })

  expect listed(cells) == []
}
