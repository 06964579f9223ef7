// Traffic moves to a new app version. short_histories.tests has more on a version's trial payments.
import ../explanation { entries, explain, listed }
import ../labels { Labels }
import ../samples { cell, failing, is_in }
import ../traffic { Cell }
import ./generated { Drawn }

// Each bank failed 10% on 5.1. Now four fifths of its traffic has the labels `moved_to` instead.
fn rollout(percent_failing: fn(Labels) -> Int, moved_to: Str = "5.2 acme") -> List<Cell> {
  var cells = List<Cell>()
  for bank in ["SBI", "HDFC", "ICICI"] {
    cells.push(cell("upi {bank}", (0, 20_000), (10_000, 100_000)))
    cells.push(cell("upi {bank} MH {moved_to}", (0, 80_000), (0, 0)))
  }

  failing(cells, percent_failing)
}

test "a bank's outage isn't blamed on its old app version during a rollout" {
  expect entries(rollout(labels => if labels.bank == "SBI" { 14 } else { 10 }))
    == ["SBI 100000 14000 10000 4000"]
}

test "a bank's mild outage is found when all of its traffic is on a new app version" {
  var cells = List<Cell>()
  for (bank, failures) in [("HDFC", 10_000), ("SBI", 14_500)] {
    cells.push(cell("upi {bank} MH 5.1", (0, 0), (40_000, 400_000)))
    cells.push(cell("upi {bank} MH 5.2", (failures, 100_000), (0, 0)))
  }

  expect listed(cells) == ["SBI 4500"]
}

test "an outage of everything is found during a rollout" {
  expect entries(rollout(_ => 14)) == ["all 300000 42000 30000 12000"]
  expect entries(rollout(_ => 10)) == []
}

test "a new version has the ordinary margin, and a new merchant a margin of half" {
  expect entries(rollout(labels => if labels.app_version == "5.2" { 14 } else { 10 }))
    == ["5.2 240000 33600 24000 9600"]
  expect entries(rollout(labels => if labels.merchant == "bolt" { 14 } else { 10 }, "5.1 bolt"))
    == []
}

// The grid on 5.1, where 10% usually fail, and `percent` of the traffic moves to 5.2. The first
// combination had the `trial` payments on 5.2.
fn moved_grid(percent: Int, trial: (Int, Int)) -> List<Cell> {
  var cells = List<Cell>()
  for n in 0..16 {
    words = "method{n & 1} bank{(n >> 1) & 1} region{(n >> 2) & 1} 5.1 merchant{n >> 3}"
    cells.push(cell(words, (0, 200 * (100 - percent)), (2_000, 20_000)))
    history = if n == 0 { trial } else { (0, 0) }
    cells.push(cell(words.replace("5.1", "5.2"), (0, 200 * percent), history))
  }

  cells
}

test "a mild outage is named whole, however far a rollout has got, and whatever its trial showed" {
  name = each("all", "method1", "bank0", "region1", "merchant0", "method1+bank1")
  percent = each(20, 80, 100)
  trial = each((0, 0), (0, 2), (0, 20), (2, 20), (1, 50), (4, 50))
  cells = failing(moved_grid(percent, trial), labels => if is_in(name, labels) { 14 } else { 10 })
  extra = cells.count(each => is_in(name, each.labels)) * 400

  // 14% is within chance of 4 in 50, and no older version is left to show the outage.
  is_hidden = name == "all" and trial == (4, 50) and percent == 100
  expect listed(cells) == if is_hidden { [] } else { ["{name} {extra}"] }
}

test "a version that's rolling out in one region has the ordinary margin there" {
  (percent, expected) = each((10, List<Text>()), (14, ["SBI 4000"]))
  var cells =
    rollout(labels => if labels.bank == "SBI" and labels.region == "MH" { percent } else { 10 })
  cells.push(cell("upi Axis KA 5.2", (30_000, 300_000), (30_000, 300_000)))
  expect listed(cells) == expected
}

// Each combination has a rate of its own, which its labels may give no sign of.
test "a move to a new version at the usual rates is never blamed" (
  first: Drawn,
  others: List<(Drawn, u8, u8)>,
) {
  var cells = List<Cell>(), seen = Set<Text>()
  for (drawn, stayed, moved) in [(first, u8(0), u8(200))] + others {
    [method, bank, region, _, merchant] = drawn.labels
    words = "{method} {bank} {region} 5.1 {merchant}"
    if not seen.add(words) { continue }
    earlier = Int(drawn.earlier) + 1
    failures = earlier * drawn.earlier_rate / 100
    cells.push(cell(words, (failures * stayed, earlier * stayed), (failures, earlier)))
    cells.push(cell(words.replace("5.1", "5.2"), (failures * moved, earlier * moved), (0, 0)))
  }

  expect listed(cells) == []
  if cells.all(each => each.history.attempts == 0 or each.history.attempts >= 100) {
    expect explain(cells, 5).total.extra_failures() == 0
  }
}

// ## When the old version is named

test "an old version's outage is named though only a new one, with no history, is spared" {
  expect listed([
    cell("upi HDFC MH 5.1", (3_500, 10_000), (500, 10_000)),
    cell("upi HDFC MH 5.2", (500, 10_000), (0, 0)),
  ]) == ["5.1 3000"]
}

test "an old version isn't blamed for a shared rise because a new one beats its estimate" {
  expect listed([
    cell("upi HDFC MH 5.1", (100_000, 1_000_000), (50_000, 1_000_000)),
    cell("upi HDFC MH 5.2", (88_000, 1_000_000), (0, 0)),
  ]) == ["all 88000"]
}
