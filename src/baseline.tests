import ./samples { cell }

fn expected_failures(cells: [Cell]) -> List<F64> {
  expectations(cells).map(expectation => as_failures(expectation.failures))
}

test "a cell is expected to fail at its own rate, however its traffic has changed" {
  cells = [
    cell("upi", (0, 50_000), (200, 4_000)),
    cell("card", (9, 10), (1_000, 4_000)),
    cell("wallet", (0, 2), (1, 8)),
    cell("netbanking", (0, 0), (30, 100)),
  ]
  expect expected_failures(cells) == [2_500.0, 2.5, 0.25, 0.0]
}

test "a new app version is expected to fail as its other labels do" {
  expected = expected_failures([
    cell("upi HDFC MH 5.1", (0, 0), (5_000, 100_000)),
    cell("card HDFC MH 5.1", (0, 0), (20_000, 100_000)),
    cell("upi HDFC MH 5.2", (600, 1_000), (0, 0)),
    cell("card HDFC MH 5.2", (600, 1_000), (0, 2)),
  ])
  expect expected[2].round() == 50.0 and expected[3].round() == 200.0
}

// 5.1 fails 5%, apart from 30% at SBI in KA. 5.2 had the `trial` payments at HDFC in MH.
fn on_new_version(words: Str, trial: (Int, Int)) -> Expectation {
  expectations([
    cell(words, (3_000, 10_000), (0, 0)),
    cell("upi HDFC MH 5.2", (0, 0), trial),
    cell("upi HDFC MH 5.1", (0, 0), (5_000, 100_000)),
    cell("upi HDFC KA 5.1", (0, 0), (5_000, 100_000)),
    cell("upi SBI MH 5.1", (0, 0), (5_000, 100_000)),
    cell("upi SBI KA 5.1", (0, 0), (30_000, 100_000)),
  ])[0]
}

test "a new version follows the older ones on its other labels, unless its trial clearly differs" {
  for trial in [(0, 0), (1, 100), (12, 100)] {
    expect on_new_version("upi SBI KA 5.2", trial).failures == 3_000 * million
  }

  expect on_new_version("upi SBI KA 5.2", (30, 100)).failures > 4_000 * million
  expect on_new_version("upi SBI KA 5.2", (10, 1_000)).failures < 2_000 * million
}

test "a new version's margin is a tenth, unless the older ones don't have its other labels" {
  expect on_new_version("upi SBI KA 5.2", (0, 0)).margin.round() == 300.0
  unseen = on_new_version("card SBI KA 5.2", (0, 0))
  expect unseen.margin == as_failures(unseen.failures) / 2.0
}

test "a label that usually fails more carries that into a new combination" {
  expected = expected_failures([
    cell("upi HDFC MH", (0, 0), (5_000, 100_000)),
    cell("upi HDFC AS", (0, 0), (15_000, 100_000)),
    cell("upi SBI MH", (0, 0), (5_000, 100_000)),
    cell("upi SBI KA", (0, 0), (5_000, 100_000)),
    cell("upi ICICI AS", (0, 1_000), (0, 0)),
  ])
  expect expected[4] > 100.0
}

test "a short history excuses failures up to its own rate, and no more than happened" {
  (failures, excused) = each((500, 500.0), (900, 500.0), (200, 200.0))
  expected = expected_failures([
    cell("upi HDFC", (0, 0), (5_000, 100_000)),
    cell("upi SBI", (failures, 1_000), (5, 10)),
  ])
  expect expected[1] == excused
}

test "an estimate is never more than the attempts" {
  expected = expected_failures([
    cell("upi HDFC MH", (0, 0), (0, 1_000_000)),
    cell("card HDFC MH", (0, 0), (1_000, 1_000)),
    cell("upi SBI MH", (0, 0), (1_000, 1_000)),
    cell("card SBI MH", (0, 10), (0, 0)),
  ])
  expect expected[3] == 10.0
}

// The first cell's margin, as a percentage of its expected failures.
fn margin_percent(cells: [Cell]) -> F64 {
  expected = expectations(cells)[0]
  (100.0 * expected.margin / as_failures(expected.failures)).round()
}

test "an estimate's margin is a tenth, unless a label has more than doubled its share" {
  // SBI had a tenth of the traffic. Its new combination is always too small to matter by itself.
  (other_attempts, percent) = each((81, 10.0), (79, 50.0))
  expect margin_percent([
    cell("upi SBI KA", (2, 20), (0, 0)),
    cell("upi SBI MH", (0, 0), (100, 1_000)),
    cell("upi HDFC KA", (8, other_attempts), (900, 9_000)),
  ]) == percent
}

fn unseen(words: Str, attempts: Int) -> Cell { cell(words, (0, attempts), (0, 0)) }

test "an estimate's margin is a half for a new label, or 30 attempts in a new pair or cell" {
  usual = [
    cell("upi SBI MH", (100, 1_000), (400, 4_000)),
    cell("upi HDFC KA", (100, 1_000), (400, 4_000)),
    cell("card HDFC MH", (100, 1_000), (400, 4_000)),
  ]
  expect margin_percent([unseen("upi Yes MH", 1)] + usual) == 50.0

  (attempts, percent) = each((29, 10.0), (30, 50.0))
  expect margin_percent([unseen("upi HDFC MH", attempts)] + usual) == percent
  expect margin_percent([unseen("upi SBI KA", 1), unseen("card SBI KA", attempts - 1)] + usual)
    == percent
}

fn is_uncertain_beside_usual(first: Cell) -> Bool {
  usual = ["upi HDFC", "card SBI"].map(words => cell(words, (0, 1_000), (500, 10_000)))
  expectations([first] + usual)[0].uncertain_attempts > 0
}

test "a usual rate is uncertain if it's stretched over more than ten times its history" {
  expect not is_uncertain_beside_usual(cell("upi Yes", (0, 1_000), (5, 100)))
  expect is_uncertain_beside_usual(cell("upi Yes", (0, 1_001), (5, 100)))

  // A new version shares the older one's history with it.
  expect not is_uncertain_beside_usual(cell("upi HDFC MH 5.2", (0, 99_000), (0, 0)))
  expect is_uncertain_beside_usual(cell("upi HDFC MH 5.2", (0, 99_001), (0, 0)))
}

test "so is one that has a wider margin, or a short history that could excuse its failures" {
  expect not is_uncertain_beside_usual(unseen("upi SBI", 10))
  expect is_uncertain_beside_usual(unseen("upi Yes", 10))
  expect is_uncertain_beside_usual(cell("upi SBI", (0, 10), (1, 2)))
}
