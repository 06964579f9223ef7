import ./samples { cell }

fn expected_failures(cells: [Cell]) -> List<F64> {
  expectations(cells).map(expectation => as_failures(expectation.failures))
}

test "a cell is expected to fail at its own rate, however its traffic has changed" {
  cells = [
    cell("upi", (0, 50_000), (200, 4_000)),
    cell("card", (9, 10), (1_000, 4_000)),
    cell("wallet", (0, 2), (1, 8)),
    cell("netbanking", (0, 0), (30, 100)),
  ]
  expect expected_failures(cells) == [2_500.0, 2.5, 0.25, 0.0]
}

test "a new app version is expected to fail as its other labels do" {
  expected = expected_failures([
    cell("upi HDFC MH 5.1", (0, 0), (5_000, 100_000)),
    cell("card HDFC MH 5.1", (0, 0), (20_000, 100_000)),
    cell("upi HDFC MH 5.2", (600, 1_000), (0, 0)),
    cell("card HDFC MH 5.2", (600, 1_000), (0, 2)),
  ])
  expect expected[2].round() == 50.0 and expected[3].round() == 200.0
}

test "a label that usually fails more carries that into a new combination" {
  expected = expected_failures([
    cell("upi HDFC MH", (0, 0), (5_000, 100_000)),
    cell("upi HDFC AS", (0, 0), (15_000, 100_000)),
    cell("upi SBI MH", (0, 0), (5_000, 100_000)),
    cell("upi SBI KA", (0, 0), (5_000, 100_000)),
    cell("upi ICICI AS", (0, 1_000), (0, 0)),
  ])
  expect expected[4] > 100.0
}

test "a short history excuses failures up to its own rate, and no more than happened" {
  (failures, excused) = each((500, 500.0), (900, 500.0), (200, 200.0))
  expected = expected_failures([
    cell("upi HDFC", (0, 0), (5_000, 100_000)),
    cell("upi SBI", (failures, 1_000), (5, 10)),
  ])
  expect expected[1] == excused
}

test "an estimate is never more than the attempts" {
  expected = expected_failures([
    cell("upi HDFC MH", (0, 0), (0, 1_000_000)),
    cell("card HDFC MH", (0, 0), (1_000, 1_000)),
    cell("upi SBI MH", (0, 0), (1_000, 1_000)),
    cell("card SBI MH", (0, 10), (0, 0)),
  ])
  expect expected[3] == 10.0
}
