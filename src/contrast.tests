import ./samples { cell }

// Traffic that usually fails 5% of the time. `window` is (failures, attempts).
fn traffic(window: (Int, Int), earlier_attempts: Int) -> Tally {
  cells = [cell("upi", window, (earlier_attempts / 20, earlier_attempts))]
  tallies.total(tallies.rate(cells))
}

fn outage() -> Tally { traffic((3_500, 10_000), 10_000) }

// The outage would have added 300 failures to the usual 50. A tenth of that is 30, and two standard
// deviations are 24.8.
test "traffic is spared if its rise is within a tenth of the outage's, plus two deviations" {
  expect is_spared(traffic((104, 1_000), 1_000), outage())
  expect not is_spared(traffic((105, 1_000), 1_000), outage())
}

test "traffic is too thin unless it's three deviations below what the outage would have given it" {
  expect is_spared(traffic((2, 37), 1_000_000), outage())
  expect not is_spared(traffic((2, 36), 1_000_000), outage())
}

// Beside 3,500 failures, the margin is 350, and four standard deviations are 475.8.
test "a slice is hit harder if it passes its margin and chance, with the outside's rise as usual" {
  (z, enough) = each((0.0, 3_851), (4.0, 4_326))
  expect is_hit_harder(traffic((enough, 10_000), 10_000), outage(), z)
  expect not is_hit_harder(traffic((enough - 2, 10_000), 10_000), outage(), z)
}

// The same rise would have added 500 failures to the usual 500.
test "uncertain traffic rose alike from a quarter of the rise, unless either was clearly worse" {
  known = traffic((1_000, 10_000), 10_000)
  expect rose_alike(traffic((625, 10_000), 100), known, 4.0)
  expect not rose_alike(traffic((624, 10_000), 100), known, 4.0)
  expect not rose_alike(traffic((5_000, 10_000), 100), known, 4.0)

  // A longer history shows that the same rise is less.
  expect not rose_alike(traffic((62_500, 1_000_000), 10_000), known, 4.0)
}
