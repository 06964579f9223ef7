import ./samples

fn minute(number: Int) -> Moment { Moment.epoch() + 1m * number }

fn incident(labels: Str, from: Int, to: Int) -> Incident {
  Incident {
    period: Period { from: minute(from), to: minute(to) },
    labels: json.decode<SomeLabels>(labels),
  }
}

// 10 of 100 attempts failed in each of these minutes, and it has no other counts.
fn seen_at(words: Str, numbers: [Int]) -> (Labels, Combination) {
  counts = Counts { attempts: 100, failures: 10 }
  (
    samples.labels_of(words),
    Combination { pieces: numbers.map(number => Piece { start: minute(number), counts }) },
  )
}

fn used_of(all: List<(Labels, Combination)>, incidents: [Incident]) -> Used {
  apply(all, decide(all, incidents))
}

// The attempts that are used, left out and passed over.
fn outcome(all: List<(Labels, Combination)>, incidents: [Incident]) -> (Int, Int, Int) {
  summary = used_of(all, incidents).summary
  (summary.attempts, summary.left_out_attempts, summary.passed_over_attempts)
}

const sbi: Str = `{"bank":"SBI"}`

test "an incident covers its first minute, and not the one that it ends at" {
  expect outcome([seen_at("upi SBI", [0, 1, 2, 3, 4])], [incident(sbi, 1, 3)]) == (300, 200, 0)
}

test "an incident covers just the counts that have all of its labels" {
  other = each("x b c d e", "a x c d e", "a b x d e", "a b c x e", "a b c d x")
  labels = `{"method":"a","bank":"b","region":"c","app_version":"d","merchant":"e"}`
  expect outcome([seen_at("a b c d e", [0, 1]), seen_at(other, [0])], [incident(labels, 0, 1)])
    == (200, 100, 0)
}

test "a count is left out once, however many incidents cover it" {
  incidents = [incident(sbi, 0, 2), incident(sbi, 0, 2), incident(`{}`, 1, 3)]
  expect outcome([seen_at("upi SBI", [0, 1, 2, 3])], incidents) == (100, 300, 0)
}

test "incidents are passed over if together they'd leave their labels nothing" {
  all: List<(Labels, Combination)> = [seen_at("upi SBI", [0, 1]), seen_at("upi HDFC", [0, 1])]
  expect outcome(all, [incident(sbi, 0, 1), incident(sbi, 1, 2)]) == (400, 0, 200)

  // The wider one still applies in full, even to what the other covers.
  expect outcome(all, [incident(sbi, 0, 2), incident(`{}`, 1, 2)]) == (200, 200, 100)
}

test "a count of no attempts doesn't keep an incident from being passed over" {
  var idle = seen_at("card SBI", [])
  idle.1.add_sums(Counts {}, Counts {})
  expect outcome([seen_at("upi SBI", [0]), idle], [incident(sbi, 0, 1)]) == (100, 0, 100)
}

test "a version may lose all of its history if its other labels keep some" {
  incidents = [incident(`{"bank":"SBI","app_version":"5.2"}`, 0, 1)]
  broken = seen_at("upi SBI MH 5.2", [0])
  expect outcome([broken, seen_at("upi SBI MH 5.1", [0])], incidents) == (100, 100, 0)
  expect outcome([broken, seen_at("upi HDFC MH 5.1", [0])], incidents) == (200, 0, 100)
}

test "a combination is dropped only if all of its counts are left out" {
  var in_window = seen_at("card SBI", [0])
  in_window.1.add_sums(Counts { attempts: 5, failures: 1 }, Counts {})
  used = used_of(
    [in_window, seen_at("upi SBI", [0, 1]), seen_at("wallet SBI", [0])],
    [incident(sbi, 0, 1)],
  )
  expect used.cells
    == [samples.cell("card SBI", (1, 5), (0, 0)), samples.cell("upi SBI", (0, 0), (10, 100))]
}
