// A short history, such as a few trial payments, may have been lucky or unlucky.
import ../company
import ../explanation { entries, explain, listed, names }
import ../samples { cell, each_shape, is_in, labels_of, name_of, numbered_labels }
import ../slices { Dimension }
import ../traffic { Cell, Counts }

// ## What it excuses

test "one failure in two earlier attempts excuses that combination, and no other" {
  healthy = cell("upi HDFC MH 5.1", (500, 10_000), (2_000, 40_000))
  tried = cell("upi HDFC MH 5.2", (4_500, 10_000), (1, 2))
  expect listed([healthy, tried]) == []
  expect names([healthy, tried, cell("upi SBI MH 5.2", (4_500, 10_000), (0, 0))]) == ["SBI"]
}

test "a new version whose few earlier payments all failed doesn't hide a bank's outage" {
  var cells: List<Cell> = [cell("upi HDFC MH 5.1", (0, 0), (5_000, 100_000))]
  for bank in ["HDFC", "SBI", "ICICI", "Axis"] {
    failures = if bank == "SBI" { 3_500 } else { 500 }
    earlier = if bank == "HDFC" { (3, 3) } else { (0, 0) }
    cells.push(cell("upi {bank} MH 5.2", (failures, 10_000), earlier))
  }

  expect names(cells) == ["SBI"]
}

// 5.2 fails 35% everywhere, and 5.1 its usual 5%. All of 5.2's history is in one combination.
fn release_after(trial: (Int, Int)) -> List<Cell> {
  var cells = List<Cell>()
  for method in ["upi", "card"] {
    for bank in ["HDFC", "SBI", "ICICI"] {
      for (region, merchant) in [("MH", "acme"), ("MH", "bolt"), ("KA", "acme"), ("KA", "bolt")] {
        words = "{method} {bank} {region} 5.2 {merchant}"
        history = if words == "upi SBI MH 5.2 acme" { trial } else { (0, 0) }
        cells.push(cell(words.replace("5.2", "5.1"), (50, 1_000), (50, 1_000)))
        cells.push(cell(words, (1_400, 4_000), history))
      }
    }
  }

  cells
}

test "a broken version is named, though it failed one of its two trial payments" {
  [cause] = explain(release_after((1, 2)), 5).causes else panic("there should be one entry")
  expect name_of(cause.slice) == "5.2"
  expect cause.window == Counts { attempts: 96_000, failures: 33_600 }
  expect 27_500 <= cause.explained <= 27_700
}

test "a version that failed 7 of 20 earlier payments grew at its usual rate" {
  expect listed(release_after((7, 20))) == []
}

// A label, or a pair of old labels, is new apart from a few trial payments, and now fails 35%. The
// trial was in a combination that has no traffic now, so it excuses none of that.
test "a label or pair that failed one or two of under ten trial payments is judged as a new one" {
  (place, is_pair) = (each(0..5), each(false, true))
  (earlier, earlier_failures) = (each(2, 5, 9), each(1, 2))
  (first, second) = (Dimension.all[place].name, Dimension.all[(place + 1) % 5].name)
  name = if is_pair { "{first}1+{second}1" } else { "{first}1" }

  var cells = List<Cell>()
  for n in 0..32 {
    words = numbered_labels(n)
    is_hit = is_in(name, labels_of(words))
    (window, history) = if is_hit { ((350, 1_000), (0, 0)) } else { ((50, 1_000), (200, 4_000)) }
    cells.push(cell(words, window, history))
  }

  as_new = explain(cells, 5).causes.map(cause => cause.slice)
  expect as_new.size == 1 and as_new[0].labels().size == if is_pair { 2 } else { 1 }

  cells[31] = Cell { ..cells[31], window: Counts {} }
  cells[31].history = Counts { attempts: earlier, failures: earlier_failures }
  expect explain(cells, 5).causes.map(cause => cause.slice) == as_new
}

fn after_trial(words: Str, failures: Int, trial: (Int, Int)) -> List<Cell> {
  [cell("upi SBI", (2_000, 40_000), (4_000, 80_000)), cell(words, (failures, 40_000), trial)]
}

test "growth at a trial's rate isn't an outage" {
  (failures, trial) = each((12_000, (3, 10)), (14_000, (7, 20)), (40_000, (3, 3)))
  expect entries(after_trial("upi SBI MH 5.2", failures, trial)) == []
}

// ## Chance in it isn't blamed

test "a small merchant isn't told that everything broke because its few earlier payments went well" {
  (failures, history) = each((100, (0, 20)), (100, (0, 1)), (100, (0, 50)), (200, (1, 20)))
  expect entries([cell("upi SBI", (failures, 2_000), history)]) == []
}

test "a rise that's far beyond the chance in a short history is listed" {
  expect entries([cell("upi SBI", (1_200, 2_000), (0, 20))]) == ["all 2000 1200 0 1200"]
}

// How many of the same 100 draws get an entry.
fn draws_listed(draw: fn(Int) -> List<Cell>) -> Int {
  List.filled_by(100, seed => names(draw(seed))).count(found => not found.is_empty())
}

test "chance in a merchant's short history seldom gets an entry" {
  (earlier, percent) = (each(1, 3, 10, 20, 40, 80), each(2, 5, 10, 30, 60, 90))
  expect draws_listed(seed => {
    company.draw_merchant(seed, "acme", percent, attempts: 1_000, earlier_attempts: earlier)
  }) <= 5
}

test "a large rise nearly always gets an entry, though the history is short" {
  expect draws_listed(seed => {
    company.draw_merchant(
      seed,
      "acme",
      usual_percent: 5,
      attempts: 1_000,
      earlier_attempts: 40,
      rise: 55,
    )
  }) >= 90
}

// With under ten earlier attempts it would be judged as a new merchant, by the other's rate.
test "chance in a short history seldom gets an entry, beside a merchant who fails less" {
  (earlier, percent, other_percent) = (each(10, 20, 40, 80), each(2, 5, 15, 60), each(0, 1))
  other = company.draw_merchant(0, "acme", other_percent, attempts: 5_000, earlier_attempts: 20_000)
  expect draws_listed(seed => {
    other + company.draw_merchant(seed, "bolt", percent, attempts: 5_000, earlier_attempts: earlier)
  }) <= 5
}

test "a rollout isn't blamed for a rise that chance in a short history could give" {
  (older, trial) = each(((7, 100), (0, 0)), ((3, 50), (0, 0)), ((1_000, 10_000), (10, 100)))
  expect listed([
    cell("upi SBI MH 5.1", (0, 0), older),
    cell("upi SBI MH 5.2", (11_200, 80_000), (0, 0)),
    cell("upi HDFC MH 5.1", (0, 0), older),
    cell("upi HDFC MH 5.2", (0, 0), trial),
    cell("card Axis KA 5.1 bolt", (1_000, 10_000), (1_000, 10_000)),
  ]) == []
}

// 5.2's trial failed as 5.1 does, and now it's five points worse at both banks. That's within
// chance of 100 trial payments, and beyond that of 300.
test "a bank that seldom fails isn't blamed for a version that broke after its trial" {
  (trial, expected) = each((50, List<Text>()), (150, ["5.2"]))
  var cells = List<Cell>()
  for (bank, percent) in [("SBI", 2), ("HDFC", 18)] {
    for region in 0..trial / 50 {
      words = "upi {bank} {region}"
      cells.push(cell("{words} 5.1", (200 * percent, 20_000), (1_000 * percent, 100_000)))
      cells.push(cell("{words} 5.2", (800 * (percent + 5), 80_000), (percent / 2, 50)))
    }
  }

  expect names(cells) == expected
}

test "an old version isn't blamed for a shared rise because a new one once failed a payment" {
  expect listed([
    cell("upi HDFC MH 5.1", (3_500, 10_000), (2_000, 40_000)),
    cell("upi HDFC MH 5.2", (700, 2_000), (1, 2)),
  ]) == ["all 3000"]
}

// All of the traffic usually fails 5% of the time. Some of it has only a few earlier attempts, of
// which chance may have failed none, or far more than that.
test "no label or pair is blamed for a shared rise, whatever chance did to a short history" {
  words = each("card", "upi HDFC MH 5.2", "card SBI KA 5.2 bolt")
  (attempts, percent) = (each(200, 2_000, 200_000), each(7, 10, 15, 35, 100))
  for earlier in 1..100 {
    for earlier_failures in 0..=min(earlier, 2 + earlier / 10) {
      cells = [
        cell("upi", (100 * percent, 10_000), (2_000, 40_000)),
        cell(words, (attempts * percent / 100, attempts), (earlier_failures, earlier)),
      ]
      expect names(cells).all(name => name == "all")
    }
  }
}

// ## It can't hide a collapse

test "a total outage is listed, though some trial payments failed" {
  (words, name) =
    each(("upi SBI MH 5.2", "5.2"), ("upi SBI MH 5.1 bolt", "bolt"), ("upi HDFC", "HDFC"))
  expect entries(after_trial(words, 40_000, (3, 10))) == ["{name} 40000 40000 12000 28000"]
  expect entries(after_trial(words, 40_000, (7, 20))) == ["{name} 40000 40000 14000 26000"]
}

// 32 combinations that fail `others_percent`, where 5% is usual. Those in the slice `name` fail
// `percent`, and all of their history is the `trial`, in one of them.
fn grown_from(trial: (Int, Int), name: Str, percent: Int, others_percent: Int = 5) -> List<Cell> {
  List.filled_by(32, n => {
    words = numbered_labels(n)
    if is_in(name, labels_of(words)) {
      cell(words, (50 * percent, 5_000), if n == 31 { trial } else { (0, 0) })
    } else {
      cell(words, (10 * others_percent, 1_000), (200, 4_000))
    }
  })
}

test "a total outage is named after any history in which a payment succeeded" {
  name = each(each_shape)
  (earlier, percent) = (each(3, 10, 20, 30, 50, 100, 300), each(0, 10, 30, 50, 70, 90))
  expect names(grown_from((earlier * percent / 100, earlier), name, 100)) == [name]
}

test "a total outage of everything is listed after any history in which a payment succeeded" {
  for earlier in 1..=120 {
    for failures in 0..earlier {
      expect names([cell("upi", (40_000, 40_000), (failures, earlier))]) == ["all"]
    }
  }
}

test "a total outage after a short history comes before a milder rise in the rest" {
  (name, trial) = (each(each_shape), each((3, 10), (7, 20), (25, 50)))
  expect names(grown_from(trial, name, 100, others_percent: 20)) == [name, "all"]
}

test "a total outage is named though the traffic beside it has as short a history" {
  failures = each(0..=5)
  expect names([
    cell("upi SBI", (40_000, 40_000), (failures, 10)),
    cell("upi HDFC", (4_000 * failures, 40_000), (failures, 10)),
  ]) == ["SBI"]
}

test "a total outage isn't put down to its labels' usual rates if its own history shows otherwise" {
  expect names([
    cell("card SBI KA 5.1 bolt", (1_000, 1_000), (35, 50)),
    cell("upi HDFC MH 5.2 bolt", (50, 1_000), (1, 20)),
    cell("card HDFC MH 5.2 acme", (100, 1_000), (2, 20)),
    cell("upi HDFC MH 5.1 acme", (50, 1_000), (50, 1_000)),
  ]) == ["SBI"]
}

test "a short history hides a loss of half of the successes, or a rise that its luck could explain" {
  words = each("upi SBI MH 5.2", "upi SBI MH 5.1 bolt")
  (trial, most_hidden) = each(((7, 20), 67), ((3, 10), 67), ((5, 10), 83), ((9, 10), 99))
  expect names(after_trial(words, 400 * most_hidden, trial)) == []
  expect names(after_trial(words, 400 * (most_hidden + 1), trial)).size == 1
}
