// Traffic that grows, changes its mix or spreads at its usual rates is never blamed.
import ../explanation { entries, explain, listed }
import ../samples { cell, each_shape, grid, is_in, labels_of, name_of, numbered_labels }
import ../slices { Dimension }
import ../traffic { Cell, Counts }
import ./generated { Drawn }

test "growth at the usual rates is never blamed" (first: Drawn, others: List<(Drawn, u8)>) {
  var cells = List<Cell>()
  for (drawn, growth) in [(first, u8(200))] + others {
    earlier = Int(drawn.earlier) + 1
    failures = earlier * drawn.earlier_rate / 100
    cells.push(cell(drawn.words(), (failures * growth, earlier * growth), (failures, earlier)))
  }

  expect listed(cells) == []
}

test "an outage is found beside a slice that grew at its usual rate" {
  expect listed([
    cell("upi HDFC", (50, 1_000), (200, 4_000)),
    cell("upi SBI", (30_000, 100_000), (1_200, 4_000)),
    cell("upi ICICI", (350, 1_000), (200, 4_000)),
  ]) == ["ICICI 300"]
}

test "the rest of the traffic isn't blamed for growing beside an outage" {
  expect listed([
    cell("upi SBI", (900, 1_000), (50, 1_000)),
    cell("upi HDFC", (50, 1_000), (50, 1_000)),
    cell("card HDFC", (30_000, 100_000), (300, 1_000)),
  ]) == ["SBI 850"]
}

// ## Changes of mix

fn new_mix(upi: (Int, Int), card: (Int, Int)) -> List<Cell> {
  [cell("upi SBI", upi, (500, 10_000)), cell("card SBI", card, (2_500, 10_000))]
}

test "all of the traffic is judged by its present mix, though its overall rate fell" {
  expect entries(new_mix((4_000, 40_000), (3_000, 10_000))) == ["all 50000 7000 4500 2500"]
  expect entries(new_mix((2_000, 40_000), (2_500, 10_000))) == []
  expect entries(new_mix((500, 10_000), (10_000, 40_000))) == []
}

test "an outage of the whole window is listed, though traffic that failed more has stopped" {
  cells = [cell("upi", (3_500, 10_000), (500, 10_000)), cell("card", (0, 0), (50_000, 100_000))]
  expect listed(cells) == ["all 3000"]
}

test "whatever the mix does, all of the traffic is listed just if each part's rate rose" {
  (upi, card) = (each(10_000, 40_000, 400_000), each(0, 10_000, 40_000, 400_000))
  points = each(0, 5, 20)
  expect listed([
    cell("upi", (upi * (5 + points) / 100, upi), (5_000, 100_000)),
    cell("card", (card * (25 + points) / 100, card), (25_000, 100_000)),
  ]) == if points == 0 { [] } else { ["all {(upi + card) * points / 100}"] }
}

// ## Spreading into new combinations

test "a small merchant isn't blamed for growing into other banks at its usual rate" {
  var cells = List<Cell>()
  for bank in ["HDFC", "SBI", "ICICI", "Axis"] {
    cells.push(cell("upi {bank}", (500, 10_000), (2_000, 40_000)))
    earlier = if bank == "HDFC" { (8, 20) } else { (0, 0) }
    cells.push(cell("upi {bank} MH 5.1 fab", (200, 500), earlier))
  }

  expect listed(cells) == []
}

// One label's earlier attempts were all in one combination, and now it's in every other.
test "growth into new combinations at a label's usual rate is never blamed" {
  (place, others_percent) = (each(0..5), each(1, 2, 5, 12))
  (earlier, percent) = (each(10, 20, 25, 30, 50, 100, 1_000), each(10, 20, 40, 60, 100))
  (attempts, earlier_failures) = (each(100, 10_000), earlier * percent / 100)
  if earlier_failures * 100 != earlier * percent { return }

  var cells = List<Cell>()
  for at, usual in grid(_ => 0) {
    var words = Dimension.all.map(dimension => dimension.value_in(usual.labels))
    cells.push(cell(words.join(" "), (10 * others_percent, 1_000), (40 * others_percent, 4_000)))
    words[place] = "grown"
    history = if at == 0 { (earlier_failures, earlier) } else { (0, 0) }
    grown = cell(words.join(" "), (attempts * percent / 100, attempts), history)
    if not cells.any(other => other.labels == grown.labels) { cells.push(grown) }
  }

  expect listed(cells) == []
}

// Card at SBI has traffic in MH, and 5,000 new attempts with the labels `spread_to`. The rest fails
// 5%.
fn card_at_sbi(percent: Int, earlier: Int, spread_to: Str) -> List<Cell> {
  var cells: List<Cell> = [
    cell("card SBI MH", (earlier * percent / 100, earlier), (earlier * 40 / 100, earlier)),
    cell("card SBI {spread_to}", (50 * percent, 5_000), (0, 0)),
  ]
  for pair in ["upi SBI", "upi HDFC", "card HDFC"] {
    for region in ["MH", "KA"] {
      cells.push(cell("{pair} {region}", (500, 10_000), (500, 10_000)))
    }
  }

  cells
}

test "nothing is blamed when a pair spreads at its usual rate" {
  expect entries(card_at_sbi(40, each(300, 100), each("KA", "MH 5.1 bolt"))) == []
}

test "a pair that spreads and gets worse is named" {
  [cause] = explain(card_at_sbi(90, 300, "KA"), 5).causes else panic("there should be one entry")
  expect name_of(cause.slice) == "card+SBI"
  expect cause.window == Counts { attempts: 5_300, failures: 4_770 }
}

// Of 32 combinations, those in the slice always fail `percent`. Its history is in the last one, or
// also in each that differs from that by one label. Those keep their size, and the others are new.
test "nothing is blamed when any label or pair spreads into new combinations at its usual rate" {
  (name, has_neighbors) = (each(each_shape), each(false, true))
  (earlier, attempts) = (each(10, 30, 100, 300, 10_000), each(100, 5_000))
  (percent, others_percent) = (each(20, 40, 100), each(0, 5))
  cells = List.filled_by(32, n => {
    words = numbered_labels(n)
    if not is_in(name, labels_of(words)) {
      usual = (100 * others_percent, 10_000)
      return cell(words, usual, usual)
    }

    usual = (earlier * percent / 100, earlier)
    is_old = words.count("0") <= if has_neighbors { 1 } else { 0 }
    if is_old {
      cell(words, usual, usual)
    } else {
      cell(words, (attempts * percent / 100, attempts), (0, 0))
    }
  })

  expect listed(cells) == []
}
