// Traffic for tests.
import ./labels { Labels }
import ./slices { Dimension, Slice }
import ./traffic { Cell, Counts }

// Reads labels such as "upi HDFC MH 5.1 acme". Those that are left off the end are the same in
// every cell.
pub fn labels_of(words: Str) -> Labels {
  given = words.words().list()
  Labels {
    method: given[0],
    bank: given.get(1) else "HDFC",
    region: given.get(2) else "MH",
    app_version: given.get(3) else "5.1",
    merchant: given.get(4) else "acme",
  }
}

// `window` and `history` are each (failures, attempts).
pub fn cell(words: Str, window: (Int, Int), history: (Int, Int)) -> Cell {
  Cell {
    labels: labels_of(words),
    window: Counts { failures: window.0, attempts: window.1 },
    history: Counts { failures: history.0, attempts: history.1 },
  }
}

// Such as "HDFC", "upi+HDFC" or "all".
pub fn name_of(slice: Slice) -> Text {
  if slice is :everything { "all" } else { slice.labels().map(label => label.value).join("+") }
}

// `name` is as `name_of` gives it.
pub fn is_in(name: Str, labels: Labels) -> Bool {
  name == "all"
    or name.split('+').all(value => Dimension.all.any(each => each.value_in(labels) == value))
}

// 36 cells, with 1,000 attempts each, of which 50 usually fail.
pub fn grid(extra_failures: fn(Labels) -> Int) -> List<Cell> {
  var cells = List<Cell>()
  for method in ["upi", "card", "wallet"] {
    for bank in ["HDFC", "SBI", "ICICI"] {
      for rest in ["MH 5.1", "MH 5.2", "KA 5.1", "KA 5.2"] {
        words = "{method} {bank} {rest}"
        extra = extra_failures(labels_of(words))
        cells.push(cell(words, (50 + extra, 1_000), (200, 4_000)))
      }
    }
  }

  cells
}

// The same cells, in whose windows that `percent` of the attempts fail.
pub fn failing(take cells: List<Cell>, percent: fn(Labels) -> Int) -> List<Cell> {
  for edit each in cells {
    each.window.failures = each.window.attempts * percent(each.labels) / 100
  }

  cells
}

// Each of n's five bits gives a label, as in "method1 bank0 region0 app_version0 merchant1".
pub fn numbered_labels(n: Int) -> Text {
  List.filled_by(5, at => "{Dimension.all[at].name}{(n >> at) & 1}").join(" ")
}

// A slice of each shape, among those labels.
pub const each_shape: List<Text> = slices.shapes.map(shape => {
  if shape.second is some(second) {
    "{shape.first.name}1+{second.name}1"
  } else {
    "{shape.first.name}1"
  }
})
