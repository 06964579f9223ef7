// Traffic for tests.
import ./labels { Labels }
import ./slices { Slice }
import ./traffic { Cell, Counts }

// Reads labels such as "upi HDFC MH 5.1 acme". Those that are left off the end are the same in
// every cell.
pub fn labels_of(words: Str) -> Labels {
  given = words.words().list()
  Labels {
    method: given[0],
    bank: given.get(1) else "HDFC",
    region: given.get(2) else "MH",
    app_version: given.get(3) else "5.1",
    merchant: given.get(4) else "acme",
  }
}

// `window` and `history` are each (failures, attempts).
pub fn cell(words: Str, window: (Int, Int), history: (Int, Int)) -> Cell {
  Cell {
    labels: labels_of(words),
    window: Counts { failures: window.0, attempts: window.1 },
    history: Counts { failures: history.0, attempts: history.1 },
  }
}

// Such as "HDFC", "upi+HDFC" or "all".
pub fn name_of(slice: Slice) -> Text {
  if slice is :everything { "all" } else { slice.labels().map(label => label.value).join("+") }
}
