// A plain version of the saved counts, and of the cells that a question reads from them. It's
// written from README.md and NOTES.md, and shares nothing with the SQL.
import ./labels { Labels }
import ./traffic { Cell, Counts }

pub data Count { minute: Moment, labels: Labels, attempts: Int, failures: Int }
pub data Question { from: Moment, to: Moment, weeks: Int, merchant: Text? }

pub type Model { saved: List<(Int, Count)> = [] }

pub fn Model.new() -> Model { Model {} }

// Returns false if the upload is refused, because two counts have the same minute and labels.
pub fn Model.upload(edit self, collector: Int, counts: [Count]) -> Bool {
  if counts.any(a => counts.count(b => is_same_place(a, b)) > 1) { return false }
  for count in counts {
    @saved.retain(((owner, earlier)) => not (owner == collector and is_same_place(earlier, count)))
    @saved.push((collector, count))
  }

  true
}

fn is_same_place(a: Count, b: Count) -> Bool { a.minute == b.minute and a.labels == b.labels }

// In the order of their labels.
pub fn Model.cells(self, question: Question) -> List<Cell> {
  var cells = Map<Labels, Cell>()
  for (_, count) in @saved {
    if question.merchant is some(merchant) and merchant != count.labels.merchant { continue }
    for weeks_ago in 0..=question.weeks {
      if not (question.from <= count.minute + 24h * 7 * weeks_ago < question.to) { continue }
      empty = Cell { labels: count.labels, window: Counts {}, history: Counts {} }
      edit cell = cells.get_or_insert(count.labels, empty)
      edit sum = if weeks_ago == 0 { cell.window } else { cell.history }
      sum = Counts {
        attempts: sum.attempts + count.attempts,
        failures: sum.failures + count.failures,
      }
    }
  }

  cells.values().sorted_by(cell => cell.labels)
}
