// A plain version of the saved counts and incidents, and of the cells that a question reads from
// them. It's written from README.md and NOTES.md, and shares no logic with the server.
import ./history { Summary }
import ./labels { Labels }
import ./traffic { Cell, Counts }

pub data Count { minute: Moment, labels: Labels, attempts: Int, failures: Int }
pub data Incident { from: Moment, to: Moment, labels: Map<Text, Text> }
pub data Question { from: Moment, to: Moment, weeks: Int, merchant: Text? }

pub type Model { saved: List<(Int, Count)> = [], pub incidents: List<Incident> = [] }

pub fn Model.new() -> Model { Model {} }

// Returns false if the upload is refused, because two counts have the same minute and labels.
pub fn Model.upload(edit self, collector: Int, counts: [Count]) -> Bool {
  if counts.any(a => counts.count(b => is_same_place(a, b)) > 1) { return false }
  for count in counts {
    @saved.retain(((owner, earlier)) => not (owner == collector and is_same_place(earlier, count)))
    @saved.push((collector, count))
  }

  true
}

fn is_same_place(a: Count, b: Count) -> Bool { a.minute == b.minute and a.labels == b.labels }

// In the order of their labels, and with nothing left out.
pub fn Model.cells(self, question: Question) -> List<Cell> {
  var cells = Map<Labels, Cell>()
  for (_, count) in @saved {
    if question.merchant is some(merchant) and merchant != count.labels.merchant { continue }
    for weeks_ago in 0..=question.weeks {
      if not (question.from <= count.minute + 24h * 7 * weeks_ago < question.to) { continue }
      empty = Cell { labels: count.labels, window: Counts {}, history: Counts {} }
      edit cell = cells.get_or_insert(count.labels, empty)
      edit sum = if weeks_ago == 0 { cell.window } else { cell.history }
      sum = Counts {
        attempts: sum.attempts + count.attempts,
        failures: sum.failures + count.failures,
      }
    }
  }

  cells.values().sorted_by(cell => cell.labels)
}

fn has_labels(count: Count, wanted: Map<Text, Text>) -> Bool {
  wanted.all(
    (name, value) => value == match name {
      "method" => count.labels.method
      "bank" => count.labels.bank
      "region" => count.labels.region
      "app_version" => count.labels.app_version
      else => count.labels.merchant
    }
  )
}

fn is_covered(count: Count, incidents: [Incident]) -> Bool {
  incidents.any(each => each.from <= count.minute < each.to and has_labels(count, each.labels))
}

fn is_earlier(count: Count, question: Question) -> Bool {
  if question.merchant is some(merchant) and merchant != count.labels.merchant { return false }
  for weeks_ago in 1..=question.weeks {
    if question.from <= count.minute + 24h * 7 * weeks_ago < question.to { return true }
  }

  false
}

// What would be saved had the left-out counts never been uploaded, and the reply's `history`.
pub fn Model.apply_incidents(self, question: Question) -> (Model, Summary) {
  earlier = @saved.map(((_, count)) => count).filter(count => is_earlier(count, question))
  uncovered = earlier.filter(count => not is_covered(count, @incidents))
  applied = @incidents.filter(incident => {
    wanted = incident.labels.filter((name, _) => name != "app_version")
    uncovered.any(count => count.attempts > 0 and has_labels(count, wanted))
  })

  used = earlier.filter(count => not is_covered(count, applied))
  left_out = earlier.filter(count => is_covered(count, applied))
  summary = Summary {
    attempts: used.sum(count => count.attempts),
    failures: used.sum(count => count.failures),
    left_out_attempts: left_out.sum(count => count.attempts),
    left_out_failures: left_out.sum(count => count.failures),
    passed_over_attempts: used
      .filter(count => is_covered(count, @incidents))
      .sum(count => count.attempts),
  }

  saved =
    @saved.filter(((_, count)) => not (is_earlier(count, question) and is_covered(count, applied)))
  (Model { saved }, summary)
}

// Each entry's `elsewhere`, when an engineer asks. The entries are given by their labels.
pub fn Model.elsewhere(self, question: Question, entries: [Map<Text, Text>]) -> List<Counts?> {
  merchant = question.merchant else return List.filled(entries.size, none)
  var left = @saved
    .map(((_, count)) => count)
    .filter(
      count => count.labels.merchant != merchant and question.from <= count.minute < question.to
    )
  var sums = List<Counts?>()
  for labels in entries {
    wanted = labels.filter((name, _) => name != "merchant")
    same = left.filter(count => has_labels(count, wanted))
    sums.push(Counts {
      attempts: same.sum(count => count.attempts),
      failures: same.sum(count => count.failures),
    })

    left.retain(count => not has_labels(count, wanted))
  }

  sums
}
