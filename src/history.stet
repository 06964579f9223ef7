// Leaves the counts that incidents cover out of a question's earlier weeks.
import json { Json }
import ./labels { Labels, SomeLabels }
import ./minutes { Period }
import ./traffic { Cell, Counts }

pub data Incident { period: Period, labels: SomeLabels }

// One combination's counts in a stretch of the earlier weeks. No incident starts or ends inside it,
// so its first minute stands for all of them.
pub data Piece { start: Moment, counts: Counts }

// What was read of one combination of labels. `pieces` has its counts from while some incident was
// going on in the earlier weeks. `safe` has all the others, which are never left out.
pub data Combination { safe: Cell, has_safe_counts: Bool, pieces: List<Piece> }

// The reply's `history`. Its `attempts` and `failures` are those that were used.
pub data Summary {
  attempts: Int,
  failures: Int,
  left_out_attempts: Int,
  left_out_failures: Int,
  passed_over_attempts: Int,
}

pub Summary is Json

pub data Used { cells: List<Cell>, summary: Summary }

pub fn apply(take all: List<Combination>, incidents: [Incident]) -> Used {
  uncovered = all.map(each => each.history_with(each.pieces_outside(incidents)).attempts)
  applied = not_passed_over(incidents, all, uncovered)

  var cells = List<Cell>(), total = Counts {}, used = Counts {}
  for each in take all {
    total = total.plus(each.history_with(each.pieces))
    kept = each.pieces_outside(applied)

    // If its counts had never been uploaded, it wouldn't count toward the limit on combinations.
    if kept.is_empty() and not each.has_safe_counts { continue }

    history = each.history_with(kept)
    used = used.plus(history)
    cells.push(Cell { ..each.safe, history })
  }

  summary = Summary {
    attempts: used.attempts,
    failures: used.failures,
    left_out_attempts: total.attempts - used.attempts,
    left_out_failures: total.failures - used.failures,
    passed_over_attempts: used.attempts - uncovered.sum(),
  }

  Used { cells, summary }
}

// `uncovered` has the earlier attempts that each combination would keep with every incident
// applied.
fn not_passed_over(incidents: [Incident], all: [Combination], uncovered: [Int]) -> List<Incident> {
  var applied = List<Incident>()
  for incident in incidents {
    // A version can be judged by the older ones.
    wanted = SomeLabels { ..incident.labels, app_version: none }
    for at, each in all {
      if uncovered[at] > 0 and wanted.are_in(each.safe.labels) {
        applied.push(incident)
        break
      }
    }
  }

  applied
}

fn Combination.pieces_outside(self, incidents: [Incident]) -> List<Piece> {
  if @pieces.is_empty() { return [] }

  // The labels are compared once, and not for each piece.
  periods = incidents.filter_map(incident => if incident.labels.are_in(@safe.labels) {
    incident.period
  } else {
    none
  })

  @pieces.filter(piece => not periods.any(period => period.has(piece.start)))
}

fn Combination.history_with(self, pieces: [Piece]) -> Counts {
  var sum = @safe.history
  for piece in pieces { sum = sum.plus(piece.counts) }
  sum
}
