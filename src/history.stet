// Leaves the counts that incidents cover out of a question's earlier weeks.
import json { Json }
import ./labels { Labels, SomeLabels }
import ./minutes { Period }
import ./traffic { Cell, Counts }

pub data Incident { period: Period, labels: SomeLabels }

// One combination's counts in a stretch of the earlier weeks. No incident starts or ends inside it,
// so its first minute stands for all of them.
pub data Piece { start: Moment, counts: Counts }

// What was read of one combination of labels. Its earlier counts are in `pieces` if any incident
// was going on, and otherwise in `quiet`. Only the pieces can be left out.
pub data Combination {
  window: Counts = Counts {},
  quiet: Counts = Counts {},
  pieces: List<Piece> = [],
  has_only_pieces: Bool = true,
}

pub fn Combination.add_sums(edit self, window: Counts, quiet: Counts) {
  @window = @window.plus(window)
  @quiet = @quiet.plus(quiet)
  @has_only_pieces = false
}

// A stretch's counts are read together, so a long incident takes no more memory than a short one.
pub fn Combination.add_piece(edit self, piece: Piece) {
  if edit @pieces.last() is some(last) and last.start == piece.start {
    last.counts = last.counts.plus(piece.counts)
  } else {
    @pieces.push(piece)
  }
}

// The reply's `history`. Its `attempts` and `failures` are those that were used.
pub data Summary {
  attempts: Int,
  failures: Int,
  left_out_attempts: Int,
  left_out_failures: Int,
  passed_over_attempts: Int,
}

pub Summary is Json

// `histories` has what each combination keeps, or none if all of its counts are left out.
pub data Decision { histories: List<Counts?>, uncovered_attempts: Int }

pub fn decide(all: [(Labels, Combination)], incidents: [Incident]) -> Decision {
  uncovered =
    all.map(((labels, each)) => each.history_with(each.pieces_outside(incidents, labels)).attempts)
  applied = not_passed_over(incidents, all, uncovered)
  Decision {
    histories: all.map(((labels, each)) => each.history_outside(applied, labels)),
    uncovered_attempts: uncovered.sum(),
  }
}

// `uncovered` has the earlier attempts that each combination would keep with every incident
// applied.
fn not_passed_over(
  incidents: [Incident],
  all: [(Labels, Combination)],
  uncovered: [Int],
) -> List<Incident> {
  var applied = List<Incident>()
  for incident in incidents {
    // A version can be judged by the older ones.
    wanted = SomeLabels { ..incident.labels, app_version: none }
    for at, (labels, _) in all {
      if uncovered[at] > 0 and wanted.are_in(labels) {
        applied.push(incident)
        break
      }
    }
  }

  applied
}

fn Combination.history_outside(self, incidents: [Incident], labels: Labels) -> Counts? {
  kept = @pieces_outside(incidents, labels)
  if kept.is_empty() and @has_only_pieces { none } else { @history_with(kept) }
}

fn Combination.pieces_outside(self, incidents: [Incident], labels: Labels) -> List<Piece> {
  if @pieces.is_empty() { return [] }

  // The labels are compared once, and not for each piece.
  periods = incidents.filter_map(incident => if incident.labels.are_in(labels) {
    incident.period
  } else {
    none
  })

  @pieces.filter(piece => not periods.any(period => period.has(piece.start)))
}

fn Combination.history_with(self, pieces: [Piece]) -> Counts {
  var sum = @quiet
  for piece in pieces { sum = sum.plus(piece.counts) }
  sum
}

pub data Used { cells: List<Cell>, summary: Summary }

pub fn apply(take all: List<(Labels, Combination)>, decision: Decision) -> Used {
  var cells = List<Cell>(), total = Counts {}, used = Counts {}
  for at, (labels, each) in take all {
    total = total.plus(each.history_with(each.pieces))

    // If its counts had never been uploaded, it wouldn't count toward the limit on combinations.
    history = decision.histories[at] else continue
    used = used.plus(history)
    cells.push(Cell { labels, window: each.window, history })
  }

  summary = Summary {
    attempts: used.attempts,
    failures: used.failures,
    left_out_attempts: total.attempts - used.attempts,
    left_out_failures: total.failures - used.failures,
    passed_over_attempts: used.attempts - decision.uncovered_attempts,
  }

  Used { cells, summary }
}
