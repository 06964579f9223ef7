// Leaves the counts that incidents cover out of a question's earlier weeks.
part history_rules

import json { Json }
import ./labels { Labels, SomeLabels }
import ./minutes { Period }
import ./traffic { Cell, Counts }

pub data Incident { period: Period, labels: SomeLabels }

// One combination's counts in a stretch of the earlier weeks. No incident starts or ends inside it,
// so its first minute stands for all of them.
pub data Piece { start: Moment, counts: Counts }

// What was read of one combination of labels. Its earlier counts are in `pieces` if any incident
// was going on, and otherwise in `quiet`. Only the pieces can be left out.
pub data Combination {
  window: Counts = Counts {},
  quiet: Counts = Counts {},
  pieces: List<Piece> = [],
  has_only_pieces: Bool = true,
} where not has_only_pieces or (window.attempts == 0 and quiet.attempts == 0)

pub fn Combination.add_sums(edit self, window: Counts, quiet: Counts) {
  @has_only_pieces = false
  @window = @window.plus(window)
  @quiet = @quiet.plus(quiet)
}

// A stretch's counts are read together, so a long incident takes no more memory than a short one.
pub fn Combination.add_piece(edit self, piece: Piece) {
  if edit @pieces.last() is some(last) and last.start == piece.start {
    last.counts = last.counts.plus(piece.counts)
  } else {
    @pieces.push(piece)
  }
}

// The reply's `history`. Its `attempts` and `failures` are those that were used.
pub data Summary {
  attempts: Int,
  failures: Int,
  left_out_attempts: Int,
  left_out_failures: Int,
  passed_over_attempts: Int,
}

pub Summary is Json

// `histories` has what each combination keeps, or none if all of its counts are left out.
pub data Decision { histories: List<Counts?>, uncovered_attempts: Int }

pub fn decide(all: [(Labels, Combination)], incidents: [Incident]) -> Decision {
  claim result.follows_rules(all, incidents)

  // Incidents never take all of the history.
  claim if has_earlier_attempts(all) {
    result.histories.any(kept => kept is some(counts) and counts.attempts > 0)
  }

  uncovered =
    all.map(((labels, each)) => each.history_with(each.pieces_outside(incidents, labels)).attempts)
  applied = not_passed_over(incidents, all, uncovered)
  proof some_history_is_left(all, incidents, applied)
  Decision {
    histories: all.map(((labels, each)) => each.history_outside(applied, labels)),
    uncovered_attempts: uncovered.sum(),
  }
}

// `uncovered` has the earlier attempts that each combination would keep with every incident
// applied.
fn not_passed_over(
  incidents: [Incident],
  all: [(Labels, Combination)],
  uncovered: [Int],
) -> List<Incident> {
  proved require uncovered.size == all.size
    and every at, (labels, each) in all { uncovered[at] == each.attempts_left(incidents, labels) }
  claim result == incidents.filter(incident => incident.applies(all, incidents))

  var applied = List<Incident>()
  for incident in incidents {
    // A version can be judged by the older ones.
    wanted = SomeLabels { ..incident.labels, app_version: none }
    for at, (labels, _) in all {
      if uncovered[at] > 0 and wanted.are_in(labels) {
        applied.push(incident)
        break
      }
    }
  }

  applied
}

fn Combination.history_outside(self, incidents: [Incident], labels: Labels) -> Counts? {
  claim @is_left_with(result, incidents, labels)

  kept = @pieces_outside(incidents, labels)
  if kept.is_empty() and @has_only_pieces { none } else { @history_with(kept) }
}

fn Combination.pieces_outside(self, incidents: [Incident], labels: Labels) -> List<Piece> {
  claim result == @uncovered(incidents, labels)

  if @pieces.is_empty() { return [] }

  // The labels are compared once, and not for each piece.
  periods = incidents.filter_map(incident => if incident.labels.are_in(labels) {
    incident.period
  } else {
    none
  })

  @pieces.filter(piece => not periods.any(period => period.has(piece.start)))
}

fn Combination.history_with(self, pieces: [Piece]) -> Counts {
  claim result.attempts == @attempts_with(pieces) and result.failures == @failures_with(pieces)

  var sum = @quiet
  for piece in pieces { sum = sum.plus(piece.counts) }
  sum
}

pub data Used { cells: List<Cell>, summary: Summary }

pub fn apply(take all: List<(Labels, Combination)>, decision: Decision) -> Used {
  require decision.histories.size == all.size
  claim result.cells == cells_of(old all, decision.histories)
  claim result.adds_up_to(old all)
  claim result.summary.passed_over_attempts + decision.uncovered_attempts == result.summary.attempts
  claim every cell in result.cells { (old all).any(((labels, _)) => labels == cell.labels) }
  claim every at in 0..old all.size {
    if decision.histories[at] is some(kept) { result.cells.any(cell => cell.history == kept) }
  }

  claim if every at, (_, each) in old all {
    each.has_only_pieces or decision.histories[at] is not none
  } {
    result.has_window_of(old all)
  }

  var cells = List<Cell>(), total = Counts {}, used = Counts {}
  for at, (labels, each) in take all {
    total = total.plus(each.history_with(each.pieces))

    // If its counts had never been uploaded, it wouldn't count toward the limit on combinations.
    history = decision.histories[at] else continue
    used = used.plus(history)
    cells.push(Cell { labels, window: each.window, history })
  }

  summary = Summary {
    attempts: used.attempts,
    failures: used.failures,
    left_out_attempts: total.attempts - used.attempts,
    left_out_failures: total.failures - used.failures,
    passed_over_attempts: used.attempts - decision.uncovered_attempts,
  }

  Used { cells, summary }
}
