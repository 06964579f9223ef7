// The outages that are proved to be found. Rules that only forbid entries would hold of an empty
// list, so these terms let the claims say when there has to be one. They ask for far more evidence
// than the search does, and use none of its thresholds.
import ./baseline { at_own_rate, million }
import ./traffic { Cell }

// Margins and variances are floats, and within these sizes their rounding is negligible.
pub const most_cells = 500_000
pub const most_attempts = 10_000_000_000

pub const enough_failures = 1_000

pub spec fn attempts(cells: [Cell]) -> Int { cells.sum(cell => cell.window.attempts) }
pub spec fn failures(cells: [Cell]) -> Int { cells.sum(cell => cell.window.failures) }

// Every cell had at least as many attempts in the earlier weeks together as in the window.
pub spec fn has_ample_history(cells: [Cell]) -> Bool {
  cells.size <= most_cells
    and attempts(cells) <= most_attempts
    and cells.all(cell => cell.history.attempts >= cell.window.attempts)
}

// `whole` is all of a slice's cells, and `left` is those that no entry has. The whole's failure
// rate has doubled, and what's left has 1,000 failures, which is twice what its own rates give.
pub spec fn is_clear(whole: [Cell], left: [Cell]) -> Bool {
  failures(whole) * whole.sum(cell => cell.history.attempts)
      >= 2 * whole.sum(cell => cell.history.failures) * attempts(whole)
    and failures(left) >= enough_failures
    and failures(left) * million >= 2 * left.sum(at_own_rate)
}
