// The outages that are proved to be found. Rules that only forbid entries would hold of an empty
// list, so these terms let the claims say when there has to be one. They ask for far more evidence
// than the search does, and use none of its thresholds.
import ./baseline { at_own_rate, million }
import ./traffic { Cell, Counts }

// Margins and variances are floats, and within these sizes their rounding is negligible.
pub const most_cells = 500_000
pub const most_attempts = 10_000_000_000

pub const enough_failures = 1_000

pub spec fn attempts(cells: [Cell]) -> Int { cells.sum(cell => cell.window.attempts) }
pub spec fn failures(cells: [Cell]) -> Int { cells.sum(cell => cell.window.failures) }

// Every cell had at least as many attempts in the earlier weeks together as in the window.
pub spec fn has_ample_history(cells: [Cell]) -> Bool {
  cells.size <= most_cells
    and attempts(cells) <= most_attempts
    and cells.all(cell => cell.history.attempts >= cell.window.attempts)
}

// The cells have 1,000 failures, which is twice what their own rates give.
pub spec fn is_clear(cells: [Cell]) -> Bool {
  failures(cells) >= enough_failures and failures(cells) * million >= 2 * cells.sum(at_own_rate)
}

// The cells' overall failure rate has doubled. A change of mix can prevent that.
pub spec fn has_doubled(cells: [Cell]) -> Bool {
  failures(cells) * cells.sum(cell => cell.history.attempts)
    >= 2 * cells.sum(cell => cell.history.failures) * attempts(cells)
}

// `part` fails ten points more than usual. The `rest` has at least as many attempts, usually fails
// at most a quarter of them, and is no more than half a point worse now.
pub spec fn stands_apart(part: [Cell], rest: [Cell]) -> Bool {
  10 * (failures(part) * million - part.sum(at_own_rate)) >= attempts(part) * million
    and attempts(rest) >= attempts(part)
    and 4 * rest.sum(at_own_rate) <= attempts(rest) * million
    and 200 * (failures(rest) * million - rest.sum(at_own_rate)) <= attempts(rest) * million
}

// The conditions can be met, as when one bank goes from 5% to 15% and another stays at 5%.
pub proof fn an_ordinary_outage_counts(hit: Cell, healthy: Cell) {
  require hit.history == Counts { attempts: 40_000, failures: 2_000 } == healthy.history
  require hit.window == Counts { attempts: 10_000, failures: 1_500 }
  require healthy.window == Counts { attempts: 10_000, failures: 500 }
  claim has_ample_history([hit, healthy]) and is_clear([hit, healthy])
  claim is_clear([hit]) and has_doubled([hit]) and stands_apart([hit], [healthy])
}
