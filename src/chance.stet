// Says whether a window's failure rate has risen above that of its history: at all, by less than
// chance could give, or clearly.
import ./baseline { as_failures }
import ./traffic { Counts }

// By any amount. It hasn't if either side has no attempts.
pub fn has_risen(window: Counts, history: Counts) -> Bool {
  i128(window.failures) * history.attempts > i128(history.failures) * window.attempts
}

// With fewer earlier attempts than this, a slice's rate says next to nothing.
pub const enough_for_a_slice = 30

// The window's rate is less than two standard deviations above the earlier one. A history that's
// too short to say gets no such allowance. Nor does a clear rise, since the variance is too large
// where most attempts fail.
pub fn is_within_chance(window: Counts, history: Counts) -> Bool {
  if history.attempts < enough_for_a_slice { return false }
  usual = baseline.measure(window, history)
  F64(window.failures) - as_failures(usual.failures) < 2.0 * usual.variance.sqrt()
    and not has_clearly_risen(window, history)
}

// At the window's rate, chance would give so good a history less than one time in twenty. This is a
// likelihood-ratio test, so that holds however small the counts are, and at any rate.
pub fn has_clearly_risen(window: Counts, history: Counts) -> Bool {
  if not has_risen(window, history) { return false }
  if_unchanged = log_likelihood(window.plus(history))
  log_likelihood(window) + log_likelihood(history) - if_unchanged > clear_odds.ln()
}

const clear_odds = 20.0

// Of these very outcomes, at the failure rate that they show.
fn log_likelihood(counts: Counts) -> F64 {
  [counts.failures, counts.attempts - counts.failures].sum(count => {
    if count == 0 { 0.0 } else { F64(count) * (F64(count) / F64(counts.attempts)).ln() }
  })
}

test "no failures in 20 attempts could be chance at 13%, but not at 15%" {
  history = Counts { attempts: 20 }
  expect not has_clearly_risen(Counts { attempts: 10_000, failures: 1_300 }, history)
  expect has_clearly_risen(Counts { attempts: 10_000, failures: 1_500 }, history)
}

test "nothing has risen if the rate fell, or either side has no attempts" {
  (half, all) =
    (Counts { attempts: 1_000, failures: 500 }, Counts { attempts: 1_000, failures: 1_000 })
  (window, history) = each((half, all), (all, all), (Counts {}, half), (all, Counts {}))
  expect not has_clearly_risen(window, history)
}
