// Lists the slices that explain a window's extra failures, and accounts for every failure.
import ./ranking
import ./slices { Slice }
import ./suspects
import ./tallies { Tally }
import ./traffic { Cell, Counts }

// A listed slice. `window` leaves out the traffic of the slices that are listed before it, and
// `explained` is how many of its failures are more than expected.
pub data Cause { slice: Slice, window: Counts, explained: Int }

// `leftover` counts the failures outside the listed slices, and the expected ones inside them.
pub data Explanation { total: Tally, causes: List<Cause>, leftover: Int }

// The earlier weeks have no attempts, so nothing can be called usual.
pub data NoHistory {}

pub fn explain(cells: [Cell], max_causes: Size) -> Explanation {
  if not cells.any(cell => cell.history.attempts > 0) { fail NoHistory {} }

  var unclaimed = tallies.rate(cells)
  total = tallies.total(unclaimed)
  shortlist = suspects.shortlist(unclaimed)

  var causes = List<Cause>(), expected_in_causes = 0
  while causes.size < max_causes {
    candidates = shortlist.suspects_in(unclaimed)
    chosen = candidates[ranking.choose(candidates) else break]
    tally = chosen.unclaimed

    causes.push(Cause {
      slice: chosen.slice,
      window: tally.window,
      explained: tally.extra_failures(),
    })

    expected_in_causes += tally.expected_failures()
    unclaimed.retain(rated => not chosen.slice.covers(rated.cell.labels))
  }

  leftover = expected_in_causes + tallies.total(unclaimed).window.failures
  Explanation { total, causes, leftover }
}
