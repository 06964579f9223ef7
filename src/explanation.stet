// Lists the slices that explain a window's extra failures, and accounts for every failure.
part outage_lemmas

import ./baseline
import ./contrast
import ./labels { Labels }
import ./outages
import ./ranking
import ./slices { Slice }
import ./spread
import ./suspects { Shortlist, Suspect }
import ./tallies { RatedCell, Tally }
import ./traffic { Cell, Counts }
import ./well_known

// A listed slice. `window` leaves out the traffic of the slices that are listed before it, and
// `explained` is how many of its failures are more than expected.
pub data Cause { slice: Slice, window: Counts, explained: Int }

// `leftover` counts the failures outside the listed slices, and the expected ones inside them.
pub data Explanation { total: Tally, causes: List<Cause>, leftover: Int }

// The earlier weeks have no attempts, so nothing can be called usual.
pub data NoHistory {}

pub spec fn is_in_any(causes: [Cause], labels: Labels) -> Bool {
  causes.any(cause => cause.slice.covers(labels))
}

// The failures that are in `slice`, and in none of the `earlier` causes.
pub spec fn failures_left(cells: [Cell], slice: Slice, earlier: [Cause]) -> Int {
  cells.sum(cell => {
    if slice.covers(cell.labels) and not is_in_any(earlier, cell.labels) {
      cell.window.failures
    } else {
      0
    }
  })
}

// The cells that are in `slice`, and in none of the `earlier` causes.
pub spec fn cells_left(cells: [Cell], slice: Slice, earlier: [Cause]) -> [Cell] {
  cells.filter(cell => slice.covers(cell.labels) and not is_in_any(earlier, cell.labels))
}

// The window has attempts that are neither in `slice` nor in the `earlier` causes.
pub spec fn leaves_attempts(cells: [Cell], slice: Slice, earlier: [Cause]) -> Bool {
  any cell in cells {
    cell.window.attempts > 0
      and not slice.covers(cell.labels)
      and not is_in_any(earlier, cell.labels)
  }
}

// The cause has the attempts of `own`, and the failures that it doesn't explain were expected.
pub spec fn Cause.measures(self, own: [Cell]) -> Bool {
  @window.attempts == own.sum(cell => cell.window.attempts)
    and baseline.is_expected_of(@window.failures - @explained, own)
}

pub spec fn sum_in(cells: [Cell], slice: Slice, amount: fn(Cell) -> Int) -> Int {
  cells.sum(cell => if slice.covers(cell.labels) { amount(cell) } else { 0 })
}

// The slice has a usual failure rate, and the window's is no higher, whatever its traffic did.
pub spec fn is_at_usual_rate(cells: [Cell], slice: Slice) -> Bool {
  attempts = sum_in(cells, slice, cell => cell.window.attempts)
  failures = sum_in(cells, slice, cell => cell.window.failures)
  earlier_attempts = sum_in(cells, slice, cell => cell.history.attempts)
  earlier_failures = sum_in(cells, slice, cell => cell.history.failures)
  earlier_attempts > 0
    and not (earlier_attempts < 10 and 1 <= earlier_failures <= 2)
    and failures * earlier_attempts <= earlier_failures * attempts
}

// Some of the slice's traffic outside the `earlier` causes got worse, so it isn't only its size or
// its mix that changed.
pub spec fn has_worse_cell(cells: [Cell], slice: Slice, earlier: [Cause]) -> Bool {
  any cell in cells {
    slice.covers(cell.labels)
      and not is_in_any(earlier, cell.labels)
      and not baseline.is_no_worse(cell)
  }
}

// The cells that are neither in `slice` nor in the `listed` causes.
pub spec fn cells_beside(cells: [Cell], slice: Slice, listed: [Cause]) -> [Cell] {
  cells.filter(cell => not slice.covers(cell.labels) and not is_in_any(listed, cell.labels))
}

// A clear outage of `slice` is outside all of the `listed` causes.
pub spec fn is_missed(cells: [Cell], slice: Slice, listed: [Cause]) -> Bool {
  opaque

  left = cells_left(cells, slice, listed)
  slice.is_well_formed()
    and outages.has_ample_history(cells)
    and outages.is_clear(left)
    and (slice is :everything
      or (outages.has_doubled(cells_left(cells, slice, []))
        and outages.stands_apart(left, cells_beside(cells, slice, listed))))
}

pub fn explain(cells: [Cell], max_causes: Size) -> Explanation {
  claim fails == cells.all(cell => cell.history.attempts == 0)
  claim if succeeds { result.causes.size <= max_causes }
  claim if succeeds {
    every cause in result.causes { cause.slice.is_well_formed() }
  }

  // No failure is claimed twice.
  claim if succeeds {
    every at, cause in result.causes {
      0 < cause.explained <= cause.window.failures
        and cause.window.failures == failures_left(cells, cause.slice, result.causes[..at])
    }
  }

  // The attempts and the expected failures are those of the cells that they're about.
  claim if succeeds {
    result.total.window.attempts == cells.sum(cell => cell.window.attempts)
      and baseline.is_expected_of(result.total.expected_failures(), cells)
  }

  claim if succeeds {
    every at, cause in result.causes {
      cause.measures(cells_left(cells, cause.slice, result.causes[..at]))
    }
  }

  // Explained and leftover failures add up to the window's total.
  claim if succeeds {
    result.total.window.failures == cells.sum(cell => cell.window.failures)
      and result.causes.sum(cause => cause.explained) + result.leftover
        == result.total.window.failures
      and result.leftover >= 0
  }

  // A label or pair whose traffic grew at its usual failure rate is never blamed.
  claim if succeeds {
    every cause in result.causes {
      cause.slice is :everything or not is_at_usual_rate(cells, cause.slice)
    }
  }

  // Nor is any slice, if each of its cells kept its own rate.
  claim if succeeds {
    every at, cause in result.causes { has_worse_cell(cells, cause.slice, result.causes[..at]) }
  }

  // A label or pair is never listed if it has all of the traffic that's left.
  claim if succeeds {
    every at, cause in result.causes {
      cause.slice is :everything or leaves_attempts(cells, cause.slice, result.causes[..at])
    }
  }

  // Nothing is listed after all of the traffic.
  claim if succeeds {
    every at, cause in result.causes {
      if cause.slice is :everything { at == result.causes.size - 1 }
    }
  }

  // The list only stops short of its limit if no clear outage is left.
  claim if succeeds and result.causes.size < max_causes {
    every slice: Slice { not is_missed(cells, slice, result.causes) }
  }

  if not cells.any(cell => cell.history.attempts > 0) { fail NoHistory {} }

  var unclaimed = tallies.rate(cells)
  spec all = unclaimed
  total = tallies.total(unclaimed)
  prove total.window.failures == cells.sum(cell => cell.window.failures)
  prove total.window.attempts == cells.sum(cell => cell.window.attempts)
      and baseline.is_expected_of(total.expected_failures(), cells) by {
    tally_measures_cells_left(cells, all, [], :everything, total)
  }

  shortlist = suspects.shortlist(unclaimed)

  var causes = List<Cause>(), expected_in_causes = 0
  while causes.size < max_causes {
    invariant identical(unclaimed, all.filter(rated => not is_in_any(causes, rated.cell.labels)))
    invariant causes.sum(cause => cause.explained)
        + expected_in_causes
        + unclaimed.sum(rated => rated.cell.window.failures)
      == total.window.failures
    invariant every at, cause in causes {
      0 < cause.explained <= cause.window.failures
        and cause.window.failures == failures_left(cells, cause.slice, causes[..at])
    }

    invariant every at, cause in causes {
      cause.measures(cells_left(cells, cause.slice, causes[..at]))
    }

    invariant every at, cause in causes {
      cause.slice is :everything or leaves_attempts(cells, cause.slice, causes[..at])
    }

    invariant every cause in causes { cause.slice.is_well_formed() }
    invariant every cause in causes {
      cause.slice is :everything or not is_at_usual_rate(cells, cause.slice)
    }

    invariant every at, cause in causes { has_worse_cell(cells, cause.slice, causes[..at]) }
    invariant every at, cause in causes {
      if cause.slice is :everything { at == causes.size - 1 and unclaimed.is_empty() }
    }

    chosen = choose_next(shortlist, unclaimed) else {
      prove every slice: Slice { not is_missed(cells, slice, causes) } by {
        missed_outage_is_clear(cells, all, causes, slice)
      }

      break
    }

    tally = chosen.unclaimed

    proof unclaimed_failures_are_left(cells, all, causes, chosen.slice)
    proof fewer_attempts_leave_some(cells, unclaimed, causes, chosen.slice)
    proof sums_ignore_ratings(cells, all, chosen.slice)
    proof extra_failures_need_a_worse_cell(cells, unclaimed, causes, chosen.slice)

    cause = Cause { slice: chosen.slice, window: tally.window, explained: tally.extra_failures() }
    proof tally_measures_cells_left(cells, all, causes, chosen.slice, tally)
    proof removal_matches_the_list(all, causes, cause)
    proof removal_loses_no_failure(unclaimed, cause.slice)

    causes.push(cause)
    expected_in_causes += tally.expected_failures()
    unclaimed.retain(rated => not chosen.slice.covers(rated.cell.labels))
  }

  leftover = expected_in_causes + tallies.total(unclaimed).window.failures
  Explanation { total, causes, leftover }
}

// An outage that's plain in a slice's well-known traffic is listed with all of the slice's traffic.
fn choose_next(shortlist: Shortlist, unclaimed: [RatedCell]) -> Suspect? {
  claim if result is some(chosen) { shortlist.accuses(chosen, unclaimed) }
  claim if result is some(chosen) and chosen.slice is not :everything {
    tallies.attempts_in(unclaimed, chosen.slice) < tallies.attempts_in(unclaimed, :everything)
  }

  claim every slice: Slice {
    if shortlist.has(slice) and must_be_found(unclaimed, slice) { result is not none }
  }

  chosen = search(shortlist, unclaimed)
  well_known.better_suspect(shortlist, unclaimed, chosen) else chosen
}

// All of the traffic is only blamed if no label or pair is singled out.
fn search(shortlist: Shortlist, unclaimed: [RatedCell]) -> Suspect? {
  claim if result is some(chosen) { shortlist.accuses(chosen, unclaimed) }
  claim if result is some(chosen) and chosen.slice is not :everything {
    tallies.attempts_in(unclaimed, chosen.slice) < tallies.attempts_in(unclaimed, :everything)
  }

  claim every slice: Slice {
    if shortlist.has(slice) and must_be_found(unclaimed, slice) { result is not none }
  }

  all = tallies.total(unclaimed)
  candidates = shortlist.suspects_in(unclaimed)

  // A clear outage of everything shows in the total.
  proof suspects.clear_outage_shows(unclaimed, :everything, all)

  // One of a label or pair stands apart from the rest, so something is singled out.
  prove every suspect in candidates {
    if must_be_found(unclaimed, suspect.slice)
        and suspect.slice is not :everything
        and suspect.unclaimed.is_sharp(outages.most_cells) {
      contrast.stands_apart(suspect.unclaimed, all)
    }
  } by {
    // If its cells stand apart, so does their tally.
    tally_stands_apart(unclaimed, suspect.slice, suspect.unclaimed, all)
  }

  found = spread.of(candidates, unclaimed, all, shortlist.z())
  at = ranking.choose(found.singled_out, found.shared_rise) else return shortlist.everything_in(all)
  found.singled_out[at]
}

// ## Lemmas

proof fn unclaimed_failures_are_left(
  cells: [Cell],
  all: [RatedCell],
  earlier: [Cause],
  slice: Slice,
) {
  require all.map(rated => rated.cell) == cells
  claim failures_left(cells, slice, earlier) == tallies.sum_in(
    all.filter(rated => not is_in_any(earlier, rated.cell.labels)),
    slice,
    rated => rated.cell.window.failures,
  )
}

proof fn tally_measures_cells_left(
  cells: [Cell],
  all: [RatedCell],
  earlier: [Cause],
  slice: Slice,
  tally: Tally,
) {
  require all.map(rated => rated.cell) == cells
  require every rated in all { rated.expected.suits(rated.cell) }
  require tally.is_of(all.filter(rated => not is_in_any(earlier, rated.cell.labels)), slice)

  spec own = cells_left(cells, slice, earlier)
  claim tally.window.attempts == own.sum(cell => cell.window.attempts)
  claim baseline.is_expected_of(tally.expected_failures(), own)

  prove tally.expected.failures >= own.sum(baseline.at_own_rate)
  prove if own.all(baseline.has_own_rate) {
    tally.expected.failures == own.sum(baseline.at_own_rate)
  }
}

proof fn sums_ignore_ratings(cells: [Cell], all: [RatedCell], slice: Slice) {
  require all.map(rated => rated.cell) == cells
  claim suspects.is_above_usual(all, slice) == not is_at_usual_rate(cells, slice)
}

proof fn extra_failures_need_a_worse_cell(
  cells: [Cell],
  unclaimed: [RatedCell],
  earlier: [Cause],
  slice: Slice,
) {
  require every rated in unclaimed {
    cells.has(rated.cell)
      and not is_in_any(earlier, rated.cell.labels)
      and rated.excuses_usual_failures()
  }

  claim has_worse_cell(cells, slice, earlier)
    or tallies.sum_in(unclaimed, slice, rated => rated.cell.window.failures) * baseline.million
      <= tallies.sum_in(unclaimed, slice, rated => rated.expected.failures)
}

proof fn fewer_attempts_leave_some(
  cells: [Cell],
  unclaimed: [RatedCell],
  earlier: [Cause],
  slice: Slice,
) {
  require every rated in unclaimed {
    cells.has(rated.cell) and not is_in_any(earlier, rated.cell.labels)
  }

  claim leaves_attempts(cells, slice, earlier)
    or tallies.attempts_in(unclaimed, slice) == tallies.attempts_in(unclaimed, :everything)
}

proof fn removal_matches_the_list(all: [RatedCell], earlier: [Cause], cause: Cause) {
  claim identical(
    all
      .filter(rated => not is_in_any(earlier, rated.cell.labels))
      .filter(rated => not cause.slice.covers(rated.cell.labels)),
    all.filter(rated => not is_in_any(earlier + [cause], rated.cell.labels)),
  )
}

proof fn removal_loses_no_failure(cells: [RatedCell], slice: Slice) {
  claim cells
        .filter(rated => not slice.covers(rated.cell.labels))
        .sum(rated => rated.cell.window.failures)
      + tallies.sum_in(cells, slice, rated => rated.cell.window.failures)
    == cells.sum(rated => rated.cell.window.failures)
}
