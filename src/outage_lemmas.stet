// Restates a missed outage, which is about cells, in the terms that the search works with.
part of explanation

// `is_missed`, in terms of the rated cells that are left.
spec fn must_be_found(unclaimed: [RatedCell], slice: Slice) -> Bool {
  slice.is_well_formed()
    and suspects.is_clear_in(unclaimed, slice)
    and (slice is :everything or stands_apart_in(unclaimed, slice))
}

spec fn stands_apart_in(unclaimed: [RatedCell], slice: Slice) -> Bool {
  opaque

  attempts = tallies.attempts_in(unclaimed, slice)
  failures = tallies.failures_in(unclaimed, slice)
  usual = tallies.sum_in(unclaimed, slice, rated => rated.expected.failures)
  other_attempts = tallies.attempts_in(unclaimed, :everything) - attempts
  other_failures = tallies.failures_in(unclaimed, :everything) - failures
  other_usual = tallies.sum_in(unclaimed, :everything, rated => rated.expected.failures) - usual
  10 * (failures * baseline.million - usual) >= attempts * baseline.million
    and other_attempts >= attempts
    and 4 * other_usual <= other_attempts * baseline.million
    and 200 * (other_failures * baseline.million - other_usual) <= other_attempts * baseline.million
}

proof fn tally_stands_apart(unclaimed: [RatedCell], slice: Slice, part: Tally, all: Tally) {
  require part.is_of(unclaimed, slice) and all.is_of(unclaimed, :everything)
  require if tallies.are_sharp(unclaimed) { all.is_sharp(outages.most_cells) }
  claim if suspects.is_clear_in(unclaimed, slice)
      and stands_apart_in(unclaimed, slice)
      and part.is_sharp(outages.most_cells) {
    contrast.stands_apart(part, all)
  }
}

proof fn missed_outage_is_clear(cells: [Cell], all: [RatedCell], listed: [Cause], slice: Slice) {
  require all.map(rated => rated.cell) == cells
  require every rated in all { rated.expected.suits(rated.cell) }
  require if outages.has_ample_history(cells) { tallies.are_sharp(all) }

  spec unclaimed = all.filter(rated => not is_in_any(listed, rated.cell.labels))
  claim if is_missed(cells, slice, listed) {
    (slice is :everything or suspects.has_doubled_in(all, slice))
      and must_be_found(unclaimed, slice)
  }

  if is_missed(cells, slice, listed) {
    prove tallies.are_sharp(unclaimed)
    if slice is not :everything { whole_has_doubled(cells, all, listed, slice) }
    sums_left_agree(cells, all, listed, slice)
    sums_left_agree(cells, all, listed, :everything)
    sums_split(cells, slice, listed, cell => cell.window.attempts)
    sums_split(cells, slice, listed, cell => cell.window.failures)
    sums_split(cells, slice, listed, baseline.at_own_rate)
    prove suspects.is_clear_in(unclaimed, slice)
  }
}

proof fn whole_has_doubled(cells: [Cell], all: [RatedCell], listed: [Cause], slice: Slice) {
  require all.map(rated => rated.cell) == cells and tallies.are_sharp(all)

  spec whole = cells_left(cells, slice, [])

  require outages.has_doubled(whole) and outages.is_clear(cells_left(cells, slice, listed))

  claim suspects.has_doubled_in(all, slice)

  prove outages.failures(whole) >= outages.failures(cells_left(cells, slice, listed))
  prove outages.attempts(whole) == tallies.attempts_in(all, slice)
  prove outages.failures(whole) == tallies.failures_in(all, slice)
  prove whole.sum(cell => cell.history.attempts)
    == tallies.sum_in(all, slice, rated => rated.cell.history.attempts)
  prove whole.sum(cell => cell.history.failures)
    == tallies.sum_in(all, slice, rated => rated.cell.history.failures)
}

proof fn sums_left_agree(cells: [Cell], all: [RatedCell], listed: [Cause], slice: Slice) {
  require all.map(rated => rated.cell) == cells
  require every rated in all { rated.expected.failures == baseline.at_own_rate(rated.cell) }

  spec left = cells_left(cells, slice, listed)
  spec unclaimed = all.filter(rated => not is_in_any(listed, rated.cell.labels))
  claim outages.attempts(left) == tallies.attempts_in(unclaimed, slice)
  claim outages.failures(left) == tallies.failures_in(unclaimed, slice)
  claim left.sum(baseline.at_own_rate)
    == tallies.sum_in(unclaimed, slice, rated => rated.expected.failures)
}

proof fn sums_split(cells: [Cell], slice: Slice, listed: [Cause], amount: fn(Cell) -> Int) {
  claim cells_left(cells, slice, listed).sum(amount)
      + cells_beside(cells, slice, listed).sum(amount)
    == cells_left(cells, :everything, listed).sum(amount)
}
