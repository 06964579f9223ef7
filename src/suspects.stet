// Decides which slices got worse. A slice has to pass two tests:
// - As a whole, its failure rate has risen. All of the traffic is exempt, since a change of mix can
//   hide its outage, and there's no wider slice to list in its place.
// - The part of it that no listed slice has claimed has more failures than its cells' usual rates
//   and chance can account for, or has collapsed.
import ./baseline { Expectation, as_failures, million }
import ./chance
import ./outages { enough_failures }
import ./slices { Slice }
import ./tallies { RatedCell, Tally, are_sharp, attempts_in, failures_in, sum_in }
import ./traffic { Counts }

// `unclaimed` is the slice's traffic outside the slices that are already listed.
pub data Suspect { slice: Slice, unclaimed: Tally }

// The outcome of the first test, which is the same however many slices are listed.
pub type Shortlist { risen: Set<Slice>, slices_tried: Int }

pub spec fn Shortlist.has(self, slice: Slice) -> Bool { slice is :everything or @risen.has(slice) }

pub spec fn is_above_usual(cells: [RatedCell], slice: Slice) -> Bool {
  earlier_attempts = sum_in(cells, slice, rated => rated.cell.history.attempts)
  earlier_failures = sum_in(cells, slice, rated => rated.cell.history.failures)
  earlier_attempts == 0
    or (earlier_attempts < 10 and 1 <= earlier_failures <= 2)
    or failures_in(cells, slice) * earlier_attempts > earlier_failures * attempts_in(cells, slice)
}

// The slice has 1,000 failures, and twice its earlier failure rate.
pub spec fn has_doubled_in(cells: [RatedCell], slice: Slice) -> Bool {
  opaque

  are_sharp(cells)
    and failures_in(cells, slice) >= enough_failures
    and failures_in(cells, slice) * sum_in(cells, slice, rated => rated.cell.history.attempts)
      >= 2 * sum_in(cells, slice, rated => rated.cell.history.failures) * attempts_in(cells, slice)
}

// The slice has 1,000 failures, and twice as many as expected.
pub spec fn is_clear_in(cells: [RatedCell], slice: Slice) -> Bool {
  opaque

  are_sharp(cells)
    and failures_in(cells, slice) >= enough_failures
    and failures_in(cells, slice) * million
      >= 2 * sum_in(cells, slice, rated => rated.expected.failures)
}

pub fn shortlist(cells: [RatedCell]) -> Shortlist {
  claim every slice: Slice {
    if result.has(slice) { slice is :everything or is_above_usual(cells, slice) }
  }

  claim every slice: Slice {
    if slice.is_well_formed() and has_doubled_in(cells, slice) { result.has(slice) }
  }

  var risen = Set<Slice>(), slices_tried = 0
  for done, shape in slices.shapes {
    invariant every slice in risen { is_above_usual(cells, slice) }
    invariant every slice: Slice {
      if has_doubled_in(cells, slice) and slice.is_of_any(slices.shapes[..done]) {
        risen.has(slice)
      }
    }

    found = tallies.by_slice(cells, shape)
    prove every slice: Slice {
      if has_doubled_in(cells, slice) and slice.is_of(shape) {
        found.get(slice.key()) is some(tally) and has_doubled(tally.window, tally.history)
      }
    } by {
      doubling_shows(cells, slice, found.get(slice.key()) else Tally {})
    }

    spec before = risen
    for key, tally in found {
      invariant every slice in risen { is_above_usual(cells, slice) }
      invariant every slice in before { risen.has(slice) }
      invariant every seen, counted in found {
        if not _rest.has(seen) and has_doubled(counted.window, counted.history) {
          risen.has(shape.slice_at(seen))
        }
      }

      if tally.window.attempts == 0 { continue }
      slices_tried += 1
      if is_shortlisted(tally.window, tally.history) { risen.add(shape.slice_at(key)) }
    }
  }

  proof slices.none_is_left_out()
  Shortlist { risen, slices_tried }
}

pub spec fn Shortlist.accuses(self, suspect: Suspect, unclaimed: [RatedCell]) -> Bool {
  @has(suspect.slice)
    and suspect.slice.is_well_formed()
    and suspect.unclaimed.is_of(unclaimed, suspect.slice)
    and suspect.unclaimed.window.failures * million > suspect.unclaimed.expected.failures
    and suspect.unclaimed.extra_failures() > 0
}

pub spec fn Shortlist.is_clear_label(self, slice: Slice, unclaimed: [RatedCell]) -> Bool {
  slice.is_well_formed()
    and slice is not :everything
    and @has(slice)
    and is_clear_in(unclaimed, slice)
}

// The slice is one of the suspects, and its margin and variance are known to be small.
pub spec fn has_sharp(suspects: [Suspect], slice: Slice) -> Bool {
  any suspect in suspects {
    suspect.slice == slice and suspect.unclaimed.is_sharp(outages.most_cells)
  }
}

// The labels and pairs that pass both tests. Single labels come first, and each shape's
// suspects are together.
pub fn Shortlist.suspects_in(self, unclaimed: [RatedCell]) -> List<Suspect> {
  claim every suspect in result { @accuses(suspect, unclaimed) }
  claim every slice: Slice {
    if @is_clear_label(slice, unclaimed) { has_sharp(result, slice) }
  }

  var suspects = List<Suspect>()
  for done, shape in slices.shapes {
    invariant every suspect in suspects { @accuses(suspect, unclaimed) }
    invariant every slice: Slice {
      if @is_clear_label(slice, unclaimed) and slice.is_of_any(slices.shapes[..done]) {
        has_sharp(suspects, slice)
      }
    }

    found = tallies.by_slice(unclaimed, shape)
    prove every slice: Slice {
      if is_clear_in(unclaimed, slice) and slice.is_of(shape) {
        found.get(slice.key()) is some(tally) and is_clear(tally, outages.most_cells)
      }
    } by {
      clear_outage_shows(unclaimed, slice, found.get(slice.key()) else Tally {})
    }

    spec before = suspects
    for key, tally in found {
      invariant every suspect in suspects { @accuses(suspect, unclaimed) }
      invariant every slice: Slice {
        if has_sharp(before, slice) { has_sharp(suspects, slice) }
      }

      invariant every seen, counted in found {
        if not _rest.has(seen)
            and is_clear(counted, outages.most_cells)
            and @has(shape.slice_at(seen)) {
          has_sharp(suspects, shape.slice_at(seen))
        }
      }

      if not @stands_out(tally) { continue }
      slice = shape.slice_at(key)
      if @risen.has(slice) { suspects.push(Suspect { slice, unclaimed: tally }) }
    }
  }

  proof slices.none_is_left_out()
  suspects
}

// All of the unclaimed traffic, if it passes the second test.
pub fn Shortlist.everything_in(self, unclaimed: Tally) -> Suspect? {
  claim if is_clear(unclaimed, outages.most_cells) { result is not none }

  if not @stands_out(unclaimed) { return none }
  Suspect { slice: :everything, unclaimed }
}

// `has_doubled_in` and `is_clear_in`, of a slice that has been added up.
spec fn has_doubled(window: Counts, history: Counts) -> Bool {
  baseline.is_ample(window, history)
    and window.failures >= enough_failures
    and window.failures * history.attempts >= 2 * history.failures * window.attempts
}

pub spec fn is_clear(tally: Tally, steps: Int) -> Bool {
  tally.is_sharp(steps)
    and tally.window.failures >= enough_failures
    and tally.window.failures * million >= 2 * tally.expected.failures
}

// The first test. A slice with no usual rate, such as a new app version, has nothing to excuse it.
fn is_shortlisted(window: Counts, history: Counts) -> Bool {
  claim if has_doubled(window, history) { result }

  if not baseline.gives_usual_rate(history) { return true }
  if not chance.has_risen(window, history) { return false }

  spec usual = baseline.measure(window, history)
  prove if has_doubled(window, history) { 2 * usual.failures <= window.failures * million }
  proof doubling_is_beyond_chance(window, usual, 2.0)
  not chance.is_within_chance(window, history)
}

// How often chance alone may put some slice on a window's list.
const false_alarm_rate = 0.05

// How many standard deviations chance can account for. It exceeds z of them less often than
// exp(-z² / 2), in each slice that's tried.
pub fn Shortlist.z(self) -> F64 {
  claim 0.0 <= result <= largest_z

  (2.0 * (F64(@slices_tried) / false_alarm_rate).ln()).sqrt().min_ignoring_nan(largest_z)
}

// It would take two billion slices to reach this. It's here for the proofs, which can't follow
// `ln`.
const largest_z = 7.0

fn Shortlist.stands_out(self, tally: Tally) -> Bool {
  claim if is_clear(tally, outages.most_cells) { result }

  if tally.extra_failures() <= 0 { return false }
  proof doubling_is_beyond_chance(tally.window, tally.expected, @z())
  F64(tally.extra_failures()) >= tally.expected.margin + @z() * tally.expected.variance.sqrt()
    or tally.has_collapsed(@z())
}

// ## Lemmas

proof fn doubling_shows(cells: [RatedCell], slice: Slice, tally: Tally) {
  claim if has_doubled_in(cells, slice) { are_sharp(cells) and attempts_in(cells, slice) > 0 }
  claim if has_doubled_in(cells, slice)
      and tally.is_of(cells, slice)
      and tally.is_sharp(outages.most_cells) {
    has_doubled(tally.window, tally.history)
  }
}

pub proof fn clear_outage_shows(cells: [RatedCell], slice: Slice, tally: Tally) {
  claim if is_clear_in(cells, slice) { are_sharp(cells) and attempts_in(cells, slice) > 0 }
  claim if is_clear_in(cells, slice)
      and tally.is_of(cells, slice)
      and tally.is_sharp(outages.most_cells) {
    is_clear(tally, outages.most_cells)
  }
}

proof fn doubling_is_beyond_chance(window: Counts, expected: Expectation, z: F64) {
  spec failures = F64(window.failures)
  spec has_doubled = expected.is_sharp(window, outages.most_cells)
    and window.failures >= enough_failures
    and window.failures * million >= 2 * expected.failures

  require 0.0 <= z <= largest_z

  claim if has_doubled {
    as_failures(expected.failures) <= failures * 0.51
      and 0.0 <= expected.margin <= failures * 0.11
      and 0.0 <= z * expected.variance.sqrt() <= failures * 0.3
  }
}
