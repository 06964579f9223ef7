// When every payment fails more, every large slice is a suspect. So a label or pair is only singled
// out if other traffic was spared, or the rest was hit clearly less.
import ./contrast { is_hit_harder, is_spared, rise }
import ./ranking
import ./slices { Slice }
import ./suspects { Suspect }
import ./tallies { RatedCell, Tally, attempts_in }

// `shared_rise` is the rise in failure rate outside the slices that are singled out, or 0 if some
// traffic was spared.
pub data Spread { singled_out: List<Suspect>, shared_rise: F64 }

spec fn are_counted(suspects: [Suspect], cells: [RatedCell]) -> Bool {
  every suspect in suspects {
    suspect.unclaimed.window.attempts == attempts_in(cells, suspect.slice)
  }
}

// `all` is the total of `cells`, and `z` is how many standard deviations chance can account for.
pub fn of(take suspects: List<Suspect>, cells: [RatedCell], all: Tally, z: F64) -> Spread {
  proved require are_counted(suspects, cells)
  claim every suspect in result.singled_out {
    any given in old suspects { identical(given, suspect) }
  }

  // Some attempts are outside each one.
  claim every suspect in result.singled_out {
    suspect.unclaimed.window.attempts < all.window.attempts
  }

  claim every suspect in old suspects {
    if contrast.stands_apart(suspect.unclaimed, all) { not result.singled_out.is_empty() }
  }

  confining = confining_slices(suspects, cells, all)
  prove every suspect in suspects {
    every slice in confining {
      if slice.includes(suspect.slice) { suspect.unclaimed.window.attempts < all.window.attempts }
    }
  }

  var shared_rise = if confining.is_empty() { rise(all) } else { 0.0 }
  suspects.retain(suspect => {
    outside = all.minus(suspect.unclaimed)
    proof contrast.rest_is_plainly_spared(suspect.unclaimed, all, outside)
    is_confined = confining.any(slice => slice.includes(suspect.slice))
    if is_confined or is_spared(outside, suspect.unclaimed) {
      shared_rise = 0.0
    } else if is_hit_harder(suspect.unclaimed, outside, z) {
      shared_rise = min(shared_rise, max(rise(outside), 0.0))
    } else {
      return false
    }

    true
  })

  Spread { singled_out: suspects, shared_rise }
}

// ## Groups
// If most banks fail, little is healthy outside any one of them. So slices are also tried in
// groups, and a group confines an outage if the traffic outside all of it was spared.

// No explanation can list more. Without a bound, one spared merchant would get all the others
// blamed.
const largest_group = 10

fn confining_slices(suspects: [Suspect], cells: [RatedCell], all: Tally) -> List<Slice> {
  proved require are_counted(suspects, cells)
  claim every slice in result { attempts_in(cells, slice) < all.window.attempts }

  var confining = List<Slice>()
  for same_shape in suspects.chunks_by(suspect => suspect.slice.shape()) {
    group = strongest(same_shape)
    size = count_to_confine(group.map(suspect => suspect.unclaimed), all) else continue
    confining.extend(group[..size].map(suspect => suspect.slice))
  }

  // One more group mixes dimensions, as when UPI and a bank both fail. It leaves out the labels
  // that are only suspects for their size.
  labels = strongest(suspects.filter(suspect => {
    suspect.slice is :single(_)
      and is_hit_harder(suspect.unclaimed, all.minus(suspect.unclaimed), z: 0.0)
  })).map(suspect => suspect.slice)

  if count_to_confine(split_among(labels, cells), all) is some(size) {
    confining.extend(labels[..size])
  }

  confining
}

// The strongest comes first. A shape can have a suspect for every cell, so they aren't all sorted.
fn strongest(suspects: [Suspect]) -> List<Suspect> {
  claim every suspect in result {
    any given in suspects { identical(given, suspect) }
  }

  var best = List<(F64, Int)>()
  for at in 0..suspects.size {
    strength = ranking.strength(suspects[at..=at], 0.0)
    best.insert(best.partition_point(((other, _)) => other >= strength), (strength, at))
    best.truncate(largest_group)
  }

  best.map(((_, at)) => suspects[at])
}

spec fn attempts_of(parts: [Tally]) -> Int { parts.sum(part => part.window.attempts) }

// Adds each cell to the first slice that covers it.
fn split_among(group: [Slice], cells: [RatedCell]) -> List<Tally> {
  claim result.size == group.size
  claim every at, slice in group { attempts_in(cells, slice) <= attempts_of(result[..=at]) }

  var parts = List.filled(group.size, Tally {})
  for done, rated in cells {
    invariant every at, slice in group {
      attempts_in(cells[..done], slice) <= attempts_of(parts[..=at])
    }

    at = group.find_where(slice => slice.covers(rated.cell.labels)) else continue
    parts[at] = parts[at].plus(rated)
  }

  parts
}

// How many of the first `parts`, which don't overlap, it takes to leave only spared traffic.
fn count_to_confine(parts: [Tally], all: Tally) -> Int? {
  claim if result is some(size) {
    1 <= size <= parts.size and attempts_of(parts[..size]) < all.window.attempts
  }

  var outside = all
  for at, part in parts {
    outside = outside.minus(part)
    if is_spared(outside, all.minus(outside)) { return at + 1 }
  }

  none
}
