// Chooses which suspect to list next.
import ./slices { Dimension, Label, Slice }
import ./suspects { Suspect }

// Returns the suspect's position, or none if there are no suspects.
pub fn choose(suspects: [Suspect], shared_rise: F64) -> Int? {
  claim (result is none) == suspects.is_empty()

  // The first of equals is chosen, so a single label wins over a pair with the same traffic.
  strongest = try suspects.find_max_by(suspect => strength([suspect], shared_rise))
  narrow(suspects, strongest, shared_rise) else strongest
}

// Extra failures, times the rise in the failure rate, of slices that don't overlap. A slice that's
// too wide has a smaller rise, and one that's too narrow has fewer extra failures.
// The rise that all of the traffic shares is left out, since it would favor the widest slice.
pub fn strength(together: [Suspect], shared_rise: F64) -> F64 {
  attempts = F64(together.sum(suspect => suspect.unclaimed.window.attempts))
  extra = F64(together.sum(suspect => suspect.unclaimed.extra_failures())) - shared_rise * attempts
  extra * extra / attempts
}

// A label gives way to at most this many of its pairs, if together they're this much stronger.
const most_pairs = 3
const pairs_advantage = 1.1

// If UPI fails at two large banks, all of UPI can be stronger than either pair, though it's healthy
// elsewhere. In such a case, returns the position of the strongest of those pairs.
fn narrow(suspects: [Suspect], wide: Int, shared_rise: F64) -> Int? {
  :single(label) = suspects[wide].slice else return none

  var best: Int? = none, to_beat = strength([suspects[wide]], shared_rise) * pairs_advantage
  for dimension in Dimension.all {
    var pairs = suspects.filter(suspect => partner(suspect.slice, label)?.dimension == dimension)
    pairs.sort_by(pair => -strength([pair], shared_rise))
    for count in 2..=min(pairs.size, most_pairs) {
      if strength(pairs[..count], shared_rise) <= to_beat { continue }
      to_beat = strength(pairs[..count], shared_rise)
      best = position_of_simplest(suspects, pairs[0], label, shared_rise)
    }
  }

  best
}

// The pair's other label is listed by itself if `label` adds nothing to it.
fn position_of_simplest(suspects: [Suspect], pair: Suspect, label: Label, shared_rise: F64) -> Int {
  other = partner(pair.slice, label) else panic("the pair has that label")
  alone = Slice.single(other)
  suspects.find_where(
    suspect => suspect.slice == alone
      and strength([suspect], shared_rise) >= strength([pair], shared_rise)
  )
    else suspects.find_where(suspect => suspect.slice == pair.slice)
    else panic("the pair is a suspect")
}

// The label that `slice` pairs with `label`, if it does.
fn partner(slice: Slice, label: Label) -> Label? {
  :pair(first, second) = slice else return none
  if first == label { second } else if second == label { first } else { none }
}
