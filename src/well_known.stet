// Traffic whose usual rate is uncertain, as in a sale, brings a wide margin or a large variance to
// every slice that it's in or beside. So the well-known traffic is also searched by itself. What
// that finds only stands if the uncertain traffic bears it out, both inside the slice and outside.
import ./contrast { Sample, is_hit_harder, is_spared, rose_alike }
import ./ranking
import ./slices { Label }
import ./spread
import ./suspects { Shortlist, Suspect }
import ./tallies { RatedCell, Tally, attempts_in }

// Returns what to list in place of `chosen`, which a search of all of `unclaimed` gave. It has all
// of its slice's traffic, though only the well-known part showed the outage.
pub fn better_suspect(shortlist: Shortlist, unclaimed: [RatedCell], chosen: Suspect?) -> Suspect? {
  claim if result is some(better) { shortlist.accuses(better, unclaimed) }
  claim if result is some(better) and better.slice is not :everything {
    attempts_in(unclaimed, better.slice) < attempts_in(unclaimed, :everything)
  }

  uncertain = unclaimed.filter(rated => rated.is_uncertain())
  if uncertain.is_empty() { return none }
  known = unclaimed.filter(rated => rated.cell.window.attempts > 0 and not rated.is_uncertain())
  total = tallies.total(unclaimed)
  found = try search(shortlist, known, uncertain, total)

  whole = tallies.total_in(unclaimed, found.slice)
  is_all = whole.window.attempts == total.window.attempts
  if whole.extra_failures() <= 0 or (is_all and found.slice is not :everything) { return none }
  if chosen is some(other) and not is_better(found, whole, other, shortlist.z()) { return none }
  Suspect { slice: found.slice, unclaimed: whole }
}

// The suspect's tally is of its well-known traffic. `total` has both kinds.
fn search(
  shortlist: Shortlist,
  known: [RatedCell],
  uncertain: [RatedCell],
  total: Tally,
) -> Suspect? {
  claim if result is some(found) { shortlist.has(found.slice) and found.slice.is_well_formed() }

  (all, z) = (tallies.total(known), shortlist.z())
  suspects = shortlist.suspects_in(known)
  widest = suspects.filter(suspect => suspect.unclaimed.window.attempts == all.window.attempts)
  found = spread.of(suspects, known, all, z)
  kept = confirmed(found.singled_out, uncertain, all, total, z)
  if ranking.choose(kept, found.shared_rise) is some(at) { return kept[at] }

  // If a slice has all of the well-known traffic, only uncertain traffic can have been spared.
  all_uncertain = tallies.total(uncertain)
  for suspect in confirmed(widest, uncertain, all, total, z) {
    outside = all_uncertain.minus(tallies.total_in(uncertain, suspect.slice))
    if is_spared(outside, all) { return suspect }
  }

  if rose_alike(all_uncertain, all, z) { shortlist.everything_in(all) } else { none }
}

// Well-known traffic alone has singled these suspects out. Returns those that the `uncertain`
// traffic bears out: it rose about as much inside them, and doesn't show that the outside shares
// their rise. Those with the most of it come first, so that of two with the same well-known
// traffic, the whole outage is chosen.
fn confirmed(
  suspects: [Suspect],
  uncertain: [RatedCell],
  known: Tally,
  total: Tally,
  z: F64,
) -> List<Suspect> {
  claim every suspect in result {
    any given in suspects { identical(given, suspect) }
  }

  var candidates = List<Candidate>()
  for shape in slices.shapes {
    if not suspects.any(suspect => suspect.slice.shape() == shape) { continue }
    parts = tallies.by_slice(uncertain, shape)
    for at, suspect in suspects {
      if suspect.slice.shape() != shape { continue }
      part = parts.get(suspect.slice.key()) else Tally {}
      if not rose_alike(part, suspect.unclaimed, z) { continue }
      standing = standing_of(suspect.unclaimed, part, known, total, z)
      candidates.push(Candidate { at, uncertain_attempts: part.window.attempts, standing })
    }
  }

  var kept = without_shared_rises(candidates, suspects)
  kept.sort_by(candidate => -candidate.uncertain_attempts)
  kept.map(candidate => suspects[candidate.at])
}

// A suspect whose uncertain traffic, if any, rose alike. `at` is its position among the suspects.
data Candidate { at: Int, uncertain_attempts: Int, standing: Standing }

// How a suspect's rise compares with that of all of the traffic outside it, of both kinds. It still
// stands `apart` if the well-known traffic that singled it out can speak for that outside.
type Standing = hit_harder | apart | shared

// `inside` and `uncertain_inside` are the suspect's two kinds of traffic.
fn standing_of(
  inside: Tally,
  uncertain_inside: Tally,
  known: Tally,
  total: Tally,
  z: F64,
) -> Standing {
  outside = total.minus(inside).minus(uncertain_inside)
  if is_hit_harder(inside, outside, z) { return :hit_harder }

  known_outside = known.minus(inside)
  sample = Sample { window: known_outside.window, history: known_outside.history }
  if sample.can_speak_for(outside, inside) { :apart } else { :shared }
}

// A pair may have been singled out only as a part of its label. So if the label's rise is shared,
// the pair goes with it, unless it was hit harder.
fn without_shared_rises(candidates: [Candidate], suspects: [Suspect]) -> List<Candidate> {
  var shared_labels = Set<Label>()
  for candidate in candidates {
    if candidate.standing is :shared and suspects[candidate.at].slice is :single(label) {
      shared_labels.add(label)
    }
  }

  candidates.filter(candidate => match candidate.standing {
    :hit_harder => true
    :apart => not suspects[candidate.at].slice.labels().any(label => shared_labels.has(label))
    :shared => false
  })
}

// `found` has just the well-known part of `whole`, and `chosen` has all of its own traffic.
fn is_better(found: Suspect, whole: Tally, chosen: Suspect, z: F64) -> Bool {
  if found.slice is :everything { return false }
  if chosen.slice is :everything { return true }

  // With no uncertain traffic of its own, the first search saw it as it is.
  if whole.expected.uncertain_attempts == 0 { return false }
  if found.slice.includes(chosen.slice) {
    return not is_hit_harder(chosen.unclaimed, found.unclaimed, z)
  }

  ranking.strength([found], 0.0) >= ranking.strength([chosen], 0.0)
}
