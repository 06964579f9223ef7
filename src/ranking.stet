// Chooses which suspect to list next.
import ./suspects { Suspect }

// Returns the suspect's position, or none if there are no suspects.
pub fn choose(suspects: [Suspect]) -> Int? {
  // The first of equals is chosen, so a single label wins over a pair with the same traffic.
  suspects.find_max_by(suspect => strength(suspect))
}

// Extra failures, times the rise in the failure rate. A slice that's too wide has a smaller rise,
// and one that's too narrow has fewer extra failures.
fn strength(suspect: Suspect) -> F64 {
  extra = F64(suspect.unclaimed.extra_failures())
  extra * extra / F64(suspect.unclaimed.window.attempts)
}
