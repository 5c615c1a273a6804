// Puts corrections in order, and chooses those to list.

import ./colour { to_six_places }
import ./correction { Correction }
import ./needless { without_needless_corrections }

// Errors that are within this of the smallest tie with it.
const tie_margin = 0.1

// Returns the best corrections in order, leaving out any that does no better than a simpler one.
// Each candidate has to add a different set of inks.
pub fn shortlist(
  take candidates: List<Correction>,
  count: Int,
  tolerance: F64,
) -> List<Correction> {
  claim if count >= 1 { 1 <= result.size <= count }
  claim every found in result {
    any candidate in old candidates { identical(found, candidate) }
  }

  smallest = candidates.map(found => found.error).min() else panic("adding nothing is a candidate")
  tied_up_to = max(tolerance, to_six_places(smallest + tie_margin))
  candidates.sort_by(found => rank(found, tied_up_to))
  without_needless_corrections(candidates, count)
}

fn rank(found: Correction, tied_up_to: F64) -> (F64, Int, Int, F64) {
  grams = found.additions.sum(added => added.grams)
  (max(found.error, tied_up_to), found.additions.size, grams, found.error)
}
