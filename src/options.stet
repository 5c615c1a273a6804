// The options that a search and a correction share.

import ./ink_names { check_no_repeats }
import ./recipe { total_parts }
import ./refusal { Refusal }

pub data SearchOptions {
  // The most recipes or corrections to return.
  count: Int = 5,

  // The inks to choose from, if not the whole library.
  inks: List<Text>? = none,

  // Errors up to this one count as a tie, so the cheapest of those recipes comes first, or the
  // simplest of those corrections.
  tolerance: F64 = 0.0,

  // The fewest parts that an ink may have, if it's in a recipe at all. It's from 1 to 1000, and
  // doesn't apply to a correction's grams.
  minimum: Int = 1,
}

// `names` are the inks to choose from.
internal fn SearchOptions.check(self, max_inks: Int, names: [Text]) fails Refusal {
  if max_inks < 1 { fail Refusal.bad_max_inks }
  if @count < 1 { fail Refusal.bad_count }
  if not (@tolerance >= 0.0) { fail Refusal.bad_tolerance }
  if not (1 <= @minimum <= total_parts) { fail Refusal.bad_minimum }
  if names.is_empty() { fail Refusal.no_inks }
  check_no_repeats(names)
}
