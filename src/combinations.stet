// Lists the combinations of inks that a search or a correction tries, and keeps the best that's
// found for each set. An ink is known by its place among those to choose from.

import parallel

// Returns the combinations of 1 to `max_size` inks, the smaller first. If `may_try` rules one out,
// so too are those that add later inks to it.
pub fn combinations_of(
  ink_count: Int,
  max_size: Int,
  may_try: pure fn([Int]) -> Bool,
) -> List<List<Int>> {
  claim every inks in result { inks.size <= max_size and may_try(inks) }
  claim every inks in result { inks.all(ink => 0 <= ink < ink_count) }
  claim if ink_count >= 1 and max_size >= 1 and may_try([0]) { result.size >= 1 }

  var all = List<List<Int>>(), largest: List<List<Int>> = [[]]
  for size in 0..min(max_size, ink_count) {
    invariant if size == 0 { largest == [[]] } else { all.size >= 1 or not may_try([0]) }
    invariant every inks in largest { inks.size == size and inks.all(ink => 0 <= ink < ink_count) }
    invariant every inks in all { inks.all(ink => 0 <= ink < ink_count) }
    invariant every inks in all { inks.size <= max_size and may_try(inks) }

    largest = with_one_more(largest, ink_count)
    largest.retain(inks => may_try(inks))
    all.extend(largest)
  }

  all
}

// Extends each combination by each later ink, so that no set of inks comes up twice.
fn with_one_more(combinations: [List<Int>], ink_count: Int) -> List<List<Int>> {
  claim if combinations == [[]] { result.size == max(ink_count, 0) }
  claim if combinations == [[]] and ink_count >= 1 { result[0] == [0] }
  claim if every inks in combinations { inks.all(ink => 0 <= ink < ink_count) } {
    every longer in result { longer.all(ink => 0 <= ink < ink_count) }
  }

  claim every longer in result {
    any inks in combinations { longer.size == inks.size + 1 }
  }

  var extended = List<List<Int>>()
  for inks in combinations {
    first = if inks.last() is some(last) { last + 1 } else { 0 }
    for ink in first..ink_count { extended.push(inks + [ink]) }
  }

  extended
}

// Whole parts or grams for each of a combination's inks, some of which may be 0, and their error.
pub data Candidate { inks: List<Int>, amounts: List<Int>, error: F64 }

// Returns each combination's candidate, in order, using all the cores.
pub fn try_each(
  combinations: [List<Int>],
  candidate_for: pure fn([Int]) -> Candidate,
) -> List<Candidate> {
  // The last are the largest, and take by far the longest. They're started first, so that no core
  // sits idle at the end.
  var candidates = parallel.map(combinations.reversed(), inks => candidate_for(inks))
  candidates.reverse()
  candidates
}

// Keeps the best candidate for each set of inks. One that gives an ink nothing competes for the
// smaller set that it does use, so a set has none if it did best without one of its inks.
pub fn best_of_each_set(take candidates: List<Candidate>) -> List<Candidate> {
  claim if (old candidates).size >= 1 { result.size >= 1 }
  claim every kept in result {
    any found in old candidates { identical(kept, found) }
  }

  var best = Map<List<Int>, Candidate>()
  for found in take candidates {
    used = found.used_inks()
    if best.get(used) is some(kept) and not found.is_better_than(kept) { continue }
    best.put(used, found)
  }

  best.values()
}

fn Candidate.used_inks(self) -> List<Int> {
  var used = List<Int>()
  for at, ink in @inks {
    if @amounts[at] > 0 { used.push(ink) }
  }

  used
}

// Says whether this candidate is closer, or else as close and lighter. Only grams can be lighter,
// since parts always have the same total.
fn Candidate.is_better_than(self, other: Candidate) -> Bool {
  (@error, @amounts.sum()) < (other.error, other.amounts.sum())
}
