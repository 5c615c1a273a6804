// Finds the whole parts of a few inks that come closest to a target.

import ./colour { Offset }
import ./descent { Blend, descend }
import ./floor { Floor }
import ./recipe { total_parts }
import ./starts { starts }

// Whole parts for each ink, some of which may be 0, and the error of exactly those parts.
pub type Fit { pub readonly parts: List<Int>, pub readonly error: F64 }
  claim @parts.all(part => part >= 0) and @parts.sum() == 1000

// Each ink gets at least the floor. `miss_of` takes an amount for each, in parts per thousand.
pub fn best_fit(ink_count: Int, floor: Floor, miss_of: fn([F64]) -> Offset) -> Fit {
  require ink_count >= 1, ink_count * floor.parts <= total_parts

  claim result.parts.size == ink_count and result.parts.all(part => part >= floor.parts)

  least = List.filled(ink_count, floor.parts)
  var best = topped_up(least, 0, miss_of)
  if ink_count == 2 {
    // Pairs are few, and a descent along a line can't go around a hill, so every split is tried.
    for extra in 0..total_parts - 2 * floor.parts {
      best.keep_better(topped_up([floor.parts + extra, floor.parts], 1, miss_of))
    }
  } else if ink_count > 2 {
    inks = List.filled_by(ink_count, ink => ink)
    for start in starts(ink_count, miss_of, floor) {
      blend = descend(start, inks, extras => floor.miss_with(extras, miss_of))
      round(blend, inks, least, floor, miss_of, edit best)
    }
  }

  best
}

// Rounds one free ink down and up, lets the others make up for it, and goes on to the next. It
// takes the smallest amount first, since one part more or less of that tends to show most.
// `settled` has the parts of the inks that are no longer free, and the floor for those that are.
// The blend's amounts are on top of the floor.
fn round(
  blend: Blend,
  free: [Int],
  settled: [Int],
  floor: Floor,
  miss_of: fn([F64]) -> Offset,
  edit best: Fit,
) {
  proved require settled.all(part => part >= floor.parts), settled.sum() <= 1000
  proved require best.parts.size == settled.size, best.parts.all(part => part >= floor.parts)

  claim best.parts.size == settled.size and best.parts.all(part => part >= floor.parts)

  decreases free.size

  // Whole parts won't do better than the unrounded blend that they come from.
  if blend.error() >= best.error { return }
  place = free.find_min_by(each => blend.amounts[each]) else panic("there's a free ink")
  ink = free[place]
  others = free[..place] + free[place + 1..]
  filler = others.max_by(other => blend.amounts[other]) else {
    best.keep_better(topped_up(settled, ink, miss_of))
    return
  }

  // An ink that's held at the floor is often strong, and a few parts more of it may let the others
  // come nearer to whole parts. So it's raised for as long as they can make up for that. Only the
  // last few inks are, since the tries multiply with each one.
  is_held = blend.amounts[ink] == 0.0 and free.size <= floor.max_raised_inks
  tries = if is_held {
    List.filled_by(held_reach, extra => extra)
  } else {
    neighbours(blend.amounts[ink])
  }

  for rounded in tries {
    if rounded > total_parts - settled.sum() { continue }
    var amounts = copy blend.amounts, parts = copy settled
    parts[ink] += rounded
    amounts[ink] = F64(rounded)
    amounts[filler] += blend.amounts[ink] - F64(rounded)

    // Rounding up can take more than the filler has, when the free inks are down to traces.
    if amounts[filler] < 0.0 { continue }

    made_up = descend(amounts, others, extras => floor.miss_with(extras, miss_of))
    if is_held and made_up.error() >= best.error { break }

    // allow(deep-input): there's one level for each ink, and a search that gets to k inks has already
    // tried 2^k combinations.
    round(made_up, others, parts, floor, miss_of, edit best)
  }
}

// How many whole amounts are tried of an ink that's held at the floor.
const held_reach = 5

// Returns the whole numbers on either side, the nearer first.
fn neighbours(amount: F64) -> List<Int> {
  claim result.all(whole => whole >= 0)

  below = amount.floor().to_int(0, total_parts) else panic("an amount is from 0 to 1000")
  excess = amount - F64(below)
  if excess == 0.0 {
    [below]
  } else if excess < 0.5 {
    [below, below + 1]
  } else {
    [below + 1, below]
  }
}

// Gives one ink all the parts that are left.
fn topped_up(settled: [Int], ink: Int, miss_of: fn([F64]) -> Offset) -> Fit {
  proved require settled.all(part => part >= 0), settled.sum() <= 1000

  claim result.parts.size == settled.size and every at, part in result.parts { part >= settled[at] }

  var parts = copy settled
  parts[ink] += total_parts - settled.sum()
  Fit { error: miss_of(parts.map(F64)).length(), parts }
}

fn Fit.keep_better(edit self, take other: Fit) {
  if other.error < @error { self = other }
}
