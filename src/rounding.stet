// Finds the whole parts of a few inks that come closest to a target.

import ./colour { Offset }
import ./descent { Blend, descend }
import ./floor { Floor }
import ./recipe { total_parts }
import ./starts { starts }

// Whole parts for each ink, some of which may be 0, and the error of exactly those parts.
pub type Fit { pub readonly parts: List<Int>, pub readonly error: F64 }
  claim @parts.all(part => part >= 0) and @parts.sum() == 1000

// Each ink gets at least the floor. `miss_of` takes an amount for each, in parts per thousand.
pub fn best_fit(ink_count: Int, floor: Floor, miss_of: fn([F64]) -> Offset) -> Fit {
  require ink_count >= 1, ink_count * floor.parts <= total_parts

  claim result.parts.size == ink_count and result.parts.all(part => part >= floor.parts)

  var best = topped_up(List.filled(ink_count, floor.parts), 0, miss_of)
  if ink_count == 2 {
    // Pairs are few, and a descent along a line can't go around a hill, so every split is tried.
    for extra in 0..total_parts - 2 * floor.parts {
      best.keep_better(topped_up([floor.parts + extra, floor.parts], 1, miss_of))
    }
  } else if ink_count > 2 {
    inks = List.filled_by(ink_count, ink => ink)
    for start in starts(ink_count, miss_of, floor) {
      blend = descend(start, inks, extras => floor.miss_with(extras, miss_of))
      draft = Draft { floor, settled: List.filled(ink_count, floor.parts), blend }
      round_parts(draft, inks, miss_of, edit best)
    }
  }

  best
}

// A fit that's partly rounded. `settled` has the whole parts of the inks that have been, and the
// floor for those that are still free. The blend's amounts are extras, on top of the floor.
type Draft { floor: Floor, settled: List<Int>, blend: Blend }
  claim @settled.all(part => part >= @floor.parts) and @settled.sum() <= 1000

// The ink to settle next, the others that are still free, and the one of those that has most.
data Turn { ink: Int, others: List<Int>, filler: Int }

// Says whether a fit has parts for each of the draft's inks, and none below the floor.
spec fn Draft.allows(self, fit: Fit) -> Bool {
  fit.parts.size == @settled.size and fit.parts.all(part => part >= @floor.parts)
}

// Settles one free ink in a few ways, and for each goes on to the next ink. It takes the smallest
// amount first, since one part more or less of that tends to show most.
fn round_parts(draft: Draft, free: [Int], miss_of: fn([F64]) -> Offset, edit best: Fit) {
  proved require draft.allows(best)

  claim draft.allows(best)

  decreases (free.size, 0)

  // Whole parts won't do better than the unrounded blend that they come from.
  if draft.blend.error() >= best.error { return }
  extras = draft.blend.amounts
  place = free.find_min_by(each => extras[each]) else panic("there's a free ink")
  ink = free[place]
  others = free[..place] + free[place + 1..]
  filler = others.max_by(other => extras[other]) else {
    best.keep_better(topped_up(draft.settled, ink, miss_of))
    return
  }

  turn = Turn { ink, others, filler }
  if extras[ink] == 0.0 and free.size <= draft.floor.max_raised_inks {
    raise_off_floor(draft, turn, miss_of, edit best)
  } else {
    round_both_ways(draft, turn, miss_of, edit best)
  }
}

fn round_both_ways(draft: Draft, turn: Turn, miss_of: fn([F64]) -> Offset, edit best: Fit) {
  proved require draft.allows(best)

  claim draft.allows(best)

  decreases (turn.others.size, 1)

  for extra in neighbours(draft.blend.amounts[turn.ink]) {
    next = draft.settle(turn, extra, miss_of) else continue

    // allow(deep-input): there's one level for each ink, and a search that gets to k inks has already
    // tried 2^k combinations.
    round_parts(next, turn.others, miss_of, edit best)
  }
}

// An ink that's held at the floor is often strong, and a few parts more of it may let the others
// come nearer to whole parts. So it's raised for as long as they can make up for that. Only the
// last few inks are, since the tries multiply with each one.
fn raise_off_floor(draft: Draft, turn: Turn, miss_of: fn([F64]) -> Offset, edit best: Fit) {
  proved require draft.allows(best)

  claim draft.allows(best)

  decreases (turn.others.size, 1)

  for extra in 0..=max_raise {
    next = draft.settle(turn, extra, miss_of) else continue
    if next.blend.error() >= best.error { break }
    round_parts(next, turn.others, miss_of, edit best)
  }
}

// The most parts by which an ink is raised off the floor.
const max_raise = 4

// Gives an ink this whole extra, and lets the others make up for it. Returns none if they can't
// spare that much.
fn Draft.settle(self, turn: Turn, extra: Int, miss_of: fn([F64]) -> Offset) -> Draft? {
  proved require extra >= 0

  claim if result is some(next) {
    identical(next.floor, @floor) and next.settled.size == @settled.size
  }

  if extra > total_parts - @settled.sum() { return none }
  var start = copy @blend.amounts, settled = copy @settled
  settled[turn.ink] += extra
  start[turn.ink] = F64(extra)
  start[turn.filler] += @blend.amounts[turn.ink] - F64(extra)

  // Rounding up can take more than the filler has, when the free inks are down to traces.
  if start[turn.filler] < 0.0 { return none }

  blend = descend(start, turn.others, extras => @floor.miss_with(extras, miss_of))
  Draft { floor: @floor, settled, blend }
}

// Returns the whole numbers on either side, the nearer first.
fn neighbours(amount: F64) -> List<Int> {
  claim result.all(whole => whole >= 0)

  below = amount.floor().to_int(0, total_parts) else panic("an amount is from 0 to 1000")
  excess = amount - F64(below)
  if excess == 0.0 {
    [below]
  } else if excess < 0.5 {
    [below, below + 1]
  } else {
    [below + 1, below]
  }
}

// Gives one ink all the parts that are left.
fn topped_up(settled: [Int], ink: Int, miss_of: fn([F64]) -> Offset) -> Fit {
  proved require settled.all(part => part >= 0), settled.sum() <= 1000

  claim result.parts.size == settled.size and every at, part in result.parts { part >= settled[at] }

  var parts = copy settled
  parts[ink] += total_parts - settled.sum()
  Fit { error: miss_of(parts.map(F64)).length(), parts }
}

fn Fit.keep_better(edit self, take other: Fit) {
  if other.error < @error { self = other }
}
