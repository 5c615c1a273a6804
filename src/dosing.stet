// Finds the whole grams of a few inks that bring a batch closest to a target.

import ./colour { Offset }
import ./descent { Blend, descend }
import ./recipe { total_parts }
import ./starts { starts }

// A batch's weight, how much of that is each of the inks to add, and the most that may be added.
pub data Pot { grams: Int, held: List<Int>, room: Int }

// Whole grams to add of each ink, some of which may be 0, and the error of exactly those grams.
pub type Dose { pub readonly grams: List<Int>, pub readonly error: F64, pub readonly room: Int }
  claim @grams.all(each => each >= 0) and @grams.sum() <= @room

// `miss_of` takes the grams to add of each ink.
pub fn best_dose(pot: Pot, miss_of: fn([F64]) -> Offset) -> Dose {
  require pot.room >= 1, pot.held.size >= 1

  claim result.room == pot.room and result.grams.size == pot.held.size

  nothing = List.filled(pot.held.size, 0)
  var best = Dose { grams: nothing, error: miss_of(nothing.map(F64)).difference(), room: pot.room }
  if pot.held.size == 1 {
    climb(edit best, miss_of)
  } else {
    inks = List.filled_by(pot.held.size, ink => ink)
    stage = Stage { pot, settled: nothing, free: inks, reach: reach_for(inks.size) }
    for start in starts(inks.size + 1, amounts => miss_of(stage.grams_of(amounts))) {
      blend = stage.descend_from(start, miss_of)
      if not best.is_beyond(blend) { round_grams(stage, blend, miss_of, edit best) }
    }

    lighten(stage, miss_of, edit best)
    best.consider(lightest_alike(pot, best.grams), miss_of)
  }

  best
}

// A descent along a line can't go around a hill, so one ink is tried all the way up the room: gram
// by gram at first, then in steps of a thousandth, and last gram by gram around the best step.
fn climb(edit best: Dose, miss_of: fn([F64]) -> Offset) {
  claim best.room == old best.room and best.grams.size == old best.grams.size

  var grams = 0
  while grams < best.room {
    grams = min(grams + stride(grams), best.room)
    best.consider([grams], miss_of)
  }

  rough = best.grams[0]
  for near in rough - stride(rough)..=rough + stride(rough) { best.consider([near], miss_of) }
}

fn stride(grams: Int) -> Int { 1 + grams / 1000 }

// A dose of which some inks are settled in whole grams, and the rest are still free. `reach` is how
// many whole weights of a free ink are tried each way.
//
// The descent doesn't work in grams, whose effect fades as the pot fills. It shares out the room
// that's left, in parts per thousand, between the free inks and, in the last place, more of what's
// already in the pot. Then the amounts mix just as a recipe's do, and can't overfill the pot.
data Stage { pot: Pot, settled: List<Int>, free: List<Int>, reach: Int }

fn Stage.weight(self) -> F64 { F64(@pot.grams + @settled.sum()) }
fn Stage.room(self) -> F64 { F64(@pot.room - @settled.sum()) }

// Returns the grams to add that give the same mixture as the descent's amounts.
fn Stage.grams_of(self, amounts: [F64]) -> List<F64> {
  part = @room() / F64(total_parts)
  scale = part * @weight() / (@weight() + part * amounts[@settled.size])
  List.filled_by(@settled.size, ink => F64(@settled[ink]) + amounts[ink] * scale)
}

// Returns the amounts for the free inks' grams, which are cut down if they don't fit.
fn Stage.amounts_of(self, grams: [F64]) -> List<F64> {
  added = @free.sum(ink => grams[ink])
  filled = max(@room() * (@weight() + added) / (@weight() + @room()), added)
  var amounts = List.filled(grams.size, 0.0)
  for ink in @free { amounts[ink] = F64(total_parts) * grams[ink] / filled }
  amounts + [F64(total_parts) * (filled - added) / filled]
}

fn Stage.descend_from(self, start: [F64], miss_of: fn([F64]) -> Offset) -> Blend {
  descend(start, @free + [@settled.size], amounts => miss_of(@grams_of(amounts)))
}

// Settles the free ink that the pot has least of, lets the others make up for it, and goes on to
// the next.
//
// A gram can be a large share of a small batch, and more of every ink can give the same mixture in
// finer steps. So this doesn't stop at the two nearest weights, but goes on outward from them for
// as long as the others can make up for it.
fn round_grams(stage: Stage, blend: Blend, miss_of: fn([F64]) -> Offset, edit best: Dose) {
  claim best.room == old best.room and best.grams.size == old best.grams.size

  decreases stage.free.size

  unrounded = stage.grams_of(blend.amounts)
  place = stage.free.find_min_by(each => F64(stage.pot.held[each]) + unrounded[each])
    else panic("there's a free ink")
  ink = stage.free[place]
  below = unrounded[ink].floor().to_int() else panic("a weight is finite")
  for (nearest, direction) in [(below, -1), (below + 1, 1)] {
    var next = Stage { ..stage, free: stage.free[..place] + stage.free[place + 1..] }
    var grams = copy unrounded
    for distance in 0..stage.reach {
      next.settled[ink] = nearest + direction * distance
      if next.settled[ink] < 0 { break }
      if next.free.is_empty() or next.room() <= 0.0 {
        best.consider(next.settled, miss_of)
        break
      }

      made_up = next.descend_from(next.amounts_of(grams), miss_of)
      if best.is_beyond(made_up) { break }
      grams = next.grams_of(made_up.amounts)

      // allow(deep-input): there's one level for each ink, and a correction that gets to k inks has
      // already tried 2^k combinations.
      round_grams(next, made_up, miss_of, edit best)
    }
  }
}

// This reach keeps a rounding to about 1000 doses, until
// there are so many inks that just the nearest weights make more.
table reach_for(ink_count: Int) -> Int {
  2    => 500
  3    => 16
  4    => 5
  5    => 2
  else => 1
}

// Says whether rounding a blend is pointless, as whole grams won't do better than the blend does.
// The margin is for the descent stopping short, and lets a lighter dose with an equal error be
// found.
fn Dose.is_beyond(self, blend: Blend) -> Bool { blend.error() > @error * (1.0 + 1e-4) + 1e-6 }

// In a heavy batch, many doses near the best have equal errors. This looks for a lighter one in
// less room, and cuts the room by more for as long as that works.
//
// Along a narrow valley only cuts of a few grams work, and it would take a million of those to
// cover tonnes. So if the cuts go on for long they're helped by leaps, and in the end they stop.
fn lighten(take stage: Stage, miss_of: fn([F64]) -> Offset, edit best: Dose) {
  claim best.room == old best.room and best.grams.size == old best.grams.size

  stage.reach = 1  // This rounds many times, and the wide search for a closer dose is over.
  var cut = 1, earlier = copy best.grams
  for cuts in 1..=max_cuts {
    weight = best.grams.sum()
    if cut < weight {
      stage.pot.room = weight - cut
      refit(stage, best.grams.map(F64), miss_of, edit best)
    }

    cut = if best.grams.sum() < weight { cut * 2 } else { cut / 2 }
    if cut == 0 { break }
    if cuts % cuts_per_leap == 0 {
      from = replace(edit earlier, best.grams)
      if cuts >= cuts_before_leaping { leap(stage, from, miss_of, edit best) }
    }
  }
}

// A leap can pass over a better dose, so cuts alone get the first turn. Nearly all end within it.
const cuts_before_leaping = 500
const cuts_per_leap = 50
const max_cuts = 1500

// Goes on in the way that the best dose has moved from these grams: as far again, then twice as
// far, and so on until there's nothing left to add. Whole grams only fit a valley here and there,
// so a miss is no reason to stop.
fn leap(take stage: Stage, from: [Int], miss_of: fn([F64]) -> Offset, edit best: Dose) {
  claim best.room == old best.room and best.grams.size == old best.grams.size

  to = copy best.grams
  saved = from.sum() - to.sum()
  var times = 1
  while 0 < times * saved < 2 * to.sum() {
    grams = List.filled_by(to.size, ink => max(to[ink] + times * (to[ink] - from[ink]), 0))
    stage.pot.room = min(grams.sum(), best.room)
    if stage.pot.room > 0 { refit(stage, grams.map(F64), miss_of, edit best) }
    times *= 2
  }
}

// Looks for a better dose near these grams, within the stage's room.
fn refit(stage: Stage, grams: [F64], miss_of: fn([F64]) -> Offset, edit best: Dose) {
  blend = stage.descend_from(stage.amounts_of(grams), miss_of)
  if not best.is_beyond(blend) { round_grams(stage, blend, miss_of, edit best) }
}

// Returns the lightest dose that gives exactly the same mixture. That can only be another dose if
// every ink in the batch may be added.
fn lightest_alike(pot: Pot, grams: [Int]) -> List<Int> {
  if pot.held.sum() < pot.grams { return grams }
  mixed = List.filled_by(grams.size, ink => pot.held[ink] + grams[ink])
  var divisor = 0, multiple = 0
  for weight in mixed { divisor = divisor.gcd(weight) }
  for ink, weight in mixed {
    if weight > 0 {
      multiple = max(multiple, pot.held[ink].ceil_div(weight / divisor))
    }
  }

  List.filled_by(grams.size, ink => mixed[ink] / divisor * multiple - pot.held[ink])
}

// Changes to these grams, if they can be added and are better.
fn Dose.consider(edit self, grams: [Int], miss_of: fn([F64]) -> Offset) {
  require grams.size == @grams.size

  claim @room == old @room and @grams.size == old @grams.size

  if grams.any(each => each < 0) or grams.sum() > @room { return }
  other = Dose { grams, error: miss_of(grams.map(F64)).difference(), room: @room }
  if other.is_better_than(self) { self = other }
}

// Says whether this dose is closer, or else as close and lighter.
fn Dose.is_better_than(self, other: Dose) -> Bool {
  (@error, @grams.sum()) < (other.error, other.grams.sum())
}
