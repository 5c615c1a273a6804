// Finds the whole grams of a few inks that bring a batch closest to a target.

import ./colour { Offset }

// Whole grams to add of each ink, some of which may be 0, and the error of exactly those grams.
pub type Dose { pub readonly grams: List<Int>, pub readonly error: F64, pub readonly room: Int }
  claim @grams.all(each => each >= 0) and @grams.sum() <= @room

// `miss_of` takes the grams to add of each ink.
pub fn best_dose(room: Int, miss_of: fn([F64]) -> Offset) -> Dose {
  require room >= 0

  var best = Dose { grams: [0], error: miss_of([0.0]).difference(), room }
  climb(edit best, miss_of)
  best
}

// A descent along a line can't go around a hill, so one ink is tried all the way up the room: gram
// by gram at first, then in steps of a thousandth, and last gram by gram around the best step.
fn climb(edit best: Dose, miss_of: fn([F64]) -> Offset) {
  var grams = 0
  while grams < best.room {
    grams = min(grams + stride(grams), best.room)
    best.consider([grams], miss_of)
  }

  rough = best.grams[0]
  for near in rough - stride(rough)..=rough + stride(rough) { best.consider([near], miss_of) }
}

fn stride(grams: Int) -> Int { 1 + grams / 1000 }

// Changes to these grams, if they can be added and are better.
fn Dose.consider(edit self, grams: [Int], miss_of: fn([F64]) -> Offset) {
  if grams.any(each => each < 0) or grams.sum() > @room { return }
  other = Dose { grams, error: miss_of(grams.map(F64)).difference(), room: @room }
  if other.is_better_than(self) { self = other }
}

// Says whether this dose is closer, or else as close and lighter.
pub fn Dose.is_better_than(self, other: Dose) -> Bool {
  (@error, @grams.sum()) < (other.error, other.grams.sum())
}
