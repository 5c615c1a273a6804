// Improves the unrounded amounts of a few inks by the Levenberg-Marquardt method. It only ever
// moves ink from one amount to another, so their total stays the same.

import ./colour { Offset }

// Amounts in parts per thousand, and how far their colour is from the target.
pub data Blend { amounts: List<F64>, miss: Offset }

const max_steps = 60

// A step that gains less than this share of the error isn't followed by another.
const least_gain = 1e-5

// An error below this is far smaller than rounding to whole parts will make it.
const close_enough = 1e-6

// The parts that are moved to measure a slope.
const nudge = 1e-5

const first_damping = 1e-3
const min_damping = 1e-9
const max_damping = 1e4

const no_offset = Offset { lightness: 0, chroma: 0, hue: 0 }

pub fn Blend.error(self) -> F64 { @miss.length() }

// Goes downhill from `start` to a local minimum, changing only the amounts at the places in `free`.
pub fn descend(take start: List<F64>, free: [Int], miss_of: fn([F64]) -> Offset) -> Blend {
  miss = miss_of(start)
  var blend = Blend { amounts: start, miss }, damping = first_damping
  for _ in 0..max_steps {
    // The largest amount takes up the others' changes, as it's the least likely to run out.
    filler = free.max_by(ink => blend.amounts[ink]) else break
    error = blend.error()
    if error < close_enough or blend.amounts[filler] < nudge { break }
    levers = useful_levers(blend, free, filler, miss_of)
    if levers.is_empty() { break }

    while damping <= max_damping {
      amounts = step(blend, levers, filler, damping)
      tried = Blend { miss: miss_of(amounts), amounts }
      if tried.error() < error {
        blend = tried
        damping = max(damping / 10.0, min_damping)
        break
      }

      damping = max(damping * 10.0, first_damping)
    }

    if blend.error() > error * (1.0 - least_gain) { break }
  }

  blend
}

// What one more part of an ink, in place of the filler, does to the miss.
data Lever { ink: Int, slope: Offset }

// Leaves out the inks that change nothing, and those that have run out and wouldn't help.
fn useful_levers(
  blend: Blend,
  free: [Int],
  filler: Int,
  miss_of: fn([F64]) -> Offset,
) -> List<Lever> {
  var levers = List<Lever>(), nudged = copy blend.amounts
  nudged[filler] -= nudge
  for ink in free {
    if ink == filler { continue }
    nudged[ink] += nudge
    slope = (miss_of(nudged) - blend.miss) / nudge
    nudged[ink] = blend.amounts[ink]
    can_help = blend.amounts[ink] > 0.0 or slope.dot(blend.miss) < 0.0
    if can_help and slope.length() > 1e-8 { levers.push(Lever { ink, slope }) }
  }

  levers
}

// Returns the amounts that would cancel the miss if the slopes held, keeping each at 0 or more.
fn step(blend: Blend, take levers: List<Lever>, filler: Int, damping: F64) -> List<F64> {
  var changes = List.filled(blend.amounts.size, 0.0), miss = blend.miss
  loop {
    decreases levers.size

    pull = damped_solve(levers, miss, damping)
    for lever in levers {
      changes[lever.ink] = -lever.slope.dot(pull) / lever.slope.dot(lever.slope)
    }

    // Empty the ink that would run out first, and solve again for the rest.
    spent = levers
        .filter(lever => blend.amounts[lever.ink] + changes[lever.ink] < 0.0)
        .min_by(lever => blend.amounts[lever.ink] / -changes[lever.ink])
      else break
    changes[spent.ink] = -blend.amounts[spent.ink]
    miss += spent.slope * changes[spent.ink]
    levers.retain(lever => lever.ink != spent.ink)
  }

  // The step stops short if the filler would run out.
  needed = changes.sum()
  available = blend.amounts[filler]
  scale = if needed > available { available / needed } else { 1.0 }
  changes[filler] = -min(needed, available)
  List.filled_by(changes.size, ink => {
    blend.amounts[ink] + changes[ink] * if ink == filler { 1.0 } else { scale }
  })
}

// Solves (U U' + damping I) x = miss, where U's columns are the slopes at unit length. In this
// form, the least-squares problem has three unknowns however many inks there are.
fn damped_solve(levers: [Lever], miss: Offset, damping: F64) -> Offset {
  var first = Offset { ..no_offset, lightness: damping }
  var second = Offset { ..no_offset, chroma: damping }
  var third = Offset { ..no_offset, hue: damping }
  for lever in levers {
    scaled = lever.slope / lever.slope.dot(lever.slope)
    first += scaled * lever.slope.lightness
    second += scaled * lever.slope.chroma
    third += scaled * lever.slope.hue
  }

  // The matrix is positive definite, so elimination needs no pivoting.
  rest = miss - first * (miss.lightness / first.lightness)
  second -= first * (second.lightness / first.lightness)
  third -= first * (third.lightness / first.lightness)
  ratio = third.chroma / second.chroma
  hue = (rest.hue - ratio * rest.chroma) / (third.hue - ratio * second.hue)
  chroma = (rest.chroma - second.hue * hue) / second.chroma
  lightness = (miss.lightness - first.chroma * chroma - first.hue * hue) / first.lightness
  Offset { lightness, chroma, hue }
}
