// Chooses the blends that a descent starts from, for a recipe's parts or a dose's grams.

import ./colour { Offset }
import ./floor { Floor, no_floor }
import ./recipe { total_parts }

// The error can have several minima, and a blend of strong inks can be so dark that no change to it
// shows. So the descent starts from an even blend, and from a light tint of each ink with the rest.
// A start has each ink's extra above the floor.
pub fn starts(
  ink_count: Int,
  miss_of: fn([F64]) -> Offset,
  floor: Floor = no_floor,
) -> List<List<F64>> {
  spare = F64(total_parts - floor.parts * ink_count)
  var blends: List<List<F64>> = [List.filled(ink_count, spare / F64(ink_count))]
  for base in 0..ink_count {
    tint = tinted(base, ink_count, tint_parts / F64(ink_count - 1), spare)
    blends.push(tint)

    // With very strong inks, even that tint may be too dark. No recipe that has all of these inks
    // is a lighter tint than the one with the least extra of each, however strong they are.
    alone = tinted(base, ink_count, 0.0, F64(total_parts))
    shift = floor.miss_with(tint, miss_of) - miss_of(alone)
    if shift.length() > max_light_shift {
      blends.push(tinted(base, ink_count, floor.least_extra, spare))
    }
  }

  blends
}

// The parts that the other inks have between them in a tint.
const tint_parts = 30.0

// A tint counts as light while it's within this colour difference of its base.
const max_light_shift = 5.0

// Gives each of the other inks the same parts per thousand of the total, and the base what's left.
fn tinted(base: Int, ink_count: Int, parts: F64, total: F64) -> List<F64> {
  amount = parts * (total / F64(total_parts))
  var amounts = List.filled(ink_count, amount)
  amounts[base] = total - amount * F64(ink_count - 1)
  amounts
}
