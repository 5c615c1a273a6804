// How a search keeps to its minimum.
//
// A descent can't cross the gap between no parts and the minimum. So each ink of a combination is
// first given the minimum as a floor, and the descent shares out the *extras* on top of that. At a
// minimum of 1 there's no gap and so no floor, and an ink may run out.

import ./colour { Offset }

pub type Floor {
  // What each ink has before any extras.
  pub readonly parts: Int,

  // The least extra with which an ink is in the recipe.
  pub readonly least_extra: F64,

  // For how many of the last inks to be rounded it's worth trying more, if they have no extra.
  pub readonly max_raised_inks: Int,
}
  claim @parts >= 0

pub const no_floor = Floor { parts: 0, least_extra: 1, max_raised_inks: 0 }

pub fn floor_for(minimum: Int) -> Floor {
  require minimum >= 1

  if minimum == 1 { no_floor } else { Floor { parts: minimum, least_extra: 0, max_raised_inks: 4 } }
}

pub fn Floor.keeps_every_ink(self) -> Bool { @parts > 0 }

// Returns the miss of these extras. `miss_of` takes each ink's whole amount.
pub fn Floor.miss_with(self, extras: [F64], miss_of: fn([F64]) -> Offset) -> Offset {
  // This is in a search's innermost loop, so it doesn't make a list just to add nothing.
  if @parts == 0 { miss_of(extras) } else { miss_of(extras.map(extra => F64(@parts) + extra)) }
}
