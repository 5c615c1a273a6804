// The colour to match, and how a recipe is judged against it.

import ./colour { Lab, Offset }
import ./light { Illuminant, Light }
import ./measurements { Reading, reflectance_of }
import ./recipe { Recipe }
import ./refusal { Refusal }
import ./spectrum { Spectrum }

pub data Target { swatch: List<Reading>, light: Illuminant = :d50, second_light: Illuminant = :a }

// The errors and the drift are CIEDE2000 differences.
pub data Match {
  recipe: Recipe,

  // The recipe's colour under the target's light, and its difference from the swatch there.
  colour: Lab,
  error: F64,

  // Its difference from the swatch under the second light.
  second_error: F64,

  // The part of that which is due to the change of light. This is the CIE's metamerism index, with
  // the additive correction for the first light's error.
  drift: F64,

  // What the caller's cost rule said, or 0 if there was none.
  price: Int,
}

// Says whether this match is as close as the other, and has no ink that the other doesn't.
internal spec fn Match.makes_needless(self, other: Match) -> Bool {
  @error <= other.error and every portion in @recipe.portions {
    any theirs in other.recipe.portions { theirs.ink == portion.ink }
  }
}

// One print's colours under a target's two lights.
pub data Colours { first: Lab, second: Lab }

pub Colours is vector

// How far a print is from the swatch, as a Match reports it.
pub data Errors { first: F64, second: F64, drift: F64 }

// A target's two lights, and the swatch's colour under each.
pub type Booth<n> { light: Light<n>, second_light: Light<n>, pub readonly wanted: Colours }

pub fn Booth.new<n>(target: Target, wavelengths: [Int; n]) -> Booth<n> fails Refusal {
  swatch = reflectance_of(:swatch, target.swatch, wavelengths)
  light = Light(target.light, wavelengths)
  second_light = Light(target.second_light, wavelengths)
  wanted = Colours { first: light.colour_of(swatch), second: second_light.colour_of(swatch) }
  Booth { light, second_light, wanted }
}

// Returns a print's colour under just the first light, which is all that a descent goes by.
pub fn Booth.first_colour_of<n>(self, reflectance: Spectrum<n>) -> Lab {
  @light.colour_of(reflectance)
}

// Returns how far a colour under the first light is from the swatch.
pub fn Booth.miss<n>(self, colour: Lab) -> Offset { @wanted.first.offset_to(colour) }

pub fn Booth.colours_of<n>(self, reflectance: Spectrum<n>) -> Colours {
  Colours { first: @light.colour_of(reflectance), second: @second_light.colour_of(reflectance) }
}

pub fn Booth.errors_of<n>(self, colours: Colours) -> Errors {
  Errors {
    first: @wanted.first.difference(colours.first),
    second: @wanted.second.difference(colours.second),
    drift: @wanted.second.difference(colours.second - (colours.first - @wanted.first)),
  }
}

pub fn Booth.judge<n>(self, recipe: Recipe, colours: Colours, price: Int) -> Match {
  errors = @errors_of(colours)
  Match {
    recipe,
    colour: colours.first,
    error: errors.first,
    second_error: errors.second,
    drift: errors.drift,
    price,
  }
}
