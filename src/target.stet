// The colour to match, and how a recipe is judged against it.

import ./colour { Lab, Offset }
import ./light { Illuminant, Light }
import ./measurements { Reading, Refusal, reflectance_of }
import ./recipe { Recipe }
import ./spectrum { Spectrum }

pub data Target { swatch: List<Reading>, light: Illuminant = :d50, second_light: Illuminant = :a }

// The errors and the drift are CIEDE2000 differences.
pub data Match {
  recipe: Recipe,

  // The recipe's colour under the target's light, and its difference from the swatch there.
  colour: Lab,
  error: F64,

  // Its difference from the swatch under the second light.
  second_error: F64,

  // The part of that which is due to the change of light. This is the CIE's metamerism index, with
  // the additive correction for the first light's error.
  drift: F64,

  // What the caller's cost rule said, or 0 if there was none.
  price: Int,
}

// A target's two lights, and the swatch's colour under each.
pub type Booth<n> { light: Light<n>, wanted: Lab, second_light: Light<n>, second_wanted: Lab }

pub fn Booth.new<n>(target: Target, wavelengths: [Int; n]) -> Booth<n> fails Refusal {
  swatch = reflectance_of(:swatch, target.swatch, wavelengths)
  first = Light(target.light, wavelengths)
  second = Light(target.second_light, wavelengths)
  Booth {
    light: first,
    wanted: first.colour_of(swatch),
    second_light: second,
    second_wanted: second.colour_of(swatch),
  }
}

pub fn Booth.miss<n>(self, reflectance: Spectrum<n>) -> Offset {
  @wanted.offset_to(@light.colour_of(reflectance))
}

pub fn Booth.judge<n>(self, recipe: Recipe, reflectance: Spectrum<n>, price: Int) -> Match {
  colour = @light.colour_of(reflectance)
  second_colour = @second_light.colour_of(reflectance)
  Match {
    recipe,
    colour,
    error: @wanted.difference(colour),
    second_error: @second_wanted.difference(second_colour),
    drift: @second_wanted.difference(second_colour - (colour - @wanted)),
    price,
  }
}
