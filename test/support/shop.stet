// A made-up shop, and the helpers that the tests and the scripts share. It isn't a .tests file,
// since a script couldn't import one.
import random
import spotink { Batch, Ink, InkReading, Kitchen, Portion, Reading, Recipe, Target, Weight }

pub const sampled = [400, 420, 440, 460, 480, 500, 520, 540, 560, 580, 600, 620, 640, 660, 680, 700]

// An ink with a smooth absorption band, as a real pigment has.
pub fn pigment(
  name: Str,
  peak: F64,
  width: F64,
  strength: F64,
  scattering: F64,
  wavelengths: [Int] = sampled,
) -> Ink {
  Ink {
    name,
    readings: wavelengths.map(wavelength => {
      band = (-((F64(wavelength) - peak) / width).powi(2)).exp()
      InkReading { wavelength, absorption: strength * (0.01 + band), scattering }
    }),
  }
}

pub fn base_inks() -> List<Ink> {
  [
    pigment("clear", 550, 50, 0, 0),
    pigment("yellow", 430, 55, 3, 0.1),
    pigment("magenta", 540, 50, 3, 0.05),
    pigment("cyan", 640, 75, 4, 0.02),
    pigment("black", 550, 900, 6, 0.05),
    pigment("orange", 470, 70, 3, 0.3),
  ]
}

// An ink that has no measurement at 560 or 600 nm.
pub fn patchy_ink() -> Ink {
  var ink = pigment("patchy", 580, 40, 3, 0.1)
  ink.readings.retain(reading => reading.wavelength is not 560 | 600)
  ink
}

pub fn flat(reflectance: F64) -> List<Reading> {
  sampled.map(wavelength => Reading { wavelength, reflectance })
}

pub fn kitchen_of(inks: [Ink]) -> Kitchen<16> { Kitchen(sampled, flat(0.85), inks) }

// The base inks, and perhaps an opaque white.
pub fn shop_kitchen(has_white: Bool = true) -> Kitchen<16> {
  var inks = base_inks()
  if has_white { inks.push(pigment("white", 550, 50, 0, 10)) }
  kitchen_of(inks)
}

// The base inks as a real shop might measure them. Each scatters blue more than red, the paper is
// cream, and the film is thin.
pub fn cream_kitchen() -> Kitchen<16> {
  var inks = base_inks()
  for edit ink in inks {
    for edit reading in ink.readings {
      reading.scattering *= 4.0 * (550.0 / F64(reading.wavelength)).powi(4)
    }
  }

  paper = sampled.map(wavelength => Reading { wavelength, reflectance: F64(wavelength) / 800.0 })
  Kitchen(sampled, paper, inks, thickness: 0.6)
}

pub fn recipe_of(portions: [(Int, Text)]) -> Recipe {
  Recipe(portions.map(((parts, ink)) => Portion { ink, parts }))
}

pub fn batch_of(weights: [(Int, Text)]) -> Batch {
  Batch(weights.map(((grams, ink)) => Weight { ink, grams }))
}

// The readings that a print of this recipe is predicted to give.
pub fn print_of<n>(kitchen: Kitchen<n>, recipe: Recipe) -> List<Reading> {
  bands = kitchen.predict(recipe).bands
  List.filled_by(n, at => Reading { wavelength: kitchen.wavelengths[at], reflectance: bands[at] })
}

// The target whose swatch is a print of this recipe.
pub fn target_of<n>(kitchen: Kitchen<n>, recipe: Recipe) -> Target {
  Target { swatch: print_of(kitchen, recipe) }
}

// One to four inks, from traces to large shares, and often on a base of clear.
pub fn any_portions(edit rng: random.Rng, has_white: Bool) -> List<(Int, Text)> {
  var names = shop_kitchen(has_white).usable_inks()
  rng.shuffle(edit names[rng.below(2)..])
  others = names[1..1 + rng.below(4)].map(name => (1 + rng.below(rng.below(330) + 1), name))
  [(1000 - others.sum(other => other.0), names[0])] + others
}

// Clear, two other base inks and one called "twin", in any order. At a strength of 1 the twin is
// another supplier's copy of a base ink, and below that it's the ink ready mixed with clear.
// `has_original` says whether that ink is one of the two.
pub fn any_inks_with_twin(edit rng: random.Rng, strength: F64, has_original: Bool) -> List<Ink> {
  var colours = copy base_inks()[1..]
  rng.shuffle(edit colours)
  var twin = Ink { ..colours[if has_original { 0 } else { 2 }], name: "twin" }
  for edit reading in twin.readings {
    reading.absorption *= strength
    reading.scattering *= strength
  }

  var inks: List<Ink> = [base_inks()[0], colours[0], colours[1], twin]
  rng.shuffle(edit inks)
  inks
}

// Any minimum that the options may have.
pub type Minimum = Int where 1 <= it <= 1000
