// The shop of tests/shop.tests, for scripts, which can't import a test's helpers.
import random
import spotink { Batch, Ink, InkReading, Kitchen, Portion, Reading, Recipe, Weight }

pub const sampled = [400, 420, 440, 460, 480, 500, 520, 540, 560, 580, 600, 620, 640, 660, 680, 700]

fn pigment(name: Str, peak: F64, width: F64, strength: F64, scattering: F64) -> Ink {
  Ink {
    name,
    readings: sampled.map(wavelength => {
      band = (-((F64(wavelength) - peak) / width).powi(2)).exp()
      InkReading { wavelength, absorption: strength * (0.01 + band), scattering }
    }),
  }
}

pub fn flat(reflectance: F64) -> List<Reading> {
  sampled.map(wavelength => Reading { wavelength, reflectance })
}

pub fn kitchen_of(has_white: Bool) -> Kitchen<16> {
  var inks: List<Ink> = [
    pigment("clear", 550, 50, 0, 0),
    pigment("yellow", 430, 55, 3, 0.1),
    pigment("magenta", 540, 50, 3, 0.05),
    pigment("cyan", 640, 75, 4, 0.02),
    pigment("black", 550, 900, 6, 0.05),
    pigment("orange", 470, 70, 3, 0.3),
  ]

  if has_white { inks.push(pigment("white", 550, 50, 0, 10)) }
  Kitchen(sampled, flat(0.85), inks)
}

pub fn print_of(portions: [(Int, Text)]) -> List<Reading> {
  bands =
    kitchen_of(true).predict(Recipe(portions.map(((parts, ink)) => Portion { ink, parts }))).bands
  List.filled_by(16, at => Reading { wavelength: sampled[at], reflectance: bands[at] })
}

pub fn batch_of(weights: [(Int, Text)]) -> Batch {
  Batch(weights.map(((grams, ink)) => Weight { ink, grams }))
}

// One to four inks, from traces to large shares, and often on a base of clear.
pub fn any_portions(edit rng: random.Rng, has_white: Bool) -> List<(Int, Text)> {
  var names = kitchen_of(has_white).usable_inks()
  rng.shuffle(edit names[rng.below(2)..])
  others = names[1..1 + rng.below(4)].map(name => (1 + rng.below(rng.below(330) + 1), name))
  [(1000 - others.sum(other => other.0), names[0])] + others
}
