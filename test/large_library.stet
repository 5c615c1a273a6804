// Searches a large library at a spectrophotometer's 36 wavelengths, for colours that it has
// printed.
import random
import spotink { Ink, InkReading, Kitchen, Portion, Reading, Recipe, Target }

const wavelengths = [
  380, 390, 400, 410, 420, 430, 440, 450, 460, 470, 480, 490, 500, 510, 520, 530, 540, 550,
  560, 570, 580, 590, 600, 610, 620, 630, 640, 650, 660, 670, 680, 690, 700, 710, 720, 730,
]

const ink_count = 24
const max_inks = 4

fn random_ink(edit rng: random.Rng, name: Str) -> Ink {
  (peak, width) = (400.0 + 300.0 * rng.float(), 30.0 + 100.0 * rng.float())
  (strength, scattering) = (F64(20).pow(rng.float()), rng.float().powi(4))
  Ink {
    name,
    readings: wavelengths.map(wavelength => {
      band = (-((F64(wavelength) - peak) / width).powi(2)).exp()
      InkReading { wavelength, absorption: strength * (0.01 + band), scattering }
    }),
  }
}

fn main() -> u8 {
  var rng = random.new(1)
  inks = List.filled_by(ink_count, at => random_ink(edit rng, "ink {at}"))
  paper = wavelengths.map(wavelength => Reading { wavelength, reflectance: 0.85 })
  kitchen = Kitchen(wavelengths, paper, inks)
  for first in [0, 5] {
    printed = Recipe([(0, 703), (5, 211), (11, 79), (18, 7)].map(((offset, parts)) => {
      Portion { ink: inks[first + offset].name, parts }
    }))

    bands = kitchen.predict(printed).bands
    swatch =
      List.filled_by(36, at => Reading { wavelength: wavelengths[at], reflectance: bands[at] })
    start = Clock.monotonic()
    best = kitchen.search(Target { swatch }, max_inks)[0]
    Console.print("{best.recipe} has an error of {best.error}, after {Clock.monotonic() - start}")
    if best.recipe != printed { return 1 }
  }

  0
}
