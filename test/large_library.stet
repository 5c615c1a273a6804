// Searches a large library at a spectrophotometer's 36 wavelengths, for colours that it has
// printed, and then corrects the heaviest batch from it.
import random
import spotink { Batch, Ink, Kitchen, Portion, Reading, Recipe, SearchOptions, Target, Weight }
import ./support/shop { pigment, print_of }

const wavelengths = [
  380, 390, 400, 410, 420, 430, 440, 450, 460, 470, 480, 490, 500, 510, 520, 530, 540, 550,
  560, 570, 580, 590, 600, 610, 620, 630, 640, 650, 660, 670, 680, 690, 700, 710, 720, 730,
]

const ink_count = 24
const max_inks = 4

fn random_ink(edit rng: random.Rng, name: Str) -> Ink {
  (peak, width) = (400.0 + 300.0 * rng.float(), 30.0 + 100.0 * rng.float())
  (strength, scattering) = (F64(20).pow(rng.float()), rng.float().powi(4))
  pigment(name, peak, width, strength, scattering, wavelengths)
}

// Five tonnes of three inks lack a fourth, and there's room for five tonnes more.
fn corrects_heaviest_batch(kitchen: Kitchen<36>) -> Bool {
  portions =
    [(0, 700), (5, 200), (11, 100)].map(((at, parts)) => Portion { ink: "ink {at}", parts })
  batch = Batch(portions.map(portion => Weight { ink: portion.ink, grams: portion.parts * 5000 }))
  wanted = portions.map(portion => Portion { ..portion, parts: portion.parts * 4 / 5 })
  target = Target {
    swatch: print_of(kitchen, Recipe(wanted + [Portion { ink: "ink 18", parts: 200 }])),
  }

  start = Clock.monotonic()
  best = kitchen.correct(batch, print_of(kitchen, Recipe(portions)), target, 5_000_000, max_inks)[0]
  took = Clock.monotonic() - start
  Console.print("adding {best.additions} leaves an error of {best.error}, after {took}")
  best.additions == [Weight { ink: "ink 18", grams: 1_250_000 }] and took < 10s
}

fn main() -> u8 {
  var rng = random.new(1)
  inks = List.filled_by(ink_count, at => random_ink(edit rng, "ink {at}"))
  paper = wavelengths.map(wavelength => Reading { wavelength, reflectance: 0.85 })
  kitchen = Kitchen(wavelengths, paper, inks)
  for first in [0, 5] {
    printed = Recipe([(0, 703), (5, 211), (11, 79), (18, 7)].map(((offset, parts)) => {
      Portion { ink: inks[first + offset].name, parts }
    }))

    swatch = print_of(kitchen, printed)
    start = Clock.monotonic()
    best = kitchen.search(Target { swatch }, max_inks)[0]
    Console.print("{best.recipe} has an error of {best.error}, after {Clock.monotonic() - start}")
    if best.recipe != printed { return 1 }

    // The print's smallest ink has 7 parts.
    at_seven = kitchen.search(Target { swatch }, max_inks, SearchOptions { minimum: 7 })[0]
    at_ten = kitchen.search(Target { swatch }, max_inks, SearchOptions { minimum: 10 })[0]
    Console.print("with a minimum of 10, {at_ten.recipe} has an error of {at_ten.error}")
    if at_seven.recipe != printed or at_ten.error > 0.5 { return 1 }
    if at_ten.recipe.portions.any(portion => portion.parts < 10) { return 1 }
  }

  if corrects_heaviest_batch(kitchen) { 0 } else { 1 }
}
