// A small colour kitchen that matches a customer's teal. Its measurements are made up, and a real
// one would read them from its spectrophotometer.
import spotink { Ink, InkReading, Kitchen, Match, Portion, Reading, Recipe, SearchOptions, Target }

const wavelengths = [400, 420, 440, 460, 480, 500, 520, 540, 560, 580, 600, 620, 640, 660, 680, 700]

const paper = [
  0.74, 0.80, 0.83, 0.84, 0.85, 0.85, 0.85, 0.85, 0.86, 0.86, 0.86, 0.86, 0.87, 0.87, 0.87, 0.87,
]

const teal = [
  0.17, 0.19, 0.23, 0.30, 0.38, 0.41, 0.36, 0.27, 0.18, 0.11, 0.08, 0.07, 0.07, 0.08, 0.10, 0.14,
]

const cents_per_kg = Map.of_pairs([
  ("clear", 600),
  ("yellow", 1500),
  ("magenta", 2100),
  ("cyan", 1700),
  ("green", 5200),
  ("black", 1100),
  ("violet", 6400),
])

fn readings(reflectances: [F64; 16]) -> List<Reading> {
  List.filled_by(16, at => Reading { wavelength: wavelengths[at], reflectance: reflectances[at] })
}

// An ink that absorbs most around one wavelength.
fn pigment(name: Str, peak: F64, width: F64, strength: F64, scattering: F64) -> Ink {
  Ink {
    name,
    readings: wavelengths.map(wavelength => {
      band = (-((F64(wavelength) - peak) / width).powi(2)).exp()
      InkReading { wavelength, absorption: strength * (0.01 + band), scattering }
    }),
  }
}

fn library() -> List<Ink> {
  var violet = pigment("violet", 570, 55, 4, 0.05)
  violet.readings.retain(reading => reading.wavelength != 620)
  [
    pigment("clear", 550, 50, 0, 0),
    pigment("yellow", 420, 55, 3, 0.1),
    pigment("magenta", 540, 50, 3, 0.05),
    pigment("cyan", 630, 85, 4, 0.02),
    pigment("green", 650, 70, 4, 0.05),
    pigment("black", 550, 900, 6, 0.05),
    violet,
  ]
}

data NoPrice { ink: Text }

fn price(recipe: Recipe) -> Int {
  total = recipe.portions.sum(portion => {
    portion.parts * (cents_per_kg.get(portion.ink) else fail NoPrice { ink: portion.ink })
  })

  total.ceil_div(1000)
}

fn print_matches(title: Str, matches: [Match]) {
  Console.print(title)
  Console.print("  error  drift  cents/kg  recipe")
  for found in matches {
    numbers = "{found.error.to_fixed(2).pad_start(7)}{found.drift.to_fixed(2).pad_start(7)}"
    Console.print("{numbers}{"{found.price}".pad_start(10)}  {found.recipe}")
  }
}

fn main() {
  kitchen = Kitchen(wavelengths, readings(paper), library())
  target = Target { swatch: readings(teal), light: :d50, second_light: :a }

  // Violet has a gap in its measurements, so it's left out.
  closest = SearchOptions { count: 3, inks: kitchen.usable_inks() }
  print_matches("Closest, with up to 4 inks:", kitchen.search(target, 4, closest, price))

  cheapest = SearchOptions { ..closest, tolerance: 1.0 }
  print_matches("Cheapest within an error of 1:", kitchen.search(target, 4, cheapest, price))

  on_file = Recipe([Portion { ink: "cyan", parts: 960 }, Portion { ink: "violet", parts: 40 }])
  _ = kitchen.assess(on_file, target) catch refusal {
    Console.print("{on_file} is refused: {refusal}")
  }
}
