// A recipe that has both an error and a drift, worked out without this package. The numbers come
// from a separate program that shares only the CIE's tables with it: Kubelka's hyperbolic solution,
// a plain sum over the tables every 5 nm, and CIEDE2000 as Sharma writes it.
import spotink { Ink, InkReading, Kitchen, Lab, Match, Reading, Target }
import ../test/support/shop { recipe_of }

const wavelengths = [420, 480, 540, 600, 660]

fn readings(values: [F64; 5]) -> List<Reading> {
  List.filled_by(5, at => Reading { wavelength: wavelengths[at], reflectance: values[at] })
}

fn ink(name: Str, k: [F64; 5], s: [F64; 5]) -> Ink {
  Ink {
    name,
    readings: List.filled_by(5, at => {
      InkReading { wavelength: wavelengths[at], absorption: k[at], scattering: s[at] }
    }),
  }
}

fn swatch() -> List<Reading> { readings([0.30, 0.42, 0.36, 0.16, 0.24]) }

fn assessed(target: Target) -> Match {
  inks = [
    ink("yellow", [2.4, 1.1, 0.1, 0.03, 0.02], [0.3, 0.22, 0.16, 0.12, 0.1]),
    ink("blue", [0.15, 0.1, 0.9, 1.6, 0.4], [0.09, 0.07, 0.05, 0.04, 0.03]),
  ]

  kitchen = Kitchen(wavelengths, readings([0.78, 0.83, 0.85, 0.86, 0.87]), inks)
  kitchen.assess(recipe_of([(250, "yellow"), (750, "blue")]), target)
}

fn has_numbers(found: Match, error: F64, second_error: F64, drift: F64) -> Bool {
  found.error.is_near(error, 0.0001)
    and found.second_error.is_near(second_error, 0.0001)
    and found.drift.is_near(drift, 0.0001)
}

//          The swatch                   The print
//   D50    60.8112 -19.0126 -10.8732    53.9731 -2.0838 -17.9491
//   A      58.9034 -19.2162 -14.6572    52.9074  1.6787 -20.4187
//
// Taking the first light's miss off the print under A leaves 59.7455 -15.2501 -13.3427. The drift
// is that colour's difference from the swatch under A.
test "the lights are D50 and A unless others are given" {
  found = assessed(Target { swatch: swatch() })
  expect found.colour.difference(Lab { l: 53.9731, a: -2.0838, b: -17.9491 }) < 0.0001
  expect has_numbers(found, 15.9745, 18.0605, 2.5849)
}

test "a recipe can drift more than its error grows" {
  found = assessed(Target { swatch: swatch(), light: :d65, second_light: :f11 })
  expect has_numbers(found, 15.4308, 16.1391, 1.7840)
}

test "a recipe can drift while its error shrinks" {
  found = assessed(Target { swatch: swatch(), light: :a, second_light: :f2 })
  expect has_numbers(found, 18.0605, 13.4779, 6.3464)
}
