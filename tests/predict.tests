import random
import spotink { Ink, InkReading, Kitchen, Portion, Reading, Recipe }
import ../test/support/shop { base_inks, flat, kitchen_of, patchy_ink, recipe_of, sampled }

fn one_band(name: Str, absorption: F64, scattering: F64) -> Ink {
  Ink { name, readings: [InkReading { wavelength: 550, absorption, scattering }] }
}

// Kubelka's hyperbolic solution, which needs K and S above 0.
fn textbook_reflectance(k: F64, s: F64, thickness: F64, paper: F64) -> F64 {
  a = 1.0 + k / s
  b = (a * a - 1.0).sqrt()
  b_coth = b / (b * s * thickness).tanh()
  (1.0 - paper * (a - b_coth)) / (a - paper + b_coth)
}

test "a mixture has the textbook's reflectance" {
  inks = [one_band("dark", 2.0, 0.2), one_band("white", 0.1, 3.0)]
  kitchen = Kitchen([550], [Reading { wavelength: 550, reflectance: 0.8 }], inks, thickness: 1.5)
  (k, s) = (0.3 * 2.0 + 0.7 * 0.1, 0.3 * 0.2 + 0.7 * 3.0)
  predicted = kitchen.predict(recipe_of([(300, "dark"), (700, "white")]))
  expect predicted.bands[0].is_near(textbook_reflectance(k, s, 1.5, 0.8), 1e-12)
}

fn unrelated_readings(edit rng: random.Rng) -> List<InkReading> {
  sampled.map(wavelength => {
    InkReading { wavelength, absorption: 0.01 + 3.0 * rng.float(), scattering: 0.01 + rng.float() }
  })
}

test "each wavelength is predicted from its own K, S and paper" (seed: u64) {
  var rng = random.new(seed)
  paper = sampled.map(wavelength => Reading { wavelength, reflectance: rng.float() })
  thickness = 0.1 + 2.0 * rng.float()
  measured = List.filled_by(6, _ => unrelated_readings(edit rng))
  inks = List.filled_by(6, at => Ink { name: "ink {at}", readings: measured[at].reversed() })
  portions = [(4, 1), (0, 420), (5, 79), (2, 300), (3, 200)]
  recipe = Recipe(portions.map(((at, parts)) => Portion { ink: inks[at].name, parts }))

  predicted = Kitchen(sampled, paper.reversed(), inks, thickness).predict(recipe)
  for band, reflectance in predicted.bands {
    var k = 0.0, s = 0.0
    for (at, parts) in portions {
      k += measured[at][band].absorption * F64(parts) / 1000.0
      s += measured[at][band].scattering * F64(parts) / 1000.0
    }

    expect reflectance.is_near(
      textbook_reflectance(k, s, thickness, paper[band].reflectance),
      1e-12,
    )
  }
}

test "clear ink has the paper's colour" {
  kitchen = Kitchen(sampled, flat(0.729), base_inks())
  colour = kitchen.colour_of(kitchen.predict(recipe_of([(1000, "clear")])), :d65)
  expect colour.l.is_near(88.4, 1e-10) and colour.a.abs() < 1e-10 and colour.b.abs() < 1e-10
}

test "yellow and cyan make green" {
  kitchen = kitchen_of(base_inks())
  colour = kitchen.colour_of(kitchen.predict(recipe_of([(700, "yellow"), (300, "cyan")])), :d50)
  expect colour.a < -30.0 and colour.b > 10.0
}

test "one part of an ink with a gap is refused, with the ink and its first gap" {
  kitchen = kitchen_of(base_inks() + [patchy_ink()])
  spoiled = recipe_of([(999, "yellow"), (1, "patchy")])
  expect kitchen.predict(spoiled) fails :unmeasured(:ink("patchy"), 560)
  expect kitchen.predict(recipe_of([(1000, "yellow"), (0, "patchy")])) succeeds
  expect kitchen.can_use("yellow") and not kitchen.can_use("patchy")
}

test "an ink that isn't in the library is refused" {
  kitchen = kitchen_of(base_inks())
  expect kitchen.predict(recipe_of([(1000, "Yellow")])) fails :unknown_ink("Yellow")
  expect not kitchen.can_use("Yellow")
}

test "a kitchen refuses bad measurements" {
  inks = base_inks()
  expect Kitchen([500, 400], flat(0.8), inks) fails :wavelength_out_of_order(400)
  expect Kitchen([400, 410], flat(0.8), inks) fails :unmeasured(:paper, 410)
  expect kitchen_of(inks + [inks[1]]) fails :repeated_ink("yellow")
  expect Kitchen([550], flat(0.8), [one_band("odd", -1, 0)]) fails :out_of_range(:ink("odd"), 550)
  thickness = each(0.0, -1.0, F64.nan(), F64.infinity())
  expect Kitchen(sampled, flat(0.8), inks, thickness) fails :bad_thickness
}

test "every ink is checked, at the film's own thickness" {
  paper = [Reading { wavelength: 550, reflectance: 0.8 }]
  inks = [one_band("pale", 1, 1), one_band("dense", 1e149, 0)]
  expect Kitchen([550], paper, inks, 1) succeeds
  expect Kitchen([550], paper, inks, 100) fails :out_of_range(:ink("dense"), 550)
}
