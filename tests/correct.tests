// Corrections in the kitchen of README.md's example.
import spotink {
  Batch, Correction, Ink, InkReading, Kitchen, Reading, Refusal, SearchOptions, Target,
}
import ./shop { batch_of, recipe_of }

const wavelengths = [450, 550, 650]

fn readings(values: [F64]) -> List<Reading> {
  List.filled_by(values.size, at => Reading {
    wavelength: wavelengths[at],
    reflectance: values[at],
  })
}

fn ink(name: Str, k: [F64; 3], s: F64) -> Ink {
  Ink {
    name,
    readings: List.filled_by(3, at => {
      InkReading { wavelength: wavelengths[at], absorption: k[at], scattering: s }
    }),
  }
}

fn kitchen(more_inks: [Ink] = []) -> Kitchen<3> {
  inks = [ink("clear", [0, 0, 0], 0), ink("yellow", [3, 0.1, 0], 0.1), ink("cyan", [0.1, 1, 4], 0)]
  Kitchen(wavelengths, readings([0.82, 0.85, 0.86]), inks[..] + more_inks)
}

const swatch = [0.15, 0.5, 0.15]
const dark = [0.10, 0.46, 0.12]

fn target() -> Target { Target { swatch: readings(swatch) } }

fn green_batch(more: [(Int, Str)] = []) -> Batch {
  batch_of([(483, "clear"), (285, "yellow"), (232, "cyan")] + more)
}

fn correct(
  batch: Batch,
  drawdown: [F64],
  room: Int = 500,
  max_inks: Int = 3,
  options: SearchOptions = SearchOptions {},
) -> List<Correction> {
  kitchen().correct(batch, readings(drawdown), target(), room, max_inks, options)
}

test "a batch whose drawdown matches is left as it is" {
  found = correct(green_batch(), swatch)
  expect found.size == 1 and found[0].additions.is_empty() and found[0].batch == green_batch()
  expect (found[0].error, found[0].second_error, found[0].drift) == (0.0, 0.0, 0.0)
}

test "a drawdown that's just as predicted is judged as its recipe is" {
  recipe = recipe_of([(483, "clear"), (285, "yellow"), (232, "cyan")])
  assessed = kitchen().assess(recipe, target())
  found = correct(green_batch(), kitchen().predict(recipe).bands, room: 0)
  expect found.size == 1 and found[0].additions.is_empty() and found[0].to_file == assessed
  expect (found[0].colour, found[0].error, found[0].second_error, found[0].drift)
    == (assessed.colour, assessed.error, assessed.second_error, assessed.drift)
  expect found[0].error.to_fixed(2) == "0.51" and found[0].drift.to_fixed(2) == "0.10"
}

test "the recipe to file has the error of its own rounded parts" {
  (batch, recipe, error) = each(
    (
      batch_of([(1, "cyan"), (1, "yellow"), (1, "clear")]),
      "334 clear + 333 yellow + 333 cyan",
      "0.02",
    ),
    (batch_of([(2999, "clear"), (1, "cyan")]), "1000 clear", "0.06"),
  )

  found = correct(batch, swatch, room: 0)[0]
  expect found.error == 0.0
  expect "{found.to_file.recipe}" == recipe and found.to_file.error.to_fixed(2) == error
}

fn kitchen_with_violet() -> Kitchen<3> {
  var violet = ink("violet", [1, 3, 1], 0)
  violet.readings.retain(reading => reading.wavelength != 550)
  kitchen([violet])
}

test "a gap or an unknown ink in the batch is refused, though that ink may not be added" {
  shop = kitchen_with_violet()
  options = SearchOptions { inks: ["clear", "yellow", "cyan"] }
  expect shop.correct(
    green_batch([(5, "violet")]),
    readings(dark),
    target(),
    500,
    4,
    options,
  ) fails :unmeasured(:ink("violet"), 550)
  expect shop.correct(
    green_batch([(5, "gold"), (5, "violet")]),
    readings(dark),
    target(),
    0,
    5,
    options,
  ) fails :unknown_ink("gold")

  weightless = green_batch([(0, "violet"), (0, "gold")])
  expect shop.correct(weightless, readings(dark), target(), 500, 4, options)
    == correct(green_batch(), dark)
}

test "a batch that's beyond its limits is refused" {
  expect correct(green_batch(), dark, max_inks: 2) fails :too_many_inks
  expect correct(green_batch(), dark, room: each(-1, Int.min_value())) fails :negative_room
  expect correct(green_batch(), dark, room: each(9_999_001, Int.max_value())) fails :too_heavy
}

test "a drawdown is checked as a swatch is" {
  expect correct(green_batch(), dark[..2]) fails :unmeasured(:drawdown, 650)
  expect correct(green_batch(), [0.1, each(1.01, -0.01, F64.nan()), 0.1]) fails :out_of_range(
    :drawdown,
    550,
  )
  twice = readings(dark) + readings([0.1])
  expect kitchen().correct(green_batch(), twice, target(), 500, 3) fails :measured_twice(
    :drawdown,
    450,
  )
}

test "what a search would refuse is refused, even with no room" {
  (max_inks, options, swatch_readings) = each(
    (0, SearchOptions { inks: ["clear"] }, 3),
    (3, SearchOptions { inks: ["clear"], count: 0 }, 3),
    (3, SearchOptions { inks: ["clear"], tolerance: F64.nan() }, 3),
    (3, SearchOptions { inks: [] }, 3),
    (3, SearchOptions { inks: ["cyan", "cyan"] }, 3),
    (3, SearchOptions { inks: ["gold"] }, 3),
    (3, SearchOptions {}, 3),
    (3, SearchOptions { inks: ["clear"] }, 2),
  )

  shop = kitchen_with_violet()
  wanted = Target { swatch: readings(swatch[..swatch_readings]) }
  expect shop.search(wanted, max_inks, options) fails Refusal(expected)
    and shop.correct(green_batch(), readings(dark), wanted, 0, max_inks, options) fails Refusal(
      refusal
    )
    and refusal == expected
}
