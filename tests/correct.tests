// Corrections in the kitchen of README.md's example.
import spotink { Batch, Correction, Kitchen, Refusal, SearchOptions, Target }
import ./readme_shop { dark, green_batch, ink, kitchen, readings, swatch, target }
import ../test/support/shop { batch_of, print_of, recipe_of, target_of }

fn correct(
  batch: Batch,
  drawdown: [F64],
  room: Int = 500,
  max_inks: Int = 3,
  options: SearchOptions = SearchOptions {},
) -> List<Correction> {
  kitchen().correct(batch, readings(drawdown), target(), room, max_inks, options)
}

fn added(found: Correction) -> Text { found.additions.map(weight => "{weight}").join(" + ") }

fn only_clear() -> SearchOptions { SearchOptions { inks: ["clear"] } }

test "a dark batch is let down with clear" {
  found = correct(green_batch(), dark, options: only_clear())
  expect found.map(added) == ["208 g clear", ""]
  best = found[0]
  expect "{best.batch}" == "691 g clear + 285 g yellow + 232 g cyan"
  expect [best.error, best.second_error, best.drift].map(each => each.to_fixed(2))
    == ["1.35", "1.54", "0.19"]
  expect "{best.to_file.recipe}" == "572 clear + 236 yellow + 192 cyan"
  expect best.to_file.error.to_fixed(2) == "1.36" and found[1].error.to_fixed(2) == "3.26"
}

test "no more is added than there's room for" {
  best = correct(green_batch(), dark, room: 50, options: only_clear())[0]
  expect added(best) == "50 g clear" and best.error.to_fixed(2) == "2.56"
  expect "{best.to_file.recipe}" == "508 clear + 271 yellow + 221 cyan"
  expect best.to_file.error.to_fixed(2) == "2.54"
}

test "two inks are added where they do better than one" {
  found = correct(green_batch(), dark, options: SearchOptions { count: 99 })
  expect added(found[0]) == "246 g clear + 23 g cyan" and found[0].error.to_fixed(2) == "0.24"

  // Yellow doesn't improve on clear alone.
  expect not found.any(each => each.additions.map(weight => weight.ink) == ["clear", "yellow"])
}

test "an ink that's new to the batch is added, and can fill the room" {
  best = correct(batch_of([(750, "clear"), (250, "cyan")]), [0.78, 0.52, 0.12])[0]
  expect added(best) == "410 g yellow + 90 g cyan" and best.error.to_fixed(2) == "0.85"
  expect "{best.batch}" == "750 g clear + 340 g cyan + 410 g yellow"
}

test "additions go by the choices' order, the batch by its own, and its recipe by the library's" {
  drawdown = print_of(kitchen(), recipe_of([(1000, "cyan")]))
  green = target_of(kitchen(), recipe_of([(483, "clear"), (285, "yellow"), (232, "cyan")]))
  options = SearchOptions { inks: ["yellow", "clear"] }
  best = kitchen().correct(batch_of([(232, "cyan")]), drawdown, green, 768, 3, options)[0]
  expect added(best) == "285 g yellow + 483 g clear" and best.error.to_fixed(2) == "0.00"
  expect "{best.batch}" == "232 g cyan + 285 g yellow + 483 g clear"
  expect "{best.to_file.recipe}" == "483 clear + 285 yellow + 232 cyan"
}

test "within the tolerance, the simplest correction comes first" {
  (tolerance, expected) = each((2.0, "208 g clear"), (4.0, ""), (F64.infinity(), ""))
  expect added(correct(green_batch(), dark, options: SearchOptions { tolerance })[0]) == expected
}

test "the inks in the batch count towards the most allowed" {
  found = correct(batch_of([(750, "clear"), (250, "cyan")]), [0.78, 0.52, 0.12], max_inks: 2)
  expect found.all(each => each.batch.grams_of("yellow") == 0)
  expect added(found[0]) == "500 g clear" and found[0].error.to_fixed(2) == "33.33"
}

test "the heaviest batch is corrected" {
  batch = batch_of([(2_415_000, "clear"), (1_425_000, "yellow"), (1_160_000, "cyan")])
  best = correct(batch, dark, room: 5_000_000, options: only_clear())[0]
  expect best.additions is [clear] and 1_030_000 <= clear.grams <= 1_050_000
  expect best.error.to_fixed(2) == "1.35"
  expect correct(batch, dark, room: 5_000_001, options: only_clear()) fails :too_heavy
}

test "a corrected batch can be corrected again" {
  first = correct(green_batch(), dark, room: 50, options: only_clear())[0]
  second = correct(first.batch, [0.11, 0.47, 0.13], options: only_clear())[0]
  expect second.additions is [clear]
    and "{second.batch}" == "{533 + clear.grams} g clear + 285 g yellow + 232 g cyan"
}

test "an addition that changes nothing isn't listed" {
  expect correct(batch_of([(40, "cyan")]), dark, max_inks: 1).map(added) == [""]

  // Twin is clear under another name.
  options = SearchOptions { inks: ["clear", "twin"] }
  shop = kitchen([ink("twin", [0, 0, 0], 0)])
  expect shop.correct(green_batch(), readings(dark), target(), 500, 4, options).map(added)
    == ["208 g clear", "208 g twin", ""]
}

test "the limits may be as large as an Int" {
  options = SearchOptions { count: Int.max_value() }
  expect correct(green_batch(), dark, 500, Int.max_value(), options)
    == correct(green_batch(), dark, options: SearchOptions { count: 8 })
}

test "measurements and weights at the ends of their ranges still give finite errors" {
  shop = kitchen([ink("tar", [1e150, 1e150, 0], 0), ink("chalk", [0, 1e-300, 0], 1e150)])
  batch = batch_of([(each(1, 9_999_000), each("clear", "tar", "chalk"))])
  options = SearchOptions { inks: ["clear", "tar", "chalk"], count: 99 }
  (drawdown, wanted) = each(([0.0, 0.0, 0.0], [1.0, 1.0, 1.0]), ([1.0, 0.0, 1.0], [0.0, 0.0, 0.0]))
  room = 10_000_000 - batch.total_grams()
  corrections =
    shop.correct(batch, readings(drawdown), Target { swatch: readings(wanted) }, room, 3, options)
  for found in corrections {
    expect (found.error + found.second_error + found.drift + found.to_file.drift).is_finite()
  }
}

test "a batch whose drawdown matches is left as it is" {
  found = correct(green_batch(), swatch)
  expect found.size == 1
    and found[0].additions.is_empty()
    and found[0].batch.weights == green_batch().weights
  expect (found[0].error, found[0].second_error, found[0].drift) == (0.0, 0.0, 0.0)
}

test "a drawdown that's just as predicted is judged as its recipe is" {
  recipe = recipe_of([(483, "clear"), (285, "yellow"), (232, "cyan")])
  assessed = kitchen().assess(recipe, target())
  found = correct(green_batch(), kitchen().predict(recipe).bands, room: 0)
  expect found.size == 1 and found[0].additions.is_empty() and found[0].to_file == assessed
  expect (found[0].colour, found[0].error, found[0].second_error, found[0].drift)
    == (assessed.colour, assessed.error, assessed.second_error, assessed.drift)
  expect found[0].error.to_fixed(2) == "0.51" and found[0].drift.to_fixed(2) == "0.10"
}

test "the recipe to file has the error of its own rounded parts" {
  (batch, recipe, error) = each(
    (
      batch_of([(1, "cyan"), (1, "yellow"), (1, "clear")]),
      "334 clear + 333 yellow + 333 cyan",
      "0.02",
    ),
    (batch_of([(2999, "clear"), (1, "cyan")]), "1000 clear", "0.06"),
  )

  found = correct(batch, swatch, room: 0)[0]
  expect found.error == 0.0
  expect "{found.to_file.recipe}" == recipe and found.to_file.error.to_fixed(2) == error
}

fn kitchen_with_violet() -> Kitchen<3> {
  var violet = ink("violet", [1, 3, 1], 0)
  violet.readings.retain(reading => reading.wavelength != 550)
  kitchen([violet])
}

test "a gap or an unknown ink in the batch is refused, though that ink may not be added" {
  shop = kitchen_with_violet()
  options = SearchOptions { inks: ["clear", "yellow", "cyan"] }
  expect shop.correct(
    green_batch([(5, "violet")]),
    readings(dark),
    target(),
    500,
    4,
    options,
  ) fails :unmeasured(:ink("violet"), 550)
  expect shop.correct(
    green_batch([(5, "gold"), (5, "violet")]),
    readings(dark),
    target(),
    0,
    5,
    options,
  ) fails :unknown_ink("gold")

  weightless = green_batch([(0, "violet"), (0, "gold")])
  expect shop.correct(weightless, readings(dark), target(), 500, 4, options)
    == correct(green_batch(), dark)
}

test "a bad ink to choose from is named before a bad ink in the batch" {
  (inks, message) = each<(List<Text>, Str)>(
    (["clear", "silver"], "the ink silver isn't in the library"),
    (["clear"], "the ink gold isn't in the library"),
  )

  batch = batch_of([(5, "gold"), (483, "clear"), (285, "yellow"), (232, "cyan")])
  expect correct(batch, dark, 500, 4, SearchOptions { inks }) fails Refusal(refusal)
    and "{refusal}" == message
}

test "a batch that's beyond its limits is refused" {
  expect correct(green_batch(), dark, max_inks: 2) fails :too_many_inks
  expect correct(green_batch(), dark, room: each(-1, Int.min_value())) fails :negative_room
  expect correct(green_batch(), dark, room: each(9_999_001, Int.max_value())) fails :too_heavy
}

test "a drawdown is checked as a swatch is" {
  expect correct(green_batch(), dark[..2]) fails :unmeasured(:drawdown, 650)
  expect correct(green_batch(), [0.1, each(1.01, -0.01, F64.nan()), 0.1]) fails :out_of_range(
    :drawdown,
    550,
  )
  twice = readings(dark) + readings([0.1])
  expect kitchen().correct(green_batch(), twice, target(), 500, 3) fails :measured_twice(
    :drawdown,
    450,
  )
}

test "what a search would refuse is refused, even with no room" {
  (max_inks, options, swatch_readings) = each(
    (0, SearchOptions { inks: ["clear"] }, 3),
    (3, SearchOptions { inks: ["clear"], count: 0 }, 3),
    (3, SearchOptions { inks: ["clear"], tolerance: F64.nan() }, 3),
    (3, SearchOptions { inks: [] }, 3),
    (3, SearchOptions { inks: ["cyan", "cyan"] }, 3),
    (3, SearchOptions { inks: ["gold"] }, 3),
    (3, SearchOptions {}, 3),
    (3, SearchOptions { inks: ["clear"] }, 2),
  )

  shop = kitchen_with_violet()
  wanted = Target { swatch: readings(swatch[..swatch_readings]) }
  expect shop.search(wanted, max_inks, options) fails Refusal(expected)
    and shop.correct(green_batch(), readings(dark), wanted, 0, max_inks, options) fails Refusal(
      refusal
    )
    and refusal == expected
}
