import spotink { Illuminant, Ink, InkReading, Kitchen, Reading, Refusal, SearchOptions, Target }
import ./readme_shop
import ../test/support/shop {
  Minimum, base_inks, cream_kitchen, flat, kitchen_of, patchy_ink, pigment, recipe_of, sampled,
  target_of,
}

test "a print's own recipe is found again, on white paper and on cream" {
  kitchen = each(kitchen_of(base_inks()), cream_kitchen())
  recipe = recipe_of(
    each<List<(Int, Text)>>(
      [(1000, "cyan")],
      [(997, "clear"), (3, "black")],
      [(640, "yellow"), (335, "cyan"), (25, "black")],
      [(850, "clear"), (7, "yellow"), (112, "magenta"), (31, "cyan")],
    )
  )

  best = kitchen.search(target_of(kitchen, recipe), 4)[0]
  expect best.recipe.portions == recipe.portions and best.error == 0.0
}

test "the search is under the target's own light" {
  kitchen = kitchen_of(base_inks().first_items(4))
  light = each(Illuminant.a, Illuminant.f11)
  best = kitchen.search(Target { swatch: flat(0.3), light, second_light: :d65 }, 4)[0]
  expect best.error < 0.2 and best.drift > 1.0
}

test "more inks never match worse, and the limit may be above the library's size" {
  kitchen = kitchen_of(base_inks().first_items(4))
  grey = Target { swatch: flat(0.3) }
  errors = [1, 2, 3, 4, Int.max_value()].map(max_inks => kitchen.search(grey, max_inks)[0].error)
  expect errors[0] > errors[1] > errors[2] > errors[3] and errors[3] == errors[4]
}

// Each ink absorbs at wavelengths where no other does, so it takes all of them to make a black.
fn filters(ink_count: Int) -> List<Ink> {
  List.filled_by(ink_count, at => Ink {
    name: "filter {at}",
    readings: List.filled_by(16, band => InkReading {
      wavelength: sampled[band],
      absorption: if band % ink_count == at { 20 } else { 0 },
      scattering: 0,
    }),
  })
}

test "a colour that needs many inks gets as many as are allowed" {
  ink_count = each(5..=8)
  kitchen = kitchen_of(filters(ink_count))
  black = Target { swatch: flat(0) }
  whole = kitchen.search(black, ink_count)[0]
  short = kitchen.search(black, ink_count - 1)[0]
  expect whole.recipe.portions.size == ink_count and short.recipe.portions.size == ink_count - 1
  expect whole.error + 1.0 < short.error
}

test "the count cuts the list short, and changes nothing else" {
  kitchen = kitchen_of(base_inks())
  grey = Target { swatch: flat(0.3) }
  all = kitchen.search(grey, 1, SearchOptions { count: Int.max_value() })
  expect all.size == 6
  expect kitchen.search(grey, 1) == all[..5]
}

test "a tie goes to the recipe with fewer inks" {
  kitchen = kitchen_of([
    pigment("chalk", 550, 50, 0, 2),
    pigment("clear", 550, 50, 0, 0),
    pigment("white", 550, 50, 0, 1),
  ])
  found = kitchen.search(target_of(kitchen, recipe_of([(1000, "white")])), 2)
  expect found.first_items(2).map(each => "{each.recipe}")
    == ["1000 white", "500 chalk + 500 clear"]
}

test "an ink with a gap refuses the search, until it's left out" {
  kitchen = kitchen_of([patchy_ink()] + base_inks().first_items(2))
  grey = Target { swatch: flat(0.3) }
  expect kitchen.search(grey, 2) fails :unmeasured(:ink("patchy"), 560)
  expect kitchen.usable_inks() == ["clear", "yellow"]
  found = kitchen.search(grey, 2, SearchOptions { inks: kitchen.usable_inks() })
  expect found == kitchen_of(base_inks().first_items(2)).search(grey, 2)
}

test "a search keeps to its choices, though another ink would match exactly" {
  kitchen = kitchen_of(base_inks())
  target = target_of(kitchen, recipe_of([(900, "clear"), (100, "black")]))
  options = SearchOptions { inks: ["cyan", "clear", "orange"], count: 99 }
  chosen = kitchen_of([3, 0, 5].map(at => kitchen.inks[at]))
  found = kitchen.search(target, 3, options)
  expected = chosen.search(target, 3, SearchOptions { count: 99 })
  expect found == expected
  expect found.map(one => one.recipe.portions) == expected.map(one => one.recipe.portions)
}

test "of several bad inks, the refusal names the first that was given" {
  kitchen = kitchen_of([patchy_ink(), Ink { name: "blank", readings: [] }] + base_inks())
  grey = Target { swatch: flat(0.3) }
  (first, second, expected) = each(
    ("blank", "patchy", Refusal.unmeasured(:ink("blank"), 400)),
    ("patchy", "blank", Refusal.unmeasured(:ink("patchy"), 560)),
    ("gold", "patchy", Refusal.unknown_ink("gold")),
  )

  recipe = recipe_of([(800, "cyan"), (100, first), (100, second)])
  expect kitchen.assess(recipe, grey) fails Refusal(refusal) and refusal == expected
  options = SearchOptions { inks: ["cyan", first, second] }
  expect kitchen.search(grey, 1, options) fails Refusal(refusal) and refusal == expected
}

test "a search that makes no sense is refused" {
  kitchen = kitchen_of(base_inks())
  grey = Target { swatch: flat(0.3) }
  expect kitchen.search(grey, each(0, Int.min_value())) fails :bad_max_inks
  expect kitchen.search(grey, 1, SearchOptions { count: 0 }) fails :bad_count
  expect kitchen.search(grey, 1, SearchOptions { inks: ["gold"] }) fails :unknown_ink("gold")
  expect kitchen.search(grey, 1, SearchOptions { inks: ["cyan", "cyan"] }) fails :repeated_ink(
    "cyan"
  )
  expect kitchen.search(Target { swatch: flat(30) }, 1) fails :out_of_range(:swatch, 400)
  expect kitchen_of([]).search(grey, 1) fails :no_inks
  expect kitchen.search(grey, 1, SearchOptions { inks: [] }) fails :no_inks
}

test "a refused search says what was wrong with it" {
  (max_inks, options, message) = each(
    (0, SearchOptions {}, "a recipe has to be allowed at least one ink"),
    (3, SearchOptions { count: 0 }, "a search has to ask for at least one recipe"),
    (3, SearchOptions { tolerance: -1 }, "the tolerance has to be 0 or more"),
    (3, SearchOptions { inks: [] }, "there are no inks to choose from"),
  )

  (kitchen, target) = (readme_shop.kitchen(), readme_shop.target())
  expect kitchen.search(target, max_inks, options) fails Refusal(refusal) and "{refusal}" == message
}

type MaxInks = Int where 1 <= it <= 4
type Pigment { peak: u8, width: u8, strength: u8, scattering: u8 }

fn Pigment.ink(self, name: Str) -> Ink {
  pigment(
    name,
    400.0 + F64(@peak),
    10.0 + F64(@width),
    F64(@strength) / 4.0,
    F64(@scattering) / 16.0,
  )
}

test "any inks and any swatch give sound recipes, in order" (
  pigments: [Pigment; 4],
  levels: [u8; 16],
  max_inks: MaxInks,
  any_minimum: Minimum,
) {
  minimum = each(1, any_minimum)
  kitchen = kitchen_of(List.filled_by(4, at => pigments[at].ink("ink {at}")))
  target = Target {
    swatch: List.filled_by(16, at => Reading {
      wavelength: sampled[at],
      reflectance: F64(levels[at]) / 255.0,
    }),
  }

  matches = kitchen.search(target, max_inks, SearchOptions { count: 99, minimum })
  expect matches.size >= 4
  expect matches.map(found => found.error).is_sorted()
  expect Set.of(matches.map(found => found.recipe.portions.map(portion => portion.ink))).size
    == matches.size
  for found in matches {
    parts = found.recipe.portions.map(portion => portion.parts)
    expect parts.size <= max_inks and parts.sum() == 1000 and parts.all(part => part >= minimum)
    expect found == kitchen.assess(found.recipe, target)
  }
}

test "measurements at the ends of their ranges still give recipes with finite errors" {
  extremes = [(0.0, 0.0), (1e-300, 1e-300), (0.0, 1e150), (9e149, 0.0), (9e149, 1e150)]
  inks = extremes.map(
    ((strength, scattering)) => pigment("{strength} {scattering}", 500, 40, strength, scattering)
  )
  kitchen = Kitchen(sampled, flat(each(0.0, 1.0)), inks)
  options = SearchOptions { count: 999, minimum: each(1, 2, 250) }
  matches = kitchen.search(Target { swatch: flat(each(0.0, 0.5, 1.0)) }, 4, options)
  expect matches.size >= 5
  expect matches.all(found => (found.error + found.second_error + found.drift).is_finite())
}
