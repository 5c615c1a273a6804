import spotink { Illuminant, Lab, Target }
import ../test/support/shop { base_inks, flat, kitchen_of, patchy_ink, recipe_of, target_of }

test "a recipe matches its own print under every light" {
  kitchen = kitchen_of(base_inks())
  green = recipe_of([(700, "yellow"), (300, "cyan")])
  target = Target { ..target_of(kitchen, green), second_light: each(Illuminant.all) }
  found = kitchen.assess(green, target)
  expect (found.error, found.second_error, found.drift) == (0.0, 0.0, 0.0)
}

test "a grey of the wrong lightness has an error, but doesn't drift" {
  found =
    kitchen_of(base_inks()).assess(recipe_of([(1000, "clear")]), Target { swatch: flat(0.125) })
  expect found.error.is_near(Lab { l: 42, a: 0, b: 0 }.difference(found.colour), 1e-9)
  expect found.error > 40.0 and found.second_error.is_near(found.error, 1e-9)
  expect found.drift < 1e-9
}

test "each error is the difference under its own light" {
  kitchen = kitchen_of(base_inks())
  wanted = recipe_of([(100, "black"), (900, "clear")])
  tried = recipe_of([(170, "yellow"), (130, "magenta"), (130, "cyan"), (570, "clear")])
  found =
    kitchen.assess(tried, Target { ..target_of(kitchen, wanted), light: :d65, second_light: :f11 })
  for (light, error) in [(Illuminant.d65, found.error), (Illuminant.f11, found.second_error)] {
    swatch = kitchen.colour_of(kitchen.predict(wanted), light)
    expect error == swatch.difference(kitchen.colour_of(kitchen.predict(tried), light))
  }

  expect found.colour == kitchen.colour_of(kitchen.predict(tried), :d65)
  expect found.drift > 1.0
}

test "nothing drifts if the light doesn't change" {
  target = Target { swatch: flat(0.3), light: :f2, second_light: :f2 }
  found = kitchen_of(base_inks()).assess(recipe_of([(1000, "cyan")]), target)
  expect found.second_error == found.error and found.drift < 1e-9
}

test "a gap in the swatch or in an ink is refused" {
  kitchen = kitchen_of(base_inks() + [patchy_ink()])
  short = Target { swatch: flat(0.3)[..15] }
  expect kitchen.assess(recipe_of([(1000, "cyan")]), short) fails :unmeasured(:swatch, 700)
  grey = Target { swatch: flat(0.3) }
  expect kitchen.assess(recipe_of([(1000, "patchy")]), grey) fails :unmeasured(:ink("patchy"), 560)
}
