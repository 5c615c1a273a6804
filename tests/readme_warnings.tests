// The answers that README.md warns of. If one of these changes, so must its warning.
import spotink { SearchOptions, Spectrum, Target }
import ./readme_shop { ink, readings }
import ../test/support/shop { base_inks, batch_of, kitchen_of, recipe_of, target_of }

test "a large error can rank a greenish grey ahead of a plain one, for a magenta" {
  kitchen = kitchen_of(base_inks())
  magenta = target_of(kitchen, recipe_of([(500, "magenta"), (500, "clear")]))
  options = SearchOptions { inks: kitchen.usable_inks().filter(name => name != "magenta") }
  found = kitchen.search(magenta, 3, options)
  expect found[..2].map(each => "{each.recipe}: {each.error.to_fixed(2)}")
    == ["869 clear + 29 cyan + 102 black: 13.75", "889 clear + 111 black: 29.19"]
  expect found[0].colour.a < -3.0
}

test "a trace of strong ink can drop out of a recipe to file, even with no minimum" {
  kitchen = readme_shop.kitchen([ink("black", [300, 300, 300], 0)])
  (batch, grey) = (batch_of([(20_000, "clear"), (9, "black")]), readings([0.65, 0.65, 0.65]))
  found = kitchen.correct(batch, grey, Target { swatch: grey }, 0, 3)
  expect found.size == 1 and found[0].error.to_fixed(2) == "0.00"
  filed = found[0].to_file
  expect "{filed.recipe}" == "1000 clear" and filed.error.to_fixed(2) == "5.97"
}

test "an expected colour can be lighter than the bare paper" {
  kitchen = readme_shop.kitchen()
  (batch, drawdown) = (batch_of([(800, "clear"), (200, "cyan")]), readings([0.80, 0.70, 0.30]))
  white = Target { swatch: readings([0.95, 0.95, 0.95]) }
  best = kitchen.correct(batch, drawdown, white, 5000, 3, SearchOptions { inks: ["clear"] })[0]
  expect best.additions.map(added => "{added}") == ["5000 g clear"]
  expect best.error.to_fixed(2) == "6.39" and best.colour.l.to_fixed(2) == "96.76"
  expect kitchen.colour_of(Spectrum { bands: [0.82, 0.85, 0.86] }, :d50).l.to_fixed(2) == "93.83"
}
