// The answers that README.md warns of. If one of these changes, so must its warning.
import spotink { SearchOptions, Spectrum, Target }
import ./mixing_model
import ./readme_shop { ink, readings }
import ../test/support/shop { base_inks, batch_of, kitchen_of, recipe_of, target_of }

test "a large error can rank a greenish grey ahead of a plain one, for a magenta" {
  kitchen = kitchen_of(base_inks())
  magenta = target_of(kitchen, recipe_of([(500, "magenta"), (500, "clear")]))
  options = SearchOptions { inks: kitchen.usable_inks().filter(name => name != "magenta") }
  found = kitchen.search(magenta, 3, options)
  expect found[..2].map(each => "{each.recipe}: {each.error.to_fixed(2)}")
    == ["869 clear + 29 cyan + 102 black: 13.75", "889 clear + 111 black: 29.19"]
  expect found[0].colour.a < -3.0
}

test "a trace of strong ink can drop out of a recipe to file, even with no minimum" {
  kitchen = readme_shop.kitchen([ink("black", [300, 300, 300], 0)])
  (batch, grey) = (batch_of([(20_000, "clear"), (9, "black")]), readings([0.65, 0.65, 0.65]))
  found = kitchen.correct(batch, grey, Target { swatch: grey }, 0, 3)
  expect found.size == 1 and found[0].error.to_fixed(2) == "0.00"
  filed = found[0].to_file
  expect "{filed.recipe}" == "1000 clear" and filed.error.to_fixed(2) == "5.97"
}

test "an expected colour can be lighter than the bare paper" {
  kitchen = readme_shop.kitchen()
  (batch, drawdown) = (batch_of([(800, "clear"), (200, "cyan")]), readings([0.80, 0.70, 0.30]))
  white = Target { swatch: readings([0.95, 0.95, 0.95]) }
  best = kitchen.correct(batch, drawdown, white, 5000, 3, SearchOptions { inks: ["clear"] })[0]
  expect best.additions.map(added => "{added}") == ["5000 g clear"]
  expect best.error.to_fixed(2) == "6.39" and best.colour.l.to_fixed(2) == "96.76"
  expect kitchen.colour_of(Spectrum { bands: [0.82, 0.85, 0.86] }, :d50).l.to_fixed(2) == "93.83"
}

const readme: [u8] = embed "../README.md"

test "for a colour that's far out of reach, more room is no worse than README.md says it can be" {
  inks = base_inks()
  batch = batch_of([(960, "clear"), (40, "yellow"), (10, "cyan")])
  drawdown = mixing_model.readings(mixing_model.printed(inks, [960, 40, 0, 10, 0, 0]))
  swatch = mixing_model.readings(mixing_model.printed(inks, [30, 260, 710, 0, 0, 0]))
  (magenta, options) = (Target { swatch }, SearchOptions { inks: ["black", "cyan"] })
  less = kitchen_of(inks).correct(batch, drawdown, magenta, 250, 4, options)[0]
  more = kitchen_of(inks).correct(batch, drawdown, magenta, 300, 4, options)[0]
  expect less.additions.map(added => "{added}") == ["174 g black", "38 g cyan"]
  expect less.error.to_fixed(2) == "16.42" and more.error < 31.945
  expect more.error - less.error <= 20.0 and readme.contains("allow for a miss of up to 20")
}
