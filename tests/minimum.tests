// The minimum, in the kitchen of README.md's example.
import spotink { Batch, Correction, Match, SearchOptions, Target }
import ./readme_shop { dark, green_batch, kitchen, readings, swatch, target }
import ../test/support/shop { batch_of, recipe_of, target_of }

fn shown(found: Match) -> Text { "{found.recipe}: {found.error.to_fixed(2)}" }

fn search(wanted: Target, minimum: Int) -> List<Text> {
  kitchen().search(wanted, 3, SearchOptions { minimum }).map(shown)
}

test "a trace is kept, raised or left out, whichever is closest" {
  tint = target_of(kitchen(), recipe_of([(997, "clear"), (3, "cyan")]))
  expect shown(kitchen().search(tint, 3)[0]) == "997 clear + 3 cyan: 0.00"
  expect search(tint, 3)[0] == "997 clear + 3 cyan: 0.00"
  expect search(tint, 5)[0] == "995 clear + 5 cyan: 0.60"
  expect search(tint, 10)[0] == "1000 clear: 0.91"
}

test "the other inks make up for one that's raised or left out" {
  yellow = target_of(kitchen(), recipe_of([(600, "clear"), (396, "yellow"), (4, "cyan")]))
  expect search(yellow, 5)[0] == "597 clear + 398 yellow + 5 cyan: 0.14"
  expect search(yellow, 10)[0] == "612 clear + 388 yellow: 0.57"
}

test "each set of inks gives its own closest recipe" {
  tint = target_of(kitchen(), recipe_of([(980, "clear"), (14, "yellow"), (6, "cyan")]))
  expect search(tint, 10)[..2]
    == ["974 clear + 16 yellow + 10 cyan: 1.01", "989 clear + 11 yellow: 1.59"]
}

test "an ink may have exactly the minimum" {
  expect search(target(), 232)[0] == "483 clear + 285 yellow + 232 cyan: 0.51"
  expect search(target(), 250)[0] == "453 clear + 297 yellow + 250 cyan: 1.18"
}

test "above half of the parts, the minimum leaves only single inks" {
  expect search(target(), each(501, 1000)) == kitchen().search(target(), 1).map(shown)
}

test "recipes that meet the minimum are priced, ordered and counted as any are" {
  options = SearchOptions { minimum: 10, tolerance: 2.0, count: 2 }
  tint = target_of(kitchen(), recipe_of([(980, "clear"), (14, "yellow"), (6, "cyan")]))
  found = kitchen().search(tint, 3, options, recipe => 1000 - recipe.portions[0].parts)
  expect found.map(each => ("{each.recipe}", each.price))
    == [("989 clear + 11 yellow", 11), ("974 clear + 16 yellow + 10 cyan", 26)]
}

fn correct(batch: Batch, drawdown: [F64], room: Int, minimum: Int) -> List<Correction> {
  kitchen().correct(batch, readings(drawdown), target(), room, 3, SearchOptions { minimum })
}

test "fewer grams than the minimum may be added" {
  best = correct(green_batch(), dark, 500, 100)[0]
  expect best.additions.map(added => "{added}") == ["246 g clear", "23 g cyan"]
  expect best.error.to_fixed(2) == "0.24"
  expect "{best.to_file.recipe}" == "574 clear + 225 yellow + 201 cyan"
}

test "a recipe to file meets the minimum, and has the error of its own parts" {
  batch = batch_of([(994, "clear"), (6, "cyan")])
  drawdown = kitchen().predict(recipe_of([(994, "clear"), (6, "cyan")])).bands
  (minimum, filed) = each(
    (6, recipe_of([(994, "clear"), (6, "cyan")])),
    (12, recipe_of([(988, "clear"), (12, "cyan")])),
    (13, recipe_of([(1000, "clear")])),
  )

  found = correct(batch, drawdown, 0, minimum)[0]
  expect found.batch.weights == batch.weights and found.to_file.recipe.portions == filed.portions
  expect found.to_file.error == kitchen().assess(filed, target()).error
}

test "a minimum that isn't from 1 to 1000 is refused, even with no room" {
  minimum = each(0, -1, 1001, Int.min_value(), Int.max_value())
  expect search(target(), minimum) fails :bad_minimum
  expect correct(green_batch(), swatch, each(0, 500), minimum) fails :bad_minimum
}
