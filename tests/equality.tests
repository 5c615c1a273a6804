// Recipes, and batches, are equal when they have as much of each ink.
import spotink { SearchOptions }
import ./readme_shop { kitchen, target }
import ./shop { batch_of, recipe_of }

test "a search finds the same recipe from inks in another order, and prints it in that order" {
  options = SearchOptions { inks: ["cyan", "yellow", "clear"] }
  found = kitchen().search(target(), 3, options)[0].recipe
  expect "{found}" == "232 cyan + 285 yellow + 483 clear"
  expect found == kitchen().search(target(), 3)[0].recipe
}

test "a recipe is equal to itself in another order" {
  recipe = recipe_of([(600, "clear"), (400, "cyan")])
  expect recipe == recipe_of([(400, "cyan"), (600, "clear")])
  expect recipe != recipe_of([(400, "clear"), (600, "cyan")])
}

test "a batch is equal to itself in another order, but not to a lighter one of the same mixture" {
  batch = batch_of([(600, "clear"), (400, "cyan")])
  expect batch == batch_of([(400, "cyan"), (600, "clear")])
  expect batch != batch_of([(400, "clear"), (600, "cyan")])
  expect batch != batch_of([(300, "clear"), (200, "cyan")])
}
