// A search doesn't list a set of inks if some of them come as close without the others.
import spotink { Match, Recipe, SearchOptions }
import ./readme_shop
import ./shop { base_inks, kitchen_of, print_of, recipe_of }

fn inks_of(found: Match) -> List<Text> { found.recipe.portions.map(portion => portion.ink) }

fn has_both(found: Match, first: Str, second: Str) -> Bool {
  inks_of(found).has(first) and inks_of(found).has(second)
}

fn parts_of_colour(recipe: Recipe) -> Int {
  recipe.portions.sum(portion => if portion.ink == "clear" { 0 } else { portion.parts })
}

test "neither the tolerance nor the price saves a set that's no closer than some of its inks" {
  kitchen = kitchen_of(base_inks())
  target = print_of(kitchen, recipe_of([(410, "yellow"), (590, "black")]))
  options = SearchOptions { tolerance: 1, minimum: each(1, 2) }
  found = kitchen.search(target, 3, options, parts_of_colour)
  expect "{found[0].recipe}" == "410 yellow + 590 black" and found[0].error == 0.0
  expect inks_of(found[1]) == ["cyan", "black", "orange"] and found[1].error.to_fixed(2) == "2.42"
  expect found.size == 5 and not found[1..].any(other => has_both(other, "yellow", "black"))
}

test "an ink and its copy aren't offered together" {
  kitchen = readme_shop.kitchen([readme_shop.ink("copy", [0.1, 1, 4], 0)])
  found = kitchen.search(readme_shop.target(), 4, SearchOptions { count: each(5, 99) })
  expect found[..2].map(best => "{best.recipe}: {best.error.to_fixed(2)}")
    == ["483 clear + 285 yellow + 232 cyan: 0.51", "483 clear + 285 yellow + 232 copy: 0.51"]
  expect inks_of(found[2]) == ["yellow", "cyan"] and found[2].error.to_fixed(2) == "9.21"
  expect not found.any(other => has_both(other, "cyan", "copy"))
}
