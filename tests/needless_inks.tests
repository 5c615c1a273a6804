// A search doesn't list a set of inks if some of them come as close without the others.
import random
import spotink { Match, Recipe, SearchOptions, Target }
import ./readme_shop
import ../test/support/shop {
  Minimum, any_inks_with_twin, base_inks, flat, kitchen_of, recipe_of, target_of,
}

fn inks_of(found: Match) -> List<Text> { found.recipe.portions.map(portion => portion.ink) }

fn has_both(found: Match, first: Str, second: Str) -> Bool {
  inks_of(found).has(first) and inks_of(found).has(second)
}

fn parts_of_colour(recipe: Recipe) -> Int {
  recipe.portions.sum(portion => if portion.ink == "clear" { 0 } else { portion.parts })
}

test "neither the tolerance nor the price saves a set that's no closer than some of its inks" {
  kitchen = kitchen_of(base_inks())
  target = target_of(kitchen, recipe_of([(410, "yellow"), (590, "black")]))
  options = SearchOptions { tolerance: 1, minimum: each(1, 2) }
  found = kitchen.search(target, 3, options, parts_of_colour)
  expect "{found[0].recipe}" == "410 yellow + 590 black" and found[0].error == 0.0
  expect inks_of(found[1]) == ["cyan", "black", "orange"] and found[1].error.to_fixed(2) == "2.42"
  expect found.size == 5 and not found[1..].any(other => has_both(other, "yellow", "black"))
}

test "an ink and its copy aren't offered together" {
  kitchen = readme_shop.kitchen([readme_shop.ink("copy", [0.1, 1, 4], 0)])
  found = kitchen.search(readme_shop.target(), 4, SearchOptions { count: each(5, 99) })
  expect found[..2].map(best => "{best.recipe}: {best.error.to_fixed(2)}")
    == ["483 clear + 285 yellow + 232 cyan: 0.51", "483 clear + 285 yellow + 232 copy: 0.51"]
  expect inks_of(found[2]) == ["yellow", "cyan"] and found[2].error.to_fixed(2) == "9.21"
  expect not found.any(other => has_both(other, "cyan", "copy"))
}

// A larger minimum would seldom leave room for a second ink, and so for a needless one.
type MinimumForMixtures = Minimum where it <= 400

test "at any minimum, a set is left out only if some of its inks come as close, and always then" (
  seed: u64,
  any_minimum: MinimumForMixtures,
) {
  set_time_limit(120s)
  var rng = random.new(seed)
  (strength, has_original) = ([1.0, 0.5][rng.below(2)], rng.below(3) > 0)
  kitchen = kitchen_of(any_inks_with_twin(edit rng, strength, has_original))
  names = kitchen.usable_inks()
  parts = rng.below(1001)
  print = target_of(kitchen, recipe_of([(parts, names[0]), (1000 - parts, names[1])]))
  target = [print, Target { swatch: flat(rng.float()) }][rng.below(2)]
  minimum = each(1, any_minimum)
  options = SearchOptions { count: 99, tolerance: [0.0, 1.0, 99.0][rng.below(3)], minimum }
  listed = kitchen.search(target, 4, options, parts_of_colour)

  // Each bit says whether an ink is among the few.
  for bits in 1..16 {
    few = names.filter(name => (bits >> (names.find(name) else panic("it's a name"))) % 2 == 1)
    closest = kitchen.search(target, 4, SearchOptions { inks: few, minimum })[0].error
    expect listed.any(found => found.error <= closest and inks_of(found).all(ink => few.has(ink)))
    for found in listed {
      has_more = found.recipe.portions.size > few.size and few.all(ink => inks_of(found).has(ink))
      expect not has_more or found.error < closest
    }
  }
}

test "a set that's left out takes no place in the count, and isn't priced" {
  kitchen = kitchen_of(base_inks())
  target = target_of(kitchen, recipe_of([(410, "yellow"), (590, "black")]))
  options = SearchOptions { tolerance: 1, count: 1, minimum: each(1, 2) }
  found = kitchen.search(target, 3, options, recipe => {
    expect recipe.portions.map(portion => portion.ink) != ["clear", "yellow", "black"]
    parts_of_colour(recipe)
  })

  expect found.map(best => "{best.recipe}") == ["410 yellow + 590 black"]
}
