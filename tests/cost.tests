import random
import spotink { Ink, Kitchen, Match, Recipe, SearchOptions, Target }
import ../test/support/shop {
  any_inks_with_twin, base_inks, flat, kitchen_of, recipe_of, target_of,
}

// Black is dear here, so a grey is cheaper to make from three colours.
fn dear_black(recipe: Recipe) -> Int {
  recipe.portions.sum(portion => portion.parts * if portion.ink == "black" { 100 } else { 1 })
}

fn search_grey(tolerance: F64) -> List<Match> {
  kitchen = kitchen_of(base_inks().first_items(5))
  target = target_of(kitchen, recipe_of([(900, "clear"), (100, "black")]))
  kitchen.search(target, 4, SearchOptions { tolerance, count: 99 }, dear_black)
}

test "with no tolerance, the closest recipe is first at any price" {
  matches = search_grey(0)
  expect "{matches[0].recipe}" == "900 clear + 100 black"
  expect matches.all(found => found.price == dear_black(found.recipe))
}

test "within the tolerance the cheapest is first, and beyond it the closest" {
  matches = search_grey(1)
  close = matches.count(found => found.error <= 1.0)
  expect matches[0].price == 1000 and 2 <= close < matches.size
  expect matches[..close].all(found => found.error <= 1.0)
  expect matches[..close].map(found => found.price).is_sorted()
  expect matches[close..].map(found => found.error).is_sorted()
}

test "the count is applied after the price, so the cheapest isn't cut off" {
  kitchen = kitchen_of(base_inks().first_items(5))
  target = target_of(kitchen, recipe_of([(900, "clear"), (100, "black")]))
  count = each(1, 2)
  found = kitchen.search(target, 4, SearchOptions { tolerance: 1, count }, dear_black)
  expect found == search_grey(1)[..count]
}

test "at one price, fewer inks come first and then the closer match" {
  options = SearchOptions { tolerance: F64.infinity(), count: 99 }
  matches = kitchen_of(base_inks().first_items(4)).search(Target { swatch: flat(0.3) }, 2, options)
  expect matches.map(found => (found.recipe.portions.size, found.error)).is_sorted()
  expect matches.size > 4 and matches.all(found => found.price == 0)
}

test "of two inks that are alike, the cheaper wins" {
  cyan = base_inks()[3]
  kitchen = kitchen_of([cyan, Ink { ..cyan, name: "twin" }])
  cheap = each("cyan", "twin")
  matches = kitchen.search(
    Target { swatch: flat(0.3) },
    1,
    cost: recipe => Int(recipe.portions[0].ink != cheap),
  )
  expect "{matches[0].recipe}" == "1000 {cheap}"
}

fn dear_twin(recipe: Recipe) -> Int {
  recipe.portions.sum(portion => portion.parts * if portion.ink == "twin" { 9 } else { 1 })
}

test "an ink isn't split with a dearer one that's just like it" {
  (clear, black) = (base_inks()[0], base_inks()[4])
  kitchen = kitchen_of([clear, black, Ink { ..black, name: "twin" }])
  best = kitchen.search(Target { swatch: flat(0.1) }, 3, cost: dear_twin)[0]
  expect "{best.recipe}" == "821 clear + 179 black"
}

fn print_alike(kitchen: Kitchen<16>, first: Recipe, second: Recipe) -> Bool {
  (kitchen.predict(first) - kitchen.predict(second)).bands.all(gap => gap.abs() < 1e-13)
}

test "of recipes that print alike, the cheaper is first and then the one with fewer inks" (
  seed: u64,
) {
  var rng = random.new(seed)
  strength = [1.0, 0.5, 0.2][rng.below(3)]
  kitchen = kitchen_of(any_inks_with_twin(edit rng, strength, has_original: true))
  target = Target { swatch: flat(rng.float()) }
  matches = kitchen.search(target, 4, SearchOptions { count: 99 }, dear_twin)
  for at, later in matches {
    for earlier in matches[..at] {
      if not print_alike(kitchen, earlier.recipe, later.recipe) { continue }
      expect (earlier.price, earlier.recipe.portions.size)
        <= (later.price, later.recipe.portions.size)
    }
  }
}

test "a cost rule may read the library that's being searched" {
  kitchen = kitchen_of(base_inks())
  found = kitchen.assess(
    recipe_of([(1000, "cyan")]),
    Target { swatch: flat(0.3) },
    _ => kitchen.inks.size,
  )
  expect found.price == 6
}

data NoPrice { ink: Text }

test "a cost rule's own failure reaches the caller" {
  prices = Map.of_pairs([("clear", 5)])
  expect kitchen_of(base_inks()).search(Target { swatch: flat(0.3) }, 1, cost: recipe => {
    recipe.portions.sum(portion => prices.get(portion.ink) else fail NoPrice { ink: portion.ink })
  }) fails NoPrice { ink: "yellow" }
}

test "a tolerance that makes no sense is refused" {
  expect search_grey(each(-0.1, F64.nan())) fails :bad_tolerance
}
