// Recipes, and batches, are equal when they have as much of each ink.
import random
import spotink { SearchOptions }
import ./readme_shop { kitchen, target }
import ../test/support/shop { batch_of, recipe_of }

test "a search finds the same recipe from inks in another order, and prints it in that order" {
  options = SearchOptions { inks: ["cyan", "yellow", "clear"] }
  found = kitchen().search(target(), 3, options)[0].recipe
  expect "{found}" == "232 cyan + 285 yellow + 483 clear"
  expect found == kitchen().search(target(), 3)[0].recipe
}

test "a recipe is equal to itself in another order" {
  recipe = recipe_of([(600, "clear"), (400, "cyan")])
  expect recipe == recipe_of([(400, "cyan"), (600, "clear")])
  expect recipe != recipe_of([(400, "clear"), (600, "cyan")])
}

test "a batch is equal to itself in another order, but not to a lighter one of the same mixture" {
  batch = batch_of([(600, "clear"), (400, "cyan")])
  expect batch == batch_of([(400, "cyan"), (600, "clear")])
  expect batch != batch_of([(400, "clear"), (600, "cyan")])
  expect batch != batch_of([(300, "clear"), (200, "cyan")])
}

type Ink = clear | yellow | cyan

// With so few inks and amounts, two of these are often the same mixture. Each quarter is 250 parts.
data Mixture { quarters: [Ink; 4], seed: u64 }

fn Mixture.amount_of(self, ink: Ink) -> Int { 250 * @quarters.count(each => each == ink) }

// Returns a line for every ink, used or not, in any order.
fn Mixture.lines(self, times: Int = 1) -> List<(Int, Text)> {
  var rng = random.new(@seed)
  var lines: List<(Int, Text)> = Ink.all.map(ink => (times * @amount_of(ink), ink.name))
  rng.shuffle(edit lines)
  lines
}

test "any two recipes or batches are equal exactly when they have as much of each ink" (
  first: Mixture,
  drawn: Mixture,
) {
  second = each(drawn, Mixture { ..first, seed: drawn.seed })
  is_same = Ink.all.all(ink => first.amount_of(ink) == second.amount_of(ink))
  expect (recipe_of(first.lines()) == recipe_of(second.lines())) == is_same
  expect (batch_of(first.lines()) == batch_of(second.lines())) == is_same
  expect batch_of(first.lines()) != batch_of(second.lines(times: 2))
}

test "a batch isn't equal to one that has a further ink" {
  (less, more) = (batch_of([(600, "clear")]), batch_of([(600, "clear"), (1, "cyan")]))
  expect less != more and more != less
}

test "a recipe is found in the shop's files, whether they're a list or a map" {
  filed = recipe_of([(600, "clear"), (400, "cyan")])
  wanted = recipe_of([(400, "cyan"), (600, "clear")])
  expect [recipe_of([(1000, "clear")]), filed].find(wanted) == 1
  jobs = Map.of_pairs([(filed.portions.sorted_by(portion => portion.ink), 17)])
  expect jobs.get(wanted.portions.sorted_by(portion => portion.ink)) == 17
}
