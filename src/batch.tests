fn batch_of(weights: [(Int, Str)]) -> Batch {
  Batch(weights.map(((grams, ink)) => Weight { ink, grams }))
}

test "a batch keeps its inks in order, apart from those that weigh nothing" {
  batch = batch_of([(7, "red"), (0, "green"), (2500, "blue"), (0, "red")])
  expect "{batch}" == "7 g red + 2500 g blue" and batch.total_grams() == 2507
}

test "a batch that's empty, has a negative weight or repeats an ink is refused" {
  expect batch_of([]) fails :empty_batch
  expect batch_of([(0, "clear")]) fails :empty_batch
  expect batch_of([(10, "clear"), (-1, "cyan")]) fails :negative_weight("cyan")
  expect batch_of([(10, "clear"), (1, "cyan"), (10, "clear")]) fails :repeated_ink("clear")
}

test "a batch may weigh 10,000,000 g, and no more" {
  expect batch_of([(9_999_999, "red"), (1, "blue")]).total_grams() == 10_000_000
  expect batch_of([(9_999_999, "red"), (each(2, Int.max_value()), "blue")]) fails :too_heavy
}

const library: List<Text> = ["clear", "yellow", "cyan", "black", "white"]

fn filed(weights: [(Int, Str)]) -> Text { "{batch_of(weights).to_recipe(library)}" }

test "the spare parts go to the largest remainders" {
  expect filed([(691, "clear"), (285, "yellow"), (232, "cyan")])
    == "572 clear + 236 yellow + 192 cyan"
  expect filed([(1, "clear"), (2, "yellow"), (4, "cyan")]) == "143 clear + 286 yellow + 571 cyan"
}

test "equal remainders go by the library's order, and not the batch's" {
  expect filed([(1, "cyan"), (1, "yellow"), (1, "clear")]) == "334 clear + 333 yellow + 333 cyan"
  expect filed([(1999, "cyan"), (1, "yellow")]) == "1 yellow + 999 cyan"
}

test "an ink that's left with no parts isn't filed" {
  expect filed([(2999, "clear"), (1, "cyan")]) == "1000 clear"
  expect filed([(1, "clear"), (9_999_999, "cyan")]) == "1000 cyan"
}

type Grams = Int where 0 <= it <= 1_999_999

test "any batch is filed as if each part went in turn to the ink that's owed most" (
  drawn: [Grams; 5],
) {
  grams = drawn.map(each => Int(each) + 1)
  var parts = List.filled(5, 0)
  for _ in 0..1000 {
    owed = List.filled_by(5, at => grams[at] * 1000 - parts[at] * grams.sum())
    most = owed.max() else panic("there are five inks")
    parts[owed.find(most) else panic("the most is one of them")] += 1
  }

  batch = Batch(List.filled_by(5, at => Weight { ink: library[at], grams: grams[at] }).reversed())
  expect batch.to_recipe(library)
    == Recipe(List.filled_by(5, at => Portion { ink: library[at], parts: parts[at] }))
}

test "an addition joins its own ink, or else goes last" {
  additions = [Weight { ink: "green", grams: 4 }, Weight { ink: "red", grams: 3 }]
  expect "{batch_of([(7, "red"), (20, "blue")]).with_added(additions)}"
    == "10 g red + 20 g blue + 4 g green"
}
