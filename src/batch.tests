import ../test/support/shop { batch_of }

test "a batch keeps its inks in order, apart from those that weigh nothing" {
  batch = batch_of([(7, "red"), (0, "green"), (2500, "blue"), (0, "red")])
  expect "{batch}" == "7 g red + 2500 g blue" and batch.total_grams() == 2507
}

test "a batch that's empty, has a negative weight or repeats an ink is refused" {
  expect batch_of([]) fails :empty_batch
  expect batch_of([(0, "clear")]) fails :empty_batch
  expect batch_of([(10, "clear"), (-1, "cyan")]) fails :negative_weight("cyan")
  expect batch_of([(10, "clear"), (1, "cyan"), (10, "clear")]) fails :repeated_ink("clear")
}

test "a batch may weigh 10,000,000 g, and no more" {
  expect batch_of([(9_999_999, "red"), (1, "blue")]).total_grams() == 10_000_000
  expect batch_of([(9_999_999, "red"), (each(2, Int.max_value()), "blue")]) fails :too_heavy
}

test "an addition joins its own ink, or else goes last" {
  additions = [Weight { ink: "green", grams: 4 }, Weight { ink: "red", grams: 3 }]
  expect "{batch_of([(7, "red"), (20, "blue")]).with_added(additions)}"
    == "10 g red + 20 g blue + 4 g green"
}
