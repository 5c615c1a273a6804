test "each combination comes up once" {
  singles = with_one_more([[]], 4)
  pairs = with_one_more(singles, 4)
  expect singles == [[0], [1], [2], [3]]
  expect pairs == [[0, 1], [0, 2], [0, 3], [1, 2], [1, 3], [2, 3]]
  expect with_one_more(pairs, 4) == [[0, 1, 2], [0, 1, 3], [0, 2, 3], [1, 2, 3]]
}

// The inks have a lightness of 0, 100 and 200, and the target's is 50.
fn miss_of_greys(inks: [Int], amounts: [F64]) -> Offset {
  var lightness = -50.0
  for at, ink in inks { lightness += F64(ink) * amounts[at] / 10.0 }
  Offset { lightness, chroma: 0, hue: 0 }
}

test "a set of inks that does best without one of them isn't listed" {
  found = closest_recipes(["a", "b", "c"], 2, miss_of_greys)
  expect found.map(recipe => "{recipe}")
    == ["1000 a", "1000 b", "1000 c", "500 a + 500 b", "750 a + 250 c"]
}
