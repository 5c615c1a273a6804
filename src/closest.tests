// The inks have a lightness of 0, 100 and 200, and the target's is 50.
fn miss_of_greys(inks: [Int], amounts: [F64]) -> Offset {
  var lightness = -50.0
  for at, ink in inks { lightness += F64(ink) * amounts[at] / 10.0 }
  Offset { lightness, chroma: 0, hue: 0 }
}

test "a set of inks that does best without one of them isn't listed" {
  found = closest_recipes(["a", "b", "c"], 2, each(1, 2, 250), miss_of_greys)
  expect found.map(recipe => "{recipe}")
    == ["1000 a", "1000 b", "1000 c", "500 a + 500 b", "750 a + 250 c"]
}

// Only an even blend has no error, so every set of inks does best with all of them.
fn miss_of_uneven(_inks: [Int], amounts: [F64]) -> Offset {
  even = 1000.0 / F64(amounts.size)
  Offset { lightness: amounts.sum(amount => (amount - even).abs()), chroma: 0, hue: 0 }
}

test "every set of inks up to the limit is tried" {
  names = List.filled_by(8, ink => "{ink}")
  max_inks = each(1..=9)
  found = closest_recipes(names, max_inks, 1, miss_of_uneven)
  for size, sets in [0, 8, 28, 56, 70, 56, 28, 8, 1] {
    expect found.count(recipe => recipe.portions.size == size)
      == if size <= max_inks { sets } else { 0 }
  }
}

// The first two inks come up twice: as a pair, and as a triple that does best without its third ink
// and has an error of 2.
fn miss_of_rivals(inks: [Int], amounts: [F64], pair_error: F64) -> Offset {
  if inks == [0, 1] {
    return Offset { lightness: amounts[0] - 600.0, chroma: pair_error, hue: 0 }
  }

  if inks.size < 3 { return Offset { lightness: 99, chroma: 0, hue: 0 } }
  Offset { lightness: amounts[0] - 300.0, chroma: 2, hue: amounts[2] }
}

test "when two fits use the same inks, the closer is kept" {
  (pair_error, expected) = each((1.0, "600 a + 400 b"), (3.0, "300 a + 700 b"))
  found = closest_recipes(
    ["a", "b", "c"],
    3,
    1,
    (inks, amounts) => miss_of_rivals(inks, amounts, pair_error),
  )
  expect found.filter(recipe => recipe.portions.size > 1).map(recipe => "{recipe}") == [expected]
}

test "a set of inks is listed at the minimum, unless that's no closer than fewer inks" {
  (minimum, expected) = each<(Int, List<Text>)>((499, ["501 a + 499 c"]), (500, []), (501, []))

  found = closest_recipes(["a", "b", "c"], 3, minimum, miss_of_greys)
  expect found.map(recipe => "{recipe}").filter(text => text.contains("+") and text.contains("c"))
    == expected
}

test "a set of inks is left out for one that's two inks smaller" {
  found = closest_recipes(["a", "b", "c"], 3, 2, (inks, _) => {
    Offset { lightness: [1.0, 3.0, 2.0][inks.size - 1], chroma: 0, hue: 0 }
  })

  expect found.map(recipe => "{recipe}") == ["1000 a", "1000 b", "1000 c"]
}

test "every set of inks that has room for the minimum is tried" {
  (minimum, most_inks) = each((125, 8), (126, 7), (333, 3), (334, 2), (501, 1), (1000, 1))
  found = closest_recipes(List.filled_by(8, ink => "{ink}"), 9, minimum, (inks, _) => {
    Offset { lightness: F64(9 - inks.size), chroma: 0, hue: 0 }
  })

  expect found.size == [8, 28, 56, 70, 56, 28, 8, 1][..most_inks].sum()
}
