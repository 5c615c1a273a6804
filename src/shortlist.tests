import ./batch { Batch, Weight }
import ./colour { Lab }
import ./recipe { Portion, Recipe }
import ./target { Match }

// Each letter of `inks` is an ink, of which `grams` are added.
fn adding(inks: Str, grams: Int, error: F64) -> Correction {
  colour = Lab { l: 50, a: 0, b: 0 }
  recipe = Recipe([Portion { ink: "base", parts: 1000 }])
  Correction {
    additions: inks.char_list().map(ink => Weight { ink: "{ink}", grams }),
    batch: Batch([Weight { ink: "base", grams: 1 }]),
    colour,
    error,
    second_error: 0,
    drift: 0,
    to_file: Match { recipe, colour, error: 0, second_error: 0, drift: 0, price: 0 },
  }
}

fn listed(candidates: [(Str, Int, F64)], count: Int = 99, tolerance: F64 = 0.0) -> List<Text> {
  corrections = candidates.map(((inks, grams, error)) => adding(inks, grams, error))
  shortlist(corrections, count, tolerance)
    .map(found => { found.additions.map(added => added.ink).join("") })
}

test "smaller errors come first, up to the count" {
  candidates = [("", 0, 9.0), ("a", 1, 5.0), ("b", 1, 4.95), ("ab", 1, 1.0)]
  expect listed(candidates) == ["ab", "b", "a", ""]
  expect listed(candidates, count: 2) == ["ab", "b"]
}

test "a tie goes to fewer inks, then to fewer grams, and then to the smaller error" {
  candidates = [("de", 1, 1.0), ("c", 9, 1.01), ("b", 8, 1.03), ("a", 8, 1.02), ("f", 1, 1.2)]
  expect listed(candidates) == ["a", "b", "c", "de", "f"]
  expect listed(candidates, tolerance: 1.2) == ["f", "a", "b", "c", "de"]
  expect listed(candidates, tolerance: 1.19) == ["a", "b", "c", "de", "f"]
}

test "equal errors tie, however large they are" {
  expect listed([("cd", 1, 7.0), ("b", 5, 7.0), ("a", 4, 7.0), ("e", 9, 1.0)])
    == ["e", "a", "b", "cd"]
}

test "an error that's exactly 0.1 above the smallest ties with it" {
  // In floating point, 0.7 + 0.1 is less than 0.8.
  expect listed([("a", 9, 0.7), ("b", 1, 0.8)]) == ["b", "a"]
  expect listed([("a", 9, 0.7), ("b", 1, 0.800001)]) == ["a", "b"]
}

test "a correction is left out unless it's closer than each that adds only some of its inks" {
  candidates = [
    ("abc", 1, 3.0),
    ("ab", 1, 4.0),
    ("bc", 1, 6.0),
    ("ac", 1, 2.999999),
    ("a", 9, 3.0),
    ("b", 1, 9.0),
    ("c", 1, 7.0),
    ("", 0, 9.0),
  ]

  expect listed(candidates) == ["a", "ac", "bc", "c", ""]
  expect listed(candidates, count: 3, tolerance: 9.0) == ["", "c", "a"]
}
