import ../test/support/shop { Minimum, batch_of }

const library: List<Text> = ["clear", "yellow", "cyan", "black", "white"]

fn filed(weights: [(Int, Text)], minimum: Int = 1) -> Text {
  "{recipe_to_file(batch_of(weights), library, minimum)}"
}

test "the spare parts go to the largest remainders" {
  expect filed([(691, "clear"), (285, "yellow"), (232, "cyan")])
    == "572 clear + 236 yellow + 192 cyan"
  expect filed([(1, "clear"), (2, "yellow"), (4, "cyan")]) == "143 clear + 286 yellow + 571 cyan"
}

test "equal remainders go by the library's order, and not the batch's" {
  expect filed([(1, "cyan"), (1, "yellow"), (1, "clear")]) == "334 clear + 333 yellow + 333 cyan"
  expect filed([(1999, "cyan"), (1, "yellow")]) == "1 yellow + 999 cyan"
}

test "an ink that's left with no parts isn't filed" {
  expect filed([(2999, "clear"), (1, "cyan")]) == "1000 clear"
  expect filed([(1, "clear"), (9_999_999, "cyan")]) == "1000 cyan"
}

type Grams = Int where 0 <= it <= 1_999_999

test "any batch is filed as if each part went in turn to the ink that's owed most" (
  drawn: [Grams; 5],
) {
  grams = drawn.map(each => Int(each) + 1)
  var parts = List.filled(5, 0)
  for _ in 0..1000 {
    owed = List.filled_by(5, at => grams[at] * 1000 - parts[at] * grams.sum())
    most = owed.max() else panic("there are five inks")
    parts[owed.find(most) else panic("the most is one of them")] += 1
  }

  batch = Batch(List.filled_by(5, at => Weight { ink: library[at], grams: grams[at] }).reversed())
  expect recipe_to_file(batch, library).portions
    == Recipe(List.filled_by(5, at => Portion { ink: library[at], parts: parts[at] })).portions
}

test "a short ink is raised or left out, whichever is nearer to its exact share" {
  expect filed([(994, "clear"), (6, "cyan")], 10) == "990 clear + 10 cyan"
  expect filed([(995, "clear"), (5, "cyan")], 10) == "990 clear + 10 cyan"
  expect filed([(996, "clear"), (4, "cyan")], 10) == "1000 clear"

  // These shares are 4.9, which is rounded to 5, and 2.5, which is rounded to 2.
  expect filed([(9951, "clear"), (49, "cyan")], 10) == "1000 clear"
  expect filed([(1995, "clear"), (5, "cyan")], 5) == "995 clear + 5 cyan"
}

test "an ink that's rounded to the minimum or to nothing isn't short" {
  expect filed([(9904, "clear"), (96, "cyan")], 10) == "990 clear + 10 cyan"
  expect filed([(1999, "clear"), (1, "cyan")], each(1, 2)) == "1000 clear"
}

test "the other inks make up the difference in proportion" {
  expect filed([(720, "clear"), (240, "yellow"), (40, "cyan")], 80)
    == "690 clear + 230 yellow + 80 cyan"
  expect filed([(720, "clear"), (240, "yellow"), (40, "cyan")], 81) == "750 clear + 250 yellow"
}

test "a raised ink gets just the minimum, however much is left out" {
  expect filed([(803, "clear"), (99, "yellow"), (49, "cyan"), (49, "black")], 100)
    == "900 clear + 100 yellow"
}

test "raising one ink doesn't take another below the minimum" {
  expect filed([(840, "clear"), (100, "yellow"), (60, "cyan")], 100)
    == "800 clear + 100 yellow + 100 cyan"
}

test "the lightest inks are left out if there's no room to raise them" {
  expect filed([(290, "clear"), (410, "yellow"), (300, "cyan")], 400) == "600 yellow + 400 cyan"
  expect filed([(3, "cyan"), (3, "yellow"), (4, "clear")], 400) == "600 clear + 400 yellow"
  expect filed([(400, "clear"), (600, "cyan")], 501) == "1000 cyan"
}

test "if every ink is short, those that stay make up the whole" {
  thirds: List<(Int, Text)> = [(1, "cyan"), (1, "yellow"), (1, "clear")]
  expect filed(thirds, 400) == "500 clear + 500 yellow"
  expect filed(thirds, 1000) == "1000 clear"
  expect filed([(390, "clear"), (210, "yellow"), (200, "cyan"), (200, "black")], 400)
    == "600 clear + 400 yellow"
}

test "any batch is filed with any minimum, and keeps the inks that it should" (
  drawn: [u8; 5],
  minimum: Minimum,
) {
  // Cubing gives traces beside large amounts.
  grams = drawn.map(each => Int(each).pow(3) / 10 + 1)
  batch = Batch(List.filled_by(5, at => Weight { ink: library[at], grams: grams[at] }).reversed())
  (plain, parts) =
    (parts_in(recipe_to_file(batch, library)), parts_in(recipe_to_file(batch, library, minimum)))
  if plain.all(part => part == 0 or part >= minimum) {
    expect parts == plain
    return
  }

  has_room = (parts.count(part => part > 0) + 1) * minimum <= 1000
  for ink, part in parts {
    share = F64(grams[ink] * 1000) / F64(grams.sum())
    is_raising_nearer = F64(minimum) - share <= share
    if part == 0 {
      expect plain[ink] < minimum and not (is_raising_nearer and has_room)
    } else {
      expect part >= minimum and (is_raising_nearer or part == 1000)
      expect plain[ink] >= minimum or part == minimum or plain.all(each => each < minimum)
    }

    for other in 0..5 { expect grams[other] <= grams[ink] or parts[other] >= part }
  }
}

fn parts_in(recipe: Recipe) -> List<Int> {
  library.map(ink => recipe.portions.first_where(portion => portion.ink == ink)?.parts else 0)
}
