fn off_by(lightness: F64) -> Offset { Offset { lightness, chroma: 0, hue: 0 } }

// A kilogram that has none of the inks to add.
fn pot_of(ink_count: Int, room: Int) -> Pot {
  Pot { grams: 1000, held: List.filled(ink_count, 0), room }
}

test "one ink's best weight is found to the gram, however narrow its valley" {
  wanted = each(0, 1, 617, 999, 1000)
  dose = best_dose(pot_of(1, 1000), grams => off_by(if grams[0] == F64(wanted) { 0 } else { 9 }))
  expect dose.grams == [wanted] and dose.error == 0.0
}

test "one ink's best weight is found to the gram in the largest room" {
  wanted = each(3, 1001, 54_321, 7_654_321, 9_999_998)
  expect best_dose(pot_of(1, 9_999_999), grams => off_by(grams[0] - F64(wanted))).grams == [wanted]
}

test "an ink that helps all the way fills the room" {
  room = each(1, 500, 1_234_567)
  expect best_dose(pot_of(1, room), grams => off_by(1e7 - grams[0])).grams == [room]
}

test "of equal errors, the lightest is taken" {
  enough = each(0, 1, 700, 3_456_789)
  dose = best_dose(pot_of(1, 9_999_999), grams => off_by(max(F64(enough) - grams[0], 0.0) + 2.0))
  expect dose.grams == [enough]
}

// Three inks, each of which moves the colour along one axis.
fn dose_to(lightness: F64, chroma: F64, hue: F64, room: Int) -> List<Int> {
  best_dose(pot_of(3, room), grams => {
    Offset { lightness: grams[0] - lightness, chroma: grams[1] - chroma, hue: grams[2] - hue }
  }).grams
}

test "several inks are each rounded to the best gram, whatever the room" {
  expect dose_to(12.4, 0.6, 300.5001, each(400, 9_999_000)) == [12, 1, 301]
  expect dose_to(12.4, -5, 0.4, each(400, 9_999_000)) == [12, 0, 0]
}

test "inks that would each round up still fit the room" {
  expect dose_to(133.6, 133.7, 132.7, 400) == [133, 134, 133]
  expect dose_to(900, 800, 0, 400) == [250, 150, 0]
}

test "a weak ink makes up for the rounding of a strong one" {
  dose = best_dose(pot_of(2, 500), grams => {
    Offset { ..off_by(grams[0] + grams[1] / 100.0 - 3.4), chroma: (grams[1] - 100.0) / 1000.0 }
  })

  // The unrounded best is 2.4 and 100, and plain rounding would leave an error of 0.4.
  expect dose.grams == [2, 140]
}
