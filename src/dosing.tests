fn off_by(lightness: F64) -> Offset { Offset { lightness, chroma: 0, hue: 0 } }

test "one ink's best weight is found to the gram, however narrow its valley" {
  wanted = each(0, 1, 617, 999, 1000)
  dose = best_dose(1000, grams => off_by(if grams[0] == F64(wanted) { 0 } else { 9 }))
  expect dose.grams == [wanted] and dose.error == 0.0
}

test "one ink's best weight is found to the gram in the largest room" {
  wanted = each(3, 1001, 54_321, 7_654_321, 9_999_998)
  expect best_dose(9_999_999, grams => off_by(grams[0] - F64(wanted))).grams == [wanted]
}

test "an ink that helps all the way fills the room" {
  room = each(0, 1, 500, 1_234_567)
  expect best_dose(room, grams => off_by(1e7 - grams[0])).grams == [room]
}

test "of equal errors, the lightest is taken" {
  enough = each(0, 1, 700, 3_456_789)
  dose = best_dose(9_999_999, grams => off_by(max(F64(enough) - grams[0], 0.0) + 2.0))
  expect dose.grams == [enough]
}
