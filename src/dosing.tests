fn off_by(lightness: F64) -> Offset { Offset { lightness, chroma: 0, hue: 0 } }

// A kilogram that has none of the inks to add.
fn pot_of(ink_count: Int, room: Int) -> Pot {
  Pot { grams: 1000, held: List.filled(ink_count, 0), room }
}

test "one ink's best weight is found to the gram, however narrow its valley" {
  wanted = each(0, 1, 617, 999, 1000)
  dose = best_dose(pot_of(1, 1000), grams => off_by(if grams[0] == F64(wanted) { 0 } else { 9 }))
  expect dose.grams == [wanted] and dose.error == 0.0
}

test "one ink's best weight is found to the gram in the largest room" {
  wanted = each(3, 1001, 54_321, 7_654_321, 9_999_998)
  expect best_dose(pot_of(1, 9_999_999), grams => off_by(grams[0] - F64(wanted))).grams == [wanted]
}

test "an ink that helps all the way fills the room" {
  room = each(1, 500, 1_234_567)
  expect best_dose(pot_of(1, room), grams => off_by(1e7 - grams[0])).grams == [room]
}

test "of equal errors, the lightest is taken" {
  enough = each(0, 1, 700, 3_456_789)
  dose = best_dose(pot_of(1, 9_999_999), grams => off_by(max(F64(enough) - grams[0], 0.0) + 2.0))
  expect dose.grams == [enough]
}

// Three inks, each of which moves the colour along one axis.
fn dose_to(lightness: F64, chroma: F64, hue: F64, room: Int) -> List<Int> {
  best_dose(pot_of(3, room), grams => {
    Offset { lightness: grams[0] - lightness, chroma: grams[1] - chroma, hue: grams[2] - hue }
  }).grams
}

test "several inks are each rounded to the best gram, whatever the room" {
  expect dose_to(12.4, 0.6, 300.5001, each(400, 9_999_000)) == [12, 1, 301]
  expect dose_to(12.4, -5, 0.4, each(400, 9_999_000)) == [12, 0, 0]
}

test "inks that would each round up still fit the room" {
  expect dose_to(133.6, 133.7, 132.7, 400) == [133, 134, 133]
  expect dose_to(900, 800, 0, 400) == [250, 150, 0]
}

test "a weak ink makes up for the rounding of a strong one" {
  dose = best_dose(pot_of(2, 500), grams => {
    Offset { ..off_by(grams[0] + grams[1] / 100.0 - 3.4), chroma: (grams[1] - 100.0) / 1000.0 }
  })

  // The unrounded best is 2.4 and 100, and plain rounding would leave an error of 0.4.
  expect dose.grams == [2, 140]
}

// A batch of one ink, to which more of it and a second ink are added, to give that one a share.
fn dose_to_share(batch: Int, room: Int, share: F64) -> Dose {
  best_dose(Pot { grams: batch, held: [batch, 0], room }, grams => {
    off_by(100.0 * (grams[1] / (F64(batch) + grams.sum()) - share))
  })
}

test "a small batch is built up, so that a gram is a small enough step" {
  expect dose_to_share(1, 500, 0.37).grams == [62, 37]
  expect dose_to_share(10, 9_999_990, 0.0001).error == 0.0
}

test "of doses that give the same mixture, the lightest is taken" {
  expect dose_to_share(10, each(500, 9_000_000), 0.25).grams == [2, 4]
  expect dose_to_share(100_000, 9_000_000, 0.25).grams == [2, 33_334]
}

test "of several inks' equal errors, the lightest is taken" {
  // Any 40,000 g or more will do, and the second ink goes twice as far as the first.
  dose = best_dose(pot_of(2, 9_000_000), grams => {
    off_by(max(40_000.0 - grams[0] - 2.0 * grams[1], 0.0) / 1000.0)
  })

  expect dose.grams == [0, 20_000]
}
