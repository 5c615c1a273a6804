expect "{Refusal.unmeasured(:ink("red"), 550)}" == "the ink red has no measurement at 550 nm"

test "a refusal's message says what to measure again, and where" {
  (refusal, message) = each<(Refusal, Str)>(
    (:unmeasured(:swatch, 400), "the swatch has no measurement at 400 nm"),
    (:measured_twice(:paper, 410), "the paper has two measurements at 410 nm"),
    (:out_of_range(:swatch, 420), "the swatch needs a reflectance from 0 to 1 at 420 nm"),
    (:out_of_range(:ink("red"), 430), "the ink red needs a K and S from 0 to 1e150 at 430 nm"),
    (:unknown_ink("gold"), "the ink gold isn't in the library"),
    (:repeated_ink("red"), "the ink red is listed twice"),
    (:bad_minimum, "the minimum has to be a whole number of parts from 1 to 1000"),
    (:empty_batch, "the batch has no ink in it"),
    (:negative_weight("red"), "the ink red has a negative weight"),
    (:unmeasured(:drawdown, 650), "the drawdown has no measurement at 650 nm"),
    (:too_many_inks, "the batch already has more inks than are allowed"),
    (:negative_room, "the room has to be 0 g or more"),
    (:too_heavy, "a batch and its room can't total over 10,000,000 g"),
  )

  expect "{refusal}" == message
}
