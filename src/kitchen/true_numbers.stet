// The terms in which a kitchen's claims say that each number belongs to the parts or grams beside
// it. They repeat the code's arithmetic on purpose, so that a slip there doesn't change them too.

part of kitchen

// Says whether a match's colour and errors are what its own whole parts are predicted to give.
spec fn Kitchen.is_true_report<n>(self, found: Match, target: Target) -> Bool {
  @predict(found.recipe) returns printed
    and reflectance_of(:swatch, target.swatch, @wavelengths) returns swatch
    and identical(found.colour, @colour_of(printed, target.light))
    and identical(found.error, @colour_of(swatch, target.light).difference(found.colour))
    and identical(
      found.second_error,
      @colour_of(swatch, target.second_light).difference(@colour_of(printed, target.second_light)),
    )
}

// Says whether a correction's numbers are those of its own grams, and those of its recipe to file
// are those of its own parts.
spec fn Kitchen.is_true_correction<n>(
  self,
  found: Correction,
  batch: Batch,
  drawdown: [Reading],
  target: Target,
) -> Bool {
  filed = found.to_file
  reflectance_of(:swatch, target.swatch, @wavelengths) returns swatch
    and reflectance_of(:drawdown, drawdown, @wavelengths) returns measured
    and @predict_batch(batch) returns old_print
    and @predict_batch(found.batch) returns new_print
    and @predict(filed.recipe) returns filed_print
    and are_true_numbers(
      numbers_of_batch(found),
      @colours_of(swatch, target),
      @expected(measured, old_print, new_print, target),
    )
    and are_true_numbers(
      numbers_of_recipe(filed),
      @colours_of(swatch, target),
      @expected(measured, old_print, filed_print, target),
    )
}

spec fn Kitchen.colours_of<n>(self, print: Spectrum<n>, target: Target) -> Colours {
  Colours { first: @colour_of(print, target.light), second: @colour_of(print, target.second_light) }
}

// The drawdown's colours, plus those that are predicted after a change, minus those before it.
spec fn Kitchen.expected<n>(
  self,
  drawdown: Spectrum<n>,
  before: Spectrum<n>,
  after: Spectrum<n>,
  target: Target,
) -> Colours {
  @colours_of(drawdown, target) + (@colours_of(after, target) - @colours_of(before, target))
}

// Says whether a booth is the one that's made from this target.
spec fn Kitchen.is_booth_for<n>(self, booth: Booth<n>, target: Target) -> Bool {
  Booth(target, @wavelengths) returns made and identical(booth, made)
}

// This is a step towards `is_true_correction`, which callers rely on. That one goes back to their
// readings, so that it would catch a slip in making the Drawdown. This one takes the Drawdown as
// given, since `correction_of` has nothing else, and `drawdown_of` claims that it implies the
// other.
spec fn Kitchen.is_judged_by<n>(self, test_print: Drawdown<n>, found: Correction) -> Bool {
  filed = found.to_file
  @predict_batch(found.batch) returns new_print
    and @predict(filed.recipe) returns filed_print
    and are_true_numbers(
      numbers_of_batch(found),
      test_print.booth.wanted,
      test_print.expected(new_print),
    )
    and are_true_numbers(
      numbers_of_recipe(filed),
      test_print.booth.wanted,
      test_print.expected(filed_print),
    )
}

// What a correction reports of its batch, and again of its recipe to file.
spec data Numbers { colour: Lab, error: F64, second_error: F64, drift: F64 }

spec fn numbers_of_batch(found: Correction) -> Numbers {
  Correction { colour, error, second_error, drift, .. } = found
  Numbers { colour, error, second_error, drift }
}

spec fn numbers_of_recipe(filed: Match) -> Numbers {
  Match { colour, error, second_error, drift, .. } = filed
  Numbers { colour, error, second_error, drift }
}

// Says whether these are the numbers of a print that has the colours `got`.
spec fn are_true_numbers(numbers: Numbers, wanted: Colours, got: Colours) -> Bool {
  identical(numbers.colour, got.first)
    and identical(numbers.error, wanted.first.difference(got.first))
    and identical(numbers.second_error, wanted.second.difference(got.second))
    and identical(numbers.drift, wanted.second.difference(got.second - (got.first - wanted.first)))
}
