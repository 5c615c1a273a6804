// The terms in which a kitchen's claims say that each number belongs to the parts or grams beside
// it. They repeat the code's arithmetic on purpose, so that a slip there doesn't change them too.

part of kitchen

// Says whether a match's colour and errors are what its own whole parts are predicted to give.
spec fn Kitchen.is_true_report<n>(self, found: Match, target: Target) -> Bool {
  @predict(found.recipe) returns printed
    and reflectance_of(:swatch, target.swatch, @wavelengths) returns swatch
    and identical(found.colour, @colour_of(printed, target.light))
    and identical(found.error, @colour_of(swatch, target.light).difference(found.colour))
    and identical(
      found.second_error,
      @colour_of(swatch, target.second_light).difference(@colour_of(printed, target.second_light)),
    )
}

// Says whether a correction's numbers are those of its own grams, and those of its recipe to file
// are those of its own parts.
spec fn Kitchen.is_true_correction<n>(
  self,
  found: Correction,
  batch: Batch,
  drawdown: [Reading],
  target: Target,
) -> Bool {
  filed = found.to_file
  reflectance_of(:swatch, target.swatch, @wavelengths) returns swatch
    and reflectance_of(:drawdown, drawdown, @wavelengths) returns measured
    and @predict_batch(batch) returns old_print
    and @predict_batch(found.batch) returns new_print
    and @predict(filed.recipe) returns filed_print
    and are_true_numbers(
      (found.colour, found.error, found.second_error, found.drift),
      @colours_of(swatch, target),
      @expected(measured, old_print, new_print, target),
    )
    and are_true_numbers(
      (filed.colour, filed.error, filed.second_error, filed.drift),
      @colours_of(swatch, target),
      @expected(measured, old_print, filed_print, target),
    )
}

spec fn Kitchen.colours_of<n>(self, print: Spectrum<n>, target: Target) -> Colours {
  Colours { first: @colour_of(print, target.light), second: @colour_of(print, target.second_light) }
}

// The drawdown's colours, plus those that are predicted after a change, minus those before it.
spec fn Kitchen.expected<n>(
  self,
  drawdown: Spectrum<n>,
  before: Spectrum<n>,
  after: Spectrum<n>,
  target: Target,
) -> Colours {
  @colours_of(drawdown, target) + (@colours_of(after, target) - @colours_of(before, target))
}

// The numbers are a colour, an error, a second error and a drift.
spec fn are_true_numbers(numbers: (Lab, F64, F64, F64), wanted: Colours, got: Colours) -> Bool {
  opaque

  identical(numbers.0, got.first)
    and identical(numbers.1, wanted.first.difference(got.first))
    and identical(numbers.2, wanted.second.difference(got.second))
    and identical(numbers.3, wanted.second.difference(got.second - (got.first - wanted.first)))
}

spec fn Kitchen.is_judged_by<n>(self, test_print: Drawdown<n>, found: Correction) -> Bool {
  filed = found.to_file
  @predict_batch(found.batch) returns new_print
    and @predict(filed.recipe) returns filed_print
    and are_true_numbers(
      (found.colour, found.error, found.second_error, found.drift),
      test_print.booth.wanted_colours(),
      test_print.expected(new_print),
    )
    and are_true_numbers(
      (filed.colour, filed.error, filed.second_error, filed.drift),
      test_print.booth.wanted_colours(),
      test_print.expected(filed_print),
    )
}
