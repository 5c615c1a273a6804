// The package's calls, which put the other modules together.

import ./batch { Batch, Weight, parts_of }
import ./colour { Lab }
import ./combinations { closest_additions, closest_recipes, is_allowed }
import ./correction { Correction, Drawdown, shortlist }
import ./film { Film }
import ./light { Illuminant, Light }
import ./measurements {
  Ink, Reading, Refusal, are_distinct, check_no_repeats, check_wavelengths, is_sampling,
  is_well_measured, reflectance_of,
}
import ./needless { without_needless }
import ./recipe { Recipe, total_parts }
import ./spectrum { Spectrum }
import ./target { Booth, Colours, Match, Target }

// A shop's ink library and its paper, at n sampled wavelengths.
pub type Kitchen<n> {
  pub readonly wavelengths: [Int; n],
  pub readonly inks: List<Ink>,
  paper: Spectrum<n>,
  thickness: F64,
}

// The wavelengths are in nm, and have to rise. The printed film's thickness is in the unit that the
// inks' coefficients are per. An ink may lack measurements, but then no recipe can use it.
pub fn Kitchen.new<n>(
  wavelengths: [Int; n],
  paper: [Reading],
  take inks: List<Ink>,
  thickness: F64 = 1.0,
) -> Kitchen<n> fails Refusal {
  // An ink's gaps are no reason to refuse the library.
  claim succeeds
    == (is_sampling(wavelengths)
      and thickness > 0.0
      and thickness.is_finite()
      and are_distinct((old inks).map(ink => ink.name))
      and is_well_measured(paper, wavelengths)
      and every ink in old inks { ink.is_sound(wavelengths, thickness) })
  claim if succeeds {
    result.wavelengths == wavelengths and identical(result.inks, old inks)
  }

  check_wavelengths(wavelengths)
  if not (thickness > 0.0 and thickness.is_finite()) { fail :bad_thickness }
  check_no_repeats(inks.map(ink => ink.name))
  for ink in inks { ink.check(wavelengths, thickness) }
  Kitchen { wavelengths, inks, paper: reflectance_of(:paper, paper, wavelengths), thickness }
}

// Says whether the library has this ink, with a measurement at every sampled wavelength.
pub fn Kitchen.can_use<n>(self, name: Str) -> Bool {
  @ink_named(name) is some(ink) and @wavelengths.all(nm => ink.is_measured_at(nm))
}

// Returns the names of the inks that have a measurement at every sampled wavelength.
pub fn Kitchen.usable_inks<n>(self) -> List<Text> { @ink_names().filter(name => @can_use(name)) }

fn Kitchen.ink_names<n>(self) -> List<Text> { @inks.map(ink => ink.name) }

fn Kitchen.ink_named<n>(self, name: Str) -> read Ink? {
  claim (result is none) == every ink in @inks { ink.name != name }
  claim if result is some(found) {
    found.name == name and any ink in @inks { identical(ink, found) }
  }

  @inks.first_where(ink => ink.name == name)
}

// Says whether a refusal is true, and is about this ink. A gap has to be the ink's first.
spec fn Kitchen.is_reason_against<n>(self, refusal: Refusal, name: Str) -> Bool {
  if @ink_named(name) is some(ink) {
    refusal is :unmeasured(:ink(named), nm)
      and named == name
      and @wavelengths.has(nm)
      and every reading in ink.readings { reading.wavelength != nm }
      and @wavelengths.first_where(each => not ink.is_measured_at(each)) == nm
  } else {
    refusal is :unknown_ink(named) and named == name
  }
}

// Says whether a refusal is a true one about the first of a recipe's inks that can't be used.
spec fn Kitchen.is_reason_against_recipe<n>(self, refusal: Refusal, recipe: Recipe) -> Bool {
  recipe.portions.first_where(portion => not @can_use(portion.ink)) is some(first)
    and @is_reason_against(refusal, first.ink)
}

fn Kitchen.film_of<n>(self, name: Str) -> Film<n> fails Refusal {
  claim succeeds == @can_use(name)
  claim if fails Refusal(refusal) { @is_reason_against(refusal, name) }

  ink = @ink_named(name) else fail :unknown_ink(name)
  ink.film(@wavelengths, @thickness)
}

fn Kitchen.films_of<n>(self, names: [Text]) -> List<Film<n>> fails Refusal {
  claim succeeds == names.all(name => @can_use(name))
  claim if fails Refusal(refusal) {
    names.first_where(name => not @can_use(name)) is some(first)
      and @is_reason_against(refusal, first)
  }

  var films = List<Film<n>>()
  for name in names { films.push(@film_of(name)) }
  films
}

// Predicts the reflectance of a recipe that's printed on the paper.
pub fn Kitchen.predict<n>(self, recipe: Recipe) -> Spectrum<n> fails Refusal {
  claim succeeds == every portion in recipe.portions { @can_use(portion.ink) }
  claim if fails Refusal(refusal) { @is_reason_against_recipe(refusal, recipe) }

  var mixture = Film<n>.clear()
  for portion in recipe.portions { mixture.mix_in(@film_of(portion.ink), F64(portion.parts)) }

  mixture.reflectance_on(@paper)
}

// Returns a spectrum's CIELAB colour, for the 2-degree observer.
pub fn Kitchen.colour_of<n>(self, reflectance: Spectrum<n>, illuminant: Illuminant) -> Lab {
  Light(illuminant, @wavelengths).colour_of(reflectance)
}

// Says how well a recipe, such as one from the shop's files, matches a target.
pub fn Kitchen.assess<n, E>(
  self,
  recipe: Recipe,
  target: Target,
  cost: readonly fn(Recipe) -> Int fails E = no_cost,
) -> Match fails Refusal | E {
  claim if succeeds {
    @is_true_report(result, target) and identical(result.recipe, recipe)
  }

  // Any other failure is the cost rule's own.
  claim (fails Refusal(_))
    == not (is_well_measured(target.swatch, @wavelengths)
      and every portion in recipe.portions { @can_use(portion.ink) })
  claim if fails Refusal(refusal) {
    refusal.is_true_of(:swatch, target.swatch, @wavelengths)
      or @is_reason_against_recipe(refusal, recipe)
  }

  booth = Booth(target, @wavelengths)
  booth.judge(recipe, booth.colours_of(@predict(recipe)), cost(recipe))
}

pub fn no_cost(_recipe: Recipe) -> Int { 0 }

// Says whether a match's colour and errors are what its own whole parts are predicted to give.
spec fn Kitchen.is_true_report<n>(self, found: Match, target: Target) -> Bool {
  @predict(found.recipe) returns printed
    and reflectance_of(:swatch, target.swatch, @wavelengths) returns swatch
    and identical(found.colour, @colour_of(printed, target.light))
    and identical(found.error, @colour_of(swatch, target.light).difference(found.colour))
    and identical(
      found.second_error,
      @colour_of(swatch, target.second_light).difference(@colour_of(printed, target.second_light)),
    )
}

pub data SearchOptions {
  // The most recipes or corrections to return.
  count: Int = 5,

  // The inks to choose from, if not the whole library.
  inks: List<Text>? = none,

  // Errors up to this one count as a tie, so the cheapest of those recipes comes first, or the
  // simplest of those corrections.
  tolerance: F64 = 0.0,

  // The fewest parts that an ink may have, if it's in a recipe at all. It's from 1 to 1000, and
  // doesn't apply to a correction's grams.
  minimum: Int = 1,
}

// The inks that a search is told to choose from.
spec fn Kitchen.choices<n>(self, options: SearchOptions) -> [Text] {
  if options.inks is some(names) { names } else { @inks.map(ink => ink.name) }
}

// Says whether there's nothing wrong with what a search is asked.
spec fn Kitchen.is_searchable<n>(
  self,
  target: Target,
  max_inks: Int,
  options: SearchOptions,
) -> Bool {
  names = @choices(options)
  max_inks >= 1
    and options.count >= 1
    and options.tolerance >= 0.0
    and 1 <= options.minimum <= 1000
    and names.size >= 1
    and are_distinct(names)
    and names.all(name => @can_use(name))
    and is_well_measured(target.swatch, @wavelengths)
}

// Says whether a refusal is true of a search. One about an ink's measurements has to be about the
// first of the choices that can't be used.
spec fn Kitchen.is_reason_against_search<n>(
  self,
  refusal: Refusal,
  target: Target,
  max_inks: Int,
  options: SearchOptions,
) -> Bool {
  names = @choices(options)
  match refusal {
    :bad_max_inks => max_inks < 1
    :bad_count => options.count < 1
    :bad_tolerance => not (options.tolerance >= 0.0)
    :bad_minimum => options.minimum < 1 or options.minimum > 1000
    :no_inks => names.size == 0
    :repeated_ink(name) => names.count_of(name) >= 2
    :unknown_ink(_) | :unmeasured(:ink(_), _) => names.first_where(name => not @can_use(name))
        is some(first)
      and @is_reason_against(refusal, first)
    else => refusal.is_true_of(:swatch, target.swatch, @wavelengths)
  }
}

// Returns the recipes that come closest to the target, each with a different set of inks. The best
// is first, and a tie goes to the lower price and then to fewer inks. `cost` prices a recipe in any
// whole unit, such as cents a kilogram. If it fails, so does the search. A set isn't listed, or
// priced, if some of its inks come as close without the others.
//
// The search is refused if an ink that it may choose lacks a measurement, since to skip that ink
// could hide the best recipe. To do without such inks, give `usable_inks()` as the options' inks.
pub fn Kitchen.search<n, E>(
  self,
  target: Target,
  max_inks: Int,
  options: SearchOptions = SearchOptions {},
  cost: readonly fn(Recipe) -> Int fails E = no_cost,
) -> List<Match> fails Refusal | E {
  claim if succeeds { 1 <= result.size <= options.count }
  claim if succeeds {
    every found in result {
      every portion in found.recipe.portions { @choices(options).has(portion.ink) }
    }
  }

  claim if succeeds {
    every found in result { found.recipe.portions.size <= max_inks }
  }

  claim if succeeds {
    every found in result { found.recipe.meets(options.minimum) }
  }

  claim if succeeds {
    every found in result { @is_true_report(found, target) }
  }

  // No recipe has all the inks of another that's at least as close.
  claim if succeeds {
    every found in result {
      every other in result { identical(other, found) or not other.makes_needless(found) }
    }
  }

  // No price puts a recipe that's outside the tolerance ahead of a closer one.
  claim if succeeds {
    every later in 0..result.size {
      every earlier in 0..later {
        not (result[earlier].error > options.tolerance
          and result[earlier].error > result[later].error)
      }
    }
  }

  // Any other failure is the cost rule's own.
  claim (fails Refusal(_)) == not @is_searchable(target, max_inks, options)
  claim if fails Refusal(refusal) {
    @is_reason_against_search(refusal, target, max_inks, options)
  }

  names = options.inks else @ink_names()
  check_search(max_inks, options, names)
  films = @films_of(names)
  booth = Booth(target, @wavelengths)

  recipes = closest_recipes(names, max_inks, options.minimum, (inks, amounts) => {
    var mixture = Film<n>.clear()
    for at, ink in inks { mixture.mix_in(films[ink], amounts[at]) }
    booth.miss(mixture.reflectance_on(@paper))
  })

  // Each recipe is judged afresh from its whole parts, so no number from the search is reported.
  judged = recipes.map(recipe => booth.judge(recipe, booth.colours_of(@predict(recipe)), 0))
  var matches =
    without_needless(judged, names).map(found => Match { ..found, price: cost(found.recipe) })
  matches.sort_by(found => rank(found, options.tolerance))
  matches.truncate(options.count)
  matches
}

// `names` are the inks to choose from.
fn check_search(max_inks: Int, options: SearchOptions, names: [Text]) fails Refusal {
  if max_inks < 1 { fail Refusal.bad_max_inks }
  if options.count < 1 { fail Refusal.bad_count }
  if not (options.tolerance >= 0.0) { fail Refusal.bad_tolerance }
  if not (1 <= options.minimum <= total_parts) { fail Refusal.bad_minimum }
  if names.is_empty() { fail Refusal.no_inks }
  check_no_repeats(names)
}

fn rank(found: Match, tolerance: F64) -> (F64, Int, Int, F64) {
  (max(found.error, tolerance), found.price, found.recipe.portions.size, found.error)
}

// Says whether a refusal is a true one about the first of a batch's inks that can't be used.
spec fn Kitchen.is_reason_against_batch<n>(self, refusal: Refusal, batch: Batch) -> Bool {
  batch.weights.first_where(weight => not @can_use(weight.ink)) is some(first)
    and @is_reason_against(refusal, first.ink)
}

// Says whether a correction's numbers are those of its own grams, and those of its recipe to file
// are those of its own parts.
spec fn Kitchen.is_true_correction<n>(
  self,
  found: Correction,
  batch: Batch,
  drawdown: [Reading],
  target: Target,
) -> Bool {
  filed = found.to_file
  reflectance_of(:swatch, target.swatch, @wavelengths) returns swatch
    and reflectance_of(:drawdown, drawdown, @wavelengths) returns measured
    and @predict_batch(batch) returns old_print
    and @predict_batch(found.batch) returns new_print
    and @predict(filed.recipe) returns filed_print
    and are_true_numbers(
      (found.colour, found.error, found.second_error, found.drift),
      @colours_of(swatch, target),
      @expected(measured, old_print, new_print, target),
    )
    and are_true_numbers(
      (filed.colour, filed.error, filed.second_error, filed.drift),
      @colours_of(swatch, target),
      @expected(measured, old_print, filed_print, target),
    )
}

spec fn Kitchen.colours_of<n>(self, print: Spectrum<n>, target: Target) -> Colours {
  Colours { first: @colour_of(print, target.light), second: @colour_of(print, target.second_light) }
}

// The drawdown's colours, plus those that are predicted after a change, minus those before it.
spec fn Kitchen.expected<n>(
  self,
  drawdown: Spectrum<n>,
  before: Spectrum<n>,
  after: Spectrum<n>,
  target: Target,
) -> Colours {
  @colours_of(drawdown, target) + (@colours_of(after, target) - @colours_of(before, target))
}

// The numbers are a colour, an error, a second error and a drift.
spec fn are_true_numbers(numbers: (Lab, F64, F64, F64), wanted: Colours, got: Colours) -> Bool {
  opaque

  identical(numbers.0, got.first)
    and identical(numbers.1, wanted.first.difference(got.first))
    and identical(numbers.2, wanted.second.difference(got.second))
    and identical(numbers.3, wanted.second.difference(got.second - (got.first - wanted.first)))
}

// Says what to add to a batch whose test print, on the kitchen's paper, gave the `drawdown`'s
// readings. `room` is the most grams that may be added. Only the options' inks are added, but every
// ink in the batch counts towards `max_inks`.
//
// Each correction adds a different set of inks, which may be none. The best is first, and a tie
// goes to fewer added inks and then to fewer grams.
pub fn Kitchen.correct<n>(
  self,
  batch: Batch,
  drawdown: [Reading],
  target: Target,
  room: Int,
  max_inks: Int,
  options: SearchOptions = SearchOptions {},
) -> List<Correction> fails Refusal {
  claim if succeeds { 1 <= result.size <= options.count }
  claim if succeeds {
    every found in result {
      is_allowed(found.additions, batch, @choices(options), room, max_inks)
    }
  }

  claim if succeeds {
    every found in result { found.batch.is_sum_of(batch, found.additions) }
  }

  claim if succeeds {
    every found in result { found.batch.weights.size <= max_inks }
  }

  claim if succeeds {
    every found in result { found.to_file.recipe.meets(options.minimum) }
  }

  claim if succeeds {
    every found in result { @is_true_correction(found, batch, drawdown, target) }
  }

  claim succeeds
    == (@is_searchable(target, max_inks, options)
      and batch.weights.size <= max_inks
      and 0 <= room <= 10_000_000 - batch.weights.sum(weight => weight.grams)
      and batch.weights.all(weight => @can_use(weight.ink))
      and is_well_measured(drawdown, @wavelengths))
  claim if fails Refusal(refusal) {
    @is_reason_against_search(refusal, target, max_inks, options)
      or batch.breaks_limit(refusal, room, max_inks)
      or @is_reason_against_batch(refusal, batch)
      or refusal.is_true_of(:drawdown, drawdown, @wavelengths)
  }

  names = options.inks else @ink_names()
  check_search(max_inks, options, names)
  films = @films_of(names)
  booth = Booth(target, @wavelengths)

  batch.check_limits(room, max_inks)
  film = @film_of_batch(batch)
  measured = reflectance_of(:drawdown, drawdown, @wavelengths)
  predicted = @predict_batch(batch)
  test_print = Drawdown(booth, measured, predicted)
  prove reflectance_of(:swatch, target.swatch, @wavelengths) returns swatch
    and identical(test_print.booth.wanted_colours(), @colours_of(swatch, target))
  prove every print: Spectrum<n> {
    identical(test_print.expected(print), @expected(measured, predicted, print, target))
  }

  batch_grams = F64(batch.total_grams())
  candidates = closest_additions(batch, names, room, max_inks, (inks, grams) => {
    total = batch_grams + grams.sum()
    var mixture = Film<n>.clear()
    mixture.mix_in(film, parts_of(batch_grams, total))
    for at, ink in inks { mixture.mix_in(films[ink], parts_of(grams[at], total)) }
    test_print.miss(mixture.reflectance_on(@paper))
  })

  // Each is judged afresh from its whole grams, so no number from the search is reported.
  var corrections = List<Correction>()
  for additions in candidates {
    invariant every found in corrections { @is_true_correction(found, batch, drawdown, target) }

    corrected = @correction_of(batch, additions, test_print, options.minimum)
    prove @is_true_correction(corrected, batch, drawdown, target)
    corrections.push(corrected)
  }

  shortlist(corrections, options.count, options.tolerance)
}

spec fn Kitchen.is_judged_by<n>(self, test_print: Drawdown<n>, found: Correction) -> Bool {
  filed = found.to_file
  @predict_batch(found.batch) returns new_print
    and @predict(filed.recipe) returns filed_print
    and are_true_numbers(
      (found.colour, found.error, found.second_error, found.drift),
      test_print.booth.wanted_colours(),
      test_print.expected(new_print),
    )
    and are_true_numbers(
      (filed.colour, filed.error, filed.second_error, filed.drift),
      test_print.booth.wanted_colours(),
      test_print.expected(filed_print),
    )
}

fn Kitchen.correction_of<n>(
  self,
  batch: Batch,
  additions: [Weight],
  test_print: Drawdown<n>,
  minimum: Int,
) -> Correction fails Refusal {
  require 1 <= minimum <= total_parts

  claim if batch.weights.all(weight => @can_use(weight.ink))
      and additions.all(added => @can_use(added.ink)) {
    succeeds
  }

  claim if succeeds {
    result.additions == additions
      and result.batch.is_sum_of(batch, additions)
      and result.batch.weights.size
        <= batch.weights.size + additions.count(added => batch.lacks(added.ink))
  }

  claim if succeeds {
    @is_judged_by(test_print, result) and result.to_file.recipe.meets(minimum)
  }

  corrected = batch.with_added(additions)
  recipe = corrected.to_recipe(@ink_names(), minimum)
  to_file = test_print.judge_recipe(recipe, @predict(recipe))
  test_print.judge(additions, corrected, @predict_batch(corrected), to_file)
}

fn Kitchen.predict_batch<n>(self, batch: Batch) -> Spectrum<n> fails Refusal {
  claim succeeds == batch.weights.all(weight => @can_use(weight.ink))

  @film_of_batch(batch).reflectance_on(@paper)
}

// Mixes a batch's inks in their weights' exact proportions.
fn Kitchen.film_of_batch<n>(self, batch: Batch) -> Film<n> fails Refusal {
  claim succeeds == batch.weights.all(weight => @can_use(weight.ink))
  claim if fails Refusal(refusal) { @is_reason_against_batch(refusal, batch) }

  total = F64(batch.total_grams())
  var mixture = Film<n>.clear()
  for weight in batch.weights {
    mixture.mix_in(@film_of(weight.ink), parts_of(F64(weight.grams), total))
  }

  mixture
}
