// A shop's ink library, and what it predicts of a recipe. Its parts in kitchen/ have the calls that
// search and correct, and the spec functions that all the calls' claims use.

part kitchen/search, kitchen/correct, kitchen/true_numbers, kitchen/true_refusals

import ./batch { Batch, Weight, parts_of }
import ./closest { closest_additions, closest_recipes, is_allowed }
import ./colour { Lab }
import ./correction { Correction, Drawdown }
import ./filing { recipe_to_file }
import ./film { Film }
import ./ink_names { are_distinct, check_no_repeats }
import ./light { Illuminant, Light }
import ./measurements {
  Ink, Reading, check_wavelengths, is_sampling, is_well_measured, reflectance_of,
}
import ./needless { without_needless_matches }
import ./options { SearchOptions }
import ./recipe { Recipe, total_parts }
import ./refusal { Refusal }
import ./shortlist { shortlist }
import ./spectrum { Spectrum }
import ./target { Booth, Colours, Match, Target }

// A shop's ink library and its paper, at n sampled wavelengths.
pub type Kitchen<n> {
  pub readonly wavelengths: [Int; n],
  pub readonly inks: List<Ink>,
  paper: Spectrum<n>,
  thickness: F64,
}

// The wavelengths are in nm, and have to rise. The printed film's thickness is in the unit that the
// inks' coefficients are per. An ink may lack measurements, but then no recipe can use it.
pub fn Kitchen.new<n>(
  wavelengths: [Int; n],
  paper: [Reading],
  take inks: List<Ink>,
  thickness: F64 = 1.0,
) -> Kitchen<n> fails Refusal {
  // An ink's gaps are no reason to refuse the library.
  claim succeeds
    == (is_sampling(wavelengths)
      and thickness > 0.0
      and thickness.is_finite()
      and are_distinct((old inks).map(ink => ink.name))
      and is_well_measured(paper, wavelengths)
      and every ink in old inks { ink.is_sound(wavelengths, thickness) })
  claim if succeeds {
    result.wavelengths == wavelengths and identical(result.inks, old inks)
  }

  check_wavelengths(wavelengths)
  if not (thickness > 0.0 and thickness.is_finite()) { fail :bad_thickness }
  check_no_repeats(inks.map(ink => ink.name))
  for ink in inks { ink.check(wavelengths, thickness) }
  Kitchen { wavelengths, inks, paper: reflectance_of(:paper, paper, wavelengths), thickness }
}

// Says whether the library has this ink, with a measurement at every sampled wavelength.
pub fn Kitchen.can_use<n>(self, name: Str) -> Bool {
  @ink_named(name) is some(ink) and @wavelengths.all(nm => ink.is_measured_at(nm))
}

// Returns the names of the inks that have a measurement at every sampled wavelength.
pub fn Kitchen.usable_inks<n>(self) -> List<Text> { @ink_names().filter(name => @can_use(name)) }

fn Kitchen.ink_names<n>(self) -> List<Text> { @inks.map(ink => ink.name) }

fn Kitchen.ink_named<n>(self, name: Str) -> read Ink? {
  claim (result is none) == every ink in @inks { ink.name != name }
  claim if result is some(found) {
    found.name == name and any ink in @inks { identical(ink, found) }
  }

  @inks.first_where(ink => ink.name == name)
}

fn Kitchen.film_of<n>(self, name: Str) -> Film<n> fails Refusal {
  claim succeeds == @can_use(name)
  claim if fails Refusal(refusal) { @is_reason_against(refusal, name) }

  ink = @ink_named(name) else fail :unknown_ink(name)
  ink.film(@wavelengths, @thickness)
}

fn Kitchen.films_of<n>(self, names: [Text]) -> List<Film<n>> fails Refusal {
  claim succeeds == names.all(name => @can_use(name))
  claim if fails Refusal(refusal) {
    names.first_where(name => not @can_use(name)) is some(first)
      and @is_reason_against(refusal, first)
  }

  var films = List<Film<n>>()
  for name in names { films.push(@film_of(name)) }
  films
}

// Predicts the reflectance of a recipe that's printed on the paper.
pub fn Kitchen.predict<n>(self, recipe: Recipe) -> Spectrum<n> fails Refusal {
  claim succeeds == every portion in recipe.portions { @can_use(portion.ink) }
  claim if fails Refusal(refusal) { @is_reason_against_recipe(refusal, recipe) }

  var mixture = Film<n>.clear()
  for portion in recipe.portions { mixture.mix_in(@film_of(portion.ink), F64(portion.parts)) }

  mixture.reflectance_on(@paper)
}

// Returns a spectrum's CIELAB colour, for the 2-degree observer.
pub fn Kitchen.colour_of<n>(self, reflectance: Spectrum<n>, illuminant: Illuminant) -> Lab {
  Light(illuminant, @wavelengths).colour_of(reflectance)
}

// Says how well a recipe, such as one from the shop's files, matches a target.
pub fn Kitchen.assess<n, E>(
  self,
  recipe: Recipe,
  target: Target,
  cost: readonly fn(Recipe) -> Int fails E = no_cost,
) -> Match fails Refusal | E {
  claim if succeeds {
    @is_true_report(result, target) and identical(result.recipe, recipe)
  }

  // Any other failure is the cost rule's own.
  claim (fails Refusal(_))
    == not (is_well_measured(target.swatch, @wavelengths)
      and every portion in recipe.portions { @can_use(portion.ink) })
  claim if fails Refusal(refusal) {
    refusal.is_true_of(:swatch, target.swatch, @wavelengths)
      or @is_reason_against_recipe(refusal, recipe)
  }

  booth = Booth(target, @wavelengths)
  booth.judge(recipe, booth.colours_of(@predict(recipe)), cost(recipe))
}

pub fn no_cost(_recipe: Recipe) -> Int { 0 }

// What a search and a correction both start from: the inks to choose from, the film of each, and
// the target's booth.
data Setup<n> { names: List<Text>, films: List<Film<n>>, booth: Booth<n> }

fn Kitchen.set_up<n>(self, target: Target, max_inks: Int, options: SearchOptions) -> Setup<n>
    fails Refusal {
  names = options.inks else @ink_names()
  options.check(max_inks, names)
  films = @films_of(names)
  Setup { names, films, booth: Booth(target, @wavelengths) }
}
