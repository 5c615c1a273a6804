// The package's calls, which put the other modules together.

import ./colour { Lab }
import ./film { Film }
import ./light { Illuminant, Light }
import ./measurements { Ink, Reading, Refusal, check_wavelengths, reflectance_of }
import ./recipe { Recipe, total_parts }
import ./spectrum { Spectrum }
import ./target { Booth, Match, Target }

// A shop's ink library and its paper, at n sampled wavelengths.
pub type Kitchen<n> {
  pub readonly wavelengths: [Int; n],
  pub readonly inks: List<Ink>,
  paper: Spectrum<n>,
  thickness: F64,
}

// The wavelengths are in nm, and have to rise. The printed film's thickness is in the unit that the
// inks' coefficients are per. An ink may lack measurements, but then no recipe can use it.
pub fn Kitchen.new<n>(
  wavelengths: [Int; n],
  paper: [Reading],
  take inks: List<Ink>,
  thickness: F64 = 1.0,
) -> Kitchen<n> fails Refusal {
  claim if succeeds {
    result.wavelengths == wavelengths and identical(result.inks, old inks)
  }

  check_wavelengths(wavelengths)
  if not (thickness > 0.0 and thickness.is_finite()) { fail :bad_thickness }
  check_no_repeats(inks.map(ink => ink.name))
  for ink in inks { ink.check(wavelengths, thickness) }
  Kitchen { wavelengths, inks, paper: reflectance_of(:paper, paper, wavelengths), thickness }
}

fn check_no_repeats(names: [Text]) fails Refusal {
  var seen = Set<Text>()
  for name in names {
    if seen.has(name) { fail :repeated_ink(name) }
    seen.add(name)
  }
}

// Says whether the library has this ink, with a measurement at every sampled wavelength.
pub fn Kitchen.can_use<n>(self, name: Str) -> Bool {
  @ink_named(name) is some(ink) and @wavelengths.all(nm => ink.is_measured_at(nm))
}

fn Kitchen.ink_named<n>(self, name: Str) -> read Ink? { @inks.first_where(ink => ink.name == name) }

// Says whether a refusal is true, and is about this ink.
spec fn Kitchen.is_reason_against<n>(self, refusal: Refusal, name: Str) -> Bool {
  if @ink_named(name) is some(ink) {
    refusal is :unmeasured(:ink(named), nm)
      and named == name
      and @wavelengths.has(nm)
      and every reading in ink.readings { reading.wavelength != nm }
  } else {
    refusal is :unknown_ink(named) and named == name
  }
}

fn Kitchen.film_of<n>(self, name: Str) -> Film<n> fails Refusal {
  claim succeeds == @can_use(name)
  claim if fails Refusal(refusal) { @is_reason_against(refusal, name) }

  ink = @ink_named(name) else fail :unknown_ink(name)
  ink.film(@wavelengths, @thickness)
}

// Predicts the reflectance of a recipe that's printed on the paper.
pub fn Kitchen.predict<n>(self, recipe: Recipe) -> Spectrum<n> fails Refusal {
  claim succeeds == every portion in recipe.portions { @can_use(portion.ink) }
  claim if fails Refusal(refusal) {
    any portion in recipe.portions { @is_reason_against(refusal, portion.ink) }
  }

  var mixture = Film<n>.clear()
  for portion in recipe.portions {
    mixture += @film_of(portion.ink) * (F64(portion.parts) / F64(total_parts))
  }

  mixture.reflectance_on(@paper)
}

// Returns a spectrum's CIELAB colour, for the 2-degree observer.
pub fn Kitchen.colour_of<n>(self, reflectance: Spectrum<n>, illuminant: Illuminant) -> Lab {
  Light(illuminant, @wavelengths).colour_of(reflectance)
}

// Says how well a recipe, such as one from the shop's files, matches a target.
pub fn Kitchen.assess<n>(self, recipe: Recipe, target: Target) -> Match fails Refusal {
  claim if succeeds {
    result.recipe == recipe and every portion in recipe.portions { @can_use(portion.ink) }
  }

  Booth(target, @wavelengths).judge(recipe, @predict(recipe))
}
