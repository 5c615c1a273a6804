// Leaves out needless sets of inks. A set is needless if some of its inks come as close without the
// others.
//
// `without_needless_matches` keeps that rule for a search, and `without_needless_corrections` keeps
// it for a correction. They work differently because a search has to price every set that stays,
// while a correction can stop at the first few. `thinned_out` only saves a search time.

import ./colour { to_six_places }
import ./combinations { Candidate }
import ./correction { Correction }
import ./recipe { Recipe }
import ./target { Match }

// Leaves out each match that has all the inks of another that's at least as close. The rest keep
// their order. Each has to have a different set of inks, from among `names`.
pub fn without_needless_matches(matches: [Match], names: [Text]) -> List<Match> {
  claim if matches.size >= 1 { result.size >= 1 }
  claim every found in result {
    any candidate in matches { identical(found, candidate) }
  }

  claim every found in result {
    every other in result { identical(other, found) or not other.makes_needless(found) }
  }

  by_inks = Map.of(matches, found => (inks_of(found.recipe, names), found))
  prove every inks, found in by_inks { inks == inks_of(found.recipe, names) }
  prove every inks, found in by_inks {
    every fewer, other in by_inks {
      if other.makes_needless(found) {
        identical(other, found) or (fewer == inks_of(other.recipe, inks) and fewer.size < inks.size)
      }
    }
  } by {
    if other.makes_needless(found) {
      simpler_inks_are_a_sublist(other.recipe, found.recipe, names)
    }
  }

  // A smallest set is never left out.
  spec smallest = by_inks.keys().min_by(inks => inks.size)
  prove if smallest is some(inks) {
    by_inks.has(inks) and every other, _ in by_inks { inks.size <= other.size }
  }

  by_inks.filter_map((inks, found) => {
    if is_matched_by_fewer(inks, found.error, by_inks) { none } else { found }
  })
}

// Says whether some of these inks come within this error without the others.
fn is_matched_by_fewer(inks: [Text], error: F64, by_inks: Map<List<Text>, Match>) -> Bool {
  claim if result {
    any fewer, _ in by_inks { fewer.size < inks.size }
  }

  claim result or every fewer, rival in by_inks {
    not (fewer == inks_of(rival.recipe, inks) and fewer.size < inks.size and rival.error <= error)
  }

  subsets(inks).any(fewer => {
    fewer.size < inks.size and by_inks.get(fewer) is some(rival) and rival.error <= error
  })
}

// Returns those of the names that the recipe has.
fn inks_of(recipe: Recipe, names: [Text]) -> List<Text> { names.filter(name => recipe.has(name)) }

// If a recipe has all the inks of a simpler one, then the simpler one's list of inks can be picked
// out of the recipe's, and is either shorter or the same list.
proof fn simpler_inks_are_a_sublist(simpler: Recipe, recipe: Recipe, names: [Text]) {
  require every portion in simpler.portions { recipe.has(portion.ink) }

  claim names.filter(name => simpler.has(name))
    == names.filter(name => recipe.has(name)).filter(name => simpler.has(name))
  claim names.filter(name => simpler.has(name)).size < names.filter(name => recipe.has(name)).size
    or names.filter(name => simpler.has(name)) == names.filter(name => recipe.has(name))

  if names.size > 0 {
    simpler_inks_are_a_sublist(simpler, recipe, names[..names.size - 1])
  }
}

fn subsets(inks: [Text]) -> List<List<Text>> {
  claim every recipe: Recipe { result.has(inks.filter(ink => recipe.has(ink))) }

  var sets: List<List<Text>> = [[]]
  for done, ink in inks {
    invariant every recipe: Recipe { sets.has(inks[..done].filter(each => recipe.has(each))) }

    sets += sets.map(set => set + [ink])
  }

  sets
}

// Returns the first `count` corrections that aren't needless. Each has to add a different set of
// inks, and to come after any that makes it needless.
pub fn without_needless_corrections(take ranked: List<Correction>, count: Int) -> List<Correction> {
  claim if count >= 1 and (old ranked).size >= 1 { 1 <= result.size <= count }
  claim every found in result {
    any candidate in old ranked { identical(found, candidate) }
  }

  // It's enough to look at those that were kept. If one that was left out makes a correction
  // needless, then something that was kept makes them both needless.
  var kept = List<Correction>()
  for found in take ranked {
    if kept.size >= count { break }
    if not kept.any(simpler => makes_needless(simpler, found)) { kept.push(found) }
  }

  kept
}

// Says whether a correction is as close as the other, and adds no ink that the other doesn't.
fn makes_needless(simpler: Correction, other: Correction) -> Bool {
  simpler.error <= other.error
    and simpler.additions.all(added => other.additions.any(theirs => theirs.ink == added.ink))
}

// Leaves out each fit that's no closer than one with only some of its inks, which saves a search
// from judging it. Each has to use all of its combination's inks, and the smaller have to be first.
pub fn thinned_out(take fits: List<Candidate>) -> List<Candidate> {
  claim if (old fits).size >= 1 { result.size >= 1 }
  claim every fit in result {
    any given in old fits { identical(fit, given) }
  }

  // For each set so far, this has the smallest error with all or some of its inks.
  var smallest_errors = Map<List<Int>, F64>(), kept = List<Candidate>()
  for at, fit in take fits {
    invariant if at == 0 { smallest_errors.size == 0 } else { kept.size >= 1 }

    error = to_six_places(fit.error)
    if smallest_without_one(fit.inks, smallest_errors) is some(rival) and rival <= error {
      smallest_errors.put(fit.inks, rival)
    } else {
      smallest_errors.put(fit.inks, error)
      kept.push(fit)
    }
  }

  kept
}

// Returns the smallest of the errors of the sets that have all but one of these inks.
fn smallest_without_one(inks: [Int], errors: Map<List<Int>, F64>) -> F64? {
  claim if errors.size == 0 { result is none }

  var fewer = copy inks, smallest: F64? = none
  for at, ink in inks {
    fewer.remove(at)
    if errors.get(fewer) is some(error) { smallest = min(error, smallest else error) }
    fewer.insert(at, ink)
  }

  smallest
}
