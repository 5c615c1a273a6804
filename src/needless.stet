// Leaves out the recipes that have an ink which does no good.

import ./recipe { Recipe }
import ./target { Match }

// Leaves out each match that has all the inks of another that's at least as close. The rest keep
// their order. Each has to have a different set of inks, from among `names`.
pub fn without_needless(matches: [Match], names: [Text]) -> List<Match> {
  claim if matches.size >= 1 { result.size >= 1 }
  claim every found in result {
    any candidate in matches { identical(found, candidate) }
  }

  claim every found in result {
    every other in result { identical(other, found) or not other.makes_needless(found) }
  }

  by_inks = Map.of(matches, found => (inks_of(found.recipe, names), found))
  prove every inks, found in by_inks { inks == inks_of(found.recipe, names) }
  prove every inks, found in by_inks {
    every fewer, other in by_inks {
      if other.makes_needless(found) {
        identical(other, found) or (fewer == inks_of(other.recipe, inks) and fewer.size < inks.size)
      }
    }
  } by {
    if other.makes_needless(found) { shares_inks(other.recipe, found.recipe, names) }
  }

  // A smallest set is never left out.
  spec smallest = by_inks.keys().min_by(inks => inks.size)
  prove if smallest is some(inks) {
    by_inks.has(inks) and every other, _ in by_inks { inks.size <= other.size }
  }

  by_inks.filter_map((inks, found) => {
    if is_matched_by_fewer(inks, found.error, by_inks) { none } else { found }
  })
}

// Says whether some of these inks come within this error without the others.
fn is_matched_by_fewer(inks: [Text], error: F64, by_inks: Map<List<Text>, Match>) -> Bool {
  claim if result {
    any fewer, _ in by_inks { fewer.size < inks.size }
  }

  claim result or every fewer, rival in by_inks {
    not (fewer == inks_of(rival.recipe, inks) and fewer.size < inks.size and rival.error <= error)
  }

  subsets(inks).any(fewer => {
    fewer.size < inks.size and by_inks.get(fewer) is some(rival) and rival.error <= error
  })
}

// Returns those of the names that the recipe has.
fn inks_of(recipe: Recipe, names: [Text]) -> List<Text> { names.filter(name => recipe.has(name)) }

proof fn shares_inks(simpler: Recipe, recipe: Recipe, names: [Text]) {
  require every portion in simpler.portions { recipe.has(portion.ink) }

  claim names.filter(name => simpler.has(name))
    == names.filter(name => recipe.has(name)).filter(name => simpler.has(name))
  claim names.filter(name => simpler.has(name)).size < names.filter(name => recipe.has(name)).size
    or names.filter(name => simpler.has(name)) == names.filter(name => recipe.has(name))

  if names.size > 0 { shares_inks(simpler, recipe, names[..names.size - 1]) }
}

fn subsets(inks: [Text]) -> List<List<Text>> {
  claim every recipe: Recipe { result.has(inks.filter(ink => recipe.has(ink))) }

  var sets: List<List<Text>> = [[]]
  for done, ink in inks {
    invariant every recipe: Recipe { sets.has(inks[..done].filter(each => recipe.has(each))) }

    sets += sets.map(set => set + [ink])
  }

  sets
}
