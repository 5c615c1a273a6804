// Searches a kitchen's inks for the recipes that come closest to a target.

part of kitchen

// Returns the recipes that come closest to the target, each with a different set of inks. The best
// is first, and a tie goes to the lower price and then to fewer inks. `cost` prices a recipe in any
// whole unit, such as cents a kilogram. If it fails, so does the search. A set isn't listed, or
// priced, if some of its inks come as close without the others.
//
// The search is refused if an ink that it may choose lacks a measurement, since to skip that ink
// could hide the best recipe. To do without such inks, give `usable_inks()` as the options' inks.
pub fn Kitchen.search<n, E>(
  self,
  target: Target,
  max_inks: Int,
  options: SearchOptions = SearchOptions {},
  cost: readonly fn(Recipe) -> Int fails E = no_cost,
) -> List<Match> fails Refusal | E {
  claim if succeeds { 1 <= result.size <= options.count }
  claim if succeeds {
    every found in result {
      every portion in found.recipe.portions { @choices(options).has(portion.ink) }
    }
  }

  claim if succeeds {
    every found in result { found.recipe.portions.size <= max_inks }
  }

  claim if succeeds {
    every found in result { found.recipe.meets(options.minimum) }
  }

  claim if succeeds {
    every found in result { @is_true_report(found, target) }
  }

  // No recipe has all the inks of another that's at least as close.
  claim if succeeds {
    every found in result {
      every other in result { identical(other, found) or not other.makes_needless(found) }
    }
  }

  // No price puts a recipe that's outside the tolerance ahead of a closer one.
  claim if succeeds {
    every later in 0..result.size {
      every earlier in 0..later {
        not (result[earlier].error > options.tolerance
          and result[earlier].error > result[later].error)
      }
    }
  }

  // Any other failure is the cost rule's own.
  claim (fails Refusal(_)) == not @is_searchable(target, max_inks, options)
  claim if fails Refusal(refusal) {
    @is_reason_against_search(refusal, target, max_inks, options)
  }

  Setup { names, films, booth } = @set_up(target, max_inks, options)
  recipes = closest_recipes(names, max_inks, options.minimum, (inks, amounts) => {
    var mixture = Film<n>.clear()
    for at, ink in inks { mixture.mix_in(films[ink], amounts[at]) }
    booth.miss(booth.first_colour_of(mixture.reflectance_on(@paper)))
  })

  // Each recipe is judged afresh from its whole parts, so no number from the search is reported.
  judged = recipes.map(recipe => booth.judge(recipe, booth.colours_of(@predict(recipe)), 0))
  needed = without_needless_matches(judged, names)
  var matches = needed.map(found => Match { ..found, price: cost(found.recipe) })
  matches.sort_by(found => rank(found, options.tolerance))
  matches.truncate(options.count)
  matches
}

fn rank(found: Match, tolerance: F64) -> (F64, Int, Int, F64) {
  (max(found.error, tolerance), found.price, found.recipe.portions.size, found.error)
}
