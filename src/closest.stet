// Finds the closest recipe, or the closest additions to a batch, for each set of inks.

import ./batch { Batch, Weight }
import ./colour { Offset }
import ./combinations { Candidate, best_of_each_set, combinations_of, try_each }
import ./dosing { Pot, best_dose }
import ./floor { floor_for }
import ./needless { thinned_out }
import ./recipe { Portion, Recipe, total_parts }
import ./rounding { best_fit }

// Returns the closest recipe that was found for each set of inks, with at least `minimum` parts of
// each. A set may have none if it does as well without one of its inks. `miss_of` takes places in
// `names`, and an amount for each.
pub fn closest_recipes(
  names: [Text],
  max_inks: Int,
  minimum: Int,
  miss_of: pure fn([Int], [F64]) -> Offset,
) -> List<Recipe> {
  require 1 <= minimum <= total_parts

  claim every recipe in result { recipe.portions.size <= max_inks }
  claim every recipe in result { is_made_from(recipe, names) }
  claim every recipe in result { recipe.meets(minimum) }
  claim if max_inks >= 1 and names.size >= 1 { result.size >= 1 }

  floor = floor_for(minimum)
  combinations = combinations_of(names.size, min(max_inks, total_parts / minimum), _ => true)
  fits = try_each(combinations, inks => {
    fit = best_fit(inks.size, floor, amounts => miss_of(inks, amounts))
    Candidate { inks, amounts: fit.parts, error: fit.error }
  })

  prove every fit in fits {
    fit.inks.size <= max_inks and fit.amounts.all(part => part >= floor.parts)
  }

  // If every fit keeps all of its inks, each set has just one, and most of those are needless.
  closest = if floor.keeps_every_ink() { thinned_out(fits) } else { best_of_each_set(fits) }
  closest.map(fit => recipe_of(fit.inks.map(ink => names[ink]), fit.amounts))
}

pub spec fn is_made_from(recipe: Recipe, names: [Text]) -> Bool {
  every portion in recipe.portions { names.has(portion.ink) }
}

fn recipe_of(names: [Text], parts: [Int]) -> Recipe {
  claim result.portions.size <= names.size
  claim is_made_from(result, names)
  claim every portion in result.portions { parts.has(portion.parts) }

  portions = List.filled_by(names.size, at => Portion { ink: names[at], parts: parts[at] })
  Recipe(portions) catch e { panic("a fit of different inks is a recipe, but {e}") }
}

// Returns the closest additions that were found for each set of inks, starting with the empty set.
// A set has none if it did best without one of its inks. `miss_of` takes places in `names`, and the
// grams to add of each.
pub fn closest_additions(
  batch: Batch,
  names: [Text],
  room: Int,
  max_inks: Int,
  miss_of: pure fn([Int], [F64]) -> Offset,
) -> List<List<Weight>> {
  require room >= 0, batch.weights.size <= max_inks

  claim result.size >= 1
  claim every additions in result { is_allowed(additions, batch, names, room, max_inks) }

  held = names.map(name => batch.grams_of(name))
  max_new_inks = max_inks - batch.weights.size

  // Each added ink takes at least a gram, so there can't be more of them than the room.
  combinations =
    combinations_of(names.size, room, inks => inks.count(ink => held[ink] == 0) <= max_new_inks)
  doses = try_each(combinations, inks => {
    pot = Pot { grams: batch.total_grams(), held: inks.map(ink => held[ink]), room }
    dose = best_dose(pot, grams => miss_of(inks, grams))
    Candidate { inks, amounts: dose.grams, error: dose.error }
  })

  // The prover needs to be shown, a step at a time, that each dose keeps to the limits.
  prove every inks in combinations { inks.count(ink => held[ink] == 0) <= max_new_inks }
  prove every dose in doses { dose.inks.all(ink => 0 <= ink < names.size) }
  prove every dose in doses {
    dose.amounts.all(each => each >= 0) and dose.amounts.sum() <= room
  }

  prove every dose in doses { dose.inks.count(ink => held[ink] == 0) <= max_new_inks }
  prove every dose in doses {
    dose.inks.map(ink => names[ink]).count(name => batch.lacks(name)) <= max_new_inks
  }

  closest =
    best_of_each_set(doses).map(dose => weights_of(dose.inks.map(ink => names[ink]), dose.amounts))
  prove every additions in closest { is_allowed(additions, batch, names, room, max_inks) }
  [List<Weight>()] + closest.filter(additions => not additions.is_empty())
}

// Says whether these only add, and keep to the inks, the room and the number of inks.
pub spec fn is_allowed(
  additions: [Weight],
  batch: Batch,
  names: [Text],
  room: Int,
  max_inks: Int,
) -> Bool {
  (every added in additions { added.grams > 0 and names.has(added.ink) })
    and additions.sum(added => added.grams) <= room
    and batch.weights.size + additions.count(added => batch.lacks(added.ink)) <= max_inks
}

fn weights_of(names: [Text], grams: [Int]) -> List<Weight> {
  require names.size == grams.size

  claim every weight in result { weight.grams > 0 and names.has(weight.ink) }
  claim if grams.all(each => each >= 0) { result.sum(weight => weight.grams) == grams.sum() }
  claim every batch: Batch {
    result.count(weight => batch.lacks(weight.ink)) <= names.count(name => batch.lacks(name))
  }

  weights = List.filled_by(names.size, at => Weight { ink: names[at], grams: grams[at] })
  weights.filter(weight => weight.grams > 0)
}
