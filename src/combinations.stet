// Tries every combination of inks, up to a given size.

import parallel
import ./batch { Batch, Weight }
import ./colour { Offset, to_six_places }
import ./dosing { Dose, Pot, best_dose }
import ./recipe { Portion, Recipe, total_parts }
import ./rounding { Fit, best_fit }

// Returns the closest recipe that was found for each set of inks, with at least `minimum` parts of
// each. A set may have none if it does as well without one of its inks. `miss_of` takes places in
// `names`, and an amount for each.
pub fn closest_recipes(
  names: [Text],
  max_inks: Int,
  minimum: Int,
  miss_of: pure fn([Int], [F64]) -> Offset,
) -> List<Recipe> {
  require 1 <= minimum <= total_parts

  claim every recipe in result { recipe.portions.size <= max_inks }
  claim every recipe in result { is_made_from(recipe, names) }
  claim every recipe in result { recipe.meets(minimum) }
  claim if max_inks >= 1 and names.size >= 1 { result.size >= 1 }

  // At a minimum of 1, a combination's fit may leave inks out, and so compete with a smaller
  // combination's. Above that, there's a gap between 0 and the minimum that a descent can't cross.
  // So a fit keeps all of its inks, and most fits are no closer than a smaller combination's. Those
  // are dropped at once, which saves the search from judging them.
  floor = if minimum == 1 { 0 } else { minimum }
  var closest = Map<List<Text>, Candidate>(), smallest_errors = Map<List<Int>, F64>()
  var combinations: List<List<Int>> = [[]]
  for size in 0..min(min(max_inks, names.size), total_parts / minimum) {
    invariant if size == 0 { combinations == [[]] } else { closest.size >= 1 }
    invariant every inks in combinations { inks.size == size }
    invariant every _, kept in closest { kept.recipe.portions.size <= max_inks }
    invariant every _, kept in closest { is_made_from(kept.recipe, names) }
    invariant every _, kept in closest { kept.recipe.meets(minimum) }

    combinations = with_one_more(combinations, names.size)
    fits = parallel.map(
      combinations,
      inks => best_fit(inks.size, floor, amounts => miss_of(inks, amounts)),
    )
    for at, inks in combinations {
      invariant closest.size >= 1 or (size == 0 and at == 0)

      if floor > 0 and not needs_every_ink(inks, fits[at], edit smallest_errors) { continue }
      recipe = recipe_of(inks.map(ink => names[ink]), fits[at])
      prove is_made_from(recipe, names)
      used = recipe.portions.map(portion => portion.ink)
      if closest.get(used) is some(kept) and kept.error <= fits[at].error { continue }
      closest[used] = Candidate { recipe, error: fits[at].error }
    }
  }

  closest.map((_, kept) => kept.recipe)
}

// Says whether a combination's fit is closer than each that has only some of its inks. For each
// combination so far, `smallest_errors` has the smallest error with all or some of its inks, and
// this one is added to it.
fn needs_every_ink(inks: [Int], fit: Fit, edit smallest_errors: Map<List<Int>, F64>) -> Bool {
  claim if inks.size == 1 { result }

  error = to_six_places(fit.error)
  without_one = List.filled_by(inks.size, at => inks[..at] + inks[at + 1..])
  rivals = without_one.filter_map(fewer => smallest_errors.get(fewer))
  smallest_errors[inks] = (rivals + [error]).min() else panic("there's an error")
  inks.size == 1 or rivals.all(rival => error < rival)
}

pub spec fn is_made_from(recipe: Recipe, names: [Text]) -> Bool {
  every portion in recipe.portions { names.has(portion.ink) }
}

data Candidate { recipe: Recipe, error: F64 }

// Returns the closest additions that were found for each set of inks, starting with the empty set.
// A set has none if it did best without one of its inks. `miss_of` takes places in `names`, and the
// grams to add of each.
pub fn closest_additions(
  batch: Batch,
  names: [Text],
  room: Int,
  max_inks: Int,
  miss_of: pure fn([Int], [F64]) -> Offset,
) -> List<List<Weight>> {
  require room >= 0, batch.weights.size <= max_inks

  claim result.size >= 1
  claim every additions in result { is_allowed(additions, batch, names, room, max_inks) }

  held = names.map(name => batch.grams_of(name))
  max_new_inks = max_inks - batch.weights.size

  // As in a search, a dose may leave inks out, and so compete with a smaller combination's.
  var closest = Map<List<Text>, Addition>()
  var combinations: List<List<Int>> = [[]]

  // Each added ink takes at least a gram of the room.
  for _ in 0..min(room, names.size) {
    invariant every _, kept in closest { is_allowed(kept.weights, batch, names, room, max_inks) }

    combinations = with_one_more(combinations, names.size)
    combinations.retain(inks => inks.count(ink => held[ink] == 0) <= max_new_inks)
    doses = parallel.map(combinations, inks => {
      pot = Pot { grams: batch.total_grams(), held: inks.map(ink => held[ink]), room }
      best_dose(pot, grams => miss_of(inks, grams))
    })

    for at, inks in combinations {
      invariant every _, kept in closest { is_allowed(kept.weights, batch, names, room, max_inks) }

      weights = weights_of(inks.map(ink => names[ink]), doses[at])
      prove doses[at].room == room and doses[at].grams.size == inks.size
      prove inks.count(ink => held[ink] == 0) <= max_new_inks
      prove inks.map(ink => names[ink]).count(name => batch.lacks(name)) <= max_new_inks
      prove every weight in weights { weight.grams > 0 and names.has(weight.ink) }
      prove weights.sum(weight => weight.grams) <= room
      used = weights.map(weight => weight.ink)
      if used.is_empty() { continue }
      if closest.get(used) is some(kept) and not doses[at].is_better_than(kept.dose) { continue }
      closest[used] = Addition { weights, dose: doses[at] }
    }
  }

  [List<Weight>()] + closest.map((_, kept) => kept.weights)
}

// Says whether these only add, and keep to the inks, the room and the number of inks.
pub spec fn is_allowed(
  additions: [Weight],
  batch: Batch,
  names: [Text],
  room: Int,
  max_inks: Int,
) -> Bool {
  (every added in additions { added.grams > 0 and names.has(added.ink) })
    and additions.sum(added => added.grams) <= room
    and batch.weights.size + additions.count(added => batch.lacks(added.ink)) <= max_inks
}

data Addition { weights: List<Weight>, dose: Dose }

fn weights_of(names: [Text], dose: Dose) -> List<Weight> {
  require names.size == dose.grams.size

  claim every weight in result { weight.grams > 0 and names.has(weight.ink) }
  claim result.sum(weight => weight.grams) <= dose.room
  claim every batch: Batch {
    result.count(weight => batch.lacks(weight.ink)) <= names.count(name => batch.lacks(name))
  }

  weights = List.filled_by(names.size, at => Weight { ink: names[at], grams: dose.grams[at] })
  weights.filter(weight => weight.grams > 0)
}

// Extends each combination by each later ink, so that no set of inks comes up twice.
fn with_one_more(combinations: [List<Int>], ink_count: Int) -> List<List<Int>> {
  claim if combinations == [[]] { result.size == max(ink_count, 0) }
  claim every longer in result {
    any inks in combinations { longer.size == inks.size + 1 }
  }

  var extended = List<List<Int>>()
  for inks in combinations {
    first = if inks.last() is some(last) { last + 1 } else { 0 }
    for ink in first..ink_count { extended.push(inks + [ink]) }
  }

  extended
}

fn recipe_of(names: [Text], fit: Fit) -> Recipe {
  claim result.portions.size <= names.size
  claim is_made_from(result, names)
  claim every portion in result.portions { fit.parts.has(portion.parts) }

  portions = List.filled_by(names.size, at => Portion { ink: names[at], parts: fit.parts[at] })
  Recipe(portions) catch e { panic("a fit of different inks is a recipe, but {e}") }
}
