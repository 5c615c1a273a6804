// Rounds a batch to the recipe that's filed for repeat orders.

import ./batch { Batch, Weight }
import ./recipe { Portion, Recipe, total_parts }

// Rounds a batch to a recipe in which each ink has at least the minimum. `library` has the names
// of all the inks, in the order that settles a tie and that the recipe has.
pub fn recipe_to_file(batch: Batch, library: [Text], minimum: Int = 1) -> Recipe {
  require 1 <= minimum <= total_parts

  claim every portion in result.portions { not batch.lacks(portion.ink) }
  claim result.meets(minimum)

  weights = batch.weights.sorted_by(
    weight => library.find(weight.ink) else panic("the ink is in the library")
  )
  prove every weight in weights { not batch.lacks(weight.ink) }
  var portions = share_out(weights, total_parts)
  if portions.any(portion => 0 < portion.parts < minimum) {
    portions =
      share_with_minimum(inks_to_keep(weights, minimum), short_inks(portions, minimum), minimum)
  }

  Recipe(portions) catch e { panic("a batch's rounded shares are a recipe, but {e}") }
}

// Rounds each ink's share of the parts down, and gives the spare ones to the largest remainders.
fn share_out(weights: [Weight], parts: Int) -> List<Portion> {
  claim result.size == weights.size
    and every at, portion in result { portion.ink == weights[at].ink }

  total = weights.sum(weight => weight.grams)
  var portions =
    weights.map(weight => Portion { ink: weight.ink, parts: weight.grams * parts / total })

  spare = parts - portions.sum(portion => portion.parts)
  var places = List.filled_by(weights.size, at => at)
  places.sort_by(at => -(weights[at].grams * parts % total))
  for at in places[..spare] { portions[at].parts += 1 }
  portions
}

fn short_inks(portions: [Portion], minimum: Int) -> List<Text> {
  portions.filter(portion => portion.parts < minimum).map(portion => portion.ink)
}

// Leaves out the inks whose shares are nearer to 0 than to the minimum, and then the lightest until
// each can have the minimum. The heaviest ink always stays.
fn inks_to_keep(weights: [Weight], minimum: Int) -> List<Weight> {
  claim every weight in result { weights.has(weight) }

  total = weights.sum(weight => weight.grams)
  preferred = weights.count(weight => 2 * weight.grams * total_parts >= minimum * total)
  heaviest_first = weights.sorted_by(weight => -weight.grams)
  kept = heaviest_first[..preferred.clamp(1, total_parts / minimum)]
  weights.filter(weight => kept.has(weight))
}

// Holds the inks that are `short` at the minimum, and shares the other parts among the rest. If
// that leaves more inks short, they're held too.
fn share_with_minimum(weights: [Weight], short: [Text], minimum: Int) -> List<Portion> {
  claim result.size == weights.size
  claim every at, portion in result { portion.ink == weights[at].ink and portion.parts >= minimum }

  var free = weights.filter(weight => not short.has(weight.ink))

  // If every ink is short, they have to make up the whole between them.
  if free.is_empty() { free = copy weights }
  loop {
    decreases free.size

    shares = share_out(free, total_parts - minimum * (weights.size - free.size))
    newly_short = short_inks(shares, minimum)
    if newly_short.is_empty() {
      return weights.map(weight => Portion {
        ink: weight.ink,
        parts: shares.first_where(share => share.ink == weight.ink)?.parts else minimum,
      })
    }

    free.retain(weight => not newly_short.has(weight.ink))
  }
}
