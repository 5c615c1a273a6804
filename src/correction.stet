// What to add to a batch, and how that's judged from the batch's drawdown.

import ./batch { Batch, Weight }
import ./colour { Lab, Offset, to_six_places }
import ./recipe { Recipe }
import ./spectrum { Spectrum }
import ./target { Booth, Colours, Match }

pub data Correction {
  // The grams to add of each ink. This is empty for the batch as it is.
  additions: List<Weight>,

  // The batch once they're added.
  batch: Batch,

  // What's expected of that batch. These mean what a Match's do.
  colour: Lab,
  error: F64,
  second_error: F64,
  drift: F64,

  // The batch rounded to a recipe for repeat orders, which meets the minimum, and what's expected
  // of those rounded parts.
  to_file: Match,
}

// A batch's test print in a target's booth: the colours that it has, and those that were predicted.
pub type Drawdown<n> { pub readonly booth: Booth<n>, measured: Colours, predicted: Colours }

pub fn Drawdown.new<n>(
  booth: Booth<n>,
  measured: Spectrum<n>,
  predicted: Spectrum<n>,
) -> Drawdown<n> {
  Drawdown { booth, measured: booth.colours_of(measured), predicted: booth.colours_of(predicted) }
}

// Moves the drawdown's colours by as much as the prediction has moved. The predictions are
// subtracted first, so that a batch that's left alone has exactly the drawdown's colours.
pub fn Drawdown.expected<n>(self, prediction: Spectrum<n>) -> Colours {
  @measured + (@booth.colours_of(prediction) - @predicted)
}

// Returns how far the expected colour is from the swatch, under just the first light.
pub fn Drawdown.miss<n>(self, prediction: Spectrum<n>) -> Offset {
  @booth.wanted.offset_to(@measured.first + (@booth.light.colour_of(prediction) - @predicted.first))
}

pub fn Drawdown.judge_recipe<n>(self, recipe: Recipe, prediction: Spectrum<n>) -> Match {
  @booth.judge(recipe, @expected(prediction), 0)
}

pub fn Drawdown.judge<n>(
  self,
  additions: [Weight],
  batch: Batch,
  prediction: Spectrum<n>,
  to_file: Match,
) -> Correction {
  colours = @expected(prediction)
  errors = @booth.errors_of(colours)
  Correction {
    additions,
    batch,
    colour: colours.first,
    error: errors.first,
    second_error: errors.second,
    drift: errors.drift,
    to_file,
  }
}

// Errors that are within this of the smallest tie with it.
const tie_margin = 0.1

// Returns the best corrections in order, leaving out any that does no better than a simpler one.
// Each candidate has to add a different set of inks.
pub fn shortlist(
  take candidates: List<Correction>,
  count: Int,
  tolerance: F64,
) -> List<Correction> {
  claim if count >= 1 { 1 <= result.size <= count }
  claim every found in result {
    any candidate in old candidates { identical(found, candidate) }
  }

  smallest = candidates.map(found => found.error).min() else panic("adding nothing is a candidate")
  tied_up_to = max(tolerance, to_six_places(smallest + tie_margin))
  candidates.sort_by(found => rank(found, tied_up_to))

  // Whatever makes a correction needless ranks ahead of it. If that was left out too, then
  // something that was kept makes them both needless.
  var kept = List<Correction>()
  for found in take candidates {
    if kept.size >= count { break }
    if not kept.any(simpler => simpler.makes_needless(found)) { kept.push(found) }
  }

  kept
}

fn rank(found: Correction, tied_up_to: F64) -> (F64, Int, Int, F64) {
  grams = found.additions.sum(added => added.grams)
  (max(found.error, tied_up_to), found.additions.size, grams, found.error)
}

// Says whether this correction is as close as the other, and adds no ink that the other doesn't.
fn Correction.makes_needless(self, other: Correction) -> Bool {
  @error <= other.error
    and @additions.all(added => other.additions.any(theirs => theirs.ink == added.ink))
}
