// What to add to a batch, and how that's judged from the batch's drawdown.

import ./batch { Batch, Weight }
import ./colour { Lab, Offset }
import ./recipe { Recipe }
import ./spectrum { Spectrum }
import ./target { Booth, Colours, Match }

pub data Correction {
  // The grams to add of each ink. This is empty for the batch as it is.
  additions: List<Weight>,

  // The batch once they're added.
  batch: Batch,

  // What's expected of that batch. These mean what a Match's do.
  colour: Lab,
  error: F64,
  second_error: F64,
  drift: F64,

  // The batch rounded to a recipe for repeat orders, which meets the minimum, and what's expected
  // of those rounded parts.
  to_file: Match,
}

// A batch's test print in a target's booth: the colours that it has, and those that were predicted.
pub type Drawdown<n> { pub readonly booth: Booth<n>, measured: Colours, predicted: Colours }

pub fn Drawdown.new<n>(
  booth: Booth<n>,
  measured: Spectrum<n>,
  predicted: Spectrum<n>,
) -> Drawdown<n> {
  Drawdown { booth, measured: booth.colours_of(measured), predicted: booth.colours_of(predicted) }
}

// Moves the drawdown's colours by as much as the prediction has moved. The predictions are
// subtracted first, so that a batch that's left alone has exactly the drawdown's colours.
pub fn Drawdown.expected<n>(self, prediction: Spectrum<n>) -> Colours {
  @measured + (@booth.colours_of(prediction) - @predicted)
}

// Returns how far the expected colour is from the swatch, under just the first light.
pub fn Drawdown.miss<n>(self, prediction: Spectrum<n>) -> Offset {
  @booth.miss(@measured.first + (@booth.first_colour_of(prediction) - @predicted.first))
}

pub fn Drawdown.judge_recipe<n>(self, recipe: Recipe, prediction: Spectrum<n>) -> Match {
  @booth.judge(recipe, @expected(prediction), 0)
}

pub fn Drawdown.judge<n>(
  self,
  additions: [Weight],
  batch: Batch,
  prediction: Spectrum<n>,
  to_file: Match,
) -> Correction {
  colours = @expected(prediction)
  errors = @booth.errors_of(colours)
  Correction {
    additions,
    batch,
    colour: colours.first,
    error: errors.first,
    second_error: errors.second,
    drift: errors.drift,
    to_file,
  }
}
