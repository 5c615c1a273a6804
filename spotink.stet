// Finds recipes that match a spot colour from a print shop's own base inks. Start with a Kitchen.

pub module

import ./src/batch
import ./src/colour
import ./src/correction
import ./src/kitchen
import ./src/light
import ./src/measurements
import ./src/options
import ./src/recipe
import ./src/refusal
import ./src/spectrum
import ./src/target

pub type Kitchen<n> = kitchen.Kitchen<n>
pub type SearchOptions = options.SearchOptions

pub type Reading = measurements.Reading
pub type InkReading = measurements.InkReading
pub type Ink = measurements.Ink

pub type Subject = refusal.Subject
pub type Refusal = refusal.Refusal

pub type Recipe = recipe.Recipe
pub type Portion = recipe.Portion
pub type BadRecipe = recipe.BadRecipe

pub type Batch = batch.Batch
pub type Weight = batch.Weight

pub type Spectrum<n> = spectrum.Spectrum<n>
pub type Illuminant = light.Illuminant
pub type Lab = colour.Lab

pub type Target = target.Target
pub type Match = target.Match
pub type Correction = correction.Correction
