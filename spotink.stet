// Finds recipes that match a spot colour from a print shop's own base inks.

pub module

import ./src/recipe

pub type Recipe = recipe.Recipe
pub type Portion = recipe.Portion
pub type BadRecipe = recipe.BadRecipe
