# Notes

## Open questions
- **What should a search do when an ink that it may use lacks a measurement?** The spec refuses the recipe, and says nothing of the search. Here the whole search is refused, naming the ink and the wavelength, since skipping the ink could hide the best recipe. The caller can search again without it.
- **What is drift?** Here it's how far a recipe moves against the swatch when the light changes, so a recipe with the swatch's own spectrum has none. The plain difference under the second light is reported beside it.
- **Should reflectance above 1 be accepted?** Brightened paper can read above 1 in the blue, but Kubelka-Munk theory doesn't cover fluorescence, and a number above 1 may be a percentage. Here it's refused, so such paper has to be measured with a UV filter.

## Rules that must always hold
1. A recipe's parts are never negative, and add up to exactly 1000.
2. A recipe that I'm given uses no more inks than I allowed.
3. The error that I'm told is the error of the parts that I'll weigh out.
4. A recipe with an ink that lacks a measurement is refused, and I'm told which ink and which wavelength.
5. A predicted colour is the one that Kubelka-Munk theory and the CIE's tables give.
6. I'm not given a visibly worse match than my inks can make.
