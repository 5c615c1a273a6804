# Notes

## Open questions
- **Is a rare miss of a reachable colour worth a slower search?** With three or more inks the search isn't exhaustive, and with strong inks it breaks rule 6 now and then (README.md says how often). Here that's allowed, to keep searches quick. There are two causes:
  - Where one part in a thousand makes a visible difference, rounding each ink down and up can leave an error of up to about 2. Trying ten more whole parts each way removed those misses in a trial, but made some searches about five times as slow.
  - For a dark colour, every descent can settle on the wrong mixture. With the tests' `pigment`, a print of 610 clear, 270 of (620, 70, 58, 0.5) and 120 of (480, 100, 3, 0) gets an error of 2.4. Only trying every recipe would rule that out, and three inks have half a million.
- **Should a search spend the tolerance to lower the price?** Here it prices only the closest recipe of each set of inks. So for a print of the tests' cyan, with a tolerance of 2, it offers 1000 cyan and never 925 cyan + 75 clear, which is within the tolerance and cheaper if clear is. The alternative is to search the parts for price too, which would call the cost rule many times for each set.
- **What should a search do when an ink that it may use lacks a measurement?** The spec refuses the recipe, and says nothing of the search. Here the whole search is refused, naming the ink and the wavelength, since skipping the ink could hide the best recipe. The caller can search again without it.
- **What is drift?** Here it's how far a recipe moves against the swatch when the light changes, so a recipe with the swatch's own spectrum has none. The plain difference under the second light is reported beside it.
- **Should reflectance above 1 be accepted?** Brightened paper can read above 1 in the blue, but Kubelka-Munk theory doesn't cover fluorescence, and a number above 1 may be a percentage. Here it's refused, so such paper has to be measured with a UV filter.
- **Does the search have to find the smallest error when nothing comes close?** For a swatch that's far beyond the inks' reach, CIEDE2000 can score a near grey of the wrong hue better than a duller colour of the right one, since it was made for small differences. The search sometimes misses such a minimum, which breaks rule 6 if that's judged by the number alone. Here that's allowed, since neither recipe is a match, and more starts would slow every search.

## Rules that must always hold
1. A recipe's parts are never negative, and add up to exactly 1000.
2. A recipe that I'm given uses no more inks than I allowed, and only inks that I let it choose from.
3. The error that I'm told is the error of the parts that I'll weigh out.
4. A recipe with an ink that lacks a measurement is refused, and I'm told which ink and which wavelength. Good input is never refused.
5. A predicted colour is the one that Kubelka-Munk theory and the CIE's tables give.
6. I'm not given a visibly worse match than my inks can make.

## Other rules
- A reading at a wavelength that isn't sampled is ignored, whatever its value. A gap is never filled in from its neighbours.
- The paper and the swatch need a reading at every sampled wavelength, as an ink does. Two readings at one sampled wavelength are refused.
- A K or S that's negative or not a number, or that's above 1e150 once multiplied by the thickness, refuses the whole library. A missing one only refuses what uses that ink.
- If an ink has several gaps, the refusal names the shortest wavelength. If several inks have gaps, it names the first in the recipe, or in the inks to choose from.
- An ink with 0 parts is dropped from a recipe, so it doesn't count as used and isn't refused.
- Ink names are compared exactly, and no two inks may share one.
- Inks mix in proportion to their parts, with no correction for density or for the film's surface gloss.
- To find a colour, reflectance is taken to be linear between samples and level beyond them, and is summed every 5 nm from 380 to 780 nm. At least one sampled wavelength has to be in that range.
- A search returns the closest recipes however far off they are. It may return fewer than were asked for, since a set of inks that does best without one of them isn't listed.
- The cost rule only orders the results. It's called once for each set of inks, on that set's closest recipe, and the parts aren't adjusted to lower the price.
