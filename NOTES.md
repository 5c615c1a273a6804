# Notes

## Open questions
None.

## Rules that must always hold
1. A recipe's parts are never negative, and add up to exactly 1000.
2. A recipe that I'm given uses no more inks than I allowed, and only inks that I let it choose from.
3. The error that I'm told is the error of the parts that I'll weigh out.
4. A recipe with an ink that lacks a measurement is refused, and I'm told which ink and which wavelength. Good input is never refused.
5. A predicted colour is the one that Kubelka-Munk theory and the CIE's tables give.
6. I'm not given a visibly worse match than my inks can make within my minimum, apart from a search's rare misses with strong inks or with a colour that's out of reach. README.md has their measured limits. A correction is sought as carefully, and when it misses a colour that's far out of reach, more room can give a worse answer.
7. A correction only adds. The resulting batch is exactly the old one plus the additions, which never exceed the room.
8. A correction never has more inks than I allowed, or adds one that I didn't offer.
9. Each error that I'm told of a correction belongs to the very grams, or filed parts, beside it.
10. No recipe that a search or a correction gives me has an ink with fewer parts than my minimum.
11. The minimum never changes what I'm told to add to a pot.
12. At any minimum, no listed recipe has all the inks of another listed recipe that's at least as close.
13. Whether two recipes, or two batches, are equal depends only on how much of each ink they have.

## Other rules
- A reading at a wavelength that isn't sampled is ignored, whatever its value. A gap is never filled in from its neighbours.
- The paper and the swatch need a reading at every sampled wavelength, as an ink does. Two readings at one sampled wavelength are refused.
- A K or S that's negative or not a number, or that's above 1e150 once multiplied by the thickness, refuses the whole library. A missing one only refuses what uses that ink.
- If an ink has several gaps, the refusal names the shortest wavelength. If several inks have gaps, it names the first in the recipe, or in the inks to choose from.
- An ink with 0 parts is dropped from a recipe, so it doesn't count as used or as repeating an ink, and isn't refused.
- Ink names are compared exactly, and no two inks may share one.
- Inks mix in proportion to their parts, with no correction for density or for the film's surface gloss.
- To find a colour, reflectance is taken to be linear between samples and level beyond them, and is summed every 5 nm from 380 to 780 nm. At least one sampled wavelength has to be in that range.
- A search returns the closest recipes however far off they are. It may return fewer than were asked for, since a set isn't listed if some of its inks come as close without the others, even where it's the minimum that holds the set back. Nor is a set with too many inks for each to have the minimum.
- The cost rule only orders the results. It's called once for each set of inks that could be listed, on that set's closest recipe, and the parts aren't adjusted to lower the price.
- A correction's expected Lab colour under each light is the drawdown's, plus the prediction for the new weights' exact proportions, minus that for the old. It isn't limited to colours that can exist.
- Each set of added inks gives its closest correction, and the lighter of two with equal errors. It's left out unless it's closer than each that adds only some of its inks, or none. Adding nothing is always a candidate.
- In a kitchen of six or seven inks, with five allowed, a correction takes two seconds at most on four cores, however much room it has.
- Corrections come in order of error. Equal errors tie, and so do all that are no larger than the tolerance, which is measured from 0, or at most 0.1 above the smallest. A tie goes to fewer added inks, then fewer added grams, then the smaller error.
- A recipe to file has each ink's share rounded down, and a spare part for each of the largest remainders. A tie goes to the ink that's earlier in the library.
- If that gives an ink some parts but fewer than the minimum, it's raised to the minimum when its exact share is at least half of that, and is otherwise left out. The inks that weren't short share the rest by their weights, rounded in the same way, and any that this takes below the minimum is held at it.
- If there are too many inks for each to be filed with the minimum, the lightest are left out, and of equal ones the later in the library. The heaviest always stays. If all that stay were short, they share the 1000 parts by their weights, with none below the minimum.
- An ink of 0 grams is dropped from a batch, and doesn't count as repeating an ink. A batch is refused if it's then empty, has a negative weight, repeats an ink or has more inks than allowed. So are negative room, a batch and room of over 10,000,000 g, and whatever a search would refuse.
- A batch's inks are checked as a recipe's are, even those that may not be added, and the drawdown is checked as a swatch is.
- If both the inks to choose from and the batch have a bad ink, the refusal names the first of those to choose from.
- A resulting batch keeps the old one's order, and its new inks go last. Additions are in the order of the inks to choose from, and a recipe to file is in the library's.
