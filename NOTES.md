# Notes

## Open questions
None.

## Rules that must always hold
1. A recipe's parts are never negative, and add up to exactly 1000.
2. No recipe or corrected batch that I'm given has more inks than I allowed. A search only uses, and a correction only adds, inks that I let it choose from.
3. Each error that I'm told belongs to the very parts or grams beside it, which are what I'll weigh out.
4. A recipe with an ink that lacks a measurement is refused, and I'm told which ink and which wavelength. Good input is never refused.
5. A predicted colour is the one that Kubelka-Munk theory and the CIE's tables give.
6. I'm not given a visibly worse match than my inks can make, within a search's minimum or a correction's room. The exceptions are the rare misses, mostly with strong inks or a colour that's out of reach, whose measured limits are in README.md.
7. A correction only adds. The resulting batch is exactly the old one plus the additions, which never exceed the room.
8. My minimum applies to recipes, and never to what I'm told to add to a pot. No recipe that a search or a correction gives me has an ink with fewer parts.
9. At any minimum, no listed recipe has all the inks of another listed recipe that's at least as close.
10. Whether two recipes, or two batches, are equal depends only on how much of each ink they have.

## Other rules
These are the rules that neither SPEC.md nor README.md gives.

Measurements and colour:
- A reading at a wavelength that isn't sampled is ignored, whatever its value. A gap is never filled in from its neighbours.
- A K or S is out of range if it's negative or not a number, or if it's above 1e150 once multiplied by the thickness.
- Ink names are compared exactly.
- Inks mix in proportion to their parts, with no correction for density or for the film's surface gloss.
- The visible wavelengths are 380 to 780 nm. To find a colour, reflectance is summed over them every 5 nm, and is taken to be linear between samples and level beyond them.

Searches:
- A search returns the closest recipes however far off they are.
- The minimum can make a search return fewer recipes than were asked for. A set isn't listed if it has too many inks for each to have the minimum, or if the minimum keeps it from coming closer than some of its inks do.
- The cost rule only orders the results. It's called once for each set of inks that could be listed.

Corrections:
- If both the inks to choose from and the batch have a bad ink, the refusal names the first of those to choose from.
- A resulting batch keeps the old one's order, and its new inks go last. Additions are in the order of the inks to choose from, and a recipe to file is in the library's.

Recipes to file:
- Each ink's share is rounded down, and there's a spare part for each of the largest remainders. A tie goes to the ink that's earlier in the library.
- The minimum only changes that recipe if it gives an ink some parts, but too few. Once the short inks are raised or left out, the others' shares of the rest are rounded in the same way, and any that this takes below the minimum is held at it.
- If inks of equal weight can't all have the minimum, the later in the library is left out. The heaviest ink always stays. If all that stay were short, they share the 1000 parts by their weights, with none below the minimum.
