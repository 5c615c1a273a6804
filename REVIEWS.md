# Reviews

## 2027-01-07, of 7f302ad
Two bugs were found. Neither gives a false error or breaks a proved rule.

The inputs use tests/shop.tests. "The shop" is `kitchen_of(base_inks())`, "white" is `pigment("white", 550, 50, 0, 10)`, and a print is `print_of(kitchen, recipe)`. Options are the defaults unless given. Times are from `stet build`, on four cores.

### Bug 1. A correction with tonnes of room can take about a minute, with only six or seven inks
| Kitchen | Batch | Drawdown | Swatch | Room | `max_inks` 4 | `max_inks` 5 |
|-|-|-|-|-|-|-|
| The shop and white | 3,800,000 g white + 1,200,000 g clear | `flat(0.926)` | `flat(0.93)` | 5,000,000 g | 0.15 s | **50 s** |
| The shop and white | 60 g cyan + 940 g clear | its own print | `flat(0.85)` | 9,999,000 g | 0.05 s | **72 s** |
| The shop | 4,200,000 g clear + 50,000 g black + 750,000 g orange | its own print | the print of 130 orange + 860 cyan + 10 magenta | 5,000,000 g | 0.06 s | **40 s** |

- **Right:** a second or two at most. README.md gives 2 s for five tonnes with room for five more and 5 inks allowed, and that's with 20 inks at 36 wavelengths. These have 6 or 7 inks at 16, and are within the limits.
- **Seen:** the times above. In the first two rows, the best correction is the same as with 4 inks allowed. In the first, the batch is only 0.10 off, and the answer is to add nothing.
- **How often:** of 6,500 random corrections in these kitchens and README.md's, with a tonne or more of room, 29 took over 2 s and 10 took over 12 s, with three running at once. All of those 10 allowed 5 inks. Of 3,000 batches that were near their targets, 1 took over 12 s.

### Bug 2. At a minimum of 1, a search lists sets of inks that the docs rule out, and a minimum of 2 then loses the cheapest recipe
Search the shop for the print of 410 yellow + 590 black, with 3 inks and a tolerance of 1. Price a recipe at its parts that aren't clear.

| Minimum | First | Second |
|-|-|-|
| 1 | 378 clear + 167 yellow + 455 black, error 0.077, price 622 | 410 yellow + 590 black, error 0, price 1000 |
| 2 | 410 yellow + 590 black, error 0, price 1000 | 73 cyan + 702 black + 225 orange, error 2.42, price 1000 |

- **Right:** the same list at both minimums, since every ink in these recipes has far more than 2 parts. As the docs stand, that's the second row. README.md says "A set isn't listed if some of its inks come as close without the others", and NOTES.md says that this is "as at a minimum of 1".
- **Seen:** at 1, clear + yellow + black is listed, though yellow + black is closer. Nor is it that set's closest recipe, since 2 clear + 409 yellow + 589 black has an error of 0.004. At 2 it's gone, so a minimum that the recipe easily meets makes the first result 61% dearer.
- **How often:** for 25 of 600 prints of two inks, searched as above, the first recipe met a minimum of 2, and was over 10% cheaper than the first one with that minimum.
- A smaller case: add a copy of cyan to README.md's kitchen, and search for its target with 4 inks. The third result is 483 clear + 285 yellow + 116 cyan + 116 of the copy, with just the error of the first. At a minimum of 2 it isn't listed.
- **The owner has a choice here.** The ticket says that every answer at 1 stays as it is, and the cheap recipe is one that a shop would want. NOTES.md's second open question assumes that such sets are never listed today, which isn't so.

### For the owner to decide
These follow the docs, but could hurt a user.
- **Should a recipe to file that's far from its batch be refused or flagged?** Only `to_file.error` shows it. A perfect batch of 483 g clear + 285 g yellow + 232 g cyan, in README.md's kitchen with a minimum of 400, is filed as 600 clear + 400 yellow, 26 away. It can happen with no minimum too, which README.md doesn't warn of: 20,000 g clear + 9 g of `pigment("black", 550, 900, 300, 0.05)` is filed as 1000 clear, 6 away.
- **Should a correction give the least that's close enough?** Each set of inks gives only its closest, however heavy. For README.md's kilogram with room for 5,000 g, the second correction adds 4,259 g to be 0.0006 closer than the first, which adds 269 g.
- **Should an expected colour be limited to what can be printed?** In README.md's kitchen, take 800 g clear + 200 g cyan, a drawdown of 0.80, 0.70 and 0.30, a swatch of 0.95 throughout and room for 5,000 g. Adding 5,000 g clear is expected to give a lightness of 96.8, though the bare paper's is 93.8 and neither ink can lighten it.

### Tried, with nothing wrong
All of it went through a caller that isn't committed. The model was written separately from the textbook's Kubelka-Munk and CIEDE2000 formulas, and shares the package's CIE tables.
- 1,500 searches for known prints, under all five lights, on uneven paper, with minimums from 1 to 333. Each was matched to within 0.3, and every error and second error agreed with the model to six places.
- 1,500 searches of three inks against every recipe that meets the minimum, and 3,000 corrections against every gram of up to 100 g of room. None was more than 0.03 off the best, and the minimum never changed an addition.
- 1,200 corrections that had a known exact answer, with room for up to 100 times the batch. Each came within 0.05.
- 20,000 recipes to file, checked for which inks are kept, raised and left out.
- 9,000 searches and corrections with twin, ready-mixed, opaque and very strong inks, black or white paper and odd swatches. None panicked, though 11 corrections were stopped after 10 s (bug 1).
- Searches of up to 12 of 12 inks (under 5 s), README.md's example from another project, and the demo.

## 2027-01-07, second review, of 03f8e96
No new bug was found. The code hasn't changed since the review above, so its two bugs are still open. The inputs are written as they are there.

### For the owner to decide
None of these breaks a rule outright, but each could hurt a user. The worst is first.
- **Should a match that's far off be flagged, or ranked in another way?** For a magenta that's out of reach, the first recipe is a greenish grey. Search the shop for the print of 500 magenta + 500 clear, with 3 inks, choosing from all but magenta. The first is 869 clear + 29 cyan + 102 black, whose Lab is (55, -4, -4) against the swatch's (55, 74, -49). Its error is only 13.75, while a plainer grey, 889 clear + 111 black, has 29.19. That's what CIEDE2000 gives, and a separate model agrees, but the formula is meant for small differences. Corrections do it too, as in the next case. README.md doesn't warn that a large error can rank colours wrongly.
- **Are a correction's misses still rare enough, when the colour is out of reach?** Rule 6 allows them and points to README.md's limits. For two or three inks and room for up to 500 g, those are 1 miss of over 0.1 in 13,000 trials, by 3, with a batch of 2 g. In the shop, with batches of about 200 to 1,000 g and unrelated swatches, there were 75 in 20,000. Of those, 45 were by over 1, and the worst was by 15.5. Wherever the miss was over 0.5, the best was itself over 13 away.
  - So more room can give a worse answer. Take 960 g clear + 40 g yellow + 10 g cyan, with its own print as the drawdown, the print of 260 yellow + 710 magenta + 30 clear as the swatch, and black and cyan to choose from. With room for 250 g, the first correction adds 174 g black + 38 g cyan, with an error of 16.42. With 300 g or 500 g, it adds 191 g black, with 31.94. Both give a grey.
- **Should README.md's times allow for greys?** It gives 40 s for 6 of 24 inks. In test/large_library.stet's kitchen, that script's first print took 43 s with 6 inks allowed, but a swatch of 0.18 at every wavelength took **253 s**, and one of 0.05 took 172 s. With 5 allowed, they took 7 s, 28 s and 24 s. Also, a minimum can cost more than "about a quarter longer". With all of 12 inks allowed and the bare paper as the swatch, a minimum of 2 took 15 s, where 1 took 7 s.
- **Should a line of 0 parts count as repeating an ink?** `Recipe(…)` refuses 1000 clear + 0 cyan + 0 cyan, saying "cyan is in the recipe twice", while `Batch(…)` accepts the same lines in grams. README.md allows that refusal, but NOTES.md says that an ink with 0 parts "is dropped from a recipe" and "isn't refused". A form with two unused rows would meet it.
- **Should recipes with the same parts be equal?** `==` depends on their order, and a search's order is that of the inks to choose from, which the docs don't say. README.md's search gives 483 clear + 285 yellow + 232 cyan. With `inks: ["cyan", "yellow", "clear"]` it gives the same parts in reverse, and the two aren't equal. A shop that looks for a recipe in its files this way would miss it.

### Tried, with nothing wrong
All of it went through callers that aren't committed. The reference was a separate model with a different optimiser (differential evolution), which shares the package's CIE tables.
- 1,500 searches and corrections at a minimum of 1, against the code from before the ticket (ef649ce). Every list was identical, and the total time was the same.
- 1,600 searches for neutral and nearly neutral greys, where hue has no direction. None was more than 0.24 above the reference.
- 75,000 corrections that had a known exact answer, with only two to four inks offered, and in a quarter of them just enough room. Each came within 0.3, and its error agreed with the model.
- 20,000 corrections towards a variation on the batch's own recipe, and 1,500 with very strong inks. One was more than 0.4 above the reference, and its best was 38 away.
- Batches of up to eight inks and 200 kg (each under 0.4 s), and kitchens of 31, 401 and 2,048 wavelengths.
- The same 1,000 calls twice, which gave the same answers. With the inks reordered, the smallest error changed only for two corrections that were 45 or more away.
- From another project: cost rules that call `assess` or `search` or fail with a `Refusal`, an infinite tolerance, and the largest `count`. Nothing panicked in any of this.
