# Notes

## Open questions
SPEC.md leaves these open. Each says what the program does today.

- **May a shared interval be wider than the overlap?** No. Every horizon that it names has to run through all of it, and every horizon that reaches into it has to be named. A loose interval could hide a mistyped depth. So where three horizons overlap by stages, the card declares each stage.
- **Which horizon is "the one above" after a lens,** a horizon that lies wholly inside another? The one that reaches deepest. With A at 0-50 and B shared with it at 20-30, the next starts at 50.
- **Must a profile start at the surface?** Yes. A first horizon that starts below 0 leaves a gap, and there are no depths above 0, so litter is measured from its own top.
- **Is a card wrong if its horizons are typed out of order?** No. They're sorted by their tops, and then checked.
- **Are labels such as Bt abbreviations?** No. They're names, and are kept as they're typed.

## Rules that always hold
1. A converted profile runs from the surface down, with no gap.
2. Horizons overlap only inside a shared interval that the card declares, and that names just the horizons that are there.
3. My depths come out as I wrote them. None is moved or rounded, and no horizon is added or lost.
4. An abbreviation is expanded only if my glossary gives it exactly one meaning there. Otherwise the card is rejected.
5. A card that keeps the rules converts, whatever is wrong with the other cards.
6. Every rejected card is reported, with the line and column of what's wrong.
