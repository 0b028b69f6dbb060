# Notes

## Open questions
None.

## Rules that always hold
1. A converted profile has no gap from its highest top down, and one of its horizons starts at 0.
2. Horizons overlap only inside a shared interval that the card declares, and that names just the horizons that are there.
3. My depths come out as I wrote them, or as exactly 2.54 times that if they're inches, with heights in litter as negative numbers. None is moved or rounded, and no horizon is added or lost.
4. An abbreviation is expanded only if my glossary gives it exactly one meaning there. Otherwise the card is rejected.
5. A card that keeps the rules converts, whatever is wrong with the other cards. Rule 16 is one of those rules.
6. Every rejected card is reported, with the line and column of what's wrong.
7. No meaning from my glossary has `=` in it.
8. A card with an empty or blank quotation in a color, texture or notes never converts.
9. In a converted profile, no two shared intervals have any thickness in common.
10. Nothing in a converted profile lies below an open bottom, and a horizon is marked as continuing just when I typed its `+`.
11. A measurement comes out exactly as I typed it, or its card is rejected.
12. Every depth in the output is in centimeters, whatever its card's units.
13. One card's `units` line never changes another card's answer.
14. A card with a decimal comma after an abbreviation, as in `2,5cm`, never converts.
15. A depth from inches gets a third or a fourth decimal place if it needs one, so 7.25 inches is 18.415 cm, and 0.01 is 0.0254.
16. Below a stray `units` line, no card in that file converts without its own.
17. A file with a zero byte in it never gives exit code 0.
18. A card never converts if a quotation in a color, texture or notes begins with white space.

## Other rules
- A shared interval can't be wider than the overlap. Every horizon that it names has to run through all of it, and every horizon that reaches into it has to be named. So where three horizons overlap by stages, the card declares each stage.
- After a lens, a horizon that lies wholly inside another, "the one above" is the one that reaches deepest. With A at 0-50 and B shared with it at 20-30, the next starts at 50.
- A first horizon that starts below 0 leaves a gap. So does litter that doesn't reach 0, or that has no horizon under it. With none under it, the gap is reported at the depths of the litter that reaches lowest.
- A `shared` line may count down if any of its labels begins with O, L, F or H. Otherwise its depths are taken to be reversed.
- In a message, heights count down as they're typed, and say "above the surface". Depths that say nothing more are below it.
- A `units` line that's late, or a second one, is reported at its start. One that's malformed is reported where it goes wrong, even if it's also late. Either counts as a line that can't be read. `in` and `cm` are lowercase, with no quotes.
- A `units` line under a `card` with no name, or under a card that lacks its `end`, belongs to that card, and isn't stray. Nor is `units: in` or `Units in`, which isn't a `units` line.
- Below a stray `units` line, a card that lacks its own has its other problems reported too, with depths in centimeters. A card whose own is late or malformed isn't told that it lacks one.
- A horizon such as `85+` has no thickness, so it's never reported as an overlap. If it starts too high, that's an open bottom with another horizon reaching deeper. If it starts too low, that's a gap.
- Horizons may be typed in any order. They're sorted by their tops, and then checked.
- Labels such as Bt are names and not abbreviations, and are kept as they're typed.
- `#2 | 20-90 | | |` is a comment, so that a horizon can be struck out. If it was the deepest, the card converts without it, and nothing is reported.
- One malformed line in the glossary stops the whole run, since it may have been a word's second meaning. An ambiguous entry only rejects the cards that use it.
- A glossary line is malformed if its abbreviation differs from an earlier one only by no-break spaces, invisible characters or how an accent is typed.
- A glossary entry with more than one `=` is reported at the second, even if its abbreviation or its meaning is malformed too.
- Only an ordinary space after a `#` makes a meaning malformed. A tab doesn't, and nor does a space at the line's end. A malformed abbreviation is reported instead of a comment or a heading in its meaning.
- A meaning is used as it's written, and isn't expanded again. The same meaning given twice isn't ambiguous.
- A measurement or a Munsell code is ambiguous if the glossary also gives one of its words a meaning in that field, as `N = north` would for `N 4/`. Quoting it settles that. A bracket is part of the word that's looked up, so `N = north` leaves `(N 4/)` alone.
- A code with a chroma above 8, or a value above 10, isn't a Munsell code, so its words are looked up as abbreviations.
- A decimal comma is reported whether or not the glossary has the word before it, and beside any other problem in its field. The digits are 0 to 9. A comma in depths or a label is refused as that line's mistake, and isn't called a decimal comma.
- A quotation is blank if it holds only white space of any kind, such as tabs, no-break spaces or zero-width spaces. One that begins with any of those begins with white space.
- A comment takes a whole line. A `#` later in a line is ordinary text, unless it's in a meaning and has a space after it.
- Only spaces and tabs separate words, so a no-break space is part of a word, in a label or a glossary too.
- Letters from different alphabets are different, so a Cyrillic `с` isn't a second meaning of a Latin `c`.
- A card needs a name that isn't blank, a horizon and its `end`. Text outside any card, or under a `card` with no name, is rejected as a card is, with one problem on its first line, and one more for each stray `units` line. A file with no cards isn't an error.
- A `card` line with more than a name counts as a line that can't be read. Bars count even inside quotes, and a name that ends in `units cm` is only a name.
- A top and a bottom that are equal are refused, even in litter or with a `+`, as in `85-85+`.
- A horizon whose label is `card`, `end`, `shared` or `units`, or begins with `#`, needs it in quotes.
- Profiles come out in the order of their cards, and two cards may have the same name.
- Control characters outside ASCII, and direction marks, reach the JSON unescaped. Error messages replace them, and tabs too.
- A card's gaps, overlaps, misplaced open bottoms and depths that are declared twice are reported only once all its lines can be read and its labels are distinct.
- Depths that are declared twice are reported on the `shared` line that starts deeper, or on the later line if they start together. That's so even if either line is also untrue.
- A line that can't be read reports only its first problem, and so does a shared interval that's untrue. A field's first ambiguous measurement or Munsell code is reported without the other words in its field, though its ditto marks, decimal commas and quotations that begin with white space are still reported.
- Files are UTF-8, and lines may end in LF, CR LF or CR. A line with only white space, such as a form feed, is blank. Any other kind of line break (a vertical tab, a form feed, U+0085, U+2028 or U+2029) is an error, even inside a comment, unless it's a form feed at the comment's very start or end. A comment with such a break, or with a zero byte, counts as a line that can't be read, and is reported at its first bad character. Outside blank lines and comments, a bad byte, U+FFFD or an ASCII control character other than a tab is an error. Columns count characters from 1, and a tab is one.
