# Notes

## Open questions
None.

## Rules that always hold
1. A converted profile has no gap from its highest top down, and one of its horizons starts at 0.
2. Horizons overlap only inside a shared interval that the card declares, and that names just the horizons that are there. No two shared intervals have any thickness in common.
3. Nothing in a converted profile lies below an open bottom, and a horizon is marked as continuing just when I typed its `+`.
4. Every depth comes out in centimeters: as I typed it, or exactly 2.54 times that if it's in inches, with a third or a fourth decimal place if it needs one. Heights in litter are negative. No depth is moved or rounded, and no horizon is added or lost.
5. One card's `units` line never changes another card's answer. Below a stray `units` line, no card in that file converts without its own.
6. An abbreviation is expanded only if my glossary gives it exactly one meaning there. Otherwise the card is rejected. No meaning has `=` in it.
7. A measurement comes out exactly as I typed it, or its card is rejected. A card with a decimal comma after an abbreviation, as in `2,5cm`, never converts.
8. A card never converts if a quotation in a color, texture or notes is empty or begins with white space.
9. A card that keeps the rules, including rule 5, converts whatever is wrong with the other cards.
10. Every rejected card is reported, with the line and column of what's wrong.
11. A file with a zero byte in it never gives exit code 0.

## Other rules

### Files and lines
- Files are UTF-8, and lines may end in LF, CR LF or CR. A byte-order mark at the start of any line is ignored.
- A line with only white space, such as a form feed, is blank. Elsewhere a vertical tab, a form feed, U+0085, U+2028 or U+2029 is an error, even inside a comment, unless it's a form feed at the comment's very start or end.
- Outside blank lines and comments, a bad byte, U+FFFD or an ASCII control character other than a tab is an error.
- A comment takes a whole line. Later in a card's line, a `#` is ordinary text.
- Only spaces and tabs separate words, so a no-break space is part of a word, in a label or a glossary too.
- A file with no cards isn't an error.

### Cards
- A card needs a name that isn't blank, a horizon and its `end`. Two cards may have the same name. Bars in a name count even inside quotes.
- Labels such as Bt are names and not abbreviations, and are kept as they're typed.
- `in` and `cm` are lowercase, with no quotes. `units: in` and `Units in` aren't `units` lines, so they're never stray.
- A `units` line under a `card` with no name, or under a card that lacks its `end`, belongs to that card, and isn't stray.

### Depths
- Horizons may be typed in any order. They're sorted by their tops, and then checked.
- After a lens, a horizon that lies wholly inside another, "the one above" is the one that reaches deepest. With A at 0-50 and B shared with it at 20-30, the next starts at 50.
- A top and a bottom that are equal are refused, even in litter or with a `+`, as in `85-85+`.
- A `shared` line may count down if any of its labels begins with O, L, F or H. Otherwise its depths are taken to be reversed.

### Color, texture and notes
- A code with a chroma above 8, or a value above 10, isn't a Munsell code, so its words are looked up as abbreviations.
- A bracket is part of the word that's looked up, so `N = north` makes `N 4/` ambiguous, but not `(N 4/)`.
- In a quotation, white space includes tabs, no-break spaces and zero-width spaces. Around a decimal comma, the digits are 0 to 9.

### The glossary
- One malformed line stops the whole run, since it may have been a word's second meaning. An ambiguous entry only rejects the cards that use it.
- A meaning is used as it's written, and isn't expanded again. The same meaning given twice isn't ambiguous.
- A line is malformed if its abbreviation differs from an earlier one only by no-break spaces, invisible characters or how an accent is typed. Letters from different alphabets are different, so a Cyrillic `с` isn't a Latin `c`.
- Only an ordinary space after a `#` makes a meaning malformed. A tab doesn't, and nor does a space at the line's end.

### Which problems are reported
- A card's gaps, overlaps, misplaced open bottoms and depths that are declared twice are reported only once all its lines can be read and its labels are distinct.
- These count as lines that can't be read: a `card` line with more than a name, a late or malformed `units` line, and a comment with a zero byte or a forbidden line break.
- A line that can't be read reports only its first problem, and so does a shared interval that's untrue.
- A field's first ambiguous measurement or Munsell code is reported without the other words in its field. Bad quotations and decimal commas are reported beside any other problem there, and a decimal comma whether or not the glossary has the word before it.
- Below a stray `units` line, a card that lacks its own has its other problems reported too, with depths in centimeters. A card whose own is late or malformed isn't told that it lacks one.
- A horizon such as `85+` has no thickness, so it's never reported as an overlap. If it starts too high, that's an open bottom with another horizon reaching deeper. If it starts too low, that's a gap.
- Text outside any card, or under a `card` with no name, is rejected as a card is, with one problem on its first line, and one more for each stray `units` line.
- In a glossary entry, a second `=` is reported instead of anything else that's malformed, and a malformed abbreviation instead of a comment or a heading in its meaning.

### Where they point, and how they're worded
- Columns count characters from 1, and a tab is one. A refused comment is reported at its first bad character.
- A `units` line that's late, or a second one, is reported at its start. One that's malformed is reported where it goes wrong, even if it's also late.
- A first horizon that starts below 0 is reported as a gap. So is litter that doesn't reach 0, or that has no horizon under it. With none under it, the gap is at the depths of the litter that reaches lowest.
- Depths that are declared twice are reported on the `shared` line that starts deeper, or on the later line if they start together. That's so even if either line is also untrue.
- Where a message on an open bottom, on litter with nothing under it or on an untrue shared interval could name several horizons, it names the one that was typed first.
- In a message, heights count down as they're typed, and say "above the surface". Depths that say nothing more are below it.

### Output
- Profiles come out in the order of their cards.
- Control characters outside ASCII, and direction marks, reach the JSON unescaped. Error messages replace them, and tabs too.
