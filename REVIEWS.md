# Reviews

## 2027-01-06, an independent review
Read the spec, the code and each claim. Then tried the built program on lenses, loose and repeated shared intervals, keywords as labels, a card inside a card, ditto and inch marks, odd Munsell codes, invisible characters, other line breaks and UTF-16. Also tried links, folders, pipes, a full disk, closed streams, the program's own output as input, 5,000 files, 300,000 cards, a 3.6 MB line and an interval of 20,000 horizons. Nothing crashed or took over 2 seconds, and no gap or undeclared overlap got through.

### Bugs, worst first
Each gave a wrong profile, with no message and exit code 0. All four are fixed.

1. **A line break other than LF or CR hides the next line.** In a card with `A | 0-20 | | |` and then `# wet below here<U+2028>C | 20-90 | | |`, an editor may show C on its own line. C should be converted or the card rejected, since no horizon may be lost, but the profile had only A. U+2029, U+0085, a vertical tab and a form feed did the same. A whole file of such lines that began with a comment gave no output at all. In a glossary, `f = fine<U+2028>c = coarse` hid the second meaning of `c`.
2. **An invisible difference hides a word's second meaning.** With `c = common` and `c<NBSP>= coarse`, the glossary visibly gives `c` two meanings, so a card that uses it mustn't convert. It came out as "common". A zero-width space, a soft hyphen, a direction mark, and `é` typed as one character and as two did the same.
3. **Two inch marks are read as a quotation.** With `2 = moderate` in the glossary, as structure grades usually are, the notes `2 sbk, 2" gr, 5" cb` should be rejected. They came out as "moderate subangular blocky, moderate  gr, 5 cobbles", and `gr` was never looked up.
4. **An abbreviation with `=` in it defines another word.** The glossary line `<= = at most` gives `<` no meaning, so a card that uses `<` should be rejected. It came out as "= at most". `>=2mm = gravel` likewise made `>` mean "2mm = gravel".

### Choices that were put to the owner
Each was tried, and is described as the review found it, since the spec allows either answer. The first four could lose or change data.

The owner has since settled them all. Two entries on one glossary line, ditto marks, a chroma above 8 and an interval that's declared twice are now refused. The rest stay as they are. README.md and NOTES.md have today's rules.

- **A label that begins with `#` makes its line a comment.** If `#2 | 20-90 | | |` is the deepest horizon, the card converts without it, and with no message. Refusing comments that look like horizons would stop that, but then a horizon couldn't be struck out.
- **An `end` that's typed too early prints a shallower profile.** The lines after it are reported and the exit code is 1, but the profile isn't marked. Rejecting that card too would let a mistyped `card` line spoil the good card above it.
- **Two entries on one glossary line are one entry.** `f = fine, m = medium` makes `f` mean "fine, m = medium", and a second meaning of `m` goes unnoticed. Forbidding `=` in a meaning would stop that.
- **`""` as a ditto mark is an empty field,** and comes out as `null`. It could be refused. A single `"` as a ditto mark rejected the card.
- **Letters from different alphabets are different,** so a Cyrillic `с` isn't a second meaning of a Latin `c`.
- **A no-break space is still part of a word.** If the glossary's only line for `c` is `c<NBSP>= coarse`, a card that uses `c` is rejected as unknown, which is safe but puzzling. `A` and `A<NBSP>` count as different labels.
- **A Munsell chroma has no upper limit,** so the slip `10YR 3/44` is kept as it's typed. Soil charts stop at 8, but Munsell's system doesn't.
- **An interval that's declared twice is printed twice,** which would inflate a sum of shared thickness.
- **An empty file of cards exits with 0,** and prints nothing.
- **An ambiguous Munsell code hides its field's other bad words** until it's fixed. The card is rejected either way.
- **Control characters outside ASCII, and direction marks, reach the JSON unescaped.** It's valid JSON, but a terminal may act on them. Error messages replace them.
