# Reviews

## 2027-01-06, an independent review
Read the spec, the code and each claim. Then tried the built program on lenses, loose and repeated shared intervals, keywords as labels, a card inside a card, ditto and inch marks, odd Munsell codes, invisible characters, other line breaks and UTF-16. Also tried links, folders, pipes, a full disk, closed streams, the program's own output as input, 5,000 files, 300,000 cards, a 3.6 MB line and an interval of 20,000 horizons. Nothing crashed or took over 2 seconds, and no gap or undeclared overlap got through.

### Bugs, worst first
Each gave a wrong profile, with no message and exit code 0. All four are fixed.

1. **A line break other than LF or CR hides the next line.** In a card with `A | 0-20 | | |` and then `# wet below here<U+2028>C | 20-90 | | |`, an editor may show C on its own line. C should be converted or the card rejected, since no horizon may be lost, but the profile had only A. U+2029, U+0085, a vertical tab and a form feed did the same. A whole file of such lines that began with a comment gave no output at all. In a glossary, `f = fine<U+2028>c = coarse` hid the second meaning of `c`.
2. **An invisible difference hides a word's second meaning.** With `c = common` and `c<NBSP>= coarse`, the glossary visibly gives `c` two meanings, so a card that uses it mustn't convert. It came out as "common". A zero-width space, a soft hyphen, a direction mark, and `é` typed as one character and as two did the same.
3. **Two inch marks are read as a quotation.** With `2 = moderate` in the glossary, as structure grades usually are, the notes `2 sbk, 2" gr, 5" cb` should be rejected. They came out as "moderate subangular blocky, moderate  gr, 5 cobbles", and `gr` was never looked up.
4. **An abbreviation with `=` in it defines another word.** The glossary line `<= = at most` gives `<` no meaning, so a card that uses `<` should be rejected. It came out as "= at most". `>=2mm = gravel` likewise made `>` mean "2mm = gravel".

### Choices that were put to the owner
Each was tried, and is described as the review found it, since the spec allows either answer. The first four could lose or change data.

The owner has since settled them all. Two entries on one glossary line, ditto marks, a chroma above 8 and an interval that's declared twice are now refused. The rest stay as they are. README.md and NOTES.md have today's rules.

- **A label that begins with `#` makes its line a comment.** If `#2 | 20-90 | | |` is the deepest horizon, the card converts without it, and with no message. Refusing comments that look like horizons would stop that, but then a horizon couldn't be struck out.
- **An `end` that's typed too early prints a shallower profile.** The lines after it are reported and the exit code is 1, but the profile isn't marked. Rejecting that card too would let a mistyped `card` line spoil the good card above it.
- **Two entries on one glossary line are one entry.** `f = fine, m = medium` makes `f` mean "fine, m = medium", and a second meaning of `m` goes unnoticed. Forbidding `=` in a meaning would stop that.
- **`""` as a ditto mark is an empty field,** and comes out as `null`. It could be refused. A single `"` as a ditto mark rejected the card.
- **Letters from different alphabets are different,** so a Cyrillic `с` isn't a second meaning of a Latin `c`.
- **A no-break space is still part of a word.** If the glossary's only line for `c` is `c<NBSP>= coarse`, a card that uses `c` is rejected as unknown, which is safe but puzzling. `A` and `A<NBSP>` count as different labels.
- **A Munsell chroma has no upper limit,** so the slip `10YR 3/44` is kept as it's typed. Soil charts stop at 8, but Munsell's system doesn't.
- **An interval that's declared twice is printed twice,** which would inflate a sum of shared thickness.
- **An empty file of cards exits with 0,** and prints nothing.
- **An ambiguous Munsell code hides its field's other bad words** until it's fixed. The card is rejected either way.
- **Control characters outside ASCII, and direction marks, reach the JSON unescaped.** It's valid JSON, but a terminal may act on them. Error messages replace them.

## 2027-01-06, a second review, after inches and decimal commas
**No bug was found.** Read the spec, the code and each claim, and then tried the built program on:
- 100,000 generated cards, against a model written for this review. They mixed inches and centimeters, litter, open bottoms, shared intervals, late `units` lines, decimal commas, measurements, codes and all three line endings. With and without `--pretty`, just the right 55,105 converted, with exact depths and text. Each of the rest was reported, and no depth in a message had the wrong unit.
- The same cards with bytes spoiled at random, each followed by a good card. Nothing crashed, and every good card converted.
- About 25 ways to type or mistype `units`, commas beside each kind of word, and depths from 0.01 inches up to the largest allowed.
- Links, pipes, a pipe that stalls for a minute, a file cut short, the same file twice, the program's own output, a full disk and closed streams.
- A million cards in inches with a glossary of 200,000 entries, which took 10 seconds and 720 MB. One card with 500,000 horizons, `units` lines or decimal commas took under 2 seconds.

### Choices for the owner
Each was tried, and keeps the rules as they're written. The first four can give a wrong profile. The examples have `2 = moderate` in the glossary. Choices that you've already settled aren't repeated.

The owner has since settled them all. The slips in 1 and 4 are now refused, apart from a `units` line under the `end` of the card that it was meant for. The rest stay as they are.

1. **A `units in` line just outside its card leaves that card's inches unconverted.** With `units in` above `card X`, or under its `end`, `A | 0-10 | | |` is printed with `"bottom_cm":10.00`, where 25.40 was meant. The exit code is 1, but the error is "expected card NAME", which mentions neither units nor card X. So one `units in` at the top of a file of old cards gives one error, and every profile too shallow. `card X units in` does the same with no message and exit code 0, since it's all taken as the name. Should these stop the card, or at least say "units"?
2. **A decimal comma gets through after a measurement or a code.** `gr 1.5-2,5cm` comes out as "gravel 1.5-2, 5cm", and `pH 5.5-6,2` as "pH 5.5-6, moderate", with exit code 0. The ticket asks for `6.5,15%` to convert, and these look much the same. Should a comma be refused after a range whose last number has no point or unit?
3. **The notes have no way to give inches without quotes.** `gr 2in` is rejected, which is safe. But with `in = inches` in the glossary, `gr 2 in` comes out as "gravel moderate inches", with exit code 0. It's the trap that README.md gives for `2 cm`, but the cure there, closing up the space, doesn't work here. Should `2in` be a measurement?
4. **Two inch marks with a space before them are still a quotation.** `2 sbk, 2 " gr, 3 " cb` comes out as "moderate subangular blocky, moderate  gr, 3  cobbles", with exit code 0. Without those spaces it's rejected. Should a quotation that begins with a space be refused? That would also catch the ditto marks in `" br "`.
5. **Eighths of an inch can't be typed.** `0-7.125` is rejected for its third decimal place, so such a card has to be rounded by hand. Do the old cards have any?
6. **`units` is only recognized in lowercase, and with a space or tab after it.** `units: in`, `units=in` and `Units in` reject the card on the right line, but the error is "expected LABEL | TOP-BOTTOM | …", and doesn't say "units". `units| 0-5 | | |` converts as a horizon labeled `units`, though README.md says that this needs quotes.

## 2027-01-06, a third review, of what the second left out
**No bug was found.** Read the spec, the code and its main claims, and then tried the built program on:
- Whether the messages are true. For 100,000 generated cards, a script checked all 349,652 messages on gaps, overlaps, open bottoms and shared intervals against their cards. Each had the right depths, side of 0, line and column.
- Every Unicode character in a name, a label and a quotation, with and without `--pretty`. Another JSON reader got each back unchanged, apart from the 34 that NOTES.md refuses. Columns after each were right. All 13,233 characters that can also be typed in a decomposed form were caught as look-alikes in a glossary.
- 137,592 Munsell codes and near misses, bare and in brackets, across the three fields. Just the right ones were kept.
- The command line: options in other orders and forms, 23 odd file names, broken links and bad paths among good ones, and 60,000 files with only 64 allowed open.
- Input from a terminal, a socket, a file that's partly read and a pipe that gives a byte at a time. Also slow readers of both outputs, a run that's suspended, and four runs into one pipe. No line was lost.
- A file that's replaced or rewritten during 300 runs. No profile mixed the two versions.
- Joined glossaries, joined files of cards, a glossary cut short, and files with a block of zero bytes. See the choices below.
- A million rejected cards, which took 5 seconds, and a 4.4 GB file of mostly comments, which took 25 seconds and 12.6 GB. A card with 500 horizons that overlap by stages took under a second.

### Choices for the owner
Each was tried, and keeps the rules as they're written, but loses or changes data with no message and exit code 0. The second review's six aren't repeated.

The owner has since settled them all. The slips in 1, 2 and 6 are now refused, and so is a meaning that ends in a heading. The rest stay as they are.

1. **Damage that starts in a comment can hide whole cards.** A crash or a bad disk can leave a block of zero bytes in a file. A comment may hold any control character, so it swallows the block. In a file of 3,000 cards with a comment above each, 512 bytes were zeroed at each of 481 places in turn. At 46 of them, six cards vanished unreported. Should a zero byte be an error in a comment too?
2. **Ditto marks in two neighboring fields quote the bar between them.** `B | 20-40 | " | " |` is rejected with "found 4 fields", which invites adding a bar. `B | 20-40 | " | " | |` then converts, with the color `" | "` and no texture. In `B | 20-40 | " | " | "stony" |`, the notes become the texture. Should a quotation of only bars and spaces count as ditto marks?
3. **Ditto marks that are typed as two commas are kept as text.** `B | 20-40 | ,, | ,, |` has the color and texture ",,". Should a field of only punctuation be refused?
4. **Joining two glossaries can change their meanings.** `--glossary` takes one file, so two have to be joined.
   - The second's opening entries fall under the first's last heading. Say that the first has `gr = gray` under `[color]` and ends in `[notes]`, and the second begins with `gr = green`. The color `gr` is then "gray", though in the other order it's ambiguous. Should README.md say to begin each glossary with `[any]`?
   - If the first has no final line break, `br = brown` and `[texture]` make one line. `br` then comes out as "brown[texture]", and the texture's entries apply to colors. Should a meaning that ends in a heading be refused?
5. **A glossary that's cut short gives a shorter meaning.** `sil = silt loam`, cut after `silt`, makes the texture "silt". Requiring a final line break would catch that, but some editors don't write one.
6. **A horizon on the `card` line becomes part of the name.** `card X Oi | 3-0 | | |`, above `A | 0-5 | | |`, converts without its litter, since that leaves no gap. Should a name with four bars be refused?

NOTES.md said that a form feed is an error "even inside a comment", but one at a comment's very start or end is accepted. It can hide nothing there, so only the wording was off, and that's been mended.
