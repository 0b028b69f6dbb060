# Reviews

## 2027-01-06, an independent review
Read the spec, the code and each claim. Then tried the built program on lenses, loose and repeated shared intervals, keywords as labels, a card inside a card, ditto and inch marks, odd Munsell codes, invisible characters, other line breaks and UTF-16. Also tried links, folders, pipes, a full disk, closed streams, the program's own output as input, 5,000 files, 300,000 cards, a 3.6 MB line and an interval of 20,000 horizons. Nothing crashed or took over 2 seconds, and no gap or undeclared overlap got through.

### Bugs, worst first
Each gave a wrong profile, with no message and exit code 0.

1. **A line break other than LF or CR hides the next line.** In a card with `A | 0-20 | | |` and then `# wet below here<U+2028>C | 20-90 | | |`, an editor may show C on its own line. C should be converted or the card rejected, since no horizon may be lost, but the profile had only A. U+2029, U+0085, a vertical tab and a form feed did the same. A whole file of such lines that began with a comment gave no output at all. In a glossary, `f = fine<U+2028>c = coarse` hid the second meaning of `c`.
2. **An invisible difference hides a word's second meaning.** With `c = common` and `c<NBSP>= coarse`, the glossary visibly gives `c` two meanings, so a card that uses it mustn't convert. It came out as "common". A zero-width space, a soft hyphen, a direction mark, and `é` typed as one character and as two did the same.
3. **Two inch marks are read as a quotation.** With `2 = moderate` in the glossary, as structure grades usually are, the notes `2 sbk, 2" gr, 5" cb` should be rejected. They came out as "moderate subangular blocky, moderate  gr, 5 cobbles", and `gr` was never looked up.
4. **An abbreviation with `=` in it defines another word.** The glossary line `<= = at most` gives `<` no meaning, so a card that uses `<` should be rejected. It came out as "= at most". `>=2mm = gravel` likewise made `>` mean "2mm = gravel".
