# soilcard

A soil surveyor digs a pit and describes each horizon, or layer, in shorthand on a card. soilcard reads typed copies of those cards, expands the abbreviations from your glossary, and writes each card as a JSON profile that runs from the top down. It rejects a card that has a gap, an undeclared overlap, or a word that it would have to guess at. It says where the problem is, and the other cards still convert.

## Running it

The file examples/cards.txt holds this card:

    card North field 1
    Ap | 0-20    | dk br 10YR 3/3 | sil   | m v f rts
    E  | 20-45   | lt gr          | sil   |
    Bt | 35-82.5 | yl br          | gr cl | sbk, "tongues of E"
    shared 35-45 E Bt
    end

Build the program, and give it a glossary and that file:

    stet build
    tmp/main --glossary examples/glossary.txt examples/cards.txt

It prints the card's profile on one line, and exits with 0:

    {"card":"North field 1","horizons":[{"label":"Ap","top_cm":0.00,"bottom_cm":20.00,"color":"dark brown 10YR 3/3","texture":"silt loam","notes":"many very fine roots"},{"label":"E","top_cm":20.00,"bottom_cm":45.00,"color":"light gray","texture":"silt loam","notes":null},{"label":"Bt","top_cm":35.00,"bottom_cm":82.50,"color":"yellowish brown","texture":"gravelly clay loam","notes":"subangular blocky, tongues of E"}],"shared_intervals":[{"top_cm":35.00,"bottom_cm":45.00,"horizons":["E","Bt"]}]}

The card in examples/mistakes.txt is wrong on purpose:

    tmp/main --glossary examples/glossary.txt examples/mistakes.txt

That prints no profile. It gives the file, line and column of each problem, and exits with 1:

    examples/mistakes.txt:2:28: ambiguous notes abbreviation "c": "common" (glossary line 23) or "coarse" (glossary line 24)
    examples/mistakes.txt:3:6: gap: no horizon covers 15-18 cm, above Bw
    examples/mistakes.txt:3:22: unknown texture abbreviation "sl"
    examples/mistakes.txt:4:6: overlap: C and Bw both cover 45-50 cm, which isn't declared as shared
    examples/mistakes.txt:1:1: card "North field 2" is rejected

You can name any number of card files, or none to read standard input. Add `--pretty` to indent each profile over several lines. Profiles go to standard output, and problems go to standard error.

| Exit code | Meaning |
|-|-|
| 0 | Every card converted. |
| 1 | A card, or text outside any card, was rejected. |
| 2 | The command line, the glossary or a file couldn't be used. |
| 3 | The output couldn't be written. |

## Cards

### The everyday card
A card runs from `card NAME` to `end`, and has a line for each horizon:

    LABEL | TOP-BOTTOM | COLOR | TEXTURE | NOTES

- The last three fields may be empty, but all four bars have to be there.
- Each horizon on a card has its own label, which is one word, or is in quotes, as `"E and Bt"`.
- Depths are centimeters below the mineral surface, with up to two decimal places. The soil starts at 0, and each horizon starts just where the one above it ends.
- In the color, texture and notes, every bare word is looked up in the glossary. Put plain text in quotes. Commas and semicolons are kept.
- Blank lines, and lines that begin with `#`, are ignored.

### Horizons that interfinger
The line `shared TOP-BOTTOM LABEL LABEL ...` declares that those horizons reach into one another across those depths. Each has to run through the whole interval, and no other may reach into it.

So for A at 0-30, B at 20-50 and C at 25-60, write `shared 20-25 A B`, `shared 25-30 A B C` and `shared 30-50 B C`, each on a line. No depth may be declared twice, though intervals may touch, as these do.

### The bottom of the pit
- `60-150+` is an open bottom: the horizon was seen down to 150, and goes on. No horizon may reach deeper. Horizons that interfinger down to the pit's floor may each be open or not. A `shared` line never takes a `+`.
- `85+` says that only the top was struck, as with bedrock. It has to start exactly where the deepest of the others ends, or at 0 if it's alone. It has to be the card's only open horizon, and no shared interval can name it.

### Litter
Depths that count down, such as `5-2` and `2-0`, are heights in litter, above the mineral surface. They're allowed only where the label begins with a capital O, L, F or H, and never with a `+`. Litter has to reach 0, and some horizon has to start at 0.

A shared interval in litter counts down too, as in `shared 3-2 Oi Oe`. An O horizon that's typed as `0-3` is below the surface, like any other.

### Inches
- The line `units in` makes all of one card's depths inches: its horizons, open bottoms, litter and shared intervals. It has to be the first line after `card NAME`, not counting blank lines and comments. `units cm` is the same as no such line.
- Inches have up to two decimal places too, so an eighth, as in `7.125`, is refused. Measurements in a color, texture or notes aren't converted.
- A `units` line is stray if it's outside any card, and no `end` comes between it and the next `card` line or the file's end. It's an error, whatever follows that word. Every later card in that file is then rejected unless it has a `units` line of its own. Other files aren't affected. **Nor are the cards above it,** so a card with `units in` under its `end` is still read as centimeters.

### Munsell codes and measurements
- A Munsell code in a color or notes is kept as it's typed, as `10YR 3/3`, `2.5Y6/4` and `N 4/` are. A code's chroma is at most 8, as on a soil chart, so put a brighter color in quotes, as `"2.5YR 5/10"`.
- A measurement is kept as it's typed, in all three fields. It's one word: perhaps `<` or `>`, then a number or two joined by `-`, then perhaps `%`, `mm` or `cm`. It needs a unit or a decimal point, as in `6.5`, `5.5-6`, `15%` and `<2mm`, so `2` and `2-3` are looked up. **Type `pH 7` and `2 cm` as `pH 7.0` and `2cm`, or quote them,** or the number may come out as a structure grade.
- One measurement or one code may stand in round brackets, with no space just inside them, as `(60%)` or `(10YR 3/3)`, and they're kept. Other brackets are part of their words.
- A measurement or a code is ambiguous if the glossary gives any of its words, as typed, a meaning in that field. Quoting it settles that.
- A decimal comma rejects the card. That's a comma right after an abbreviation that ends in a digit, and right before another digit, as in `2,5cm`. Type `2.5cm`, or `2, 5cm` if you mean two things. `"2,5cm"`, `6.5,15%` and `10YR 3/3,10YR 4/4` have none.

### Quotations, inch marks and ditto marks
- Inside quotes, `""` stands for a quote. A quote can't open right after a word, so two inches is `"2"""`, and not `2"`.
- Write ditto marks out, since nothing is copied from the line above. An empty or blank quotation in a color, texture or notes, such as `""` or `" "`, is taken for one and rejects the card. Ditto marks that are typed as `,,` aren't caught, and come out as two commas.
- A quotation in those fields can't begin with white space of any kind, since it may be two inch marks, as in `2 " gr, 3 " cb`, or two ditto marks, as in `| " | " |`. That rejects the card. **But two marks with no space after the first still read as a quotation,** as in `2 "gr, 3 " cb` or `|"|"|`, and the text between them is kept as it's typed.

### Unusual names and labels
- Only the name goes on the `card` line. A card is rejected if its name's last two words are `units in`, or its name has four or more bars. `Map units in dispute` is fine.
- The label `card`, `end`, `shared` or `units` needs quotes, unless a bar comes right after it, as in `end| 5-9 | | |`. A quoted label may begin with a space.
- Put a label such as `"#2"` in quotes, or its line is a comment. That lets you strike out a horizon, but if it was the deepest, the card converts without it and nothing is reported.

### An early end, and damaged files
- Take care not to type `end` too early. The horizons above it are then printed as a profile, with nothing to mark it as cut short, while the leftover lines are reported and the exit code is 1.
- A zero byte is a sign of a damaged file, so it's an error even in a comment. Inside a card, it rejects that card. Between cards, it's reported as text outside any, and the cards beside it convert. In the glossary, it stops the run.

## The glossary

A glossary gives each abbreviation its meaning:

    v = very
    [color]
    gr = gray
    [texture]
    gr = gravelly

An entry under `[color]`, `[texture]` or `[notes]` applies in that field. One under `[any]`, or above the first heading, applies in all three. Case matters. If two entries that apply give a word different meanings, it's ambiguous in that field.

Put one entry on each line. Neither an abbreviation nor a meaning can have `=` in it, so an entry with a second `=` stops the run. A comment may have any number.

A comment or a heading goes on its own line too. So an entry stops the run if its meaning has a `#` with a space after it, as in `f = fine # roots only`, or ends in one of the four headings, as in `br = brown[texture]`. `p200 = passes #200 sieve` is fine.

If you join two glossaries, put `[any]` between them, or the second's opening entries fall under the first's last heading. A glossary that's cut short in the middle of a meaning isn't noticed, and gives the shorter meaning.

## Output

Each profile is a JSON object, like the one above. An empty field is `null`.

A horizon that's typed with a `+` has `"continues":true` right after its `bottom_cm`, and the others have no such key. For one such as `85+`, `bottom_cm` is `null`. Heights come out negative, so `5-2` has `"top_cm":-5.00,"bottom_cm":-2.00`, and zero is always `0.00`.

Depths come out in centimeters, at exactly 2.54 to the inch. They have two decimal places, or three or four if that's what it takes, since none is rounded. So `0-7.5` in inches ends at `19.05`, and `0-7.25` at `18.415`. A problem gives any depths in its card's own units, as in `7-8 in`.

## What's proved, and what's tested

The compiler proves the rules below for every input, apart from the steps under "Only tested". `stet prove` checks the proofs, and `stet test --scripts` runs the tests.

### Depths
- A profile runs from its highest top down, with no gap, and one of its horizons starts at 0.
- Each horizon after the first starts just where those above it end, unless it starts in a shared interval that names it.
- Two horizons overlap only inside a shared interval that names both.
- A shared interval names two or more horizons. They run through all of it, and no other reaches in. No two intervals overlap.
- Nothing lies below an open bottom.
- A horizon such as `85+` starts just where the deepest of the others ends, or at 0 if it's alone. It's the only open one, and no interval names it.
- Each horizon and shared interval on a converted card is in its profile once, with the labels and depths that you typed. Nothing is added, moved or rounded.
- Depths are negative just when you typed them counting down. A horizon's can only do that if its label begins with O, L, F or H.
- A horizon is marked as continuing just when you typed its `+`, and has no bottom just when you typed none.

### Inches
- A converted card was read as inches just when it has `units in` between its own `card` and `end` lines. No other card has a say.
- A late or malformed `units` line in a card rejects it.
- Below a stray `units` line, no card in that file converts without its own.
- A depth in inches is worked out as exactly 2.54 times what you typed, to the last digit.

### Color, texture and notes
- Each abbreviation is replaced by its one meaning in that field. A card with an unknown or ambiguous one is rejected. Quoted text, punctuation and Munsell codes are kept.
- A word has just the meanings that the glossary's lines give it in that field, where it's typed with exactly the same characters. No meaning has `=` in it, or a `#` with a space after it, and none ends in a heading.
- A measurement, bare or in round brackets, comes out exactly as you typed it and in its place, or its card is rejected. A measurement is one word, such as `2cm`, so this doesn't cover `2 cm` or `2 in`.
- A card is rejected if a quotation in one of these fields is empty, is blank or begins with white space.
- A card with a decimal comma after an abbreviation, as in `2,5cm`, is rejected. One after a measurement or a code isn't caught, so `1.5-2,5cm` comes out as `1.5-2, 5cm`.
- An inch mark right on the end of a word, as in `2"`, never opens a quotation.

### Cards and files
- A card converts just when it keeps the grammar and the rules above, and repeats no label.
- Only blank lines and comments are skipped. Every other line is in one card, or is rejected as text outside any. No card is cut in two, or runs past an `end` or into the next `card`.
- A line with a zero byte in it is never skipped, even if it's a comment, and a card that has one never converts.
- Every card in a file that has been read is tried, unless the output can't be written. It's printed once if it converts. Otherwise, the problems that were found are all passed on to be printed.
- For a card in centimeters, the JSON reads back as the whole profile, with its name, with or without `--pretty`.
- The checks on a card's layers point only to labels and depths that are really at fault. The checks for quotations that are blank or begin with white space, decimal commas, and unknown or ambiguous abbreviations point only to those.
- No file of cards can crash the program, short of using up the memory, and converting a card always ends.

### Only tested
The proofs rely on these steps, so a mistake in one could break a rule above:
- Decoding a file, and finding its line breaks.
- Telling what kind a line is by its first word, reading a card's name, and telling that it's more than a name.
- Recognizing a Munsell code, and which fields keep one.
- That no unquoted word escapes being looked up, unless it's a measurement or part of a code.

These are only tested too:
- That the JSON for a card in inches reads back with those exact depths, and is one line.
- The JSON's field names and layout, and the order of the profiles.
- Which glossaries are refused, such as one with two spellings that look the same.
- That each of a card's faults is reported, in order and at its place, and where the other kinds of problem point.
- The messages, with the units and the side of 0 that they name, and printing them.
- The command line, reading each file that it names, and the exit codes, such as that a file with a zero byte never gives 0.

Whole conversions, and runs of the command, are compared with a model (src/model.tests) on generated glossaries and cards, both right and spoiled. It says what each profile has to be, or the line and column of each problem. Its files mix centimeters and inches, and have stray `units` lines and other text between cards. Its cards have up to nine horizons, between thirteen depths on both sides of the surface, which may be as little as 0.01 apart.

## Large files

Each file is read whole. A million three-horizon cards (120 MB) took 5 to 10 seconds and about 700 MB of memory. Time within a card grows with its horizons times its shared intervals, and 30,000 of each took 9 seconds.

## Finding your way in the code

A file goes through these modules in src/, in this order:

1. `lines` splits it into lines and tokens, and `cards` groups the lines into cards. `strays` has the rule on stray `units` lines.
2. `conversion` converts one card. `frame` reads its first and last lines, and `rows` reads those between. `shorthand` expands or refuses a field, with the help of `glossary`.
3. `profile` checks that the horizons fit together, and `output` writes the JSON.

The tests that run the whole command are in src/main.tests and src/command/. NOTES.md has the rules that must always hold, and the finer ones that this page leaves out.
