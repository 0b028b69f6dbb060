# soilcard

Converts typed soil field cards into JSON profiles that run from the top down. It expands your abbreviations from a glossary, and rejects a card that has a gap, an undeclared overlap, or a word that it would have to guess at. The other cards still convert.

    stet build
    tmp/main --glossary examples/glossary.txt examples/cards.txt

Name any number of card files, or none to read standard input. Profiles go to standard output, and problems to standard error. The exit code is 0 if every card converted, 1 if one was rejected, 2 if the command line, the glossary or a file couldn't be used, and 3 if the output couldn't be written.

## Cards

    card North field 1
    Ap | 0-20    | dk br 10YR 3/3 | sil   | m v f rts
    E  | 20-45   | lt gr          | sil   |
    Bt | 35-82.5 | yl br          | gr cl | sbk, "tongues of E"
    shared 35-45 E Bt
    end

- A card runs from `card NAME` to `end`. Blank lines, and lines that begin with `#`, are ignored, so put a label such as `"#2"` in quotes.
- Take care not to type `end` too early. The horizons above it are then printed as a profile, with nothing to mark it as cut short, while the leftover lines are reported and the exit code is 1.
- A horizon is `LABEL | TOP-BOTTOM | COLOR | TEXTURE | NOTES`. The last three may be empty, but all four bars have to be there.
- Depths are centimeters below the mineral surface, with up to two decimal places.
- `units in` makes all of one card's depths inches: its horizons, open bottoms, litter and shared intervals. It has to be the first line after `card NAME`, not counting blank lines and comments. `units cm` is the same as no such line. Measurements in a color, texture or notes aren't converted. A horizon labeled `units` needs quotes.
- `60-150+` is an open bottom: the horizon was seen down to 150, and goes on. No horizon may reach deeper. Horizons that interfinger down to the pit's floor may each be open or not. A `shared` line never takes a `+`.
- `85+` says that only the top was struck, as with bedrock. It has to start exactly where the deepest of the others ends, or at 0 if it's alone. It has to be the card's only open horizon, and no shared interval can name it.
- Depths that count down, such as `5-2` and `2-0`, are heights in litter, above the mineral surface. They're allowed only where the label begins with a capital O, L, F or H, and never with a `+`. Litter has to reach 0, and some horizon has to start at 0. A shared interval in litter counts down too, as in `shared 3-2 Oi Oe`. An O horizon that's typed as `0-3` is below the surface, like any other.
- Each horizon on a card has its own label, which is one word, or is in quotes, as `"E and Bt"`.
- In the color, texture and notes, every bare word is looked up in the glossary. Put plain text in quotes, where `""` stands for a quote. A quote can't open right after a word, so two inches is `"2"""`, and not `2"`. Commas and semicolons are kept, and so are Munsell codes in a color or notes, such as `10YR 3/3`, `2.5Y6/4` and `N 4/`. A code's chroma is at most 8, as on a soil chart, so put a brighter color in quotes, as `"2.5YR 5/10"`.
- A measurement is kept as it's typed, in all three fields. It's one word: perhaps `<` or `>`, then a number or two joined by `-`, then perhaps `%`, `mm` or `cm`. It needs a unit or a decimal point, as in `6.5`, `5.5-6`, `15%` and `<2mm`, so `2` and `2-3` are looked up. **Type `pH 7` and `2 cm` as `pH 7.0` and `2cm`, or quote them,** or the number may come out as a structure grade.
- A decimal comma rejects the card. That's a comma right after an abbreviation that ends in a digit, and right before another digit, as in `2,5cm`. Type `2.5cm`, or `2, 5cm` if you mean two things. `"2,5cm"`, `6.5,15%` and `10YR 3/3,10YR 4/4` have none.
- One measurement or one code may stand in round brackets, with no space just inside them, as `(60%)` or `(10YR 3/3)`, and they're kept. Other brackets are part of their words.
- A measurement or a code is ambiguous if the glossary gives any of its words, as typed, a meaning in that field. Quoting it settles that.
- Write ditto marks out, since nothing is copied from the line above. An empty or blank quotation in a color, texture or notes, such as `""` or `" "`, is taken for one and rejects the card. But two ditto marks with other text between them, as in `" br "`, read as a quotation, and that text is kept as it's typed.
- `shared TOP-BOTTOM LABEL LABEL ...` declares that those horizons interfinger. Each has to run through the whole interval, and no other may reach into it. So for A at 0-30, B at 20-50 and C at 25-60, write `shared 20-25 A B`, `shared 25-30 A B C` and `shared 30-50 B C`, each on a line. No depth may be declared twice, though intervals may touch, as these do.

## The glossary

    v = very
    [color]
    gr = gray
    [texture]
    gr = gravelly

An entry under `[color]`, `[texture]` or `[notes]` applies in that field. One under `[any]`, or above the first heading, applies in all three. Case matters. If two entries that apply give a word different meanings, it's ambiguous in that field.

Put one entry on each line. Neither an abbreviation nor a meaning can have `=` in it, so an entry with a second `=` stops the run. A comment may have any number.

## Output

Each profile is one line of JSON, or several with `--pretty`. The card above gives this, with line breaks added. An empty field is `null`.

    {"card":"North field 1","horizons":[
      {"label":"Ap","top_cm":0.00,"bottom_cm":20.00,"color":"dark brown 10YR 3/3","texture":"silt loam","notes":"many very fine roots"},
      {"label":"E","top_cm":20.00,"bottom_cm":45.00,"color":"light gray","texture":"silt loam","notes":null},
      {"label":"Bt","top_cm":35.00,"bottom_cm":82.50,"color":"yellowish brown","texture":"gravelly clay loam","notes":"subangular blocky, tongues of E"}],
     "shared_intervals":[{"top_cm":35.00,"bottom_cm":45.00,"horizons":["E","Bt"]}]}

A horizon that's typed with a `+` has `"continues":true` right after its `bottom_cm`, and the others have no such key. For one such as `85+`, `bottom_cm` is `null`. Heights come out negative, so `5-2` has `"top_cm":-5.00,"bottom_cm":-2.00`, and zero is always `0.00`.

Depths come out in centimeters, at exactly 2.54 to the inch. They have two decimal places, or three or four if that's what it takes, since none is rounded. So `0-7.5` in inches ends at `19.05`, and `0-7.25` at `18.415`.

Each problem gives its file, line and column, and any depths in its card's units, as in `7-8 in`. The second card in examples/cards.txt has these:

    examples/cards.txt:9:28: ambiguous notes abbreviation "c": "common" (glossary line 23) or "coarse" (glossary line 24)
    examples/cards.txt:10:6: gap: no horizon covers 15-18 cm, above Bw
    examples/cards.txt:10:22: unknown texture abbreviation "sl"
    examples/cards.txt:11:6: overlap: C and Bw both cover 45-50 cm, which isn't declared as shared
    examples/cards.txt:8:1: card "North field 2" is rejected

## What's proved, and what's tested

Proved, for every input:
- A profile has no gap from its highest top down, and one of its horizons starts at 0. Each horizon after the first starts just where those above it end, unless it starts in a shared interval that names it. Two horizons are at one depth only in a shared interval that names both, and each interval names two or more horizons that run through all of it, with no other reaching in. No two intervals have any thickness in common.
- No horizon or shared interval lies below an open bottom. A horizon such as `85+` starts just where the deepest of the others ends, or at 0 if it's alone. It's the only open one, and no interval names it.
- The depth check accepts every set of horizons and intervals that keeps those rules and repeats no label. It only sorts them, and changes, adds and drops nothing.
- A converted card has one horizon or shared interval for each line that gives one, with that line's labels, and with depths worth exactly the digits that were typed. They're negative heights just when they count down, which a horizon's can only do if its label begins with O, L, F or H. A horizon is marked as continuing just when its `+` was typed, and has no bottom just when none was. The tokens that these are read from are just what's on the line, at the columns that they name.
- A converted card is in inches just when one of its own lines is `units in`, so no other card has a say. A `units` line that's late or malformed rejects its card.
- Each depth of a card in inches is handed to the JSON writer as exactly 2.54 times what was typed, along with the rest of the card. The digits that are made for it are worth exactly that. The writer's putting them together is only tested.
- A horizon's color, texture and notes are that field's own words, each replaced by its one meaning there, with quoted text, punctuation, measurements and Munsell codes kept. A card with an unknown or ambiguous abbreviation is rejected. The glossary gives a word a meaning in a field just when one of its lines does, for a word that's typed with exactly the same characters.
- A measurement, bare or in round brackets, comes out exactly as it was typed, at its place in its own horizon and field, or its card is rejected.
- No meaning in a glossary has `=` in it.
- A card with an empty or blank quotation in a color, texture or notes is rejected.
- A card with a decimal comma after an abbreviation is rejected. The step that finds those commas points to no others.
- An inch mark on the end of a bare word never opens a quotation.
- A card converts just when it keeps the grammar, has no ditto mark or decimal comma, needs no guess and keeps the rules on depths.
- For a card in centimeters, the JSON that's printed, with or without `--pretty`, reads back with the card's name and all its labels, depths, open bottoms, descriptions and intervals.
- Only blank lines and comments are left out of a file. Dividing the rest into cards loses none, cuts no card in two, and lets none run past an `end` or into the next `card`.
- Unless the output can't be written, every card in a file that has been read is tried. It's printed once if it converts, and otherwise all its problems are handed on to be reported. No file of cards can cause a panic, though one could use up the memory, and converting a card always ends.
- A problem that the depth check finds points to a repeated label, to the depths of a horizon that's just below a gap, in litter with no soil under it, open above the pit's floor or in an undeclared overlap, to a shared interval with depths that are declared twice, or into a declaration that's untrue. The step that looks up a field's words reports just its ditto marks and the words that it can't expand, each where it stands.

The proofs take these steps as given, so they're only tested: decoding a file and finding its line breaks; telling what kind a line is by its first word; reading a card's name; recognizing a Munsell code, and which fields keep one; and that no other word in brackets is kept.

Also only tested: which glossaries are refused, such as one with two spellings that look the same; the places of other problems; that a card reports each of its faults, in order; the messages, with the units and the side of 0 that they name, and printing them; that the JSON for a card in inches reads back, and is one line; the JSON's field names and layout, such as leaving out `continues`; the order of the profiles; and the command line, reading each file that it names, and the exit codes.

Whole conversions, and runs of the command, are compared with a model (src/model.tests) on generated glossaries and cards, both right and spoiled. It says what each profile has to be, or the line and column of each problem. Its files mix centimeters and inches. Its cards have up to nine horizons, between thirteen depths on both sides of the surface, which may be as little as 0.01 apart.

Each file is read whole. A million three-horizon cards (120 MB) took about 5 seconds and 730 MB of memory. Time within a card grows with its horizons times its shared intervals, and 30,000 of each took 9 seconds.
