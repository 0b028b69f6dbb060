// The labels, words and slips that the model's cards and glossaries are made of.

pub table Name | typed: Str   | label: Str {
  plain        | "Ap"         | "Ap"
  numbered     | "2Bt"        | "2Bt"
  accented     | "É/b"        | "É/b"
  spaced       | `"E and Bt"` | "E and Bt"
  keyword      | `"end"`      | "end"
  marked       | `"#C|""r\"`  | `#C|"r\`
  rock         | "R"          | "R"
  litter       | "Oi"         | "Oi"
  duff         | `"F and H"`  | "F and H"
}

pub fn Name.is_litter(self) -> Bool { self is :litter | :duff }

pub type Column = color | texture | notes

// A card may use any of these, and a glossary may give it a meaning.
pub table Word | typed: Str {
  l            | "l"
  gr           | "gr"
  capital      | "Gr"
  accented     | "é/#"
  neutral      | "N"
  hue          | "10YR"
  grade        | "2-3"
  size         | "<2mm"
  acidity      | "5.50-6"
  share        | "(60%)"
  half_code    | "(10YR"
}

pub fn Word.is_measurement(self) -> Bool { self is :size | :acidity | :share }

// One meaning is itself an abbreviation, which mustn't be expanded again.
pub table Meaning | text: Str {
  loam            | "loam"
  gray            | "light  gray"
  again           | "gr"
  marked          | `pH 7, "ácid" | #2`
}

pub table Quote | typed: Str      | text: Str {
  phrase        | `"c | x; é"`    | "c | x; é"
  inches        | `"2"" gr"`      | `2" gr`
  mark          | `""""`          | `"`
  two_inches    | `" gr, 3 "`     | " gr, 3 "
  two_dittos    | "\"\t| \""      | "\t| "
  no_break      | "\"\u{a0}x\""   | "\u{a0}x"
  zero_width    | "\"\u{200b}x\"" | "\u{200b}x"
  space_at_end  | `"wet "`        | "wet "
  empty         | `""`            | ""
  blank         | "\" \t\""       | " \t"
}

// Some words of the message, if the quotation is refused.
pub table Quote.complaint(self) -> Str? {
  :empty or :blank => "is blank. A ditto mark"
  :two_inches or :two_dittos or :no_break or :zero_width => "an inch mark or a ditto mark"
  else             => none
}

pub table Code | text: Str {
  spaced       | "10YR 3/2"
  joined       | "2.5Y6/4"
  neutral      | "N 4/"
  brightest    | "7.5YR 5/8"
  too_bright   | "10YR 3/44"
  bracketed    | "(10YR 3/2)"
}

// One that's off the chart is just its words, and no glossary here has 3/44.
pub fn Code.is_kept_in(self, column: Column) -> Bool {
  self is not :too_bright and column is not :texture
}

// A pair is two words with a comma between them, and no space.
pub type Piece = word(Word) | quote(Quote) | code(Code) | comma | semicolon | pair(Word, Word)

// The first is an abbreviation that ends in a digit, and the second begins with one.
pub fn is_split_number(first: Word, second: Word) -> Bool {
  first is :grade and second is :hue | :grade | :acidity
}

// One with no column applies in all three.
pub data Definition { column: Column?, word: Word, meaning: Meaning }

pub fn meanings(glossary: [Definition], word: Str, column: Column) -> List<Meaning> {
  Meaning.all.filter(
    meaning => glossary.any(
      it => it.word.typed == word and it.meaning == meaning and (it.column else column) == column
    )
  )
}

// A mistake that makes a layer's line unreadable, and some words of the message for it.
pub table Slip  | phrase: Str {
  second_label  | "expected one label"
  third_decimal | "never rounded"
  second_plus   | "expected depths"
  missing_bar   | "found 4 fields"
  extra_bar     | "found 6 fields"
  open_quote    | "isn't closed"
  bell          | "U+0007"
}

// What's typed after `units`.
pub table UnitsWord | typed: Str {
  metric            | "cm"
  inches            | "in"
  feet              | "ft"
  quoted            | `"in"`
}

pub fn UnitsWord.is_known(self) -> Bool { self is :metric | :inches }

// A line that's typed outside any card.
pub table Loose | typed: Str {
  title         | "Old survey"
  misspelled    | "crad 1"
  inches        | "units in"
  bare_units    | "units"
  garbled_units | `units | 0-5 "`
  zeroed        | "# \u{0}\u{0} x"
  end           | "end"
}

pub fn Loose.is_units(self) -> Bool { self is :inches | :bare_units | :garbled_units }

// How a card's name ends. The name has one bar before this.
pub table Ending | typed: Str {
  nothing        | ""
  inches         | " units in"
  spaced_inches  | "\tunits \t in"
  metric         | " units cm"
  dispute        | " units in dispute"
  subunits       | " subunits in"
  third_bar      | " | 3 |"
  fourth_bar     | "|||"
  litter         | " Oi | 3-0 | | |"
}

pub fn Ending.is_more_than_a_name(self) -> Bool {
  self is :inches | :spaced_inches | :fourth_bar | :litter
}
