import ./glossary as glossaries
import ./lines

// Returns the expanded field, or their problems.
fn outcome(text: Str, field: Field = :notes) -> Text? {
  glossary = glossaries.parse(
    "m = many\nf = fine\nrts = f roots\nc = common\nc = coarse\nN = north\n"
      + "[notes]\n2 = moderate\n<2mm = fine earth\n(5%) = few"
  )
  tokens = lines.split(text)[0].tokens()
  expand(tokens, field, glossary) catch rejected {
    rejected.problems.map(problem => "{problem}").join("\n")
  }
}

test "words are expanded once, and quoted text and punctuation are kept" {
  expect outcome(`m  f rts ,"c x";f`) == "many fine f roots, c x; fine"
  expect outcome(`""""`) == `"`
  expect outcome(`"c "`) == "c "
}

test "a blank quotation is reported as a ditto mark, whatever else is in its field" {
  before = each("", "m ", `"é" `, "f,", "x ", "c ", "N 4/ ", "10YR 3/2 ", `"" `)
  blank = each("", " ", "\t", " \t ", "\u{a0}", "\u{3000}", "\u{200b}")
  after = each("", " m", "m", ";", ` "x"`, " N 4/")
  problems = outcome("{before}\"{blank}\"{after}", each(Field.all)) else ""
  expect problems.lines()
    .has("1:{before.char_count() + 1}: this quotation is blank. A ditto mark has to be written out")
}

test "a quotation that begins with white space, or a decimal comma, refuses its field" {
  expect outcome(`m " f"`)
    == "1:3: this quotation begins with white space, so its quote may be an inch mark "
      + "or a ditto mark. Write that out, or else remove the space"
  expect outcome("2,5cm")
    == "1:2: this looks like a decimal comma. Type a point, or else put a space after the comma"
}

test "each unknown or ambiguous word is reported where it stands" {
  expect outcome("mf c roots") == """
    1:1: unknown notes abbreviation "mf"
    1:4: ambiguous notes abbreviation "c": "common" (glossary line 4) or "coarse" (glossary line 5)
    1:6: unknown notes abbreviation "roots"
    """
}

test "Munsell codes are kept in a color and in notes, but not in a texture" {
  expect outcome("10YR  3/2, m 2.5Y6/4 f", each(Field.color, :notes))
    == "10YR 3/2, many 2.5Y6/4 fine"
  expect outcome("m 10YR", :color) == `1:3: unknown color abbreviation "10YR"`
  expect outcome("10YR3/2", :texture) == `1:1: unknown texture abbreviation "10YR3/2"`
}

test "a Munsell code that the glossary also explains is ambiguous" {
  expect outcome("m N 4/", :color)
    == `1:3: ambiguous color: N 4/ is a Munsell code, but the glossary also has "N". `
      + "Put the code in quotes"
  expect outcome(`"N 4/" N`, :color) == "N 4/ north"
}

test "a code is kept just when its hue, value and chroma are each in range" {
  // Each is in tenths. One at a time runs up to 100, while the others stay in range.
  part = each(0..3)
  space = each("", " ")
  for tenths in 0..=1000 {
    var parts = [75, 25, 40]
    parts[part] = tenths
    [hue, value, chroma] = parts
    code = "{typed_tenths(hue)}YR{space}{typed_tenths(value)}/{typed_tenths(chroma)}"
    if 0 < hue <= 100 and value <= 100 and chroma <= 80 {
      expect outcome(code, :color) == code
    } else {
      expect (outcome(code, :color) else "").starts_with("1:1: unknown color abbreviation")
    }
  }
}

fn typed_tenths(tenths: Int) -> Text { copy "{tenths / 10}.{tenths % 10}".trim_suffix(".0") }

test "a measurement is kept as it's typed, in any field" {
  expect outcome("06.50 f, 5.5-6;15% m >0.50cm", each(Field.all))
    == "06.50 fine, 5.5-6; 15% many >0.50cm"
}

test "a number with no unit or point is looked up" {
  expect outcome("2 2.0 2cm") == "moderate 2.0 2cm"
  expect outcome("2-3") == `1:1: unknown notes abbreviation "2-3"`
  expect outcome("2 cm") == `1:3: unknown notes abbreviation "cm"`
}

test "a measurement that the glossary also explains in its field is ambiguous" {
  expect outcome("m <2mm")
    == `1:3: ambiguous notes: <2mm is a measurement, but the glossary also has "<2mm". `
      + "Put the measurement in quotes"
  expect outcome(`"<2mm" 2mm`) == "<2mm 2mm"
  expect outcome("<2mm", :texture) == "<2mm"
}

test "one measurement or one code may stand in round brackets" {
  literal = each("(60%)", "(<2-5.0mm)", "(10YR 3/3)", "(5YR5/8)", "(N 4/)")
  expect outcome("m {literal}, f", each(Field.color, :notes)) == "many {literal}, fine"
}

test "other brackets are part of their words" {
  typed = each(
    "(60%",
    "60%)",
    "( 60%)",
    "(60% )",
    "((60%))",
    "[60%]",
    "(60%)f",
    "(60%)(40%)",
    "(60% 40%)",
    "(15% f)",
    "(2)",
    "()",
    "(",
    "(m)",
    "(10YR 3/3",
    "10YR 3/3)",
    "( 10YR3/3)",
    "(10YR3/3 )",
    "(10YR) 3/3",
    "10YR (3/3)",
    "(10YR 3/3 60%)",
    "(10YR, 3/3)",
    `(10YR "3/3)"`,
  )
  expect (outcome(typed) else "").starts_with("1:1: unknown notes abbreviation")
}

test "a bracket is part of the word that makes a literal ambiguous" {
  expect outcome("5% (<2mm)") == "5% (<2mm)"
  expect outcome("(5%)")
    == `1:1: ambiguous notes: (5%) is a measurement, but the glossary also has "(5%)". `
      + "Put the measurement in quotes"
}

// The columns of a field's decimal commas.
fn decimal_commas(text: Str, field: Field) -> List<Int> {
  find_decimal_commas(lines.split(text)[0].tokens(), field).map(problem => problem.place.column)
}

test "a comma between an abbreviation's last digit and another digit is a decimal comma" {
  before = each("2", "m 2", "f2", "é2", "2-3", "<2", "(2", "10YR 3/44", "10YR3/3 2", "6.5,2")
  after = each("5cm", "5", "0%", "9x", "5YR 3/3")
  expect decimal_commas("{before},{after}", each(Field.all)) == [before.char_count() + 1]
}

test "each decimal comma in a field is found" {
  expect decimal_commas("1,2,3 m 4,5cm", :notes) == [2, 4, 10]
}

test "other commas aren't decimal commas" {
  spaced = ["2, 5cm", "2 ,5cm", "2 , 5cm", "2,\t5cm", "é2 ,5cm"]
  quoted = [`"2,5cm"`, `"2",5cm`, `2,"5cm"`, `2 "," 5cm`]
  others = ["6.5,15%", "2;5cm", "2,,5cm", "2,m", "m,2", "2,<5cm", "2,(5cm)", "2,", ",5", "２,５"]
  expect decimal_commas(each(spaced[..] + quoted + others), each(Field.all)).is_empty()
}

test "a comma after a Munsell code is only a decimal comma where codes aren't kept" {
  text = each("10YR 3/3,10YR 4/4", "7.5YR3/3,2")
  expect decimal_commas(text, each(Field.color, :notes)).is_empty()
  expect decimal_commas(text, :texture) == [9]
}
