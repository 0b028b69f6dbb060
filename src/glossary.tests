import ./problems { Place }

const sample = """
  v = very
  c = common
  [color]
  gr = gray
  [texture]
  gr = gravelly
  gr = gravelly
  c = clay
  [any]
  pH=soil acidity
  """

test "an abbreviation means what its field says, or what every field does" {
  glossary = parse(sample)
  expect glossary.look_up(:color, "gr") == :found("gray")
  expect glossary.look_up(:texture, "gr") == :found("gravelly")
  expect glossary.look_up(each(Field.all), "v") == :found("very")
  expect glossary.look_up(each(Field.all), "pH") == :found("soil acidity")
}

test "nothing is taken from another field, another case or a longer word" {
  expect parse(sample).look_up(:notes, each("gr", "V", "p", "very")) == :unknown
}

test "a field's own entry doesn't win over a general one" {
  expect parse(sample).look_up(:texture, "c") == :ambiguous([
    Entry { field: none, meaning: "common", line: 2 },
    Entry { field: :texture, meaning: "clay", line: 8 },
  ])
}

test "every bad line is reported" {
  _ = parse("[colour]\n sil silt loam\nsi l = silt\n= loam\nl = \nok = fine\nx = \u{0}") catch e {
    expect e.problems.map(problem => "{problem}") == [
      "1:1: expected [color], [texture], [notes] or [any]",
      "2:2: expected ABBREVIATION = MEANING",
      `3:1: an abbreviation has to be one word, without | , ; or "`,
      `4:1: an abbreviation has to be one word, without | , ; or "`,
      "5:4: expected a meaning after =",
      "7:5: unexpected control character U+0000",
    ]
    return
  }

  panic("the glossary was accepted")
}

// Spaces, zero-width characters, a soft hyphen, direction marks and a variation selector.
const unseen = "\u{a0}\u{2009}\u{202f}\u{3000}\u{200b}\u{200c}\u{200d}\u{2060}\u{feff}\u{ad}"
  + "\u{200e}\u{200f}\u{202a}\u{fe0f}"

// One of the ways to type what a reader sees as gé.
data Spelling { has_separate_accent: Bool, extras: List<(u8, u8)> }

fn Spelling.text(self) -> Text {
  var chars = if @has_separate_accent { "ge\u{301}".char_list() } else { "g\u{e9}".char_list() }
  choices = unseen.char_list()
  for (at, choice) in @extras.first_items(3) {
    chars.insert(Int(at) % (chars.size + 1), choices[Int(choice) % choices.size])
  }

  chars.map(char => "{char}").join("")
}

test "a word that's seen to have two meanings is never expanded" (a: Spelling, b: Spelling) {
  glossary = parse("{a.text()} = gel\nx = other\n{b.text()} = geode") catch _ { return }
  expect glossary.look_up(each(Field.all), each(a.text(), b.text())) is not :found(_)
}

test "a word may be typed in any one way, beside words that look different" (a: Spelling) {
  glossary = parse("ge = 1\nG\u{e9} = 2\n[color]\n {a.text()} = gel\n[notes]\n {a.text()} = geode")
  expect glossary.look_up(:color, a.text()) == :found("gel")
  expect glossary.look_up(:notes, a.text()) == :found("geode")
}

test "a line that could be divided at either of two = signs is refused" {
  expect parse(each("pH=pH = acidity", ">=2mm=gravel", "<==at most")) fails Rejected { .. }
}

test "a second = is pointed to, whatever is around it" {
  front = each("", "é", " f ", "si l") + "=" + each("", " ", "é", " fine, m ", "fine\tm", ` "pH `)
  expect parse("# a = b = c\n{front}={each("", " medium", "=", "a; b = c")}") fails Rejected {
    problems: [
      Problem {
        place: Place { line: 2, column: front.char_count() + 1 },
        message: "an entry can have only one =. Put one entry on each line",
      },
    ],
  }
}

test "a comment may have any number of = signs" {
  expect parse("# f = fine, m = medium\nm = many").look_up(:notes, "m") == :found("many")
}

test "a line gives its meaning to the whole word that's typed, or is refused" {
  word = each("", "<", "=", "w") + each("", "=", ">") + each("", "=", "2mm") + each("", "é")
  meaning = each("at most", "pH 7, >2 mm", "pH = 7", "=", ">=2 mm")
  glossary = parse("{word}{each(" ", "\t")}={each("", " ")}{meaning}") catch _ {
    expect word.is_empty() or word.contains("=") or meaning.contains("=")
    return
  }

  expect not meaning.contains("=")
  expect glossary.entries.keys() == [word]
  expect glossary.look_up(:notes, word) == :found(meaning)
}

test "any line that's run onto an entry's is pointed to" {
  entry = each("f=fine", " é/# = gris é", "p = passes #200", "x = [any] y") + each("", " ", "\t")
  heading = each("[color]", "[texture]", "[notes]", "[any]")
  next = each(heading, "# roots", "# a # b", "# see {heading}") + each("", " ")
  kind = if next.starts_with("#") { "comment" } else { "heading" }
  expect parse("{entry}\n{next}").entries.size == 1
  expect parse("{entry}{next}") fails Rejected {
    problems: [
      Problem {
        place: Place { line: 1, column: entry.char_count() + 1 },
        message: "this looks like a {kind}, which goes on its own line",
      },
    ],
  }
}

test "any other # or bracket is part of its meaning" {
  meaning =
    each("passes #200 sieve", "#", "no.#", "#\tx", "[any] one", "x [Color]", "[sic]", "any]")
  expect parse("# = {meaning}\nx# = {meaning}{each("", " ")}").look_up(:notes, "x#")
    == :found(meaning)
}

test "a second = is reported instead of a comment or a heading" {
  expect parse(each("f = fine # a = b", "f = fine, cl = [any]")) fails Rejected {
    problems: [
      Problem {
        place: Place { line: 1, column: 14 },
        message: "an entry can have only one =. Put one entry on each line",
      },
    ],
  }
}
