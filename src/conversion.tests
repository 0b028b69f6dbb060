import ./glossary as glossaries
import ./pipeline { quiet_records }

// For each card, its name and labels, or else its problems.
fn outcomes(input: [u8]) -> List<Text> {
  glossary = glossaries.parse("l = loam")
  cards.split(lines.split(input)).map(card => {
    converted = convert(card, glossary) catch rejected {
      return rejected.problems.map(problem => "{problem}").join("\n")
    }

    "{converted.name}: {converted.profile.horizons.map(horizon => horizon.label).join(" ")}"
  })
}

const good = "card Pit 1\nB|5-9||l|\nshared 5-6 A B\n\n# a comment\nA|0-6||l|\nend\n"

test "cards convert one by one" {
  expect outcomes("").is_empty()
  expect outcomes("{good}card 2\nR|0-1|||\nend") == ["Pit 1: A B", "2: R"]
}

test "a slip in a card's first or last line spoils only that card" {
  for (card, problem) in [
    ("crad 2\nA|0-5|||\nend\n", "8:1: expected card NAME"),
    ("card\nA|0-5|||\nend\n", "8:1: expected card NAME"),
    ("card \u{a0}\u{200b}\nA|0-5|||\nend\n", "8:1: expected card NAME"),
    (
      "card  units in \nA|0-5|||\nend\n",
      "8:7: this is more than a name. Put units in on its own line",
    ),
    ("card é A|0-5|||\nend\n", "8:6: this is more than a name. Put the horizon on its own line"),
    ("C|9-20|||\n", "8:1: expected card NAME"),
    ("end\n", "8:1: expected card NAME"),
    ("card 2\nA|0-5|||\n", "9:9: expected a line that says end after this one"),
    ("card 2\nA|0-5|||\nend 2\n", "10:5: expected nothing after end"),
    ("card 2\nend\n", "9:1: expected a horizon before end"),
  ] {
    expect outcomes("{good}{card}{good}") == ["Pit 1: A B", problem, "Pit 1: A B"]
  }
}

test "bytes that aren't UTF-8 spoil only their card" {
  expect outcomes(concat(["card Caf", [u8(0xe9)], "\nA|0-5|||\nend\n", good]))
    == ["1:9: this isn't valid UTF-8 text", "Pit 1: A B"]
}

// Unicode has these ways to end a line. Whichever is typed, and after whatever kind of line, it's
// either read as one or reported.
test "no kind of line break quietly changes a profile" {
  line_break = each("\n", "\r", "\r\n", "\u{b}", "\u{c}", "\u{85}", "\u{2028}", "\u{2029}")
  glossary = "# 1\nl = loam\n# 2\n[color]\n# 3\ngr = gray\nv = very\n"
  input = "# 1\ncard 1\nA|0-6|v gr||\n# 2\nshared 5-6 A B\nB|5-9||l|\"x\"\n\n# 3\nC|9-12|||\nend\n"
  expected = quiet_records(input, glossary)
  expect expected?.size == 1

  for retyped in with_other_breaks(input, line_break) {
    if quiet_records(retyped, glossary) is some(records) { expect records == expected }
  }

  for retyped in with_other_breaks(glossary, line_break) {
    if quiet_records(input, retyped) is some(records) { expect records == expected }
  }
}

// The text with all its LFs replaced, and with each one replaced alone.
fn with_other_breaks(text: Str, line_break: Str) -> List<Text> {
  var texts: List<Text> = [text.replace("\n", line_break)]
  for at, byte in text.bytes {
    if byte == '\n' { texts.push("{text[..at]}{line_break}{text[at + 1..]}") }
  }

  texts
}

test "a card that's cut short is never accepted" {
  size = each(1..good.size - 1)
  expect not outcomes(good[..size])[0].starts_with("Pit 1")
}

test "problems with depths and with shorthand are reported together, in order" {
  expect outcomes("card 1\nA|1-5|||\nB|5-9||x|\nC|8-12|||\nend") == [
    "2:3: gap: no horizon covers 0-1 cm, above A\n"
      + "3:8: unknown texture abbreviation \"x\"\n"
      + "4:3: overlap: C and B both cover 8-9 cm, which isn't declared as shared",
  ]
}

test "a line that can't be read isn't also reported as a gap" {
  expect outcomes("card 1\nA|0-5||x|\nB|5-|||\nC|9-12|||\nend") == [
    "2:8: unknown texture abbreviation \"x\"\n3:3: expected depths in centimeters, such as 0-12.5",
  ]
}

test "a units line has to be the first on its card, and to say just in or cm" {
  late = "units has to be the first line after card NAME"
  unknown = "expected units in or units cm"
  for (body, problem) in [
    ("A|0-5|||\n units in", "3:2: {late}"),
    ("A|0-5|||\nunits cm", "3:1: {late}"),
    ("units in\nunits in\nA|0-5|||", "3:1: {late}"),
    ("A|0-5|||\nunits ft", "3:7: {unknown}"),
    ("units\nA|0-5|||", "2:6: {unknown}"),
    ("units IN\nA|0-5|||", "2:7: {unknown}"),
    ("units inches\nA|0-5|||", "2:7: {unknown}"),
    ("units \"in\"\nA|0-5|||", "2:7: {unknown}"),
    ("units | 0-5 | | |", "2:7: {unknown}"),
    ("units in cm\nA|0-5|||", "2:10: expected nothing after units in"),
    ("units cm # new\nA|0-5|||", "2:10: expected nothing after units cm"),
    ("units \"\nA|0-5|||", "2:7: the units can't be read: this quote isn't closed"),
    (
      "units in\u{7}\nA|0-5|||",
      "2:9: the units can't be read: unexpected control character U+0007",
    ),
    ("units in", "3:1: expected a horizon before end"),
  ] {
    expect outcomes("card 2\n{body}\nend\n{good}") == [problem, "Pit 1: A B"]
  }
}

test "a card's units line never reaches another card, and no units line reaches upward" {
  before = each("card\nunits in\n", "card 0\nunits in\n", "card 0\nunits in\nA|0-5|||\nend\n", "")
  after = each("units in\n", "card 2\nunits in\nA|0-5|||\nend\n", "")
  all = cards.split(lines.split("{before}{good}{after}"))
  card = all.first_where(card => frame.name_of(card) == "Pit 1") else panic("it's in the file")
  expect convert(card, glossaries.parse("l = loam")).units == :centimeters
}

test "a stray units line is reported even beside a bad character, or at the file's end" {
  stray = "this units line is outside any card. Type one inside each card instead"
  expect outcomes("{good} units in\u{7}\nunits")
    == ["Pit 1: A B", "8:10: unexpected control character U+0007\n8:2: {stray}\n9:1: {stray}"]
}

test "each message about a card in inches gives its depths in inches" {
  for (body, problem) in [
    ("A|0-7.25|||\nR|8+|||", "4:3: gap: no horizon covers 7.25-8 in, above R"),
    ("O|2-0|||", "3:3: gap: no horizon starts at 0, under O, which is at 2-0 in above the surface"),
    ("C|0-9+|||\nR|9+|||", "3:3: open bottom: C is at 0-9+ in, so R, at 9+ in, can't lie below it"),
    (
      "A|0-6|||\nB|5-9|||",
      "4:3: overlap: B and A both cover 5-6 in, which isn't declared as shared",
    ),
    (
      "A|0-6|||\nB|5-9|||\nshared 5-6 A B\nshared 5-6 A B",
      "6:8: 5-6 in is declared twice as shared, here and on line 5",
    ),
    ("A|0-6|||\nB|5-9|||\nshared 5-7 A B", "5:12: A is at 0-6 in, so it can't share all of 5-7 in"),
    (
      "A|0-6|||\nB|5-9|||\nC|5-6|||\nshared 5-6 A B",
      "6:8: C, at 5-6 in, reaches into this interval but isn't named",
    ),
    ("A|0-7in|||", "3:3: expected depths in inches, such as 0-12.5"),
    ("A|0-7|||\nshared A B", "4:8: expected depths in inches, such as 0-12.5"),
  ] {
    expect outcomes("card 1\nunits in\n{body}\nend") == [problem]
  }
}
