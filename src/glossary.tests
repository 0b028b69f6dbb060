const sample = """
  v = very
  c = common
  [color]
  gr = gray
  [texture]
  gr = gravelly
  gr = gravelly
  c = clay
  [any]
  pH=pH = acidity
  """

test "an abbreviation means what its field says, or what every field does" {
  glossary = parse(sample)
  expect glossary.look_up(:color, "gr") == :found("gray")
  expect glossary.look_up(:texture, "gr") == :found("gravelly")
  expect glossary.look_up(each(Field.all), "v") == :found("very")
  expect glossary.look_up(each(Field.all), "pH") == :found("pH = acidity")
}

test "nothing is taken from another field, another case or a longer word" {
  expect parse(sample).look_up(:notes, each("gr", "V", "p", "very")) == :unknown
}

test "a field's own entry doesn't win over a general one" {
  expect parse(sample).look_up(:texture, "c") == :ambiguous([
    Entry { field: none, meaning: "common", line: 2 },
    Entry { field: :texture, meaning: "clay", line: 8 },
  ])
}

test "every bad line is reported" {
  _ = parse("[colour]\n sil silt loam\nsi l = silt\n= loam\nl = \nok = fine\nx = \u{0}") catch e {
    expect e.problems.map(problem => "{problem}") == [
      "1:1: expected [color], [texture], [notes] or [any]",
      "2:2: expected ABBREVIATION = MEANING",
      `3:1: an abbreviation has to be one word, without | , ; or "`,
      `4:1: an abbreviation has to be one word, without | , ; or "`,
      "5:4: expected a meaning after =",
      "7:5: unexpected control character U+0000",
    ]
    return
  }

  panic("the glossary was accepted")
}
