fn tokens_of(text: [u8]) -> List<Text> {
  split(text)[0].tokens().map(token => "{token.place.column} {token.kind} {token.text}")
}

test "lines keep their numbers, whatever ends them" {
  lines = split("\u{feff}a\r\n\n  # comment\r \t\n b # c")
  expect lines == [Line { number: 1, text: "a" }, Line { number: 5, text: " b # c" }]
  expect lines[1].start() == Place { line: 5, column: 2 }
  expect lines[1].end() == Place { line: 5, column: 7 }
}

test "a line splits into tokens, whose columns count characters" {
  expect tokens_of(`é|w/ x,"a | 2"" b";`) == [
    "1 word é",
    "2 bar |",
    "3 word w/",
    "6 word x",
    "7 punctuation ,",
    `8 quoted a | 2" b`,
    "19 punctuation ;",
  ]
}

test "a line that can't be read says where" {
  place = Place { line: 1, column: 3 }
  expect tokens_of(`é "b""`) fails Problem { place, message: "this quote isn't closed" }
  expect tokens_of(concat(["é ", [u8(0xe9)], "b"])) fails Problem {
    place,
    message: "this isn't valid UTF-8 text",
  }

  expect tokens_of(each(`é2"`, `é2"-3"`, `é2" "a"`)) fails Problem {
    place,
    message: `a quote can't open right after a word. Type inches as "2"""`,
  }

  expect tokens_of("é \u{1b}") fails Problem {
    place,
    message: "unexpected control character U+001b",
  }
}
