// The steps from `expansion`, which reads a field in one pass, to the code, which takes two.
part of shorthand

// The expansion of tokens whose literals are already in quotes.
spec fn word_by_word(tokens: [Token], field: Field, glossary: Glossary) -> [u8]? {
  claim (result is not none)
    == every token in tokens { meaning_of(token, field, glossary) is not none }

  last = tokens.last() else return "".bytes
  before = try word_by_word(tokens[..tokens.size - 1], field, glossary)
  followed_by(before, try meaning_of(last, field, glossary), last.kind)
}

// Expanding what's done word by word, and going on with the rest, gives the whole expansion.
spec fn agrees(
  whole: [Token],
  done: [Token],
  rest: [Token],
  field: Field,
  glossary: Glossary,
) -> Bool {
  expansion("", whole, field, glossary)
    == if word_by_word(done, field, glossary) is some(before) {
      expansion(before, rest, field, glossary)
    } else {
      none
    }
}
