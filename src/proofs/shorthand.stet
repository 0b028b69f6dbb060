// The steps from `expansion`, which reads a field in one pass, to the code, which takes two, and
// the lemmas behind `measurement_is_kept`.
part of shorthand

// The expansion of tokens whose literals are already in quotes.
spec fn word_by_word(tokens: [Token], field: Field, glossary: Glossary) -> [u8]? {
  claim (result is not none)
    == every token in tokens { meaning_of(token, field, glossary) is not none }

  last = tokens.last() else return "".bytes
  before = try word_by_word(tokens[..tokens.size - 1], field, glossary)
  followed_by(before, try meaning_of(last, field, glossary), last.kind)
}

// Expanding what's done word by word, and going on with the rest, gives the whole expansion.
spec fn agrees(
  whole: [Token],
  done: [Token],
  rest: [Token],
  field: Field,
  glossary: Glossary,
) -> Bool {
  expansion("", whole, field, glossary)
    == if word_by_word(done, field, glossary) is some(before) {
      expansion(before, rest, field, glossary)
    } else {
      none
    }
}

proof fn only_adds(before: [u8], tokens: [Token], field: Field, glossary: Glossary) {
  decreases tokens.size
  claim if expansion(before, tokens, field, glossary) is some(text) { before.is_prefix_of(text) }

  if tokens.first() is some(first) {
    if literal_size(tokens, field) is some(size) {
      literal = tokens[..size].map(word => word.text.bytes).join(" ")
      only_adds(followed_by(before, literal, :word), tokens[size..], field, glossary)
    } else if meaning_of(first, field, glossary) is some(meaning) {
      only_adds(followed_by(before, meaning, first.kind), tokens[1..], field, glossary)
    }
  }
}

proof fn splits_at_measurement(
  before: [u8],
  tokens: [Token],
  at: Int,
  field: Field,
  glossary: Glossary,
) {
  require 0 <= at < tokens.size, is_bare_or_bracketed_measurement(tokens[at])
  decreases at
  claim if expansion(before, tokens, field, glossary) is some(text) {
    expansion(before, tokens[..at], field, glossary) is some(head)
      and followed_by(head, tokens[at].text, :word).is_prefix_of(text)
  }

  first = tokens[0]
  if at == 0 {
    prove literal_size(tokens, field) == 1
    only_adds(followed_by(before, first.text, :word), tokens[1..], field, glossary)
  } else {
    prove not tokens[at].text.has('/')
    prove literal_size(tokens[..at], field) == literal_size(tokens, field)
    if literal_size(tokens, field) is some(size) {
      literal = tokens[..size].map(word => word.text.bytes).join(" ")
      splits_at_measurement(
        followed_by(before, literal, :word),
        tokens[size..],
        at - size,
        field,
        glossary,
      )
    } else if meaning_of(first, field, glossary) is some(meaning) {
      splits_at_measurement(
        followed_by(before, meaning, first.kind),
        tokens[1..],
        at - 1,
        field,
        glossary,
      )
    }
  }
}
