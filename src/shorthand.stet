// Turns the shorthand in a horizon's color, texture or notes into plain words.
import ./glossary { Field, Glossary }
import ./lines { Token }
import ./munsell
import ./problems { Problem, Rejected }

// Returns none if the field is empty.
pub fn expand(typed: [Token], field: Field, glossary: Glossary) -> Text? {
  tokens = if field is :color { quote_munsell_codes(typed, glossary) } else { copy typed }
  var text = ""
  for at, piece in expand_each(tokens, field, glossary) {
    if piece.is_empty() { continue }
    if not text.is_empty() and tokens[at].kind is not :punctuation { text.push(' ') }
    text.add(piece)
  }

  if text.is_empty() { none } else { text }
}

// A Munsell code isn't an abbreviation, so it's kept as if it were in quotes.
fn quote_munsell_codes(typed: [Token], glossary: Glossary) -> List<Token> {
  var tokens = List<Token>(), at = 0
  while at < typed.size {
    words = leading_munsell_code(typed[at..]) else {
      tokens.push(typed[at])
      at += 1
      continue
    }

    code = joined(words)
    if words.first_where(word => glossary.look_up(:color, word.text) is not :unknown)
        is some(word) {
      message = "ambiguous color: {code} is a Munsell code, but the glossary also has "
        + "\"{word.text}\". Put the code in quotes"
      fail Rejected { problems: [Problem { place: word.place, message }] }
    }

    tokens.push(Token { kind: :quoted, text: code, place: words[0].place })
    at += words.size
  }

  tokens
}

fn leading_munsell_code(tokens: [Token]) -> [Token]? {
  for size in 1..=2 {
    words = tokens.first_items(size)
    if words.all(word => word.kind is :word) and munsell.is_code(joined(words)) { return words }
  }

  none
}

fn joined(words: [Token]) -> Text { words.map(word => word.text).join(" ") }

// Every bare word is an abbreviation. Were plain words let through, so would a mistyped one be.
fn expand_each(tokens: [Token], field: Field, glossary: Glossary) -> List<Text> {
  claim succeeds == every token in tokens {
    token.kind is not :word or glossary.look_up(field, token.text) is :found(_)
  }

  claim if succeeds {
    result.size == tokens.size and every at, token in tokens {
      if token.kind is :word {
        glossary.says_only(field, token.text, result[at])
      } else {
        result[at] == token.text
      }
    }
  }

  var pieces = List<Text>(), problems = List<Problem>()
  for token in tokens {
    if token.kind is not :word {
      pieces.push(token.text)
      continue
    }

    match glossary.look_up(field, token.text) {
      :found(meaning) => pieces.push(meaning)
      :unknown => {
        message = "unknown {field.name} abbreviation \"{token.text}\""
        problems.push(Problem { place: token.place, message })
      }
      :ambiguous(entries) => {
        choices = entries.map(entry => "\"{entry.meaning}\" (glossary line {entry.line})")
        message = "ambiguous {field.name} abbreviation \"{token.text}\": {choices.join(" or ")}"
        problems.push(Problem { place: token.place, message })
      }
    }
  }

  if not problems.is_empty() { fail Rejected { problems } }
  pieces
}
