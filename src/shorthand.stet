// Turns the shorthand in a horizon's color, texture or notes into plain words. A literal, which is
// a measurement or a Munsell code, is kept as it's typed.
part proofs/shorthand

import ./glossary { Field, Glossary }
import ./lines { Kind, Token }
import ./measurements
import ./munsell
import ./problems { Problem, Rejected }

// A space goes between any two pieces of text, except before a comma or a semicolon.
spec fn followed_by(text: [u8], piece: [u8], kind: Kind) -> [u8] {
  if text.is_empty() or kind is :punctuation { text + piece } else { text + " " + piece }
}

spec fn meaning_of(token: Token, field: Field, glossary: Glossary) -> Text? {
  if token.kind is :word { glossary.only_meaning(field, token.text) } else { token.text }
}

// What a field's tokens say in plain words, after the text `before`. It's none if a word's
// meaning would be a guess.
pub spec fn expansion(before: [u8], tokens: [Token], field: Field, glossary: Glossary) -> [u8]? {
  decreases tokens.size

  first = tokens.first() else return before
  if literal_size(tokens, field) is some(size) {
    if any word in tokens[..size] { glossary.knows(field, word.text) } { return none }
    literal = tokens[..size].map(word => word.text.bytes).join(" ")
    return expansion(followed_by(before, literal, :word), tokens[size..], field, glossary)
  }

  meaning = try meaning_of(first, field, glossary)
  expansion(followed_by(before, meaning, first.kind), tokens[1..], field, glossary)
}

// The text is what the tokens say, or none if they say nothing.
pub spec fn expands_to(tokens: [Token], field: Field, glossary: Glossary, text: Text?) -> Bool {
  expansion("", tokens, field, glossary) is some(plain)
    and if text is some(words) { words == plain and not plain.is_empty() } else { plain.is_empty() }
}

// The token is a bare word that isn't a literal, or a half of one.
pub spec fn is_abbreviation(tokens: [Token], at: Int, field: Field) -> Bool {
  tokens.get(at)?.kind == :word
    and literal_size(tokens[at..], field) is none
    and not (at > 0 and literal_size(tokens[at - 1..], field) == 2)
}

// The token is a quotation that's empty or begins with white space.
pub spec fn is_bad_quotation(token: Token) -> Bool {
  token.kind is :quoted and (token.text.is_blank() or token.text.first_chars(1).is_blank())
}

// The token is an abbreviation that ends in a digit, and then come a comma and another digit, with
// no space.
pub spec fn is_before_a_decimal_comma(tokens: [Token], at: Int, field: Field) -> Bool {
  0 <= at < tokens.size - 2
    and is_abbreviation(tokens, at, field)
    and tokens[at].text.bytes.last() is some('0'..='9')
    and tokens[at + 1].kind is :punctuation
    and tokens[at + 1].text == ","
    and tokens[at + 2].kind is :word
    and tokens[at + 2].text.bytes.first() is some('0'..='9')
    and tokens[at + 1].place.column == tokens[at].place.column + tokens[at].text.char_count()
    and tokens[at + 2].place.column == tokens[at + 1].place.column + 1
}

pub spec fn has_a_decimal_comma(tokens: [Token], field: Field) -> Bool {
  any at in 0..tokens.size { is_before_a_decimal_comma(tokens, at, field) }
}

// A field is refused unless all of this holds.
pub spec fn needs_no_guess(tokens: [Token], field: Field, glossary: Glossary) -> Bool {
  (every token in tokens { not is_bad_quotation(token) })
    and not has_a_decimal_comma(tokens, field)
    and expansion("", tokens, field, glossary) is not none
}

// The harm, in the words of SPEC.md: an unknown or ambiguous abbreviation is never guessed at.
pub proof fn nothing_is_guessed(before: [u8], tokens: [Token], field: Field, glossary: Glossary) {
  require expansion(before, tokens, field, glossary) is not none
  decreases tokens.size
  claim every at, token in tokens {
    if is_abbreviation(tokens, at, field) { glossary.only_meaning(field, token.text) is not none }
  }

  if tokens.first() is some(first) {
    if literal_size(tokens, field) is some(size) {
      literal = tokens[..size].map(word => word.text.bytes).join(" ")
      nothing_is_guessed(followed_by(before, literal, :word), tokens[size..], field, glossary)
    } else if meaning_of(first, field, glossary) is some(meaning) {
      nothing_is_guessed(followed_by(before, meaning, first.kind), tokens[1..], field, glossary)
    }
  }
}

// The token is a measurement, by itself or in round brackets.
pub spec fn is_bare_or_bracketed_measurement(token: Token) -> Bool {
  word = token.text.bytes
  token.kind is :word
    and (measurements.keeps_the_grammar(word)
      or word.size >= 2
        and word[0] == '('
        and word[word.size - 1] == ')'
        and measurements.keeps_the_grammar(word[1..word.size - 1]))
}

// The text has this token just as it was typed, right after what the tokens before it say.
pub spec fn keeps_token(
  text: [u8],
  tokens: [Token],
  at: Int,
  field: Field,
  glossary: Glossary,
) -> Bool {
  0 <= at < tokens.size
    and expansion("", tokens[..at], field, glossary) is some(before)
    and followed_by(before, tokens[at].text, :word).is_prefix_of(text)
}

// No meaning takes a measurement's place, and it's never taken for part of a code.
pub proof fn measurement_is_kept(tokens: [Token], at: Int, field: Field, glossary: Glossary) {
  require 0 <= at < tokens.size, is_bare_or_bracketed_measurement(tokens[at])
  claim if expansion("", tokens, field, glossary) is some(text) {
    keeps_token(text, tokens, at, field, glossary)
  }

  splits_at_measurement("", tokens, at, field, glossary)
}

// Returns none if the field is empty. All that refuses a field is here: a bad quotation, a decimal
// comma, or a word that's unknown or ambiguous.
pub fn expand(tokens: [Token], field: Field, glossary: Glossary) -> Text? {
  claim succeeds == needs_no_guess(tokens, field, glossary)
  claim if succeeds { expands_to(tokens, field, glossary, result) }

  problems = find_bad_quotations(tokens) + find_decimal_commas(tokens, field)
  text = expand_words(tokens, field, glossary) catch rejected {
    fail Rejected { problems: problems + rejected.problems }
  }

  if not problems.is_empty() { fail Rejected { problems } }
  text
}

fn find_bad_quotations(tokens: [Token]) -> List<Problem> {
  // Each is reported where it stands, and nothing else is.
  claim result.map(problem => problem.place)
    == tokens.filter(token => is_bad_quotation(token)).map(token => token.place)

  var problems = List<Problem>()
  for token in tokens {
    if token.kind is not :quoted { continue }
    if token.text.is_blank() {
      // What a ditto mark stands for would be a guess.
      message = "this quotation is blank. A ditto mark has to be written out"
      problems.push(Problem { place: token.place, message })
    } else if token.text.first_chars(1).is_blank() {
      // Two marks that stand apart, as in 2 " gr, 3 " cb, would quote the words between them.
      message = "this quotation begins with white space, so its quote may be an inch mark "
        + "or a ditto mark. Write that out, or else remove the space"
      problems.push(Problem { place: token.place, message })
    }
  }

  problems
}

// A comma ends a word, so the 2 of 2,5cm would otherwise come out as a structure grade.
fn find_decimal_commas(tokens: [Token], field: Field) -> List<Problem> {
  claim result.is_empty() == not has_a_decimal_comma(tokens, field)
  claim every problem in result {
    any at in 0..tokens.size {
      is_before_a_decimal_comma(tokens, at, field) and problem.place == tokens[at + 1].place
    }
  }

  var problems = List<Problem>()
  for at in 2..tokens.size {
    if not is_comma_between_digits(tokens[at - 2], tokens[at - 1], tokens[at]) { continue }
    if is_in_literal(tokens, at - 2, field) { continue }
    message = "this looks like a decimal comma. Type a point, or else put a space after the comma"
    problems.push(Problem { place: tokens[at - 1].place, message })
  }

  problems
}

// Real columns are small, but a Place may hold any Int. In an i128 their differences can't
// overflow, which the proof that `main.convert_file` never panics relies on.
fn is_comma_between_digits(before: Token, mark: Token, after: Token) -> Bool {
  mark.kind is :punctuation
    and mark.text == ","
    and before.kind is :word
    and after.kind is :word
    and before.text.bytes.last()?.is_digit() == true
    and after.text.bytes.first()?.is_digit() == true
    and i128(mark.place.column) - before.place.column == before.text.char_count()
    and i128(after.place.column) - mark.place.column == 1
}

fn is_in_literal(tokens: [Token], at: Int, field: Field) -> Bool {
  literal_size(tokens[at..], field) is not none
    or at > 0 and literal_size(tokens[at - 1..], field) == 2
}

// Fails with the first ambiguous literal, or else with each unknown or ambiguous abbreviation.
fn expand_words(typed: [Token], field: Field, glossary: Glossary) -> Text? {
  claim succeeds == (expansion("", typed, field, glossary) is not none)
  claim if succeeds { expands_to(typed, field, glossary, result) }

  tokens = quote_literals(typed, field, glossary)

  // With the literals in quotes, each token can be expanded by itself.
  prove expansion("", typed, field, glossary) == word_by_word(tokens, field, glossary)
  var text = ""
  for at, piece in expand_each(tokens, field, glossary) {
    invariant word_by_word(tokens[..at], field, glossary) == text.bytes

    if not text.is_empty() and tokens[at].kind is not :punctuation { text.push(' ') }
    text.add(piece)
  }

  if text.is_empty() { none } else { text }
}

// A literal isn't an abbreviation, so it's kept as if it were in quotes.
fn quote_literals(typed: [Token], field: Field, glossary: Glossary) -> List<Token> {
  claim if succeeds {
    word_by_word(result, field, glossary) == expansion("", typed, field, glossary)
  } else {
    expansion("", typed, field, glossary) is none
  }

  var tokens = List<Token>(), at = 0
  while at < typed.size {
    invariant 0 <= at <= typed.size
    invariant agrees(typed, tokens, typed[at..], field, glossary)

    size = literal_size(typed[at..], field) else {
      tokens.push(typed[at])
      at += 1
      continue
    }

    words = typed[at..at + size]
    literal = joined(words)
    if words.first_where(word => glossary.look_up(field, word.text) is not :unknown) is some(word) {
      fail Rejected { problems: [ambiguous_literal(literal, word, field)] }
    }

    tokens.push(Token { kind: :quoted, text: literal, place: words[0].place })
    at += size
  }

  tokens
}

// The number of words in the literal that the tokens begin with, if they do.
fn literal_size(tokens: [Token], field: Field) -> Int? {
  claim if result is some(size) {
    1 <= size <= min(2, tokens.size)
      and (if size == 1 {
        is_literal(tokens[0].text, field)
      } else {
        is_literal(joined(tokens[..2]), field)
      })
      and every word in tokens[..size] { word.kind is :word }
  }

  first = try tokens.first()
  if first.kind is not :word { return none }
  if is_literal(first.text, field) { return 1 }

  // Only a code has a second word, and that has its slash. Most words needn't be joined to tell.
  second = try tokens.get(1)
  if second.kind is not :word or not second.text.has('/') { return none }
  if is_literal(joined(tokens[..2]), field) { 2 } else { none }
}

fn is_literal(text: Str, field: Field) -> Bool {
  inside = without_brackets(text)
  measurements.is_measurement(inside) or field is not :texture and munsell.is_code(inside)
}

// Takes off one pair of round brackets, if they stand around the whole text.
fn without_brackets(text: Str) -> Str { text.strip_prefix("(")?.strip_suffix(")") else text }

fn ambiguous_literal(literal: Str, word: Token, field: Field) -> Problem {
  (kind, short) = if measurements.is_measurement(without_brackets(literal)) {
    ("measurement", "measurement")
  } else {
    ("Munsell code", "code")
  }

  message = "ambiguous {field.name}: {literal} is a {kind}, but the glossary also has "
    + "\"{word.text}\". Put the {short} in quotes"
  Problem { place: word.place, message }
}

fn joined(words: [Token]) -> Text { words.map(word => word.text).join(" ") }

// Every bare word is an abbreviation. Were plain words let through, so would a mistyped one be.
fn expand_each(tokens: [Token], field: Field, glossary: Glossary) -> List<Text> {
  claim succeeds == every token in tokens {
    token.kind is not :word or glossary.look_up(field, token.text) is :found(_)
  }

  claim if succeeds {
    result.size == tokens.size and every at, token in tokens {
      if token.kind is :word {
        glossary.says_only(field, token.text, result[at])
      } else {
        result[at] == token.text
      }
    }
  }

  // Each word that has no meaning or several is reported where it stands, and nothing else is.
  claim if fails Rejected(rejected) {
    rejected.problems.map(problem => problem.place)
      == tokens
        .filter(token => meaning_of(token, field, glossary) is none)
        .map(token => token.place)
  }

  var pieces = List<Text>(), problems = List<Problem>()
  for token in tokens {
    if token.kind is not :word {
      pieces.push(token.text)
      continue
    }

    match glossary.look_up(field, token.text) {
      :found(meaning) => pieces.push(meaning)
      :unknown => {
        message = "unknown {field.name} abbreviation \"{token.text}\""
        problems.push(Problem { place: token.place, message })
      }
      :ambiguous(entries) => {
        choices = entries.map(entry => "\"{entry.meaning}\" (glossary line {entry.line})")
        message = "ambiguous {field.name} abbreviation \"{token.text}\": {choices.join(" or ")}"
        problems.push(Problem { place: token.place, message })
      }
    }
  }

  if not problems.is_empty() { fail Rejected { problems } }
  pieces
}
