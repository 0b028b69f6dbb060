// The grammar of the lines inside a card:
//
//     units in
//     LABEL | TOP-BOTTOM | COLOR | TEXTURE | NOTES
//     shared TOP-BOTTOM LABEL LABEL ...
//
// A horizon's depths may also be TOP-BOTTOM+ or just TOP+, for an open bottom. In litter, depths
// that count down are heights above the surface.
import ./depths { Depth, Span, Units, is_plain_number }
import ./glossary { Field, Glossary }
import ./lines { Line, Token }
import ./problems { Place, Problem }
import ./profile { Description, Horizon, Member, SharedInterval }
import ./shorthand

spec fn is_label(token: Token) -> Bool {
  token.kind is :word | :quoted and not token.text.is_blank()
}

spec fn is_span(token: Token, is_in_litter: Bool) -> Bool {
  token.kind is :word and depths.is_span(token.text, is_in_litter)
}

spec fn is_litter(label: Token) -> Bool { label.text.get(0) is some('O' | 'L' | 'F' | 'H') }

// The tokens between a line's bars. A line that can't be read has no fields.
spec fn fields_of(line: Line) -> [[Token]] {
  tokens = line.tokens() catch _ { return [] }
  tokens.split_where(token => token.kind is :bar)
}

pub spec fn is_horizon(line: Line) -> Bool {
  fields_of(line) is [[label], [span], _, _, _]
    and is_label(label)
    and is_span(span, is_litter(label))
}

// The horizon has the line's label and depths, and knows where on the line they are.
pub spec fn is_horizon_on(horizon: Horizon, line: Line) -> Bool {
  fields_of(line) is [[label], [span], _, _, _]
    and horizon.label == label.text
    and horizon.label_place == label.place
    and horizon.span.is_typed_as(span.text)
    and horizon.span_place == span.place
}

pub spec fn shorthand_on(line: Line, field: Field) -> [Token] {
  [_, _, color, texture, notes] = fields_of(line) else return []
  match field {
    :color => color
    :texture => texture
    :notes => notes
  }
}

pub spec fn text_of(description: Description, field: Field) -> Text? {
  match field {
    :color => description.color
    :texture => description.texture
    :notes => description.notes
  }
}

pub spec fn needs_no_guess(line: Line, glossary: Glossary) -> Bool {
  every field in Field.all {
    shorthand.needs_no_guess(shorthand_on(line, field), field, glossary)
  }
}

pub spec fn is_description_on(description: Description, line: Line, glossary: Glossary) -> Bool {
  shorthand.expands_to(shorthand_on(line, :color), :color, glossary, description.color)
    and shorthand.expands_to(shorthand_on(line, :texture), :texture, glossary, description.texture)
    and shorthand.expands_to(shorthand_on(line, :notes), :notes, glossary, description.notes)
}

// Fails if the horizon's label or depths can't be read. Problems with its shorthand only go into
// `problems`, so that the depths can still be checked.
pub fn parse_horizon(
  line: Line,
  units: Units,
  glossary: Glossary,
  edit problems: List<Problem>,
) -> Horizon {
  claim succeeds == is_horizon(line)
  claim if succeeds { is_horizon_on(result, line) }

  // Either the shorthand is expanded in full, or there's a new problem.
  claim (old problems).is_prefix_of(problems)
  claim if succeeds {
    if needs_no_guess(line, glossary) {
      is_description_on(result.description, line, glossary) and problems == old problems
    } else {
      problems.size > old problems.size
    }
  }

  tokens = line.tokens()
  bars = tokens.filter(token => token.kind is :bar)

  // No field can be left out, or a word could slip into one where it means something else.
  [label, span, color, texture, notes] = tokens.split_where(token => token.kind is :bar)
    else fail Problem {
      place: bars.get(4)?.place else line.end(),
      message: "expected LABEL | TOP-BOTTOM | COLOR | TEXTURE | NOTES, "
        + "but found {(bars.size + 1).with_noun("field", "fields")}",
    }

  label_token = only_token(label, bars[0].place, "one label")
  span_token = only_token(span, bars[1].place, "depths with no spaces, such as 0-12.5")
  Horizon {
    label: parse_label(label_token),
    span: parse_span(span_token, units, names_litter(label_token)),
    description: Description {
      color: describe(color, :color, glossary, edit problems),
      texture: describe(texture, :texture, glossary, edit problems),
      notes: describe(notes, :notes, glossary, edit problems),
    },
    label_place: label_token.place,
    span_place: span_token.place,
  }
}

pub spec fn is_interval(line: Line) -> Bool {
  tokens = line.tokens() catch _ { return false }
  tokens.size >= 2
    and is_span(tokens[1], tokens[2..].any(is_litter))
    and not tokens[1].text.ends_with("+")
    and every token in tokens[2..] { is_label(token) }
}

// The interval has the line's depths and labels, and knows where on the line they are.
pub spec fn is_interval_on(interval: SharedInterval, line: Line) -> Bool {
  tokens = line.tokens() catch _ { return false }
  tokens.size == interval.members.size + 2
    and interval.span.is_typed_as(tokens[1].text)
    and interval.place == tokens[1].place
    and every at, member in interval.members {
      member.label == tokens[at + 2].text and member.place == tokens[at + 2].place
    }
}

pub fn parse_interval(line: Line, units: Units) -> SharedInterval {
  claim succeeds == is_interval(line)
  claim if succeeds { is_interval_on(result, line) }

  tokens = line.tokens()
  span_token = tokens.get(1)
    else fail Problem { place: line.end(), message: "expected shared TOP-BOTTOM LABEL LABEL" }
  span = parse_span(span_token, units, tokens[2..].any(names_litter))
  if span.continues {
    message = "expected depths with no +, since a shared interval can't have an open bottom"
    fail Problem { place: span_token.place, message }
  }

  SharedInterval {
    span,
    members: tokens[2..].map(token => Member { label: parse_label(token), place: token.place }),
    place: span_token.place,
  }
}

// The units that a line for them names, or none if it's malformed.
pub spec fn units_on(line: Line) -> Units? {
  tokens = line.tokens() catch _ { return none }
  if tokens.size != 2 or tokens[1].kind is not :word { return none }
  if tokens[1].text == "in" { return :inches }
  if tokens[1].text == "cm" { :centimeters } else { none }
}

pub fn parse_units(line: Line) -> Units {
  claim succeeds == (units_on(line) is not none)
  claim if succeeds { units_on(line) == result }

  tokens = line.tokens() catch problem {
    fail Problem { ..problem, message: "the units can't be read: {problem.message}" }
  }

  message = "expected units in or units cm"
  token = tokens.get(1) else fail Problem { place: line.end(), message }
  units = Units.all.first_where(each => token.kind is :word and token.text == each.symbol)
    else fail Problem { place: token.place, message }
  if tokens.get(2) is some(extra) {
    fail Problem { place: extra.place, message: "expected nothing after units {units.symbol}" }
  }

  units
}

fn describe(
  tokens: [Token],
  field: Field,
  glossary: Glossary,
  edit problems: List<Problem>,
) -> Text? {
  claim (old problems).is_prefix_of(problems)
  claim if shorthand.needs_no_guess(tokens, field, glossary) {
    shorthand.expands_to(tokens, field, glossary, result) and problems == old problems
  } else {
    problems.size > old problems.size
  }

  shorthand.expand(tokens, field, glossary) catch rejected {
    problems.extend(rejected.problems)
    none
  }
}

fn only_token(field: [Token], field_end: Place, wanted: Str) -> Token {
  [token] = field
    else fail Problem { place: field.get(1)?.place else field_end, message: "expected {wanted}" }
  token
}

fn parse_label(token: Token) -> Text {
  if token.kind is :bar | :punctuation or token.text.is_blank() {
    fail Problem { place: token.place, message: "expected a horizon's label" }
  }

  token.text
}

fn names_litter(label: Token) -> Bool {
  ["O", "L", "F", "H"].any(letter => label.text.starts_with(letter))
}

// Outside litter, depths that count down were probably reversed, and so are refused.
fn parse_span(token: Token, units: Units, is_in_litter: Bool) -> Span {
  claim succeeds == is_span(token, is_in_litter)
  claim if succeeds { result.is_typed_as(token.text) }

  continues = token.text.ends_with("+")
  (top_text, after_dash) = token.text.trim_suffix("+").cut('-')
  if token.kind is not :word or not is_plain_number(top_text) { fail not_a_span(token, units) }
  if continues and after_dash is none {
    struck = parse_depth(top_text, token.place)
    return Span { top: struck, bottom: struck, continues }
  }

  bottom_text = after_dash else fail not_a_span(token, units)
  if not is_plain_number(bottom_text) { fail not_a_span(token, units) }
  top = parse_depth(top_text, token.place)
  bottom_place = Place { ..token.place, column: token.place.column + top_text.size + 1 }
  bottom = parse_depth(bottom_text, bottom_place)
  if bottom < top and is_in_litter {
    if continues {
      message = "depths that count down are heights in litter, which can't have an open bottom"
      fail Problem { place: token.place, message }
    }

    return Span { top: -top, bottom: -bottom }
  }

  if bottom <= top {
    message = "the bottom, {bottom_text}, has to be deeper than the top, {top_text}"
    fail Problem { place: bottom_place, message }
  }

  Span { top, bottom, continues }
}

fn not_a_span(token: Token, units: Units) -> Problem {
  Problem { place: token.place, message: "expected depths in {units.name}, such as 0-12.5" }
}

fn parse_depth(number: Str, place: Place) -> Depth {
  depths.parse(number) else {
    fraction = number.cut('.').1 else ""
    reason = if fraction.trim_end_chars("0").size > Depth.places {
      "has more than {Depth.places} decimal places, and depths are never rounded"
    } else {
      "is too large for a depth"
    }

    fail Problem { place, message: "{number} {reason}" }
  }
}
