// The harms that `convert` is proved never to do, and the lemmas behind them.
part of conversion

// A stray `units` line may have been meant for any card below it, so none is taken to be in
// centimeters unless it says so.
pub proof fn no_units_are_guessed_at(file: [Line], glossary: Glossary, above: Int, below: Int) {
  spec all = cards.split(file)

  require 0 <= above < below < all.size, strays.has_stray_units(all[above].lines)

  claim if convert(all[below], glossary) succeeds {
    any line in all[below].lines { role(line) is :units }
  }

  prove all[below].stray_units is not none
  prove if is_well_written(all[below], glossary) {
    any line in all[below].lines { role(line) is :units }
  }
}

// A line with a zero byte can't be read, and whatever card it falls in is rejected.
pub proof fn no_zero_byte_converts(card: Card, glossary: Glossary, line: Line) {
  require card.lines.has(line), line.text.has(0)
  claim not line.tokens() returns _
  claim if line.tokens() fails { convert(card, glossary) fails }

  zero_byte_is_a_char(line.text)
}

proof fn zero_byte_is_a_char(text: Str) {
  require text.has(0)
  claim lines.chars_of(text).has('\u{0}')
}

// The harm, in the words of SPEC.md: a card with an unknown or ambiguous abbreviation is rejected.
pub proof fn no_card_is_guessed_at(card: Card, glossary: Glossary, line: Line, field: Field) {
  require card.lines.has(line), role(line) is :horizon

  spec tokens = rows.shorthand_on(line, field)
  claim if convert(card, glossary) succeeds {
    every at, token in tokens {
      if shorthand.is_abbreviation(tokens, at, field) {
        glossary.only_meaning(field, token.text) is not none
      }
    }
  }

  if shorthand.expansion("", tokens, field, glossary) is not none {
    shorthand.nothing_is_guessed("", tokens, field, glossary)
  }
}

// A ditto mark never loses the words that it stands for. And two inch marks or ditto marks that
// stand apart, as in 2 " gr, 3 " cb, never turn what's between them into plain text.
pub proof fn no_bad_quotation_converts(card: Card, glossary: Glossary, line: Line, field: Field) {
  require card.lines.has(line), role(line) is :horizon
  claim if convert(card, glossary) succeeds {
    every token in rows.shorthand_on(line, field) {
      token.kind is not :quoted or not token.text.first_chars(1).is_blank()
    }
  }

  each_field_needs_no_guess(card, glossary, line, field)
}

// 2,5cm never comes out as the meaning of 2, a comma and 5cm.
pub proof fn no_decimal_comma_converts(card: Card, glossary: Glossary, line: Line, field: Field) {
  require card.lines.has(line), role(line) is :horizon
  claim if convert(card, glossary) succeeds {
    not shorthand.has_a_decimal_comma(rows.shorthand_on(line, field), field)
  }

  each_field_needs_no_guess(card, glossary, line, field)
}

// A measurement comes out exactly as it was typed, in its own horizon and field, or its card is
// rejected.
pub proof fn no_measurement_is_changed(
  card: Card,
  glossary: Glossary,
  line: Line,
  field: Field,
  at: Int,
) {
  spec tokens = rows.shorthand_on(line, field)

  require card.lines.has(line), role(line) is :horizon
  require 0 <= at < tokens.size, shorthand.is_bare_or_bracketed_measurement(tokens[at])

  claim if convert(card, glossary) returns converted and line.tokens() returns _ {
    any horizon in converted.profile.horizons {
      rows.is_horizon_on(horizon, line)
        and rows.text_of(horizon.description, field) is some(text)
        and shorthand.keeps_token(text, tokens, at, field, glossary)
    }
  }

  shorthand.measurement_is_kept(tokens, at, field, glossary)
  each_line_has_its_horizon(card, glossary, line)
}

proof fn each_field_needs_no_guess(card: Card, glossary: Glossary, line: Line, field: Field) {
  require card.lines.has(line), role(line) is :horizon
  claim if convert(card, glossary) succeeds {
    shorthand.needs_no_guess(rows.shorthand_on(line, field), field, glossary)
  }

  prove if convert(card, glossary) succeeds { rows.needs_no_guess(line, glossary) }
}

proof fn each_line_has_its_horizon(card: Card, glossary: Glossary, line: Line) {
  require card.lines.has(line), role(line) is :horizon
  claim if convert(card, glossary) returns converted and line.tokens() returns _ {
    any horizon in converted.profile.horizons {
      rows.is_horizon_on(horizon, line)
        and rows.is_description_on(horizon.description, line, glossary)
    }
  }

  prove lines_for(card.lines, :horizon).has(line)
}
