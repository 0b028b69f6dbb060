// Divides a file into cards, and converts each on its own. A card runs from `card NAME` to `end`.
// With both marks, a slip in either can't spoil a neighbor, and a file that was cut short can't
// pass for a shallower pit.
import ./depths { Units }
import ./frame
import ./glossary { Field, Glossary }
import ./lines { Line }
import ./problems { Problem, Rejected }
import ./profile { Horizon, Profile, SharedInterval, keeps_the_rules }
import ./rows
import ./shorthand
import ./strays { has_stray_units }

pub data Card {
  lines: List<Line>,
  stray_units: Int? = none,  // the number of the first stray `units` line above it in its file
} where lines.size > 0

pub fn Card.last_line(self) -> read Line { @lines[@lines.size - 1] }

// The profile's depths are as they were typed, in these units.
pub data Converted { name: Text, units: Units, profile: Profile }

pub type Role = opening | closing | units | interval | horizon

pub fn role(line: Line) -> Role {
  match line.text.words().first() {
    some("card") => :opening
    some("end") => :closing
    some("units") => :units
    some("shared") => :interval
    else => :horizon
  }
}

// No card ends or begins partway through these lines.
pub spec fn is_single(lines: [Line]) -> Bool {
  every i in 1..lines.size {
    role(lines[i - 1]) is not :closing and role(lines[i]) is not :opening
  }
}

// Lines that are outside any card are grouped as one that lacks its opening, so they're reported.
pub fn split(lines: [Line]) -> List<Card> {
  // Each line is in exactly one card, and no card runs on into another.
  claim result.flat_map(card => card.lines) == lines
  claim every card in result { is_single(card.lines) }

  // No card is cut in two.
  claim every at in 1..result.size {
    role(result[at - 1].last_line()) is :closing or role(result[at].lines[0]) is :opening
  }

  claim strays.are_marked(result)

  var cards = List<Card>(), start = 0
  for at, line in lines {
    invariant cards.flat_map(card => card.lines) == lines[..start]
    invariant if cards.last() is some(last) and start < lines.size {
      role(last.last_line()) is :closing or role(lines[start]) is :opening
    }

    invariant every i in start..at {
      role(lines[i]) is not :closing and role(lines[i + 1]) is not :opening
    }

    is_last = role(line) is :closing or at + 1 == lines.size or role(lines[at + 1]) is :opening
    if is_last {
      cards.push(Card { lines: copy lines[start..at + 1] })
      start = at + 1
    }
  }

  strays.mark(edit cards)
  cards
}

spec fn lines_for(card: [Line], wanted: Role) -> [Line] {
  card.filter(line => role(line) == wanted)
}

// The line is at this position in its card, where the opening is at 0.
spec fn is_readable(line: Line, at: Int) -> Bool {
  match role(line) {
    :opening => frame.is_readable_opening(line)
    :closing => frame.is_readable_closing(line)
    :units => at == 1 and rows.units_on(line) is not none
    :interval => rows.is_interval(line)
    :horizon => rows.is_horizon(line)
  }
}

// It has a name, a horizon and its end, each line keeps the grammar, and no word takes a guess.
// Below a stray `units` line, it has one of its own.
spec fn is_well_written(card: Card, glossary: Glossary) -> Bool {
  frame.name_of(card) is not none
    and role(card.last_line()) is :closing
    and lines_for(card.lines, :horizon).size > 0
    and (card.stray_units is none or lines_for(card.lines, :units).size > 0)
    and every at, line in card.lines {
      is_readable(line, at) and (role(line) is not :horizon or rows.needs_no_guess(line, glossary))
    }
}

// Depths are inches just on a card that has a line to say so.
spec fn is_in_inches(card: [Line]) -> Bool {
  any line in card { role(line) is :units and rows.units_on(line) == :inches }
}

// There's one horizon for each of the card's lines for them, in order, and it's what the line says.
spec fn are_horizons_on(horizons: [Horizon], card: [Line], glossary: Glossary) -> Bool {
  typed = lines_for(card, :horizon)
  horizons.size == typed.size and every at, horizon in horizons {
    rows.is_horizon_on(horizon, typed[at])
      and rows.is_description_on(horizon.description, typed[at], glossary)
  }
}

spec fn are_intervals_on(intervals: [SharedInterval], card: [Line]) -> Bool {
  typed = lines_for(card, :interval)
  intervals.size == typed.size
    and every at, interval in intervals { rows.is_interval_on(interval, typed[at]) }
}

// Fails with the card's problems, in the order of the text.
pub fn convert(card: Card, glossary: Glossary) -> Converted {
  // No card can hold up the others for good.
  claim terminates

  // No line is passed over.
  claim if succeeds {
    result.profile.horizons.size == card.lines.count(line => role(line) is :horizon)
      and result.profile.intervals.size == card.lines.count(line => role(line) is :interval)
  }

  claim if succeeds {
    is_well_written(card, glossary) and frame.name_of(card) == result.name
  }

  // Only the card's own lines have a say in its units.
  claim if succeeds { (result.units is :inches) == is_in_inches(card.lines) }

  // A well-written card converts just when what's typed on it keeps the rules on depths. Its
  // profile is then what's typed, in another order at most.
  claim if is_well_written(card, glossary) {
    any written: List<Horizon>, declared: List<SharedInterval> {
      are_horizons_on(written, card.lines, glossary)
        and are_intervals_on(declared, card.lines)
        and succeeds == keeps_the_rules(written, declared)
        and if succeeds {
          is_permutation(result.profile.horizons, written)
            and is_permutation(result.profile.intervals, declared)
        }
    }
  }

  name = frame.name_of(card)
    else fail Rejected { problems: [frame.bad_opening(card.lines[0])] + strays.find_problems(card) }

  var units = Units.centimeters
  var horizons = List<Horizon>(), intervals = List<SharedInterval>()
  var syntax_problems = List<Problem>(), problems = List<Problem>()
  for at, line in card.lines {
    invariant if syntax_problems.is_empty() {
      horizons.size == card.lines[..at].count(each => role(each) is :horizon)
        and intervals.size == card.lines[..at].count(each => role(each) is :interval)
    }

    invariant syntax_problems.is_empty() == every i in 0..at { is_readable(card.lines[i], i) }
    invariant if syntax_problems.is_empty() { (units is :inches) == is_in_inches(card.lines[..at]) }
    invariant if syntax_problems.is_empty() {
      are_intervals_on(intervals, card.lines[..at])
        and problems.is_empty() == (every each in card.lines[..at] {
          role(each) is not :horizon or rows.needs_no_guess(each, glossary)
        })
        and if problems.is_empty() { are_horizons_on(horizons, card.lines[..at], glossary) }
    }

    {
      match role(line) {
        :opening => frame.check_opening(line)
        :closing => frame.check_closing(line)
        :units => units = read_units(line, is_first: at == 1)
        :interval => intervals.push(rows.parse_interval(line, units))
        :horizon => horizons.push(rows.parse_horizon(line, units, glossary, edit problems))
      }
    } catch problem {
      syntax_problems.push(problem)
    }
  }

  problems += strays.find_problems(card)

  if frame.find_missing_end(card) is some(problem) { syntax_problems.push(problem) }
  if horizons.is_empty() and syntax_problems.is_empty() {
    place = card.last_line().start()
    syntax_problems.push(Problem { place, message: "expected a horizon before end" })
  }

  // With a line unread, the depths would show gaps that aren't on the card.
  if not syntax_problems.is_empty() { fail in_order(syntax_problems + problems) }

  profile = Profile(horizons, intervals, units) catch rejected {
    fail in_order(problems + rejected.problems)
  }

  if not problems.is_empty() { fail in_order(problems) }
  Converted { name, units, profile }
}

// A stray `units` line may have been meant for any card below it, so none is taken to be in
// centimeters unless it says so.
pub proof fn no_units_are_guessed_at(file: [Line], glossary: Glossary, above: Int, below: Int) {
  spec cards = split(file)

  require 0 <= above < below < cards.size, has_stray_units(cards[above].lines)

  claim if convert(cards[below], glossary) succeeds {
    any line in cards[below].lines { role(line) is :units }
  }

  prove cards[below].stray_units is not none
  prove if convert(cards[below], glossary) succeeds { is_well_written(cards[below], glossary) }
  prove if is_well_written(cards[below], glossary) {
    any line in cards[below].lines { role(line) is :units }
  }
}

// A line with a zero byte can't be read, and whatever card it falls in is rejected.
pub proof fn no_zero_byte_converts(card: Card, glossary: Glossary, line: Line) {
  require card.lines.has(line), line.text.has(0)
  claim not line.tokens() returns _
  claim if line.tokens() fails { convert(card, glossary) fails }

  zero_byte_is_a_char(line.text)
}

proof fn zero_byte_is_a_char(text: Str) {
  require text.has(0)
  claim lines.chars_of(text).has('\u{0}')
}

// The harm, in the words of SPEC.md: a card with an unknown or ambiguous abbreviation is rejected.
pub proof fn no_card_is_guessed_at(card: Card, glossary: Glossary, line: Line, field: Field) {
  require card.lines.has(line), role(line) is :horizon

  spec tokens = rows.shorthand_on(line, field)
  claim if convert(card, glossary) succeeds {
    every at, token in tokens {
      if shorthand.is_abbreviation(tokens, at, field) {
        glossary.only_meaning(field, token.text) is not none
      }
    }
  }

  if shorthand.expansion("", tokens, field, glossary) is not none {
    shorthand.nothing_is_guessed("", tokens, field, glossary)
  }
}

// A blank quotation stands for words that the card doesn't give, so a profile would lose them.
pub proof fn no_ditto_mark_converts(card: Card, glossary: Glossary, line: Line, field: Field) {
  require card.lines.has(line), role(line) is :horizon

  spec tokens = rows.shorthand_on(line, field)
  claim if convert(card, glossary) succeeds {
    every token in tokens { token.kind is not :quoted or not token.text.is_blank() }
  }

  if shorthand.expansion("", tokens, field, glossary) is not none {
    shorthand.nothing_is_guessed("", tokens, field, glossary)
  }
}

// Two inch marks or ditto marks that stand apart, as in 2 " gr, 3 " cb, never turn what's between
// them into plain text.
pub proof fn no_spaced_quotation_converts(
  card: Card,
  glossary: Glossary,
  line: Line,
  field: Field,
) {
  require card.lines.has(line), role(line) is :horizon
  claim if convert(card, glossary) succeeds {
    every token in rows.shorthand_on(line, field) {
      token.kind is not :quoted or not token.text.first_chars(1).is_blank()
    }
  }

  no_ditto_mark_converts(card, glossary, line, field)
  prove if convert(card, glossary) succeeds { rows.needs_no_guess(line, glossary) }
  prove if rows.needs_no_guess(line, glossary) {
    every token in rows.shorthand_on(line, field) { not shorthand.is_spaced_quotation(token) }
  }
}

// 2,5cm never comes out as the meaning of 2, a comma and 5cm.
pub proof fn no_decimal_comma_converts(card: Card, glossary: Glossary, line: Line, field: Field) {
  require card.lines.has(line), role(line) is :horizon
  claim if convert(card, glossary) succeeds {
    not shorthand.has_a_decimal_comma(rows.shorthand_on(line, field), field)
  }
}

// A measurement comes out exactly as it was typed, in its own horizon and field, or its card is
// rejected.
pub proof fn no_measurement_is_changed(
  card: Card,
  glossary: Glossary,
  line: Line,
  field: Field,
  at: Int,
) {
  spec tokens = rows.shorthand_on(line, field)

  require card.lines.has(line), role(line) is :horizon
  require 0 <= at < tokens.size, shorthand.is_measurement(tokens[at])

  claim if convert(card, glossary) returns converted and line.tokens() returns _ {
    any horizon in converted.profile.horizons {
      rows.is_horizon_on(horizon, line)
        and rows.text_of(horizon.description, field) is some(text)
        and shorthand.keeps_token(text, tokens, at, field, glossary)
    }
  }

  shorthand.measurement_is_kept(tokens, at, field, glossary)
  each_line_has_its_horizon(card, glossary, line)
}

proof fn each_line_has_its_horizon(card: Card, glossary: Glossary, line: Line) {
  require card.lines.has(line), role(line) is :horizon
  claim if convert(card, glossary) returns converted and line.tokens() returns _ {
    any horizon in converted.profile.horizons {
      rows.is_horizon_on(horizon, line)
        and rows.is_description_on(horizon.description, line, glossary)
    }
  }

  prove lines_for(card.lines, :horizon).has(line)
}

fn read_units(line: Line, is_first: Bool) -> Units {
  units = rows.parse_units(line)
  if not is_first {
    message = "units has to be the first line after card NAME"
    fail Problem { place: line.start(), message }
  }

  units
}

fn in_order(problems: [Problem]) -> Rejected {
  Rejected { problems: problems.sorted_by(problem => (problem.place.line, problem.place.column)) }
}
