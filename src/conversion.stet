// Converts one card into a profile, or finds its problems.
part proofs/conversion

import ./cards { Card, Role, role }
import ./depths { Units }
import ./frame
import ./glossary { Field, Glossary }
import ./lines { Line }
import ./problems { Problem, Rejected }
import ./profile { Horizon, Profile, SharedInterval, keeps_the_rules }
import ./rows
import ./shorthand
import ./strays

// The profile's depths are as they were typed, in these units.
pub data Converted { name: Text, units: Units, profile: Profile }

spec fn lines_for(lines: [Line], wanted: Role) -> [Line] {
  lines.filter(line => role(line) == wanted)
}

// The line is at this position in its card, where the opening is at 0.
spec fn is_readable(line: Line, at: Int) -> Bool {
  match role(line) {
    :opening => frame.is_readable_opening(line)
    :closing => frame.is_readable_closing(line)
    :units => at == 1 and rows.units_on(line) is not none
    :interval => rows.is_interval(line)
    :horizon => rows.is_horizon(line)
  }
}

// It has a horizon and its end, and each line can be read.
spec fn keeps_the_grammar(card: Card) -> Bool {
  role(card.last_line()) is :closing
    and lines_for(card.lines, :horizon).size > 0
    and every at, line in card.lines { is_readable(line, at) }
}

spec fn needs_no_guess(lines: [Line], glossary: Glossary) -> Bool {
  every line in lines {
    role(line) is not :horizon or rows.needs_no_guess(line, glossary)
  }
}

// Below a stray `units` line, a card also needs one of its own.
spec fn is_well_written(card: Card, glossary: Glossary) -> Bool {
  frame.name_of(card) is not none
    and keeps_the_grammar(card)
    and needs_no_guess(card.lines, glossary)
    and (card.stray_units is none or lines_for(card.lines, :units).size > 0)
}

// Depths are inches just on a card that has a line to say so.
spec fn is_in_inches(lines: [Line]) -> Bool {
  any line in lines { role(line) is :units and rows.units_on(line) == :inches }
}

// There's one horizon for each of the card's lines for them, in order, and it's what the line says.
spec fn are_horizons_on(horizons: [Horizon], lines: [Line], glossary: Glossary) -> Bool {
  typed = lines_for(lines, :horizon)
  horizons.size == typed.size and every at, horizon in horizons {
    rows.is_horizon_on(horizon, typed[at])
      and rows.is_description_on(horizon.description, typed[at], glossary)
  }
}

spec fn are_intervals_on(intervals: [SharedInterval], lines: [Line]) -> Bool {
  typed = lines_for(lines, :interval)
  intervals.size == typed.size
    and every at, interval in intervals { rows.is_interval_on(interval, typed[at]) }
}

// Fails with the card's problems, in the order of the text.
pub fn convert(card: Card, glossary: Glossary) -> Converted {
  // No card can hold up the others for good.
  claim terminates

  // No line is passed over.
  claim if succeeds {
    result.profile.horizons.size == card.lines.count(line => role(line) is :horizon)
      and result.profile.intervals.size == card.lines.count(line => role(line) is :interval)
  }

  claim if succeeds {
    is_well_written(card, glossary) and frame.name_of(card) == result.name
  }

  // Only the card's own lines have a say in its units.
  claim if succeeds { (result.units is :inches) == is_in_inches(card.lines) }

  // A well-written card converts just when what's typed on it keeps the rules on depths. Its
  // profile is then what's typed, in another order at most.
  claim if is_well_written(card, glossary) {
    any written: List<Horizon>, declared: List<SharedInterval> {
      are_horizons_on(written, card.lines, glossary)
        and are_intervals_on(declared, card.lines)
        and succeeds == keeps_the_rules(written, declared)
        and if succeeds {
          is_permutation(result.profile.horizons, written)
            and is_permutation(result.profile.intervals, declared)
        }
    }
  }

  // These reject the card without stopping the checks on its depths: the rule on stray `units`
  // lines, and whatever `read_lines` adds about its shorthand.
  var problems = strays.find_problems(card)
  name = frame.name_of(card)
    else fail Rejected { problems: [frame.bad_opening(card.lines[0])] + problems }

  // A step that fails stops the next. With a line unread, the depths would show gaps that aren't on
  // the card.
  converted = {
    draft = read_lines(card, glossary, edit problems)
    profile = Profile(draft.horizons, draft.intervals, draft.units)
    Converted { name, units: draft.units, profile }
  } catch rejected {
    fail in_order(rejected.problems + problems)
  }

  if not problems.is_empty() { fail in_order(problems) }
  converted
}

// What a card's lines say, before their depths are checked against one another.
data Draft { units: Units, horizons: List<Horizon>, intervals: List<SharedInterval> }

// Fails with each line that's missing or can't be read. Problems with the shorthand only go into
// `problems`.
fn read_lines(card: Card, glossary: Glossary, edit problems: List<Problem>) -> Draft {
  claim succeeds == keeps_the_grammar(card)
  claim if succeeds {
    result.horizons.size == card.lines.count(line => role(line) is :horizon)
      and result.intervals.size == card.lines.count(line => role(line) is :interval)
      and (result.units is :inches) == is_in_inches(card.lines)
      and are_intervals_on(result.intervals, card.lines)
      and problems.is_empty()
        == ((old problems).is_empty() and needs_no_guess(card.lines, glossary))
      and if problems.is_empty() { are_horizons_on(result.horizons, card.lines, glossary) }
  }

  var units = Units.centimeters
  var horizons = List<Horizon>(), intervals = List<SharedInterval>(), unreadable = List<Problem>()
  for at, line in card.lines {
    invariant unreadable.is_empty() == every i in 0..at { is_readable(card.lines[i], i) }
    invariant if unreadable.is_empty() {
      done = card.lines[..at]
      horizons.size == done.count(each => role(each) is :horizon)
        and intervals.size == done.count(each => role(each) is :interval)
        and (units is :inches) == is_in_inches(done)
        and are_intervals_on(intervals, done)
        and problems.is_empty() == ((old problems).is_empty() and needs_no_guess(done, glossary))
        and if problems.is_empty() { are_horizons_on(horizons, done, glossary) }
    }

    {
      match role(line) {
        :opening => frame.check_opening(line)
        :closing => frame.check_closing(line)
        :units => units = read_units(line, is_first: at == 1)
        :interval => intervals.push(rows.parse_interval(line, units))
        :horizon => horizons.push(rows.parse_horizon(line, units, glossary, edit problems))
      }
    } catch problem {
      unreadable.push(problem)
    }
  }

  if frame.find_missing_end(card) is some(problem) { unreadable.push(problem) }
  if unreadable.is_empty() and horizons.is_empty() {
    place = card.last_line().start()
    unreadable.push(Problem { place, message: "expected a horizon before end" })
  }

  if not unreadable.is_empty() { fail Rejected { problems: unreadable } }
  Draft { units, horizons, intervals }
}

fn read_units(line: Line, is_first: Bool) -> Units {
  units = rows.parse_units(line)
  if not is_first {
    message = "units has to be the first line after card NAME"
    fail Problem { place: line.start(), message }
  }

  units
}

fn in_order(problems: [Problem]) -> Rejected {
  Rejected { problems: problems.sorted_by(problem => (problem.place.line, problem.place.column)) }
}
