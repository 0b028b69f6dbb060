// Divides a file into cards, and converts each on its own. A card runs from `card NAME` to `end`.
// With both marks, a slip in either can't spoil a neighbor, and a file that was cut short can't
// pass for a shallower pit.
import ./glossary { Glossary }
import ./lines { Line }
import ./problems { Problem, Rejected }
import ./profile { Horizon, Profile, SharedInterval }
import ./rows

pub type Card = List<Line> where it.size > 0

pub data Converted { name: Text, profile: Profile }

type Role = opening | closing | interval | horizon

fn role(line: Line) -> Role {
  match line.text.words().first() {
    some("card") => :opening
    some("end") => :closing
    some("shared") => :interval
    else => :horizon
  }
}

spec fn is_single(card: [Line]) -> Bool {
  every i in 1..card.size {
    role(card[i - 1]) is not :closing and role(card[i]) is not :opening
  }
}

// Lines that are outside any card are grouped as one that lacks its opening, so they're reported.
pub fn split(lines: [Line]) -> List<Card> {
  // Each line is in exactly one card, and no card runs on into another.
  claim result.flat_map(card => card) == lines
  claim every card in result { is_single(card) }

  var cards = List<Card>(), start = 0
  for at, line in lines {
    invariant cards.flat_map(card => card) == lines[..start]
    invariant every i in start..at {
      role(lines[i]) is not :closing and role(lines[i + 1]) is not :opening
    }

    is_last = role(line) is :closing or at + 1 == lines.size or role(lines[at + 1]) is :opening
    if is_last {
      cards.push(copy lines[start..at + 1])
      start = at + 1
    }
  }

  cards
}

// Returns what follows `card`, or none if the card doesn't open properly.
pub fn name_of(card: Card) -> Str? {
  if role(card[0]) is not :opening { return none }
  name = card[0].text.trim().trim_prefix("card").trim()
  if name.is_empty() { none } else { name }
}

// Fails with the card's problems, in the order of the text.
pub fn convert(card: Card, glossary: Glossary) -> Converted {
  // No line is passed over.
  claim if succeeds {
    result.profile.horizons.size == card.count(line => role(line) is :horizon)
      and result.profile.intervals.size == card.count(line => role(line) is :interval)
  }

  name = name_of(card) else fail Rejected {
    problems: [Problem { place: card[0].start(), message: "expected card NAME" }],
  }

  var horizons = List<Horizon>(), intervals = List<SharedInterval>()
  var syntax_problems = List<Problem>(), problems = List<Problem>()
  for at, line in card {
    invariant if syntax_problems.is_empty() {
      horizons.size == card[..at].count(each => role(each) is :horizon)
        and intervals.size == card[..at].count(each => role(each) is :interval)
    }

    {
      match role(line) {
        :opening => line.check_characters()
        :closing => check_closing(line)
        :interval => intervals.push(rows.parse_interval(line))
        :horizon => horizons.push(rows.parse_horizon(line, glossary, edit problems))
      }
    } catch problem {
      syntax_problems.push(problem)
    }
  }

  last = card[card.size - 1]
  if role(last) is not :closing {
    message = "expected a line that says end after this one"
    syntax_problems.push(Problem { place: last.end(), message })
  } else if horizons.is_empty() and syntax_problems.is_empty() {
    syntax_problems.push(Problem { place: last.start(), message: "expected a horizon before end" })
  }

  // With a line unread, the depths would show gaps that aren't on the card.
  if not syntax_problems.is_empty() { fail in_order(syntax_problems + problems) }

  profile = Profile(horizons, intervals) catch rejected {
    fail in_order(problems + rejected.problems)
  }

  if not problems.is_empty() { fail in_order(problems) }
  Converted { name, profile }
}

fn check_closing(line: Line) {
  if line.tokens().get(1) is some(extra) {
    fail Problem { place: extra.place, message: "expected nothing after end" }
  }
}

fn in_order(problems: [Problem]) -> Rejected {
  Rejected { problems: problems.sorted_by(problem => (problem.place.line, problem.place.column)) }
}
