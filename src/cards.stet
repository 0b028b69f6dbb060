// Divides a file into cards. A card runs from `card NAME` to `end`. With both marks, a slip in
// either can't spoil a neighbor, and a file that was cut short can't pass for a shallower pit.
import ./lines { Line }
import ./strays

pub data Card {
  lines: List<Line>,
  stray_units: Int? = none,  // the number of the first stray `units` line above it in its file
} where lines.size > 0

pub fn Card.last_line(self) -> read Line { @lines[@lines.size - 1] }

pub type Role = opening | closing | units | interval | horizon

pub fn role(line: Line) -> Role {
  match line.text.words().first() {
    some("card") => :opening
    some("end") => :closing
    some("units") => :units
    some("shared") => :interval
    else => :horizon
  }
}

// No card ends or begins partway through these lines.
pub spec fn is_single(lines: [Line]) -> Bool {
  every i in 1..lines.size {
    role(lines[i - 1]) is not :closing and role(lines[i]) is not :opening
  }
}

// Lines that are outside any card are grouped as one that lacks its opening, so they're reported.
pub fn split(lines: [Line]) -> List<Card> {
  // Each line is in exactly one card, and no card runs on into another.
  claim result.flat_map(card => card.lines) == lines
  claim every card in result { is_single(card.lines) }

  // No card is cut in two.
  claim every at in 1..result.size {
    role(result[at - 1].last_line()) is :closing or role(result[at].lines[0]) is :opening
  }

  claim strays.are_marked(result)

  var cards = List<Card>(), start = 0
  for at, line in lines {
    invariant cards.flat_map(card => card.lines) == lines[..start]
    invariant if cards.last() is some(last) and start < lines.size {
      role(last.last_line()) is :closing or role(lines[start]) is :opening
    }

    invariant every i in start..at {
      role(lines[i]) is not :closing and role(lines[i + 1]) is not :opening
    }

    is_last = role(line) is :closing or at + 1 == lines.size or role(lines[at + 1]) is :opening
    if is_last {
      cards.push(Card { lines: copy lines[start..at + 1] })
      start = at + 1
    }
  }

  strays.mark(edit cards)
  cards
}
