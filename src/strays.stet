// The rule on stray `units` lines, which are those outside any card. One may have been meant for
// any card below it, so each of those needs a `units` line of its own.
import ./cards { Card, is_single, role }
import ./frame
import ./lines { Line }
import ./problems { Problem }

// These lines are outside any card, with no `end` before the next card or the file's end, and one
// of them is for units.
pub spec fn has_stray_units(lines: [Line]) -> Bool {
  (every line in lines { role(line) is not :opening | :closing })
    and any line in lines { role(line) is :units }
}

// Just the cards below a stray `units` line are marked.
pub spec fn are_marked(cards: [Card]) -> Bool {
  every at, card in cards {
    (card.stray_units is not none) == any above in cards[..at] { has_stray_units(above.lines) }
  }
}

// Tells each of a file's cards of the first stray line above it.
pub fn mark(edit cards: List<Card>) {
  proved require every card in cards { is_single(card.lines) }
  claim cards.size == (old cards).size
  claim every at, card in cards { card.lines == (old cards)[at].lines }
  claim are_marked(cards)

  var first: Int? = none
  for at, edit card in cards {
    invariant (first is not none) == any i in 0..at { has_stray_units((old cards)[i].lines) }
    invariant every j in 0..at {
      (cards[j].stray_units is not none) == any i in 0..j { has_stray_units((old cards)[i].lines) }
    }

    card.stray_units = first
    first = first else stray_lines(card).first()?.number
  }
}

// With an `end` after it, a `units` line is only part of a card whose first line was mistyped.
fn stray_lines(card: Card) -> List<Line> {
  if role(card.lines[0]) is :opening or role(card.last_line()) is :closing { return [] }
  card.lines.filter(line => role(line) is :units)
}

// Text with no name is told of its stray lines, and a card below one that it needs its own.
pub fn find_problems(card: Card) -> List<Problem> {
  if frame.name_of(card) is none {
    message = "this units line is outside any card. Type one inside each card instead"
    return stray_lines(card).map(line => Problem { place: line.start(), message })
  }

  stray = card.stray_units else return []
  if card.lines.any(line => role(line) is :units) { return [] }
  message = "this card needs its own units line, since the one on line {stray} is outside any card"
  [Problem { place: card.lines[0].start(), message }]
}
