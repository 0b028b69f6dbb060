// A card's first and last lines, `card NAME` and `end`.
import ./cards { Card, role }
import ./lines { Line }
import ./problems { Place, Problem }

// Returns what follows `card`, or none if the card doesn't open properly.
pub fn name_of(card: Card) -> Str? {
  if role(card.lines[0]) is not :opening { return none }
  name = name_on(card.lines[0])
  if name.is_blank() { none } else { name }
}

fn name_on(opening: Line) -> Str { opening.text.trim().trim_prefix("card").trim() }

// Why a card that begins with this line has no name. A bad character comes first, since it may be
// why a line that looks right isn't.
pub fn bad_opening(line: Line) -> Problem {
  line.check_characters() catch problem { return problem }
  Problem { place: line.start(), message: "expected card NAME" }
}

pub spec fn is_readable_opening(line: Line) -> Bool {
  line.is_clean() and find_run_in_line(name_on(line)) is none
}

pub fn check_opening(line: Line) {
  line.check_characters()
  name = name_on(line)
  if find_run_in_line(name) is some(rest) {
    place = Place { line: line.number, column: line.end().column - name.char_count() }
    fail Problem { place, message: "this is more than a name. Put {rest} on its own line" }
  }
}

// Returns the kind of line that was run into the name, if one was.
fn find_run_in_line(name: Str) -> Text? {
  if name.words().list() is [.., "units", "in"] { return "units in" }
  if name.count("|") >= 4 { "the horizon" } else { none }
}

pub spec fn is_readable_closing(line: Line) -> Bool {
  line.tokens() returns tokens and tokens.size <= 1
}

pub fn check_closing(line: Line) {
  if line.tokens().get(1) is some(extra) {
    fail Problem { place: extra.place, message: "expected nothing after end" }
  }
}

pub fn find_missing_end(card: Card) -> Problem? {
  last = card.last_line()
  if role(last) is :closing { return none }
  Problem { place: last.end(), message: "expected a line that says end after this one" }
}
