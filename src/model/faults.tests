// The model's account of what's wrong with a card, and just where the typist put it.
import /src/problems { Place }
import ./pits { Declaration, Level, Pit, last_level }
import ./typist { TypedCard, TypedDeclaration, TypedLoose, TypedWord, shortest }
import ./vocabulary { Column, Definition, meanings }

// The message for a fault has to contain its phrase.
pub data Fault { place: Place, phrase: Text }

// The `units` lines in the run that no `end` follows.
pub fn strays(run: [TypedLoose]) -> List<Place> {
  if run.any(typed => typed.line is :end) { return [] }
  run.filter(typed => typed.line.is_units()).map(typed => typed.start)
}

fn zero_in(comment: Place) -> Fault {
  Fault { place: Place { ..comment, column: comment.column + 2 }, phrase: "U+0000" }
}

pub fn outside_cards(run: [TypedLoose]) -> List<Fault> {
  first = if run[0].line is :zeroed {
    zero_in(run[0].start)
  } else {
    Fault { place: run[0].start, phrase: "expected card NAME" }
  }

  [first] + strays(run).map(place => Fault { place, phrase: "units line is outside any card" })
}

// In the order of the text. The stray is the first above the card.
pub fn in_card(pit: Pit, typed: TypedCard, glossary: [Definition], stray: Place?) -> List<Fault> {
  var found = unreadable_lines(pit, typed)
  if found.is_empty() { found = repeated_labels(pit, typed) }
  if found.is_empty() {
    found = gaps(pit, typed) + open_bottoms(pit, typed) + overlaps(pit, typed)
    for at, declaration in pit.declarations {
      if untruth(pit, declaration, typed.declarations[at]) is some(fault) { found.push(fault) }
    }

    found += repeated_depths(pit, typed)
  }

  if stray is some(place) and typed.units.is_empty() {
    phrase = "its own units line, since the one on line {place.line} "
    found.push(Fault { place: typed.start, phrase })
  }

  for at, layer in pit.layers {
    if layer.slip is not none or not layer.has_readable_depths() { continue }
    for column in Column.all {
      found += guesses(typed.layers[at].words.filter(word => word.column == column), glossary)
    }

    for (quote, place) in typed.layers[at].quotes {
      if quote.complaint() is some(phrase) { found.push(Fault { place, phrase }) }
    }

    found += typed.layers[at].decimal_commas.map(place => Fault { place, phrase: "decimal comma" })
  }

  found.sorted_by(fault => (fault.place.line, fault.place.column))
}

fn unreadable_lines(pit: Pit, typed: TypedCard) -> List<Fault> {
  var found = List<Fault>()
  if pit.ending.is_more_than_a_name() {
    found.push(Fault { place: typed.name, phrase: "own line" })
  }

  for line in typed.units {
    if not line.word.is_known() {
      found.push(Fault { place: line.word_place, phrase: "expected units" })
    } else if line.is_late {
      found.push(Fault { place: line.start, phrase: "units has to be the first line" })
    }
  }

  for at, layer in pit.layers {
    if layer.slip is some(slip) and typed.layers[at].slip is some(place) {
      found.push(Fault { place, phrase: slip.phrase })
    } else if layer.is_open_litter() {
      found.push(Fault { place: typed.layers[at].span.top, phrase: "can't have an open bottom" })
    } else if not layer.has_readable_depths() {
      found.push(Fault { place: typed.layers[at].span.bottom, phrase: "has to be deeper" })
    }
  }

  for at, declaration in pit.declarations {
    if declaration.top > declaration.bottom
        or declaration.top == declaration.bottom and not declaration.is_open {
      found.push(Fault { place: typed.declarations[at].span.bottom, phrase: "has to be deeper" })
    } else if declaration.is_open {
      found.push(Fault {
        place: typed.declarations[at].span.top,
        phrase: "can't have an open bottom",
      })
    }
  }

  if typed.zeroed_comment is some(comment) { found.push(zero_in(comment)) }
  if not pit.has_end {
    found.push(Fault { place: typed.end, phrase: "a line that says end" })
  } else if found.is_empty() and pit.layers.is_empty() {
    found.push(Fault { place: typed.end, phrase: "expected a horizon" })
  }

  found
}

// The words are those of one field.
fn guesses(words: [TypedWord], glossary: [Definition]) -> List<Fault> {
  var found = List<Fault>()
  for word in words {
    count = meanings(glossary, word.text, word.column).size
    if word.is_kept {
      if count > 0 {
        return [Fault { place: word.place, phrase: "also has \"{word.text}\"" }]
      }
    } else if count != 1 {
      kind = if count == 0 { "unknown" } else { "ambiguous" }
      phrase = "{kind} {word.column.name} abbreviation \"{word.text}\""
      found.push(Fault { place: word.place, phrase })
    }
  }

  found
}

fn repeated_labels(pit: Pit, typed: TypedCard) -> List<Fault> {
  var found = List<Fault>()
  for at, layer in pit.layers {
    if pit.layers[..at].find_where(earlier => earlier.name == layer.name) is some(first) {
      phrase = "{layer.name.label} is already used on line {typed.layers[first].label.line}"
      found.push(Fault { place: typed.layers[at].label, phrase })
    }
  }

  found
}

// The depths of the first run of levels that pass the test, starting at `from`.
fn run_of(pit: Pit, from: Level, is_in_run: fn(Int) -> Bool) -> Text? {
  var top = from
  while top < last_level and not is_in_run(top) { top += 1 }
  if top == last_level { return none }
  var bottom = top
  while bottom < last_level and is_in_run(bottom) { bottom += 1 }
  upper = shortest(pit.hundredths(top))
  lower = shortest(pit.hundredths(bottom))
  unit = if pit.is_in_inches() { "in" } else { "cm" }
  if top >= 0 { return "{upper}-{lower} {unit}" }
  if bottom <= 0 { return "{upper}-{lower} {unit} above the surface" }
  "{upper} {unit} above the surface to {lower} {unit} below it"
}

// A gap is reported at the depths of the first layer that starts just below it.
fn gaps(pit: Pit, typed: TypedCard) -> List<Fault> {
  var found = List<Fault>(), gap_top = pit.start()
  for level in pit.start()..=last_level {
    is_covered = not pit.names_at(level).is_empty()
    if not is_covered and not pit.layers.any(layer => layer.top == level) { continue }
    if gap_top < level
        and pit.layers.find_where(layer => layer.top == level) is some(at)
        and run_of(pit, gap_top, each => each < level) is some(depths) {
      phrase = "no horizon covers {depths}, above {pit.layers[at].name.label}"
      found.push(Fault { place: typed.layers[at].span.top, phrase })
    }

    gap_top = if is_covered { level + 1 } else { level }
  }

  // With no layer below it, it's reported at the litter that reaches lowest.
  if not pit.layers.any(layer => layer.top >= 0)
      and pit.layers.find_max_by(layer => layer.bottom) is some(at) {
    found.push(Fault { place: typed.layers[at].span.top, phrase: "gap: no horizon starts at 0" })
  }

  found
}

// An open bottom with anything below it is reported at its own depths.
fn open_bottoms(pit: Pit, typed: TypedCard) -> List<Fault> {
  var found = List<Fault>()
  for at, layer in pit.layers {
    if pit.is_open_too_high(layer) {
      phrase = "open bottom: {layer.name.label} is at "
      found.push(Fault { place: typed.layers[at].span.top, phrase })
    }
  }

  found
}

// An overlap is reported at the depths of the layer that comes later in the profile.
fn overlaps(pit: Pit, typed: TypedCard) -> List<Fault> {
  var found = List<Fault>()
  for at, layer in pit.layers {
    above = pit.layers[..at].filter(other => other.top <= layer.top)
      + pit.layers[at..].filter(other => other.top < layer.top)
    depths = run_of(pit, layer.top, level => {
      level < layer.bottom
        and above.any(other => level < other.bottom)
        and not pit.declarations.any(it => it.top <= level < it.bottom)
    }) else continue

    found.push(Fault { place: typed.layers[at].span.top, phrase: "both cover {depths}" })
  }

  found
}

// Depths that are declared twice are reported on the declaration that comes later in the profile.
fn repeated_depths(pit: Pit, typed: TypedCard) -> List<Fault> {
  var found = List<Fault>()
  for at, declaration in pit.declarations {
    above = pit.declarations[..at].filter(other => other.top <= declaration.top)
      + pit.declarations[at..].filter(other => other.top < declaration.top)
    depths = run_of(pit, declaration.top, level => {
      level < declaration.bottom and above.any(other => level < other.bottom)
    }) else continue

    phrase = "{depths} is declared twice"
    found.push(Fault { place: typed.declarations[at].span.top, phrase })
  }

  found
}

// Only the first thing that's untrue in a declaration is reported.
fn untruth(pit: Pit, declaration: Declaration, typed: TypedDeclaration) -> Fault? {
  names = declaration.names
  if names.size < 2 {
    return Fault { place: typed.span.top, phrase: "at least two" }
  }

  for at, name in names {
    place = typed.names[at]
    if names[..at].has(name) {
      return Fault { place, phrase: "{name.label} is named twice" }
    }

    if not pit.layers.any(layer => layer.name == name) {
      return Fault { place, phrase: "no horizon {name.label}" }
    }
  }

  for layer in pit.layers {
    for level in declaration.top..declaration.bottom {
      if pit.names_at(level).has(layer.name) == names.has(layer.name) { continue }
      return if names.find(layer.name) is some(at) {
        Fault { place: typed.names[at], phrase: "{layer.name.label} is at " }
      } else {
        Fault { place: typed.span.top, phrase: "{layer.name.label}, at " }
      }
    }
  }

  none
}
