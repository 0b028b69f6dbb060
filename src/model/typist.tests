// The ways that a surveyor might type a pit or a glossary, and where each part then stands.
import random { Rng }
import /src/problems { Place }
import ./drawing { pick }
import ./pits { Declaration, Layer, Level, Pit }
import ./vocabulary { Column, Definition, Loose, Piece, Quote, Slip, UnitsWord, Word }
import ./vocabulary { is_split_number }

// Where the typist put each part of a card. The layers and declarations are in the pit's order.
pub data TypedCard {
  start: Place,
  name: Place,
  units: List<TypedUnits> = [],
  layers: List<TypedLayer> = [],
  declarations: List<TypedDeclaration> = [],
  zeroed_comment: Place? = none,
  end: Place,  // If there's no `end`, this is just after all that's typed.
}

pub data TypedLayer {
  label: Place,
  span: TypedSpan,
  words: List<TypedWord>,
  quotes: List<(Quote, Place)>,
  decimal_commas: List<Place>,
  slip: Place?,
}

pub data TypedLoose { line: Loose, start: Place }
pub data TypedUnits { start: Place, word: UnitsWord, word_place: Place, is_late: Bool }
pub data TypedDeclaration { span: TypedSpan, names: List<Place> }
pub data TypedSpan { top: Place, bottom: Place }
pub data TypedWord { text: Text, column: Column, is_kept: Bool, place: Place }

fn Word.typed_at(self, column: Column, place: Place) -> TypedWord {
  TypedWord { text: @typed, column, is_kept: @is_measurement(), place }
}

// Types a file, with any of the spacing, comments and line endings that mean nothing.
pub type Typist {
  rng: Rng,
  pub readonly text: Text = "",
  cursor: Place = Place { line: 1, column: 1 },
}

pub fn Typist.new(seed: Int) -> Typist { Typist { rng: random.new(seed) } }

// Returns where the text begins, as the other methods do.
fn Typist.put_next(edit self, text: Str) -> Place {
  place = @cursor
  @text += text
  @cursor.column += text.char_count()
  place
}

fn Typist.put(edit self, text: Str) -> Place {
  _ = @put_next(pick(edit @rng, ["", "", " ", "\t "]))
  @put_next(text)
}

fn Typist.put_apart(edit self, text: Str) -> Place {
  _ = @put_next(pick(edit @rng, [" ", "\t"]))
  @put(text)
}

// Returns where the line's last token ends.
fn Typist.end_line(edit self) -> Place {
  end = @cursor
  _ = @put(pick(edit @rng, ["\n", "\r\n", "\r"]))
  @cursor = Place { line: end.line + 1, column: 1 }
  if @rng.below(8) == 0 {
    _ = @put(pick(edit @rng, [" ", `# end = | = "`]))
    _ = @end_line()
  }

  end
}

fn Typist.number(edit self, hundredths: Int) -> Text {
  exact = two_places(hundredths)
  short = shortest(hundredths)
  pick(edit @rng, [short, short, exact, "0{exact}00"])
}

fn two_places(hundredths: Int) -> Text { "{hundredths / 100}.{(hundredths % 100).zero_pad(2)}" }

pub fn shortest(hundredths: Int) -> Text {
  copy two_places(hundredths).trim_end_chars("0").trim_suffix(".")
}

fn Typist.span(
  edit self,
  pit: Pit,
  top: Level,
  bottom: Level,
  is_open: Bool,
  slip: Slip? = none,
) -> TypedSpan {
  if is_open and top == bottom and slip is none {
    place = @put("{@number(pit.hundredths(top))}+")
    return TypedSpan { top: place, bottom: place }
  }

  top_place = @put("{@number(pit.hundredths(top))}-")
  bottom_place = @put_next(match slip {
    some(:third_decimal) => "{two_places(pit.hundredths(bottom))}5"
    some(:second_plus) => "{@number(pit.hundredths(bottom))}++"
    else => @number(pit.hundredths(bottom))
  })

  if is_open { _ = @put_next("+") }
  TypedSpan { top: top_place, bottom: bottom_place }
}

pub fn Typist.glossary(edit self, definitions: [Definition]) {
  var column: Column? = none
  for definition in definitions {
    if definition.column != column {
      column = definition.column
      _ = @put(if column is some(it) { "[{it.name}]" } else { "[any]" })
      _ = @end_line()
    }

    for part in [definition.word.typed, "=", definition.meaning.text] { _ = @put(part) }
    _ = @end_line()
  }
}

fn Typist.piece(
  edit self,
  piece: Piece,
  column: Column,
  edit quotes: List<(Quote, Place)>,
  edit decimal_commas: List<Place>,
) -> List<TypedWord> {
  match piece {
    :word(word) => return [word.typed_at(column, @put_apart(word.typed))]
    :pair(first, second) => {
      before = first.typed_at(column, @put_apart(first.typed))
      comma = @put_next(",")
      if is_split_number(first, second) { decimal_commas.push(comma) }
      return [before, second.typed_at(column, @put_next(second.typed))]
    }
    :code(code) => {
      return code.text.words().map(text => TypedWord {
        text,
        column,
        is_kept: code.is_kept_in(column),
        place: @put_apart(text),
      })
    }
    :quote(quote) => quotes.push((quote, @put_apart(quote.typed)))
    :comma => _ = @put(",")
    :semicolon => _ = @put(";")
  }

  []
}

fn Typist.layer(edit self, pit: Pit, layer: Layer) -> TypedLayer {
  label = @put(layer.name.typed)
  after_label: Place? = if layer.slip == :second_label { @put_apart("x") } else { none }
  _ = @put("|")
  span = @span(pit, layer.top, layer.bottom, layer.is_open, layer.slip)
  var words = List<TypedWord>(), quotes = List<(Quote, Place)>(), decimal_commas = List<Place>()
  for column in Column.all {
    if column is not :notes or layer.slip != :missing_bar { _ = @put("|") }
    for piece in layer.fields[Int(column)] {
      words += @piece(piece, column, edit quotes, edit decimal_commas)
    }
  }

  slip: Place? = match layer.slip {
    none => none
    some(:second_label) => after_label
    some(:third_decimal) => span.bottom
    some(:second_plus) => span.top
    some(:missing_bar) => @cursor
    some(:extra_bar) => @put("|")
    some(:open_quote) => @put_apart(`"x`)
    some(:bell) => @put("\u{7}")
  }

  TypedLayer { label, span, words, quotes, decimal_commas, slip }
}

fn Typist.declaration(edit self, pit: Pit, declaration: Declaration) -> TypedDeclaration {
  _ = @put("shared ")
  span = @span(pit, declaration.top, declaration.bottom, declaration.is_open)
  TypedDeclaration { span, names: declaration.names.map(name => @put_apart(name.typed)) }
}

fn Typist.units(edit self, word: UnitsWord, is_late: Bool, edit typed: TypedCard) {
  start = @put("units")
  typed.units.push(TypedUnits { start, word, word_place: @put_apart(word.typed), is_late })
  typed.end = @end_line()
}

// Returns the lines in runs, each of which stops at an `end` or at the last line.
pub fn Typist.loose(edit self, lines: [Loose]) -> List<List<TypedLoose>> {
  var runs = List<List<TypedLoose>>()
  for at, line in lines {
    if at == 0 or lines[at - 1] is :end { runs.push([]) }
    runs[runs.size - 1].push(TypedLoose { line, start: @put(line.typed) })
    _ = @end_line()
  }

  runs
}

// The declarations may come anywhere among the layers.
pub fn Typist.card(edit self, name: Str, pit: Pit) -> TypedCard {
  start = @put("card")
  var typed = TypedCard { start, name: @put_apart(name), end: @end_line() }
  if pit.units is some(word) { @units(word, is_late: false, edit typed) }
  for left in reverse 1..=pit.layers.size + pit.declarations.size {
    if @rng.below(left) < pit.layers.size - typed.layers.size {
      typed.layers.push(@layer(pit, pit.layers[typed.layers.size]))
    } else {
      typed.declarations.push(@declaration(pit, pit.declarations[typed.declarations.size]))
    }

    typed.end = @end_line()
  }

  if pit.late_units is some(word) { @units(word, is_late: true, edit typed) }
  if pit.is_zeroed {
    typed.zeroed_comment = @put(Loose.zeroed.typed)
    typed.end = @end_line()
  }

  if pit.has_end {
    typed.end = @put("end")
    _ = @end_line()
  }

  typed
}
