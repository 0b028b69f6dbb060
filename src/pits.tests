// Made-up pits and glossaries for src/model.tests, and the ways that a surveyor might type them.
// Nothing here calls the code that's tested.
import random { Rng }
import ./problems { Place }

// A depth is one of a pit's levels, so that depths often tie. Each pit has its own distances
// between them, in hundredths of its units. The levels in litter are negative, and mirror those
// below the surface.
pub const last_level = 6
pub const first_level = -last_level
pub type Level = Int where first_level <= it <= last_level
type Thickness = Int where 1 <= it <= 1 << 60

pub table Name | typed: Str   | label: Str {
  plain        | "Ap"         | "Ap"
  numbered     | "2Bt"        | "2Bt"
  accented     | "É/b"        | "É/b"
  spaced       | `"E and Bt"` | "E and Bt"
  keyword      | `"end"`      | "end"
  marked       | `"#C|""r\"`  | `#C|"r\`
  rock         | "R"          | "R"
  litter       | "Oi"         | "Oi"
  duff         | `"F and H"`  | "F and H"
}

pub fn Name.is_litter(self) -> Bool { self is :litter | :duff }

pub type Column = color | texture | notes

// A card may use any of these, and a glossary may give it a meaning.
pub table Word | typed: Str {
  l            | "l"
  gr           | "gr"
  capital      | "Gr"
  accented     | "é/#"
  neutral      | "N"
  hue          | "10YR"
  grade        | "2-3"
  size         | "<2mm"
  acidity      | "5.50-6"
  share        | "(60%)"
  half_code    | "(10YR"
}

pub fn Word.is_measurement(self) -> Bool { self is :size | :acidity | :share }

// One meaning is itself an abbreviation, which mustn't be expanded again.
pub table Meaning | text: Str {
  loam            | "loam"
  gray            | "light  gray"
  again           | "gr"
  marked          | `pH 7, "ácid" | #2`
}

pub table Quote | typed: Str      | text: Str {
  phrase        | `"c | x; é"`    | "c | x; é"
  inches        | `"2"" gr"`      | `2" gr`
  mark          | `""""`          | `"`
  two_inches    | `" gr, 3 "`     | " gr, 3 "
  two_dittos    | "\"\t| \""      | "\t| "
  no_break      | "\"\u{a0}x\""   | "\u{a0}x"
  zero_width    | "\"\u{200b}x\"" | "\u{200b}x"
  space_at_end  | `"wet "`        | "wet "
  empty         | `""`            | ""
  blank         | "\" \t\""       | " \t"
}

// Some words of the message, if the quotation is refused.
pub table Quote.complaint(self) -> Str? {
  :empty or :blank => "is blank. A ditto mark"
  :two_inches or :two_dittos or :no_break or :zero_width => "an inch mark or a ditto mark"
  else             => none
}

pub table Code | text: Str {
  spaced       | "10YR 3/2"
  joined       | "2.5Y6/4"
  neutral      | "N 4/"
  brightest    | "7.5YR 5/8"
  too_bright   | "10YR 3/44"
  bracketed    | "(10YR 3/2)"
}

// One that's off the chart is just its words, and no glossary here has 3/44.
pub fn Code.is_kept_in(self, column: Column) -> Bool {
  self is not :too_bright and column is not :texture
}

// A pair is two words with a comma between them, and no space.
pub type Piece = word(Word) | quote(Quote) | code(Code) | comma | semicolon | pair(Word, Word)

// The first is an abbreviation that ends in a digit, and the second begins with one.
pub fn is_split_number(first: Word, second: Word) -> Bool {
  first is :grade and second is :hue | :grade | :acidity
}

// One with no column applies in all three.
pub data Definition { column: Column?, word: Word, meaning: Meaning }

pub fn meanings(glossary: [Definition], word: Str, column: Column) -> List<Meaning> {
  Meaning.all.filter(
    meaning => glossary.any(
      it => it.word.typed == word and it.meaning == meaning and (it.column else column) == column
    )
  )
}

// A mistake that makes a layer's line unreadable, and some words of the message for it.
pub table Slip  | phrase: Str {
  second_label  | "expected one label"
  third_decimal | "never rounded"
  second_plus   | "expected depths"
  missing_bar   | "found 4 fields"
  extra_bar     | "found 6 fields"
  open_quote    | "isn't closed"
  bell          | "U+0007"
}

pub data Layer {
  name: Name,
  top: Level,
  bottom: Level,
  is_open: Bool = false,
  fields: [List<Piece>; 3] = [[], [], []],
  slip: Slip? = none,
}

// It's typed as TOP+, with no bottom.
pub fn Layer.is_struck(self) -> Bool { @is_open and @top == @bottom }

pub fn Layer.is_open_litter(self) -> Bool { @is_open and @top < 0 }

pub fn Layer.has_readable_depths(self) -> Bool {
  @top < @bottom and not @is_open_litter() or @is_struck()
}

pub data Declaration { top: Level, bottom: Level, names: List<Name>, is_open: Bool = false }

// What's typed after `units`.
pub table UnitsWord | typed: Str {
  metric            | "cm"
  inches            | "in"
  feet              | "ft"
  quoted            | `"in"`
}

pub fn UnitsWord.is_known(self) -> Bool { self is :metric | :inches }

// A line that's typed outside any card.
pub table Loose | typed: Str {
  title         | "Old survey"
  misspelled    | "crad 1"
  inches        | "units in"
  bare_units    | "units"
  garbled_units | `units | 0-5 "`
  zeroed        | "# \u{0}\u{0} x"
  end           | "end"
}

pub fn Loose.is_units(self) -> Bool { self is :inches | :bare_units | :garbled_units }

// How a card's name ends. The name has one bar before this.
pub table Ending | typed: Str {
  nothing        | ""
  inches         | " units in"
  spaced_inches  | "\tunits \t in"
  metric         | " units cm"
  dispute        | " units in dispute"
  subunits       | " subunits in"
  third_bar      | " | 3 |"
  fourth_bar     | "|||"
  litter         | " Oi | 3-0 | | |"
}

pub fn Ending.is_more_than_a_name(self) -> Bool {
  self is :inches | :spaced_inches | :fourth_bar | :litter
}

pub data Pit {
  above: List<Loose> = [],
  ending: Ending = :nothing,
  layers: List<Layer>,
  declarations: List<Declaration> = [],
  thicknesses: [Thickness; last_level] = [100; last_level],
  has_end: Bool = true,
  units: UnitsWord? = none,       // on the first line
  late_units: UnitsWord? = none,  // under the layers and declarations
  is_zeroed: Bool = false,        // The last line is a comment with zero bytes in it.
}

pub fn Pit.is_in_inches(self) -> Bool { @units == :inches }

// How far the level is from the surface. A card has no signs, so this is what's typed.
pub fn Pit.hundredths(self, level: Level) -> Int { @thicknesses[..level.abs()].sum() }

// The pit that this one stands for once it's typed, when only the order of two depths and their
// labels can say which side of the surface they're on.
pub fn Pit.as_read(self) -> Pit {
  var pit = self
  if @layers.is_empty() and @declarations.is_empty() and @units is none {
    pit = Pit { ..pit, units: @late_units, late_units: none }
  }

  for edit layer in pit.layers {
    (top, bottom) = read_levels(layer.top, layer.bottom, [layer.name])
    layer = Layer { ..layer, top, bottom }
  }

  for edit declaration in pit.declarations {
    (top, bottom) = read_levels(declaration.top, declaration.bottom, declaration.names)
    declaration = Declaration { ..declaration, top, bottom }
  }

  pit
}

fn read_levels(top: Level, bottom: Level, names: [Name]) -> (Level, Level) {
  sign = if top.abs() > bottom.abs() and names.any(name => name.is_litter()) { -1 } else { 1 }
  (sign * top.abs(), sign * bottom.abs())
}

// The top of the litter, or the surface if there's none.
pub fn Pit.start(self) -> Level { min(@layers.map(layer => layer.top).min() else 0, 0) }

// The layers between this level and the next.
pub fn Pit.names_at(self, level: Int) -> List<Name> {
  @layers.filter(layer => layer.top <= level < layer.bottom).map(layer => layer.name)
}

// The layer is open, and another reaches deeper, or was struck at its floor.
pub fn Pit.is_open_too_high(self, open: Layer) -> Bool {
  open.is_open
    and @layers.any(
      other => other.bottom > open.bottom
        or other.name != open.name and other.is_struck() and other.top == open.bottom
    )
}

// Declares each overlap, a level at a time.
pub fn Pit.declare_overlaps(edit self) {
  for top in reverse first_level..last_level {
    names = @names_at(top)
    if names.size > 1 {
      @declarations.push(Declaration { top, bottom: top + 1, names })
    }
  }
}

pub fn pick<T: Copy>(edit rng: Rng, choices: [T]) -> T { choices[rng.below(choices.size)] }

// Where the typist put each part of a card. The layers and declarations are in the pit's order.
pub data TypedCard {
  start: Place,
  name: Place,
  units: List<TypedUnits> = [],
  layers: List<TypedLayer> = [],
  declarations: List<TypedDeclaration> = [],
  zeroed_comment: Place? = none,
  end: Place,  // If there's no `end`, this is just after all that's typed.
}

pub data TypedLayer {
  label: Place,
  span: TypedSpan,
  words: List<TypedWord>,
  quotes: List<(Quote, Place)>,
  decimal_commas: List<Place>,
  slip: Place?,
}

pub data TypedLoose { line: Loose, start: Place }
pub data TypedUnits { start: Place, word: UnitsWord, word_place: Place, is_late: Bool }
pub data TypedDeclaration { span: TypedSpan, names: List<Place> }
pub data TypedSpan { top: Place, bottom: Place }
pub data TypedWord { text: Text, column: Column, is_kept: Bool, place: Place }

fn Word.typed_at(self, column: Column, place: Place) -> TypedWord {
  TypedWord { text: @typed, column, is_kept: @is_measurement(), place }
}

// Types a file, with any of the spacing, comments and line endings that mean nothing.
pub type Typist {
  rng: Rng,
  pub readonly text: Text = "",
  cursor: Place = Place { line: 1, column: 1 },
}

pub fn Typist.new(seed: Int) -> Typist { Typist { rng: random.new(seed) } }

// Returns where the text begins, as the other methods do.
fn Typist.put_next(edit self, text: Str) -> Place {
  place = @cursor
  @text += text
  @cursor.column += text.char_count()
  place
}

fn Typist.put(edit self, text: Str) -> Place {
  _ = @put_next(pick(edit @rng, ["", "", " ", "\t "]))
  @put_next(text)
}

fn Typist.put_apart(edit self, text: Str) -> Place {
  _ = @put_next(pick(edit @rng, [" ", "\t"]))
  @put(text)
}

// Returns where the line's last token ends.
fn Typist.end_line(edit self) -> Place {
  end = @cursor
  _ = @put(pick(edit @rng, ["\n", "\r\n", "\r"]))
  @cursor = Place { line: end.line + 1, column: 1 }
  if @rng.below(8) == 0 {
    _ = @put(pick(edit @rng, [" ", `# end = | = "`]))
    _ = @end_line()
  }

  end
}

fn Typist.number(edit self, hundredths: Int) -> Text {
  exact = two_places(hundredths)
  short = shortest(hundredths)
  pick(edit @rng, [short, short, exact, "0{exact}00"])
}

fn two_places(hundredths: Int) -> Text { "{hundredths / 100}.{(hundredths % 100).zero_pad(2)}" }

pub fn shortest(hundredths: Int) -> Text {
  copy two_places(hundredths).trim_end_chars("0").trim_suffix(".")
}

fn Typist.span(
  edit self,
  pit: Pit,
  top: Level,
  bottom: Level,
  is_open: Bool,
  slip: Slip? = none,
) -> TypedSpan {
  if is_open and top == bottom and slip is none {
    place = @put("{@number(pit.hundredths(top))}+")
    return TypedSpan { top: place, bottom: place }
  }

  top_place = @put("{@number(pit.hundredths(top))}-")
  bottom_place = @put_next(match slip {
    some(:third_decimal) => "{two_places(pit.hundredths(bottom))}5"
    some(:second_plus) => "{@number(pit.hundredths(bottom))}++"
    else => @number(pit.hundredths(bottom))
  })

  if is_open { _ = @put_next("+") }
  TypedSpan { top: top_place, bottom: bottom_place }
}

pub fn Typist.glossary(edit self, definitions: [Definition]) {
  var column: Column? = none
  for definition in definitions {
    if definition.column != column {
      column = definition.column
      _ = @put(if column is some(it) { "[{it.name}]" } else { "[any]" })
      _ = @end_line()
    }

    for part in [definition.word.typed, "=", definition.meaning.text] { _ = @put(part) }
    _ = @end_line()
  }
}

fn Typist.piece(
  edit self,
  piece: Piece,
  column: Column,
  edit quotes: List<(Quote, Place)>,
  edit decimal_commas: List<Place>,
) -> List<TypedWord> {
  match piece {
    :word(word) => return [word.typed_at(column, @put_apart(word.typed))]
    :pair(first, second) => {
      before = first.typed_at(column, @put_apart(first.typed))
      comma = @put_next(",")
      if is_split_number(first, second) { decimal_commas.push(comma) }
      return [before, second.typed_at(column, @put_next(second.typed))]
    }
    :code(code) => {
      return code.text.words().map(text => TypedWord {
        text,
        column,
        is_kept: code.is_kept_in(column),
        place: @put_apart(text),
      })
    }
    :quote(quote) => quotes.push((quote, @put_apart(quote.typed)))
    :comma => _ = @put(",")
    :semicolon => _ = @put(";")
  }

  []
}

fn Typist.layer(edit self, pit: Pit, layer: Layer) -> TypedLayer {
  label = @put(layer.name.typed)
  after_label: Place? = if layer.slip == :second_label { @put_apart("x") } else { none }
  _ = @put("|")
  span = @span(pit, layer.top, layer.bottom, layer.is_open, layer.slip)
  var words = List<TypedWord>(), quotes = List<(Quote, Place)>(), decimal_commas = List<Place>()
  for column in Column.all {
    if column is not :notes or layer.slip != :missing_bar { _ = @put("|") }
    for piece in layer.fields[Int(column)] {
      words += @piece(piece, column, edit quotes, edit decimal_commas)
    }
  }

  slip: Place? = match layer.slip {
    none => none
    some(:second_label) => after_label
    some(:third_decimal) => span.bottom
    some(:second_plus) => span.top
    some(:missing_bar) => @cursor
    some(:extra_bar) => @put("|")
    some(:open_quote) => @put_apart(`"x`)
    some(:bell) => @put("\u{7}")
  }

  TypedLayer { label, span, words, quotes, decimal_commas, slip }
}

fn Typist.declaration(edit self, pit: Pit, declaration: Declaration) -> TypedDeclaration {
  _ = @put("shared ")
  span = @span(pit, declaration.top, declaration.bottom, declaration.is_open)
  TypedDeclaration { span, names: declaration.names.map(name => @put_apart(name.typed)) }
}

fn Typist.units(edit self, word: UnitsWord, is_late: Bool, edit typed: TypedCard) {
  start = @put("units")
  typed.units.push(TypedUnits { start, word, word_place: @put_apart(word.typed), is_late })
  typed.end = @end_line()
}

// Returns the lines in runs, each of which stops at an `end` or at the last line.
pub fn Typist.loose(edit self, lines: [Loose]) -> List<List<TypedLoose>> {
  var runs = List<List<TypedLoose>>()
  for at, line in lines {
    if at == 0 or lines[at - 1] is :end { runs.push([]) }
    runs[runs.size - 1].push(TypedLoose { line, start: @put(line.typed) })
    _ = @end_line()
  }

  runs
}

// The declarations may come anywhere among the layers.
pub fn Typist.card(edit self, name: Str, pit: Pit) -> TypedCard {
  start = @put("card")
  var typed = TypedCard { start, name: @put_apart(name), end: @end_line() }
  if pit.units is some(word) { @units(word, is_late: false, edit typed) }
  for left in reverse 1..=pit.layers.size + pit.declarations.size {
    if @rng.below(left) < pit.layers.size - typed.layers.size {
      typed.layers.push(@layer(pit, pit.layers[typed.layers.size]))
    } else {
      typed.declarations.push(@declaration(pit, pit.declarations[typed.declarations.size]))
    }

    typed.end = @end_line()
  }

  if pit.late_units is some(word) { @units(word, is_late: true, edit typed) }
  if pit.is_zeroed {
    typed.zeroed_comment = @put(Loose.zeroed.typed)
    typed.end = @end_line()
  }

  if pit.has_end {
    typed.end = @put("end")
    _ = @end_line()
  }

  typed
}

// A few of its words are unknown in some column, and a few are ambiguous.
pub fn draw_glossary(edit rng: Rng) -> List<Definition> {
  List.filled_by(4 + rng.below(18), _ => Definition {
    column: if rng.below(3) == 0 { none } else { pick(edit rng, Column.all) },
    word: pick(edit rng, Word.all),
    meaning: pick(edit rng, Meaning.all),
  })
}

fn all_pieces() -> List<Piece> {
  Word.all.map(word => Piece.word(word))
    + Quote.all.map(quote => Piece.quote(quote))
    + Code.all.map(code => Piece.code(code))
    + [Piece.comma, :semicolon]
    + [Piece.pair(:grade, :acidity), :pair(:grade, :size), :pair(:acidity, :grade)]
}

// Layers with no gap from `start` down, of which none passes `limit`.
fn draw_layers(edit rng: Rng, names: [Name], start: Level, limit: Level) -> List<Layer> {
  var layers = List<Layer>(), reached: Level = start
  for name in names {
    top = if reached < limit and rng.below(2) == 0 {
      reached
    } else {
      start + rng.below(max(reached - start, 1))
    }

    bottom = min(top + 1 + rng.below(3), limit)
    layers.push(Layer { name, top, bottom })
    reached = max(reached, bottom)
  }

  layers
}

// A pit that keeps the rules, with only the pieces that `is_allowed` passes.
pub fn draw_pit(edit rng: Rng, is_allowed: fn(Piece, Column) -> Bool) -> Pit {
  var pit = Pit { layers: [] }
  if rng.below(3) > 0 {
    pit.units = pick(edit rng, [UnitsWord.metric, :inches, :inches])
  }

  for edit thickness in pit.thicknesses {
    thickness = 1 + rng.below(pick(edit rng, [1, 100, 5000, 1 << 60]))
  }

  litter = rng.sample([Name.litter, :duff], rng.below(3))
  pit.layers = draw_layers(edit rng, litter, start: -1 - rng.below(last_level), limit: 0)
  if not litter.is_empty() { pit.layers[litter.size - 1].bottom = 0 }

  names = Name.all.filter(name => name is not :rock and not litter.has(name))
  soil = rng.sample(names, 1 + rng.below(names.size))
  pit.layers += draw_layers(edit rng, soil, start: 0, limit: last_level)
  for edit layer in pit.layers {
    for column in Column.all {
      allowed = all_pieces().filter(piece => is_allowed(piece, column))
      layer.fields[Int(column)] = List.filled_by(rng.below(4), _ => pick(edit rng, allowed))
    }
  }

  reached = pit.layers.map(layer => layer.bottom).max() else panic("there's a layer of soil")
  for edit layer in pit.layers {
    layer.is_open = layer.bottom == reached and rng.below(3) == 0
  }

  if not pit.layers.any(layer => layer.is_open) and rng.below(3) == 0 {
    pit.layers.push(Layer { name: :rock, top: reached, bottom: reached, is_open: true })
  }

  rng.shuffle(edit pit.layers)
  pit.declare_overlaps()
  rng.shuffle(edit pit.declarations)
  pit
}

// Changes one thing, which usually breaks a rule.
pub fn Pit.spoil(edit self, edit rng: Rng) {
  level = rng.below(last_level + 1)
  name = pick(edit rng, Name.all)
  if @declarations.is_empty() or rng.below(3) > 0 {
    edit layer = @layers[rng.below(@layers.size)]
    match rng.below(19) {
      0..=2 => layer.top = level
      3..=5 => layer.bottom = level
      6 => layer.name = name
      7 => layer.slip = pick(edit rng, Slip.all)
      8 => @has_end = false
      9..=10 => layer.is_open = not layer.is_open
      11 => layer = Layer { ..layer, top: level, bottom: level, is_open: true }
      12 => @units = pick(edit rng, UnitsWord.all)
      13 => @late_units = pick(edit rng, UnitsWord.all)
      14 => @ending = pick(edit rng, Ending.all)
      15 => @is_zeroed = true
      else => layer.fields[rng.below(3)].push(pick(edit rng, all_pieces()))
    }

    return
  }

  at = rng.below(@declarations.size)
  match rng.below(7) {
    0 => @declarations[at].top = level
    1 => @declarations[at].bottom = level
    2 => @declarations[at].names.push(name)
    3 => _ = @declarations[at].names.pop()
    4 => @declarations.insert(rng.below(@declarations.size + 1), @declarations[at])
    5 => @declarations[at].is_open = true
    else => _ = @declarations.remove(at)
  }
}
