// Made-up pits and glossaries for src/model.tests, and the ways that a surveyor might type them.
// Nothing here calls the code that's tested.
import random { Rng }

// A depth is one of a pit's levels, so that depths often tie. Each pit has its own distances
// between them, in hundredths of a centimeter.
pub const last_level = 6
pub type Level = Int where 0 <= it <= last_level
type Thickness = Int where 1 <= it <= 1 << 60

pub table Name | typed: Str   | label: Str {
  plain        | "Ap"         | "Ap"
  numbered     | "2Bt"        | "2Bt"
  accented     | "É/b"        | "É/b"
  spaced       | `"E and Bt"` | "E and Bt"
  keyword      | `"end"`      | "end"
  marked       | `"#C|""r\"`  | `#C|"r\`
}

pub type Column = color | texture | notes

pub table Word | typed: Str {
  l            | "l"
  gr           | "gr"
  capital      | "Gr"
  accented     | "é/#"
  neutral      | "N"
  hue          | "10YR"
}

// One meaning is itself an abbreviation, which mustn't be expanded again.
pub table Meaning | text: Str {
  loam            | "loam"
  gray            | "light  gray"
  again           | "gr"
  marked          | `pH = 7, "ácid" | #2`
}

pub table Quote | typed: Str   | text: Str {
  phrase        | `"c | x; é"` | "c | x; é"
  inches        | `"2"" gr"`   | `2" gr`
  empty         | `""`         | ""
}

pub table Code | text: Str {
  spaced       | "10YR 3/2"
  joined       | "2.5Y6/4"
  neutral      | "N 4/"
}

pub type Piece = word(Word) | quote(Quote) | code(Code) | comma | semicolon

// One with no column applies in all three.
pub data Definition { column: Column?, word: Word, meaning: Meaning }

pub data Layer { name: Name, top: Level, bottom: Level, fields: [List<Piece>; 3] = [[], [], []] }
pub data Declaration { top: Level, bottom: Level, names: List<Name> }

pub data Pit {
  layers: List<Layer>,
  declarations: List<Declaration> = [],
  thicknesses: [Thickness; last_level] = [100; last_level],
}

pub fn Pit.hundredths(self, level: Level) -> Int { @thicknesses[..level].sum() }

// The layers between this level and the next.
pub fn Pit.names_at(self, level: Int) -> List<Name> {
  @layers.filter(layer => layer.top <= level < layer.bottom).map(layer => layer.name)
}

// Declares each overlap, a level at a time.
pub fn Pit.declare_overlaps(edit self) {
  for top in reverse 0..last_level {
    names = @names_at(top)
    if names.size > 1 {
      @declarations.push(Declaration { top, bottom: top + 1, names })
    }
  }
}

pub fn pick<T: Copy>(edit rng: Rng, choices: [T]) -> T { choices[rng.below(choices.size)] }

// Types a file, with any of the spacing, comments and line endings that mean nothing.
pub type Typist { rng: Rng, pub readonly text: Text = "" }

pub fn Typist.new(seed: Int) -> Typist { Typist { rng: random.new(seed) } }

fn Typist.put(edit self, text: Str) { @text += pick(edit @rng, ["", "", " ", "\t "]) + text }

fn Typist.put_apart(edit self, text: Str) {
  @text += pick(edit @rng, [" ", "\t"])
  @put(text)
}

fn Typist.end_line(edit self) {
  @put(pick(edit @rng, ["\n", "\r\n", "\r"]))
  if @rng.below(8) == 0 {
    @put(pick(edit @rng, [" ", `# end | "`]))
    @end_line()
  }
}

fn Typist.number(edit self, hundredths: Int) -> Text {
  exact = "{hundredths / 100}.{(hundredths % 100).zero_pad(2)}"
  shortest = copy exact.trim_end_chars("0").trim_suffix(".")
  pick(edit @rng, [shortest, shortest, exact, "0{exact}00"])
}

fn Typist.span(edit self, pit: Pit, top: Level, bottom: Level) {
  @put("{@number(pit.hundredths(top))}-{@number(pit.hundredths(bottom))}")
}

pub fn Typist.glossary(edit self, definitions: [Definition]) {
  var column: Column? = none
  for definition in definitions {
    if definition.column != column {
      column = definition.column
      @put(if column is some(it) { "[{it.name}]" } else { "[any]" })
      @end_line()
    }

    for part in [definition.word.typed, "=", definition.meaning.text] { @put(part) }
    @end_line()
  }
}

fn Typist.layer(edit self, pit: Pit, layer: Layer) {
  @put(layer.name.typed)
  @put("|")
  @span(pit, layer.top, layer.bottom)
  for pieces in layer.fields {
    @put("|")
    for piece in pieces {
      match piece {
        :word(word) => @put_apart(word.typed)
        :quote(quote) => @put_apart(quote.typed)
        :code(code) => for word in code.text.words() { @put_apart(word) }
        :comma => @put(",")
        :semicolon => @put(";")
      }
    }
  }
}

fn Typist.declaration(edit self, pit: Pit, declaration: Declaration) {
  @put("shared ")
  @span(pit, declaration.top, declaration.bottom)
  for name in declaration.names { @put_apart(name.typed) }
}

// The declarations may come anywhere among the layers.
pub fn Typist.card(edit self, name: Str, pit: Pit) {
  @put("card")
  @put_apart(name)
  @end_line()
  var layers = 0, declarations = 0
  for left in reverse 1..=pit.layers.size + pit.declarations.size {
    if @rng.below(left) < pit.layers.size - layers {
      @layer(pit, pit.layers[layers])
      layers += 1
    } else {
      @declaration(pit, pit.declarations[declarations])
      declarations += 1
    }

    @end_line()
  }

  @put("end")
  @end_line()
}

// A few of its words are unknown in some column, and a few are ambiguous.
pub fn draw_glossary(edit rng: Rng) -> List<Definition> {
  List.filled_by(4 + rng.below(10), _ => Definition {
    column: if rng.below(3) == 0 { none } else { pick(edit rng, Column.all) },
    word: pick(edit rng, Word.all),
    meaning: pick(edit rng, Meaning.all),
  })
}

fn all_pieces() -> List<Piece> {
  Word.all.map(word => Piece.word(word))
    + Quote.all.map(quote => Piece.quote(quote))
    + Code.all.map(code => Piece.code(code))
    + [Piece.comma, :semicolon]
}

// A pit that keeps the rules, with only the pieces that `is_allowed` passes.
pub fn draw_pit(edit rng: Rng, is_allowed: fn(Piece, Column) -> Bool) -> Pit {
  var pit = Pit { layers: [] }, reached = 0
  for edit thickness in pit.thicknesses {
    thickness = 1 + rng.below(pick(edit rng, [1, 100, 5000, 1 << 60]))
  }

  for name in rng.sample(Name.all, 1 + rng.below(Name.all.size)) {
    top = if reached < last_level and rng.below(2) == 0 {
      reached
    } else {
      rng.below(max(reached, 1))
    }

    var layer = Layer { name, top, bottom: min(top + 1 + rng.below(3), last_level) }
    for column in Column.all {
      allowed = all_pieces().filter(piece => is_allowed(piece, column))
      layer.fields[Int(column)] = List.filled_by(rng.below(4), _ => pick(edit rng, allowed))
    }

    reached = max(reached, layer.bottom)
    pit.layers.push(layer)
  }

  rng.shuffle(edit pit.layers)
  pit.declare_overlaps()
  rng.shuffle(edit pit.declarations)
  pit
}

// Changes one thing, which usually breaks a rule.
pub fn Pit.spoil(edit self, edit rng: Rng) {
  level = rng.below(last_level + 1)
  name = pick(edit rng, Name.all)
  if @declarations.is_empty() or rng.below(3) > 0 {
    edit layer = @layers[rng.below(@layers.size)]
    match rng.below(5) {
      0 => layer.top = level
      1 => layer.bottom = level
      2 => layer.name = name
      else => layer.fields[rng.below(3)].push(pick(edit rng, all_pieces()))
    }

    return
  }

  at = rng.below(@declarations.size)
  match rng.below(5) {
    0 => @declarations[at].top = level
    1 => @declarations[at].bottom = level
    2 => @declarations[at].names.push(name)
    3 => _ = @declarations[at].names.pop()
    else => _ = @declarations.remove(at)
  }
}
