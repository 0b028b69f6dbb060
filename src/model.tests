// Compares whole conversions, from typed text to JSON, with a model that looks at each level of a
// pit.
import json
import random
import ./output
import ./model/drawing
import ./model/faults { Fault }
import ./model/pits { Layer, Level, Pit, last_level }
import ./model/typist { Typist }
import ./model/vocabulary { Column, Definition, Ending, Loose, Name, Piece, Quote, Word }
import ./model/vocabulary { is_split_number, meanings }
import ./pipeline { Record, convert_all, quiet_records }
import ./problems { Place }

// Returns none if the piece would have to be guessed at.
fn plain_words(glossary: [Definition], piece: Piece, column: Column) -> Text? {
  match piece {
    :word(word) if word.is_measurement() => {
      if meanings(glossary, word.typed, column).is_empty() { copy word.typed } else { none }
    }
    :word(word) => if meanings(glossary, word.typed, column) is [only] {
      copy only.text
    } else {
      none
    }
    :code(code) => {
      is_kept = code.is_kept_in(column)
        and code.text.words().all(word => meanings(glossary, word, column).is_empty())
      if is_kept { copy code.text } else { none }
    }
    :quote(quote) => if quote.complaint() is none { copy quote.text } else { none }
    :comma => ","
    :semicolon => ";"
    :pair(first, second) => {
      if is_split_number(first, second) { return none }
      before = try plain_words(glossary, :word(first), column)
      "{before}, {try plain_words(glossary, :word(second), column)}"
    }
  }
}

fn description(glossary: [Definition], layer: Layer, column: Column) -> Text? {
  var text = ""
  for piece in layer.fields[Int(column)] {
    words = plain_words(glossary, piece, column) else panic("the pit was acceptable")
    text += if piece is :comma | :semicolon { words } else { " {words}" }
  }

  if text == "" { none } else { copy text.trim_start() }
}

fn Pit.is_acceptable(self, glossary: [Definition]) -> Bool {
  if @ending.is_more_than_a_name() or @is_zeroed { return false }
  if not @has_end or @late_units is not none or @units?.is_known() == false { return false }
  if @layers.is_empty() or Set.of(@layers.map(layer => layer.name)).size < @layers.size {
    return false
  }

  for layer in @layers {
    if not layer.has_readable_depths() or layer.slip is not none { return false }
    if @is_open_too_high(layer) { return false }
    for column in Column.all {
      pieces = layer.fields[Int(column)]
      if pieces.any(piece => plain_words(glossary, piece, column) is none) { return false }
    }
  }

  if @declarations.any(it => it.top >= it.bottom or it.is_open or it.names.size < 2) {
    return false
  }

  if not @layers.any(layer => layer.top == 0) { return false }
  for level in pits.first_level..last_level {
    here = @names_at(level).sorted_by(name => Int(name))
    declared = @declarations.filter(it => it.top <= level < it.bottom)
    if here.is_empty() and level >= @start() and @layers.any(layer => layer.bottom > level) {
      return false
    }

    if here.size > 1 and declared.is_empty() { return false }
    if declared.size > 1 { return false }
    if declared.any(it => it.names.sorted_by(name => Int(name)) != here) { return false }
  }

  true
}

// In centimeters, with two decimal places or as many more as it takes.
fn Pit.depth(self, level: Level) -> json.Number {
  ten_thousandths = i128(@hundredths(level)) * if @is_in_inches() { 254 } else { 100 }
  digits = "{ten_thousandths}".pad_start(5, '0')
  (whole, fraction) = (digits[..digits.size - 4], digits[digits.size - 4..])
  sign = if level < 0 { "-" } else { "" }
  json.Number.of("{sign}{whole}.{fraction.trim_end_chars("0").pad_end(2, '0')}")
    else panic("that's a number")
}

fn Pit.expected(self, name: Str, glossary: [Definition]) -> Record? {
  if not @is_acceptable(glossary) { return none }
  output.Record {
    card: name,
    horizons: @layers.sorted_by(layer => layer.top).map(layer => output.HorizonRecord {
      label: layer.name.label,
      top_cm: @depth(layer.top),
      bottom_cm: if layer.is_struck() { none } else { @depth(layer.bottom) },
      continues: layer.is_open,
      color: description(glossary, layer, :color),
      texture: description(glossary, layer, :texture),
      notes: description(glossary, layer, :notes),
    }),
    shared_intervals: @declarations.sorted_by(it => it.top).map(it => output.IntervalRecord {
      top_cm: @depth(it.top),
      bottom_cm: @depth(it.bottom),
      horizons: it.names.map(member => copy member.label),
    }),
  }
}

// What should become of a card, or of text outside any, which has no name. It has faults just when
// it has no record.
pub data Expected { name: Text?, start: Place, record: Record?, faults: List<Fault> }

pub data Survey { glossary: Text, cards: Text, expected: List<Expected> }

fn Survey.new(dug: [Pit], glossary: [Definition], seed: Int) -> Survey {
  var glossary_typist = Typist(seed), typist = Typist(seed), expected = List<Expected>()
  glossary_typist.glossary(glossary)
  var strays = List<Place>()
  for number, pit in dug.map(it => it.as_read()) {
    // Under a card with no end, these lines would be part of it.
    if number == 0 or dug[number - 1].has_end {
      for run in typist.loose(pit.above) {
        strays += faults.strays(run)
        found = faults.outside_cards(run)
        expected.push(Expected { name: none, start: run[0].start, record: none, faults: found })
      }
    }

    name = "card  é \"#{number} | end{pit.ending.typed}"
    typed = typist.card(name, pit)
    expected.push(Expected {
      name,
      start: typed.start,
      record: if strays.is_empty() or pit.units is not none {
        pit.expected(name, glossary)
      } else {
        none
      },
      faults: faults.in_card(pit, typed, glossary, strays.first()),
    })
  }

  Survey { glossary: glossary_typist.text, cards: typist.text, expected }
}

// One card that's right, and some copies of it, each spoiled in up to three ways. Half the time
// they're then all typed again, with text between them.
pub fn draw_survey(seed: Int) -> Survey {
  var rng = random.new(seed)
  glossary = drawing.draw_glossary(edit rng)
  pit = drawing.draw_pit(
    edit rng,
    (piece, column) => plain_words(glossary, piece, column) is not none,
  )
  var dug: List<Pit> = [pit]
  for _ in 0..rng.below(12) {
    var spoiled = pit
    for _ in 0..=rng.below(3) { drawing.spoil(edit spoiled, edit rng) }
    dug.push(spoiled)
  }

  rng.shuffle(edit dug)
  if rng.below(2) == 0 {
    dug += dug.map(it => Pit {
      ..it,
      above: List.filled_by(rng.below(4), _ => drawing.pick(edit rng, Loose.all)),
    })
  }

  Survey(dug, glossary, seed)
}

fn expect_agreement(survey: Survey) {
  expected = survey.expected
  outcomes = convert_all(survey.cards, survey.glossary)
  expect outcomes.size == expected.size
  for at, (record, problems) in outcomes {
    expect record == expected[at].record
    expect problems.map(problem => problem.place) == expected[at].faults.map(fault => fault.place)
    for index, fault in expected[at].faults {
      expect problems[index].message.contains(fault.phrase)
    }
  }
}

test "a file of generated cards converts as the model says" (
  dug: List<Pit>,
  glossary: List<Definition>,
  seed: Int,
) {
  expect_agreement(Survey(dug, glossary, seed))
}

// Generated cards are nearly all wrong, so the next two tests start from right ones.
test "right cards convert as the model says, and so do those cards once spoiled" (seed: Int) {
  survey = draw_survey(seed)
  expect survey.expected.any(card => card.record is not none)
  expect_agreement(survey)
}

// As a texture, l has a general meaning, gr has its own, Gr is ambiguous and N is unknown.
const small_glossary: List<Definition> = [
  Definition { column: none, word: :l, meaning: :loam },
  Definition { column: none, word: :capital, meaning: :loam },
  Definition { column: :color, word: :gr, meaning: :gray },
  Definition { column: :color, word: :neutral, meaning: :gray },
  Definition { column: :texture, word: :gr, meaning: :marked },
  Definition { column: :texture, word: :capital, meaning: :gray },
]

// Copies of the pit, each with one change to a texture, its floor or a declaration.
fn variations(pit: Pit) -> List<Pit> {
  var varied = List<Pit>()
  for texture in [Piece.word(:l), :word(:gr), :quote(:phrase), :word(:capital), :word(:neutral)] {
    var reworded = pit
    reworded.layers[1].fields[1] = [texture]
    varied.push(reworded)
  }

  for level in 0..=4 {
    var on_rock = pit
    on_rock.layers.push(Layer { name: :rock, top: level, bottom: level, is_open: true })
    varied.push(on_rock)
  }

  for at in 0..pit.layers.size {
    var opened = pit
    opened.layers[at].is_open = true
    varied.push(opened)
  }

  for at in 0..pit.declarations.size {
    var dropped = pit, widened = pit, renamed = pit, repeated = pit
    _ = dropped.declarations.remove(at)
    widened.declarations[at].bottom = 4
    renamed.declarations[at].names = [:plain, :numbered]
    repeated.declarations.push(pit.declarations[at])
    varied += [dropped, widened, renamed, repeated]
  }

  varied
}

test "every pit of three horizons converts as the model says, with any declaration spoiled" {
  var spans = List<(Level, Level)>(), accepted = 0
  for top in 0..4 {
    for bottom in top + 1..=4 { spans.push((top, bottom)) }
  }

  for a in spans {
    for b in spans {
      for c in spans {
        var pit = Pit { layers: [], thicknesses: [1, 1249, 1, 100, 1, 1] }
        for at, (top, bottom) in [a, b, c] {
          pit.layers.push(Layer { name: Name.all[at], top, bottom, fields: [[], [:word(:l)], []] })
        }

        pit.declare_overlaps()
        if pit.is_acceptable(small_glossary) { accepted += 1 }
        expect_agreement(Survey([pit] + variations(pit), small_glossary, seed: accepted))
      }
    }
  }

  expect accepted > 500
}

test "every way to type three horizons near the surface converts as the model says" {
  var typings = List<Layer>(), accepted = 0
  for top in 0..=2 {
    for bottom in 0..=2 {
      for is_open in [false, true] { typings.push(Layer { name: :plain, top, bottom, is_open }) }
    }
  }

  for a in typings {
    for b in typings {
      for c in typings {
        layers: List<Layer> = [Layer { ..a, name: :litter }, b, Layer { ..c, name: :duff }]
        undeclared = Pit { layers }.as_read()
        var pit = undeclared
        pit.declare_overlaps()
        if pit.is_acceptable([]) { accepted += 1 }
        in_inches = [pit, undeclared].map(it => Pit { ..it, units: :inches })
        expect_agreement(Survey(in_inches + [pit, undeclared], [], seed: accepted))
      }
    }
  }

  expect accepted > 100
}

test "any three lines between cards leave them as the model says" {
  plain = Pit { layers: [Layer { name: :plain, top: 0, bottom: 1 }] }
  marked = Pit { ..plain, units: :inches }
  above: List<Loose> = [each(Loose.all), each(Loose.all), each(Loose.all)]
  dug = [plain, Pit { ..plain, above }, marked, plain, Pit { ..plain, above: [:inches] }]
  expect_agreement(Survey(dug, [], seed: 0))
}

test "a name with any ending converts as the model says" {
  layers: List<Layer> = [Layer { name: :plain, top: each(0, 1), bottom: 2 }]
  expect_agreement(Survey([Pit { layers, ending: each(Ending.all) }], [], seed: 0))
}

test "any quotation converts as the model says, even beside an ambiguous code" {
  var layer = Layer { name: :plain, top: 0, bottom: 1 }
  quote = Piece.quote(each(Quote.all))
  layer.fields[Int(each(Column.all))] = [each(Piece.word(:l), :code(:neutral)), quote, quote]
  expect_agreement(Survey([Pit { layers: [layer] }], small_glossary, seed: 0))
}

test "any two words with a comma between them convert as the model says" {
  glossary = Word.all
    .filter(word => not word.is_measurement())
    .map(word => Definition { column: :notes, word, meaning: :loam })
  var layer = Layer { name: :plain, top: 0, bottom: 1 }
  layer.fields[Int(each(Column.all))] = [:pair(each(Word.all), each(Word.all))]
  expect_agreement(Survey([Pit { layers: [layer] }], glossary, seed: 0))
}

test "damage to one card never spoils its neighbors" (position: u16, new_byte: u8?) {
  neighbor = "card 0\nAp | 0-1 | | |\nend\n"
  expected = Pit { layers: [Layer { name: :plain, top: 0, bottom: 1 }] }.expected("0", [])
  var damaged =
    copy "card 1\nE | 0-4.5 | 10YR 3/2, gr | l | \"é\"\nB | 3-9 |||\nshared 3-4.5 E B\nend".bytes
  index = Int(position) % damaged.size
  if new_byte is some(byte) { damaged[index] = byte } else { damaged.truncate(index) }
  input = concat([neighbor, damaged, "\n", neighbor])
  records = convert_all(input, "l = loam\ngr = gray").map(((record, _)) => record)
  expect expected is not none and records[0] == expected and records[records.size - 1] == expected
}

test "a line that's run into its card's name never quietly changes the horizons" (seed: Int) {
  var rng = random.new(seed), typist = Typist(seed)
  _ = typist.card("Pit", drawing.draw_pit(edit rng, (piece, _) => piece is :comma))
  (_, some(body)) = typist.text.cut_text("Pit") else panic("that's its name")
  some([some(apart)]) = quiet_records(typist.text, "") else panic("the pit keeps the rules")
  if quiet_records("card Pit {body.trim_start()}", "") is some(records) {
    expect records.map(record => record?.horizons) == [apart.horizons]
  }
}
