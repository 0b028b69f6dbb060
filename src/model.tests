// Compares whole conversions, from typed text to JSON, with a model that looks at each centimeter.
import json
import ./cards
import ./depths { Depth }
import ./glossary as glossaries
import ./lines
import ./output

type Level = Int where 0 <= it <= 4
type Name = Int where 0 <= it <= 3

// `meaning` is none if the glossary below gives the word no meaning as a texture, or two.
table Word    | typed: Str | meaning: Str? {
  general     | "l"        | "loam"
  own         | "gr"       | "gravelly"
  quoted      | `"c | x"`  | "c | x"
  ambiguous   | "c"        | none
  other_field | "br"       | none
}

const glossary_text =
  "l = loam\nc = common\n[color]\ngr = gray\nbr = brown\n" + "[texture]\ngr = gravelly\nc = clay"

data Layer { name: Name, top: Level, bottom: Level, texture: Word = :general }
data Declaration { top: Level, bottom: Level, names: List<Name> }
data Pit { layers: List<Layer>, declarations: List<Declaration> }

fn Pit.typed(self, number: Int) -> Text {
  var text = "card {number}\n"
  for layer in @layers {
    text += "H{layer.name} | {layer.top}-{layer.bottom} | | {layer.texture.typed} |\n"
  }

  for it in @declarations {
    text += "shared {it.top}-{it.bottom} {it.names.map(name => "H{name}").join(" ")}\n"
  }

  text + "end\n"
}

fn Pit.names_at(self, level: Int) -> List<Name> {
  @layers.filter(layer => layer.top <= level < layer.bottom).map(layer => layer.name).sorted()
}

fn Pit.is_acceptable(self) -> Bool {
  if @layers.is_empty() or Set.of(@layers.map(layer => layer.name)).size < @layers.size {
    return false
  }

  if @layers.any(layer => layer.top >= layer.bottom or layer.texture.meaning is none) {
    return false
  }

  if @declarations.any(it => it.top >= it.bottom or it.names.size < 2) { return false }
  for level in 0..4 {
    here = @names_at(level)
    declared = @declarations.filter(it => it.top <= level < it.bottom)
    if here.is_empty() and @layers.any(layer => layer.bottom > level) { return false }
    if here.size > 1 and declared.is_empty() { return false }
    if declared.any(it => it.names.sorted() != here) { return false }
  }

  true
}

fn Pit.expected(self, number: Int) -> output.Record? {
  if not @is_acceptable() { return none }
  output.Record {
    card: "{number}",
    horizons: @layers.sorted_by(layer => layer.top).map(layer => output.HorizonRecord {
      label: "H{layer.name}",
      top_cm: centimeters(layer.top),
      bottom_cm: centimeters(layer.bottom),
      color: none,
      texture: layer.texture.meaning,
      notes: none,
    }),
    shared_intervals: @declarations.sorted_by(it => it.top).map(it => output.IntervalRecord {
      top_cm: centimeters(it.top),
      bottom_cm: centimeters(it.bottom),
      horizons: it.names.map(name => "H{name}"),
    }),
  }
}

fn centimeters(level: Level) -> Depth { Depth.units(level * 100) }

// Returns none for each card that's rejected, and checks that its problems are on its own lines.
fn convert_all(input: [u8]) -> List<output.Record?> {
  glossary = glossaries.parse(glossary_text)
  cards.split(lines.split(input)).map(card => {
    converted = cards.convert(card, glossary) catch rejected {
      for problem in rejected.problems {
        expect card.any(
          line => line.number == problem.place.line
            and 1 <= problem.place.column <= line.text.char_count() + 1
        )
      }

      return none
    }

    json.decode<output.Record>(output.to_json(converted, is_pretty: false))
  })
}

fn expect_agreement(pits: [Pit]) {
  var text = "", expected = List<output.Record?>()
  for number, pit in pits {
    text += pit.typed(number)
    expected.push(pit.expected(number))
  }

  expect convert_all(text) == expected
}

test "a file of generated cards converts as the model says" (pits: List<Pit>) {
  expect_agreement(pits)
}

// Generated cards are nearly all wrong, so this starts from right ones.
test "every pit of three horizons converts as the model says, with any declaration spoiled" {
  var spans = List<(Level, Level)>(), accepted = 0
  for top in 0..4 {
    for bottom in top + 1..=4 { spans.push((top, bottom)) }
  }

  for a in spans {
    for b in spans {
      for c in spans {
        var pit = Pit { layers: [], declarations: [] }
        for name, span in [a, b, c] { pit.layers.push(Layer { name, top: span.0, bottom: span.1 }) }
        for top in reverse 0..4 {
          names = pit.names_at(top)
          if names.size > 1 {
            pit.declarations.push(Declaration { top, bottom: top + 1, names })
          }
        }

        if pit.is_acceptable() { accepted += 1 }
        expect_agreement([pit] + variations(pit))
      }
    }
  }

  expect accepted > 500
}

fn variations(pit: Pit) -> List<Pit> {
  var pits = List<Pit>()
  for texture in Word.all {
    var reworded = pit
    reworded.layers[1].texture = texture
    pits.push(reworded)
  }

  for at in 0..pit.declarations.size {
    var dropped = pit, widened = pit, renamed = pit
    _ = dropped.declarations.remove(at)
    widened.declarations[at].bottom = 4
    renamed.declarations[at].names = [0, 1]
    pits += [dropped, widened, renamed]
  }

  pits
}

test "damage to one card never spoils its neighbors" (position: u16, new_byte: u8?) {
  neighbor = Pit { layers: [Layer { name: 0, top: 0, bottom: 1 }], declarations: [] }
  var damaged =
    copy "card 1\nE | 0-4.5 | 10YR 3/2, gr | l | \"é\"\nB | 3-9 |||\nshared 3-4.5 E B\nend".bytes
  index = Int(position) % damaged.size
  if new_byte is some(byte) { damaged[index] = byte } else { damaged.truncate(index) }
  records = convert_all(concat([neighbor.typed(0), damaged, "\n", neighbor.typed(2)]))
  expect records[0] == neighbor.expected(0) and records[records.size - 1] == neighbor.expected(2)
}
