// Compares whole conversions, from typed text to JSON, with a model that looks at each level of a
// pit. The model is in model/, and calls none of the code that it checks:
// - vocabulary and pits say what can be on a card, and drawing makes cards up at random.
// - typist turns them into text.
// - rules says which cards convert, and to what, and faults says what's wrong with the others.
// - surveys puts those together, as a file of cards and what should become of each.
import random
import ./model/drawing
import ./model/pits { Layer, Level, Pit }
import ./model/rules { expected_record, is_acceptable }
import ./model/surveys { Survey, draw_survey }
import ./model/typist { Typist }
import ./model/vocabulary { Column, Definition, Ending, Loose, Name, Piece, Quote, Word }
import ./pipeline { convert_all, quiet_records }

fn expect_agreement(survey: Survey) {
  expected = survey.expected
  outcomes = convert_all(survey.cards, survey.glossary)
  expect outcomes.size == expected.size
  for at, (record, problems) in outcomes {
    expect record == expected[at].record
    expect problems.map(problem => problem.place) == expected[at].faults.map(fault => fault.place)
    for index, fault in expected[at].faults {
      expect problems[index].message.contains(fault.phrase)
    }
  }
}

test "a file of generated cards converts as the model says" (
  dug: List<Pit>,
  glossary: List<Definition>,
  seed: Int,
) {
  expect_agreement(Survey(dug, glossary, seed))
}

// Generated cards are nearly all wrong, so the next two tests start from right ones.
test "right cards convert as the model says, and so do those cards once spoiled" (seed: Int) {
  survey = draw_survey(seed)
  expect survey.expected.any(card => card.record is not none)
  expect_agreement(survey)
}

// As a texture, l has a general meaning, gr has its own, Gr is ambiguous and N is unknown.
const small_glossary: List<Definition> = [
  Definition { column: none, word: :l, meaning: :loam },
  Definition { column: none, word: :capital, meaning: :loam },
  Definition { column: :color, word: :gr, meaning: :gray },
  Definition { column: :color, word: :neutral, meaning: :gray },
  Definition { column: :texture, word: :gr, meaning: :marked },
  Definition { column: :texture, word: :capital, meaning: :gray },
]

// Copies of the pit, each with one change to a texture, its floor or a declaration.
fn variations(pit: Pit) -> List<Pit> {
  var varied = List<Pit>()
  for texture in [Piece.word(:l), :word(:gr), :quote(:phrase), :word(:capital), :word(:neutral)] {
    var reworded = pit
    reworded.layers[1].fields[1] = [texture]
    varied.push(reworded)
  }

  for level in 0..=4 {
    var on_rock = pit
    on_rock.layers.push(Layer { name: :rock, top: level, bottom: level, is_open: true })
    varied.push(on_rock)
  }

  for at in 0..pit.layers.size {
    var opened = pit
    opened.layers[at].is_open = true
    varied.push(opened)
  }

  for at in 0..pit.declarations.size {
    var dropped = pit, widened = pit, renamed = pit, repeated = pit
    _ = dropped.declarations.remove(at)
    widened.declarations[at].bottom = 4
    renamed.declarations[at].names = [:plain, :numbered]
    repeated.declarations.push(pit.declarations[at])
    varied += [dropped, widened, renamed, repeated]
  }

  varied
}

test "every pit of three horizons converts as the model says, with any declaration spoiled" {
  var spans = List<(Level, Level)>(), accepted = 0
  for top in 0..4 {
    for bottom in top + 1..=4 { spans.push((top, bottom)) }
  }

  for a in spans {
    for b in spans {
      for c in spans {
        var pit = Pit { layers: [], thicknesses: [1, 1249, 1, 100, 1, 1] }
        for at, (top, bottom) in [a, b, c] {
          pit.layers.push(Layer { name: Name.all[at], top, bottom, fields: [[], [:word(:l)], []] })
        }

        pit.declare_overlaps()
        if is_acceptable(pit, small_glossary) { accepted += 1 }
        expect_agreement(Survey([pit] + variations(pit), small_glossary, seed: accepted))
      }
    }
  }

  expect accepted > 500
}

test "every way to type three horizons near the surface converts as the model says" {
  var typings = List<Layer>(), accepted = 0
  for top in 0..=2 {
    for bottom in 0..=2 {
      for is_open in [false, true] { typings.push(Layer { name: :plain, top, bottom, is_open }) }
    }
  }

  for a in typings {
    for b in typings {
      for c in typings {
        layers: List<Layer> = [Layer { ..a, name: :litter }, b, Layer { ..c, name: :duff }]
        undeclared = Pit { layers }.as_read()
        var pit = undeclared
        pit.declare_overlaps()
        if is_acceptable(pit, []) { accepted += 1 }
        in_inches = [pit, undeclared].map(it => Pit { ..it, units: :inches })
        expect_agreement(Survey(in_inches + [pit, undeclared], [], seed: accepted))
      }
    }
  }

  expect accepted > 100
}

test "any three lines between cards leave them as the model says" {
  plain = Pit { layers: [Layer { name: :plain, top: 0, bottom: 1 }] }
  marked = Pit { ..plain, units: :inches }
  above: List<Loose> = [each(Loose.all), each(Loose.all), each(Loose.all)]
  dug = [plain, Pit { ..plain, above }, marked, plain, Pit { ..plain, above: [:inches] }]
  expect_agreement(Survey(dug, [], seed: 0))
}

test "a name with any ending converts as the model says" {
  layers: List<Layer> = [Layer { name: :plain, top: each(0, 1), bottom: 2 }]
  expect_agreement(Survey([Pit { layers, ending: each(Ending.all) }], [], seed: 0))
}

test "any quotation converts as the model says, even beside an ambiguous code" {
  var layer = Layer { name: :plain, top: 0, bottom: 1 }
  quote = Piece.quote(each(Quote.all))
  layer.fields[Int(each(Column.all))] = [each(Piece.word(:l), :code(:neutral)), quote, quote]
  expect_agreement(Survey([Pit { layers: [layer] }], small_glossary, seed: 0))
}

test "any two words with a comma between them convert as the model says" {
  glossary = Word.all
    .filter(word => not word.is_measurement())
    .map(word => Definition { column: :notes, word, meaning: :loam })
  var layer = Layer { name: :plain, top: 0, bottom: 1 }
  layer.fields[Int(each(Column.all))] = [:pair(each(Word.all), each(Word.all))]
  expect_agreement(Survey([Pit { layers: [layer] }], glossary, seed: 0))
}

test "damage to one card never spoils its neighbors" (position: u16, new_byte: u8?) {
  neighbor = "card 0\nAp | 0-1 | | |\nend\n"
  pit = Pit { layers: [Layer { name: :plain, top: 0, bottom: 1 }] }
  expected = expected_record(pit, "0", [])
  var damaged =
    copy "card 1\nE | 0-4.5 | 10YR 3/2, gr | l | \"é\"\nB | 3-9 |||\nshared 3-4.5 E B\nend".bytes
  index = Int(position) % damaged.size
  if new_byte is some(byte) { damaged[index] = byte } else { damaged.truncate(index) }
  input = concat([neighbor, damaged, "\n", neighbor])
  records = convert_all(input, "l = loam\ngr = gray").map(((record, _)) => record)
  expect expected is not none and records[0] == expected and records[records.size - 1] == expected
}

test "a line that's run into its card's name never quietly changes the horizons" (seed: Int) {
  var rng = random.new(seed), typist = Typist(seed)
  _ = typist.card("Pit", drawing.draw_pit(edit rng, (piece, _) => piece is :comma))
  (_, some(body)) = typist.text.cut_text("Pit") else panic("that's its name")
  some([some(apart)]) = quiet_records(typist.text, "") else panic("the pit keeps the rules")
  if quiet_records("card Pit {body.trim_start()}", "") is some(records) {
    expect records.map(record => record?.horizons) == [apart.horizons]
  }
}
