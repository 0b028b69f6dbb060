// A typed glossary and file of cards, with what the model says should become of each card.
import random
import /src/pipeline { Record }
import /src/problems { Place }
import ./drawing
import ./faults { Fault }
import ./pits { Pit }
import ./rules { expected_record, plain_words }
import ./typist { Typist }
import ./vocabulary { Definition, Loose }

// What should become of a card, or of text outside any, which has no name. It has faults just when
// it has no record.
pub data Expected { name: Text?, start: Place, record: Record?, faults: List<Fault> }

pub data Survey { glossary: Text, cards: Text, expected: List<Expected> }

pub fn Survey.new(dug: [Pit], glossary: [Definition], seed: Int) -> Survey {
  var glossary_typist = Typist(seed), typist = Typist(seed), expected = List<Expected>()
  glossary_typist.glossary(glossary)
  var strays = List<Place>()
  for number, pit in dug.map(it => it.as_read()) {
    // Under a card with no end, these lines would be part of it.
    if number == 0 or dug[number - 1].has_end {
      for run in typist.loose(pit.above) {
        strays += faults.strays(run)
        found = faults.outside_cards(run)
        expected.push(Expected { name: none, start: run[0].start, record: none, faults: found })
      }
    }

    name = "card  é \"#{number} | end{pit.ending.typed}"
    typed = typist.card(name, pit)
    expected.push(Expected {
      name,
      start: typed.start,
      record: expected_record(pit, name, glossary, is_below_a_stray: not strays.is_empty()),
      faults: faults.in_card(pit, typed, glossary, strays.first()),
    })
  }

  Survey { glossary: glossary_typist.text, cards: typist.text, expected }
}

// One card that's right, and some copies of it, each spoiled in up to three ways. Half the time
// they're then all typed again, with text between them.
pub fn draw_survey(seed: Int) -> Survey {
  var rng = random.new(seed)
  glossary = drawing.draw_glossary(edit rng)
  pit = drawing.draw_pit(
    edit rng,
    (piece, column) => plain_words(glossary, piece, column) is not none,
  )
  var dug: List<Pit> = [pit]
  for _ in 0..rng.below(12) {
    var spoiled = pit
    for _ in 0..=rng.below(3) { drawing.spoil(edit spoiled, edit rng) }
    dug.push(spoiled)
  }

  rng.shuffle(edit dug)
  if rng.below(2) == 0 {
    dug += dug.map(it => Pit {
      ..it,
      above: List.filled_by(rng.below(4), _ => drawing.pick(edit rng, Loose.all)),
    })
  }

  Survey(dug, glossary, seed)
}
