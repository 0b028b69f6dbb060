// Draws glossaries and pits at random, and spoils pits.
import random { Rng }
import ./pits { Layer, Level, Pit, last_level }
import ./vocabulary { Code, Column, Definition, Ending, Meaning, Name, Piece, Quote, Slip }
import ./vocabulary { UnitsWord, Word }

pub fn pick<T: Copy>(edit rng: Rng, choices: [T]) -> T { choices[rng.below(choices.size)] }

// A few of its words are unknown in some column, and a few are ambiguous.
pub fn draw_glossary(edit rng: Rng) -> List<Definition> {
  List.filled_by(4 + rng.below(18), _ => Definition {
    column: if rng.below(3) == 0 { none } else { pick(edit rng, Column.all) },
    word: pick(edit rng, Word.all),
    meaning: pick(edit rng, Meaning.all),
  })
}

fn all_pieces() -> List<Piece> {
  Word.all.map(word => Piece.word(word))
    + Quote.all.map(quote => Piece.quote(quote))
    + Code.all.map(code => Piece.code(code))
    + [Piece.comma, :semicolon]
    + [Piece.pair(:grade, :acidity), :pair(:grade, :size), :pair(:acidity, :grade)]
}

// Layers with no gap from `start` down, of which none passes `limit`.
fn draw_layers(edit rng: Rng, names: [Name], start: Level, limit: Level) -> List<Layer> {
  var layers = List<Layer>(), reached: Level = start
  for name in names {
    top = if reached < limit and rng.below(2) == 0 {
      reached
    } else {
      start + rng.below(max(reached - start, 1))
    }

    bottom = min(top + 1 + rng.below(3), limit)
    layers.push(Layer { name, top, bottom })
    reached = max(reached, bottom)
  }

  layers
}

// A pit that keeps the rules, with only the pieces that `is_allowed` passes.
pub fn draw_pit(edit rng: Rng, is_allowed: fn(Piece, Column) -> Bool) -> Pit {
  var pit = Pit { layers: [] }
  if rng.below(3) > 0 {
    pit.units = pick(edit rng, [UnitsWord.metric, :inches, :inches])
  }

  for edit thickness in pit.thicknesses {
    thickness = 1 + rng.below(pick(edit rng, [1, 100, 5000, 1 << 60]))
  }

  litter = rng.sample([Name.litter, :duff], rng.below(3))
  pit.layers = draw_layers(edit rng, litter, start: -1 - rng.below(last_level), limit: 0)
  if not litter.is_empty() { pit.layers[litter.size - 1].bottom = 0 }

  names = Name.all.filter(name => name is not :rock and not litter.has(name))
  soil = rng.sample(names, 1 + rng.below(names.size))
  pit.layers += draw_layers(edit rng, soil, start: 0, limit: last_level)
  for edit layer in pit.layers {
    for column in Column.all {
      allowed = all_pieces().filter(piece => is_allowed(piece, column))
      layer.fields[Int(column)] = List.filled_by(rng.below(4), _ => pick(edit rng, allowed))
    }
  }

  reached = pit.layers.map(layer => layer.bottom).max() else panic("there's a layer of soil")
  for edit layer in pit.layers {
    layer.is_open = layer.bottom == reached and rng.below(3) == 0
  }

  if not pit.layers.any(layer => layer.is_open) and rng.below(3) == 0 {
    pit.layers.push(Layer { name: :rock, top: reached, bottom: reached, is_open: true })
  }

  rng.shuffle(edit pit.layers)
  pit.declare_overlaps()
  rng.shuffle(edit pit.declarations)
  pit
}

// A change to one layer, or to the card around it. Its weight is how often it's drawn.
table CardChange | weight: Size {
  top            | 3
  bottom         | 3
  label          | 1
  slip           | 1
  no_end         | 1
  plus           | 2
  only_a_top     | 1
  units          | 1
  late_units     | 1
  name_ending    | 1
  zero_bytes     | 1
  extra_piece    | 3
}

type DeclarationChange = top | bottom | extra_name | missing_name | repeated | plus | removed

// Changes one thing, which usually breaks a rule.
pub fn spoil(edit pit: Pit, edit rng: Rng) {
  level = rng.below(last_level + 1)
  name = pick(edit rng, Name.all)
  if pit.declarations.is_empty() or rng.below(3) > 0 {
    edit layer = pit.layers[rng.below(pit.layers.size)]
    match pick(edit rng, CardChange.all.flat_map(change => List.filled(change.weight, change))) {
      :top => layer.top = level
      :bottom => layer.bottom = level
      :label => layer.name = name
      :slip => layer.slip = pick(edit rng, Slip.all)
      :no_end => pit.has_end = false
      :plus => layer.is_open = not layer.is_open
      :only_a_top => layer = Layer { ..layer, top: level, bottom: level, is_open: true }
      :units => pit.units = pick(edit rng, UnitsWord.all)
      :late_units => pit.late_units = pick(edit rng, UnitsWord.all)
      :name_ending => pit.ending = pick(edit rng, Ending.all)
      :zero_bytes => pit.is_zeroed = true
      :extra_piece => layer.fields[rng.below(3)].push(pick(edit rng, all_pieces()))
    }

    return
  }

  at = rng.below(pit.declarations.size)
  match pick(edit rng, DeclarationChange.all) {
    :top => pit.declarations[at].top = level
    :bottom => pit.declarations[at].bottom = level
    :extra_name => pit.declarations[at].names.push(name)
    :missing_name => _ = pit.declarations[at].names.pop()
    :repeated => pit.declarations.insert(rng.below(pit.declarations.size + 1), pit.declarations[at])
    :plus => pit.declarations[at].is_open = true
    :removed => _ = pit.declarations.remove(at)
  }
}
