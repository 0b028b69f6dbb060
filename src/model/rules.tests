// The model's account of which cards convert, and of the record that each gives.
import json
import /src/output
import /src/pipeline { Record }
import ./pits { Layer, Level, Pit, first_level, last_level }
import ./vocabulary { Column, Definition, Piece, is_split_number, meanings }

// Returns none if the piece would have to be guessed at.
pub fn plain_words(glossary: [Definition], piece: Piece, column: Column) -> Text? {
  match piece {
    :word(word) if word.is_measurement() => {
      if meanings(glossary, word.typed, column).is_empty() { copy word.typed } else { none }
    }
    :word(word) => if meanings(glossary, word.typed, column) is [only] {
      copy only.text
    } else {
      none
    }
    :code(code) => {
      is_kept = code.is_kept_in(column)
        and code.text.words().all(word => meanings(glossary, word, column).is_empty())
      if is_kept { copy code.text } else { none }
    }
    :quote(quote) => if quote.complaint() is none { copy quote.text } else { none }
    :comma => ","
    :semicolon => ";"
    :pair(first, second) => {
      if is_split_number(first, second) { return none }
      before = try plain_words(glossary, :word(first), column)
      "{before}, {try plain_words(glossary, :word(second), column)}"
    }
  }
}

fn description(glossary: [Definition], layer: Layer, column: Column) -> Text? {
  var text = ""
  for piece in layer.fields[Int(column)] {
    words = plain_words(glossary, piece, column) else panic("the pit was acceptable")
    text += if piece is :comma | :semicolon { words } else { " {words}" }
  }

  if text == "" { none } else { copy text.trim_start() }
}

pub fn is_acceptable(pit: Pit, glossary: [Definition], is_below_a_stray: Bool = false) -> Bool {
  if is_below_a_stray and pit.units is none { return false }
  if pit.ending.is_more_than_a_name() or pit.is_zeroed { return false }
  if not pit.has_end or pit.late_units is not none or pit.units?.is_known() == false {
    return false
  }

  if pit.layers.is_empty() or Set.of(pit.layers.map(layer => layer.name)).size < pit.layers.size {
    return false
  }

  for layer in pit.layers {
    if not layer.has_readable_depths() or layer.slip is not none { return false }
    if pit.is_open_too_high(layer) { return false }
    for column in Column.all {
      pieces = layer.fields[Int(column)]
      if pieces.any(piece => plain_words(glossary, piece, column) is none) { return false }
    }
  }

  if pit.declarations.any(it => it.top >= it.bottom or it.is_open or it.names.size < 2) {
    return false
  }

  if not pit.layers.any(layer => layer.top == 0) { return false }
  for level in first_level..last_level {
    here = pit.names_at(level).sorted_by(name => Int(name))
    declared = pit.declarations.filter(it => it.top <= level < it.bottom)
    if here.is_empty() and level >= pit.start() and pit.layers.any(layer => layer.bottom > level) {
      return false
    }

    if here.size > 1 and declared.is_empty() { return false }
    if declared.size > 1 { return false }
    if declared.any(it => it.names.sorted_by(name => Int(name)) != here) { return false }
  }

  true
}

// In centimeters, with two decimal places or as many more as it takes.
fn Pit.depth(self, level: Level) -> json.Number {
  ten_thousandths = i128(@hundredths(level)) * if @is_in_inches() { 254 } else { 100 }
  digits = "{ten_thousandths}".pad_start(5, '0')
  (whole, fraction) = (digits[..digits.size - 4], digits[digits.size - 4..])
  sign = if level < 0 { "-" } else { "" }
  json.Number.of("{sign}{whole}.{fraction.trim_end_chars("0").pad_end(2, '0')}")
    else panic("that's a number")
}

pub fn expected_record(
  pit: Pit,
  name: Str,
  glossary: [Definition],
  is_below_a_stray: Bool = false,
) -> Record? {
  if not is_acceptable(pit, glossary, is_below_a_stray) { return none }
  output.Record {
    card: name,
    horizons: pit.layers.sorted_by(layer => layer.top).map(layer => output.HorizonRecord {
      label: layer.name.label,
      top_cm: pit.depth(layer.top),
      bottom_cm: if layer.is_struck() { none } else { pit.depth(layer.bottom) },
      continues: layer.is_open,
      color: description(glossary, layer, :color),
      texture: description(glossary, layer, :texture),
      notes: description(glossary, layer, :notes),
    }),
    shared_intervals: pit.declarations.sorted_by(it => it.top).map(it => output.IntervalRecord {
      top_cm: pit.depth(it.top),
      bottom_cm: pit.depth(it.bottom),
      horizons: it.names.map(member => copy member.label),
    }),
  }
}
