// Recognizes measurements, such as 6.5, 5.5-6, 15% and <2mm.
import ./depths { is_numeral, is_plain_number }

spec fn is_number(text: [u8]) -> Bool {
  (whole, after_point) = text.cut('.')
  is_numeral(whole) and if after_point is some(fraction) { is_numeral(fraction) }
}

spec fn is_number_or_range(text: [u8]) -> Bool {
  (first, after_dash) = text.cut('-')
  is_number(first) and if after_dash is some(second) { is_number(second) }
}

spec fn has_unit_or_point(text: [u8]) -> Bool {
  is_number_or_range(text) and text.has('.')
    or text.strip_suffix("%") is some(percent) and is_number_or_range(percent)
    or text.strip_suffix("mm") is some(millimeters) and is_number_or_range(millimeters)
    or text.strip_suffix("cm") is some(centimeters) and is_number_or_range(centimeters)
}

// Perhaps < or >, then a number or two numbers joined by -, then perhaps a unit.
pub spec fn keeps_the_grammar(word: [u8]) -> Bool {
  has_unit_or_point(word) or word.first() is some('<' | '>') and has_unit_or_point(word[1..])
}

// It needs a unit or a decimal point, since 2 and 2-3 are structure grades.
pub fn is_measurement(word: Str) -> Bool {
  claim result == keeps_the_grammar(word)
  claim if result { not word.is_blank() and not word.has('/') }

  quantity = word.strip_prefix("<") else word.trim_prefix(">")
  amount =
    quantity.strip_suffix("%") else quantity.strip_suffix("mm") else quantity.trim_suffix("cm")
  (first, second) = amount.cut('-')
  is_plain_number(first)
    and is_plain_number(second else "0")
    and (amount.size < quantity.size or amount.has('.'))
}

expect is_measurement(each("6.5", "5.5-6", "5-5.5", "15%", "<2mm", ">0.50cm", "75-2mm", "<007.0"))
expect not is_measurement(each("2", "2-3", "<2", "", "%", "mm", "<", ".", ".5", "5.", "5.cm"))
expect not is_measurement(each("<>2mm", "<<2mm", "<=2mm", "2-<3mm", "-2mm", "+2mm", "2-mm", "2.0+"))
expect not is_measurement(each("2m", "2MM", "2cm%", "2%%", "2cmmm", "2mm-3mm", "1-2-3mm", "1.2.3"))
expect not is_measurement(each("1e2mm", "1/2cm", "2–3mm", "２mm", "2\u{a0}mm"))
