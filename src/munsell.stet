// Recognizes Munsell color codes, such as 10YR 3/2, 2.5Y6/4 and the neutral N 4/.

const hue_letters: List<Text> = ["R", "YR", "Y", "GY", "G", "BG", "B", "PB", "P", "RP"]
const number_chars = ascii_set("0123456789.")
const max_chroma: Step = 8  // Soil charts stop here.

type Step = Decimal(1)

fn parse_step(text: Str) -> Step? {
  is_plain = text.bytes.all(byte => number_chars.has(byte)) and text.trim_chars(".") == text
  if is_plain { Step.read(text) } else { none }
}

// The space between the hue and the value is optional.
pub fn is_code(text: Str) -> Bool {
  claim if result { not text.is_blank() }

  (front, some(chroma)) = text.cut('/') else return false
  spaced_hue = front.trim_end_chars(number_chars)
  value = parse_step(front[spaced_hue.size..]) else return false
  if value > 10 { return false }

  hue = spaced_hue.trim_suffix(" ")
  if hue == "N" { return chroma == "" or chroma == "0" }
  letters = hue.trim_start_chars(number_chars)
  step = parse_step(hue[..hue.size - letters.size]) else return false
  0 < step <= 10
    and hue_letters.has(letters)
    and parse_step(chroma) is some(strength)
    and strength <= max_chroma
}

expect is_code(each("10YR 3/2", "7.5YR2.5/1", "5GY 6/1", "N 4/", "N2.5/0"))
expect not is_code(each("10YR", "3/2", "YR 3/2", "10YR 3/", "10YT 3/2", "10yr 3/2", "N 4/2"))
expect not is_code(each("75YR 3/2", "0YR 3/2", "10YR 25/1", "10YR 3/2x", "10YR .5/1", "10 YR3/2"))
expect is_code(each("10YR 3/8", "10YR 3/8.0", "10YR 3/08"))
expect not is_code(each("10YR 3/8.1", "10YR 3/8.01", "10YR 3/10", "10YR 3/99999999999999999999"))
