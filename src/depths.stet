// Depths below the mineral surface, in their card's units. Heights above it, in litter, are
// negative. They're exact decimals, so nothing is ever rounded.

pub table Units | symbol: Str {
  centimeters   | "cm"
  inches        | "in"
}

pub type Depth = Decimal(2)

// The depths from `top` down to `bottom`. It includes its top and not its bottom, so two spans that
// meet have no depth in common. One that continues has an open bottom: it was seen that far, and
// goes on.
pub data Span { top: Depth, bottom: Depth, continues: Bool = false }
  where top < bottom or top == bottom and continues

// The surveyor only struck its top, as with bedrock, and saw no thickness of it.
pub fn Span.is_only_a_top(self) -> Bool { @top == @bottom }

pub spec fn Span.covers(self, depth: Depth) -> Bool { @top <= depth < @bottom }

pub spec fn is_numeral(text: [u8]) -> Bool {
  text.size > 0 and every byte in text { '0' <= byte <= '9' }
}

// What a number such as 12 or 12.5 is worth, in hundredths. It's none for any other text, and for a
// number that falls between two hundredths.
spec fn hundredths(text: [u8]) -> Int? {
  (whole, after_point) = text.cut('.')
  fraction = after_point else "0".bytes
  if not is_numeral(whole) or not is_numeral(fraction) { return none }
  if any at in 2..fraction.size { fraction[at] != '0' } { return none }
  second = if fraction.size > 1 { digit_of(fraction[1]) } else { 0 }
  value_of_digits(whole, 10) * 100 + digit_of(fraction[0]) * 10 + second
}

spec fn without_plus(text: [u8]) -> [u8] { text.strip_suffix("+") else text }

// What the two numbers in 60-150 or 60-150+ are worth. In 85+, the one number stands for both.
spec fn numbers_in(text: [u8]) -> (Int, Int)? {
  (first, second) = without_plus(text).cut('-')
  (try hundredths(first), try hundredths(second else first))
}

// The text is TOP+, or else two numbers that count up, perhaps with a +. In litter they may count
// down, with no +. Its numbers fit in a Depth.
pub spec fn is_span(text: [u8], is_in_litter: Bool) -> Bool {
  is_open = text.ends_with("+")
  numbers_in(text) is some((first, second))
    and max(first, second) <= Int.max_value()
    and if without_plus(text).has('-') {
      first < second or first > second and is_in_litter and not is_open
    } else {
      is_open
    }
}

// The text's numbers are worth exactly the span's depths, or its heights if they count down. It has
// a + just if the span continues.
pub spec fn Span.is_typed_as(self, text: [u8]) -> Bool {
  @continues == text.ends_with("+")
    and @is_only_a_top() == not without_plus(text).has('-')
    and numbers_in(text) is some((first, second))
    and if first > second {
      @top.units == -first and @bottom.units == -second
    } else {
      @top.units == first and @bottom.units == second
    }
}

// `Depth.read` would also take a sign or an exponent, which on a card can only be a slip.
pub fn is_plain_number(text: Str) -> Bool {
  (whole, fraction) = text.cut('.')
  is_digits(whole) and is_digits(fraction else "0")
}

fn is_digits(text: Str) -> Bool {
  not text.is_empty() and text.bytes.all(byte => byte.is_digit())
}

// Returns none unless the text is a plain number that a Depth can hold exactly.
pub fn parse(text: Str) -> Depth? {
  claim if hundredths(text) is some(exact) and exact <= Int.max_value() {
    result is some(depth) and depth.units == exact
  } else {
    result is none
  }

  (whole, after_point) = text.cut('.')
  fraction = after_point else "0"
  if not is_digits(fraction) or fraction.trim_end_chars("0").size > Depth.places { return none }
  whole_part = try whole.parse_digits(10)
  fraction_part = Int(fraction[0] - '0') * 10 + Int((fraction.get(1) else '0') - '0')
  Depth.units(try Int.of(i128(whole_part) * 100 + fraction_part))
}

// How far the depth is from the surface, on either side.
fn distance(depth: Depth) -> Text { copy depth.text().without_trailing_zeros().trim_prefix("-") }

// The numbers are as a card would have them, with words to say when they're heights.
pub fn Span.text(self, units: Units) -> Text {
  top = distance(@top)
  bottom = distance(@bottom)
  unit = units.symbol
  if @top < 0 < @bottom {
    return "{top} {unit} above the surface to {bottom} {unit} below it"
  }

  if @top < 0 { return "{top}-{bottom} {unit} above the surface" }
  if @is_only_a_top() { return "{top}+ {unit}" }
  if @continues { "{top}-{bottom}+ {unit}" } else { "{top}-{bottom} {unit}" }
}

test parse {
  "7"                    => some(7)
  "007.5"                => some(7.5)
  "0.05"                 => some(0.05)
  "1.2500"               => some(1.25)
  "92233720368547758.07" => some(92233720368547758.07)
  "92233720368547758.08" => none
  "1.251"                => none
}

expect parse(each("", ".", "1.", ".5", "+1", "-1", "1e2", "1.2.3", " 1")) is none
expect Span { top: 0, bottom: 10.5 }.text(:centimeters) == "0-10.5 cm"
expect Span { top: 0.25, bottom: 100 }.text(:centimeters) == "0.25-100 cm"
expect Span { top: 60, bottom: 150, continues: true }.text(:centimeters) == "60-150+ cm"
expect Span { top: 85, bottom: 85, continues: true }.text(:centimeters) == "85+ cm"
expect Span { top: -5, bottom: -0.5 }.text(:centimeters) == "5-0.5 cm above the surface"
expect Span { top: -2, bottom: 0 }.text(:centimeters) == "2-0 cm above the surface"
expect Span { top: -2, bottom: 3 }.text(:centimeters) == "2 cm above the surface to 3 cm below it"
expect Span { top: -2, bottom: 3 }.text(:inches) == "2 in above the surface to 3 in below it"
