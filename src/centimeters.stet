// What a depth in inches comes to in centimeters. That may take four decimal places, as 0.01 inches
// is 0.0254, or be too large for a Depth, and it's never rounded.
import format
import json { Json }
import ./depths { Depth }

// This is room for 2.54 times any Depth.
pub type TenThousandths = i128 where -(254 << 63) <= it <= 254 << 63

pub data Centimeters { ten_thousandths: TenThousandths }

pub fn from_inches(inches: Depth) -> Centimeters {
  Centimeters { ten_thousandths: i128(inches.units) * 254 }
}

// It has two decimal places, as a Depth does, unless it needs more.
fn Centimeters.digits(self) -> Text {
  spec exact = @ten_thousandths
  claim if exact % 100 == 0 {
    result == fixed_point_text(exact / 100, 2)
  } else if exact % 10 == 0 {
    result == fixed_point_text(exact / 10, 3)
  } else {
    result == fixed_point_text(exact, 4)
  }

  sign = if @ten_thousandths < 0 { "-" } else { "" }
  whole = Int(@ten_thousandths.abs() / 10_000)
  fraction = Int(@ten_thousandths.abs() % 10_000)
  if fraction % 100 == 0 { return "{sign}{whole}.{(fraction / 100).zero_pad(2)}" }
  if fraction % 10 == 0 { return "{sign}{whole}.{(fraction / 10).zero_pad(3)}" }
  "{sign}{whole}.{fraction.zero_pad(4)}"
}

fn from_digits(number: Str) -> Centimeters? {
  (whole, some(fraction)) = number.cut('.') else return none
  if fraction.size > 4 { return none }
  count = i128.parse("{whole}{fraction.pad_end(4, '0')}") catch _ { return none }
  Centimeters { ten_thousandths: try TenThousandths.of(count) }
}

// A Decimal would be written with a fixed number of places, and an i128 in quotes.
pub Centimeters is Json {
  fn put_to(self, edit out: json.Out, _: format.Levels) { out.put_json(to => to.add(@digits())) }

  fn get_from<I: format.Reader of json.In>(edit input: I, _: format.Levels) -> Centimeters? {
    input.json(from_digits)
  }
}
