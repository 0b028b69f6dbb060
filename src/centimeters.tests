fn written(inches: Depth) -> Text { json.encode(from_inches(inches)) }

test written {
  0                     => "0.00"
  10                    => "25.40"
  50                    => "127.00"
  7.5                   => "19.05"
  7.25                  => "18.415"
  0.1                   => "0.254"
  0.01                  => "0.0254"
  -0.5                  => "-1.27"
  -0.01                 => "-0.0254"
  92233720368547758.07  => "234273649736111305.4978"
  -92233720368547758.07 => "-234273649736111305.4978"
}

test "any depth in inches reads back as exactly 2.54 times as much" (inches: Depth) {
  expect json.decode<Centimeters>(written(inches)).ten_thousandths == i128(inches.units) * 254
}
