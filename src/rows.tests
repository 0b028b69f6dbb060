import ./glossary as glossaries

fn horizon_of(text: Str) -> Horizon {
  glossary =
    glossaries.parse("[color]\ngr = gray\n[texture]\ngr = gravelly\n[notes]\ngr = granular")
  var problems = List<Problem>()
  horizon = parse_horizon(lines.split(text)[0], :centimeters, glossary, edit problems)
  expect problems.is_empty()
  horizon
}

fn complaint(text: Str) -> Text {
  line = lines.split(text)[0]
  var problems = List<Problem>()
  {
    if text.starts_with("shared") {
      _ = parse_interval(line, :centimeters)
    } else {
      _ = parse_horizon(line, :centimeters, glossaries.parse(""), edit problems)
    }
  } catch Problem(problem) {
    problems.push(problem)
  }

  problems.map(problem => "{problem}").join("\n")
}

test "a horizon has five fields, each expanded in its own way" {
  expect horizon_of(" 2Bt | 10-20.50 | gr | gr | gr") == Horizon {
    label: "2Bt",
    span: Span { top: 10, bottom: 20.5 },
    description: Description { color: "gray", texture: "gravelly", notes: "granular" },
    label_place: Place { line: 1, column: 2 },
    span_place: Place { line: 1, column: 8 },
  }

  expect horizon_of(`"E and Bt"|0-1|||`).label == "E and Bt"
  expect horizon_of("R|0-1|||").description == Description {}
}

test "depths are read exactly" (top: u32, thickness: u32) {
  bottom = Int(top) + Int(thickness) + 1
  typed = "{top / 100}.{Int(top % 100).zero_pad(2)}-{bottom / 100}.{(bottom % 100).zero_pad(2)}"
  span = horizon_of("A|{typed}|||").span
  expect span.top.units == top and span.bottom.units == bottom
}

test "a depth that isn't a plain number is refused" {
  span = each(
    "5",
    "5-",
    "-5",
    "-5-0",
    "0-5++",
    "5++",
    `"5+"`,
    "0+-5",
    "0-+",
    "+",
    "0-+5",
    "0-1e2",
    "0-5.",
    ".5-1",
    "0–5",
    "0-5cm",
    `"0-5"`,
  )
  expect complaint("A|{span}|||") == "1:3: expected depths in centimeters, such as 0-12.5"
}

test "a horizon's bottom may be open, but a shared interval's may not" {
  expect horizon_of("C|60-150.5+|||").span == Span { top: 60, bottom: 150.5, continues: true }
  expect horizon_of("R|85+|||").span == Span { top: 85, bottom: 85, continues: true }
  expect complaint("R|85.001+|||")
    == "1:3: 85.001 has more than 2 decimal places, and depths are never rounded"
  expect complaint("C|85-85+|||") == "1:6: the bottom, 85, has to be deeper than the top, 85"
  expect complaint("C|60-150 +|||") == "1:10: expected depths with no spaces, such as 0-12.5"
  expect complaint("shared {each("80-100+", "80+")} B C")
    == "1:8: expected depths with no +, since a shared interval can't have an open bottom"
}

test "in litter, depths that count down are heights" {
  label = each("Oi", "L", "F2", "H", "LFH", `"Oe and Oa"`)
  expect horizon_of("{label}|5-0.5|||").span == Span { top: -5, bottom: -0.5 }
  expect horizon_of("{label}|0-3|||").span == Span { top: 0, bottom: 3 }
  expect horizon_of("{label}|0-3+|||").span == Span { top: 0, bottom: 3, continues: true }
  expect parse_interval(lines.split("shared 3-2 {label} Oe")[0], :centimeters).span
    == Span { top: -3, bottom: -2 }
}

test "only litter counts down, and never with a +" {
  expect complaint("{each("Ah", "oi", "2O", "AO", "0i", "Öi")}|5-2|||")
    == "1:6: the bottom, 2, has to be deeper than the top, 5"
  expect complaint("shared 5-2 A B") == "1:10: the bottom, 2, has to be deeper than the top, 5"
  expect complaint("Oi|2-2|||") == "1:6: the bottom, 2, has to be deeper than the top, 2"
  expect complaint("Oi|3-0+|||")
    == "1:4: depths that count down are heights in litter, which can't have an open bottom"
}

test "a depth is never rounded, swapped or cut short" {
  expect complaint("A|0-1.005|||")
    == "1:5: 1.005 has more than 2 decimal places, and depths are never rounded"
  expect complaint("A|0-99999999999999999999|||")
    == "1:5: 99999999999999999999 is too large for a depth"
  expect complaint("A|20-10|||") == "1:6: the bottom, 10, has to be deeper than the top, 20"
  expect complaint("A|10-10.0|||") == "1:6: the bottom, 10.0, has to be deeper than the top, 10"
  expect complaint("A|0-12,5|||") == "1:7: expected depths with no spaces, such as 0-12.5"
}

test "a malformed horizon is reported where it goes wrong" {
  form = "expected LABEL | TOP-BOTTOM | COLOR | TEXTURE | NOTES"
  expect complaint("A|0-5|gr|gr") == "1:12: {form}, but found 4 fields"
  expect complaint("A|0-5||||x") == "1:9: {form}, but found 6 fields"
  expect complaint(" |0-5|||") == "1:2: expected one label"
  expect complaint("A 1|0-5|||") == "1:3: expected one label"
  expect complaint(`""|0-5|||`) == "1:1: expected a horizon's label"
  expect complaint("A|0-5|x||y")
    == "1:7: unknown color abbreviation \"x\"\n1:10: unknown notes abbreviation \"y\""
}

test "a shared interval has its depths, and then its horizons" {
  expect parse_interval(lines.split("shared 5-9 E Bt")[0], :centimeters) == SharedInterval {
    span: Span { top: 5, bottom: 9 },
    members: [
      Member { label: "E", place: Place { line: 1, column: 12 } },
      Member { label: "Bt", place: Place { line: 1, column: 14 } },
    ],
    place: Place { line: 1, column: 8 },
  }

  expect complaint("shared") == "1:7: expected shared TOP-BOTTOM LABEL LABEL"
  expect complaint("shared E Bt") == "1:8: expected depths in centimeters, such as 0-12.5"
  expect complaint("shared 5-9 E, Bt") == "1:13: expected a horizon's label"
}
