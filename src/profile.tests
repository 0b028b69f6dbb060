// A horizon as if it were typed on this line of a card.
fn horizon(line: Int, label: Str, top: Depth, bottom: Depth) -> Horizon {
  Horizon {
    label,
    span: Span { top, bottom },
    description: Description {},
    label_place: Place { line, column: 1 },
    span_place: Place { line, column: 5 },
  }
}

fn complaints(horizons: [Horizon]) -> List<Text> {
  _ = Profile(horizons) catch misfit {
    return misfit.problems.map(each => "{each.place.line}:{each.place.column}: {each.message}")
  }

  []
}

test "horizons come out from the surface down, as they were written" {
  a = horizon(3, "A", 0, 12.5)
  b = horizon(1, "B", 12.5, 40)
  c = horizon(2, "C", 40, 90)
  expect Profile([b, c, a]).horizons == [a, b, c]
}

test "each gap is reported, however thin, even at the surface" {
  expect complaints([horizon(1, "A", 2, 20), horizon(2, "B", 20.01, 40)]) == [
    "1:5: gap: no horizon covers 0-2 cm, above A",
    "2:5: gap: no horizon covers 20-20.01 cm, above B",
  ]
}

test "a label names one horizon" {
  expect complaints([horizon(1, "B", 20, 40), horizon(2, "B", 0, 20)])
    == ["2:1: the label B is already used on line 1"]
}
