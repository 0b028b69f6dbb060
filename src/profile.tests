// A horizon as if it were typed on this line of a card.
fn horizon(line: Int, label: Str, top: Depth, bottom: Depth) -> Horizon {
  Horizon {
    label,
    span: Span { top, bottom },
    description: Description {},
    label_place: Place { line, column: 1 },
    span_place: Place { line, column: 5 },
  }
}

fn Horizon.opened(self) -> Horizon { Horizon { ..self, span: Span { ..@span, continues: true } } }

fn interval(line: Int, top: Depth, bottom: Depth, labels: [Str]) -> SharedInterval {
  var members = List<Member>()
  for at, label in labels {
    members.push(Member { label, place: Place { line, column: 20 + at } })
  }

  SharedInterval { span: Span { top, bottom }, members, place: Place { line, column: 8 } }
}

fn complaints(horizons: [Horizon], intervals: [SharedInterval] = []) -> List<Text> {
  _ = Profile(horizons, intervals, :centimeters) catch rejected {
    return rejected.problems.map(problem => "{problem}")
  }

  []
}

test "horizons come out from the surface down, as they were written" {
  a = horizon(3, "A", 0, 12.5)
  b = horizon(1, "B", 12.5, 40)
  c = horizon(2, "C", 40, 90)
  expect Profile([b, c, a], [], :centimeters).horizons == [a, b, c]
}

test "each gap is reported, however thin, even at the surface" {
  expect complaints([horizon(1, "A", 2, 20), horizon(2, "B", 20.01, 40)]) == [
    "1:5: gap: no horizon covers 0-2 cm, above A",
    "2:5: gap: no horizon covers 20-20.01 cm, above B",
  ]
}

test "a label names one horizon" {
  expect complaints([horizon(1, "B", 20, 40), horizon(2, "B", 0, 20)])
    == ["2:1: the label B is already used on line 1"]
}

test "an overlap has to be declared, all of it" {
  horizons = [horizon(1, "E", 0, 45), horizon(2, "Bt", 35, 80)]
  expect complaints(horizons, [interval(3, 35, 45, ["E", "Bt"])]).is_empty()
  expect complaints(horizons)
    == ["2:5: overlap: Bt and E both cover 35-45 cm, which isn't declared as shared"]
  expect complaints(horizons, [interval(3, 41, 45, ["E", "Bt"]), interval(4, 35, 40, ["E", "Bt"])])
    == ["2:5: overlap: Bt and E both cover 40-41 cm, which isn't declared as shared"]
}

test "after a lens, the next horizon starts where the one around it ends" {
  a = horizon(1, "A", 0, 50)
  lens = horizon(2, "B", 20, 30)
  declared = [interval(4, 20, 30, ["A", "B"])]
  expect complaints([a, lens, horizon(3, "C", 50, 80)], declared).is_empty()
  expect complaints([a, lens, horizon(3, "C", 30, 80)], declared)
    == ["3:5: overlap: C and A both cover 30-50 cm, which isn't declared as shared"]
}

test "a declaration has to be true" {
  horizons = [horizon(1, "A", 0, 30), horizon(2, "B", 20, 50), horizon(3, "C", 50, 60)]
  expect complaints(horizons, [interval(4, 20, 30, ["A"])])
    == ["4:8: a shared interval has to name at least two horizons"]
  expect complaints(horizons, [interval(4, 20, 30, ["A", "A"])]) == ["4:21: A is named twice"]
  expect complaints(horizons, [interval(4, 20, 30, ["A", "b"])])
    == ["4:21: this card has no horizon b"]
  expect complaints(horizons, [interval(4, 20, 31, ["A", "B"])])
    == ["4:20: A is at 0-30 cm, so it can't share all of 20-31 cm"]
  expect complaints(horizons, [interval(4, 20, 30, ["A", "C"])])
    == ["4:8: B, at 20-50 cm, reaches into this interval but isn't named"]
}

test "a shared interval doesn't excuse a gap" {
  horizons = [horizon(1, "A", 0, 20), horizon(2, "B", 30, 50)]
  expect complaints(horizons, [interval(3, 20, 30, ["A", "B"])]) == [
    "2:5: gap: no horizon covers 20-30 cm, above B",
    "3:20: A is at 0-20 cm, so it can't share all of 20-30 cm",
  ]
}

test "three horizons overlap by stages" {
  horizons = [horizon(1, "A", 0, 30), horizon(2, "B", 20, 50), horizon(3, "C", 25, 60)]
  stages = [
    interval(4, 30, 50, ["B", "C"]),
    interval(5, 20, 25, ["A", "B"]),
    interval(6, 25, 30, ["A", "B", "C"]),
  ]
  expect Profile(horizons, stages, :centimeters).intervals == [stages[1], stages[2], stages[0]]
}

test "each interval that repeats a depth is reported, even past one that ends above it" {
  horizons = [horizon(1, "A", 0, 30), horizon(2, "B", 20, 50)]
  intervals = [
    interval(3, 26, 28, ["A", "B"]),
    interval(4, 21, 22, ["B", "A"]),
    interval(5, 20, 30, ["A", "B"]),
  ]
  expect complaints(horizons, intervals) == [
    "4:8: 21-22 cm is declared twice as shared, here and on line 5",
    "3:8: 26-28 cm is declared twice as shared, here and on line 5",
  ]
}

test "no horizon reaches below an open bottom, even one that's shared with it" {
  expect complaints([horizon(1, "A", 0, 20).opened(), horizon(2, "B", 20, 50)])
    == ["1:5: open bottom: A is at 0-20+ cm, so B, at 20-50 cm, can't lie below it"]
  lens = [horizon(1, "A", 0, 30.01), horizon(2, "B", 20, 30).opened()]
  expect complaints(lens, [interval(3, 20, 30, ["A", "B"])])
    == ["2:5: open bottom: B is at 20-30+ cm, so A, at 0-30.01 cm, can't lie below it"]
}

test "horizons that interfinger down to the floor may each be open or not" {
  b = horizon(1, "B", 0, 100)
  c = horizon(2, "C", 80, 100)
  horizons = [each(b, b.opened()), each(c, c.opened())]
  expect Profile(horizons, [interval(3, 80, 100, ["B", "C"])], :centimeters).horizons == horizons
}

// A horizon that's typed as TOP+.
fn struck(line: Int, label: Str, top: Depth) -> Horizon {
  Horizon { ..horizon(line, label, 0, 1), span: Span { top, bottom: top, continues: true } }
}

test "a horizon whose top was only struck starts just where the others end" {
  c = horizon(1, "C", 0, 85)
  expect complaints([struck(2, "R", 85), c]).is_empty()
  expect complaints([struck(2, "R", 84.99), c])
    == ["2:5: open bottom: R is at 84.99+ cm, so C, at 0-85 cm, can't lie below it"]
  expect complaints([struck(2, "R", 85.01), c])
    == ["2:5: gap: no horizon covers 85-85.01 cm, above R"]
  expect complaints([struck(1, "R", 0)]).is_empty()
  expect complaints([struck(1, "R", 5)]) == ["1:5: gap: no horizon covers 0-5 cm, above R"]
}

test "a horizon whose top was only struck is the only open one" {
  c = horizon(1, "C", 0, 85)
  expect complaints([c.opened(), struck(2, "R", 85)])
    == ["1:5: open bottom: C is at 0-85+ cm, so R, at 85+ cm, can't lie below it"]
  expect complaints([c, struck(2, "R", 85), struck(3, "2R", 85)]) == [
    "2:5: open bottom: R is at 85+ cm, so 2R, at 85+ cm, can't lie below it",
    "3:5: open bottom: 2R is at 85+ cm, so R, at 85+ cm, can't lie below it",
  ]
}

test "no shared interval can name a horizon whose top was only struck" {
  expect complaints([horizon(1, "C", 0, 85), struck(2, "R", 85)], [interval(3, 80, 85, ["C", "R"])])
    == ["3:21: R is at 85+ cm, so it can't share all of 80-85 cm"]
}

test "litter has no gap from its highest top down to the soil" {
  expect complaints([horizon(1, "Oi", -5, -3), horizon(2, "Oe", -2, -1), horizon(3, "A", 4, 9)])
    == [
      "2:5: gap: no horizon covers 3-2 cm above the surface, above Oe",
      "3:5: gap: no horizon covers 1 cm above the surface to 4 cm below it, above A",
    ]
}

test "litter has to lie on a horizon" {
  expect complaints([horizon(1, "Oe", -3, -1), horizon(2, "Oi", -5, -3)])
    == ["1:5: gap: no horizon starts at 0, under Oe, which is at 3-1 cm above the surface"]
}

test "a shared interval is on one side of the surface" {
  horizons = [horizon(1, "Oi", -5, -2), horizon(2, "Oe", -3, 0), horizon(3, "A", 0, 9)]
  expect complaints(horizons, [interval(4, 2, 3, ["Oi", "Oe"])]) == [
    "2:5: overlap: Oe and Oi both cover 3-2 cm above the surface, which isn't declared as shared",
    "4:20: Oi is at 5-2 cm above the surface, so it can't share all of 2-3 cm",
  ]
}

test "a shared interval can't start above the litter" {
  horizons = [horizon(1, "Oi", -5, 0), horizon(2, "Oe", -5, -2), horizon(3, "A", 0, 9)]
  expect complaints(horizons, [interval(4, -6, -2, ["Oi", "Oe"])]) == [
    "4:20: Oi is at 5-0 cm above the surface, so it can't share all of 6-2 cm above the surface",
  ]
}

test "where several horizons would do, a message names the one that was typed first" {
  litter = [horizon(1, "Oe", -2, 0), horizon(2, "Oi", -3, 0)]
  expect complaints(litter, [interval(3, -2, 0, ["Oi", "Oe"])])
    == ["1:5: gap: no horizon starts at 0, under Oe, which is at 2-0 cm above the surface"]

  soil = [horizon(1, "A", 0, 10).opened(), horizon(2, "C", 20, 50), horizon(3, "B", 10, 50)]
  expect complaints(soil, [interval(4, 20, 60, ["B", "C"])]) == [
    "1:5: open bottom: A is at 0-10+ cm, so C, at 20-50 cm, can't lie below it",
    "4:21: C is at 20-50 cm, so it can't share all of 20-60 cm",
  ]
}
