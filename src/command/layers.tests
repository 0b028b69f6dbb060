// How horizons fit together: shared intervals, open bottoms and litter.
import server/scenarios { CommandResult }
import ./helpers { convert_cards, profile, undescribed, with_tool }

test "horizons that overlap by stages declare each stage" with scenarios {
  horizons = "A | 0-30 | | |\nB | 20-50 | | |\nC | 25-60 | | |\n"
  input = "card Stages\n{horizons}shared 30-50 B C\nshared 20-25 A B\nshared 25-30 A B C\nend\n"
    + "card Pairs\n{horizons}shared 20-30 A B\nshared 30-50 B C\nend\n"
  with_tool(() => {
    expect convert_cards(input) == CommandResult {
      exit_code: 1,
      stdout: profile(
        "Stages",
        [
          undescribed("A", "0.00", "30.00"),
          undescribed("B", "20.00", "50.00"),
          undescribed("C", "25.00", "60.00"),
        ],
        [
          `{"top_cm":20.00,"bottom_cm":25.00,"horizons":["A","B"]}`,
          `{"top_cm":25.00,"bottom_cm":30.00,"horizons":["A","B","C"]}`,
          `{"top_cm":30.00,"bottom_cm":50.00,"horizons":["B","C"]}`,
        ],
      ),
      stderr: "<stdin>:13:8: C, at 25-60 cm, reaches into this interval but isn't named\n"
        + "<stdin>:9:1: card \"Pairs\" is rejected\n",
    }
  })
}

test "after a lens, the next horizon starts where the deepest one ends" with scenarios {
  lens = "A | 0-50 | | |\nB | 20-30 | | |\n"
  input = "card Lens\n{lens}C | 50-80 | | |\nshared 20-30 A B\nend\n"
    + "card Under the lens\n{lens}C | 30-80 | | |\nshared 20-30 A B\nend\n"
  with_tool(() => {
    expect convert_cards(input) == CommandResult {
      exit_code: 1,
      stdout: profile(
        "Lens",
        [
          undescribed("A", "0.00", "50.00"),
          undescribed("B", "20.00", "30.00"),
          undescribed("C", "50.00", "80.00"),
        ],
        [`{"top_cm":20.00,"bottom_cm":30.00,"horizons":["A","B"]}`],
      ),
      stderr: "<stdin>:10:5: overlap: C and A both cover 30-50 cm, which isn't declared as shared\n"
        + "<stdin>:7:1: card \"Under the lens\" is rejected\n",
    }
  })
}

test "depths that are declared as shared twice reject their card" with scenarios {
  with_tool(() => {
    horizons = "A | 0-30 | | |\nB | 20-50 | | |\n"
    twice = "card Twice\n{horizons}shared 20-30 A B\nshared 20-30 B A\nend\n"
    touching = "card Touching\n{horizons}shared 25-30 B A\nshared 20-25 A B\nend\n"
    expect convert_cards(twice + touching) == CommandResult {
      exit_code: 1,
      stdout: profile(
        "Touching",
        [undescribed("A", "0.00", "30.00"), undescribed("B", "20.00", "50.00")],
        [
          `{"top_cm":20.00,"bottom_cm":25.00,"horizons":["A","B"]}`,
          `{"top_cm":25.00,"bottom_cm":30.00,"horizons":["B","A"]}`,
        ],
      ),
      stderr: "<stdin>:5:8: 20-30 cm is declared twice as shared, here and on line 4\n"
        + "<stdin>:1:1: card \"Twice\" is rejected\n",
    }

    nested = "card Nested\nshared 22-25 A B\n{horizons}shared 20-30 A B\nend\n"
    partly = "card Partly\n{horizons}shared 20-25.01 A B\nshared 25-30 A B\nend\n"
    expect convert_cards(nested + partly) == CommandResult {
      exit_code: 1,
      stderr: "<stdin>:2:8: 22-25 cm is declared twice as shared, here and on line 5\n"
        + "<stdin>:1:1: card \"Nested\" is rejected\n"
        + "<stdin>:11:8: 25-25.01 cm is declared twice as shared, here and on line 10\n"
        + "<stdin>:7:1: card \"Partly\" is rejected\n",
    }
  })
}

test "a pit may end in rock that was only struck, or in a horizon that goes on" with scenarios {
  input = """
    card Rock
    R | 85+ | | |
    A | 0-40 | | |
    C | 30-85 | | |
    shared 30-40 A C
    end
    card Outcrop
    R | 0+ | | |
    end
    card Floor
    B | 0-100 | | |
    C | 80-100+ | | |
    shared 80-100 B C
    end
    """
  with_tool(() => {
    expect convert_cards(input) == CommandResult {
      stdout: profile(
        "Rock",
        [
          undescribed("A", "0.00", "40.00"),
          undescribed("C", "30.00", "85.00"),
          undescribed("R", "85.00", "null", continues: true),
        ],
        [`{"top_cm":30.00,"bottom_cm":40.00,"horizons":["A","C"]}`],
      )
        + profile("Outcrop", [undescribed("R", "0.00", "null", continues: true)])
        + profile(
          "Floor",
          [
            undescribed("B", "0.00", "100.00"),
            undescribed("C", "80.00", "100.00", continues: true),
          ],
          [`{"top_cm":80.00,"bottom_cm":100.00,"horizons":["B","C"]}`],
        ),
    }
  })
}

test "an open bottom with anything below it rejects its card" with scenarios {
  input = "card Middle\nA | 0-20+ | | |\nB | 20-50 | | |\nend\n"
    + "card Two open\nC | 0-85+ | | |\nR | 85+ | | |\nend\n"
    + "card Too high\nC | 0-85 | | |\nR | 80+ | | |\nend\n"
    + "card Good\nA | 0-20+ | | |\nend\n"
  with_tool(() => {
    expect convert_cards(input) == CommandResult {
      exit_code: 1,
      stdout: profile("Good", [undescribed("A", "0.00", "20.00", continues: true)]),
      stderr: """
        <stdin>:2:5: open bottom: A is at 0-20+ cm, so B, at 20-50 cm, can't lie below it
        <stdin>:1:1: card "Middle" is rejected
        <stdin>:6:5: open bottom: C is at 0-85+ cm, so R, at 85+ cm, can't lie below it
        <stdin>:5:1: card "Two open" is rejected
        <stdin>:11:5: open bottom: R is at 80+ cm, so C, at 0-85 cm, can't lie below it
        <stdin>:9:1: card "Too high" is rejected

        """,
    }
  })
}

test "litter is sorted and shared like other horizons, and may lie on rock" with scenarios {
  input = "card Forest\nA | 0-10 | | |\nOe | 3-0 | | |\nOi | 5-0.5 | | |\nshared 3-0.5 Oi Oe\nend\n"
    + "card On rock\nLFH | 12-0 | | |\nR | 0+ | | |\nend\n"
  with_tool(() => {
    expect convert_cards(input) == CommandResult {
      stdout: profile(
        "Forest",
        [
          undescribed("Oi", "-5.00", "-0.50"),
          undescribed("Oe", "-3.00", "0.00"),
          undescribed("A", "0.00", "10.00"),
        ],
        [`{"top_cm":-3.00,"bottom_cm":-0.50,"horizons":["Oi","Oe"]}`],
      )
        + profile("On rock", [
          undescribed("LFH", "-12.00", "0.00"),
          undescribed("R", "0.00", "null", continues: true),
        ]),
    }
  })
}

test "rock that's too low, and litter that isn't on soil, leave gaps" with scenarios {
  input = "card Too low\nC | 0-85 | | |\nR | 85.01+ | | |\nend\n"
    + "card Floating\nOi | 5-2 | | |\nA | 0-20 | | |\nend\n"
    + "card Only litter\nOi | 5-0 | | |\nend\n"
  with_tool(() => {
    expect convert_cards(input) == CommandResult {
      exit_code: 1,
      stderr: """
        <stdin>:3:5: gap: no horizon covers 85-85.01 cm, above R
        <stdin>:1:1: card "Too low" is rejected
        <stdin>:7:5: gap: no horizon covers 2-0 cm above the surface, above A
        <stdin>:5:1: card "Floating" is rejected
        <stdin>:10:6: gap: no horizon starts at 0, under Oi, which is at 5-0 cm above the surface
        <stdin>:9:1: card "Only litter" is rejected

        """,
    }
  })
}

test "reversed depths, a misplaced + and an overlap in litter are refused" with scenarios {
  input = "card Reversed\nA | 20-0 | | |\nB | 0-40 | | |\nend\n"
    + "card Open litter\nOi | 3-0+ | | |\nA | 0-20 | | |\nend\n"
    + "card Open shared\nB | 0-100+ | | |\nC | 80-100+ | | |\nshared 80-100+ B C\nend\n"
    + "card Undeclared\nOi | 5-2 | | |\nOe | 3-0 | | |\nA | 0-20 | | |\nend\n"
  with_tool(() => {
    expect convert_cards(input) == CommandResult {
      exit_code: 1,
      stderr: """
        <stdin>:2:8: the bottom, 0, has to be deeper than the top, 20
        <stdin>:1:1: card "Reversed" is rejected
        <stdin>:6:6: depths that count down are heights in litter, which can't have an open bottom
        <stdin>:5:1: card "Open litter" is rejected
        <stdin>:12:8: expected depths with no +, since a shared interval can't have an open bottom
        <stdin>:9:1: card "Open shared" is rejected

        """
        + "<stdin>:16:6: overlap: Oe and Oi both cover 3-2 cm above the surface, "
        + "which isn't declared as shared\n"
        + "<stdin>:14:1: card \"Undeclared\" is rejected\n",
    }
  })
}
