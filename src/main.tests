import json
import server/scenarios { CommandResult, run_command }
import ./command/helpers { convert_cards, gapped, good, good_profile }
import ./command/helpers { one_horizon, profile, undescribed, with_tool }
import ./model

test "cards come from files or from standard input" with scenarios {
  with_tool(() => {
    expect run_command("-g words good") == CommandResult { stdout: good_profile }
    expect run_command("--glossary words", input: good) == CommandResult { stdout: good_profile }
    expect run_command("-g words good -", input: good)
      == CommandResult { stdout: good_profile.repeat(2) }
    expect convert_cards("") == CommandResult {}
  })
}

test "--pretty indents the same profile" with scenarios {
  with_tool(() => {
    pretty = run_command("-g words --pretty good").stdout
    expect pretty.starts_with("\{\n  \"card\": \"P1\",\n") and json.equals(pretty, good_profile)
  })
}

test "a rejected card is reported, and the rest convert" with scenarios {
  with_tool(() => {
    expect convert_cards("{gapped}{good}crad P3\nend\n{good}") == CommandResult {
      exit_code: 1,
      stdout: good_profile.repeat(2),
      stderr: "<stdin>:2:5: gap: no horizon covers 0-5 cm, above A\n"
        + "<stdin>:1:1: card \"P2\" is rejected\n"
        + "<stdin>:9:1: expected card NAME\n"
        + "<stdin>:9:1: the text from here through line 10 is rejected\n",
    }
  })
}

test "a file that can't be read doesn't stop the others" with scenarios {
  with_tool(() => {
    expect run_command("-g words x gapped good") == CommandResult {
      exit_code: 2,
      stdout: good_profile,
      stderr: "soilcard: \"x\": no such file or folder\n"
        + "gapped:2:5: gap: no horizon covers 0-5 cm, above A\n"
        + "gapped:1:1: card \"P2\" is rejected\n",
    }
  })
}

test "the command prints what the model says" (seed: Int, is_pretty: Bool) with scenarios {
  survey = model.draw_survey(seed)
  var stdout = "", messages = List<(Text, Text)>()
  for card in survey.expected {
    if card.record is some(record) {
      stdout += if is_pretty { json.pretty(json.encode(record)) } else { json.encode(record) }
      stdout += "\n"
      continue
    }

    for fault in card.faults {
      messages.push(("cards:{fault.place.line}:{fault.place.column}: ", fault.phrase))
    }

    verdict = if card.name is some(name) { "\"{name}\" is rejected" } else { "the text from here" }
    messages.push(
      ("cards:{card.start.line}:{card.start.column}: ", verdict.replace("\t", "\u{fffd}"))
    )
  }

  with_tool(() => {
    scenarios.write_file("glossary", survey.glossary)
    scenarios.write_file("cards", survey.cards)
    result = run_command(if is_pretty { "-g glossary --pretty cards" } else { "-g glossary cards" })
    expect result.stdout == stdout
    expect result.exit_code == if messages.is_empty() { 0 } else { 1 }
    expect result.stderr.lines().size == messages.size
    for at, line in result.stderr.lines() {
      expect line.starts_with(messages[at].0) and line.contains(messages[at].1)
    }
  })
}

test "depths that are declared as shared twice reject their card" with scenarios {
  with_tool(() => {
    horizons = "A | 0-30 | | |\nB | 20-50 | | |\n"
    twice = "card Twice\n{horizons}shared 20-30 A B\nshared 20-30 B A\nend\n"
    touching = "card Touching\n{horizons}shared 25-30 B A\nshared 20-25 A B\nend\n"
    expect convert_cards(twice + touching) == CommandResult {
      exit_code: 1,
      stdout: profile(
        "Touching",
        [undescribed("A", "0.00", "30.00"), undescribed("B", "20.00", "50.00")],
        [
          `{"top_cm":20.00,"bottom_cm":25.00,"horizons":["A","B"]}`,
          `{"top_cm":25.00,"bottom_cm":30.00,"horizons":["B","A"]}`,
        ],
      ),
      stderr: "<stdin>:5:8: 20-30 cm is declared twice as shared, here and on line 4\n"
        + "<stdin>:1:1: card \"Twice\" is rejected\n",
    }

    nested = "card Nested\nshared 22-25 A B\n{horizons}shared 20-30 A B\nend\n"
    partly = "card Partly\n{horizons}shared 20-25.01 A B\nshared 25-30 A B\nend\n"
    expect convert_cards(nested + partly) == CommandResult {
      exit_code: 1,
      stderr: "<stdin>:2:8: 22-25 cm is declared twice as shared, here and on line 5\n"
        + "<stdin>:1:1: card \"Nested\" is rejected\n"
        + "<stdin>:11:8: 25-25.01 cm is declared twice as shared, here and on line 10\n"
        + "<stdin>:7:1: card \"Partly\" is rejected\n",
    }
  })
}

test "a pit may end in rock that was only struck, or in a horizon that goes on" with scenarios {
  input = """
    card Rock
    R | 85+ | | |
    A | 0-40 | | |
    C | 30-85 | | |
    shared 30-40 A C
    end
    card Outcrop
    R | 0+ | | |
    end
    card Floor
    B | 0-100 | | |
    C | 80-100+ | | |
    shared 80-100 B C
    end
    """
  with_tool(() => {
    expect convert_cards(input) == CommandResult {
      stdout: profile(
        "Rock",
        [
          undescribed("A", "0.00", "40.00"),
          undescribed("C", "30.00", "85.00"),
          undescribed("R", "85.00", "null", continues: true),
        ],
        [`{"top_cm":30.00,"bottom_cm":40.00,"horizons":["A","C"]}`],
      )
        + profile("Outcrop", [undescribed("R", "0.00", "null", continues: true)])
        + profile(
          "Floor",
          [
            undescribed("B", "0.00", "100.00"),
            undescribed("C", "80.00", "100.00", continues: true),
          ],
          [`{"top_cm":80.00,"bottom_cm":100.00,"horizons":["B","C"]}`],
        ),
    }
  })
}

test "an open bottom with anything below it rejects its card" with scenarios {
  input = "card Middle\nA | 0-20+ | | |\nB | 20-50 | | |\nend\n"
    + "card Two open\nC | 0-85+ | | |\nR | 85+ | | |\nend\n"
    + "card Too high\nC | 0-85 | | |\nR | 80+ | | |\nend\n"
    + "card Good\nA | 0-20+ | | |\nend\n"
  with_tool(() => {
    expect convert_cards(input) == CommandResult {
      exit_code: 1,
      stdout: profile("Good", [undescribed("A", "0.00", "20.00", continues: true)]),
      stderr: """
        <stdin>:2:5: open bottom: A is at 0-20+ cm, so B, at 20-50 cm, can't lie below it
        <stdin>:1:1: card "Middle" is rejected
        <stdin>:6:5: open bottom: C is at 0-85+ cm, so R, at 85+ cm, can't lie below it
        <stdin>:5:1: card "Two open" is rejected
        <stdin>:11:5: open bottom: R is at 80+ cm, so C, at 0-85 cm, can't lie below it
        <stdin>:9:1: card "Too high" is rejected

        """,
    }
  })
}

test "a card converts as it was written in the pit, with or without --pretty" with scenarios {
  input = """
    card Real 1
    Oi | 3-0 | | | "leaf litter"
    A | 0-18 | dk br (10YR 3/3) | sil | 2 sbk, m f rts, pH 6.5
    Bt | 18-60 | yl br 10YR 5/4 (60%), 10YR 6/2 (40%) | gr cl | 15% gr, f mot 7.5YR 5/8
    C | 60-150+ | 2.5Y 5/3 | l |
    end
    """
  printed = `{"card":"Real 1","horizons":[`
    + `{"label":"Oi","top_cm":-3.00,"bottom_cm":0.00,"color":null,"texture":null,`
    + `"notes":"leaf litter"},`
    + `{"label":"A","top_cm":0.00,"bottom_cm":18.00,"color":"dark brown (10YR 3/3)",`
    + `"texture":"silt loam","notes":"moderate subangular blocky, many fine roots, pH 6.5"},`
    + `{"label":"Bt","top_cm":18.00,"bottom_cm":60.00,`
    + `"color":"yellowish brown 10YR 5/4 (60%), 10YR 6/2 (40%)","texture":"gravelly clay loam",`
    + `"notes":"15% gravel, fine mottles 7.5YR 5/8"},`
    + `{"label":"C","top_cm":60.00,"bottom_cm":150.00,"continues":true,"color":"2.5Y 5/3",`
    + `"texture":"loam","notes":null}],"shared_intervals":[]}`
  with_tool(() => {
    expect convert_cards(input) == CommandResult { stdout: "{printed}\n" }
    expect run_command("-g words --pretty", input: input)
      == CommandResult { stdout: "{json.pretty(printed)}\n" }
  })
}

test "litter is sorted and shared like other horizons, and may lie on rock" with scenarios {
  input = "card Forest\nA | 0-10 | | |\nOe | 3-0 | | |\nOi | 5-0.5 | | |\nshared 3-0.5 Oi Oe\nend\n"
    + "card On rock\nLFH | 12-0 | | |\nR | 0+ | | |\nend\n"
  with_tool(() => {
    expect convert_cards(input) == CommandResult {
      stdout: profile(
        "Forest",
        [
          undescribed("Oi", "-5.00", "-0.50"),
          undescribed("Oe", "-3.00", "0.00"),
          undescribed("A", "0.00", "10.00"),
        ],
        [`{"top_cm":-3.00,"bottom_cm":-0.50,"horizons":["Oi","Oe"]}`],
      )
        + profile("On rock", [
          undescribed("LFH", "-12.00", "0.00"),
          undescribed("R", "0.00", "null", continues: true),
        ]),
    }
  })
}

test "rock that's too low, and litter that isn't on soil, leave gaps" with scenarios {
  input = "card Too low\nC | 0-85 | | |\nR | 85.01+ | | |\nend\n"
    + "card Floating\nOi | 5-2 | | |\nA | 0-20 | | |\nend\n"
    + "card Only litter\nOi | 5-0 | | |\nend\n"
  with_tool(() => {
    expect convert_cards(input) == CommandResult {
      exit_code: 1,
      stderr: """
        <stdin>:3:5: gap: no horizon covers 85-85.01 cm, above R
        <stdin>:1:1: card "Too low" is rejected
        <stdin>:7:5: gap: no horizon covers 2-0 cm above the surface, above A
        <stdin>:5:1: card "Floating" is rejected
        <stdin>:10:6: gap: no horizon starts at 0, under Oi, which is at 5-0 cm above the surface
        <stdin>:9:1: card "Only litter" is rejected

        """,
    }
  })
}

test "reversed depths, a misplaced + and an overlap in litter are refused" with scenarios {
  input = "card Reversed\nA | 20-0 | | |\nB | 0-40 | | |\nend\n"
    + "card Open litter\nOi | 3-0+ | | |\nA | 0-20 | | |\nend\n"
    + "card Open shared\nB | 0-100+ | | |\nC | 80-100+ | | |\nshared 80-100+ B C\nend\n"
    + "card Undeclared\nOi | 5-2 | | |\nOe | 3-0 | | |\nA | 0-20 | | |\nend\n"
  with_tool(() => {
    expect convert_cards(input) == CommandResult {
      exit_code: 1,
      stderr: """
        <stdin>:2:8: the bottom, 0, has to be deeper than the top, 20
        <stdin>:1:1: card "Reversed" is rejected
        <stdin>:6:6: depths that count down are heights in litter, which can't have an open bottom
        <stdin>:5:1: card "Open litter" is rejected
        <stdin>:12:8: expected depths with no +, since a shared interval can't have an open bottom
        <stdin>:9:1: card "Open shared" is rejected

        """
        + "<stdin>:16:6: overlap: Oe and Oi both cover 3-2 cm above the surface, "
        + "which isn't declared as shared\n"
        + "<stdin>:14:1: card \"Undeclared\" is rejected\n",
    }
  })
}

test "a card's inches come out as centimeters, but its measurements as typed" with scenarios {
  input = """
    card Old 1
    units in
    Ap | 0-7.5 | dk br | sil | 2 sbk
    Bt | 7.5-24 | br | sil | 15% gr 2-5cm
    C | 24-60+ | | |
    end
    """
  printed = `{"card":"Old 1","horizons":[`
    + `{"label":"Ap","top_cm":0.00,"bottom_cm":19.05,"color":"dark brown",`
    + `"texture":"silt loam","notes":"moderate subangular blocky"},`
    + `{"label":"Bt","top_cm":19.05,"bottom_cm":60.96,"color":"brown",`
    + `"texture":"silt loam","notes":"15% gravel 2-5cm"},`
    + undescribed("C", "60.96", "152.40", continues: true)
    + `],"shared_intervals":[]}`
  with_tool(() => {
    expect convert_cards(input) == CommandResult { stdout: "{printed}\n" }
    expect run_command("-g words --pretty", input: input)
      == CommandResult { stdout: "{json.pretty(printed)}\n" }
  })
}

test "litter, rock and shared intervals are in their card's inches too" with scenarios {
  input = """
    card Old forest
    # From the 1962 survey.

    units in
    Oi | 2-0.5 | | |
    Oe | 1-0 | | |
    E | 0-9 | | |
    Bs | 6-12 | | |
    R | 12+ | | |
    shared 1-0.5 Oi Oe
    shared 6-9 E Bs
    end
    """
  with_tool(() => {
    expect convert_cards(input) == CommandResult {
      stdout: profile(
        "Old forest",
        [
          undescribed("Oi", "-5.08", "-1.27"),
          undescribed("Oe", "-2.54", "0.00"),
          undescribed("E", "0.00", "22.86"),
          undescribed("Bs", "15.24", "30.48"),
          undescribed("R", "30.48", "null", continues: true),
        ],
        [
          `{"top_cm":-2.54,"bottom_cm":-1.27,"horizons":["Oi","Oe"]}`,
          `{"top_cm":15.24,"bottom_cm":22.86,"horizons":["E","Bs"]}`,
        ],
      ),
    }
  })
}

test "each card has its own units" with scenarios {
  input = "card Inches\nunits in\nA | 0-10 | | |\nend\n"
    + "card Unmarked\nA | 0-10 | | |\nend\n"
    + "card Marked\nunits cm\nA | 0-10 | | |\nend\n"
  with_tool(() => {
    expect convert_cards(input) == CommandResult {
      stdout: one_horizon("Inches", "A", "25.40")
        + one_horizon("Unmarked", "A", "10.00")
        + one_horizon("Marked", "A", "10.00"),
    }
  })
}

test "inches aren't rounded, however fine or deep" with scenarios {
  with_tool(() => {
    for (inches, cm) in [
      ("7.25", "18.415"),
      ("0.01", "0.0254"),
      ("92233720368547758.07", "234273649736111305.4978"),
    ] {
      expect convert_cards("card 1\nunits in\nA | 0-{inches} | | |\nend\n")
        == CommandResult { stdout: one_horizon("1", "A", cm) }
    }
  })
}

test "a gap on a card in inches is reported in inches" with scenarios {
  input = "card Gap\nunits in\nA | 0-7 | | |\nBw | 8-20 | | |\nend\ncard Next\nA | 0-7 | | |\nend\n"
  with_tool(() => {
    expect convert_cards(input) == CommandResult {
      exit_code: 1,
      stdout: one_horizon("Next", "A", "7.00"),
      stderr: "<stdin>:4:6: gap: no horizon covers 7-8 in, above Bw\n"
        + "<stdin>:1:1: card \"Gap\" is rejected\n",
    }
  })
}

test "a units line that's late or malformed rejects its card" with scenarios {
  input = "card Feet\nunits ft\nA | 0-2 | | |\nend\n"
    + "card Late\nA | 0-10 | | |\nunits in\nB | 10-20 | | |\nend\n"
    + "card Twice\nunits in\nunits in\nA | 0-10 | | |\nend\n"
    + "card Bare\nunits\nA | 0-10 | | |\nend\n"
    + "card Label\n\"units\" | 0-10 | | |\nend\n"
  with_tool(() => {
    expect convert_cards(input) == CommandResult {
      exit_code: 1,
      stdout: one_horizon("Label", "units", "10.00"),
      stderr: """
        <stdin>:2:7: expected units in or units cm
        <stdin>:1:1: card "Feet" is rejected
        <stdin>:7:1: units has to be the first line after card NAME
        <stdin>:5:1: card "Late" is rejected
        <stdin>:12:1: units has to be the first line after card NAME
        <stdin>:10:1: card "Twice" is rejected
        <stdin>:16:6: expected units in or units cm
        <stdin>:15:1: card "Bare" is rejected

        """,
    }
  })
}

const stray_units = "this units line is outside any card. Type one inside each card instead"

fn needs_units(stray: Int) -> Text {
  "this card needs its own units line, since the one on line {stray} is outside any card"
}

test "below a stray units line, a card needs its own" with scenarios {
  input = "units in\n# The 1962 survey.\n"
    + "card Old 1\nA | 0-10 | | |\nend\n"
    + "card Old 2\nA | 0-10 | | |\nend\n"
    + "card Old 3\nunits in\nA | 0-10 | | |\nend\n"
    + "card New\nunits cm\nA | 0-10 | | |\nend\n"
    + "card Old 4\nA | 0-10 | | |\nend\n"
  with_tool(() => {
    expect convert_cards(input) == CommandResult {
      exit_code: 1,
      stdout: one_horizon("Old 3", "A", "25.40") + one_horizon("New", "A", "10.00"),
      stderr: """
        <stdin>:1:1: expected card NAME
        <stdin>:1:1: {stray_units}
        <stdin>:1:1: the text from here through line 1 is rejected
        <stdin>:3:1: {needs_units(1)}
        <stdin>:3:1: card "Old 1" is rejected
        <stdin>:6:1: {needs_units(1)}
        <stdin>:6:1: card "Old 2" is rejected
        <stdin>:17:1: {needs_units(1)}
        <stdin>:17:1: card "Old 4" is rejected

        """,
    }
  })
}

test "a stray units line leaves the cards above it, and other files, alone" with scenarios {
  body = "A | 0-10 | | |\nend\n"
  with_tool(() => {
    scenarios.write_file("a.txt", "card Above\n{body}Old survey\nunits in\ncard Below\n{body}")
    scenarios.write_file(
      "b.txt",
      "card Other file\n{body}crad Slip\nunits in\n{body}card After a slip\n{body}",
    )
    expect run_command("-g words a.txt b.txt") == CommandResult {
      exit_code: 1,
      stdout: one_horizon("Above", "A", "10.00")
        + one_horizon("Other file", "A", "10.00")
        + one_horizon("After a slip", "A", "10.00"),
      stderr: """
        a.txt:4:1: expected card NAME
        a.txt:5:1: {stray_units}
        a.txt:4:1: the text from here through line 5 is rejected
        a.txt:6:1: {needs_units(5)}
        a.txt:6:1: card "Below" is rejected
        b.txt:4:1: expected card NAME
        b.txt:4:1: the text from here through line 7 is rejected

        """,
    }
  })
}

test "units or a horizon on the card line reject the card" with scenarios {
  body = "A | 0-10 | | |\nend\n"
  input = "card Old 1 units in\n{body}card Forest Oi | 3-0 | | |\n{body}"
    + "card Map units in dispute\n{body}card North | 3\n{body}"
  with_tool(() => {
    expect convert_cards(input) == CommandResult {
      exit_code: 1,
      stdout: one_horizon("Map units in dispute", "A", "10.00")
        + one_horizon("North | 3", "A", "10.00"),
      stderr: """
        <stdin>:1:6: this is more than a name. Put units in on its own line
        <stdin>:1:1: card "Old 1 units in" is rejected
        <stdin>:4:6: this is more than a name. Put the horizon on its own line
        <stdin>:4:1: card "Forest Oi | 3-0 | | |" is rejected

        """,
    }
  })
}
