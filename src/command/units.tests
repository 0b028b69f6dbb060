// Cards in inches, and units lines in the wrong place.
import json
import server/scenarios { CommandResult, run_command }
import ./helpers { convert_cards, one_horizon, profile, undescribed, with_tool }

test "a card's inches come out as centimeters, but its measurements as typed" with scenarios {
  input = """
    card Old 1
    units in
    Ap | 0-7.5 | dk br | sil | 2 sbk
    Bt | 7.5-24 | br | sil | 15% gr 2-5cm
    C | 24-60+ | | |
    end
    """
  printed = `{"card":"Old 1","horizons":[`
    + `{"label":"Ap","top_cm":0.00,"bottom_cm":19.05,"color":"dark brown",`
    + `"texture":"silt loam","notes":"moderate subangular blocky"},`
    + `{"label":"Bt","top_cm":19.05,"bottom_cm":60.96,"color":"brown",`
    + `"texture":"silt loam","notes":"15% gravel 2-5cm"},`
    + undescribed("C", "60.96", "152.40", continues: true)
    + `],"shared_intervals":[]}`
  with_tool(() => {
    expect convert_cards(input) == CommandResult { stdout: "{printed}\n" }
    expect run_command("-g words --pretty", input: input)
      == CommandResult { stdout: "{json.pretty(printed)}\n" }
  })
}

test "litter, rock and shared intervals are in their card's inches too" with scenarios {
  input = """
    card Old forest
    # From the 1962 survey.

    units in
    Oi | 2-0.5 | | |
    Oe | 1-0 | | |
    E | 0-9 | | |
    Bs | 6-12 | | |
    R | 12+ | | |
    shared 1-0.5 Oi Oe
    shared 6-9 E Bs
    end
    """
  with_tool(() => {
    expect convert_cards(input) == CommandResult {
      stdout: profile(
        "Old forest",
        [
          undescribed("Oi", "-5.08", "-1.27"),
          undescribed("Oe", "-2.54", "0.00"),
          undescribed("E", "0.00", "22.86"),
          undescribed("Bs", "15.24", "30.48"),
          undescribed("R", "30.48", "null", continues: true),
        ],
        [
          `{"top_cm":-2.54,"bottom_cm":-1.27,"horizons":["Oi","Oe"]}`,
          `{"top_cm":15.24,"bottom_cm":22.86,"horizons":["E","Bs"]}`,
        ],
      ),
    }
  })
}

test "each card has its own units" with scenarios {
  input = "card Inches\nunits in\nA | 0-10 | | |\nend\n"
    + "card Unmarked\nA | 0-10 | | |\nend\n"
    + "card Marked\nunits cm\nA | 0-10 | | |\nend\n"
  with_tool(() => {
    expect convert_cards(input) == CommandResult {
      stdout: one_horizon("Inches", "A", "25.40")
        + one_horizon("Unmarked", "A", "10.00")
        + one_horizon("Marked", "A", "10.00"),
    }
  })
}

test "inches aren't rounded, however fine or deep" with scenarios {
  with_tool(() => {
    for (inches, cm) in [
      ("7.25", "18.415"),
      ("0.01", "0.0254"),
      ("92233720368547758.07", "234273649736111305.4978"),
    ] {
      expect convert_cards("card 1\nunits in\nA | 0-{inches} | | |\nend\n")
        == CommandResult { stdout: one_horizon("1", "A", cm) }
    }
  })
}

test "inches are typed to two decimal places, so eighths are refused" with scenarios {
  input = "card Fine\nunits in\nA | 0-0.01 | | |\nB | 0.01-007.500 | | |\nend\n"
    + "card Eighths\nunits in\nA | 0-7.125 | | |\nend\n"
  with_tool(() => {
    expect convert_cards(input) == CommandResult {
      exit_code: 1,
      stdout: profile("Fine", [
        undescribed("A", "0.00", "0.0254"),
        undescribed("B", "0.0254", "19.05"),
      ]),
      stderr: "<stdin>:8:7: 7.125 has more than 2 decimal places, and depths are never rounded\n"
        + "<stdin>:6:1: card \"Eighths\" is rejected\n",
    }
  })
}

test "a gap on a card in inches is reported in inches" with scenarios {
  input = "card Gap\nunits in\nA | 0-7 | | |\nBw | 8-20 | | |\nend\ncard Next\nA | 0-7 | | |\nend\n"
  with_tool(() => {
    expect convert_cards(input) == CommandResult {
      exit_code: 1,
      stdout: one_horizon("Next", "A", "7.00"),
      stderr: "<stdin>:4:6: gap: no horizon covers 7-8 in, above Bw\n"
        + "<stdin>:1:1: card \"Gap\" is rejected\n",
    }
  })
}

test "a units line that's late or malformed rejects its card" with scenarios {
  input = "card Feet\nunits ft\nA | 0-2 | | |\nend\n"
    + "card Late\nA | 0-10 | | |\nunits in\nB | 10-20 | | |\nend\n"
    + "card Twice\nunits in\nunits in\nA | 0-10 | | |\nend\n"
    + "card Bare\nunits\nA | 0-10 | | |\nend\n"
    + "card Label\n\"units\" | 0-10 | | |\nend\n"
  with_tool(() => {
    expect convert_cards(input) == CommandResult {
      exit_code: 1,
      stdout: one_horizon("Label", "units", "10.00"),
      stderr: """
        <stdin>:2:7: expected units in or units cm
        <stdin>:1:1: card "Feet" is rejected
        <stdin>:7:1: units has to be the first line after card NAME
        <stdin>:5:1: card "Late" is rejected
        <stdin>:12:1: units has to be the first line after card NAME
        <stdin>:10:1: card "Twice" is rejected
        <stdin>:16:6: expected units in or units cm
        <stdin>:15:1: card "Bare" is rejected

        """,
    }
  })
}

test "units or a horizon on the card line reject the card" with scenarios {
  body = "A | 0-10 | | |\nend\n"
  input = "card Old 1 units in\n{body}card Forest Oi | 3-0 | | |\n{body}"
    + "card Map units in dispute\n{body}card North | 3\n{body}"
  with_tool(() => {
    expect convert_cards(input) == CommandResult {
      exit_code: 1,
      stdout: one_horizon("Map units in dispute", "A", "10.00")
        + one_horizon("North | 3", "A", "10.00"),
      stderr: """
        <stdin>:1:6: this is more than a name. Put units in on its own line
        <stdin>:1:1: card "Old 1 units in" is rejected
        <stdin>:4:6: this is more than a name. Put the horizon on its own line
        <stdin>:4:1: card "Forest Oi | 3-0 | | |" is rejected

        """,
    }
  })
}

const stray_units = "this units line is outside any card. Type one inside each card instead"

fn needs_units(stray: Int) -> Text {
  "this card needs its own units line, since the one on line {stray} is outside any card"
}

test "below a stray units line, a card needs its own" with scenarios {
  input = "units in\n# The 1962 survey.\n"
    + "card Old 1\nA | 0-10 | | |\nend\n"
    + "card Old 2\nA | 0-10 | | |\nend\n"
    + "card Old 3\nunits in\nA | 0-10 | | |\nend\n"
    + "card New\nunits cm\nA | 0-10 | | |\nend\n"
    + "card Old 4\nA | 0-10 | | |\nend\n"
  with_tool(() => {
    expect convert_cards(input) == CommandResult {
      exit_code: 1,
      stdout: one_horizon("Old 3", "A", "25.40") + one_horizon("New", "A", "10.00"),
      stderr: """
        <stdin>:1:1: expected card NAME
        <stdin>:1:1: {stray_units}
        <stdin>:1:1: the text from here through line 1 is rejected
        <stdin>:3:1: {needs_units(1)}
        <stdin>:3:1: card "Old 1" is rejected
        <stdin>:6:1: {needs_units(1)}
        <stdin>:6:1: card "Old 2" is rejected
        <stdin>:17:1: {needs_units(1)}
        <stdin>:17:1: card "Old 4" is rejected

        """,
    }
  })
}

test "a stray units line leaves the cards above it, and other files, alone" with scenarios {
  body = "A | 0-10 | | |\nend\n"
  with_tool(() => {
    scenarios.write_file("a.txt", "card Above\n{body}Old survey\nunits in\ncard Below\n{body}")
    scenarios.write_file(
      "b.txt",
      "card Other file\n{body}crad Slip\nunits in\n{body}card After a slip\n{body}",
    )
    expect run_command("-g words a.txt b.txt") == CommandResult {
      exit_code: 1,
      stdout: one_horizon("Above", "A", "10.00")
        + one_horizon("Other file", "A", "10.00")
        + one_horizon("After a slip", "A", "10.00"),
      stderr: """
        a.txt:4:1: expected card NAME
        a.txt:5:1: {stray_units}
        a.txt:4:1: the text from here through line 5 is rejected
        a.txt:6:1: {needs_units(5)}
        a.txt:6:1: card "Below" is rejected
        b.txt:4:1: expected card NAME
        b.txt:4:1: the text from here through line 7 is rejected

        """,
    }
  })
}
