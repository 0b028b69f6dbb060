// The command as a whole: its arguments, its files and its output. The tests on each rule are in
// command/, by subject.
import json
import server/scenarios { CommandResult, run_command }
import ./command/helpers { convert_cards, gapped, good, good_profile, one_horizon }
import ./command/helpers { profile, undescribed, with_tool }
import ./model/surveys

test "cards come from files or from standard input" with scenarios {
  with_tool(() => {
    expect run_command("-g words good") == CommandResult { stdout: good_profile }
    expect run_command("--glossary words", input: good) == CommandResult { stdout: good_profile }
    expect run_command("-g words good -", input: good)
      == CommandResult { stdout: good_profile.repeat(2) }
    expect convert_cards("") == CommandResult {}
  })
}

const readme: Str = embed "../README.md"
const examples = embed "../examples/"

test "the examples print what README.md shows" with scenarios {
  with_tool(() => {
    for (name, bytes) in examples { scenarios.write_file("examples/{name}", bytes) }
    converted = run_command("--glossary examples/glossary.txt examples/cards.txt")
    expect converted.exit_code == 0 and converted.stderr == ""
    expect readme.contains("exits with 0:\n\n    {converted.stdout}\n")

    rejected = run_command("--glossary examples/glossary.txt examples/mistakes.txt")
    expect rejected.exit_code == 1 and rejected.stdout == ""
    shown = rejected.stderr.lines().map(line => "    {line}\n").join("")
    expect readme.contains("exits with 1:\n\n{shown}\n")
  })
}

test "--pretty indents the same profile" with scenarios {
  with_tool(() => {
    pretty = run_command("-g words --pretty good").stdout
    expect pretty.starts_with("\{\n  \"card\": \"P1\",\n") and json.equals(pretty, good_profile)
  })
}

test "--pretty puts each key on its own line, and keeps every digit" with scenarios {
  input = "card Old 1\nunits in\nA | 0-7.25 | dk br | sil |\nR | 7.25+ | | |\nend\n"
  with_tool(() => {
    expect run_command("-g words --pretty", input: input) == CommandResult {
      stdout: """
        \{
          "card": "Old 1",
          "horizons": [
            \{
              "label": "A",
              "top_cm": 0.00,
              "bottom_cm": 18.415,
              "color": "dark brown",
              "texture": "silt loam",
              "notes": null
            },
            \{
              "label": "R",
              "top_cm": 18.415,
              "bottom_cm": null,
              "continues": true,
              "color": null,
              "texture": null,
              "notes": null
            }
          ],
          "shared_intervals": []
        }

        """,
    }
  })
}

test "a card converts as it was written in the pit, with or without --pretty" with scenarios {
  input = """
    card Real 1
    Oi | 3-0 | | | "leaf litter"
    A | 0-18 | dk br (10YR 3/3) | sil | 2 sbk, m f rts, pH 6.5
    Bt | 18-60 | yl br 10YR 5/4 (60%), 10YR 6/2 (40%) | gr cl | 15% gr, f mot 7.5YR 5/8
    C | 60-150+ | 2.5Y 5/3 | l |
    end
    """
  printed = `{"card":"Real 1","horizons":[`
    + `{"label":"Oi","top_cm":-3.00,"bottom_cm":0.00,"color":null,"texture":null,`
    + `"notes":"leaf litter"},`
    + `{"label":"A","top_cm":0.00,"bottom_cm":18.00,"color":"dark brown (10YR 3/3)",`
    + `"texture":"silt loam","notes":"moderate subangular blocky, many fine roots, pH 6.5"},`
    + `{"label":"Bt","top_cm":18.00,"bottom_cm":60.00,`
    + `"color":"yellowish brown 10YR 5/4 (60%), 10YR 6/2 (40%)","texture":"gravelly clay loam",`
    + `"notes":"15% gravel, fine mottles 7.5YR 5/8"},`
    + `{"label":"C","top_cm":60.00,"bottom_cm":150.00,"continues":true,"color":"2.5Y 5/3",`
    + `"texture":"loam","notes":null}],"shared_intervals":[]}`
  with_tool(() => {
    expect convert_cards(input) == CommandResult { stdout: "{printed}\n" }
    expect run_command("-g words --pretty", input: input)
      == CommandResult { stdout: "{json.pretty(printed)}\n" }
  })
}

test "# strikes out a horizon, and a keyword right before a bar is a label" with scenarios {
  input = "\u{feff}card Pasted\r\nA | 0-20 | | |\r\n#2 | 20-90 | | |\r\nend\r\n"
    + "\u{feff}card Tight\runits| 0-5 | | |\rend| 5-9 | | |\rend"
  with_tool(() => {
    expect convert_cards(input) == CommandResult {
      stdout: one_horizon("Pasted", "A", "20.00") + profile("Tight", [
        undescribed("units", "0.00", "5.00"),
        undescribed("end", "5.00", "9.00"),
      ]),
    }

    keyword = each("card", "end", "shared", "units")
    expect convert_cards("card 1\n{keyword}| 0-5 | | |\nend\n")
      == CommandResult { stdout: one_horizon("1", keyword, "5.00") }
  })
}

test "a rejected card is reported, and the rest convert" with scenarios {
  with_tool(() => {
    expect convert_cards("{gapped}{good}crad P3\nend\n{good}") == CommandResult {
      exit_code: 1,
      stdout: good_profile.repeat(2),
      stderr: "<stdin>:2:5: gap: no horizon covers 0-5 cm, above A\n"
        + "<stdin>:1:1: card \"P2\" is rejected\n"
        + "<stdin>:9:1: expected card NAME\n"
        + "<stdin>:9:1: the text from here through line 10 is rejected\n",
    }
  })
}

test "a file that can't be read doesn't stop the others" with scenarios {
  with_tool(() => {
    expect run_command("-g words x gapped good") == CommandResult {
      exit_code: 2,
      stdout: good_profile,
      stderr: "soilcard: \"x\": no such file or folder\n"
        + "gapped:2:5: gap: no horizon covers 0-5 cm, above A\n"
        + "gapped:1:1: card \"P2\" is rejected\n",
    }
  })
}

test "files are converted in the order that they're named, each on its own" with scenarios {
  with_tool(() => {
    scenarios.write_file("a.txt", "card First\nA | 0-10 | | |\nend\n")
    scenarios.write_file("empty.txt", "")
    scenarios.write_file("b.txt", "card No end\nA | 0-30 | | |\ncard Last\nA | 0-40 | | |\nend\n")
    input = "card Typed\nA | 0-20 | | |\nend\n"
    expect run_command("-g words a.txt missing.txt - empty.txt b.txt", input: input)
      == CommandResult {
        exit_code: 2,
        stdout: one_horizon("First", "A", "10.00")
          + one_horizon("Typed", "A", "20.00")
          + one_horizon("Last", "A", "40.00"),
        stderr: """
          soilcard: "missing.txt": no such file or folder
          b.txt:2:15: expected a line that says end after this one
          b.txt:1:1: card "No end" is rejected

          """,
      }
  })
}

test "the command prints what the model says" (seed: Int, is_pretty: Bool) with scenarios {
  survey = surveys.draw_survey(seed)
  var stdout = "", messages = List<(Text, Text)>()
  for card in survey.expected {
    if card.record is some(record) {
      stdout += if is_pretty { json.pretty(json.encode(record)) } else { json.encode(record) }
      stdout += "\n"
      continue
    }

    for fault in card.faults {
      messages.push(("cards:{fault.place.line}:{fault.place.column}: ", fault.phrase))
    }

    verdict = if card.name is some(name) { "\"{name}\" is rejected" } else { "the text from here" }
    messages.push(
      ("cards:{card.start.line}:{card.start.column}: ", verdict.replace("\t", "\u{fffd}"))
    )
  }

  with_tool(() => {
    scenarios.write_file("glossary", survey.glossary)
    scenarios.write_file("cards", survey.cards)
    result = run_command(if is_pretty { "-g glossary --pretty cards" } else { "-g glossary cards" })
    expect result.stdout == stdout
    expect result.exit_code == if messages.is_empty() { 0 } else { 1 }
    expect result.stderr.lines().size == messages.size
    for at, line in result.stderr.lines() {
      expect line.starts_with(messages[at].0) and line.contains(messages[at].1)
    }
  })
}
