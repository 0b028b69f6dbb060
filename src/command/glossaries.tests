// What the command makes of its glossary.
import server/scenarios { CommandResult, run_command }
import ./helpers { convert_cards, glossary_refused, good, with_tool }

test "a word may have a meaning in each field, but not two in one" with scenarios {
  glossary = "v = very\nc = common\n[color]\ndk = dark\nbr = brown\ngr = gray\nN = north\n"
    + "[texture]\nsil = silt loam\ngr = gravelly\nc = clay\n"
    + "[notes]\n2 = moderate\ngr = granular\nrts = roots\n"
  input = "card By field\nA | 0-10 | v dk gr | gr sil | 2 gr; c rts\nend\n"
    + "card Either\nA | 0-10 | | c |\nend\n"
  with_tool(() => {
    expect convert_cards(input, glossary) == CommandResult {
      exit_code: 1,
      stdout: `{"card":"By field","horizons":[{"label":"A","top_cm":0.00,"bottom_cm":10.00,`
        + `"color":"very dark gray","texture":"gravelly silt loam",`
        + `"notes":"moderate granular; common roots"}],"shared_intervals":[]}`
        + "\n",
      stderr: `<stdin>:5:14: ambiguous texture abbreviation "c": `
        + "\"common\" (glossary line 2) or \"clay\" (glossary line 11)\n"
        + "<stdin>:4:1: card \"Either\" is rejected\n",
    }
  })
}

test "nothing converts without one sound glossary" with scenarios {
  with_tool(() => {
    expect run_command("-g x good")
      == CommandResult { exit_code: 2, stderr: "soilcard: \"x\": no such file or folder\n" }
    expect convert_cards(good, "l = loam\ngr = gray\ngr green\n")
      == glossary_refused("3:1: expected ABBREVIATION = MEANING")

    for arguments in ["good", "-g words -g words good"] {
      result = run_command(arguments)
      expect result.exit_code == 2 and result.stdout == ""
    }
  })
}

test "two entries on one glossary line stop the run" with scenarios {
  with_tool(() => {
    for (glossary, place) in [
      ("f = fine, m = medium\nm = many\nrts = roots\n", "1:13"),
      ("# f = fine, m = medium\nrts = roots\nf=fine m=medium\n", "3:9"),
    ] {
      card = "card Pit 1\nA | 0-20 | | | {each("m f rts", "rts")}\nend\n"
      expect convert_cards(card, glossary)
        == glossary_refused("{place}: an entry can have only one =. Put one entry on each line")
    }
  })
}

test "a glossary line for <= doesn't give < a meaning" with scenarios {
  with_tool(() => {
    expect convert_cards("card P2\nA|0-20|||< \"2 mm\"\nend\n", "<= = at most\n")
      == glossary_refused("1:4: an entry can have only one =. Put one entry on each line")
  })
}

test "a comment or a heading on an entry's line stops the run" with scenarios {
  with_tool(() => {
    for (glossary, fields, place, kind) in [
      ("# Sizes # and more\nf = fine # roots only\n", "| | f", "2:10", "comment"),
      ("[color]\nbr = brown[texture]\nsil = silt loam\n", "br | |", "2:11", "heading"),
    ] {
      expect convert_cards("card Pit 1\nA | 0-10 | {fields}\nend\n", glossary)
        == glossary_refused("{place}: this looks like a {kind}, which goes on its own line")
    }
  })
}

test "a no-break space can't hide a word's second meaning" with scenarios {
  with_tool(() => {
    expect convert_cards(good, "gr = gray\nl = loam\nl\u{a0}= light\n") == glossary_refused(
      "3:1: this abbreviation looks like the one on line 2, but is typed with other characters"
    )
  })
}
