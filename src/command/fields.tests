// Measurements, Munsell codes and quotations in a horizon's color, texture and notes.
import server/scenarios { CommandResult }
import ./helpers { convert_cards, with_tool }

const decimal_comma =
  "this looks like a decimal comma. Type a point, or else put a space after the comma"

const ditto = "this quotation is blank. A ditto mark has to be written out"

const spaced_quotation = "this quotation begins with white space, so its quote may be an inch mark "
  + "or a ditto mark. Write that out, or else remove the space"

test "measurements and codes are kept, and what only looks like one is looked up" with scenarios {
  input = """
    card Kept
    A | 0-20 | (N 4/) | l (<15%) | pH 5.5-6; gr 2-75mm, >0.50cm (5YR5/8)
    end
    card No unit
    A | 0-20 | | | pH 7
    end
    card Code in texture
    A | 0-20 | | 10YR 3/3 |
    end
    card Half bracket
    A | 0-20 | | | (15% gr)
    end
    """
  with_tool(() => {
    expect convert_cards(input) == CommandResult {
      exit_code: 1,
      stdout: `{"card":"Kept","horizons":[{"label":"A","top_cm":0.00,"bottom_cm":20.00,`
        + `"color":"(N 4/)","texture":"loam (<15%)",`
        + `"notes":"pH 5.5-6; gravel 2-75mm, >0.50cm (5YR5/8)"}],"shared_intervals":[]}`
        + "\n",
      stderr: "<stdin>:5:19: unknown notes abbreviation \"7\"\n"
        + "<stdin>:4:1: card \"No unit\" is rejected\n"
        + "<stdin>:8:14: unknown texture abbreviation \"10YR\"\n"
        + "<stdin>:8:19: unknown texture abbreviation \"3/3\"\n"
        + "<stdin>:7:1: card \"Code in texture\" is rejected\n"
        + "<stdin>:11:16: unknown notes abbreviation \"(15%\"\n"
        + "<stdin>:11:21: unknown notes abbreviation \"gr)\"\n"
        + "<stdin>:10:1: card \"Half bracket\" is rejected\n",
    }
  })
}

test "quoting settles an ambiguous measurement" with scenarios {
  input = "card Either\nA | 0-20 | | | <2mm\nend\ncard Settled\nA | 0-20 | | <2mm | \"<2mm\"\nend\n"
  with_tool(() => {
    expect convert_cards(input, "[notes]\n<2mm = fine earth\n") == CommandResult {
      exit_code: 1,
      stdout: `{"card":"Settled","horizons":[{"label":"A","top_cm":0.00,"bottom_cm":20.00,`
        + `"color":null,"texture":"<2mm","notes":"<2mm"}],"shared_intervals":[]}`
        + "\n",
      stderr: "<stdin>:2:16: ambiguous notes: <2mm is a measurement, "
        + "but the glossary also has \"<2mm\". Put the measurement in quotes\n"
        + "<stdin>:1:1: card \"Either\" is rejected\n",
    }
  })
}

test "a chroma above 8 isn't kept as a color, unless it's quoted" with scenarios {
  with_tool(() => {
    input = "card Slip\nA | 0-20 | 10YR 3/44 | |\nend\n"
      + "card Just over\nA | 0-20 | 5YR5/8.1 | |\nend\n"
      + "card Bright\nA | 0-20 | 7.5YR 5/8 | |\nB | 20-40 | \"2.5YR 5/10\" | |\nend\n"
    expect convert_cards(input) == CommandResult {
      exit_code: 1,
      stdout: `{"card":"Bright","horizons":[{"label":"A","top_cm":0.00,"bottom_cm":20.00,`
        + `"color":"7.5YR 5/8","texture":null,"notes":null},`
        + `{"label":"B","top_cm":20.00,"bottom_cm":40.00,`
        + `"color":"2.5YR 5/10","texture":null,"notes":null}],"shared_intervals":[]}`
        + "\n",
      stderr: "<stdin>:2:12: unknown color abbreviation \"10YR\"\n"
        + "<stdin>:2:17: unknown color abbreviation \"3/44\"\n"
        + "<stdin>:1:1: card \"Slip\" is rejected\n"
        + "<stdin>:5:12: unknown color abbreviation \"5YR5/8.1\"\n"
        + "<stdin>:4:1: card \"Just over\" is rejected\n",
    }
  })
}

test "a decimal comma rejects its card" with scenarios {
  input = """
    card Comma
    A | 0-10 | | | gr 2,5cm
    end
    card Plain
    A | 0-10 | 10YR 3/3,10YR 4/4 | | 2, 5cm; "2,5cm"; 6.5,15%
    end
    """
  with_tool(() => {
    expect convert_cards(input) == CommandResult {
      exit_code: 1,
      stdout: `{"card":"Plain","horizons":[{"label":"A","top_cm":0.00,"bottom_cm":10.00,`
        + `"color":"10YR 3/3, 10YR 4/4","texture":null,`
        + `"notes":"moderate, 5cm; 2,5cm; 6.5, 15%"}],"shared_intervals":[]}`
        + "\n",
      stderr: "<stdin>:2:20: {decimal_comma}\n<stdin>:1:1: card \"Comma\" is rejected\n",
    }
  })
}

test "ditto marks reject their card" with scenarios {
  with_tool(() => {
    above = "A | 0-20 | dk br | sil |"
    rejected = "<stdin>:1:1: card \"Pit 1\" is rejected\n"

    input = "card Pit 1\n{above}\nB | 20-40 | \" \" | \"\" |\nend\ncard Pit 2\n{above}\nend\n"
    expect convert_cards(input) == CommandResult {
      exit_code: 1,
      stdout: `{"card":"Pit 2","horizons":[{"label":"A","top_cm":0.00,"bottom_cm":20.00,`
        + `"color":"dark brown","texture":"silt loam","notes":null}],"shared_intervals":[]}`
        + "\n",
      stderr: "<stdin>:3:13: {ditto}\n<stdin>:3:19: {ditto}\n{rejected}",
    }

    beside_a_word = "card Pit 1\n{above}\nB | 20-40 | \"\" br | sil |\nend\n"
    one_quote_mark = "card Pit 2\nA | 0-20 | | | \"stones to 2\" \"\"\"\"\nend\n"
    expect convert_cards(beside_a_word + one_quote_mark) == CommandResult {
      exit_code: 1,
      stdout: `{"card":"Pit 2","horizons":[{"label":"A","top_cm":0.00,"bottom_cm":20.00,`
        + `"color":null,"texture":null,"notes":"stones to 2 \""}],"shared_intervals":[]}`
        + "\n",
      stderr: "<stdin>:3:13: {ditto}\n{rejected}",
    }
  })
}

test "two inch marks aren't taken for a quotation" with scenarios {
  with_tool(() => {
    card = "card P2\nA | 0-20 | | | 2\" gr, 5\" cb\nend\n"
    expect convert_cards(card) == CommandResult {
      exit_code: 1,
      stderr: `<stdin>:2:17: a quote can't open right after a word. Type inches as "2"""`
        + "\n<stdin>:1:1: card \"P2\" is rejected\n",
    }
  })
}

test "inch marks after a space, and ditto marks around a bar, reject their card" with scenarios {
  input = """
    card Inches
    A | 0-10 | | | 2 sbk, 2 " gr, 3 " cb
    end
    card Dittos
    A | 0-20 | br | sil |
    B | 20-40 | " | " | |
    end
    card Fine
    " A" | 0-10 | | | 15% p200, "wet "
    end
    """
  with_tool(() => {
    expect convert_cards(input) == CommandResult {
      exit_code: 1,
      stdout: `{"card":"Fine","horizons":[{"label":" A","top_cm":0.00,"bottom_cm":10.00,`
        + `"color":null,"texture":null,"notes":"15% passes #200 sieve, wet "}],`
        + `"shared_intervals":[]}`
        + "\n",
      stderr: """
        <stdin>:2:25: {spaced_quotation}
        <stdin>:1:1: card "Inches" is rejected
        <stdin>:6:13: {spaced_quotation}
        <stdin>:4:1: card "Dittos" is rejected

        """,
    }
  })
}

test "a field's problems of every kind are reported together, in order" with scenarios {
  input = """
    card Crowded
    A | 0-10 | N 4/ 2,5cm " x" "" | |
    end
    card Quoted
    A | 0-10 | "N 4/" N | |
    end
    """
  ambiguous_code = `ambiguous color: N 4/ is a Munsell code, but the glossary also has "N". `
    + "Put the code in quotes"
  with_tool(() => {
    expect convert_cards(input, "[color]\nN = north\n") == CommandResult {
      exit_code: 1,
      stdout: `{"card":"Quoted","horizons":[{"label":"A","top_cm":0.00,"bottom_cm":10.00,`
        + `"color":"N 4/ north","texture":null,"notes":null}],"shared_intervals":[]}`
        + "\n",
      stderr: """
        <stdin>:2:12: {ambiguous_code}
        <stdin>:2:18: {decimal_comma}
        <stdin>:2:23: {spaced_quotation}
        <stdin>:2:28: {ditto}
        <stdin>:1:1: card "Crowded" is rejected

        """,
    }
  })
}
