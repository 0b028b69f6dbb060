// Zero bytes, control codes and odd line breaks, in cards and in glossaries.
import server/scenarios { CommandResult, run_command }
import ./helpers { convert_cards, glossary_refused, good, good_profile, one_horizon, with_tool }

test "a card can't send control codes to the terminal" with scenarios {
  with_tool(() => {
    expect convert_cards("card \u{1b}[31m\nA|0-1|||\nend").stderr
      == "<stdin>:1:6: unexpected control character U+001b\n"
        + "<stdin>:1:1: card \"\u{fffd}[31m\" is rejected\n"
  })
}

test "a line separator can't hide a horizon or a meaning" with scenarios {
  with_tool(() => {
    card = "card P2\nA | 0-20 | | |\n# wet\u{2028}C | 20-90 | | |\nend\n"
    expect convert_cards(card + good) == CommandResult {
      exit_code: 1,
      stdout: good_profile,
      stderr: "<stdin>:3:6: unexpected kind of line break, U+2028\n"
        + "<stdin>:1:1: card \"P2\" is rejected\n",
    }

    expect convert_cards("# pits\n{good}".replace("\n", "\u{2028}")) == CommandResult {
      exit_code: 1,
      stderr: "<stdin>:1:7: unexpected kind of line break, U+2028\n"
        + "<stdin>:1:1: the text from here through line 1 is rejected\n",
    }

    expect convert_cards(good, "gr = gray\nl = loam\u{2028}gr = green\n")
      == glossary_refused("2:9: unexpected kind of line break, U+2028")
  })
}

test "a zero byte in a comment is an error, and a bell isn't" with scenarios {
  row = "A | 0-10 | | |\n"
  input = "card Before\n{row}end\n# pit{"\u{0}".repeat(8)} slope\ncard After\n{row}end\n"
    + "card Inside\n{row}# wet\u{0}\u{0} here\nend\ncard Bell\n{row}# ring\u{7}\nend\n"
  with_tool(() => {
    expect convert_cards(input) == CommandResult {
      exit_code: 1,
      stdout: one_horizon("Before", "A", "10.00")
        + one_horizon("After", "A", "10.00")
        + one_horizon("Bell", "A", "10.00"),
      stderr: """
        <stdin>:4:6: unexpected control character U+0000
        <stdin>:4:1: the text from here through line 4 is rejected
        <stdin>:10:6: unexpected control character U+0000
        <stdin>:8:1: card "Inside" is rejected

        """,
    }

    expect convert_cards(good, "c = common\n# roots{"\u{0}".repeat(4)} and pores\n")
      == glossary_refused("2:8: unexpected control character U+0000")
  })
}

// The text with a block of zeros over some of its bytes, or on its end.
fn zeroed(text: Str, start: u16, size: u8) -> List<u8> {
  from = Int(start) % (text.size + 1)
  to = min(from + Int(size) + 1, text.size)
  concat([text.bytes[..from], List.filled(Int(size) + 1, u8(0)), text.bytes[to..]])
}

test "a file with zero bytes anywhere in it never gives exit code 0" (start: u16, size: u8)
    with scenarios {
  comment = "  # Café, on the north slope of the hill\n"
  glossary = "{comment}l = loam\n\n{comment}[color]\ngr = gray\n{comment}"
  cards = "{comment}card 1\n{comment}A | 0-5 | gr | l |\nend\n\n".repeat(3) + comment
  with_tool(() => {
    expect convert_cards(cards, glossary).exit_code == 0
    scenarios.write_file("cards", zeroed(cards, start, size))
    expect run_command("-g glossary cards").exit_code == 1
    scenarios.write_file("glossary", zeroed(glossary, start, size))
    expect run_command("-g glossary good").exit_code == 2
  })
}
