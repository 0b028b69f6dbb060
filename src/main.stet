// soilcard --glossary GLOSSARY [CARDS...]
//
// Writes a profile to standard output for each card that's accepted, and the problems of the others
// to standard error.
import cli
import io
import printf
import ./cards { Card }
import ./conversion
import ./frame
import ./glossary as glossaries
import ./glossary { Glossary }
import ./lines
import ./output
import ./problems { Problem }

// Converts soil field cards into JSON profiles, one on each line. Reads standard input if no file
// is named. Exits with 1 if a card was rejected, 2 if a file couldn't be used, and 3 if the output
// couldn't be written.
data Options {
  glossary: cli.File,           // the abbreviations, as lines such as: sil = silt loam
  pretty: Bool,                 // indent each profile over several lines
  files: List<cli.FileOrDash>,  // typed cards, or - for standard input
}

Options is cli.Cli { glossary as "-g --glossary GLOSSARY", files as "CARDS" }

// A run exits with the highest code that it meets.
table Outcome   | exit_code: u8 {
  converted     | 0
  card_rejected | 1
  file_unusable | 2
  output_lost   | 3
}

fn report(file_name: Str, problems: [Problem]) {
  for problem in problems {
    io.print_error(printf.replace_control_chars("{file_name}:{problem}"))
  }
}

fn report_unreadable(error: io.Error) { io.print_error("soilcard: {error}") }

fn load_glossary(file: cli.File) -> Glossary? {
  input = io.reader(file.path()).read_all() catch error {
    report_unreadable(error)
    return none
  }

  glossaries.parse(input) catch rejected {
    report(file.text(), rejected.problems)
    io.print_error("soilcard: the glossary has mistakes, so no card was converted")
    none
  }
}

fn rejection(card: Card) -> Problem {
  message = if frame.name_of(card) is some(name) {
    "card \"{name}\" is rejected"
  } else {
    "the text from here through line {card.last_line().number} is rejected"
  }

  Problem { place: card.lines[0].start(), message }
}

// Fails only if the output can't be written.
fn convert_file(file: cli.FileOrDash?, glossary: Glossary, is_pretty: Bool) -> Outcome {
  // A crash on one card would lose all those after it.
  claim never panics

  // Every card in a file that was read is tried once, whatever became of the others.
  claim if succeeds {
    (result is :file_unusable) == not io.Reader.read_all returned _
  }

  claim if succeeds and result is not :file_unusable {
    any io.Reader.read_all returned input {
      typed = cards.split(lines.split(input))
      conversion.convert.calls.size == typed.size
        and every card in typed { conversion.convert(card, glossary) called }
    }
  }

  // Nothing is printed but the JSON of the card that has just converted.
  claim never uses Stdout except [io.write_stdout]
  claim before io.write_stdout(text) {
    last conversion.convert returned converted and text == output.to_json(converted, is_pretty)
  }

  // Each card that converts is printed.
  claim if succeeds {
    after conversion.convert returned converted {
      any io.write_stdout(text) returned _ { text == output.to_json(converted, is_pretty) }
    }
  }

  // None is printed twice.
  claim if succeeds {
    io.write_stdout.calls.size == conversion.convert.calls.count(call => call.result is not none)
  }

  // A rejected card's problems are all reported, and the outcome says so.
  claim after conversion.convert(card, _) failed rejected {
    any report(_, problems) returned _ { problems == rejected.problems + [rejection(card)] }
  }

  claim if succeeds { (result is :card_rejected) == conversion.convert failed _ }

  input = io.reader_or_stdin(file?.path()).read_all() catch error {
    report_unreadable(error)
    return :file_unusable
  }

  file_name = if file?.file() is some(named) { copy named.text() } else { "<stdin>" }
  var outcome = Outcome.converted
  all = cards.split(lines.split(input))
  for at, card in all {
    invariant conversion.convert.calls.size == at
    invariant every earlier in all[..at] { conversion.convert(earlier, glossary) called }

    converted = conversion.convert(card, glossary) catch rejected {
      report(file_name, rejected.problems + [rejection(card)])
      outcome = :card_rejected
      continue
    }

    io.write_stdout(output.to_json(converted, is_pretty))
  }

  outcome
}

fn run(options: Options) -> Outcome {
  glossary = load_glossary(options.glossary) else return :file_unusable
  if options.files.is_empty() { return convert_file(none, glossary, options.pretty) }

  var worst = Outcome.converted
  for file in options.files {
    outcome = convert_file(file, glossary, options.pretty)
    if outcome.exit_code > worst.exit_code { worst = outcome }
  }

  worst
}

fn main() -> u8 {
  options = cli.read<Options>("soilcard", reject_repeats: true) catch e { return cli.report(e) }
  outcome = run(options) catch error {
    io.print_error("soilcard: the output is incomplete: {error}")
    Outcome.output_lost
  }

  outcome.exit_code
}
