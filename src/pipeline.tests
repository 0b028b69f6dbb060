// Takes typed cards through the real code to their JSON, without running the command.
import json
import ./cards
import ./conversion
import ./glossary as glossaries
import ./lines
import ./output
import ./problems { Problem, Rejected }

// Its depths are compared digit for digit.
pub type Record = output.Record<json.Number>

// Returns the record of each card that's accepted, and the problems of each other.
pub fn convert_all(input: [u8], glossary_text: Str) -> List<(Record?, List<Problem>)> {
  glossary = glossaries.parse(glossary_text)
  cards.split(lines.split(input)).map(card => {
    converted = conversion.convert(card, glossary) catch rejected {
      // Even a problem that the model can't foresee has to be on the card's own lines.
      for problem in rejected.problems {
        expect card.lines.any(
          line => line.number == problem.place.line
            and 1 <= problem.place.column <= line.text.char_count() + 1
        )
      }

      return (none, rejected.problems)
    }

    (json.decode<Record>(output.to_json(converted, is_pretty: false)), [])
  })
}

// Returns none if the surveyor is told of any problem.
pub fn quiet_records(input: Str, glossary_text: Str) -> List<Record?>? {
  outcomes = convert_all(input, glossary_text) catch Rejected(_) { return none }
  if outcomes.any(((_, problems)) => not problems.is_empty()) { return none }
  outcomes.map(((record, _)) => record)
}
