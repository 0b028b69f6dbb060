// The surveyor's abbreviations. A glossary has lines such as `sil = silt loam`, under headings such
// as `[texture]` that say which field of a horizon they're for.
import unicode
import ./lines { Line }
import ./problems { Problem, Rejected }

pub type Field = color | texture | notes

table Heading | text: Str   | field: Field? {
  color       | "[color]"   | :color
  texture     | "[texture]" | :texture
  notes       | "[notes]"   | :notes
  any_field   | "[any]"     | none
}

// An entry with no field applies in all of them.
pub data Entry { field: Field?, meaning: Text, line: Int }

pub fn Entry.applies_in(self, field: Field) -> Bool { @field is none or @field == field }

// The meaning has no other entry, comment or heading run into it.
spec fn is_only_a_meaning(meaning: Str) -> Bool {
  not meaning.has('=')
    and not meaning.contains("# ")
    and not meaning.ends_with("[color]")
    and not meaning.ends_with("[texture]")
    and not meaning.ends_with("[notes]")
    and not meaning.ends_with("[any]")
}

pub type Glossary { entries: Map<Text, List<Entry>> = Map() }
  claim every _, given in @entries {
    every entry in given { is_only_a_meaning(entry.meaning) }
  }

// Some entry gives the abbreviation this meaning, in this field or in all.
pub spec fn Glossary.says(self, field: Field, abbreviation: Str, meaning: Str) -> Bool {
  @entries.get(abbreviation) is some(entries) and any entry in entries {
    (entry.field is none or entry.field == field) and entry.meaning == meaning
  }
}

pub spec fn Glossary.says_only(self, field: Field, abbreviation: Str, meaning: Str) -> Bool {
  @says(field, abbreviation, meaning)
    and every other: Text { other == meaning or not @says(field, abbreviation, other) }
}

pub spec fn Glossary.only_meaning(self, field: Field, abbreviation: Str) -> Text? {
  claim every meaning: Text {
    (result == meaning) == @says_only(field, abbreviation, meaning)
  }

  entries = try @entries.get(abbreviation)
  at = try entries.find_where(entry => @says_only(field, abbreviation, entry.meaning))
  entries[at].meaning
}

pub spec fn Glossary.knows(self, field: Field, abbreviation: Str) -> Bool {
  any meaning: Text { @says(field, abbreviation, meaning) }
}

pub type Lookup = found(Text) | unknown | ambiguous(List<Entry>)

// No entry wins over another, whether it's later or for the field itself. That would be a guess.
pub fn Glossary.look_up(self, field: Field, abbreviation: Str) -> Lookup {
  claim if result is :found(meaning) {
    @says_only(field, abbreviation, meaning)
  } else {
    every meaning: Text { not @says_only(field, abbreviation, meaning) }
  }

  claim (result is :unknown) == not @knows(field, abbreviation)

  all = @entries.get(abbreviation) else return :unknown
  entries = all.filter(entry => entry.applies_in(field))
  first = entries.first() else return :unknown
  if entries.first_where(entry => entry.meaning != first.meaning) is some(_other) {
    prove @says(field, abbreviation, first.meaning) and @says(field, abbreviation, _other.meaning)
    return :ambiguous(entries)
  }

  :found(first.meaning)
}

fn Glossary.add(edit self, abbreviation: Str, take entry: Entry) {
  proved require is_only_a_meaning(entry.meaning)

  // A later entry never replaces an earlier one.
  claim every field: Field {
    every word: Text {
      every meaning: Text {
        @says(field, word, meaning)
          == ((old self).says(field, word, meaning)
            or (word == abbreviation
              and (old entry).applies_in(field)
              and (old entry).meaning == meaning))
      }
    }
  }

  @entries.get_or_insert(abbreviation, []).push(entry)
}

spec fn is_heading(line: Line) -> Bool { line.text.trim_start().starts_with("[") }

// An entry that comes after these lines applies in the field, by the last heading among them.
spec fn is_in_force(above: [Line], field: Field) -> Bool {
  last = above.last() else return true
  if not is_heading(last) { return is_in_force(above[..above.size - 1], field) }
  last.text.trim() == "[any]" or last.text.trim() == "[{field.name}]"
}

spec fn is_entry(line: Line, abbreviation: Str, meaning: Str) -> Bool {
  not is_heading(line)
    and line.text.cut('=') is (left, some(right))
    and left.trim() == abbreviation
    and right.trim() == meaning
}

// The glossary gives a word a meaning in a field just when one of these lines does.
spec fn Glossary.is_typed_on(self, typed: [Line]) -> Bool {
  every field: Field, word: Text, meaning: Text {
    @says(field, word, meaning) == any at, line in typed {
      is_entry(line, word, meaning) and is_in_force(typed[..at], field)
    }
  }
}

// One bad line rejects the whole glossary, since it may be the second meaning of an abbreviation.
pub fn parse(input: [u8]) -> Glossary {
  claim if succeeds { result.is_typed_on(lines.split(input)) }

  var glossary = Glossary {}, problems = List<Problem>(), field: Field? = none
  var spellings = Spellings {}
  typed = lines.split(input)
  for at, line in typed {
    invariant if problems.is_empty() {
      glossary.is_typed_on(typed[..at]) and every each: Field {
        is_in_force(typed[..at], each) == (field is none or field == each)
      }
    }

    {
      line.check_characters()
      if line.text.trim_start().starts_with("[") {
        field = parse_heading(line)
      } else {
        (abbreviation, meaning) = parse_entry(line)
        spellings.add(abbreviation, line)
        glossary.add(abbreviation, Entry { field, meaning, line: line.number })
      }
    } catch problem {
      problems.push(problem)
    }
  }

  if not problems.is_empty() { fail Rejected { problems } }
  glossary
}

fn parse_heading(line: Line) -> Field? {
  heading = Heading.all.first_where(heading => heading.text == line.text.trim()) else fail Problem {
    place: line.start(),
    message: "expected [color], [texture], [notes] or [any]",
  }

  heading.field
}

fn parse_entry(line: Line) -> (Str, Str) {
  (left, some(right)) = line.text.cut('=')
    else fail Problem { place: line.start(), message: "expected ABBREVIATION = MEANING" }
  if right.find('=') is some(at) {
    message = "an entry can have only one =. Put one entry on each line"
    fail Problem { place: line.place_at(left.size + 1 + at), message }
  }

  abbreviation = left.trim()
  if abbreviation.is_empty() or not abbreviation.char_list().all(lines.is_word_char) {
    message = `an abbreviation has to be one word, without | , ; or "`
    fail Problem { place: line.start(), message }
  }

  if right.is_blank() {
    fail Problem { place: line.end(), message: "expected a meaning after =" }
  }

  meaning = right.trim()
  if find_run_in_line(meaning) is some((kind, at)) {
    place = line.place_at(line.text.trim_end().size - meaning.size + at)
    fail Problem { place, message: "this looks like a {kind}, which goes on its own line" }
  }

  (abbreviation, meaning)
}

// Returns the kind of line that was run into the meaning, if one was, and its byte offset.
fn find_run_in_line(meaning: Str) -> (Text, Int)? {
  if meaning.find_bytes("# ") is some(at) { return ("comment", at) }
  heading = try Heading.all.first_where(heading => meaning.ends_with(heading.text))
  ("heading", meaning.size - heading.text.size)
}

// How each abbreviation was first typed, and on which line, by its appearance.
type Spellings { first: Map<Text, (Text, Int)> = Map() }

// Two spellings that look the same would be two words, and one could hide the other's ambiguity.
fn Spellings.add(edit self, abbreviation: Str, line: Line) {
  (spelling, number) = @first.get_or_insert(appearance(abbreviation), (abbreviation, line.number))
  if spelling != abbreviation {
    message = "this abbreviation looks like the one on line {number}, "
      + "but is typed with other characters"
    fail Problem { place: line.start(), message }
  }
}

// What a reader sees: no spaces or invisible characters, and accents typed in one way.
fn appearance(word: Str) -> Text {
  visible = unicode.split_where(word, char => char.is_space() or unicode.is_default_ignorable(char))
  unicode.nfc(visible.join(""))
}
