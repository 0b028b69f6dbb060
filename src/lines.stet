// Splits a typed file, of cards or a glossary, into numbered lines and those into tokens.
import ./problems { Place, Problem }

const byte_order_mark = "\u{feff}"

// A line is kept even if it has bytes that aren't UTF-8, so that it spoils only its own card. They
// are U+FFFD in `text`, and `check_characters` refuses the line.
pub type Line { pub readonly number: Int, pub readonly text: Text }

pub type Kind = word | quoted | punctuation | bar

// The text of a quoted token is what's between its quotes.
pub data Token { kind: Kind, text: Text, place: Place }

// Leaves out blank lines and comments. A line ends with LF, CR LF or CR.
pub fn split(input: [u8]) -> List<Line> {
  text = input.utf8_lossy().replace("\r\n", "\n").replace("\r", "\n")
  var lines = List<Line>()
  for index, typed in text.lines() {
    // Files that were joined together may have a mark on any line.
    line = typed.trim_prefix(byte_order_mark)
    if line.is_blank() or line.trim_start().starts_with("#") { continue }
    lines.push(Line { number: index + 1, text: line })
  }

  lines
}

// The place of the character at this byte offset.
pub fn Line.place_at(self, offset: Size) -> Place {
  Place { line: @number, column: @text[..offset].char_count() + 1 }
}

pub fn Line.start(self) -> Place { @place_at(@text.size - @text.trim_start().size) }
pub fn Line.end(self) -> Place { @place_at(@text.trim_end().size) }

pub fn Line.check_characters(self) {
  for index, char in @text.char_list() {
    place = Place { line: @number, column: index + 1 }
    if char == '\u{fffd}' {
      fail Problem { place, message: "this isn't valid UTF-8 text" }
    }

    if char < ' ' and char != '\t' or char == '\u{7f}' {
      fail Problem { place, message: "unexpected control character U+{Int(char).hex(4)}" }
    }
  }
}

pub fn is_word_char(char: Char) -> Bool { char is not ' ' | '\t' | '|' | ',' | ';' | '"' }

pub fn Line.tokens(self) -> List<Token> {
  @check_characters()
  chars = @text.char_list()
  var tokens = List<Token>(), at = 0
  while at < chars.size {
    place = Place { line: @number, column: at + 1 }
    match chars[at] {
      ' ' | '\t' => at += 1
      '|' | ',' | ';' => {
        kind: Kind = if chars[at] == '|' { :bar } else { :punctuation }
        tokens.push(Token { kind, text: "{chars[at]}", place })
        at += 1
      }
      '"' => {
        text = read_quoted(chars, edit at)
          else fail Problem { place, message: "this quote isn't closed" }
        tokens.push(Token { kind: :quoted, text, place })
      }
      else => tokens.push(Token { kind: :word, text: read_word(chars, edit at), place })
    }
  }

  tokens
}

fn read_word(chars: [Char], edit at: Int) -> Text {
  var word = ""
  while chars.get(at) is some(char) and is_word_char(char) {
    word.push_char(char)
    at += 1
  }

  word
}

// Starts at the opening quote. Inside, two quotes stand for one.
fn read_quoted(chars: [Char], edit at: Int) -> Text? {
  var text = ""
  at += 1
  loop {
    char = try chars.get(at)
    at += 1
    if char == '"' {
      if chars.get(at) != '"' { return text }
      at += 1
    }

    text.push_char(char)
  }
}
