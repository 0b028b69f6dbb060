// Splits a typed file, of cards or a glossary, into numbered lines and those into tokens.
import ./problems { Place, Problem }

const byte_order_mark = "\u{feff}"

// A line is kept even if it has bytes that aren't UTF-8, so that it spoils only its own card. They
// are U+FFFD in `text`, and `check_characters` refuses the line.
pub type Line { pub readonly number: Int, pub readonly text: Text }

pub type Kind = word | quoted | punctuation | bar

// The text of a quoted token is what's between its quotes.
pub data Token { kind: Kind, text: Text, place: Place }

// A line ends with LF, CR LF or CR.
fn with_line_feeds(input: [u8]) -> Text {
  input.utf8_lossy().replace("\r\n", "\n").replace("\r", "\n")
}

// Files that were joined together may have a mark on any line.
fn without_mark(typed: Str) -> Str { typed.trim_prefix(byte_order_mark) }

// Some editors show these as line breaks and some don't, so they're refused.
fn is_other_break(char: Char) -> Bool {
  char is '\u{b}' | '\u{c}' | '\u{85}' | '\u{2028}' | '\u{2029}'
}

// A comment with another kind of break in it isn't ignored, since a horizon may follow the break.
// Nor is one with a zero byte, which is a sign of damage.
spec fn is_ignored(text: Str) -> Bool {
  text.is_blank()
    or text.trim_start().starts_with("#")
      and not text.has(0)
      and every char in chars_of(text.trim()) { not is_other_break(char) }
}

fn is_harmless_comment(text: Str) -> Bool {
  text.trim_start().starts_with("#")
    and not text.has(0)
    and not text.trim().char_list().any(is_other_break)
}

pub fn split(input: [u8]) -> List<Line> {
  spec all = with_line_feeds(input).lines()

  // Only blank lines and comments are left out. The rest keep their order, numbers and text.
  claim result.map(line => line.number - 1)
    == range_list(0, all.size).filter(index => not is_ignored(without_mark(all[index])))
  claim every line in result {
    all.get(line.number - 1) is some(typed) and line.text == without_mark(typed)
  }

  text = with_line_feeds(input)
  var lines = List<Line>()
  for index, typed in text.lines() {
    invariant lines.map(line => line.number - 1)
      == range_list(0, index).filter(each => not is_ignored(without_mark(all[each])))
    invariant every line in lines {
      all.get(line.number - 1) is some(each) and line.text == without_mark(each)
    }

    line = without_mark(typed)
    if line.is_blank() or is_harmless_comment(line) { continue }
    lines.push(Line { number: index + 1, text: line })
  }

  lines
}

// Zero bytes may stand where whole cards once were, so no line that has one is left out.
pub proof fn no_zero_byte_is_skipped(input: [u8], index: Int) {
  spec all = with_line_feeds(input).lines()

  require 0 <= index < all.size, all[index].has(0)

  claim any line in split(input) { line.number == index + 1 and line.text.has(0) }

  prove without_mark(all[index]).has(0)
  prove not is_ignored(without_mark(all[index]))
  prove range_list(0, all.size)[index] == index
}

// The place of the character at this byte offset.
pub fn Line.place_at(self, offset: Size) -> Place {
  Place { line: @number, column: @text[..offset].char_count() + 1 }
}

pub fn Line.start(self) -> Place { @place_at(@text.size - @text.trim_start().size) }
pub fn Line.end(self) -> Place { @place_at(@text.trim_end().size) }

pub spec fn chars_of(text: Str) -> [Char] { text.chars.remaining() }

// It has no byte that isn't UTF-8, no line break, and no ASCII control character but a tab.
pub spec fn Line.is_clean(self) -> Bool {
  every char in chars_of(@text) {
    char is '\t' | ' '..='~'
      or char > '\u{7f}' and char is not '\u{85}' | '\u{2028}' | '\u{2029}' | '\u{fffd}'
  }
}

pub fn Line.check_characters(self) {
  claim succeeds == @is_clean()

  for index, char in @text.char_list() {
    place = Place { line: @number, column: index + 1 }
    if char == '\u{fffd}' {
      fail Problem { place, message: "this isn't valid UTF-8 text" }
    }

    if is_other_break(char) {
      fail Problem { place, message: "unexpected kind of line break, U+{Int(char).hex(4)}" }
    }

    if char < ' ' and char != '\t' or char == '\u{7f}' {
      fail Problem { place, message: "unexpected control character U+{Int(char).hex(4)}" }
    }
  }
}

pub fn is_word_char(char: Char) -> Bool { char is not ' ' | '\t' | '|' | ',' | ';' | '"' }

spec fn is_separator(char: Char) -> Bool { [' ', '\t', '|', ',', ';', '"'].has(char) }

spec fn escaped(chars: [Char]) -> [Char] {
  chars.flat_map(char => if char == '"' { [char, char] } else { [char] })
}

// The characters that someone types to get this token.
spec fn Token.spelling(self) -> [Char] {
  if @kind is :quoted { ['"'] + escaped(chars_of(@text)) + ['"'] } else { chars_of(@text) }
}

spec fn Token.start(self) -> Int { @place.column - 1 }
spec fn Token.end(self) -> Int { @start() + @spelling().size }

// The line has this token at its place, and the token isn't just the front of a longer one.
spec fn Line.has_token(self, token: Token) -> Bool {
  chars = chars_of(@text)
  next = chars.get(token.end()) else ' '
  token.place.line == @number
    and 0 <= token.start() < token.end() <= chars.size
    and chars[token.start()..token.end()] == token.spelling()
    and match token.kind {
      :word => is_separator(next) and every char in token.spelling() { not is_separator(char) }
      :quoted => next != '"'
      :punctuation => token.spelling() == [','] or token.spelling() == [';']
      :bar => token.spelling() == ['|']
    }
}

spec fn Line.is_spacing(self, from: Int, to: Int) -> Bool {
  from <= to and every at in from..to { chars_of(@text).get(at) is some(' ' | '\t') }
}

// Up to this position, the line is these tokens in order, with only spaces and tabs around them.
spec fn Line.begins_with(self, tokens: [Token], end: Int) -> Bool {
  (every at, token in tokens {
    @has_token(token) and @is_spacing(if at == 0 { 0 } else { tokens[at - 1].end() }, token.start())
  }) and @is_spacing(tokens.last()?.end() else 0, end)
}

spec fn ends_in_quotes(chars: [Char]) -> Bool { chars.count(char => char == '"') % 2 == 1 }

// The character here is a quote that's on the end of a bare word.
spec fn is_inch_mark(chars: [Char], at: Int) -> Bool {
  0 < at < chars.size
    and chars[at] == '"'
    and not is_separator(chars[at - 1])
    and not ends_in_quotes(chars[..at])
}

pub fn Line.tokens(self) -> List<Token> {
  // Only a bad character, an open quote or an inch mark makes a line unreadable.
  claim succeeds
    == (@is_clean()
      and not ends_in_quotes(chars_of(@text))
      and every at in 0..chars_of(@text).size { not is_inch_mark(chars_of(@text), at) })

  // Each token is just what's typed at its place, and nothing that's typed is left out.
  claim if succeeds { @begins_with(result, chars_of(@text).size) }

  // A mark on the end of a word, as in 2", never turns the words after it into plain text.
  claim if succeeds {
    every token in result {
      token.kind is not :word or chars_of(@text).get(token.end()) != '"'
    }
  }

  @check_characters()
  chars = @text.char_list()
  var tokens = List<Token>(), at = 0
  while at < chars.size {
    invariant 0 <= at <= chars.size
    invariant @begins_with(tokens, at)
    invariant not ends_in_quotes(chars[..at])
    invariant every each in 0..=at { not is_inch_mark(chars, each) }
    invariant every token in tokens { token.kind is not :word or chars.get(token.end()) != '"' }

    place = Place { line: @number, column: at + 1 }
    match chars[at] {
      ' ' | '\t' => at += 1
      '|' | ',' | ';' => {
        kind: Kind = if chars[at] == '|' { :bar } else { :punctuation }
        tokens.push(Token { kind, text: "{chars[at]}", place })
        at += 1
      }
      '"' => {
        text = read_quoted(chars, edit at)
          else fail Problem { place, message: "this quote isn't closed" }
        tokens.push(Token { kind: :quoted, text, place })
      }
      else => {
        tokens.push(Token { kind: :word, text: read_word(chars, edit at), place })
        if chars.get(at) == '"' {
          prove is_inch_mark(chars, at)
          message = `a quote can't open right after a word. Type inches as "2"""`
          fail Problem { place: Place { line: @number, column: at + 1 }, message }
        }
      }
    }
  }

  tokens
}

fn read_word(chars: [Char], edit at: Int) -> Text {
  require 0 <= at <= chars.size
  claim old at <= at <= chars.size and chars_of(result) == chars[old at..at]
  claim every char in chars[old at..at] { not is_separator(char) }
  claim is_separator(chars.get(at) else ' ')

  var word = ""
  while chars.get(at) is some(char) and is_word_char(char) {
    word.push_char(char)
    at += 1
  }

  word
}

// Starts at the opening quote. Inside, two quotes stand for one.
fn read_quoted(chars: [Char], edit at: Int) -> Text? {
  require 0 <= at < chars.size and chars[at] == '"'
  proved require not ends_in_quotes(chars[..at])
  claim if result is some(text) {
    old at < at <= chars.size
      and chars[old at..at] == ['"'] + escaped(chars_of(text)) + ['"']
      and not ends_in_quotes(chars[..at])
      and (every each in old at + 1..at { not is_inch_mark(chars, each) })
      and chars.get(at) != '"'
  } else {
    ends_in_quotes(chars)
  }

  var text = ""
  at += 1
  loop {
    invariant old at < at <= chars.size and chars[old at..at] == ['"'] + escaped(chars_of(text))
    invariant ends_in_quotes(chars[..at])
    invariant every each in old at + 1..at { not is_inch_mark(chars, each) }

    char = try chars.get(at)
    at += 1
    if char == '"' {
      if chars.get(at) != '"' { return text }
      at += 1
    }

    proof chars_after_push(text, char)
    text.push_char(char)
  }
}

proof fn chars_after_push(text: Str, char: Char) {
  claim every longer: Text {
    if longer == text + "{char}" { chars_of(longer) == chars_of(text) + [char] }
  }
}
