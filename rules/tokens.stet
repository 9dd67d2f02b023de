// Cuts one line of rules into words and punctuation.
import ./errors { Place, refuse }
import ./visibility { is_invisible }

pub type Kind = word | bar | equals

// A word's text has had its escapes replaced by what they stand for. `after` is just past its end.
pub data Token { kind: Kind, text: Text, place: Place, after: Place } where text.size > 0

pub fn tokenize(line: Str, line_number: Int) -> List<Token> {
  // No word is cut short. Each runs up to a blank, to punctuation or to the end of the line.
  claim if succeeds {
    every token in result {
      token.kind != :word
        or line.char_list().get(token.after.column - 1) is none | some(' ' | '\t' | '|' | '=')
    }
  }

  chars = line.char_list()
  var tokens = List<Token>(), at: Size = 0
  while at < chars.size and chars[at] != '#' {
    place = Place { line: line_number, column: at + 1 }
    after = Place { line: line_number, column: at + 2 }
    match chars[at] {
      ' ' | '\t' => {}
      '|' => tokens.push(Token { kind: :bar, text: "|", place, after })
      '=' => tokens.push(Token { kind: :equals, text: "=", place, after })
      else => {
        (text, end) = read_word(chars, at, line_number)
        tokens.push(Token { kind: :word, text, place, after: Place { ..place, column: end + 1 } })
        at = end
        continue
      }
    }

    at += 1
  }

  // An editor may show what follows such a break as the next rule, but the comment would hide it.
  if chars[at..].find_where(is_line_break) is some(offset) {
    refuse(Place { line: line_number, column: at + offset + 1 }, :line_break_in_comment)
  }

  tokens
}

// Unicode's line breaks, apart from the LF that the rules were split at.
fn is_line_break(char: Char) -> Bool {
  char is '\r' | '\u{b}' | '\u{c}' | '\u{85}' | '\u{2028}' | '\u{2029}'
}

// Returns the word that starts at `start`, and where it ends.
fn read_word(line: [Char], start: Size, line_number: Int) -> (Text, Size) {
  require start < line.size

  claim if succeeds { start < result.1 <= line.size and result.0.size > 0 }

  var text = "", at = start
  loop {
    (char, width) = read_char(line[at..], Place { line: line_number, column: at + 1 })
    text.push_char(char)
    at += width
    if at == line.size or line[at] is ' ' | '\t' | '|' | '=' { return (text, at) }
  }
}

// Returns a word's next character, and how many characters it took to write.
fn read_char(chars: [Char], place: Place) -> (Char, Size) {
  require not chars.is_empty()

  claim if succeeds { 1 <= result.1 <= chars.size }

  if chars[0] == '\\' { return read_escape(chars) else refuse(place, :bad_escape) }
  if chars[0] == '#' { refuse(place, :hash_after_word) }
  if is_invisible(chars[0]) { refuse(place, :invisible_character) }
  (chars[0], 1)
}

fn read_escape(chars: [Char]) -> (Char, Size)? {
  claim if result is some((_, width)) { 1 <= width <= chars.size }

  match chars {
    [_, 's', ..] => (' ', 2)
    [_, '\\' | '|' | '=' | '#', ..] => (chars[1], 2)
    [_, 'u', '{', ..] => {
      digits = try chars[3..].find('}')
      (try char_from_hex(chars[3..3 + digits]), digits + 4)
    }
    else => none
  }
}

fn char_from_hex(digits: [Char]) -> Char? {
  var hex = ""
  for digit in digits { hex.push_char(digit) }
  Char.of(try u32.of(try hex.parse_digits(16)))
}
