// Which characters can't be seen, and how a message shows them.
import unicode

const blank_braille: Char = '\u{2800}'

// These would make a rule mean something other than it shows. A no-break space looks like a gap
// between two spellings but joins them, and a zero-width one makes a spelling that no name has.
pub fn is_invisible(char: Char) -> Bool {
  char.is_space()
    or char.is_unsafe_to_print()
    or unicode.is_default_ignorable(char)
    or char == blank_braille
}

// Puts a word in quotes, on one readable line. A backslash is doubled, so that it can't be taken
// for the start of an escape.
pub fn quoted(word: Str) -> Text {
  var shown = "'"
  for char in word.chars {
    if char == '\\' {
      shown.add(`\\`)
    } else if char != ' ' and is_invisible(char) {
      shown.add("\\u\{{Int(char).hex(1)}}")
    } else {
      shown.push_char(char)
    }
  }

  shown + "'"
}
