import ./errors { RuleError }

// Shows each token as its column and its text, with a word's text in brackets.
fn tokens_of(line: Str) -> Text {
  shown = tokenize(line, 1).map(token => {
    text = if token.kind == :word { "[{token.text}]" } else { token.text }
    "{token.place.column}{text}"
  })

  shown.join(" ")
}

test tokens_of {
  ""                    => ""
  "  # only a comment"  => ""
  "letter a\tA"         => "1[letter] 8[a] 10[A]"
  "á|ᚦ=th #why"         => "1[á] 2| 3[ᚦ] 4= 5[th]"
  `\s a\|b \\\=\#`      => `1[ ] 4[a|b] 9[\=#]`
  `\u{e9}t\u{10FFFF} x` => "1[ét\u{10ffff}] 19[x]"
}

test "a bad escape is refused at its backslash" {
  escape = each(
    `\`,
    `\n`,
    `\u`,
    `\u{`,
    `\u{}`,
    `\u{41`,
    `\u{g}`,
    `\u{+41}`,
    `\u{d800}`,
    `\u{110000}`,
    `\u{100000041}`,
    `\u{ffffffffffffffffffff}`,
  )

  expect tokenize("ᚦ a{escape}", 7) fails RuleError {
    place: Place { line: 7, column: 4 },
    problem: :bad_escape,
  }
}

test "a space or a control character that looks like nothing is refused" {
  char = each("\u{a0}", "\u{2003}", "\r", "\u{0}", "\u{202e}")
  expect tokenize("a{char}b", 1) fails RuleError {
    place: Place { line: 1, column: 2 },
    problem: :invisible_character,
  }
}

test "any text can be written as one word" (text: Text) {
  written = text.char_list().map(char => "\\u\{{Int(char).hex(1)}}").join("")
  expect tokenize("x{written}", 1).map(token => token.text) == ["x{text}"]
}
