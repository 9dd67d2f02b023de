// What makes a table of Pairs right for an alphabet.
part of pairs

// Each step fits every spelling that could be the longest after its two bytes.
pub spec fn Pairs.follow(self, alphabet: Alphabet) -> Bool {
  opaque

  (every byte: u8 { @steps[byte].fits_byte(alphabet, byte) })
    and (every spelling in alphabet.spellings {
      if spelling.text.size >= 2 { @at(spelling.text[0], spelling.text[1]).fits(spelling) }
    })
    and every first: u8 {
      every second: u8 {
        has_pair(alphabet.spellings, first, second)
          or @at(first, second).follows_from(@steps[first])
      }
    }
}

spec fn Pairs.at(self, first: u8, second: u8) -> Step { @steps[Int(@row_starts[second]) + first] }

spec fn Rows.at(self, first: u8, second: u8) -> Step {
  @steps.get(Int(@starts[second]) + first) else Step {}
}

spec fn has_pair(spellings: [Spelling], first: u8, second: u8) -> Bool {
  any spelling in spellings {
    spelling.text.size == 2 and spelling.text[0] == first and spelling.text[1] == second
  }
}

spec fn Step.fits(self, spelling: Spelling) -> Bool {
  (@size == 0 or (@size == spelling.text.size and @packed().holds_spelling(spelling.elements)))
    and (@first_letter() == 0
      or weights_at(spelling.elements, :letter).first() == Int(@first_letter()))
}

spec fn Step.fits_byte(self, alphabet: Alphabet, byte: u8) -> Bool {
  @fits_byte_among(alphabet.spellings, alphabet, byte)
}

// It fits the spelling that's just this byte, or else a number or a character that starts with it.
spec fn Step.fits_byte_among(self, spellings: [Spelling], alphabet: Alphabet, byte: u8) -> Bool {
  group = if byte.is_digit() { alphabet.numbers } else { alphabet.others }
  (any spelling in spellings { is_just(spelling, byte) and @fits(spelling) })
    or (@size == 0
      and (@first_letter() == 0 or @first_letter() == group)
      and every spelling in spellings { not is_just(spelling, byte) })
}

spec fn is_just(spelling: Spelling, byte: u8) -> Bool {
  spelling.text.size == 1 and spelling.text[0] == byte
}

// It says nothing that the other step doesn't.
spec fn Step.follows_from(self, other: Step) -> Bool {
  self == other
    or (@size == 0 and (@first_letter() == 0 or @first_letter() == other.first_letter()))
}

spec fn Rows.start_with(self, first_row: [Step; 256]) -> Bool {
  @steps.size >= 256 and every byte in 0..256 { @steps[byte] == first_row[byte] }
}

spec fn Rows.have_short(self, spellings: [Spelling], first_row: [Step; 256]) -> Bool {
  (every spelling in spellings {
    if spelling.text.size == 2 { @at(spelling.text[0], spelling.text[1]).fits(spelling) }
  })
    and every first: u8 {
      every second: u8 {
        has_pair(spellings, first, second) or @at(first, second) == first_row[first]
      }
    }
}

spec fn Rows.have_long(self, spellings: [Spelling], short: Rows) -> Bool {
  (every spelling in spellings {
    if spelling.text.size > 2 { @at(spelling.text[0], spelling.text[1]).fits(spelling) }
  })
    and every first: u8 {
      every second: u8 { @at(first, second).follows_from(short.at(first, second)) }
    }
}

proof fn first_byte_is_first_letter(packed: Packed, spelling: Spelling) {
  require packed.holds_spelling(spelling.elements)

  claim packed.letters % 256 == 0
    or weights_at(spelling.elements, :letter).first() == Int(packed.letters % 256)
    or packed.letters % 256 >= first_long
}

proof fn Pairs.step_fits_longest(self, alphabet: Alphabet, name: [u8]) {
  require alphabet.is_valid(), @follow(alphabet), name.size > 0

  claim match longest(alphabet.spellings, name) {
    some(spelling) => @first_step(name).fits(spelling)
    none => @first_step(name).fits_byte_among([], alphabet, name[0])
  }

  prove @steps[name[0]].fits_byte(alphabet, name[0])
}
