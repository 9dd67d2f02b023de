// A shortcut past the trie. Most spellings have one or two bytes and stand for at most two letters,
// so the next two bytes of a name usually say which it is, with no loop and no branch.
part proofs/pairs

import ./filing { longest, unit_items, unit_size, weights_at }
import ./packed { Packed, first_long }
import ./weights { Alphabet, Spelling, Weight }

// A spelling's bytes at each tier, as in a Packed. Each tier has `count` of them.
//
// A `size` of 0 means that the trie has to be asked. Even then, `letters` has the first letter
// weight if the two bytes settle it, and is 0 if they don't.
pub data Step { letters: u16 = 0, accents: u16 = 0, cases: u16 = 0, count: u8 = 0, size: u8 = 0 }

// `steps` has rows of 256, with a step for each first byte. A byte that comes second in some
// spelling has a row of its own, and all the others share the first.
pub type Pairs { row_starts: [u16; 256], steps: List<Step> }
  where steps.size >= 256
    and every byte in 0..256 {
      Int(row_starts[byte]) + 256 <= steps.size and steps[byte].size <= 1
    }
    and every step in steps { step.size <= 2 }

internal fn Pairs.new(alphabet: Alphabet) -> Pairs {
  proved require alphabet.is_valid()

  claim result.follow(alphabet)
  claim never panics
  claim terminates

  first_row = steps_of_one_byte(alphabet)
  var rows = Rows { starts: [0; 256], steps: first_row.list() }

  // A longer spelling casts doubt on what its first two bytes would say, so those come last.
  for done, spelling in alphabet.spellings {
    invariant rows.start_with(first_row) and rows.have_short(alphabet.spellings[..done], first_row)

    if spelling.text.size == 2 {
      rows.set(spelling.text[0], spelling.text[1], step_of(spelling), first_row)
    }
  }

  spec short = rows
  for done, spelling in alphabet.spellings {
    invariant rows.start_with(first_row) and rows.have_long(alphabet.spellings[..done], short)

    if spelling.text.size <= 2 { continue }
    (first, second) = (spelling.text[0], spelling.text[1])
    rows.set(first, second, either(rows.get(first, second), step_of(spelling)), first_row)
  }

  // allow(slow-guard): it's one pass over the steps, once for each set of rules.
  Pairs { row_starts: rows.starts, steps: rows.steps }
}

fn steps_of_one_byte(alphabet: Alphabet) -> [Step; 256] {
  proved require alphabet.is_valid()

  claim every byte: u8 {
    result[byte].fits_byte(alphabet, byte) and result[byte].size <= 1
  }

  var row = [unfinished(alphabet.others); 256]
  row[Int('0')..=Int('9')].fill(unfinished(alphabet.numbers))
  for spelling in alphabet.spellings {
    if spelling.text.size == 1 { row[spelling.text[0]] = step_of(spelling) }
  }

  row
}

// Pairs that are still being filled in.
type Rows { starts: [u16; 256], steps: List<Step> }
  claim every start in @starts { start % 256 == 0 and start + 256 <= @steps.size }
  claim every a: u8 {
    every b: u8 { a == b or @starts[a] == 0 or @starts[a] != @starts[b] }
  }
  claim @steps.size + 256 * @starts[..255].count(start => start == 0) == 256 * 256
  claim every step in @steps { step.size <= 2 }

fn Rows.get(self, first: u8, second: u8) -> Step { @steps[Int(@starts[second]) + first] }

fn Rows.set(edit self, first: u8, second: u8, step: Step, first_row: [Step; 256]) {
  // There are at most 256 rows, as UTF-8 has no byte 255.
  proved require second != 255 and step.size <= 2 and @start_with(first_row)

  claim @start_with(first_row)
  claim every a: u8 {
    every b: u8 {
      @at(a, b) == if a == first and b == second { step } else { (old self).at(a, b) }
    }
  }

  if @starts[second] == 0 {
    @starts[second] = u16(@steps.size)
    @steps.extend(first_row)
  }

  @steps[Int(@starts[second]) + first] = step
}

fn step_of(spelling: Spelling) -> Step {
  proved require every element in spelling.elements { element.is_letter_or_mark() }

  claim result.fits(spelling) and result.size <= 2

  packed = Packed.of_spelling(spelling.elements) else return Step {}
  proof first_byte_is_first_letter(packed, spelling)
  if spelling.text.size > 2 or packed.letter_size > 2 or packed.accent_size != packed.letter_size {
    return unfinished(Weight(packed.letters % 256))
  }

  Step {
    letters: u16(packed.letters),
    accents: u16(packed.accents),
    cases: u16(packed.cases),
    count: packed.letter_size,
    size: u8(spelling.text.size),
  }
}

fn unfinished(first_letter: Weight) -> Step {
  Step { letters: if first_letter < first_long { u16(first_letter) } else { 0 } }
}

// What's known when only a later byte can choose between two steps.
fn either(a: Step, b: Step) -> Step {
  if a.first_letter() == b.first_letter() { unfinished(a.first_letter()) } else { Step {} }
}

pub inline fn Step.first_letter(self) -> u8 { u8(@letters % 256) }

pub inline fn Step.packed(self) -> Packed {
  Packed {
    letters: @letters,
    accents: @accents,
    cases: @cases,
    letter_size: @count,
    accent_size: @count,
    case_size: @count,
  }
}

pub inline fn Pairs.step_at(self, name: [u8], at: Size) -> Step {
  require at < name.size

  claim at + result.size <= name.size
  claim result == @first_step(name[at..])

  row_start = if at + 1 < name.size { Int(@row_starts[name[at + 1]]) } else { 0 }
  @steps[row_start + name[at]]
}

pub spec fn Pairs.first_step(self, name: [u8]) -> Step {
  require name.size > 0

  if name.size > 1 { @at(name[0], name[1]) } else { @steps[name[0]] }
}

// Whatever a step says of a name's first unit is true, so it's what the trie would have said.
pub proof fn Pairs.step_is_right(self, alphabet: Alphabet, name: [u8]) {
  spec step = @first_step(name)

  require alphabet.is_valid(), @follow(alphabet), name.size > 0

  claim if step.size != 0 {
    step.size == unit_size(alphabet, name) and step.packed().holds_unit(alphabet, name)
  }

  claim if step.first_letter() != 0 {
    unit_items(alphabet, name, :letter).first() is some(item) and item.weight == step.first_letter()
  }

  @step_fits_longest(alphabet, name)
}
