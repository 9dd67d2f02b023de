// A shortcut past the trie. Most spellings have one or two bytes and stand for at most two letters,
// so the next two bytes of a name usually say which it is, with no loop and no branch.
import ./packed { Packed, first_long }
import ./weights { Alphabet, Spelling, Weight }

// A spelling's bytes at each tier, as in a Packed. Each tier has `count` of them.
//
// A `size` of 0 means that the trie has to be asked. Even then, `letters` has the first letter
// weight if the two bytes settle it, and is 0 if they don't.
pub data Step { letters: u16 = 0, accents: u16 = 0, cases: u16 = 0, count: u8 = 0, size: u8 = 0 }

// `steps` has rows of 256, with a step for each first byte. A byte that comes second in some
// spelling has a row of its own, and all the others share the first.
pub type Pairs { row_starts: [u16; 256], steps: List<Step> }
  where steps.size >= 256
    and every byte in 0..256 {
      Int(row_starts[byte]) + 256 <= steps.size and steps[byte].size <= 1
    }
    and every step in steps { step.size <= 2 }

pub fn Pairs.new(alphabet: Alphabet) -> Pairs {
  var first_row = [unfinished(alphabet.others); 256]
  first_row[Int('0')..=Int('9')].fill(unfinished(alphabet.numbers))
  for spelling in alphabet.spellings {
    if spelling.text.size == 1 { first_row[spelling.text[0]] = step_of(spelling) }
  }

  // A longer spelling casts doubt on what its first two bytes would say, so those come last.
  var row_starts = [u16(0); 256], steps = first_row.list()
  for is_long in [false, true] {
    for spelling in alphabet.spellings {
      text = spelling.text
      if text.size < 2 or (text.size > 2) != is_long { continue }
      if row_starts[text[1]] == 0 {
        // There are under 256 rows, as UTF-8 has no byte 255.
        row_starts[text[1]] = u16(steps.size)
        steps.extend(first_row)
      }

      edit step = steps[Int(row_starts[text[1]]) + text[0]]
      step = if is_long { either(step, step_of(spelling)) } else { step_of(spelling) }
    }
  }

  // allow(slow-guard): it's one pass over the steps, once for each set of rules.
  Pairs { row_starts, steps }
}

fn step_of(spelling: Spelling) -> Step {
  packed = Packed.of_spelling(spelling.elements) else return Step {}
  if spelling.text.size > 2 or packed.letter_size > 2 or packed.accent_size != packed.letter_size {
    return unfinished(Weight(packed.letters % 256))
  }

  Step {
    letters: u16(packed.letters),
    accents: u16(packed.accents),
    cases: u16(packed.cases),
    count: packed.letter_size,
    size: u8(spelling.text.size),
  }
}

fn unfinished(first_letter: Weight) -> Step {
  Step { letters: if first_letter < first_long { u16(first_letter) } else { 0 } }
}

// What's known when only a later byte can choose between two steps.
fn either(a: Step, b: Step) -> Step {
  if a.first_letter() == b.first_letter() { unfinished(a.first_letter()) } else { Step {} }
}

pub inline fn Step.first_letter(self) -> u8 { u8(@letters % 256) }

pub inline fn Step.packed(self) -> Packed {
  Packed {
    letters: @letters,
    accents: @accents,
    cases: @cases,
    letter_size: @count,
    accent_size: @count,
    case_size: @count,
  }
}

pub inline fn Pairs.step_at(self, name: [u8], at: Size) -> Step {
  require at < name.size

  claim at + result.size <= name.size

  row_start = if at + 1 < name.size { Int(@row_starts[name[at + 1]]) } else { 0 }
  @steps[row_start + name[at]]
}
