// Nearly every spelling, number or character adds only a few bytes to each tier of a key. Packed
// into integers, those are copied or compared with no loop. What doesn't fit is left to a Reader.
import ./weights { Element, Tier }

// In a key, a number below this takes one byte.
pub const first_long = 248

// The first byte of each tier is the lowest. None of the bytes is 0, and what's above them is.
pub data Packed {
  letters: u64 = 0,
  accents: u32 = 0,
  cases: u32 = 0,
  letter_size: u8 = 0,
  accent_size: u8 = 0,
  case_size: u8 = 0,
}

pub inline fn Packed.bytes(self, tier: Tier) -> u64 {
  match tier {
    :letter => @letters
    :accent => @accents
    :case => @cases
  }
}

pub fn Packed.of_spelling(elements: [Element]) -> Packed? {
  if elements.size > 4 { return none }
  var packed = Packed {}
  for element in reverse elements {
    if max(element.letter, max(element.accent, element.case)) >= first_long { return none }
    packed.accents = (packed.accents << 8) | u32(element.accent)
    packed.accent_size += 1
    if element.letter == 0 { continue }  // A mark has only an accent.
    packed.letters = (packed.letters << 8) | u64(element.letter)
    packed.letter_size += 1
    packed.cases = (packed.cases << 8) | u32(element.case)
    packed.case_size += 1
  }

  packed
}

// Packs a number or an unmentioned character: its group's weight, its detail's size and its detail.
pub inline fn Packed.of_unmatched(weight: Size, detail: [u8]) -> Packed? {
  if weight >= first_long or not (1 <= detail.size <= 6) or detail[0] == 0 { return none }
  Packed {
    letters: u64(weight) | (u64(detail.size) << 8) | (detail.load_le64_padded() << 16),
    accents: 1,
    cases: 1,
    letter_size: u8(detail.size + 2),
    accent_size: 1,
    case_size: 1,
  }
}
