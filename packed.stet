// Nearly every spelling, number or character adds only a few bytes to each tier of a key. Packed
// into integers, those are copied or compared with no loop. What doesn't fit is left to a Reader.
part proofs/packed

import ./filing { Item, bare_items, unit_items, weights_at }
import ./key_format { encoded }
import ./weights { Alphabet, Element, Tier }

// In a key, a number below this takes one byte.
pub const first_long = 248

// The first byte of each tier is the lowest. None of the bytes is 0, and what's above them is.
pub data Packed {
  letters: u64 = 0,
  accents: u32 = 0,
  cases: u32 = 0,
  letter_size: u8 = 0,
  accent_size: u8 = 0,
  case_size: u8 = 0,
}

pub inline fn Packed.bytes(self, tier: Tier) -> u64 {
  match tier {
    :letter => @letters
    :accent => @accents
    :case => @cases
  }
}

// These are a word's bytes, from the lowest up to its first zero.
pub spec fn spells(word: Int, bytes: [u8]) -> Bool {
  word == little_endian(bytes) and every byte in bytes { byte != 0 }
}

pub spec fn Packed.holds(self, letters: [u8], accents: [u8], cases: [u8]) -> Bool {
  (spells(@letters, letters) and @letter_size == letters.size and letters.size <= 8)
    and (spells(@accents, accents) and @accent_size == accents.size and accents.size <= 4)
    and (spells(@cases, cases) and @case_size == cases.size and cases.size <= 4)
}

pub spec fn Packed.holds_spelling(self, elements: [Element]) -> Bool {
  @holds(bytes_at(elements, :letter), bytes_at(elements, :accent), bytes_at(elements, :case))
}

// It has the key bytes of the spelling, number or character at the front of a name.
pub spec fn Packed.holds_unit(self, alphabet: Alphabet, name: [u8]) -> Bool {
  name.size > 0
    and @holds(
      encoded(unit_items(alphabet, name, :letter)),
      encoded(unit_items(alphabet, name, :accent)),
      encoded(unit_items(alphabet, name, :case)),
    )
}

pub spec fn bytes_at(elements: [Element], tier: Tier) -> [u8] {
  opaque

  encoded(bare_items(weights_at(elements, tier)))
}

pub fn Packed.of_spelling(elements: [Element]) -> Packed? {
  spec is_valid = every element in elements { element.is_letter_or_mark() }

  claim if is_valid and result is some(packed) { packed.holds_spelling(elements) }
  claim if result is some(packed) {
    packed.case_size == packed.letter_size and packed.letters % 256 < first_long
  }

  if elements.size > 4 { return none }
  var packed = Packed {}
  for at, element in reverse elements {
    invariant if is_valid { packed.holds_spelling(elements[at..]) }
    invariant packed.case_size == packed.letter_size and packed.letter_size <= packed.accent_size
    invariant packed.accent_size == elements.size - at

    proof first_element_leads(elements, at)
    if max(element.letter, max(element.accent, element.case)) >= first_long { return none }
    packed.accents = (packed.accents << 8) | u32(element.accent)
    packed.accent_size += 1
    if element.letter == 0 { continue }  // A mark has only an accent.
    packed.letters = (packed.letters << 8) | u64(element.letter)
    packed.letter_size += 1
    packed.cases = (packed.cases << 8) | u32(element.case)
    packed.case_size += 1
  }

  packed
}

// Packs a number or an unmentioned character: its group's weight, its detail's size and its detail.
pub inline fn Packed.of_unmatched(weight: Size, detail: [u8]) -> Packed? {
  spec is_valid = weight != 0 and every at in 1..detail.size { detail[at] != 0 }

  claim if is_valid and result is some(packed) {
    packed.holds(encoded([Item { weight, detail }]), [1], [1])
  }

  if weight >= first_long or not (1 <= detail.size <= 6) or detail[0] == 0 { return none }
  Packed {
    letters: u64(weight) | (u64(detail.size) << 8) | (detail.load_le64_padded() << 16),
    accents: 1,
    cases: 1,
    letter_size: u8(detail.size + 2),
    accent_size: 1,
    case_size: 1,
  }
}
