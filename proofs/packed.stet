part of packed

proof fn first_weight_leads(elements: [Element], tier: Tier) {
  spec weight = elements[0].weight(tier)
  spec rest = bytes_at(elements[1..], tier)

  require elements.size > 0

  claim if weight == 0 { bytes_at(elements, tier) == rest }
  claim if 0 < weight < first_long { bytes_at(elements, tier) == [u8(weight)] + rest }

  later = weights_at(elements[1..], tier)
  prove elements == [elements[0]] + elements[1..]
  prove weights_at(elements, tier) == if weight == 0 { later } else { [Int(weight)] + later }
  if weight != 0 {
    prove bare_items(weights_at(elements, tier))[1..] == bare_items(later)
  }

  unfold bytes_at(elements, tier)
  unfold bytes_at(elements[1..], tier)
}

proof fn first_element_leads(elements: [Element], at: Int) {
  require 0 <= at < elements.size

  claim every tier: Tier {
    weight = elements[at].weight(tier)
    rest = bytes_at(elements[at + 1..], tier)
    if weight < first_long {
      bytes_at(elements[at..], tier) == if weight == 0 { rest } else { [u8(weight)] + rest }
    }
  } by {
    first_weight_leads(elements[at..], tier)
  }

  prove elements[at..][1..] == elements[at + 1..]
}

proof fn header_is_prepended(weight: u8, size: u8, detail: [u8], word: u64) {
  require detail.size <= 6, word == little_endian(detail)

  claim word < 1 << 48
  claim (u64(weight) | (u64(size) << 8) | (word << 16)) == little_endian([weight, size] + detail)

  prove pow256(detail.size) <= 1 << 48 by { cases detail.size }
  prove (u64(weight) | (u64(size) << 8) | (word << 16))
    == weight + 256 * size + 65_536 * word by bits
  prove ([weight, size] + detail)[1..] == [size] + detail and ([size] + detail)[1..] == detail
}

pub proof fn spelling_is_the_unit(packed: Packed, alphabet: Alphabet, name: [u8]) {
  require name.size > 0

  claim if filing.longest(alphabet.spellings, name) is some(spelling) {
    packed.holds_unit(alphabet, name) == packed.holds_spelling(spelling.elements)
  }
}
