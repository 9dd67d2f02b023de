part of filing

pub proof fn first_unit_leads(alphabet: Alphabet, name: [u8], at: Int, tier: Tier) {
  require 0 <= at <= name.size

  claim if at == name.size { items(alphabet, name[at..], tier).is_empty() }
  claim if at < name.size {
    end = at + unit_size(alphabet, name[at..])
    items(alphabet, name[at..], tier)
      == unit_items(alphabet, name[at..], tier) + items(alphabet, name[end..], tier)
  }

  unfold items(alphabet, name[at..], tier)
}

pub proof fn no_spelling_starts_a_number(alphabet: Alphabet, name: [u8]) {
  require alphabet.is_valid(), name.size > 0

  claim if name[0].is_digit() { longest(alphabet.spellings, name) is none }

  unfold alphabet.is_valid()
}
