part of seams

proof fn longest_is_kept(spellings: [Spelling], a: [u8], b: [u8]) {
  require every spelling in spellings {
    filing.begins(a, spelling.text) == filing.begins(b, spelling.text)
  }

  decreases spellings.size

  claim longest(spellings, a) == longest(spellings, b)

  unfold longest(spellings, a)
  unfold longest(spellings, b)
  if spellings.size > 0 { longest_is_kept(spellings[..spellings.size - 1], a, b) }
}

proof fn Seams.first_unit_is_whole(self, alphabet: Alphabet, name: [u8], at: Int, tier: Tier) {
  require @cover(alphabet.spellings), 0 < at <= name.size, @allow_cut(name, at)

  claim unit_size(alphabet, name[..at]) == unit_size(alphabet, name)
  claim unit_items(alphabet, name[..at], tier) == unit_items(alphabet, name, tier)

  prove every spelling in alphabet.spellings {
    if filing.begins(name, spelling.text) { spelling.text.size <= at }
  } by {
    if at < spelling.text.size { prove @join(spelling.text[at - 1], spelling.text[at]) }
  }

  longest_is_kept(alphabet.spellings, name, name[..at])
  prove if name[0].is_digit() {
    filing.leading_digits(name[1..]) == filing.leading_digits(name[..at][1..])
  }

  prove filing.rest_of_char(name[1..]) == filing.rest_of_char(name[..at][1..])
  unfold unit_size(alphabet, name)
  unfold unit_size(alphabet, name[..at])
  prove name[..at][..unit_size(alphabet, name)] == name[..unit_size(alphabet, name)]
  unfold unit_items(alphabet, name, tier)
  unfold unit_items(alphabet, name[..at], tier)
}

proof fn equal_fronts_tie(front: [filing.Item], a: [filing.Item], b: [filing.Item]) {
  decreases front.size

  claim list_order(front + a, front + b) == list_order(a, b)

  if front.size > 0 {
    equal_fronts_tie(front[1..], a, b)
    prove (front + a)[1..] == front[1..] + a and (front + b)[1..] == front[1..] + b
  }
}
