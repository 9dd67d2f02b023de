// Where a name can be cut without changing its items.
part of filing

pub proof fn first_unit_leads(alphabet: Alphabet, name: [u8], at: Int, tier: Tier) {
  require 0 <= at <= name.size

  claim if at == name.size { items(alphabet, name[at..], tier).is_empty() }
  claim if at < name.size {
    end = at + unit_size(alphabet, name[at..])
    items(alphabet, name[at..], tier)
      == unit_items(alphabet, name[at..], tier) + items(alphabet, name[end..], tier)
  }
}

// These two bytes can stand side by side within one character, number or spelling.
pub spec fn can_adjoin(alphabet: Alphabet, first: u8, second: u8) -> Bool {
  0x80 <= second < 0xc0
    or (first.is_digit() and second.is_digit())
    or any spelling in alphabet.spellings {
      any at in 1..spelling.text.size {
        spelling.text[at - 1] == first and spelling.text[at] == second
      }
    }
}

pub spec fn is_seam(alphabet: Alphabet, name: [u8], at: Int) -> Bool {
  at <= 0 or at >= name.size or not can_adjoin(alphabet, name[at - 1], name[at])
}

proof fn first_unit_is_whole(alphabet: Alphabet, name: [u8], at: Int, tier: Tier) {
  require 0 < at <= name.size, is_seam(alphabet, name, at)

  claim unit_size(alphabet, name[..at]) == unit_size(alphabet, name)
  claim unit_items(alphabet, name[..at], tier) == unit_items(alphabet, name, tier)

  prove every spelling in alphabet.spellings {
    if begins(name, spelling.text) { spelling.text.size <= at }
  }
}

proof fn equal_fronts_tie(front: [Item], a: [Item], b: [Item]) {
  decreases front.size

  claim list_order(front + a, front + b) == list_order(a, b)

  if front.size > 0 { equal_fronts_tie(front[1..], a, b) }
}

// A cut at a seam splits no spelling, number or character, and changes no weight.
pub proof fn cut_splits_nothing(alphabet: Alphabet, name: [u8], at: Int, tier: Tier) {
  require 0 <= at <= name.size, is_seam(alphabet, name, at)
  decreases at

  claim items(alphabet, name, tier)
    == items(alphabet, name[..at], tier) + items(alphabet, name[at..], tier)

  if at > 0 {
    first_unit_is_whole(alphabet, name, at, tier)
    size = unit_size(alphabet, name)
    cut_splits_nothing(alphabet, name[size..], at - size, tier)
  }
}

// So two names that are the same up to such a cut are in the order of what follows it.
pub proof fn backs_decide(alphabet: Alphabet, a: [u8], b: [u8], at: Int, level: Level) {
  require 0 <= at <= min(a.size, b.size), a[..at] == b[..at]
  require is_seam(alphabet, a, at), is_seam(alphabet, b, at)

  claim literal_order(alphabet, a, b, level) == literal_order(alphabet, a[at..], b[at..], level)

  prove every tier: Tier {
    tier_order(alphabet, a, b, tier) == tier_order(alphabet, a[at..], b[at..], tier)
  } by {
    cut_splits_nothing(alphabet, a, at, tier)
    equal_fronts_tie(
      items(alphabet, a[..at], tier),
      items(alphabet, a[at..], tier),
      items(alphabet, b[at..], tier),
    )
  }

  less_past(a, b, at)
}
