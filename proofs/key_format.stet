// Why the bytes of two lists of items are in the order of the lists.
part of key_format

pub proof fn encoding_joins(a: [Item], b: [Item]) {
  decreases a.size

  claim encoded(a + b) == encoded(a) + encoded(b)

  if a.size > 0 { encoding_joins(a[1..], b) }
}

// A tier's key starts with the bytes of the name's first unit.
pub proof fn key_starts_with_unit(alphabet: Alphabet, name: [u8], tier: Tier) {
  claim if name.size == 0 { tier_key(alphabet, name, tier) == [0] }
  claim if name.size > 0 {
    tier_key(alphabet, name, tier)
      == encoded(filing.unit_items(alphabet, name, tier))
        + tier_key(alphabet, name[filing.unit_size(alphabet, name)..], tier)
  }

  if name.size > 0 {
    rest = name[filing.unit_size(alphabet, name)..]
    encoding_joins(filing.unit_items(alphabet, name, tier), items(alphabet, rest, tier))
  }
}

// Two strings have this order whatever follows them.
spec fn is_settled(a: [u8], b: [u8], order: Order) -> Bool {
  first_difference(a, b) == order and (order == :same) == (a == b)
}

proof fn difference_decides(a: [u8], b: [u8]) {
  decreases a.size

  claim if first_difference(a, b) != :same { byte_order(a, b) == first_difference(a, b) }
  claim if a.size == b.size { byte_order(a, b) == first_difference(a, b) }
  claim if filing.begins(a, b) { first_difference(a, b) == :same }

  if a.size > 0 and b.size > 0 { difference_decides(a[1..], b[1..]) }
}

proof fn fronts_decide(a: [u8], b: [u8], a_back: [u8], b_back: [u8]) {
  require first_difference(a, b) != :same or a == b

  claim first_difference(a + a_back, b + b_back)
    == if a == b { first_difference(a_back, b_back) } else { first_difference(a, b) }
  claim byte_order(a + a_back, b + b_back)
    == if a == b { byte_order(a_back, b_back) } else { first_difference(a, b) }
}

proof fn numbers_are_in_order(a: Int, b: Int) {
  require 0 <= a <= largest, 0 <= b <= largest

  claim is_settled(number_bytes(a), number_bytes(b), number_order(a, b))

  count = byte_count(a)
  if a >= 248 and b >= 248 and count == byte_count(b) {
    (left, right) = (big_endian_bytes(a, count), big_endian_bytes(b, count))
    prove a < pow256(count) and b < pow256(count)
    big_endian_order(left, right)
    difference_decides(left, right)
  }
}

// An item's weight says whether it has a detail.
pub spec fn is_sound(alphabet: Alphabet, item: Item, tier: Tier) -> Bool {
  is_group = item.weight == alphabet.numbers or item.weight == alphabet.others
  0 < item.weight <= largest
    and item.detail.size <= largest
    and (item.detail.size > 0) == (tier == :letter and is_group)
}

proof fn items_are_sound(alphabet: Alphabet, name: [u8], tier: Tier) {
  require alphabet.is_valid(), name.size <= largest
  decreases name.size

  claim every item in items(alphabet, name, tier) { is_sound(alphabet, item, tier) }

  if name.size > 0 {
    items_are_sound(alphabet, name[filing.unit_size(alphabet, name)..], tier)
  }
}

proof fn items_are_in_order(alphabet: Alphabet, a: Item, b: Item, tier: Tier) {
  require is_sound(alphabet, a, tier), is_sound(alphabet, b, tier)

  claim is_settled(item_bytes(a), item_bytes(b), item_order(a, b))

  (a_size, b_size) = (number_bytes(a.detail.size), number_bytes(b.detail.size))
  a_back = if a.detail.size == 0 { a.detail } else { a_size + a.detail }
  b_back = if b.detail.size == 0 { b.detail } else { b_size + b.detail }
  numbers_are_in_order(a.weight, b.weight)
  numbers_are_in_order(a.detail.size, b.detail.size)
  fronts_decide(a_size, b_size, a.detail, b.detail)
  difference_decides(a.detail, b.detail)
  fronts_decide(number_bytes(a.weight), number_bytes(b.weight), a_back, b_back)
}

proof fn lists_are_in_order(alphabet: Alphabet, a: [Item], b: [Item], tier: Tier) {
  require every item in a { is_sound(alphabet, item, tier) }
  require every item in b { is_sound(alphabet, item, tier) }
  decreases a.size

  claim is_settled(encoded(a) + [0], encoded(b) + [0], list_order(a, b))

  if a.size > 0 and b.size > 0 {
    (a_back, b_back) = (encoded(a[1..]) + [0], encoded(b[1..]) + [0])
    items_are_in_order(alphabet, a[0], b[0], tier)
    lists_are_in_order(alphabet, a[1..], b[1..], tier)
    fronts_decide(item_bytes(a[0]), item_bytes(b[0]), a_back, b_back)
  }
}

proof fn tiers_are_in_order(alphabet: Alphabet, a: [u8], b: [u8], level: Level) {
  require alphabet.is_valid(), a.size <= largest, b.size <= largest, level != :spelling

  claim is_settled(
    literal_key(alphabet, a, level),
    literal_key(alphabet, b, level),
    filing.literal_order(alphabet, a, b, level),
  )

  tier_keys_are_in_order(alphabet, a, b, :letter)
  tier_keys_are_in_order(alphabet, a, b, :accent)
  tier_keys_are_in_order(alphabet, a, b, :case)
  (a1, b1) = (tier_key(alphabet, a, :letter), tier_key(alphabet, b, :letter))
  (a2, b2) = (tier_key(alphabet, a, :accent), tier_key(alphabet, b, :accent))
  (a3, b3) = (tier_key(alphabet, a, :case), tier_key(alphabet, b, :case))
  fronts_decide(a1, b1, a2, b2)
  fronts_decide(a1 + a2, b1 + b2, a3, b3)
}

// Keys go by their stems, and only then by what follows the tiers.
proof fn stem_keys_decide(alphabet: Alphabet, a: [u8], b: [u8], level: Level) {
  spec weighed = if level == :spelling { Level.case } else { level }
  spec by_stems = filing.literal_order(alphabet, stem(alphabet, a), stem(alphabet, b), weighed)

  require alphabet.is_valid(), a.size <= largest, b.size <= largest

  claim byte_order(key_of(alphabet, a, level), key_of(alphabet, b, level))
    == if by_stems == :same and level == :spelling {
      byte_order(flagged(alphabet, a), flagged(alphabet, b))
    } else {
      by_stems
    }

  left = literal_key(alphabet, stem(alphabet, a), weighed)
  right = literal_key(alphabet, stem(alphabet, b), weighed)
  tiers_are_in_order(alphabet, stem(alphabet, a), stem(alphabet, b), weighed)
  difference_decides(left, right)
  fronts_decide(left, right, flagged(alphabet, a), flagged(alphabet, b))
}

proof fn flags_are_in_order(alphabet: Alphabet, a: Str, b: Str) {
  spec a_has_one = filing.has_article(alphabet, a)
  spec b_has_one = filing.has_article(alphabet, b)

  require is_utf8(a), is_utf8(b)

  claim byte_order(flagged(alphabet, a), flagged(alphabet, b))
    == if a_has_one == b_has_one { byte_order(a, b) } else if b_has_one { :before } else { :after }
}
