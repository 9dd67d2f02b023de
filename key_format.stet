// The bytes of a sort key, for proofs to compare the code's with, and why their plain order is the
// one in filing.stet.
part proofs/key_format

import ./filing { Item, byte_order, item_order, items, list_order, number_order }
import ./weights { Alphabet, Level, Order, Tier }

// No name or weight is larger than a Size can be.
pub const largest = 1 << 56

// The tiers are the stem's. No name starts with the byte 255, so that puts one with an article
// last.
pub spec fn key_of(alphabet: Alphabet, name: [u8], level: Level) -> [u8] {
  opaque

  if not filing.has_article(alphabet, name) { return literal_key(alphabet, name, level) }
  stem = filing.stem(alphabet, name)
  if level != :spelling { return literal_key(alphabet, stem, level) }
  literal_key(alphabet, stem, :case) + [255] + name
}

pub spec fn literal_key(alphabet: Alphabet, name: [u8], level: Level) -> [u8] {
  opaque

  letters = tier_key(alphabet, name, :letter)
  accents = tier_key(alphabet, name, :accent)
  cases = tier_key(alphabet, name, :case)
  match level {
    :letter => letters
    :accent => letters + accents
    :case => letters + accents + cases
    :spelling => letters + accents + cases + name
  }
}

pub spec fn tier_key(alphabet: Alphabet, name: [u8], tier: Tier) -> [u8] {
  encoded(items(alphabet, name, tier)) + [0]
}

pub spec fn encoded(list: [Item]) -> [u8] {
  decreases list.size

  if list.size == 0 { [] } else { item_bytes(list[0]) + encoded(list[1..]) }
}

pub spec fn item_bytes(item: Item) -> [u8] {
  if item.detail.size == 0 { return number_bytes(item.weight) }
  number_bytes(item.weight) + number_bytes(item.detail.size) + item.detail
}

pub spec fn number_bytes(number: Int) -> [u8] {
  opaque

  claim if 0 <= number < 248 { result == [u8(number)] }

  if number < 248 { return [u8(max(number, 0))] }
  [u8(247 + byte_count(number))] + big_endian_bytes(number, byte_count(number))
}

pub spec fn byte_count(number: Int) -> Int {
  if number < 1 << 8 { return 1 }
  if number < 1 << 16 { return 2 }
  if number < 1 << 24 { return 3 }
  if number < 1 << 32 { return 4 }
  if number < 1 << 40 { return 5 }
  if number < 1 << 48 { return 6 }
  if number < 1 << 56 { 7 } else { 8 }
}

// The order of the first bytes that differ. It's `:same` if one string is the start of the other.
pub spec fn first_difference(a: [u8], b: [u8]) -> Order {
  decreases a.size

  if a.size == 0 or b.size == 0 { return :same }
  if a[0] != b[0] { number_order(a[0], b[0]) } else { first_difference(a[1..], b[1..]) }
}

// Two keys of one tier are equal, or else have a byte that differs, so neither starts the other.
pub proof fn tier_keys_are_in_order(alphabet: Alphabet, a: [u8], b: [u8], tier: Tier) {
  spec left = tier_key(alphabet, a, tier)
  spec right = tier_key(alphabet, b, tier)

  require alphabet.is_valid(), a.size <= largest, b.size <= largest

  claim first_difference(left, right) == filing.tier_order(alphabet, a, b, tier)
  claim byte_order(left, right) == filing.tier_order(alphabet, a, b, tier)
  claim if filing.begins(left, right) { left == right }

  items_are_sound(alphabet, a, tier)
  lists_are_in_order(alphabet, items(alphabet, a, tier), items(alphabet, b, tier), tier)
  difference_decides(left, right)
}

// Keys are in the order of their names.
pub proof fn keys_are_in_order(alphabet: Alphabet, a: Str, b: Str, level: Level) {
  require alphabet.is_valid(), a.size <= largest, b.size <= largest

  claim byte_order(key_of(alphabet, a, level), key_of(alphabet, b, level))
    == filing.order(alphabet, a, b, level)
}

pub proof fn literal_keys_are_in_order(alphabet: Alphabet, a: [u8], b: [u8], level: Level) {
  require alphabet.is_valid(), a.size <= largest, b.size <= largest

  claim byte_order(literal_key(alphabet, a, level), literal_key(alphabet, b, level))
    == filing.literal_order(alphabet, a, b, level)

  tier_keys_are_in_order(alphabet, a, b, :letter)
  tier_keys_are_in_order(alphabet, a, b, :accent)
  tier_keys_are_in_order(alphabet, a, b, :case)
  (a1, b1) = (tier_key(alphabet, a, :letter), tier_key(alphabet, b, :letter))
  (a2, b2) = (tier_key(alphabet, a, :accent), tier_key(alphabet, b, :accent))
  (a3, b3) = (tier_key(alphabet, a, :case), tier_key(alphabet, b, :case))
  fronts_decide(a1, b1, a2, b2)
  fronts_decide(a1 + a2, b1 + b2, a3, b3)
  fronts_decide(a1 + a2 + a3, b1 + b2 + b3, a, b)
}
