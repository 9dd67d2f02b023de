// The bytes of a sort key, for proofs to compare the code's with, and why their plain order is the
// one in filing.stet.
part proofs/key_format

import ./filing { Item, byte_order, item_order, items, list_order, number_order, stem }
import ./weights { Alphabet, Level, Order, Tier }

// No name or weight is larger than a Size can be.
pub const largest = 1 << 56

// The tiers are the stem's, and at the spelling level the whole name follows them.
pub spec fn key_of(alphabet: Alphabet, name: [u8], level: Level) -> [u8] {
  opaque

  if level != :spelling { return literal_key(alphabet, stem(alphabet, name), level) }
  literal_key(alphabet, stem(alphabet, name), :case) + flagged(alphabet, name)
}

// No text starts with the byte 255, so it puts a name with an article after any without.
pub spec fn flagged(alphabet: Alphabet, name: [u8]) -> [u8] {
  if filing.has_article(alphabet, name) { [255] + name } else { name }
}

// The key of a text that's read from its very start, with no article passed over.
pub spec fn literal_key(alphabet: Alphabet, name: [u8], level: Level) -> [u8] {
  opaque

  letters = tier_key(alphabet, name, :letter)
  accents = tier_key(alphabet, name, :accent)
  cases = tier_key(alphabet, name, :case)
  match level {
    :letter => letters
    :accent => letters + accents
    :case => letters + accents + cases
    :spelling => letters + accents + cases + name
  }
}

pub spec fn tier_key(alphabet: Alphabet, name: [u8], tier: Tier) -> [u8] {
  encoded(items(alphabet, name, tier)) + [0]
}

pub spec fn encoded(list: [Item]) -> [u8] {
  decreases list.size

  if list.size == 0 { [] } else { item_bytes(list[0]) + encoded(list[1..]) }
}

pub spec fn item_bytes(item: Item) -> [u8] {
  if item.detail.size == 0 { return number_bytes(item.weight) }
  number_bytes(item.weight) + number_bytes(item.detail.size) + item.detail
}

pub spec fn number_bytes(number: Int) -> [u8] {
  opaque

  claim if 0 <= number < 248 { result == [u8(number)] }

  if number < 248 { return [u8(max(number, 0))] }
  [u8(247 + byte_count(number))] + big_endian_bytes(number, byte_count(number))
}

pub spec fn byte_count(number: Int) -> Int {
  if number < 1 << 8 { return 1 }
  if number < 1 << 16 { return 2 }
  if number < 1 << 24 { return 3 }
  if number < 1 << 32 { return 4 }
  if number < 1 << 40 { return 5 }
  if number < 1 << 48 { return 6 }
  if number < 1 << 56 { 7 } else { 8 }
}

// The order of the first bytes that differ. It's `:same` if one string is the start of the other.
pub spec fn first_difference(a: [u8], b: [u8]) -> Order {
  decreases a.size

  if a.size == 0 or b.size == 0 { return :same }
  if a[0] != b[0] { number_order(a[0], b[0]) } else { first_difference(a[1..], b[1..]) }
}

// Two keys of one tier are equal, or else have a byte that differs, so neither starts the other.
pub proof fn tier_keys_are_in_order(alphabet: Alphabet, a: [u8], b: [u8], tier: Tier) {
  spec left = tier_key(alphabet, a, tier)
  spec right = tier_key(alphabet, b, tier)

  require alphabet.is_valid(), a.size <= largest, b.size <= largest

  claim first_difference(left, right) == filing.tier_order(alphabet, a, b, tier)
  claim byte_order(left, right) == filing.tier_order(alphabet, a, b, tier)
  claim if filing.begins(left, right) { left == right }

  items_are_sound(alphabet, a, tier)
  lists_are_in_order(alphabet, items(alphabet, a, tier), items(alphabet, b, tier), tier)
  difference_decides(left, right)
}

// Keys are in the order of their names.
pub proof fn keys_are_in_order(alphabet: Alphabet, a: Str, b: Str, level: Level) {
  require alphabet.is_valid(), a.size <= largest, b.size <= largest, is_utf8(a), is_utf8(b)

  claim byte_order(key_of(alphabet, a, level), key_of(alphabet, b, level))
    == filing.order(alphabet, a, b, level)

  stem_keys_decide(alphabet, a, b, level)
  flags_are_in_order(alphabet, a, b)
}

// Below the spelling level, two keys are equal or have a byte that differs, whatever follows them.
pub proof fn keys_settle_the_order(
  alphabet: Alphabet,
  a: [u8],
  b: [u8],
  a_back: [u8],
  b_back: [u8],
  level: Level,
) {
  spec left = key_of(alphabet, a, level)
  spec right = key_of(alphabet, b, level)

  require alphabet.is_valid(), a.size <= largest, b.size <= largest, level != :spelling

  claim if filing.begins(right, left) { left == right }
  claim if left.less(right) { (left + a_back).less(right + b_back) }

  tiers_are_in_order(alphabet, stem(alphabet, b), stem(alphabet, a), level)
  difference_decides(right, left)
}

// Where two keys differ at the letter level, they have that order at every level.
pub proof fn letter_keys_lead(alphabet: Alphabet, a: [u8], b: [u8], level: Level) {
  require alphabet.is_valid(), a.size <= largest, b.size <= largest

  claim if key_of(alphabet, a, :letter).less(key_of(alphabet, b, :letter)) {
    key_of(alphabet, a, level).less(key_of(alphabet, b, level))
  }

  stem_keys_decide(alphabet, a, b, :letter)
  stem_keys_decide(alphabet, a, b, level)
}
