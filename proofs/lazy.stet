// Why a comparison can go by packed bytes, or by first letters alone.
part of lazy

// What's still to be compared of a key: the bytes left in a word, and then those of an unread name.
spec fn rest_of_key(word: u64, alphabet: Alphabet, name: [u8], tier: Tier) -> [u8] {
  opaque

  unpacked(word) + tier_key(alphabet, name, tier)
}

spec fn rest_order(
  left: u64,
  right: u64,
  alphabet: Alphabet,
  a: [u8],
  b: [u8],
  tier: Tier,
) -> Order {
  first_difference(rest_of_key(left, alphabet, a, tier), rest_of_key(right, alphabet, b, tier))
}

// No zero comes before a word's last byte, where it would be taken for the end of the key.
spec fn is_gapless(word: Int) -> Bool {
  decreases word

  word <= 0 or (word % 256 != 0 and is_gapless(word / 256))
}

spec fn unpacked(word: Int) -> [u8] {
  decreases word

  if word <= 0 { [] } else { [u8(word % 256)] + unpacked(word / 256) }
}

proof fn word_unpacks(word: Int, bytes: [u8]) {
  require spells(word, bytes)
  decreases bytes.size

  claim unpacked(word) == bytes and is_gapless(word)

  if bytes.size > 0 { word_unpacks(word / 256, bytes[1..]) }
}

proof fn low_bytes_decide(left: u64, right: u64, alphabet: Alphabet, a: [u8], b: [u8], tier: Tier) {
  require left != 0 or a.size == 0, right != 0 or b.size == 0

  claim rest_order(left, right, alphabet, a, b, tier)
    == if left % 256 != right % 256 or left == 0 {
      filing.number_order(left % 256, right % 256)
    } else if right == 0 {
      :same
    } else {
      rest_order(left / 256, right / 256, alphabet, a, b, tier)
    }
}

// If the first steps know their first letters, and those differ, nothing else matters.
proof fn steps_decide(tables: Tables, a: [u8], b: [u8], level: Level) {
  spec left = tables.pairs.first_step(a).first_letter()
  spec right = tables.pairs.first_step(b).first_letter()

  require a.size > 0, b.size > 0, left != 0, right != 0, left != right

  claim filing.literal_order(tables.alphabet, a, b, level) == filing.number_order(left, right)

  tables.pairs.step_is_right(tables.alphabet, a)
}
