// Why storing whole words in a draft leaves a key's bytes there.
part of keys

// The tier's area has the key's bytes for the stem's first `at`, and then only zeros.
spec fn has_tier(
  draft: [u8],
  start: Int,
  size: Int,
  alphabet: Alphabet,
  stem: [u8],
  at: Int,
  tier: Tier,
) -> Bool {
  opaque

  0 <= start <= start + size <= start + accents_start <= draft.size
    and 0 <= at <= stem.size
    and draft[start..start + size] + tier_key(alphabet, stem[at..], tier)
      == tier_key(alphabet, stem, tier)
    and every spare in start + size..start + accents_start { draft[spare] == 0 }
}

proof fn word_has_byte(word: u64, bytes: [u8], k: Int) {
  require word == little_endian(bytes), 0 <= k < 8
  decreases k

  claim byte_of(word, k) == (bytes.get(k) else 0)

  if k > 0 and bytes.size > 0 { word_has_byte(word / 256, bytes[1..], k - 1) }
}

proof fn word_is_stored(draft: [u8], start: Int, width: Int, word: u64, bytes: [u8]) {
  require word == little_endian(bytes), bytes.size <= width <= 8, 0 <= start <= draft.size - width
  require every k in 0..width { draft[start + k] == byte_of(word, k) }

  claim draft[start..start + bytes.size] == bytes
  claim every at in start + bytes.size..start + width { draft[at] == 0 }

  prove every at in start..start + width { draft[at] == (bytes.get(at - start) else 0) } by {
    word_has_byte(word, bytes, at - start)
  }
}

proof fn tier_grows(
  earlier: [u8],
  draft: [u8],
  start: Int,
  size: Int,
  alphabet: Alphabet,
  stem: [u8],
  at: Int,
  tier: Tier,
  unit: Packed,
) {
  spec width = if tier == :letter { 8 } else { 4 }
  spec added = encoded(unit_items(alphabet, stem[at..], tier))

  require 0 <= start,
    0 <= size < short,
    start + accents_start <= draft.size,
    earlier.size == draft.size
  require 0 <= at < stem.size, unit.holds_unit(alphabet, stem[at..])
  require has_tier(earlier, start, size, alphabet, stem, at, tier)
  require every k in 0..width { draft[start + size + k] == byte_of(unit.bytes(tier), k) }
  require every other in start..start + accents_start {
    start + size <= other < start + size + width or draft[other] == earlier[other]
  }

  claim has_tier(
    draft,
    start,
    size + added.size,
    alphabet,
    stem,
    at + unit_size(alphabet, stem[at..]),
    tier,
  )

  key_starts_with_unit(alphabet, stem[at..], tier)
  word_is_stored(draft, start + size, width, unit.bytes(tier), added)
}

proof fn tier_is_whole(
  draft: [u8],
  start: Int,
  size: Int,
  alphabet: Alphabet,
  stem: [u8],
  tier: Tier,
) {
  require 0 <= start, 0 <= size < short, start + short <= draft.size
  require has_tier(draft, start, size, alphabet, stem, stem.size, tier)

  claim draft[start..=start + size] == tier_key(alphabet, stem, tier)
}
