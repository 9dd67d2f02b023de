// Why `shared_size` can compare whole words in place of bytes.
part of lazy

// Each byte of `word` is 0 unless the names differ that far past `start`.
spec fn marks_differences(word: u64, a: [u8], b: [u8], start: Int) -> Bool {
  opaque

  require start >= 0

  every k in 0..8 {
    (byte_of(word, k) != 0) == (start + k < min(a.size, b.size) and a[start + k] != b[start + k])
  }
}

proof fn half_has_bytes(name: [u8], at: Int) {
  require 0 <= at, at + 4 <= name.size

  claim every k in 0..4 { byte_of(name.load_le32(at), k) == name[at + k] }
}

proof fn overlap_has_bytes(a: u32, b: u32, c: u32, d: u32, last: Int, k: Int) {
  require 0 <= last <= 4, 0 <= k < 8

  claim (byte_of(u64(a ^ b) | (u64(c ^ d) << (8 * last)), k) != 0)
    == ((k < 4 and byte_of(a, k) != byte_of(b, k))
      or (last <= k < last + 4 and byte_of(c, k - last) != byte_of(d, k - last))) by bits
}

proof fn halves_mark_differences(a: [u8], b: [u8], last: Int, word: u64) {
  require 0 <= last, last == min(min(a.size, b.size) - 4, 4)
  require word
    == u64(a.load_le32(0) ^ b.load_le32(0))
      | (u64(a.load_le32(last) ^ b.load_le32(last)) << (8 * last))

  claim marks_differences(word, a, b, 0)

  half_has_bytes(a, last)
  half_has_bytes(b, last)
  prove every k in 0..8 { (byte_of(word, k) != 0) == (k < last + 4 and a[k] != b[k]) } by {
    overlap_has_bytes(a.load_le32(0), b.load_le32(0), a.load_le32(last), b.load_le32(last), last, k)
  }
}

proof fn lowest_byte_is_found(word: u64, first: Int) {
  require first == word.trailing_zeros() >> 3

  claim 0 <= first <= 8 and (first == 8) == (word == 0) by bits
  claim every k in 0..8 {
    if k < first { byte_of(word, k) == 0 }
  } by bits

  claim if first < 8 { byte_of(word, first) != 0 } by bits
}

proof fn first_difference_is_found(word: u64, a: [u8], b: [u8], start: Int) {
  spec end = start + (word.trailing_zeros() >> 3)

  require start >= 0, marks_differences(word, a, b, start)

  claim every at in start..min(end, min(a.size, b.size)) { a[at] == b[at] }

  claim if word == 0 { end == start + 8 } else { end < min(a.size, b.size) and a[end] != b[end] }

  lowest_byte_is_found(word, word.trailing_zeros() >> 3)
}
