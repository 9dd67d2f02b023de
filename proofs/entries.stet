// Why entries that are in order as numbers have their keys in order.
part of letter_keys

// A batch has the keys from `first` on, and eight spare bytes.
spec fn Batch.holds(self, all: [List<u8>], first: Int) -> Bool {
  opaque

  size = min(batch_size, all.size - first)
  first >= 0 and @bounds.size == size + 1 and every at in 0..size {
    appears_at(@bytes, all[first + at], @bounds[at])
      and @bounds[at + 1] == @bounds[at] + all[first + at].size
      and @bounds[at + 1] + 8 <= @bytes.size
  }
}

spec fn none_starts_another(all: [List<u8>]) -> Bool {
  opaque

  every a in all {
    every b in all { a == b or not begins(a, b) }
  }
}

proof fn letter_keys_start_no_other(tables: Tables, names: [List<u8>]) {
  spec all = names.map(name => key_of(tables.alphabet, name, :letter))

  require every name in names { name.size <= key_format.largest }

  claim none_starts_another(all)

  prove every i in 0..all.size {
    every j in 0..all.size { all[i] == all[j] or not begins(all[i], all[j]) }
  } by {
    (a, b) = (filing.stem(tables.alphabet, names[i]), filing.stem(tables.alphabet, names[j]))
    key_format.tier_keys_are_in_order(tables.alphabet, a, b, :letter)
  }
}

pub spec fn LetterKeys.key(self, index: Int) -> [u8] { @all.get(index) else [] }

pub spec fn LetterKeys.index_of(self, entry: Entry) -> Int { Int(entry & @index_mask) }

spec fn padded(key: [u8], at: Int) -> u8 { key.get(at) else 0 }

// With zeros after their ends, two keys have the same first `depth` bytes.
spec fn are_alike(a: [u8], b: [u8], depth: Int) -> Bool {
  opaque

  claim depth > 0 or result

  every at in 0..depth { padded(a, at) == padded(b, at) }
}

// Its high bytes are those of its key from `depth` on.
pub spec fn LetterKeys.is_entry(self, entry: Entry, depth: Int) -> Bool {
  opaque

  every k in 0..@width {
    byte_of(entry, 7 - k) == padded(@key(@index_of(entry)), depth + k)
  }
}

// The second has no greater key bytes than the first.
pub spec fn LetterKeys.are_level(self, first: Entry, second: Entry) -> Bool {
  second <= (first | @index_mask)
}

proof fn masks_keep_bytes(word: u64, index: u64, size: Int, width: Int) {
  spec mask = u64.max_value() >> (8 * width)
  spec entry = (word & ~(u64.max_value() >> (8 * size))) | index

  require 0 <= size <= width <= 7, index <= mask

  claim (entry & mask) == index by bits
  claim every k in 0..8 {
    k >= width or byte_of(entry, 7 - k) == if k < size { byte_of(word, 7 - k) } else { 0 }
  } by bits
}

proof fn LetterKeys.entry_has_bytes(
  self,
  bytes: [u8],
  start: Int,
  index: Int,
  depth: Int,
  size: Int,
) {
  spec entry = (bytes.load_be64(start + depth) & ~(u64.max_value() >> (8 * size))) | u64(index)

  require 0 <= index < @all.size,
    0 <= depth <= @all[index].size,
    size == min(@all[index].size - depth, @width)
  require appears_at(bytes, @all[index], start), start + @all[index].size + 8 <= bytes.size

  claim @index_of(entry) == index and @is_entry(entry, depth)

  word = bytes.load_be64(start + depth)
  masks_keep_bytes(word, u64(index), size, @width)
}

proof fn high_bytes_decide(low: u64, high: u64, width: Int) {
  spec mask = u64.max_value() >> (8 * width)
  spec first = (low ^ high).leading_zeros() >> 3

  require low <= high, 1 <= width <= 7

  claim (high <= (low | mask)) == (first >= width) by bits
  claim every k in 0..8 { k >= first or byte_of(low, 7 - k) == byte_of(high, 7 - k) } by bits
  claim if first < width { byte_of(low, 7 - first) < byte_of(high, 7 - first) } by bits
  claim if first >= width {
    (low & mask) <= (high & mask) and (low | mask) == (high | mask)
  } by bits
}

proof fn padded_bytes_decide(a: [u8], b: [u8], at: Int) {
  require at >= 0, are_alike(a, b, at), padded(a, at) < padded(b, at)

  claim a.less(b)
}

proof fn LetterKeys.entries_order_keys(self, low: Entry, high: Entry, depth: Int) {
  spec a = @key(@index_of(low))
  spec b = @key(@index_of(high))

  require low <= high,
    depth >= 0,
    @is_entry(low, depth),
    @is_entry(high, depth),
    are_alike(a, b, depth)

  claim if @are_level(low, high) {
    are_alike(a, b, depth + @width) and @index_of(low) <= @index_of(high)
  } else {
    a.less(b)
  }

  high_bytes_decide(low, high, @width)
  end = depth + min((low ^ high).leading_zeros() >> 3, @width)

  if not @are_level(low, high) { padded_bytes_decide(a, b, end) }
}

proof fn LetterKeys.key_fits_in_memory(self, index: Int) {
  claim @key(index).size + 8 <= key_format.largest

  if 0 <= index < @all.size {
    unfold @batches[index / batch_size].holds(@all, index / batch_size * batch_size)
  }
}
