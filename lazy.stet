// Compares two names without building their keys.
part proofs/lazy, proofs/shared_size

import ./filing { byte_order, list_order, tier_order }
import ./key_format { first_difference, key_of, tier_key }
import ./packed { spells }
import ./reader { Reader, Weighed, first_letter, read_packed }
import ./tables { Tables }
import ./weights { Alphabet, Level, Order, Tier }

pub inline fn compare(tables: Tables, a: [u8], b: [u8], level: Level) -> Order {
  claim result == filing.order(tables.alphabet, a, b, level)

  if tables.articles.is_empty() {
    compare_literally(tables, a, b, level)
  } else {
    compare_past_articles(tables, a, b, level)
  }
}

fn compare_past_articles(tables: Tables, a: [u8], b: [u8], level: Level) -> Order {
  claim result == filing.order(tables.alphabet, a, b, level)

  (a_start, b_start) = (tables.articles.size_in(a), tables.articles.size_in(b))
  by_stems = compare_literally(tables, a[a_start..], b[b_start..], level.up_to_case())
  if by_stems != :same or level != :spelling { return by_stems }
  if (a_start == 0) == (b_start == 0) { return compare_bytes(a, b) }
  if a_start == 0 { :before } else { :after }
}

// Compares two texts from their very start, with no article passed over.
//
// Most comparisons are decided by the letters at the first byte that differs. That much is inlined
// into the caller's sort or search, and the rest is a call.
inline fn compare_literally(tables: Tables, a: [u8], b: [u8], level: Level) -> Order {
  claim result == filing.literal_order(tables.alphabet, a, b, level)

  shared = shared_size(a, b)
  prove a[..shared] == b[..shared]
  if shared + 2 <= min(a.size, b.size) {
    left = tables.pairs.step_at(a, shared).first_letter()
    right = tables.pairs.step_at(b, shared).first_letter()

    // A cut at the very start is always safe, so any byte will do there, and saves a branch.
    can_cut = tables.seams.can_cut_both(a[max(shared - 1, 0)], a[shared], b[shared])
    if can_cut and left != right and min(left, right) != 0 {
      proof {
        filing.backs_decide(tables.alphabet, a, b, shared, level)
        steps_decide(tables, a[shared..], b[shared..], level)
      }

      return Order.all[2 * Int(left > right)]  // An `if` would be mispredicted half the time.
    }
  } else if shared == a.size and shared == b.size {
    return :same
  }

  compare_after(tables, a, b, shared, level)
}

pub inline fn is_before(tables: Tables, a: Str, b: Str, level: Level) -> Bool {
  claim result == key_of(tables.alphabet, a, level).less(key_of(tables.alphabet, b, level))
  claim never panics
  claim terminates

  proof key_format.keys_are_in_order(tables.alphabet, a, b, level)
  compare(tables, a, b, level) == :before
}

// How many bytes two names share at the front. Its loads overlap, so that names of the usual sizes
// need no loop over single bytes. For long ones, `common_prefix` is faster.
inline fn shared_size(a: [u8], b: [u8]) -> Size {
  claim result <= a.size and result <= b.size
  claim every at in 0..result { a[at] == b[at] }
  claim result == min(a.size, b.size) or a[result] != b[result]

  size = min(a.size, b.size)
  if not (4 <= size <= 128) { return a.common_prefix(b).size }
  last = min(size - 4, 4)
  low = u64(a.load_le32(0) ^ b.load_le32(0))
  high = u64(a.load_le32(last) ^ b.load_le32(last))

  var start: Size = 0, difference = low | (high << (8 * last))
  proof halves_mark_differences(a, b, last, difference)
  while difference == 0 {
    invariant every at in 0..start { a[at] == b[at] }
    invariant marks_differences(difference, a, b, start)

    if start + 8 >= size { return size }
    start = min(start + 8, size - 8)
    difference = a.load_le64(start) ^ b.load_le64(start)
  }

  proof first_difference_is_found(difference, a, b, start)
  start + (difference.trailing_zeros() >> 3)
}

fn compare_after(tables: Tables, a: [u8], b: [u8], shared: Size, level: Level) -> Order {
  require shared <= a.size, shared <= b.size
  proved require a[..shared] == b[..shared]

  claim result == filing.literal_order(tables.alphabet, a, b, level)

  start = tables.seams.back_up(a, b, shared)

  // Nothing is split there in either name, so their equal fronts can't affect the order.
  proof {
    tables.seams.cut_is_safe(tables.alphabet, a, start)
    tables.seams.cut_is_safe(tables.alphabet, b, start)
    filing.backs_decide(tables.alphabet, a, b, start, level)
  }

  if both_need_trie(tables, a, b, start) {
    by_first = compare_first_letters(tables, a[start..], b[start..])
    if by_first != :same { return by_first }
  }

  by_letters = compare_tier(tables, a, b, start, :letter)
  if by_letters != :same { return by_letters }
  break_tie(tables, a[start..], b[start..], level)
}

inline fn both_need_trie(tables: Tables, a: [u8], b: [u8], at: Size) -> Bool {
  at < a.size
    and at < b.size
    and (tables.pairs.step_at(a, at).size | tables.pairs.step_at(b, at).size) == 0
}

// Two numbers, say, are likely to decide the order by themselves, so packing them wouldn't pay.
// Returns `:same` if the first letters don't decide it.
fn compare_first_letters(tables: Tables, a: [u8], b: [u8]) -> Order {
  require not a.is_empty(), not b.is_empty()

  claim result == :same or result == tier_order(tables.alphabet, a, b, :letter)

  left = first_letter(tables, a)
  right = first_letter(tables, b)
  if left.weight == 0 or right.weight == 0 { :same } else { compare_weighed(left, right) }
}

// The letters nearly always decide, so the names are only read again if they tie.
fn break_tie(tables: Tables, a: [u8], b: [u8], level: Level) -> Order {
  proved require tier_order(tables.alphabet, a, b, :letter) == :same

  claim result == filing.literal_order(tables.alphabet, a, b, level)

  if level == :letter { return :same }
  by_accents = compare_tier(tables, a, b, 0, :accent)
  if by_accents != :same or level == :accent { return by_accents }
  by_cases = compare_tier(tables, a, b, 0, :case)
  if by_cases != :same or level == :case { return by_cases }
  compare_bytes(a, b)
}

// Compares the bytes that the two keys would have at one tier, from `start` in both names.
inline fn compare_tier(tables: Tables, a: [u8], b: [u8], start: Size, tier: Tier) -> Order {
  require start <= a.size, start <= b.size

  claim result == tier_order(tables.alphabet, a[start..], b[start..], tier)

  proof key_format.tier_keys_are_in_order(tables.alphabet, a[start..], b[start..], tier)
  var a_at = start, b_at = start, left: u64 = 0, right: u64 = 0
  loop {
    invariant a_at <= a.size and b_at <= b.size and is_gapless(left) and is_gapless(right)
    invariant tier_order(tables.alphabet, a[start..], b[start..], tier)
      == rest_order(left, right, tables.alphabet, a[a_at..], b[b_at..], tier)
    decreases (a.size - a_at, left)

    if left == 0 { (left, a_at) = next_bytes(tables, a, a_at, tier) else break }
    if right == 0 { (right, b_at) = next_bytes(tables, b, b_at, tier) else break }
    proof low_bytes_decide(left, right, tables.alphabet, a[a_at..], b[b_at..], tier)
    if left % 256 < right % 256 { return :before }
    if left % 256 > right % 256 { return :after }
    if left == 0 { return :same }
    (left, right) = (left / 256, right / 256)
  }

  compare_tier_slowly(tables, a[start..], b[start..], tier)
}

// Reads up to the next thing that weighs anything at this tier, and returns its packed bytes and
// where it ends. The bytes are 0 at the end of the name, and it's none if they can't be packed.
inline fn next_bytes(tables: Tables, name: [u8], start: Size, tier: Tier) -> (u64, Size)? {
  require start <= name.size

  claim if result is some((bytes, end)) {
    start <= end <= name.size and (bytes == 0 or start < end)
  }

  claim if result is some((bytes, end)) {
    rest_of_key(bytes, tables.alphabet, name[end..], tier)
        == tier_key(tables.alphabet, name[start..], tier)
      and is_gapless(bytes)
      and (bytes != 0 or end == name.size)
  }

  var at = start
  while at < name.size {
    invariant tier_key(tables.alphabet, name[at..], tier)
      == tier_key(tables.alphabet, name[start..], tier)

    (packed, end) = try read_packed(tables, name, at)
    proof {
      key_format.key_starts_with_unit(tables.alphabet, name[at..], tier)
      word_unpacks(
        packed.bytes(tier),
        key_format.encoded(filing.unit_items(tables.alphabet, name[at..], tier)),
      )
    }

    at = end
    if packed.bytes(tier) != 0 { return (packed.bytes(tier), at) }
  }

  (0, at)
}

// Compares one tier a weight at a time. This works for any names in any alphabet.
fn compare_tier_slowly(tables: Tables, first: [u8], second: [u8], tier: Tier) -> Order {
  claim result == tier_order(tables.alphabet, first, second, tier)

  var a = Reader(tables, first, tier), b = Reader(tables, second, tier)
  loop {
    invariant list_order(a.to_come(), b.to_come())
      == tier_order(tables.alphabet, first, second, tier)
    decreases (a.unread(), a.waiting())

    left = a.next()
    order = compare_weighed(left, b.next())
    if order != :same or left.weight == 0 { return order }
  }
}

inline fn compare_weighed(a: Weighed, b: Weighed) -> Order {
  claim result == filing.item_order(a.item(), b.item())

  if a.weight != b.weight { return compare_sizes(a.weight, b.weight) }
  if a.detail.size != b.detail.size { return compare_sizes(a.detail.size, b.detail.size) }
  compare_bytes(a.detail, b.detail)
}

fn compare_bytes(a: [u8], b: [u8]) -> Order {
  claim result == byte_order(a, b)

  for at in 0..min(a.size, b.size) {
    if a[at] != b[at] { return compare_sizes(a[at], b[at]) }
  }

  compare_sizes(a.size, b.size)
}

inline fn compare_sizes(a: Size, b: Size) -> Order {
  if a < b { :before } else if a > b { :after } else { :same }
}
