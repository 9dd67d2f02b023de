// Compares two names without building their keys.
import ./reader { Reader, read_packed }
import ./seams { Seams }
import ./tables { Tables }
import ./weights { Level, Tier }

// Where the first of two names is filed, relative to the second.
pub type Order = before | same | after

pub fn compare(tables: Tables, seams: Seams, a: [u8], b: [u8], level: Level) -> Order {
  shared = a.common_prefix(b).size
  if shared == a.size and shared == b.size { return :same }
  start = seams.back_up(a, b, shared)

  // The letters nearly always decide, so the names are only read again if they tie.
  by_letters = compare_tier(tables, a[start..], b[start..], :letter)
  if by_letters != :same { return by_letters }
  for tier in Tier.all[1..level.tier_count] {
    order = compare_tier(tables, a[start..], b[start..], tier)
    if order != :same { return order }
  }

  if level == :spelling { compare_bytes(a[shared..], b[shared..]) } else { :same }
}

inline fn compare_tier(tables: Tables, a: [u8], b: [u8], tier: Tier) -> Order {
  compare_packed(tables, a, b, tier) else compare_plainly(tables, a, b, tier)
}

// Compares the bytes that the two keys would have at one tier. Returns none if it comes to
// something that can't be packed.
inline fn compare_packed(tables: Tables, a: [u8], b: [u8], tier: Tier) -> Order? {
  var a_at: Size = 0, b_at: Size = 0, left: u64 = 0, right: u64 = 0
  loop {
    decreases (a.size - a_at, left)

    while left == 0 and a_at < a.size {
      (packed, end) = try read_packed(tables, a, a_at)
      (left, a_at) = (packed.bytes(tier), end)
    }

    while right == 0 and b_at < b.size {
      (packed, end) = try read_packed(tables, b, b_at)
      (right, b_at) = (packed.bytes(tier), end)
    }

    if left % 256 != right % 256 { return compare_sizes(Size(left % 256), Size(right % 256)) }
    if left == 0 { return :same }
    (left, right) = (left / 256, right / 256)
  }
}

fn compare_plainly(tables: Tables, first: [u8], second: [u8], tier: Tier) -> Order {
  var a = Reader(tables, first, tier), b = Reader(tables, second, tier)
  loop {
    decreases (a.unread(), a.waiting())

    left = a.next()
    right = b.next()
    if left.weight != right.weight { return compare_sizes(left.weight, right.weight) }
    if left.weight == 0 { return :same }
    if not left.detail.is_empty() {
      order = compare_details(left.detail, right.detail)
      if order != :same { return order }
    }
  }
}

fn compare_details(a: [u8], b: [u8]) -> Order {
  if a.size != b.size { compare_sizes(a.size, b.size) } else { compare_bytes(a, b) }
}

fn compare_bytes(a: [u8], b: [u8]) -> Order {
  for at in 0..min(a.size, b.size) {
    if a[at] != b[at] { return compare_sizes(a[at], b[at]) }
  }

  compare_sizes(a.size, b.size)
}

inline fn compare_sizes(a: Size, b: Size) -> Order {
  if a < b { :before } else if a > b { :after } else { :same }
}
