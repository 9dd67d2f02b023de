// Compares two names without building their keys.
import ./reader { Reader }
import ./seams { Seams }
import ./tables { Tables }
import ./weights { Level, Tier }

// Where the first of two names is filed, relative to the second.
pub type Order = before | same | after

pub fn compare(tables: Tables, seams: Seams, a: [u8], b: [u8], level: Level) -> Order {
  shared = a.common_prefix(b).size
  start = seams.back_up(a, b, shared)

  // The letters nearly always decide, so the names are only read again if they tie.
  for tier in Tier.all[..level.tier_count] {
    order = compare_tier(Reader(tables, a[start..], tier), Reader(tables, b[start..], tier))
    if order != :same { return order }
  }

  if level == :spelling { compare_bytes(a[shared..], b[shared..]) } else { :same }
}

inline fn compare_tier(take a: Reader, take b: Reader) -> Order {
  loop {
    decreases (a.unread(), a.waiting())

    left = a.next()
    right = b.next()
    if left.weight != right.weight { return compare_sizes(left.weight, right.weight) }
    if left.weight == 0 { return :same }
    if not left.detail.is_empty() {
      order = compare_details(left.detail, right.detail)
      if order != :same { return order }
    }
  }
}

fn compare_details(a: [u8], b: [u8]) -> Order {
  if a.size != b.size { compare_sizes(a.size, b.size) } else { compare_bytes(a, b) }
}

fn compare_bytes(a: [u8], b: [u8]) -> Order {
  for at in 0..min(a.size, b.size) {
    if a[at] != b[at] { return compare_sizes(a[at], b[at]) }
  }

  compare_sizes(a.size, b.size)
}

inline fn compare_sizes(a: Size, b: Size) -> Order {
  if a < b { :before } else if a > b { :after } else { :same }
}
