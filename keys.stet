// A name's sort key is its letter weights, then its accent weights, then its case weights, with a
// zero byte after each tier, and last of all the name itself.
import ./reader { Reader }
import ./tables { Tables }
import ./weights { Level, Tier }

// A number below this takes one byte. The eight bytes from here up say how many more follow.
const first_long = 248

pub fn append_key(edit key: List<u8>, tables: Tables, name: [u8], level: Level) {
  for tier in Tier.all[..level.tier_count] {
    var reader = Reader(tables, name, tier)
    loop {
      decreases (reader.unread(), reader.waiting())

      next = reader.next()
      append_number(edit key, next.weight)
      if next.weight == 0 { break }
      if not next.detail.is_empty() {
        append_number(edit key, next.detail.size)
        key.extend(next.detail)
      }
    }
  }

  if level == :spelling { key.extend(name) }
}

// A smaller number gets bytes that sort earlier, and no number's bytes are the start of another's.
inline fn append_number(edit key: List<u8>, number: Size) {
  if number < first_long {
    key.push(u8(number))
  } else {
    size = (u64(number).bit_width() + 7) / 8
    key.push(u8(first_long - 1 + size))
    key.extend(u64(number).be_bytes()[8 - size..])
  }
}
