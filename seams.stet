// Finds where a comparison can start, given that two names begin alike.
//
// A name can be cut between two bytes if those never stand side by side within one character,
// number or spelling. Nothing that's read as a unit can cross such a cut, so the name's weights are
// those of its front followed by those of its back. Equal fronts then can't affect the order.
import ./filing { is_seam, items }
import ./weights { Alphabet, Spelling, Tier }

const inside_char: u32 = 1
const digit: u32 = 2

// Each byte that can continue something has a bit, and `joins` has, for each byte, the bits of
// those that it can be joined to. If the bits run out they're shared, which only rules out some
// safe cuts.
pub type Seams { bits: [u32; 256], joins: [u32; 256] }

pub fn Seams.new(spellings: [Spelling]) -> Seams {
  claim result.cover(spellings)

  var bits = [u32(0); 256], joins = [inside_char; 256], next_bit = 2
  bits[0x80..0xc0].fill(inside_char)
  bits[Int('0')..=Int('9')].fill(digit)
  joins[Int('0')..=Int('9')].fill(inside_char | digit)
  for done, spelling in spellings {
    invariant 2 <= next_bit <= 31 and Seams { bits, joins }.cover(spellings[..done])

    for at in 1..spelling.text.size {
      invariant 2 <= next_bit <= 31 and Seams { bits, joins }.cover(spellings[..done])
      invariant every before in 1..min(at, spelling.text.size) {
        Seams { bits, joins }.join(spelling.text[before - 1], spelling.text[before])
      }

      byte = spelling.text[at]
      if bits[byte] == 0 {
        bits[byte] = u32(1) << next_bit
        next_bit = if next_bit < 31 { next_bit + 1 } else { 2 }
      }

      joins[spelling.text[at - 1]] |= bits[byte]
    }
  }

  Seams { bits, joins }
}

// Any two bytes that can stand side by side in a character, a number or a spelling are joined.
pub spec fn Seams.cover(self, spellings: [Spelling]) -> Bool {
  (every first: u8 {
    every second: u8 {
      if 0x80 <= second < 0xc0 or (first.is_digit() and second.is_digit()) { @join(first, second) }
    }
  })
    and every spelling in spellings {
      every at in 1..spelling.text.size { @join(spelling.text[at - 1], spelling.text[at]) }
    }
}

pub spec fn Seams.join(self, first: u8, second: u8) -> Bool { (@joins[first] & @bits[second]) != 0 }

pub spec fn Seams.allow_cut(self, name: [u8], at: Int) -> Bool {
  at <= 0 or at >= name.size or not @join(name[at - 1], name[at])
}

// Whether a cut after `before` is safe in two names that go on with `a` and with `b`.
pub inline fn Seams.can_cut_both(self, before: u8, a: u8, b: u8) -> Bool {
  claim result == (not @join(before, a) and not @join(before, b))

  (@joins[before] & (@bits[a] | @bits[b])) == 0
}

inline fn Seams.can_cut(self, name: [u8], at: Size) -> Bool {
  claim result == @allow_cut(name, at)

  at == 0 or at >= name.size or (@joins[name[at - 1]] & @bits[name[at]]) == 0
}

// Returns the last position, up to `shared`, at which both names can be cut.
pub inline fn Seams.back_up(self, a: [u8], b: [u8], shared: Size) -> Size {
  claim result <= shared and @can_cut(a, result) and @can_cut(b, result)
  claim every later in result + 1..=shared { not (@can_cut(a, later) and @can_cut(b, later)) }

  var at = shared
  while not (@can_cut(a, at) and @can_cut(b, at)) { at -= 1 }
  at
}

// A cut that the seams allow splits no spelling, number or character, and changes no weight.
pub proof fn Seams.cut_is_safe(self, alphabet: Alphabet, name: [u8], at: Int) {
  require @cover(alphabet.spellings), 0 <= at <= name.size, @allow_cut(name, at)

  claim is_seam(alphabet, name, at)
  claim every tier: Tier {
    items(alphabet, name, tier)
      == items(alphabet, name[..at], tier) + items(alphabet, name[at..], tier)
  } by {
    filing.cut_splits_nothing(alphabet, name, at, tier)
  }
}
