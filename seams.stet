// Finds where a comparison can start, given that two names begin alike.
//
// A name can be cut between two bytes if those never stand side by side within one character,
// number or spelling. Nothing that's read as a unit can cross such a cut, so the name's weights are
// those of its front followed by those of its back. Equal fronts then can't affect the order.
import ./weights { Spelling }

const inside_char: u32 = 1
const digit: u32 = 2

// Each byte that can continue something has a bit, and `joins` has, for each byte, the bits of
// those that it can be joined to. If the bits run out they're shared, which only rules out some
// safe cuts.
pub type Seams { bits: [u32; 256], joins: [u32; 256] }

pub fn Seams.new(spellings: [Spelling]) -> Seams {
  var bits = [u32(0); 256], joins = [inside_char; 256], next_bit = 2
  bits[0x80..0xc0].fill(inside_char)
  bits[Int('0')..=Int('9')].fill(digit)
  joins[Int('0')..=Int('9')].fill(inside_char | digit)
  for spelling in spellings {
    for at in 1..spelling.text.size {
      byte = spelling.text[at]
      if bits[byte] == 0 {
        bits[byte] = u32(1) << next_bit
        next_bit = if next_bit < 31 { next_bit + 1 } else { 2 }
      }

      joins[spelling.text[at - 1]] |= bits[byte]
    }
  }

  Seams { bits, joins }
}

// Whether a cut after `before` is safe in two names that go on with `a` and with `b`.
pub inline fn Seams.can_cut_both(self, before: u8, a: u8, b: u8) -> Bool {
  (@joins[before] & (@bits[a] | @bits[b])) == 0
}

inline fn Seams.can_cut(self, name: [u8], at: Size) -> Bool {
  at == 0 or at >= name.size or (@joins[name[at - 1]] & @bits[name[at]]) == 0
}

// Returns the last position, up to `shared`, at which both names can be cut.
pub inline fn Seams.back_up(self, a: [u8], b: [u8], shared: Size) -> Size {
  claim result <= shared and @can_cut(a, result) and @can_cut(b, result)
  claim every later in result + 1..=shared { not (@can_cut(a, later) and @can_cut(b, later)) }

  var at = shared
  while not (@can_cut(a, at) and @can_cut(b, at)) { at -= 1 }
  at
}
