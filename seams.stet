// Finds where a comparison can start, given that two names begin alike.
//
// A name can be cut between two bytes if those never stand side by side within one character,
// number or spelling. Nothing that's read as a unit can cross such a cut, so the name's weights are
// those of its front followed by those of its back. Equal fronts then can't affect the order.
import ./weights { Spelling }

// One bit for each pair of bytes, which is set if a cut between them could split something.
pub type Seams { joined: Box<[u64; 1024]> }

pub fn Seams.new(spellings: [Spelling]) -> Seams {
  var seams = Seams { joined: Box.of([0; 1024]) }
  for before in 0..256 {
    for inside_char in 0x80..0xc0 { seams.join(u8(before), u8(inside_char)) }
  }

  for before in "0123456789".bytes {
    for after in "0123456789".bytes { seams.join(before, after) }
  }

  for spelling in spellings {
    for at in 1..spelling.text.size { seams.join(spelling.text[at - 1], spelling.text[at]) }
  }

  seams
}

fn Seams.join(edit self, before: u8, after: u8) {
  @joined[Int(before) * 4 + after / 64] |= u64(1) << (after % 64)
}

inline fn Seams.can_cut(self, name: [u8], at: Size) -> Bool {
  if at == 0 or at >= name.size { return true }
  ((@joined[Int(name[at - 1]) * 4 + name[at] / 64] >> (name[at] % 64)) & 1) == 0
}

// Returns the last position, up to `shared`, at which both names can be cut.
pub inline fn Seams.back_up(self, a: [u8], b: [u8], shared: Size) -> Size {
  claim result <= shared and @can_cut(a, result) and @can_cut(b, result)
  claim every later in result + 1..=shared { not (@can_cut(a, later) and @can_cut(b, later)) }

  var at = shared
  while not (@can_cut(a, at) and @can_cut(b, at)) { at -= 1 }
  at
}
