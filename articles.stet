// Finds the article that a name starts with.
part proofs/articles

import ./filing { article_size, begins, fits }

// In the order of their bytes, so that those which begin alike stand together.
pub type Articles { sorted: List<Text>, pub readonly listed: ProofOnly<List<Text>> }
  claim is_permutation(@sorted, @listed) and are_in_order(@sorted)

pub fn Articles.new(take listed: List<Text>) -> Articles {
  claim result.listed == old listed

  listed.sort()
  Articles { sorted: listed, listed: proof_only(old listed) }
}

pub inline fn Articles.is_empty(self) -> Bool {
  claim result == @listed.is_empty()

  @sorted.is_empty()
}

// How many bytes a name's article has, or 0 if it has none.
pub inline fn Articles.size_in(self, name: [u8]) -> Size {
  claim result <= name.size
  claim result == article_size(@listed, name)

  if @is_empty() { 0 } else { @search(name) }
}

// What a name is filed by: all that follows its article, or the whole of it if it has none.
pub inline fn Articles.stem(self, name: [u8]) -> [u8] { name[@size_in(name)..] }

// Each byte of the name narrows down the articles that could still fit. The last byte isn't tried,
// since something has to follow an article.
fn Articles.search(self, name: [u8]) -> Size {
  claim result <= name.size
  claim result == article_size(@listed, name)
  claim never panics
  claim terminates

  var alike = @sorted[..], longest: Size = 0
  for at in 0..name.size - 1 {
    invariant longest <= at and are_alike(alike, @listed, name, at)
    invariant is_longest_within(longest, @listed, name, at)

    proof next_bytes_rise(alike, name, at)
    alike = alike[alike.partition_point(article => article.size <= at or article[at] < name[at])..]
    alike = alike[..alike.partition_point(article => article.get(at) == name[at])]
    proof shortest_is_first(alike, @listed, name, at + 1)
    shortest = alike.first() else break
    if shortest.size == at + 1 { longest = at + 1 }
  }

  longest
}
