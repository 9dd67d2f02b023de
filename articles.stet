// Finds the article that a name starts with.

// In the order of their bytes, so that those which begin alike stand together.
pub type Articles { sorted: List<Text> }

pub fn Articles.new(take listed: List<Text>) -> Articles {
  listed.sort()
  Articles { sorted: listed }
}

pub inline fn Articles.is_empty(self) -> Bool { @sorted.is_empty() }

// How many bytes a name's article has, or 0 if it has none.
pub inline fn Articles.size_in(self, name: [u8]) -> Size {
  if @is_empty() { 0 } else { @search(name) }
}

// What a name is filed by: all that follows its article, or the whole of it if it has none.
pub inline fn Articles.stem(self, name: [u8]) -> [u8] { name[@size_in(name)..] }

// Each byte of the name narrows down the articles that could still fit. The last byte isn't tried,
// since something has to follow an article.
fn Articles.search(self, name: [u8]) -> Size {
  var alike = @sorted[..], longest: Size = 0
  for at in 0..name.size - 1 {
    alike = alike[alike.partition_point(article => article.size <= at or article[at] < name[at])..]
    alike = alike[..alike.partition_point(article => article[at] == name[at])]
    shortest = alike.first() else break
    if shortest.size == at + 1 { longest = at + 1 }
  }

  longest
}
