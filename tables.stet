// The compiled form of an alphabet: a trie over the UTF-8 bytes of its spellings, in one flat list,
// whose nodes point into one flat list of weights. With it are the Pairs that let most spellings
// skip it, and the Seams.
import ./packed { Packed }
import ./pairs { Pairs }
import ./seams { Seams }
import ./weights { Alphabet, Element, Spelling, Tier, Weight }

pub type Node {
  // The children are side by side, with one for every byte from `low_byte` on, used or not. So
  // finding one takes a subtraction and no search.
  first_child: Size = 0,
  child_count: u8 = 0,
  low_byte: u8 = 0,
  pub readonly is_spelling: Bool = false,
  // The weights at tier t are weights[bounds[t]..bounds[t + 1]].
  bounds: [Size; 4] = [0; 4],
  pub readonly packed: Packed? = none,  // The same weights, if they fit.
}

pub type Tables {
  pub readonly nodes: List<Node>,  // The first 256 are for a spelling's first byte.
  weights: List<Weight>,
  pub readonly numbers: Weight,
  pub readonly others: Weight,
  pub readonly pairs: Pairs,
  pub readonly seams: Seams,
} where nodes.size >= 256 and every node in nodes { node.is_within(nodes.size, weights.size) }

// This is checked once, when the tables are built, so that reading them needs no checks.
fn Node.is_within(self, node_count: Size, weight_count: Size) -> Bool {
  @first_child + @child_count <= node_count
    and @bounds[0] <= @bounds[1] <= @bounds[2] <= @bounds[3] <= weight_count
}

// A spelling that was found in a name: its weights at one tier, and where it ends.
pub data Match { weights: [Weight], end: Size }

// A node that's still to be filled in. Its path is the first `depth` bytes of all these spellings.
data Branch { node: Size, depth: Size, spellings: [Spelling] }

pub fn Tables.new(take alphabet: Alphabet) -> Tables {
  pairs = Pairs(alphabet)
  Alphabet { spellings, numbers, others } = take alphabet
  in_order = spellings.sorted_by(spelling => spelling.text[..])
  var nodes = List.filled(256, Node {}), weights = List<Weight>(), waiting = List<Branch>()
  for group in in_order.chunks_by(spelling => spelling.text[0]) {
    waiting.push(Branch { node: group[0].text[0], depth: 1, spellings: group })
  }

  while waiting.pop() is some(branch) {
    var node = Node {}, longer = branch.spellings
    if longer[0].text.size == branch.depth {
      node.is_spelling = true
      node.bounds = add_weights(edit weights, longer[0].elements)
      node.packed = Packed.of_spelling(longer[0].elements)
      longer = longer[1..]
    }

    if longer.last() is some(last) {
      node.first_child = nodes.size
      node.low_byte = longer[0].text[branch.depth]
      node.child_count = last.text[branch.depth] - node.low_byte + 1  // UTF-8 has no byte 255.
      nodes.grow_by(node.child_count, Node {})
    }

    for group in longer.chunks_by(spelling => spelling.text[branch.depth]) {
      child = node.first_child + (group[0].text[branch.depth] - node.low_byte)
      waiting.push(Branch { node: child, depth: branch.depth + 1, spellings: group })
    }

    nodes[branch.node] = node
  }

  // allow(slow-guard): it's one pass over the nodes, once for each set of rules.
  Tables { nodes, weights, numbers, others, pairs, seams: Seams(in_order) }
}

// Adds one spelling's weights a tier at a time, without the zeros, and returns its node's bounds.
fn add_weights(edit weights: List<Weight>, elements: [Element]) -> [Size; 4] {
  var bounds: [Size; 4] = [weights.size; 4]
  for tier in Tier.all {
    for element in elements {
      if element.weight(tier) != 0 { weights.push(element.weight(tier)) }
    }

    bounds[Int(tier) + 1] = weights.size
  }

  bounds
}

// Finds the longest spelling that starts at `start`.
pub inline fn Tables.longest_match(self, name: [u8], start: Size, tier: Tier) -> Match? {
  require start < name.size

  claim if result is some(found) { start < found.end <= name.size }

  (index, end) = @walk(name, start)
  found = @nodes[index]
  if not found.is_spelling { return none }
  Match { weights: @weights[found.bounds[Int(tier)]..found.bounds[Int(tier) + 1]], end }
}

// Returns the node of the longest spelling that starts at `start`, and where that ends. If there's
// no such spelling, it's the first byte's node.
pub inline fn Tables.walk(self, name: [u8], start: Size) -> (Size, Size) {
  require start < name.size

  claim result.0 < @nodes.size and start < result.1 <= name.size

  var index: Size = name[start], at: Size = start + 1, best = index, best_end = at
  while at < name.size {
    node = @nodes[index]
    offset = Int(name[at]) - node.low_byte
    if not (0 <= offset < node.child_count) { break }
    index = node.first_child + offset
    at += 1
    if @nodes[index].is_spelling { (best, best_end) = (index, at) }
  }

  (best, best_end)
}
