// The compiled form of an alphabet: a trie over the UTF-8 bytes of its spellings, in one flat list,
// whose nodes point into one flat list of weights. With it are the Pairs that let most spellings
// skip it, the Seams and the Articles.
part proofs/tables

import ./articles { Articles }
import ./filing { begins, longest, weights_at }
import ./packed { Packed }
import ./pairs { Pairs }
import ./seams { Seams }
import ./weights { Alphabet, Element, Spelling, Tier, Weight }

pub type Node {
  // The children are side by side, with one for every byte from `low_byte` on, used or not. So
  // finding one takes a subtraction and no search.
  first_child: Size = 0,
  child_count: u8 = 0,
  low_byte: u8 = 0,
  pub readonly is_spelling: Bool = false,
  // The weights at tier t are weights[bounds[t]..bounds[t + 1]].
  bounds: [Size; 4] = [0; 4],
  pub readonly packed: Packed? = none,  // The same weights, if they fit.
}

pub type Tables {
  pub readonly nodes: List<Node>,  // The first 256 are for a spelling's first byte.
  weights: List<Weight>,
  pub readonly numbers: Weight,
  pub readonly others: Weight,
  pub readonly pairs: Pairs,
  pub readonly seams: Seams,
  pub readonly articles: Articles,
  pub readonly alphabet: ProofOnly<Alphabet>,
  paths: ProofOnly<List<List<u8>>>,  // The bytes that lead to each node.
} where nodes.size >= 256 and every node in nodes { node.is_within(nodes.size, weights.size) }
  claim @alphabet.is_valid() and @numbers == @alphabet.numbers and @others == @alphabet.others
  claim is_trie(@nodes, @paths, @weights, @alphabet.spellings, [])
  claim @seams.cover(@alphabet.spellings) and @pairs.follow(@alphabet)
  claim @articles.listed == @alphabet.articles

// This is checked once, when the tables are built, so that reading them needs no checks.
fn Node.is_within(self, node_count: Size, weight_count: Size) -> Bool {
  @first_child + @child_count <= node_count
    and @bounds[0] <= @bounds[1] <= @bounds[2] <= @bounds[3] <= weight_count
}

// A spelling that was found in a name: its weights at one tier, and where it ends.
pub data Match { weights: [Weight], end: Size }

// A node that's still to be filled in. Its path is the first `depth` bytes of all these spellings.
data Branch { node: Size, depth: Size, spellings: [Spelling] }

internal fn Tables.new(take alphabet: Alphabet) -> Tables {
  proved require alphabet.is_valid()

  claim result.alphabet == alphabet
  claim never panics
  claim terminates

  pairs = Pairs(alphabet)
  source: ProofOnly<Alphabet> = proof_only(alphabet)
  all: ProofOnly<List<Spelling>> = proof_only(alphabet.spellings)
  Alphabet { spellings, numbers, others, articles } = take alphabet
  in_order = spellings.sorted_by(spelling => spelling.text[..])
  var nodes = List.filled(256, Node {}), weights = List<Weight>(), waiting = List<Branch>()
  spec var paths = child_paths([], 0, 256)
  proof root_has_all(source, in_order)
  add_branches(edit waiting, in_order, 0, 0, 0, proof_only([]), all)
  proof trie_is_begun(nodes, all, waiting)
  while waiting.pop() is some(branch) {
    invariant is_trie(nodes, paths, weights, all, waiting)
    invariant every node in nodes { node.is_within(nodes.size, weights.size) }
    decreases work_left(waiting)

    spec before = (nodes, weights, waiting)
    proof last_is_a_branch(nodes, paths, weights, all, waiting, branch)
    path: ProofOnly<List<u8>> = proof_only(paths[branch.node])
    node = Node.of_branch(edit weights, branch, nodes.size, path, source)
    longer = branch.spellings[Int(node.is_spelling)..]
    proof work_shrinks(waiting, branch, Int(node.is_spelling), path, all)
    add_branches(edit waiting, longer, branch.depth, node.first_child, node.low_byte, path, all)
    nodes.grow_by(node.child_count, Node {})
    nodes[branch.node] = node
    proof trie_grows(
      before.0, paths, before.1, all, before.2, branch, node, nodes, weights, waiting,
    )
    spec paths += child_paths(path, node.low_byte, node.child_count)
  }

  // allow(slow-guard): it's one pass over the nodes, once for each set of rules.
  Tables {
    nodes,
    weights,
    numbers,
    others,
    pairs,
    seams: Seams(in_order),
    articles: Articles(articles),
    alphabet: source,
    paths: proof_only(paths),
  }
}

// Makes a branch's node. Its children, if it has any, are to go at `first_child`.
fn Node.of_branch(
  edit weights: List<Weight>,
  branch: Branch,
  first_child: Size,
  path: ProofOnly<List<u8>>,
  alphabet: ProofOnly<Alphabet>,
) -> Node {
  proved require alphabet.is_valid() and branch.is_at(path, alphabet.spellings)

  claim (old weights).is_prefix_of(weights) and result.first_child == first_child
  claim every spelling in branch.spellings[Int(result.is_spelling)..] {
    result.low_byte <= byte_at(spelling, branch.depth)
  }

  claim result.weighs(path, weights, alphabet.spellings)
  claim result.bounds[0] <= result.bounds[1] <= result.bounds[2] <= result.bounds[3] <= weights.size
  claim result.spans(path, alphabet.spellings)
  claim are_below(branch.spellings[Int(result.is_spelling)..], path, 1, alphabet.spellings)
  claim never panics
  claim terminates

  var node = Node { first_child }, longer = branch.spellings
  proof shortest_is_first(alphabet, longer, path)
  if longer[0].text.size == branch.depth {
    node.is_spelling = true
    node.bounds = add_weights(edit weights, longer[0].elements)
    node.packed = Packed.of_spelling(longer[0].elements)
    longer = longer[1..]
  }

  proof next_bytes_rise(longer, path, alphabet.spellings)
  if longer.last() is some(last) {
    node.low_byte = longer[0].text[branch.depth]
    proof text_has_no_byte_255(last.text, branch.depth)
    node.child_count = last.text[branch.depth] - node.low_byte + 1
  }

  node
}

// Shares a node's longer spellings out among its children, by their byte at `depth`.
fn add_branches(
  edit waiting: List<Branch>,
  longer: [Spelling],
  depth: Size,
  first_child: Size,
  low_byte: u8,
  path: ProofOnly<List<u8>>,
  all: ProofOnly<List<Spelling>>,
) {
  from longer
  proved require depth == path.size and are_below(longer, path, 1, all)
  proved require first_child <= 1 << 48
    and every spelling in longer { low_byte <= byte_at(spelling, depth) }

  claim (old waiting).is_prefix_of(waiting)
  claim are_children(waiting[old waiting.size..], path, first_child, low_byte, all)
  claim work_left(waiting) == work_left(old waiting) + bytes_past(longer, depth)
  claim never panics
  claim terminates

  proof {
    next_bytes_rise(longer, path, all)
    unfold are_below(longer, path, 1, all)
    chunks_are_groups(longer, depth)
  }

  groups = longer.chunks_by(spelling => spelling.text[depth])
  prove groups == longer.chunks_by(spelling => byte_at(spelling, depth))
  for done, group in groups {
    invariant waiting.size == old waiting.size + done and (old waiting).is_prefix_of(waiting)
    invariant work_left(waiting)
      == work_left(old waiting) + groups[..done].sum(each => bytes_past(each, depth))
    invariant every at in 0..done {
      waiting[old waiting.size + at].is_of(groups[at], depth, first_child, low_byte)
    }

    child = first_child + (group[0].text[depth] - low_byte)
    waiting.push(Branch { node: child, depth: depth + 1, spellings: group })
  }

  proof groups_are_children(waiting[old waiting.size..], longer, path, first_child, low_byte, all)
}

// Adds one spelling's weights a tier at a time, without the zeros, and returns its node's bounds.
fn add_weights(edit weights: List<Weight>, elements: [Element]) -> [Size; 4] {
  claim (old weights).is_prefix_of(weights)
  claim result[0] <= result[1] <= result[2] <= result[3] <= weights.size
  claim every tier: Tier { has_weights(weights, result, elements, tier) }

  var bounds: [Size; 4] = [weights.size; 4]
  for tier in Tier.all {
    add_tier(edit weights, elements, tier)
    bounds[Int(tier) + 1] = weights.size
  }

  bounds
}

fn add_tier(edit weights: List<Weight>, elements: [Element], tier: Tier) {
  claim weights == old weights + weights_at(elements, tier)

  for element in elements {
    if element.weight(tier) != 0 { weights.push(element.weight(tier)) }
  }
}

// Finds the longest spelling that starts at `start`.
pub inline fn Tables.longest_match(self, name: [u8], start: Size, tier: Tier) -> Match? {
  require start < name.size

  claim if result is some(found) { start < found.end <= name.size }
  claim match longest(@alphabet.spellings, name[start..]) {
    some(spelling) => result is some(found)
      and found.end == start + spelling.text.size
      and found.weights == weights_at(spelling.elements, tier)
    none => result is none
  }

  (index, end) = @walk(name, start)
  found = @nodes[index]
  if not found.is_spelling { return none }
  Match { weights: @weights[found.bounds[Int(tier)]..found.bounds[Int(tier) + 1]], end }
}

// Returns the node of the longest spelling that starts at `start`, and where that ends. If there's
// no such spelling, it's the first byte's node.
pub inline fn Tables.walk(self, name: [u8], start: Size) -> (Size, Size) {
  require start < name.size

  claim result.0 < @nodes.size and start < result.1 <= name.size
  claim match longest(@alphabet.spellings, name[start..]) {
    some(spelling) =>
      result.1 == start + spelling.text.size and @nodes[result.0].holds(spelling.elements, @weights)
    none => @nodes[result.0].is_bare()
  }

  var index: Size = name[start], at: Size = start + 1, best = index, best_end = at
  while at < name.size {
    invariant start < best_end <= at <= name.size and index < @nodes.size and best < @nodes.size

    // `best` is the longest spelling within the bytes that have been read, if there's one.
    invariant @has_path(index, name[start..at])
      and @has_path(best, name[start..best_end])
      and (@nodes[best].is_spelling or best_end == start + 1)
      and none_between(@alphabet.spellings, name[start..], best_end - start, at - start)

    proof @walk_goes_on(name, start, at, index)
    node = @nodes[index]
    offset = Int(name[at]) - node.low_byte
    if not (0 <= offset < node.child_count) { break }
    index = node.first_child + offset
    at += 1
    if @nodes[index].is_spelling { (best, best_end) = (index, at) }
  }

  proof @walk_finds_longest(name, start, best_end, best)
  (best, best_end)
}
