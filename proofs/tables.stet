// Why the trie has just the alphabet's spellings, and why a walk of it finds the longest.
part of tables

// Each node is right for its path, or else is still waiting to be filled in.
spec fn is_trie(
  nodes: [Node],
  paths: [List<u8>],
  weights: [Weight],
  all: [Spelling],
  waiting: [Branch],
) -> Bool {
  opaque

  256 <= nodes.size
    and nodes.size == paths.size
    and (every byte in 0..256 { paths[byte] == [u8(byte)] })
    and (every at in 0..nodes.size { nodes[at].leads_on(paths[at], paths) })
    and (every branch in waiting {
      branch.node < nodes.size and branch.is_at(paths[branch.node], all)
    })
    and every at in 0..nodes.size {
      is_waiting(waiting, at) or nodes[at].is_right(paths[at], weights, all)
    }
}

spec fn is_waiting(waiting: [Branch], node: Int) -> Bool {
  any branch in waiting { branch.node == node }
}

spec fn Node.is_right(self, path: [u8], weights: [Weight], all: [Spelling]) -> Bool {
  @weighs(path, weights, all) and @spans(path, all)
}

// It has the weights of the spelling that its path is, if there's one.
spec fn Node.weighs(self, path: [u8], weights: [Weight], all: [Spelling]) -> Bool {
  opaque

  if @is_spelling {
    any spelling in all {
      spelling.text.bytes == path and @holds(spelling.elements, weights)
    }
  } else {
    @is_bare() and every spelling in all { spelling.text.bytes != path }
  }
}

pub spec fn Node.is_bare(self) -> Bool { not @is_spelling and @packed is none }

pub spec fn Node.holds(self, elements: [Element], weights: [Weight]) -> Bool {
  @is_spelling
    and (every tier: Tier { has_weights(weights, @bounds, elements, tier) })
    and if @packed is some(packed) { packed.holds_spelling(elements) }
}

spec fn has_weights(weights: [Weight], bounds: [Size; 4], elements: [Element], tier: Tier) -> Bool {
  (start, end) = (bounds[Int(tier)], bounds[Int(tier) + 1])
  start <= end <= weights.size and weights[start..end] == weights_at(elements, tier)
}

// It has a child for the next byte of each longer spelling.
spec fn Node.spans(self, path: [u8], all: [Spelling]) -> Bool {
  opaque

  @low_byte + @child_count <= 256 and every spelling in all {
    if is_below(spelling, path, 1) {
      @low_byte <= spelling.text[path.size] < @low_byte + @child_count
    }
  }
}

spec fn Node.leads_on(self, path: [u8], paths: [List<u8>]) -> Bool {
  opaque

  @first_child + @child_count <= paths.size and every offset in 0..Int(@child_count) {
    paths[@first_child + offset] == path + [u8((@low_byte + offset) % 256)]
  }
}

spec fn child_paths(path: [u8], low_byte: u8, count: Int) -> List<List<u8>> {
  range_list(0, count).map(offset => path + [u8((low_byte + offset) % 256)])
}

// It starts with `path`, and has at least `more` bytes after that.
spec fn is_below(spelling: Spelling, path: [u8], more: Int) -> Bool {
  spelling.text.size >= path.size + more and begins(spelling.text, path)
}

// These are all such spellings, in order.
spec fn are_below(group: [Spelling], path: [u8], more: Int, all: [Spelling]) -> Bool {
  opaque

  is_rising(group)
    and (every spelling in group { all.has(spelling) and is_below(spelling, path, more) })
    and every spelling in all {
      if is_below(spelling, path, more) { group.has(spelling) }
    }
}

spec fn is_rising(group: [Spelling]) -> Bool {
  every j in 0..group.size {
    every i in 0..j { group[i].text.bytes.less(group[j].text) }
  }
}

spec fn Branch.is_at(self, path: [u8], all: [Spelling]) -> Bool {
  @depth == path.size and @spellings.size > 0 and are_below(@spellings, path, 0, all)
}

spec fn byte_at(spelling: Spelling, depth: Int) -> u8 { spelling.text.bytes.get(depth) else 0 }

spec fn Branch.is_of(self, group: [Spelling], depth: Int, first_child: Int, low_byte: u8) -> Bool {
  group.size > 0
    and @spellings == group
    and @depth == depth + 1
    and @node == first_child + byte_at(group[0], depth) - low_byte
}

// There's a branch for each child that has any spelling below it, and for nothing else.
spec fn are_children(
  branches: [Branch],
  path: [u8],
  first_child: Int,
  low_byte: u8,
  all: [Spelling],
) -> Bool {
  opaque

  (every branch in branches {
    byte = branch.node - first_child + low_byte
    0 <= byte < 256 and branch.is_at(path + [u8(byte)], all)
  })
    and every spelling in all {
      if is_below(spelling, path, 1) {
        is_waiting(branches, first_child + spelling.text[path.size] - low_byte)
      }
    }
}

// Filling in a node takes a byte from each of its spellings, so the work runs out.
spec fn work_left(waiting: [Branch]) -> Int {
  claim result >= 0

  waiting.sum(branch => bytes_past(branch.spellings, branch.depth - 1))
}

spec fn bytes_past(group: [Spelling], depth: Int) -> Int {
  claim result >= 0

  group.sum(spelling => max(spelling.text.size - depth, 0))
}

proof fn work_shrinks(
  waiting: [Branch],
  branch: Branch,
  skipped: Int,
  path: [u8],
  all: [Spelling],
) {
  require branch.is_at(path, all), 0 <= skipped <= 1

  claim work_left(waiting) + bytes_past(branch.spellings[skipped..], branch.depth)
    < work_left(waiting + [branch])

  group = branch.spellings
  prove bytes_past(group, branch.depth - 1) == bytes_past(group, branch.depth) + group.size
}

proof fn text_has_no_byte_255(text: Str, at: Int) {
  require 0 <= at < text.size, is_utf8(text)

  claim text[at] != 255
}

proof fn root_has_all(alphabet: Alphabet, in_order: [Spelling]) {
  require alphabet.is_valid(), is_permutation(in_order, alphabet.spellings)
  require every j in 0..in_order.size {
    every i in 0..j { not in_order[j].text.bytes.less(in_order[i].text) }
  }

  claim are_below(in_order, [], 1, alphabet.spellings)
}

proof fn pair_rises(a: Spelling, b: Spelling, path: [u8]) {
  require is_below(a, path, 0), is_below(b, path, 0), a.text.bytes.less(b.text)

  claim b.text.size > path.size and byte_at(a, path.size) <= byte_at(b, path.size)

  less_past(a.text, b.text, path.size)
}

proof fn shortest_is_first(alphabet: Alphabet, group: [Spelling], path: [u8]) {
  spec is_whole = group[0].text.size == path.size

  require alphabet.is_valid(), group.size > 0, are_below(group, path, 0, alphabet.spellings)

  claim are_below(group[Int(is_whole)..], path, 1, alphabet.spellings)
  claim alphabet.spellings.has(group[0])
  claim every element in group[0].elements { element.is_letter_or_mark() }
  claim if is_whole {
    group[0].text.bytes == path
  } else {
    every spelling in alphabet.spellings { spelling.text.bytes != path }
  }

  prove every at in 1..group.size { group[at].text.size > path.size } by {
    pair_rises(group[0], group[at], path)
  }
}

spec fn bytes_rise(group: [Spelling], depth: Int) -> Bool {
  every j in 0..group.size {
    every i in 0..j { byte_at(group[i], depth) <= byte_at(group[j], depth) }
  }
}

proof fn next_bytes_rise(longer: [Spelling], path: [u8], all: [Spelling]) {
  require are_below(longer, path, 1, all)

  claim bytes_rise(longer, path.size)
  claim every spelling in longer { spelling.text.size > path.size }
  claim every spelling in all {
    if is_below(spelling, path, 1) {
      longer.size > 0
        and byte_at(longer[0], path.size)
          <= spelling.text[path.size]
          <= byte_at(longer[longer.size - 1], path.size)
    }
  }
}

// A group has, in order, all of these spellings that have one byte at `depth`.
spec fn is_group(group: [Spelling], longer: [Spelling], depth: Int) -> Bool {
  group.size > 0
    and is_rising(group)
    and (every spelling in group {
      longer.has(spelling) and byte_at(spelling, depth) == byte_at(group[0], depth)
    })
    and every spelling in longer {
      if byte_at(spelling, depth) == byte_at(group[0], depth) { group.has(spelling) }
    }
}

proof fn chunks_are_groups(longer: [Spelling], depth: Int) {
  spec groups = longer.chunks_by(spelling => byte_at(spelling, depth))

  require is_rising(longer), bytes_rise(longer, depth)
  decreases longer.size

  claim every group in groups { is_group(group, longer, depth) }
  claim groups.sum(group => bytes_past(group, depth)) == bytes_past(longer, depth)
  claim every spelling in longer {
    any group in groups { byte_at(group[0], depth) == byte_at(spelling, depth) }
  }

  if longer.size > 0 {
    end = groups[0].size
    prove groups == [longer[..end]] + longer[end..].chunks_by(spelling => byte_at(spelling, depth))
    prove every at in 0..end { byte_at(longer[at], depth) == byte_at(longer[0], depth) }
    prove every at in end..longer.size { byte_at(longer[at], depth) > byte_at(longer[0], depth) }
    prove is_group(longer[..end], longer, depth)
    chunks_are_groups(longer[end..], depth)
  }
}

proof fn group_is_below(group: [Spelling], longer: [Spelling], path: [u8], all: [Spelling]) {
  spec child = path + [byte_at(group[0], path.size)]

  require is_group(group, longer, path.size), are_below(longer, path, 1, all)

  claim are_below(group, child, 0, all)
}

proof fn groups_are_children(
  branches: [Branch],
  longer: [Spelling],
  path: [u8],
  first_child: Int,
  low_byte: u8,
  all: [Spelling],
) {
  spec groups = longer.chunks_by(spelling => byte_at(spelling, path.size))

  require are_below(longer, path, 1, all), branches.size == groups.size
  require every at in 0..groups.size {
    branches[at].is_of(groups[at], path.size, first_child, low_byte)
  }

  claim are_children(branches, path, first_child, low_byte, all)

  next_bytes_rise(longer, path, all)
  unfold are_below(longer, path, 1, all)
  chunks_are_groups(longer, path.size)
  prove every at in 0..groups.size {
    branches[at].is_at(path + [byte_at(groups[at][0], path.size)], all)
  } by {
    group_is_below(groups[at], longer, path, all)
  }

  prove every spelling in longer {
    is_waiting(branches, first_child + byte_at(spelling, path.size) - low_byte)
  }
}

proof fn trie_is_begun(nodes: [Node], all: [Spelling], waiting: [Branch]) {
  require nodes.size == 256, every node in nodes { node == Node {} }
  require are_children(waiting, [], 0, 0, all)

  claim is_trie(nodes, child_paths([], 0, 256), [], all, waiting)
}

proof fn last_is_a_branch(
  nodes: [Node],
  paths: [List<u8>],
  weights: [Weight],
  all: [Spelling],
  waiting: [Branch],
  last: Branch,
) {
  require is_trie(nodes, paths, weights, all, waiting + [last])

  claim last.node < nodes.size and nodes.size == paths.size and last.is_at(paths[last.node], all)
}

proof fn weights_are_kept(
  node: Node,
  path: [u8],
  weights: [Weight],
  more: [Weight],
  all: [Spelling],
) {
  require weights.is_prefix_of(more)

  claim if node.weighs(path, weights, all) { node.weighs(path, more, all) }
}

proof fn branch_is_a_child(branch: Branch, node: Node, path: [u8], byte: u8, all: [Spelling]) {
  require node.spans(path, all), branch.is_at(path + [byte], all)

  claim node.low_byte <= byte < node.low_byte + node.child_count
}

// Filling in one branch's node leaves a trie.
proof fn trie_grows(
  nodes: [Node],
  paths: [List<u8>],
  weights: [Weight],
  all: [Spelling],
  waiting: [Branch],
  branch: Branch,
  node: Node,
  new_nodes: [Node],
  new_weights: [Weight],
  new_waiting: [Branch],
) {
  spec path = paths[branch.node]
  spec new_paths = paths + child_paths(path, node.low_byte, node.child_count)
  spec added = new_waiting[waiting.size..]

  require is_trie(nodes, paths, weights, all, waiting + [branch]), branch.node < paths.size
  require weights.is_prefix_of(new_weights), waiting.is_prefix_of(new_waiting)
  require node.first_child == nodes.size, node.is_right(path, new_weights, all)
  require are_children(added, path, nodes.size, node.low_byte, all)
  require new_nodes.size == nodes.size + node.child_count
  require every at in 0..new_nodes.size {
    new_nodes[at]
      == if at == branch.node { node } else if at < nodes.size { nodes[at] } else { Node {} }
  }

  claim is_trie(new_nodes, new_paths, new_weights, all, new_waiting)

  prove every child in added {
    child.node < new_nodes.size and child.is_at(new_paths[child.node], all)
  } by {
    branch_is_a_child(child, node, path, u8(child.node - nodes.size + node.low_byte), all)
  }

  prove every at in 0..new_nodes.size {
    is_waiting(new_waiting, at) or new_nodes[at].is_right(new_paths[at], new_weights, all)
  } by {
    if at < nodes.size {
      weights_are_kept(nodes[at], paths[at], weights, new_weights, all)
    }
  }
}

spec fn Tables.has_path(self, index: Int, path: [u8]) -> Bool {
  0 <= index < @paths.size and @paths[index] == path
}

// No spelling at the front of the name has more than `low` bytes and at most `high`.
spec fn none_between(all: [Spelling], name: [u8], low: Int, high: Int) -> Bool {
  every spelling in all {
    if low < spelling.text.size <= high { not begins(name, spelling.text) }
  }
}

proof fn Tables.node_is_right(self, index: Int) {
  require 0 <= index < @paths.size

  claim @paths.size == @nodes.size and @nodes[index].leads_on(@paths[index], @paths)
  claim @nodes[index].is_right(@paths[index], @weights, @alphabet.spellings)
}

proof fn Tables.walk_goes_on(self, name: [u8], start: Int, at: Int, index: Int) {
  spec all = @alphabet.spellings
  spec node = @nodes[index]
  spec offset = name[at] - node.low_byte
  spec child = node.first_child + offset

  require 0 <= start < at < name.size, @has_path(index, name[start..at]), index < @nodes.size

  claim if 0 <= offset < node.child_count {
    @has_path(child, name[start..at + 1])
      and (@nodes[child].is_spelling
        or none_between(all, name[start..], at - start, at + 1 - start))
  } else {
    none_between(all, name[start..], at - start, name.size)
  }

  if 0 <= offset < node.child_count { @node_is_right(child) }
}

proof fn Tables.walk_finds_longest(self, name: [u8], start: Int, end: Int, index: Int) {
  require 0 <= start < end <= name.size, @has_path(index, name[start..end]), index < @nodes.size
  require @nodes[index].is_spelling or end == start + 1
  require none_between(@alphabet.spellings, name[start..], end - start, name.size - start)

  claim match longest(@alphabet.spellings, name[start..]) {
    some(spelling) =>
      end == start + spelling.text.size and @nodes[index].holds(spelling.elements, @weights)
    none => @nodes[index].is_bare()
  }

  @node_is_right(index)
}
