import ./rules/parser

const rules = """
  letter c C
  letter ch
  letter chsh
  letter s | ś
  marks '
  ignore -
  expand ᚦ = C ' ś
  """

// The weights of the spelling at the front of a name, and how many bytes it has.
fn front(name: Str, tier: Tier) -> (List<Int>, Int)? {
  tables = Tables(parser.parse(rules).alphabet)
  found = try tables.longest_match(name, 0, tier)
  (found.weights.map(weight => Int(weight)), found.end)
}

test "the longest spelling wins, and one that's only begun doesn't" {
  expect front("chsh", :letter) == ([4], 4)
  expect front("chs", :letter) == ([3], 2)
  expect front("chsc", :letter) == ([3], 2)
  expect front("cg", :letter) == ([2], 1)
  expect front("ci", :letter) == ([2], 1)
}

test "each tier has its own weights" {
  expect front("ᚦ", :letter) == ([2, 5], 3)
  expect front("ᚦ", :accent) == ([1, 3, 2], 3)
  expect front("ᚦ", :case) == ([2, 1], 3)
  expect front("-c", each(Tier.all)) == ([], 1)
}

test "a character isn't found just because it starts with the same bytes as one that is" {
  expect front(each("ᚧ", "ᚥ", "Ś", "h", "7"), :letter) is none
}

test "a node's children can span every byte that starts a character" {
  tables = Tables(parser.parse(`letter a\u{0} a\u{10ffff}`).alphabet)
  expect tables.longest_match("a\u{0}", 0, :case)?.end == 2
  expect tables.longest_match("a\u{10ffff}", 0, :case)?.end == 5
  expect tables.longest_match("ab", 0, :case) is none
}
