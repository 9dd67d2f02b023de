import random
import ./lazy
import ./rules/parser
import ./sorting { sort_by }
import ./tables { Tables }
import ./weights { Level }

test "a sort of names that tie on letters gives what comparing pairs does, however many repeat" (
  seed: u64,
  level: Level,
) {
  tables = Tables(parser.parse("letter a A | á\nignore - \\u\{0}\narticle L'").alphabet)
  spellings: List<Text> = ["@a", "@á", "@A-", "-@A", "@A\u{0}", "L'@A", "@{"-".repeat(100)}A"]
  var rng = random.new(seed), names = List<Text>()
  for tie, size in [2, 3, 10, small_tie, small_tie + 1] {
    odd_count = [0, 1, 2, size][rng.below(4)]
    names.grow_by(size - odd_count, "{tie}A")
    for _ in 0..odd_count {
      names.push(spellings[rng.below(spellings.size)].replace("@", "{tie}"))
    }
  }

  rng.shuffle(edit names)
  var pages = List.filled_by(names.size, page => page), expected = copy pages
  expected.sort_with((a, b) => lazy.compare(tables, names[a], names[b], level) == :before)
  sort_by(tables, edit pages, page => names[page], level)
  expect pages == expected
}
