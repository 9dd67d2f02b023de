import random
import ./rules/parser

const pieces: List<Text> = ["a", "A", "á", "b", "ab", "-", "0", "7", "\u{0}", "aaaaaaaaaaaaaa"]

test "a sort gives what comparing pairs does, at each size where it changes its method" {
  count =
    each(short_list, short_list + 1, 256, 257, batch_size, batch_size + 1, 2 * batch_size + 50)
  level = each(Level.letter, Level.spelling)
  tables = Tables(parser.parse("letter a A | á\nletter b\nletter ab\nignore -").alphabet)
  var rng = random.new(u64(count))
  names = List.filled_by(count, _ => {
    List.filled_by(rng.below(7), _ => copy pieces[rng.below(pieces.size)]).join("")
  })

  var plain = copy names, sorted = copy names, by_name = copy names
  plain.sort_with((a, b) => lazy.compare(tables, a, b, level) == :before)
  sort(tables, edit sorted, level)
  sort_by(tables, edit by_name, name => name, level)
  expect sorted == plain and by_name == plain
}

test "so does a sort of names that tie on letters, however many repeat" (seed: u64, level: Level) {
  tables = Tables(parser.parse("letter a A | á\nignore - \\u\{0}\narticle L'").alphabet)
  spellings: List<Text> = ["@a", "@á", "@A-", "-@A", "@A\u{0}", "L'@A", "@{"-".repeat(100)}A"]
  var rng = random.new(seed), names = List<Text>()
  for tie, size in [2, 3, 10, small_tie, small_tie + 1] {
    odd_count = [0, 1, 2, size][rng.below(4)]
    names.grow_by(size - odd_count, "{tie}A")
    for _ in 0..odd_count {
      names.push(spellings[rng.below(spellings.size)].replace("@", "{tie}"))
    }
  }

  rng.shuffle(edit names)
  var pages = List.filled_by(names.size, page => page), plain = copy pages
  plain.sort_with((a, b) => lazy.compare(tables, names[a], names[b], level) == :before)
  sort_by(tables, edit pages, page => names[page], level)
  expect pages == plain
}
