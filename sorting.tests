import random
import ./letter_keys { batch_size }
import ./rules/parser

const pieces: List<Text> = ["a", "A", "á", "b", "ab", "-", "0", "7", "\u{0}", "aaaaaaaaaaaaaa"]

test "a sort gives what comparing pairs does, at each size where it changes its method" {
  count =
    each(short_list, short_list + 1, 256, 257, batch_size, batch_size + 1, 2 * batch_size + 50)
  level = each(Level.letter, Level.spelling)
  tables = Tables(parser.parse("letter a A | á\nletter b\nletter ab\nignore -").alphabet)
  var rng = random.new(u64(count))
  names = List.filled_by(count, _ => {
    List.filled_by(rng.below(7), _ => copy pieces[rng.below(pieces.size)]).join("")
  })

  var expected = copy names, sorted = copy names, by_name = copy names
  expected.sort_with((a, b) => lazy.compare(tables, a, b, level) == :before)
  sort(tables, edit sorted, level)
  sort_by(tables, edit by_name, name => name, level)
  expect sorted == expected and by_name == expected
}
