// The bytes of keys, and what may be put around them. ordering.tests has the order of keys.
import collate { Collator, Level }
import collate/nations

test "a key is added after what's already in a buffer" {
  var buffer: List<u8> = [9]
  collator = Collator("letter \\s\nnumbers\nletter a A | á Á")
  collator.append_key(edit buffer, "Á 07", :case)
  expect buffer == [9, 4, 2, 3, 1, '7', 0, 2, 1, 1, 0, 2, 1, 1, 0]
}

fn key_in_valdria(name: Str, level: Level) -> List<u8> {
  Collator(nations.valdria).key(name, level)
}

test key_in_valdria {
  "", :letter    => [0]
  "", :accent    => [0, 0]
  "", :case      => [0, 0, 0]
  "", :spelling  => [0, 0, 0]
  "-", :letter   => [0]
  "-", :accent   => [0, 0]
  "-", :case     => [0, 0, 0]
  "-", :spelling => [0, 0, 0, 45]
}

test "the key of a name with an article has the stem's weights, a flag and the whole name" {
  var buffer: List<u8> = [9]
  Collator("letter a A\narticle L").append_key(edit buffer, "LA")
  expect buffer == [9, 2, 0, 1, 0, 2, 0, 255, 'L', 'A']
}

test "bytes that are added after two keys don't change their order, below the spelling level" {
  collator = Collator(nations.valdria)
  (first, second, level) =
    each(("Oak", "Oaks", Level.letter), ("Oak", "Óak", :accent), ("oak", "Oak", :case))

  expect collator.key(first, level) + [255] < collator.key(second, level) + [0]
}

test "bytes that are added after two keys can change their order at the spelling level" {
  collator = Collator(nations.valdria)

  // One key is the start of the other.
  (first, second) = (collator.key("Oak"), collator.key("Oak'"))
  expect second == first + [39]
  expect concat([second, "north"]) < concat([first, "north"])
}
