import ./nations
import ./tests/helpers { Town, expect_order, towns_of }

const rules = """
  letter \\s
  numbers
  letter a A | á Á
  letter c C
  letter d D
  letter h H
  letter ch Ch CH
  letter l L
  letter ll
  letter llh
  letter t T
  marks ' ^
  ignore -
  expand þ = t h
  expand Þ = T h
  """

fn is_tied(a: Str, b: Str, level: Level) -> Bool {
  collator = Collator(rules)
  is_same = collator.compare(a, b, level) == :same
  expect is_same == (collator.key(a, level) == collator.key(b, level))
  is_same
}

test "a pair of letters is filed as one, and the longest contraction wins" {
  expect_order(Collator(rules), ["c", "ca", "c-h", "ct", "d", "ht", "ch", "Ch", "cha", "la"])
  expect_order(Collator(rules), [
    "lh", "lt", "ll", "lla", "lll", "lllh", "llll", "llh", "llha", "t",
  ])
}

test "a spelling can have an escaped #" {
  expect_order(Collator(`letter c\# C\#` + "\nletter a A"), ["c#", "C#", "a", "c"])
}

test "a single rune is filed as two letters" {
  expect_order(Collator(rules), ["td", "th", "þ", "Th", "Þ", "þa", "thd", "þt", "tch", "tl"])
  expect is_tied("Þa", "Tha", :case)
}

test "any letter outweighs an accent, and any accent outweighs case" {
  expect_order(Collator(rules), ["ada", "adA", "Ada", "adá", "Adá", "áda", "Áda", "adad", "ata"])
}

test "a mark counts as an accent, and an ignored spelling only breaks a tie" {
  expect_order(Collator(rules), ["a-d", "ad", "Ad", "ad'", "a'd", "a^d", "ád", "'ad", "a-da"])
}

test "a mark is one more accent after its letter's own, unless the two are listed as an accent" {
  expect_order(Collator(rules), ["a", "a'", "a^", "á", "á'", "á^"])
  expect_order(Collator("letter a | á | a'\nmarks '"), ["a", "á", "a'"])
}

test "each level ignores the finer differences" {
  expect is_tied("ada", "Á'DA", :letter) and not is_tied("ada", "ad", :letter)
  expect is_tied("áda", "ÁDA", :accent) and not is_tied("ada", "áda", :accent)
  expect is_tied("a-d 7", "ad 007", :case) and not is_tied("ada", "Ada", :case)
  expect is_tied("ad", "ad", :spelling) and not is_tied("a-d", "ad", :spelling)
}

test "Gate 9 comes before Gate 10" {
  names: List<Text> = [
    "Gate", "Gate 0", "Gate 00", "Gate 09", "Gate 9", "Gate 9a", "Gate 10", "Gate 100",
  ]
  expect_order(Collator(each(rules, "")), names)
  expect_order(Collator(rules), ["1-2", "1-10", "2", "12", "a"])
}

test "only 0 to 9 are digits" {
  collator = Collator(nations.valdria)
  expect_order(collator, ["Gate 9", "Gate 10", "Gate Z", "Gate １０", "Gate ９"])
  expect collator.heading("９ Wells") == :others
}

test "a number has no sign, point or separator" {
  expect_order(Collator(nations.valdria), [
    "Mile 1,000", "Mile 1.5", "Mile 1.25", "Mile 2", "Mile -3", "Mile 999",
  ])
}

test "text isn't normalized, and no case is implied" {
  expect not is_tied("á", "a\u{301}", :letter) and not is_tied("ll", "Ll", :letter)
}

test "an ignored character ends a number and breaks a contraction" {
  expect is_tied("1-000", "1-0", :case) and not is_tied("1-000", "1000", :letter)
  expect not is_tied("c-h", "ch", :letter)
}

test "an expansion's parts contract neither with each other nor with their neighbors" {
  collator = Collator("{rules}\nexpand x = c h\nexpand y = c")
  name = each("x", "yh")
  expect collator.compare(name, "c-h", :case) == :same and collator.is_before(name, "ch", :letter)
}

test "numbers go by value however long they are" {
  set_max_claim_steps(100_000_000)
  digits = each(19, 20, 247, 255, 65_535)
  nines = "9".repeat(digits)
  zeros = "0".repeat(digits)
  expect_order(Collator(rules), ["{zeros}8", "8{nines[1..]}", "{nines}t", "1{zeros}", "01{nines}"])
}

test "unmentioned characters go by code point, after the letters unless they're placed" {
  expect_order(Collator(rules), ["", "t", "\u{0}", "\u{0}a", "B", "b", "é", "ᚠ", "\u{10ffff}"])
  expect_order(Collator(rules), ["a\u{0}t", "A\u{1}"])
  expect_order(Collator("others\nletter a\nnumbers"), ["z", "ᚠ", "a", "1"])
}

test "an alphabet can have more letters than a byte can count" {
  letters = List.filled_by(300, index => "{Char.of(u32(0x5000 - index)) else panic("not a char")}")
  collator = Collator(letters.map(letter => "letter {letter}").join("\n"))
  expect letters.map(letter => collator.key(letter)).is_sorted()
}

test "a list of names is sorted in place" {
  var names: List<Text> = ["Cha 10", "da", "", "Cha 9", "Ada", "ada", "da", "cá"]
  Collator(rules).sort(edit names)
  expect names == ["", "ada", "Ada", "cá", "da", "da", "Cha 9", "Cha 10"]
}

test "a sort of part of a list leaves the rest alone" {
  var names: List<Text> = ["Zed", "Oak", "Chasm", "Cyr", "Ash"]
  Collator(nations.valdria).sort(edit names[1..4])
  expect names == ["Zed", "Cyr", "Chasm", "Oak", "Ash"]
}

test "records are sorted by their names, and ties keep their order" {
  var towns = [
    Town { name: "Ada", page: 1 },
    Town { name: "ac", page: 2 },
    Town { name: "ada", page: 3 },
  ]
  Collator(rules).sort_by(edit towns, town => town.name, :accent)
  expect towns.map(town => town.page) == [2, 1, 3]
}

test "a sort's level decides which records tie" {
  (level, pages) = each(
    (Level.letter, [4, 0, 1, 2, 3]),
    (:accent, [4, 0, 1, 3, 2]),
    (:case, [4, 1, 0, 3, 2]),
    (:spelling, [4, 1, 0, 3, 2]),
  )

  var towns = towns_of(["Oak", "oak", "Óak", "Oak-", "Elm"])
  Collator(nations.valdria).sort_by(edit towns, town => town.name, level)
  expect towns.map(town => town.page) == pages
}

// The proofs of a sort's order only cover a function that has no effects.
test "records are sorted by a function that has effects" {
  count = each(10, 100)
  var towns = List.filled_by(count, page => Town { name: "Gate {(count - 1 - page) / 2}", page })
  var asked = Set<Int>()
  Collator(rules).sort_by(edit towns, town => {
    asked.add(town.page)
    town.name
  })

  expect asked.size == count
  expect towns.map(town => town.page) == List.filled_by(count, at => count - 2 - at + 2 * (at % 2))
}
