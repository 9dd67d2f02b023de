import collate { Collator, Heading, Level }
import random
import collate/nations
import ./helpers { found_in, towns_of }
import ./model

fn valdria() -> Collator { Collator(nations.valdria) }

const places: List<Text> = [
  "-", "9 Wells", "10 Wells", "Cairn", "Cyr", "Holm", "Chasm", "Xan", "Zed", "Þorn", "山",
]

test "Valdria's places are printed in seven sections" {
  collator = valdria()
  var names = places.reversed()
  collator.sort(edit names)
  expect names == places

  expected: List<(Heading, Size, Size)> = [
    (:no_letter, 0, 1),
    (:numbers, 1, 3),
    (:letter("C"), 3, 5),
    (:letter("H"), 5, 6),
    (:letter("Ch"), 6, 7),
    (:letter("X-Z"), 7, 9),
    (:others, 9, 11),
  ]

  sections = collator.sections(names)
  expect sections.map(section => (section.heading, section.start, section.end)) == expected
  expect collator.sections_by(towns_of(names), town => town.name) == sections
}

test "an empty list has no sections" { expect valdria().sections([]).is_empty() }

test "each name is in just its own heading's section, in any nation" (seed: u64, level: Level) {
  var rng = random.new(seed)
  nation = model.any_headed_nation(edit rng, with_articles: each(false, true))
  collator = Collator(nation.written())
  var names = nation.any_names(edit rng, 30) + nation.spellings
  collator.sort(edit names, level)

  sections = collator.sections(names)
  var headings = List<Heading>()
  for section in sections {
    expect section.start == headings.size and section.start < section.end
    expect not headings.has(section.heading)
    headings.grow_to(section.end, section.heading)
  }

  expect headings == names.map(name => nation.heading(name))
  expect collator.sections_by(towns_of(names), town => town.name) == sections
}

fn look_up_in_valdria(query: Str) -> (Int, Int) { found_in(valdria(), places, query) }

test look_up_in_valdria {
  "c"   => (3, 5)
  "CH"  => (6, 7)
  "cái" => (3, 4)
  "x"   => (7, 8)
  "d"   => (5, 5)
  ""    => (0, 11)
  "'"   => (0, 11)
  "山"  => (10, 11)
  "山a" => (11, 11)
}

test "any query gives 0..0 in an empty list" (query: Text) {
  expect found_in(valdria(), [], query) == (0, 0)
}

test "a number in a query is one whole letter" {
  gates: List<Text> = ["Gate", "Gate 01", "Gate 1", "Gate 1b", "Gate 2", "Gate 10", "Gateby"]
  var names = gates.reversed()
  valdria().sort(edit names)
  expect names == gates
  expect found_in(valdria(), names, "gate") == (0, 7)
  expect found_in(valdria(), names, "gate ") == (1, 6)
  expect found_in(valdria(), names, "gate 1") == (1, 4)
  expect found_in(valdria(), names, "gate 3") == (5, 5)
}

test "a query may end between an expansion's parts, but not inside a contraction" {
  skarn = Collator(nations.skarn)
  expect skarn.begins_with("Þorn", each("t", "th", "ᚦo")) and skarn.begins_with("Thul", "þ")
  expect not skarn.begins_with("Tor", "þ") and not skarn.begins_with("T", "th")
  expect valdria().begins_with("Ngai", "ng") and not valdria().begins_with("Nghast", "ng")
}

fn is_found(rules: Str, name: Text, query: Str) -> Bool {
  (start, end) = found_in(Collator(rules), [name], query)
  start < end
}

test "case is overlooked only where the rules make two spellings one letter" {
  expect not is_found(nations.valdria, "McHale", "mchale")
  mended = nations.valdria.replace("letter ch Ch CH", "letter ch Ch CH cH")
  expect is_found(mended, "McHale", "mchale")

  expect not is_found(nations.ilmare, "Jade", "jade")
  expect is_found("{nations.ilmare}\nletter j J", "Jade", "jade")
}

test "a combining accent is overlooked only if the rules make it a mark" {
  name = "E\u{301}lan"
  expect not is_found(nations.valdria, name, "elan")
  expect valdria().is_before("Ezra", name)

  mended = "{nations.valdria}\n" + `marks \u{301}`
  expect is_found(mended, name, "elan")
  expect Collator(mended).is_before("Elan", name) and Collator(mended).is_before(name, "Ezra")
}

test "a query misses a name that has other contractions, or is filed under a second article" {
  expect not is_found(nations.valdria, "Long Marsh", "Lon")
  expect not is_found(nations.ilmare, "Kings Hall", "kingshall")
  expect not is_found("{nations.valdria}\narticle The\\s", "The The Ash", "The Ash")
}

test "a lookup gives just the model's matches, in any nation" (seed: u64, level: Level) {
  var rng = random.new(seed)
  nation = model.any_headed_nation(edit rng, with_articles: each(false, true))
  collator = Collator(nation.written())
  var names = nation.any_names(edit rng, 20)
  strangers = names.split_off(16)
  collator.sort(edit names, level)
  for whole in strangers + rng.sample(names, 4) {
    query = whole.first_chars(rng.between(0, whole.char_count()))
    found = collator.look_up(names, query)
    for at, name in names {
      is_match = nation.begins_with(name, query)
      expect collator.begins_with(name, query) == is_match
      expect (found.start <= at < found.end) == is_match
    }

    if found.start == found.end {
      filed = nation.filing(query, level)
      expect found.start == names.count(name => nation.filing(name, level) < filed)
    }
  }
}

test "a list that isn't sorted gets positions within it" (seed: u64, junk: List<Text>) {
  var rng = random.new(seed)
  nation = model.any_headed_nation(edit rng, with_articles: each(false, true))
  collator = Collator(nation.written())
  names = nation.any_names(edit rng, 30) + nation.spellings + junk
  for section in collator.sections(names) { expect section.start < section.end <= names.size }
  for query in names {
    found = collator.look_up(names, query)
    expect found.start <= found.end <= names.size
  }
}

test "the function that gives names may have effects" {
  collator = valdria()
  var asked = List<Int>()
  found = collator.look_up_by(towns_of(places), town => {
    asked.push(town.page)
    town.name
  }, "c")

  expect (found.start, found.end) == (3, 5) and asked.has(3)
}
