import collate { Collator, Heading, Level }
import random
import collate/nations
import ./model

const places: List<Text> = [
  "-", "9 Wells", "10 Wells", "Cairn", "Cyr", "Holm", "Chasm", "Xan", "Zed", "Þorn", "山",
]

data Town { name: Text, page: Int }

fn towns_of(names: [Text]) -> List<Town> {
  List.filled_by(names.size, page => Town { name: names[page], page })
}

test "Valdria's places are printed in seven sections" {
  collator = Collator(nations.valdria)
  var names = places.reversed()
  collator.sort(edit names)
  expect names == places

  expected: List<(Heading, Size, Size)> = [
    (:no_letter, 0, 1),
    (:numbers, 1, 3),
    (:letter("C"), 3, 5),
    (:letter("H"), 5, 6),
    (:letter("Ch"), 6, 7),
    (:letter("X-Z"), 7, 9),
    (:others, 9, 11),
  ]

  sections = collator.sections(names)
  expect sections.map(section => (section.heading, section.start, section.end)) == expected
  expect collator.sections_by(towns_of(names), town => town.name) == sections
}

test "an empty list has no sections" { expect Collator(nations.valdria).sections([]).is_empty() }

test "each name is in just its own heading's section, in any nation" (seed: u64, level: Level) {
  var rng = random.new(seed)
  nation = model.any_headed_nation(edit rng)
  collator = Collator(nation.written())
  var names = nation.any_names(edit rng, 30) + nation.spellings
  collator.sort(edit names, level)

  sections = collator.sections(names)
  var headings = List<Heading>()
  for section in sections {
    expect section.start == headings.size and section.start < section.end
    expect not headings.has(section.heading)
    headings.grow_to(section.end, section.heading)
  }

  expect headings == names.map(name => nation.heading(name))
  expect collator.sections_by(towns_of(names), town => town.name) == sections
}

test "a list that isn't sorted gets positions within it" (seed: u64, junk: List<Text>) {
  var rng = random.new(seed)
  nation = model.any_headed_nation(edit rng)
  collator = Collator(nation.written())
  names = nation.any_names(edit rng, 30) + nation.spellings + junk
  for section in collator.sections(names) { expect section.start < section.end <= names.size }
}
