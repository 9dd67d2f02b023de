// What the tests of the public calls share. Each helper tries every call that should give its
// answer.
import collate { Collator, RuleError }

pub data Town { name: Text, page: Int }

// Each town's page is its position.
pub fn towns_of(names: [Text]) -> List<Town> {
  List.filled_by(names.size, page => Town { name: names[page], page })
}

// Expects each name to be filed before all those after it, by keys, comparisons and both sorts. A
// long list is sorted another way, so the sorts get twenty of each name too.
pub fn expect_order(collator: Collator, names: [Text]) {
  for index, first in names {
    for second in names[index + 1..] {
      expect collator.key(first) < collator.key(second)
      expect collator.is_before(first, second) and collator.compare(second, first) == :after
    }
  }

  for copies in [1, 20] {
    expected = names.flat_map(name => List.filled(copies, name))
    var sorted = expected.reversed(), towns = towns_of(sorted)
    collator.sort(edit sorted)
    collator.sort_by(edit towns, town => town.name)
    expect sorted == expected and towns.map(town => town.name) == expected
  }
}

// Where a query's matches start and end, which both lookups and `begins_with` have to agree on.
pub fn found_in(collator: Collator, names: [Text], query: Str) -> (Int, Int) {
  found = collator.look_up(names, query)
  expect collator.look_up_by(towns_of(names), town => town.name, query) == found
  for at, name in names {
    expect collator.begins_with(name, query) == (found.start <= at < found.end)
  }

  (found.start, found.end)
}

// Why these lines of rules are refused, or none if they're accepted.
pub fn refusal(lines: [Text], line_end: Str = "\n") -> RuleError? {
  _ = Collator(lines.join(line_end)) catch e { return e }
  none
}
