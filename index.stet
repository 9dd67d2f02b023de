// What a printed index needs of names. Only their letters count here, and every level files names
// by their letters first.
import ./headings { Heading, Headings }
import ./lazy
import ./reader { Reader }
import ./tables { Tables }
import ./weights { Weight }

pub data Section { heading: Heading, start: Size, end: Size }

pub data Matches { start: Size, end: Size }

// The weight of a name's first letter, or 0 if it has none.
pub fn initial(tables: Tables, name: [u8]) -> Weight {
  var letters = Reader(tables, name, :letter)
  letters.next().weight
}

// Each section's end is found by binary search, so most names are never looked at.
pub fn sections<T: Any>(
  tables: Tables,
  headings: Headings,
  items: [T],
  name_of: fn(T) -> Str,
) -> List<Section> {
  var found = List<Section>(), start: Size = 0
  while start < items.size {
    weight = initial(tables, name_of(items[start]))
    rank = headings.rank(weight)
    more = items[start + 1..].partition_point(item => {
      headings.rank(initial(tables, name_of(item))) <= rank
    })

    end = start + 1 + more
    found.push(Section { heading: headings.of(weight), start, end })
    start = end
  }

  found
}

pub fn begins_with(tables: Tables, name: [u8], query: [u8]) -> Bool {
  var offered = Reader(tables, name, :letter), wanted = Reader(tables, query, :letter)
  loop {
    letter = wanted.next()
    if letter.weight == 0 { return true }
    if offered.next() != letter { return false }
  }
}

// By their letters, the names that begin with a query come before all others that aren't filed
// before it. So one binary search finds where they start, and another where they end.
pub fn look_up<T: Any>(tables: Tables, items: [T], name_of: fn(T) -> Str, query: [u8]) -> Matches {
  start = items.partition_point(item => lazy.is_before(tables, name_of(item), query, :letter))
  count = items[start..].partition_point(item => begins_with(tables, name_of(item), query))
  Matches { start, end: start + count }
}
