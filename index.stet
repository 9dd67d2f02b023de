// What a printed index needs of names. Only their stems' letters count here, and every level files
// names by those first.
part proofs/index

import ./filing { letter_order }
import ./headings { Heading, Headings }
import ./key_format
import ./lazy { is_before }
import ./reader { Reader }
import ./tables { Tables }
import ./weights { Level, Weight }

pub data Section { heading: Heading, start: Size, end: Size }

pub data Matches { start: Size, end: Size }

// The items are as a sort leaves them, at one level or another.
pub spec fn is_sorted<T: Exact>(tables: Tables, items: [T], name_of: fn(T) -> Str) -> Bool {
  any level: Level {
    items.sorted((a, b) => is_before(tables, name_of(a), name_of(b), level))
  }
}

// The sections run from 0 to `size`, with no gap or overlap, and none of them is empty.
pub spec fn are_end_to_end(sections: [Section], size: Int) -> Bool {
  (sections.first()?.start else 0) == 0
    and (sections.last()?.end else 0) == size
    and (every at in 1..sections.size { sections[at].start == sections[at - 1].end })
    and every section in sections { section.start < section.end <= size }
}

inline fn stem_letters(tables: Tables, name: [u8]) -> Reader {
  Reader(tables, tables.articles.stem(name), :letter)
}

// The weight of the first letter past a name's article, or 0 if it has none.
pub fn initial(tables: Tables, name: [u8]) -> Weight {
  claim result == filing.initial(tables.alphabet, name)
  claim never panics
  claim terminates

  var letters = stem_letters(tables, name)
  letters.next().weight
}

// Each section's end is found by binary search, so most names are never looked at.
pub fn sections<T: Any>(
  tables: Tables,
  headings: Headings,
  items: [T],
  name_of: fn(T) -> Str,
) -> List<Section> {
  spec initials = items.map(item => filing.initial(tables.alphabet, name_of(item)))

  claim are_end_to_end(result, items.size)
  claim if is_sorted(tables, items, name_of) { are_right(result, headings, initials) }

  proof initials_rise(tables, items, name_of)
  var found = List<Section>(), start: Size = 0
  while start < items.size {
    invariant start <= items.size and are_end_to_end(found, start)
    invariant if initials.sorted((a, b) => a < b) { are_done(found, headings, initials, start) }
    decreases items.size - start

    weight = initial(tables, name_of(items[start]))
    rank = headings.rank(weight)
    more = items[start + 1..].partition_point(item => {
      headings.rank(initial(tables, name_of(item))) <= rank
    })

    end = start + 1 + more
    section = Section { heading: headings.of(weight), start, end }
    proof if initials.sorted((a, b) => a < b) {
      section_is_next(found, section, headings, initials)
    }

    found.push(section)
    start = end
  }

  found
}

pub fn begins_with(tables: Tables, name: [u8], query: [u8]) -> Bool {
  claim result == filing.begins_with(tables.alphabet, name, query)
  claim never panics
  claim terminates

  var offered = stem_letters(tables, name), wanted = stem_letters(tables, query)
  loop {
    invariant wanted.to_come().is_prefix_of(offered.to_come())
      == filing.begins_with(tables.alphabet, name, query)
    decreases (wanted.unread(), wanted.waiting())

    letter = wanted.next()
    if letter.weight == 0 { return true }
    if offered.next() != letter { return false }
  }
}

// By their letters, the names that begin with a query come before all others that aren't filed
// before it. So one binary search finds where they start, and another where they end.
pub fn look_up<T: Any>(tables: Tables, items: [T], name_of: fn(T) -> Str, query: Str) -> Matches {
  claim result.start <= result.end <= items.size
  claim if is_sorted(tables, items, name_of) {
    every at, item in items {
      (at < result.start) == is_before(tables, name_of(item), query, :letter)
        and (result.start <= at < result.end) == begins_with(tables, name_of(item), query)
    }
  }

  proof matches_are_a_run(tables, items, name_of, query)
  start = items.partition_point(item => is_before(tables, name_of(item), query, :letter))
  count = items[start..].partition_point(item => begins_with(tables, name_of(item), query))
  Matches { start, end: start + count }
}
