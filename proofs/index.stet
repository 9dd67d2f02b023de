// Why binary search finds a section's end and a query's matches, in a list sorted at any level.
part of index

proof fn letters_lead(tables: Tables, a: Str, b: Str, level: Level) {
  spec has_earlier_letters = letter_order(tables.alphabet, a, b) == :before

  claim if has_earlier_letters { is_before(tables, a, b, level) }
  claim has_earlier_letters == is_before(tables, a, b, :letter)

  key_format.keys_are_in_order(tables.alphabet, a, b, level)
}

proof fn letters_are_in_order<T: Exact>(
  tables: Tables,
  items: [T],
  name_of: fn(T) -> Str,
  i: Int,
  j: Int,
) {
  require 0 <= j < i < items.size

  claim if is_sorted(tables, items, name_of) {
    letter_order(tables.alphabet, name_of(items[i]), name_of(items[j])) != :before
  }

  prove every level: Level {
    if letter_order(tables.alphabet, name_of(items[i]), name_of(items[j])) == :before {
      is_before(tables, name_of(items[i]), name_of(items[j]), level)
    }
  } by {
    letters_lead(tables, name_of(items[i]), name_of(items[j]), level)
  }
}

proof fn initials_rise<T: Exact>(tables: Tables, items: [T], name_of: fn(T) -> Str) {
  spec initials = items.map(item => filing.initial(tables.alphabet, name_of(item)))

  claim if is_sorted(tables, items, name_of) { initials.sorted((a, b) => a < b) }

  if is_sorted(tables, items, name_of) {
    prove every i in 0..items.size {
      every j in 0..i { initials[j] <= initials[i] }
    } by {
      letters_are_in_order(tables, items, name_of, i, j)
    }
  }
}

// No heading comes twice, and each name is under its own.
pub spec fn are_right(sections: [Section], headings: Headings, initials: [Int]) -> Bool {
  sections.all_distinct(section => section.heading) and every section in sections {
    every at, weight in initials {
      if section.start <= at < section.end { headings.expected_heading(weight) == section.heading }
    }
  }
}

// The sections so far are right, and no name from `start` on has one of their headings.
spec fn are_done(sections: [Section], headings: Headings, initials: [Int], start: Int) -> Bool {
  are_right(sections, headings, initials) and every section in sections {
    every at, weight in initials {
      if start <= at { headings.expected_heading(weight) != section.heading }
    }
  }
}

proof fn section_is_next(found: [Section], next: Section, headings: Headings, initials: [Int]) {
  require initials.sorted((a, b) => a < b), next.start < next.end <= initials.size
  require are_done(found, headings, initials, next.start)
  require next.heading == headings.expected_heading(initials[next.start])
  require headings.expected_rank(initials[next.end - 1])
    <= headings.expected_rank(initials[next.start])
  require next.end == initials.size
    or headings.expected_rank(initials[next.end]) > headings.expected_rank(initials[next.start])

  claim are_done(found + [next], headings, initials, next.end)

  // Ranks never fall along the list, so the two at the section's end settle all the others.
  prove every at in next.start..initials.size {
    (headings.expected_heading(initials[at]) == next.heading) == (at < next.end)
  } by {
    headings.ranks_follow_weights(initials[next.start], initials[at])
    headings.ranks_follow_weights(initials[at], initials[next.end - 1])
    if next.end < initials.size {
      headings.ranks_follow_weights(initials[next.end], initials[at])
    }
  }
}

proof fn matches_are_a_run<T: Exact>(
  tables: Tables,
  items: [T],
  name_of: fn(T) -> Str,
  query: Str,
) {
  claim every item in items {
    not (is_before(tables, name_of(item), query, :letter)
      and begins_with(tables, name_of(item), query))
  } by {
    filing.matches_stay_together(tables.alphabet, query, name_of(item), name_of(item))
  }

  claim every i in 0..items.size {
    every j in 0..i {
      (earlier, later) = (name_of(items[j]), name_of(items[i]))
      if is_sorted(tables, items, name_of) and not is_before(tables, earlier, query, :letter) {
        not is_before(tables, later, query, :letter)
          and (begins_with(tables, earlier, query) or not begins_with(tables, later, query))
      }
    }
  } by {
    letters_are_in_order(tables, items, name_of, i, j)
    filing.matches_stay_together(tables.alphabet, query, name_of(items[j]), name_of(items[i]))
  }
}
