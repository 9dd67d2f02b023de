// Why sorting by letter keys, a part at a time, and then breaking ties gives the order of full
// keys.
part of sorting

// The same numbers as Ints, for a generic function whose two lists need one type.
spec fn widened(indexes: [Int]) -> [Int] { indexes }

// The first has the lesser key, or the same key and no later an index.
spec fn is_filed_pair(first: Int, second: Int, full: [List<u8>]) -> Bool {
  full.get(first) is some(a)
    and full.get(second) is some(b)
    and (a.less(b) or (a == b and first <= second))
}

spec fn is_filed(indexes: [Int], full: [List<u8>]) -> Bool {
  every j in 0..indexes.size {
    every i in 0..j { is_filed_pair(indexes[i], indexes[j], full) }
  }
}

spec fn is_finished(indexes: [Int], original: [Int], full: [List<u8>]) -> Bool {
  opaque

  is_permutation(indexes, original) and is_filed(indexes, full)
}

// Where letter keys differ, the full keys are in their order.
spec fn refines(full: [List<u8>], keys: LetterKeys) -> Bool {
  opaque

  full.size == keys.all.size and every i in 0..full.size {
    every j in 0..full.size {
      if keys.is_less(i, j) { full[i].less(full[j]) }
    }
  }
}

proof fn letters_come_first(job: Job, keys: LetterKeys) {
  require keys.all == job.keys_at(:letter)

  claim refines(job.full_keys(), keys)

  (names, full) = (job.all_names(), job.full_keys())
  prove every i in 0..names.size {
    every j in 0..names.size {
      if keys.is_less(i, j) { full[i].less(full[j]) }
    }
  } by {
    unfold keys.is_less(i, j)
    key_format.letter_keys_lead(job.tables.alphabet, names[i], names[j], job.level)
  }
}

spec fn is_rising(indexes: [Int], start: Int, end: Int) -> Bool {
  0 <= start <= end <= indexes.size and every j in start..end {
    every i in start..j { indexes[i] <= indexes[j] }
  }
}

// All is in order but these ties, which still have the order that their names came in.
spec fn awaits_ties(indexes: [Int], ties: [Run], full: [List<u8>]) -> Bool {
  opaque

  (every tie in ties { is_rising(indexes, tie.start, tie.end) })
    and (every j in 0..ties.size {
      every i in 0..j { ties[i].avoids(ties[j].start, ties[j].end) }
    })
    and every j in 0..indexes.size {
      every i in 0..j {
        is_filed_pair(indexes[i], indexes[j], full) or share_a_tie(ties, i, j)
      }
    }
}

spec fn share_a_tie(ties: [Run], i: Int, j: Int) -> Bool {
  any tie in ties { tie.start <= i and j < tie.end }
}

proof fn only_ties_are_left(keys: LetterKeys, indexes: [Int], ties: [Run], full: [List<u8>]) {
  require keys.is_divided(indexes, [], ties, 0, 0), keys.has_keys(indexes), refines(full, keys)

  claim awaits_ties(indexes, ties, full)
    and every tie in ties { tie.start <= tie.end <= indexes.size }
}

proof fn tie_is_broken(before: [Int], after: [Int], ties: [Run], full: [List<u8>]) {
  spec start = ties[0].start
  spec end = ties[0].end

  require ties.size > 0, start <= end <= before.size, after.size == before.size
  require awaits_ties(before, ties, full), is_finished(after[start..end], before[start..end], full)
  require every at in 0..after.size { start <= at < end or after[at] == before[at] }

  claim is_permutation(after, before) and awaits_ties(after, ties[1..], full)

  unfold is_finished(after[start..end], before[start..end], full)
  unfold awaits_ties(before, ties, full)
  letter_keys.shuffle_is_a_permutation(before, after, start, end)
  prove every tie in ties[1..] {
    tie.avoids(start, end) and is_rising(after, tie.start, tie.end)
  }
}

spec fn Keyed.has_its_key(self, bytes: [u8], full: [List<u8>]) -> Bool {
  @index < full.size and @start <= @end <= bytes.size and bytes[@start..@end] == full[Int(@index)]
}

proof fn keyed_sort_finishes(
  tie: [Int],
  original: [Int],
  keyed: [Keyed],
  unsorted: [Keyed],
  bytes: [u8],
  full: [List<u8>],
) {
  require tie == keyed.map(each => Int(each.index))
  require original == unsorted.map(each => Int(each.index)), is_rising(original, 0, original.size)
  require every each in unsorted { each.has_its_key(bytes, full) }
  require is_permutation(keyed, unsorted)
  require keyed.sorted((a, b) => bytes[a.start..a.end].less(bytes[b.start..b.end]))
  require keeps_ties(keyed, unsorted, (a, b) => bytes[a.start..a.end].less(bytes[b.start..b.end]))

  claim is_finished(tie, original, full)

  permutation_all(keyed, unsorted, each => each.has_its_key(bytes, full))
}

// They rise from 0 to `end`, and every key before one is less than every key after it.
spec fn are_splits(keys: LetterKeys, entries: [Entry], bounds: [Int], end: Int) -> Bool {
  bounds.first() == 0
    and bounds.last() == end
    and (every j in 0..bounds.size {
      every i in 0..j { bounds[i] < bounds[j] }
    })
    and every bound in bounds {
      0 <= bound <= end and keys.is_split(keys.indexes(entries), bound)
    }
}

proof fn part_is_ranked(keys: LetterKeys, ranked: [Entry], start: Int, end: Int) {
  require 0 <= start <= end <= ranked.size,
    keys.is_ranked(ranked, 0),
    keys.has_keys(keys.indexes(ranked))

  claim keys.is_ranked(ranked[start..end], 0) and keys.has_keys(keys.indexes(ranked[start..end]))
}

proof fn two_parts_join(a: [Int], a_was: [Int], b: [Int], b_was: [Int], full: [List<u8>]) {
  require is_finished(a, a_was, full), is_finished(b, b_was, full)
  require every first in a_was {
    every second in b_was { is_filed_pair(first, second, full) }
  }

  claim is_finished(a + b, a_was + b_was, full)
}

proof fn parts_join(
  keys: LetterKeys,
  ranked: [Entry],
  sorted: [Int],
  bounds: [Int],
  count: Int,
  full: [List<u8>],
) {
  spec original = keys.indexes(ranked)

  require are_splits(keys, ranked, bounds, ranked.size), 0 <= count < bounds.size
  require sorted.size == ranked.size, keys.has_keys(original), refines(full, keys)
  require every at in 0..count {
    is_finished(
      sorted[bounds[at]..bounds[at + 1]],
      keys.indexes(ranked[bounds[at]..bounds[at + 1]]),
      full,
    )
  }

  decreases count

  claim is_finished(sorted[..bounds[count]], original[..bounds[count]], full)

  if count > 0 {
    (start, end) = (bounds[count - 1], bounds[count])
    parts_join(keys, ranked, sorted, bounds, count - 1, full)
    prove keys.indexes(ranked[start..end]) == original[start..end]
    two_parts_join(
      sorted[..start],
      original[..start],
      sorted[start..end],
      original[start..end],
      full,
    )
  }
}

proof fn finished_is_an_arrangement(indexes: [Int], original: [Int], full: [List<u8>]) {
  require is_finished(indexes, original, full), is_arrangement(original)

  claim is_arrangement(indexes) and is_filed(indexes, full)
}

proof fn gathering_sorts<T: Exact>(
  items: [T],
  original: [T],
  sources: [Int],
  full: [List<u8>],
  before: fn(T, T) -> Bool,
) {
  require items.size == sources.size, original.size == sources.size, full.size == sources.size
  require is_arrangement(sources), is_filed(sources, full)
  require every at in 0..items.size { identical(items[at], original[sources[at]]) }
  require every i in 0..full.size {
    every j in 0..full.size { before(original[i], original[j]) == full[i].less(full[j]) }
  }

  claim items.sorted(before) and keeps_ties(items, original, before)

  rearranging.arrangement_has_every_index(sources)
  prove every source in 0..items.size { sources.count_of(source) == 1 }
  keeps_ties_by_indexes(items, original, sources, before)
}
