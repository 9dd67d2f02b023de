// Why sorting by letter keys, a part at a time, and then breaking ties gives the order of full
// keys.
part of long_sort

// Where letter keys differ, the full keys are in their order.
spec fn refines(full: [List<u8>], keys: LetterKeys) -> Bool {
  opaque

  full.size == keys.all.size and every i in 0..full.size {
    every j in 0..full.size {
      if keys.is_less(i, j) { full[i].less(full[j]) }
    }
  }
}

proof fn letters_come_first(job: Job, keys: LetterKeys) {
  require keys.all == job.keys_at(:letter)

  claim refines(job.full_keys(), keys)

  (names, full) = (job.all_names(), job.full_keys())
  prove every i in 0..names.size {
    every j in 0..names.size {
      if keys.is_less(i, j) { full[i].less(full[j]) }
    }
  } by {
    key_format.letter_keys_lead(job.tables.alphabet, names[i], names[j], job.level)
  }
}

proof fn only_ties_are_left(keys: LetterKeys, indexes: [Int], ties: [Run], full: [List<u8>]) {
  require keys.is_divided(indexes, [], ties, 0, 0), keys.has_keys(indexes), refines(full, keys)

  claim awaits_ties(indexes, ties, full)
    and every tie in ties { tie.start <= tie.end <= indexes.size }
}

// They rise from 0 to `end`, and every key before one is less than every key after it.
spec fn are_splits(keys: LetterKeys, entries: [Entry], bounds: [Int], end: Int) -> Bool {
  bounds.first() == 0
    and bounds.last() == end
    and (every j in 0..bounds.size {
      every i in 0..j { bounds[i] < bounds[j] }
    })
    and every bound in bounds {
      0 <= bound <= end and keys.is_split(keys.indexes(entries), bound)
    }
}

proof fn part_is_ranked(keys: LetterKeys, ranked: [Entry], start: Int, end: Int) {
  require 0 <= start <= end <= ranked.size,
    keys.is_ranked(ranked, 0),
    keys.has_keys(keys.indexes(ranked))

  claim keys.is_ranked(ranked[start..end], 0) and keys.has_keys(keys.indexes(ranked[start..end]))
}

proof fn two_parts_join(a: [Int], a_was: [Int], b: [Int], b_was: [Int], full: [List<u8>]) {
  require is_finished(a, a_was, full), is_finished(b, b_was, full)
  require every first in a_was {
    every second in b_was { is_filed_pair(first, second, full) }
  }

  claim is_finished(a + b, a_was + b_was, full)
}

proof fn parts_join(
  keys: LetterKeys,
  ranked: [Entry],
  sorted: [Int],
  bounds: [Int],
  count: Int,
  full: [List<u8>],
) {
  spec original = keys.indexes(ranked)

  require are_splits(keys, ranked, bounds, ranked.size), 0 <= count < bounds.size
  require sorted.size == ranked.size, keys.has_keys(original), refines(full, keys)
  require every at in 0..count {
    is_finished(
      sorted[bounds[at]..bounds[at + 1]],
      keys.indexes(ranked[bounds[at]..bounds[at + 1]]),
      full,
    )
  }

  decreases count

  claim is_finished(sorted[..bounds[count]], original[..bounds[count]], full)

  if count > 0 {
    (start, end) = (bounds[count - 1], bounds[count])
    parts_join(keys, ranked, sorted, bounds, count - 1, full)
    prove keys.indexes(ranked[start..end]) == original[start..end]
    two_parts_join(
      sorted[..start],
      original[..start],
      sorted[start..end],
      original[start..end],
      full,
    )
  }
}

proof fn finished_is_an_arrangement(indexes: [Int], original: [Int], full: [List<u8>]) {
  require is_finished(indexes, original, full), is_arrangement(original)

  claim is_arrangement(indexes) and is_filed(indexes, full)
}
