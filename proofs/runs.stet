// What's true of some entries while `finish_sort` divides them into ever smaller runs.
part of letter_keys

pub spec fn LetterKeys.indexes(self, entries: [Entry]) -> [Int] {
  entries.map(entry => @index_of(entry))
}

pub spec fn LetterKeys.has_keys(self, indexes: [Int]) -> Bool {
  every index in indexes { 0 <= index < @all.size }
}

// They have their keys' bytes from `depth` on, and are sorted.
pub spec fn LetterKeys.is_ranked(self, entries: [Entry], depth: Int) -> Bool {
  (every entry in entries { @is_entry(entry, depth) }) and every j in 0..entries.size {
    every i in 0..j { entries[i] <= entries[j] }
  }
}

pub spec fn LetterKeys.is_less(self, first: Int, second: Int) -> Bool {
  opaque

  @key(first).less(@key(second))
}

// Any two keys are in order, unless they're in one run, or are both in `start..end`.
pub spec fn LetterKeys.is_divided(
  self,
  indexes: [Int],
  waiting: [Run],
  ties: [Run],
  start: Int,
  end: Int,
) -> Bool {
  opaque

  (every run in waiting { @is_open(indexes, run) })
    and (every run in ties { @is_tie(indexes, run) })
    and are_apart(waiting, ties, start, end)
    and every j in 0..indexes.size {
      every i in 0..j {
        @is_less(indexes[i], indexes[j]) or share_a_run(waiting, ties, start, end, i, j)
      }
    }
}

pub spec fn share_a_run(waiting: [Run], ties: [Run], start: Int, end: Int, i: Int, j: Int) -> Bool {
  (start <= i and j < end)
    or (any run in waiting { run.start <= i and j < run.end })
    or any run in ties { run.start <= i and j < run.end }
}

// No two overlap, and those that are waiting go from left to right.
spec fn are_apart(waiting: [Run], ties: [Run], start: Int, end: Int) -> Bool {
  (every j in 0..waiting.size {
    every i in 0..j { waiting[i].end <= waiting[j].start }
  })
    and (every j in 0..ties.size {
      every i in 0..j { ties[i].avoids(ties[j].start, ties[j].end) }
    })
    and (every tie in ties {
      every run in waiting { tie.avoids(run.start, run.end) }
    })
    and (start == end or every run in waiting { run.end <= start })
    and (start == end or every tie in ties { tie.avoids(start, end) })
}

pub spec fn Run.avoids(self, start: Int, end: Int) -> Bool { @end <= start or end <= @start }

// Its keys agree as far as its depth, and all go on past that.
spec fn LetterKeys.is_open(self, indexes: [Int], run: Run) -> Bool {
  opaque

  claim if result { run.start < run.end <= indexes.size }

  run.start < run.end <= indexes.size and every i in run.start..run.end {
    @key(indexes[i]).size > run.depth
      and every j in run.start..run.end { are_alike(@key(indexes[i]), @key(indexes[j]), run.depth) }
  }
}

// Its keys are all the same, and it's still in the order that the names came in.
pub spec fn LetterKeys.is_tie(self, indexes: [Int], run: Run) -> Bool {
  opaque

  claim if result { run.start < run.end <= indexes.size }

  run.start < run.end <= indexes.size and every j in run.start..run.end {
    every i in run.start..j {
      @key(indexes[i]) == @key(indexes[j]) and indexes[i] <= indexes[j]
    }
  }
}

// Only the items in `start..end` have moved.
pub spec fn is_shuffled(before: [Int], after: [Int], start: Int, end: Int) -> Bool {
  0 <= start <= end <= before.size
    and after.size == before.size
    and (every at in 0..after.size { start <= at < end or after[at] == before[at] })
    and is_permutation(after[start..end], before[start..end])
}

// Where an item was before a shuffle.
pub spec fn origin(before: [Int], after: [Int], start: Int, end: Int, at: Int) -> Int {
  opaque

  require is_shuffled(before, after, start, end), 0 <= at < after.size

  claim if start <= at < end { start <= result < end } else { result == at }
  claim before.get(result) == after[at]

  if not (start <= at < end) { return at }
  proof permutation_has_same_items(after[start..end], before[start..end])
  prove after[start..end][at - start] == after[at]
  start + (before[start..end].find(after[at]) else 0)
}

pub proof fn shuffle_is_a_permutation(before: [Int], after: [Int], start: Int, end: Int) {
  require is_shuffled(before, after, start, end)

  claim is_permutation(after, before)
}

proof fn LetterKeys.indexes_are_shuffled(
  self,
  before: [Entry],
  after: [Entry],
  start: Int,
  end: Int,
) {
  require 0 <= start <= end <= before.size, after.size == before.size
  require every at in 0..after.size { start <= at < end or after[at] == before[at] }
  require is_permutation(@indexes(after[start..end]), @indexes(before[start..end]))

  claim is_shuffled(@indexes(before), @indexes(after), start, end)
  claim is_permutation(@indexes(after), @indexes(before))

  prove @indexes(before[start..end]) == @indexes(before)[start..end]

  shuffle_is_a_permutation(@indexes(before), @indexes(after), start, end)
}

proof fn LetterKeys.all_are_one_run(self, indexes: [Int], run: Run) {
  require indexes.size > 0,
    @has_keys(indexes),
    run.start == 0,
    run.end == indexes.size,
    run.depth == 0

  claim @is_divided(indexes, [run], [], 0, 0)
}

proof fn LetterKeys.run_is_begun(self, indexes: [Int], waiting: [Run], ties: [Run], run: Run) {
  require @is_divided(indexes, waiting + [run], ties, 0, 0)

  claim @is_open(indexes, run) and @is_divided(indexes, waiting, ties, run.start, run.end)
  claim every each in waiting { each.end <= run.start }
  claim every at in run.start..min(run.end, indexes.size) { @key(indexes[at]).size > run.depth }
  claim run.depth + @width <= key_format.largest by { @key_fits_in_memory(indexes[run.start]) }
}

proof fn LetterKeys.run_is_finished(self, indexes: [Int], waiting: [Run], ties: [Run], end: Int) {
  require @is_divided(indexes, waiting, ties, end, end)

  claim @is_divided(indexes, waiting, ties, 0, 0)
}

proof fn LetterKeys.run_is_shuffled(
  self,
  before: [Int],
  after: [Int],
  waiting: [Run],
  ties: [Run],
  run: Run,
) {
  require @is_open(before, run), @is_divided(before, waiting, ties, run.start, run.end)
  require is_shuffled(before, after, run.start, run.end)

  claim @is_open(after, run) and @is_divided(after, waiting, ties, run.start, run.end)
}

// Its keys agree as far as its depth, and come before the rest of those up to `end`.
spec fn LetterKeys.leads(self, indexes: [Int], inner: Run, end: Int) -> Bool {
  inner.start < inner.end <= end <= indexes.size and every i in inner.start..inner.end {
    every j in i..end {
      if j < inner.end {
        are_alike(@key(indexes[i]), @key(indexes[j]), inner.depth) and indexes[i] <= indexes[j]
      } else {
        @is_less(indexes[i], indexes[j])
      }
    }
  }
}

pub proof fn LetterKeys.level_entries_end_together(
  self,
  first: Entry,
  second: Entry,
  third: Entry,
) {
  require first <= second, @are_level(first, second)

  claim @are_level(first, third) == @are_level(second, third)
}

proof fn LetterKeys.inner_run_is_found(self, entries: [Entry], run: Run, inner: Run) {
  require @is_open(@indexes(entries), run),
    run.start <= inner.start < inner.end <= run.end <= entries.size
  require @is_ranked(entries[run.start..run.end], run.depth), inner.depth == run.depth + @width
  require every at in inner.start..inner.end { @are_level(entries[inner.start], entries[at]) }
  require inner.end == run.end or not @are_level(entries[inner.start], entries[inner.end])

  claim @leads(@indexes(entries), inner, run.end)

  indexes = @indexes(entries)
  prove every i in inner.start..inner.end {
    every j in i..run.end {
      if j < inner.end {
        are_alike(@key(indexes[i]), @key(indexes[j]), inner.depth) and indexes[i] <= indexes[j]
      } else {
        @is_less(indexes[i], indexes[j])
      }
    }
  } by {
    @level_entries_end_together(entries[inner.start], entries[i], entries[j])
    @entries_order_keys(entries[i], entries[j], run.depth)
  }
}

proof fn LetterKeys.inner_run_is_set_aside(
  self,
  indexes: [Int],
  waiting: [Run],
  ties: [Run],
  inner: Run,
  end: Int,
) {
  require @has_keys(indexes),
    @leads(indexes, inner, end),
    @is_divided(indexes, waiting, ties, inner.start, end)

  claim if inner.end - inner.start == 1 { @is_divided(indexes, waiting, ties, inner.end, end) }
  claim if @key(indexes[inner.start]).size > inner.depth {
    @is_divided(indexes, waiting + [inner], ties, inner.end, end)
  }

  claim if @key(indexes[inner.start]).size <= inner.depth {
    @is_divided(indexes, waiting, ties + [inner], inner.end, end)
  }
}

// Ranked entries can be finished apart on each side of the end of a run.
pub proof fn LetterKeys.run_ends_at_a_split(self, entries: [Entry], start: Int, end: Int) {
  require @is_ranked(entries, 0), 0 <= start < end <= entries.size
  require @are_level(entries[start], entries[end - 1])
  require end == entries.size or not @are_level(entries[start], entries[end])

  claim @is_split(@indexes(entries), end)

  prove every i in 0..end {
    every j in end..entries.size { @is_less(@index_of(entries[i]), @index_of(entries[j])) }
  } by {
    prove entries[i] <= entries[end - 1] <= entries[end] <= entries[j]

    @entries_order_keys(entries[i], entries[j], 0)
  }
}

pub spec fn LetterKeys.is_split(self, indexes: [Int], at: Int) -> Bool {
  opaque

  0 <= at <= indexes.size and every i in 0..at {
    every j in at..indexes.size { @is_less(indexes[i], indexes[j]) }
  }
}
