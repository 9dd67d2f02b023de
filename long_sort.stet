// Works out the order of a long list, and shares that work among the cores. The names are cut into
// parts by the first bytes of their letter keys, and each part is then finished by itself.
part proofs/long_sort

import parallel
import sorted/numbers { sort_u64s }
import ./key_format
import ./letter_keys { Entry, LetterKeys, Run, batch_size }
import ./rearranging { is_arrangement }
import ./sort_job { Job, is_filed, is_filed_pair, is_finished }
import ./tie_breaking { awaits_ties, break_ties }

// Returns the names' indexes in filing order.
pub fn sorted_indexes(job: Job) -> List<u64> {
  require job.count() >= 2

  claim result.size == job.count() and is_arrangement(result)
  claim is_filed(result, job.full_keys())
  claim never panics
  claim terminates

  count = job.count()
  keys = LetterKeys(job)
  var entries = first_entries(keys, count)
  bounds = part_bounds(keys, entries)
  spec ranked = entries
  spec full = job.full_keys()
  proof letters_come_first(job, keys)
  parallel.parts(edit entries, bounds, (_number, edit part) => {
    invariant every at in bounds[_number]..count { entries[at] == ranked[at] }
    invariant every done in 0.._number {
      is_finished(
        entries[bounds[done]..bounds[done + 1]],
        keys.indexes(ranked[bounds[done]..bounds[done + 1]]),
        full,
      )
    }

    prove part == ranked[bounds[_number]..bounds[_number + 1]]
    proof part_is_ranked(keys, ranked, bounds[_number], bounds[_number + 1])
    finish_part(job, keys, edit part)
  })

  proof {
    parts_join(keys, ranked, entries, bounds, bounds.size - 1, full)
    finished_is_an_arrangement(entries, keys.indexes(ranked), full)
  }

  entries
}

// Returns an entry for each key, sorted by their first bytes.
fn first_entries(keys: LetterKeys, count: Size) -> List<Entry> {
  proved require count == keys.all.size

  claim result.size == count and is_arrangement(keys.indexes(result)) and keys.is_ranked(result, 0)

  var entries = parallel.filled_by(count, index => keys.entry(index, 0))
  spec unsorted = entries
  sort_u64s(edit entries)
  proof {
    permutation_all(
      entries,
      unsorted,
      entry => keys.is_entry(entry, 0) and keys.index_of(entry) < count,
    )
    permutation_distinct(entries, unsorted, entry => keys.index_of(entry))
  }

  entries
}

// A part ends where a run does, so that each can be finished by itself.
fn part_bounds(keys: LetterKeys, entries: [Entry]) -> List<Int> {
  proved require keys.is_ranked(entries, 0)

  claim are_splits(keys, entries, result, entries.size)

  var bounds: List<Int> = [0], end: Size = 0
  while end < entries.size {
    last = min(end + batch_size, entries.size - 1)
    end = keys.end_of_run(entries, last)
    proof keys.run_ends_at_a_split(entries, last, end)
    bounds.push(end)
  }

  bounds
}

// Turns a part's entries into its names' indexes, in filing order.
fn finish_part(job: Job, keys: LetterKeys, edit part: [Entry]) {
  spec full = job.full_keys()

  proved require job.count() == keys.all.size
  proved require part.size > 0 and keys.has_keys(keys.indexes(part)) and keys.is_ranked(part, 0)
  proved require refines(full, keys)

  claim is_finished(part, keys.indexes(old part), full)
  claim never panics
  claim terminates

  ties = keys.finish_sort(edit part)
  spec by_letters = keys.indexes(part)
  for edit entry in part { entry = u64(keys.index(entry)) }
  prove part == by_letters
  proof only_ties_are_left(keys, by_letters, ties, full)
  break_ties(job, edit part, ties)
}
