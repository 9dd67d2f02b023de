// Sorts many names. Comparing them pairwise would weigh each name's letters some twenty times, so
// they're weighed once, into keys. Only the names whose letters tie are weighed any further. A long
// list is shared among the cores.
part proofs/sorting

import parallel
import sorted/numbers { sort_u64s }
import ./key_format { key_of }
import ./keys { append_key }
import ./lazy { is_before }
import ./letter_keys { Entry, LetterKeys, Run, batch_size }
import ./pairwise
import ./rearranging { gather, is_arrangement }
import ./sort_job { Job }
import ./tables { Tables }
import ./weights { Level }

// Up to this many names are sorted sooner without letter keys.
const short_list = 32

// A tie of up to this many names, with only one odd name, is sorted sooner without full keys.
const small_tie = 32

// A name's index, and where its full key is in a buffer.
data Keyed { index: u64, start: Size, end: Size }

pub fn sort(tables: Tables, edit names: [Text], level: Level) {
  claim is_permutation(names, old names)
  claim names.sorted((a, b) => is_before(tables, a, b, level))
  claim keeps_ties(names, old names, (a, b) => is_before(tables, a, b, level))

  if names.size <= short_list {
    return pairwise.sort(tables, edit names, name => name, level)
  }

  job = Job { tables, names: :owned(names), level }
  spec full = job.full_keys()
  sources = sorted_indexes(job)
  gather(edit names, sources)
  proof gathering_sorts(names, old names, sources, full, (a, b) => is_before(tables, a, b, level))
}

pub fn sort_by<T: Any>(tables: Tables, edit items: [T], name_of: fn(T) -> Str, level: Level) {
  claim is_permutation(items, old items)
  claim items.sorted((a, b) => is_before(tables, name_of(a), name_of(b), level))
  claim keeps_ties(items, old items, (a, b) => is_before(tables, name_of(a), name_of(b), level))

  if items.size <= short_list { return pairwise.sort(tables, edit items, name_of, level) }

  spec var full = List<List<u8>>()
  sources = {
    // `name_of` may have effects, so other cores can't call it.
    names: List<Str> = items.map(item => name_of(item))
    job = Job { tables, names: :lent(names), level }
    spec full = job.full_keys()
    sorted_indexes(job)
  }

  gather(edit items, sources)
  proof gathering_sorts(
    items,
    old items,
    sources,
    full,
    (a, b) => is_before(tables, name_of(a), name_of(b), level),
  )
}

// Returns the names' indexes in filing order.
fn sorted_indexes(job: Job) -> List<u64> {
  require job.count() >= 2

  claim result.size == job.count() and is_arrangement(result)
  claim is_filed(result, job.full_keys())
  claim never panics
  claim terminates

  count = job.count()
  keys = LetterKeys(job)
  var entries = first_entries(keys, count)
  bounds = part_bounds(keys, entries)
  spec ranked = entries
  spec full = job.full_keys()
  proof letters_come_first(job, keys)
  parallel.parts(edit entries, bounds, (_number, edit part) => {
    invariant every at in bounds[_number]..count { entries[at] == ranked[at] }
    invariant every done in 0.._number {
      is_finished(
        entries[bounds[done]..bounds[done + 1]],
        keys.indexes(ranked[bounds[done]..bounds[done + 1]]),
        full,
      )
    }

    prove part == ranked[bounds[_number]..bounds[_number + 1]]
    proof part_is_ranked(keys, ranked, bounds[_number], bounds[_number + 1])
    finish_part(job, keys, edit part)
  })

  proof {
    parts_join(keys, ranked, entries, bounds, bounds.size - 1, full)
    finished_is_an_arrangement(entries, keys.indexes(ranked), full)
  }

  entries
}

// Returns an entry for each key, sorted by their first bytes.
fn first_entries(keys: LetterKeys, count: Size) -> List<Entry> {
  proved require count == keys.all.size

  claim result.size == count and is_arrangement(keys.indexes(result)) and keys.is_ranked(result, 0)

  var entries = parallel.filled_by(count, index => keys.entry(index, 0))
  spec unsorted = entries
  sort_u64s(edit entries)
  proof {
    permutation_all(
      entries,
      unsorted,
      entry => keys.is_entry(entry, 0) and keys.index_of(entry) < count,
    )
    permutation_distinct(entries, unsorted, entry => keys.index_of(entry))
  }

  entries
}

// A part ends where a run does, so that each can be finished by itself.
fn part_bounds(keys: LetterKeys, entries: [Entry]) -> List<Int> {
  proved require keys.is_ranked(entries, 0)

  claim are_splits(keys, entries, result, entries.size)

  var bounds: List<Int> = [0], end: Size = 0
  while end < entries.size {
    last = min(end + batch_size, entries.size - 1)
    end = keys.end_of_run(entries, last)
    proof keys.run_ends_at_a_split(entries, last, end)
    bounds.push(end)
  }

  bounds
}

// Turns a part's entries into its names' indexes, in filing order.
fn finish_part(job: Job, keys: LetterKeys, edit part: [Entry]) {
  spec full = job.full_keys()

  proved require job.count() == keys.all.size
  proved require part.size > 0 and keys.has_keys(keys.indexes(part)) and keys.is_ranked(part, 0)
  proved require refines(full, keys)

  claim is_finished(part, keys.indexes(old part), full)
  claim never panics
  claim terminates

  ties = keys.finish_sort(edit part)
  spec by_letters = keys.indexes(part)
  for edit entry in part { entry = u64(keys.index(entry)) }
  prove part == by_letters
  proof only_ties_are_left(keys, by_letters, ties, full)

  // The names are scattered, so all are asked for before any is waited for.
  for tie in ties {
    for index in part[tie.start..tie.end] { job.name_at(index).bytes.prefetch(0) }
  }

  for done, tie in ties {
    invariant is_permutation(widened(part), by_letters) and awaits_ties(part, ties[done..], full)

    spec earlier = part
    prove keys.has_keys(part)
    proof unfold awaits_ties(part, ties[done..], full)
    sort_tie(job, edit part[tie.start..tie.end])
    proof tie_is_broken(earlier, part, ties[done..], full)
  }
}

// Sorts the indexes of names that have the same letters.
inline fn sort_tie(job: Job, edit tie: [u64]) {
  proved require is_rising(tie, 0, tie.size) and every index in tie { index < job.count() }

  claim is_finished(tie, old tie, job.full_keys())

  first = job.name_at(tie.first() else return)

  // With `count` in place of this loop, a caller's own `claim never panics` can't be proved.
  var unlike_first = 0
  for index in tie { unlike_first += Int(job.name_at(index) != first) }
  if unlike_first == 0 { return }

  // A lone odd name takes at most one slow comparison with each of the rest. Most of an ordinary
  // list's ties are like that, and if its names are long, their keys would cost more.
  if unlike_first == 1 and tie.size <= small_tie {
    pairwise.sort(job.tables, edit tie, index => job.name_at(index), job.level)
  } else {
    sort_by_full_keys(job, edit tie)
  }
}

fn sort_by_full_keys(job: Job, edit tie: [u64]) {
  proved require is_rising(tie, 0, tie.size) and every index in tie { index < job.count() }

  claim is_finished(tie, old tie, job.full_keys())

  spec full = job.full_keys()
  var bytes = List<u8>(), keyed = List<Keyed>(), start: Size = 0
  keyed.reserve(tie.size)
  for at, index in tie {
    invariant keyed.size == at and every done in 0..at { keyed[done].index == tie[done] }
    invariant every each in keyed { each.has_its_key(bytes, full) }
    invariant at == 0 or (keyed[at - 1].start == start and keyed[at - 1].end == bytes.size)

    // A name that repeats the one before it shares its key.
    name = job.name_at(index)
    if at == 0 or name != job.name_at(tie[at - 1]) {
      start = bytes.size
      append_key(edit bytes, job.tables, name, job.level)
    }

    keyed.push(Keyed { index, start, end: bytes.size })
  }

  spec unsorted = keyed
  keyed.sort_by(each => bytes[each.start..each.end])
  for at, each in keyed { tie[at] = each.index }
  proof keyed_sort_finishes(tie, old tie, keyed, unsorted, bytes, full)
}
