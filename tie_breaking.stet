// Puts names that have the same letters in order. Only these are weighed past their letter keys.
part proofs/tie_breaking

import ./keys { append_key }
import ./lazy { is_before }
import ./letter_keys { Run }
import ./pairwise
import ./sort_job { Job, is_filed_pair, is_finished }

// A tie of up to this many names, with only one odd name, is sorted sooner without full keys.
const small_tie = 32

// A name's index, and where its full key is in a buffer.
data Keyed { index: u64, start: Size, end: Size }

// Takes indexes that are in order but for these ties, and sorts each tie.
internal fn break_ties(job: Job, edit indexes: [u64], ties: [Run]) {
  spec full = job.full_keys()

  proved require every index in indexes { index < job.count() }
  proved require every tie in ties { tie.start <= tie.end <= indexes.size }
  proved require awaits_ties(indexes, ties, full)

  claim is_finished(indexes, old indexes, full)
  claim never panics
  claim terminates

  // The names are scattered, so all are asked for before any is waited for.
  for tie in ties {
    for index in indexes[tie.start..tie.end] { job.name_at(index).bytes.prefetch(0) }
  }

  for done, tie in ties {
    invariant is_permutation(indexes, old indexes) and awaits_ties(indexes, ties[done..], full)

    spec earlier = indexes
    sort_tie(job, edit indexes[tie.start..tie.end])
    proof tie_is_broken(earlier, indexes, ties[done..], full)
  }
}

// Sorts the indexes of names that have the same letters.
inline fn sort_tie(job: Job, edit tie: [u64]) {
  proved require is_rising(tie, 0, tie.size) and every index in tie { index < job.count() }

  claim is_finished(tie, old tie, job.full_keys())

  first = job.name_at(tie.first() else return)

  // With `count` in place of this loop, a caller's own `claim never panics` can't be proved.
  var unlike_first = 0
  for index in tie { unlike_first += Int(job.name_at(index) != first) }
  if unlike_first == 0 { return }

  // A lone odd name takes at most one slow comparison with each of the rest. Most of an ordinary
  // list's ties are like that, and if its names are long, their keys would cost more.
  if unlike_first == 1 and tie.size <= small_tie {
    sort_pairwise(job, edit tie)
  } else {
    sort_by_full_keys(job, edit tie)
  }
}

inline fn sort_pairwise(job: Job, edit tie: [u64]) {
  proved require is_rising(tie, 0, tie.size) and every index in tie { index < job.count() }

  claim is_finished(tie, old tie, job.full_keys())
  claim never panics
  claim terminates

  spec full = job.full_keys()
  prove every a in tie { job.name_at(a).bytes == job.all_names()[Int(a)] }
  prove every a in tie {
    every b in tie {
      is_before(job.tables, job.name_at(a), job.name_at(b), job.level)
        == full[Int(a)].less(full[Int(b)])
    }
  }

  pairwise.sort(job.tables, edit tie, index => job.name_at(index), job.level)
}

fn sort_by_full_keys(job: Job, edit tie: [u64]) {
  proved require is_rising(tie, 0, tie.size) and every index in tie { index < job.count() }

  claim is_finished(tie, old tie, job.full_keys())

  spec full = job.full_keys()
  var bytes = List<u8>(), keyed = List<Keyed>(), start: Size = 0
  keyed.reserve(tie.size)
  for at, index in tie {
    invariant keyed.size == at and every done in 0..at { keyed[done].index == tie[done] }
    invariant every each in keyed { each.has_its_key(bytes, full) }
    invariant at == 0 or (keyed[at - 1].start == start and keyed[at - 1].end == bytes.size)

    // A name that repeats the one before it shares its key.
    name = job.name_at(index)
    if at == 0 or name != job.name_at(tie[at - 1]) {
      start = bytes.size
      append_key(edit bytes, job.tables, name, job.level)
    }

    keyed.push(Keyed { index, start, end: bytes.size })
  }

  spec unsorted = keyed
  keyed.sort_by(each => bytes[each.start..each.end])
  for at, each in keyed { tie[at] = each.index }
  proof keyed_sort_finishes(tie, old tie, keyed, unsorted, bytes, full)
}
