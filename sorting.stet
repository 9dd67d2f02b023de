// Chooses how a list is sorted. Comparing a long one pairwise would weigh each name's letters some
// twenty times, so they're weighed once, into keys, and the items are only moved at the end.
part proofs/sorting

import ./lazy { is_before }
import ./long_sort { sorted_indexes }
import ./pairwise
import ./rearranging { gather, is_arrangement }
import ./sort_job { Job, is_filed }
import ./tables { Tables }
import ./weights { Level }

// Up to this many names are sorted sooner without letter keys.
const short_list = 32

pub fn sort(tables: Tables, edit names: [Text], level: Level) {
  claim is_permutation(names, old names)
  claim names.sorted((a, b) => is_before(tables, a, b, level))
  claim keeps_ties(names, old names, (a, b) => is_before(tables, a, b, level))

  if names.size <= short_list {
    return pairwise.sort(tables, edit names, name => name, level)
  }

  job = Job { tables, names: :owned(names), level }
  spec full = job.full_keys()
  sources = sorted_indexes(job)
  gather(edit names, sources)
  proof gathering_sorts(names, old names, sources, full, (a, b) => is_before(tables, a, b, level))
}

pub fn sort_by<T: Any>(tables: Tables, edit items: [T], name_of: fn(T) -> Str, level: Level) {
  claim is_permutation(items, old items)
  claim items.sorted((a, b) => is_before(tables, name_of(a), name_of(b), level))
  claim keeps_ties(items, old items, (a, b) => is_before(tables, name_of(a), name_of(b), level))

  if items.size <= short_list { return pairwise.sort(tables, edit items, name_of, level) }

  spec var full = List<List<u8>>()
  sources = {
    // `name_of` may have effects, so other cores can't call it.
    names: List<Str> = items.map(item => name_of(item))
    job = Job { tables, names: :lent(names), level }
    spec full = job.full_keys()
    sorted_indexes(job)
  }

  gather(edit items, sources)
  proof gathering_sorts(
    items,
    old items,
    sources,
    full,
    (a, b) => is_before(tables, name_of(a), name_of(b), level),
  )
}
