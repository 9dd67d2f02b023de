// Sorts many names. Comparing them pairwise would weigh each name's letters some twenty times, so
// they're weighed once, into keys. Only the names whose letters tie go on to the lazy comparison. A
// long list is shared among the cores.
part proofs/sorting

import parallel
import sorted/numbers { sort_u64s }
import ./lazy
import ./letter_keys { LetterKeys, Names, batch_size }
import ./tables { Tables }
import ./weights { Level }

// Up to this many names are sorted sooner without keys.
const few = 32

// How many swaps are under way at once, so that their waits for memory overlap.
const swaps_at_once = 256

pub fn sort(tables: Tables, edit names: [Text], level: Level) {
  if names.size <= few { return sort_by(tables, edit names, name => name, level) }
  sources = sorted_indexes(
    tables,
    names.size,
    index => names[index],
    proof_only(names.map(name => name.bytes)),
    level,
  )
  gather(edit names, sources)
}

pub fn sort_by<T: Any>(tables: Tables, edit items: [T], name_of: fn(T) -> Str, level: Level) {
  if items.size <= few {
    return items.sort_with((a, b) => lazy.compare(tables, name_of(a), name_of(b), level) == :before)
  }

  sources = {
    // `name_of` may have effects, so other cores can't call it.
    names: List<Str> = items.map(item => name_of(item))
    sorted_indexes(
      tables,
      names.size,
      index => names[index],
      proof_only(names.map(name => name.bytes)),
      level,
    )
  }

  gather(edit items, sources)
}

// Returns the names' indexes in filing order.
fn sorted_indexes(
  tables: Tables,
  count: Size,
  name_at: pure fn(Size) -> Str,
  names: Names,
  level: Level,
) -> List<u64> {
  keys = LetterKeys(tables, count, name_at, names)
  var entries = parallel.filled_by(count, index => keys.entry(index, 0))
  sort_u64s(edit entries)

  // A part ends where a run does, so that each can be finished by itself.
  var bounds: List<Int> = [0], end: Size = 0
  while end < count {
    end = keys.end_of_run(entries, min(end + batch_size, count - 1))
    bounds.push(end)
  }

  parallel.parts(edit entries, bounds, (_, edit part) => {
    ties = keys.finish_sort(edit part)
    for edit entry in part { entry = u64(keys.index(entry)) }

    // The names are scattered, so all are asked for before any is waited for.
    for tie in ties {
      for index in part[tie.start..tie.end] { name_at(Size(index)).bytes.prefetch(0) }
    }

    for tie in ties {
      part[tie.start..tie.end].sort_with((a, b) => {
        lazy.compare(tables, name_at(Size(a)), name_at(Size(b)), level) == :before
      })
    }
  })

  entries
}

// Puts the item from sources[i] at i, for every i.
fn gather<T: Any>(edit items: [T], sources: [u64]) {
  proved require sources.size == items.size and is_arrangement(sources)

  claim every at in 0..items.size { identical(items[at], (old items)[Int(sources[at])]) }
  claim is_permutation(items, old items)

  rearrange(edit items, inverse(sources))
}

// Turns where each item comes from into where each goes.
fn inverse(sources: [u64]) -> List<Size> {
  proved require is_arrangement(sources)

  claim result.size == sources.size and is_arrangement(result)
  claim every at, source in sources { result[Int(source)] == at }

  var targets = List<Size>.filled(sources.size, 0)
  for target, source in sources { targets[Size(source)] = target }
  proof arrangement_has_every_index(sources)
  prove every at, target in targets { target < sources.size and sources[target] == at }
  targets
}

// Moves the item at i to targets[i], for every i. Each swap puts one item in its place, so none is
// copied.
fn rearrange<T: Any>(edit items: [T], take targets: List<Size>) {
  proved require targets.size == items.size and is_arrangement(targets)

  claim every at, target in old targets { identical(items[target], (old items)[at]) }
  claim is_permutation(items, old items)
  claim never panics
  claim terminates

  spec goal = old targets
  for start in 0..items.size by swaps_at_once {
    invariant is_under_way(items, targets, old items, goal)
    invariant every at in 0..min(start, items.size) { targets[at] == at }

    // The positions that don't have their own item yet.
    var open = List.filled_by(min(swaps_at_once, items.size - start), offset => start + offset)
    prove every at in start..start + open.size { open.has(at) } by { prove open[at - start] == at }
    while not open.is_empty() {
      invariant is_under_way(items, targets, old items, goal)
      invariant every at in open { 0 <= at < items.size }
      invariant every at in 0..min(start + swaps_at_once, items.size) {
        targets[at] == at or open.has(at)
      }

      decreases misplaced(targets) + open.size

      spec earlier = targets
      for done, at in open {
        invariant is_under_way(items, targets, old items, goal)
        invariant every other in 0..items.size {
          earlier[other] != other or targets[other] == other
        }

        invariant misplaced(targets) <= misplaced(earlier) and (done > 0 or targets == earlier)
        invariant if done > 0 and earlier[open[0]] != open[0] {
          misplaced(targets) < misplaced(earlier)
        }

        spec unswapped = targets
        proof swap_keeps_goal(items, targets, old items, goal, at)
        target = targets[at]
        items.swap(at, target)
        targets.swap(at, target)
        proof swap_places_one(unswapped, targets, at)
        items.prefetch(targets[at])
        targets.prefetch(targets[at])
      }

      open.retain(at => targets[at] != at)
    }
  }
}
