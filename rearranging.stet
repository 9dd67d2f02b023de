// Moves a list's items into an order that has been worked out, without copying any.
part proofs/rearranging

// How many swaps are under way at once, so that their waits for memory overlap.
const swaps_at_once = 256

// Puts the item from sources[i] at i, for every i.
internal fn gather<T: Any>(edit items: [T], sources: [u64]) {
  proved require sources.size == items.size and is_arrangement(sources)

  claim every at in 0..items.size { identical(items[at], (old items)[Int(sources[at])]) }
  claim is_permutation(items, old items)

  rearrange(edit items, inverse(sources))
}

// Turns where each item comes from into where each goes.
fn inverse(sources: [u64]) -> List<Size> {
  proved require is_arrangement(sources)

  claim result.size == sources.size and is_arrangement(result)
  claim every at, source in sources { result[Int(source)] == at }

  var targets = List<Size>.filled(sources.size, 0)
  for target, source in sources { targets[Size(source)] = target }
  proof arrangement_has_every_index(sources)
  targets
}

// Moves the item at i to targets[i], for every i. Each swap puts one item in its place, so none is
// copied.
fn rearrange<T: Any>(edit items: [T], take targets: List<Size>) {
  proved require targets.size == items.size and is_arrangement(targets)

  claim every at, target in old targets { identical(items[target], (old items)[at]) }
  claim is_permutation(items, old items)
  claim never panics
  claim terminates

  spec goal = old targets
  for start in 0..items.size by swaps_at_once {
    invariant is_under_way(items, targets, old items, goal)
    invariant every at in 0..min(start, items.size) { targets[at] == at }

    // The positions that don't have their own item yet.
    var open = List.filled_by(min(swaps_at_once, items.size - start), offset => start + offset)
    prove every at in start..start + open.size { open.has(at) } by { prove open[at - start] == at }
    while not open.is_empty() {
      invariant is_under_way(items, targets, old items, goal)
      invariant every at in open { 0 <= at < items.size }
      invariant every at in 0..min(start + swaps_at_once, items.size) {
        targets[at] == at or open.has(at)
      }

      decreases misplaced(targets) + open.size

      spec earlier = targets
      for done, at in open {
        invariant is_under_way(items, targets, old items, goal)
        invariant every other in 0..items.size {
          earlier[other] != other or targets[other] == other
        }

        invariant misplaced(targets) <= misplaced(earlier) and (done > 0 or targets == earlier)
        invariant if done > 0 and earlier[open[0]] != open[0] {
          misplaced(targets) < misplaced(earlier)
        }

        spec unswapped = targets
        proof swap_keeps_goal(items, targets, old items, goal, at)
        target = targets[at]
        items.swap(at, target)
        targets.swap(at, target)
        proof swap_places_one(unswapped, targets, at)
        items.prefetch(targets[at])
        targets.prefetch(targets[at])
      }

      open.retain(at => targets[at] != at)
    }
  }
}
