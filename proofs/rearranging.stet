// Why swapping each item to its target gets them all there, and ends.
part of rearranging

// It has each of its own positions once.
pub spec fn is_arrangement(indexes: [Int]) -> Bool {
  (every index in indexes { 0 <= index < indexes.size }) and indexes.all_distinct(index => index)
}

pub proof fn arrangement_has_every_index(indexes: [Int]) {
  require is_arrangement(indexes)

  claim every index in 0..indexes.size { indexes.has(index) }

  pigeonhole_in_range(indexes, index => index, 0, indexes.size)
}

// Each item still has the target that it began with.
spec fn is_under_way<T: Exact>(items: [T], targets: [Int], original: [T], goal: [Int]) -> Bool {
  items.size == targets.size
    and original.size == goal.size
    and is_arrangement(targets)
    and every at in 0..items.size {
      every source in 0..goal.size {
        targets[at] != goal[source] or identical(items[at], original[source])
      }
    }
}

proof fn swap_keeps_goal<T: Exact>(
  items: [T],
  targets: [Int],
  original: [T],
  goal: [Int],
  at: Int,
) {
  require is_under_way(items, targets, original, goal), 0 <= at < items.size

  claim is_under_way(
    items.swapped(at, targets[at]),
    targets.swapped(at, targets[at]),
    original,
    goal,
  )
}

spec fn misplaced(targets: [Int]) -> Int {
  opaque

  claim result >= 0

  range_list(0, targets.size).count(at => targets.get(at) != at)
}

proof fn swap_places_one(targets: [Int], after: [Int], at: Int) {
  require is_arrangement(targets), 0 <= at < targets.size, after == targets.swapped(at, targets[at])

  claim misplaced(after) + Int(targets[at] != at) <= misplaced(targets)

  prove every end in 0..targets.size + 1 {
    range_list(0, end).count(i => after.get(i) != i) + Int(targets[at] != at and targets[at] < end)
      <= range_list(0, end).count(i => targets.get(i) != i)
  }
}
