import random

type Count = Int where 0 <= it <= 3 * swaps_at_once

test "each item is moved to its target" (seed: u64, count: Count) {
  in_order = List<Size>.filled_by(count, index => index)
  var rng = random.new(seed), targets = copy in_order
  rng.shuffle(edit targets)
  var items = copy targets
  rearrange(edit items, targets)
  expect items == in_order
}
