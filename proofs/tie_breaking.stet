// Why sorting each tie by itself leaves all the indexes in order.
part of tie_breaking

spec fn is_rising(indexes: [Int], start: Int, end: Int) -> Bool {
  0 <= start <= end <= indexes.size and every j in start..end {
    every i in start..j { indexes[i] <= indexes[j] }
  }
}

// All is in order but these ties, which still have the order that their names came in.
pub spec fn awaits_ties(indexes: [Int], ties: [Run], full: [List<u8>]) -> Bool {
  opaque

  (every tie in ties { is_rising(indexes, tie.start, tie.end) })
    and (every j in 0..ties.size {
      every i in 0..j { ties[i].avoids(ties[j].start, ties[j].end) }
    })
    and every j in 0..indexes.size {
      every i in 0..j {
        is_filed_pair(indexes[i], indexes[j], full) or share_a_tie(ties, i, j)
      }
    }
}

spec fn share_a_tie(ties: [Run], i: Int, j: Int) -> Bool {
  any tie in ties { tie.start <= i and j < tie.end }
}

proof fn tie_is_broken(before: [Int], after: [Int], ties: [Run], full: [List<u8>]) {
  spec start = ties[0].start
  spec end = ties[0].end

  require ties.size > 0, start <= end <= before.size, after.size == before.size
  require awaits_ties(before, ties, full), is_finished(after[start..end], before[start..end], full)
  require every at in 0..after.size { start <= at < end or after[at] == before[at] }

  claim is_permutation(after, before) and awaits_ties(after, ties[1..], full)

  unfold is_finished(after[start..end], before[start..end], full)
  unfold awaits_ties(before, ties, full)
  letter_keys.shuffle_is_a_permutation(before, after, start, end)
  prove every tie in ties[1..] {
    tie.avoids(start, end) and is_rising(after, tie.start, tie.end)
  }
}

spec fn Keyed.has_its_key(self, bytes: [u8], full: [List<u8>]) -> Bool {
  @index < full.size and @start <= @end <= bytes.size and bytes[@start..@end] == full[Int(@index)]
}

proof fn keyed_sort_finishes(
  tie: [Int],
  original: [Int],
  keyed: [Keyed],
  unsorted: [Keyed],
  bytes: [u8],
  full: [List<u8>],
) {
  require tie == keyed.map(each => Int(each.index))
  require original == unsorted.map(each => Int(each.index)), is_rising(original, 0, original.size)
  require every each in unsorted { each.has_its_key(bytes, full) }
  require is_permutation(keyed, unsorted)
  require keyed.sorted((a, b) => bytes[a.start..a.end].less(bytes[b.start..b.end]))
  require keeps_ties(keyed, unsorted, (a, b) => bytes[a.start..a.end].less(bytes[b.start..b.end]))

  claim is_finished(tie, original, full)

  permutation_all(keyed, unsorted, each => each.has_its_key(bytes, full))
}
