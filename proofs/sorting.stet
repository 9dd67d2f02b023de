// Why moving items into the order of their full keys sorts them, and keeps ties in their order.
part of sorting

proof fn gathering_sorts<T: Exact>(
  items: [T],
  original: [T],
  sources: [Int],
  full: [List<u8>],
  before: fn(T, T) -> Bool,
) {
  require items.size == sources.size, original.size == sources.size, full.size == sources.size
  require is_arrangement(sources), is_filed(sources, full)
  require every at in 0..items.size { identical(items[at], original[sources[at]]) }
  require every i in 0..full.size {
    every j in 0..full.size { before(original[i], original[j]) == full[i].less(full[j]) }
  }

  claim items.sorted(before) and keeps_ties(items, original, before)

  rearranging.arrangement_has_every_index(sources)
  prove every source in 0..items.size { sources.count_of(source) == 1 }
  keeps_ties_by_indexes(items, original, sources, before)
}
