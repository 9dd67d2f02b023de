// Why names that begin alike are filed together.
part of filing

// Of two lists in order, neither of them before `front`, the later begins with it only if the
// earlier does too.
proof fn fronts_stay_together(front: [Item], a: [Item], b: [Item]) {
  decreases front.size

  claim if front.is_prefix_of(a) { list_order(a, front) != :before }
  claim if list_order(b, a) != :before and list_order(a, front) != :before {
    list_order(b, front) != :before and (front.is_prefix_of(a) or not front.is_prefix_of(b))
  }

  if front.size > 0 and a.size > 0 {
    fronts_stay_together(front[1..], a[1..], b[min(b.size, 1)..])
  }
}

// So the names that begin with a query stand together, just after all that are filed before it.
pub proof fn matches_stay_together(alphabet: Alphabet, query: [u8], a: [u8], b: [u8]) {
  claim if begins_with(alphabet, a, query) { letter_order(alphabet, a, query) != :before }
  claim if letter_order(alphabet, b, a) != :before and letter_order(alphabet, a, query) != :before {
    letter_order(alphabet, b, query) != :before
      and (begins_with(alphabet, a, query) or not begins_with(alphabet, b, query))
  }

  fronts_stay_together(
    items(alphabet, stem(alphabet, query), :letter),
    items(alphabet, stem(alphabet, a), :letter),
    items(alphabet, stem(alphabet, b), :letter),
  )
}
