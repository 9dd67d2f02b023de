test "the shared front is measured wherever two names differ, or one ends" {
  size = each(0..27)
  name = List.filled(size, u8('a'))
  expect shared_size(name, name) == size
  for at in 0..size {
    var other = copy name
    other[at] ^= 1 << (at % 8)
    expect shared_size(name, other) == at and shared_size(name, other[..=at]) == at
    expect shared_size(name[..at], other) == at
  }
}
