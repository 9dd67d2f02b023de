fn encoded(number: Size) -> List<u8> {
  var bytes = List<u8>()
  append_number(edit bytes, number)
  bytes
}

test encoded {
  0       => [0]
  247     => [247]
  248     => [248, 248]
  256     => [249, 1, 0]
  1 << 56 => [255, 1, 0, 0, 0, 0, 0, 0, 0]
}

test "a smaller number sorts first, whatever follows it" (a: Size, b: Size) {
  if a != b { expect encoded(min(a, b)) + [255] < encoded(max(a, b)) }
}

test "so it does where the number of bytes changes" {
  edge = each(248, 1 << 8, 1 << 16, 1 << 24, 1 << 32, 1 << 40, 1 << 48, 1 << 56)
  expect encoded(edge - 1) + [255] < encoded(edge)
}
