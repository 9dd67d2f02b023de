import ./rules/parser

fn bytes_of_number(number: Size) -> List<u8> {
  var bytes = List<u8>()
  append_number(edit bytes, number)
  bytes
}

test bytes_of_number {
  0       => [0]
  247     => [247]
  248     => [248, 248]
  256     => [249, 1, 0]
  1 << 56 => [255, 1, 0, 0, 0, 0, 0, 0, 0]
}

test "a smaller number sorts first, whatever follows it" (a: Size, b: Size) {
  if a != b {
    expect bytes_of_number(min(a, b)) + [255] < bytes_of_number(max(a, b))
  }
}

test "a smaller number sorts first where the number of bytes changes" {
  edge = each(248, 1 << 8, 1 << 16, 1 << 24, 1 << 32, 1 << 40, 1 << 48, 1 << 56)
  expect bytes_of_number(edge - 1) + [255] < bytes_of_number(edge)
}

const rules = """
  letter a A | á
  letter ch
  marks '
  ignore -
  expand x = A ' á ch
  expand y = a a a a a
  expand z = ' ' ' '
  """

fn expect_slow_key(tables: Tables, name: Str) {
  for level in Level.all {
    var key: List<u8> = [9], slow: List<u8> = [9]
    append_key(edit key, tables, name, level)
    append_key_slowly(edit slow, tables, name, level)
    expect key == slow
  }

  var buffer: List<u8> = [9, 9], slow_letters: List<u8> = [9]
  end = write_letter_key(edit buffer, 1, tables, name)
  append_key_slowly(edit slow_letters, tables, name, :letter)
  expect buffer[..end] == slow_letters
}

test "a key has the same bytes on both sides of each limit of the draft" {
  tables = Tables(parser.parse(rules).alphabet)
  piece = each("A", "A'", "á", "ch", "'", "-", "x", "y", "z", "1-", "?", "𐐀", "\u{0}")
  for count in [0, 1, 7, 8, 15, 16, 23, 24, 31, 32, 47, 48, 63, 64, 95, 96, 400] {
    expect_slow_key(tables, piece.repeat(count))
  }
}

test "a key has the same bytes whether its number is just short enough to pack, or too long" {
  number = each("0", "000", "999999", "1000000", "00000000123456")
  expect_slow_key(Tables(parser.parse(rules).alphabet), "a{number}A")
}
