// Why numbers without their leading zeros, ordered by size and then by bytes, are in order of
// value.
part of filing

spec fn are_digits(text: [u8]) -> Bool {
  every byte in text { byte.is_digit() }
}

spec fn value_of(digits: [u8]) -> Int { value_of_digits(digits, 10) }

proof fn zero_adds_nothing(digits: [u8]) {
  require digits.size > 0, digits[0] == '0'
  decreases digits.size

  claim value_of(digits) == value_of(digits[1..])

  if digits.size > 1 { zero_adds_nothing(digits[..digits.size - 1]) }
}

proof fn zeros_add_nothing(digits: [u8]) {
  spec rest = without_zeros(digits)

  decreases digits.size

  claim value_of(rest) == value_of(digits) and (rest.size <= 1 or rest[0] != '0')

  if digits.size > 1 and digits[0] == '0' {
    zero_adds_nothing(digits)
    zeros_add_nothing(digits[1..])
  }
}

proof fn shorter_is_smaller(a: [u8], b: [u8]) {
  require are_digits(a), are_digits(b), a.size < b.size, b[0] != '0'
  decreases b.size

  claim value_of(a) < value_of(b)

  if b.size > 1 { shorter_is_smaller(a[..max(a.size - 1, 0)], b[..b.size - 1]) }
}

proof fn one_size_goes_by_bytes(a: [u8], b: [u8]) {
  require are_digits(a), are_digits(b), a.size == b.size
  decreases a.size

  claim byte_order(a, b) == number_order(value_of(a), value_of(b))

  if a.size > 0 {
    last = a.size - 1
    one_size_goes_by_bytes(a[..last], b[..last])
    if a[..last] == b[..last] { less_past(a, b, last) } else { less_before(a, b, last) }
  }
}

proof fn number_is_one_item(alphabet: Alphabet, name: [u8], start: Int, end: Int) {
  require alphabet.is_valid(), is_number(name, start, end)

  claim is_seam(alphabet, name, start)
  claim items(alphabet, name[start..], :letter).first()
    == Item { weight: alphabet.numbers, detail: without_zeros(name[start..end]) }
}

proof fn smaller_number_is_literally_first(
  alphabet: Alphabet,
  a: [u8],
  b: [u8],
  start: Int,
  a_end: Int,
  b_end: Int,
  level: Level,
) {
  require alphabet.is_valid(), is_number(a, start, a_end), is_number(b, start, b_end)
  require a[..start] == b[..start], value_of(a[start..a_end]) < value_of(b[start..b_end])

  claim literal_order(alphabet, a, b, level) == :before

  number_is_one_item(alphabet, a, start, a_end)
  number_is_one_item(alphabet, b, start, b_end)
  backs_decide(alphabet, a, b, start, level)
  zeros_add_nothing(b[start..b_end])
  (left, right) = (without_zeros(a[start..a_end]), without_zeros(b[start..b_end]))
  if left.size == right.size { one_size_goes_by_bytes(left, right) }
  if left.size > right.size { shorter_is_smaller(right, left) }
}

// An article has no digit, so it ends before the numbers start, and is the same in both names.
pub proof fn smaller_number_is_first(
  alphabet: Alphabet,
  a: [u8],
  b: [u8],
  start: Int,
  a_end: Int,
  b_end: Int,
  level: Level,
) {
  require alphabet.is_valid(), is_number(a, start, a_end), is_number(b, start, b_end)
  require a[..start] == b[..start], value_of(a[start..a_end]) < value_of(b[start..b_end])

  claim order(alphabet, a, b, level) == :before

  prove every article in alphabet.articles {
    fits(article, a) == fits(article, b) and (article.size <= start or not fits(article, a))
  }

  size = article_size(alphabet.articles, a)
  smaller_number_is_literally_first(
    alphabet,
    a[size..],
    b[size..],
    start - size,
    a_end - size,
    b_end - size,
    if level == :spelling { :case } else { level },
  )
}
