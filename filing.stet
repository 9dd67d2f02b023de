// The order that README.md describes, in terms of an alphabet alone. None of this is compiled. It's
// what the comparison, the keys and the sort are proved to follow, so it calls none of their code.
part proofs/filing, proofs/beginnings, proofs/numbers

import ./weights { Alphabet, Element, Level, Order, Spelling, Tier }

// One thing that's weighed. Only a number or an unmentioned character has a detail.
pub spec data Item { weight: Int, detail: List<u8> = [] }

// A name is filed by its stem. Its article only counts at the spelling level, if the stems tie.
pub spec fn order(alphabet: Alphabet, a: [u8], b: [u8], level: Level) -> Order {
  opaque

  (left, right) = (stem(alphabet, a), stem(alphabet, b))
  if level != :spelling { return literal_order(alphabet, left, right, level) }
  by_stems = literal_order(alphabet, left, right, :case)
  if by_stems != :same { return by_stems }
  if has_article(alphabet, a) == has_article(alphabet, b) { return byte_order(a, b) }
  if has_article(alphabet, b) { :before } else { :after }
}

// What follows a name's article, or the whole name if it has none.
pub spec fn stem(alphabet: Alphabet, name: [u8]) -> [u8] {
  name[article_size(alphabet.articles, name)..]
}

pub spec fn has_article(alphabet: Alphabet, name: [u8]) -> Bool {
  article_size(alphabet.articles, name) > 0
}

// The size of the longest article that fits, or 0 if none does.
pub spec fn article_size(articles: [Text], name: [u8]) -> Int {
  opaque

  decreases articles.size

  claim 0 <= result <= name.size
  claim result == 0 or any article in articles { fits(article, name) and article.size == result }
  claim every article in articles {
    if fits(article, name) { article.size <= result }
  }

  last = articles.last() else return 0
  best = article_size(articles[..articles.size - 1], name)
  if fits(last, name) { max(last.size, best) } else { best }
}

pub spec fn fits(article: [u8], name: [u8]) -> Bool {
  begins(name, article) and article.size < name.size
}

// The order of two texts that are read from their very start, with no article passed over. Any
// difference of letter outweighs accents, which outweigh case.
pub spec fn literal_order(alphabet: Alphabet, a: [u8], b: [u8], level: Level) -> Order {
  opaque

  by_letters = tier_order(alphabet, a, b, :letter)
  if by_letters != :same or level == :letter { return by_letters }
  by_accents = tier_order(alphabet, a, b, :accent)
  if by_accents != :same or level == :accent { return by_accents }
  by_cases = tier_order(alphabet, a, b, :case)
  if by_cases != :same or level == :case { return by_cases }
  byte_order(a, b)
}

pub spec fn tier_order(alphabet: Alphabet, a: [u8], b: [u8], tier: Tier) -> Order {
  list_order(items(alphabet, a, tier), items(alphabet, b, tier))
}

// The first items that differ decide, and a list that runs out comes first.
pub spec fn list_order(a: [Item], b: [Item]) -> Order {
  decreases a.size

  if a.size == 0 or b.size == 0 { return number_order(a.size, b.size) }
  first = item_order(a[0], b[0])
  if first != :same { first } else { list_order(a[1..], b[1..]) }
}

pub spec fn item_order(a: Item, b: Item) -> Order {
  if a.weight != b.weight { return number_order(a.weight, b.weight) }
  if a.detail.size != b.detail.size { return number_order(a.detail.size, b.detail.size) }
  byte_order(a.detail, b.detail)
}

pub spec fn number_order(a: Int, b: Int) -> Order {
  if a < b { :before } else if a == b { :same } else { :after }
}

pub spec fn byte_order(a: [u8], b: [u8]) -> Order {
  if a == b { :same } else if a.less(b) { :before } else { :after }
}

pub spec fn letter_order(alphabet: Alphabet, a: [u8], b: [u8]) -> Order {
  tier_order(alphabet, stem(alphabet, a), stem(alphabet, b), :letter)
}

// The weight of a stem's first letter, which decides its heading, or 0 if it has none.
pub spec fn initial(alphabet: Alphabet, name: [u8]) -> Int {
  items(alphabet, stem(alphabet, name), :letter).first()?.weight else 0
}

// The query's letters are the name's first letters, past the article of each.
pub spec fn begins_with(alphabet: Alphabet, name: [u8], query: [u8]) -> Bool {
  wanted = items(alphabet, stem(alphabet, query), :letter)
  wanted.is_prefix_of(items(alphabet, stem(alphabet, name), :letter))
}

// A name is read from the left, a unit at a time.
pub spec fn items(alphabet: Alphabet, name: [u8], tier: Tier) -> [Item] {
  opaque

  decreases name.size

  if name.size == 0 { return [] }
  unit_items(alphabet, name, tier) + items(alphabet, name[unit_size(alphabet, name)..], tier)
}

// The unit at the front of a name is the longest spelling there, or else a number or a character.
pub spec fn unit_size(alphabet: Alphabet, name: [u8]) -> Int {
  opaque

  require name.size > 0

  claim 1 <= result <= name.size

  if longest(alphabet.spellings, name) is some(spelling) { return max(spelling.text.size, 1) }
  1 + if name[0].is_digit() { leading_digits(name[1..]) } else { rest_of_char(name[1..]) }
}

pub spec fn unit_items(alphabet: Alphabet, name: [u8], tier: Tier) -> [Item] {
  opaque

  require name.size > 0

  if longest(alphabet.spellings, name) is some(spelling) {
    return bare_items(weights_at(spelling.elements, tier))
  }

  unit = name[..unit_size(alphabet, name)]
  if tier != :letter { return [Item { weight: 1 }] }
  if name[0].is_digit() {
    return [Item { weight: alphabet.numbers, detail: without_zeros(unit) }]
  }

  [Item { weight: alphabet.others, detail: unit }]
}

pub spec fn longest(spellings: [Spelling], name: [u8]) -> Spelling? {
  opaque

  decreases spellings.size

  claim if result is some(found) { spellings.has(found) and begins(name, found.text) }
  claim every other in spellings {
    if begins(name, other.text) { result is some(found) and other.text.size <= found.text.size }
  }

  last = spellings.last() else return none
  best = longest(spellings[..spellings.size - 1], name)
  if begins(name, last.text) and last.text.size >= (best?.text.size else 0) { last } else { best }
}

pub spec fn begins(name: [u8], front: [u8]) -> Bool {
  front.size <= name.size and every at in 0..front.size { name[at] == front[at] }
}

// An expansion weighs what its parts do.
pub spec fn weights_at(elements: [Element], tier: Tier) -> [Int] {
  elements.map(element => weight_at(element, tier)).filter(weight => weight != 0)
}

pub spec fn weight_at(element: Element, tier: Tier) -> Int {
  if tier == :letter {
    element.letter
  } else if tier == :accent {
    element.accent
  } else {
    element.case
  }
}

pub spec fn bare_items(weights: [Int]) -> [Item] { weights.map(weight => Item { weight }) }

pub spec fn leading_digits(text: [u8]) -> Int {
  text.find_where(byte => not byte.is_digit()) else text.size
}

// In UTF-8, these are the bytes that can't start a character.
pub spec fn rest_of_char(text: [u8]) -> Int {
  text.find_where(byte => not (0x80 <= byte < 0xc0)) else text.size
}

pub spec fn without_zeros(digits: [u8]) -> [u8] {
  decreases digits.size

  claim min(digits.size, 1) <= result.size <= digits.size
  claim result == digits[digits.size - result.size..]

  if digits.size > 1 and digits[0] == '0' { without_zeros(digits[1..]) } else { digits }
}

// These bytes of a name are a whole run of digits.
pub spec fn is_number(name: [u8], start: Int, end: Int) -> Bool {
  0 <= start < end <= name.size
    and (every at in start..end { name[at].is_digit() })
    and (start == 0 or not name[start - 1].is_digit())
    and (end == name.size or not name[end].is_digit())
}
