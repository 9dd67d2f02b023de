// Turns a name into its weights at one tier, one at a time and only as they're asked for.
import ./filing { Item, bare_items, items, unit_items, unit_size }
import ./packed { Packed }
import ./tables { Tables }
import ./weights { Tier, Weight }

// What a number or an unmentioned character weighs at the accent and case tiers.
const neutral_weight: Weight = 1

// All numbers share one letter weight, as do all unmentioned characters, and `detail` tells them
// apart: a shorter one is first, and two of one size go by their bytes. For digits without leading
// zeros that's the order of their values, and for UTF-8 it's the order of the code points.
// Everything else has an empty detail. The weight is 0 at the end of the name.
pub data Weighed { weight: Weight, detail: [u8] }

pub spec fn Weighed.item(self) -> Item { Item { weight: @weight, detail: @detail } }

pub type Reader { tables: read Tables, name: [u8], tier: Tier, at: Size, pending: [Weight] }
  where at <= name.size
  claim every weight in @pending { weight != 0 }

pub fn Reader.new(tables: Tables, name: [u8], tier: Tier) -> Reader {
  claim result.to_come() == items(tables.alphabet, name, tier)

  Reader { tables, name, tier, at: 0, pending: [] }
}

pub inline fn Reader.next(edit self) -> Weighed {
  claim @unread() <= (old self).unread()
  claim if result.weight != 0 {
    @unread() < (old self).unread() or @waiting() < (old self).waiting()
  }

  claim (result.weight == 0) == (old self).to_come().is_empty()
  claim if result.weight != 0 { (old self).to_come() == [result.item()] + @to_come() }

  while @pending.is_empty() {
    invariant @to_come() == (old self).to_come()

    proof filing.first_unit_leads(@tables.alphabet, @name, @at, @tier)

    if @at >= @name.size { return Weighed { weight: 0, detail: [] } }
    found = @tables.longest_match(@name, @at, @tier) else return @next_unmatched()
    @pending = found.weights
    @at = found.end
  }

  weight = @pending[0]
  @pending = @pending[1..]
  Weighed { weight, detail: [] }
}

// The items that `next` has yet to return.
pub spec fn Reader.to_come(self) -> [Item] {
  bare_items(@pending) + items(@tables.alphabet, @name[@at..], @tier)
}

// How many bytes of the name haven't been looked at yet.
pub spec fn Reader.unread(self) -> Int { @name.size - @at }

// How many weights of the last spelling are still to come.
pub spec fn Reader.waiting(self) -> Int { @pending.size }

inline fn Reader.next_unmatched(edit self) -> Weighed {
  require @at < @name.size

  rest = @name[@at..]
  if @tier == :letter {
    (letter, size) = read_unmatched(@tables, rest)
    @at += size
    return letter
  }

  // Only the size is needed here, and getting it from `read_unmatched` slows long numbers' keys.
  @at += if rest[0].is_digit() { digit_count(rest) } else { char_size(rest) }
  Weighed { weight: neutral_weight, detail: [] }
}

// Weighs the number or the unmentioned character that `text` starts with as a letter, and gives its
// size.
inline fn read_unmatched(tables: Tables, text: [u8]) -> (Weighed, Size) {
  require not text.is_empty()

  if text[0].is_digit() { read_number(tables, text) } else { read_other(tables, text) }
}

inline fn read_number(tables: Tables, text: [u8]) -> (Weighed, Size) {
  require not text.is_empty()

  size = digit_count(text)
  (Weighed { weight: tables.numbers, detail: significant(text[..size]) }, size)
}

inline fn read_other(tables: Tables, text: [u8]) -> (Weighed, Size) {
  require not text.is_empty()

  size = char_size(text)
  (Weighed { weight: tables.others, detail: text[..size] }, size)
}

// The first letter weight of the spelling, number or character that a name starts with, or 0 if
// that has none.
pub inline fn first_letter(tables: Tables, name: [u8]) -> Weighed {
  require not name.is_empty()

  claim if result.weight != 0 {
    items(tables.alphabet, name, :letter).first() == result.item()
  }

  // No spelling has a digit, so a number can skip the trie.
  if name[0].is_digit() { return read_number(tables, name).0 }
  found = tables.longest_match(name, 0, :letter) else return read_other(tables, name).0
  Weighed { weight: found.weights.first() else 0, detail: [] }
}

// Reads the spelling, number or character at `start`, for all tiers at once, and says where it
// ends. Returns none if its weights can't be packed.
pub inline fn read_packed(tables: Tables, name: [u8], start: Size) -> (Packed, Size)? {
  require start < name.size

  claim if result is some((_, end)) { start < end <= name.size }
  claim if result is some((packed, end)) {
    packed.holds_unit(tables.alphabet, name[start..])
      and end == start + unit_size(tables.alphabet, name[start..])
  }

  proof tables.pairs.step_is_right(tables.alphabet, name[start..])
  step = tables.pairs.step_at(name, start)
  if step.size != 0 { return (step.packed(), start + step.size) }

  (index, end) = tables.walk(name, start)
  if tables.nodes[index].packed is some(packed) { return (packed, end) }
  if tables.nodes[index].is_spelling { return none }

  rest = name[start..]
  proof unfold unit_items(tables.alphabet, rest, :accent)

  (letter, size) = read_unmatched(tables, rest)
  (try Packed.of_unmatched(letter.weight, letter.detail), start + size)
}

// The length of the run of digits that `text` starts with.
fn digit_count(text: [u8]) -> Size {
  require not text.is_empty()

  claim 1 <= result <= text.size
  claim result == 1 + filing.leading_digits(text[1..])

  var count: Size = 1
  while count < text.size and text[count].is_digit() { count += 1 }
  count
}

// Drops leading zeros, but leaves one digit.
fn significant(digits: [u8]) -> [u8] {
  claim result == filing.without_zeros(digits)

  var zeros: Size = 0
  while zeros + 1 < digits.size and digits[zeros] == '0' { zeros += 1 }
  digits[zeros..]
}

fn char_size(text: [u8]) -> Size {
  require not text.is_empty()

  claim 1 <= result <= text.size
  claim result == 1 + filing.rest_of_char(text[1..])

  var size: Size = 1
  while size < text.size and is_inside_char(text[size]) { size += 1 }
  size
}

fn is_inside_char(byte: u8) -> Bool { (byte & 0xc0) == 0x80 }
