// A name's sort key is its letter weights, then its accent weights, then its case weights, with a
// zero byte after each tier, and last of all the name itself. An article has no weights there, but
// a name that has one gets one more byte before it.
//
// The zeros keep a key from being the start of a different one, so bytes can be added after it
// without changing its order. That isn't so at the spelling level, since nothing ends the name.
part proofs/keys

import ./filing { unit_items, unit_size }
import ./key_format { encoded, key_of, key_starts_with_unit, literal_key, number_bytes, tier_key }
import ./packed { Packed, first_long }
import ./reader { Reader, read_packed }
import ./tables { Tables }
import ./weights { Alphabet, Level, Tier }

// A key is put together on the stack if each of its four parts is shorter than this.
const short = 96

// Where each tier is gathered. The gaps leave room for a write of whole words to run over.
const accents_start = short + 32
const cases_start = 2 * accents_start
const draft_size = 4 * accents_start

// UTF-8 has no such byte, so among names whose weights tie, those without it come first.
const article_flag: u8 = 255

pub inline fn append_key(edit key: List<u8>, tables: Tables, name: [u8], level: Level) {
  claim never panics
  claim terminates
  claim key == old key + key_of(tables.alphabet, name, level)

  start = tables.articles.size_in(name)
  if start == 0 { return append_literal_key(edit key, tables, name, level) }
  append_literal_key(edit key, tables, name[start..], level.up_to_case())
  if level == :spelling {
    key.push(article_flag)
    key.extend(name)
  }
}

// Adds a stem's key. A stem is what follows a name's article, or the whole name if it has none.
fn append_literal_key(edit key: List<u8>, tables: Tables, stem: [u8], level: Level) {
  claim same as append_key_slowly
  claim never panics
  claim terminates
  claim key == old key + literal_key(tables.alphabet, stem, level)

  var draft = [u8(0); draft_size]
  if draft_key(edit draft, tables, stem, level) is some(size) {
    key.extend(draft[..size])
  } else {
    append_key_slowly(edit key, tables, stem, level)
  }
}

// Reads a stem once, leaves its key at the front of `draft`, and returns the key's size. Returns
// none if the stem is long, or has something that can't be packed.
inline fn draft_key(
  edit draft: [u8; draft_size],
  tables: Tables,
  stem: [u8],
  level: Level,
) -> Size? {
  proved require every byte in draft { byte == 0 }

  claim if result is some(size) {
    size <= draft_size and draft[..size] == literal_key(tables.alphabet, stem, level)
  }

  if stem.size >= short { return none }
  var at: Size = 0, letters: Size = 0, accents: Size = 0, cases: Size = 0
  while at < stem.size {
    invariant letters < short and accents < short and cases < short and at <= stem.size

    // Each tier's area has its bytes for what's been read, and then zeros.
    invariant has_tier(draft, 0, letters, tables.alphabet, stem, at, :letter)
      and has_tier(draft, accents_start, accents, tables.alphabet, stem, at, :accent)
      and has_tier(draft, cases_start, cases, tables.alphabet, stem, at, :case)

    (packed, end) = try read_next(tables, stem, at)
    spec earlier = draft
    draft.store_le64(letters, packed.letters)
    draft.store_le32(accents_start + accents, packed.accents)
    draft.store_le32(cases_start + cases, packed.cases)
    proof {
      tier_grows(earlier, draft, 0, letters, tables.alphabet, stem, at, :letter, packed)
      tier_grows(earlier, draft, accents_start, accents, tables.alphabet, stem, at, :accent, packed)
      tier_grows(earlier, draft, cases_start, cases, tables.alphabet, stem, at, :case, packed)
    }

    letters += packed.letter_size
    accents += packed.accent_size
    cases += packed.case_size
    if letters >= short or accents >= short or cases >= short { return none }
    at = end
  }

  // Each tier is already followed by its zero.
  proof {
    tier_is_whole(draft, 0, letters, tables.alphabet, stem, :letter)
    tier_is_whole(draft, accents_start, accents, tables.alphabet, stem, :accent)
    tier_is_whole(draft, cases_start, cases, tables.alphabet, stem, :case)
    unfold literal_key(tables.alphabet, stem, level)
  }

  var size = letters + 1
  if level == :letter { return size }
  move_down(edit draft, accents_start, size, accents)
  size += accents + 1
  if level == :accent { return size }
  move_down(edit draft, cases_start, size, cases)
  size += cases + 1
  if level == :case { return size }
  draft[size..size + stem.size].copy_from(stem)
  size + stem.size
}

// Moves a tier of `size` bytes, and the zero after it, to the end of the key so far.
inline fn move_down(edit draft: [u8; draft_size], start: Size, end: Size, size: Size) {
  require size < short, end <= start <= cases_start

  claim draft[..=end + size] == (old draft)[..end] + (old draft)[start..=start + size]
  claim every at in start + short..draft_size { draft[at] == (old draft)[at] }

  for done in 0..=size by 32 { draft.copy32(start + done, end + done) }
}

// Writes a stem's key at the letter level into `buffer` from `start`, and returns where it ends.
// The buffer grows if it needs to, and what's left past the key means nothing.
pub inline fn write_letter_key(
  edit buffer: List<u8>,
  start: Size,
  tables: Tables,
  stem: [u8],
) -> Size {
  require start <= buffer.size

  claim never panics
  claim terminates
  claim start < result <= buffer.size
  claim buffer[..result] == old buffer[..start] + tier_key(tables.alphabet, stem, :letter)

  room = start + stem.size + short
  if buffer.size < room { buffer.grow_to(room + draft_size, 0) }
  if draft_letters(edit buffer[start..], tables, stem) is some(size) { return start + size }
  buffer.truncate(start)
  append_key_slowly(edit buffer, tables, stem, :letter)
  buffer.size
}

// As `draft_key`, for the letters alone. Returns none if they might not fit.
fn draft_letters(edit draft: [u8], tables: Tables, stem: [u8]) -> Size? {
  spec whole = tier_key(tables.alphabet, stem, :letter)

  claim if result is some(end) { end <= draft.size and draft[..end] == whole }

  var at: Size = 0, size: Size = 0
  while size + 8 <= draft.size {
    invariant draft[..size] + tier_key(tables.alphabet, stem[at..], :letter) == whole

    proof key_starts_with_unit(tables.alphabet, stem[at..], :letter)
    if at >= stem.size {
      draft[size] = 0
      return size + 1
    }

    (packed, end) = try read_next(tables, stem, at)
    spec added = encoded(unit_items(tables.alphabet, stem[at..], :letter))
    draft.store_le64(size, packed.letters)
    proof word_is_stored(draft, size, 8, packed.letters, added)
    size += packed.letter_size
    at = end
  }

  none
}

// As `read_packed`. With a branch for a step of one byte, a loop over a whole stem can start on the
// next step before this one has been looked up.
inline fn read_next(tables: Tables, stem: [u8], at: Size) -> (Packed, Size)? {
  require at < stem.size

  claim if result is some((_, end)) { at < end <= stem.size }
  claim if result is some((packed, end)) {
    packed.holds_unit(tables.alphabet, stem[at..])
      and end == at + unit_size(tables.alphabet, stem[at..])
  }

  proof tables.pairs.step_is_right(tables.alphabet, stem[at..])
  step = tables.pairs.step_at(stem, at)
  if step.size == 1 { (step.packed(), at + 1) } else { read_packed(tables, stem, at) }
}

// Reads a stem once for each tier. This works for any stem in any alphabet.
fn append_key_slowly(edit key: List<u8>, tables: Tables, stem: [u8], level: Level) {
  claim key == old key + literal_key(tables.alphabet, stem, level)

  for tier in Tier.all[..level.tier_count] { append_tier(edit key, tables, stem, tier) }
  if level == :spelling { key.extend(stem) }
}

inline fn append_tier(edit key: List<u8>, tables: Tables, stem: [u8], tier: Tier) {
  claim key == old key + tier_key(tables.alphabet, stem, tier)

  var reader = Reader(tables, stem, tier)
  loop {
    invariant key + encoded(reader.to_come()) + [0]
      == old key + tier_key(tables.alphabet, stem, tier)
    decreases (reader.unread(), reader.waiting())

    next = reader.next()
    append_number(edit key, next.weight)
    if next.weight == 0 { break }
    if not next.detail.is_empty() {
      append_number(edit key, next.detail.size)
      key.extend(next.detail)
    }
  }
}

// A smaller number gets bytes that sort earlier, and no number's bytes are the start of another's.
// The eight bytes from `first_long` up say how many more follow.
inline fn append_number(edit key: List<u8>, number: Size) {
  claim key == old key + number_bytes(number)

  if number < first_long {
    key.push(u8(number))
  } else {
    size = (u64(number).bit_width() + 7) / 8
    prove size == key_format.byte_count(number)
    prove u64(number).be_bytes()[8 - size..] == big_endian_bytes(number, size) by { cases size }
    key.push(u8(first_long - 1 + size))
    key.extend(u64(number).be_bytes()[8 - size..])
  }
}
