// Sorts names the way an invented nation would. Write the nation's alphabet as rules (README.md has
// the notation), and compile them once with `Collator.new`.

pub module

import ./filing
import ./headings { Headings }
import ./index
import ./key_format
import ./keys
import ./lazy
import ./rules/errors
import ./rules/parser
import ./sorting
import ./tables { Tables }
import ./weights

// How fine a difference counts: `:letter`, `:accent`, `:case` or `:spelling`. Each includes those
// before it, and at `:spelling` a name is only the same as itself.
pub type Level = weights.Level

// Where one name is filed relative to another: `:before`, `:same` or `:after`.
pub type Order = weights.Order

// What a name is printed under: `:letter(label)`, `:numbers`, `:others` for the characters that the
// rules never mention, or `:no_letter`.
pub type Heading = headings.Heading

// A `heading`, with the position where its names `start` and the one just past their `end`.
pub type Section = index.Section

// The position where a lookup's matches `start`, and the one just past their `end`.
pub type Matches = index.Matches

// Why rules were refused, as a `place` and a `problem`. It prints on one line, as
// "line 3, column 8: …", with escapes for what can't be seen. The problem has the real characters.
pub type RuleError = errors.RuleError
pub type Place = errors.Place
pub type Problem = errors.Problem

// One nation's compiled rules. It never changes, so any number of tasks can read one.
pub type Collator { tables: Tables, headings: Headings }

pub fn Collator.new(rules: Str) -> Collator fails RuleError {
  claim succeeds == (parser.parse(rules) succeeds)
  claim if succeeds { result.tables.alphabet == parser.parse(rules).alphabet }
  claim if succeeds { result.headings == parser.parse(rules).headings }
  claim never panics
  claim terminates

  parsed = parser.parse(rules)
  Collator { tables: Tables(take parsed.alphabet), headings: take parsed.headings }
}

// Says where `a` is filed relative to `b`. It skips what the two share at the front, and weighs the
// rest only until the order is decided.
pub inline fn Collator.compare(self, a: Str, b: Str, level: Level = :spelling) -> Order {
  claim never allocates
  claim never panics
  claim terminates
  claim result == filing.order(@tables.alphabet, a, b, level)
  claim (result == :before) == (@key(a, level) < @key(b, level))
  claim (result == :same) == (@key(a, level) == @key(b, level))

  proof key_format.keys_are_in_order(@tables.alphabet, a, b, level)
  lazy.compare(@tables, a, b, level)
}

// Whether `a` is filed before `b`, in the form that `sort_with` and `partition_point` take.
pub inline fn Collator.is_before(self, a: Str, b: Str, level: Level = :spelling) -> Bool {
  claim never allocates
  claim never panics
  claim terminates
  claim result == (@key(a, level) < @key(b, level))
  claim result == (@compare(a, b, level) == :before)

  lazy.is_before(@tables, a, b, level)
}

// Sorts names in place. It needs room for about the name's size and 16 bytes more, for each name,
// and for the full keys of names that tie on letters. A long list is shared among the cores, with
// the same result on any number of them.
pub fn Collator.sort(self, edit names: [Text], level: Level = :spelling) {
  claim is_permutation(names, old names)
  claim names.sorted((a, b) => lazy.is_before(@tables, a, b, level))
  claim keeps_ties(names, old names, (a, b) => lazy.is_before(@tables, a, b, level))
  claim never panics
  claim terminates

  sorting.sort(@tables, edit names, level)
}

// Sorts anything that has a name. Items whose names are the same at `level` keep their order.
pub fn Collator.sort_by<T: Any>(
  self,
  edit items: [T],
  name_of: fn(T) -> Str,
  level: Level = :spelling,
) {
  claim is_permutation(items, old items)
  claim items.sorted((a, b) => lazy.is_before(@tables, name_of(a), name_of(b), level))
  claim keeps_ties(
    items,
    old items,
    (a, b) => lazy.is_before(@tables, name_of(a), name_of(b), level),
  )
  claim never panics
  claim terminates

  sorting.sort_by(@tables, edit items, name_of, level)
}

// Returns bytes whose plain order is the nation's order of names. A key can only be compared with
// others that were made from the same rules, at the same level.
//
// At `:letter`, `:accent` and `:case`, bytes that are added after two different keys never change
// their order. Careful: `:spelling`, the default, makes no such promise, since one of its keys can
// be the start of another.
pub fn Collator.key(self, name: Str, level: Level = :spelling) -> List<u8> {
  claim result == key_format.key_of(@tables.alphabet, name, level)
  claim never panics
  claim terminates

  var key = List<u8>()
  @append_key(edit key, name, level)
  key
}

// Adds a name's key to the end of a buffer, so that many keys can share one allocation.
//
// As with `key`, what follows two different keys never changes their order at `:letter`, `:accent`
// or `:case`. Careful: it can at `:spelling`, the default.
pub fn Collator.append_key(self, edit buffer: List<u8>, name: Str, level: Level = :spelling) {
  claim never panics
  claim terminates
  claim buffer == old buffer + key_format.key_of(@tables.alphabet, name, level)

  keys.append_key(edit buffer, @tables, name, level)
}

// The heading that a name is printed under. Its first letter decides, as the order reads it, so
// its article is passed over.
pub fn Collator.heading(self, name: Str) -> Heading {
  claim result == @headings.expected_heading(filing.initial(@tables.alphabet, name))
  claim never panics
  claim terminates

  @headings.of(index.initial(@tables, name))
}

// Each heading that has names, in order. The names have to be sorted, at any level. If they aren't,
// the answer may be useless, but its positions are still within the list.
pub fn Collator.sections(self, names: [Text]) -> List<Section> {
  claim index.are_end_to_end(result, names.size)
  claim if index.is_sorted(@tables, names, name => name) {
    result.all_distinct(section => section.heading) and every section in result {
      every at in section.start..section.end { @heading(names[at]) == section.heading }
    }
  }

  claim never panics
  claim terminates

  @sections_by(names, name => name)
}

// The sections of anything that has a name, and is sorted by it.
pub fn Collator.sections_by<T: Any>(self, items: [T], name_of: fn(T) -> Str) -> List<Section> {
  claim index.are_end_to_end(result, items.size)
  claim if index.is_sorted(@tables, items, name_of) {
    result.all_distinct(section => section.heading) and every section in result {
      every at in section.start..section.end { @heading(name_of(items[at])) == section.heading }
    }
  }

  claim never panics
  claim terminates

  index.sections(@tables, @headings, items, name_of)
}

// Whether the query's letters are the name's first letters, once the article of each is passed
// over. Accents and case are overlooked only where the rules make two spellings one letter, or make
// an accent a mark. A contraction or a number is one whole letter. A mark or an ignored spelling is
// no letter, but it still breaks a contraction or a number.
pub fn Collator.begins_with(self, name: Str, query: Str) -> Bool {
  claim result == filing.begins_with(@tables.alphabet, name, query)
  claim never allocates
  claim never panics
  claim terminates

  index.begins_with(@tables, name, query)
}

// Finds the names that begin with `query`, by binary search. If none does, both positions are where
// the query would be filed. As for `sections`, the names have to be sorted, at any level.
pub fn Collator.look_up(self, names: [Text], query: Str) -> Matches {
  claim result.start <= result.end <= names.size
  claim if index.is_sorted(@tables, names, name => name) {
    every at, name in names {
      (result.start <= at < result.end) == @begins_with(name, query)
        and (at < result.start) == @is_before(name, query, :letter)
    }
  }

  claim never allocates
  claim never panics
  claim terminates

  @look_up_by(names, name => name, query)
}

// A lookup among anything that has a name, and is sorted by it.
pub fn Collator.look_up_by<T: Any>(self, items: [T], name_of: fn(T) -> Str, query: Str) -> Matches {
  claim result.start <= result.end <= items.size
  claim if index.is_sorted(@tables, items, name_of) {
    every at, item in items {
      (result.start <= at < result.end) == @begins_with(name_of(item), query)
        and (at < result.start) == @is_before(name_of(item), query, :letter)
    }
  }

  claim never allocates
  claim never panics
  claim terminates

  index.look_up(@tables, items, name_of, query)
}

// Three names never form a cycle, even with ties among them.
pub proof fn Collator.has_no_cycle(self, a: Str, b: Str, c: Str, level: Level) {
  claim (@compare(a, b, level) == :before) == (@compare(b, a, level) == :after)
  claim if @compare(a, b, level) != :after and @compare(b, c, level) != :after {
    @compare(a, c, level) != :after
  }

  key_format.keys_are_in_order(@tables.alphabet, a, b, level)
  key_format.keys_are_in_order(@tables.alphabet, b, c, level)
  key_format.keys_are_in_order(@tables.alphabet, a, c, level)
}

// At the default level, two different names never count as one.
pub proof fn Collator.tells_names_apart(self, a: Str, b: Str) {
  claim (@compare(a, b) == :same) == (a == b)
}

// Below the spelling level, no key is the start of a different key. So two names that don't tie
// keep their order, whatever is added after each one's key.
pub proof fn Collator.keys_can_be_extended(
  self,
  a: Str,
  b: Str,
  after_a: [u8],
  after_b: [u8],
  level: Level,
) {
  require level != :spelling

  claim if @key(a, level).is_prefix_of(@key(b, level)) { @key(a, level) == @key(b, level) }
  claim if @is_before(a, b, level) { (@key(a, level) + after_a).less(@key(b, level) + after_b) }

  key_format.keys_settle_the_order(@tables.alphabet, a, b, after_a, after_b, level)
}

// Gate 9 comes before Gate 10. If two names are alike up to where each has a number, the smaller
// number is first, however many digits they have and whatever follows them.
pub proof fn Collator.files_numbers_by_value(
  self,
  a: Str,
  b: Str,
  start: Size,
  a_end: Size,
  b_end: Size,
  level: Level,
) {
  require filing.is_number(a, start, a_end), filing.is_number(b, start, b_end)
  require a.bytes[..start] == b.bytes[..start]
  require value_of_digits(a.bytes[start..a_end], 10) < value_of_digits(b.bytes[start..b_end], 10)

  claim @compare(a, b, level) == :before

  filing.smaller_number_is_first(@tables.alphabet, a, b, start, a_end, b_end, level)
}

// "The Marsh" is filed, headed and found as "Marsh" is, and only comes after it at the spelling
// level. That takes an article that no longer one beats, and a rest that has none of its own.
pub proof fn Collator.files_past_an_article(self, name: Str, article: Str, rest: Str, other: Str) {
  spec listed = @tables.alphabet.articles

  require name.bytes == article.bytes + rest.bytes,
    rest.size > 0,
    listed.any(each => each == article)
  require every each in listed { each.size <= article.size or not filing.fits(each, name) }
  require every each in listed { not filing.fits(each, rest) }

  claim every level: Level {
    level == :spelling or @compare(name, other, level) == @compare(rest, other, level)
  }

  claim @compare(name, rest, :case) == :same and @compare(rest, name) == :before
  claim @heading(name) == @heading(rest)
  claim @begins_with(name, other) == @begins_with(rest, other)
  claim @begins_with(other, name) == @begins_with(other, rest)

  prove filing.article_size(listed, name) == article.size
  prove filing.article_size(listed, rest) == 0
}

// Two names that have no article are in the order that the same alphabet gives without articles.
pub proof fn Collator.leaves_other_names_alone(
  self,
  plain: Collator,
  a: Str,
  b: Str,
  level: Level,
) {
  require plain.tables.alphabet == weights.Alphabet { ..@tables.alphabet, articles: [] }
  require every article in @tables.alphabet.articles {
    not filing.fits(article, a) and not filing.fits(article, b)
  }

  claim @compare(a, b, level) == plain.compare(a, b, level)
}
