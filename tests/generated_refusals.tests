// Refusals of rules that are generated: faults planted among a made-up nation's rules, every kind
// of character, and any text at all. Those of rules that are written out are in refusals.tests.
import collate { Collator, Place, Problem, RuleError }
import random
import unicode
import ./helpers { refusal }
import ./model

// No made-up nation uses ж or щ, so these lines are wrong in the same way in all of them.
const faults: List<(Text, Int, Problem)> = [
  ("Letter ж", 1, :unknown_rule("Letter")),
  ("letter ж |", 11, :missing_spelling),
  ("letter ж | = щ", 12, :missing_spelling),
  (`marks \u{436} | щ`, 15, :unexpected("|")),
  ("ignore ж щ7щ", 10, :digit_in_spelling("щ7щ")),
  (`letter ж\sщ\t`, 12, :bad_escape),
  ("letter жщ\u{2003}", 10, :invisible_character),
  ("letter ж# Ж#", 9, :hash_after_word),
  ("heading ж щ = ж", 13, :unexpected("=")),
  ("article", 8, :missing_spelling),
  ("article ж щ7", 11, :digit_in_spelling("щ7")),
  ("article ж | щ", 11, :unexpected("|")),
  ("expand ж щ", 10, :missing_equals),
  ("expand ж = щ", 12, :undefined_part("щ")),
  ("expand ж = ж", 12, :nested_expansion("ж")),
]

fn lines_of(nation: model.Nation) -> List<Text> { nation.written().lines().map(line => "{line}") }

test "a malformed line is refused at its fault, wherever it stands" (seed: u64, is_crlf: Bool) {
  var rng = random.new(seed)
  valid = lines_of(model.any_nation(edit rng))
  line_end = if is_crlf { "\r\n" } else { "\n" }
  expect refusal(valid, line_end) is none
  for (text, column, problem) in faults {
    at = rng.between(0, valid.size)
    indent = " \t".repeat(rng.below(3))
    var lines = copy valid
    lines.insert(at, indent + text)
    place = Place { line: at + 1, column: indent.size + column }
    expect refusal(lines, line_end) == RuleError { place, problem }
  }
}

test "a spelling that any two kinds of rule define is refused, with both places" (seed: u64) {
  var rng = random.new(seed)
  valid = lines_of(model.any_nation(edit rng))
  kinds = [("letter ж", 8), (`marks \u{436}`, 7), ("ignore ж", 8), ("expand  ж = щ", 9)]
  for (first_rule, first_column) in kinds {
    for (second_rule, second_column) in kinds {
      var lines = copy valid
      first = rng.between(0, lines.size)
      lines.insert(first, first_rule)
      second = rng.between(first + 1, lines.size)
      lines.insert(second, second_rule)
      lines.push("letter щ")
      expect refusal(lines) == RuleError {
        place: Place { line: second + 1, column: second_column },
        problem: :defined_twice("ж", Place { line: first + 1, column: first_column }),
      }
    }
  }
}

test "an article that's listed twice is refused in line order, with both places" (seed: u64) {
  var rng = random.new(seed)
  var lines = lines_of(model.any_nation(edit rng))
  first = rng.between(0, lines.size)
  lines.insert(first, "article ж")
  second = rng.between(first + 1, lines.size)
  lines.insert(second, "article щ ж")
  for (later_fault, _, _) in faults {
    expect refusal(lines + [later_fault]) == RuleError {
      place: Place { line: second + 1, column: 11 },
      problem: :listed_twice("ж", Place { line: first + 1, column: 9 }),
    }
  }
}

test "the first line with a fault is reported, but an expansion's parts are looked up last" {
  for (first, _, first_problem) in faults {
    for (second, _, second_problem) in faults {
      is_put_off = is_about_parts(first_problem) and not is_about_parts(second_problem)
      found = refusal([copy first, second.replace("ж", "ю").replace("436", "44e")])
      expect found?.place.line == if is_put_off { 2 } else { 1 }
    }
  }
}

fn is_about_parts(problem: Problem) -> Bool { problem is :undefined_part(_) | :nested_expansion(_) }

test "heading rules are refused at just the word where the model finds a fault" (seed: u64) {
  var rng = random.new(seed)
  valid = model.any_headed_nation(edit rng)
  for _ in 0..10 {
    var nation = copy valid
    for _ in 0..rng.between(1, 3) { nation.add_any_heading(edit rng) }
    expect refusal(lines_of(nation))?.place == nation.heading_fault()
  }
}

// The fault when ## follows `front`, which ends inside a word or just after one.
fn fault_of_two_hashes(front: Str, line: Int) -> RuleError {
  (before, escape) = front.cut_last('\\')
  (column, problem) = match escape {
    some("") => (front.char_count() + 2, Problem.hash_after_word)  // The first # is escaped.
    some("u" | `u{` | `u{0`) => (before.char_count() + 1, Problem.bad_escape)
    else => (front.char_count() + 1, Problem.hash_after_word)
  }

  RuleError { place: Place { line, column }, problem }
}

test "a # anywhere in a line is refused, or else cuts no word short" (seed: u64) {
  var rng = random.new(seed)
  valid = lines_of(model.any_headed_nation(edit rng, with_articles: true))
  at = rng.below(valid.size)
  line = valid[at].replace(" | ", "|").replace(" = ", "=")
  for count in 0..=line.char_count() {
    front = line.first_chars(count)
    var marked = copy valid, shortened = copy valid
    marked[at] = "{front}##{line[front.size..]}"
    shortened[at] = front
    if front.bytes.last() is none | some(' ' | '|' | '=') {
      expect refusal(marked) == refusal(shortened)
    } else {
      expect refusal(marked) == fault_of_two_hashes(front, at + 1)
    }
  }
}

// The first and last code point of each range that shows as a gap or as nothing. These come from
// Unicode's tables, apart from the blank braille pattern, which it counts as a symbol.
fn unseen_ranges() -> List<(Int, Int)> {
  bounds = ["Control", "White_Space", "Default_Ignorable_Code_Point"].flat_map(name => {
    unicode.property_ranges(name) else panic("Unicode has this property")
  })

  bounds.chunks(2).map(range => (range[0], range[1])) + [(0x2800, 0x2800)]
}

fn char_of(code: Int) -> Char { Char.of(u32(code)) else panic("not a character") }

test "no character that can't be seen gets into a spelling, unless it's escaped" {
  (front, back) = each(("letter a", " A"), ("marks ", "'"), ("ignore ", " -"), ("expand x=a", "e"))
  place = Place { line: 1, column: front.size + 1 }
  for (first, last) in unseen_ranges() {
    for code in first..=last {
      if char_of(code) is ' ' | '\t' | '\n' { continue }
      expect refusal(["{front}{char_of(code)}{back}"])
        == RuleError { place, problem: :invisible_character }
    }

    expect refusal(["ignore \\u\{{first.hex(1)}}"]) is none
  }
}

// Invented scripts are often in the private use area, which starts at U+E000.
test "a character that can be seen, and has no meaning in rules, needs no escape" (drawn: Char) {
  unseen = unseen_ranges()
  neighbors = unseen.flat_map(((first, last)) => [max(first - 1, 0), last + 1].list())
  for code in neighbors + [0x301, 0xe000, 0xf0000, Int(drawn)] {
    if unseen.any(((first, last)) => first <= code <= last) { continue }
    if char_of(code) is '0'..='9' | '\\' | '|' | '=' | '#' { continue }
    expect refusal(["letter {char_of(code)}"]) is none
  }
}

fn is_readable(char: Char, unseen: [(Int, Int)]) -> Bool {
  char == ' ' or not unseen.any(((first, last)) => first <= Int(char) <= last)
}

// The problem is drawn from its type, so this covers any that's added later.
test "a refusal is one line with no unseen character, whatever its problem" (error: RuleError) {
  unseen = unseen_ranges()
  expect "{error}".char_list().all(char => is_readable(char, unseen))
}

// Rules for each problem that quotes a word, with @ in the word's place.
const quoting: List<Text> = [
  "@",
  "numbers @",
  "ignore @7",
  "ignore @ @",
  "expand ж = @",
  "expand @ = @",
  "heading @",
  "letter ж @\nheading ж @",
  "letter @\nletter ж\nheading щ = ж @",
  "letter ж\nletter щ\nheading @ = ж\nheading @ = щ",
  "letter @\nletter ж\nheading @ = ж",
  "article @ @",
]

test "every message that quotes a word shows which characters it has" (drawn: Char) {
  unseen = unseen_ranges()
  (first, last) = unseen[Int(drawn) % unseen.size]
  for char in [drawn, char_of(first), char_of(last), char_of(last + 1), '\\'] {
    if char.is_digit() { continue }  // That would be another problem.
    escape = "\\u\{{Int(char).hex(1)}}"
    shown = if is_readable(char, unseen) { "{char}".replace(`\`, `\\`) } else { escape }
    word = "@".repeat(1 + escape.size)  // It takes as many columns as the odd one.
    for rules in quoting {
      plain = refusal([rules.replace("@", word)]) else panic("these rules are faulty")
      odd = refusal([rules.replace("@", "@{escape}")]) else panic("so are these")
      expect "{plain}".contains(word) and "{odd}" == "{plain}".replace(word, "@{shown}")
    }

    expect refusal(["numbers {escape}"])?.problem == :unexpected("{char}")
  }
}

// An editor may start a new line at any of these. Only the first two are line ends in rules.
const line_breaks = ["\n", "\r\n", "\r", "\u{b}", "\u{c}", "\u{85}", "\u{2028}", "\u{2029}"]

test "a comment never hides a rule that's shown on a later line" (seed: u64) {
  var rng = random.new(seed)
  nation = model.any_nation(edit rng)
  valid = lines_of(nation)
  plain = Collator(nation.written())
  for index, line_break in line_breaks {
    at = rng.between(0, valid.size)
    comment = ["#", "# Ours", "ignore ж #ᚠ = \\ # |"][rng.below(3)]
    var lines = copy valid
    lines.insert(at, "{comment}{line_break}ignore щ")
    if index < 2 {
      collator = Collator(lines.join("\n"))
      expect collator.compare("щ", "", :case) == :same
      expect nation.spellings.all(spelling => collator.key(spelling) == plain.key(spelling))
    } else {
      expect refusal(lines)?.place == Place { line: at + 1, column: comment.char_count() + 1 }
    }
  }
}

test "any text is either compiled or refused at a place inside it" (words: List<Word>, junk: Text) {
  rules = words.map(word => word.text).join("") + junk
  _ = Collator(rules) catch e {
    expect 1 <= e.place.line <= rules.lines().size
    expect 1 <= e.place.column <= rules.lines()[e.place.line - 1].char_count() + 1
    return
  }
}

table Word  | text: Str {
  letter    | "\nletter "
  expand    | "\nexpand "
  marks     | "\nmarks "
  numbers   | "\nnumbers"
  heading   | "\nheading "
  article   | "\narticle "
  a         | "a "
  rune      | "ᚠ"
  bar       | "|"
  equals    | "="
  hash      | "#"
  backslash | "\\"
}
