// Refusals of rules that are written out, each with its exact place and words. Those of rules that
// are generated are in generated_refusals.tests.
import collate { Collator, Place, Problem, RuleError }
import ./helpers { refusal }

fn printed(rules: Str) -> Text { refusal([rules]).map(error => "{error}") else "accepted" }

test "refused rules say where and why" {
  expect Collator("letter a\nletter b a") fails RuleError {
    place: Place { line: 2, column: 10 },
    problem: :defined_twice("a", Place { line: 1, column: 8 }),
  }
}

test "malformed rules are refused where they go wrong" {
  (rules, message) = each(
    (
      "letter a\n  leter b",
      "line 2, column 3: 'leter' isn't letter, expand, marks, ignore, numbers, others, heading or article",
    ),
    (
      "| a",
      "line 1, column 1: '|' isn't letter, expand, marks, ignore, numbers, others, heading or article",
    ),
    ("letter", "line 1, column 7: a spelling is missing here"),
    ("marks  # none", "line 1, column 6: a spelling is missing here"),
    ("ignore", "line 1, column 7: a spelling is missing here"),
    ("letter | a", "line 1, column 8: a spelling is missing here"),
    ("letter ᚠ | | á", "line 1, column 12: a spelling is missing here"),
    ("letter a |", "line 1, column 11: a spelling is missing here"),
    ("letter a = b", "line 1, column 10: '=' doesn't belong here"),
    ("ignore a | b", "line 1, column 10: '|' doesn't belong here"),
    ("numbers first", "line 1, column 9: 'first' doesn't belong here"),
    ("letter a a1", "line 1, column 10: 'a1' has a digit, and digits are kept for numbers"),
    (`ignore \u{30}`, "line 1, column 8: '0' has a digit, and digits are kept for numbers"),
    ("\nletter a\\", `line 2, column 9: the escapes are \s, \\, \|, \=, \# and \u{HEX}`),
    ("letter a\u{a0}A", `line 1, column 9: this character can't be seen, so write it as \u{HEX}`),
  )

  expect printed(rules) == message
}

test "a # that directly follows a word is refused, and ranks as a bad escape does" {
  (rules, column) = each(
    ("letter c# C#", 9),
    ("letter a A# note", 11),
    ("numbers# x", 8),
    (`ignore \s#`, 10),
    (`letter c\##`, 11),
    (`letter \\#`, 10),
    ("letter a a b#", 13),
    ("leter#", 6),
    (`letter b# \q`, 9),
    ("letter b#\rletter c", 9),
  )

  advice = `'#' can't directly follow a word, so write it as \#, or put a space before a comment`
  expect printed(rules) == "line 1, column {column}: {advice}"
  expect printed(`letter \q b#`).starts_with("line 1, column 8: the escapes are")
}

test "a # directly after a bar or an equals sign starts a comment" {
  expect printed(each("letter a |#b", "expand a =#b"))
    == "line 1, column 11: a spelling is missing here"
}

test "a bad escape or an unseen character is reported ahead of an earlier fault on its line" {
  expect printed(`letter a a \q`) == "line 1, column 12: {Problem.bad_escape}"
  expect printed("letter a a \u{a0}") == "line 1, column 12: {Problem.invisible_character}"
}

test "a byte order mark is passed over at the very start of the rules, and refused on a later line" {
  expect printed("\u{feff}letter a a")
    == "line 1, column 10: 'a' was already defined at line 1, column 8"
  expect printed("letter a\n\u{feff}letter b") == "line 2, column 1: {Problem.invisible_character}"
}

test "a character that can't be seen is accepted in a comment, or if it's escaped" {
  expect refusal(["letter a  # \u{a0}\u{0}\u{202e} \\q", `letter \u{a0} \u{0}`]) is none
}

test "a zero-width space that was pasted after a letter is refused" {
  expect refusal(["letter a\u{200b} A", "letter b B"])
    == RuleError { place: Place { line: 1, column: 9 }, problem: :invisible_character }
}

test "rules whose lines end with CR alone aren't taken for one long comment" {
  found = refusal(["# Backwards", "letter b", "letter a"], "\r")
  expect found
    == RuleError { place: Place { line: 1, column: 12 }, problem: :line_break_in_comment }
}

test "contradictory rules are refused, and both places are named" {
  (rules, message) = each(
    (
      "letter a\nletter b\nletter a",
      "line 3, column 8: 'a' was already defined at line 1, column 8",
    ),
    ("letter a | a", "line 1, column 12: 'a' was already defined at line 1, column 8"),
    ("ignore - h\nletter h", "line 2, column 8: 'h' was already defined at line 1, column 10"),
    ("letter é\nmarks \\u\{e9}", "line 2, column 7: 'é' was already defined at line 1, column 8"),
    (
      "numbers\nletter a\nnumbers",
      "line 3, column 1: these were already placed at line 1, column 1",
    ),
    ("others\n others", "line 2, column 2: these were already placed at line 1, column 1"),
  )

  expect printed(rules) == message
}

test "a bad expansion is refused where it goes wrong" {
  (rules, (line, column), problem) = each(
    ("expand", (1, 7), Problem.missing_spelling),
    ("expand = a", (1, 8), :missing_spelling),
    ("expand æ", (1, 9), :missing_equals),
    ("expand æ Æ = a e", (1, 10), :missing_equals),
    ("expand æ =", (1, 11), :missing_spelling),
    ("expand æ = a = e", (1, 14), :unexpected("=")),
    ("letter a\nletter e\nexpand æ = ae", (3, 12), :undefined_part("ae")),
    ("expand Ⅸ = 9", (1, 12), :undefined_part("9")),
    ("expand x = x", (1, 12), :nested_expansion("x")),
    ("letter a\nexpand x = a y\nexpand y = x", (2, 14), :nested_expansion("y")),
    ("letter a\nexpand a = a a", (2, 8), :defined_twice("a", Place { line: 1, column: 8 })),
  )

  expect printed(rules) == "{Place { line, column }}: {problem}"
}

const five_lines = "letter a A\nletter b B\nnumbers\nletter c C\nexpand x = a b"

// The lines that are given start at line 6.
fn heading_refusal(lines: Str) -> Text { printed("{five_lines}\n{lines}") }

test heading_refusal {
  "heading A x"                  => "line 6, column 11: no letter rule defines 'x'"
  "heading a A"                  => "line 6, column 11: the letter 'A' was given a heading at line 6, column 9"
  "heading Z = b c"              => "line 6, column 15: 'c' isn't filed directly after the letter before it"
  "heading Z = b a"              => "line 6, column 15: 'a' isn't filed directly after the letter before it"
  "heading c = a"                => "line 6, column 9: 'c' is still another letter's label, by default"
  "heading A B = a"              => "line 6, column 13: '=' doesn't belong here"
  "heading c = a\nheading C"     => "accepted"
  "heading b = a b"              => "accepted"
  "heading x = a\nheading A = b" => "accepted"
  "heading A = b\nheading A"     => "line 7, column 9: the label 'A' was already given at line 6, column 9"
  "heading 7"                    => "line 6, column 9: no letter rule defines '7'"
  "heading - '\nignore -"        => "line 6, column 9: no letter rule defines '-'"
  "heading '\nmarks '"           => "line 6, column 9: no letter rule defines '''"
  "heading"                      => "line 6, column 8: a spelling is missing here"
  "heading = a"                  => "line 6, column 9: a spelling is missing here"
  "heading Z ="                  => "line 6, column 12: a spelling is missing here"
  "heading Z = a = b"            => "line 6, column 15: '=' doesn't belong here"
  "heading A | B"                => "line 6, column 11: '|' doesn't belong here"
}

test "letters can share a label across any rule that files nothing between them" {
  expect printed("heading Z = a b\nletter a\nothers\nletter b")
    == "line 1, column 15: 'b' isn't filed directly after the letter before it"
  expect printed("heading Z = a b\nletter a\nmarks ^\nignore -\nexpand x = a\narticle q\nletter b")
    == "accepted"
}

test "a letter that a faulty heading rule names doesn't keep its default label" {
  expect heading_refusal("heading c = a\nheading x C")
    == "line 7, column 9: no letter rule defines 'x'"
}

test "what a heading rule says is checked after every other fault, but its form isn't" {
  expect heading_refusal("heading x\nletter a").starts_with("line 7, column 8:")
  expect heading_refusal("heading x\nexpand y = z").starts_with("line 7, column 12:")
  expect heading_refusal("heading x\nheading").starts_with("line 7, column 8:")
  expect heading_refusal("heading\nletter a").starts_with("line 6, column 8:")
}

// The lines that are given start at line 2.
fn article_refusal(lines: Str) -> Text { printed("letter a A\n{lines}") }

test article_refusal {
  "article"                     => "line 2, column 8: a spelling is missing here"
  "article No1"                 => "line 2, column 9: 'No1' has a digit, and digits are kept for numbers"
  `article a \u{37}`            => "line 2, column 11: '7' has a digit, and digits are kept for numbers"
  "article The The"             => "line 2, column 13: the article 'The' was already listed at line 2, column 9"
  "article é\narticle \\u\{e9}" => "line 3, column 9: the article 'é' was already listed at line 2, column 9"
  "article a | b"               => "line 2, column 11: '|' doesn't belong here"
  "article a = b"               => "line 2, column 11: '=' doesn't belong here"
  "article a A"                 => "accepted"
  `article The the The\s`       => "accepted"
}

test "an article can't be an expansion's part, since it defines nothing" {
  expect printed("article a\nexpand x = a").starts_with("line 2, column 12: no rule defines 'a'")
}

test "a quoted word has escapes for a backslash and for what can't be seen" {
  (rules, column, problem) = each(
    (`letter \u{a}\u{1b} \u{a}\u{1b}`, 20, `'\u{a}\u{1b}' was already defined at line 1, column 8`),
    (`ignore \u{ad} \u{ad}`, 15, `'\u{ad}' was already defined at line 1, column 8`),
    (`article \u{7} \u{7}`, 15, `the article '\u{7}' was already listed at line 1, column 9`),
    (`heading \u{00A0}`, 9, `no letter rule defines '\u{a0}'`),
    (`heading \u{000}`, 9, `no letter rule defines '\u{0}'`),
    (`numbers x\u{9}`, 9, `'x\u{9}' doesn't belong here`),
    (`letter \\u{a} \\u{a}`, 15, `'\\u{a}' was already defined at line 1, column 8`),
  )

  expect printed(rules) == "line 1, column {column}: {problem}"
}

test "a character that can be seen is quoted as it is, however it was written" {
  (rules, column, problem) = each(
    (`letter \u{e9} \u{e9}`, 15, "'é' was already defined at line 1, column 8"),
    (`article The\s The\s`, 15, "the article 'The ' was already listed at line 1, column 9"),
    (`numbers \#\|\='`, 9, "'#|='' doesn't belong here"),
  )

  expect printed(rules) == "line 1, column {column}: {problem}"
}
