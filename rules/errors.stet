// Says where and why a nation's rules were refused.
import ./visibility { quoted }

// Both count from 1, and a column is one character however many bytes it has.
pub data Place { line: Int, column: Int }

pub type Problem =
  | invisible_character
  | bad_escape
  | unknown_rule(Text)
  | missing_spelling
  | missing_equals
  | unexpected(Text)
  | digit_in_spelling(Text)
  | defined_twice(spelling: Text, first: Place)
  | placed_twice(first: Place)
  | undefined_part(Text)
  | nested_expansion(Text)
  | line_break_in_comment
  | not_a_letter(Text)
  | headed_twice(spelling: Text, first: Place)
  | not_next_letter(Text)
  | label_given_twice(label: Text, first: Place)
  | label_is_default(Text)
  | listed_twice(article: Text, first: Place)
  | hash_after_word

pub data RuleError { place: Place, problem: Problem }

pub Place is Shown {
  fn text(self) -> Text { "line {@line}, column {@column}" }
}

pub Problem is Shown {
  fn text(self) -> Text {
    match self {
      :invisible_character => `this character can't be seen, so write it as \u{HEX}`
      :bad_escape => `the escapes are \s, \\, \|, \=, \# and \u{HEX}`
      :unknown_rule(word) =>
        "{quoted(word)} isn't letter, expand, marks, ignore, numbers, others, heading or article"
      :missing_spelling => "a spelling is missing here"
      :missing_equals => "an expansion needs '=' after its one spelling"
      :unexpected(token) => "{quoted(token)} doesn't belong here"
      :digit_in_spelling(spelling) =>
        "{quoted(spelling)} has a digit, and digits are kept for numbers"
      :defined_twice(spelling, first) => "{quoted(spelling)} was already defined at {first}"
      :placed_twice(first) => "these were already placed at {first}"
      :undefined_part(part) =>
        "no rule defines {quoted(part)} (put spaces between an expansion's parts)"
      :nested_expansion(part) => "{quoted(part)} is an expansion too, so write its parts instead"
      :line_break_in_comment => "this line break doesn't end the comment, so use LF or CR LF"
      :not_a_letter(spelling) => "no letter rule defines {quoted(spelling)}"
      :headed_twice(spelling, first) =>
        "the letter {quoted(spelling)} was given a heading at {first}"
      :not_next_letter(spelling) =>
        "{quoted(spelling)} isn't filed directly after the letter before it"
      :label_given_twice(label, first) => "the label {quoted(label)} was already given at {first}"
      :label_is_default(label) => "{quoted(label)} is still another letter's label, by default"
      :listed_twice(article, first) => "the article {quoted(article)} was already listed at {first}"
      :hash_after_word =>
        `'#' can't directly follow a word, so write it as \#, or put a space before a comment`
    }
  }
}

pub RuleError is Shown {
  fn text(self) -> Text { "{@place}: {@problem}" }
}

pub fn refuse(place: Place, take problem: Problem) -> never fails RuleError {
  fail RuleError { place, problem }
}
