// Says where and why a nation's rules were refused.

// Both count from 1, and a column is one character however many bytes it has.
pub data Place { line: Int, column: Int }

pub type Problem = invisible_character | bad_escape

pub data RuleError { place: Place, problem: Problem }

pub Place is Shown {
  fn text(self) -> Text { "line {@line}, column {@column}" }
}

pub Problem is Shown {
  fn text(self) -> Text {
    match self {
      :invisible_character => `this character can't be seen, so write it as \u{HEX}`
      :bad_escape => `the escapes are \s, \\, \|, \=, \# and \u{HEX}`
    }
  }
}

pub RuleError is Shown {
  fn text(self) -> Text { "{@place}: {@problem}" }
}

pub fn refuse(place: Place, take problem: Problem) -> never fails RuleError {
  fail RuleError { place, problem }
}
