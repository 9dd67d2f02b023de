// Sorts names the way an invented nation would. Write the nation's alphabet as rules (README.md has
// the notation), and compile them once with `Collator.new`.

pub module

import ./keys
import ./rules/errors
import ./rules/parser
import ./tables { Tables }
import ./weights

// How fine a difference counts: `:letter`, `:accent`, `:case` or `:spelling`. Each includes those
// before it, and at `:spelling` a name is only the same as itself.
pub type Level = weights.Level

// Why rules were refused, as a `place` and a `problem`. It prints as "line 3, column 8: …".
pub type RuleError = errors.RuleError
pub type Place = errors.Place
pub type Problem = errors.Problem

// One nation's compiled rules. It never changes, so any number of tasks can read one.
pub type Collator { tables: Tables }

pub fn Collator.new(rules: Str) -> Collator fails RuleError {
  Collator { tables: Tables(parser.parse(rules)) }
}

// Returns bytes whose plain order is the nation's order of names. A key can only be compared with
// others that were made from the same rules, at the same level.
pub fn Collator.key(self, name: Str, level: Level = :spelling) -> List<u8> {
  var key = List<u8>()
  @append_key(edit key, name, level)
  key
}

// Adds a name's key to the end of a buffer, so that many keys can share one allocation.
pub fn Collator.append_key(self, edit buffer: List<u8>, name: Str, level: Level = :spelling) {
  keys.append_key(edit buffer, @tables, name, level)
}
