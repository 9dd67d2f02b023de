// The rules of three sample nations, to pass to `Collator.new` or to start your own from.

pub module

// Files ch, ll, ng and ngh as single letters.
pub const valdria: Str = embed "nations/valdria.rules"

// Follows the order of the rune row, and reads ᚦ, ᛜ and æ as two letters each.
pub const skarn: Str = embed "nations/skarn.rules"

// Puts vowels first, ignores spaces, and counts an apostrophe as an accent.
pub const ilmare: Str = embed "nations/ilmare.rules"
