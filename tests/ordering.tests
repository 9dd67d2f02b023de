import collate { Collator, Level }
import random
import ./model

test "keys are in the plain version's order, in any nation" (seed: u64, level: Level) {
  var rng = random.new(seed)
  nation = model.any_nation(edit rng)
  collator = Collator(nation.written())
  names = nation.any_names(edit rng, 24)
  keys = names.map(name => collator.key(name, level))
  filings = names.map(name => nation.filing(name, Int(level) + 1))
  for i in 0..names.size {
    for j in 0..names.size { expect (keys[i] < keys[j]) == (filings[i] < filings[j]) }
  }
}

test "any text is either compiled or refused at a place inside it" (words: List<Word>, junk: Text) {
  rules = words.map(word => word.text).join("") + junk
  _ = Collator(rules) catch e {
    expect 1 <= e.place.line <= rules.lines().size
    expect 1 <= e.place.column <= rules.lines()[e.place.line - 1].char_count() + 1
    return
  }
}

table Word  | text: Str {
  letter    | "\nletter "
  expand    | "\nexpand "
  marks     | "\nmarks "
  numbers   | "\nnumbers"
  a         | "a "
  rune      | "ᚠ"
  bar       | "|"
  equals    | "="
  backslash | "\\"
}
