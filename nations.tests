import ./collate { Collator }

fn is_in_order(rules: Str, names: [Str]) -> Bool {
  collator = Collator(rules)
  names == names.reversed().sorted_by(name => collator.key(name))
}

test "Valdria files pairs of letters as one" {
  expect is_in_order(valdria, ["Anor", "Angor", "Anguish", "Anghal", "Cyr", "Holm", "Chasm"])
  expect is_in_order(valdria, ["Gate 9", "Gate 10", "Gate End", "Gateby", "Lyr", "Llan"])
}

test "Skarn follows the rune row, and reads some runes as two" {
  expect is_in_order(skarn, ["Fell", "fell", "ᚠᛖᛚᛚ", "Ash", "Ærn", "Aeld", "Gate 9", "Gate 10"])
  expect is_in_order(skarn, ["Tarn", "Thul", "ᚦᚨᚱ", "Thorn", "Þorn", "Tir"])
}

test "Ilmare puts vowels first, and ignores spaces" {
  expect is_in_order(ilmare, ["Ela", "El'a", "El Ar", "Elan", "Ork", "Öl", "Um", "Lo", "Þa", "Ta"])
  expect is_in_order(ilmare, ["Gateby", "Gate 9", "Gate 10"])
}
