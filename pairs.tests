import ./rules/parser

const rules = """
  letter n N
  letter ngh
  letter ng
  letter g | ǵ | gh'
  letter ᚠ ᚡ
  marks '
  ignore -
  expand ŋ = n g
  expand x = g n g
  """

// The letter bytes and the size of the step at the front of a name.
fn step_at_front(name: Str) -> (Int, Int) {
  step = Pairs(parser.parse(rules).alphabet).step_at(name, 0)
  (step.letters, step.size)
}

test step_at_front {
  "n"  => (2, 1)
  "Ng" => (2, 1)
  "ǵ"  => (5, 2)
  "ŋ"  => (0x0502, 2)
  "-n" => (0, 1)
  "ng" => (0, 0)
  "'n" => (0, 0)
  "gh" => (5, 0)
  "x"  => (5, 0)
  "ᚠ"  => (0, 0)
  "7"  => (1, 0)
  "山" => (7, 0)
}
