// What accepted rules are read as. Refusals are tested through the public calls, in
// tests/refusals.tests and tests/generated_refusals.tests.

// Shows each spelling with its elements, as letter.accent.case.
fn weighed(rules: Str) -> Text {
  shown = parse(rules).alphabet.spellings.map(spelling => {
    elements = spelling.elements.map(each => "{each.letter}.{each.accent}.{each.case}")
    "{spelling.text}:{elements.join("+")}"
  })

  shown.join(" ")
}

test weighed {
  ""                                     => ""
  "letter a A | á Á\nletter ch"          => "a:2.1.1 A:2.1.2 á:2.2.1 Á:2.2.2 ch:3.1.1"
  "\u{feff}# Ours\r\n\r\nletter a  # first\r\nletter b" => "a:2.1.1 b:3.1.1"
  "marks ' `\nletter a | á | à\nmarks ~" => "':0.4.0 `:0.5.0 a:2.1.1 á:2.2.1 à:2.3.1 ~:0.6.0"
  `ignore - \s`                          => "-:  :"
}

fn weights_of_numbers_and_others(rules: Str) -> (Int, Int) {
  alphabet = parse(rules).alphabet
  (alphabet.numbers, alphabet.others)
}

test weights_of_numbers_and_others {
  "letter a\nletter b"                  => (1, 4)
  "others\nletter a\nnumbers\nletter b" => (4, 2)
  "letter a\nnumbers"                   => (3, 4)
}

test "a # after a blank or at the start of a line starts a comment, which may hold more of them" {
  expect weighed(each("letter a A #note", "letter a A\t#note", "letter a A # c# too"))
    == weighed("letter a A")
  expect weighed("#letter c#") == ""
}

test "an expansion weighs what its parts do, wherever they're defined" {
  expect weighed("expand Þ = T h\nletter h\nletter t T") == "Þ:3.1.2+2.1.1 h:2.1.1 t:3.1.1 T:3.1.2"
  expect weighed("letter a\nmarks '\nignore -\nexpand á=a - '").ends_with("á:2.1.1+0.2.0")
}

test "articles can be listed anywhere, and define nothing" {
  rules = "article The\\s a\nletter a A\narticle L\\u\{27} -\nignore -"
  expect parse(rules).alphabet.articles == ["The ", "a", "L'", "-"]
  expect weighed(rules) == weighed("letter a A\nignore -")
}
