// Reads the heading rules, and works out which letters go under which label.
part of parser

// A label and the letters under it. `heading A B` is two of these, as if for `A = A` and `B = B`.
data Grouping { label: Token, letters: List<Token> }

// The letters are looked up once all the lines have been read, so they may be defined further down.
fn Draft.read_heading(edit self, edit line: Line) {
  words = line.words()
  if words.size == 1 and line.skip(:equals) {
    @groupings.push(Grouping { label: words[0], letters: line.words().list() })
  } else {
    for word in words { @groupings.push(Grouping { label: word, letters: [word] }) }
  }
}

// Returns each label, with the weight of the first letter under it.
fn Draft.labels(self) -> Map<Text, Weight> {
  var labels = @default_labels(), given = Map<Text, Place>(), headed = Map<Weight, Place>()
  for grouping in @groupings {
    label = grouping.label
    if given.get(label.text) is some(first) {
      refuse(label.place, :label_given_twice(label.text, first))
    }

    if labels.has(label.text) { refuse(label.place, :label_is_default(label.text)) }
    given[label.text] = label.place
    labels[label.text] = @first_of_run(grouping.letters, edit headed)
  }

  labels
}

// A letter that no heading rule names is labeled by the first spelling in its own rule.
fn Draft.default_labels(self) -> Map<Text, Weight> {
  var named = Set<Weight>(), labels = Map<Text, Weight>()
  for grouping in @groupings {
    named.extend(grouping.letters.filter_map(word => @letter_of(word)))
  }

  for text, definition in @definitions {
    :simple(:letter(element)) = definition.meaning else continue
    is_first = element.accent == 1 and element.case == 1
    if is_first and not named.has(element.letter) { labels[text] = element.letter }
  }

  labels
}

// Checks that one label's letters are filed side by side and have no other heading, and returns the
// first one's weight. `headed` has the place where each letter was given its heading.
fn Draft.first_of_run(self, words: [Token], edit headed: Map<Weight, Place>) -> Weight {
  var first: Weight = 0
  for at, word in words {
    letter = @letter_of(word) else refuse(word.place, :not_a_letter(word.text))
    if headed.get(letter) is some(earlier) { refuse(word.place, :headed_twice(word.text, earlier)) }
    headed[letter] = word.place
    if at == 0 { first = letter }

    // Placed numbers and others take a weight too, so they leave a gap as a letter would.
    if letter != first + at { refuse(word.place, :not_next_letter(word.text)) }
  }

  first
}

fn Draft.letter_of(self, word: Token) -> Weight? {
  :simple(:letter(element)) = (try @definitions.get(word.text)).meaning else return none
  element.letter
}
