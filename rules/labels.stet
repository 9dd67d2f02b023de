// Works out which letters go under which label.
part of parser

// Returns each label, with the weight of the first letter under it. A letter's label is the first
// spelling in its rule.
fn Draft.labels(self) -> Map<Text, Weight> {
  var labels = Map<Text, Weight>()
  for text, definition in @definitions {
    :simple(:letter(element)) = definition.meaning else continue
    if element.accent == 1 and element.case == 1 { labels[text] = element.letter }
  }

  labels
}
