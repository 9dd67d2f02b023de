// Reads a nation's rules, and gives each spelling its weights. README.md describes the notation.
part labels

import ../headings { Headings }
import ../weights { Alphabet, Element, Spelling, Weight, are_valid, is_word }
import ./errors { Place, refuse }
import ./tokens { Kind, Token, tokenize }

// Numbers have this weight, which is below every letter's, unless a rule places them.
const lightest: Weight = 1

// The order comes from the alphabet alone, so headings can't change it.
pub data Parsed { alphabet: Alphabet, headings: Headings }

type Meaning = simple(Simple) | expansion(parts: List<Token>)
type Simple = letter(Element) | mark(rank: Size) | ignored

data Definition { place: Place, meaning: Meaning }

// Where a `numbers` or an `others` rule stood among the letters.
data Placement { place: Place, weight: Weight }

// What the lines that have been read so far say.
type Draft {
  definitions: Map<Text, Definition> = Map(),
  last_letter: Weight = lightest,
  heaviest_accent: Weight = 1,
  mark_count: Size = 0,
  numbers: Placement? = none,
  others: Placement? = none,
  groupings: List<Grouping> = [],
  articles: Map<Text, Place> = Map(),
}
  claim @last_letter >= lightest and 1 <= @heaviest_accent <= @definitions.size + 1
  claim @mark_count <= @definitions.size
  claim every _, definition in @definitions {
    if definition.meaning is :simple(:mark(rank)) { rank <= @definitions.size }
  }
  claim if @numbers is some(placed) { lightest < placed.weight <= @last_letter }
  claim if @others is some(placed) {
    lightest < placed.weight <= @last_letter and placed.weight != @numbers?.weight
  }
  claim every text, _ in @definitions { is_word(text) }
  claim every article, _ in @articles { is_word(article) }
  claim every _, definition in @definitions {
    fits(definition.meaning, @last_letter, @numbers, @others)
  }

// A letter weighs something at each tier, and its letter weight isn't one of the two groups'.
spec fn fits(meaning: Meaning, last_letter: Int, numbers: Placement?, others: Placement?) -> Bool {
  :simple(:letter(element)) = meaning else return true
  lightest < element.letter <= last_letter
    and element.letter != numbers?.weight
    and element.letter != others?.weight
    and element.accent != 0
    and element.case != 0
}

// The tokens of a line that are still to be read, and the place just past the last that was.
type Line { rest: [Token], after: Place }

pub fn parse(rules: Str) -> Parsed {
  claim never panics
  claim terminates
  claim if succeeds { result.alphabet.is_valid() }

  var draft = Draft {}
  for index, text in rules.lines() {
    invariant draft.last_letter <= lightest + index

    parts = tokenize(text, index + 1)
    keyword = parts.first() else continue
    var line = Line { rest: parts[1..], after: keyword.after }
    draft.read_rule(keyword, edit line)
    if line.rest.first() is some(extra) { refuse(extra.place, :unexpected(extra.text)) }
  }

  alphabet = draft.finish()
  headings = Headings(draft.labels(), alphabet.numbers, alphabet.others)
  Parsed { alphabet, headings }
}

fn Draft.read_rule(edit self, keyword: Token, edit line: Line) {
  claim @last_letter <= old @last_letter + 1

  match keyword.text {
    "letter" => @read_letter(edit line)
    "expand" => @read_expansion(edit line)
    "marks" => for word in line.words() {
      @define(word, :simple(:mark(@mark_count + 1)))
      @mark_count += 1
    }
    "ignore" => for word in line.words() { @define(word, :simple(:ignored)) }
    "numbers" => @numbers = @place_group(keyword, @numbers)
    "others" => @others = @place_group(keyword, @others)
    "heading" => @read_heading(edit line)
    "article" => for word in line.words() { @add_article(word) }
    else => refuse(keyword.place, :unknown_rule(keyword.text))
  }
}

// Bars separate a letter's accents, and the words between two bars are one accent's cases.
fn Draft.read_letter(edit self, edit line: Line) {
  @last_letter += 1
  var accent: Weight = 1
  loop {
    invariant accent <= @definitions.size + 1
    decreases line.rest.size

    for index, word in line.words() {
      invariant accent + index <= @definitions.size + 1

      @define(word, :simple(:letter(Element { letter: @last_letter, accent, case: index + 1 })))
    }

    if not line.skip(:bar) { break }
    accent += 1
  }

  @heaviest_accent = max(@heaviest_accent, accent)
}

// The parts are looked up once all the lines have been read, so they may be defined further down.
fn Draft.read_expansion(edit self, edit line: Line) {
  word = line.word()
  if not line.skip(:equals) { refuse(line.place(), :missing_equals) }
  @define(word, :expansion(line.words().list()))
}

fn Draft.place_group(edit self, keyword: Token, earlier: Placement?) -> Placement {
  if earlier is some(first) { refuse(keyword.place, :placed_twice(first.place)) }
  @last_letter += 1
  Placement { place: keyword.place, weight: @last_letter }
}

fn Draft.define(edit self, word: Token, take meaning: Meaning) {
  proved require fits(meaning, @last_letter, @numbers, @others)
  proved require if meaning is :simple(:mark(rank)) { rank <= @definitions.size + 1 }

  claim if succeeds { @definitions.size == old @definitions.size + 1 }

  refuse_digits(word)
  if @definitions.get(word.text) is some(first) {
    refuse(word.place, :defined_twice(word.text, first.place))
  }

  @definitions[word.text] = Definition { place: word.place, meaning }
}

// An article isn't a definition, so another rule may define the same word.
fn Draft.add_article(edit self, word: Token) {
  refuse_digits(word)
  if @articles.get(word.text) is some(first) { refuse(word.place, :listed_twice(word.text, first)) }
  @articles[word.text] = word.place
}

// A spelling or an article that took a digit out of its run would change the number's value.
fn refuse_digits(word: Token) {
  if word.text.bytes.any(byte => byte.is_digit()) {
    refuse(word.place, :digit_in_spelling(word.text))
  }
}

fn Draft.finish(self) -> Alphabet {
  claim if succeeds { result.is_valid() }

  Alphabet {
    spellings: @definitions.map((text, definition) => {
      Spelling { text, elements: @elements(definition.meaning) }
    }),
    numbers: @numbers_weight(),
    others: @others_weight(),
    articles: @articles.keys(),
  }
}

fn Draft.numbers_weight(self) -> Int { @numbers?.weight else lightest }

fn Draft.others_weight(self) -> Int { @others?.weight else (@last_letter + 1) }

fn Draft.elements(self, meaning: Meaning) -> List<Element> {
  proved require fits(meaning, @last_letter, @numbers, @others)
  claim if succeeds { are_valid(result, @numbers_weight(), @others_weight()) }

  match meaning {
    :simple(simple) => @simple_elements(simple)
    :expansion(parts) => parts.flat_map(part => @simple_elements(@look_up(part)))
  }
}

fn Draft.look_up(self, part: Token) -> Simple {
  claim if succeeds { fits(:simple(result), @last_letter, @numbers, @others) }

  definition = @definitions.get(part.text) else refuse(part.place, :undefined_part(part.text))

  // Expansions of expansions could go round in a circle, or double in length with every line.
  :simple(simple) = definition.meaning else refuse(part.place, :nested_expansion(part.text))
  simple
}

fn Draft.simple_elements(self, simple: Simple) -> List<Element> {
  claim if fits(:simple(simple), @last_letter, @numbers, @others) {
    are_valid(result, @numbers_weight(), @others_weight())
  }

  match simple {
    :letter(element) => [element]
    // A mark outweighs every letter's accent, so that it's never mistaken for one.
    :mark(rank) => [Element { letter: 0, accent: @heaviest_accent + rank, case: 0 }]
    :ignored => []
  }
}

// Where the next token is, or where it's missing.
fn Line.place(self) -> Place { @rest.first()?.place else @after }

fn Line.word(edit self) -> Token {
  if @rest.first()?.kind != :word { refuse(@place(), :missing_spelling) }
  @advance(1)[0]
}

// Reads one word or more.
fn Line.words(edit self) -> [Token] {
  count = @rest.find_where(token => token.kind != :word) else @rest.size
  if count == 0 { refuse(@place(), :missing_spelling) }
  @advance(count)
}

// Reads the next token if it's of this kind, and returns whether it was.
fn Line.skip(edit self, kind: Kind) -> Bool {
  if @rest.first()?.kind != kind { return false }
  _ = @advance(1)
  true
}

fn Line.advance(edit self, count: Size) -> [Token] {
  require 1 <= count <= @rest.size

  claim result.size == count and @rest.size == old @rest.size - count

  passed = @rest[..count]
  @after = passed[count - 1].after
  @rest = @rest[count..]
  passed
}
