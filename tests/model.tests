// A slow, simple model of the ordering, and made-up nations to try it on. It works from
// README.md's description, and uses none of the package's code.
import collate { Heading, Level, Place }
import random { Rng }

pub type Rule =
  | letter(accents: List<List<Text>>)
  | expand(spelling: Text, parts: List<Text>)
  | mark(Text)
  | ignore(Text)
  | numbers
  | others
  | labels(spellings: List<Text>)
  | heading(label: Text, spellings: List<Text>)
  | article(Text)

pub data Nation { rules: List<Rule>, spellings: List<Text> }

// A name's letters, accents, cases and spelling, to be compared in that order. A letter is the
// position of its rule, with a number's digits or an unmentioned character.
pub data Filing {
  letters: List<(Int, Text)> = [],
  accents: List<Int> = [],
  cases: List<Int> = [],
  has_article: Bool = false,
  chars: List<Char> = [],
}

Filing is Ordered

// There are few, so that spellings overlap, and some share their first or last bytes.
const characters: List<Text> = ["a", "b", "c", " ", "é", "ê", "©", "ᚠ", "ᚡ", "𐐀", "\u{0}"]
const numerals: List<Text> = ["0", "0", "1", "9", "10", "99999", "18446744073709551616"]

// More of these can continue a contraction than the seams have bits for.
const latin = "defghijklmnopqrstuvwxyzABCDEFGHIJKLMNOPQRSTUVWXYZ"

pub fn Nation.written(self) -> Text {
  lines = @rules.map(rule => match rule {
    :letter(accents) => "letter {accents.map(cases => words(cases)).join(" | ")}"
    :expand(spelling, parts) => "expand {words([spelling])} = {words(parts)}"
    :mark(spelling) => "marks {words([spelling])}"
    :ignore(spelling) => "ignore {words([spelling])}"
    :numbers => "numbers"
    :others => "others"
    :labels(spellings) => "heading {words(spellings)}"
    :heading(label, spellings) => "heading {words([label])} = {words(spellings)}"
    :article(word) => "article {words([word])}"
  })

  lines.join("\n")
}

fn words(spellings: [Text]) -> Text {
  spellings.map(spelling => spelling.replace(" ", `\s`).replace("\u{0}", `\u{0}`)).join(" ")
}

// Leaves out what's finer than the level.
pub fn Nation.filing(self, name: Str, level: Level) -> Filing {
  var filing = Filing {}, rest = name[@article_of(name).size..]
  if level == :spelling {
    filing = Filing { has_article: rest != name, chars: name.char_list() }
  }

  while not rest.is_empty() {
    digits = rest.first_bytes(rest.bytes.find_where(byte => not byte.is_digit()) else rest.size)
    fitting = @spellings.filter(spelling => rest.starts_with(spelling))
    var size = 0
    if not digits.is_empty() {
      // Numbers of one width are in order as text.
      filing.add(@rules.find(:numbers) else -1, digits.pad_start(1000, '0'), 0, 0)
      size = digits.size
    } else if fitting.max_by(spelling => spelling.size) is some(longest) {
      @file(longest, edit filing)
      size = longest.size
    } else {
      filing.add(@rules.find(:others) else @rules.size, rest.first_chars(1), 0, 0)
      size = rest.first_chars(1).size
    }

    rest = rest[size..]
  }

  if level is :letter | :accent { filing.cases.clear() }
  if level == :letter { filing.accents.clear() }
  filing
}

fn Nation.articles(self) -> List<Text> {
  @rules.filter_map(rule => if rule is :article(word) { some(word) } else { none })
}

// It's empty if the name has none.
pub fn Nation.article_of(self, name: Str) -> Text {
  fitting = @articles().filter(article => name.starts_with(article) and name != article)
  fitting.max_by(article => article.char_count()) else ""
}

fn Nation.file(self, spelling: Text, edit filing: Filing) {
  for position, rule in @rules {
    match rule {
      :letter(accents) => for accent, cases in accents {
        if cases.find(spelling) is some(case) { filing.add(position, "", accent, case) }
      }
      :expand(whole, parts) => if whole == spelling {
        for part in parts { @file(part, edit filing) }
      }
      :mark(mark) => if mark == spelling { filing.accents.push(1000 + position) }
      :ignore(_) | :numbers | :others | :labels(_) | :heading(_, _) | :article(_) => {}
    }
  }
}

pub fn Nation.begins_with(self, name: Str, query: Str) -> Bool {
  wanted = @filing(query, :letter).letters
  @filing(name, :letter).letters.first_items(wanted.size) == wanted
}

pub fn Nation.heading(self, name: Str) -> Heading {
  (position, _) = @filing(name, :letter).letters.first() else return :no_letter
  if position == (@rules.find(:numbers) else -1) { return :numbers }
  some(:letter(accents)) = @rules.get(position) else return :others
  :letter(@given_label(position) else accents[0][0])
}

fn Nation.given_label(self, position: Int) -> Text? {
  for rule in @rules {
    match rule {
      :labels(spellings) => for spelling in spellings {
        if @letter_of(spelling) == position { return spelling }
      }
      :heading(label, spellings) => for spelling in spellings {
        if @letter_of(spelling) == position { return label }
      }
      else => {}
    }
  }

  none
}

fn Nation.letter_of(self, spelling: Text) -> Int? {
  @rules.find_where(rule => rule is :letter(accents) and accents.any(cases => cases.has(spelling)))
}

// The place of the first word that's at fault in the heading rules.
pub fn Nation.heading_fault(self) -> Place? {
  var labels = List<Text>(), letters = List<Int>()
  for at, rule in @rules {
    var front = "heading "
    (spellings, is_shared) = match rule {
      :labels(spellings) => (copy spellings, false)
      :heading(label, spellings) => {
        if labels.has(label) or @is_default(label) { return place_after(front, at) }
        labels.push(label)
        front.add("{words([label])} = ")
        (copy spellings, true)
      }
      else => continue
    }

    for index, spelling in spellings {
      letter = @letter_of(spelling) else return place_after(front, at)
      is_apart = is_shared and index > 0 and not @is_next(letters[letters.size - 1], letter)
      is_taken = not is_shared and labels.has(spelling)
      if letters.has(letter) or is_apart or is_taken { return place_after(front, at) }
      letters.push(letter)
      if not is_shared { labels.push(spelling) }
      front.add("{words([spelling])} ")
    }
  }

  none
}

fn place_after(front: Str, at: Int) -> Place {
  Place { line: at + 1, column: front.char_count() + 1 }
}

fn Nation.is_default(self, label: Text) -> Bool {
  position = @letter_of(label) else return false
  @rules[position] is :letter(accents) and accents[0][0] == label and @given_label(position) is none
}

fn Nation.is_next(self, first: Int, second: Int) -> Bool {
  first < second
    and not @rules[first + 1..second].any(rule => rule is :letter(_) | :numbers | :others)
}

fn Filing.add(edit self, position: Int, detail: Str, accent: Int, case: Int) {
  @letters.push((position, detail))
  @accents.push(accent)
  @cases.push(case)
}

pub fn any_nation(edit rng: Rng) -> Nation {
  few = rng.sample(characters, rng.between(1, characters.size))
  var spellings = List<Text>()
  for _ in 0..rng.below(25) {
    spellings.push_unique(string_of(edit rng, few, pick(edit rng, [1, 1, 2, 2, 3, 4])))
  }

  nation_of(edit rng, spellings, 3)
}

// A nation with a large alphabet, and with some expansions that are too long to pack.
pub fn any_large_nation(edit rng: Rng) -> Nation {
  many = characters + latin.char_list().map(char => "{char}")
  var spellings = many.map(last => pick(edit rng, many) + last)
  for _ in 0..60 {
    front = if rng.chance(0.5) { pick(edit rng, spellings) } else { "" }
    spellings.push_unique(front + string_of(edit rng, many, pick(edit rng, [1, 1, 1, 2, 5])))
  }

  rng.shuffle(edit spellings)
  nation_of(edit rng, spellings, 12)
}

fn nation_of(edit rng: Rng, take spellings: List<Text>, most_parts: Int) -> Nation {
  var rules = List<Rule>(), unused = copy spellings, parts = List<Text>()
  while unused.pop() is some(spelling) {
    kind = rng.below(8)
    if kind == 0 and not parts.is_empty() {
      count = rng.between(1, most_parts)
      rules.push(:expand(spelling, List.filled_by(count, _ => pick(edit rng, parts))))
      continue
    }

    parts.push(spelling)
    if kind == 1 {
      rules.push(:mark(spelling))
    } else if kind == 2 {
      rules.push(:ignore(spelling))
    } else if kind <= 5 and edit rules.last() is some(:letter(accents)) {
      if kind == 3 { accents.push([spelling]) } else { accents[accents.size - 1].push(spelling) }
    } else {
      rules.push(:letter([[spelling]]))
    }
  }

  if rng.chance(0.5) { rules.push(:numbers) }
  if rng.chance(0.5) { rules.push(:others) }
  rng.shuffle(edit rules)
  Nation { rules, spellings }
}

// Adds a heading rule on any line. It mostly names letters that are side by side, but may be
// faulty.
pub fn Nation.add_any_heading(edit self, edit rng: Rng) {
  var letters = List<Text>()
  for rule in @rules {
    if rule is :letter(accents) { letters.push(pick(edit rng, pick(edit rng, accents))) }
  }

  var named = letters[rng.between(0, letters.size)..].first_items(rng.between(1, 3)).list()
  if named.is_empty() or rng.chance(0.2) { named.push(pick(edit rng, @spellings + ["ж"])) }
  label = pick(edit rng, @spellings + ["A-Z", "Part 1"])
  rule: Rule = if rng.chance(0.3) { :labels(named) } else { :heading(label, named) }
  @rules.insert(rng.between(0, @rules.size), rule)
}

// A small or a large nation, with whichever of some heading rules aren't faulty.
pub fn any_headed_nation(edit rng: Rng, with_articles: Bool = false) -> Nation {
  var nation = if rng.chance(0.2) { any_large_nation(edit rng) } else { any_nation(edit rng) }
  for _ in 0..rng.below(8) {
    var longer = copy nation
    longer.add_any_heading(edit rng)
    if longer.heading_fault() is none { nation = longer }
  }

  if with_articles { nation.add_any_articles(edit rng) }
  nation
}

// Adds a few articles on any lines. Some are spellings too, and some are the start of others.
pub fn Nation.add_any_articles(edit self, edit rng: Rng) {
  for _ in 0..rng.between(1, 5) {
    front = pick(edit rng, @articles() + ["", ""])
    word = front + pick(edit rng, @spellings + characters)
    if not @articles().has(word) { @rules.insert(rng.between(0, @rules.size), :article(word)) }
  }
}

// Each name is an earlier one with a few characters changed, so that many nearly tie. If the nation
// has articles, some are an earlier one with an article added or changed, or just an article.
pub fn Nation.any_names(self, edit rng: Rng, count: Size) -> List<Text> {
  pieces = @spellings + @spellings + characters + numerals
  var names: List<Text> = [string_of(edit rng, pieces, rng.below(12))]
  while names.size < count {
    earlier = pick(edit rng, names)
    if not @articles().is_empty() and rng.chance(0.5) {
      back = pick(edit rng, [earlier[..], earlier[@article_of(earlier).size..], ""])
      names.push(pick(edit rng, @articles() + [""]) + back)
      continue
    }

    front = earlier.first_chars(rng.between(0, earlier.char_count()))
    skipped = earlier.first_chars(front.char_count() + rng.below(4)).size
    names.push("{front}{string_of(edit rng, pieces, rng.below(3))}{earlier[skipped..]}")
  }

  names
}

fn string_of(edit rng: Rng, pieces: [Text], count: Int) -> Text {
  List.filled_by(count, _ => pick(edit rng, pieces)).join("")
}

fn pick<T: Copy>(edit rng: Rng, items: [T]) -> T { items[rng.below(items.size)] }
