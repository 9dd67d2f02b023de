import collate { Collator, Heading, Level }
import random
import collate/nations
import ./helpers { expect_order, found_in }
import ./model

fn valdria() -> Collator {
  Collator("{nations.valdria}\n" + `article The\s the\s L' De\s De\sLa\s`)
}

const places: List<Text> = ["The Ash", "L'Isle", "The Marsh", "Marsh End", "Oak", "Thenby"]

test "a name is filed by what follows its article" { expect_order(valdria(), places) }

test "an article only counts at the spelling level, where a name without one comes first" {
  collator = valdria()
  expect_order(collator, ["the wold", "Wold", "The Wold", "the Wold", "Wóld"])
  expect_order(collator, ["Wold", "Wold-", "De La Wold", "De Wold", "The -Wold", "The Wold"])
  for level in [Level.letter, :accent, :case] {
    expect collator.compare("The Wold", "Wold", level) == :same
    expect collator.key("The Wold", level) == collator.key("Wold", level)
  }
}

test "one article is passed over, the longest, at the very start, and only if more follows" {
  collator = valdria()
  expect_order(collator, [
    " The Ash", "De La ", "De Lune", "De La Mer", "Over The Ash", "The", "The ", "The The Ash",
    "THE Ash",
  ])

  expect collator.compare("De La ", "La ", :case) == :same
  expect collator.compare("De La Mer", "Mer", :case) == :same
}

test "numbers and contractions are read after an article as they are anywhere" {
  expect_order(valdria(), [
    "The 9 Wells", "10 Wells", "The Gate 9", "Gate 10", "The Holm", "The Chasm",
  ])
}

test "an article's space has to be there, even where spaces are ignored" {
  expect_order(Collator("{nations.ilmare}\narticle The\\s"), ["The Ash", "Sil", "Theash"])
  expect_order(Collator(nations.ilmare), ["Sil", "Theash", "The Ash"])
}

test "an article is matched before a name is read as letters" {
  expect Collator("{nations.valdria}\narticle c").compare("chasm", "hasm", :case) == :same
  expect_order(valdria(), ["", "-", "The -", "The Ash", "Oak", "-The Ash"])
}

test "a name without an article is first, even if it starts with the last character there is" {
  collator = Collator(`ignore \u{10ffff}` + "\n" + `article \u{0}`)
  expect_order(collator, ["\u{10ffff}a", "\u{0}a"])
}

test "article rules change nothing for names that have none" (seed: u64, level: Level) {
  var rng = random.new(seed), nation = model.any_nation(edit rng)
  without_articles = Collator(nation.written())
  nation.add_any_articles(edit rng)
  collator = Collator(nation.written())
  names = nation.any_names(edit rng, 24).filter(name => nation.article_of(name).is_empty())
  for a in names {
    expect collator.key(a, level) == without_articles.key(a, level)
    for b in names {
      expect collator.compare(a, b, level) == without_articles.compare(a, b, level)
    }
  }
}

test "a name is printed under the heading of what follows its article" {
  collator = valdria()
  expected: List<(Heading, Size)> = [
    (:letter("A"), 1),
    (:letter("I"), 2),
    (:letter("M"), 4),
    (:letter("O"), 5),
    (:letter("T"), 6),
  ]

  expect collator.sections(places).map(section => (section.heading, section.end)) == expected
  expect collator.heading("The 9 Wells") == :numbers and collator.heading("The -") == :no_letter
  expect collator.heading(each("The ", "The The Ash")) == :letter("T")
}

fn look_up_past_articles(query: Str) -> (Int, Int) { found_in(valdria(), places, query) }

test look_up_past_articles {
  "ash"       => (0, 1)
  "The Ash"   => (0, 1)
  "isl"       => (1, 2)
  "L'Is"      => (1, 2)
  "the marsh" => (2, 4)
  "L'Oak"     => (4, 5)
  "The"       => (5, 6)
  "The "      => (5, 5)
  "THE Ash"   => (5, 5)
  "The Elm"   => (1, 1)
  "The -"     => (0, 6)
}

test "only one article of a query is passed over, as with a name" {
  names: List<Text> = ["The Ash", "De Lune", "De La Mer", "The The Ash", "THE Ash"]
  expect found_in(valdria(), names, "The The A") == (3, 5)
    and found_in(valdria(), names, "The A") == (0, 1)
  expect found_in(valdria(), names, "De L") == (1, 2)
    and found_in(valdria(), names, "De La M") == (2, 3)
}
