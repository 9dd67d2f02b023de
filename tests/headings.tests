import collate { Collator, Heading, Level }
import random
import unicode
import collate/nations
import ./model

fn heading_in_valdria(name: Str) -> Heading { Collator(nations.valdria).heading(name) }

test heading_in_valdria {
  "Cyr"       => :letter("C")
  "Chasm"     => :letter("Ch")
  "C-hasm"    => :letter("C")
  "Nghast"    => :letter("Ngh")
  "'Öl"       => :letter("O")
  "Yew"       => :letter("X-Z")
  " Ash"      => :letter(" ")
  "007 Steps" => :numbers
  "Þorn"      => :others
  "山"        => :others
  ""          => :no_letter
  "-'"        => :no_letter
}

fn heading_in_ilmare(name: Str) -> Heading { Collator(nations.ilmare).heading(name) }

test heading_in_ilmare {
  "Þorn"  => :letter("Th")
  "Öl"    => :letter("Ö")
  "Ól"    => :letter("O")
  "' Dun" => :letter("T")
}

test "every letter of Valdria and Ilmare is labeled with a capital" {
  (rules, labels) = each(
    (nations.valdria, "A B C D E F G H Ch I J K L Ll M N Ng Ngh O P Q R S T U V W"),
    (nations.ilmare, "A E I O Ö U L R M N S Sh Th F H T P K"),
  )

  collator = Collator(rules)
  for label in labels.words() {
    expect collator.heading(unicode.lower(label)) == :letter(label)
  }
}

fn heading_in_skarn(name: Str) -> Heading { Collator(nations.skarn).heading(name) }

test heading_in_skarn {
  "Cairn"   => :letter("K")
  "Xan"     => :letter("K")
  "Þorn"    => :letter("T")
  "ᚦᚨ"      => :letter("T")
  "Æsk"     => :letter("A")
  "-Ash"    => :letter(" ")
  "'9 Elms" => :numbers
  "山"      => :others
  "''"      => :no_letter
}

test "marks and ignored spellings are passed over, even as an expansion's parts" {
  collator = Collator("letter a\nletter b B\nmarks '\nignore -\nexpand x = ' - B a\nexpand y = - '")
  expect collator.heading(each("'-b", "x", "yBa")) == :letter("b")
  expect collator.heading("y'") == :no_letter
}

test "empty rules have no letter headings" {
  collator = Collator("")
  expect ["", "7", "a"].map(name => collator.heading(name)) == [:no_letter, :numbers, :others]
}

test "a name's heading is the model's, in any nation" (seed: u64) {
  var rng = random.new(seed)
  nation = model.any_headed_nation(edit rng, with_articles: each(false, true))
  collator = Collator(nation.written())
  for name in nation.any_names(edit rng, 24) + nation.spellings {
    expect collator.heading(name) == nation.heading(name)
  }
}

test "letters can share a label, which can have digits and escapes" {
  rules = "letter a A\nletter b B\nnumbers\nletter c C\nexpand x = a b"
  collator = Collator("{rules}\nheading Part\\s1 = A b")
  expect collator.heading(each("x", "Bc")) == :letter("Part 1")
  expect collator.heading("Ca") == :letter("c")
  expect ["x", "Bc", "Ca", "7", "ж"].all(name => collator.key(name) == Collator(rules).key(name))
}

test "heading rules change no key" (seed: u64, level: Level) {
  var rng = random.new(seed)
  nation = model.any_headed_nation(edit rng)
  var unheaded = copy nation
  unheaded.rules.retain(rule => not (rule is :labels(_) | :heading(_, _)))
  (headed, bare) = (Collator(nation.written()), Collator(unheaded.written()))
  for name in nation.any_names(edit rng, 24) + nation.spellings {
    expect headed.key(name, level) == bare.key(name, level)
  }
}
