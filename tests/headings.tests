import collate { Collator, Heading }
import random
import collate/nations
import ./model

fn in_skarn(name: Str) -> Heading { Collator(nations.skarn).heading(name) }

test in_skarn {
  "Cairn"   => :letter("K")
  "Xan"     => :letter("K")
  "Þorn"    => :letter("T")
  "ᚦᚨ"      => :letter("T")
  "Æsk"     => :letter("A")
  "-Ash"    => :letter(" ")
  "'9 Elms" => :numbers
  "山"      => :others
  "''"      => :no_letter
}

test "marks and ignored spellings are passed over, even as an expansion's parts" {
  collator = Collator("letter a\nletter b B\nmarks '\nignore -\nexpand x = ' - B a\nexpand y = - '")
  expect collator.heading(each("'-b", "x", "yBa")) == :letter("b")
  expect collator.heading("y'") == :no_letter
}

test "empty rules have no letter headings" {
  collator = Collator("")
  expect ["", "7", "a"].map(name => collator.heading(name)) == [:no_letter, :numbers, :others]
}

test "a name's heading is the plain version's, in any nation" (seed: u64, is_large: Bool) {
  var rng = random.new(seed)
  nation = if is_large { model.any_large_nation(edit rng) } else { model.any_nation(edit rng) }
  collator = Collator(nation.written())
  for name in nation.any_names(edit rng, 24) + nation.spellings {
    expect collator.heading(name) == nation.heading(name)
  }
}
