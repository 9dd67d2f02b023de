// What a nation's rules come down to: each spelling stands for a few elements, and each element has
// a weight at each of three tiers.

// A lighter weight is filed first. 0 means that there's nothing to weigh at that tier.
pub type Weight = Size

pub data Element { letter: Weight, accent: Weight, case: Weight }

// In the order that they're compared.
pub type Tier = letter | accent | case

pub fn Element.weight(self, tier: Tier) -> Weight {
  match tier {
    :letter => @letter
    :accent => @accent
    :case => @case
  }
}

// One or more characters that are read as a unit. One that's ignored has no elements.
pub data Spelling { text: Text, elements: List<Element> }

pub data Alphabet {
  spellings: List<Spelling>,
  numbers: Weight,       // The letter weight that every run of digits shares.
  others: Weight,        // The one that the characters which the rules never mention share.
  articles: List<Text>,  // A name that starts with one of these is filed by what follows it.
}

// What the tables take for granted of an alphabet.
pub spec fn Alphabet.is_valid(self) -> Bool {
  opaque

  @numbers != 0
    and @others != 0
    and @numbers != @others
    and (every spelling in @spellings { is_word(spelling.text) })
    and (every spelling in @spellings { are_valid(spelling.elements, @numbers, @others) })
    and @spellings.all_distinct(spelling => spelling.text)
    and every article in @articles { is_word(article) }
}

pub spec fn is_word(text: [u8]) -> Bool {
  text.size > 0 and every byte in text { not byte.is_digit() }
}

// A letter weighs something at each tier, and a mark has only an accent.
pub spec fn Element.is_letter_or_mark(self) -> Bool {
  @accent != 0 and (@letter == 0) == (@case == 0)
}

// None can be taken for a number or an unmentioned character.
pub spec fn are_valid(elements: [Element], numbers: Int, others: Int) -> Bool {
  every element in elements {
    element.is_letter_or_mark() and element.letter != numbers and element.letter != others
  }
}

// Where the first of two names is filed, relative to the second.
pub type Order = before | same | after

// How much has to differ for two names not to count as the same. Each level includes those before
// it, and at `spelling` a name is only the same as itself.
pub table Level | tier_count: Size {
  letter        | 1
  accent        | 2
  case          | 3
  spelling      | 3
}

// The same level, but no finer than `:case`.
pub fn Level.up_to_case(self) -> Level {
  if self == :spelling { :case } else { self }
}
