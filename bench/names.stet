// Makes up place names. Many share a long front, and some are repeats, or differ only in accents or
// case.
import random { Rng }

const fronts: List<Text> = [
  "",
  "",
  "",
  "",
  "",
  "",
  "Upper ",
  "Port ",
  "Saint ",
  "The Old Watchtower of ",
]

const syllables: List<Text> = [
  "al", "an", "án", "ær", "bel", "cha", "cor", "dun", "el", "él", "fen", "gar", "hol", "ish", "kel",
  "lla", "lo", "mor", "n'a", "nga", "ngh", "o-", "ör", "pen", "ru", "sha", "tha", "þa", "ul", "vy",
  "wyn", "ᚦᚨ",
]

const ends: List<Text> = ["", "", "", "", "ford", "by", " Keep", " keep", " Falls"]

// No sample nation mentions these.
const strangers: List<Text> = ["ñ", "ß", "ж", "山", "."]

pub fn made_up(count: Size) -> List<Text> {
  var rng = random.new(2027), names = List<Text>()
  for index in 0..count {
    is_twin = index > 0 and rng.below(12) == 0
    names.push(if is_twin { twin(edit rng, names[rng.below(index)]) } else { one_name(edit rng) })
  }

  names
}

fn twin(edit rng: Rng, name: Str) -> Text {
  match rng.below(5) {
    0 => name.upper_ascii()
    1 => name.lower_ascii()
    2 => name.replace("a", "á").replace("e", "ê")
    else => name
  }
}

fn one_name(edit rng: Rng) -> Text {
  var word = ""
  for _ in 0..rng.between(2, 4) { word.add(syllables[rng.below(syllables.size)]) }
  if rng.below(40) == 0 { word.add(strangers[rng.below(strangers.size)]) }
  initial = word.first_chars(1)
  gate = if rng.below(5) == 0 { " Gate {rng.below(2000)}" } else { "" }
  front = fronts[rng.below(fronts.size)]
  "{front}{initial.upper_ascii()}{word[initial.size..]}{ends[rng.below(ends.size)]}{gate}"
}
