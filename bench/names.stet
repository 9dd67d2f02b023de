// Makes up place names. Many share a long front, and some differ only in accents or case.
import random { Rng }

const fronts: List<Text> = [
  "",
  "",
  "",
  "",
  "",
  "",
  "Upper ",
  "Port ",
  "Saint ",
  "The Old Watchtower of ",
]

const syllables: List<Text> = [
  "al", "an", "án", "ær", "bel", "cha", "cor", "dun", "el", "él", "fen", "gar", "hol", "ish", "kel",
  "lla", "lo", "mor", "n'a", "nga", "ngh", "o-", "ör", "pen", "ru", "sha", "tha", "þa", "ul", "vy",
  "wyn", "ᚦᚨ",
]

const ends: List<Text> = ["", "", "", "", "ford", "by", " Keep", " keep", " Falls"]

pub fn made_up(count: Size) -> List<Text> {
  var rng = random.new(2027)
  List.filled_by(count, _ => one_name(edit rng))
}

fn one_name(edit rng: Rng) -> Text {
  var word = ""
  for _ in 0..rng.between(2, 4) { word.add(syllables[rng.below(syllables.size)]) }
  initial = word.first_chars(1)
  gate = if rng.below(5) == 0 { " Gate {rng.below(2000)}" } else { "" }
  front = fronts[rng.below(fronts.size)]
  "{front}{initial.upper_ascii()}{word[initial.size..]}{ends[rng.below(ends.size)]}{gate}"
}
