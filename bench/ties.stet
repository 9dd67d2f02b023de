// Times sorts of names that tie on letters. It exits with 1 if a sort is wrong, or takes more than
// three times as long as building the names' keys and sorting by those.
import collate { Collator, Level }
import random
import collate/nations
import ./timing { timed }

const most_times_keys = 3

// A busy machine can slow any one run, so a sort is only too slow if it is in every try.
const tries = 3

data Town { name: Text, page: Int }

// Each way that names with the same letters can differ.
type Difference = hyphens | case | accents | marks | zeros | article | nothing

type Failure = wrong_order(job: Text) | too_slow(job: Text)

fn main() {
  time_each_kind()
  time_half_a_million()
}

fn time_each_kind() {
  count = 40_000
  collator = Collator("{nations.valdria}\nmarks ^\narticle The\\s the\\s L'")
  var rng = random.new(2027)
  for difference in Difference.all {
    for tie_size in [2, 3, 16, 500, count] {
      var names = List.filled_by(count, index => {
        "{spelled(difference, rng.below(1 << 20))} {index / tie_size}"
      })

      rng.shuffle(edit names)
      for level in Level.all {
        job = "Ties of {tie_size} that differ in {difference}, at the {level} level"
        _ = timed_sort(job, collator, names, level)
      }
    }
  }
}

fn time_half_a_million() {
  collator = Collator(nations.valdria)
  var rng = random.new(2027), names = List.filled_by(500_000, bits => spelled(:hyphens, bits))
  rng.shuffle(edit names)
  for (level, expected) in [(Level.spelling, names.sorted()), (Level.case, copy names)] {
    job = "500,000 that differ in hyphens, at the {level} level"
    if timed_sort(job, collator, names, level) != expected { fail Failure.wrong_order(job) }
  }
}

// One of a name's spellings, which `bits` chooses.
fn spelled(difference: Difference, bits: Int) -> Text {
  word = "Marshendoverthewater"
  front: Text = match difference {
    :hyphens => changed(word, bits, letter => "{letter}-")
    :case => changed(word, bits, letter => letter.upper_ascii())
    :accents => changed("a".repeat(20), bits, _ => "á")
    :marks => changed(word, bits, letter => "{letter}^")
    :zeros => "{word} {"0".repeat(bits % 5)}7"
    :article => ["", "The ", "the ", "L'"][bits % 4] + word
    :nothing => word
  }

  "{front} by the Old North Gate"
}

// Changes letter k wherever bit k is set.
fn changed(word: Str, bits: Int, change: fn(Str) -> Text) -> Text {
  var name = ""
  for at, letter in word.char_list() {
    name.add(if ((bits >> at) & 1) == 1 { change("{letter}") } else { "{letter}" })
  }

  name
}

// Checks a sort of the names, and one of records, against going by keys. Returns the sorted names.
fn timed_sort(job: Str, collator: Collator, names: [Text], level: Level) -> List<Text> {
  for _ in 0..tries {
    var towns = List.filled_by(names.size, page => Town { name: names[page], page })
    var by_keys = copy towns, sorted = names.list()
    (_, keys_time) = timed(() => by_keys.sort_by(town => collator.key(town.name, level)))
    (_, names_time) = timed(() => collator.sort(edit sorted, level))
    (_, towns_time) = timed(() => collator.sort_by(edit towns, town => town.name, level))
    Console.print(
      "{job}: names {names_time.ms()} ms, records {towns_time.ms()} ms, keys {keys_time.ms()} ms"
    )

    if towns != by_keys or sorted != towns.map(town => town.name) { fail Failure.wrong_order(job) }
    if max(names_time, towns_time) <= keys_time * most_times_keys { return sorted }
  }

  fail Failure.too_slow(job)
}
