// The test at full size. It checks and times each way of sorting and indexing half a million names,
// and then some outsized inputs. It exits with 1 if any answer is wrong.
import collate { Collator, Heading, RuleError }
import collate/nations
import ../names
import ../timing { timed }

const name_count = 500_000

// Two binary searches among that many names.
const most_looks = 40

// Two names in five have one of these.
const articles = `article The\s the\s The\sOld\s Upper\s Port\s Saint\s`

type WrongAnswer { job: Text }

WrongAnswer is Shown {
  fn text(self) -> Text { "wrong answer: {@job}" }
}

fn main() {
  atlas = names.made_up(name_count)
  check_sorts("Valdria", Collator(nations.valdria), atlas)
  check_sorts("Skarn", Collator(nations.skarn), atlas)
  check_sorts("Ilmare", Collator(nations.ilmare), atlas)
  check_sorts("No rules", Collator(""), atlas)
  check_sorts("Articles", Collator("{nations.valdria}\n{articles}"), atlas)
  check_long_names()
  check_large_rules()
  check_large_articles()
}

fn check(job: Str, is_right: fn() -> Bool fails RuleError) {
  (was_right, time) = timed(() => is_right())
  if not was_right { fail WrongAnswer { job } }
  Console.print("{job.pad_end(54)}{"{time.ms()}".pad_start(5)} ms")
}

fn check_sorts(nation: Str, collator: Collator, atlas: [Text]) {
  var sorted = atlas.list(), by_keys = atlas.list(), by_comparisons = atlas.list()
  check("{nation}: sort", () => {
    collator.sort(edit sorted)
    sorted.size == atlas.size
  })

  check("{nation}: by full keys", () => {
    by_keys.sort_by(name => collator.key(name))
    by_keys == sorted
  })

  check("{nation}: by lazy comparisons", () => {
    by_comparisons.sort_with((a, b) => collator.is_before(a, b))
    by_comparisons == sorted
  })

  check_index(nation, collator, sorted)
}

fn check_index(nation: Str, collator: Collator, sorted: [Text]) {
  check("{nation}: sections, and each name's heading", () => {
    var done = 0, seen = Set<Heading>()
    for section in collator.sections(sorted) {
      if section.start != done or seen.has(section.heading) { return false }
      names_here = sorted[section.start..section.end]
      if names_here.any(name => collator.heading(name) != section.heading) { return false }
      seen.add(section.heading)
      done = section.end
    }

    done == sorted.size
  })

  check("{nation}: looking up each name", () => {
    for at, name in sorted {
      found = collator.look_up(sorted, name)
      if not (found.start <= at < found.end) { return false }
    }

    true
  })

  check("{nation}: lookups against a scan", () => {
    ["", "t", "the old w", "þ", "ll", "9", "山"].all(query => is_exact(collator, sorted, query))
  })
}

// Whether a lookup finds just what a scan does, without looking at too many names.
fn is_exact(collator: Collator, sorted: [Text], query: Str) -> Bool {
  var looks = 0
  found = collator.look_up_by(sorted, name => {
    if looks <= most_looks { looks += 1 }  // One too many is enough to know.
    name
  }, query)

  for at, name in sorted {
    if collator.begins_with(name, query) != (found.start <= at < found.end) { return false }
  }

  looks <= most_looks
}

fn check_long_names() {
  collator = Collator(nations.valdria)
  nines = "9".repeat(20_000_000)
  ells = "l".repeat(20_000_000)
  for (job, first, second) in [
    ("Two numbers of 20 million digits", "Gate 00{nines}8", "Gate {nines}9"),
    ("Two runs of 10 million contractions", "{ells}lm", "{ells}ll"),
    ("Two names of 20 MB that differ in case", "a{ells}", "A{ells}"),
  ] {
    check(
      job,
      () => collator.is_before(first, second) and collator.key(first) < collator.key(second),
    )
  }

  emms = "m".repeat(20_000_000)

  // A comparison that weighed the whole of each name would take hours over this.
  check("100,000 comparisons of 20 MB that end at once", () => {
    var count = 0
    for skip in 1..=100_000 { count += Int(collator.is_before(ells[skip..], emms[skip..])) }
    count == 100_000
  })

  long: List<Text> = ["{nines}a", "{"-".repeat(20_000_000)}a", ells, "{ells}m"]
  check("Sections and a lookup among names of 20 MB", () => {
    found = collator.look_up(long, ells)
    collator.sections(long).map(section => section.end) == [1, 2, 4]
      and (found.start, found.end) == (2, 4)
  })
}

fn check_large_rules() {
  // Numbers in base 26, written in letters, and filed from the highest down.
  spellings = List.filled_by(name_count, index => in_letters(name_count - index))
  rules = spellings.map(spelling => "letter {spelling}").join("\n")
  check("Compiling 500,000 contractions, and sorting them", () => {
    var sorted = spellings.reversed()
    Collator(rules).sort(edit sorted)
    sorted == spellings
  })

  filed = spellings.join(" ")
  for (job, heading, count) in [
    ("The same with 500,000 headings, and their sections", "heading {filed}", name_count),
    ("The same under one label of 1 MB", "heading {"7".repeat(1_000_000)} = {filed}", 1),
  ] {
    check(job, () => Collator("{rules}\n{heading}").sections(spellings).size == count)
  }

  long = "a".repeat(1_000_000)
  check("Compiling a contraction of a million letters", () => {
    Collator("letter {long}\nletter a").is_before(long, "a")
  })
}

fn check_large_articles() {
  // The articles are in no useful order, and what follows them counts up.
  gates = List.filled_by(name_count, index => "{in_letters(name_count - index)} {index}")
  rules = List.filled_by(name_count, index => "article {in_letters(index + 1)}\\s").join("\n")
  check("Compiling 500,000 articles, and sorting past them", () => {
    var sorted = gates.reversed()
    Collator(rules).sort(edit sorted)
    sorted == gates
  })

  long = "z".repeat(1_000_000)
  ells = "l".repeat(20_000_000)
  check("An article of 1 MB, before names of 20 MB", () => {
    collator = Collator("{nations.valdria}\narticle {long} z")
    filed: List<Text> = [ells, "z{ells}", "{long}{ells}", "m", long]
    found = collator.look_up(filed, "{long}ll")
    filed.map(name => collator.key(name)).is_sorted()
      and collator.is_before(filed[1], filed[2])
      and collator.sections(filed).map(section => section.end) == [3, 4, 5]
      and (found.start, found.end) == (0, 3)
  })
}

fn in_letters(number: Int) -> Text {
  var text = ""
  for digit in number.to_radix(26).chars {
    text.push_char(Char(u8(Int('a') + (digit.to_digit(26) else panic("not in base 26")))))
  }

  text
}
