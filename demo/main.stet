// Files the same places as three nations would, and then shows some rules being refused.
import collate { Collator }
import unicode
import collate/nations

const places: List<Text> = [
  "Gate 10", "Gate 9", "Gateby", "Chasm", "Cyr", "Holm", "Llan", "Lyr", "Öl", "Ork", "Thul", "Þorn",
  "Æsk", "Ash",
]

fn gazetteer(rules: Str) -> List<Text> {
  var names = copy places
  Collator(rules).sort(edit names)
  names
}

fn main() {
  columns = [gazetteer(nations.valdria), gazetteer(nations.skarn), gazetteer(nations.ilmare)]
  var rows: List<List<Text>> = [["VALDRIA", "SKARN", "ILMARE"]]
  for row in 0..places.size { rows.push(columns.map(column => column[row])) }
  Console.print(unicode.format_table(rows, [:left, :left, :left]))

  _ = Collator("letter a A\nletter b B\nexpand a = b b") catch e {
    Console.print("Contradictory rules are refused: {e}")
    return
  }
}
