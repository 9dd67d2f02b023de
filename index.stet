// What a printed index needs of names. Only their letters count here, and every level files names
// by their letters first.
import ./reader { Reader }
import ./tables { Tables }
import ./weights { Weight }

// The weight of a name's first letter, or 0 if it has none.
pub fn initial(tables: Tables, name: [u8]) -> Weight {
  var letters = Reader(tables, name, :letter)
  letters.next().weight
}
