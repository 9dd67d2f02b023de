// Sorts many names. Comparing them pairwise would weigh each name's letters some twenty times, so
// they're weighed once, into one buffer, and sorted as bytes. Only the names whose letters tie go
// on to the lazy comparison.
import ./keys
import ./lazy
import ./tables { Tables }
import ./weights { Level }

// Where an item was before the sort, and where its letters' key is in the buffer.
data Entry { source: Size, key_start: Size, key_end: Size }

pub fn sort_by<T: Any>(tables: Tables, edit items: [T], name_of: fn(T) -> Str, level: Level) {
  var letters = List<u8>(), entries = List<Entry>()
  for source, item in items {
    key_start = letters.size
    keys.append_key(edit letters, tables, name_of(item), :letter)
    entries.push(Entry { source, key_start, key_end: letters.size })
  }

  entries.sort_by(entry => entry.key(letters))

  var start: Size = 0
  for end in 1..=entries.size {
    if end < entries.size and entries[end].key(letters) == entries[start].key(letters) { continue }
    entries[start..end].sort_with((a, b) => {
      lazy.compare(tables, name_of(items[a.source]), name_of(items[b.source]), level) == :before
    })

    start = end
  }

  rearrange(edit items, entries.map(entry => entry.source))
}

fn Entry.key(self, letters: [u8]) -> [u8] {
  from letters

  letters[@key_start..@key_end]
}

// Moves the item at sources[i] to i, for every i. It goes round each cycle with swaps, so that no
// item is copied, and marks a finished position by making it its own source.
fn rearrange<T: Any>(edit items: [T], take sources: List<Size>) {
  for first in 0..sources.size {
    var at: Size = first
    while sources[at] != first {
      source = replace(edit sources[at], at)
      items.swap(at, source)
      at = source
    }

    sources[at] = at
  }
}
