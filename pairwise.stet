// Sorts by comparing names in pairs. That builds no keys, so it suits a few names, but it weighs
// each name again for every comparison.
import ./key_format { key_of }
import ./lazy { is_before }
import ./tables { Tables }
import ./weights { Level }

pub fn sort<T: Any>(tables: Tables, edit items: [T], name_of: fn(T) -> Str, level: Level) {
  claim is_permutation(items, old items)
  claim items.sorted((a, b) => is_before(tables, name_of(a), name_of(b), level))
  claim keeps_ties(items, old items, (a, b) => is_before(tables, name_of(a), name_of(b), level))

  prove every a in items {
    every b in items { is_before(tables, name_of(a), name_of(b), level) returns _ }
  }

  prove every a in items {
    every b in items {
      is_before(tables, name_of(a), name_of(b), level)
        == precedes(tables, name_of(a), name_of(b), level)
    }
  }

  prove is_strict_weak_order(items, (a, b) => is_before(tables, name_of(a), name_of(b), level))
  items.sort_with((a, b) => {
    // Without this, the prover runs out of time on `keeps_ties`.
    claim result == precedes(tables, name_of(a), name_of(b), level)

    is_before(tables, name_of(a), name_of(b), level)
  })
}

// The first name's key is less than the second's.
spec fn precedes(tables: Tables, a: [u8], b: [u8], level: Level) -> Bool {
  key_of(tables.alphabet, a, level).less(key_of(tables.alphabet, b, level))
}
