// What every step of a long sort works from. The steps sort the names' indexes, and leave the names
// where they are.
import ./key_format { key_of }
import ./tables { Tables }
import ./weights { Level }

// A list of Texts is read as it is. Any other list lends its items' names.
pub type Names = owned([Text]) | lent([Str])

pub data Job { tables: read Tables, names: Names, level: Level }

pub inline fn Job.count(self) -> Size {
  claim result == @all_names().size

  match @names {
    :owned(names) => names.size
    :lent(names) => names.size
  }
}

pub inline fn Job.name_at(self, index: u64) -> Str {
  require index < @count()

  claim result.bytes == @all_names()[Int(index)]

  match @names {
    :owned(names) => names[Size(index)]
    :lent(names) => names[Size(index)]
  }
}

pub spec fn Job.all_names(self) -> [List<u8>] {
  opaque

  claim every name in result { name.size <= key_format.largest }

  match @names {
    :owned(names) => names.map(name => name.bytes)
    :lent(names) => names.map(name => name.bytes)
  }
}

pub spec fn Job.keys_at(self, level: Level) -> [List<u8>] {
  @all_names().map(name => key_of(@tables.alphabet, name, level))
}

// The keys whose order the sort has to give.
pub spec fn Job.full_keys(self) -> [List<u8>] { @keys_at(@level) }

// The first has the lesser key, or the same key and no later an index.
pub spec fn is_filed_pair(first: Int, second: Int, full: [List<u8>]) -> Bool {
  full.get(first) is some(a)
    and full.get(second) is some(b)
    and (a.less(b) or (a == b and first <= second))
}

pub spec fn is_filed(indexes: [Int], full: [List<u8>]) -> Bool {
  every j in 0..indexes.size {
    every i in 0..j { is_filed_pair(indexes[i], indexes[j], full) }
  }
}

pub spec fn is_finished(indexes: [Int], original: [Int], full: [List<u8>]) -> Bool {
  opaque

  is_permutation(indexes, original) and is_filed(indexes, full)
}
