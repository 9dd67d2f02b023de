// The letter keys of a list of names, and a sort of them that goes a few bytes at a time.
part proofs/entries, proofs/runs

import parallel
import sorted/numbers { sort_u64s }
import ./filing { begins }
import ./key_format { key_of }
import ./keys
import ./sort_job { Job }
import ./tables { Tables }

// How many names a core is given at a time.
pub const batch_size = 1024

// A name's index is in the low bits, and a few bytes of its key are in the high ones. So entries
// sort as plain numbers, and those that tie keep their order.
pub type Entry = u64

// Some entries whose keys agree on their first `depth` bytes.
pub data Run { start: Size, end: Size, depth: Size }

// Key i is bytes[bounds[i]..bounds[i + 1]]. Eight spare bytes follow the last, so that a whole word
// can be loaded from any point in a key.
type Batch { bytes: List<u8>, bounds: List<Size> }

// `width` is how many bytes of a key fit in an Entry, and `index_mask` covers the rest of it.
pub type LetterKeys {
  batches: List<Batch>,
  width: Int where 1 <= it <= 7,
  index_mask: u64,
  pub readonly all: ProofOnly<List<List<u8>>>,  // The keys that the batches hold.
}
  claim @index_mask == u64.max_value() >> (8 * @width) and @all.size - 1 <= @index_mask
  claim @batches.size == @all.size.ceil_div(batch_size)
  claim every number, batch in @batches { batch.holds(@all, number * batch_size) }
  claim none_starts_another(@all) and every key in @all { key.size > 0 }

internal fn LetterKeys.new(job: Job) -> LetterKeys {
  require job.count() >= 2

  claim result.all == job.keys_at(:letter)
  claim never panics
  claim terminates

  spec all = job.keys_at(:letter)
  proof letter_keys_start_no_other(job.tables, job.all_names())
  count = job.count()
  batches = parallel.filled_by(count.ceil_div(batch_size), number => {
    first = number * batch_size
    size = min(batch_size, count - first)
    var bytes = List<u8>(), bounds = List<Size>.filled(size + 1, 0)
    for at in 0..size {
      invariant bounds.size == size + 1 and bounds[at] <= bytes.size
      invariant every done in 0..at {
        bounds[done] <= bounds[done + 1] <= bounds[at]
          and appears_at(bytes, all[first + done], bounds[done])
          and bounds[done + 1] == bounds[done] + all[first + done].size
      }

      stem = job.tables.articles.stem(job.name_at(u64(first + at)))
      bounds[at + 1] = keys.write_letter_key(edit bytes, bounds[at], job.tables, stem)
    }

    bytes.truncate(bounds[size])
    bytes.put_le64(0)
    bytes.shrink_to_fit()
    Batch { bytes, bounds }
  })

  width = (64 - u64(count - 1).bit_width()) / 8
  LetterKeys { batches, width, index_mask: u64.max_value() >> (8 * width), all: proof_only(all) }
}

// Makes an entry of a key's bytes from `depth` on, with zeros for those past its end.
internal inline fn LetterKeys.entry(self, index: Size, depth: Size) -> Entry {
  proved require index < @all.size and depth <= @all[index].size

  claim (result & @index_mask) == index and @is_entry(result, depth)

  (bytes, start, end) = @locate(index)
  size = min(end - start - depth, @width)
  proof @entry_has_bytes(bytes, start, index, depth, size)
  (bytes.load_be64(start + depth) & ~(u64.max_value() >> (8 * size))) | u64(index)
}

pub inline fn LetterKeys.index(self, entry: Entry) -> Size { Size(entry & @index_mask) }

// Returns the bytes of a key's batch, and where the key starts and ends in them.
inline fn LetterKeys.locate(self, index: Size) -> ([u8], Size, Size) {
  proved require index < @all.size

  claim result.2 == result.1 + @all[index].size and result.2 + 8 <= result.0.size
  claim appears_at(result.0, @all[index], result.1)

  batch = @batches[index / batch_size]
  (batch.bytes[..], batch.bounds[index % batch_size], batch.bounds[index % batch_size + 1])
}

// Finds the first of some sorted entries, after `start`, that has other bytes than that one.
pub inline fn LetterKeys.end_of_run(self, entries: [Entry], start: Size) -> Size {
  require start < entries.size

  claim start < result <= entries.size
  claim every at in start..result { @are_level(entries[start], entries[at]) }
  claim result == entries.size or not @are_level(entries[start], entries[result])

  highest = entries[start] | @index_mask
  var end: Size = start + 1
  while end < entries.size and entries[end] <= highest { end += 1 }
  end
}

// Takes entries that are sorted by their keys' first bytes, and sorts them by the rest. Returns the
// runs whose whole keys are the same.
internal fn LetterKeys.finish_sort(self, edit entries: [Entry]) -> List<Run> {
  proved require entries.size > 0 and @has_keys(@indexes(entries)) and @is_ranked(entries, 0)

  claim is_permutation(@indexes(entries), @indexes(old entries))
  claim @is_divided(@indexes(entries), [], result, 0, 0)
  claim never panics
  claim terminates

  // The keys are scattered, so all are asked for before any is waited for.
  for entry in entries {
    (bytes, start, _) = @locate(@index(entry))
    bytes.prefetch(start + @width)
  }

  var ties = List<Run>(), waiting: List<Run> = [Run { start: 0, end: entries.size, depth: 0 }]
  proof @all_are_one_run(@indexes(entries), waiting[0])
  while waiting.pop() is some(run) {
    invariant is_permutation(@indexes(entries), @indexes(old entries))
      and @has_keys(@indexes(entries))
    invariant @is_divided(@indexes(entries), waiting, ties, 0, 0)
    invariant every each in waiting {
      each.depth > 0 or (waiting.size == 1 and @is_ranked(entries, 0))
    }

    decreases (waiting.last()?.end else 0, key_format.largest - (waiting.last()?.depth else 0))

    proof @run_is_begun(@indexes(entries), waiting, ties, run)
    if run.depth > 0 {
      spec earlier = entries
      @rank(edit entries[run.start..run.end], run.depth)
      proof {
        @indexes_are_shuffled(earlier, entries, run.start, run.end)
        @run_is_shuffled(@indexes(earlier), @indexes(entries), waiting, ties, run)
      }
    }

    var start = run.start
    prove @is_ranked(entries[run.start..run.end], run.depth)
    while start < run.end {
      invariant run.start <= start <= run.end
      invariant @is_divided(@indexes(entries), waiting, ties, start, run.end)
      invariant every each in waiting {
        each.depth > 0
          and (each.end <= run.start
            or (each.end <= run.end and run.depth < each.depth <= key_format.largest))
      }

      inner = Run { start, end: @end_of_run(entries[..run.end], start), depth: run.depth + @width }
      proof {
        @inner_run_is_found(entries, run, inner)
        @inner_run_is_set_aside(@indexes(entries), waiting, ties, inner, run.end)
      }

      start = inner.end
      if inner.end - inner.start == 1 { continue }

      // No key is the start of another, so if one of these has ended, they all have.
      (_, key_start, key_end) = @locate(@index(entries[inner.start]))
      if key_end - key_start > inner.depth { waiting.push(inner) } else { ties.push(inner) }
    }

    proof @run_is_finished(@indexes(entries), waiting, ties, run.end)
  }

  ties
}

// Sorts entries by their keys' next few bytes, from `depth` on.
inline fn LetterKeys.rank(self, edit entries: [Entry], depth: Size) {
  proved require every entry in entries { @key(@index_of(entry)).size > depth }

  claim is_permutation(@indexes(entries), @indexes(old entries)) and @is_ranked(entries, depth)

  for done, edit entry in entries {
    invariant every at in 0..done { @is_entry(entries[at], depth) }
    invariant every at in 0..entries.size { @index_of(entries[at]) == @index_of((old entries)[at]) }

    entry = @entry(@index(entry), depth)
  }

  sort_u64s(edit entries)
}
