// Times all that a gazetteer's maker does with half a million names, in each sample nation. The
// times go to the log, and a digest of every answer is printed, so that two builds can be compared.
import collate { Collator }
import crc
import collate/nations
import ./names
import ./timing { timed }

const name_count = 500_000

data Town { name: Text, page: Int }

type Job = compile | sort | sort_records | sort_lazily | search | keys

type Report { times: Map<Job, Duration> = Map(), digest: u64 = 0 }

fn main() {
  rounds = Env.args().first()?.to_int() else 2
  atlas = names.made_up(name_count)
  var report = Report {}
  for _ in 0..rounds {
    for rules in [nations.valdria, nations.skarn, nations.ilmare] {
      collator = report.run(:compile, () => Collator(rules))
      report.sort_and_search(collator, atlas)
      report.sort_records(collator, atlas)
      report.sort_lazily(collator, atlas)
      report.build_keys(collator, atlas)
    }
  }

  for job, time in report.times { Log.line("{job}: {(time / (3 * rounds)).micros()} us") }
  Console.print(report.digest.hex(16))
}

fn Report.sort_and_search(edit self, collator: Collator, atlas: [Text]) {
  var sorted = atlas.list()
  @run(:sort, () => collator.sort(edit sorted))
  places = @run(:search, () => {
    atlas.map(name => sorted.partition_point(other => collator.is_before(other, name)))
  })

  for place in places { @note(place) }
}

fn Report.sort_records(edit self, collator: Collator, atlas: [Text]) {
  var towns = List.filled_by(atlas.size, page => Town { name: atlas[page], page })
  @run(:sort_records, () => collator.sort_by(edit towns, town => town.name))
  for town in towns { @note(town.page) }
}

fn Report.sort_lazily(edit self, collator: Collator, atlas: [Text]) {
  var sorted = atlas.list()
  @run(:sort_lazily, () => sorted.sort_with((a, b) => collator.is_before(a, b)))
  for name in sorted { @note(crc.crc32c(0, name)) }
}

fn Report.build_keys(edit self, collator: Collator, atlas: [Text]) {
  keys = @run(:keys, () => atlas.map(name => collator.key(name)))
  for key in keys { @note(crc.crc32c(0, key)) }
}

// Adds the work's time to the job's total.
fn Report.run<R, E>(edit self, job: Job, work: fn() -> R fails E) -> R fails E {
  (answer, time) = timed(() => work())
  @times.get_or_insert(job, 0s) += time
  answer
}

fn Report.note(edit self, answer: Int) { @digest = (@digest ^ u64(answer)) *% 0x100_0000_01b3 }
