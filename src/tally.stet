// Finds which ids come up once or more in a long job, on several cores.
import parallel

// Each worker has a tally of its own, so more of them would cost more to add together.
const worker_count = 4

// A bit for each of 64 ids.
type Word { once: u64 = 0, twice: u64 = 0 }

pub type Tally { words: List<Word> }

// Calls `add_ids` for each of `job_count` jobs, to add ids that are below `limit`.
pub inline fn Tally.of(limit: Size, job_count: Size, add_ids: pure fn(edit Tally, Int)) -> Tally {
  var tallies = parallel.filled_by(worker_count, worker => {
    var tally = Tally { words: List.filled(limit.ceil_div(64), Word {}) }
    for job in worker..job_count by worker_count { add_ids(edit tally, job) }
    tally
  })

  var total = tallies.remove(0)
  for other in tallies {
    for at, edit word in total.words {
      word.twice |= other.words[at].twice | (other.words[at].once & word.once)
      word.once |= other.words[at].once
    }
  }

  total
}

pub inline fn Tally.add(edit self, id: u32) {
  edit word = @words[id / 64]
  word.twice |= word.once & (u64(1) << (id % 64))
  word.once |= u64(1) << (id % 64)
}

pub inline fn Tally.has(self, id: Size) -> Bool { (@words[id / 64].once >> (id % 64)) & 1 == 1 }

// The ids that came up more than once, numbered in ascending order.
pub fn Tally.repeats(self) -> Repeats {
  var ids = List<u32>(), words = List<RepeatWord>()
  for word in @words {
    for half in [u32.wrap(word.twice), u32(word.twice >> 32)] {
      first = 32 * words.size
      words.push(RepeatWord { bits: half, count_before: u32(ids.size) })
      var rest = half
      while rest != 0 {
        ids.push(u32(first + rest.trailing_zeros()))
        rest &= rest - 1
      }
    }
  }

  Repeats { ids, words }
}

type RepeatWord { bits: u32, count_before: u32 }

pub type Repeats { pub readonly ids: List<u32>, words: List<RepeatWord> }

// Where this id is in `ids`.
pub inline fn Repeats.position(self, id: u32) -> u32? {
  word = @words[id / 32]
  bit = u32(1) << (id % 32)
  if word.bits & bit == 0 { return none }
  word.count_before + u32((word.bits & (bit - 1)).count_ones())
}

test "finds the ids that come up once, and those that come up again" (jobs: List<List<u8>>) {
  tally = Tally.of(256, jobs.size, (edit own, job) => {
    for id in jobs[job] { own.add(id) }
  })

  all = jobs.flatten()
  repeats = tally.repeats()
  for id in 0..256 {
    count = all.count(other => other == id)
    expect tally.has(id) == (count > 0) and repeats.ids.has(u32(id)) == (count > 1)
    expect repeats.position(u32(id)).map(at => Int(at)) == repeats.ids.find(u32(id))
  }
}
