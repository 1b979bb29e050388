// Finds which ids come up once or more in a long job, on several cores.
import parallel
import ./web { are_distinct, is_listed }

// Each worker has a tally of its own, so more of them would cost more to add together.
pub const worker_count = 4

// A bit for each of 64 ids.
type Word { once: u64 = 0, twice: u64 = 0 }
  claim @twice & ~@once == 0

spec fn Word.count(self, bit: Int) -> Int { Int(has_bit(@once, bit)) + Int(has_bit(@twice, bit)) }

inline fn Word.plus(self, other: Word) -> Word {
  claim every bit in 0..64 { result.count(bit) == min(@count(bit) + other.count(bit), 2) }

  Word { once: @once | other.once, twice: @twice | other.twice | (@once & other.once) }
}

inline fn Word.only(bit: u32) -> Word {
  require bit < 64
  claim every other in 0..64 { result.count(other) == Int(other == bit) }

  Word { once: u64(1) << bit }
}

pub type Tally { words: List<Word> }

// How many times the id has come up, but no more than 2.
pub spec fn Tally.count(self, id: Int) -> Int {
  claim 0 <= result <= 2

  if 0 <= id < 64 * @words.size { @words[id / 64].count(id % 64) } else { 0 }
}

// It has room for the ids below `limit`.
pub fn Tally.new(limit: Size) -> Tally {
  claim every id: Int { result.count(id) == 0 }

  Tally { words: List.filled(limit.ceil_div(64), Word {}) }
}

// Counts the ids in both lists.
pub fn Tally.of(limit: Size, one: [u32], other: [u32]) -> Tally {
  claim every id: u32 {
    result.count(id) == min(one.count_of(id) + other.count_of(id), 2)
  }

  tallies = parallel.filled_by(worker_count, worker => {
    var tally = Tally(limit)
    tally.add_all(share_of(worker, one))
    tally.add_all(share_of(worker, other))
    tally
  })

  proof shares_add_up(one)
  proof shares_add_up(other)
  Tally.sum(tallies)
}

fn share_of(worker: Int, ids: [u32]) -> [u32] {
  require 0 <= worker < worker_count

  ids[ids.size * worker / worker_count..ids.size * (worker + 1) / worker_count]
}

proof fn shares_add_up(ids: [u32]) {
  claim every id: u32 {
    ids.count_of(id)
      == share_of(0, ids).count_of(id)
        + share_of(1, ids).count_of(id)
        + share_of(2, ids).count_of(id)
        + share_of(3, ids).count_of(id)
  }
}

// Adds up the workers' tallies.
pub fn Tally.sum(take tallies: List<Tally>) -> Tally {
  require tallies.size == worker_count
  claim every id: Int {
    result.count(id) == min(
      tallies[0].count(id) + tallies[1].count(id) + tallies[2].count(id) + tallies[3].count(id),
      2,
    )
  }

  var total = tallies.remove(0)
  total.add_tally(tallies[0])
  total.add_tally(tallies[1])
  total.add_tally(tallies[2])
  total
}

fn Tally.add_tally(edit self, other: Tally) {
  require @words.size == other.words.size
  claim every id: Int { @count(id) == min((old self).count(id) + other.count(id), 2) }

  for at, edit word in @words { word = word.plus(other.words[at]) }
}

pub inline fn Tally.add(edit self, id: u32) {
  claim every other: Int {
    @count(other) == min((old self).count(other) + Int(other == id), 2)
  }

  @words[id / 64] = @words[id / 64].plus(Word.only(id % 64))
}

fn Tally.add_all(edit self, ids: [u32]) {
  claim every id: u32 {
    @count(id) == min((old self).count(id) + ids.count_of(id), 2)
  }

  for id in ids { @add(id) }
}

pub inline fn Tally.has(self, id: Size) -> Bool {
  claim result == (@count(id) > 0)

  (@words[id / 64].once >> (id % 64)) & 1 == 1
}

// The *shared* ids, which came up more than once, numbered in ascending order.
pub fn Tally.shared_ids(self) -> SharedIds {
  claim every id: u32 { is_listed(id, result.ids) == (@count(id) == 2) }

  var found = SharedIds {}
  for at, word in @words {
    invariant found.words.size == 2 * at
    invariant every id: u32 {
      is_shared(found.words, id) == (id < 64 * at and @count(id) == 2)
    }

    (low, high) = word.shared_halves()
    found.add_word(low)
    found.add_word(high)
  }

  found
}

inline fn Word.shared_halves(self) -> (u32, u32) {
  claim every bit in 0..32 {
    has_bit32(result.0, bit) == (@count(bit) == 2)
      and has_bit32(result.1, bit) == (@count(32 + bit) == 2)
  }

  (u32.wrap(@twice), u32(@twice >> 32))
}

type SharedWord { bits: u32, count_before: u32 }

pub type SharedIds { pub readonly ids: List<u32> = [], words: List<SharedWord> = [] }
  claim are_numbered(@ids, @words, 32 * @words.size)

spec fn is_shared(words: [SharedWord], id: Int) -> Bool {
  0 <= id < 32 * words.size and has_bit32(words[id / 32].bits, id % 32)
}

spec fn bits_below(bits: u32, end: Int) -> Int {
  range_list(0, end).count(bit => has_bit32(bits, bit))
}

spec fn place_of(words: [SharedWord], id: Int) -> Int {
  word = words.get(id / 32) else return 0
  word.count_before + bits_below(word.bits, id % 32)
}

// Whether `ids` has just the shared ones below `end`, each in the place that its word gives.
spec fn are_numbered(ids: [u32], words: [SharedWord], end: Int) -> Bool {
  (every at, id in ids {
    id < end and is_shared(words, id) and place_of(words, id) == at
  })
    and every id in 0..end {
      if is_shared(words, id) {
        0 <= place_of(words, id) < ids.size and ids[place_of(words, id)] == id
      }
    }
}

inline fn SharedIds.add_word(edit self, bits: u32) {
  claim @words.size == old @words.size + 1
  claim every id: u32 {
    is_shared(@words, id)
      == if id / 32 == old @words.size {
        has_bit32(bits, id % 32)
      } else {
        is_shared(old @words, id)
      }
  }

  first = 32 * @words.size
  @words.push(SharedWord { bits, count_before: u32(@ids.size) })
  var rest = bits
  spec var next = 0
  while rest != 0 {
    invariant 0 <= next <= 32 and are_numbered(@ids, @words, first + next)
    invariant @ids.size == old @ids.size + bits_below(bits, next)
    invariant every bit in 0..32 {
      has_bit32(rest, bit) == (bit >= next and has_bit32(bits, bit))
    }

    bit = take_lowest(edit rest)
    proof range_list_join(0, next, bit)
    prove bits_below(bits, bit) == bits_below(bits, next)
    @ids.push(u32(first + bit))
    spec next = bit + 1
  }
}

inline fn take_lowest(edit bits: u32) -> Int {
  require bits != 0
  claim 0 <= result < 32 and has_bit32(old bits, result)
  claim every bit in 0..32 {
    has_bit32(bits, bit) == (bit > result and has_bit32(old bits, bit))
  }

  claim every bit in 0..result { not has_bit32(old bits, bit) }

  lowest = bits.trailing_zeros()
  bits &= bits - 1
  lowest
}

// Where this id is in `ids`.
pub inline fn SharedIds.position(self, id: u32) -> u32? {
  claim if result is some(at) { @ids.get(at) == id } else { not is_listed(id, @ids) }

  word = @words[id / 32]
  bit = u32(1) << (id % 32)
  if word.bits & bit == 0 { return none }
  proof counts_bits_below(word.bits, id % 32)
  word.count_before + u32((word.bits & (bit - 1)).count_ones())
}

proof fn counts_bits_below(bits: u32, end: u32) {
  require end < 32
  decreases end
  claim (bits & ((u32(1) << end) - 1)).count_ones() == bits_below(bits, end)

  if end > 0 {
    counts_bits_below(bits, end - 1)
    counts_one_more(bits, end - 1)
  }
}

proof fn counts_one_more(bits: u32, bit: u32) {
  require bit < 31
  claim (bits & ((u32(1) << (bit + 1)) - 1)).count_ones()
    == (bits & ((u32(1) << bit) - 1)).count_ones() + Int(has_bit32(bits, bit))
}

pub proof fn SharedIds.has_each_once(self) { claim are_distinct(@ids) }
