// Prices hundreds of captures in one trace, for graphs in which their traces are large and all
// differ. Each capture has a *lane*, which is a bit in a mask that flows down through the parts.
import masks
import parallel
import ./history { History, Rank, never_kept }
import ./objects { ByteCount }

part proofs/lanes

const word_count = 4
pub const lane_count = 64 * word_count
type Mask = [u64; word_count]
const no_lanes: Mask = [0; word_count]

// Each worker has a mask for every part, so more of them would take more memory. Three is also what
// four cores have to spare while one of them saves the lists.
const worker_count = 3

// The size of the parts that each of these captures would have added at its turn. It's quickest if
// captures that need the same parts are next to each other.
pub fn shared_costs(past: History, ranks: [Rank]) -> List<(Rank, ByteCount)> {
  require ranks.all(rank => rank < past.bundled.capture_count)
  claim past.has_costs(result)

  batch_count = ranks.size.ceil_div(lane_count)
  parallel
    .filled_by(min(worker_count, batch_count), worker => share_of(worker, past, ranks))
    .flatten()
}

fn share_of(worker: Int, past: History, ranks: [Rank]) -> List<(Rank, ByteCount)> {
  proved require every rank in ranks { rank < past.bundled.capture_count }
  claim past.has_costs(result)

  var sweeper = Sweeper(past), costs = List<(Rank, ByteCount)>()
  for number in worker..ranks.size.ceil_div(lane_count) by worker_count {
    batch = ranks.chunk_up_to(number, lane_count).sorted()
    sweeper.sweep(past, batch)
    sweeper.take_costs(batch, edit costs)
  }

  costs
}

// One for each value of a byte. The rest keeps the same value's sums from sharing a cache set.
type Sums = [Int; 264]
const no_sums: Sums = [0; 264]

// All of this is zero between batches.
type Sweeper {
  // For each part, the lanes that have reached it, and a bit that says whether any has.
  reached_by: List<Mask>,
  is_pending: List<u64>,

  // For each byte of a mask and each of its values, the size of the parts whose masks had that. So
  // one addition charges eight lanes.
  sums: List<Sums>,
}

fn Sweeper.new(past: History) -> Sweeper {
  claim result.is_clear(past)

  part_count = past.parts.size - 1
  Sweeper {
    reached_by: List.filled(part_count, no_lanes),
    is_pending: List.filled(part_count.ceil_div(64), u64(0)),
    sums: List.filled(lane_count / 8, no_sums),
  }
}

// The batch is in order of rank. A part only needs later ones, so its mask is whole by its turn.
simd fn Sweeper.sweep(edit self, past: History, batch: [Rank]) {
  proved require @is_clear(past) and is_batch(past, batch)
  claim @has_no_lanes(past)
  claim every lane, rank in batch { charged(@sums, lane) == past.cost(rank) }

  edit reached_by = @reached_by[..]
  edit is_pending = @is_pending[..]
  edit sums = @sums[..]
  mark_roots(past, batch, edit reached_by, edit is_pending)
  for block in 0..is_pending.size {
    invariant is_charged_to(64 * block, past, batch, sums)

    each_pending(is_pending, block + 3, id => past.parts.prefetch(id))
    each_pending(is_pending, block + 2, id => past.needs_of(id).prefetch(0))
    each_pending(is_pending, block + 1, id => {
      reached_by.prefetch(id)
      for needed in past.needs_of(id) { reached_by.prefetch(needed) }
    })

    spec var next = 64 * block
    while is_pending[block] != 0 {
      invariant sums.size == lane_count / 8 and 64 * block <= next <= 64 * block + 64

      // The parts before `next` have passed their masks down.
      invariant is_swept_to(next, past, batch, reached_by, is_pending)

      // They've been charged too, and none of them is still pending.
      invariant is_charged_to(next, past, batch, sums)
      invariant every done in 64 * block..next { not is_set(is_pending, done) }

      spec was_pending = is_pending
      id = take_first(edit is_pending, block)
      proof skips_to(next, id, past, batch, reached_by, was_pending, sums)
      mask = pass_down(id, past, batch, edit reached_by, edit is_pending, proof_only(was_pending))
      spec uncharged = sums
      charge(edit sums, mask, past.parts[id].size)
      proof charges_one_more(id, past, batch, mask, uncharged, sums)
      spec next = id + 1
    }

    proof skips_to(next, 64 * block + 64, past, batch, reached_by, is_pending, sums)
  }

  proof charges_in_full(64 * is_pending.size, past, batch, sums)
}

inline fn mark_roots(
  past: History,
  batch: [Rank],
  edit reached_by: [Mask],
  edit is_pending: [u64],
) {
  proved require is_batch(past, batch) and are_clear(past, reached_by, is_pending)
  claim is_swept_to(0, past, batch, reached_by, is_pending)

  for lane, rank in batch {
    invariant has_true_lanes(0, past, batch, reached_by, is_pending)

    roots = past.bundled.roots(rank)
    for at, root in roots {
      invariant has_true_lanes(0, past, batch, reached_by, is_pending)
      invariant every done in 0..lane {
        have_lane(past.demand.captures[batch[done]], reached_by, done)
      }

      invariant have_lane(past.demand.captures[rank][..at], reached_by, lane)

      id = past.part_of[root]

      add_lane(edit reached_by[id], lane)
      set_bit(edit is_pending, id)
    }
  }

  prove every lane, rank in batch {
    every id, mask in reached_by {
      if past.owes(rank, id) { has_lane(mask, lane) or has_owed_user(0, past, rank, id) }
    }
  } by {
    past.owes_by_way_of(rank, id)
  }
}

// Takes the part's mask, and returns the lanes that owe it, which reach all that it needs.
inline fn pass_down(
  id: Size,
  past: History,
  batch: [Rank],
  edit reached_by: [Mask],
  edit is_pending: [u64],
  was_pending: ProofOnly<List<u64>>,
) -> Mask {
  proved require is_batch(past, batch) and is_swept_to(id, past, batch, reached_by, was_pending)
  proved require is_pending.size == was_pending.size
  proved require every later in id + 1..reached_by.size {
    is_set(is_pending, later) == is_set(was_pending, later)
  }

  claim id < reached_by.size and is_swept_to(id + 1, past, batch, reached_by, is_pending)
  claim every lane, rank in batch { has_lane(result, lane) == past.owes(rank, id) }
  claim every done in 0..id + 1 { is_set(is_pending, done) == is_set(old is_pending, done) }

  var mask = replace(edit reached_by[id], no_lanes)
  proof no_lanes_has_none()
  kept_at = past.parts[id].kept_at
  if kept_at != never_kept {
    keep_first_lanes(edit mask, batch.partition_point(rank => rank <= kept_at))
  }

  prove every lane in 0..lane_count {
    has_lane(mask, lane) == (lane < batch.size and past.owes(batch[lane], id))
  }

  if mask == no_lanes { return mask }
  spec before = reached_by
  needs = past.needs_of(id)
  for at, needed in needs {
    invariant has_true_lanes(id + 1, past, batch, reached_by, is_pending)
    invariant every other, was in before {
      every lane in 0..lane_count {
        if has_lane(was, lane) { has_lane(reached_by[other], lane) }
      }
    }

    invariant every lane in 0..lane_count {
      if has_lane(mask, lane) { have_lane(needs[..at], reached_by, lane) }
    }

    prove if needed < reached_by.size { past.demand.web.names(id, needed) and id < needed }
    prove every lane, rank in batch {
      if needed < reached_by.size and has_lane(mask, lane) { past.demand.needs(rank, needed) }
    }

    add_lanes(edit reached_by[needed], mask)
    set_bit(edit is_pending, needed)
  }

  mask
}

inline fn set_bit(edit words: [u64], id: u32) {
  claim every other in 0..64 * words.size {
    is_set(words, other) == (is_set(old words, other) or other == id)
  }

  words[id / 64] |= u64(1) << (id % 64)
}

// Clears the first bit that's set in this word, and returns its position among all the words.
inline fn take_first(edit words: [u64], block: Size) -> Size {
  require block < words.size and words[block] != 0
  claim 64 * block <= result < 64 * block + 64 and is_set(old words, result)
  claim every other in 64 * block..result { not is_set(old words, other) }
  claim every other in 0..64 * words.size {
    is_set(words, other) == (is_set(old words, other) and other != result)
  }

  id = 64 * block + masks.first_set_bit(words[block])
  words[block] = masks.clear_first_set_bit(words[block])
  id
}

inline fn add_lane(edit mask: Mask, lane: Size) {
  claim every other in 0..lane_count {
    has_lane(mask, other) == (has_lane(old mask, other) or other == lane)
  }

  mask[lane / 64] |= u64(1) << (lane % 64)
}

inline fn add_lanes(edit mask: Mask, more: Mask) {
  claim every lane in 0..lane_count {
    has_lane(mask, lane) == (has_lane(old mask, lane) or has_lane(more, lane))
  }

  for k in 0..word_count { mask[k] |= more[k] }
}

inline fn each_pending(is_pending: [u64], block: Int, visit: fn(Int)) {
  var rest = is_pending.get(block) else return
  while rest != 0 {
    visit(64 * block + masks.first_set_bit(rest))
    rest = masks.clear_first_set_bit(rest)
  }
}

inline fn keep_first_lanes(edit mask: Mask, count: Int) {
  claim every lane in 0..lane_count {
    has_lane(mask, lane) == (has_lane(old mask, lane) and lane < count)
  }

  for k in 0..word_count { mask[k] = first_bits(mask[k], count - 64 * k) }
}

inline fn first_bits(word: u64, count: Int) -> u64 {
  claim every bit in 0..64 { has_bit(result, bit) == (has_bit(word, bit) and bit < count) }

  if count < 64 { word & ((u64(1) << max(count, 0)) - 1) } else { word }
}

inline fn charge(edit sums: [Sums], mask: Mask, size: ByteCount) {
  require sums.size == lane_count / 8
  claim every lane in 0..lane_count {
    charged(sums, lane) == charged(old sums, lane) + if has_lane(mask, lane) { size } else { 0 }
  }

  for k in 0..word_count {
    invariant is_charged_for(64 * k, mask, size, old sums, sums)

    word = mask[k]
    if word == 0 { continue }
    for byte in 0..8 {
      invariant is_charged_for(64 * k + 8 * byte, mask, size, old sums, sums)

      value = byte_of(word, byte)
      add_to(edit sums[8 * k + byte], value, size)
    }
  }
}

inline fn byte_of(word: u64, byte: Int) -> u8 {
  require 0 <= byte < 8
  claim every bit in 0..8 { has_bit(result, bit) == has_bit(word, 8 * byte + bit) }

  u8.wrap(word >> (8 * byte))
}

inline fn add_to(edit sums: Sums, value: u8, size: ByteCount) {
  claim every bit in 0..8 {
    total_with(bit, sums, 256)
      == total_with(bit, old sums, 256) + if has_bit(value, bit) { size } else { 0 }
  }

  sums[value] += size
  prove every bit in 0..8 {
    total_with(bit, sums, 256)
      == total_with(bit, old sums, 256) + if has_bit(value, bit) { size } else { 0 }
  } by {
    sum_differs_at(
      range_list(0, 256),
      value,
      other => term(bit, sums, other),
      other => term(bit, old sums, other),
    )
  }
}

fn Sweeper.take_costs(edit self, batch: [Rank], edit costs: List<(Rank, ByteCount)>) {
  proved require @sums.size == lane_count / 8
  claim @reached_by == old @reached_by and @is_pending == old @is_pending and is_uncharged(@sums)
  claim adds_charges(old costs, costs, batch, old @sums)

  for byte in 0..@sums.size {
    var sums = replace(edit @sums[byte], no_sums)
    for bit in reverse 0..8 {
      invariant every lower in 0..bit {
        total_with(lower, sums, 1 << bit) == charged(old @sums, 8 * byte + lower)
      }

      cost = fold_top_half(edit sums, bit)
      if batch.get(8 * byte + bit) is some(rank) { costs.push((rank, cost)) }
    }
  }
}

// The top lane is charged for the upper half of the values, which is then folded into the lower.
inline fn fold_top_half(edit sums: Sums, bit: Int) -> Int {
  require 0 <= bit < 8
  claim result == total_with(bit, old sums, 2 << bit)
  claim every lower in 0..bit {
    total_with(lower, sums, 1 << bit) == total_with(lower, old sums, 2 << bit)
  }

  half = 1 << bit
  var top = 0
  for value in 0..half {
    invariant total_with(bit, old sums, half + value) == top

    top += sums[half + value]
    sums[value] += sums[half + value]
  }

  prove every lower in 0..bit {
    total_with(lower, sums, half) == total_with(lower, old sums, 2 * half)
  } by {
    folding_keeps_totals(old sums, sums, bit, lower, half)
  }

  top
}
