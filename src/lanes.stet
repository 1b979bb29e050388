// Prices hundreds of captures in one trace, for graphs in which their traces are large and all
// differ. Each capture has a *lane*, which is a bit in a mask that flows down through the parts.
import masks
import parallel
import ./history { History, Rank, never_kept }
import ./objects { ByteCount }

const word_count = 4
const lane_count = 64 * word_count
type Mask = [u64; word_count]

// Each worker has a mask for every part, so more of them would take more memory. Three is also what
// four cores have to spare while one of them saves the lists.
const worker_count = 3

// The size of the parts that each of these captures would have added at its turn. It's quickest if
// captures that need the same parts are next to each other.
pub fn shared_costs(past: History, ranks: [Rank]) -> List<(Rank, ByteCount)> {
  batch_count = ranks.size.ceil_div(lane_count)
  parallel
    .filled_by(min(worker_count, batch_count), worker => {
      var sweeper = Sweeper(past.parts.size), costs = List<(Rank, ByteCount)>()
      for number in worker..batch_count by worker_count {
        batch = ranks.chunk_up_to(number, lane_count).sorted()
        sweeper.sweep(past, batch)
        sweeper.take_costs(batch, edit costs)
      }

      costs
    })
    .flatten()
}

// One for each value of a byte. The rest keeps the same value's sums from sharing a cache set.
type Sums = [Int; 264]

// All of this is zero between batches.
type Sweeper {
  // For each part, the lanes that have reached it, and a bit that says whether any has.
  reached_by: List<Mask>,
  is_pending: List<u64>,

  // For each byte of a mask and each of its values, the size of the parts whose masks had that. So
  // one addition charges eight lanes.
  sums: List<Sums>,
}

fn Sweeper.new(part_count: Size) -> Sweeper {
  Sweeper {
    reached_by: List.filled(part_count, [u64(0); word_count]),
    is_pending: List.filled(part_count.ceil_div(64), u64(0)),
    sums: List.filled(lane_count / 8, [0; 264]),
  }
}

// The batch is in order of rank. A part only needs later ones, so its mask is whole by its turn.
simd fn Sweeper.sweep(edit self, past: History, batch: [Rank]) {
  edit reached_by = @reached_by[..]
  edit is_pending = @is_pending[..]
  edit sums = @sums[..lane_count / 8]
  for lane, rank in batch {
    for root in past.bundled.roots(rank) {
      id = past.part_of[root]
      reached_by[id][lane / 64] |= u64(1) << (lane % 64)
      is_pending[id / 64] |= u64(1) << (id % 64)
    }
  }

  for block in 0..is_pending.size {
    each_pending(is_pending, block + 3, id => past.parts.prefetch(id))
    each_pending(is_pending, block + 2, id => past.needs_of(id).prefetch(0))
    each_pending(is_pending, block + 1, id => {
      reached_by.prefetch(id)
      for needed in past.needs_of(id) { reached_by.prefetch(needed) }
    })

    while is_pending[block] != 0 {
      id = 64 * block + masks.first_set_bit(is_pending[block])
      is_pending[block] = masks.clear_first_set_bit(is_pending[block])
      var mask = replace(edit reached_by[id], [u64(0); word_count])
      kept_at = past.parts[id].kept_at
      if kept_at != never_kept {
        keep_first_lanes(edit mask, batch.partition_point(rank => rank <= kept_at))
        if mask == [u64(0); word_count] { continue }
      }

      for needed in past.needs_of(id) {
        edit below = reached_by[needed]
        for k in 0..word_count { below[k] |= mask[k] }
        is_pending[needed / 64] |= u64(1) << (needed % 64)
      }

      charge(edit sums, mask, past.parts[id].size)
    }
  }
}

inline fn each_pending(is_pending: [u64], block: Int, visit: fn(Int)) {
  var rest = is_pending.get(block) else return
  while rest != 0 {
    visit(64 * block + masks.first_set_bit(rest))
    rest = masks.clear_first_set_bit(rest)
  }
}

inline fn keep_first_lanes(edit mask: Mask, count: Int) {
  for k in 0..word_count {
    if count < 64 * (k + 1) { mask[k] &= (u64(1) << max(count - 64 * k, 0)) - 1 }
  }
}

inline fn charge(edit sums: [Sums], mask: Mask, size: ByteCount) {
  require sums.size == lane_count / 8

  for k in 0..word_count {
    word = mask[k]
    if word == 0 { continue }
    for byte in 0..8 { sums[8 * k + byte][u8.wrap(word >> (8 * byte))] += size }
  }
}

fn Sweeper.take_costs(edit self, batch: [Rank], edit costs: List<(Rank, ByteCount)>) {
  for byte in 0..batch.size.ceil_div(8) {
    edit sums = @sums[byte]

    // The top lane is charged for the upper half of the values, which is then folded into the
    // lower.
    for bit, rank in reverse batch.chunk_up_to(byte, 8) {
      half = 1 << bit
      costs.push((rank, sums[half..2 * half].sum()))
      for value in 0..half { sums[value] += replace(edit sums[half + value], 0) }
    }

    sums[0] = 0
  }
}
