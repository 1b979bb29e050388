// What holds during a sweep.
part of lanes

spec fn is_set(words: [u64], id: Int) -> Bool {
  0 <= id < 64 * words.size and has_bit(words[id / 64], id % 64)
}

spec fn has_lane(mask: Mask, lane: Int) -> Bool {
  opaque
  0 <= lane < lane_count and has_bit(mask[lane / 64], lane % 64)
}

spec fn have_lane(ids: [u32], reached_by: [Mask], lane: Int) -> Bool {
  every id in ids { id < reached_by.size and has_lane(reached_by[id], lane) }
}

proof fn no_lanes_has_none() {
  claim every lane in 0..lane_count { not has_lane(no_lanes, lane) }
}

spec fn term(bit: Int, sums: Sums, value: Int) -> Int {
  if 0 <= value < 256 and has_bit(u64(value), bit) { sums[value] } else { 0 }
}

// The sums of the values below `end` that have this bit.
spec fn total_with(bit: Int, sums: Sums, end: Int) -> Int {
  range_list(0, end).sum(value => term(bit, sums, value))
}

spec fn charged(sums: [Sums], lane: Int) -> Int {
  if 0 <= lane < 8 * sums.size { total_with(lane % 8, sums[lane / 8], 256) } else { 0 }
}

spec fn is_uncharged(sums: [Sums]) -> Bool {
  sums.size == lane_count / 8 and every row in sums { row == no_sums }
}

// Whether the mask's lanes below `end` have been charged `size` more, and no others have.
spec fn is_charged_for(end: Int, mask: Mask, size: Int, before: [Sums], after: [Sums]) -> Bool {
  every lane in 0..lane_count {
    charged(after, lane)
      == charged(before, lane) + if lane < end and has_lane(mask, lane) { size } else { 0 }
  }
}

// Whether each cost that's new is what its capture's lane was charged.
spec fn adds_charges(
  before: [(Rank, ByteCount)],
  after: [(Rank, ByteCount)],
  batch: [Rank],
  sums: [Sums],
) -> Bool {
  before.is_prefix_of(after) and every at in before.size..after.size {
    any lane in 0..batch.size {
      after[at].0 == batch[lane] and after[at].1 == charged(sums, lane)
    }
  }
}

proof fn halves_agree(value: u8, bit: Int) {
  require 0 <= bit < 8, value < 1 << bit
  claim has_bit(u64(value + (1 << bit)), bit) and not has_bit(value, bit)
  claim every lower in 0..bit {
    has_bit(u64(value + (1 << bit)), lower) == has_bit(value, lower)
  }
}

proof fn folding_keeps_totals(before: Sums, after: Sums, bit: Int, lower: Int, count: Int) {
  spec half = 1 << bit

  require 0 <= lower < bit < 8, 0 <= count <= half
  require every value in 0..half { after[value] == before[value] + before[half + value] }
  decreases count

  claim total_with(lower, after, count) + total_with(lower, before, half)
    == total_with(lower, before, count) + total_with(lower, before, half + count)

  if count > 0 {
    folding_keeps_totals(before, after, bit, lower, count - 1)
    halves_agree(u8(count - 1), bit)
    prove term(lower, after, count - 1)
      == term(lower, before, count - 1) + term(lower, before, half + count - 1)
  }
}

spec fn are_clear(past: History, reached_by: [Mask], is_pending: [u64]) -> Bool {
  reached_by.size == past.kept_at.size
    and reached_by.size <= 64 * is_pending.size
    and every mask in reached_by {
      every lane in 0..lane_count { not has_lane(mask, lane) }
    }
}

spec fn Sweeper.has_no_lanes(self, past: History) -> Bool {
  are_clear(past, @reached_by, @is_pending) and @sums.size == lane_count / 8
}

spec fn Sweeper.is_clear(self, past: History) -> Bool {
  @has_no_lanes(past) and is_uncharged(@sums)
}

spec fn is_batch(past: History, batch: [Rank]) -> Bool {
  batch.size <= lane_count and every later, rank in batch {
    rank < past.bundled.capture_count and every earlier in 0..later { batch[earlier] <= rank }
  }
}

// Whether lanes have only reached parts that they need, which are pending and come from `next` on.
spec fn has_true_lanes(
  next: Int,
  past: History,
  batch: [Rank],
  reached_by: [Mask],
  is_pending: [u64],
) -> Bool {
  reached_by.size == past.kept_at.size
    and reached_by.size <= 64 * is_pending.size
    and every id, mask in reached_by {
      every lane in 0..lane_count {
        if has_lane(mask, lane) {
          id >= next
            and is_set(is_pending, id)
            and lane < batch.size
            and past.demand.needs(batch[lane], id)
        }
      }
    }
}

spec fn has_owed_user(next: Int, past: History, rank: Int, id: Int) -> Bool {
  any user in next..id { past.owes(rank, user) and past.demand.web.names(user, id) }
}

// Each part that a lane still owes has been reached, or will be from one that's still to come.
spec fn is_swept_to(
  next: Int,
  past: History,
  batch: [Rank],
  reached_by: [Mask],
  is_pending: [u64],
) -> Bool {
  has_true_lanes(next, past, batch, reached_by, is_pending) and every lane, rank in batch {
    every id, mask in reached_by {
      if id >= next and past.owes(rank, id) {
        has_lane(mask, lane) or has_owed_user(next, past, rank, id)
      }
    }
  }
}

spec fn owed_below(end: Int, past: History, rank: Int) -> Int {
  range_list(0, end).sum(id => if past.owes(rank, id) { past.demand.web.size_of(id) } else { 0 })
}

spec fn is_charged_to(next: Int, past: History, batch: [Rank], sums: [Sums]) -> Bool {
  every lane, rank in batch { charged(sums, lane) == owed_below(next, past, rank) }
}

// No lane owes the parts that come before the next pending one.
proof fn skips_to(
  next: Int,
  end: Int,
  past: History,
  batch: [Rank],
  reached_by: [Mask],
  is_pending: [u64],
  sums: [Sums],
) {
  require 0 <= next <= end, batch.size <= lane_count
  require is_swept_to(next, past, batch, reached_by, is_pending),
    is_charged_to(next, past, batch, sums)
  require every id in next..end { not is_set(is_pending, id) }
  decreases end - next
  claim is_swept_to(end, past, batch, reached_by, is_pending)
    and is_charged_to(end, past, batch, sums)

  if next < end {
    prove every rank in batch { not past.owes(rank, next) }
    skips_to(next + 1, end, past, batch, reached_by, is_pending, sums)
  }
}

proof fn charges_one_more(
  id: Int,
  past: History,
  batch: [Rank],
  mask: Mask,
  before: [Sums],
  after: [Sums],
) {
  require 0 <= id < past.kept_at.size,
    batch.size <= lane_count,
    is_charged_to(id, past, batch, before)
  require every lane, rank in batch { has_lane(mask, lane) == past.owes(rank, id) }
  require is_charged_for(lane_count, mask, past.parts[id].size, before, after)
  claim is_charged_to(id + 1, past, batch, after)
}

proof fn charges_in_full(end: Int, past: History, batch: [Rank], sums: [Sums]) {
  require end >= past.kept_at.size, is_charged_to(end, past, batch, sums)
  claim every lane, rank in batch { charged(sums, lane) == past.cost(rank) }

  range_list_join(0, past.kept_at.size, end)
}
