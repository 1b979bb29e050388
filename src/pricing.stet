// Works out what rejected captures would have added, without retracing their large shared parts.
//
// Captures are sorted by the two largest parts that they need. Those stay marked, with their costs
// remembered, for all of the captures that share them, so each capture only traces the rest. If
// that still takes long, it's left for lanes.stet.
import parallel
import ./history { History, Rank, never_kept }
import ./lanes
import ./objects { ByteCount }
import ./outline { PartId, no_part }
import ./rows { Rows }

// These affect time, and never a result. A step is a reference that a trace follows.
pub data Tuning {
  // A part with less heft than this is quicker to trace again than to sort by.
  min_heft: Int = 16,

  // A trace gives up after this many steps, unless it's shared by `min_sharers` captures.
  max_steps: Int = 128,
  min_sharers: Size = 64,

  // The captures are split into this many jobs at most, for the cores to share.
  job_count: Size = 16,
}

// A capture, and the largest two of its parts, each of which may be `no_part`.
type Request { largest: [PartId; 2], rank: Rank }

// For each rank, what that capture would have added at its turn if it `is_wanted`, or else 0.
pub fn extra_costs(past: History, is_wanted: [Bool], tuning: Tuning) -> List<ByteCount> {
  requests = sorted_requests(past, is_wanted, tuning)
  job_size = max(requests.size.ceil_div(tuning.job_count), 1)
  outcomes = parallel.map(requests.chunks(job_size).list(), job => trace_each(past, job, tuning))

  var costs = List<ByteCount>.filled(is_wanted.size, 0), unfinished = List<Rank>()
  for outcome in outcomes {
    for (rank, bytes) in outcome.costs { costs[rank] = bytes }
    unfinished.extend(outcome.unfinished)
  }

  for (rank, bytes) in lanes.shared_costs(past, unfinished) { costs[rank] = bytes }
  costs.parallel_each((rank, edit cost) => {
    if is_wanted[rank] { cost += past.bundled.own_bytes(rank) }
  })

  costs
}

// Sorts them by their largest parts, with a counting sort for the first.
fn sorted_requests(past: History, is_wanted: [Bool], tuning: Tuning) -> List<Request> {
  hefts = hefts_of(past)
  is_large = past.part_of.map(id => hefts[id] >= tuning.min_heft)
  largest = parallel.filled_by(is_wanted.size, rank => {
    if is_wanted[rank] { largest_roots(past, u32(rank), is_large, hefts) } else { [no_part; 2] }
  })

  var starts = List.filled(past.parts.size + 1, u32(0))
  for rank, heads in largest { starts[heads[0] + 1] += u32(is_wanted[rank]) }
  for id in 0..past.parts.size { starts[id + 1] += starts[id] }

  var requests = List.filled(starts[past.parts.size], Request { largest: [no_part; 2], rank: 0 })
  for rank, heads in largest {
    if not is_wanted[rank] { continue }
    requests[starts[heads[0]]] = Request { largest: heads, rank: u32(rank) }
    starts[heads[0]] += 1
  }

  var start: u32 = 0
  for end in starts {
    if not requests[start..end].is_sorted_by(request => request.largest[1]) {
      requests[start..end].sort_by_int(request => request.largest[1])
    }

    start = end
  }

  requests
}

// A part's *heft* is how many steps a trace from it would take if it had no marks, up to a limit.
fn hefts_of(past: History) -> List<u32> {
  var hefts = List.filled(past.parts.size - 1, u32(0))
  for id in reverse 0..hefts.size {
    hefts[id] = u32.of(past.needs_of(id).sum(needed => 1 + Int(hefts[needed]))) else u32.max_value()
  }

  hefts
}

// `is_large` has a flag for each bundle. Of two parts with the same heft, the outer one is first.
inline fn largest_roots(past: History, rank: Rank, is_large: [Bool], hefts: [u32]) -> [PartId; 2] {
  var first = no_part, second = no_part
  for root in past.bundled.roots(rank) {
    if not is_large[root] { continue }
    id = past.part_of[root]
    if id == first or not past.is_unkept(id, rank) { continue }
    if (hefts[id], first) > (hefts[first], id) {
      (first, second) = (id, first)
    } else if (hefts[id], second) > (hefts[second], id) {
      second = id
    }
  }

  [first, second]
}

// `costs` leave out each capture's own objects.
type Outcome { costs: List<(Rank, ByteCount)> = [], unfinished: List<Rank> = [], steps: Int = 0 }

fn trace_each(past: History, requests: [Request], tuning: Tuning) -> Outcome {
  var tracer = Tracer { past, is_marked: List.filled(past.parts.size, false) }, outcome = Outcome {}
  for first in 0..requests.size by batch_size {
    batch = requests[first..].first_items(batch_size)
    roots = fetch_roots(past, batch)
    for id in roots.ids { tracer.is_marked.prefetch(id) }
    for at, request in batch {
      if tracer.cost(requests[first + at..], roots.at(at), tuning) is some(bytes) {
        outcome.costs.push((request.rank, bytes))
      } else {
        outcome.unfinished.push(request.rank)
      }
    }
  }

  Outcome { ..outcome, steps: tracer.steps }
}

const batch_size = 256

// The parts that each capture starts from. Those are scattered, so each step of finding them is
// taken for the whole batch, which lets its cache misses overlap.
fn fetch_roots(past: History, batch: [Request]) -> Rows {
  slices = batch.map(request => past.bundled.roots(request.rank))
  for roots in slices { roots.prefetch(0) }

  var ids = List<u32>()
  ends = slices.map(roots => {
    ids.extend(roots)
    ids.size
  })

  for edit id in ids { id = past.part_of[id] }
  for id in ids {
    past.parts.prefetch(id)
    past.parts.prefetch(Int(id) + 1)
  }

  var found = Rows()
  found.add_rows(ends, ids)
  found
}

// What the trace of one large part added to the layers below it.
type Layer {
  head: PartId,
  trail_start: Size,

  // In order, each turn at which some of it was kept, and how much of it wasn't before then.
  unkept_until: List<(Rank, ByteCount)>,
}

fn Layer.cost_at(self, rank: Rank) -> ByteCount {
  @unkept_until[@unkept_until.partition_point(entry => entry.0 < rank)].1
}

// The trail has the marked parts, with those of the lowest layer first.
type Tracer {
  past: read History,
  is_marked: List<Bool>,
  trail: List<PartId> = [],
  layers: List<Layer> = [],
  steps: Int = 0,
}

// The size of the parts that the first of these would have added, or none if that takes too long.
fn Tracer.cost(edit self, upcoming: [Request], roots: [PartId], tuning: Tuning) -> ByteCount? {
  Request { largest, rank } = upcoming[0]
  for depth, head in largest {
    if @layers.get(depth)?.head == head { continue }
    is_common = upcoming.get(tuning.min_sharers) is some(later)
      and later.largest[..=depth] == largest[..=depth]
    if not @set_layer(depth, head, if is_common { Int.max_value() } else { tuning.max_steps }) {
      return none
    }
  }

  start = @trail.size
  for id in roots {
    if @past.is_unkept(id, rank) { @mark(id) }
  }

  is_finished = @trace(start, rank, tuning.max_steps)
  bytes = @trail[start..].sum(id => @past.parts[id].size)
  @roll_back(start)
  if is_finished { bytes + @layers.sum(layer => layer.cost_at(rank)) } else { none }
}

// Replaces the layers from this depth up, or only removes them and returns false.
fn Tracer.set_layer(edit self, depth: Size, head: PartId, max_steps: Int) -> Bool {
  if depth < @layers.size { @roll_back(@layers[depth].trail_start) }
  @layers.truncate(depth)

  // A layer serves captures of any rank, so it's traced as at the first turn.
  trail_start = @trail.size
  @mark(head)
  if not @trace(trail_start, 0, max_steps) {
    @roll_back(trail_start)
    return false
  }

  var unkept_until = List<(Rank, ByteCount)>(), unkept = 0
  for id in @trail[trail_start..] {
    found = @past.parts[id]
    if found.kept_at == never_kept {
      unkept += found.size
    } else {
      unkept_until.push((found.kept_at, found.size))
    }
  }

  unkept_until.sort_by_int(entry => entry.0)
  unkept_until.push((never_kept, unkept))
  for at in reverse 1..unkept_until.size { unkept_until[at - 1].1 += unkept_until[at].1 }
  @layers.push(Layer { head, trail_start, unkept_until })
  true
}

// Marks what the trail needs from `start` on, apart from what was kept before this rank's turn.
// Returns false if it gave up.
inline fn Tracer.trace(edit self, start: Size, rank: Rank, max_steps: Int) -> Bool {
  past = @past
  steps_before = @steps
  var scanned = start
  while scanned < @trail.size {
    id = @trail[scanned]
    scanned += 1
    needs = past.needs_of(id)
    if @steps - steps_before + needs.size > max_steps { return false }
    @steps += needs.size
    for needed in needs {
      if past.is_unkept(needed, rank) { @mark(needed) }
    }
  }

  true
}

inline fn Tracer.mark(edit self, id: PartId) {
  if not replace(edit @is_marked[id], true) { @trail.push(id) }
}

inline fn Tracer.roll_back(edit self, trail_size: Size) {
  for id in @trail[trail_size..] { @is_marked[id] = false }
  @trail.truncate(trail_size)
}
