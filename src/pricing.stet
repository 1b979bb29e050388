// Works out what rejected captures would have added, without retracing their large shared parts.
//
// Captures are sorted by the two largest parts that they need. Those stay marked, with their costs
// remembered, for all of the captures that share them, so each capture only traces the rest. If
// that still takes long, it's left for lanes.stet.
import parallel
import ./history { History, Rank, never_kept }
import ./lanes
import ./objects { ByteCount }
import ./outline { PartId, no_part }

// These affect time, and never a result. A step is a reference that a trace follows.
pub data Tuning {
  // A part with less heft than this is quicker to trace again than to sort by.
  min_heft: Int = 16,

  // A trace gives up after this many steps, unless it's shared by `min_sharers` captures.
  max_steps: Int = 256,
  min_sharers: Size = 64,

  // The captures are split into this many jobs at most, for the cores to share.
  job_count: Size = 16,
}

// A capture, and the largest two of its parts, each of which may be `no_part`.
type Request { largest: [PartId; 2], rank: Rank }

// For each rank, what that capture would have added at its turn if it `is_wanted`, or else 0.
pub fn extra_costs(past: History, is_wanted: [Bool], tuning: Tuning) -> List<ByteCount> {
  requests = sorted_requests(past, is_wanted, tuning)
  job_size = max(requests.size.ceil_div(tuning.job_count), 1)
  outcomes = parallel.map(requests.chunks(job_size).list(), job => trace_each(past, job, tuning))

  var costs = List<ByteCount>.filled(is_wanted.size, 0), unfinished = List<Rank>()
  for outcome in outcomes {
    for (rank, bytes) in outcome.costs { costs[rank] = bytes }
    unfinished.extend(outcome.unfinished)
  }

  for (rank, bytes) in lanes.shared_costs(past, unfinished) { costs[rank] = bytes }
  costs.parallel_each((rank, edit cost) => {
    if is_wanted[rank] { cost += past.bundled.own_bytes(rank) }
  })

  costs
}

fn sorted_requests(past: History, is_wanted: [Bool], tuning: Tuning) -> List<Request> {
  var requests = List<Request>()
  for rank in 0..is_wanted.size {
    if is_wanted[rank] {
      requests.push(Request { largest: [no_part; 2], rank: u32(rank) })
    }
  }

  requests.parallel_each((_, edit request) => {
    request.largest = largest_roots(past, request.rank, tuning.min_heft)
  })

  parallel.sort_by_int(
    edit requests,
    request => (Int(request.largest[0]) << 32) | request.largest[1],
  )
  requests
}

fn largest_roots(past: History, rank: Rank, min_heft: Int) -> [PartId; 2] {
  var first = (u32(0), no_part), second = (u32(0), no_part)
  past.each_root(rank, id => {
    found = (past.parts[id].heft, id)
    if found.0 < min_heft { return }
    if found > first { (first, second) = (found, first) } else if found > second { second = found }
  })

  [first.1, second.1]
}

// `costs` leave out each capture's own objects.
type Outcome { costs: List<(Rank, ByteCount)> = [], unfinished: List<Rank> = [], steps: Int = 0 }

fn trace_each(past: History, requests: [Request], tuning: Tuning) -> Outcome {
  var tracer = Tracer { past, is_marked: List.filled(past.parts.size, false) }, outcome = Outcome {}
  for at, request in requests {
    if tracer.cost(requests[at..], tuning) is some(bytes) {
      outcome.costs.push((request.rank, bytes))
    } else {
      outcome.unfinished.push(request.rank)
    }
  }

  Outcome { ..outcome, steps: tracer.steps }
}

// What the trace of one large part added to the layers below it.
type Layer {
  head: PartId,
  trail_start: Size,

  // In order, each turn at which some of it was kept, and how much of it wasn't before then.
  unkept_until: List<(Rank, ByteCount)>,
}

fn Layer.cost_at(self, rank: Rank) -> ByteCount {
  @unkept_until[@unkept_until.partition_point(entry => entry.0 < rank)].1
}

// The trail has the marked parts, with those of the lowest layer first.
type Tracer {
  past: read History,
  is_marked: List<Bool>,
  trail: List<PartId> = [],
  layers: List<Layer> = [],
  steps: Int = 0,
}

// The size of the parts that the first of these would have added, or none if that takes too long.
fn Tracer.cost(edit self, upcoming: [Request], tuning: Tuning) -> ByteCount? {
  Request { largest, rank } = upcoming[0]
  for depth, head in largest {
    if @layers.get(depth)?.head == head { continue }
    is_common = upcoming.get(tuning.min_sharers) is some(later)
      and later.largest[..=depth] == largest[..=depth]
    if not @set_layer(depth, head, if is_common { Int.max_value() } else { tuning.max_steps }) {
      return none
    }
  }

  start = @trail.size
  past = @past
  past.each_root(rank, id => @mark(id))
  is_finished = @trace(start, rank, tuning.max_steps)
  bytes = @trail[start..].sum(id => @past.parts[id].size)
  @roll_back(start)
  if is_finished { bytes + @layers.sum(layer => layer.cost_at(rank)) } else { none }
}

// Replaces the layers from this depth up, or only removes them and returns false.
fn Tracer.set_layer(edit self, depth: Size, head: PartId, max_steps: Int) -> Bool {
  if depth < @layers.size { @roll_back(@layers[depth].trail_start) }
  @layers.truncate(depth)

  // A layer serves captures of any rank, so it's traced as at the first turn.
  trail_start = @trail.size
  @mark(head)
  if not @trace(trail_start, 0, max_steps) {
    @roll_back(trail_start)
    return false
  }

  var unkept_until = List<(Rank, ByteCount)>(), unkept = 0
  for id in @trail[trail_start..] {
    found = @past.parts[id]
    if found.kept_at == never_kept {
      unkept += found.size
    } else {
      unkept_until.push((found.kept_at, found.size))
    }
  }

  unkept_until.sort_by_int(entry => entry.0)
  unkept_until.push((never_kept, unkept))
  for at in reverse 1..unkept_until.size { unkept_until[at - 1].1 += unkept_until[at].1 }
  @layers.push(Layer { head, trail_start, unkept_until })
  true
}

// Marks what the trail needs from `start` on, apart from what was kept before this rank's turn.
// Returns false if it gave up.
inline fn Tracer.trace(edit self, start: Size, rank: Rank, max_steps: Int) -> Bool {
  past = @past
  steps_before = @steps
  var scanned = start
  while scanned < @trail.size {
    id = @trail[scanned]
    scanned += 1
    if past.parts[id].heft == 0 { continue }
    needs = past.needs_of(id)
    if @steps - steps_before + needs.size > max_steps { return false }
    @steps += needs.size
    for needed in needs {
      if past.parts[needed].kept_at >= rank { @mark(needed) }
    }
  }

  true
}

inline fn Tracer.mark(edit self, id: PartId) {
  if not replace(edit @is_marked[id], true) { @trail.push(id) }
}

inline fn Tracer.roll_back(edit self, trail_size: Size) {
  for id in @trail[trail_size..] { @is_marked[id] = false }
  @trail.truncate(trail_size)
}
