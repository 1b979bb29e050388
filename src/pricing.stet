// Works out what rejected captures would have added, without retracing their large shared parts.
//
// Captures are sorted by the two largest parts that they need. Those stay marked, with their costs
// remembered, for all of the captures that share them, so each capture only traces the rest. If
// that still takes long, it's left for lanes.stet.
import parallel
import ./history { History, Rank, never_kept }
import ./lanes
import ./objects { ByteCount }
import ./outline { PartId, no_part }
import ./rows { Rows }
import ./web { are_distinct, is_flagged, is_listed }

part proofs/pricing

// These affect time, and never a result. A step is a reference that a trace follows.
pub data Tuning {
  // A part with less heft than this is quicker to trace again than to sort by.
  min_heft: Int = 16,

  // A trace gives up after this many steps, unless it's shared by `min_sharers` captures.
  max_steps: Int = 128,
  min_sharers: Size = 64,

  // The captures are split into this many jobs at most, for the cores to share.
  job_count: Size = 16,
}

const layer_count = 2

// A capture, and the largest two of its parts, each of which may be `no_part`.
type Request { largest: [PartId; layer_count], rank: Rank }

// For each rank, what that capture would have added at its turn if it `is_wanted`, or else 0.
pub fn extra_costs(past: History, is_wanted: [Bool], tuning: Tuning) -> List<ByteCount> {
  claim result.size == is_wanted.size
  claim every rank, cost in result {
    cost == if is_wanted[rank] { past.bundled.own_size(rank) + past.cost(rank) } else { 0 }
  }

  outcomes = trace_all(past, sorted_requests(past, is_wanted, tuning), tuning)
  var costs = List<ByteCount>.filled(is_wanted.size, 0), unfinished = List<Rank>()
  var is_priced = List.filled(is_wanted.size, false)
  for outcome in outcomes {
    fill_in(past, outcome.costs, edit costs, edit is_priced)
    unfinished.extend(outcome.unfinished)
  }

  fill_in(past, lanes.shared_costs(past, unfinished), edit costs, edit is_priced)
  if is_priced != is_wanted { panic("just the wanted captures have been priced") }
  costs.parallel_each((rank, edit cost) => {
    if is_wanted[rank] { cost += past.bundled.own_bytes(rank) }
  })

  costs
}

fn fill_in(
  past: History,
  found: [(Rank, ByteCount)],
  edit costs: [ByteCount],
  edit is_priced: [Bool],
) {
  proved require past.has_costs(found) and are_priced(past, costs, is_priced)
  claim are_priced(past, costs, is_priced)

  for (rank, bytes) in found { (costs[rank], is_priced[rank]) = (bytes, true) }
}

// Sorts them by their largest parts, with a counting sort for the first.
fn sorted_requests(past: History, is_wanted: [Bool], tuning: Tuning) -> List<Request> {
  claim are_requests(past, result)

  hefts = hefts_of(past)
  is_large = past.part_of.map(id => hefts[id] >= tuning.min_heft)
  largest = parallel.filled_by(is_wanted.size, rank => {
    if is_wanted[rank] { largest_roots(past, u32(rank), is_large, hefts) } else { [no_part; 2] }
  })

  var starts = List.filled(past.parts.size + 1, u32(0))
  for rank, heads in largest { starts[heads[0] + 1] += u32(is_wanted[rank]) }
  for id in 0..past.parts.size { starts[id + 1] += starts[id] }

  var requests = List.filled(starts[past.parts.size], Request { largest: [no_part; 2], rank: 0 })
  for rank, heads in largest {
    invariant are_requests(past, requests)

    if not is_wanted[rank] { continue }
    requests[starts[heads[0]]] = Request { largest: heads, rank: u32(rank) }
    starts[heads[0]] += 1
  }

  var start: u32 = 0
  for end in starts {
    if not requests[start..end].is_sorted_by(request => request.largest[1]) {
      requests[start..end].sort_by_int(request => request.largest[1])
    }

    start = end
  }

  requests
}

// A part's *heft* is how many steps a trace from it would take if it had no marks, up to a limit.
fn hefts_of(past: History) -> List<u32> {
  var hefts = List.filled(past.parts.size - 1, u32(0))
  for id in reverse 0..hefts.size {
    hefts[id] = u32.of(past.needs_of(id).sum(needed => 1 + Int(hefts[needed]))) else u32.max_value()
  }

  hefts
}

// `is_large` has a flag for each bundle. Of two parts with the same heft, the outer one is first.
inline fn largest_roots(past: History, rank: Rank, is_large: [Bool], hefts: [u32]) -> [PartId; 2] {
  claim are_heads(past, result, rank)

  var first = no_part, second = no_part
  for root in past.bundled.roots(rank) {
    if not is_large[root] { continue }
    id = past.part_of[root]
    if id == first or not past.is_unkept(id, rank) { continue }
    if (hefts[id], first) > (hefts[first], id) {
      (first, second) = (id, first)
    } else if (hefts[id], second) > (hefts[second], id) {
      second = id
    }
  }

  [first, second]
}

// `costs` leave out each capture's own objects.
type Outcome { costs: List<(Rank, ByteCount)> = [], unfinished: List<Rank> = [], steps: Int = 0 }

fn trace_all(past: History, requests: [Request], tuning: Tuning) -> List<Outcome> {
  proved require are_requests(past, requests)
  claim every outcome in result { past.has_costs(outcome.costs) }

  job_size = max(requests.size.ceil_div(tuning.job_count), 1)
  parallel.filled_by(requests.size.ceil_div(job_size), job => {
    trace_each(past, requests.chunk_up_to(job, job_size), tuning)
  })
}

fn trace_each(past: History, requests: [Request], tuning: Tuning) -> Outcome {
  proved require are_requests(past, requests)
  claim past.has_costs(result.costs)

  var tracer = Tracer { past, marks: Marks(past.parts.size - 1) }, outcome = Outcome {}
  for first in 0..requests.size by batch_size {
    invariant identical(tracer.past, past) and tracer.has_layers() and past.has_costs(outcome.costs)

    batch = requests[first..].first_items(batch_size)
    roots = fetch_roots(past, batch)
    for id in roots.ids { tracer.marks.is_marked.prefetch(id) }
    for at, request in batch {
      if tracer.cost(requests[first + at..], roots.at(at), tuning) is some(bytes) {
        outcome.costs.push((request.rank, bytes))
      } else {
        outcome.unfinished.push(request.rank)
      }
    }
  }

  Outcome { ..outcome, steps: tracer.steps }
}

const batch_size = 256

// The parts that each capture starts from. Those are scattered, so each step of finding them is
// taken for the whole batch, which lets its cache misses overlap.
fn fetch_roots(past: History, batch: [Request]) -> Rows {
  claim result.lists().size == batch.size
  claim every at, request in batch {
    request.rank < past.demand.captures.size
      and result.lists()[at] == past.demand.captures[request.rank]
  }

  slices = batch.map(request => past.bundled.roots(request.rank))
  for roots in slices { roots.prefetch(0) }

  found = Rows.of(slices).renamed(past.part_of)
  for id in found.ids {
    past.parts.prefetch(id)
    past.parts.prefetch(Int(id) + 1)
  }

  found
}

// What the trace of one large part added to the layers below it.
type Layer {
  head: PartId,
  trail_start: Size,

  // It serves captures from this rank on, so it leaves out what was kept before then.
  first_rank: Rank,

  // In order, each turn at which some of it was kept, and how much of it wasn't before then.
  unkept_until: List<(Rank, ByteCount)>,

  // The parts in this layer and those below it.
  trail: ProofOnly<List<PartId>>,
}

fn Layer.serves(self, head: PartId, rank: Rank) -> Bool { @head == head and @first_rank <= rank }

fn Layer.cost_at(self, rank: Rank) -> ByteCount {
  claim any at in 0..@unkept_until.size {
    is_entry_for(rank, @unkept_until, at) and result == @unkept_until[at].1
  }

  @unkept_until[@unkept_until.partition_point(entry => entry.0 < rank)].1
}

// The trail has the marked parts, in the order that they were marked.
type Marks { is_marked: List<Bool>, trail: List<PartId> = [] }
  claim are_distinct(@trail) and every id in @trail { is_flagged(id, @is_marked) }
  claim every id, is_marked in @is_marked { not is_marked or is_listed(id, @trail) }

fn Marks.new(part_count: Size) -> Marks { Marks { is_marked: List.filled(part_count, false) } }

inline fn Marks.add(edit self, id: PartId) {
  claim @is_marked.size == old @is_marked.size and id < @is_marked.size
  claim @trail == if is_listed(id, old @trail) { old @trail } else { old @trail + [id] }

  if not replace(edit @is_marked[id], true) { @trail.push(id) }
}

inline fn Marks.roll_back(edit self, trail_size: Size) {
  claim @is_marked.size == old @is_marked.size
  claim trail_size <= old @trail.size and @trail == (old @trail)[..trail_size]

  undone = @trail[trail_size..]
  for id in undone { @is_marked[id] = false }

  @trail.truncate(trail_size)
}

// The parts of the lowest layer are marked first.
type Tracer { past: read History, marks: Marks, layers: List<Layer> = [], steps: Int = 0 }
  claim @marks.is_marked.size == @past.kept_at.size

// The size of the parts that the first of these would have added, or none if that takes too long.
fn Tracer.cost(edit self, upcoming: [Request], roots: [PartId], tuning: Tuning) -> ByteCount? {
  proved require @has_layers()
    and upcoming.size > 0
    and are_heads(@past, upcoming[0].largest, upcoming[0].rank)
  proved require @past.demand.captures.get(upcoming[0].rank) == roots
  claim identical(@past, old @past) and @has_layers()
  claim if result is some(bytes) { bytes == @past.cost(upcoming[0].rank) }

  Request { largest, rank } = upcoming[0]
  for depth, head in largest {
    invariant every lower in 0..depth { @layers[lower].serves(largest[lower], rank) }

    if @layers.get(depth) is some(layer) and layer.serves(head, rank) { continue }
    (sharer_count, first_rank) = sharers_of(upcoming, depth)
    max_steps = if sharer_count > tuning.min_sharers { Int.max_value() } else { tuning.max_steps }
    if not @set_layer(depth, head, first_rank, max_steps) { return none }
  }

  start = @marks.trail.size
  spec layered = @marks.trail
  proof layers_add_up(@past, @layers, layered, largest, rank)
  is_finished = @trace(roots, rank, tuning.max_steps)
  proof if is_finished { trace_is_exact(@past, @marks.trail, start, rank) }
  bytes = @marks.trail[start..].sum(id => @past.parts[id].size)
  prove bytes == unkept_size(@past, @marks.trail[start..], rank)
  @marks.roll_back(start)
  if is_finished { bytes + @layers[0].cost_at(rank) + @layers[1].cost_at(rank) } else { none }
}

// How many requests in a row share the first one's layers up to this depth, and whose turn of
// theirs comes first.
fn sharers_of(upcoming: [Request], depth: Size) -> (Int, Rank) {
  require upcoming.size > 0
  claim result.1 <= upcoming[0].rank

  var count = 0, first_rank = upcoming[0].rank
  for request in upcoming {
    if request.largest[..=depth] != upcoming[0].largest[..=depth] { break }
    count += 1
    first_rank = min(first_rank, request.rank)
  }

  (count, first_rank)
}

// Replaces the layers from this depth up, or only removes them and returns false.
fn Tracer.set_layer(
  edit self,
  depth: Size,
  head: PartId,
  first_rank: Rank,
  max_steps: Int,
) -> Bool {
  proved require @has_layers() and depth <= @layers.size and depth < layer_count
  claim identical(@past, old @past) and @has_layers()
  claim if result {
    @layers.size == depth + 1
      and @layers[depth].serves(head, first_rank)
      and every lower in 0..depth {
        @layers[lower].serves((old @layers)[lower].head, (old @layers)[lower].first_rank)
      }
  }

  if depth < @layers.size { @marks.roll_back(@layers[depth].trail_start) }
  @layers.truncate(depth)

  trail_start = @marks.trail.size
  if head != no_part and not @trace([head], first_rank, max_steps) {
    @marks.roll_back(trail_start)
    return false
  }

  unkept_until = unkept_by_turn(@past, @marks.trail[trail_start..])
  layer = Layer { head, trail_start, first_rank, unkept_until, trail: proof_only(@marks.trail) }
  @layers.push(layer)
  true
}

fn unkept_by_turn(past: History, ids: [PartId]) -> List<(Rank, ByteCount)> {
  proved require every id in ids { id < past.kept_at.size }
  claim tells_unkept_sizes(result, past, ids)

  var entries = List<(Rank, ByteCount)>(), unkept: ByteCount = 0
  for at, id in ids {
    invariant every rank: Rank {
      size_from(rank, entries) + unkept == unkept_size(past, ids[..at], rank)
    }

    found = past.parts[id]
    if found.kept_at == never_kept {
      unkept += found.size
    } else {
      entries.push((found.kept_at, found.size))
    }
  }

  entries.sort_by_int(entry => entry.0)

  entries.push((never_kept, unkept))
  spec sorted = entries
  prove every rank: Rank { size_from(rank, sorted) == unkept_size(past, ids, rank) }
  for at in reverse 1..entries.size {
    invariant every other, entry in entries {
      entry.0 == sorted[other].0
        and entry.1
          == if other < at - 1 { sorted[other].1 } else { sorted[other..].sum(later => later.1) }
    }

    entries[at - 1].1 += entries[at].1
  }

  proof later_entries_add_up(sorted)
  entries
}

// Marks what the roots need, apart from what's marked already or was kept before this rank's turn.
// Returns false if it gave up.
inline fn Tracer.trace(edit self, roots: [PartId], rank: Rank, max_steps: Int) -> Bool {
  spec start = old @marks.trail.size
  claim identical(@past, old @past) and identical(@layers, old @layers)
  claim adds_owed(@past, old @marks.trail, @marks.trail, roots, rank)
  claim if result {
    has_unkept(@past, @marks.trail, roots, rank)
      and every at in start..@marks.trail.size { is_scanned(@past, @marks.trail, at, rank) }
  }

  past = @past
  steps_before = @steps
  var scanned = @marks.trail.size
  mark_unkept(past, roots, rank, edit @marks)
  while scanned < @marks.trail.size {
    invariant adds_owed(past, old @marks.trail, @marks.trail, roots, rank)
    invariant every at in start..scanned { is_scanned(past, @marks.trail, at, rank) }

    id = @marks.trail[scanned]
    scanned += 1
    needs = past.needs_of(id)
    if @steps - steps_before + needs.size > max_steps { return false }
    @steps += needs.size
    prove every needed in needs {
      if needed < past.kept_at.size {
        past.demand.web.names(id, needed) and past.demand.web.is_needed(roots, needed)
      }
    }

    mark_unkept(past, needs, rank, edit @marks)
  }

  true
}

inline fn mark_unkept(past: History, ids: [PartId], rank: Rank, edit marks: Marks) {
  proved require marks.is_marked.size == past.kept_at.size
  claim marks.is_marked.size == past.kept_at.size and has_unkept(past, marks.trail, ids, rank)
  claim adds_unkept(past, old marks.trail, marks.trail, ids, rank)

  for id in ids {
    if past.is_unkept(id, rank) { marks.add(id) }
  }
}
