// Works out what rejected captures would have added, without retracing their large shared parts.
//
// Captures are sorted by the large parts that they need, largest first. Those stay marked, with
// their costs remembered, for all of the captures that share them, so each capture only traces the
// rest. If that still takes long, it's left for lanes.stet.
import parallel
import ./history { History, Rank, never_kept }
import ./lanes
import ./objects { ByteCount }
import ./outline { PartId, no_part }
import ./rows { Rows }
import ./web { are_distinct, is_flagged, is_listed }

part proofs/pricing

// These affect time, and never a result. A step is a reference that a trace follows.
pub data Tuning {
  // A part with less heft than this is quicker to trace again than to sort by.
  min_heft: Int = 16,

  // A trace gives up after this many steps, unless it's shared by `min_sharers` captures.
  max_steps: Int = 128,
  min_sharers: Size = 64,

  // After this many of a capture's large parts, only those with `min_sharers` are remembered.
  min_layers: Size = 2,

  // The captures are split into this many jobs at most, for the cores to share.
  job_count: Size = 16,
}

// A capture, and its *heads*, which are its large roots from the largest down. The first
// `common_count` of them are the same as in the request before.
type Request { heads: [PartId], rank: Rank, common_count: u32 = 0 }

// For each rank, what that capture would have added at its turn if it `is_wanted`, or else 0.
pub fn extra_costs(past: History, is_wanted: [Bool], tuning: Tuning) -> List<ByteCount> {
  claim result.size == is_wanted.size
  claim every rank, cost in result {
    cost == if is_wanted[rank] { past.bundled.own_size(rank) + past.cost(rank) } else { 0 }
  }

  heads = heads_by_rank(past, is_wanted, tuning)
  outcomes = trace_all(past, sorted_requests(past, is_wanted, heads), tuning)
  var costs = List<ByteCount>.filled(is_wanted.size, 0), unfinished = List<Rank>()
  var is_priced = List.filled(is_wanted.size, false)
  for outcome in outcomes {
    fill_in(past, outcome.costs, edit costs, edit is_priced)
    unfinished.extend(outcome.unfinished)
  }

  fill_in(past, lanes.shared_costs(past, unfinished), edit costs, edit is_priced)
  if is_priced != is_wanted { panic("just the wanted captures have been priced") }
  costs.parallel_each((rank, edit cost) => {
    if is_wanted[rank] { cost += past.bundled.own_bytes(rank) }
  })

  costs
}

fn fill_in(
  past: History,
  found: [(Rank, ByteCount)],
  edit costs: [ByteCount],
  edit is_priced: [Bool],
) {
  proved require past.has_costs(found) and are_priced(past, costs, is_priced)
  claim are_priced(past, costs, is_priced)

  for (rank, bytes) in found { (costs[rank], is_priced[rank]) = (bytes, true) }
}

// Sorts them by their heads, with a counting sort for the first.
fn sorted_requests(past: History, is_wanted: [Bool], heads: Rows) -> List<Request> {
  from heads
  proved require have_heads(past, heads, 0)
  claim are_requests(past, result)

  var starts = List.filled(past.parts.size + 1, u32(0))
  for rank, flag in is_wanted {
    starts[(heads.at(rank).first() else no_part) + 1] += u32(flag)
  }

  for id in 0..past.parts.size { starts[id + 1] += starts[id] }

  var requests = List.filled(starts[past.parts.size], Request { heads: heads.ids[..0], rank: 0 })
  for rank, flag in is_wanted {
    if not flag { continue }
    edit start = starts[heads.at(rank).first() else no_part]
    requests[start] = Request { heads: heads.at(rank), rank: u32(rank) }
    start += 1
  }

  var start: u32 = 0
  for end in starts {
    invariant are_requests(past, requests)

    sort_run(past, edit requests[start..end])
    start = end
  }

  requests
}

// Sorts requests that have the same first head, and fills in their `common_count`.
inline fn sort_run(past: History, edit run: [Request]) {
  proved require are_requests(past, run)
  claim are_requests(past, run)

  if run.any(request => request.heads.size > 1) and not run.is_sorted_by(request => request.heads) {
    run.sort_by(request => request.heads)
  }

  for at in 1..run.size {
    run[at].common_count = u32(common_count(run[at - 1].heads, run[at].heads))
  }
}

fn common_count(one: [PartId], other: [PartId]) -> Size {
  var count = 0
  while count < min(one.size, other.size) and one[count] == other[count] { count += 1 }
  count
}

const ranks_per_job = 4096

// The heads of each capture that's wanted, and none for the others.
fn heads_by_rank(past: History, is_wanted: [Bool], tuning: Tuning) -> Rows {
  claim have_heads(past, result, 0)

  hefts = hefts_of(past)
  is_large = past.part_of.map(id => hefts[id] >= tuning.min_heft)
  jobs = parallel.filled_by(is_wanted.size.ceil_div(ranks_per_job), job => {
    heads_from(
      job * ranks_per_job,
      past,
      is_wanted.chunk_up_to(job, ranks_per_job),
      is_large,
      hefts,
    )
  })

  var all = Rows()
  for job, rows in jobs {
    invariant all.lists().size == min(job * ranks_per_job, is_wanted.size)
      and have_heads(past, all, 0)

    all.append(rows)
  }

  all
}

// A part's *heft* is how many steps a trace from it would take if it had no marks, but no more than
// all the references from there on. Without that, a small library whose files share each other
// would seem larger than any index.
fn hefts_of(past: History) -> List<u32> {
  var hefts = List.filled(past.parts.size - 1, u32(0)), references = 0
  for id in reverse 0..hefts.size {
    needs = past.needs_of(id)
    references += needs.size
    hefts[id] = u32(min(needs.sum(needed => 1 + Int(hefts[needed])), references))
  }

  hefts
}

// `is_wanted` begins at the rank `first`, and `is_large` has a flag for each bundle. Of two parts
// with the same heft, the outer one is first.
fn heads_from(
  first: Size,
  past: History,
  is_wanted: [Bool],
  is_large: [Bool],
  hefts: [u32],
) -> Rows {
  claim result.lists().size == is_wanted.size and have_heads(past, result, first)

  var rows = Rows(), heads = List<PartId>()
  for at, flag in is_wanted {
    heads.clear()
    if flag {
      find_heads(past, u32(first + at), is_large, hefts, edit heads)
    }

    rows.add_row(heads)
  }

  rows
}

inline fn find_heads(
  past: History,
  rank: Rank,
  is_large: [Bool],
  hefts: [u32],
  edit heads: List<PartId>,
) {
  proved require heads.is_empty()
  claim are_heads(past, heads, rank)

  for root in past.bundled.roots(rank) {
    invariant are_heads(past, heads, rank)

    if not is_large[root] { continue }
    id = past.part_of[root]
    if past.is_unkept(id, rank) { heads.push(id) }
  }

  if heads.size > 1 { heads.sort_by_int(id => Int(id) - (Int(hefts[id]) << 32)) }
  heads.dedup()
}

// `costs` leave out each capture's own objects.
type Outcome { costs: List<(Rank, ByteCount)> = [], unfinished: List<Rank> = [], steps: Int = 0 }

fn trace_all(past: History, requests: [Request], tuning: Tuning) -> List<Outcome> {
  proved require are_requests(past, requests)
  claim every outcome in result { past.has_costs(outcome.costs) }

  job_size = max(requests.size.ceil_div(tuning.job_count), 1)
  parallel.filled_by(requests.size.ceil_div(job_size), job => {
    trace_each(past, requests.chunk_up_to(job, job_size), tuning)
  })
}

fn trace_each(past: History, requests: [Request], tuning: Tuning) -> Outcome {
  proved require are_requests(past, requests)
  claim past.has_costs(result.costs)

  var tracer = Tracer { past, marks: Marks(past.parts.size - 1) }, outcome = Outcome {}
  for first in 0..requests.size by batch_size {
    invariant identical(tracer.past, past) and tracer.has_layers() and past.has_costs(outcome.costs)

    batch = requests[first..].first_items(batch_size)
    roots = fetch_roots(past, batch)
    for request in batch { request.heads.prefetch(0) }
    for id in roots.ids { tracer.marks.is_marked.prefetch(id) }
    for at, request in batch {
      if tracer.cost(requests[first + at..], roots.at(at), tuning) is some(bytes) {
        outcome.costs.push((request.rank, bytes))
      } else {
        outcome.unfinished.push(request.rank)
      }
    }
  }

  Outcome { ..outcome, steps: tracer.steps }
}

const batch_size = 256

// The parts that each capture starts from. Those are scattered, so each step of finding them is
// taken for the whole batch, which lets its cache misses overlap.
fn fetch_roots(past: History, batch: [Request]) -> Rows {
  claim result.lists().size == batch.size
  claim every at, request in batch {
    request.rank < past.demand.captures.size
      and result.lists()[at] == past.demand.captures[request.rank]
  }

  slices = batch.map(request => past.bundled.roots(request.rank))
  for roots in slices { roots.prefetch(0) }

  found = Rows.of(slices).renamed(past.part_of)
  for id in found.ids {
    past.parts.prefetch(id)
    past.parts.prefetch(Int(id) + 1)
  }

  found
}

// What the trace of one large part added to the layers below it.
type Layer {
  head: PartId,
  trail_start: Size,

  // It serves captures from this rank on, so it leaves out what was kept before then.
  first_rank: Rank,

  // In order, each turn at which some of it was kept, and how much of it wasn't before then.
  unkept_until: List<(Rank, ByteCount)>,

  // The parts in this layer and those below it.
  trail: ProofOnly<List<PartId>>,
}

fn Layer.serves(self, head: PartId, rank: Rank) -> Bool { @head == head and @first_rank <= rank }

fn Layer.cost_at(self, rank: Rank) -> ByteCount {
  claim any at in 0..@unkept_until.size {
    is_pair_for(rank, @unkept_until, at) and result == @unkept_until[at].1
  }

  @unkept_until[@unkept_until.partition_point(pair => pair.0 < rank)].1
}

// The trail has the marked parts, in the order that they were marked.
type Marks { is_marked: List<Bool>, trail: List<PartId> = [] }
  claim are_distinct(@trail) and every id in @trail { is_flagged(id, @is_marked) }
  claim every id, is_marked in @is_marked { not is_marked or is_listed(id, @trail) }

fn Marks.new(part_count: Size) -> Marks { Marks { is_marked: List.filled(part_count, false) } }

inline fn Marks.add(edit self, id: PartId) {
  claim @is_marked.size == old @is_marked.size and id < @is_marked.size
  claim @trail == if is_listed(id, old @trail) { old @trail } else { old @trail + [id] }

  if not replace(edit @is_marked[id], true) { @trail.push(id) }
}

inline fn Marks.roll_back(edit self, trail_size: Size) {
  claim @is_marked.size == old @is_marked.size
  claim trail_size <= old @trail.size and @trail == (old @trail)[..trail_size]

  undone = @trail[trail_size..]
  for id in undone { @is_marked[id] = false }

  @trail.truncate(trail_size)
}

// The parts of the lowest layer are marked first.
type Tracer { past: read History, marks: Marks, layers: List<Layer> = [], steps: Int = 0 }
  claim @marks.is_marked.size == @past.kept_at.size

// The size of the parts that the first of these would have added, or none if that takes too long.
fn Tracer.cost(edit self, upcoming: [Request], roots: [PartId], tuning: Tuning) -> ByteCount? {
  proved require @has_layers()
    and upcoming.size > 0
    and are_heads(@past, upcoming[0].heads, upcoming[0].rank)
  proved require @past.demand.captures.get(upcoming[0].rank) == roots
  claim identical(@past, old @past) and @has_layers()
  claim if result is some(bytes) { bytes == @past.cost(upcoming[0].rank) }

  rank = upcoming[0].rank
  if not @set_layers(upcoming, tuning) { return none }
  layered_bytes = @layered_cost(rank)
  start = @marks.trail.size
  is_finished = @trace(roots, rank, @max_steps(tuning))
  proof if is_finished { trace_is_exact(@past, @marks.trail, start, rank) }
  bytes = @marks.trail[start..].sum(id => @past.parts[id].size)
  @marks.roll_back(start)
  if is_finished { layered_bytes + bytes } else { none }
}

// The lanes would trace the layers again for each batch, so a trace on top of large ones may take a
// quarter of its share of that.
fn Tracer.max_steps(self, tuning: Tuning) -> Int {
  tuning.max_steps + @marks.trail.size / (4 * lanes.lane_count)
}

// Leaves just layers that serve the first of these. Returns false if one of them took too long.
fn Tracer.set_layers(edit self, upcoming: [Request], tuning: Tuning) -> Bool {
  proved require @has_layers()
    and upcoming.size > 0
    and are_heads(@past, upcoming[0].heads, upcoming[0].rank)
  claim identical(@past, old @past)
    and @has_layers()
    and all_serve(@past, @layers, upcoming[0].rank)

  Request { heads, rank, .. } = upcoming[0]
  var count = 0
  while count < min(@layers.size, heads.size) and @layers[count].serves(heads[count], rank) {
    count += 1
  }

  @keep_layers(count)
  for depth in count..heads.size {
    (sharer_count, first_rank) = sharers_of(upcoming, depth)
    is_popular = sharer_count > tuning.min_sharers
    if depth >= tuning.min_layers and not is_popular { break }
    max_steps = if is_popular { Int.max_value() } else { @max_steps(tuning) }
    if not @add_layer(heads[depth], first_rank, max_steps) { return false }
  }

  true
}

// How many requests in a row share the first one's heads up to this depth, and whose turn of theirs
// comes first.
fn sharers_of(upcoming: [Request], depth: Size) -> (Int, Rank) {
  require upcoming.size > 0
  claim result.1 <= upcoming[0].rank

  var count = 1, first_rank = upcoming[0].rank
  for request in upcoming[1..] {
    if request.common_count <= depth { break }
    count += 1
    first_rank = min(first_rank, request.rank)
  }

  (count, first_rank)
}

fn Tracer.keep_layers(edit self, count: Size) {
  proved require @has_layers() and count <= @layers.size
  claim identical(@past, old @past) and @has_layers() and identical(@layers, (old @layers)[..count])

  if count < @layers.size { @marks.roll_back(@layers[count].trail_start) }
  @layers.truncate(count)
}

// Returns false, and changes nothing, if that takes too long.
fn Tracer.add_layer(edit self, head: PartId, first_rank: Rank, max_steps: Int) -> Bool {
  proved require @has_layers()
  claim identical(@past, old @past) and @has_layers()
  claim every layer in @layers {
    (layer.head == head and layer.first_rank == first_rank)
      or any was in old @layers { identical(layer, was) }
  }

  trail_start = @marks.trail.size
  if not @trace([head], first_rank, max_steps) {
    @marks.roll_back(trail_start)
    return false
  }

  unkept_until = unkept_by_turn(@past, @marks.trail[trail_start..])
  layer = Layer { head, trail_start, first_rank, unkept_until, trail: proof_only(@marks.trail) }
  @layers.push(layer)
  true
}

// The size of the layers' parts that this capture would have added.
fn Tracer.layered_cost(self, rank: Rank) -> ByteCount {
  proved require @has_layers() and all_serve(@past, @layers, rank)
  claim result == unkept_size(@past, @marks.trail, rank) and is_trail_of(@past, @marks.trail, rank)

  var bytes: ByteCount = 0
  for depth, layer in @layers {
    // The layers so far have only what this capture needs, and `bytes` is what it owes of that.
    invariant is_trail_of(@past, trail_below(depth, @layers), rank)
    invariant bytes == unkept_size(@past, trail_below(depth, @layers), rank)

    proof layer_adds_up(@past, layer, trail_below(depth, @layers), rank)
    bytes += layer.cost_at(rank)
  }

  bytes
}

fn unkept_by_turn(past: History, ids: [PartId]) -> List<(Rank, ByteCount)> {
  proved require every id in ids { id < past.kept_at.size }
  claim tells_unkept_sizes(result, past, ids)

  var by_turn = List<(Rank, ByteCount)>(), unkept: ByteCount = 0
  for at, id in ids {
    invariant every rank: Rank {
      size_from(rank, by_turn) + unkept == unkept_size(past, ids[..at], rank)
    }

    found = past.parts[id]
    if found.kept_at == never_kept {
      unkept += found.size
    } else {
      by_turn.push((found.kept_at, found.size))
    }
  }

  by_turn.sort_by_int(pair => pair.0)

  by_turn.push((never_kept, unkept))
  spec sorted = by_turn
  prove every rank: Rank { size_from(rank, sorted) == unkept_size(past, ids, rank) }
  for at in reverse 1..by_turn.size {
    invariant every other, pair in by_turn {
      pair.0 == sorted[other].0
        and pair.1
          == if other < at - 1 { sorted[other].1 } else { sorted[other..].sum(later => later.1) }
    }

    by_turn[at - 1].1 += by_turn[at].1
  }

  proof later_sizes_add_up(sorted)
  by_turn
}

// Marks what the roots need, apart from what's marked already or was kept before this rank's turn.
// Returns false if it gave up.
inline fn Tracer.trace(edit self, roots: [PartId], rank: Rank, max_steps: Int) -> Bool {
  spec start = old @marks.trail.size
  claim identical(@past, old @past) and identical(@layers, old @layers)
  claim adds_owed(@past, old @marks.trail, @marks.trail, roots, rank)
  claim if result {
    has_unkept(@past, @marks.trail, roots, rank)
      and every at in start..@marks.trail.size { is_scanned(@past, @marks.trail, at, rank) }
  }

  past = @past
  steps_before = @steps
  var scanned = @marks.trail.size
  mark_unkept(past, roots, rank, edit @marks)
  while scanned < @marks.trail.size {
    invariant adds_owed(past, old @marks.trail, @marks.trail, roots, rank)
    invariant every at in start..scanned { is_scanned(past, @marks.trail, at, rank) }

    id = @marks.trail[scanned]
    scanned += 1
    needs = past.needs_of(id)
    if @steps - steps_before + needs.size > max_steps { return false }
    @steps += needs.size
    prove every needed in needs {
      if needed < past.kept_at.size {
        past.demand.web.names(id, needed) and past.demand.web.is_needed(roots, needed)
      }
    }

    mark_unkept(past, needs, rank, edit @marks)
  }

  true
}

inline fn mark_unkept(past: History, ids: [PartId], rank: Rank, edit marks: Marks) {
  proved require marks.is_marked.size == past.kept_at.size
  claim marks.is_marked.size == past.kept_at.size and has_unkept(past, marks.trail, ids, rank)
  claim adds_unkept(past, old marks.trail, marks.trail, ids, rank)

  for id in ids {
    if past.is_unkept(id, rank) { marks.add(id) }
  }
}
