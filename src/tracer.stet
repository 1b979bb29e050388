// Prices sorted requests one after another. The trace of each large root is a *layer*, which stays
// marked, with its cost remembered, for all of the requests in a row that share it. So each request
// only traces the rest.
import ./history { History, Rank, never_kept }
import ./lanes
import ./objects { ByteCount }
import ./outline { PartId }
import ./requests { Request, are_requests, are_roots, sharers_of }
import ./rows { Rows }
import ./web { are_distinct, is_flagged, is_listed }

part proofs/tracer

// These affect time, and never a result. A *step* is a reference that a trace follows.
pub data Limits {
  // A trace with no layers below it gives up after this many steps.
  base_steps: Int = 128,

  // A large root that more captures than this share is always a layer, however long that takes.
  min_sharers: Size = 64,

  // This many of a capture's large roots are tried as layers even if few others share them, since
  // the largest save the most. Each gets a whole allowance of steps, so with no limit, a capture
  // with many could take long to give up. Two is how many layers there once were, and isn't finely
  // tuned: 1 and 3 take the same time on the archives in bench/ and test/archives.py.
  min_layers: Size = 2,
}

// `costs` leave out each capture's own objects. The captures that took too long are `unfinished`.
// Only the tests read `steps`, to see that nothing is retraced.
pub data Outcome {
  costs: List<(Rank, ByteCount)> = [],
  unfinished: List<Rank> = [],
  steps: Int = 0,
}

pub fn trace_each(past: History, requests: [Request], limits: Limits) -> Outcome {
  proved require are_requests(past, requests)
  claim past.has_costs(result.costs)

  var tracer = Tracer { past, marks: Marks(past.parts.size - 1) }, outcome = Outcome {}
  for first in 0..requests.size by batch_size {
    invariant identical(tracer.past, past) and tracer.has_layers() and past.has_costs(outcome.costs)

    batch = requests[first..].first_items(batch_size)
    roots = fetch_roots(past, batch)
    for request in batch { request.large_roots.prefetch(0) }
    for id in roots.ids { tracer.marks.is_marked.prefetch(id) }
    for at, request in batch {
      if tracer.cost(requests[first + at..], roots.at(at), limits) is some(bytes) {
        outcome.costs.push((request.rank, bytes))
      } else {
        outcome.unfinished.push(request.rank)
      }
    }
  }

  Outcome { ..outcome, steps: tracer.steps }
}

const batch_size = 256

// The parts that each capture starts from. Those are scattered, so each step of finding them is
// taken for the whole batch, which lets its cache misses overlap.
fn fetch_roots(past: History, batch: [Request]) -> Rows {
  claim result.lists().size == batch.size
  claim every at, request in batch {
    request.rank < past.demand.captures.size
      and result.lists()[at] == past.demand.captures[request.rank]
  }

  slices = batch.map(request => past.bundled.roots(request.rank))
  for roots in slices { roots.prefetch(0) }

  found = Rows.of(slices).renamed(past.part_of)
  for id in found.ids {
    past.parts.prefetch(id)
    past.parts.prefetch(Int(id) + 1)
  }

  found
}

// What the trace of one large part added to the layers below it.
type Layer {
  root: PartId,
  trail_start: Size,

  // It serves captures from this rank on, so it leaves out what was kept before then.
  first_rank: Rank,

  // In order, each turn at which some of it was kept, and how much of it wasn't before then.
  unkept_until: List<(Rank, ByteCount)>,

  // The parts in this layer and those below it.
  trail: ProofOnly<List<PartId>>,
}

fn Layer.serves(self, root: PartId, rank: Rank) -> Bool { @root == root and @first_rank <= rank }

fn Layer.cost_at(self, rank: Rank) -> ByteCount {
  claim any at in 0..@unkept_until.size {
    is_pair_for(rank, @unkept_until, at) and result == @unkept_until[at].1
  }

  @unkept_until[@unkept_until.partition_point(pair => pair.0 < rank)].1
}

// The trail has the marked parts, in the order that they were marked.
type Marks { is_marked: List<Bool>, trail: List<PartId> = [] }
  claim are_distinct(@trail) and every id in @trail { is_flagged(id, @is_marked) }
  claim every id, is_marked in @is_marked { not is_marked or is_listed(id, @trail) }

fn Marks.new(part_count: Size) -> Marks { Marks { is_marked: List.filled(part_count, false) } }

inline fn Marks.add(edit self, id: PartId) {
  claim @is_marked.size == old @is_marked.size and id < @is_marked.size
  claim @trail == if is_listed(id, old @trail) { old @trail } else { old @trail + [id] }

  if not replace(edit @is_marked[id], true) { @trail.push(id) }
}

inline fn Marks.roll_back(edit self, trail_size: Size) {
  claim @is_marked.size == old @is_marked.size
  claim trail_size <= old @trail.size and @trail == (old @trail)[..trail_size]

  undone = @trail[trail_size..]
  for id in undone { @is_marked[id] = false }

  @trail.truncate(trail_size)
}

// The parts of the lowest layer are marked first.
type Tracer { past: read History, marks: Marks, layers: List<Layer> = [], steps: Int = 0 }
  claim @marks.is_marked.size == @past.kept_at.size

// The size of the parts that the first of these would have added, or none if that takes too long.
fn Tracer.cost(edit self, upcoming: [Request], roots: [PartId], limits: Limits) -> ByteCount? {
  proved require @has_layers()
    and upcoming.size > 0
    and are_roots(@past, upcoming[0].large_roots, upcoming[0].rank)
  proved require @past.demand.captures.get(upcoming[0].rank) == roots
  claim identical(@past, old @past) and @has_layers()
  claim if result is some(bytes) { bytes == @past.cost(upcoming[0].rank) }

  rank = upcoming[0].rank
  if not @set_layers(upcoming, limits) { return none }
  layered_bytes = @layered_cost(rank)
  start = @marks.trail.size
  is_finished = @trace(roots, rank, @allowance(limits))
  proof if is_finished { trace_is_exact(@past, @marks.trail, start, rank) }
  bytes = @marks.trail[start..].sum(id => @past.parts[id].size)
  @marks.roll_back(start)
  if is_finished { layered_bytes + bytes } else { none }
}

// How many steps the next trace may take. If it gives up, the lanes will trace the layers below it
// again for each of their batches, so it may take a quarter of its share of that too.
fn Tracer.allowance(self, limits: Limits) -> Int {
  limits.base_steps + @marks.trail.size / (4 * lanes.lane_count)
}

// Leaves just layers that serve the first of these. Returns false if one of them took too long.
fn Tracer.set_layers(edit self, upcoming: [Request], limits: Limits) -> Bool {
  proved require @has_layers()
    and upcoming.size > 0
    and are_roots(@past, upcoming[0].large_roots, upcoming[0].rank)
  claim identical(@past, old @past)
    and @has_layers()
    and all_serve(@past, @layers, upcoming[0].rank)

  Request { large_roots, rank, .. } = upcoming[0]
  var count = 0
  while count < min(@layers.size, large_roots.size)
      and @layers[count].serves(large_roots[count], rank) {
    count += 1
  }

  @keep_layers(count)
  for depth in count..large_roots.size {
    (sharer_count, first_rank) = sharers_of(upcoming, depth)
    is_popular = sharer_count > limits.min_sharers
    if depth >= limits.min_layers and not is_popular { break }
    max_steps = if is_popular { Int.max_value() } else { @allowance(limits) }
    if not @add_layer(large_roots[depth], first_rank, max_steps) { return false }
  }

  true
}

fn Tracer.keep_layers(edit self, count: Size) {
  proved require @has_layers() and count <= @layers.size
  claim identical(@past, old @past) and @has_layers() and identical(@layers, (old @layers)[..count])

  if count < @layers.size { @marks.roll_back(@layers[count].trail_start) }
  @layers.truncate(count)
}

// Returns false, and changes nothing, if that takes too long.
fn Tracer.add_layer(edit self, root: PartId, first_rank: Rank, max_steps: Int) -> Bool {
  proved require @has_layers()
  claim identical(@past, old @past) and @has_layers()
  claim every layer in @layers {
    (layer.root == root and layer.first_rank == first_rank)
      or any was in old @layers { identical(layer, was) }
  }

  trail_start = @marks.trail.size
  if not @trace([root], first_rank, max_steps) {
    @marks.roll_back(trail_start)
    return false
  }

  unkept_until = unkept_by_turn(@past, @marks.trail[trail_start..])
  layer = Layer { root, trail_start, first_rank, unkept_until, trail: proof_only(@marks.trail) }
  @layers.push(layer)
  true
}

// The size of the layers' parts that this capture would have added.
fn Tracer.layered_cost(self, rank: Rank) -> ByteCount {
  proved require @has_layers() and all_serve(@past, @layers, rank)
  claim result == unkept_size(@past, @marks.trail, rank) and is_trail_of(@past, @marks.trail, rank)

  var bytes: ByteCount = 0
  for depth, layer in @layers {
    // The layers so far have only what this capture needs, and `bytes` is what it owes of that.
    invariant is_trail_of(@past, trail_below(depth, @layers), rank)
    invariant bytes == unkept_size(@past, trail_below(depth, @layers), rank)

    proof layer_adds_up(@past, layer, trail_below(depth, @layers), rank)
    bytes += layer.cost_at(rank)
  }

  bytes
}

fn unkept_by_turn(past: History, ids: [PartId]) -> List<(Rank, ByteCount)> {
  proved require every id in ids { id < past.kept_at.size }
  claim tells_unkept_sizes(result, past, ids)

  var by_turn = List<(Rank, ByteCount)>(), unkept: ByteCount = 0
  for at, id in ids {
    invariant every rank: Rank {
      size_from(rank, by_turn) + unkept == unkept_size(past, ids[..at], rank)
    }

    found = past.parts[id]
    if found.kept_at == never_kept {
      unkept += found.size
    } else {
      by_turn.push((found.kept_at, found.size))
    }
  }

  by_turn.sort_by_int(pair => pair.0)

  by_turn.push((never_kept, unkept))
  spec sorted = by_turn
  prove every rank: Rank { size_from(rank, sorted) == unkept_size(past, ids, rank) }
  for at in reverse 1..by_turn.size {
    invariant every other, pair in by_turn {
      pair.0 == sorted[other].0
        and pair.1
          == if other < at - 1 { sorted[other].1 } else { sorted[other..].sum(later => later.1) }
    }

    by_turn[at - 1].1 += by_turn[at].1
  }

  proof later_sizes_add_up(sorted)
  by_turn
}

// Marks what the roots need, apart from what's marked already or was kept before this rank's turn.
// Returns false if it gave up.
inline fn Tracer.trace(edit self, roots: [PartId], rank: Rank, max_steps: Int) -> Bool {
  spec start = old @marks.trail.size
  claim identical(@past, old @past) and identical(@layers, old @layers)
  claim adds_owed(@past, old @marks.trail, @marks.trail, roots, rank)
  claim if result {
    has_unkept(@past, @marks.trail, roots, rank)
      and every at in start..@marks.trail.size { is_scanned(@past, @marks.trail, at, rank) }
  }

  past = @past
  steps_before = @steps
  var scanned = @marks.trail.size
  mark_unkept(past, roots, rank, edit @marks)
  while scanned < @marks.trail.size {
    invariant adds_owed(past, old @marks.trail, @marks.trail, roots, rank)
    invariant every at in start..scanned { is_scanned(past, @marks.trail, at, rank) }

    id = @marks.trail[scanned]
    scanned += 1
    needs = past.needs_of(id)
    if @steps - steps_before + needs.size > max_steps { return false }
    @steps += needs.size
    prove every needed in needs {
      if needed < past.kept_at.size {
        past.demand.web.names(id, needed) and past.demand.web.is_needed(roots, needed)
      }
    }

    mark_unkept(past, needs, rank, edit @marks)
  }

  true
}

inline fn mark_unkept(past: History, ids: [PartId], rank: Rank, edit marks: Marks) {
  proved require marks.is_marked.size == past.kept_at.size
  claim marks.is_marked.size == past.kept_at.size and has_unkept(past, marks.trail, ids, rank)
  claim adds_unkept(past, old marks.trail, marks.trail, ids, rank)

  for id in ids {
    if past.is_unkept(id, rank) { marks.add(id) }
  }
}
