// What holds of the layers and of a trace, and why they add up to a capture's cost.
part of tracer

spec fn is_unkept(past: History, id: Int, rank: Int) -> Bool {
  0 <= id < past.kept_at.size and past.kept_at[id] >= rank
}

spec fn unkept_size(past: History, ids: [PartId], rank: Int) -> Int {
  ids.sum(id => if is_unkept(past, id, rank) { past.demand.web.size_of(id) } else { 0 })
}

// Whether the trail has each of these parts that wasn't kept before this rank's turn.
spec fn has_unkept(past: History, trail: [PartId], ids: [PartId], rank: Int) -> Bool {
  every id in ids {
    if is_unkept(past, id, rank) { is_listed(id, trail) }
  }
}

spec fn is_scanned(past: History, trail: [PartId], at: Int, rank: Int) -> Bool {
  0 <= at < trail.size
    and trail[at] < past.kept_at.size
    and has_unkept(past, trail, past.demand.web.needs[trail[at]], rank)
}

spec fn adds_unkept(
  past: History,
  before: [PartId],
  after: [PartId],
  ids: [PartId],
  rank: Int,
) -> Bool {
  before.is_prefix_of(after) and every at in before.size..after.size {
    is_unkept(past, after[at], rank) and is_listed(after[at], ids)
  }
}

spec fn adds_owed(
  past: History,
  before: [PartId],
  after: [PartId],
  roots: [PartId],
  rank: Int,
) -> Bool {
  before.is_prefix_of(after) and every at in before.size..after.size {
    is_unkept(past, after[at], rank) and past.demand.web.is_needed(roots, after[at])
  }
}

// Whether this is the first pair whose turn isn't before the rank's.
spec fn is_pair_for(rank: Int, by_turn: [(Rank, ByteCount)], at: Int) -> Bool {
  0 <= at < by_turn.size and by_turn[at].0 >= rank and (at == 0 or by_turn[at - 1].0 < rank)
}

spec fn tells_unkept_sizes(by_turn: [(Rank, ByteCount)], past: History, ids: [PartId]) -> Bool {
  opaque
  every rank: Rank {
    every at, pair in by_turn {
      if is_pair_for(rank, by_turn, at) { pair.1 == unkept_size(past, ids, rank) }
    }
  }
}

spec fn size_from(rank: Int, by_turn: [(Rank, ByteCount)]) -> Int {
  by_turn.sum(pair => if pair.0 >= rank { pair.1 } else { 0 })
}

proof fn later_sizes_add_up(by_turn: [(Rank, ByteCount)]) {
  require every later, pair in by_turn {
    every earlier in 0..later { by_turn[earlier].0 <= pair.0 }
  }

  claim every rank: Rank {
    every at in 0..by_turn.size {
      if is_pair_for(rank, by_turn, at) {
        by_turn[at..].sum(later => later.1) == size_from(rank, by_turn)
      }
    }
  }
}

// A layer adds only what its large root needs, and all that those parts need which wasn't kept
// before its first rank's turn.
spec fn Layer.is_traced(self, past: History) -> Bool {
  @trail_start <= @trail.size
    and (every at in @trail_start..@trail.size { is_scanned(past, @trail, at, @first_rank) })
    and (every at in @trail_start..@trail.size { past.demand.web.reaches(@root, @trail[at]) })
    and tells_unkept_sizes(@unkept_until, past, @trail[@trail_start..])
}

// The parts in the layers below this depth.
spec fn trail_below(depth: Int, layers: [Layer]) -> List<PartId> {
  if 0 < depth <= layers.size { layers[depth - 1].trail } else { [] }
}

spec fn are_layers(past: History, layers: [Layer], trail: [PartId]) -> Bool {
  trail == trail_below(layers.size, layers) and every depth, layer in layers {
    layer.is_traced(past)
      and layer.trail_start == trail_below(depth, layers).size
      and layer.trail[..layer.trail_start] == trail_below(depth, layers)
      and layer.trail.is_prefix_of(trail)
      and every lower in 0..depth { layers[lower].trail.size <= layer.trail_start }
  }
}

spec fn Tracer.has_layers(self) -> Bool { are_layers(@past, @layers, @marks.trail) }

// Whether each layer's large root is a root of this capture, and was traced for its turn or an
// earlier one.
spec fn all_serve(past: History, layers: [Layer], rank: Int) -> Bool {
  every layer in layers {
    is_listed(layer.root, past.demand.captures.get(rank) else []) and layer.first_rank <= rank
  }
}

// Whether the trail has only what this capture needs, and leaves nothing unkept to follow.
spec fn is_trail_of(past: History, trail: [PartId], rank: Int) -> Bool {
  every at, id in trail {
    past.demand.needs(rank, id) and is_scanned(past, trail, at, rank)
  }
}

proof fn layer_adds_up(past: History, layer: Layer, below: [PartId], rank: Rank) {
  require layer.is_traced(past), layer.trail[..layer.trail_start] == below
  require all_serve(past, [layer], rank), is_trail_of(past, below, rank)
  claim is_trail_of(past, layer.trail, rank)
  claim every at, pair in layer.unkept_until {
    if is_pair_for(rank, layer.unkept_until, at) {
      unkept_size(past, below, rank) + pair.1 == unkept_size(past, layer.trail, rank)
    }
  }
}

// Such a trail has the capture's cost, once it has the roots.
proof fn trace_is_exact(past: History, trail: [PartId], start: Int, rank: Rank) {
  require 0 <= start <= trail.size, rank < past.demand.captures.size, are_distinct(trail)
  require is_trail_of(past, trail, rank), has_unkept(past, trail, past.demand.captures[rank], rank)
  claim past.cost(rank)
    == unkept_size(past, trail[..start], rank) + unkept_size(past, trail[start..], rank)

  prove every id in 0..past.kept_at.size {
    if past.owes(rank, id) { is_listed(id, trail) }
  } by {
    past.owes_by_way_of(rank, id)
  }

  flags = past.kept_at.map(turn => turn >= rank)
  past.demand.web.lists_each_once(trail, flags)
  prove every id in 0..flags.size {
    past.owes(rank, id) == (is_flagged(id, flags) and is_listed(id, trail))
  }

  prove past.cost(rank)
    == past.demand.web.size_where(id => is_flagged(id, flags) and is_listed(id, trail))
}
