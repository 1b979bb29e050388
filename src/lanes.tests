import ./samples { bundles_of }

test "each capture's cost is the one at its turn, in any batch" (seed: u64, is_large: Bool) {
  sample = if is_large { samples.sparse(seed, 2 * lane_count) } else { samples.tangle(seed, 30) }
  bundled = bundles_of(sample.objects, sample.captures)
  (kept_at, expected) = samples.turns_of(bundled, sample.budget)
  ranks = List.filled_by(bundled.capture_count, rank => u32(rank)).reversed()
  costs = shared_costs(History(bundled, kept_at), ranks).sorted()
  expect costs.map(((rank, cost)) => bundled.own_bytes(rank) + cost) == expected
}

test "a worker's later batches start afresh" {
  count = (worker_count + 1) * lane_count + 1
  chain = List.filled_by(count, link => (1, List.filled(min(link, 1), link - 1)))
  bundled = bundles_of(chain, List.filled_by(count, link => List.filled(1, link)))
  past = History(bundled, List.filled(bundled.shared.sizes.size, never_kept))
  costs = shared_costs(past, List.filled_by(count, rank => u32(rank)))
  expect costs.size == count
    and costs.all(((rank, cost)) => bundled.own_bytes(rank) + cost == rank + 1)
}
