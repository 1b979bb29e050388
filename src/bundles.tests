import ./model
import ./samples { bundles_of, graph_of }

test "what's named once joins the capture or the shared object above it" {
  // Pages 0 and 1 embed the gallery 2, which has the pictures 3 and 4. Page 0 also has an image, 5.
  bundles = bundles_of(
    [(1, [2, 5]), (2, [2]), (4, [3, 4]), (8, []), (16, []), (32, []), (64, [])],
    [[0], [1]],
  )
  expect bundles.shared.sizes == [28] and graph_of(bundles.shared.needs).to_lists() == [[]]
  expect bundles.own_bytes(0) == 33 and bundles.roots(0) == [0]
  expect bundles.own_bytes(1) == 2 and bundles.roots(1) == [0]
  expect bundles.kept_objects([false, true], [true])
    == [false, true, true, true, true, false, false]
}

test "a cycle that nothing enters is in no bundle" {
  bundles = bundles_of([(1, [1]), (2, [0]), (4, [2]), (8, [])], [[3]])
  expect bundles.kept_objects([true], []) == [false, false, false, true]
}

test "a capture's bundles hold just what it needs" (seed: u64, position: u16) {
  sample = samples.sparse(seed, 3 * group_size)
  bundles = bundles_of(sample.objects, sample.captures)
  rank = Int(position) % sample.captures.size
  is_reached = graph_of(bundles.shared.needs).reached(bundles.roots(rank).map(root => Int(root)))
  var bytes = bundles.own_bytes(rank)
  for bundle, size in bundles.shared.sizes {
    if is_reached[bundle] { bytes += size }
  }

  alone =
    model.answer(model.Sample { ..sample, captures: [sample.captures[rank]], budget: 1 << 60 })
  is_chosen = List.filled_by(bundles.capture_count, other => other == rank)
  expect bytes == alone.turns[0].1 and bundles.kept_objects(is_chosen, is_reached) == alone.is_kept
}
