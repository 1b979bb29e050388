import ./samples { bundles_of, graph_of }

fn parts_of(objects: [(Int, List<Int>)], captures: [List<Int>]) -> (List<Int>, List<List<Int>>) {
  bundled = bundles_of(objects, captures)
  parts = Outline.of(bundled.shared, bundled.root_flags())
  (parts.sizes.map(size => Int(size)), graph_of(parts.needs).to_lists())
}

test "all of a cycle is one part, wherever captures enter it" {
  expect parts_of([(1, [1]), (2, [2]), (4, [0, 3]), (8, [])], [[0], [1], [2], [3]])
    == ([0, 7, 8], [[], [2], []])
}

test "a library is one part, though its files share each other" {
  expect parts_of([(1, [1, 2]), (2, [2, 3]), (4, [3]), (8, [])], [[0], [0]]) == ([0, 15], [[], []])
}

test "what two parts share is a part of its own, which each needs once" {
  expect parts_of([(1, [2, 2]), (2, [2]), (4, []), (8, [3, 3])], [[0, 0], [1, 1]])
    == ([0, 1, 2, 4], [[], [3], [3], []])
}

test "a root's parts hold just the bundles that it needs" (seed: u64, is_dense: Bool) {
  sample = if is_dense { samples.tangle(seed, 30) } else { samples.sparse(seed, 60) }
  bundled = bundles_of(sample.objects, sample.captures)
  parts = Outline.of(bundled.shared, bundled.root_flags())
  part_of = parts.part_of
  var sizes = List<ByteCount>.filled(parts.sizes.size, 0)
  for bundle, id in part_of { sizes[id] += bundled.shared.sizes[bundle] }
  expect sizes[1..] == parts.sizes[1..]
  for id, needs in graph_of(parts.needs).to_lists() { expect needs.all(needed => needed > id) }

  for rank in 0..bundled.capture_count {
    for root in bundled.roots(rank) {
      is_reached = graph_of(parts.needs).reached([Int(part_of[root])])
      expect part_of.map(id => is_reached[id])
        == graph_of(bundled.shared.needs).reached([Int(root)])
    }
  }
}
