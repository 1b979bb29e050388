import ./samples { graph_of, objects_of }

test "objects share a leader just when they need each other" (seed: u64, is_dense: Bool) {
  sample = if is_dense { samples.tangle(seed, 30) } else { samples.sparse(seed, 60) }
  objects = objects_of(sample.objects)
  found = leaders(objects)
  labels = graph_of(objects.needs).strongly_connected_components().labels
  for one, leader in found {
    expect found.map(other => other == leader) == labels.map(label => label == labels[one])
  }
}
