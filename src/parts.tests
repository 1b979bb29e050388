import ./samples

test "a chain gets a part every few links, numbered from the far end" {
  chain = Graph.of_lists([[1], [2], [3], [4], [5], [6], []])
  expect lay_out(chain, 5).part_headed_by == [0, 2, 0, 0, 1, 0, 0]
}

test "all of a cycle heads one part" {
  layout = lay_out(Graph.of_lists([[1], [2], [3], [1, 4], []]), 5)
  expect layout.part_count == 1 and layout.part_headed_by == [0, 1, 1, 1, 0]
}

test "a part's slots are together, even if its objects were listed apart" {
  slots = lay_out(Graph.of_lists([[], [], [], [], [0, 2], [1, 3]]), 5).slots
  expect slots == [3, 0, 4, 1, 5, 2]
}

test "every object has a slot of its own" (seed: u64) {
  needs = samples.objects_of(samples.tangle(seed, 30).objects).needs
  expect lay_out(needs, 4).slots.sorted() == List.filled_by(needs.node_count, slot => u32(slot))
}
