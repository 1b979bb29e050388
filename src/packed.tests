test "a size of any magnitude is kept exactly" {
  sizes: List<ByteCount> = [0, (1 << 32) - 2, (1 << 32) - 1, 1 << 32, Int.max_value()]
  var objects = PackedObjects()
  objects.add_objects(sizes[..2], [0, 2], [4, 0])
  objects.add_objects(sizes[2..], [1, 1, 2], [2, 3])
  expect objects.unpacked().sizes == sizes
  expect objects.unpacked().needs.to_lists() == [[], [4, 0], [2], [], [3]]
}

test "pairs are sorted into their rows, in order" {
  expect Rows.of_pairs(4, [(2, 7), (0, 8), (2, 5)]) == Rows.of([[8], [], [7, 5], []])
}
