test "a size of any magnitude is kept exactly" {
  sizes: List<ByteCount> = [0, (1 << 32) - 2, (1 << 32) - 1, 1 << 32, Int.max_value()]
  var objects = PackedObjects()
  objects.add_objects(sizes[..2], [0, 2], [4, 0])
  objects.add_objects(sizes[2..], [1, 1, 2], [2, 3])
  expect List.filled_by(5, object => objects.size_of(object)) == sizes
  expect List.filled_by(5, object => copy objects.needs_of(object)) == [[], [4, 0], [2], [], [3]]
}
