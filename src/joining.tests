import ./samples { objects_of }

test "an object has its first line's place, and is listed once" {
  lines = objects_of([(20, []), (10, [0]), (20, []), (10, [0]), (3, [1]), (20, [])])
  expect join(lines, [0, 1, 0, 1, 2, 0]) == objects_of([(20, []), (10, [0]), (3, [1])])
}

test "a later line adds just the needs that are new, and takes none away" {
  lines = objects_of([(7, [2, 2]), (5, []), (7, []), (7, [1, 2, 1]), (6, [0]), (7, [0, 1])])
  expect join(lines, [0, 1, 0, 0, 2, 0]) == objects_of([(7, [2, 2, 1, 0]), (5, []), (6, [0])])
}

test "an object can't have two sizes" {
  expect join(objects_of([(5, []), (6, []), (5, []), (each(4, 6), [])]), [0, 1, 0, 0]) is none
}
