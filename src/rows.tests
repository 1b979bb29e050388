test "pairs are sorted into their rows, in order" {
  expect Rows.of_pairs(4, [(2, 7), (0, 8), (2, 5)]) == Rows.of([[8], [], [7, 5], []])
}

test "rows can't overlap, or leave an id out" {
  expect are_ends([], 0) and are_ends([0, 2, 2], 2)
  expect not (are_ends([], 1) or are_ends([2, 1, 2], 2) or are_ends([-1, 2], 2) or are_ends([1], 2))
}
