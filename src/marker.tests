import ./samples { objects_of }

// Pages 0, 1 and 2 share the style 3, which needs the font 4. Page 2 also has a video, 5.
fn three_pages() -> Objects {
  objects_of([(1, [3]), (2, [3, 3]), (4, [3, 5]), (10, [4]), (20, []), (500, [])])
}

test "a shared object is charged to the first capture that keeps it" {
  objects = three_pages()
  var marker = Marker(objects, 100)
  expect marker.try_to_keep([0]) == Attempt { is_kept: true, bytes: 31 }
  expect marker.try_to_keep([1]) == Attempt { is_kept: true, bytes: 2 }
  expect marker.room == 67
}

test "a trace that overflows is rolled back, so the next capture pays for what they share" {
  objects = three_pages()
  var marker = Marker(objects, 100)
  expect marker.try_to_keep([2]) == Attempt { is_kept: false, bytes: 534 }
  expect marker.room == 100 and not marker.is_kept.has(true)
  expect marker.try_to_keep([1]) == Attempt { is_kept: true, bytes: 32 }
}

test "a capture may fill the budget exactly, and one that adds nothing still fits" {
  objects = three_pages()
  var marker = Marker(objects, 31)
  expect marker.try_to_keep([1]) == Attempt { is_kept: false, bytes: 32 }
  expect marker.try_to_keep([0]) == Attempt { is_kept: true, bytes: 31 }
  expect marker.try_to_keep([3, 0]) == Attempt { is_kept: true, bytes: 0 }
}

test "a cycle and a repeated root are each charged once" {
  objects = objects_of([(1, [0, 1]), (2, [2]), (4, [0])])
  var marker = Marker(objects, 7)
  expect marker.try_to_keep([1, 1]) == Attempt { is_kept: true, bytes: 7 }
}
