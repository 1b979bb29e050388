import ./samples { objects_of }

// Pages 0, 1 and 2 share the style 3, which needs the font 4. Page 2 also has a video, 5.
fn three_pages() -> Objects {
  objects_of([(1, [3]), (2, [3, 3]), (4, [3, 5]), (10, [4]), (20, []), (500, [])])
}

test "a shared object is charged to the first capture that keeps it" {
  objects = three_pages()
  var marker = Marker(objects, 100)
  expect marker.try_to_keep([0], _ => false) == Attempt { is_kept: true, bytes: 31 }
  expect marker.try_to_keep([1], _ => false) == Attempt { is_kept: true, bytes: 2 }
  expect marker.room == 67
}

test "a trace that overflows is rolled back, so the next capture pays for what they share" {
  objects = three_pages()
  var marker = Marker(objects, 100)
  expect marker.try_to_keep([2], _ => false) == Attempt { is_kept: false, bytes: 534 }
  expect marker.room == 100 and not marker.is_kept.has(true)
  expect marker.try_to_keep([1], _ => false) == Attempt { is_kept: true, bytes: 32 }
}

test "a capture may fill the budget exactly, and one that adds nothing still fits" {
  objects = three_pages()
  var marker = Marker(objects, 31)
  expect marker.try_to_keep([1], _ => false) == Attempt { is_kept: false, bytes: 32 }
  expect marker.try_to_keep([0], _ => false) == Attempt { is_kept: true, bytes: 31 }
  expect marker.try_to_keep([3, 0], _ => false) == Attempt { is_kept: true, bytes: 0 }
}

test "a cycle and a repeated root are each charged once" {
  objects = objects_of([(1, [0, 1]), (2, [2]), (4, [0])])
  var marker = Marker(objects, 7)
  expect marker.try_to_keep([1, 1], _ => false) == Attempt { is_kept: true, bytes: 7 }
}

test "a trace that stops is rolled back even if it would fit, and leaves its trail" {
  objects = three_pages()
  var marker = Marker(objects, 1000)
  expect marker.try_to_keep([2], object => object == 3) is none
  expect marker.trail == [2, 3, 5] and marker.room == 1000 and not marker.is_kept.has(true)
}

test "a trace doesn't stop at an object that's kept already" {
  objects = three_pages()
  var marker = Marker(objects, 1000)
  _ = marker.try_to_keep([0], _ => false)
  expect marker.try_to_keep([1], object => object == 3) == Attempt { is_kept: true, bytes: 2 }
}
