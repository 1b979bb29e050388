import ./samples { objects_of }

// Pages 0, 1 and 2 share the style 3, which needs the font 4. Page 2 also has a video, 5.
fn three_pages() -> Objects {
  objects_of([(1, [3]), (2, [3, 3]), (4, [3, 5]), (10, [4]), (20, []), (500, [])])
}

fn Marker.charge_for(edit self, roots: [ObjectId], own_bytes: Int = 0) -> Int? {
  before = @room
  if @try_to_keep(roots, own_bytes) { before - @room } else { none }
}

test "a shared object is charged to the first capture that keeps it" {
  objects = three_pages()
  var marker = Marker(objects, 100)
  expect marker.charge_for([0]) == 31
  expect marker.charge_for([1]) == 2
  expect marker.room == 67
}

test "a trace that overflows is rolled back, so the next capture pays for what they share" {
  objects = three_pages()
  var marker = Marker(objects, 100)
  expect marker.charge_for([2]) is none
  expect marker.room == 100 and not marker.is_kept.has(true)
  expect marker.charge_for([1]) == 32
}

test "a capture may fill the budget exactly, and one that adds nothing still fits" {
  objects = three_pages()
  var marker = Marker(objects, 31)
  expect marker.charge_for([1]) is none
  expect marker.charge_for([0]) == 31
  expect marker.charge_for([3, 0]) == 0
}

test "a cycle and a repeated root are each charged once" {
  objects = objects_of([(1, [0, 1]), (2, [2]), (4, [0])])
  var marker = Marker(objects, 7)
  expect marker.charge_for([1, 1]) == 7
}

test "a capture's own bytes count against the room" {
  objects = three_pages()
  var marker = Marker(objects, 40)
  expect marker.charge_for([], 41) is none and marker.charge_for([0], 10) is none
  expect marker.charge_for([0], 9) == 40
}

test "a trace stops as soon as it overflows" {
  objects = three_pages()
  var marker = Marker(objects, 100)
  expect marker.charge_for([2]) is none and marker.trail == [2, 3, 5]
}

test "asking whether something would fit keeps none of it, and doesn't enter what's kept" {
  objects = three_pages()
  var marker = Marker(objects, 33)
  expect marker.charge_for([0]) == 31 and not marker.would_fit([2])
  expect marker.would_fit([1]) and marker.trail == [1] and not marker.is_kept[1]
}

test "a trace's steps are its objects and their references, and counting them keeps nothing" {
  objects = three_pages()
  var marker = Marker(objects, 100)
  expect marker.steps_to_try([1]) == 6 and marker.room == 100 and not marker.is_kept.has(true)
  expect marker.charge_for([0]) == 31 and marker.steps_to_try([1]) == 3
}
