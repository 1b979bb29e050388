import ./samples { objects_of }

const eager = Tuning { min_part_steps: 5, max_footprint: 1000, free_steps: 1000 }
const nothing_kept = [false; 6]

// The styles 0 and 1 head parts, which share the font 3. The image 5 is on its own.
fn two_styles() -> Objects {
  objects_of([(1, [2, 3]), (2, [3, 4]), (10, []), (20, []), (40, []), (100, [])])
}

fn after_two_rollbacks(objects: Objects, tuning: Tuning) -> Memory {
  var memory = Memory(objects, tuning)
  for _ in 0..2 { memory.note_rollback([0, 1, 2, 3, 4], nothing_kept) }
  memory
}

test "a part is remembered when it's rolled back for the second time" {
  objects = two_styles()
  var memory = Memory(objects, eager)
  memory.note_rollback([0, 2, 3], nothing_kept)
  expect not memory.knows(0)
  memory.note_rollback([0, 1, 2, 3, 4], nothing_kept)
  expect memory.knows(0) and not memory.knows(1) and not memory.knows(2)
}

test "one rollback of a cycle counts once, and then the cycle is known from any of its objects" {
  objects = objects_of([(1, [1]), (2, [2]), (4, [0])])
  var memory = Memory(objects, eager)
  memory.note_rollback([0, 1, 2], nothing_kept)
  expect not memory.knows(2)
  memory.note_rollback([1, 2, 0], nothing_kept)
  expect memory.knows(2) and memory.extra_cost([2]) == 7
}

test "what two parts share, or a part and the trail, is counted once" {
  objects = two_styles()
  var memory = after_two_rollbacks(objects, eager)
  expect memory.extra_cost([0, 1]) == 73
  expect memory.extra_cost([3, 0, 5]) == 131
}

test "a part gets cheaper when some of it is kept" {
  objects = two_styles()
  var memory = after_two_rollbacks(objects, eager)
  expect memory.extra_cost([0]) == 31
  memory.note_kept([3])
  expect memory.extra_cost([0]) == 11
}

test "a memory that has overspent gives no answer until rollbacks have paid for it" {
  objects = two_styles()
  var memory = after_two_rollbacks(objects, Tuning { ..eager, free_steps: 20 })
  expect memory.knows(0) and memory.extra_cost([0]) is none
  for _ in 0..100 { memory.note_rollback([0, 2, 3], nothing_kept) }
  expect memory.extra_cost([0]) == 31
}

test "a full memory forgets its parts" {
  objects = two_styles()
  var memory = after_two_rollbacks(objects, Tuning { ..eager, max_footprint: 2 })
  expect memory.knows(0) and not memory.can_answer()
  memory.note_rollback([5], nothing_kept)
  expect not memory.knows(0) and memory.can_answer()
}
