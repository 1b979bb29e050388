// Marks what a capture needs, and then either charges it to the budget or rolls it back. No other
// module can mark anything as kept. A plan's marker has the shared bundles as its objects.
import ./objects { ByteCount, ObjectId, Objects }
import ./web { are_flagged }

pub type Marker {
  pub readonly objects: read Objects,
  pub readonly budget: ByteCount,
  pub readonly room: ByteCount,
  pub readonly is_kept: List<Bool>,
  // What the kept captures were charged for objects that they share with no other.
  pub readonly own_bytes: ByteCount,
  // The objects that the latest trace marked, whether or not it was rolled back.
  pub readonly trail: List<ObjectId>,
}
  // Whatever a kept object needs is kept too.
  claim @objects.web().is_self_contained(@is_kept)
  // Each kept object is charged once. As the room is never negative, the budget holds them all.
  claim @objects.web().total_size(@is_kept) + @own_bytes + @room == @budget

pub fn Marker.new(objects: Objects, budget: ByteCount) -> Marker {
  claim identical(result.objects, objects) and result.budget == budget and result.room == budget
  claim result.own_bytes == 0 and every is_kept in result.is_kept { not is_kept }

  Marker {
    objects,
    budget,
    room: budget,
    is_kept: List.filled(objects.sizes.size, false),
    own_bytes: 0,
    trail: [],
  }
}

// A marker for plain traces, which `keep` makes. The readers refuse sizes that add up to more than
// an Int, so this budget holds everything.
pub fn Marker.unlimited(objects: Objects) -> Marker {
  claim identical(result.objects, objects) and every is_kept in result.is_kept { not is_kept }

  Marker(objects, Int.max_value())
}

// Keeps the roots and all that they need, in a marker that's unlimited.
pub fn Marker.keep(edit self, roots: [ObjectId]) {
  claim identical(@objects, old @objects) and are_flagged(roots, @is_kept)
  claim adds_needed(@objects, roots, old @is_kept, @is_kept)
  claim adds_trail(old @is_kept, @is_kept, @trail)

  if not @try_to_keep(roots, 0) { panic("the sizes add up to an Int") }
}

// Keeps the roots and all that they need if there's room for those and `own_bytes`, and otherwise
// keeps none of it and returns false.
pub fn Marker.try_to_keep(edit self, roots: [ObjectId], own_bytes: ByteCount) -> Bool {
  claim identical(@objects, old @objects) and @budget == old @budget
  claim result == (own_bytes + @objects.web().extra_cost(roots, old @is_kept) <= old @room)
  claim if result {
    are_flagged(roots, @is_kept)
      and adds_needed(@objects, roots, old @is_kept, @is_kept)
      and adds_trail(old @is_kept, @is_kept, @trail)
      and @room == old @room - own_bytes - @objects.web().extra_cost(roots, old @is_kept)
      and @own_bytes == old @own_bytes + own_bytes
  } else {
    @is_kept == old @is_kept and @room == old @room and @own_bytes == old @own_bytes
  }

  bytes = trace_from(@objects, roots, edit @is_kept, edit @trail, @room - own_bytes) else {
    roll_back(edit @is_kept, @trail)
    return false
  }

  @room -= own_bytes + bytes
  @own_bytes += own_bytes
  true
}

// Whether there's room for all that the roots need. It keeps none of it.
pub fn Marker.would_fit(edit self, roots: [ObjectId]) -> Bool {
  claim identical(@objects, old @objects) and @budget == old @budget
  claim result == (@objects.web().extra_cost(roots, old @is_kept) <= @room)
  claim @is_kept == old @is_kept and @room == old @room and @own_bytes == old @own_bytes

  bytes = trace_from(@objects, roots, edit @is_kept, edit @trail, @room)
  roll_back(edit @is_kept, @trail)
  bytes is not none
}

// How many *steps* the latest trace is worth: one for each object that it marked, and one for each
// of their references.
pub fn Marker.trail_steps(self) -> Int { @trail.sum(object => 1 + @objects.needs.at(object).size) }

// The steps that it would take to try these roots. It finds out by tracing them, and keeps nothing.
pub fn Marker.steps_to_try(edit self, roots: [ObjectId]) -> Int {
  claim keeps_the_same(old self, self)

  _ = trace_from(@objects, roots, edit @is_kept, edit @trail, @room)
  roll_back(edit @is_kept, @trail)
  @trail_steps()
}

// Whether they differ only in their trails.
pub spec fn keeps_the_same(before: Marker, after: Marker) -> Bool {
  identical(after.objects, before.objects)
    and after.budget == before.budget
    and after.is_kept == before.is_kept
    and after.room == before.room
    and after.own_bytes == before.own_bytes
}

// Whether `after` is `before` with all that the roots need marked, and nothing else.
pub spec fn adds_needed(
  objects: Objects,
  roots: [ObjectId],
  before: [Bool],
  after: [Bool],
) -> Bool {
  after.size == before.size and every object in 0..before.size {
    after[object] == (before[object] or objects.web().is_needed(roots, object))
  }
}

// Whether `after` is `before` with the trail's objects marked, none of which was marked before.
spec fn adds_trail(before: [Bool], after: [Bool], trail: [ObjectId]) -> Bool {
  after.size == before.size
    and every object in trail {
      object < before.size and not before[object] and after[object]
    }
    and every object in 0..before.size {
      after[object] == before[object] or any marked in trail { marked == object }
    }
}

// Marks what the roots need that isn't marked yet and returns its size, or stops and returns none
// as soon as that's over `max_bytes`. The trail is both the queue of objects to scan and the log
// that a rollback undoes.
fn trace_from(
  objects: Objects,
  roots: [ObjectId],
  edit marks: [Bool],
  edit trail: List<ObjectId>,
  max_bytes: Int,
) -> ByteCount? {
  proved require objects.web().is_self_contained(marks)
  claim adds_trail(old marks, marks, trail)
  claim if result is some(bytes) {
    bytes == objects.web().total_size(marks) - objects.web().total_size(old marks)
      and are_flagged(roots, marks)
      and objects.web().is_self_contained(marks)
  }

  claim (result is not none) == (objects.web().extra_cost(roots, old marks) <= max_bytes)
  claim if result is not none { adds_needed(objects, roots, old marks, marks) }
  claim if result is some(bytes) { bytes == objects.web().extra_cost(roots, old marks) }

  trail.clear()
  if max_bytes < 0 { return none }
  var bytes = mark_each(objects, roots, edit marks, edit trail), scanned = 0
  while bytes <= max_bytes and scanned < trail.size {
    invariant adds_trail(old marks, marks, trail) and are_flagged(roots, marks)
    invariant bytes == objects.web().total_size(marks) - objects.web().total_size(old marks)
    invariant every object in trail { objects.web().is_needed(roots, object) }
    invariant 0 <= scanned <= trail.size
    invariant every at in 0..scanned { are_flagged(objects.web().needs[trail[at]], marks) }

    needed = objects.needs.at(trail[scanned])
    prove every object in needed {
      if object < marks.size {
        objects.web().names(trail[scanned], object) and objects.web().is_needed(roots, object)
      }
    }

    bytes += mark_each(objects, needed, edit marks, edit trail)
    scanned += 1
  }

  if bytes <= max_bytes { bytes } else { none }
}

// Marks each of `found` that isn't marked yet, adds those to the trail, and returns their size.
inline fn mark_each(
  objects: Objects,
  found: [ObjectId],
  edit marks: [Bool],
  edit trail: List<ObjectId>,
) -> ByteCount {
  proved require marks.size == objects.sizes.size
  claim (old trail).is_prefix_of(trail) and adds_trail(old marks, marks, trail[old trail.size..])
  claim are_flagged(found, marks)
  claim every at in old trail.size..trail.size { found.has(trail[at]) }
  claim result == objects.web().total_size(marks) - objects.web().total_size(old marks)

  var bytes: ByteCount = 0
  for object in found {
    if marks[object] { continue }
    proof objects.web().flagging_adds_size(marks, object)
    marks[object] = true
    trail.push(object)
    bytes += objects.sizes[object]
  }

  bytes
}

fn roll_back(edit marks: [Bool], trail: [ObjectId]) {
  claim every object in 0..marks.size {
    marks[object] == ((old marks)[object] and not any marked in trail { marked == object })
  }

  for object in trail { marks[object] = false }
}
