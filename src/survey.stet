// What a mirror in use has before it's updated, and which captures it can serve with that.
import ./marker { Marker }
import ./objects { Entry, ObjectId, Objects }
import ./rows { Rows }

// An object is *held* if the mirror lists it with its size. A capture is *live* if everything that
// it needs is held. This has its own copy of the graph, since a plan keeps none.
pub type Survey {
  pub readonly objects: Objects,
  pub readonly captures: Rows,
  pub readonly entries: List<Entry>,
  pub readonly is_held: List<Bool>,
  pub readonly is_live: List<Bool>,
}

pub fn Survey.of(take objects: Objects, take captures: Rows, take entries: List<Entry>) -> Survey {
  var is_held = List.filled(objects.sizes.size, false)
  for entry in entries {
    if held_object(entry, objects) is some(object) { is_held[object] = true }
  }

  is_damaged = damaged_objects(objects, is_held)
  is_live =
    List.filled_by(captures.count(), rank => captures.at(rank).all(root => not is_damaged[root]))
  Survey { objects, captures, entries, is_held, is_live }
}

// Returns none for an unknown name or a wrong size.
pub fn held_object(entry: Entry, objects: Objects) -> ObjectId? {
  object = try entry.object
  if objects.sizes[object] == entry.size { object } else { none }
}

// Flags each object that isn't held, or needs one that isn't. One trace finds them all, as it goes
// against the references.
fn damaged_objects(objects: Objects, is_held: [Bool]) -> List<Bool> {
  var missing = List<ObjectId>(), pairs = List<(u32, u32)>()
  for object, flag in is_held {
    if flag {
      for needed in objects.needs.at(object) { pairs.push((needed, u32(object))) }
    } else {
      missing.push(u32(object))
    }
  }

  users = Objects { sizes: List.filled(is_held.size, 0), needs: Rows.of_pairs(is_held.size, pairs) }
  var marker = Marker(users, 0)
  if not marker.try_to_keep(missing, 0) { panic("these take no room") }
  marker.is_kept
}
