// What a mirror in use has before it's updated, and which captures it can serve with that.
import ./demand { Demand }
import ./marker { Marker }
import ./objects { Entry, ObjectId, Objects }
import ./rows { Rows }
import ./web { Web, is_flagged, is_listed }

// An object is *held* if the mirror lists it with its size. A capture is *live* if everything that
// it needs is held, and *broken* if it isn't live but the mirror lists one of its roots. This has
// its own copy of the graph, since a plan keeps none.
pub type Survey {
  pub readonly objects: Objects,
  pub readonly captures: Rows,
  pub readonly entries: List<Entry>,
  pub readonly is_held: List<Bool>,
  pub readonly is_live: List<Bool>,
  pub readonly is_broken: List<Bool>,
}
  claim @is_held.size == @objects.sizes.size and @is_live.size == @captures.lists().size
  claim every object, is_held in @is_held {
    is_held == any entry in @entries { holds(entry, object, @objects.web()) }
  }

  claim every rank, is_live in @is_live {
    is_live == Demand { web: @objects.web(), captures: @captures.lists() }.is_whole(rank, @is_held)
  }

  claim @is_broken.size == @is_live.size and every rank, is_broken in @is_broken {
    is_broken == (not @is_live[rank] and lists_a_root(@entries, @captures.lists()[rank]))
  }

pub spec fn Survey.demand(self) -> Demand {
  Demand { web: @objects.web(), captures: @captures.lists() }
}

// Whether the mirror lists any of these, at any size.
pub spec fn lists_a_root(entries: [Entry], roots: [ObjectId]) -> Bool {
  any root in roots {
    any entry in entries { entry.object == root }
  }
}

// Whether the entry has this object's name and its size.
pub spec fn holds(entry: Entry, object: Int, web: Web) -> Bool {
  entry.object is some(named) and named == object and web.sizes.get(object) == entry.size
}

// Whether the entry has an unknown name or a wrong size.
pub spec fn is_stale(entry: Entry, web: Web) -> Bool {
  not (entry.object is some(object) and holds(entry, object, web))
}

pub fn Survey.of(take objects: Objects, take captures: Rows, take entries: List<Entry>) -> Survey {
  claim result.demand() == Demand { web: objects.web(), captures: captures.lists() }
  claim result.entries == entries

  var is_held = List.filled(objects.sizes.size, false)
  for entry in entries {
    if held_object(entry, objects) is some(object) { is_held[object] = true }
  }

  is_damaged = damaged_objects(objects, is_held)
  is_live =
    List.filled_by(captures.count(), rank => captures.at(rank).all(root => not is_damaged[root]))
  is_broken = broken_captures(objects, captures, entries, is_live)
  Survey { objects, captures, entries, is_held, is_live, is_broken }
}

fn broken_captures(
  objects: Objects,
  captures: Rows,
  entries: [Entry],
  is_live: [Bool],
) -> List<Bool> {
  proved require is_live.size == captures.lists().size
  claim result.size == is_live.size and every rank, is_broken in result {
    is_broken == (not is_live[rank] and lists_a_root(entries, captures.lists()[rank]))
  }

  var has_entry = List.filled(objects.sizes.size, false)
  for at, entry in entries {
    invariant every object, flag in has_entry {
      flag == any done in 0..at { entries[done].object is some(named) and named == object }
    }

    if entry.object is some(object) { has_entry[object] = true }
  }

  List.filled_by(
    is_live.size,
    rank => not is_live[rank] and captures.at(rank).any(root => has_entry[root]),
  )
}

// Returns none for an unknown name or a wrong size.
pub fn held_object(entry: Entry, objects: Objects) -> ObjectId? {
  claim every object: Int {
    holds(entry, object, objects.web()) == (result is some(held) and held == object)
  }

  object = try entry.object
  if objects.sizes[object] == entry.size { object } else { none }
}

// Flags each object that isn't held, or needs one that isn't. One trace finds them all, as it goes
// against the references.
fn damaged_objects(objects: Objects, is_held: [Bool]) -> List<Bool> {
  proved require is_held.size == objects.sizes.size
  claim result.size == is_held.size and every object, is_damaged in result {
    is_damaged
      == any lost in 0..is_held.size { not is_held[lost] and objects.web().reaches(object, lost) }
  }

  var missing = List<ObjectId>(), pairs = List<(u32, u32)>()
  spec web = objects.web()
  for object, flag in is_held {
    // So far, `missing` has only objects that aren't held.
    invariant every lost in missing { lost < object and not is_held[lost] }

    // It has all of those.
    invariant every done in 0..object { is_held[done] or is_listed(done, missing) }

    // And `pairs` has the held objects' references, turned around.
    invariant every pair in pairs {
      pair.1 < object and any id in web.needs[pair.1] { id == pair.0 }
    }

    invariant every user in 0..object {
      if is_held[user] {
        every used in web.needs[user] {
          any pair in pairs { pair.0 == used and pair.1 == user }
        }
      }
    }

    if flag {
      for needed in objects.needs.at(object) { pairs.push((needed, u32(object))) }
    } else {
      missing.push(u32(object))
    }
  }

  // This is a plain trace, which only asks what's reached, so zeros stand in for the sizes.
  users = Objects { sizes: List.filled(is_held.size, 0), needs: Rows.of_pairs(is_held.size, pairs) }
  var marker = Marker.unlimited(users)
  marker.keep(missing)
  proof finds_the_damage(web, users.web(), is_held, missing, marker.is_kept)
  marker.is_kept
}

proof fn finds_the_damage(web: Web, users: Web, is_held: [Bool], missing: [u32], marks: [Bool]) {
  spec count = web.sizes.size

  require is_held.size == count, users.sizes.size == count, users.is_self_contained(marks)
  require every object in 0..count {
    is_listed(object, missing) == not is_held[object]
      and marks[object] == users.is_needed(missing, object)
  }

  require every user in 0..count {
    every used in 0..count {
      (web.names(user, used) or not users.names(used, user))
        and if is_held[user] and web.names(user, used) { users.names(used, user) }
    }
  }

  claim every object, is_marked in marks {
    is_marked
      == any lost in 0..count { not is_flagged(lost, is_held) and web.reaches(object, lost) }
  }

  web.passes_down(object => not is_flagged(object, marks))
  users.passes_down(object => any lost in 0..count {
    not is_flagged(lost, is_held) and web.reaches(object, lost)
  })
}
