// Finds the objects that need each other, by Gabow's path-based search. The graph library has a
// search too, but claims nothing about its answer.
import ./objects { ObjectId, Objects }

// For each object, a *leader* that it shares with all of those that are on a cycle with it.
pub fn leaders(objects: Objects) -> List<ObjectId> {
  claim are_leaders(objects, result)

  count = objects.sizes.size
  var search = Search {
    objects,
    leaders: List.filled_by(count, object => u32(object)),
    positions: List.filled(count, unseen),
  }

  for first in 0..count {
    if search.positions[first] == unseen { search.explore(u32(first)) }
  }

  search.leaders
}

// Whether each object and its leader need each other.
pub spec fn are_leaders(objects: Objects, leaders: [ObjectId]) -> Bool {
  leaders.size == objects.sizes.size and every object, leader in leaders {
    objects.web().reaches(object, leader) and objects.web().reaches(leader, object)
  }
}

const unseen = u32.max_value()
const closed = unseen - 1

// An object is *open* until its leader is settled. `cuts` divide the open ones into runs.
type Search {
  objects: read Objects,
  leaders: List<ObjectId>,
  positions: List<u32>,
  open: List<ObjectId> = [],
  cuts: List<u32> = [],
}
  claim are_leaders(@objects, @leaders) and @positions.size == @leaders.size
  claim every object, position in @positions {
    position >= closed or (position < @open.size and @open[position] == object)
  }
  claim every at, cut in @cuts {
    cut < @open.size and every earlier in 0..at { @cuts[earlier] < cut }
  }
  claim if not @open.is_empty() { @cuts.first() == 0 }

  // An open object needs all of the later ones, and the earlier ones in its run.
  claim every later in 0..@open.size {
    every earlier in 0..later + 1 { @objects.web().reaches(@open[earlier], @open[later]) }
  }
  claim every later in 0..@open.size {
    every earlier in 0..later {
      @objects.web().reaches(@open[later], @open[earlier])
        or any cut in @cuts { earlier < cut <= later }
    }
  }

fn Search.explore(edit self, first: ObjectId) {
  proved require @open.is_empty() and first < @objects.sizes.size
  claim identical(@objects, old @objects) and @open.is_empty()

  // Each step of the path is an open object's position, and how many of its needs have been seen.
  var path: List<(u32, u32)> = [(@enter(first), 0)]
  while path.last() is some((position, seen)) {
    if @cuts[@cuts.size - 1] > position {
      @close_run()
      continue
    }

    needs = @objects.needs.at(@open[position])
    if seen >= needs.size {
      _ = path.pop()
      continue
    }

    if seen == 0 { @prefetch(needs) }
    needed = needs[seen]
    path[path.size - 1].1 += 1
    found_at = @positions[needed]
    prove @objects.web().reaches(@open[@open.size - 1], @open[position])
    prove @objects.web().names(@open[position], needed)
    if found_at == unseen {
      path.push((@enter(needed), 0))
    } else if found_at != closed {
      @join_runs(found_at)
    }
  }

  while not @open.is_empty() { @close_run() }
}

// The search can't go on until it has each of these, so this lets their cache misses overlap.
inline fn Search.prefetch(self, needs: [ObjectId]) {
  for needed in needs.first_items(16) {
    @positions.prefetch(needed)
    @objects.needs.starts.prefetch(needed)
  }
}

// Opens the object, in a run of its own, and returns its position.
inline fn Search.enter(edit self, object: ObjectId) -> u32 {
  proved require object < @objects.sizes.size
  proved require @open.is_empty() or @objects.web().reaches(@open[@open.size - 1], object)
  claim identical(@objects, old @objects)

  position = u32(@open.size)
  @positions[object] = position
  @cuts.push(position)
  @open.push(object)
  position
}

// The last open object needs the one at this position, so all from there on are in one run.
inline fn Search.join_runs(edit self, position: u32) {
  proved require position < @open.size
  proved require @objects.web().reaches(@open[@open.size - 1], @open[position])
  claim identical(@objects, old @objects)

  var count = @cuts.size
  while @cuts[count - 1] > position { count -= 1 }

  @cuts.truncate(count)
}

// The first object of the last run becomes the leader of all of it.
inline fn Search.close_run(edit self) {
  claim identical(@objects, old @objects)

  start = @cuts[@cuts.size - 1]
  leader = @open[start]
  for at in start..@open.size {
    @leaders[@open[at]] = leader
    @positions[@open[at]] = closed
  }

  @open.truncate(start)
  _ = @cuts.pop()
}
