// What holds during a walk. `first` is the group's first bundle, and `count` is how many it has.
part of walk

spec fn has_each_once(ids: [u32], heads: [u32]) -> Bool {
  every later, id in ids {
    is_listed(id, heads) or every earlier in 0..later { ids[earlier] != id }
  }
}

spec fn Found.has(self, object: Int, owner: Int) -> Bool {
  any queued in @queue { queued.0 == object and queued.1 == owner }
}

spec fn Found.has_need(self, owner: Int, head: Int, heads: [u32]) -> Bool {
  any pair in @needs {
    pair.0 == owner and pair.1 < heads.size and heads[pair.1] == head
  }
}

// Whether the owner has each of these objects, or needs the bundle that it heads.
spec fn Found.has_all(self, ids: [u32], owner: Int, heads: [u32]) -> Bool {
  every id in ids {
    if is_listed(id, heads) { @has_need(owner, id, heads) } else { @has(id, owner) }
  }
}

// Whether this is `before` with just these references added, once each.
spec fn Found.follows(self, before: Found, ids: [u32], owner: Int, heads: [u32]) -> Bool {
  before.queue.is_prefix_of(@queue)
    and before.needs.is_prefix_of(@needs)
    and @has_all(ids, owner, heads)
    and (every at in before.queue.size..@queue.size {
      @queue[at].1 == owner
        and is_listed(@queue[at].0, ids)
        and not is_listed(@queue[at].0, heads)
        and every earlier in before.queue.size..at { @queue[earlier].0 != @queue[at].0 }
    })
    and every at in before.needs.size..@needs.size {
      @needs[at].0 == owner and @needs[at].1 < heads.size and is_listed(heads[@needs[at].1], ids)
    }
}

// Whether no object has been found twice, and all that's been found is right.
spec fn Found.is_true(self, cut: Cut, first: Int, count: Int) -> Bool {
  (every at, (object, owner) in @queue {
    owner < count
      and (object >= cut.object_count() or cut.holds(first + owner, object))
      and every earlier in 0..at { @queue[earlier].0 != object }
  })
    and every (owner, shared) in @needs {
      owner < count and shared < cut.heads.size and cut.uses_head(first + owner, cut.heads[shared])
    }
}

spec fn Found.has_tops(self, cut: Cut, first: Int, count: Int) -> Bool {
  every owner in 0..count {
    @has_all(cut.roots_of(first + owner), owner, cut.heads)
      and if 0 <= first + owner < cut.heads.size { @has(cut.heads[first + owner], owner) }
  }
}

spec fn Found.has_started(self, cut: Cut, first: Int, count: Int) -> Bool {
  opaque
  @is_true(cut, first, count)
    and @has_tops(cut, first, count)
    and every (object, owner) in @queue { cut.starts_at(first + owner, object) }
}

// Whether the objects before `end` in the queue have been followed, and no others have.
spec fn Found.is_walked_to(self, end: Int, cut: Cut, first: Int, count: Int) -> Bool {
  opaque

  claim if result { 0 <= end <= @queue.size }

  0 <= end <= @queue.size
    and @is_true(cut, first, count)
    and @has_tops(cut, first, count)
    and (every at in 0..end {
      @queue[at].0 < cut.object_count()
        and @has_all(cut.demand.web.needs[@queue[at].0], @queue[at].1, cut.heads)
    })
    and every (object, owner) in @queue {
      cut.starts_at(first + owner, object)
        or any at in 0..end { is_listed(object, cut.demand.web.needs[@queue[at].0]) }
    }
}

spec fn size_owned(owner: Int, queue: [(ObjectId, u8)], web: Web) -> Int {
  queue.sum(queued => if queued.1 == owner { web.size_of(queued.0) } else { 0 })
}

spec fn are_sizes(sizes: [ByteCount], queue: [(ObjectId, u8)], web: Web) -> Bool {
  every owner, size in sizes { size == size_owned(owner, queue, web) }
}

spec fn is_leaf(object: Int, web: Web) -> Bool {
  0 <= object < web.needs.size and web.needs[object].size == 0
}

// Whether the first `count` parents are in order, and skip only objects that need nothing.
spec fn are_parents(
  parents: [Size],
  count: Int,
  queue: [(ObjectId, u8)],
  start: Int,
  end: Int,
  web: Web,
) -> Bool {
  0 <= count <= parents.size and 0 <= start and end <= queue.size and every number in 0..count + 1 {
    low = if number == 0 { start } else { parents[number - 1] + 1 }
    high = if number == count { end } else { parents[number] }
    start <= low <= high <= end and every at in low..high { is_leaf(queue[at].0, web) }
  }
}

proof fn starts_from_heads(found: Found, cut: Cut, first: Int, count: Int) {
  require cut.is_sound(), 0 <= first, first + count <= cut.heads.size
  require found.needs.is_empty(), found.queue.size == count
  require every at, queued in found.queue { queued.0 == cut.heads[first + at] and queued.1 == at }
  claim found.has_started(cut, first, count)

  prove every (object, _) in found.queue {
    object >= cut.object_count() or cut.inside().reaches(object, object)
  }
}

proof fn starts_from_roots(
  before: Found,
  after: Found,
  cut: Cut,
  first: Int,
  owner: u8,
  roots: [u32],
) {
  require cut.is_sound(),
    first >= cut.heads.size,
    cut.demand.captures.get(first + owner - cut.heads.size) == roots
  require before.has_started(cut, first, owner), after.follows(before, roots, owner, cut.heads)
  claim after.has_started(cut, first, owner + 1)
}

proof fn skips_leaves(found: Found, start: Int, end: Int, cut: Cut, first: Int, count: Int) {
  require found.is_walked_to(start, cut, first, count), start <= end <= found.queue.size
  require every at in start..end { is_leaf(found.queue[at].0, cut.demand.web) }
  claim found.is_walked_to(end, cut, first, count)
}

proof fn follows_one_more(before: Found, after: Found, at: Int, cut: Cut, first: Int, count: Int) {
  require cut.is_sound(), before.is_walked_to(at, cut, first, count), at < before.queue.size
  require before.queue[at].0 < cut.object_count()
  require after.follows(
    before,
    cut.demand.web.needs[before.queue[at].0],
    before.queue[at].1,
    cut.heads,
  )
  claim after.is_walked_to(at + 1, cut, first, count)

  (user, owner) = before.queue[at]
  needs = cut.demand.web.needs[user]

  // Nothing else names what this object does, so none of that has been found yet.
  prove every (object, _) in before.queue { cut.is_head(object) or not is_listed(object, needs) }
  prove after.is_true(cut, first, count)
  prove after.has_tops(cut, first, count)
}

proof fn makes_the_group(found: Found, group: Group, cut: Cut, first: Int, count: Int) {
  require cut.is_sound(), found.is_walked_to(found.queue.size, cut, first, count), first >= 0
  require group.sizes.size == count, are_sizes(group.sizes, found.queue, cut.demand.web)
  require group.members.objects == found.queue.map(queued => queued.0)
  require group.members.owners == found.queue.map(queued => queued.1)
  require group.needs.lists().size == count
  require every pair in found.needs { pair.0 < count and group.needs.lists()[pair.0].has(pair.1) }
  require every owner, needs in group.needs.lists() {
    every shared in needs {
      any pair in found.needs { pair.0 == owner and pair.1 == shared }
    }
  }

  claim group.is_of(cut, first, count)

  prove every owner in 0..count {
    every object in 0..cut.object_count() {
      cut.holds(first + owner, object) == found.has(object, owner)
    }
  } by {
    finds_all(found, cut, first, count, owner)
  }

  prove group.members.are_of(cut, first, count)
  prove every owner, size in group.sizes { size == cut.size_of(first + owner) } by {
    sizes_add_up(found, cut, first + owner, owner)
  }

  prove every owner, needs in group.needs.lists() {
    every shared, head in cut.heads {
      is_listed(shared, needs) == cut.uses_head(first + owner, head)
    }
  } by {
    prove if cut.uses_head(first + owner, head) { found.has_need(owner, head, cut.heads) }
  }
}

proof fn finds_all(found: Found, cut: Cut, first: Int, count: Int, owner: Int) {
  require found.is_walked_to(found.queue.size, cut, first, count), 0 <= owner < count
  claim every object in 0..cut.object_count() {
    if cut.holds(first + owner, object) { found.has(object, owner) }
  }

  cut.inside().passes_down(object => found.has(object, owner))
}

proof fn sizes_add_up(found: Found, cut: Cut, bundle: Int, owner: Int) {
  spec ids = found.queue.map(queued => queued.0)

  require are_distinct(ids)
  require every object in 0..cut.object_count() {
    cut.holds(bundle, object) == found.has(object, owner)
  }

  claim size_owned(owner, found.queue, cut.demand.web) == cut.size_of(bundle)

  web = cut.demand.web
  flags = range_list(0, cut.object_count()).map(object => cut.holds(bundle, object))
  web.lists_each_once(ids, flags)
  prove every (object, other) in found.queue {
    object >= flags.size or flags[object] == (other == owner)
  }

  prove size_owned(owner, found.queue, web)
    == ids.sum(id => if is_flagged(id, flags) { web.size_of(id) } else { 0 })
  prove every object, is_held in flags { is_listed(object, ids) or not is_held }
}
