// Why the bundles that are made are the right ones.
part of bundles

spec fn are_rows(lists: [List<u32>], starts: [Int], ids: [u32]) -> Bool {
  are_bounds(starts, ids.size)
    and lists.size == starts.size - 1
    and every row, list in lists { list == ids[starts[row]..starts[row + 1]] }
}

// An object that the tally didn't count twice is named in just one place, if any.
proof fn shared_ids_are_enough(
  cut: Cut,
  starts: [Int],
  references: [u32],
  root_starts: [Int],
  roots: [u32],
) {
  require are_rows(cut.demand.web.needs, starts, references),
    are_rows(cut.demand.captures, root_starts, roots)
  require are_distinct(cut.heads)
  require every id: u32 {
    is_listed(id, cut.heads) or references.count_of(id) + roots.count_of(id) < 2
  }

  claim cut.is_sound()
}

spec fn size_of_group(number: Int, bundle_count: Int) -> Int {
  min(group_size, bundle_count - number * group_size)
}

// Whether these are the groups from `start` on, of the `count` bundles that begin with `first`.
spec fn are_groups_from(start: Int, groups: [Group], cut: Cut, first: Int, count: Int) -> Bool {
  every at, group in groups {
    group.is_of(cut, first + (start + at) * group_size, size_of_group(start + at, count))
  }
}

spec fn are_groups(groups: [Group], cut: Cut, first: Int, count: Int) -> Bool {
  groups.size == count.ceil_div(group_size) and are_groups_from(0, groups, cut, first, count)
}

spec fn are_members(groups: [Members], cut: Cut, first: Int, count: Int) -> Bool {
  groups.size == count.ceil_div(group_size) and every number, members in groups {
    members.are_of(cut, first + number * group_size, size_of_group(number, count))
  }
}

spec fn are_shared(sizes: [ByteCount], needs: [List<u32>], cut: Cut) -> Bool {
  sizes.size == needs.size
    and every bundle, size in sizes { cut.has_bundle(bundle, size, needs[bundle]) }
}

spec fn can_walk(cut: Cut, bundle_count: Int, captures: Rows?) -> Bool {
  if captures is some(roots) {
    roots.lists() == cut.demand.captures
  } else {
    bundle_count == cut.heads.size
  }
}

spec fn has_only_kept(found: Tally, cut: Cut, kept_shared: [Bool], kept_captures: [Bool]) -> Bool {
  every object in 0..cut.object_count() {
    if found.count(object) > 0 { cut.is_in_kept(kept_shared, kept_captures, object) }
  }
}

// Whether it has the objects of each kept bundle that's in one of this worker's groups below `end`.
spec fn has_share(
  found: Tally,
  cut: Cut,
  first: Int,
  is_kept: [Bool],
  worker: Int,
  end: Int,
) -> Bool {
  every bundle, flag in is_kept {
    every object in 0..cut.object_count() {
      number = bundle / group_size
      if flag
          and number < end
          and number % tally.worker_count == worker
          and cut.holds(first + bundle, object) {
        found.count(object) > 0
      }
    }
  }
}

spec fn Bundles.own_sizes(self) -> List<Int> {
  range_list(0, @capture_count).map(rank => @own_size(rank))
}
