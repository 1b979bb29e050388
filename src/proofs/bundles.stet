// Why the bundles that are made are the right ones.
part of bundles

spec fn are_rows(lists: [List<u32>], starts: [Int], ids: [u32]) -> Bool {
  are_bounds(starts, ids.size)
    and lists.size == starts.size - 1
    and every row, list in lists { list == ids[starts[row]..starts[row + 1]] }
}

// An object that the tally didn't count twice is named in just one place, if any.
proof fn repeats_are_enough(
  cut: Cut,
  starts: [Int],
  references: [u32],
  root_starts: [Int],
  roots: [u32],
) {
  require are_rows(cut.demand.web.needs, starts, references),
    are_rows(cut.demand.captures, root_starts, roots)
  require are_distinct(cut.heads)
  require every id: u32 {
    is_listed(id, cut.heads) or references.count_of(id) + roots.count_of(id) < 2
  }

  claim cut.is_sound()

  rows_repeat_only(cut.demand.web.needs, starts, references, cut.heads)
  rows_repeat_only(cut.demand.captures, root_starts, roots, cut.heads)
  prove every id in references { is_listed(id, cut.heads) or not roots.has(id) } by {
    count_of_positive(references, id)
    count_of_positive(roots, id)
  }

  prove only_share(cut.demand.web.needs, cut.demand.captures, cut.heads)
}

proof fn rows_repeat_only(lists: [List<u32>], starts: [Int], ids: [u32], heads: [u32]) {
  require are_rows(lists, starts, ids),
    every id: u32 { is_listed(id, heads) or ids.count_of(id) < 2 }
  claim only_repeats(lists, heads)

  prove every later, id in ids {
    every earlier in 0..later {
      if ids[earlier] == id { is_listed(id, heads) }
    }
  } by {
    count_of_repeated(ids, earlier, later)
  }
}
