// The words that claims use for a graph of sized things that need each other. Its *nodes* may be
// objects, bundles or parts. None of this is built into the program.

pub spec data Web { sizes: List<Int>, needs: List<List<u32>> }
  where sizes.size == needs.size, every size in sizes { size >= 0 }

// Whether `user` needs `used` directly.
pub spec fn Web.names(self, user: Int, used: Int) -> Bool {
  0 <= user < @sizes.size and 0 <= used < @sizes.size and any id in @needs[user] { id == used }
}

// Whether the flagged nodes include everything that any of them needs.
pub spec fn Web.is_self_contained(self, flags: [Bool]) -> Bool {
  flags.size == @sizes.size and every user in 0..flags.size {
    every used in 0..flags.size {
      if flags[user] and @names(user, used) { flags[used] }
    }
  }
}

spec data Selection { flags: List<Bool> }

// Whether `start` is `end` or needs it, however indirectly: no self-contained selection has the one
// without the other.
pub spec fn Web.reaches(self, start: Int, end: Int) -> Bool {
  opaque

  claim if result { 0 <= start < @sizes.size and 0 <= end < @sizes.size }
  claim if 0 <= start < @sizes.size and start == end or @names(start, end) { result }

  0 <= start < @sizes.size and 0 <= end < @sizes.size and every selection: Selection {
    if @is_self_contained(selection.flags) and selection.flags[start] { selection.flags[end] }
  }
}

// Whether any of the roots is this node or needs it, however indirectly.
pub spec fn Web.is_needed(self, roots: [u32], node: Int) -> Bool {
  any root in roots { @reaches(root, node) }
}

pub spec fn Web.size_of(self, node: Int) -> Int { @sizes.get(node) else 0 }

// The size of the chosen nodes together, with each counted once.
pub spec fn Web.size_where(self, is_chosen: fn(Int) -> Bool) -> Int {
  range_list(0, @sizes.size).sum(node => if is_chosen(node) { @size_of(node) } else { 0 })
}

pub spec fn Web.total_size(self, flags: [Bool]) -> Int {
  @size_where(node => is_flagged(node, flags))
}

// The size of what the roots need that isn't kept yet.
pub spec fn Web.extra_cost(self, roots: [u32], is_kept: [Bool]) -> Int {
  @size_where(node => @is_needed(roots, node) and not is_flagged(node, is_kept))
}

pub spec fn is_flagged(node: Int, flags: [Bool]) -> Bool { 0 <= node < flags.size and flags[node] }

pub spec fn are_flagged(nodes: [u32], flags: [Bool]) -> Bool {
  every node in nodes { is_flagged(node, flags) }
}

pub spec fn is_listed(node: Int, nodes: [u32]) -> Bool {
  any other in nodes { other == node }
}

pub spec fn are_distinct(nodes: [u32]) -> Bool {
  every later, node in nodes {
    every earlier in 0..later { nodes[earlier] != node }
  }
}

pub proof fn Web.reaching_is_transitive(self, start: Int, middle: Int, end: Int) {
  about @reaches(start, middle), @reaches(middle, end)
  claim if @reaches(start, middle) and @reaches(middle, end) { @reaches(start, end) }
}

pub proof fn Web.reaches_what_is_named(self, start: Int, user: Int, used: Int) {
  about @reaches(start, user), @names(user, used)
  claim if @reaches(start, user) and @names(user, used) { @reaches(start, used) }
}

pub proof fn Web.stays_within(self, flags: [Bool], start: Int, end: Int) {
  about @is_self_contained(flags), @reaches(start, end)
  claim if @is_self_contained(flags) and @reaches(start, end) and flags[start] { flags[end] }
}

// What passes from each node to those that it names passes to all that it reaches.
pub proof fn Web.passes_down(self, holds: fn(Int) -> Bool) {
  require every user in 0..@sizes.size {
    every used in 0..@sizes.size {
      if holds(user) and @names(user, used) { holds(used) }
    }
  }

  claim every start in 0..@sizes.size {
    every end in 0..@sizes.size {
      if holds(start) and @reaches(start, end) { holds(end) }
    }
  }

  selection = Selection { flags: range_list(0, @sizes.size).map(node => holds(node)) }
  prove @is_self_contained(selection.flags)
}

// A node is only reached by way of one that names it.
pub proof fn Web.has_last_step(self, start: Int, end: Int) {
  require @reaches(start, end), start != end
  claim any user in 0..@sizes.size { @reaches(start, user) and @names(user, end) }

  if not any user in 0..@sizes.size { @reaches(start, user) and @names(user, end) } {
    @passes_down(node => node != end and @reaches(start, node))
  }
}

pub proof fn Web.flagging_adds_size(self, flags: [Bool], node: Int) {
  require flags.size == @sizes.size, 0 <= node < flags.size, not flags[node]
  claim @total_size(flags.with_item_at(node, true)) == @total_size(flags) + @sizes[node]
}

// Adding up a list counts each node once, if none is on it twice.
pub proof fn Web.lists_each_once(self, nodes: [u32], is_counted: [Bool]) {
  require are_distinct(nodes)
  decreases nodes.size
  claim nodes.sum(node => if is_flagged(node, is_counted) { @size_of(node) } else { 0 })
    == @size_where(node => is_flagged(node, is_counted) and is_listed(node, nodes))

  if nodes.last() is some(last) {
    rest = nodes[..nodes.size - 1]
    @lists_each_once(rest, is_counted)

    if last < @sizes.size {
      sum_differs_at(
        range_list(0, @sizes.size),
        last,
        node => if is_flagged(node, is_counted) and is_listed(node, nodes) {
          @size_of(node)
        } else {
          0
        },
        node => if is_flagged(node, is_counted) and is_listed(node, rest) {
          @size_of(node)
        } else {
          0
        },
      )
    }
  }
}

// Keeping more lowers a cost by no more than the size of what's been kept.
pub proof fn Web.saves_no_more_than_it_keeps(self, roots: [u32], before: [Bool], after: [Bool]) {
  require every node, was_kept in before { is_flagged(node, after) or not was_kept }
  claim @extra_cost(roots, before) + @total_size(before)
    <= @extra_cost(roots, after) + @total_size(after)
}

pub proof fn Web.more_roots_cost_more(self, roots: [u32], root: u32, is_kept: [Bool]) {
  require roots.has(root)
  claim @extra_cost([root], is_kept) <= @extra_cost(roots, is_kept)
}
