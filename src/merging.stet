// When a smaller graph can stand for a larger one. Each node of the larger is in one of its parts.
import ./web { Web, is_flagged }

// Whether tracing `coarse` from a root's part gives just what tracing `fine` from that root would.
pub spec fn stands_for(coarse: Web, fine: Web, part_of: [u32], is_root: [Bool]) -> Bool {
  part_of.size == fine.sizes.size
    and (every id in part_of { id < coarse.sizes.size })
    and every root in 0..part_of.size {
      if is_flagged(root, is_root) {
        (every node, id in part_of {
          fine.reaches(root, node) == coarse.reaches(part_of[root], id)
        })
          and every id, size in coarse.sizes {
            if coarse.reaches(part_of[root], id) {
              has_node(part_of, id) and size == size_of_part(fine, part_of, id)
            }
          }
      }
    }
}

pub spec fn part_at(part_of: [u32], node: Int) -> Int { part_of.get(node) else 0 }

pub spec fn has_node(part_of: [u32], id: Int) -> Bool {
  any other in part_of { other == id }
}

pub spec fn size_of_part(fine: Web, part_of: [u32], id: Int) -> Int {
  fine.size_where(node => part_at(part_of, node) == id)
}

// It's enough that the parts keep every reference, and that each has a *founder* that needs all of
// it. Parts below `first_part` are for nodes that were left out.
pub proof fn founders_suffice(
  coarse: Web,
  fine: Web,
  part_of: [u32],
  is_root: [Bool],
  founders: [Int],
  first_part: Int,
) {
  require part_of.size == fine.sizes.size, founders.size == coarse.sizes.size
  require every node, id in part_of {
    id < founders.size and (id < first_part or fine.reaches(founders[id], node))
  }

  require every root, id in part_of {
    if is_flagged(root, is_root) { id >= first_part and fine.reaches(root, founders[id]) }
  }

  require every user, id in part_of {
    every used, below in part_of {
      if id >= first_part and fine.names(user, used) { id == below or coarse.names(id, below) }
    }
  }

  require every id in 0..founders.size {
    every below in 0..founders.size {
      if coarse.names(id, below) {
        below >= first_part
          and has_node(part_of, below)
          and fine.reaches(founders[id], founders[below])
      }
    }
  }

  require every id, size in coarse.sizes {
    id < first_part or size == size_of_part(fine, part_of, id)
  }

  claim stands_for(coarse, fine, part_of, is_root)

  prove every root in 0..part_of.size {
    if is_flagged(root, is_root) {
      every node, id in part_of {
        if fine.reaches(root, node) { coarse.reaches(part_of[root], id) }
      }
    }
  } by {
    fine.passes_down(node => {
      part_at(part_of, node) >= first_part
        and coarse.reaches(part_at(part_of, root), part_at(part_of, node))
    })
  }

  prove every root in 0..part_of.size {
    if is_flagged(root, is_root) {
      every id in 0..founders.size {
        if coarse.reaches(part_of[root], id) {
          id >= first_part and has_node(part_of, id) and fine.reaches(root, founders[id])
        }
      }
    }
  } by {
    coarse.passes_down(id => {
      id >= first_part and has_node(part_of, id) and fine.reaches(root, founders.get(id) else -1)
    })
  }
}

// Choosing whole parts gives the same size, whether it's added up by part or by node.
pub proof fn parts_add_up(coarse: Web, fine: Web, part_of: [u32], is_chosen: [Bool]) {
  require is_chosen.size == coarse.sizes.size
  require every id, size in coarse.sizes {
    if is_chosen[id] { size == size_of_part(fine, part_of, id) }
  }

  claim coarse.total_size(is_chosen)
    == fine.size_where(node => is_flagged(part_at(part_of, node), is_chosen))

  ids = range_list(0, coarse.sizes.size)
  nodes = range_list(0, fine.sizes.size)

  prove every node in nodes {
    ids.sum(id => share(fine, part_of, is_chosen, id, node))
      == if is_flagged(part_at(part_of, node), is_chosen) { fine.size_of(node) } else { 0 }
  } by {
    if part_at(part_of, node) < ids.size {
      sum_differs_at(
        ids,
        part_at(part_of, node),
        id => share(fine, part_of, is_chosen, id, node),
        _ => 0,
      )
    }
  }

  sum_by_rows_or_columns(
    ids,
    nodes,
    (id, node) => share(fine, part_of, is_chosen, id, node),
    id => if is_flagged(id, is_chosen) { coarse.size_of(id) } else { 0 },
    node => if is_flagged(part_at(part_of, node), is_chosen) { fine.size_of(node) } else { 0 },
  )
}

spec fn share(fine: Web, part_of: [u32], is_chosen: [Bool], id: Int, node: Int) -> Int {
  if part_at(part_of, node) == id and is_flagged(id, is_chosen) { fine.size_of(node) } else { 0 }
}

// Merging twice is as good as merging once.
pub proof fn merges_combine(
  coarse: Web,
  middle: Web,
  fine: Web,
  outer: [u32],
  inner: [u32],
  both: [u32],
  has_root: [Bool],
  is_root: [Bool],
) {
  require stands_for(coarse, middle, outer, has_root), stands_for(middle, fine, inner, is_root)
  require both.size == inner.size, every node, id in inner { both[node] == outer[id] }
  require every node, id in inner {
    if is_flagged(node, is_root) { is_flagged(id, has_root) }
  }

  claim stands_for(coarse, fine, both, is_root)

  prove every root in 0..both.size {
    every id, size in coarse.sizes {
      if is_flagged(root, is_root) and coarse.reaches(both[root], id) {
        has_node(both, id) and size == size_of_part(fine, both, id)
      }
    }
  } by {
    prove every node, other in outer {
      if other == id { middle.reaches(inner[root], node) }
    }

    parts_add_up(middle, fine, inner, outer.map(other => other == id))
  }
}
