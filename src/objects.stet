// The object graph: how large each stored object is, and which others it needs.
import graph { Graph }

pub type ByteCount = Int where it >= 0

// An object's position in the graph.
pub type ObjectId = u32

// Objects may need each other in a cycle, as two pages that frame each other do.
pub data Objects { sizes: List<ByteCount>, needs: Graph } where sizes.size == needs.node_count

// Whether the flagged objects include everything that any of them needs.
pub spec fn Objects.is_self_contained(self, flags: [Bool]) -> Bool {
  flags.size == @sizes.size and every object in 0..flags.size {
    if flags[object] { are_flagged(@needs.successors(object), flags) }
  }
}

// The size of the flagged objects together, with each counted once.
pub spec fn Objects.total_size(self, flags: [Bool]) -> Int {
  range_list(0, @sizes.size)
    .sum(object => if is_flagged(object, flags) { @sizes[object] } else { 0 })
}

// Whether the roots need this object, however indirectly: no self-contained set that has the roots
// can do without it.
pub spec fn Objects.is_needed(self, roots: [ObjectId], object: Int) -> Bool {
  every flags: List<Bool> {
    if @is_self_contained(flags) and are_flagged(roots, flags) { is_flagged(object, flags) }
  }
}

// The size of what the roots need that isn't kept yet.
pub spec fn Objects.extra_cost(self, roots: [ObjectId], is_kept: [Bool]) -> Int {
  range_list(0, @sizes.size).sum(object => {
    if @is_needed(roots, object) and not is_flagged(object, is_kept) { @sizes[object] } else { 0 }
  })
}

pub spec fn is_flagged(object: Int, flags: [Bool]) -> Bool {
  0 <= object < flags.size and flags[object]
}

pub spec fn are_flagged(objects: [ObjectId], flags: [Bool]) -> Bool {
  every object in objects { is_flagged(object, flags) }
}
