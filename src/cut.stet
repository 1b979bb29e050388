// What the bundles have to be. None of this is built into the program.
import ./demand { Demand }
import ./web { Web, are_distinct, is_flagged, is_listed }

part proofs/cut

// The object graph, cut at every reference to a *head*. Each head has a shared bundle, and those
// are numbered first. The captures' own bundles come after them, in order of rank.
pub spec data Cut { demand: Demand, heads: List<u32> }

pub spec fn Cut.is_head(self, object: Int) -> Bool { is_listed(object, @heads) }

pub spec fn Cut.object_count(self) -> Int { @demand.web.sizes.size }

// Whether every object that's named more than once is a head.
pub spec fn Cut.is_sound(self) -> Bool {
  are_distinct(@heads)
    and only_heads_recur(@demand.web.needs, @heads)
    and only_heads_recur(@demand.captures, @heads)
    and only_heads_overlap(@demand.web.needs, @demand.captures, @heads)
}

// Whether nothing but a head is in two of these lists, or in one of them twice.
pub spec fn only_heads_recur(lists: [List<u32>], heads: [u32]) -> Bool {
  every one, ids in lists {
    every at, id in ids {
      is_listed(id, heads) or every other, other_ids in lists {
        every other_at, other_id in other_ids {
          other_id != id or (other == one and other_at == at)
        }
      }
    }
  }
}

pub spec fn only_heads_overlap(lists: [List<u32>], other_lists: [List<u32>], heads: [u32]) -> Bool {
  every ids in lists {
    every id in ids {
      is_listed(id, heads) or every other_ids in other_lists { not is_listed(id, other_ids) }
    }
  }
}

// The references that stay inside a bundle.
pub spec fn Cut.inside(self) -> Web {
  opaque

  claim result.sizes == @demand.web.sizes
  claim every user in 0..@object_count() {
    every used in 0..@object_count() {
      result.names(user, used) == (@demand.web.names(user, used) and not @is_head(used))
    }
  }

  Web { ..@demand.web, needs: @demand.web.needs.map(ids => ids.filter(id => not @is_head(id))) }
}

// The roots of the capture whose bundle this is.
pub spec fn Cut.roots_of(self, bundle: Int) -> List<u32> {
  @demand.captures.get(bundle - @heads.size) else []
}

pub spec fn Cut.starts_at(self, bundle: Int, object: Int) -> Bool {
  if 0 <= bundle < @heads.size {
    @heads[bundle] == object
  } else {
    is_listed(object, @roots_of(bundle)) and not @is_head(object)
  }
}

pub spec fn Cut.holds(self, bundle: Int, object: Int) -> Bool {
  any start in 0..@object_count() {
    @starts_at(bundle, start) and @inside().reaches(start, object)
  }
}

// Whether the bundle needs this shared one directly.
pub spec fn Cut.uses_head(self, bundle: Int, head: Int) -> Bool {
  is_listed(head, @roots_of(bundle)) or any object in 0..@object_count() {
    @holds(bundle, object) and is_listed(head, @demand.web.needs[object])
  }
}

pub spec fn Cut.size_of(self, bundle: Int) -> Int {
  @demand.web.size_where(object => @holds(bundle, object))
}

// Whether the bundle has this size, and needs just these shared ones.
pub spec fn Cut.has_bundle(self, bundle: Int, size: Int, needs: [u32]) -> Bool {
  opaque
  size == @size_of(bundle)
    and (every shared in needs { shared < @heads.size })
    and every shared, head in @heads { is_listed(shared, needs) == @uses_head(bundle, head) }
}

// `bundled` has the shared bundles, and `own_sizes` the size of each capture's own.
pub spec fn Cut.gives(self, bundled: Demand, own_sizes: [Int]) -> Bool {
  @is_sound()
    and bundled.web.sizes.size == @heads.size
    and bundled.captures.size == @demand.captures.size
    and own_sizes.size == bundled.captures.size
    and (every bundle, size in bundled.web.sizes {
      @has_bundle(bundle, size, bundled.web.needs[bundle])
    })
    and every rank, size in own_sizes {
      @has_bundle(@heads.size + rank, size, bundled.captures[rank])
    }
}

// Whether the object is in the bundle of a kept capture, or in a shared one that's kept.
pub spec fn Cut.is_in_kept(self, kept_shared: [Bool], kept_captures: [Bool], object: Int) -> Bool {
  (any bundle, is_kept in kept_shared { is_kept and @holds(bundle, object) })
    or any rank, is_kept in kept_captures { is_kept and @holds(@heads.size + rank, object) }
}
