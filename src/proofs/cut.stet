// Why marking bundles is as good as marking objects.
part of cut

pub proof fn Cut.holds_what_is_named(self, bundle: Int, user: Int, used: Int) {
  about @holds(bundle, user), @demand.web.names(user, used)
  claim if @holds(bundle, user) and @demand.web.names(user, used) and not @is_head(used) {
    @holds(bundle, used)
  }
}

// No object is in two bundles.
pub proof fn Cut.holds_once(self, one: Int, other: Int, object: Int) {
  require @is_sound(), @holds(one, object), @holds(other, object)
  claim one == other

  prove every first in 0..@object_count() {
    every second in 0..@object_count() {
      if @starts_at(one, first)
          and @starts_at(other, second)
          and @inside().reaches(first, object)
          and @inside().reaches(second, object) {
        first == second
      }
    }
  } by {
    @has_one_way_down(one, other, first, second, object)
  }
}

proof fn Cut.has_one_way_down(self, one: Int, other: Int, first: Int, second: Int, object: Int) {
  require @is_sound(), @starts_at(one, first), @starts_at(other, second)
  require @inside().reaches(first, object), @inside().reaches(second, object)
  claim first == second

  inside = @inside()

  if first != second {
    if inside.reaches(second, first) { inside.has_last_step(second, first) }
    prove every user in 0..@object_count() {
      every used in 0..@object_count() {
        if inside.names(user, used) and inside.reaches(second, used) {
          inside.reaches(second, user)
        }
      }
    } by {
      inside.has_last_step(second, used)
    }

    inside.passes_down(node => not inside.reaches(second, node))
  }
}

// Whether the object is in the capture's own bundle, or in a shared one that the capture needs.
spec fn Cut.brings(self, bundled: Demand, rank: Int, object: Int) -> Bool {
  @holds(@heads.size + rank, object)
    or any bundle in 0..@heads.size { bundled.needs(rank, bundle) and @holds(bundle, object) }
}

// A capture's bundles have just the objects that it needs.
proof fn Cut.brings_what_is_needed(self, bundled: Demand, own_sizes: [Int], rank: Int) {
  require @gives(bundled, own_sizes), 0 <= rank < own_sizes.size
  claim every object in 0..@object_count() {
    @demand.needs(rank, object) == @brings(bundled, rank, object)
  }

  @brings_enough(bundled, own_sizes, rank)
  @brings_no_more(bundled, own_sizes, rank)
}

proof fn Cut.brings_enough(self, bundled: Demand, own_sizes: [Int], rank: Int) {
  require @gives(bundled, own_sizes), 0 <= rank < own_sizes.size
  claim every object in 0..@object_count() {
    if @demand.needs(rank, object) { @brings(bundled, rank, object) }
  }

  own = @heads.size + rank
  prove @has_bundle(own, own_sizes[rank], bundled.captures[rank])

  prove every shared, head in @heads {
    if @uses_head(own, head) { bundled.needs(rank, shared) }
  }

  prove every bundle in 0..@heads.size {
    every shared, head in @heads {
      if bundled.needs(rank, bundle) and @uses_head(bundle, head) { bundled.needs(rank, shared) }
    }
  }

  prove every root in @demand.captures[rank] {
    if root < @object_count() { @brings(bundled, rank, root) }
  } by {
    prove @inside().reaches(root, root)
  }

  @demand.web.passes_down(object => @brings(bundled, rank, object))
}

proof fn Cut.brings_no_more(self, bundled: Demand, own_sizes: [Int], rank: Int) {
  require @gives(bundled, own_sizes), 0 <= rank < own_sizes.size
  claim every object in 0..@object_count() {
    if @brings(bundled, rank, object) { @demand.needs(rank, object) }
  }

  own = @heads.size + rank
  @inside().passes_down(object => @demand.needs(rank, object))

  prove every root in bundled.captures[rank] { @is_head_needed(rank, root) } by {
    @needs_the_head(own, @heads[root], rank)
  }

  bundled.web.passes_down(bundle => @is_head_needed(rank, bundle))
}

spec fn Cut.is_head_needed(self, rank: Int, bundle: Int) -> Bool {
  @heads.get(bundle) is some(head) and (head >= @object_count() or @demand.needs(rank, head))
}

proof fn Cut.needs_the_head(self, bundle: Int, head: u32, rank: Int) {
  require @uses_head(bundle, head), 0 <= rank < @demand.captures.size
  require bundle < @heads.size or bundle == @heads.size + rank
  require every object in 0..@object_count() {
    if @holds(bundle, object) { @demand.needs(rank, object) }
  }

  claim head >= @object_count() or @demand.needs(rank, head)
}

// Whether the object is in one of the first `count` bundles that are chosen.
spec fn Cut.is_in_chosen(self, is_chosen: [Bool], count: Int, object: Int) -> Bool {
  any bundle in 0..count { is_flagged(bundle, is_chosen) and @holds(bundle, object) }
}

// The kept objects are those in the kept bundles. `kept_shared` and then `verdicts` flag those.
pub proof fn Cut.keeps_whole_bundles(
  self,
  bundled: Demand,
  own_sizes: [Int],
  verdicts: [Bool],
  kept_shared: [Bool],
) {
  require @gives(bundled, own_sizes),
    verdicts.size == own_sizes.size,
    kept_shared.size == @heads.size
  require every bundle, is_kept in kept_shared {
    is_kept == bundled.is_kept_before(verdicts, verdicts.size, bundle)
  }

  claim every object in 0..@object_count() {
    @demand.is_kept_before(verdicts, verdicts.size, object)
      == @is_in_kept(kept_shared, verdicts, object)
  }

  prove every rank in 0..verdicts.size {
    every object in 0..@object_count() {
      @demand.needs(rank, object) == @brings(bundled, rank, object)
    }
  } by {
    @brings_what_is_needed(bundled, own_sizes, rank)
  }
}

// A capture's bundles cost just what its objects do.
pub proof fn Cut.keeps_costs(self, bundled: Demand, own_sizes: [Int], verdicts: [Bool], rank: Int) {
  require @gives(bundled, own_sizes), 0 <= rank < own_sizes.size
  claim @demand.extra_cost(verdicts, rank) == own_sizes[rank] + bundled.extra_cost(verdicts, rank)

  own = @heads.size + rank
  is_new = range_list(0, @heads.size).map(
    bundle => bundled.needs(rank, bundle) and not bundled.is_kept_before(verdicts, rank, bundle)
  )
  prove every higher in 0..rank + 1 {
    every object in 0..@object_count() {
      @demand.needs(higher, object) == @brings(bundled, higher, object)
    }
  } by {
    @brings_what_is_needed(bundled, own_sizes, higher)
  }

  prove every one in 0..own + 1 {
    every other in 0..own + 1 {
      every object in 0..@object_count() {
        if @holds(one, object) and @holds(other, object) { one == other }
      }
    }
  } by {
    @holds_once(one, other, object)
  }

  prove every object in 0..@object_count() {
    (@demand.needs(rank, object) and not @demand.is_kept_before(verdicts, rank, object))
      == (@holds(own, object) or @is_in_chosen(is_new, @heads.size, object))
  }

  prove @demand.extra_cost(verdicts, rank)
    == @size_of(own) + @demand.web.size_where(object => @is_in_chosen(is_new, @heads.size, object))

  prove @has_bundle(own, own_sizes[rank], bundled.captures[rank])
  @bundles_add_up(bundled, own_sizes, is_new, @heads.size)
}

proof fn Cut.bundles_add_up(
  self,
  bundled: Demand,
  own_sizes: [Int],
  is_chosen: [Bool],
  count: Int,
) {
  require @gives(bundled, own_sizes), 0 <= count <= @heads.size
  decreases count
  claim @demand.web.size_where(object => @is_in_chosen(is_chosen, count, object))
    == range_list(0, count)
      .sum(bundle => if is_flagged(bundle, is_chosen) { bundled.web.size_of(bundle) } else { 0 })

  if count > 0 {
    last = count - 1
    @bundles_add_up(bundled, own_sizes, is_chosen, last)
    prove every bundle in 0..last {
      every object in 0..@object_count() { not (@holds(bundle, object) and @holds(last, object)) }
    } by {
      @holds_once(bundle, last, object)
    }

    prove @demand.web.size_where(object => @is_in_chosen(is_chosen, count, object))
      == @demand.web.size_where(object => @is_in_chosen(is_chosen, last, object))
        + if is_flagged(last, is_chosen) { @size_of(last) } else { 0 }
  }
}
