// Why the parts give the same costs as the bundles.
part of history

// Whether each part has the turn of one of its first `count` bundles that was kept, if any was.
spec fn takes_turns(turns: [Rank], part_of: [PartId], kept_at: [Rank], count: Int) -> Bool {
  count <= kept_at.size
    and kept_at.size == part_of.size
    and (every id, turn in turns {
      turn == never_kept
        or any bundle in 0..count { part_of[bundle] == id and kept_at[bundle] == turn }
    })
    and every bundle in 0..count {
      part_of[bundle] < turns.size
        and (kept_at[bundle] == never_kept or turns[part_of[bundle]] != never_kept)
    }
}

// Whether each capture needs whole parts, which have the sizes of their bundles.
spec fn has_same_needs(coarse: Demand, fine: Demand, part_of: [PartId]) -> Bool {
  part_of.size == fine.web.sizes.size
    and coarse.captures.size == fine.captures.size
    and every rank in 0..fine.captures.size {
      (every bundle, id in part_of { fine.needs(rank, bundle) == coarse.needs(rank, id) })
        and every id, size in coarse.web.sizes {
          if coarse.needs(rank, id) {
            has_node(part_of, id) and size == size_of_part(fine.web, part_of, id)
          }
        }
    }
}

proof fn parts_keep_needs(coarse: Demand, fine: Demand, part_of: [PartId], is_root: [Bool]) {
  require stands_for(coarse.web, fine.web, part_of, is_root), is_root.size == part_of.size
  require coarse.captures == roots_by_part(fine.captures, part_of)
  require every roots in fine.captures { are_flagged(roots, is_root) }
  claim has_same_needs(coarse, fine, part_of)
}

proof fn parts_keep_costs(
  coarse: Demand,
  fine: Demand,
  part_of: [PartId],
  turns: [Rank],
  kept_at: [Rank],
) {
  require has_same_needs(coarse, fine, part_of), are_turns(fine, kept_at)
  require turns.size == coarse.web.sizes.size, takes_turns(turns, part_of, kept_at, kept_at.size)
  claim keeps_needs_first(coarse, turns)
  claim every rank in 0..fine.captures.size {
    owed_size(coarse, turns, rank) == owed_size(fine, kept_at, rank)
  }

  prove every one, id in part_of {
    every other, other_id in part_of {
      if coarse.web.reaches(id, other_id) { kept_at[other] <= kept_at[one] }
    }
  }

  prove every bundle, id in part_of { turns[id] == kept_at[bundle] }

  prove every rank in 0..fine.captures.size {
    owed_size(coarse, turns, rank) == owed_size(fine, kept_at, rank)
  } by {
    owed = range_list(0, turns.size).map(id => is_owed(coarse, turns, rank, id))
    merging.parts_add_up(coarse.web, fine.web, part_of, owed)
    prove coarse.web.total_size(owed) == owed_size(coarse, turns, rank)
    prove every bundle, id in part_of {
      is_flagged(id, owed) == is_owed(fine, kept_at, rank, bundle)
    }
  }
}
