// Many short lists of ids, end to end.

pub type Rows { pub readonly starts: List<Size> = [0], pub readonly ids: List<u32> = [] }
  claim are_bounds(@starts, @ids.size)

// Whether these cut `size` items into rows, with none left over.
pub spec fn are_bounds(starts: [Int], size: Int) -> Bool {
  starts.size > 0 and starts[0] == 0 and starts[starts.size - 1] == size and is_rising(starts)
}

pub spec fn is_rising(numbers: [Int]) -> Bool {
  every later in 0..numbers.size {
    every earlier in 0..later { numbers[earlier] <= numbers[later] }
  }
}

// The rows as plain lists, which is how claims see them.
pub spec fn Rows.lists(self) -> List<List<u32>> {
  opaque

  claim result.size == @starts.size - 1
  claim every row in 0..result.size { result[row] == @ids[@starts[row]..@starts[row + 1]] }

  range_list(0, @starts.size - 1).map(row => @ids[@starts[row]..@starts[row + 1]])
}

pub fn Rows.new() -> Rows {
  claim result.lists().size == 0

  Rows {}
}

pub fn Rows.of(lists: [[u32]]) -> Rows {
  claim result.lists() == lists

  var starts: List<Size> = [0], ids = List<u32>()
  for list in lists {
    ids.extend(list)
    starts.push(ids.size)
  }

  Rows { starts, ids }
}

// The same rows, with `names[id]` in place of each id.
pub fn Rows.renamed(take self, names: [u32]) -> Rows {
  claim result.lists().size == @lists().size
  claim every row, ids in @lists() {
    result.lists()[row].size == ids.size
      and every at, id in ids { names.get(id) == result.lists()[row][at] }
  }

  Rows { ids: @ids.map(id => names[id]), starts: @starts }
}

// Makes `count` rows, and puts each id in the row that's paired with it.
pub fn Rows.of_pairs(count: Size, pairs: [(u32, u32)]) -> Rows {
  require pairs.all(pair => pair.0 < count)
  claim result.lists().size == count
  claim every pair in pairs { result.lists()[pair.0].has(pair.1) }
  claim every row in 0..count {
    every id in result.lists()[row] {
      any pair in pairs { pair.0 == row and pair.1 == id }
    }
  }

  var starts = List<Size>.filled(count + 1, 0), ids = List.filled(pairs.size, u32(0))
  for at, (row, _) in pairs {
    invariant starts.size == count + 1
    invariant every other in 0..count + 1 { starts[other] == count_in(pairs[..at], other) }

    starts[row] += 1
  }

  proof counts_add_up(pairs, count)
  for row in 0..count {
    invariant starts.size == count + 1
    invariant every other in 0..count + 1 {
      starts[other]
        == if other <= row { count_before(pairs, other + 1) } else { count_in(pairs, other) }
    }

    starts[row + 1] += starts[row]
  }

  for at, (row, id) in reverse pairs {
    invariant starts.size == count + 1 and ids.size == pairs.size
    invariant every other in 0..count + 1 {
      starts[other] == count_before(pairs, other) + count_in(pairs[..at], other)
    }

    invariant every other in 0..count + 1 {
      count_before(pairs, other) <= starts[other] <= count_before(pairs, other + 1)
    }

    invariant every pair in pairs[at..] {
      any place in starts[pair.0]..count_before(pairs, pair.0 + 1) { ids[place] == pair.1 }
    }

    invariant every other in 0..count {
      every place in starts[other]..count_before(pairs, other + 1) {
        any pair in pairs { pair.0 == other and pair.1 == ids[place] }
      }
    }

    starts[row] -= 1
    ids[starts[row]] = id
  }

  Rows { starts, ids }
}

spec fn count_in(pairs: [(u32, u32)], row: Int) -> Int { pairs.count(pair => pair.0 == row) }

spec fn count_before(pairs: [(u32, u32)], row: Int) -> Int {
  opaque

  claim 0 <= result <= pairs.size

  pairs.count(pair => pair.0 < row)
}

proof fn counts_add_up(pairs: [(u32, u32)], count: Int) {
  require every pair in pairs { pair.0 < count }
  claim count_before(pairs, 0) == 0 and count_before(pairs, count) == pairs.size
  claim every row in 0..count + 1 {
    count_before(pairs, row + 1) == count_before(pairs, row) + count_in(pairs, row)
  }

  claim every later in 0..count + 2 {
    every earlier in 0..later { count_before(pairs, earlier) <= count_before(pairs, later) }
  }
}

pub fn Rows.count(self) -> Size {
  claim result == @lists().size

  @starts.size - 1
}

pub inline fn Rows.at(self, row: Int) -> [u32] {
  claim 0 <= row < @lists().size and result == @lists()[row]

  @ids[@starts[row]..@starts[row + 1]]
}

pub fn Rows.add_row(edit self, ids: [u32]) {
  claim @lists() == (old self).lists() + [ids]

  @ids.extend(ids)
  @starts.push(@ids.size)
}

// Adds a row for each of `ends`, which are positions in `ids`.
pub fn Rows.add_rows(edit self, ends: [Int], ids: [u32]) {
  require are_ends(ends, ids.size)
  claim @starts == old @starts + ends.map(end => old @ids.size + end) and @ids == old @ids + ids

  for end in ends { @starts.push(@ids.size + end) }

  @ids.extend(ids)
}

// Whether rows that end at these positions follow each other, and have `size` items in all.
pub fn are_ends(ends: [Int], size: Size) -> Bool {
  claim if result { are_bounds([0] + ends, size) }

  ends.is_sorted() and (ends.first() else 0) >= 0 and (ends.last() else 0) == size
}

pub fn Rows.append(edit self, other: Rows) {
  claim @lists() == (old self).lists() + other.lists()

  for end in other.starts[1..] { @starts.push(@ids.size + end) }

  @ids.extend(other.ids)
}
