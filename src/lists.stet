// Formats a plan's lists, a page of names at a time. Each list is tab-separated, with no header, in
// the order of its input.
import ./digits
import ./names/pages { Page, indexes_where }
import ./objects { ByteCount }
import ./plan { Plan }

pub table Verdict | is_kept: Bool {
  evict           | false
  keep            | true
}

// A row for each object on the page that has this verdict, and for no other. `first` is the
// position of the page's first name.
pub fn Verdict.object_rows(self, page: Page, first: Size, plan: Plan) -> List<u8> {
  claim first + page.names.size <= plan.is_kept.size
  claim result == indexes_where(plan.is_kept[first..first + page.names.size], @is_kept)
    .flat_map(index => object_row(page, first, index, plan))

  object_rows_where(page, first, plan.is_kept, @is_kept, plan)
}

// The same for the objects whose flag is the wanted one.
pub simd fn object_rows_where(
  page: Page,
  first: Size,
  flags: [Bool],
  wanted: Bool,
  plan: Plan,
) -> List<u8> {
  claim first + page.names.size <= flags.size
  claim result == indexes_where(flags[first..first + page.names.size], wanted)
    .flat_map(index => object_row(page, first, index, plan))

  places = page.places_where(flags[first..first + page.count()], wanted)
  spec indexes = places.map(place => Int(place.index))
  var rows = room_for_rows(page, places.size, 1)
  for at, place in places {
    invariant rows == indexes[..at].flat_map(index => object_row(page, first, index, plan))

    rows.extend(page.with_tab(places, at))
    add_number(edit rows, plan.sizes.at(first + place.index), '\n')
  }

  rows
}

// Its name and its size.
spec fn object_row(page: Page, first: Int, index: Int, plan: Plan) -> List<u8> {
  (page.names.get(index) else [])
    + ['\t']
    + signed_decimal(plan.demand.web.size_of(first + index))
    + ['\n']
}

// The same for captures.
pub simd fn Verdict.capture_rows(
  self,
  page: Page,
  first: Size,
  costs: [ByteCount],
  plan: Plan,
) -> List<u8> {
  proved require plan.has_costs(costs)
  claim first + page.names.size <= plan.turns.is_kept.size
  claim result
    == indexes_where(plan.turns.is_kept[first..first + page.names.size], @is_kept)
      .flat_map(index => capture_row(page, first, index, plan))

  places = page.places_where(plan.turns.is_kept[first..first + page.count()], @is_kept)
  spec indexes = places.map(place => Int(place.index))
  var rows = room_for_rows(page, places.size, 3)
  for at, place in places {
    invariant rows == indexes[..at].flat_map(index => capture_row(page, first, index, plan))

    rank = first + place.index
    rows.extend(page.with_tab(places, at))
    add_number(edit rows, rank + 1, '\t')
    add_number(edit rows, costs[rank], '\t')
    add_number(edit rows, plan.turns.rooms[rank], '\n')
  }

  rows
}

// Its name, its rank from 1, its extra cost at its turn, and the room before that.
spec fn capture_row(page: Page, first: Int, index: Int, plan: Plan) -> List<u8> {
  rank = first + index
  (page.names.get(index) else [])
    + ['\t']
    + signed_decimal(rank + 1)
    + ['\t']
    + signed_decimal(plan.demand.extra_cost(plan.turns.is_kept, rank))
    + ['\t']
    + signed_decimal(plan.turns.rooms.get(rank) else 0)
    + ['\n']
}

// An empty list that will probably hold this many rows without growing.
fn room_for_rows(page: Page, row_count: Int, numbers_per_row: Int) -> List<u8> {
  var rows = List<u8>()
  rows.reserve(row_count * (page.mean_width() + 12 * numbers_per_row))
  rows
}

pub inline fn add_number(edit rows: List<u8>, number: ByteCount, ending: u8) {
  claim rows == old rows + signed_decimal(number) + [ending]

  if number < 10_000_000 {
    digits.add(edit rows, number, ending)
  } else {
    rows.extend_number(number, 10)
    rows.push(ending)
  }
}

pub fn summary(plan: Plan) -> Text {
  captures = plan.turns.is_kept.count(is_kept => is_kept)
  objects = plan.is_kept.count(is_kept => is_kept)
  bytes = plan.budget - plan.turns.rooms[plan.turns.is_kept.size]
  "kept {captures.with_commas()} of {plan.turns.is_kept.size.with_noun("capture", "captures")}"
    + " and {objects.with_commas()} of {plan.is_kept.size.with_noun("object", "objects")},"
    + " in {bytes.with_commas()} of {plan.budget.with_noun("byte", "bytes")}"
}
