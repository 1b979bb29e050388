// Formats a plan's lists, a page of names at a time. Each list is tab-separated, with no header, in
// the order of its input.
import ./digits
import ./names { Page }
import ./objects { ByteCount }
import ./plan { Plan }

pub table Verdict | is_kept: Bool {
  evict           | false
  keep            | true
}

// `first` is the position of the page's first name.
pub simd fn Verdict.object_rows(self, page: Page, first: Int, plan: Plan) -> List<u8> {
  is_kept = plan.is_kept[first..first + page.count()]
  var rows = room_for_rows(page, is_kept.count(flag => flag == @is_kept), 1)
  page.each_with_tab(
    index => is_kept[index] == @is_kept,
    (index, name) => {
      rows.extend(name)
      add_number(edit rows, plan.sizes.at(first + index), '\n')
    },
  )

  rows
}

pub simd fn Verdict.capture_rows(
  self,
  page: Page,
  first: Int,
  costs: [ByteCount],
  plan: Plan,
) -> List<u8> {
  proved require plan.has_costs(costs)

  is_kept = plan.turns.is_kept[first..first + page.count()]
  var rows = room_for_rows(page, is_kept.count(flag => flag == @is_kept), 3)
  page.each_with_tab(
    index => is_kept[index] == @is_kept,
    (index, name) => {
      rows.extend(name)
      add_number(edit rows, first + index + 1, '\t')
      add_number(edit rows, costs[first + index], '\t')
      add_number(edit rows, plan.turns.rooms[first + index], '\n')
    },
  )

  rows
}

// An empty list that will probably hold this many rows without growing.
fn room_for_rows(page: Page, row_count: Int, numbers_per_row: Int) -> List<u8> {
  var rows = List<u8>()
  rows.reserve(row_count * (page.mean_width() + 12 * numbers_per_row))
  rows
}

inline fn add_number(edit rows: List<u8>, number: ByteCount, ending: u8) {
  claim rows == old rows + signed_decimal(number) + [ending]

  if number < 10_000_000 {
    digits.add(edit rows, number, ending)
  } else {
    rows.extend_number(number, 10)
    rows.push(ending)
  }
}

pub fn summary(plan: Plan) -> Text {
  captures = plan.turns.is_kept.count(is_kept => is_kept)
  objects = plan.is_kept.count(is_kept => is_kept)
  bytes = plan.budget - plan.turns.rooms[plan.turns.is_kept.size]
  "kept {captures.with_commas()} of {plan.turns.is_kept.size.with_noun("capture", "captures")}"
    + " and {objects.with_commas()} of {plan.is_kept.size.with_noun("object", "objects")},"
    + " in {bytes.with_commas()} of {plan.budget.with_noun("byte", "bytes")}"
}
