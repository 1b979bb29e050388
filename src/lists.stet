// Formats a plan's lists, a page of names at a time. Each list is tab-separated, with no header, in
// the order of its input.
import ./names { Page }
import ./objects { ByteCount }
import ./plan { Plan }

pub table Verdict | is_kept: Bool {
  evict           | false
  keep            | true
}

// `first` is the position of the page's first name.
pub simd fn Verdict.object_rows(self, page: Page, first: Int, plan: Plan) -> List<u8> {
  is_kept = plan.is_kept[first..first + page.count()]
  var rows = room_for_rows(page, is_kept.count(flag => flag == @is_kept), 1)
  page.each_with_tab(
    index => is_kept[index] == @is_kept,
    (index, name) => {
      rows.extend(name)
      add_number(edit rows, plan.sizes.at(first + index), '\n')
    },
  )

  rows
}

pub simd fn Verdict.capture_rows(
  self,
  page: Page,
  first: Int,
  costs: [ByteCount],
  plan: Plan,
) -> List<u8> {
  proved require plan.has_costs(costs)

  is_kept = plan.turns.is_kept[first..first + page.count()]
  var rows = room_for_rows(page, is_kept.count(flag => flag == @is_kept), 3)
  page.each_with_tab(
    index => is_kept[index] == @is_kept,
    (index, name) => {
      rows.extend(name)
      add_number(edit rows, first + index + 1, '\t')
      add_number(edit rows, costs[first + index], '\t')
      add_number(edit rows, plan.turns.rooms[first + index], '\n')
    },
  )

  rows
}

// An empty list that will probably hold this many rows without growing.
fn room_for_rows(page: Page, row_count: Int, numbers_per_row: Int) -> List<u8> {
  var rows = List<u8>()
  rows.reserve(row_count * (page.mean_width() + 12 * numbers_per_row))
  rows
}

// A number of up to seven digits is made in one word, along with the byte that follows it.
inline fn add_number(edit rows: List<u8>, number: ByteCount, ending: u8) {
  tested claim rows == concat([old rows, "{number}", [ending]])

  if number >= 10_000_000 {
    rows.extend_number(number, 10)
    rows.push(ending)
    return
  }

  // Ten times the number has a 0 where the ending goes. Each step splits every group of digits.
  tenfold = u64(number) * 10
  fours = tenfold / 10_000 + ((tenfold % 10_000) << 32)
  high_pairs = ((fours * 10_486) >> 20) & 0x7f_0000_007f
  pairs = high_pairs + ((fours - 100 * high_pairs) << 16)
  high_digits = ((pairs * 103) >> 10) & 0x000f_000f_000f_000f
  digits = high_digits + ((pairs - 10 * high_digits) << 8)

  leading_zeros = (digits | (1 << 48)).trailing_zeros() / 8
  rows.put_le64((digits | 0x30_3030_3030_3030 | (u64(ending) << 56)) >> (8 * leading_zeros))
  rows.truncate(rows.size - leading_zeros)
}

pub fn summary(plan: Plan) -> Text {
  captures = plan.turns.is_kept.count(is_kept => is_kept)
  objects = plan.is_kept.count(is_kept => is_kept)
  bytes = plan.budget - plan.turns.rooms[plan.turns.is_kept.size]
  "kept {captures.with_commas()} of {plan.turns.is_kept.size.with_noun("capture", "captures")}"
    + " and {objects.with_commas()} of {plan.is_kept.size.with_noun("object", "objects")},"
    + " in {bytes.with_commas()} of {plan.budget.with_noun("byte", "bytes")}"
}
