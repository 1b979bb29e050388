// Writes a plan as four lists. Each is tab-separated, with no header, in the order of its input.
import ./collector { Plan }
import ./input { Catalog, Ranking }

pub type Subject = captures | objects

pub table Listing | file_name: Str       | subject: Subject | is_kept: Bool {
  keep_captures   | "keep-captures.tsv"  | :captures        | true
  evict_captures  | "evict-captures.tsv" | :captures        | false
  keep_objects    | "keep-objects.tsv"   | :objects         | true
  evict_objects   | "evict-objects.tsv"  | :objects         | false
}

pub fn Listing.write<E>(
  self,
  catalog: Catalog,
  ranking: Ranking,
  plan: Plan,
  add: fn([u8]) fails E,
) {
  var row = List<u8>()
  match @subject {
    :captures => for position, turn in plan.turns {
      if turn.is_kept != @is_kept { continue }
      format_row(edit row, ranking.names.key_at(position), [
        position + 1,
        turn.extra_cost,
        turn.room,
      ])
      add(row)
    }
    :objects => for object, is_kept in plan.is_kept {
      if is_kept != @is_kept { continue }
      format_row(edit row, catalog.names.key_at(object), [catalog.objects.sizes[object]])
      add(row)
    }
  }
}

fn format_row(edit row: List<u8>, name: [u8], numbers: [Int]) {
  row.clear()
  row.extend(name)
  for number in numbers {
    row.push('\t')
    row.extend_number(number, 10)
  }

  row.push('\n')
}

pub fn summary(plan: Plan, budget: Int) -> Text {
  captures = plan.turns.count(turn => turn.is_kept)
  objects = plan.is_kept.count(is_kept => is_kept)
  bytes = plan.turns.sum(turn => if turn.is_kept { turn.extra_cost } else { 0 })
  "kept {captures.with_commas()} of {plan.turns.size.with_noun("capture", "captures")}"
    + " and {objects.with_commas()} of {plan.is_kept.size.with_noun("object", "objects")},"
    + " in {bytes.with_commas()} of {budget.with_noun("byte", "bytes")}"
}
