// Leaves out the names that have come up before, as they do in joined lists of objects, and
// renumbers the rest. joining.stet then joins their lines.
import parallel
import ./hashing { max_page_size }
import ./packer { HashedPage, Packer, names_of }
import ./pages { Page, indexes_where }
import ./table { Register, Repeat, Table }

// A table that has each name once, in the order of their first appearances. If any is repeated,
// this also returns the position in that table of each of the register's names.
pub fn distinct_table(take register: Register, seed: u64) -> (Table, List<Int>?) {
  (table, repeats) = Table.with_repeats(register, seed)
  if repeats.is_empty() { return (table, none) }

  first_positions = copy table.first_positions
  pages = table.into_pages()
  (is_first, positions) = renumber(first_positions[pages.size], repeats)
  repacked = parallel.filled_by(pages.size, number => {
    repack(pages[number], is_first[first_positions[number]..first_positions[number + 1]], seed)
  })

  _ = take pages
  var distinct = Register()
  for made in take repacked {
    for hashed in take made { distinct.add_page(hashed) }
  }

  (Table.of(distinct, seed) else panic("the repeats were left out"), positions)
}

// Flags the names that aren't repeats, and gives every name its position among those.
fn renumber(count: Int, repeats: [Repeat]) -> (List<Bool>, List<Int>) {
  var is_first = List.filled(count, true), positions = List.filled(count, 0), next = 0
  for repeat in repeats { is_first[repeat.position] = false }
  for position, flag in is_first {
    positions[position] = next
    next += Int(flag)
  }

  for repeat in repeats { positions[repeat.position] = positions[repeat.first] }
  (is_first, positions)
}

// Packs the flagged names alone.
fn repack(page: Page, flags: [Bool], seed: u64) -> List<HashedPage> {
  claim names_of(result) == indexes_where(flags, true).map(index => page.names.get(index) else [])

  places = page.places_where(flags, true)
  var packer = Packer(seed, max_page_size)
  packer.add_all(places.map(place => page.name_in(place)))
  packer.finish()
}
