import ./hashing { max_page_size }
import ./packer { packed }

test "pages give back names of any size, all together or one at a time" {
  listed = [1, 254, 255, 256, 1000, 2].map(size => "n".repeat(size))
  pages = packed(listed, each(1, 600, max_page_size), 0).map(made => made.page)
  expect all_names(pages) == listed.map(name => name.bytes)
  for position, name in listed { expect name_of(pages, position) == name.bytes }
}

test "a page gives back the flagged names or the others, each with a tab" {
  listed = [1, 254, 255, 256, 1000, 2].map(size => "n".repeat(size))
  page = packed(listed, max_page_size, 0)[0].page
  wanted = each(false, true)
  places = page.places_where(listed.map(name => name.size % 2 == 0), wanted)
  given = List.filled_by(places.size, at => page.with_tab(places, at).utf8_lossy())
  expect given == listed.filter(name => (name.size % 2 == 0) == wanted).map(name => name + "\t")
}
