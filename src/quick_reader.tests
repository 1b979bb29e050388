import random
import ./names/pages { all_names }
import ./untidy { any_tuning, damage, odd_inputs, odd_mirror, with_endings }

// All that's read from a pair of inputs.
pub data Contents {
  object_names: List<List<u8>>,
  sizes: List<Int>,
  needs: List<List<u32>>,
  capture_names: List<List<u8>>,
  roots: List<List<u32>>,
}

fn copies_of(names: [[u8]]) -> List<List<u8>> { names.map(name => copy name) }

pub fn read_plainly(objects: [u8], captures: [u8]) -> Contents? {
  catalog = plain_reader.parse_catalog(objects) catch _ { return none }
  ranking = plain_reader.parse_ranking(captures, catalog) catch _ { return none }
  Contents {
    object_names: copies_of(catalog.names.keys()),
    sizes: catalog.sizes.map(size => Int(size)),
    needs: List.filled_by(catalog.names.size, at => copy catalog.needs.successors(at)),
    capture_names: copies_of(ranking.names.keys()),
    roots: ranking.captures,
  }
}

pub fn contents_of(given: Archive) -> Contents {
  object_names = copies_of(all_names(given.named.objects))
  Contents {
    sizes: List.filled_by(given.objects.count(), at => Int(given.objects.size_of(at))),
    needs: List.filled_by(object_names.size, at => copy given.objects.needs_of(at)),
    object_names,
    capture_names: copies_of(all_names(given.named.captures)),
    roots: List.filled_by(given.captures.count(), rank => copy given.captures.at(rank)),
  }
}

fn read_quickly(objects: [u8], captures: [u8], tuning: Tuning) -> Contents? {
  given = read(Sources.in_memory(objects, captures), tuning) catch Doubt(_) { return none }
  contents_of(given)
}

test "reads what the plain reader does, wherever the pieces are cut" (seed: u64) {
  var rng = random.new(seed)
  (objects, captures) = odd_inputs(edit rng)
  expected = read_plainly(objects, captures)
  expect expected is not none
  expect read_quickly(objects, captures, any_tuning(edit rng)) == expected
}

test "objects that are joined to their own records are read the same" (seed: u64) {
  var rng = random.new(seed)
  (objects, captures) = odd_inputs(edit rng)
  joined = concat([objects, objects])
  expected = read_plainly(objects, captures)
  expect expected is not none and read_plainly(joined, captures) == expected
  expect read_quickly(joined, captures, any_tuning(edit rng)) == expected
}

test "however the lines end, each is a record of its own or the input is refused" (seed: u64) {
  var rng = random.new(seed)

  // The names are numbers, so that lines which run together would still make sense.
  objects: List<Str> = ["# objects", "1 1", "2 2 1"]
  captures: List<Str> = ["# captures", "1 1", "", "2 2"]
  (objects_text, captures_text) =
    (with_endings(edit rng, objects), with_endings(edit rng, captures))
  given = read_quickly(objects_text, captures_text, any_tuning(edit rng))
  expect given == read_plainly(objects_text, captures_text)
  if given is not none {
    expect given == read_plainly(objects.join("\n") + "\n", captures.join("\n") + "\n")
  }
}

test "a CR is harmless if nothing follows it on its line" {
  ending = each("\r\n", "\r\r\n", "\r \n")
  expect read_quickly("#{ending}a 1{ending}b 2 a{ending}", "c b{ending}", Tuning { seed: 0 })
    == read_plainly("a 1\nb 2 a\n", "c b\n")
}

test "refuses just the damaged inputs that the plain reader does" (seed: u64) {
  var rng = random.new(seed)
  var (objects, captures) = odd_inputs(edit rng)
  if rng.chance(0.7) { damage(edit rng, edit objects) } else { damage(edit rng, edit captures) }
  expect read_quickly(objects, captures, any_tuning(edit rng)) == read_plainly(objects, captures)
}

test "agrees with the plain reader on each kind of mistake, and on inputs with no records" {
  objects = each(
    "",
    "\u{feff}",
    "\n#",
    "a",
    "a\nb 1",
    "a 1",
    "a x",
    "a 1 b",
    "a 1\na 1",
    "a 1\na 2",
    "a 1\na",
    "a 1\na 1 b",
    "a 9223372036854775806\na 9223372036854775806\nb 1",
    "a 9223372036854775806\na 9223372036854775806\nb 2",
    "a 1\n\u{feff}a 1",
    "a 9223372036854775808",
    "a 9223372036854775806\nb 1",
    "a 9223372036854775806\nb 2",
  ) + each("\n", "")
  captures = each("", "c a", "c", "c\nd a", "c a\nc a", "c z") + each("\n", "")
  tuning = Tuning { seed: 0, piece_size: each(1, 100) }
  expect read_quickly(objects, captures, tuning) == read_plainly(objects, captures)
}

test "a line may be longer than a piece, and need more than a batch" {
  objects = "a 1\nindex 2{" a b index".repeat(batch_size)}\nb 3\n"
  expect read_quickly(objects, "c b\n", Tuning { seed: 0, piece_size: 1000 })
    == read_plainly(objects, "c b\n")
}

test "a piece may have many lines, which together need several batches" {
  objects = List.filled_by(batch_size, at => "o{at} 1 o{at / 2} o{at / 3} o0\n").join("")
  expect read_quickly(objects, "c o1\n", Tuning { seed: 0 }) == read_plainly(objects, "c o1\n")
}

// Both readers have to give the same mirror, or both refuse it. Returns whether they accepted it.
fn expect_same_mirror(objects: [u8], captures: [u8], mirror: [u8], tuning: Tuning) -> Bool {
  catalog = plain_reader.parse_catalog(objects)
  given = read(Sources.in_memory(objects, captures, mirror), tuning) catch Doubt(_) {
    expect plain_reader.parse_listing(mirror, catalog) fails _
    return false
  }

  listing = plain_reader.parse_listing(mirror, catalog)
  Mirror { names, entries } = given.mirror else panic("it was given")
  expect entries == listing.entries
  expect all_names(names) == listing.names.keys()
  true
}

test "reads or refuses a mirror as the plain reader does, wherever the pieces are cut" (seed: u64) {
  var rng = random.new(seed)
  (objects, captures) = odd_inputs(edit rng)
  var mirror = odd_mirror(edit rng, objects)
  expect expect_same_mirror(objects, captures, mirror, any_tuning(edit rng))
  damage(edit rng, edit mirror)
  _ = expect_same_mirror(objects, captures, mirror, any_tuning(edit rng))
}

test "agrees with the plain reader on each kind of mistake in a mirror, and on an empty one" {
  mirror = each(
    "",
    "\u{feff}",
    "\n#",
    "#a 1",
    "#\ra 1",
    "a",
    "a\nb 1",
    "a x",
    "a 1 a",
    "a 1 2",
    "a 1\na 2",
    "z 1\nz 1",
    "a 9223372036854775808",
    "a 9223372036854775806\nz 1",
    "a 9223372036854775806\nz 2",
  ) + each("\n", "")
  _ = expect_same_mirror("a 1\n", "c a\n", mirror, Tuning { seed: 0, piece_size: each(1, 100) })
}

test "records that don't line up with the names from the first reading are refused" {
  tuning = Tuning { seed: 0 }
  FirstReading { pieces, register } = list_names(:memory("1 1\n2 1\n".bytes), tuning)
  table = Table.of(register, tuning.seed) else panic("the names differ")
  later = Source.memory(each("1 1 2 1\n", "1 1\n2 1\n3 1\n").bytes)
  expect read_objects(later, pieces, table) fails Doubt {}
  expect read_joined(later, pieces, table, [0, 1]) fails Doubt {}
  expect read_captures(later, pieces, table) fails Doubt {}
}
