import codec
import file_details
import io
import random
import sim
import system { FakeDisk }
import tasks
import server/scenarios { run_command }

// All that's read from a pair of inputs.
data Contents {
  object_names: List<List<u8>>,
  sizes: List<Int>,
  needs: List<List<u32>>,
  capture_names: List<List<u8>>,
  roots: List<List<u32>>,
}

fn read_plainly(objects: [u8], captures: [u8]) -> Contents? {
  catalog = input.parse_catalog(objects) catch _ { return none }
  ranking = input.parse_ranking(captures, catalog) catch _ { return none }
  Contents {
    object_names: catalog.names.map(name => concat([name, "\t"])),
    sizes: catalog.sizes.map(size => Int(size)),
    needs: List.filled_by(catalog.names.size, at => copy catalog.needs.successors(at)),
    capture_names: ranking.names.map(name => concat([name, "\t"])),
    roots: ranking.captures,
  }
}

fn names_in(pages: [Page]) -> List<List<u8>> {
  var all = List<List<u8>>()
  for page in pages {
    places = page.places_where(List.filled(page.count(), true), true)
    for at in 0..places.size { all.push(page.with_tab(places, at)) }
  }

  all
}

fn contents_of(given: Archive) -> Contents {
  object_names = names_in(given.named.objects)
  Contents {
    sizes: List.filled_by(given.objects.count(), at => Int(given.objects.size_of(at))),
    needs: List.filled_by(object_names.size, at => copy given.objects.needs_of(at)),
    object_names,
    capture_names: names_in(given.named.captures),
    roots: List.filled_by(given.captures.count(), rank => copy given.captures.at(rank)),
  }
}

fn read_quickly(objects: [u8], captures: [u8], tuning: Tuning) -> Contents? {
  given = read_in_pieces(:memory(objects), :memory(captures), tuning) catch Doubt(_) { return none }
  contents_of(given)
}

fn one_of(edit rng: random.Rng, choices: [Str]) -> Text { choices[rng.below(choices.size)] }

fn odd_name(edit rng: random.Rng, number: Int) -> Text {
  filler = one_of(edit rng, ["n", "#", "\0", "\u{b}", "é", "\u{feff}"])
  "{number}" + filler.repeat([0, 1, 20, 70, 300][rng.below(5)])
}

// The records, with every kind of space, blank line and comment between their words.
fn odd_layout(edit rng: random.Rng, records: [List<Text>]) -> List<u8> {
  wide = " ".repeat(300)
  var text = one_of(edit rng, ["", "\u{feff}"])
  for record in records {
    text.add(one_of(edit rng, ["", "", "", " ", "\n", "\r\n\t", "# 0 1\n", " #\n", wide]))
    text.add(record.join(one_of(edit rng, [" ", " ", " ", "\t", "\u{c}", " \t ", wide])))
    text.add(one_of(edit rng, ["\n", "\n", "\r\n", " \n"]))
  }

  text.into_bytes()
}

fn odd_inputs(edit rng: random.Rng) -> (List<u8>, List<u8>) {
  listed = List.filled_by(rng.between(1, 12), number => odd_name(edit rng, number))
  var objects = List<List<Text>>(), captures = List<List<Text>>()
  for name in listed {
    size = one_of(edit rng, ["0", "007", "54321", "4294967295", "8589934591", "99999999999999"])
    objects.push(
      [name, size] + List.filled_by(rng.below(4), _ => copy listed[rng.below(listed.size)])
    )
    captures.push(
      [name] + List.filled_by(rng.between(1, 2), _ => copy listed[rng.below(listed.size)])
    )
  }

  // Half of the inputs have repeats, which may spell the size another way or have other needs.
  for _ in 0..rng.below(2) * rng.between(1, 12) {
    var again = copy objects[rng.below(objects.size)]
    if rng.chance(0.3) { again[1] = "0" + again[1] }
    if rng.chance(0.3) { again.truncate(rng.between(2, again.size)) }
    if rng.chance(0.3) { again.push(listed[rng.below(listed.size)]) }
    objects.insert(rng.between(0, objects.size), again)
  }

  (odd_layout(edit rng, objects), odd_layout(edit rng, captures))
}

fn any_tuning(edit rng: random.Rng) -> Tuning {
  Tuning {
    seed: u64(rng.below(1000)),
    page_size: rng.between(1, 1000),
    piece_size: rng.between(1, [8, 200, 10_000][rng.below(3)]),
  }
}

test "reads what the plain reader does, wherever the pieces are cut" (seed: u64) {
  var rng = random.new(seed)
  (objects, captures) = odd_inputs(edit rng)
  expected = read_plainly(objects, captures)
  expect expected is not none
  expect read_quickly(objects, captures, any_tuning(edit rng)) == expected
}

test "objects that are joined to their own records are read the same" (seed: u64) {
  var rng = random.new(seed)
  (objects, captures) = odd_inputs(edit rng)
  joined = concat([objects, objects])
  expected = read_plainly(objects, captures)
  expect expected is not none and read_plainly(joined, captures) == expected
  expect read_quickly(joined, captures, any_tuning(edit rng)) == expected
}

// Each line ends in its own way, and the last may have no ending.
fn with_endings(edit rng: random.Rng, lines: [Str]) -> Text {
  var text = ""
  for line in lines {
    text.add(line)
    text.add(one_of(edit rng, ["\n", "\n", "\r\n", "\r\r\n", "\r \n", "\r", "\r\t", "\r\r"]))
  }

  if rng.chance(0.1) { text.trim_end() } else { text }
}

test "however the lines end, each is a record of its own or the input is refused" (seed: u64) {
  var rng = random.new(seed)

  // The names are numbers, so that lines which run together would still make sense.
  objects: List<Str> = ["# objects", "1 1", "2 2 1"]
  captures: List<Str> = ["# captures", "1 1", "", "2 2"]
  (objects_text, captures_text) =
    (with_endings(edit rng, objects), with_endings(edit rng, captures))
  given = read_quickly(objects_text, captures_text, any_tuning(edit rng))
  expect given == read_plainly(objects_text, captures_text)
  if given is not none {
    expect given == read_plainly(objects.join("\n") + "\n", captures.join("\n") + "\n")
  }
}

test "a CR is harmless if nothing follows it on its line" {
  ending = each("\r\n", "\r\r\n", "\r \n")
  expect read_quickly("#{ending}a 1{ending}b 2 a{ending}", "c b{ending}", Tuning { seed: 0 })
    == read_plainly("a 1\nb 2 a\n", "c b\n")
}

fn damage(edit rng: random.Rng, edit text: List<u8>) {
  at = rng.below(text.size)
  match rng.below(3) {
    0 => text.truncate(at)
    1 => text[at] = " \n\r#01x"[rng.below(7)]
    else => text.append(copy text[at..])
  }
}

test "refuses just the damaged inputs that the plain reader does" (seed: u64) {
  var rng = random.new(seed)
  var (objects, captures) = odd_inputs(edit rng)
  if rng.chance(0.7) { damage(edit rng, edit objects) } else { damage(edit rng, edit captures) }
  expect read_quickly(objects, captures, any_tuning(edit rng)) == read_plainly(objects, captures)
}

// Which input is refused, and why.
fn complaint(objects: [u8], captures: [u8], tuning: Tuning, take mirror: Source? = none) -> Text {
  _ = read(:memory(objects), :memory(captures), tuning, mirror) catch Mistake(mistake) {
    return match mistake {
      :in_objects(invalid) => "objects: {invalid.message()}"
      :in_captures(invalid) => "captures: {invalid.message()}"
      :in_mirror(invalid) => "mirror: {invalid.message()}"
    }
  }

  "none"
}

// A run of marks may be longer than a piece, and than what's first read beyond one.
fn some_marks(edit rng: random.Rng) -> Text { "\u{feff}".repeat([1, 1, 2, 100][rng.below(4)]) }

// Puts marks at the starts of about half of the lines, and perhaps after the last line ending.
fn with_marks(edit rng: random.Rng, text: [u8]) -> List<u8> {
  var lines = List<List<u8>>()
  for line in text.split('\n') {
    lines.push(concat([if rng.chance(0.5) { some_marks(edit rng) } else { "" }, line]))
  }

  lines.join("\n")
}

// All that's read from the objects, the captures and the mirror, or else their first mistake.
fn reading_of(texts: [List<u8>], tuning: Tuning) -> Text {
  mirror = Source.memory(texts[2])
  given = read(:memory(texts[0]), :memory(texts[1]), tuning, mirror) catch Mistake(_) {
    return complaint(texts[0], texts[1], tuning, Source.memory(texts[2]))
  }

  "{contents_of(given)} {names_in(given.named.mirror)} {given.mirror else []}"
}

fn three_odd_inputs(edit rng: random.Rng) -> List<List<u8>> {
  (objects, captures) = odd_inputs(edit rng)
  [objects, captures, odd_mirror(edit rng, objects)]
}

test "marks at the starts of lines change nothing that's read, and no mistake" (seed: u64)
    with Fs, Disk, FileInfo, FileControl = FakeDisk.new() {
  var rng = random.new(seed)
  var texts = three_odd_inputs(edit rng)
  if rng.chance(0.3) { damage(edit rng, edit texts[rng.below(3)]) }
  marked = texts.map(text => with_marks(edit rng, text))
  expect reading_of(marked, any_tuning(edit rng)) == reading_of(texts, any_tuning(edit rng))
}

test "a mark after the blanks that begin any line is refused there" (seed: u64)
    with Fs, Disk, FileInfo, FileControl = FakeDisk.new() {
  var rng = random.new(seed)
  var texts = three_odd_inputs(edit rng)
  which = rng.below(3)
  var lines = texts[which].split('\n').map(line => copy line)
  at = rng.below(lines.size)
  start = one_of(edit rng, ["", "\u{feff}"]) + one_of(edit rng, [" ", "\t", "\u{c}", " \t "])
  rest = one_of(edit rng, ["", "n 1", " 1", "# note", "0 0"])
  lines.insert(at, concat([start, some_marks(edit rng), rest]))
  texts[which] = lines.join("\n")
  expect reading_of(texts, any_tuning(edit rng)).starts_with(
    "{["objects", "captures", "mirror"][which]}: line {at + 1}:"
      + " a name can't begin with a byte order mark"
  )
}

test "an input that stops partway through any line is refused as cut short there" (seed: u64)
    with Fs, Disk, FileInfo, FileControl = FakeDisk.new() {
  var rng = random.new(seed)
  var (objects, captures) = odd_inputs(edit rng)
  name = one_of(edit rng, ["objects", "captures"])
  edit text = if name == "objects" { objects } else { captures }

  // A line can be cut after any of its bytes but its LF.
  var cuts = List<(Int, Int)>(), start = if text.starts_with("\u{feff}") { 3 } else { 0 }
  for index, line in text[start..].split('\n') {
    if not line.is_empty() {
      for size in [1, rng.between(1, line.size), line.size] { cuts.push((start + size, index + 1)) }
    }

    start += line.size + 1
  }

  (size, line_number) = cuts[rng.below(cuts.size)]
  text.truncate(size)
  message = complaint(objects, captures, any_tuning(edit rng))
  expect message.starts_with("{name}: line {line_number}: ") and message.contains("cut short")
}

test "every line is blank, a comment or a record that's read, or else it's refused" (seed: u64)
    with Fs, Disk, FileInfo, FileControl = FakeDisk.new() {
  var rng = random.new(seed)

  // The one size is also an object's name, so that the lines make sense in either input.
  var text = "1 1\n", listed: List<Text> = ["1"], unclear = List<(Int, Text)>()
  for line_number in 2..rng.between(3, 9) {
    marks = "#".repeat([1, 2, 70, 300][rng.below(4)])
    stem = one_of(edit rng, ["n", "!", "\0", "\u{b}", "\u{a0}"]).repeat(line_number - 1)
    name = stem + one_of(edit rng, ["", marks])
    rest = one_of(edit rng, ["", " 1", "\t1", "\u{c}1", " #1"])
    text.add(one_of(edit rng, ["", "", " ", "\t"]))
    match rng.below(6) {
      0 => {}
      1 | 2 => text.add(marks + rest)
      3 | 4 => {
        text.add("{name} 1")
        listed.push(name)
      }
      else => {
        text.add(marks + name + rest)
        unclear.push((line_number, marks + name))
      }
    }

    text.add(one_of(edit rng, ["\n", "\r\n"]))
  }

  tuning = any_tuning(edit rng)
  if unclear.first() is some((line_number, word)) {
    message = "line {line_number}: a name can't begin with #, and a comment needs a space after it:"
      + " {codec.escape_bytes(word)}"
    expect complaint(text, "1 1\n", tuning) == "objects: {message}"
    expect complaint("1 1\n", text, tuning) == "captures: {message}"
  } else {
    expected = listed.map(name => concat([name, "\t"]))
    given = contents_of(read(:memory(text.bytes), :memory(text.bytes), tuning))
    expect given.object_names == expected and given.capture_names == expected
    expect read_plainly(text, text) == given
  }
}

test "agrees with the plain reader on each kind of mistake, and on inputs with no records" {
  objects = each(
    "",
    "\u{feff}",
    "\n#",
    "a",
    "a\nb 1",
    "a 1",
    "a x",
    "a 1 b",
    "a 1\na 1",
    "a 1\na 2",
    "a 1\na",
    "a 1\na 1 b",
    "a 9223372036854775806\na 9223372036854775806\nb 1",
    "a 9223372036854775806\na 9223372036854775806\nb 2",
    "a 1\n\u{feff}a 1",
    "a 9223372036854775808",
    "a 9223372036854775806\nb 1",
    "a 9223372036854775806\nb 2",
  ) + each("\n", "")
  captures = each("", "c a", "c", "c\nd a", "c a\nc a", "c z") + each("\n", "")
  tuning = Tuning { seed: 0, piece_size: each(1, 100) }
  expect read_quickly(objects, captures, tuning) == read_plainly(objects, captures)
}

test "a line may be longer than a piece, and need more than a batch" {
  objects = "a 1\nindex 2{" a b index".repeat(batch_size)}\nb 3\n"
  expect read_quickly(objects, "c b\n", Tuning { seed: 0, piece_size: 1000 })
    == read_plainly(objects, "c b\n")
}

test "a piece may have many lines, which together need several batches" {
  objects = List.filled_by(batch_size, at => "o{at} 1 o{at / 2} o{at / 3} o0\n").join("")
  expect read_quickly(objects, "c o1\n", Tuning { seed: 0 }) == read_plainly(objects, "c o1\n")
}

// Opens a file that has `before`, which then has `after`.
fn changed_source(before: Str, after: Str) -> Source {
  file = io.open_to_write("input")
  file.add(before)
  opened = source.open("input", 0)
  _ = tasks.sleep(1s)
  file.resize(0)
  file.add(after)
  opened
}

test "a file that changes after it's opened is refused, even if it now has a mistake"
    with Fs, Disk, FileInfo, FileControl = FakeDisk.new() {
  now = each("a 7\n", "a 1 b\nb 25 c\nc 3\n", "a 1 b\n")
  tuning = Tuning { seed: 0, piece_size: 4 }
  expect read(changed_source("a 1 b\nb 2\n", now), :memory("c a\n".bytes), tuning) fails Changed {}
}

test "so is a file of captures" with Fs, Disk, FileInfo, FileControl = FakeDisk.new() {
  now = each("c a\n", "c a\nd a\ne a\n")
  tuning = Tuning { seed: 0, piece_size: 4 }
  expect read(:memory("a 1\n".bytes), changed_source("c a\nd a\n", now), tuning) fails Changed {}
}

test "captures that are being written again aren't taken for the whole ranking"
    with Fs, Disk, FileInfo, FileControl = FakeDisk.new() {
  captures = changed_source("c a\nd b\n", "c a\n")
  expect read(:memory("a 1\nb 2\n".bytes), captures, Tuning { seed: 0 }) fails Changed {}
}

test "a change is noticed even if it keeps the size and the modification time"
    with Fs, Disk, FileInfo, FileControl = FakeDisk.new() {
  file = io.open_to_write("input")
  file.add("a 1\n")
  modified = file.stat().modified
  opened = source.open("input", each(0, 100))
  _ = tasks.sleep(1s)
  file.write_at(0, "b 2\n")
  file_details.set_metadata(file, modified: modified)
  expect opened.has_changed()
}

test "a change is noticed even if it keeps the size"
    with Fs, Disk, FileInfo, FileControl = FakeDisk.new() {
  expect changed_source("a 1\n", "b 2\n").has_changed()
}

// Each input as it's opened, and then with as many bytes, with fewer, with none and with more.
const object_versions: List<Text> = [
  "a 1 b\nb 2\n", "b 3 a\na 4\n", "a 5\n", "", "a 1 b\nb 2\nc 3\n",
]

const capture_versions: List<Text> = ["c a\nd b\n", "e b\nf a\n", "c a\n", "", "c a\nd b\ne a\n"]

// Opens both inputs, reads them 2 s later, and prints all that it read.
fn slow_main() -> u8 {
  given = {
    (objects, captures) = (source.open("objects", 0), source.open("captures", 0))
    _ = tasks.sleep(2s)
    read(objects, captures, Tuning { seed: 0, piece_size: 6 })
  } catch e {
    return if e is Mistake(_) { 1 } else { 2 }
  }

  Console.print("{contents_of(given)}")
  0
}

fn rewrite(name: Str, text: Str, keeps_time: Bool) {
  {
    file = io.open_to_write("./{name}")
    modified = file.stat().modified
    file.write_at(0, text)
    file.resize(text.size)
    if keeps_time { file_details.set_metadata(file, modified: modified) }
  } catch e {
    panic("the file can be written: {e}")
  }
}

test "whenever and however an input changes, it's read as it was opened or not at all"
    with scenarios {
  (name, versions) = each(("objects", object_versions), ("captures", capture_versions))
  (version, keeps_time, operation) = (each(1..versions.size), each(false, true), each(1..=16))
  files: List<(Str, [u8])> = [("objects", object_versions[0]), ("captures", capture_versions[0])]
  scenarios.run(slow_main, autostart: false, files: files, () => {
    undisturbed = run_command("")
    expect undisturbed.exit_code == 0
    (result, (_, change)) = tasks.all(
      () => run_command(""),
      () => {
        _ = tasks.sleep(1s)
        sim.pause_at_file_operation(
          operation,
          1m,
          () => tasks.sleep(1m),
          _ => { rewrite(name, versions[version], keeps_time) },
        )
      },
    )

    expect result == undisturbed or (change is not none and result.exit_code == 2)
    if operation == 1 { expect result.exit_code == 2 }
    if operation == 16 { expect change is none }  // So no operation was left out.
  })
}

test "records that don't line up with the names from the first reading are refused" {
  tuning = Tuning { seed: 0 }
  (listed, register) = list_names(:memory("1 1\n2 1\n".bytes), tuning)
  table = Table.of(register, tuning.seed) else panic("the names differ")
  later = Source.memory(each("1 1 2 1\n", "1 1\n2 1\n3 1\n").bytes)
  expect read_objects(later, listed, table) fails Doubt {}
  expect read_joined(later, listed, table, [0, 1]) fails Doubt {}
  expect read_captures(later, listed, table) fails Doubt {}
}

// Both readers have to give the same mirror, or both refuse it. Returns whether they accepted it.
fn expect_same_mirror(objects: [u8], captures: [u8], mirror: [u8], tuning: Tuning) -> Bool {
  catalog = input.parse_catalog(objects)
  given = read_in_pieces(
    :memory(objects),
    :memory(captures),
    tuning,
    Source.memory(mirror),
  ) catch Doubt(_) {
    expect input.parse_listing(mirror, catalog) fails _
    return false
  }

  listing = input.parse_listing(mirror, catalog)
  expect given.mirror == listing.entries
  expect names_in(given.named.mirror) == listing.names.map(name => concat([name, "\t"]))
  true
}

fn odd_mirror(edit rng: random.Rng, objects: [u8]) -> List<u8> {
  var records = List<List<Text>>()
  for number, name in input.parse_catalog(objects).names.keys() {
    size = one_of(edit rng, ["0", "007", "54321", "99999999999999"])
    if rng.chance(0.7) { records.push([name.utf8_lossy(), size]) }
    if number == 0 or rng.chance(0.3) { records.push([odd_name(edit rng, 100 + number), size]) }
  }

  rng.shuffle(edit records)
  odd_layout(edit rng, records)
}

test "reads or refuses a mirror as the plain reader does, wherever the pieces are cut" (seed: u64) {
  var rng = random.new(seed)
  (objects, captures) = odd_inputs(edit rng)
  var mirror = odd_mirror(edit rng, objects)
  expect expect_same_mirror(objects, captures, mirror, any_tuning(edit rng))
  damage(edit rng, edit mirror)
  _ = expect_same_mirror(objects, captures, mirror, any_tuning(edit rng))
}

test "agrees with the plain reader on each kind of mistake in a mirror, and on an empty one" {
  mirror = each(
    "",
    "\u{feff}",
    "\n#",
    "#a 1",
    "#\ra 1",
    "a",
    "a\nb 1",
    "a x",
    "a 1 a",
    "a 1 2",
    "a 1\na 2",
    "z 1\nz 1",
    "a 9223372036854775808",
    "a 9223372036854775806\nz 1",
    "a 9223372036854775806\nz 2",
  ) + each("\n", "")
  _ = expect_same_mirror("a 1\n", "c a\n", mirror, Tuning { seed: 0, piece_size: each(1, 100) })
}

test "a mirror's mistake comes after the captures'"
    with Fs, Disk, FileInfo, FileControl = FakeDisk.new() {
  tuning = Tuning { seed: 0 }
  expect complaint("a 1\n", "c b\n", tuning, Source.memory("a".bytes)).starts_with("captures: ")
  expect complaint("a 1\n", "", tuning, Source.memory("a".bytes)).starts_with("captures: ")
  expect complaint("a 1\n", "c a\n", tuning, Source.memory("a".bytes)).starts_with("mirror: ")
}

test "a mirror that changes after it's opened is refused, even if it now has a mistake"
    with Fs, Disk, FileInfo, FileControl = FakeDisk.new() {
  mirror =
    changed_source("a 1\nb 2\n", each("", "a 1\n", "a 2\nb 1\n", "a 1 b 2\n", "a 1\nb 2\nc 3\n"))
  tuning = Tuning { seed: 0, piece_size: 4 }
  expect read(:memory("a 1\n".bytes), :memory("c a\n".bytes), tuning, mirror) fails Changed {}
}
