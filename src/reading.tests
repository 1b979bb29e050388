import codec
import file_details
import io
import random
import sim
import system { FakeDisk }
import tasks
import server/scenarios { run_command }
import ./names/pages { all_names }
import ./quick_reader { contents_of, read_plainly }
import ./source { changed_source }
import ./untidy { any_tuning, damage, odd_inputs, one_of, some_marks, three_odd_inputs, with_marks }

// Mistakes

// Which input is refused, and why.
fn complaint(objects: [u8], captures: [u8], mirror: List<u8>?, tuning: Tuning) -> Text {
  sources = Sources.in_memory(objects, captures, mirror)
  _ = read(sources, tuning) catch Mistake(mistake) {
    return match mistake {
      :in_objects(invalid) => "objects: {invalid.message()}"
      :in_captures(invalid) => "captures: {invalid.message()}"
      :in_mirror(invalid) => "mirror: {invalid.message()}"
    }
  }

  "none"
}

test "a mirror's mistake comes after the captures'"
    with Fs, Disk, FileInfo, FileControl = FakeDisk.new() {
  tuning = Tuning { seed: 0 }
  expect complaint("a 1\n", "c b\n", "a".bytes, tuning).starts_with("captures: ")
  expect complaint("a 1\n", "", "a".bytes, tuning).starts_with("captures: ")
  expect complaint("a 1\n", "c a\n", "a".bytes, tuning).starts_with("mirror: ")
}

test "an input that stops partway through any line is refused as cut short there" (seed: u64)
    with Fs, Disk, FileInfo, FileControl = FakeDisk.new() {
  var rng = random.new(seed)
  var (objects, captures) = odd_inputs(edit rng)
  name = one_of(edit rng, ["objects", "captures"])
  edit text = if name == "objects" { objects } else { captures }

  // A line can be cut after any of its bytes but its LF.
  var cuts = List<(Int, Int)>(), start = if text.starts_with("\u{feff}") { 3 } else { 0 }
  for index, line in text[start..].split('\n') {
    if not line.is_empty() {
      for size in [1, rng.between(1, line.size), line.size] { cuts.push((start + size, index + 1)) }
    }

    start += line.size + 1
  }

  (size, line_number) = cuts[rng.below(cuts.size)]
  text.truncate(size)
  message = complaint(objects, captures, none, any_tuning(edit rng))
  expect message.starts_with("{name}: line {line_number}: ") and message.contains("cut short")
}

test "every line is blank, a comment or a record that's read, or else it's refused" (seed: u64)
    with Fs, Disk, FileInfo, FileControl = FakeDisk.new() {
  var rng = random.new(seed)

  // The one size is also an object's name, so that the lines make sense in either input.
  var text = "1 1\n", listed: List<Text> = ["1"], unclear = List<(Int, Text)>()
  for line_number in 2..rng.between(3, 9) {
    marks = "#".repeat([1, 2, 70, 300][rng.below(4)])
    stem = one_of(edit rng, ["n", "!", "\0", "\u{b}", "\u{a0}"]).repeat(line_number - 1)
    name = stem + one_of(edit rng, ["", marks])
    rest = one_of(edit rng, ["", " 1", "\t1", "\u{c}1", " #1"])
    text.add(one_of(edit rng, ["", "", " ", "\t"]))
    match rng.below(6) {
      0 => {}
      1 | 2 => text.add(marks + rest)
      3 | 4 => {
        text.add("{name} 1")
        listed.push(name)
      }
      else => {
        text.add(marks + name + rest)
        unclear.push((line_number, marks + name))
      }
    }

    text.add(one_of(edit rng, ["\n", "\r\n"]))
  }

  tuning = any_tuning(edit rng)
  if unclear.first() is some((line_number, word)) {
    message = "line {line_number}: a name can't begin with #, and a comment needs a space after it:"
      + " {codec.escape_bytes(word)}"
    expect complaint(text, "1 1\n", none, tuning) == "objects: {message}"
    expect complaint("1 1\n", text, none, tuning) == "captures: {message}"
  } else {
    expected = listed.map(name => copy name.bytes)
    given = contents_of(read(Sources.in_memory(text.bytes, text.bytes), tuning))
    expect given.object_names == expected and given.capture_names == expected
    expect read_plainly(text, text) == given
  }
}

// Byte order marks

// All that's read from the objects, the captures and the mirror, or else their first mistake.
fn reading_of(texts: [List<u8>], tuning: Tuning) -> Text {
  given = read(Sources.in_memory(texts[0], texts[1], texts[2]), tuning) catch Mistake(_) {
    return complaint(texts[0], texts[1], texts[2], tuning)
  }

  mirror = given.mirror else panic("it was given")
  "{contents_of(given)} {all_names(mirror.names)} {mirror.entries}"
}

test "marks at the starts of lines change nothing that's read, and no mistake" (seed: u64)
    with Fs, Disk, FileInfo, FileControl = FakeDisk.new() {
  var rng = random.new(seed)
  var texts = three_odd_inputs(edit rng)
  if rng.chance(0.3) { damage(edit rng, edit texts[rng.below(3)]) }
  marked = texts.map(text => with_marks(edit rng, text))
  expect reading_of(marked, any_tuning(edit rng)) == reading_of(texts, any_tuning(edit rng))
}

test "a mark after the blanks that begin any line is refused there" (seed: u64)
    with Fs, Disk, FileInfo, FileControl = FakeDisk.new() {
  var rng = random.new(seed)
  var texts = three_odd_inputs(edit rng)
  which = rng.below(3)
  var lines = texts[which].split('\n').map(line => copy line)
  at = rng.below(lines.size)
  start = one_of(edit rng, ["", "\u{feff}"]) + one_of(edit rng, [" ", "\t", "\u{c}", " \t "])
  rest = one_of(edit rng, ["", "n 1", " 1", "# note", "0 0"])
  lines.insert(at, concat([start, some_marks(edit rng), rest]))
  texts[which] = lines.join("\n")
  expect reading_of(texts, any_tuning(edit rng)).starts_with(
    "{["objects", "captures", "mirror"][which]}: line {at + 1}:"
      + " a name can't begin with a byte order mark"
  )
}

// Inputs that change

test "a file of objects that changes after it's opened is refused, even if it now has a mistake"
    with Fs, Disk, FileInfo, FileControl = FakeDisk.new() {
  now = each("a 7\n", "a 1 b\nb 25 c\nc 3\n", "a 1 b\n")
  tuning = Tuning { seed: 0, piece_size: 4 }
  sources = Sources {
    objects: changed_source("a 1 b\nb 2\n", now),
    captures: :memory("c a\n".bytes),
  }

  expect read(sources, tuning) fails Changed {}
}

test "a file of captures that changes after it's opened is refused"
    with Fs, Disk, FileInfo, FileControl = FakeDisk.new() {
  now = each("c a\n", "c a\nd a\ne a\n")
  tuning = Tuning { seed: 0, piece_size: 4 }
  sources = Sources { objects: :memory("a 1\n".bytes), captures: changed_source("c a\nd a\n", now) }
  expect read(sources, tuning) fails Changed {}
}

test "a mirror that changes after it's opened is refused, even if it now has a mistake"
    with Fs, Disk, FileInfo, FileControl = FakeDisk.new() {
  mirror =
    changed_source("a 1\nb 2\n", each("", "a 1\n", "a 2\nb 1\n", "a 1 b 2\n", "a 1\nb 2\nc 3\n"))
  tuning = Tuning { seed: 0, piece_size: 4 }
  sources = Sources { objects: :memory("a 1\n".bytes), captures: :memory("c a\n".bytes), mirror }
  expect read(sources, tuning) fails Changed {}
}

test "captures that are being written again aren't taken for the whole ranking"
    with Fs, Disk, FileInfo, FileControl = FakeDisk.new() {
  captures = changed_source("c a\nd b\n", "c a\n")
  sources = Sources { objects: :memory("a 1\nb 2\n".bytes), captures }
  expect read(sources, Tuning { seed: 0 }) fails Changed {}
}

// Each input as it's opened, and then with as many bytes, with fewer, with none and with more.
const object_versions: List<Text> = [
  "a 1 b\nb 2\n", "b 3 a\na 4\n", "a 5\n", "", "a 1 b\nb 2\nc 3\n",
]

const capture_versions: List<Text> = ["c a\nd b\n", "e b\nf a\n", "c a\n", "", "c a\nd b\ne a\n"]

// Opens both inputs, reads them 2 s later, and prints all that it read.
fn slow_main() -> u8 {
  given = {
    sources = Sources { objects: source.open("objects", 0), captures: source.open("captures", 0) }
    _ = tasks.sleep(2s)
    read(sources, Tuning { seed: 0, piece_size: 6 })
  } catch e {
    return if e is Mistake(_) { 1 } else { 2 }
  }

  Console.print("{contents_of(given)}")
  0
}

fn rewrite(name: Str, text: Str, keeps_time: Bool) {
  {
    file = io.open_to_write("./{name}")
    modified = file.stat().modified
    file.write_at(0, text)
    file.resize(text.size)
    if keeps_time { file_details.set_metadata(file, modified: modified) }
  } catch e {
    panic("the file can be written: {e}")
  }
}

test "whenever and however an input changes, it's read as it was opened or not at all"
    with scenarios {
  (name, versions) = each(("objects", object_versions), ("captures", capture_versions))
  (version, keeps_time, operation) = (each(1..versions.size), each(false, true), each(1..=16))
  files: List<(Str, [u8])> = [("objects", object_versions[0]), ("captures", capture_versions[0])]
  scenarios.run(slow_main, autostart: false, files: files, () => {
    undisturbed = run_command("")
    expect undisturbed.exit_code == 0
    (result, (_, change)) = tasks.all(
      () => run_command(""),
      () => {
        _ = tasks.sleep(1s)
        sim.pause_at_file_operation(
          operation,
          1m,
          () => tasks.sleep(1m),
          _ => { rewrite(name, versions[version], keeps_time) },
        )
      },
    )

    expect result == undisturbed or (change is not none and result.exit_code == 2)
    if operation == 1 { expect result.exit_code == 2 }
    if operation == 16 { expect change is none }  // So no operation was left out.
  })
}
