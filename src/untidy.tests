// Generates inputs with every oddity that the readers have to cope with.
import random
import ./plain_reader
import ./quick_reader { Tuning }

pub fn one_of(edit rng: random.Rng, choices: [Str]) -> Text { choices[rng.below(choices.size)] }

fn odd_name(edit rng: random.Rng, number: Int) -> Text {
  filler = one_of(edit rng, ["n", "#", "\0", "\u{b}", "é", "\u{feff}"])
  "{number}" + filler.repeat([0, 1, 20, 70, 300][rng.below(5)])
}

// The records, with every kind of space, blank line and comment between their words.
fn odd_layout(edit rng: random.Rng, records: [List<Text>]) -> List<u8> {
  wide = " ".repeat(300)
  var text = one_of(edit rng, ["", "\u{feff}"])
  for record in records {
    text.add(one_of(edit rng, ["", "", "", " ", "\n", "\r\n\t", "# 0 1\n", " #\n", wide]))
    text.add(record.join(one_of(edit rng, [" ", " ", " ", "\t", "\u{c}", " \t ", wide])))
    text.add(one_of(edit rng, ["\n", "\n", "\r\n", " \n"]))
  }

  text.into_bytes()
}

pub fn odd_inputs(edit rng: random.Rng) -> (List<u8>, List<u8>) {
  listed = List.filled_by(rng.between(1, 12), number => odd_name(edit rng, number))
  var objects = List<List<Text>>(), captures = List<List<Text>>()
  for name in listed {
    size = one_of(edit rng, ["0", "007", "54321", "4294967295", "8589934591", "99999999999999"])
    objects.push(
      [name, size] + List.filled_by(rng.below(4), _ => copy listed[rng.below(listed.size)])
    )
    captures.push(
      [name] + List.filled_by(rng.between(1, 2), _ => copy listed[rng.below(listed.size)])
    )
  }

  // Half of the inputs have repeats, which may spell the size another way or have other needs.
  for _ in 0..rng.below(2) * rng.between(1, 12) {
    var again = copy objects[rng.below(objects.size)]
    if rng.chance(0.3) { again[1] = "0" + again[1] }
    if rng.chance(0.3) { again.truncate(rng.between(2, again.size)) }
    if rng.chance(0.3) { again.push(listed[rng.below(listed.size)]) }
    objects.insert(rng.between(0, objects.size), again)
  }

  (odd_layout(edit rng, objects), odd_layout(edit rng, captures))
}

pub fn odd_mirror(edit rng: random.Rng, objects: [u8]) -> List<u8> {
  var records = List<List<Text>>()
  for number, name in plain_reader.parse_catalog(objects).names.keys() {
    size = one_of(edit rng, ["0", "007", "54321", "99999999999999"])
    if rng.chance(0.7) { records.push([name.utf8_lossy(), size]) }
    if number == 0 or rng.chance(0.3) { records.push([odd_name(edit rng, 100 + number), size]) }
  }

  rng.shuffle(edit records)
  odd_layout(edit rng, records)
}

pub fn three_odd_inputs(edit rng: random.Rng) -> List<List<u8>> {
  (objects, captures) = odd_inputs(edit rng)
  [objects, captures, odd_mirror(edit rng, objects)]
}

// Each line ends in its own way, and the last may have no ending.
pub fn with_endings(edit rng: random.Rng, lines: [Str]) -> Text {
  var text = ""
  for line in lines {
    text.add(line)
    text.add(one_of(edit rng, ["\n", "\n", "\r\n", "\r\r\n", "\r \n", "\r", "\r\t", "\r\r"]))
  }

  if rng.chance(0.1) { text.trim_end() } else { text }
}

// A run of marks may be longer than a piece, and than what's first read beyond one.
pub fn some_marks(edit rng: random.Rng) -> Text { "\u{feff}".repeat([1, 1, 2, 100][rng.below(4)]) }

// Puts marks at the starts of about half of the lines, and perhaps after the last line ending.
pub fn with_marks(edit rng: random.Rng, text: [u8]) -> List<u8> {
  var lines = List<List<u8>>()
  for line in text.split('\n') {
    lines.push(concat([if rng.chance(0.5) { some_marks(edit rng) } else { "" }, line]))
  }

  lines.join("\n")
}

pub fn damage(edit rng: random.Rng, edit text: List<u8>) {
  at = rng.below(text.size)
  match rng.below(3) {
    0 => text.truncate(at)
    1 => text[at] = " \n\r#01x"[rng.below(7)]
    else => text.append(copy text[at..])
  }
}

pub fn any_tuning(edit rng: random.Rng) -> Tuning {
  Tuning {
    seed: u64(rng.below(1000)),
    page_size: rng.between(1, 1000),
    piece_size: rng.between(1, [8, 200, 10_000][rng.below(3)]),
  }
}
