// Reads the inputs on all cores, a piece at a time, and keeps none of their text but the names.
//
// An object may need one that's listed after it, so each input is read twice: once for its names,
// and once for what they need. This code only notices that there's a mistake. It leaves
// plain_reader.stet to say which comes first.
import cores
import ./archive { Archive, Mirror, Names }
import ./joining
import ./names/hashing { max_page_size }
import ./names/packer { Packer, PageSize }
import ./names/pages { Page }
import ./names/repeats
import ./names/table { Register, Table }
import ./objects { ByteCount, Entry, ObjectId, Objects }
import ./packed { PackedObjects }
import ./plain_reader { max_graph_size }
import ./rows { Rows }
import ./scanner
import ./source { Source, Sources }

// These affect time and memory, and never a result.
pub data Tuning { seed: u64, piece_size: Int = 1 << 19, page_size: PageSize = max_page_size }
  where piece_size > 0

// An input has a mistake, or it changed while it was being read.
pub data Doubt {}

pub fn read(sources: Sources, tuning: Tuning) -> Archive {
  claim if succeeds { result.captures.count() > 0 }

  FirstReading { pieces: object_pieces, register } = list_names(sources.objects, tuning)
  (table, positions) = repeats.distinct_table(register, tuning.seed)
  if table.pages.sum(page => page.count()) > max_graph_size { fail Doubt {} }
  objects = if take positions is some(object_of) {
    read_joined(sources.objects, object_pieces, table, object_of)
  } else {
    read_objects(sources.objects, object_pieces, table)
  }

  (capture_pieces, capture_names) = list_distinct_names(sources.captures, tuning)
  captures = read_captures(sources.captures, capture_pieces, table)
  if captures.count() == 0 { fail Doubt {} }

  mirror = if sources.mirror is some(listing) {
    (mirror_pieces, names) = list_distinct_names(listing, tuning)
    Mirror { names, entries: read_entries(listing, mirror_pieces, table) }
  } else {
    none
  }

  if sources.have_changed() { fail Doubt {} }
  named = Names { objects: table.into_pages(), captures: capture_names }
  Archive { named, objects, captures, mirror }
}

// The first reading

// Where each piece's first line starts, and how many records the pieces have in all.
type Pieces { starts: List<Int> = [], record_count: Int = 0 }

type FirstReading { pieces: Pieces = Pieces {}, register: Register = Register() }

// The pieces of one job share a buffer, which saves clearing a new one for each.
const pieces_per_job = 12

fn list_names(source: Source, tuning: Tuning) -> FirstReading {
  cuts =
    List.filled_by(source.size().ceil_div(tuning.piece_size), piece => piece * tuning.piece_size)
  cores.fold(
    cuts.chunks(pieces_per_job).list(),
    :in_order,
    FirstReading {},
    job => {
      var buffer = List<u8>(), packer = Packer(tuning.seed, tuning.page_size)
      starts = job.filter_map(cut => list_piece(source, cut, tuning, edit buffer, edit packer))
      (starts, packer.finish())
    },
    (edit all, take made) => {
      (starts, pages) = take made
      all.pieces.starts.extend(starts)
      for hashed in take pages {
        all.pieces.record_count += hashed.page.count()
        all.register.add_page(hashed)
      }
    },
  )
}

// For an input in which a repeated name is a mistake, and whose names are never looked up.
fn list_distinct_names(source: Source, tuning: Tuning) -> (Pieces, List<Page>) {
  FirstReading { pieces, register } = list_names(source, tuning)
  table = Table.of(register, tuning.seed) else fail Doubt {}
  (pieces, table.into_pages())
}

// A piece is the lines that start in the `piece_size` bytes from `cut`. This packs their names, and
// returns where the first one starts, or none if there's no such line.
fn list_piece(
  source: Source,
  cut: Int,
  tuning: Tuning,
  edit buffer: List<u8>,
  edit packer: Packer,
) -> Int? {
  from = max(cut - 1, 0)
  end = min(cut + tuning.piece_size, source.size()) - from

  // The last name may run past the end.
  var overrun = 256
  loop {
    size = min(end + overrun, source.size() - from)
    if not source.read(from, size, edit buffer) { fail Doubt {} }
    text = buffer[..size]
    start = if cut == 0 { 0 } else { (try text[..end - 1].find('\n')) + 1 }
    last_start = (text[..end - 1].find_last('\n') else -1) + 1
    if from + text.size == source.size()
        or ends_a_word(plain_reader.without_marks(text[last_start..])) {
      packer.add_all(scanner.first_words(text[start..], end - start))
      return from + start
    }

    overrun *= 8
  }
}

fn ends_a_word(text: [u8]) -> Bool {
  text.has('\n') or text.trim_start().any(byte => byte.is_space())
}

// The second reading

// What one piece's records say.
type Parsed<T> { record_count: Int, records: T }

// Parses the pieces on all cores, and adds what each says to `initial`, in order. The records have
// to be as many as the names from the first reading.
inline fn fold_pieces<S: Owned, T: Copy + Owned>(
  source: Source,
  pieces: Pieces,
  take initial: S,
  parse: concurrent fn([u8]) -> Parsed<T> fails Doubt,
  add: concurrent fn(edit S, T) fails Doubt,
) -> S {
  ranges = List.filled_by(pieces.starts.size, piece => {
    (pieces.starts[piece], pieces.starts.get(piece + 1) else source.size())
  })

  whole = cores.fold(
    ranges.chunks(pieces_per_job).list(),
    :in_order,
    Parsed { record_count: 0, records: initial },
    job => {
      var buffer = List.filled(job.map(((start, end)) => end - start).max() else 0, u8(0))
      job.map(((start, end)) => {
        if not source.read(start, end - start, edit buffer) { fail Doubt {} }
        parse(buffer[..end - start])
      })
    },
    (edit so_far, take made) => for piece in made {
      so_far.record_count += piece.record_count
      add(edit so_far.records, piece.records)
    },
  )

  if whole.record_count != pieces.record_count { fail Doubt {} }
  whole.records
}

// Visits the words as `scanner.each_word` does, and returns how many records there are. It checks
// what every input's records share: a proper line ending, a proper name and at least one more word.
inline fn each_checked_word(text: [u8], visit: fn(Int, Int, Int) fails Doubt) -> Int {
  if not plain_reader.is_ended(text) or scanner.has_bare_return(text) { fail Doubt {} }
  var record_count = 0, word_count = 0
  scanner.each_word(text, (position, start, end) => {
    if position == 0 {
      if word_count == 1 or not scanner.can_begin_name(text, start) { fail Doubt {} }
      record_count += 1
    }

    visit(position, start, end)
    word_count = position + 1
  })

  if word_count == 1 { fail Doubt {} }
  record_count
}

// What follows the name on an object's line, and on a capture's.
type Form = size_and_needs | roots

// Each record has a size if its form does, and names the `targets` from its start to the next.
type Records { sizes: List<ByteCount>, starts: List<Int>, targets: List<ObjectId> }

fn Records.ends(self) -> [Int] { @starts[1..] }

// The most names that wait to be looked up, however long a line is.
const batch_size = 1024

simd fn parse_records(text: [u8], form: Form, table: Table) -> Parsed<Records> {
  var sizes = List<ByteCount>(), starts = List<Int>()
  var targets = List<ObjectId>(), wanted = List<[u8]>()
  record_count = each_checked_word(text, (position, start, end) => {
    if position == 0 {
      starts.push(targets.size + wanted.size)
    } else if position == 1 and form is :size_and_needs {
      sizes.push(scanner.number_at(text, start, end) else fail Doubt {})
    } else {
      wanted.push(text[start..end])
      if wanted.size == batch_size {
        if not table.find_all(wanted, edit targets) { fail Doubt {} }
        wanted.clear()
      }
    }
  })

  if not table.find_all(wanted, edit targets) { fail Doubt {} }
  starts.push(targets.size)
  Parsed { record_count, records: Records { sizes, starts, targets } }
}

// Unlike the other inputs, a mirror may have names that aren't in the table.
simd fn parse_entries(text: [u8], table: Table) -> Parsed<List<Entry>> {
  var entries = List<Entry>(), object: ObjectId? = none
  record_count = each_checked_word(text, (position, start, end) => {
    if position == 0 {
      object = table.position_of(text[start..end]).map(id => u32(id))
    } else if position == 1 {
      entries.push(Entry { object, size: scanner.number_at(text, start, end) else fail Doubt {} })
    } else {
      fail Doubt {}
    }
  })

  Parsed { record_count, records: entries }
}

// No cost can be more than the objects' total `bytes`, so if that fits, no later sum can overflow.
type CheckedObjects { objects: PackedObjects = PackedObjects(), bytes: Int = 0 }

fn CheckedObjects.add(edit self, sizes: [ByteCount], ends: [Int], targets: [ObjectId]) {
  for size in sizes { @bytes = @bytes.checked_add(size) else fail Doubt {} }
  if @objects.references.size + targets.size > max_graph_size { fail Doubt {} }
  @objects.add_objects(sizes, ends, targets)
}

fn read_objects(source: Source, pieces: Pieces, table: Table) -> PackedObjects {
  checked = fold_pieces(
    source,
    pieces,
    CheckedObjects {},
    text => parse_records(text, :size_and_needs, table),
    (edit all, records) => all.add(records.sizes, records.ends(), records.targets),
  )

  checked.objects
}

// A size and needs for each line, before the repeats are joined.
type Lines { sizes: List<ByteCount> = [], needs: Rows = Rows() }

// Reads an input that has repeats. The limits apply to its objects, and not to its lines.
fn read_joined(source: Source, pieces: Pieces, table: Table, object_of: [Int]) -> PackedObjects {
  Lines { sizes, needs } = fold_pieces(
    source,
    pieces,
    Lines {},
    text => parse_records(text, :size_and_needs, table),
    (edit all, records) => {
      all.sizes.extend(records.sizes)
      all.needs.add_rows(records.ends(), records.targets)
    },
  )

  joined = joining.join(Objects { sizes, needs }, object_of) else fail Doubt {}
  var checked = CheckedObjects {}
  checked.add(joined.sizes, joined.needs.starts[1..], joined.needs.ids)
  checked.objects
}

fn read_captures(source: Source, pieces: Pieces, table: Table) -> Rows {
  fold_pieces(
    source,
    pieces,
    Rows(),
    text => parse_records(text, :roots, table),
    (edit all, records) => all.add_rows(records.ends(), records.targets),
  )
}

// The mirror's sizes have a total of their own, which has to fit too.
type CheckedEntries { entries: List<Entry> = [], bytes: Int = 0 }

fn CheckedEntries.add(edit self, entries: [Entry]) {
  for entry in entries { @bytes = @bytes.checked_add(entry.size) else fail Doubt {} }
  @entries.extend(entries)
}

fn read_entries(source: Source, pieces: Pieces, table: Table) -> List<Entry> {
  checked = fold_pieces(
    source,
    pieces,
    CheckedEntries {},
    text => parse_entries(text, table),
    (edit all, entries) => all.add(entries),
  )

  checked.entries
}
