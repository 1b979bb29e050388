// Reads the inputs on all cores, a piece at a time, and keeps none of their text but the names.
//
// An object may need one that's listed after it, so each input is read twice: once for its names,
// and once for what they need. This code only notices that there's a mistake. It leaves
// plain_reader.stet to say which comes first.
import cores
import ./archive { Archive, Mirror, Names }
import ./joining
import ./names { Packer, Page, PageSize, Register, Table }
import ./objects { ByteCount, Entry, ObjectId, Objects }
import ./packed { PackedObjects }
import ./plain_reader { max_graph_size }
import ./rows { Rows }
import ./scanner
import ./source { Source, Sources }

// These affect time and memory, and never a result.
pub data Tuning { seed: u64, piece_size: Int = 1 << 19, page_size: PageSize = names.max_page_size }
  where piece_size > 0

// An input has a mistake, or it changed while it was being read.
pub data Doubt {}

pub fn read(sources: Sources, tuning: Tuning) -> Archive {
  claim if succeeds { result.captures.count() > 0 }

  (listed, listed_register) = list_names(sources.objects, tuning)
  (table, positions) = Table.of_distinct(listed_register, tuning.seed)
  if table.pages.sum(page => page.count()) > max_graph_size { fail Doubt {} }
  objects = if take positions is some(object_of) {
    read_joined(sources.objects, listed, table, object_of)
  } else {
    read_objects(sources.objects, listed, table)
  }

  (ranked, ranked_register) = list_names(sources.captures, tuning)
  if ranked.count == 0 { fail Doubt {} }
  capture_names = (Table.of(ranked_register, tuning.seed) else fail Doubt {}).into_pages()
  captures = read_captures(sources.captures, ranked, table)

  mirror = if sources.mirror is some(listing) {
    (entered, entered_register) = list_names(listing, tuning)
    mirror_names = (Table.of(entered_register, tuning.seed) else fail Doubt {}).into_pages()
    Mirror { names: mirror_names, entries: read_mirror(listing, entered, table) }
  } else {
    none
  }

  if sources.have_changed() { fail Doubt {} }
  named = Names { objects: table.into_pages(), captures: capture_names }
  Archive { named, objects, captures, mirror }
}

// How many names an input has, and where each piece's first line starts.
type Listed { count: Int = 0, starts: List<Int> = [] }

// The pieces of one job share a buffer, which saves clearing a new one for each.
const pieces_per_job = 12

fn list_names(source: Source, tuning: Tuning) -> (Listed, Register) {
  cuts =
    List.filled_by(source.size().ceil_div(tuning.piece_size), piece => piece * tuning.piece_size)
  cores.fold(
    cuts.chunks(pieces_per_job).list(),
    :in_order,
    (Listed {}, Register()),
    job => {
      var buffer = List<u8>(), packer = Packer(tuning.seed, tuning.page_size)
      starts = job.filter_map(cut => list_piece(source, cut, tuning, edit buffer, edit packer))
      (starts, packer.finish())
    },
    (edit all, take made) => {
      all.0.starts.extend(made.0)
      for packed in take made.1 {
        all.0.count += packed.page.count()
        all.1.add_page(packed)
      }
    },
  )
}

// A piece is the lines that start in the `piece_size` bytes from `cut`. This packs their names, and
// returns where the first one starts, or none if there's no such line.
fn list_piece(
  source: Source,
  cut: Int,
  tuning: Tuning,
  edit buffer: List<u8>,
  edit packer: Packer,
) -> Int? {
  from = max(cut - 1, 0)
  end = min(cut + tuning.piece_size, source.size()) - from

  // The last name may run past the end.
  var overrun = 256
  loop {
    size = min(end + overrun, source.size() - from)
    if not source.read(from, size, edit buffer) { fail Doubt {} }
    text = buffer[..size]
    start = if cut == 0 { 0 } else { (try text[..end - 1].find('\n')) + 1 }
    last_start = (text[..end - 1].find_last('\n') else -1) + 1
    if from + text.size == source.size()
        or ends_a_word(plain_reader.without_marks(text[last_start..])) {
      packer.add_all(scanner.first_words(text[start..], end - start))
      return from + start
    }

    overrun *= 8
  }
}

fn ends_a_word(text: [u8]) -> Bool {
  text.has('\n') or text.trim_start().any(byte => byte.is_space())
}

// Where each piece's lines start and end.
fn Listed.ranges(self, source: Source) -> List<(Int, Int)> {
  List.filled_by(@starts.size, piece => (@starts[piece], @starts.get(piece + 1) else source.size()))
}

// A piece's records. Each has a size if it's an object's, and needs `targets` up to its end.
type Piece { sizes: List<ByteCount>, ends: List<Int>, targets: List<ObjectId> }

fn read_pieces<T: Owned>(
  source: Source,
  ranges: [(Int, Int)],
  parse: fn([u8]) -> T fails Doubt,
) -> List<T> {
  var buffer = List.filled(ranges.map(((start, end)) => end - start).max() else 0, u8(0))
  ranges.map(((start, end)) => {
    if not source.read(start, end - start, edit buffer) { fail Doubt {} }
    parse(buffer[..end - start])
  })
}

// The most names that wait to be looked up, however long a line is.
const batch_size = 1024

simd fn parse_piece(text: [u8], has_sizes: Bool, table: Table) -> Piece {
  if not plain_reader.is_ended(text) or scanner.has_bare_return(text) { fail Doubt {} }
  var sizes = List<ByteCount>(), ends = List<Int>()
  var targets = List<ObjectId>(), wanted = List<[u8]>(), count = 0
  scanner.each_word(text, (position, start, end) => {
    if position == 0 {
      if count == 1 or not scanner.can_begin_name(text, start) { fail Doubt {} }
      if count > 0 { ends.push(targets.size + wanted.size) }
    } else if position == 1 and has_sizes {
      sizes.push(scanner.number_at(text, start, end) else fail Doubt {})
    } else {
      wanted.push(text[start..end])
      if wanted.size == batch_size {
        if not table.find_all(wanted, edit targets) { fail Doubt {} }
        wanted.clear()
      }
    }

    count = position + 1
  })

  if count == 1 or not table.find_all(wanted, edit targets) { fail Doubt {} }
  if count > 0 { ends.push(targets.size) }
  Piece { sizes, ends, targets }
}

fn read_objects(source: Source, listed: Listed, table: Table) -> PackedObjects {
  (objects, _) = cores.fold(
    listed.ranges(source).chunks(pieces_per_job).list(),
    :in_order,
    (PackedObjects(), 0),
    job => read_pieces(source, job, text => parse_piece(text, true, table)),
    (edit all, take pieces) => for piece in pieces {
      add_within_limits(edit all.0, edit all.1, piece.sizes, piece.ends, piece.targets)
    },
  )

  if objects.count() != listed.count { fail Doubt {} }
  objects
}

// Reads an input that has repeats. The limits apply to its objects, and not to its lines.
fn read_joined(source: Source, listed: Listed, table: Table, object_of: [Int]) -> PackedObjects {
  (sizes, needs) = cores.fold(
    listed.ranges(source).chunks(pieces_per_job).list(),
    :in_order,
    (List<ByteCount>(), Rows()),
    job => read_pieces(source, job, text => parse_piece(text, true, table)),
    (edit all, take pieces) => for piece in pieces {
      all.0.extend(piece.sizes)
      all.1.add_rows(piece.ends, piece.targets)
    },
  )

  if sizes.size != listed.count { fail Doubt {} }
  joined = joining.join(Objects { sizes, needs }, object_of) else fail Doubt {}
  var objects = PackedObjects(), bytes = 0
  add_within_limits(
    edit objects,
    edit bytes,
    joined.sizes,
    joined.needs.starts[1..],
    joined.needs.ids,
  )
  objects
}

// `bytes` is the objects' total size. No cost can be more than that, so no later sum can overflow.
fn add_within_limits(
  edit objects: PackedObjects,
  edit bytes: Int,
  sizes: [ByteCount],
  ends: [Int],
  targets: [ObjectId],
) {
  for size in sizes { bytes = bytes.checked_add(size) else fail Doubt {} }
  if objects.references.size + targets.size > max_graph_size { fail Doubt {} }
  objects.add_objects(sizes, ends, targets)
}

fn read_captures(source: Source, ranked: Listed, table: Table) -> Rows {
  captures = cores.fold(
    ranked.ranges(source).chunks(pieces_per_job).list(),
    :in_order,
    Rows(),
    job => read_pieces(source, job, text => parse_piece(text, false, table)),
    (edit all, take pieces) => for piece in pieces { all.add_rows(piece.ends, piece.targets) },
  )

  if captures.count() != ranked.count { fail Doubt {} }
  captures
}

// Unlike the other inputs, a mirror may have names that aren't in the table.
simd fn parse_entries(text: [u8], table: Table) -> List<Entry> {
  if not plain_reader.is_ended(text) or scanner.has_bare_return(text) { fail Doubt {} }
  var entries = List<Entry>(), object: ObjectId? = none, count = 0
  scanner.each_word(text, (position, start, end) => {
    if position == 0 {
      if count == 1 or not scanner.can_begin_name(text, start) { fail Doubt {} }
      object = table.position_of(text[start..end]).map(id => u32(id))
    } else if position == 1 {
      entries.push(Entry { object, size: scanner.number_at(text, start, end) else fail Doubt {} })
    } else {
      fail Doubt {}
    }

    count = position + 1
  })

  if count == 1 { fail Doubt {} }
  entries
}

fn read_mirror(source: Source, entered: Listed, table: Table) -> List<Entry> {
  (entries, _) = cores.fold(
    entered.ranges(source).chunks(pieces_per_job).list(),
    :in_order,
    (List<Entry>(), 0),
    job => read_pieces(source, job, text => parse_entries(text, table)),
    (edit all, take pieces) => for piece in pieces {
      for entry in piece { all.1 = all.1.checked_add(entry.size) else fail Doubt {} }
      all.0.extend(piece)
    },
  )

  if entries.size != entered.count { fail Doubt {} }
  entries
}
