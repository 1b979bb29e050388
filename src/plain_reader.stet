// Reads the input files plainly, to find their first mistake. The tests hold quick_reader.stet to
// the same answers. Names are borrowed from the input, and may be in any encoding.
//
//     objects:   NAME SIZE [NEEDED-OBJECT...]
//     captures:  NAME ROOT-OBJECT...
//     mirror:    NAME SIZE
import codec
import graph { Graph }
import parallel
import ./objects { ByteCount, Entry, ObjectId }
import ./rows { Rows }

// The most nodes, and the most edges, that the graph library can hold.
pub const max_graph_size = 1 << 30

pub const byte_order_mark: [u8; 3] = [0xef, 0xbb, 0xbf]

// An object's id is the position of its name.
pub data Catalog { names: Set<[u8]>, sizes: List<ByteCount>, needs: Graph }

// The objects that a capture starts from, such as its page.
pub type Roots = List<ObjectId>

// Both are in order of rank, with the highest first.
pub data Ranking { names: Set<[u8]>, captures: List<Roots> }

pub data Listing { names: Set<[u8]>, entries: List<Entry> }

pub type InvalidInput =
  | bad_word(line_number: Int, problem: Problem, word: List<u8>)
  | cut_short(line_number: Int)
  | no_captures

pub table Problem  | message: Str {
  repeated_object  | "there's already an object with this name"
  other_size       | "there's already an object with this name and a different size"
  repeated_capture | "there's already a capture with this name"
  unknown_object   | "there's no object with this name"
  no_size          | "this object has no size"
  bad_size         | "a size has to be a whole number of bytes, below 2^63"
  no_roots         | "this capture names no objects"
  third_word       | "a line of the mirror has only a name and a size, but this follows"
  bare_return      | "a line has to end in LF, but only a CR comes before this"
  unclear_comment  | "a name can't begin with #, and a comment needs a space after it"
  stray_mark       | "a name can't begin with a byte order mark"
  too_many_bytes   | "the sizes add up to 2^63 bytes or more with this object"
  graph_too_large  | "there are more than 2^30 objects or references with this object"
}

pub fn InvalidInput.message(self) -> Text {
  match self {
    :bad_word(line_number, problem, word) =>
      "line {line_number}: {problem.message}: {codec.escape_bytes(word)}"
    :cut_short(line_number) =>
      "line {line_number}: this line has no ending, so the file may have been cut short;"
        + " if it's whole, end the line"
    :no_captures => "this input names no captures, so every object would be evicted"
  }
}

// A line that has an earlier one's name and size.
type Repeat { record: Record, object: ObjectId }

// An object may need one that's listed after it, so the first pass only reads names and sizes. The
// second looks up what each record needs, on all cores, with `batch_size` records in each job.
pub fn parse_catalog(text: [u8], batch_size: Int = 1024) -> Catalog {
  require batch_size > 0

  var names = Set<[u8]>(), sizes = List<ByteCount>(), total = 0, references = 0
  var unread = records(text), batch_starts: List<Records> = [unread]
  var is_repeat = List<Bool>(), repeats = List<Repeat>()
  while unread.next() is some(record) {
    (name, size, rest) = record.name_and_size()
    is_new = names.put(name)
    is_repeat.push(not is_new)
    if is_repeat.size % batch_size == 0 { batch_starts.push(unread) }
    if not is_new {
      object = record.look_up(name, names)
      if size != sizes[object] { fail record.invalid(:other_size, name) }
      repeats.push(Repeat { record, object })
      continue
    }

    // No cost can be more than this total, so no later sum can overflow.
    total = total.checked_add(size) else fail record.invalid(:too_many_bytes, name)
    references += (take rest).count()
    sizes.push(size)
    if max(sizes.size, references) > max_graph_size { fail record.invalid(:graph_too_large, name) }
  }

  var needs = Graph(), repeated_needs = Rows()
  for (firsts, others) in parallel.filled_by(batch_starts.size, batch => {
    parse_needs(batch_starts[batch], is_repeat[batch * batch_size..].first_items(batch_size), names)
  }) {
    needs.append(firsts)
    repeated_needs.append(others)
  }

  Catalog { needs: with_repeats(needs, repeats, repeated_needs), names, sizes }
}

// Reads a record for each flag. Returns the needs of those that aren't repeats, and of the rest.
fn parse_needs(take unread: Records, flags: [Bool], names: Set<[u8]>) -> (Graph, Rows) {
  var firsts = Graph(), others = Rows(), needed = List<ObjectId>()
  for is_repeat in flags {
    record = unread.next() else panic("each flag is a record's")
    needed.clear()
    for position, word in record.line.words() {
      if position >= 2 { needed.push(record.look_up(word, names)) }
    }

    if is_repeat {
      others.add_row(needed)
    } else {
      for need in needed { firsts.add(need) }
      firsts.end_node()
    }
  }

  (firsts, others)
}

// Gives each object the needs that only its repeats name, or a capture could be kept without them.
fn with_repeats(take needs: Graph, repeats: [Repeat], repeated_needs: Rows) -> Graph {
  var known = Map<ObjectId, Set<ObjectId>>(), added = List<(ObjectId, ObjectId)>()
  for at, Repeat { record, object } in repeats {
    if repeated_needs.at(at) == needs.successors(object) { continue }
    edit named = known.get_or_insert_by(object, () => Set.of(needs.successors(object)))
    for need in repeated_needs.at(at) {
      if named.add(need) { added.push((object, need)) }
    }

    if needs.targets.size + added.size > max_graph_size {
      fail record.invalid(:graph_too_large, record.name().0)
    }
  }

  if added.is_empty() { return needs }
  later = Rows.of_pairs(needs.node_count, added)
  Graph.filled_by(needs.node_count, (edit all, object) => {
    for need in needs.successors(object) + later.at(object) { all.add(need) }
  })
}

pub fn parse_ranking(text: [u8], catalog: Catalog) -> Ranking {
  var names = Set<[u8]>(), captures = List<Roots>()
  for record in records(text) {
    (name, rest) = record.name()
    if not names.put(name) { fail record.invalid(:repeated_capture, name) }
    roots = (take rest).map(word => record.look_up(word, catalog.names))
    if roots.is_empty() { fail record.invalid(:no_roots, name) }
    captures.push(roots)
  }

  if captures.is_empty() { fail InvalidInput.no_captures }
  Ranking { names, captures }
}

pub fn parse_listing(text: [u8], catalog: Catalog) -> Listing {
  var names = Set<[u8]>(), entries = List<Entry>(), total = 0
  for record in records(text) {
    (name, size, rest) = record.name_and_size()
    if (take rest).first() is some(word) { fail record.invalid(:third_word, word) }
    total = total.checked_add(size) else fail record.invalid(:too_many_bytes, name)
    if not names.put(name) { fail record.invalid(:repeated_object, name) }
    entries.push(Entry { object: catalog.names.position(name).map(id => u32(id)), size })
  }

  Listing { names, entries }
}

// Lines that end in CR alone would run together, and a comment would hide all of those after it. A
// last line with no ending may have lost some of its words.
fn check_line_endings(text: [u8]) {
  var line_number = 0
  for line in text.split('\n') {
    line_number += 1
    if line.cut('\r').1 is some(rest) and rest.words().first() is some(word) {
      fail InvalidInput.bad_word(line_number, :bare_return, word)
    }
  }

  if not is_ended(text) { fail InvalidInput.cut_short(line_number) }
}

// Whether the last line has its ending. Marks alone aren't a line.
pub fn is_ended(text: [u8]) -> Bool { without_marks(text.cut_last('\n').1 else text).is_empty() }

// Any line may begin with byte order marks, since lists that each have one may have been joined.
pub fn without_marks(line: [u8]) -> [u8] {
  var rest = line
  while rest.strip_prefix(byte_order_mark) is some(after) { rest = after }
  rest
}

// A line that's neither blank nor a comment. A comment's first word has nothing but #.
type Record { line_number: Int, line: [u8] }

fn Record.invalid(self, problem: Problem, word: [u8]) -> InvalidInput {
  :bad_word(@line_number, problem, word)
}

// Every record begins with a name. This also returns the words after it.
fn Record.name(self) -> ([u8], ByteWordParts) {
  var words = @line.words()
  name = words.next() else panic("a record isn't blank")
  if name.starts_with("#") { fail @invalid(:unclear_comment, name) }
  if name.starts_with(byte_order_mark) { fail @invalid(:stray_mark, name) }
  (name, words)
}

// The same for a record of the objects or the mirror, which goes on with a size.
fn Record.name_and_size(self) -> ([u8], ByteCount, ByteWordParts) {
  var (name, words) = @name()
  digits = words.next() else fail @invalid(:no_size, name)
  size = digits.parse_digits(10) else fail @invalid(:bad_size, digits)
  (name, size, words)
}

fn Record.look_up(self, name: [u8], names: Set<[u8]>) -> ObjectId {
  u32(names.position(name) else fail @invalid(:unknown_object, name))
}

type Records { rest: [u8], line_number: Int = 0 }

// A mistake in the line endings is reported before any in the records.
fn records(text: [u8]) -> Records {
  check_line_endings(text)
  Records { rest: text }
}

Records is Iterator {
  fn next(edit self) -> Record? {
    while not @rest.is_empty() {
      end = @rest.find_or_end('\n')
      line = without_marks(@rest[..end])
      @rest = @rest[min(end + 1, @rest.size)..]
      @line_number += 1
      if line.words().first() is some(word) and word.any(byte => byte != '#') {
        return Record { line_number: @line_number, line }
      }
    }

    none
  }
}
