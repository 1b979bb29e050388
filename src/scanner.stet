// Finds the words in a piece of an input, 64 bytes at a time. A *record* is a line that's neither
// blank nor a comment, and a comment's first word has nothing but #. Byte order marks at the very
// start of a line are no part of it.
import masks
import ./digits
import ./plain_reader { byte_order_mark, without_marks }

// Text is scanned in blocks that stay in the nearest cache.
const block_size = 4096
type Offsets = [u16; block_size + 64]

// The first word of each record whose line starts before `end`, unless it can't be a name. The
// text starts with a line.
pub simd fn first_words(text: [u8], end: Int) -> List<[u8]> {
  claim every word in result { word.size > 0 and not word.has('\t') }
  claim every word in result { not word.starts_with(byte_order_mark) }

  var starts: List<Int> = [0]
  each_place(2, text[..end - 1], byte => byte == '\n', at => starts.push(at + 1))

  var words = List<[u8]>()
  words.reserve(starts.size)
  for start in starts {
    var at = after_marks(text, start)
    while at < text.size and text[at] != '\n' and text[at].is_space() { at += 1 }
    if at == text.size or text[at] == '\n' or not can_begin_name(text, at) { continue }
    words.push(text[at..word_end(text, at)])
  }

  words
}

inline fn after_marks(text: [u8], start: Int) -> Int {
  if has_mark_at(text, start) { text.size - without_marks(text[start..]).size } else { start }
}

// The first byte nearly always settles it.
inline fn has_mark_at(text: [u8], at: Int) -> Bool {
  text.get(at) == byte_order_mark[0] and text[at..].starts_with(byte_order_mark)
}

pub inline fn can_begin_name(text: [u8], at: Int) -> Bool {
  text[at] != '#' and not has_mark_at(text, at)
}

inline fn word_end(text: [u8], start: Size) -> Int {
  claim every at in start..min(result, text.size) { not text[at].is_space() }
  claim result >= start and (result >= text.size or text[result].is_space())

  var at = start
  while at + 96 <= text.size {
    near = masks.bitmask_x64(k => text[at + k] <= ' ')
    far = masks.bitmask_x32(k => text[at + 64 + k] <= ' ')
    at += masks.first_set_bit(near) + Int(near == 0) * far.trailing_zeros()
    if near | far != 0 { break }
  }

  while at < text.size and not text[at].is_space() { at += 1 }
  at
}

// The value of this word, if it's all digits and fits an Int. Up to eight digits take no branches.
pub inline fn number_at(text: [u8], start: Int, end: Int) -> Int? {
  require 0 <= start < end <= text.size
  claim result == text[start..end].parse_digits(10)

  if end - start > 8 or start + 8 > text.size { return text[start..end].parse_digits(10) }
  digits.read(text, start, end - start)
}

const blanks = ascii_set(" \t\r\u{c}")

// Whether a word follows a CR on any line, even in a comment. The last line has its ending.
pub fn has_bare_return(text: [u8]) -> Bool {
  var at = 0
  while text[at..].find('\r') is some(offset) {
    at = text.skip(at + offset, blanks)
    if text[at] != '\n' { return true }
  }

  false
}

// Calls `visit` for each word of each record, with its position in that record and where it starts
// and ends. The last line has its ending.
pub inline fn each_word<E>(text: [u8], visit: fn(Int, Int, Int) fails E) {
  var start = after_marks(text, 0), position = 0, is_comment = false
  each_place(
    3,
    text,
    byte => byte <= ' ',
    at => {
      byte = text[at]
      if (byte != ' ') & (byte != '\n') and not byte.is_space() { return }
      if at > start and not is_comment {
        is_comment = position == 0 and text[start..at].all(mark => mark == '#')
        if not is_comment { visit(position, start, at) }
        position += 1
      }

      start = at + 1
      if byte == '\n' {
        (start, position, is_comment) = (after_marks(text, start), 0, false)
      }
    },
  )
}

// Calls `visit` with the offset of each byte that `is_wanted`. It's quickest if there are no more
// than `usual` of those in 64 bytes.
inline fn each_place<E>(usual: Int, text: [u8], is_wanted: fn(u8) -> Bool, visit: fn(Int) fails E) {
  var offsets: Offsets = [0; block_size + 64]
  for start in 0..text.size by block_size {
    count = find_in_block(usual, text[start..].first_items(block_size), is_wanted, edit offsets)
    for offset in offsets[..count] { visit(start + offset) }
  }
}

inline fn find_in_block(
  usual: Int,
  block: [u8],
  is_wanted: fn(u8) -> Bool,
  edit offsets: Offsets,
) -> Int {
  require block.size <= block_size

  var count = 0, at = 0
  while at + 64 <= block.size {
    var found = masks.bitmask_x64(k => is_wanted(block[at + k]))
    total = found.count_ones()
    edit next = offsets[count..count + 64]

    // The usual number are stored whether or not they're there, since a branch would be hard to
    // predict.
    for k in 0..usual {
      next[k] = u16(at + masks.first_set_bit(found))
      found = masks.clear_first_set_bit(found)
    }

    for k in usual..total {
      next[k] = u16(at + masks.first_set_bit(found))
      found = masks.clear_first_set_bit(found)
    }

    count += total
    at += 64
  }

  for last in at..block.size {
    offsets[count] = u16(last)
    count += Int(is_wanted(block[last]))
  }

  count
}
