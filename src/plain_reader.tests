fn complaint(objects: [u8], captures: [u8] = "c a\n") -> Text {
  _ = parse_ranking(captures, parse_catalog(objects)) catch e { return e.message() }
  "none"
}

test "an object may need a later one, or itself" {
  catalog = parse_catalog("page 10 style page\nstyle 0 font\nfont 007\n")
  expect catalog.sizes == [10, 0, 7]
  expect catalog.needs.to_lists() == [[1, 0], [2], []]
  expect parse_ranking("first font page\nsecond style\n", catalog).captures == [[2, 0], [1]]
}

test "comments, blank lines, tabs, CR LF and a byte order mark are skipped" {
  text = concat([byte_order_mark, "a\t1\tb#top\r\n\r\n  # b 2\n \t\n  b#top  2 a \r\n"])
  expect parse_catalog(text).needs.to_lists() == [[1], [0]]
}

test "each mistake is reported with its line and its word" {
  expect complaint("a 1\n\n# note\na 2\n")
    == "line 4: there's already an object with this name and a different size: a"
  expect complaint("a 1\nb 1 a A\n") == "line 2: there's no object with this name: A"
  expect complaint("a\n") == "line 1: this object has no size: a"
  expect complaint("a 1\n", "c a\nc a\n") == "line 2: there's already a capture with this name: c"
  expect complaint("a 1\n", "c a b\n") == "line 1: there's no object with this name: b"
  expect complaint("a 1\n", "a\n") == "line 1: this capture names no objects: a"
}

test "a repeat is its first line's object, and adds the needs that are new" {
  catalog = parse_catalog("a 5 c\na 05 c\nb 6\na 5\nc 7 a\na 5 b c b\nb 6\n", each(1..=8))
  expect catalog.sizes == [5, 6, 7]
  expect catalog.needs.to_lists() == [[2, 1], [], [0]]
}

test "a repeat counts in line numbers, and may have a mistake of its own" {
  expect complaint("a 1\na 1\nb\n") == "line 3: this object has no size: b"
  expect complaint("a 1\na 1\na\n") == "line 3: this object has no size: a"
  expect parse_catalog("a 1\na 1\na 1 x\nb 1 y\n", each(1..=5)) fails :bad_word(
    3,
    :unknown_object,
    _,
  )
  expect parse_catalog("a 1\nb 1 y\na 1 x\n", each(1..=4)) fails :bad_word(2, :unknown_object, _)
}

test "an input needs no line ending if it's empty, or after whole byte order marks alone" {
  expect parse_catalog(each("", "\n") + each("", "\u{feff}", "\u{feff}\u{feff}")).sizes.is_empty()
  expect parse_catalog(byte_order_mark[..each(1, 2)]) fails :cut_short(1)
  expect parse_catalog("\n\u{feff}" + each(" ", "\r", "#")) fails :cut_short(2)
}

test "a size is digits alone" {
  size = each("-1", "+1", "1.5", "1K", "b", "9223372036854775808")
  expect parse_catalog("a {size}\n") fails :bad_word(_, :bad_size, _)
}

test "the sizes have to add up without overflow" {
  expect complaint("a 9223372036854775806\nb 1\n") == "none"
  expect complaint("a 9223372036854775806\nb 2\n")
    == "line 2: the sizes add up to 2^63 bytes or more with this object: b"
  expect complaint("a 9223372036854775806\na 9223372036854775806\nb 1\nb 1\n") == "none"
  expect complaint("a 9223372036854775806\na 9223372036854775806\nb 2\n")
    == "line 3: the sizes add up to 2^63 bytes or more with this object: b"
}

test "a name needn't be UTF-8, and is escaped in a message" {
  name: List<u8> = [0xe9, 0x1b]
  expect complaint(concat([name, " 1\n"]), concat(["c ", name, "\n"])) == "none"
  expect complaint("", concat(["c ", name, "\n"])).ends_with(`: \xe9\x1b`)
}

test "damaged input is read or refused, without a panic" (position: u8, byte: u8?) {
  var text = copy "# note\npage 10 style\r\n\nstyle 5 page style\n".bytes
  at = Int(position) % text.size
  if byte is some(new_byte) { text[at] = new_byte } else { text.truncate(at) }
  _ = complaint(text, "c page\n")
  _ = complaint("page 1\nstyle 1\n10 1\n5 1\n", text)
}

test "the size of a batch changes neither the graph nor which mistake is reported" {
  batch_size = each(1..=5)
  expect parse_catalog("a 1 d\n# note\nb 1\n\nc 1 a b\nd 1 c\n", batch_size).needs.to_lists()
    == [[3], [], [0, 1], [2]]
  expect parse_catalog("a 1\n\nb 1\nc 1 x\nd 1 y\n", batch_size) fails :bad_word(4, _, _)
}

test "a mirror may list unknown names and other sizes, or nothing" {
  catalog = parse_catalog("a 1\nb 2\n")
  expect parse_listing("# name bytes\nb\t7\r\n\nold 0\n", catalog).entries
    == [Entry { object: 1, size: 7 }, Entry { object: none, size: 0 }]
  expect parse_listing(each("", "\u{feff}", "#\n"), catalog).entries.is_empty()
}

test "each mistake in a mirror is reported with its line and its word" {
  catalog = parse_catalog("a 1\nb 2\n")
  (text, problem, word) = each(
    ("a 1\na 1\n", Problem.repeated_object, "a"),
    ("old 1\nold 2\n", Problem.repeated_object, "old"),
    ("a 1\nb 2 a\n", Problem.third_word, "a"),
    ("a 1\nb 2 # note\n", Problem.third_word, "#"),
    ("a 1\nb\n", Problem.no_size, "b"),
    ("a 1\nb 2KB\n", Problem.bad_size, "2KB"),
    ("a 1\n#b 2\n", Problem.unclear_comment, "#b"),
    ("a\n#\rb 2\n", Problem.bare_return, "b"),
    ("old 9223372036854775807\nb 1\n", Problem.too_many_bytes, "b"),
  )

  expect parse_listing(text, catalog) fails InvalidInput.bad_word(2, given_problem, given_word)
    and given_problem == problem
    and given_word == word.bytes
  expect parse_listing("a\nb 2", catalog) fails :cut_short(2)
}
