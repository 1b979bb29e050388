// How an input's lines are read, and which of its mistakes is reported.
import server/scenarios { CommandResult, run_command }
import ../main { Inputs, cut_short, expect_mistake, film_site, no_captures, with_inputs }

with scenarios

test "a mistake is reported with its file, its line and its word" {
  captures = "front home\nnews paper\n"
  expect_mistake(
    film_site.objects,
    captures,
    "captures: line 2: there's no object with this name: paper",
  )
  expect_mistake("home\n", captures, "objects: line 1: this object has no size: home")
}

test "a mistake in an object that no capture needs is reported, and before the captures' mistakes" {
  expect_mistake(
    "a 5\nstray 1 ghost\n",
    "x a\nx a\n",
    "objects: line 2: there's no object with this name: ghost",
  )
}

test "lines that end in CR alone aren't taken for one long comment" {
  expect_mistake(
    film_site.objects,
    "# best first\rpremiere film\rfront home\r",
    "captures: line 1: a line has to end in LF, but only a CR comes before this: premiere",
  )
  expect_mistake(
    "a 5\n",
    "x a\n# next\rhidden a\n",
    "captures: line 2: a line has to end in LF, but only a CR comes before this: hidden",
  )
}

test "a page isn't kept without the font that was cut from its line" {
  expect_mistake("style 5\nfont 20\npage 10 style", "home page\n", "objects: line 3: {cut_short}")
  whole = Inputs { objects: "style 5\nfont 20\npage 10 style font\n", captures: "home page\n" }
  with_inputs(whole, () => {
    expect run_command("objects captures -b 100 -o plan")
      == CommandResult { stdout: "kept 1 of 1 capture and 3 of 3 objects, in 35 of 100 bytes\n" }
  })
}

test "a last line needs its ending, whatever is on it" {
  captures = each("x a\ny ban", "x a\r\n# next site\r", "x a\n#", "x a\n  ", "x a\n\r")
  expect_mistake("a 5\r\nbanner 6\r\n", captures, "captures: line 2: {cut_short}")
}

test "a cut is reported after a word that follows a CR, and before its input's other mistakes" {
  expect_mistake(
    "a 5\nb 6\rc",
    "x a\n",
    "objects: line 2: a line has to end in LF, but only a CR comes before this: c",
  )
  expect_mistake("a\nb 6 c\nd 7", "x a\ry a\n", "objects: line 3: {cut_short}")
  expect_mistake("a 5\n", "x\nx b\ny a", "captures: line 3: {cut_short}")
  expect_mistake("a 5 b\n", "x a", "objects: line 1: there's no object with this name: b")
}

test "a ranking with nothing in it doesn't evict everything" {
  objects = each("a 5\nb 6\n", "")
  captures = each("", "# name roots\n\n", " \r\n", "\u{feff}")
  expect_mistake(objects, captures, no_captures)
}

test "a cut, or a mistake in the objects, is reported before an empty ranking" {
  expect_mistake("a 5\n", "# name ro", "captures: line 1: {cut_short}")
  expect_mistake("a 5 b\n", "", "objects: line 1: there's no object with this name: b")
}

test "a name that begins with # isn't taken for a comment" {
  problem = "a name can't begin with #, and a comment needs a space after it"
  expect_mistake("a 5\nb 6\n", "#metoo a\ny b\n", "captures: line 1: {problem}: #metoo")
  expect_mistake("a 5\n ##b 6\n", "#metoo a\n", "objects: line 2: {problem}: ##b")
  expect_mistake("#note\na 5\n", "x a\n", "objects: line 1: {problem}: #note")
  expect_mistake("a 5\n", "#note\n", "captures: line 1: {problem}: #note")
  expect_mistake("a 5\n", "#metoo a\ny a", "captures: line 2: {cut_short}")
}

test "a comment may start with any number of #, and a name may have one later" {
  inputs = Inputs {
    objects: "####\n# name bytes\n#\na#1 5\n  ## b 9\nb 6\n",
    captures: "#\told b\nme#too a#1\n",
  }

  with_inputs(inputs, () => {
    expect run_command("objects captures -b 100 -o plan")
      == CommandResult { stdout: "kept 1 of 1 capture and 1 of 2 objects, in 5 of 100 bytes\n" }
  })
}
