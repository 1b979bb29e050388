// Where a byte order mark is dropped, where it stays, and where it's a mistake.
import server/scenarios { CommandResult, read_file, run_command }
import ../main { Inputs, expect_mistake, four_pages, tabbed, with_inputs }

with scenarios

test "a page isn't kept without its font when each joined list begins with a byte order mark" {
  inputs = Inputs {
    objects: "\u{feff}page 7 logo\nlogo 3\n\u{feff}page 7 font\nfont 20\n",
    captures: "old page\n",
  }

  with_inputs(inputs, () => {
    expect run_command("objects captures -b 100 -o plan")
      == CommandResult { stdout: "kept 1 of 1 capture and 3 of 3 objects, in 30 of 100 bytes\n" }
    expect read_file("plan/keep-objects.tsv") == tabbed(["page 7", "logo 3", "font 20"])
  })
}

test "marks are dropped from the start of any line of any input, and stay later in a name" {
  inputs = Inputs {
    objects: "a 5\n\u{feff}\u{feff}# crawl 2\r\nb 6\nb\u{feff} 2\n\u{feff}",
    captures: "x a\n\u{feff}\n\u{feff}y b\n",
    mirror: "a 5\n\u{feff}b 6\n",
  }

  with_inputs(inputs, () => {
    expect run_command("objects captures -b 100 -o plan --mirror mirror") == CommandResult {
      stdout: "kept 2 of 2 captures and 2 of 3 objects, in 11 of 100 bytes\n"
        + "copy 0 objects (0 bytes) and delete 0 objects (0 bytes), leaving 0 bytes to copy\n",
    }

    expect read_file("plan/evict-objects.tsv") == "b\u{feff}\t2\n"
  })
}

test "a mark doesn't hide an object's second size" {
  expect_mistake(
    "logo 5\npage 7 logo\n\u{feff}logo 6\n",
    "home page\n",
    "objects: line 3: there's already an object with this name and a different size: logo",
  )
}

test "a first word that still begins with a mark is a mistake" {
  expect_mistake(
    "a 5\n \u{feff}b 6\n",
    "x a\n",
    `objects: line 2: a name can't begin with a byte order mark: \xef\xbb\xbfb`,
  )
}

test "no written name begins with a byte order mark, so the next run reads the same names" {
  inputs = Inputs {
    objects: "\u{feff}\u{feff}a 1\n\u{feff}b\u{feff} 2\n",
    captures: "\u{feff}\u{feff}A a b\u{feff}\n",
    mirror: four_pages.mirror,
  }

  with_inputs(inputs, () => {
    expect run_command("objects captures -b 60 -o plan --mirror mirror").exit_code == 0
    listing = each("mirror.tsv", "keep-objects.tsv")
    expect read_file("plan/{listing}") == "a\t1\nb\u{feff}\t2\n"
    expect run_command("objects captures -b 60 -o next --mirror plan/{listing}").exit_code == 0
    expect read_file("next/steps.tsv") == "publish\tA\t3\n"
  })
}
