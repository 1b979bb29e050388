// The steps that update a mirror in use, with and without a limit on copying.
import server/scenarios { CommandResult, read_file, run_command }
import ../main { Inputs, expect_failure, four_pages, tabbed, with_inputs }

with scenarios

const kept_two = "kept 2 of 4 captures and 3 of 5 objects, in 60 of 60 bytes\n"

fn update_with(flags: Str) -> CommandResult {
  run_command("objects captures -b 60 -o plan --mirror {flags}")
}

test "gives the steps that update a mirror, and what they leave" {
  with_inputs(four_pages, () => {
    expect update_with("mirror") == CommandResult {
      stdout: kept_two
        + "copy 2 objects (50 bytes) and delete 3 objects (47 bytes), leaving 0 bytes to copy\n",
    }

    expect read_file("plan/steps.tsv") == tabbed([
      "delete old 50", "withdraw D 50", "delete d 35", "copy a 55", "publish A 55", "withdraw C 55",
      "delete c 30", "copy b 60", "publish B 60",
    ])

    expect read_file("plan/mirror.tsv") == "css\t10\na\t20\nb\t30\n"
  })
}

test "without a mirror, there are only the four lists" {
  with_inputs(four_pages, () => {
    expect run_command("objects captures -b 60 -o plan") == CommandResult { stdout: kept_two }
    expect read_file("plan/steps.tsv") is none and read_file("plan/mirror.tsv") is none
  })
}

test "an object with the wrong size is deleted at that size, and copied again" {
  inputs = Inputs { ..four_pages, mirror: "# name bytes\nb 30\ncss 1\na 20\n" }
  with_inputs(inputs, () => {
    expect update_with("mirror").stdout
      == kept_two
        + "copy 1 object (10 bytes) and delete 1 object (1 byte), leaving 0 bytes to copy\n"
    expect read_file("plan/steps.tsv") == tabbed([
      "withdraw B 51", "withdraw A 51", "delete css 50", "copy css 60", "publish A 60",
      "publish B 60",
    ])
  })
}

test "a capture whose font has changed size is withdrawn before the font is deleted" {
  inputs = Inputs {
    objects: "page 7 font\nfont 21\nnews 9\n",
    captures: "N news\nP page\n",
    mirror: "page 7\nfont 20\n",
  }

  with_inputs(inputs, () => {
    expect run_command("objects captures -b 100 -o plan --mirror mirror --copy-limit 25").stdout
      == "kept 2 of 2 captures and 3 of 3 objects, in 37 of 100 bytes\n"
        + "copy 1 object (9 bytes) and delete 1 object (20 bytes), leaving 21 bytes to copy\n"
    expect read_file("plan/steps.tsv")
      == tabbed(["withdraw P 27", "delete font 7", "copy news 16", "publish N 16"])
  })
}

test "broken captures are withdrawn from the lowest rank up, if any root is listed at any size" {
  inputs = Inputs {
    objects: "page 7 font\nfont 21\nnews 9\nquiz 4\nextra 2\nfresh 5 font\n",
    captures: "N news\nP page\nQ extra quiz\nF fresh\n",
    mirror: "page 7\nfont 20\nquiz 3\n",
  }

  with_inputs(inputs, () => {
    expect run_command("objects captures -b 10 -o plan --mirror mirror").stdout
      == "kept 1 of 4 captures and 1 of 6 objects, in 9 of 10 bytes\n"
        + "copy 1 object (9 bytes) and delete 3 objects (30 bytes), leaving 0 bytes to copy\n"
    expect read_file("plan/steps.tsv") == tabbed([
      "withdraw Q 30", "withdraw P 30", "delete page 23", "delete font 3", "delete quiz 0",
      "copy news 9", "publish N 9",
    ])
  })
}

test "a limit ends the steps early, and the next night goes on from mirror.tsv" {
  with_inputs(four_pages, () => {
    expect update_with("mirror --copy-limit 49").stdout
      == kept_two
        + "copy 1 object (20 bytes) and delete 2 objects (22 bytes), leaving 30 bytes to copy\n"
    expect read_file("plan/steps.tsv")
      == tabbed(["delete old 50", "withdraw D 50", "delete d 35", "copy a 55", "publish A 55"])
    expect read_file("plan/mirror.tsv") == "css\t10\na\t20\nc\t25\n"
    expect read_file("plan/keep-objects.tsv") == "css\t10\na\t20\nb\t30\n"

    expect run_command(
      "objects captures -b 60 -o next --mirror plan/mirror.tsv --copy-limit 30"
    ).stdout
      == kept_two
        + "copy 1 object (30 bytes) and delete 1 object (25 bytes), leaving 0 bytes to copy\n"
    expect read_file("next/mirror.tsv") == read_file("plan/keep-objects.tsv")
  })
}

test "a limit that stops the very first copy is refused, and nothing is written" {
  with_inputs(four_pages, () => {
    expect_failure(
      "objects captures -b 60 --mirror mirror --copy-limit 19",
      2,
      "the next object to copy has 20 bytes, so --copy-limit has to be at least that: a",
    )
  })
}

test "nothing is retired for the copy that the limit stops" {
  inputs = Inputs {
    objects: "p 5 q\nq 30 p\nfont 20\nx 10 font\ny 10 font\nz 15\n",
    captures: "P p\nX x\nY y\nZ z\n",
    mirror: "z 15\ny 10\nx 10\nfont 20\n",
  }

  with_inputs(inputs, () => {
    expect run_command("objects captures -b 40 -o plan --mirror mirror --copy-limit 5").stdout
      == "kept 1 of 4 captures and 2 of 6 objects, in 35 of 40 bytes\n"
        + "copy 1 object (5 bytes) and delete 2 objects (25 bytes), leaving 30 bytes to copy\n"
  })
}

test "a limit of 0 is enough if nothing has to be copied" {
  inputs = Inputs {
    objects: "font 20\nx 10 font\ny 10 font\n",
    captures: "X x\nY y\n",
    mirror: "y 10\nx 10\nfont 20\n",
  }

  with_inputs(inputs, () => {
    result = run_command("objects captures -b 30 -o plan --mirror mirror --copy-limit 0")
    expect result == CommandResult {
      stdout: "kept 1 of 2 captures and 2 of 3 objects, in 30 of 30 bytes\n"
        + "copy 0 objects (0 bytes) and delete 1 object (10 bytes), leaving 0 bytes to copy\n",
    }

    expect read_file("plan/steps.tsv") == tabbed(["withdraw Y 40", "delete y 30", "publish X 30"])
  })
}

test "a mirror may be empty, and an empty object is copied like any other" {
  inputs = Inputs {
    objects: "empty 0\npage 1000 empty film\nfilm 2500\n",
    captures: "home page\n",
    mirror: "",
  }

  with_inputs(inputs, () => {
    expect run_command("objects captures -b 5000 -o plan --mirror mirror --copy-limit 1KB").stdout
      == "kept 1 of 1 capture and 3 of 3 objects, in 3,500 of 5,000 bytes\n"
        + "copy 2 objects (1,000 bytes) and delete 0 objects (0 bytes), leaving 2,500 bytes to copy\n"
    expect run_command("objects captures -b 5000 -o zero --mirror mirror --copy-limit 0").exit_code
      == 0
    expect read_file("zero/steps.tsv") == "copy\tempty\t0\n"
  })
}
