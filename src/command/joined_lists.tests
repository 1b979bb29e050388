// Lists of objects from several crawls, in which an object may have more than one line.
import server/scenarios { CommandResult, read_file, run_command }
import ../main { Inputs, expect_failure, expect_mistake, tabbed, with_inputs }
import ../model
import ../samples

with scenarios

const two_crawls = Inputs {
  objects: "font 20\nstyle 10 font\nnews 5 style\nfont 20\nstyle 10 font\nabout 3 style\n",
  captures: "N news\nA about\n",
}

test "an object that two crawls list is charged once, and has its first line's place" {
  with_inputs(two_crawls, () => {
    expect run_command("objects captures -b 38 -o plan")
      == CommandResult { stdout: "kept 2 of 2 captures and 4 of 4 objects, in 38 of 38 bytes\n" }
    expect read_file("plan/keep-objects.tsv")
      == tabbed(["font 20", "style 10", "news 5", "about 3"])
    expect run_command("objects captures -b 37 -o less")
      == CommandResult { stdout: "kept 1 of 2 captures and 3 of 4 objects, in 35 of 37 bytes\n" }
    expect read_file("less/evict-captures.tsv") == tabbed(["A 2 3 2"])
  })
}

test "an object that two crawls list is copied once" {
  inputs = Inputs { ..two_crawls, mirror: "old 7\nfont 20\n" }
  with_inputs(inputs, () => {
    expect run_command("objects captures -b 38 -o plan --mirror mirror") == CommandResult {
      stdout: "kept 2 of 2 captures and 4 of 4 objects, in 38 of 38 bytes\n"
        + "copy 3 objects (18 bytes) and delete 1 object (7 bytes), leaving 0 bytes to copy\n",
    }

    expect read_file("plan/steps.tsv") == tabbed([
      "delete old 20", "copy style 30", "copy news 35", "publish N 35", "copy about 38",
      "publish A 38",
    ])

    expect read_file("plan/mirror.tsv") == read_file("plan/keep-objects.tsv")
  })
}

test "a page isn't kept without the font that only a later crawl saw it need" {
  inputs = Inputs {
    objects: "logo 5\npage 7 logo\nfont 20\npage 7 font\n",
    captures: "home page\n",
  }

  with_inputs(inputs, () => {
    expect run_command("objects captures -b 32 -o roomy")
      == CommandResult { stdout: "kept 1 of 1 capture and 3 of 3 objects, in 32 of 32 bytes\n" }
    expect run_command("objects captures -b 31 -o tight")
      == CommandResult { stdout: "kept 0 of 1 capture and 0 of 3 objects, in 0 of 31 bytes\n" }
    expect read_file("tight/evict-captures.tsv") == tabbed(["home 1 32 31"])
  })

  expect_mistake(
    "page 7\npage 7 font\n",
    "home page\n",
    "objects: line 2: there's no object with this name: font",
  )
}

test "a repeat's size is compared as a number" {
  inputs = Inputs {
    objects: "a 5\nb 6\n# second crawl\n\ta  05\r\nb\t6\r\n# third crawl\na 5\n",
    captures: "x a\n",
  }

  with_inputs(inputs, () => {
    expect run_command("objects captures -b 100 -o plan")
      == CommandResult { stdout: "kept 1 of 1 capture and 1 of 2 objects, in 5 of 100 bytes\n" }
  })
}

test "a repeat's size counts once toward the limit" {
  inputs = Inputs {
    objects: "big 5000000000000000000\nsmall 1\nbig 5000000000000000000\n",
    captures: "x big\ny small\n",
  }

  with_inputs(inputs, () => {
    expect run_command("objects captures -b 100 -o plan")
      == CommandResult { stdout: "kept 1 of 2 captures and 1 of 2 objects, in 1 of 100 bytes\n" }
  })
}

test "a second size is a mistake, and so is a repeated name in the captures or the mirror" {
  expect_mistake(
    "logo 5\npage 7 logo\nlogo 5\nlogo 6\n",
    "home page\n",
    "objects: line 4: there's already an object with this name and a different size: logo",
  )
  expect_mistake(
    "page 7\npage 7\n",
    "home page\nhome page\n",
    "captures: line 2: there's already a capture with this name: home",
  )
  with_inputs(Inputs { ..two_crawls, mirror: "stray 7\nfont 20\nstray 7\n" }, () => {
    expect_failure(
      "objects captures -b 38 --mirror mirror",
      1,
      "mirror: line 3: there's already an object with this name: stray",
    )
  })
}

test "all six files match the model, however many lines list each object" (seed: u64) {
  sample = samples.sparse(seed, 20)
  mirror = samples.mirror_for(sample, seed)
  night = model.update(sample, mirror)
  (once, captures) = model.texts(sample)
  var summaries = Set<Text>()
  for objects in [once, once + once, samples.joined_text(sample, seed)] {
    with_inputs(Inputs { objects, captures, mirror: model.mirror_text(mirror) }, () => {
      summaries.add(
        run_command("objects captures -b {sample.budget} -o plan --mirror mirror").stdout
      )
      for name, rows in model.lists(sample) { expect read_file("plan/{name}") == rows }
      expect read_file("plan/steps.tsv") == model.steps_text(night.rows)
      expect read_file("plan/mirror.tsv") == model.mirror_text(night.mirror.sorted())
    })
  }

  expect summaries.size == 1
}
