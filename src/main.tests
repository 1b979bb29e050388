// These tests run the real main on a simulated machine.
import sim
import server/scenarios {
  CommandResult, check_all_or_nothing, check_concurrent, read_file, run_command, write_file,
}
import ./model
import ./samples

// The files that a test begins with, each under its field's name.
pub data Inputs { objects: Text, captures: Text, mirror: Text? = none }

pub fn with_inputs(inputs: Inputs, scene: fn()) {
  var files: List<(Str, [u8])> = [("objects", inputs.objects), ("captures", inputs.captures)]
  if inputs.mirror is some(listing) { files.push(("mirror", listing)) }
  scenarios.run(main, autostart: false, files: files, scene)
}

// In 100 bytes, the home page fits and the film doesn't.
pub const film_site = Inputs {
  objects: "film 10 style video\nhome 20 style\nstyle 5\nvideo 900\nstray 1\n",
  captures: "premiere film\nfront home\n",
}

// In 60 bytes, A and B fit. The mirror was filled when C and D ranked higher.
pub const four_pages = Inputs {
  objects: "css 10\na 20 css\nb 30 css\nc 25\nd 15\n",
  captures: "A a\nB b\nC c\nD d\n",
  mirror: "d 15\nc 25\nold 7\ncss 10\n",
}

const two_crawls = Inputs {
  objects: "font 20\nstyle 10 font\nnews 5 style\nfont 20\nstyle 10 font\nabout 3 style\n",
  captures: "N news\nA about\n",
}

pub const cut_short =
  "this line has no ending, so the file may have been cut short; if it's whole, end the line"

pub const no_captures = "captures: this input names no captures, so every object would be evicted"

pub fn tabbed(rows: [Str]) -> Text { rows.map(row => row.replace(" ", "\t") + "\n").join("") }

// The run has to give just this message and exit code, and write nothing.
pub fn expect_failure(arguments: Str, exit_code: Int, message: Str) {
  expect run_command("{arguments} -o plan")
    == CommandResult { exit_code, stderr: "rankmark: {message}\n" }
  expect read_file("plan/evict-objects.tsv") is none
}

pub fn expect_mistake(objects: Str, captures: Str, message: Str) {
  with_inputs(
    Inputs { objects, captures },
    () => expect_failure("objects captures -b 100", 1, message),
  )
}

test "an input that's missing is reported, and no list is written" with scenarios {
  with_inputs(
    film_site,
    () => expect_failure("gone captures -b 1", 2, "gone: no such file or folder"),
  )
}

test "writes the four lists and a summary" with scenarios {
  with_inputs(film_site, () => {
    expect run_command("objects captures --budget 100 --out plan")
      == CommandResult { stdout: "kept 1 of 2 captures and 2 of 5 objects, in 25 of 100 bytes\n" }
    expect read_file("plan/keep-captures.tsv") == "front\t2\t25\t100\n"
    expect read_file("plan/evict-captures.tsv") == "premiere\t1\t915\t100\n"
    expect read_file("plan/keep-objects.tsv") == "home\t20\nstyle\t5\n"
    expect read_file("plan/evict-objects.tsv") == "film\t10\nvideo\t900\nstray\t1\n"
  })
}

test "the lists match the model" (seed: u64) with scenarios {
  sample = samples.tangle(seed, 12)
  (objects, captures) = model.texts(sample)
  if sample.captures.is_empty() { return expect_mistake(objects, captures, no_captures) }
  with_inputs(Inputs { objects, captures }, () => {
    expect run_command("objects captures -b {sample.budget} -o plan").exit_code == 0
    for name, text in model.lists(sample) { expect read_file("plan/{name}") == text }
  })
}

test "each number in the summary counts its own thing" with scenarios {
  with_inputs(film_site, () => {
    write_file("captures", "a film\nb home\nc film\nd style\ne home\nf video\n")
    expect run_command("objects captures --budget 100 --out plan").stdout
      == "kept 3 of 6 captures and 2 of 5 objects, in 25 of 100 bytes\n"
  })
}

test "a budget may have a unit" with scenarios {
  with_inputs(film_site, () => {
    expect run_command("objects captures -b 1.5KB -o a").stdout.ends_with("935 of 1,500 bytes\n")
    expect run_command("objects captures -b 1KiB -o b").stdout.ends_with("935 of 1,024 bytes\n")
    expect run_command("objects captures -b 0 -o c").stdout.ends_with(" 0 of 0 bytes\n")
    for budget in ["-1", "lots", "0.5", "9223372036854775808"] {
      result = run_command("objects captures --budget={budget} -o d")
      expect result.exit_code == 2 and result.stderr.contains("--budget has to be a size")
    }
  })
}

test "a small input that changes is reported too, and no list is written" with scenarios {
  with_inputs(film_site, () => {
    var exit_codes = List<Int>()
    for operation in 1..=20 {
      write_file("objects", film_site.objects)
      (result, _) = sim.pause_at_file_operation(
        operation,
        1m,
        () => run_command("objects captures -b 100 -o plan{operation}"),
        _ => write_file("objects", film_site.objects + "late 1\n"),
      )

      exit_codes.push(result.exit_code)
      if result.exit_code != 0 {
        expect result.stderr.starts_with("rankmark: an input changed while it was being read")
        expect read_file("plan{operation}/evict-objects.tsv") is none
      }
    }

    // The first changes come before the file is opened, and the last after it has been read.
    exit_codes.dedup()
    expect exit_codes == [0, 2, 0]
  })
}

test "a folder that has something in it is left alone" with scenarios {
  with_inputs(film_site, () => {
    expect run_command("objects captures -b 100 -o plan").exit_code == 0
    expect run_command("objects captures -b 0 -o plan") == CommandResult {
      exit_code: 3,
      stderr: "rankmark: couldn't save the lists: plan: it already exists\n",
    }

    expect read_file("plan/keep-objects.tsv") == "home\t20\nstyle\t5\n"
  })
}

test "whatever fails, there are all of the lists or none" with scenarios {
  with_inputs(film_site, () => check_all_or_nothing("objects captures -b 100 -o plan"))
}

test "two runs with one output folder don't mix their lists" with scenarios {
  with_inputs(
    film_site,
    () => check_concurrent(
      "objects captures -b 100 -o plan",
      "objects captures -b 1000 -o plan",
      busy: ["busy"],
    ),
  )
}

const kept_two = "kept 2 of 4 captures and 3 of 5 objects, in 60 of 60 bytes\n"

fn update_with(flags: Str) -> CommandResult {
  run_command("objects captures -b 60 -o plan --mirror {flags}")
}

test "gives the steps that update a mirror, and what they leave" with scenarios {
  with_inputs(four_pages, () => {
    expect update_with("mirror") == CommandResult {
      stdout: kept_two
        + "copy 2 objects (50 bytes) and delete 3 objects (47 bytes), leaving 0 bytes to copy\n",
    }

    expect read_file("plan/steps.tsv") == tabbed([
      "delete old 50", "withdraw D 50", "delete d 35", "copy a 55", "publish A 55", "withdraw C 55",
      "delete c 30", "copy b 60", "publish B 60",
    ])

    expect read_file("plan/mirror.tsv") == "css\t10\na\t20\nb\t30\n"
  })
}

test "without a mirror, there are only the four lists" with scenarios {
  with_inputs(four_pages, () => {
    expect run_command("objects captures -b 60 -o plan") == CommandResult { stdout: kept_two }
    expect read_file("plan/steps.tsv") is none and read_file("plan/mirror.tsv") is none
  })
}

test "an object with the wrong size is deleted at that size, and copied again" with scenarios {
  with_inputs(four_pages, () => {
    write_file("mirror", "# name bytes\nb 30\ncss 1\na 20\n")
    expect update_with("mirror").stdout
      == kept_two
        + "copy 1 object (10 bytes) and delete 1 object (1 byte), leaving 0 bytes to copy\n"
    expect read_file("plan/steps.tsv") == tabbed([
      "withdraw B 51", "withdraw A 51", "delete css 50", "copy css 60", "publish A 60",
      "publish B 60",
    ])
  })
}

test "a mirror that's wrong, missing or another input is reported, and nothing is written"
    with scenarios {
  with_inputs(four_pages, () => {
    write_file("cut", "d 15\nc 2")
    write_file("long", "d 15\nc 25 d\n")
    for (path, exit_code, message) in [
      ("cut", 1, "cut: line 2: {cut_short}"),
      (
        "long",
        1,
        "long: line 2: a line of the mirror has only a name and a size, but this follows: d",
      ),
      ("gone", 2, "gone: no such file or folder"),
      ("objects", 2, "OBJECTS and --mirror have to be different files"),
      ("./captures", 2, "CAPTURES and --mirror have to be different files"),
    ] {
      expect update_with(path) == CommandResult { exit_code, stderr: "rankmark: {message}\n" }
      expect read_file("plan/evict-objects.tsv") is none
    }
  })
}

test "whatever fails, there are all six files or none" with scenarios {
  with_inputs(
    four_pages,
    () => check_all_or_nothing("objects captures -b 60 -o plan --mirror mirror"),
  )
}

test "a limit ends the steps early, and the next night goes on from mirror.tsv" with scenarios {
  with_inputs(four_pages, () => {
    expect update_with("mirror --copy-limit 49").stdout
      == kept_two
        + "copy 1 object (20 bytes) and delete 2 objects (22 bytes), leaving 30 bytes to copy\n"
    expect read_file("plan/steps.tsv")
      == tabbed(["delete old 50", "withdraw D 50", "delete d 35", "copy a 55", "publish A 55"])
    expect read_file("plan/mirror.tsv") == "css\t10\na\t20\nc\t25\n"
    expect read_file("plan/keep-objects.tsv") == "css\t10\na\t20\nb\t30\n"

    expect run_command(
      "objects captures -b 60 -o next --mirror plan/mirror.tsv --copy-limit 30"
    ).stdout
      == kept_two
        + "copy 1 object (30 bytes) and delete 1 object (25 bytes), leaving 0 bytes to copy\n"
    expect read_file("next/mirror.tsv") == read_file("plan/keep-objects.tsv")
  })
}

test "a limit that stops the very first copy is refused, and nothing is written" with scenarios {
  with_inputs(four_pages, () => {
    expect update_with("mirror --copy-limit 19") == CommandResult {
      exit_code: 2,
      stderr: "rankmark: the next object to copy has 20 bytes, so --copy-limit has to be at least that: a\n",
    }

    expect read_file("plan/evict-objects.tsv") is none
  })
}

test "nothing is retired for the copy that the limit stops" with scenarios {
  with_inputs(four_pages, () => {
    write_file("objects", "p 5 q\nq 30 p\nfont 20\nx 10 font\ny 10 font\nz 15\n")
    write_file("captures", "P p\nX x\nY y\nZ z\n")
    write_file("mirror", "z 15\ny 10\nx 10\nfont 20\n")
    expect run_command("objects captures -b 40 -o plan --mirror mirror --copy-limit 5").stdout
      == "kept 1 of 4 captures and 2 of 6 objects, in 35 of 40 bytes\n"
        + "copy 1 object (5 bytes) and delete 2 objects (25 bytes), leaving 30 bytes to copy\n"
  })
}

test "a mirror may be empty, and an empty object is copied like any other" with scenarios {
  with_inputs(four_pages, () => {
    write_file("objects", "empty 0\npage 1000 empty film\nfilm 2500\n")
    write_file("captures", "home page\n")
    write_file("mirror", "")
    expect run_command("objects captures -b 5000 -o plan --mirror mirror --copy-limit 1KB").stdout
      == "kept 1 of 1 capture and 3 of 3 objects, in 3,500 of 5,000 bytes\n"
        + "copy 2 objects (1,000 bytes) and delete 0 objects (0 bytes), leaving 2,500 bytes to copy\n"
    expect run_command("objects captures -b 5000 -o zero --mirror mirror --copy-limit 0").exit_code
      == 0
    expect read_file("zero/steps.tsv") == "copy\tempty\t0\n"
  })
}

test "a limit has to be a size, and needs a mirror" with scenarios {
  with_inputs(four_pages, () => {
    for (flags, message) in [
      ("--copy-limit 50", "--copy-limit needs --mirror"),
      ("--mirror mirror --copy-limit lots", "--copy-limit has to be a size"),
      ("--mirror mirror --copy-limit=-1", "--copy-limit has to be a size"),
    ] {
      result = run_command("objects captures -b 60 -o plan {flags}")
      expect result.exit_code == 2 and result.stderr.contains(message)
      expect read_file("plan/evict-objects.tsv") is none
    }
  })
}

test "an object that two crawls list is charged once, and has its first line's place"
    with scenarios {
  with_inputs(two_crawls, () => {
    expect run_command("objects captures -b 38 -o plan")
      == CommandResult { stdout: "kept 2 of 2 captures and 4 of 4 objects, in 38 of 38 bytes\n" }
    expect read_file("plan/keep-objects.tsv")
      == tabbed(["font 20", "style 10", "news 5", "about 3"])
    expect run_command("objects captures -b 37 -o less")
      == CommandResult { stdout: "kept 1 of 2 captures and 3 of 4 objects, in 35 of 37 bytes\n" }
    expect read_file("less/evict-captures.tsv") == tabbed(["A 2 3 2"])
  })
}

test "a repeat's size is compared as a number, and counts once toward the limit" with scenarios {
  with_inputs(two_crawls, () => {
    write_file("objects", "a 5\nb 6\n# second crawl\n\ta  05\r\nb\t6\r\n# third crawl\na 5\n")
    write_file("captures", "x a\n")
    expect run_command("objects captures -b 100 -o plan")
      == CommandResult { stdout: "kept 1 of 1 capture and 1 of 2 objects, in 5 of 100 bytes\n" }
    write_file("objects", "big 5000000000000000000\nsmall 1\nbig 5000000000000000000\n")
    write_file("captures", "x big\ny small\n")
    expect run_command("objects captures -b 100 -o big")
      == CommandResult { stdout: "kept 1 of 2 captures and 1 of 2 objects, in 1 of 100 bytes\n" }
  })
}

test "an object that two crawls list is copied once" with scenarios {
  with_inputs(two_crawls, () => {
    write_file("mirror", "old 7\nfont 20\n")
    expect run_command("objects captures -b 38 -o plan --mirror mirror") == CommandResult {
      stdout: "kept 2 of 2 captures and 4 of 4 objects, in 38 of 38 bytes\n"
        + "copy 3 objects (18 bytes) and delete 1 object (7 bytes), leaving 0 bytes to copy\n",
    }

    expect read_file("plan/steps.tsv") == tabbed([
      "delete old 20", "copy style 30", "copy news 35", "publish N 35", "copy about 38",
      "publish A 38",
    ])

    expect read_file("plan/mirror.tsv") == read_file("plan/keep-objects.tsv")
  })
}

test "a second size is a mistake, and so is a repeat in the captures or the mirror" with scenarios {
  with_inputs(two_crawls, () => {
    write_file("mirror", "stray 7\nfont 20\nstray 7\n")
    expect run_command("objects captures -b 38 -o plan --mirror mirror") == CommandResult {
      exit_code: 1,
      stderr: "rankmark: mirror: line 3: there's already an object with this name: stray\n",
    }
  })

  expect_mistake(
    "logo 5\npage 7 logo\nlogo 5\nlogo 6\n",
    "home page\n",
    "objects: line 4: there's already an object with this name and a different size: logo",
  )
  expect_mistake(
    "page 7\npage 7\n",
    "home page\nhome page\n",
    "captures: line 2: there's already a capture with this name: home",
  )
}

test "a page isn't kept without the font that only a later crawl saw it need" with scenarios {
  with_inputs(two_crawls, () => {
    write_file("objects", "logo 5\npage 7 logo\nfont 20\npage 7 font\n")
    write_file("captures", "home page\n")
    expect run_command("objects captures -b 32 -o roomy")
      == CommandResult { stdout: "kept 1 of 1 capture and 3 of 3 objects, in 32 of 32 bytes\n" }
    expect run_command("objects captures -b 31 -o tight").exit_code == 0
    expect read_file("tight/evict-captures.tsv") == tabbed(["home 1 32 31"])
  })

  expect_mistake(
    "page 7\npage 7 font\n",
    "home page\n",
    "objects: line 2: there's no object with this name: font",
  )
}

test "all six files match the model, however many lines list each object" (seed: u64)
    with scenarios {
  sample = samples.sparse(seed, 20)
  mirror = samples.mirror_for(sample, seed)
  night = model.update(sample, mirror)
  (objects, captures) = model.texts(sample)
  with_inputs(two_crawls, () => {
    write_file("captures", captures)
    write_file("mirror", model.mirror_text(mirror))
    var summaries = Set<Text>()
    for out, text in [objects, objects + objects, samples.joined_text(sample, seed)] {
      write_file("objects", text)
      summaries.add(
        run_command("objects captures -b {sample.budget} -o {out} --mirror mirror").stdout
      )
      for name, rows in model.lists(sample) { expect read_file("{out}/{name}") == rows }
      expect read_file("{out}/steps.tsv") == model.steps_text(night.rows)
      expect read_file("{out}/mirror.tsv") == model.mirror_text(night.mirror.sorted())
    }

    expect summaries.size == 1
  })
}

test "a capture whose font has changed size is withdrawn before the font is deleted"
    with scenarios {
  with_inputs(four_pages, () => {
    write_file("objects", "page 7 font\nfont 21\nnews 9\n")
    write_file("captures", "N news\nP page\n")
    write_file("mirror", "page 7\nfont 20\n")
    expect run_command("objects captures -b 100 -o plan --mirror mirror --copy-limit 25").stdout
      == "kept 2 of 2 captures and 3 of 3 objects, in 37 of 100 bytes\n"
        + "copy 1 object (9 bytes) and delete 1 object (20 bytes), leaving 21 bytes to copy\n"
    expect read_file("plan/steps.tsv")
      == tabbed(["withdraw P 27", "delete font 7", "copy news 16", "publish N 16"])
  })
}

test "broken captures are withdrawn from the lowest rank up, if any root is listed at any size"
    with scenarios {
  with_inputs(four_pages, () => {
    write_file("objects", "page 7 font\nfont 21\nnews 9\nquiz 4\nextra 2\nfresh 5 font\n")
    write_file("captures", "N news\nP page\nQ extra quiz\nF fresh\n")
    write_file("mirror", "page 7\nfont 20\nquiz 3\n")
    expect run_command("objects captures -b 10 -o plan --mirror mirror").stdout
      == "kept 1 of 4 captures and 1 of 6 objects, in 9 of 10 bytes\n"
        + "copy 1 object (9 bytes) and delete 3 objects (30 bytes), leaving 0 bytes to copy\n"
    expect read_file("plan/steps.tsv") == tabbed([
      "withdraw Q 30", "withdraw P 30", "delete page 23", "delete font 3", "delete quiz 0",
      "copy news 9", "publish N 9",
    ])
  })
}

test "a second listing doesn't silently replace the first" with scenarios {
  with_inputs(four_pages, () => {
    write_file("objects", "page 7 font\nfont 20\nnews 9\n")
    write_file("captures", "N news\nP page\n")
    write_file("disk1", "old 90\n")
    write_file("disk2", "font 20\n")
    expect_repeat("-b 100 -o plan --mirror disk1 --mirror disk2", "--mirror")
    expect_repeat("-b 100 -o plan --budget=100", "--budget")
  })
}

test "any option that's given twice is refused by its long name, however it's spelled"
    with scenarios {
  options: List<(Str, List<Str>)> = [
    ("--budget", ["--budget 60", "--budget=70", "-b 60", "-b70"]),
    ("--out", ["--out plan", "--out=other", "-o plan", "-oother"]),
    ("--mirror", ["--mirror mirror", "--mirror=gone"]),
    ("--copy-limit", ["--copy-limit 50", "--copy-limit=1KB"]),
  ]

  with_inputs(
    four_pages,
    () => for (name, spellings) in options {
      others = options.filter(option => option.0 != name).map(option => option.1[0]).join(" ")
      for first in spellings {
        for second in spellings { expect_repeat("{first} {others} {second}", name) }
      }
    },
  )
}

fn expect_repeat(flags: Str, name: Str) {
  result = run_command("objects captures {flags}")
  expect result.exit_code == 2 and result.stdout == ""
  expect result.stderr.contains("{name} was given twice")
  expect read_file("plan/evict-objects.tsv") is none
    and read_file("other/evict-objects.tsv") is none
}
