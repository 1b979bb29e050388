// These tests run the real main on a simulated machine.
import sim
import server/scenarios {
  CommandResult, check_all_or_nothing, check_concurrent, read_file, run_command, write_file,
}
import ./model
import ./samples

// The files that a test begins with, each under its field's name.
pub data Inputs { objects: Text, captures: Text, mirror: Text? = none }

pub fn with_inputs(inputs: Inputs, scene: fn()) {
  var files: List<(Str, [u8])> = [("objects", inputs.objects), ("captures", inputs.captures)]
  if inputs.mirror is some(listing) { files.push(("mirror", listing)) }
  scenarios.run(main, autostart: false, files: files, scene)
}

// In 100 bytes, the home page fits and the film doesn't.
pub const film_site = Inputs {
  objects: "film 10 style video\nhome 20 style\nstyle 5\nvideo 900\nstray 1\n",
  captures: "premiere film\nfront home\n",
}

// In 60 bytes, A and B fit. The mirror was filled when C and D ranked higher.
pub const four_pages = Inputs {
  objects: "css 10\na 20 css\nb 30 css\nc 25\nd 15\n",
  captures: "A a\nB b\nC c\nD d\n",
  mirror: "d 15\nc 25\nold 7\ncss 10\n",
}

pub const cut_short =
  "this line has no ending, so the file may have been cut short; if it's whole, end the line"

pub const no_captures = "captures: this input names no captures, so every object would be evicted"

pub fn tabbed(rows: [Str]) -> Text { rows.map(row => row.replace(" ", "\t") + "\n").join("") }

// The run has to give just this message and exit code, and write nothing.
pub fn expect_failure(arguments: Str, exit_code: Int, message: Str) {
  expect run_command("{arguments} -o plan")
    == CommandResult { exit_code, stderr: "rankmark: {message}\n" }
  expect read_file("plan/evict-objects.tsv") is none
}

pub fn expect_mistake(objects: Str, captures: Str, message: Str) {
  with_inputs(
    Inputs { objects, captures },
    () => expect_failure("objects captures -b 100", 1, message),
  )
}

test "an input that's missing is reported, and no list is written" with scenarios {
  with_inputs(
    film_site,
    () => expect_failure("gone captures -b 1", 2, "gone: no such file or folder"),
  )
}

test "writes the four lists and a summary" with scenarios {
  with_inputs(film_site, () => {
    expect run_command("objects captures --budget 100 --out plan")
      == CommandResult { stdout: "kept 1 of 2 captures and 2 of 5 objects, in 25 of 100 bytes\n" }
    expect read_file("plan/keep-captures.tsv") == "front\t2\t25\t100\n"
    expect read_file("plan/evict-captures.tsv") == "premiere\t1\t915\t100\n"
    expect read_file("plan/keep-objects.tsv") == "home\t20\nstyle\t5\n"
    expect read_file("plan/evict-objects.tsv") == "film\t10\nvideo\t900\nstray\t1\n"
  })
}

test "the lists match the model" (seed: u64) with scenarios {
  sample = samples.tangle(seed, 12)
  (objects, captures) = model.texts(sample)
  if sample.captures.is_empty() { return expect_mistake(objects, captures, no_captures) }
  with_inputs(Inputs { objects, captures }, () => {
    expect run_command("objects captures -b {sample.budget} -o plan").exit_code == 0
    for name, text in model.lists(sample) { expect read_file("plan/{name}") == text }
  })
}

test "each number in the summary counts its own thing" with scenarios {
  with_inputs(film_site, () => {
    write_file("captures", "a film\nb home\nc film\nd style\ne home\nf video\n")
    expect run_command("objects captures --budget 100 --out plan").stdout
      == "kept 3 of 6 captures and 2 of 5 objects, in 25 of 100 bytes\n"
  })
}

test "a budget may have a unit" with scenarios {
  with_inputs(film_site, () => {
    expect run_command("objects captures -b 1.5KB -o a").stdout.ends_with("935 of 1,500 bytes\n")
    expect run_command("objects captures -b 1KiB -o b").stdout.ends_with("935 of 1,024 bytes\n")
    expect run_command("objects captures -b 0 -o c").stdout.ends_with(" 0 of 0 bytes\n")
    for budget in ["-1", "lots", "0.5", "9223372036854775808"] {
      result = run_command("objects captures --budget={budget} -o d")
      expect result.exit_code == 2 and result.stderr.contains("--budget has to be a size")
    }
  })
}

test "a small input that changes is reported too, and no list is written" with scenarios {
  with_inputs(film_site, () => {
    var exit_codes = List<Int>()
    for operation in 1..=20 {
      write_file("objects", film_site.objects)
      (result, _) = sim.pause_at_file_operation(
        operation,
        1m,
        () => run_command("objects captures -b 100 -o plan{operation}"),
        _ => write_file("objects", film_site.objects + "late 1\n"),
      )

      exit_codes.push(result.exit_code)
      if result.exit_code != 0 {
        expect result.stderr.starts_with("rankmark: an input changed while it was being read")
        expect read_file("plan{operation}/evict-objects.tsv") is none
      }
    }

    // The first changes come before the file is opened, and the last after it has been read.
    exit_codes.dedup()
    expect exit_codes == [0, 2, 0]
  })
}

test "a folder that has something in it is left alone" with scenarios {
  with_inputs(film_site, () => {
    expect run_command("objects captures -b 100 -o plan").exit_code == 0
    expect run_command("objects captures -b 0 -o plan") == CommandResult {
      exit_code: 3,
      stderr: "rankmark: couldn't save the lists: plan: it already exists\n",
    }

    expect read_file("plan/keep-objects.tsv") == "home\t20\nstyle\t5\n"
  })
}

test "whatever fails, there are all of the lists or none" with scenarios {
  with_inputs(film_site, () => check_all_or_nothing("objects captures -b 100 -o plan"))
}

test "two runs with one output folder don't mix their lists" with scenarios {
  with_inputs(
    film_site,
    () => check_concurrent(
      "objects captures -b 100 -o plan",
      "objects captures -b 1000 -o plan",
      busy: ["busy"],
    ),
  )
}

test "a mirror that's wrong, missing or another input is reported, and nothing is written"
    with scenarios {
  with_inputs(four_pages, () => {
    write_file("cut", "d 15\nc 2")
    write_file("long", "d 15\nc 25 d\n")
    for (path, exit_code, message) in [
      ("cut", 1, "cut: line 2: {cut_short}"),
      (
        "long",
        1,
        "long: line 2: a line of the mirror has only a name and a size, but this follows: d",
      ),
      ("gone", 2, "gone: no such file or folder"),
      ("objects", 2, "OBJECTS and --mirror have to be different files"),
      ("./captures", 2, "CAPTURES and --mirror have to be different files"),
    ] {
      expect_failure("objects captures -b 60 --mirror {path}", exit_code, message)
    }
  })
}

test "whatever fails, there are all six files or none" with scenarios {
  with_inputs(
    four_pages,
    () => check_all_or_nothing("objects captures -b 60 -o plan --mirror mirror"),
  )
}

test "a limit has to be a size, and needs a mirror" with scenarios {
  with_inputs(four_pages, () => {
    for (flags, message) in [
      ("--copy-limit 50", "--copy-limit needs --mirror"),
      ("--mirror mirror --copy-limit lots", "--copy-limit has to be a size"),
      ("--mirror mirror --copy-limit=-1", "--copy-limit has to be a size"),
    ] {
      result = run_command("objects captures -b 60 -o plan {flags}")
      expect result.exit_code == 2 and result.stderr.contains(message)
      expect read_file("plan/evict-objects.tsv") is none
    }
  })
}

test "a second listing doesn't silently replace the first" with scenarios {
  with_inputs(four_pages, () => {
    write_file("objects", "page 7 font\nfont 20\nnews 9\n")
    write_file("captures", "N news\nP page\n")
    write_file("disk1", "old 90\n")
    write_file("disk2", "font 20\n")
    expect_repeat("-b 100 -o plan --mirror disk1 --mirror disk2", "--mirror")
    expect_repeat("-b 100 -o plan --budget=100", "--budget")
  })
}

test "any option that's given twice is refused by its long name, however it's spelled"
    with scenarios {
  options: List<(Str, List<Str>)> = [
    ("--budget", ["--budget 60", "--budget=70", "-b 60", "-b70"]),
    ("--out", ["--out plan", "--out=other", "-o plan", "-oother"]),
    ("--mirror", ["--mirror mirror", "--mirror=gone"]),
    ("--copy-limit", ["--copy-limit 50", "--copy-limit=1KB"]),
  ]

  with_inputs(
    four_pages,
    () => for (name, spellings) in options {
      others = options.filter(option => option.0 != name).map(option => option.1[0]).join(" ")
      for first in spellings {
        for second in spellings { expect_repeat("{first} {others} {second}", name) }
      }
    },
  )
}

fn expect_repeat(flags: Str, name: Str) {
  result = run_command("objects captures {flags}")
  expect result.exit_code == 2 and result.stdout == ""
  expect result.stderr.contains("{name} was given twice")
  expect read_file("plan/evict-objects.tsv") is none
    and read_file("other/evict-objects.tsv") is none
}
