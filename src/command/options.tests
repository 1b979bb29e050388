// Reading the command line.
import server/scenarios { read_file, run_command, write_file }
import ../main { Inputs, film_site, four_pages, with_inputs }

with scenarios

test "a budget may have a unit" {
  with_inputs(film_site, () => {
    expect run_command("objects captures -b 1.5KB -o a").stdout.ends_with("935 of 1,500 bytes\n")
    expect run_command("objects captures -b 1KiB -o b").stdout.ends_with("935 of 1,024 bytes\n")
    expect run_command("objects captures -b 0 -o c").stdout.ends_with(" 0 of 0 bytes\n")
    for budget in ["-1", "lots", "0.5", "9223372036854775808"] {
      result = run_command("objects captures --budget={budget} -o d")
      expect result.exit_code == 2 and result.stderr.contains("--budget has to be a size")
    }
  })
}

test "a limit has to be a size, and needs a mirror" {
  with_inputs(four_pages, () => {
    for (flags, message) in [
      ("--copy-limit 50", "--copy-limit needs --mirror"),
      ("--mirror mirror --copy-limit lots", "--copy-limit has to be a size"),
      ("--mirror mirror --copy-limit=-1", "--copy-limit has to be a size"),
    ] {
      result = run_command("objects captures -b 60 -o plan {flags}")
      expect result.exit_code == 2 and result.stdout == "" and result.stderr.contains(message)
      expect read_file("plan/evict-objects.tsv") is none
    }
  })
}

fn expect_given_twice(flags: Str, name: Str) {
  result = run_command("objects captures {flags}")
  expect result.exit_code == 2 and result.stdout == ""
  expect result.stderr.contains("{name} was given twice")
  expect read_file("plan/evict-objects.tsv") is none
    and read_file("other/evict-objects.tsv") is none
}

test "a second listing doesn't silently replace the first" {
  inputs = Inputs { objects: "page 7 font\nfont 20\nnews 9\n", captures: "N news\nP page\n" }
  with_inputs(inputs, () => {
    write_file("disk1", "old 90\n")
    write_file("disk2", "font 20\n")
    expect_given_twice("-b 100 -o plan --mirror disk1 --mirror disk2", "--mirror")
    expect_given_twice("-b 100 -o plan --budget=100", "--budget")
  })
}

test "any option that's given twice is refused by its long name, however it's spelled" {
  options: List<(Str, List<Str>)> = [
    ("--budget", ["--budget 60", "--budget=70", "-b 60", "-b70"]),
    ("--out", ["--out plan", "--out=other", "-o plan", "-oother"]),
    ("--mirror", ["--mirror mirror", "--mirror=gone"]),
    ("--copy-limit", ["--copy-limit 50", "--copy-limit=1KB"]),
  ]

  with_inputs(
    four_pages,
    () => for (name, spellings) in options {
      others = options.filter(option => option.0 != name).map(option => option.1[0]).join(" ")
      for first in spellings {
        for second in spellings { expect_given_twice("{first} {others} {second}", name) }
      }
    },
  )
}
