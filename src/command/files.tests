// Inputs that can't be used or that change, and output that can't be saved.
import sim
import server/scenarios {
  CommandResult, check_all_or_nothing, check_concurrent, read_file, run_command, write_file,
}
import ../main { Inputs, cut_short, expect_failure, film_site, four_pages, with_inputs }

with scenarios

test "an input that's missing is reported, and no list is written" {
  with_inputs(
    film_site,
    () => expect_failure("gone captures -b 1", 2, "gone: no such file or folder"),
  )
}

test "a mirror that's wrong, missing or another input is reported, and nothing is written" {
  with_inputs(four_pages, () => {
    write_file("cut", "d 15\nc 2")
    write_file("long", "d 15\nc 25 d\n")
    for (path, exit_code, message) in [
      ("cut", 1, "cut: line 2: {cut_short}"),
      (
        "long",
        1,
        "long: line 2: a line of the mirror has only a name and a size, but this follows: d",
      ),
      ("gone", 2, "gone: no such file or folder"),
      ("objects", 2, "OBJECTS and --mirror have to be different files"),
      ("./captures", 2, "CAPTURES and --mirror have to be different files"),
    ] {
      expect_failure("objects captures -b 60 --mirror {path}", exit_code, message)
    }
  })
}

test "a small input that changes is reported too, and no list is written" {
  with_inputs(film_site, () => {
    var exit_codes = List<Int>()
    for operation in 1..=20 {
      write_file("objects", film_site.objects)
      (result, _) = sim.pause_at_file_operation(
        operation,
        1m,
        () => run_command("objects captures -b 100 -o plan{operation}"),
        _ => write_file("objects", film_site.objects + "late 1\n"),
      )

      exit_codes.push(result.exit_code)
      if result.exit_code != 0 {
        expect result.stderr.starts_with("rankmark: an input changed while it was being read")
        expect read_file("plan{operation}/evict-objects.tsv") is none
      }
    }

    // The first changes come before the file is opened, and the last after it has been read.
    exit_codes.dedup()
    expect exit_codes == [0, 2, 0]
  })
}

test "a folder that has something in it is left alone" {
  with_inputs(film_site, () => {
    expect run_command("objects captures -b 100 -o plan").exit_code == 0
    expect run_command("objects captures -b 0 -o plan") == CommandResult {
      exit_code: 3,
      stderr: "rankmark: couldn't save the lists: plan: it already exists\n",
    }

    expect read_file("plan/keep-objects.tsv") == "home\t20\nstyle\t5\n"
  })
}

test "a folder with a file that no run wrote is left alone" {
  with_inputs(Inputs { objects: "a 5\n", captures: "x a\n" }, () => {
    write_file("plan/notes", "mine\n")
    expect_failure("objects captures -b 100", 3, "couldn't save the lists: plan: it already exists")
    expect read_file("plan/notes") == "mine\n"
  })
}

test "whatever fails, there are all of the lists or none" {
  with_inputs(film_site, () => check_all_or_nothing("objects captures -b 100 -o plan"))
}

test "whatever fails, there are all six files or none" {
  with_inputs(
    four_pages,
    () => check_all_or_nothing("objects captures -b 60 -o plan --mirror mirror"),
  )
}

test "two runs with one output folder don't mix their lists" {
  with_inputs(
    film_site,
    () => check_concurrent(
      "objects captures -b 100 -o plan",
      "objects captures -b 1000 -o plan",
      busy: ["busy"],
    ),
  )
}
