// The four lists and the summary.
import server/scenarios { CommandResult, read_file, run_command }
import ../main { Inputs, expect_mistake, film_site, no_captures, tabbed, with_inputs }
import ../model
import ../samples

with scenarios

test "writes the four lists and a summary" {
  with_inputs(film_site, () => {
    expect run_command("objects captures --budget 100 --out plan")
      == CommandResult { stdout: "kept 1 of 2 captures and 2 of 5 objects, in 25 of 100 bytes\n" }
    expect read_file("plan/keep-captures.tsv") == "front\t2\t25\t100\n"
    expect read_file("plan/evict-captures.tsv") == "premiere\t1\t915\t100\n"
    expect read_file("plan/keep-objects.tsv") == "home\t20\nstyle\t5\n"
    expect read_file("plan/evict-objects.tsv") == "film\t10\nvideo\t900\nstray\t1\n"
  })
}

test "a capture may fill the budget exactly, and one that adds nothing is kept after it" {
  inputs = Inputs { ..film_site, captures: "premiere film\nfront home\nplain style\n" }
  with_inputs(inputs, () => {
    expect run_command("objects captures -b 25 -o plan")
      == CommandResult { stdout: "kept 2 of 3 captures and 2 of 5 objects, in 25 of 25 bytes\n" }
    expect read_file("plan/keep-captures.tsv") == tabbed(["front 2 25 25", "plain 3 0 0"])
    expect read_file("plan/evict-captures.tsv") == tabbed(["premiere 1 915 25"])
  })
}

test "form feeds separate words, objects may form a cycle, and a capture may have an object's name" {
  inputs = Inputs { objects: "a\u{c}1000\u{c}b\nb 536 a b\nc 1\n", captures: "a\u{c}a\nc c\n" }
  with_inputs(inputs, () => {
    expect run_command("objects captures -b 1.5KiB -o plan") == CommandResult {
      stdout: "kept 1 of 2 captures and 2 of 3 objects, in 1,536 of 1,536 bytes\n",
    }
  })
}

test "each number in the summary counts its own thing" {
  inputs = Inputs { ..film_site, captures: "a film\nb home\nc film\nd style\ne home\nf video\n" }
  with_inputs(inputs, () => {
    expect run_command("objects captures --budget 100 --out plan").stdout
      == "kept 3 of 6 captures and 2 of 5 objects, in 25 of 100 bytes\n"
  })
}

test "the lists match the model" (seed: u64) {
  sample = samples.tangle(seed, 12)
  (objects, captures) = model.texts(sample)
  if sample.captures.is_empty() { return expect_mistake(objects, captures, no_captures) }
  with_inputs(Inputs { objects, captures }, () => {
    expect run_command("objects captures -b {sample.budget} -o plan").exit_code == 0
    for name, text in model.lists(sample) { expect read_file("plan/{name}") == text }
  })
}
