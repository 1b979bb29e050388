// What the tests in command/ share. They run the real main on a simulated machine.
import server/scenarios { CommandResult, read_file, run_command }

// The files that a test begins with, each under its field's name.
pub data Inputs { objects: Text, captures: Text, mirror: Text? = none }

pub fn with_inputs(inputs: Inputs, scene: fn()) {
  var files: List<(Str, [u8])> = [("objects", inputs.objects), ("captures", inputs.captures)]
  if inputs.mirror is some(listing) { files.push(("mirror", listing)) }
  scenarios.run(main, autostart: false, files: files, scene)
}

// In 100 bytes, the home page fits and the film doesn't.
pub const film_site = Inputs {
  objects: "film 10 style video\nhome 20 style\nstyle 5\nvideo 900\nstray 1\n",
  captures: "premiere film\nfront home\n",
}

// In 60 bytes, A and B fit. The mirror was filled when C and D ranked higher.
pub const four_pages = Inputs {
  objects: "css 10\na 20 css\nb 30 css\nc 25\nd 15\n",
  captures: "A a\nB b\nC c\nD d\n",
  mirror: "d 15\nc 25\nold 7\ncss 10\n",
}

pub const cut_short =
  "this line has no ending, so the file may have been cut short; if it's whole, end the line"

pub const no_captures = "captures: this input names no captures, so every object would be evicted"

pub fn tabbed(rows: [Str]) -> Text { rows.map(row => row.replace(" ", "\t") + "\n").join("") }

// The run has to give just this message and exit code, and write nothing.
pub fn expect_failure(arguments: Str, exit_code: Int, message: Str) {
  expect run_command("{arguments} -o plan")
    == CommandResult { exit_code, stderr: "rankmark: {message}\n" }
  expect read_file("plan/evict-objects.tsv") is none
}

pub fn expect_mistake(objects: Str, captures: Str, message: Str) {
  with_inputs(
    Inputs { objects, captures },
    () => expect_failure("objects captures -b 100", 1, message),
  )
}
