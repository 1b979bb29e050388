import io
import system { FakeDisk }
import unix
import server/scenarios { check_all_or_nothing, read_file, run_command }
import ./model
import ./quick_reader
import ./reading
import ./samples
import ./source { Sources }
import ./survey { Survey }
import ./update

// Each line is a page of its own, and there's a sync beside every round of writes but the first.
fn save_eagerly() {
  objects = "film 10 style video\nhome 20 style\nstyle 5\nvideo 900\nstray 1\n"
  captures = "premiere film\nfront home\nrerun film\n"
  given = reading.read(Sources.in_memory(objects.bytes, captures.bytes), quick_reader.Tuning {
    seed: 0,
    page_size: 4,
  }) catch _ {
    panic("the inputs are valid")
  }

  plan = Plan.of(given.objects, given.captures, 100)
  save_lists("plan", given.named, plan, Tuning { pages_per_round: 3, min_sync_bytes: 1 })
}

fn eager_main() -> u8 {
  save_eagerly() catch e { return io.report(3, "{e}") }
  0
}

test "rows from several cores are saved in order" with scenarios {
  scenarios.run(eager_main, autostart: false, () => {
    expect run_command("").exit_code == 0
    expect read_file("plan/keep-captures.tsv") == "front\t2\t25\t100\n"
    expect read_file("plan/evict-captures.tsv") == "premiere\t1\t915\t100\nrerun\t3\t910\t75\n"
    expect read_file("plan/keep-objects.tsv") == "home\t20\nstyle\t5\n"
    expect read_file("plan/evict-objects.tsv") == "film\t10\nvideo\t900\nstray\t1\n"
  })
}

test "the lists match the model, however they're cut into pages and rounds" (
  seed: u64,
  limits: [u8; 4],
) with Fs, Disk, FileInfo, FileControl = FakeDisk.new(), Process = unix.FakeProcess.new() {
  sample = samples.sparse(seed, 100)
  (objects, captures) = model.texts(sample)
  given = reading.read(Sources.in_memory(objects.bytes, captures.bytes), quick_reader.Tuning {
    seed,
    piece_size: 1 + Int(limits[0]),
    page_size: 1 + limits[1] % 32,
  })

  plan = Plan.of(given.objects, given.captures, sample.budget)
  save_lists("plan", given.named, plan, Tuning {
    pages_per_round: 1 + limits[2] % 8,
    min_sync_bytes: limits[3],
  })

  for name, text in model.lists(sample) { expect io.read_text("plan/{name}") == text }
}

test "all six files match the model, however the names are cut into pages" (
  seed: u64,
  page_size: u8,
) with Fs, Disk, FileInfo, FileControl = FakeDisk.new(), Process = unix.FakeProcess.new() {
  sample = samples.sparse(seed, 100)
  mirror = samples.mirror_for(sample, seed)
  (objects, captures) = model.texts(sample)
  given = reading.read(
    Sources.in_memory(objects.bytes, captures.bytes, copy model.mirror_text(mirror).bytes),
    quick_reader.Tuning { seed, page_size: 1 + page_size % 32 },
  )

  listing = given.mirror else panic("it was given")
  survey = Survey.of(given.objects.unpacked(), given.captures, listing.entries)
  plan = Plan.of(given.objects, given.captures, sample.budget)
  steps = NamedSteps { steps: update.steps_for(survey, plan), mirror_names: listing.names }
  save_lists("plan", given.named, plan, update: steps)

  night = model.update(sample, mirror)
  expect io.read_text("plan/steps.tsv") == model.steps_text(night.rows)
  expect io.read_text("plan/mirror.tsv") == model.mirror_text(night.mirror.sorted())
  for name, text in model.lists(sample) { expect io.read_text("plan/{name}") == text }
}

test "with early syncs too, whatever fails, there are all of the lists or none" with scenarios {
  scenarios.run(eager_main, autostart: false, () => check_all_or_nothing(""))
}

test "if an early sync fails, nothing is saved, though later syncs would succeed"
    with Fs, Disk, FileInfo, FileControl = FakeDisk.new(), Process = unix.FakeProcess.new() {
  options = system.TreeOptions { max_total_bytes: 100 }
  var got_past_sync = false
  expect file_trees.save_tree_with("plan", options, (edit tree) => {
    tree.add_file("list", add => add("row"))
    Disk.sync_yielding.answer_next(:failed(:full))
    var unsynced = 3
    while_syncing("plan", edit unsynced, Tuning { min_sync_bytes: 1 }, () => 0)
    got_past_sync = true
  }) fails _

  // If the early sync hadn't found the file, the final one would have met the failure instead.
  expect not got_past_sync
  expect not io.exists("plan")
}
