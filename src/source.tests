import file_details
import system { FakeDisk }
import tasks

// Opens a file that has `before`, which then has `after`.
pub fn changed_source(before: Str, after: Str) -> Source {
  file = io.open_to_write("input")
  file.add(before)
  opened = open("input", 0)
  _ = tasks.sleep(1s)
  file.resize(0)
  file.add(after)
  opened
}

test "a change is noticed even if it keeps the size"
    with Fs, Disk, FileInfo, FileControl = FakeDisk.new() {
  expect changed_source("a 1\n", "b 2\n").has_changed()
}

test "a change is noticed even if it keeps the size and the modification time"
    with Fs, Disk, FileInfo, FileControl = FakeDisk.new() {
  file = io.open_to_write("input")
  file.add("a 1\n")
  modified = file.stat().modified
  opened = open("input", each(0, 100))
  _ = tasks.sleep(1s)
  file.write_at(0, "b 2\n")
  file_details.set_metadata(file, modified: modified)
  expect opened.has_changed()
}
