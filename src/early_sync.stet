// Syncs the files of a save that's still under way, so that the disk works while more is written.
// For the 775 MB of lists from bench/time.sh's large archive, that saves 0.3 to 0.5 s of about 2.5.
//
// This is only for speed, since file_trees syncs everything again before it renames the folder. So
// a file that can't be found or opened is skipped. But a failed sync has to fail the save, because
// the system may not report that failure a second time.
import io
import system { OpenFile }

// file_trees has no call that syncs early, so this relies on the name of its private folder. If
// that changes, saves only get slower, and the test of a failed early sync in saving.tests notices.
const staging_prefix = ".partial-tree-of-"

// file_trees builds `out` in a subfolder of the staging folder, which is beside it.
pub fn sync_unfinished(out: Path) {
  name = out.name() else return
  :ok(parent) = FileInfo.open_parent(out, :manage) else return
  staging = open_in(parent, concat([staging_prefix, name.bytes])) else return
  for tree in open_each(staging, :folder) {
    for file in open_each(tree, :file) {
      match Disk.sync_yielding(file, false) {
        :done => {}
        :failed(reason) => fail io.error(out, reason)
        else => fail io.error(out, :canceled)
      }
    }
  }
}

fn open_in(folder: OpenFile, name: [u8]) -> OpenFile? {
  :ok(opened) = Disk.open(folder.entry(name), :manage, :default) else return none
  opened
}

fn open_each(folder: OpenFile, kind: system.FileKind) -> List<OpenFile> {
  :ok(entries) = FileInfo.read_folder(folder) else return []
  entries.filter(entry => entry.kind == kind).filter_map(entry => open_in(folder, entry.name))
}
