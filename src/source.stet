// An input that several cores can read pieces of, more than once.
import file_details
import io
import system { FileTime }

pub type Source = file(Watched) | held(Watched, List<u8>) | memory(List<u8>)

// A regular file, and how it was when it was opened.
pub type Watched { file: io.File, stamp: Stamp }

// A program can put `modified` back after an edit, but the system alone sets `changed`.
type Stamp { size: Int, modified: FileTime, changed: FileTime }

fn stamp_of(file: io.File) -> Stamp {
  details = file_details.metadata_of(file)
  Stamp { size: details.size, modified: details.modified, changed: details.changed }
}

// An input changed after it was opened, so its writer may not have finished.
pub data Changed {}

// A pipe can only be read once, so it's held in memory. So is a file of up to `small_size` bytes,
// since one in /proc or /sys doesn't give its true size.
pub fn open(path: Path, small_size: Int) -> Source {
  file = io.open(path)
  if file.stat().kind is not :file { return :memory(file.into_reader().read_all()) }
  stamp = stamp_of(file)
  if stamp.size > small_size { return :file(Watched { file, stamp }) }
  bytes = file.reader().read_all()
  :held(Watched { file, stamp }, bytes)
}

// The size that it had when it was opened.
pub fn Source.size(self) -> Int {
  match self {
    :file(watched) => watched.stamp.size
    :held(_, bytes) | :memory(bytes) => bytes.size
  }
}

// Copies `size` bytes from `start` to the front of the buffer, which grows to hold them. Returns
// false if the file has become too short.
pub fn Source.read(self, start: Int, size: Int, edit buffer: List<u8>) -> Bool {
  buffer.grow_to(size, 0)
  match self {
    :file(watched) => watched.file.read_at(start, edit buffer[..size]) == size
    :held(_, bytes) | :memory(bytes) => {
      buffer[..size].copy_from(bytes[start..start + size])
      true
    }
  }
}

pub fn Source.has_changed(self) -> Bool {
  match self {
    :file(watched) | :held(watched, _) => watched.has_changed()
    :memory(_) => false
  }
}

fn Watched.has_changed(self) -> Bool { stamp_of(@file) != @stamp }

// All that it had when it was opened.
pub fn Source.into_bytes(take self) -> List<u8> {
  match take self {
    :file(watched) => {
      bytes = watched.file.reader().read_all()
      if watched.has_changed() { fail Changed {} }
      bytes
    }
    :held(_, bytes) | :memory(bytes) => bytes
  }
}

// The inputs of one run.
pub data Sources { objects: Source, captures: Source, mirror: Source? = none }

pub fn Sources.in_memory(
  take objects: List<u8>,
  take captures: List<u8>,
  take mirror: List<u8>? = none,
) -> Sources {
  Sources {
    objects: :memory(objects),
    captures: :memory(captures),
    mirror: if take mirror is some(listing) { Source.memory(listing) } else { none },
  }
}

pub fn Sources.have_changed(self) -> Bool {
  @objects.has_changed()
    or @captures.has_changed()
    or (@mirror is some(listing) and listing.has_changed())
}
