// An input that several cores can read pieces of, more than once.
import io

pub type Source = file(io.File, io.Stat) | memory(List<u8>)

// A pipe can only be read once, so it's held in memory. So is a file of up to `small_size` bytes,
// since one in /proc or /sys doesn't give its true size.
pub fn open(path: Path, small_size: Int) -> Source {
  file = io.open(path)
  stat = file.stat()
  if stat.kind is :file and stat.size > small_size { return :file(file, stat) }
  :memory(file.into_reader().read_all())
}

// The size that it had when it was opened.
pub fn Source.size(self) -> Int {
  match self {
    :file(_, stat) => stat.size
    :memory(bytes) => bytes.size
  }
}

// Copies `size` bytes from `start` to the front of the buffer, which grows to have at least one
// more. Returns false if the file has become too short.
pub fn Source.read(self, start: Int, size: Int, edit buffer: List<u8>) -> Bool {
  buffer.grow_to(size + 1, 0)
  match self {
    :file(file, _) => file.read_at(start, edit buffer[..size]) == size
    :memory(bytes) => {
      buffer[..size].copy_from(bytes[start..start + size])
      true
    }
  }
}

pub fn Source.has_changed(self) -> Bool { self is :file(file, stat) and file.stat() != stat }

// All that it has now.
pub fn Source.into_bytes(take self) -> List<u8> {
  match take self {
    :file(file, _) => file.into_reader().read_all()
    :memory(bytes) => bytes
  }
}
