// The bytes of LIST. A plain file is read whole when it's opened, since pieces that were read at
// different times could come from different versions of it. Anything else is read as it arrives.
import io

pub type Input = whole(Snapshot) | stream(io.Reader)

type Snapshot { bytes: List<u8>, position: Size = 0 } where position <= bytes.size

// Opens standard input if there's no path. This doesn't wait for a pipe or a terminal.
pub fn Input.open(path: Path?) -> Input {
  opened: io.File? = if path is some(named) { io.open(named) } else { io.open_stdin() }
  file = take opened else return stdin_in_order()
  before = file.stat()
  if before.kind is not :file | :folder { return :stream(file.into_reader()) }

  // This fails for a folder. `File.read_all` would settle for a new version that's half written.
  bytes = file.reader().read_all()

  // An open file can be read a second time, which tells an overwrite from a harmless addition.
  if file.stat() != before and file.read_exact(0, bytes.size) != bytes { fail file.error(:changed) }
  :whole(Snapshot { bytes })
}

// Standard input may still be a plain file, if that's partly read or open for writing too.
fn stdin_in_order() -> Input {
  before = stat_of_stdin()
  if before?.kind is not some(:file) { return :stream(io.stdin()) }

  // There's no `io.File` here to read a second time, so any change is refused, even an addition.
  bytes = io.read_stdin()
  if stat_of_stdin() != before { fail io.error("/dev/stdin", :changed) }
  :whole(Snapshot { bytes })
}

// A system that can't say what standard input is can still read it.
fn stat_of_stdin() -> io.Stat? {
  io.stat("/dev/stdin") catch _ { none }
}

// These four work as an `io.Reader`'s do.

pub fn Input.fill(edit self, size: Int) -> Int {
  if edit self is :stream(reader) { _ = reader.fill(size) }
  @buffered().size
}

pub fn Input.buffered(self) -> [u8] {
  match self {
    :whole(snapshot) => snapshot.bytes[snapshot.position..]
    :stream(reader) => reader.buffered()
  }
}

pub fn Input.skip(edit self, size: Size) {
  match edit self {
    :whole(snapshot) => snapshot.position += size
    :stream(reader) => reader.skip(size)
  }
}

pub fn Input.read_all(take self) -> List<u8> {
  match take self {
    :whole(snapshot) => copy snapshot.bytes[snapshot.position..]
    :stream(reader) => reader.read_all()
  }
}
