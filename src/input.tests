import system { FakeDisk, FakeStdin }
import tasks

with Stdin = FakeStdin.new(""), Fs, Disk, FileInfo, FileControl = FakeDisk.new()

const listed = "A\tS\n".repeat(50_000)

// Opens a file, and rewrites it between two of the reads.
fn open_during(rewritten: Str) -> Input {
  io.save("q", listed)
  tasks.cancel_when(
    () => Input.open("q"),
    () => {
      while Disk.read_at_yielding.calls.is_empty() { _ = tasks.sleep(0s) }
      io.open_to_write("q").write_at(0, rewritten) catch e { panic("can't write: {e}") }
      _ = tasks.sleep(forever)
    },
  )
}

test "a file that's overwritten while it's being read is refused" {
  expect open_during("B\tT\n".repeat(60_000)) fails io.Error { reason: :changed, .. }
}

test "a file that's added to while it's being read is taken as it was" {
  expect open_during(listed + "B\tT").read_all() == listed.bytes
}
