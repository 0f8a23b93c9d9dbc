// Looks at the file that a run writes to, which may be the one that it reads.

import io
import system

// The input, as it was before any of it was read.
pub data Source { path: Path, stat: io.Stat, is_stdin: Bool = false }

fn Source.is_at(self, path: Path) -> Bool {
  io.stat(path) is some(found) and found.is_same_file(@stat)
}

// Whether the output goes straight into this file. A save doesn't replace a file that it reaches
// by a link, such as /dev/stdout, if a standard stream is redirected there.
fn Source.is_printed_into(self, out: Path) -> Bool {
  @is_at(out)
    and io.stat_no_follow(out)?.kind is some(:link)
    and (@is_at("/dev/stdout") or @is_at("/dev/stderr"))
}

// Reading stops at the size that a file had at the start, unless it has to be read as a stream.
// Standard input does, if some of it has been read already or it's open for writing too.
pub fn Source.would_read_back(self, out: Path) -> Bool {
  match @stat.kind {
    :file => @is_stdin and Stdin.stat_file() is :stream and @is_printed_into(out)
    :pipe => @is_at(out)
    else => false
  }
}

// A file that's saved all or nothing. It has an `original` if it's also the input.
pub data Destination { path: Path, original: Source?, stage: Stage = :filling }

// Once the new contents are ready, they may take the name of the file that had it, if any did.
pub type Stage = filling | replacing(io.Stat?)

// A save failed too late to leave the file as it was.
pub data Replaced { path: Path, reason: system.FsError, is_certain: Bool }

pub fn Destination.new(path: Path, input: Source?) -> Destination {
  is_input = input is some(source)
    and source.stat.kind is :file
    and source.is_at(path)
    and not source.is_printed_into(path)
  Destination { path, original: if is_input { input } else { none } }
}

// Otherwise a save could cut off an export that's still being written, or undo a newer one.
pub fn Destination.fail_if_changed(self) {
  original = @original else return
  if io.stat(original.path) != original.stat { fail io.error(original.path, :changed) }
  if io.stat(@path) != original.stat { fail io.error(@path, :changed) }
}

// Runs the part of a save that writes the new contents. A change outranks any other failure, which
// it may well have caused.
pub fn Destination.fill<E>(edit self, write: fn() fails E) fails E | io.Error {
  write() catch failure {
    @fail_if_changed()
    fail failure
  }

  previous = io.stat(@path)
  @fail_if_changed()
  @stage = :replacing(previous)
}

// A save's error doesn't say whether it came before the rename or after, so this looks.
pub fn Destination.fail_if_replaced(self, reason: system.FsError) {
  :replacing(previous) = @stage else return
  found = io.stat(@path) catch _ { fail Replaced { path: @path, reason, is_certain: false } }
  current = found else return
  if previous is some(file) and file.is_same_file(current) { return }
  fail Replaced { path: @path, reason, is_certain: true }
}
