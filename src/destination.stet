// The one way that a file is saved. A save gives up if it sees that the input which it would
// replace has changed, and if it fails, it tells whether the file was replaced.

import io
import system
import ./source { Source }

// `--in-place` only ever replaces a file, while `--out` may also name a pipe or a standard stream.
type Kind = in_place | out

pub type Destination {
  kind: Kind,
  path: Path,
  original: Source?,  // the input, if that's the file which a save replaces
}

// A save failed too late to leave the file as it was.
pub data Replaced { path: Path, reason: system.FsError, is_certain: Bool }

// Once the new contents are ready, they may take the name of the file that had it, if any did.
type Stage = filling | replacing(io.Stat?)

// Passes a file's new contents to the function that it's given, a piece at a time.
pub type Fill<E> = fn(fn([u8]) fails io.Error) fails E | io.Error

pub fn Destination.in_place(input: Source) -> Destination {
  Destination { kind: :in_place, path: input.path, original: input }
}

pub fn Destination.out(path: Path, input: Source?) -> Destination {
  is_input = input is some(found) and found.is_replaced_by(path)
  Destination { kind: :out, path, original: if is_input { input } else { none } }
}

pub fn Destination.save<E>(self, fill: Fill<E>) fails E | io.Error | Replaced {
  var stage = Stage.filling
  @write(add => {
    @blame_any_change(() => fill(add))
    previous = io.stat(@path)
    @fail_if_changed()
    stage = :replacing(previous)
  }) catch io.Error(error) {
    if stage is :replacing(previous) { @fail_if_replaced(previous, error.reason) }
    fail error
  }
}

fn Destination.write<E>(self, fill: Fill<E>) fails E | io.Error {
  match @kind {
    :in_place => io.save_with(@path, fill)
    :out => io.save_or_print(@path, fill)
  }
}

// Runs a pass over the input. If that fails and the input has changed, it fails with the change
// instead, which may well have been the cause.
pub fn Destination.blame_any_change<T, E>(self, pass: fn() -> T fails E) -> T fails E | io.Error {
  pass() catch failure {
    @fail_if_changed()
    fail failure
  }
}

// Otherwise a save could cut off an export that's still being written, or undo a newer one.
fn Destination.fail_if_changed(self) {
  original = @original else return
  if io.stat(original.path) != original.stat { fail io.error(original.path, :changed) }
  if io.stat(@path) != original.stat { fail io.error(@path, :changed) }
}

// A save's error doesn't say whether it came before the rename or after, so this looks.
fn Destination.fail_if_replaced(self, previous: io.Stat?, reason: system.FsError) {
  found = io.stat(@path) catch _ { fail Replaced { path: @path, reason, is_certain: false } }
  current = found else return
  if previous is some(file) and file.is_same_file(current) { return }
  fail Replaced { path: @path, reason, is_certain: true }
}
