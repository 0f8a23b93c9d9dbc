// Looks at the file that a run reads, and tells whether its output goes there too.

import io

// The input, as it was before any of it was read.
pub data Source { path: Path, stat: io.Stat, is_stdin: Bool }

// Keeps a failure to read apart from a failure to write, which has another exit code.
pub data Unreadable { error: io.Error }

pub data ReadsOwnOutput {}

// Looks at standard input if there's no file. Returns none if there's nothing by that name.
pub fn Source.find(file: Path?) -> Source? {
  path = file else "/dev/stdin"
  stat = io.stat(path) catch error { fail Unreadable { error } }
  Source { path, stat: try stat, is_stdin: file is none }
}

pub fn Source.find_regular_file(path: Path) -> Source {
  found = Source.find(path) else fail Unreadable { error: io.error(path, :missing) }
  match found.stat.kind {
    :file => found
    :folder => fail Unreadable { error: io.error(path, :is_folder) }
    else => fail Unreadable { error: io.error(path, :not_file) }
  }
}

fn Source.is_at(self, path: Path) -> Bool {
  io.stat(path) is some(found) and found.is_same_file(@stat)
}

// Whether the output goes straight into this file. It's printed if there's no `out`.
fn Source.is_printed_into(self, out: Path?) -> Bool {
  path = out else return @is_at("/dev/stdout")

  // A save writes through a link, such as /dev/stderr, if a standard stream is redirected there.
  @is_at(path)
    and io.stat_no_follow(path)?.kind is some(:link)
    and (@is_at("/dev/stdout") or @is_at("/dev/stderr"))
}

// Whether saving to `out` puts a new file in this one's place.
pub fn Source.is_replaced_by(self, out: Path) -> Bool {
  @stat.kind is :file and @is_at(out) and not @is_printed_into(out)
}

// Reading stops at the size that a file had at the start, unless it has to be read as a stream.
// Standard input does, if some of it has been read already or it's open for writing too.
pub fn Source.would_read_back(self, out: Path?) -> Bool {
  match @stat.kind {
    :file => @is_stdin and Stdin.stat_file() is :stream and @is_printed_into(out)
    :pipe => @is_at(out else "/dev/stdout")
    else => false
  }
}
