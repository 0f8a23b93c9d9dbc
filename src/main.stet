import cli
import io
import system
import ./savings { Savings }
import ./shortener { Refusal }
import ./stream { Stream }

// Shortens drawing paths, in an SVG document or one on each line, without changing any coordinate.
data Options {
  file: cli.FileOrDash?,  // the paths to read, or else standard input
  out: cli.FileOrDash?,   // save the result there, all or nothing, and don't print it
  svg: Bool,              // read a whole SVG document, and shorten the paths in it
  quiet: Bool,            // don't report the savings
}

Options is cli.Cli {
  file as "FILE", out as "-o --out FILE", quiet as "-q --quiet"
}

// Keeps a failure to read apart from a failure to write, which has another exit code.
type Unreadable { error: io.Error }

fn shorten(edit stream: Stream, file: Path?, emit: fn([u8]) fails io.Error) {
  proved require stream.is_in_step(), stream.input() == []
  claim never uses files except [files.read, emit]

  // All of the input is fed in, once and in order, unless it changes while it's being read.
  claim if succeeds {
    any io.reader_or_stdin(path) returned opened {
      path == file and every contents: List<u8> {
        if io.holds(opened.name, contents) { stream.input() == contents }
      }
    }
  }

  claim if succeeds { stream.has_passed_on_all() }

  var input = io.reader_or_stdin(file) catch error { fail Unreadable { error } }
  spec name = input.name
  {
    while (input.fill(1) catch error { fail Unreadable { error } }) > 0 {
      invariant input.name == name, input.end == system.no_limit
      invariant stream.is_in_step(), stream.input().size == input.position()
      invariant every contents: List<u8> {
        if io.holds(name, contents) { stream.input().is_prefix_of(contents) }
      }

      stream.feed(input.buffered())
      input.skip(input.buffered().size)
      stream.drain(emit)
    }

    stream.finish()
  } catch Refusal(refusal) {
    stream.drain(emit)  // The lines before it are still good.
    fail refusal
  }

  stream.drain(emit)
}

fn run(options: Options) -> Savings {
  var stream = Stream.new(options.svg)
  file = options.file?.path()
  if options.out?.path() is some(out) {
    io.save_or_print(out, add => shorten(edit stream, file, add))
  } else {
    // This isn't buffered, so each path comes out as soon as its line has come in.
    shorten(edit stream, file, bytes => io.write_stdout(bytes))
  }

  stream.savings()
}

fn main() -> u8 {
  options = cli.read<Options>("shorten") catch e { return cli.report(e) }
  saved = run(options) catch failure {
    return match failure {
      Refusal(refusal) => {
        reason = system.unquoted_line(refusal.reason)
        io.report(1, "shorten: line {refusal.line}, column {refusal.column}: {reason}")
      }
      Unreadable(unreadable) => io.report(2, "shorten: {unreadable.error}")
      io.Error(error) => io.report(3, "shorten: the output was lost: {error}")
    }
  }

  if not options.quiet { io.print_error(saved.summary()) }
  0
}
