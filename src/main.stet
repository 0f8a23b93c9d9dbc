import cli
import io
import system
import ./destination { Destination, Replaced, Source }
import ./savings { Savings }
import ./shortener { Refusal }
import ./stream { Stream }

// Shortens drawing paths, in an SVG document or one on each line, without changing any coordinate.
data Options {
  files: List<cli.FileOrDash>,  // what to read, or else standard input
  svg: Bool,                    // read a whole SVG document, and shorten the paths in it
  space_flags: Bool,            // keep arc flags apart for older editors, but lengthen no path
  in_place: Bool,               // replace each file with its result, all or nothing
  out: cli.FileOrDash?,         // save the result there, all or nothing, and don't print it
  quiet: Bool,                  // don't report the savings, unless flags stayed together
}
  where in_place or files.size <= 1, "several files need --in-place",
    not in_place or out is none, "--in-place can't be used with --out",
    not in_place or files.size > 0, "--in-place needs a file",
    not in_place or files.all(file => file.file() is not none), "--in-place can't replace -"

Options is cli.Cli {
  files as "FILE", out as "-o --out FILE", quiet as "-q --quiet"
}

// Flags that stayed together are always reported, since an older editor can't open the result.
fn Options.should_report(self, saved: Savings) -> Bool { not @quiet or saved.joined_arcs_out > 0 }

// Keeps a failure to read apart from a failure to write, which has another exit code.
type Unreadable { error: io.Error }

type ReadsOwnOutput {}

fn shorten(edit stream: Stream, file: Path?, emit: fn([u8]) fails io.Error) {
  proved require stream.is_in_step(), stream.input() == []
  claim never uses files except [files.read, emit]

  // All of the input is fed in, once and in order, unless it changes while it's being read.
  claim if succeeds {
    any io.reader_or_stdin(path) returned opened {
      path == file and every contents: List<u8> {
        if io.holds(opened.name, contents) { stream.input() == contents }
      }
    }
  }

  claim if succeeds {
    stream.has_passed_on_all() and stream.is_svg() == (old stream).is_svg()
  }

  var input = io.reader_or_stdin(file) catch error { fail Unreadable { error } }
  spec name = input.name
  {
    while (input.fill(1) catch error { fail Unreadable { error } }) > 0 {
      invariant input.name == name, input.end == system.no_limit
      invariant stream.is_in_step(), stream.input().size == input.position()
      invariant stream.is_svg() == (old stream).is_svg()
      invariant every contents: List<u8> {
        if io.holds(name, contents) { stream.input().is_prefix_of(contents) }
      }

      stream.feed(input.buffered())
      input.skip(input.buffered().size)
      stream.drain(emit)
    }

    stream.finish()
  } catch Refusal(refusal) {
    stream.drain(emit)  // The lines before it are still good.
    fail refusal
  }

  stream.drain(emit)
}

fn find_source(file: Path?) -> Source? {
  path = file else "/dev/stdin"
  stat = io.stat(path) catch error { fail Unreadable { error } }
  Source { path, stat: try stat, is_stdin: file is none }
}

fn run(options: Options) -> Savings {
  // The limits allow any file that's named to be edited, but this only ever saves to --out.
  claim never uses files except [files.read, io.save_or_print]
  claim before io.save_or_print(path, _) { path == options.out?.path() }

  var stream = Stream.new(options.svg, options.space_flags)
  file = options.files.first()?.path()
  source = find_source(file)
  if source is some(input) and input.would_read_back(options.out?.path() else "/dev/stdout") {
    fail ReadsOwnOutput {}
  }

  if options.out?.path() is some(out) {
    var saving = Destination.new(out, source)
    io.save_or_print(
      out,
      add => saving.fill(() => shorten(edit stream, file, add)),
    ) catch io.Error(error) {
      saving.fail_if_replaced(error.reason)
      fail error
    }
  } else {
    // This isn't buffered, so each path comes out as soon as its line has come in.
    shorten(edit stream, file, bytes => io.write_stdout(bytes))
  }

  stream.savings()
}

fn stat_regular_file(path: Path) -> io.Stat {
  {
    stat = io.stat(path) else fail io.error(path, :missing)
    if stat.kind is :folder { fail io.error(path, :is_folder) }
    if stat.kind is not :file { fail io.error(path, :not_file) }
    stat
  } catch error {
    fail Unreadable { error }
  }
}

fn savings_from(path: Path, options: Options, emit: fn([u8]) fails io.Error) -> Savings {
  var stream = Stream.new(options.svg, options.space_flags)
  shorten(edit stream, path, emit)
  stream.savings()
}

// A dry run comes first, so that nothing is written for a file that's refused or gains nothing.
fn replace_file(path: Path, options: Options) -> Savings {
  // It changes nothing but this file, by one atomic save, which never makes it grow. It has to get
  // smaller, or have fewer arcs with their flags together.
  claim never uses files except [files.read, io.save_with]
  claim io.save_with.calls.size <= 1
  claim before io.save_with(target, _, _) {
    target == path
      and last savings_from returned trial
      and trial.bytes_out <= trial.bytes_in
      and (trial.bytes_out < trial.bytes_in or trial.joined_arcs_out < trial.joined_arcs_in)
  }

  var saving = Destination { path, original: Source { path, stat: stat_regular_file(path) } }
  saved = savings_from(path, options, _ => {}) catch failure {
    saving.fail_if_changed()
    fail failure
  }

  if not saved.is_worth_saving() { return saved.forgone() }

  io.save_with(path, add => saving.fill(() => {
    if savings_from(path, options, add) != saved { fail io.error(path, :changed) }
  })) catch io.Error(error) {
    saving.fail_if_replaced(error.reason)
    fail error
  }

  saved
}

fn run_in_place(options: Options) -> u8 {
  claim never uses Stdout
  claim never uses files except [replace_file]

  var total = Savings {}, exit_code: u8 = 0
  for file in options.files {
    name = system.unquoted_line(file.text())
    path = file.path() else panic("the options don't allow - with --in-place")
    saved = replace_file(path, options) catch failure {
      code = match failure {
        Refusal(refusal) => io.report(1, "shorten: {name}: {describe(refusal)}")
        Unreadable(unreadable) => io.report(2, "shorten: {name}: {unreadable.error.reason}")
        io.Error(error) => io.report(3, "shorten: {name}: couldn't be saved: {error.reason}")
        Replaced(replaced) => io.report(3, "shorten: {describe_replaced(replaced)}")
      }

      exit_code = max(exit_code, code)
      continue
    }

    total.add(saved)
    if options.should_report(saved) { io.print_error("{name}: {saved.summary()}") }
  }

  if options.files.size > 1 and not options.quiet { io.print_error("total: {total.summary()}") }
  exit_code
}

fn describe(refusal: Refusal) -> LogLine {
  "line {refusal.line}, column {refusal.column}: {system.unquoted_line(refusal.reason)}"
}

fn describe_replaced(replaced: Replaced) -> LogLine {
  name = system.unquoted_line(replaced.path.display())
  was: LogLine = if replaced.is_certain { "was" } else { "may have been" }
  "{name}: the file {was} replaced and may not have reached the disk: {replaced.reason}"
}

fn main() -> u8 {
  claim never uses files except [run, run_in_place]
  claim before run_in_place(given) { given.in_place }

  options = cli.read<Options>("shorten") catch e { return cli.report(e) }
  if options.in_place { return run_in_place(options) }

  saved = run(options) catch failure {
    return match failure {
      Refusal(refusal) => io.report(1, "shorten: {describe(refusal)}")
      Unreadable(unreadable) => io.report(2, "shorten: {unreadable.error}")
      ReadsOwnOutput(_) => io.report(2, "shorten: the output would be read back as input")
      io.Error(error) => io.report(3, "shorten: the output was lost: {error}")
      Replaced(replaced) => io.report(3, "shorten: {describe_replaced(replaced)}")
    }
  }

  if options.should_report(saved) { io.print_error(saved.summary()) }
  0
}
