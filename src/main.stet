import cli
import io
import system
import ./destination { Destination }
import ./failure
import ./savings { Savings }
import ./shortener { Refusal }
import ./source { ReadsOwnOutput, Source, Unreadable }
import ./stream { Stream }

// Shortens drawing paths, in an SVG document or one on each line, without changing any coordinate.
data Options {
  files: List<cli.FileOrDash>,  // what to read, or else standard input
  svg: Bool,                    // read a whole SVG document, and shorten the paths in it
  space_flags: Bool,            // keep arc flags apart for older editors, but lengthen no path
  in_place: Bool,               // replace each file with its result, all or nothing
  out: cli.FileOrDash?,         // save the result there, all or nothing, and don't print it
  quiet: Bool,                  // don't report the savings, unless flags stayed together
}
  where in_place or files.size <= 1, "several files need --in-place",
    not in_place or out is none, "--in-place can't be used with --out",
    not in_place or files.size > 0, "--in-place needs a file",
    not in_place or files.all(file => file.file() is not none), "--in-place can't replace -"

Options is cli.Cli {
  files as "FILE", out as "-o --out FILE", quiet as "-q --quiet"
}

// Flags that stayed together are always reported, since an older editor can't open the result.
fn Options.should_report(self, saved: Savings) -> Bool { not @quiet or saved.joined_arcs_out > 0 }

fn shorten(edit stream: Stream, file: Path?, emit: fn([u8]) fails io.Error) {
  proved require stream.is_in_step(), stream.input() == []
  claim never uses files except [files.read, emit]

  // All of the input is fed in, once and in order, unless it changes while it's being read.
  claim if succeeds {
    any io.reader_or_stdin(path) returned opened {
      path == file and every contents: List<u8> {
        if io.holds(opened.name, contents) { stream.input() == contents }
      }
    }
  }

  claim if succeeds {
    stream.has_passed_on_all() and stream.is_svg() == (old stream).is_svg()
  }

  var input = io.reader_or_stdin(file) catch error { fail Unreadable { error } }
  spec name = input.name
  {
    while (input.fill(1) catch error { fail Unreadable { error } }) > 0 {
      invariant input.name == name, input.end == system.no_limit
      invariant stream.is_in_step(), stream.input().size == input.position()
      invariant stream.is_svg() == (old stream).is_svg()
      invariant every contents: List<u8> {
        if io.holds(name, contents) { stream.input().is_prefix_of(contents) }
      }

      stream.feed(input.buffered())
      input.skip(input.buffered().size)
      stream.drain(emit)
    }

    stream.finish()
  } catch Refusal(refusal) {
    stream.drain(emit)  // The lines before it are still good.
    fail refusal
  }

  stream.drain(emit)
}

fn savings_from(file: Path?, options: Options, emit: fn([u8]) fails io.Error) -> Savings {
  var stream = Stream.new(options.svg, options.space_flags)
  shorten(edit stream, file, emit)
  stream.savings()
}

fn run(options: Options) -> Savings {
  // The limits allow any file that's named to be edited, but this only ever saves to --out.
  claim never uses files except [files.read, io.save_or_print, io.save_with]
  claim before io.save_or_print(path, _) { path == options.out?.path() }
  claim before io.save_with(path, _, _) { path == options.out?.path() }

  (file, out) = (options.files.first()?.path(), options.out?.path())
  input = Source.find(file)
  if input is some(found) and found.would_read_back(out) { fail ReadsOwnOutput {} }

  // This isn't buffered, so each path comes out as soon as its line has come in.
  path = out else return savings_from(file, options, bytes => io.write_stdout(bytes))

  var saved = Savings {}
  Destination.out(path, input).save(add => { saved = savings_from(file, options, add) })
  saved
}

// A dry run comes first, so that nothing is written for a file that's refused or gains nothing.
fn replace_file(path: Path, options: Options) -> Savings {
  // It changes nothing but this file, by one atomic save, which never makes it grow. It has to get
  // smaller, or have fewer arcs with their flags together.
  claim never uses files except [files.read, io.save_with, io.save_or_print]
  claim io.save_with.calls.size <= 1, io.save_or_print never called
  claim before io.save_with(target, _, _) {
    target == path
      and last savings_from returned dry_run
      and dry_run.bytes_out <= dry_run.bytes_in
      and (dry_run.bytes_out < dry_run.bytes_in or dry_run.joined_arcs_out < dry_run.joined_arcs_in)
  }

  file = Destination.in_place(Source.find_regular_file(path))
  saved = file.blame_any_change(() => savings_from(path, options, _ => {}))
  if not saved.is_worth_saving() { return saved.forgone() }

  file.save(add => {
    if savings_from(path, options, add) != saved { fail io.error(path, :changed) }
  })

  saved
}

fn run_in_place(options: Options) -> u8 {
  // It prints nothing. Of the two kinds of save, it never makes the one that can.
  claim never uses Stdout except [io.save_or_print]
  claim io.save_or_print never called
  claim never uses files except [replace_file]

  var total = Savings {}, exit_code: u8 = 0
  for file in options.files {
    name = system.unquoted_line(file.text())
    path = file.path() else panic("the options don't allow - with --in-place")
    code = failure.exit_code_of(name, () => {
      saved = replace_file(path, options)
      total.add(saved)
      if options.should_report(saved) { io.print_error("{name}: {saved.summary()}") }
    })

    exit_code = max(exit_code, code)
  }

  if options.files.size > 1 and not options.quiet { io.print_error("total: {total.summary()}") }
  exit_code
}

fn main() -> u8 {
  claim never uses files except [run, run_in_place]
  claim before run_in_place(given) { given.in_place }

  options = cli.read<Options>("shorten") catch e { return cli.report(e) }
  if options.in_place { return run_in_place(options) }

  failure.exit_code_of(none, () => {
    saved = run(options)
    if options.should_report(saved) { io.print_error(saved.summary()) }
  })
}
