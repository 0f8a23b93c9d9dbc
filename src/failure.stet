// Gives each way that an input can fail its message and its exit code.

import io
import system
import ./destination { Replaced }
import ./shortener { Refusal }
import ./source { ReadsOwnOutput, Unreadable }

// Does the work for one input, and reports it if that fails. Only `--in-place`, which may have
// several inputs, gives a `name` for the message.
pub fn exit_code_of(
  name: LogLine?,
  work: fn() fails Refusal | Unreadable | ReadsOwnOutput | io.Error | Replaced,
) -> u8 {
  work() catch failure {
    (exit_code, message): (u8, LogLine) = match failure {
      Refusal(refusal) => (1, describe_refusal(refusal, name))
      Unreadable(unreadable) => (2, describe_unreadable(unreadable.error, name))
      ReadsOwnOutput(_) => (2, "the output would be read back as input")
      io.Error(error) => (3, describe_unsaved(error, name))
      Replaced(replaced) => (3, describe_replaced(replaced))
    }

    return io.report(exit_code, "shorten: {message}")
  }

  0
}

fn describe_refusal(refusal: Refusal, name: LogLine?) -> LogLine {
  start: LogLine = if name is some(file) { "{file}: " } else { "" }
  "{start}line {refusal.line}, column {refusal.column}: {system.unquoted_line(refusal.reason)}"
}

fn describe_unreadable(error: io.Error, name: LogLine?) -> LogLine {
  file = name else return "{error}"
  "{file}: {error.reason}"
}

fn describe_unsaved(error: io.Error, name: LogLine?) -> LogLine {
  file = name else return "the output was lost: {error}"
  "{file}: couldn't be saved: {error.reason}"
}

fn describe_replaced(replaced: Replaced) -> LogLine {
  name = system.unquoted_line(replaced.path.display())
  was: LogLine = if replaced.is_certain { "was" } else { "may have been" }
  "{name}: the file {was} replaced and may not have reached the disk: {replaced.reason}"
}
