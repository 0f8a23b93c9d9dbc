// These tests run the real main on a simulated machine. So do those in main_saving.tests,
// main_svg.tests and main_flags.tests, which share these fixtures.

import server/scenarios { CommandResult, read_file, run_command, start_command, write_file }

pub const icon = "M 12,2 L 12,22 C 12,22 20.50,18 20.50,12 C 20.50,6 12,2 12,2 Z\n"
pub const short_icon = "M12 2V22s8.5-4 8.5-10S12 2 12 2Z\n"
pub const icon_savings = "63 -> 33 bytes, saved 30 (47.6%)\n"

pub const square = `<svg><path d="M 10,10 L 20,10 L 20,20 Z"/></svg>`
pub const short_square = `<svg><path d="M10 10H20V20Z"/></svg>`
pub const dot = `<svg><path d="M 0.50 0.50"/></svg>`
pub const short_dot = `<svg><path d="M.5.5"/></svg>`
pub const broken = `<svg><path d="M0 0 L5"/></svg>`

pub fn with_tool(scene: fn()) {
  files = [("icon", icon), ("bad", "M 1 1\nM 2 2 L 3\nM 4 4\n"), ("old", "M0 0\n")]
  scenarios.run(main, autostart: false, files: files.map(x => (x.0, x.1.bytes)), scene)
}

pub fn with_documents(scene: fn()) {
  with_tool(() => {
    write_file("a.svg", square)
    write_file("bad.svg", broken)
    write_file("c.svg", dot)
    scene()
  })
}

pub fn lines(texts: [Str]) -> Text { texts.map(text => "{text}\n").join("") }

test "it reads a file or standard input" with scenarios {
  with_tool(() => {
    expected = CommandResult { stdout: short_icon, stderr: icon_savings }
    expect run_command("icon") == expected
    expect run_command("", input: icon) == expected
    expect run_command("- --out -", input: icon) == expected
    expect run_command("icon -q") == CommandResult { stdout: short_icon }
    expect run_command("--help").stdout.contains("usage")
  })
}

test "blank lines are kept, and the savings count every byte" with scenarios {
  with_tool(() => {
    expect run_command("", input: "M 1 1\r\n\r\n \nM 2 2")
      == CommandResult { stdout: "M1 1\n\n\nM2 2", stderr: "16 -> 11 bytes, saved 5 (31.2%)\n" }
  })
}

test "options that don't go together touch nothing" with scenarios {
  (arguments, problem) = each(
    ("a.svg c.svg", "several files need --in-place"),
    ("a.svg c.svg --out new", "several files need --in-place"),
    ("--in-place a.svg --out new", "--in-place can't be used with --out"),
    ("--in-place a.svg --out -", "--in-place can't be used with --out"),
    ("--in-place a.svg -", "--in-place can't replace -"),
    ("--in-place", "--in-place needs a file"),
  )
  with_documents(() => {
    outcome = run_command("--svg {arguments}", input: dot)
    expect outcome.exit_code == 2 and outcome.stdout == "" and outcome.stderr.contains(problem)
    expect read_file("a.svg") == square and read_file("c.svg") == dot and read_file("new") is none
  })
}

test "a bad path stops the output at the path before it, and nothing is saved" with scenarios {
  with_tool(() => {
    stderr = "shorten: line 2, column 10: expected a number\n"
    expect run_command("bad") == CommandResult { exit_code: 1, stdout: "M1 1\n", stderr }
    expect run_command("bad -o old") == CommandResult { exit_code: 1, stderr }
    expect read_file("old") == "M0 0\n"
  })
}

test "a number that can't be kept exactly is refused" with scenarios {
  (input, problem) = each(
    ("M1e-41 0", "column 7: the number has more than 40 decimal places"),
    ("M1e11 0", "column 6: the number is too large"),
    ("M9e9 0h1e9", "column 11: a point is 10 billion or more from the origin"),
  )
  with_tool(() => {
    expect run_command("", input: input)
      == CommandResult { exit_code: 1, stderr: "shorten: line 1, {problem}\n" }
  })
}

test "a 41st place stops the run after the paths before it" with scenarios {
  with_tool(() => {
    stderr = "shorten: line 2, column 7: the number has more than 40 decimal places\n"
    expect run_command("", input: "M0 0\nM1e-41 0\nM1 1\n")
      == CommandResult { exit_code: 1, stdout: "M0 0\n", stderr }
  })
}

test "a coordinate can be minus 10 billion, but not plus" with scenarios {
  with_tool(() => {
    stderr = "shorten: line 2, column 11: a point is 10 billion or more from the origin\n"
    expect run_command("", input: "M-10000000000 0\nM9e9 0h1e9\nM 1 1\n")
      == CommandResult { exit_code: 1, stdout: "M-1e10.0\n", stderr }
  })
}

test "a file that can't be read or written has its own exit code" with scenarios {
  with_tool(() => {
    expect run_command("x -o new")
      == CommandResult { exit_code: 2, stderr: "shorten: \"x\": no such file or folder\n" }
    expect read_file("new") is none
    expect run_command("icon -o icon/new").exit_code == 3

    process = start_command("icon")
    process.close_output()
    expect process.wait_for_exit(1m) == 3
  })
}
