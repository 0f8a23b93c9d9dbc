// These tests run the real main on a simulated machine.
import server/scenarios { CommandResult, check_all_or_nothing, read_file, run_command }
import server/scenarios { start_command, write_file }

const icon = "M 12,2 L 12,22 C 12,22 20.50,18 20.50,12 C 20.50,6 12,2 12,2 Z\n"
const short_icon = "M12 2V22s8.5-4 8.5-10S12 2 12 2Z\n"
const icon_savings = "63 -> 33 bytes, saved 30 (47.6%)\n"

fn with_tool(scene: fn()) {
  files = [("icon", icon), ("bad", "M 1 1\nM 2 2 L 3\nM 4 4\n"), ("old", "M0 0\n")]
  scenarios.run(main, autostart: false, files: files.map(x => (x.0, x.1.bytes)), scene)
}

test "it reads a file or standard input" with scenarios {
  with_tool(() => {
    expected = CommandResult { stdout: short_icon, stderr: icon_savings }
    expect run_command("icon") == expected
    expect run_command("", input: icon) == expected
    expect run_command("- --out -", input: icon) == expected
    expect run_command("icon -q") == CommandResult { stdout: short_icon }
    expect run_command("--help").stdout.contains("usage")
  })
}

test "it can save the result, even over its input" with scenarios {
  with_tool(() => {
    expect run_command("icon -o icon") == CommandResult { stderr: icon_savings }
    expect read_file("icon") == short_icon
  })
}

test "a bad path stops the output at the path before it, and nothing is saved" with scenarios {
  with_tool(() => {
    stderr = "shorten: line 2, column 10: expected a number\n"
    expect run_command("bad") == CommandResult { exit_code: 1, stdout: "M1 1\n", stderr }
    expect run_command("bad -o old") == CommandResult { exit_code: 1, stderr }
    expect read_file("old") == "M0 0\n"
  })
}

test "a number that can't be kept exactly is refused" with scenarios {
  (input, problem) = each(
    ("M1e-41 0", "column 7: the number has more than 40 decimal places"),
    ("M1e11 0", "column 6: the number is too large"),
    ("M9e9 0h1e9", "column 11: a point is 10 billion or more from the origin"),
  )
  with_tool(() => {
    expect run_command("", input: input)
      == CommandResult { exit_code: 1, stderr: "shorten: line 1, {problem}\n" }
  })
}

test "a 41st place stops the run after the paths before it" with scenarios {
  with_tool(() => {
    stderr = "shorten: line 2, column 7: the number has more than 40 decimal places\n"
    expect run_command("", input: "M0 0\nM1e-41 0\nM1 1\n")
      == CommandResult { exit_code: 1, stdout: "M0 0\n", stderr }
  })
}

test "a file that can't be read or written has its own exit code" with scenarios {
  with_tool(() => {
    expect run_command("x -o new")
      == CommandResult { exit_code: 2, stderr: "shorten: \"x\": no such file or folder\n" }
    expect read_file("new") is none
    expect run_command("icon -o icon/new").exit_code == 3

    process = start_command("icon")
    process.close_output()
    expect process.wait_for_exit(1m) == 3
  })
}

test "whatever fails, a file is either shortened or left as it was" with scenarios {
  with_tool(() => check_all_or_nothing("icon -o icon"))
}

fn picture(first: Str, second: Str) -> Text {
  """
    <?xml version="1.0"?>
    <svg viewBox="0 0 24 24">
      <path fill="#000" d="{first.trim()}"/>
      <g><path d="{second}" id="b"></path></g>
    </svg>

    """
}

test "with --svg, it shortens a whole document" with scenarios {
  with_tool(() => {
    (input, output) = (picture(icon, "M 13,3 L 5,8"), picture(short_icon, "M13 3 5 8"))
    stderr = "191 -> 158 bytes, saved 33 (17.2%)\n"
    write_file("icon.svg", input)
    expect run_command("--svg icon.svg") == CommandResult { stdout: output, stderr }
    expect run_command("--svg -q", input: input) == CommandResult { stdout: output }
    expect run_command("--svg icon.svg -o icon.svg") == CommandResult { stderr }
    expect read_file("icon.svg") == output
  })
}

test "nothing of a refused document is printed or saved" with scenarios {
  (input, problem) = each(
    (
      "<svg>\n<path d=\"M 1 1\"/>\n<path d=\"M0 0\n  L5&#10;\"/>\n</svg>\n",
      "line 4, column 10: expected a number",
    ),
    (
      "<svg>\n<path d=\"M 1 1\"/><path d=\"M 2 2",
      "line 2, column 32: the document ends inside a tag, a comment or the like",
    ),
  )
  with_tool(() => {
    expected = CommandResult { exit_code: 1, stderr: "shorten: {problem}\n" }
    expect run_command("--svg", input: input) == expected
    expect run_command("--svg -o old", input: input) == expected
    expect read_file("old") == "M0 0\n"
  })
}
