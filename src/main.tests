// These tests run the real main on a simulated machine.
import sim
import server/scenarios { CommandResult, check_all_or_nothing, read_file, run_command }
import server/scenarios { check_concurrent, main_host, remove_file, start_command, write_file }

const icon = "M 12,2 L 12,22 C 12,22 20.50,18 20.50,12 C 20.50,6 12,2 12,2 Z\n"
const short_icon = "M12 2V22s8.5-4 8.5-10S12 2 12 2Z\n"
const icon_savings = "63 -> 33 bytes, saved 30 (47.6%)\n"

fn with_tool(scene: fn()) {
  files = [("icon", icon), ("bad", "M 1 1\nM 2 2 L 3\nM 4 4\n"), ("old", "M0 0\n")]
  scenarios.run(main, autostart: false, files: files.map(x => (x.0, x.1.bytes)), scene)
}

test "it reads a file or standard input" with scenarios {
  with_tool(() => {
    expected = CommandResult { stdout: short_icon, stderr: icon_savings }
    expect run_command("icon") == expected
    expect run_command("", input: icon) == expected
    expect run_command("- --out -", input: icon) == expected
    expect run_command("icon -q") == CommandResult { stdout: short_icon }
    expect run_command("--help").stdout.contains("usage")
  })
}

test "it can save the result, even over its input" with scenarios {
  with_tool(() => {
    expect run_command("icon -o icon") == CommandResult { stderr: icon_savings }
    expect read_file("icon") == short_icon
  })
}

test "a bad path stops the output at the path before it, and nothing is saved" with scenarios {
  with_tool(() => {
    stderr = "shorten: line 2, column 10: expected a number\n"
    expect run_command("bad") == CommandResult { exit_code: 1, stdout: "M1 1\n", stderr }
    expect run_command("bad -o old") == CommandResult { exit_code: 1, stderr }
    expect read_file("old") == "M0 0\n"
  })
}

test "a number that can't be kept exactly is refused" with scenarios {
  (input, problem) = each(
    ("M1e-41 0", "column 7: the number has more than 40 decimal places"),
    ("M1e11 0", "column 6: the number is too large"),
    ("M9e9 0h1e9", "column 11: a point is 10 billion or more from the origin"),
  )
  with_tool(() => {
    expect run_command("", input: input)
      == CommandResult { exit_code: 1, stderr: "shorten: line 1, {problem}\n" }
  })
}

test "a 41st place stops the run after the paths before it" with scenarios {
  with_tool(() => {
    stderr = "shorten: line 2, column 7: the number has more than 40 decimal places\n"
    expect run_command("", input: "M0 0\nM1e-41 0\nM1 1\n")
      == CommandResult { exit_code: 1, stdout: "M0 0\n", stderr }
  })
}

test "a file that can't be read or written has its own exit code" with scenarios {
  with_tool(() => {
    expect run_command("x -o new")
      == CommandResult { exit_code: 2, stderr: "shorten: \"x\": no such file or folder\n" }
    expect read_file("new") is none
    expect run_command("icon -o icon/new").exit_code == 3

    process = start_command("icon")
    process.close_output()
    expect process.wait_for_exit(1m) == 3
  })
}

test "whatever fails, a file is either shortened or left as it was" with scenarios {
  with_tool(() => check_all_or_nothing("icon -o icon"))
}

fn picture(first: Str, second: Str) -> Text {
  """
    <?xml version="1.0"?>
    <svg viewBox="0 0 24 24">
      <path fill="#000" d="{first.trim()}"/>
      <g><path d="{second}" id="b"></path></g>
    </svg>

    """
}

test "with --svg, it shortens a whole document" with scenarios {
  with_tool(() => {
    (input, output) = (picture(icon, "M 13,3 L 5,8"), picture(short_icon, "M13 3 5 8"))
    stderr = "191 -> 158 bytes, saved 33 (17.2%)\n"
    write_file("icon.svg", input)
    expect run_command("--svg icon.svg") == CommandResult { stdout: output, stderr }
    expect run_command("--svg -q", input: input) == CommandResult { stdout: output }
    expect run_command("--svg icon.svg -o icon.svg") == CommandResult { stderr }
    expect read_file("icon.svg") == output
  })
}

test "nothing of a refused document is printed or saved" with scenarios {
  (input, problem) = each(
    (
      "<svg>\n<path d=\"M 1 1\"/>\n<path d=\"M0 0\n  L5&#10;\"/>\n</svg>\n",
      "line 4, column 10: expected a number",
    ),
    (
      "<svg>\n<path d=\"M 1 1\"/><path d=\"M 2 2",
      "line 2, column 32: the document ends inside a tag, a comment or the like",
    ),
  )
  with_tool(() => {
    expected = CommandResult { exit_code: 1, stderr: "shorten: {problem}\n" }
    expect run_command("--svg", input: input) == expected
    expect run_command("--svg -o old", input: input) == expected
    expect read_file("old") == "M0 0\n"
  })
}

const square = `<svg><path d="M 10,10 L 20,10 L 20,20 Z"/></svg>`
const short_square = `<svg><path d="M10 10H20V20Z"/></svg>`
const dot = `<svg><path d="M 0.50 0.50"/></svg>`
const short_dot = `<svg><path d="M.5.5"/></svg>`
const broken = `<svg><path d="M0 0 L5"/></svg>`

fn with_documents(scene: fn()) {
  with_tool(() => {
    write_file("a.svg", square)
    write_file("bad.svg", broken)
    write_file("c.svg", dot)
    scene()
  })
}

fn lines(texts: [Str]) -> Text { texts.map(text => "{text}\n").join("") }

test "--in-place replaces each file, and goes on past a refused one" with scenarios {
  with_documents(() => {
    stderr = lines([
      "a.svg: 48 -> 36 bytes, saved 12 (25.0%)",
      "shorten: bad.svg: line 1, column 22: expected a number",
      "c.svg: 34 -> 28 bytes, saved 6 (17.6%)",
      "total: 82 -> 64 bytes, saved 18 (21.9%)",
    ])
    expect run_command("--svg --in-place a.svg bad.svg c.svg")
      == CommandResult { exit_code: 1, stderr }
    expect read_file("a.svg") == short_square and read_file("c.svg") == short_dot
    expect read_file("bad.svg") == broken

    // Files that get no smaller aren't written, so even a full disk doesn't matter.
    main_host().edit_disk(disk => { disk.free_bytes = 0 })
    again = lines([
      "a.svg: 36 -> 36 bytes, saved nothing",
      "c.svg: 28 -> 28 bytes, saved nothing",
      "total: 64 -> 64 bytes, saved nothing",
    ])
    expect run_command("--svg --in-place a.svg c.svg") == CommandResult { stderr: again }
  })
}

test "--in-place works on lines too, and one file has no total" with scenarios {
  with_tool(() => {
    expect run_command("--in-place ./icon") == CommandResult { stderr: "./icon: {icon_savings}" }
    expect read_file("icon") == short_icon

    stderr = "shorten: bad: line 2, column 10: expected a number\n"
    expect run_command("--in-place bad") == CommandResult { exit_code: 1, stderr }
    expect read_file("bad") == "M 1 1\nM 2 2 L 3\nM 4 4\n"
  })
}

test "a file that would be respelled, but no smaller, is left as it is" with scenarios {
  with_tool(() => {
    write_file("same", "M1,2\n")
    expect run_command("--in-place same").stderr == "same: 5 -> 5 bytes, saved nothing\n"
    expect read_file("same") == "M1,2\n"
  })
}

test "--in-place exits with the highest code, and --quiet keeps the errors" with scenarios {
  with_documents(() => {
    write_file("folder/d.svg", dot)
    main_host().edit_disk(disk => { disk.free_bytes = 0 })
    refused = "shorten: bad.svg: line 1, column 22: expected a number"
    missing = "shorten: x.svg: no such file or folder"
    expect run_command("--svg --in-place -q bad.svg x.svg a.svg folder bad.svg") == CommandResult {
      exit_code: 3,
      stderr: lines([
        refused,
        missing,
        "shorten: a.svg: couldn't be saved: the disk is full",
        "shorten: folder: it's a folder",
        refused,
      ]),
    }

    expect read_file("a.svg") == square

    stderr = lines([missing, refused, "total: 0 -> 0 bytes, saved nothing"])
    expect run_command("--svg --in-place x.svg bad.svg") == CommandResult { exit_code: 2, stderr }
  })
}

test "options that don't go together touch nothing" with scenarios {
  (arguments, problem) = each(
    ("a.svg c.svg", "several files need --in-place"),
    ("a.svg c.svg --out new", "several files need --in-place"),
    ("--in-place a.svg --out new", "--in-place can't be used with --out"),
    ("--in-place a.svg --out -", "--in-place can't be used with --out"),
    ("--in-place a.svg -", "--in-place can't replace -"),
    ("--in-place", "--in-place needs a file"),
  )
  with_documents(() => {
    outcome = run_command("--svg {arguments}", input: dot)
    expect outcome.exit_code == 2 and outcome.stdout == "" and outcome.stderr.contains(problem)
    expect read_file("a.svg") == square and read_file("c.svg") == dot and read_file("new") is none
  })
}

test "whatever fails, --in-place leaves a file either shortened or as it was" with scenarios {
  // A second run doesn't touch a file that's already short, even to sync it. So a power loss may
  // still undo a first run that failed or was killed, which brings back the whole old file.
  with_documents(() => check_all_or_nothing("--svg --in-place a.svg", second_run_lasts: false))
}

test "two runs can shorten the same file at once" with scenarios {
  with_documents(
    () => check_concurrent("--svg --in-place -q a.svg", "--svg --in-place -q a.svg", busy: [
      "changed",
    ])
  )
}

test "--space-flags keeps an arc's flags apart" with scenarios {
  (input, stdout) = each(
    ("M 0,0 A 5,5 0 0 1 9,9\n", "M0 0A5 5 0 0 1 9 9\n"),
    (
      "M 0,0 a 5,5 0 1 0 -9,0.5\nM 0,0 a 2,2 0 0 1 0.5,0.5\nM 0,0 a 5,5 0 1,1 0,9\n",
      "M0 0a5 5 0 1 0-9 .5\nM0 0a2 2 0 0 1 .5.5\nM0 0a5 5 0 1 1 0 9\n",
    ),
    ("M 20,0 A 5,5 0 0 1 15,5\n", "M20 0a5 5 0 0 1-5 5\n"),
    (
      "M 10,10 A 5.00,5.00 0 0115.00,15.00 A 5,5 0 0 0 20,20\nM 10,10 L 20,10 L 20,20 Z\n",
      "M10 10a5 5 0 0 1 5 5 5 5 0 0 0 5 5\nM10 10H20V20Z\n",
    ),
  )
  with_tool(() => {
    expect run_command("--space-flags -q", input: input) == CommandResult { stdout }
  })
}

test "--space-flags is listed, has to be asked for, and works with --out" with scenarios {
  with_tool(() => {
    expect run_command("--help").stdout.contains("--space-flags")
    expect run_command("", input: "M 20,0 A 5,5 0 0 1 15,5\n").stdout == "M20 0A5 5 0 0115 5\n"
    expect run_command("--space-flags -o new", input: "M 0,0 A 5,5 0 0 1 9,9\n")
      == CommandResult { stderr: "22 -> 19 bytes, saved 3 (13.6%)\n" }
    expect read_file("new") == "M0 0A5 5 0 0 1 9 9\n"
  })
}

fn with_comment(path: Str, count: Int) -> Text {
  paths = "<path d=\"{path}\"/>\n".repeat(count)
  "<svg viewBox=\"0 0 24 24\">\n<!-- a5 5 0 019 9 -->\n{paths}</svg>\n"
}

test "--space-flags reaches each path of a document, and nothing else" with scenarios {
  count = each(1, 3)
  with_tool(() => {
    input = with_comment("M 2,12 A 10,10 0 1\n0 22,12 A 10,10 0 1&#10;0 2,9 Z", count)
    stdout = with_comment("M2 12a10 10 0 1 0 20 0A10 10 0 1 0 2 9Z", count)
    expect run_command("--svg --space-flags -q", input: input) == CommandResult { stdout }
  })
}

test "--space-flags works in place" with scenarios {
  with_tool(() => {
    write_file("a.svg", `<svg><path d="M 10,10 A 5,5 0 0 1 15,15"/></svg>`)
    expect run_command("--svg --space-flags --in-place a.svg")
      == CommandResult { stderr: "a.svg: 48 -> 43 bytes, saved 5 (10.4%)\n" }
    expect read_file("a.svg") == `<svg><path d="M10 10a5 5 0 0 1 5 5"/></svg>`
  })
}

test "--space-flags lengthens no path, and counts the arcs that it had to leave" with scenarios {
  with_tool(() => {
    tight = "M0 0a5 5 0 019 9 5 5 0 019 9h1\n"
    input = "{tight}M 0 0 a 5 5 0 019 9\n"
    stdout = "{tight}M0 0a5 5 0 0 1 9 9\n"
    stderr = "51 -> 50 bytes, saved 1 (1.9%); too little saved to space the flags of 2 arcs\n"
    expect run_command("--space-flags", input: input) == CommandResult { stdout, stderr }
    expect run_command("--space-flags -q", input: input) == CommandResult { stdout, stderr }
  })
}

test "a file that gets no smaller is only saved if --space-flags parts some flags" with scenarios {
  with_tool(() => {
    (tight, even) = (`<path d="M0 0a5 5 0 019 9"/>`, `<path d="M 0 0 a5 5 0 019 9"/>`)
    write_file("a.svg", tight)
    write_file("b.svg", even)
    stderr = lines([
      "a.svg: 28 -> 28 bytes, saved nothing; too little saved to space the flags of 1 arc",
      "b.svg: 30 -> 30 bytes, saved nothing",
      "total: 58 -> 58 bytes, saved nothing; too little saved to space the flags of 1 arc",
    ])
    expect run_command("--svg --space-flags --in-place a.svg b.svg") == CommandResult { stderr }
    expect read_file("a.svg") == tight and read_file("b.svg") == `<path d="M0 0a5 5 0 0 1 9 9"/>`

    write_file("a.svg", `<svg><path d="M 0,0 a5 5 0 019 9"/></svg>`)
    expect run_command("--svg --space-flags --in-place a.svg")
      == CommandResult { stderr: "a.svg: 41 -> 41 bytes, saved nothing\n" }
    expect read_file("a.svg") == `<svg><path d="M0 0a5 5 0 0 1 9 9"/></svg>`
  })
}

test "--quiet doesn't hide that flags stayed together" with scenarios {
  with_tool(() => {
    tight = "M0 0a5 5 0 019 9\n"
    stderr = "17 -> 17 bytes, saved nothing; too little saved to space the flags of 1 arc\n"
    expect run_command("--space-flags --quiet", input: tight)
      == CommandResult { stdout: tight, stderr }
  })
}

test "a document that animates a path is refused, and stays as it was" with scenarios {
  with_tool(() => {
    input = lines([
      `<svg><path d="M 10,10 L 20,10 L 20,20">`,
      `<animate attributeName='d' to="M 10,10 L 25,15 L 20,30"/></path></svg>`,
    ])
    problem = "line 2, column 26: the document animates a path\n"
    expect run_command("--svg", input: input)
      == CommandResult { exit_code: 1, stderr: "shorten: {problem}" }

    write_file("a.svg", input)
    expect run_command("--svg --in-place a.svg")
      == CommandResult { exit_code: 1, stderr: "shorten: a.svg: {problem}" }
    expect read_file("a.svg") == input
  })
}

test "what only looks like an animated path is shortened" with scenarios {
  with_tool(() => {
    input = lines([
      `<svg><!-- <animate attributeName="d"/> --><text>attributeName="d"</text>`,
      `<path d="M 1 1" data-attributeName="d" id='attributeName="d"'>`
        + `<animate attributeName="display"/><animate attributeName=""/></path></svg>`,
    ])
    expect run_command("--svg -q", input: input)
      == CommandResult { stdout: input.replace("M 1 1", "M1 1") }
  })
}

test "an export that has paused between two tags is refused, and stays as it was" with scenarios {
  (input, line) = each(
    ("<svg><path d=\"M 1 1\"/>\n", 2),
    ("<svg><svg><path d=\"M 1 1\"/></svg>\n<!-- </svg> -->\n", 3),
  )
  with_tool(() => {
    write_file("p.svg", input)
    problem = "line {line}, column 1: the document ends with an svg element still open"
    expect run_command("--svg --in-place p.svg")
      == CommandResult { exit_code: 1, stderr: "shorten: p.svg: {problem}\n" }
    expect read_file("p.svg") == input
  })
}

test "only svg elements have to be closed, and a spare end tag is ignored" with scenarios {
  with_tool(() => {
    input = lines([
      `<svg:svg><svg/><svg id="a/"><svgs><g><path d="M 1 1"/></svg`,
      "></svg:svg></svg><!-- <svg> -->",
    ])
    expect run_command("--svg -q", input: input)
      == CommandResult { stdout: input.replace("M 1 1", "M1 1") }
  })
}

// Also returns whether the command got as far as that file operation.
fn export_during(command: Str, operation: Int, export: Str) -> (CommandResult, Bool) {
  write_file("a.svg", square)
  (outcome, exported) = sim.pause_at_file_operation(
    operation,
    1m,
    () => run_command("--svg -q {command}"),
    _ => write_file("a.svg", export),
  )

  (outcome, exported is not none)
}

test "--out onto its input keeps a line that's added meanwhile" with scenarios {
  with_tool(() => {
    longer = "{square}\n<!-- more -->\n"
    stderr = "shorten: the output was lost: \"a.svg\": it has changed since it was read\n"
    expect export_during("--out a.svg a.svg", 8, longer).0 == CommandResult { exit_code: 3, stderr }
    expect read_file("a.svg") == longer
  })
}

test "an export that lands before --in-place has looked is the one that's shortened"
    with scenarios {
  with_tool(() => {
    expect export_during("--in-place a.svg", 1, dot) == (CommandResult {}, true)
    expect read_file("a.svg") == short_dot
  })
}

test "every command that replaces its input reports any change, until the save's last steps"
    with scenarios {
  command = each("--in-place a.svg", "--out a.svg a.svg", "--out ./a.svg a.svg")
  export = each("{square}\n", dot, "", square.replace("</svg>", "<g></g>"))
  with_tool(() => {
    var lost = 0
    for operation in 2..=30 {
      (outcome, was_exported) = export_during(command, operation, export)
      if operation == 30 { expect not was_exported }  // So no operation was left out.
      if outcome.exit_code != 0 {
        expect outcome.exit_code == 3 and outcome.stderr.contains("it has changed")
        expect read_file("a.svg") == export
      } else if read_file("a.svg") != export {
        expect read_file("a.svg") == short_square
        lost += Int(was_exported)
      }
    }

    // The new file is written, synced and renamed after the last look at the old one.
    expect lost <= 3
  })
}

// `joined` counts the arcs whose flags it can't pay to part.
table Sample   | path: Str                        | joined: Int {
  shortest     | "M1 2"                           | 0
  respelled    | "M1,2"                           | 0
  shorter      | "M 1 2"                          | 0
  apart        | "M0,0a5 5 0 0 1 9 9"             | 0
  tight        | "M0,0a5 5 0 019 9"               | 1
  a_byte_short | "M 0 0a5 5 0 019 9"              | 1
  even         | "M 0 0 a5 5 0 019 9"             | 0
  ample        | "M 0 0 a 5 5 0 019 9"            | 0
  two_arcs     | "M 0 0 a5 5 0 019 9 5 5 0 019 9" | 2
}

type Samples = List<Sample> where it.size > 0  // An empty document is refused.

test "a saved file has the flags that are printed, and any left together are always reported" (
  samples: Samples,
  is_svg: Bool,
) with scenarios {
  input = samples.map(x => if is_svg { "<path d='{x.path}'/>" } else { "{x.path}\n" }).join("")
  options = if is_svg { "--space-flags --svg" } else { "--space-flags" }
  joined = samples.sum(x => x.joined)
  with_tool(() => {
    printed = run_command(options, input: input)
    expect printed.stdout.count("019") == joined and printed.stdout.size <= input.size

    stderr = if joined > 0 { printed.stderr } else { "" }
    expect run_command("{options} -q", input: input) == CommandResult { ..printed, stderr }
    expect run_command("{options} -q -o new", input: input) == CommandResult { stderr }
    expect read_file("new") == printed.stdout

    is_better = printed.stdout.size < input.size or joined < input.count("019")
    write_file("a", input)
    write_file("b", if is_svg { dot } else { icon })
    expect run_command("{options} -q --in-place a b")
      == CommandResult { stderr: if joined > 0 { "a: {stderr}" } else { "" } }
    expect read_file("a") == if is_better { printed.stdout } else { input }

    // A second run has nothing to save, so it needs no room.
    main_host().edit_disk(disk => { disk.free_bytes = 0 })
    expect run_command("{options} --in-place a").exit_code == 0
  })
}

test "a file whose folder can't be synced is reported as replaced" with scenarios {
  command = each("--in-place a.svg", "--out a.svg a.svg")
  with_documents(() => {
    main_host().edit_disk(disk => { disk.syncs_before_failure = 1 })
    stderr = "shorten: a.svg: the file was replaced and may not have reached the disk: "
      + "the system reported an error\n"
    expect run_command("--svg {command}") == CommandResult { exit_code: 3, stderr }
    expect read_file("a.svg") == short_square
  })
}

test "whichever disk call fails, the message tells what became of the file" with scenarios {
  (command, before): (Str, Text?) = each(
    ("--in-place saved", square),
    ("--out saved saved", square),
    ("--out saved a.svg", dot),
    ("--out saved a.svg", none),
  )
  later_failures = each(0, 20)
  with_documents(() => {
    for call in 0..=60 {
      remove_file("saved")
      if before is some(text) { write_file("saved", text) }
      failing_calls = [call] + List.filled(later_failures, 0)
      main_host().edit_disk(disk => { disk.failing_calls = failing_calls })
      outcome = run_command("--svg -q {command}")
      unused = main_host().edit_disk(disk => replace(edit disk.failing_calls, []))
      if call == 60 { expect unused.size == failing_calls.size }  // So no call was left out.

      after = read_file("saved")
      if outcome.exit_code == 0 {
        expect after == short_square
      } else if outcome.stderr.contains("was replaced") {
        expect outcome.exit_code == 3 and after == short_square
      } else if outcome.stderr.contains("may have been replaced") {
        // Only a disk that goes on failing can keep the run from finding out.
        expect outcome.exit_code == 3 and later_failures > 0
        expect after == short_square or after == before
      } else {
        expect after == before
      }
    }
  })
}
