// Tests the command with --space-flags.

import server/scenarios { CommandResult, main_host, read_file, run_command, write_file }
import ./main { dot, icon, lines, with_tool }

fn with_comment(path: Str, count: Int) -> Text {
  paths = "<path d=\"{path}\"/>\n".repeat(count)
  "<svg viewBox=\"0 0 24 24\">\n<!-- a5 5 0 019 9 -->\n{paths}</svg>\n"
}

// `joined` counts the arcs whose flags it can't pay to part.
table Sample   | path: Str                        | joined: Int {
  shortest     | "M1 2"                           | 0
  respelled    | "M1,2"                           | 0
  shorter      | "M 1 2"                          | 0
  apart        | "M0,0a5 5 0 0 1 9 9"             | 0
  tight        | "M0,0a5 5 0 019 9"               | 1
  a_byte_short | "M 0 0a5 5 0 019 9"              | 1
  even         | "M 0 0 a5 5 0 019 9"             | 0
  ample        | "M 0 0 a 5 5 0 019 9"            | 0
  two_arcs     | "M 0 0 a5 5 0 019 9 5 5 0 019 9" | 2
}

type Samples = List<Sample> where it.size > 0  // An empty document is refused.

test "--space-flags keeps an arc's flags apart" with scenarios {
  (input, stdout) = each(
    ("M 0,0 A 5,5 0 0 1 9,9\n", "M0 0A5 5 0 0 1 9 9\n"),
    (
      "M 0,0 a 5,5 0 1 0 -9,0.5\nM 0,0 a 2,2 0 0 1 0.5,0.5\nM 0,0 a 5,5 0 1,1 0,9\n",
      "M0 0a5 5 0 1 0-9 .5\nM0 0a2 2 0 0 1 .5.5\nM0 0a5 5 0 1 1 0 9\n",
    ),
    ("M 20,0 A 5,5 0 0 1 15,5\n", "M20 0a5 5 0 0 1-5 5\n"),
    (
      "M 10,10 A 5.00,5.00 0 0115.00,15.00 A 5,5 0 0 0 20,20\nM 10,10 L 20,10 L 20,20 Z\n",
      "M10 10a5 5 0 0 1 5 5 5 5 0 0 0 5 5\nM10 10H20V20Z\n",
    ),
  )
  with_tool(() => {
    expect run_command("--space-flags -q", input: input) == CommandResult { stdout }
  })
}

test "--space-flags is listed, has to be asked for, and works with --out" with scenarios {
  with_tool(() => {
    expect run_command("--help").stdout.contains("--space-flags")
    expect run_command("", input: "M 20,0 A 5,5 0 0 1 15,5\n").stdout == "M20 0A5 5 0 0115 5\n"
    expect run_command("--space-flags -o new", input: "M 0,0 A 5,5 0 0 1 9,9\n")
      == CommandResult { stderr: "22 -> 19 bytes, saved 3 (13.6%)\n" }
    expect read_file("new") == "M0 0A5 5 0 0 1 9 9\n"
  })
}

test "--space-flags reaches each path of a document, and nothing else" with scenarios {
  count = each(1, 3)
  with_tool(() => {
    input = with_comment("M 2,12 A 10,10 0 1\n0 22,12 A 10,10 0 1&#10;0 2,9 Z", count)
    stdout = with_comment("M2 12a10 10 0 1 0 20 0A10 10 0 1 0 2 9Z", count)
    expect run_command("--svg --space-flags -q", input: input) == CommandResult { stdout }
  })
}

test "--space-flags lengthens no path, and counts the arcs that it had to leave" with scenarios {
  with_tool(() => {
    tight = "M0 0a5 5 0 019 9 5 5 0 019 9h1\n"
    input = "{tight}M 0 0 a 5 5 0 019 9\n"
    stdout = "{tight}M0 0a5 5 0 0 1 9 9\n"
    stderr = "51 -> 50 bytes, saved 1 (1.9%); too little saved to space the flags of 2 arcs\n"
    expect run_command("--space-flags", input: input) == CommandResult { stdout, stderr }
    expect run_command("--space-flags -q", input: input) == CommandResult { stdout, stderr }
  })
}

test "--space-flags doesn't spend one path's saving on the next" with scenarios {
  with_tool(() => {
    stderr = "41 -> 36 bytes, saved 5 (12.1%); too little saved to space the flags of 1 arc\n"
    expect run_command("--space-flags", input: "M 0.0 0.0 a 5 5 0 019 9\nM0 0a5 5 0 019 9\n")
      == CommandResult { stdout: "M0 0a5 5 0 0 1 9 9\nM0 0a5 5 0 019 9\n", stderr }
  })
}

test "--quiet doesn't hide that flags stayed together" with scenarios {
  with_tool(() => {
    tight = "M0 0a5 5 0 019 9\n"
    stderr = "17 -> 17 bytes, saved nothing; too little saved to space the flags of 1 arc\n"
    expect run_command("--space-flags --quiet", input: tight)
      == CommandResult { stdout: tight, stderr }
  })
}

test "--space-flags works in place" with scenarios {
  with_tool(() => {
    write_file("a.svg", `<svg><path d="M 10,10 A 5,5 0 0 1 15,15"/></svg>`)
    expect run_command("--svg --space-flags --in-place a.svg")
      == CommandResult { stderr: "a.svg: 48 -> 43 bytes, saved 5 (10.4%)\n" }
    expect read_file("a.svg") == `<svg><path d="M10 10a5 5 0 0 1 5 5"/></svg>`
  })
}

test "a file that gets no smaller is only saved if --space-flags parts some flags" with scenarios {
  with_tool(() => {
    (tight, even) = (`<path d="M0 0a5 5 0 019 9"/>`, `<path d="M 0 0 a5 5 0 019 9"/>`)
    write_file("a.svg", tight)
    write_file("b.svg", even)
    stderr = lines([
      "a.svg: 28 -> 28 bytes, saved nothing; too little saved to space the flags of 1 arc",
      "b.svg: 30 -> 30 bytes, saved nothing",
      "total: 58 -> 58 bytes, saved nothing; too little saved to space the flags of 1 arc",
    ])
    expect run_command("--svg --space-flags --in-place a.svg b.svg") == CommandResult { stderr }
    expect read_file("a.svg") == tight and read_file("b.svg") == `<path d="M0 0a5 5 0 0 1 9 9"/>`

    write_file("a.svg", `<svg><path d="M 0,0 a5 5 0 019 9"/></svg>`)
    expect run_command("--svg --space-flags --in-place a.svg")
      == CommandResult { stderr: "a.svg: 41 -> 41 bytes, saved nothing\n" }
    expect read_file("a.svg") == `<svg><path d="M0 0a5 5 0 0 1 9 9"/></svg>`
  })
}

test "a saved file has the flags that are printed, and any left together are always reported" (
  samples: Samples,
  is_svg: Bool,
) with scenarios {
  input = samples.map(x => if is_svg { "<path d='{x.path}'/>" } else { "{x.path}\n" }).join("")
  options = if is_svg { "--space-flags --svg" } else { "--space-flags" }
  joined = samples.sum(x => x.joined)
  with_tool(() => {
    printed = run_command(options, input: input)
    expect printed.stdout.count("019") == joined and printed.stdout.size <= input.size

    stderr = if joined > 0 { printed.stderr } else { "" }
    expect run_command("{options} -q", input: input) == CommandResult { ..printed, stderr }
    expect run_command("{options} -q -o new", input: input) == CommandResult { stderr }
    expect read_file("new") == printed.stdout

    is_better = printed.stdout.size < input.size or joined < input.count("019")
    write_file("a", input)
    write_file("b", if is_svg { dot } else { icon })
    expect run_command("{options} -q --in-place a b")
      == CommandResult { stderr: if joined > 0 { "a: {stderr}" } else { "" } }
    expect read_file("a") == if is_better { printed.stdout } else { input }

    // A second run has nothing to save, so it needs no room.
    main_host().edit_disk(disk => { disk.free_bytes = 0 })
    expect run_command("{options} --in-place a").exit_code == 0
  })
}
