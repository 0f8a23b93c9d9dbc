// Tests the command with --svg.

import server/scenarios { CommandResult, read_file, run_command, write_file }
import ./main { icon, lines, short_icon, with_tool }

fn picture(first: Str, second: Str) -> Text {
  """
    <?xml version="1.0"?>
    <svg viewBox="0 0 24 24">
      <path fill="#000" d="{first.trim()}"/>
      <g><path d="{second}" id="b"></path></g>
    </svg>

    """
}

test "with --svg, it shortens a whole document" with scenarios {
  with_tool(() => {
    (input, output) = (picture(icon, "M 13,3 L 5,8"), picture(short_icon, "M13 3 5 8"))
    stderr = "191 -> 158 bytes, saved 33 (17.2%)\n"
    write_file("icon.svg", input)
    expect run_command("--svg icon.svg") == CommandResult { stdout: output, stderr }
    expect run_command("--svg -q", input: input) == CommandResult { stdout: output }
    expect run_command("--svg icon.svg -o icon.svg") == CommandResult { stderr }
    expect read_file("icon.svg") == output
  })
}

test "nothing of a refused document is printed or saved" with scenarios {
  (input, problem) = each(
    (
      "<svg>\n<path d=\"M 1 1\"/>\n<path d=\"M0 0\n  L5&#10;\"/>\n</svg>\n",
      "line 4, column 10: expected a number",
    ),
    (
      "<svg>\n<path d=\"M 1 1\"/><path d=\"M 2 2",
      "line 2, column 32: the document ends inside a tag, a comment or the like",
    ),
  )
  with_tool(() => {
    expected = CommandResult { exit_code: 1, stderr: "shorten: {problem}\n" }
    expect run_command("--svg", input: input) == expected
    expect run_command("--svg -o old", input: input) == expected
    expect read_file("old") == "M0 0\n"
  })
}

test "a path of none refuses its document" with scenarios {
  with_tool(() => {
    stderr = "shorten: line 1, column 15: this character isn't part of the notation\n"
    expect run_command("--svg", input: `<svg><path d="none"/></svg>`)
      == CommandResult { exit_code: 1, stderr }
  })
}

test "a document that animates a path is refused, and stays as it was" with scenarios {
  with_tool(() => {
    input = lines([
      `<svg><path d="M 10,10 L 20,10 L 20,20">`,
      `<animate attributeName='d' to="M 10,10 L 25,15 L 20,30"/></path></svg>`,
    ])
    problem = "line 2, column 26: the document animates a path\n"
    expect run_command("--svg", input: input)
      == CommandResult { exit_code: 1, stderr: "shorten: {problem}" }

    write_file("a.svg", input)
    expect run_command("--svg --in-place a.svg")
      == CommandResult { exit_code: 1, stderr: "shorten: a.svg: {problem}" }
    expect read_file("a.svg") == input
  })
}

test "what only looks like an animated path is shortened" with scenarios {
  with_tool(() => {
    input = lines([
      `<svg><!-- <animate attributeName="d"/> --><text>attributeName="d"</text>`,
      `<path d="M 1 1" data-attributeName="d" id='attributeName="d"'>`
        + `<animate attributeName="display"/><animate attributeName=""/></path></svg>`,
    ])
    expect run_command("--svg -q", input: input)
      == CommandResult { stdout: input.replace("M 1 1", "M1 1") }
  })
}

test "an animation that spells d as a reference isn't refused" with scenarios {
  with_tool(() => {
    input = `<svg><path d="M 1 1"><set attributeName="&#100;"/></path></svg>`
    expect run_command("--svg -q", input: input)
      == CommandResult { stdout: input.replace("M 1 1", "M1 1") }
  })
}

test "an export that has paused between two tags is refused, and stays as it was" with scenarios {
  (input, line) = each(
    ("<svg><path d=\"M 1 1\"/>\n", 2),
    ("<svg><svg><path d=\"M 1 1\"/></svg>\n<!-- </svg> -->\n", 3),
  )
  with_tool(() => {
    write_file("p.svg", input)
    problem = "line {line}, column 1: the document ends with an svg element still open"
    expect run_command("--svg --in-place p.svg")
      == CommandResult { exit_code: 1, stderr: "shorten: p.svg: {problem}\n" }
    expect read_file("p.svg") == input
  })
}

test "only svg elements have to be closed, and a spare end tag is ignored" with scenarios {
  with_tool(() => {
    input = lines([
      `<svg:svg><svg/><svg id="a/"><svgs><g><path d="M 1 1"/></svg`,
      "></svg:svg></svg><!-- <svg> -->",
    ])
    expect run_command("--svg -q", input: input)
      == CommandResult { stdout: input.replace("M 1 1", "M1 1") }
  })
}
