// Tests --out and --in-place: plain saves, then exports during a run, then crashes and disk errors.

import sim
import server/scenarios { CommandResult, check_all_or_nothing, check_concurrent, main_host }
import server/scenarios { read_file, remove_file, run_command, write_file }
import ./main { broken, dot, icon_savings, short_dot, short_icon, short_square, square }
import ./main { lines, with_documents, with_tool }

// Also returns whether the command got as far as that file operation.
fn export_during(command: Str, operation: Int, export: Str) -> (CommandResult, Bool) {
  write_file("a.svg", square)
  (outcome, exported) = sim.pause_at_file_operation(
    operation,
    1m,
    () => run_command("--svg -q {command}"),
    _ => write_file("a.svg", export),
  )

  (outcome, exported is not none)
}

test "it can save the result, even over its input" with scenarios {
  with_tool(() => {
    expect run_command("icon -o icon") == CommandResult { stderr: icon_savings }
    expect read_file("icon") == short_icon
  })
}

test "--in-place replaces each file, and goes on past a refused one" with scenarios {
  with_documents(() => {
    stderr = lines([
      "a.svg: 48 -> 36 bytes, saved 12 (25.0%)",
      "shorten: bad.svg: line 1, column 22: expected a number",
      "c.svg: 34 -> 28 bytes, saved 6 (17.6%)",
      "total: 82 -> 64 bytes, saved 18 (21.9%)",
    ])
    expect run_command("--svg --in-place a.svg bad.svg c.svg")
      == CommandResult { exit_code: 1, stderr }
    expect read_file("a.svg") == short_square and read_file("c.svg") == short_dot
    expect read_file("bad.svg") == broken

    // Files that get no smaller aren't written, so even a full disk doesn't matter.
    main_host().edit_disk(disk => { disk.free_bytes = 0 })
    again = lines([
      "a.svg: 36 -> 36 bytes, saved nothing",
      "c.svg: 28 -> 28 bytes, saved nothing",
      "total: 64 -> 64 bytes, saved nothing",
    ])
    expect run_command("--svg --in-place a.svg c.svg") == CommandResult { stderr: again }
  })
}

test "--in-place works on lines too, and one file has no total" with scenarios {
  with_tool(() => {
    expect run_command("--in-place ./icon") == CommandResult { stderr: "./icon: {icon_savings}" }
    expect read_file("icon") == short_icon

    stderr = "shorten: bad: line 2, column 10: expected a number\n"
    expect run_command("--in-place bad") == CommandResult { exit_code: 1, stderr }
    expect read_file("bad") == "M 1 1\nM 2 2 L 3\nM 4 4\n"
  })
}

test "a file that would be respelled, but no smaller, is left as it is" with scenarios {
  with_tool(() => {
    write_file("same", "M1,2\n")
    expect run_command("--in-place same").stderr == "same: 5 -> 5 bytes, saved nothing\n"
    expect read_file("same") == "M1,2\n"
  })
}

test "--in-place exits with the highest code, and --quiet keeps the errors" with scenarios {
  with_documents(() => {
    write_file("folder/d.svg", dot)
    main_host().edit_disk(disk => { disk.free_bytes = 0 })
    refused = "shorten: bad.svg: line 1, column 22: expected a number"
    missing = "shorten: x.svg: no such file or folder"
    expect run_command("--svg --in-place -q bad.svg x.svg a.svg folder bad.svg") == CommandResult {
      exit_code: 3,
      stderr: lines([
        refused,
        missing,
        "shorten: a.svg: couldn't be saved: the disk is full",
        "shorten: folder: it's a folder",
        refused,
      ]),
    }

    expect read_file("a.svg") == square

    stderr = lines([missing, refused, "total: 0 -> 0 bytes, saved nothing"])
    expect run_command("--svg --in-place x.svg bad.svg") == CommandResult { exit_code: 2, stderr }
  })
}

test "a refused or missing input changes no file, and isn't in the total" with scenarios {
  with_tool(() => {
    write_file("bad", "M 1 1\nM 2\n")
    write_file("a", "M 1 1\n")
    write_file("old", "M 7 7\n")
    problem = "line 2, column 4: expected a number"
    stderr = lines([
      "shorten: bad: {problem}",
      "shorten: missing: no such file or folder",
      "a: 6 -> 5 bytes, saved 1 (16.6%)",
      "total: 6 -> 5 bytes, saved 1 (16.6%)",
    ])
    expect run_command("--in-place bad missing a") == CommandResult { exit_code: 2, stderr }
    expect run_command("bad --out old")
      == CommandResult { exit_code: 1, stderr: "shorten: {problem}\n" }
    expect run_command("old")
      == CommandResult { stdout: "M7 7\n", stderr: "6 -> 5 bytes, saved 1 (16.6%)\n" }
    expect read_file("bad") == "M 1 1\nM 2\n" and read_file("old") == "M 7 7\n"
    expect read_file("a") == "M1 1\n"
  })
}

test "an export that lands before --in-place has looked is the one that's shortened"
    with scenarios {
  with_tool(() => {
    expect export_during("--in-place a.svg", 1, dot) == (CommandResult {}, true)
    expect read_file("a.svg") == short_dot
  })
}

test "--out onto its input keeps a line that's added meanwhile" with scenarios {
  with_tool(() => {
    longer = "{square}\n<!-- more -->\n"
    stderr = "shorten: the output was lost: \"a.svg\": it has changed since it was read\n"
    expect export_during("--out a.svg a.svg", 8, longer).0 == CommandResult { exit_code: 3, stderr }
    expect read_file("a.svg") == longer
  })
}

test "every command that replaces its input reports any change, until the save's last steps"
    with scenarios {
  command = each("--in-place a.svg", "--out a.svg a.svg", "--out ./a.svg a.svg")
  export = each("{square}\n", dot, "", square.replace("</svg>", "<g></g>"))
  with_tool(() => {
    var lost = 0
    for operation in 2..=30 {
      (outcome, was_exported) = export_during(command, operation, export)
      if operation == 30 { expect not was_exported }  // So no operation was left out.
      if outcome.exit_code != 0 {
        expect outcome.exit_code == 3 and outcome.stderr.contains("it has changed")
        expect read_file("a.svg") == export
      } else if read_file("a.svg") != export {
        expect read_file("a.svg") == short_square
        lost += Int(was_exported)
      }
    }

    // The new file is written, synced and renamed after the last look at the old one.
    expect lost <= 3
  })
}

test "two runs can shorten the same file at once" with scenarios {
  with_documents(
    () => check_concurrent("--svg --in-place -q a.svg", "--svg --in-place -q a.svg", busy: [
      "changed",
    ])
  )
}

test "whatever fails, a file is either shortened or left as it was" with scenarios {
  with_tool(() => check_all_or_nothing("icon -o icon"))
}

test "whatever fails, --in-place leaves a file either shortened or as it was" with scenarios {
  // A second run doesn't touch a file that's already short, even to sync it. So a power loss may
  // still undo a first run that failed or was killed, which brings back the whole old file.
  with_documents(() => check_all_or_nothing("--svg --in-place a.svg", second_run_lasts: false))
}

test "a file whose folder can't be synced is reported as replaced" with scenarios {
  command = each("--in-place a.svg", "--out a.svg a.svg")
  with_documents(() => {
    main_host().edit_disk(disk => { disk.syncs_before_failure = 1 })
    stderr = "shorten: a.svg: the file was replaced and may not have reached the disk: "
      + "the system reported an error\n"
    expect run_command("--svg {command}") == CommandResult { exit_code: 3, stderr }
    expect read_file("a.svg") == short_square
  })
}

test "whichever disk call fails, the message tells what became of the file" with scenarios {
  (command, before): (Str, Text?) = each(
    ("--in-place saved", square),
    ("--out saved saved", square),
    ("--out saved a.svg", dot),
    ("--out saved a.svg", none),
  )
  later_failures = each(0, 20)
  with_documents(() => {
    for call in 0..=60 {
      remove_file("saved")
      if before is some(text) { write_file("saved", text) }
      failing_calls = [call] + List.filled(later_failures, 0)
      main_host().edit_disk(disk => { disk.failing_calls = failing_calls })
      outcome = run_command("--svg -q {command}")
      unused = main_host().edit_disk(disk => replace(edit disk.failing_calls, []))
      if call == 60 { expect unused.size == failing_calls.size }  // So no call was left out.

      after = read_file("saved")
      if outcome.exit_code == 0 {
        expect after == short_square
      } else if outcome.stderr.contains("was replaced") {
        expect outcome.exit_code == 3 and after == short_square
      } else if outcome.stderr.contains("may have been replaced") {
        // Only a disk that goes on failing can keep the run from finding out.
        expect outcome.exit_code == 3 and later_failures > 0
        expect after == short_square or after == before
      } else {
        expect after == before
      }
    }
  })
}
