// These tests run the real main on a simulated machine, and so do those in answers/, which are
// about what it says of each kind of script. The scripts in test/ run what it writes.
import server/scenarios { CommandResult, check_all_or_nothing, read_file, run_command, write_file }

const report = "rows = [float(line) for line in open('log')]\nprint(sum(rows) / len(rows))\n"

fn with_tool(scene: fn()) {
  scenarios.run(main, autostart: false, files: [("report.py", report)], scene)
}

fn failure(exit_code: u8, message: Str) -> CommandResult {
  CommandResult { exit_code, stderr: "single-pass: {message}\n" }
}

pub fn expect_answer(script: Str, explanation: Str) {
  with_tool(() => {
    write_file("report.py", script)
    expect run_command("report.py -o new.py") == CommandResult { stdout: explanation }
  })
}

pub fn expect_refusal(script: Str, reason: Str) {
  with_tool(() => {
    write_file("report.py", script)
    refused = run_command("report.py -o new.py")
    expect refused.exit_code == 1 and refused.stdout == "" and refused.stderr.contains(reason)
    expect read_file("new.py") is none
  })
}

test "the new script is printed or saved" with scenarios {
  with_tool(() => {
    printed = run_command("report.py")
    expect printed.stderr.contains("has 2 scans of it. The rewrite streams it in 1 pass.")
    expect printed.stdout.contains("rows = _log = _Log(_read_rows, _guard)\n")
    expect run_command("report.py -o new.py") == CommandResult { stdout: printed.stderr }
    expect read_file("new.py") == printed.stdout
  })
}

test "the original is never overwritten" with scenarios {
  with_tool(() => {
    out = each("report.py", "./report.py")
    expect run_command("report.py -o {out}")
      == failure(2, "{out} is the script itself, so choose another name")
    expect read_file("report.py") == report
  })
}

test "nothing is written for a script that can't be read or streamed" with scenarios {
  with_tool(() => {
    write_file("broken.py", "x = (")
    write_file("plain.py", "print(1)")
    write_file("sorts.py", "{report}rows.sort()")
    expect run_command("x.py -o new.py") == failure(2, "\"x.py\": no such file or folder")
    expect run_command("broken.py -o new.py")
      == failure(2, "broken.py isn't valid Python: line 1: '(' was never closed")
    expect run_command("plain.py -o new.py") == failure(
      1,
      "plain.py can't be streamed: no code that loads a file into a list was recognized",
    )
    expect run_command("sorts.py -o new.py")
      == failure(1, "sorts.py can't be streamed: line 3: `rows.sort()` needs `rows` as a real list")
    expect read_file("new.py") is none
  })
}

test "nothing is written or explained if the output's folder is missing" with scenarios {
  with_tool(() => {
    lost = run_command("report.py -o missing/new.py")
    expect lost.exit_code == 3 and lost.stdout == "" and read_file("missing/new.py") is none
  })
}

test "a script with an unclosed bracket on its last line isn't valid" with scenarios {
  with_tool(() => {
    write_file("report.py", "{report}print(len(rows)\n")
    expect run_command("report.py -o new.py")
      == failure(2, "report.py isn't valid Python: line 3: '(' was never closed")
    expect read_file("new.py") is none
  })
}

test "whatever fails, the output is whole or absent" with scenarios {
  set_time_limit(120s)
  with_tool(() => check_all_or_nothing("report.py -o new.py"))
}
