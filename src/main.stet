// single-pass SCRIPT [-o OUT]
//
// Rewrites a Python script that loads a log and scans it many times, so that it streams the log.
import cli
import io
import printf
import system
import ./effects { Script }
import ./explain
import ./obstacles { Obstacle }
import ./planning { Planned }
import ./python { InvalidScript, Python }
import ./rewrite
import ./survey { NoLog }
import ./tree { Tree }

// Saving the new script is the only change that's made to any file.
claim never uses files except [io.read, io.is_same_file, io.save_or_print]

// Rewrites a Python script to stream its log in as few passes as possible, and explains each pass.
data Options {
  script: cli.File,
  out: cli.File?,  // save the new script here, instead of printing it
}

Options is cli.Cli { script as "SCRIPT", out as "-o --out FILE" }

table Trouble   | exit_code: u8 {
  cannot_stream | 1
  bad_input     | 2
  lost_output   | 3
}

type Failure { trouble: Trouble, message: Text }

data Rewritten { text: Text, explanation: Text }

fn rewritten(source: [u8]) -> Rewritten {
  Planned { script, survey, schedule } = planning.planned(Script.new(Tree.parse(source)))
  text = rewrite.streaming_version(script, survey, schedule)
  Python.check(text) catch e { panic("the rewrite isn't valid Python: {e.message}") }
  Rewritten { text, explanation: explain.explanation(script, survey, schedule) }
}

// The explanation keeps out of the way of a script that's printed.
fn write(options: Options, made: Rewritten) {
  io.save_or_print(options.out?.path(), add => add(made.text))
  lines = made.explanation.lines().map(line => printf.replace_control_chars(line)).join("\n")
  if options.out is none { io.print_error(lines) } else { io.write_stdout("{lines}\n") }
}

fn read_script(options: Options) -> List<u8> {
  source = io.read(options.script.path())
  if options.out is some(out) and io.is_same_file(options.script.path(), out.path()) {
    fail Failure {
      trouble: :bad_input,
      message: "{out} is the script itself, so choose another name",
    }
  }

  source
}

fn run(options: Options) {
  // The original isn't overwritten.
  claim before io.save_or_print(out, _) {
    if out is some(path) { io.is_same_file(options.script.path(), path) returned false }
  }

  // Nothing is saved unless the whole rewrite and its checks have succeeded.
  claim before io.save_or_print(_, _) {
    rewrite.streaming_version returned _ and Python.check returned _
  }

  source = read_script(options) catch io.Error(e) {
    fail Failure { trouble: :bad_input, message: "{e}" }
  }

  made = rewritten(source) catch e {
    (trouble, problem) = match e {
      InvalidScript(invalid) => (Trouble.bad_input, "isn't valid Python: {invalid.message}")
      NoLog(_) => (
        Trouble.cannot_stream,
        "can't be streamed: no code that loads a file into a list was recognized",
      )
      Obstacle(found) =>
        (Trouble.cannot_stream, "can't be streamed: line {found.line}: {found.reason}")
    }

    fail Failure { trouble, message: "{options.script} {problem}" }
  }

  write(options, made) catch e { fail Failure { trouble: :lost_output, message: "{e}" } }
}

fn main() -> u8 {
  options = cli.read<Options>("single-pass") catch e { return cli.report(e) }
  run(options) catch failure {
    return io.report(
      failure.trouble.exit_code,
      "single-pass: {system.unquoted_line(failure.message)}",
    )
  }

  0
}
