// switches [FILE]
//
// Plays a scenario of cable cuts and restarts on a network of switches.
import cli
import io
import system
import ./election
import ./report
import ./scenario
import ./trial

// Plays a scenario from a file, or from standard input, on a network of switches.
data Options { file: cli.File? }

Options is cli.Cli { file as "FILE" }

type Failure { message: Text }

fn read_scenario(file: cli.File?) -> scenario.Scenario {
  bytes = io.reader_or_stdin(file?.path()).read_all() catch e { fail Failure { message: "{e}" } }
  text = bytes.utf8() else fail Failure { message: "the scenario isn't UTF-8 text" }
  scenario.parse(text) catch e { fail Failure { message: e.message } }
}

fn run(options: Options) -> u8 {
  lesson = read_scenario(options.file)
  text = report.story(lesson, trial.play(lesson, [], election.elect))
  io.with_stdout(add => add(text)) catch e {
    fail Failure { message: "the output is incomplete: {e}" }
  }

  0
}

fn main() -> u8 {
  options = cli.read<Options>("switches") catch e { return cli.report(e) }
  run(options) catch e { io.report(2, "switches: {system.unquoted_line(e.message)}") }
}
