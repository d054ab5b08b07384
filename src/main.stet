// switches [--new ID]... [--mistake NAME] [--watch STEP]... [FILE]
//
// Plays a scenario of cable cuts and restarts on old, mixed and new switches. It exits with 1 if a
// network differs from the old one or breaks a rule, and with 2 if it can't do the job.
import cli
import io
import system
import ./election { SwitchId }
import ./lineup
import ./mistakes { Mistake }
import ./scenario
import ./side_by_side
import ./watch

// Plays a scenario on old, mixed and new switches, and compares where they settle.
data Options {
  file: cli.File?,           // the scenario, or else standard input
  chosen: List<SwitchId>,    // mix in just these new switches, and not one more at a time
  mistake: Mistake?,         // have the new switches make this mistake
  watched_steps: List<Int>,  // after the report, show this step second by second
}

Options is cli.Cli {
  file as "FILE", chosen as "--new ID", mistake as "--mistake", watched_steps as "--watch STEP"
}

type Failure { message: Text }

fn read_scenario(file: cli.File?) -> scenario.Scenario {
  bytes = io.reader_or_stdin(file?.path()).read_all() catch e { fail Failure { message: "{e}" } }
  text = bytes.utf8() else fail Failure { message: "the scenario isn't UTF-8 text" }
  scenario.parse(text) catch e { fail Failure { message: e.message } }
}

fn run(options: Options) -> u8 {
  // The exit code is the verdict, and the rules are only relaxed if a mistake was asked for.
  claim if succeeds {
    last side_by_side.run returned found and result == if found.has_passed { 0 } else { 1 }
  }

  claim before side_by_side.run(_, _, _, has_mistake) {
    has_mistake == (options.mistake is not none)
  }

  // No verdict is reached without trying the network whose switches are all new.
  claim before side_by_side.run(played, tried, _, _) {
    any mix in tried { mix.replaced == played.wiring.switches }
  }

  // Whatever is watched, the whole report comes first, on the scenario and the mixes asked for.
  claim if succeeds {
    last side_by_side.run returned found
      and last watch.run returned timelines
      and io.printed() == found.text.bytes + timelines.bytes
  }

  claim before side_by_side.run(played, tried, _, _) {
    (last read_scenario returned lesson and played == lesson)
      and last lineup.mixes(ids, chosen) returned mixes
      and ids == played.wiring.switches
      and chosen == options.chosen
      and tried == mixes
  }

  // The timelines are of the report's scenario, and so have its timers.
  claim before watch.run(shown, _, _, _) { last read_scenario returned lesson and shown == lesson }

  lesson = read_scenario(options.file)
  mixes = lineup.mixes(lesson.wiring.switches, options.chosen) catch e {
    fail Failure { message: "--new: there's no switch {e.id}" }
  }

  if options.watched_steps.first_where(step => step < 1 or step > lesson.steps.size) is some(step) {
    fail Failure { message: "--watch: there's no step {step}" }
  }

  has_mistake = options.mistake is not none
  findings = side_by_side.run(
    lesson,
    mixes,
    (id, ports) => mistakes.elect(options.mistake, id, ports),
    has_mistake,
  )
  timelines = watch.run(
    lesson,
    lineup.to_watch(mixes, options.chosen, has_mistake),
    options.watched_steps,
    (id, ports) => mistakes.elect(options.mistake, id, ports),
  )
  io.with_stdout(add => {
    add(findings.text)
    add(timelines)
  }) catch e {
    fail Failure { message: "the output is incomplete: {e}" }
  }

  if findings.has_passed { 0 } else { 1 }
}

fn main() -> u8 {
  // Once the options are read, it exits with the verdict, or with 2 if it can't give one.
  claim run called or cli.read<Options> failed _
  claim every run returned code { result == code }
  claim if run failed _ { result == 2 }

  options = cli.read<Options>("switches") catch e { return cli.report(e) }
  run(options) catch e { io.report(2, "switches: {system.unquoted_line(e.message)}") }
}
