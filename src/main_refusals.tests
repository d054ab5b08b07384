// The scenarios and options that the command refuses.
import server/scenarios { CommandResult, run_command }
import ./main { with_tool }
import ./samples { pair }

fn refused(message: Str) -> CommandResult {
  CommandResult { exit_code: 2, stderr: "switches: {message}\n" }
}

test "a scenario that can't be read is refused" with scenarios {
  with_tool(() => {
    expect run_command("x") == refused("\"x\": no such file or folder")
    expect run_command("", input: "") == refused("there are no switches")
    expect run_command("", input: "switch 1\nrestart 2") == refused("line 2: there's no switch 2")
    scenarios.write_file("latin", [u8(0xe9)])
    expect run_command("latin") == refused("the scenario isn't UTF-8 text")
  })
}

test "a message's line number counts each LF, CR LF and CR" with scenarios {
  with_tool(() => {
    expect run_command("", input: "switch 1 2\r\n# a pair\rcable 1:1 2:1\n\rcut 1:9\r")
      == refused("line 5: port 1:9 has no cable")
  })
}

test "a timer that can't be accepted gives its line, and no report" with scenarios {
  with_tool(() => {
    expect run_command("", input: "switch 1 2\ncable 1:1 2:1\nmax-age 5")
      == refused("line 3: expected seconds from 6 to 40, but found \"5\"")
    expect run_command("", input: "switch 1 2\nforward-delay 10\ncable 1:1 2:1\nforward-delay 10")
      == refused("line 4: forward-delay is already set")
    expect run_command(
      "",
      input: "switch 1 2\nforward-delay 10\ncable 1:1 2:1\ncut 1:1\nmax-age 10",
    ) == refused("line 5: max-age has to come before the first event")
  })
}

test "a switch that the scenario doesn't have can't be new" with scenarios {
  with_tool(() => {
    expect run_command("square.net --new 5") == refused("--new: there's no switch 5")
    expect run_command("--new 2 --new 9", input: "switch 1 2\ncable 1:1 2:1\n")
      == refused("--new: there's no switch 9")
  })
}

test "a step that the scenario doesn't have can't be watched" with scenarios {
  with_tool(() => {
    input = "{pair}\nrestart 1"
    expect run_command("--watch 1 --watch 3", input: input) == refused("--watch: there's no step 3")
    expect run_command("--watch 0", input: input) == refused("--watch: there's no step 0")
    for step in ["-1", "one", "1.5", "99999999999999999999", ""] {
      result = run_command("--watch {step}", input: input)
      expect result.exit_code == 2 and result.stdout == ""
      expect result.stderr.lines()[0].contains("--watch")
    }
  })
}
