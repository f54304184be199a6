// These tests run the real main on a simulated machine, and cover its files and exit codes. Those
// in command/ use the same helpers, for sticks, budgets, limits on layers and warnings.
import server/scenarios { CommandResult, read_file, run_command, write_file }
import ./samples

pub const hook_file =
  "title Hook; {samples.hook("50 10", top: "top", end: "end")}".replace("; ", "\n")

const hook_report = """
  Hook

  #  Load  Member   Failure       Force  Strength
  1  50 N  top-end  pulled apart   50 N      50 N

  The frame falls at 50 N, after 1 failure.

  """

pub fn with_tool(scene: fn()) {
  scenarios.run(main, autostart: false, files: [("hook", hook_file)], scene)
}

// Runs the command on a description that has "; " between its lines.
pub fn run_on(arguments: Str, description: Str) -> CommandResult {
  run_command(arguments, input: description.replace("; ", "\n"))
}

test "reads a file or standard input" with scenarios {
  with_tool(() => {
    expect run_command("hook") == CommandResult { stdout: hook_report }
    expect run_command("", input: hook_file) == run_command("hook")
  })
}

test "says what's wrong with its input" with scenarios {
  with_tool(() => {
    expect run_command("", input: "joint A")
      == CommandResult { exit_code: 1, stderr: "drops: line 1: expected joint NAME X Y\n" }
    expect run_command("x")
      == CommandResult { exit_code: 2, stderr: "drops: \"x\": no such file or folder\n" }
    write_file("binary", [u8(255)])
    expect run_command("binary")
      == CommandResult { exit_code: 1, stderr: "drops: the description isn't UTF-8 text\n" }
  })
}

test "refuses a frame that it can't work out, and saves no picture" with scenarios {
  with_tool(() => {
    lopsided = "{hook_file}\njoint tip 0 2\nmember top tip 1 1\nload tip 1e-9"
    expect run_command("-o hook.svg", input: lopsided) == CommandResult {
      exit_code: 1,
      stderr: "drops: the frame's forces can't be worked out accurately enough to balance\n",
    }

    expect read_file("hook.svg") is none
  })
}

test "saves the picture beside the list, or prints it alone" with scenarios {
  with_tool(() => {
    expect run_command("hook -o hook.svg") == CommandResult { stdout: hook_report }
    printed = run_command("hook --svg -").stdout
    expect printed.starts_with("<svg ") and printed.ends_with("</svg>\n")
    expect read_file("hook.svg") == printed
  })
}

test "a run that fails leaves the files as they were" with scenarios {
  with_tool(() => {
    expect run_command("hook -o hook") == CommandResult {
      exit_code: 2,
      stderr: "drops: the picture would overwrite the frame's description\n",
    }

    expect run_command("-o hook", input: hook_file) == run_command("hook -o hook")
    expect run_command("-o hook", input: "nonsense").exit_code == 1
    expect run_command("hook -o missing/hook.svg").exit_code == 3
    expect read_file("hook") == hook_file
  })
}

test "the picture replaces any other file, even one of the description's size" with scenarios {
  with_tool(() => {
    write_file("hook.svg", hook_file.replace("Hook", "Look"))
    expect run_command("hook -o hook.svg") == CommandResult { stdout: hook_report }
    expect read_file("hook.svg") == run_command("hook -o -").stdout
  })
}
