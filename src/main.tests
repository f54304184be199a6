// These tests run the real main on a simulated machine.
import server/scenarios { CommandResult, read_file, run_command, write_file }

const hook = """
  title Hook
  joint top 0 1
  joint end 0 0
  support top pin
  member top end 50 10
  load end
  """

const hook_report = """
  Hook

  #  Load  Member   Failure       Force  Strength
  1  50 N  top-end  pulled apart   50 N      50 N

  The frame falls at 50 N, after 1 failure.

  """

fn with_tool(scene: fn()) {
  scenarios.run(main, autostart: false, files: [("hook", hook)], scene)
}

test "reads a file or standard input" with scenarios {
  with_tool(() => {
    expect run_command("hook") == CommandResult { stdout: hook_report }
    expect run_command("", input: hook) == run_command("hook")
  })
}

test "says what's wrong with its input" with scenarios {
  with_tool(() => {
    expect run_command("", input: "joint A")
      == CommandResult { exit_code: 1, stderr: "drops: line 1: expected joint NAME X Y\n" }
    expect run_command("x")
      == CommandResult { exit_code: 2, stderr: "drops: \"x\": no such file or folder\n" }
    write_file("binary", [u8(255)])
    expect run_command("binary")
      == CommandResult { exit_code: 1, stderr: "drops: the description isn't UTF-8 text\n" }
  })
}

test "refuses a frame that it can't work out, and saves no picture" with scenarios {
  with_tool(() => {
    lopsided = "{hook}\njoint tip 0 2\nmember top tip 1 1\nload tip 1e-9"
    expect run_command("-o hook.svg", input: lopsided) == CommandResult {
      exit_code: 1,
      stderr: "drops: the frame's forces can't be worked out accurately enough to balance\n",
    }

    expect read_file("hook.svg") is none
  })
}

test "saves the picture beside the list, or prints it alone" with scenarios {
  with_tool(() => {
    expect run_command("hook -o hook.svg") == CommandResult { stdout: hook_report }
    printed = run_command("hook --svg -").stdout
    expect printed.starts_with("<svg ") and printed.ends_with("</svg>\n")
    expect read_file("hook.svg") == printed
  })
}

test "a run that fails leaves the files as they were" with scenarios {
  with_tool(() => {
    expect run_command("hook -o hook") == CommandResult {
      exit_code: 2,
      stderr: "drops: the picture would overwrite the frame's description\n",
    }

    expect run_command("-o hook", input: hook) == run_command("hook -o hook")
    expect run_command("-o hook", input: "nonsense").exit_code == 1
    expect run_command("hook -o missing/hook.svg").exit_code == 3
    expect read_file("hook") == hook
  })
}

test "the picture replaces any other file, even one of the description's size" with scenarios {
  with_tool(() => {
    write_file("hook.svg", hook.replace("Hook", "Look"))
    expect run_command("hook -o hook.svg") == CommandResult { stdout: hook_report }
    expect read_file("hook.svg") == run_command("hook -o -").stdout
  })
}
