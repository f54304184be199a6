// These tests run the real main on a simulated machine, and cover its input, files and exit codes.
// Those in command/ use the same helpers, for sticks, budgets, limits on layers and warnings.
import server/scenarios { CommandResult, read_file, run_command, write_file }
import ./samples

pub const hook_file =
  "title Hook; {samples.hook("50 10", top: "top", end: "end")}".replace("; ", "\n")

const hook_report = """
  Hook

  #  Load  Member   Failure       Force  Strength
  1  50 N  top-end  pulled apart   50 N      50 N

  The frame falls at 50 N, after 1 failure.

  """

const bracket = """
  title Wall bracket #2
  unit lb  # pounds
  joint A 0 3; joint B 0 0; joint C 4 3; support A pin; support B slider
  member A C 80 40; member B C 80 45; member A B 80 40; load C
  """.replace("; ", "\n")

const splice = """
  title A splice
  joint A 0 0; joint M 1 0.3333; joint B 3 1; joint C 0 -2; support A pin; support C pin
  member A M 100 100; member M B 100 100; member C B 100 100; load B
  """

pub fn with_tool(scene: fn()) {
  scenarios.run(main, autostart: false, files: [("hook", hook_file)], scene)
}

// Runs the command on a description that has "; " between its lines.
pub fn run_on(arguments: Str, description: Str) -> CommandResult {
  run_command(arguments, input: description.replace("; ", "\n"))
}

test "reads a file or standard input" with scenarios {
  with_tool(() => {
    expect run_command("hook") == CommandResult { stdout: hook_report }
    expect run_command("", input: hook_file) == run_command("hook")
  })
}

test "says what's wrong with its input" with scenarios {
  with_tool(() => {
    expect run_command("", input: "joint A")
      == CommandResult { exit_code: 1, stderr: "drops: line 1: expected joint NAME X Y\n" }
    expect run_command("x")
      == CommandResult { exit_code: 2, stderr: "drops: \"x\": no such file or folder\n" }
    write_file("binary", [u8(255)])
    expect run_command("binary")
      == CommandResult { exit_code: 1, stderr: "drops: the description isn't UTF-8 text\n" }
  })
}

test "refuses a frame that it can't work out, and saves no picture" with scenarios {
  with_tool(() => {
    lopsided = "{hook_file}\njoint tip 0 2\nmember top tip 1 1\nload tip 1e-9"
    expect run_command("-o hook.svg", input: lopsided) == CommandResult {
      exit_code: 1,
      stderr: "drops: the frame's forces can't be worked out accurately enough to balance\n",
    }

    expect read_file("hook.svg") is none
  })
}

test "a joint that's rounded off a sloping line can make a frame hold nothing" with scenarios {
  with_tool(() => {
    expect run_on("", splice) == CommandResult {
      stdout: "A splice\n\nThe frame can move freely from the start, so it holds no load.\n",
    }

    list = """
      A splice

      #     Load  Member  Failure  Force  Strength
      1  47.14 N  C-B     crushed  100 N     100 N

      The frame falls at 47.14 N, after 1 failure.

      """
    expect run_on("", splice.replace("0.3333", "0.333333"))
      == CommandResult { stdout: list, stderr: "drops: the pin at A has to hold the frame down\n" }
  })
}

test "saves the picture beside the list, or prints it alone" with scenarios {
  with_tool(() => {
    expect run_command("hook -o hook.svg") == CommandResult { stdout: hook_report }
    printed = run_command("hook --svg -").stdout
    expect printed.starts_with("<svg ") and printed.ends_with("</svg>\n")
    expect read_file("hook.svg") == printed
  })
}

test "a run that fails leaves the files as they were" with scenarios {
  with_tool(() => {
    expect run_command("hook -o hook") == CommandResult {
      exit_code: 2,
      stderr: "drops: the picture would overwrite the frame's description\n",
    }

    expect run_command("-o hook", input: hook_file) == run_command("hook -o hook")
    expect run_command("-o hook", input: "nonsense").exit_code == 1
    expect run_command("hook -o missing/hook.svg").exit_code == 3
    expect read_file("hook") == hook_file
  })
}

test "the picture replaces any other file, even one of the description's size" with scenarios {
  with_tool(() => {
    write_file("hook.svg", hook_file.replace("Hook", "Look"))
    expect run_command("hook -o hook.svg") == CommandResult { stdout: hook_report }
    expect read_file("hook.svg") == run_command("hook -o -").stdout
  })
}

test "a bracket's picture is saved, but not over its file or in a missing folder" with scenarios {
  with_tool(() => {
    list = """
      Wall bracket #2

      #   Load  Member  Failure  Force  Strength
      1  27 lb  B-C     crushed  45 lb     45 lb

      The frame falls at 27 lb, after 1 failure.

      """
    write_file("bracket.txt", bracket)
    expect run_command("bracket.txt -o out.svg") == CommandResult { stdout: list }
    expect read_file("out.svg") == run_command("bracket.txt -o -").stdout

    over = run_command("bracket.txt -o bracket.txt")
    expect over.exit_code == 2 and over.stdout == "" and over.stderr.contains("overwrite")
    expect read_file("bracket.txt") == bracket

    lost = run_command("bracket.txt -o missing/out.svg")
    expect lost.exit_code == 3 and lost.stdout == ""
  })
}
