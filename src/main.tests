// These tests run the real main on a simulated machine.
import server/scenarios { CommandResult, read_file, run_command, write_file }

const hook = """
  title Hook
  joint top 0 1
  joint end 0 0
  support top pin
  member top end 50 10
  load end
  """

const hook_report = """
  Hook

  #  Load  Member   Failure       Force  Strength
  1  50 N  top-end  pulled apart   50 N      50 N

  The frame falls at 50 N, after 1 failure.

  """

fn with_tool(scene: fn()) {
  scenarios.run(main, autostart: false, files: [("hook", hook)], scene)
}

test "reads a file or standard input" with scenarios {
  with_tool(() => {
    expect run_command("hook") == CommandResult { stdout: hook_report }
    expect run_command("", input: hook) == run_command("hook")
  })
}

test "says what's wrong with its input" with scenarios {
  with_tool(() => {
    expect run_command("", input: "joint A")
      == CommandResult { exit_code: 1, stderr: "drops: line 1: expected joint NAME X Y\n" }
    expect run_command("x")
      == CommandResult { exit_code: 2, stderr: "drops: \"x\": no such file or folder\n" }
    write_file("binary", [u8(255)])
    expect run_command("binary")
      == CommandResult { exit_code: 1, stderr: "drops: the description isn't UTF-8 text\n" }
  })
}

test "refuses a frame that it can't work out, and saves no picture" with scenarios {
  with_tool(() => {
    lopsided = "{hook}\njoint tip 0 2\nmember top tip 1 1\nload tip 1e-9"
    expect run_command("-o hook.svg", input: lopsided) == CommandResult {
      exit_code: 1,
      stderr: "drops: the frame's forces can't be worked out accurately enough to balance\n",
    }

    expect read_file("hook.svg") is none
  })
}

test "saves the picture beside the list, or prints it alone" with scenarios {
  with_tool(() => {
    expect run_command("hook -o hook.svg") == CommandResult { stdout: hook_report }
    printed = run_command("hook --svg -").stdout
    expect printed.starts_with("<svg ") and printed.ends_with("</svg>\n")
    expect read_file("hook.svg") == printed
  })
}

test "a run that fails leaves the files as they were" with scenarios {
  with_tool(() => {
    expect run_command("hook -o hook") == CommandResult {
      exit_code: 2,
      stderr: "drops: the picture would overwrite the frame's description\n",
    }

    expect run_command("-o hook", input: hook) == run_command("hook -o hook")
    expect run_command("-o hook", input: "nonsense").exit_code == 1
    expect run_command("hook -o missing/hook.svg").exit_code == 3
    expect read_file("hook") == hook
  })
}

test "the picture replaces any other file, even one of the description's size" with scenarios {
  with_tool(() => {
    write_file("hook.svg", hook.replace("Hook", "Look"))
    expect run_command("hook -o hook.svg") == CommandResult { stdout: hook_report }
    expect read_file("hook.svg") == run_command("hook -o -").stdout
  })
}

// Runs the command on a description that has "; " between its lines.
fn run_on(arguments: Str, description: Str) -> CommandResult {
  run_command(arguments, input: description.replace("; ", "\n"))
}

const small_roof = """
  title A small roof
  stick 4 100 60 25; joint A 0 0; joint B 8 0; joint C 4 3; support A pin; support B roller
  member A B; member A C 2; member C B; load C
  """

test "a frame of sticks gets a cutting list" with scenarios {
  with_tool(() => {
    lists = """
      A small roof

      #    Load  Member  Failure  Force  Strength
      1  19.2 N  C-B     buckled   16 N      16 N

      The frame falls at 19.2 N, after 1 failure.

      Member  Layers  Sticks   Force  Strength  Strain
      A-B          1       2  12.8 N     100 N     13%
      A-C          2       4   -16 N     120 N     13%
      C-B          1       2   -16 N      16 N    100%

      It uses 8 sticks, and holds 2.4 N per stick.

      """
    expect run_on("-o out.svg", small_roof) == CommandResult { stdout: lists }
    expect read_file("out.svg") == run_on("-o -", small_roof).stdout
  })
}

const king_post = """
  title King post
  stick 10 100 40 40; joint A 0 0; joint B 8 0; joint C 16 0; joint D 8 6; support A pin
  support C roller; member A B; member B C; member A D; member D C 2; member B D 70 5; load D
  """

test "a member with typed strengths is in the cutting list, and uses no sticks" with scenarios {
  with_tool(() => {
    lists = """
      King post

      #  Load  Member  Failure  Force  Strength
      1  48 N  A-D     crushed   40 N      40 N

      The frame falls at 48 N, after 1 failure.

      Member  Layers  Sticks  Force  Strength  Strain
      A-B          1       1   32 N     100 N     32%
      B-C          1       1   32 N     100 N     32%
      A-D          1       1  -40 N      40 N    100%
      D-C          2       2  -40 N      80 N     50%
      B-D          -       -    0 N      70 N      0%

      It uses 5 sticks, and holds 9.6 N per stick.

      """
    expect run_on("", king_post) == CommandResult { stdout: lists }
  })
}

test "a stick line that no member uses changes nothing" with scenarios {
  with_tool(() => {
    arguments = each("", "-o -")
    expect run_on(arguments, "stick 4 100 60 25; {hook}") == run_on(arguments, hook)
  })
}

test "too many layers are a mistake on that line" with scenarios {
  with_tool(() => {
    expect run_on("", small_roof.replace("A C 2", "A C 10")) == CommandResult {
      exit_code: 1,
      stderr: "drops: line 9: a member has 1 to 9 whole layers, not 10\n",
    }
  })
}
