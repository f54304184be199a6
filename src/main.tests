// These tests run the real main on a simulated machine.
import server/scenarios { CommandResult, read_file, run_command, write_file }
import ./samples { roof_of_sticks, warren_of_sticks }
import ./workshop

const hook_file = "title Hook; {samples.hook("50 10", top: "top", end: "end")}".replace("; ", "\n")

const hook_report = """
  Hook

  #  Load  Member   Failure       Force  Strength
  1  50 N  top-end  pulled apart   50 N      50 N

  The frame falls at 50 N, after 1 failure.

  """

fn with_tool(scene: fn()) {
  scenarios.run(main, autostart: false, files: [("hook", hook_file)], scene)
}

test "reads a file or standard input" with scenarios {
  with_tool(() => {
    expect run_command("hook") == CommandResult { stdout: hook_report }
    expect run_command("", input: hook_file) == run_command("hook")
  })
}

test "says what's wrong with its input" with scenarios {
  with_tool(() => {
    expect run_command("", input: "joint A")
      == CommandResult { exit_code: 1, stderr: "drops: line 1: expected joint NAME X Y\n" }
    expect run_command("x")
      == CommandResult { exit_code: 2, stderr: "drops: \"x\": no such file or folder\n" }
    write_file("binary", [u8(255)])
    expect run_command("binary")
      == CommandResult { exit_code: 1, stderr: "drops: the description isn't UTF-8 text\n" }
  })
}

test "refuses a frame that it can't work out, and saves no picture" with scenarios {
  with_tool(() => {
    lopsided = "{hook_file}\njoint tip 0 2\nmember top tip 1 1\nload tip 1e-9"
    expect run_command("-o hook.svg", input: lopsided) == CommandResult {
      exit_code: 1,
      stderr: "drops: the frame's forces can't be worked out accurately enough to balance\n",
    }

    expect read_file("hook.svg") is none
  })
}

test "saves the picture beside the list, or prints it alone" with scenarios {
  with_tool(() => {
    expect run_command("hook -o hook.svg") == CommandResult { stdout: hook_report }
    printed = run_command("hook --svg -").stdout
    expect printed.starts_with("<svg ") and printed.ends_with("</svg>\n")
    expect read_file("hook.svg") == printed
  })
}

test "a run that fails leaves the files as they were" with scenarios {
  with_tool(() => {
    expect run_command("hook -o hook") == CommandResult {
      exit_code: 2,
      stderr: "drops: the picture would overwrite the frame's description\n",
    }

    expect run_command("-o hook", input: hook_file) == run_command("hook -o hook")
    expect run_command("-o hook", input: "nonsense").exit_code == 1
    expect run_command("hook -o missing/hook.svg").exit_code == 3
    expect read_file("hook") == hook_file
  })
}

test "the picture replaces any other file, even one of the description's size" with scenarios {
  with_tool(() => {
    write_file("hook.svg", hook_file.replace("Hook", "Look"))
    expect run_command("hook -o hook.svg") == CommandResult { stdout: hook_report }
    expect read_file("hook.svg") == run_command("hook -o -").stdout
  })
}

// Runs the command on a description that has "; " between its lines.
fn run_on(arguments: Str, description: Str) -> CommandResult {
  run_command(arguments, input: description.replace("; ", "\n"))
}

test "a frame of sticks gets a cutting list" with scenarios {
  with_tool(() => {
    lists = """
      A small roof

      #    Load  Member  Failure  Force  Strength
      1  19.2 N  C-B     buckled   16 N      16 N

      The frame falls at 19.2 N, after 1 failure.

      Member  Layers  Sticks   Force  Strength  Strain
      A-B          1       2  12.8 N     100 N     13%
      A-C          2       4   -16 N     120 N     13%
      C-B          1       2   -16 N      16 N    100%

      It uses 8 sticks, and holds 2.4 N per stick.

      """
    expect run_on("-o out.svg", roof_of_sticks) == CommandResult { stdout: lists }
    expect read_file("out.svg") == run_on("-o -", roof_of_sticks).stdout
  })
}

const king_post = """
  title King post
  stick 10 100 40 40; joint A 0 0; joint B 8 0; joint C 16 0; joint D 8 6; support A pin
  support C roller; member A B; member B C; member A D; member D C 2; member B D 70 5; load D
  """

test "a member with typed strengths is in the cutting list, and uses no sticks" with scenarios {
  with_tool(() => {
    lists = """
      King post

      #  Load  Member  Failure  Force  Strength
      1  48 N  A-D     crushed   40 N      40 N

      The frame falls at 48 N, after 1 failure.

      Member  Layers  Sticks  Force  Strength  Strain
      A-B          1       1   32 N     100 N     32%
      B-C          1       1   32 N     100 N     32%
      A-D          1       1  -40 N      40 N    100%
      D-C          2       2  -40 N      80 N     50%
      B-D          -       -    0 N      70 N      0%

      It uses 5 sticks, and holds 9.6 N per stick.

      """
    expect run_on("", king_post) == CommandResult { stdout: lists }
  })
}

const thread = """
  title A thread
  stick 1 50 10 10; joint A 0 1; joint B 0 0; joint C 1 1; joint D 1 0; support A pin
  support C pin; load B 9999999; load D; member A B; member C D 0.000002 1
  """

test "a force that shows as 0 keeps its true strain" with scenarios {
  with_tool(() => {
    lists = """
      A thread

      #  Load  Member  Failure            Force    Strength
      1  20 N  C-D     pulled apart  0.000002 N  0.000002 N

      The frame falls at 20 N, after 1 failure.

      Member  Layers  Sticks  Force    Strength  Strain
      A-B          1       1   20 N        50 N     40%
      C-D          -       -    0 N  0.000002 N    100%

      It uses 1 stick, and holds 20 N per stick.

      """
    expect run_on("", thread) == CommandResult { stdout: lists }
  })
}

test "a stick line that no member uses changes nothing" with scenarios {
  with_tool(() => {
    arguments = each("", "-o -")
    expect run_on(arguments, "stick 4 100 60 25; {hook_file}") == run_on(arguments, hook_file)
  })
}

test "too many layers are a mistake on that line" with scenarios {
  with_tool(() => {
    expect run_on("", roof_of_sticks.replace("A C 2", "A C 10")) == CommandResult {
      exit_code: 1,
      stderr: "drops: line 9: a member has 1 to 9 whole layers, not 10\n",
    }
  })
}

test "a budget thickens the members that break first" with scenarios {
  with_tool(() => {
    lists = """
      Warren truss of sticks

      #     Load  Member  Failure  Force  Strength
      1  773.9 N  A-F     buckled  458 N     458 N

      The frame falls at 773.9 N, after 1 failure.

      Member  Layers  Sticks     Force  Strength  Strain
      A-B          1       1   245.1 N     400 N     61%
      B-C          2       2   735.2 N     800 N     92%
      C-D          2       2   735.2 N     800 N     92%
      D-E          1       1   245.1 N     400 N     61%
      F-G          3       3  -490.2 N     900 N     54%
      G-H          4       4  -980.3 N    1200 N     82%
      H-I          3       3  -490.2 N     900 N     54%
      A-F          2       2    -458 N     458 N    100%
      F-B          2       2     458 N     800 N     57%
      B-G          2       2    -458 N     458 N    100%
      G-C          2       2     458 N     800 N     57%
      C-H          2       2     458 N     800 N     57%
      H-D          2       2    -458 N     458 N    100%
      D-I          2       2     458 N     800 N     57%
      I-E          2       2    -458 N     458 N    100%

      It uses 32 sticks, and holds 24.19 N per stick.

      """
    expect run_on("--budget 32 -o out.svg", warren_of_sticks) == CommandResult { stdout: lists }
  })
}

const crossed_panel = """
  title Crossed panel
  stick 11.4 400 300 50; joint A 0 0; joint B 10 0; joint C 20 0; joint D 30 0; joint E 10 9
  joint F 20 9; support A pin; support D roller; load B; load C; member A B; member B C
  member C D; member A E; member E F; member F D; member B E; member C F; member B F; member E C
  """

test "a budget keeps the strongest design, even if it leaves a stick over" with scenarios {
  with_tool(() => {
    lists = """
      Crossed panel

      #    Load  Member  Failure         Force  Strength
      1  1035 N  B-E     pulled apart    400 N     400 N
      2  1035 N  B-F     pulled apart  773.4 N     400 N

      The frame falls at 1035 N, after 2 failures.

      Member  Layers  Sticks     Force  Strength  Strain
      A-B          2       2   574.9 N     800 N     72%
      B-C          2       2   444.4 N     800 N     56%
      C-D          2       2   574.9 N     800 N     72%
      A-E          3       6  -773.4 N     900 N     86%
      E-F          3       3  -705.3 N     900 N     78%
      F-D          3       6  -773.4 N     900 N     86%
      B-E          1       1     400 N     400 N    100%
      C-F          1       1     400 N     400 N    100%
      B-F          1       2   175.5 N     400 N     44%
      E-C          1       2   175.5 N     400 N     44%

      It uses 27 sticks, and holds 38.32 N per stick.

      """
    expect run_on("--budget 28 -o out.svg", crossed_panel) == CommandResult { stdout: lists }
    expect run_on("--budget 28 --max-layers 9", crossed_panel) == CommandResult { stdout: lists }
  })
}

const hanger = """
  title Hanger with a string
  unit lb; stick 5 50 30 10; joint A -3 4; joint B 0 4; joint C 3 4; joint D 0 0; support A pin
  support B pin; support C pin; member A D; member B D 5 1; member C D; load D
  """

test "a budget passes over a typed member, and stops at nine layers" with scenarios {
  with_tool(() => {
    lists = """
      Hanger with a string

      #      Load  Member  Failure        Force  Strength
      1  51.08 lb  B-D     pulled apart    5 lb      5 lb
      2    720 lb  A-D     pulled apart  450 lb    450 lb

      The frame falls at 720 lb, after 2 failures.

      Member  Layers  Sticks    Force  Strength  Strain
      A-D          9       9  28.8 lb    450 lb      6%
      B-D          -       -     5 lb      5 lb    100%
      C-D          9       9  28.8 lb    450 lb      6%

      It uses 18 sticks, and holds 40 lb per stick.

      """
    expect run_on("--budget 100", hanger) == CommandResult { stdout: lists }
    expect run_on("--budget 100 --max-layers 9", hanger) == CommandResult { stdout: lists }
  })
}

const no_diagonal = """
  title No diagonal
  stick 10 100 60 25; joint A 0 0; joint B 10 0; joint C 3 4; joint D 13 4; support A pin
  support B pin; member A C; member B D 2; member C D; load C
  """

test "a frame that never stands gets no layers, and only a count" with scenarios {
  with_tool(() => {
    lists = """
      No diagonal

      The frame can move freely from the start, so it holds no load.

      It uses 4 sticks.

      """
    expect run_on("--budget 20", no_diagonal) == CommandResult { stdout: lists }
  })
}

test "a budget is refused for a frame with no sticks, or too many" with scenarios {
  with_tool(() => {
    expect run_on("--budget 7 -o out.svg", roof_of_sticks) == CommandResult {
      exit_code: 1,
      stderr: "drops: the frame already uses 8 sticks, which is over the budget of 7\n",
    }

    expect run_on("--budget 7 -o out.svg", each(hook_file, "stick 1 1 1 1; {hook_file}"))
      == CommandResult {
        exit_code: 1,
        stderr: "drops: a budget needs a member that's made of sticks\n",
      }

    expect read_file("out.svg") is none
    expect run_on("--budget 8", roof_of_sticks) == run_on("", roof_of_sticks)
  })
}

test "a budget is a whole number from 1 to 10000" with scenarios {
  with_tool(() => {
    bad = run_on("--budget {each("0", "10001", "-1", "8.5", "many", "")}", roof_of_sticks)
    expect bad.exit_code == 2 and bad.stdout == ""
    expect run_on("--budget 10000", roof_of_sticks).exit_code == 0
    expect run_on("--budget 1", "stick 1 1 1 1; {hook_file}; member top end").exit_code == 0
  })
}

test "a limit on layers holds in the lists and the picture" with scenarios {
  with_tool(() => {
    lists = """
      Warren truss of sticks

      #     Load  Member  Failure  Force  Strength
      1  710.5 N  G-H     crushed  900 N     900 N

      The frame falls at 710.5 N, after 1 failure.

      Member  Layers  Sticks     Force  Strength  Strain
      A-B          1       1     225 N     400 N     56%
      B-C          2       2     675 N     800 N     84%
      C-D          2       2     675 N     800 N     84%
      D-E          1       1     225 N     400 N     56%
      F-G          3       3    -450 N     900 N     50%
      G-H          3       3    -900 N     900 N    100%
      H-I          3       3    -450 N     900 N     50%
      A-F          2       2  -420.5 N     458 N     92%
      F-B          2       2   420.5 N     800 N     53%
      B-G          2       2  -420.5 N     458 N     92%
      G-C          2       2   420.5 N     800 N     53%
      C-H          2       2   420.5 N     800 N     53%
      H-D          2       2  -420.5 N     458 N     92%
      D-I          2       2   420.5 N     800 N     53%
      I-E          2       2  -420.5 N     458 N     92%

      It uses 31 sticks, and holds 22.92 N per stick.

      """
    expect run_on("--budget 100 --max-layers 3 -o out.svg", warren_of_sticks)
      == CommandResult { stdout: lists }
    drawn = read_file("out.svg") else panic("the picture was saved")
    expect drawn.count(": 3 layers, ") == 3
    expect drawn.count(": 2 layers, ") == 10 and drawn.count(": 1 layer, ") == 2
  })
}

test "a frame may start with a member at the limit" with scenarios {
  with_tool(() => {
    lists = """
      A small roof

      #   Load  Member  Failure  Force  Strength
      1  144 N  A-C     crushed  120 N     120 N

      The frame falls at 144 N, after 1 failure.

      Member  Layers  Sticks   Force  Strength  Strain
      A-B          1       2    96 N     100 N     96%
      A-C          2       4  -120 N     120 N    100%
      C-B          2       4  -120 N     120 N    100%

      It uses 10 sticks, and holds 14.4 N per stick.

      """
    expect run_on("--budget 100 --max-layers 2", roof_of_sticks) == CommandResult { stdout: lists }
  })
}

const three_hangers = """
  title Three hangers
  unit lb; stick 5 50 30 10; joint A -3 4; joint B 0 4; joint C 3 4; joint D 0 0; support A pin
  support B pin; support C pin; member A D; member B D; member C D; load D
  """

test "the search goes on past a member that has reached the limit" with scenarios {
  with_tool(() => {
    lists = """
      Three hangers

      #      Load  Member  Failure          Force  Strength
      1  202.4 lb  B-D     pulled apart    100 lb    100 lb
      2  202.4 lb  A-D     pulled apart  126.5 lb    100 lb

      The frame falls at 202.4 lb, after 2 failures.

      Member  Layers  Sticks   Force  Strength  Strain
      A-D          2       2   64 lb    100 lb     64%
      B-D          2       2  100 lb    100 lb    100%
      C-D          2       2   64 lb    100 lb     64%

      It uses 6 sticks, and holds 33.73 lb per stick.

      """
    expect run_on("--budget 20 --max-layers 2", three_hangers) == CommandResult { stdout: lists }
  })
}

test "a limit of one layer adds none" with scenarios {
  with_tool(() => {
    lists = """
      Hanger with a string

      #      Load  Member  Failure       Force  Strength
      1  10.12 lb  B-D     pulled apart   5 lb      5 lb
      2     80 lb  A-D     pulled apart  50 lb     50 lb

      The frame falls at 80 lb, after 2 failures.

      Member  Layers  Sticks   Force  Strength  Strain
      A-D          1       1  3.2 lb     50 lb      6%
      B-D          -       -    5 lb      5 lb    100%
      C-D          1       1  3.2 lb     50 lb      6%

      It uses 2 sticks, and holds 40 lb per stick.

      """
    expect run_on("--budget 100 --max-layers 1", hanger) == CommandResult { stdout: lists }
  })
}

test "a frame that's already over the limit is refused, and saves no picture" with scenarios {
  with_tool(() => {
    expect run_on("--budget 100 --max-layers 1 -o out.svg", roof_of_sticks) == CommandResult {
      exit_code: 1,
      stderr: "drops: A-C already has 2 layers, which is over the limit of 1\n",
    }

    expect read_file("out.svg") is none
  })
}

test "a limit on layers is a whole number from 1 to 9" with scenarios {
  with_tool(() => {
    limit = each("0", "10", "-1", "2.5", "2.0", "many", "")
    bad = run_on("{each("--budget 20", "")} --max-layers {limit}", roof_of_sticks)
    expect bad.exit_code == 2 and bad.stdout == "" and bad.stderr.contains("--max-layers")
  })
}

test "a limit on layers needs a budget" with scenarios {
  with_tool(() => {
    bad = run_on("--max-layers {each(3, 9)}", roof_of_sticks)
    expect bad.exit_code == 2 and bad.stdout == ""
    expect bad.stderr.contains("--max-layers needs --budget")
  })
}

// Rule 10. The layers are copied from the cutting list, as a student would.
test "typing the chosen layers in gives the same lists and picture" (seed: u64) with scenarios {
  set_time_limit(120s)
  with_tool(() => {
    var design = samples.random_design(seed, 3)
    chosen = run_on("--budget {workshop.all_sticks(design) + 25} -o a.svg", design.description())
    expect chosen.exit_code == 0
    if chosen.stdout.cut_text("Strain\n").1 is some(rows) {
      design.layers = rows.lines()[..design.layers.size].map(row => row.words().get(1)?.to_int())
    }

    expect run_on("-o b.svg", design.description()) == chosen
    expect read_file("b.svg") == read_file("a.svg")
  })
}

// Rule 11, read from the cutting list, for frames that may start over the limit.
test "no design that's shown is over the limit" (seed: u64, limit: Layers) with scenarios {
  with_tool(() => {
    design = samples.random_design(seed, min(limit + 1, 9))
    shown = run_on("--budget 10000 --max-layers {limit}", design.description())
    is_too_thick = design.layers.any(layers => (layers else 0) > limit)
    expect shown.exit_code == if is_too_thick { 1 } else { 0 }
    rows = shown.stdout.cut_text("Strain\n").1 else return
    for row in rows.lines()[..design.layers.size] {
      layers = row.words().get(1) else panic("a row has six cells")
      expect layers == "-" or (layers.to_int() is some(count) and count <= limit)
    }
  })
}

// The Warren truss, with its load beyond the pin.
const overhang = samples.warren
  .replace("Warren truss", "An overhang")
  .replace("A pin", "A roller")
  .replace("E roller", "D pin")
  .replace("load C", "load E")

test "a bridge that would tip off its tables gets its list or picture, and a warning"
    with scenarios {
  with_tool(() => {
    list = """
      An overhang

      #   Load  Member  Failure  Force  Strength
      1  128 N  D-I     crushed  150 N     150 N

      The frame falls at 128 N, after 1 failure.

      """
    stderr = "drops: the roller at A has to hold the frame down\n"
    expect run_on("-o out.svg", overhang) == CommandResult { stdout: list, stderr }
    drawn = read_file("out.svg") else panic("the picture was saved")
    expect run_on("-o -", overhang) == CommandResult { stdout: drawn, stderr }
  })
}

const tied_overhang = """
  title A tied overhang
  joint A 0 0; joint B 8 0; joint C 4 3; joint D 12 3; joint E 12 9; support A pin
  support B roller; support E pin; load C 1; load D 4; member A B 100 100; member A C 100 100
  member C B 100 100; member C D 100 100; member B D 100 100; member D E 20 20 10
  """

test "a pin that only pulls down after the first break is named too" with scenarios {
  with_tool(() => {
    list = """
      A tied overhang

      #     Load  Member  Failure       Force  Strength
      1  25.99 N  D-E     pulled apart   20 N      20 N
      2     75 N  B-D     crushed       100 N     100 N

      The frame falls at 75 N, after 2 failures.

      """
    expect run_on("", tied_overhang)
      == CommandResult { stdout: list, stderr: "drops: the pin at A has to hold the frame down\n" }
  })
}

// Rule 12, against the model's forces. Pictures are slow, so they get fewer frames.
test "just the supports that pull down are named, whatever is shown" with scenarios {
  set_time_limit(120s)
  with_tool(() => {
    (arguments, frames) = each(("", 200), ("-o out.svg", 15), ("-o -", 15))
    var warned = 0
    for seed in 0..frames {
      design = samples.random_design(u64(seed), 3)
      shown = run_on(arguments, design.description())
      expect shown.exit_code == 0 and shown.stderr == workshop.warnings(design)
      if shown.stderr != "" { warned += 1 }
    }

    expect warned >= frames / 10
  })
}

test "with a budget, only the chosen design's supports count" with scenarios {
  set_time_limit(120s)
  with_tool(() => {
    var changed = 0
    for seed in 0..100 {
      mine = samples.random_design(u64(seed), 3)
      budget = workshop.all_sticks(mine) + 30
      warnings = workshop.warnings(workshop.chosen(workshop.trials(mine, budget, 9)))
      shown = run_on("--budget {budget}", mine.description())
      expect shown.exit_code == 0 and shown.stderr == warnings
      if warnings != workshop.warnings(mine) { changed += 1 }
    }

    expect changed >= 3
  })
}

// The roller at A pulls down with the load, times the arm's length over the span of 100.
test "a support has to pull by over a millionth of the load" with scenarios {
  with_tool(() => {
    (arm, is_named) = each(("-0.01", false), ("0", false), ("0.0001", false), ("0.000101", true))
    shown = run_on(
      "",
      """
        joint A -100 0; joint B 0 0; joint C {arm} 10; support A roller; support B pin; load C
        member A B 1 1; member A C 1 1; member B C 1 1
        """,
    )
    expect shown.exit_code == 0
    expect shown.stderr
      == if is_named { "drops: the roller at A has to hold the frame down\n" } else { "" }
  })
}

test "a second member of sticks between two joints is refused, and saves no picture"
    with scenarios {
  with_tool(() => {
    (description, mistake) = each(
      ("{warren_of_sticks}member H G", "line 36: H-G"),
      ("{roof_of_sticks}; member A C", "line 12: A-C"),
    )

    options = each("", "--budget 100", "--budget 100 --max-layers 3")
    expect run_on("{options} -o out.svg", description) == CommandResult {
      exit_code: 1,
      stderr: "drops: {mistake} repeats a member of sticks, so use layers to thicken the first one\n",
    }

    expect read_file("out.svg") is none
  })
}
