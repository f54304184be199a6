// The command, with --budget.
import server/scenarios { CommandResult, read_file }
import ../main { hook_file, run_on, with_tool }
import ../samples { hanger_with_string, roof_of_sticks, warren_of_sticks }
import ../workshop

const crossed_panel = """
  title Crossed panel
  stick 11.4 400 300 50; joint A 0 0; joint B 10 0; joint C 20 0; joint D 30 0; joint E 10 9
  joint F 20 9; support A pin; support D roller; load B; load C; member A B; member B C
  member C D; member A E; member E F; member F D; member B E; member C F; member B F; member E C
  """

const no_diagonal = """
  title No diagonal
  stick 10 100 60 25; joint A 0 0; joint B 10 0; joint C 3 4; joint D 13 4; support A pin
  support B pin; member A C; member B D 2; member C D; load C
  """

test "a budget thickens the members that break first" with scenarios {
  with_tool(() => {
    lists = """
      Warren truss of sticks

      #     Load  Member  Failure  Force  Strength
      1  773.9 N  A-F     buckled  458 N     458 N

      The frame falls at 773.9 N, after 1 failure.

      Member  Layers  Sticks     Force  Strength  Strain
      A-B          1       1   245.1 N     400 N     61%
      B-C          2       2   735.2 N     800 N     92%
      C-D          2       2   735.2 N     800 N     92%
      D-E          1       1   245.1 N     400 N     61%
      F-G          3       3  -490.2 N     900 N     54%
      G-H          4       4  -980.3 N    1200 N     82%
      H-I          3       3  -490.2 N     900 N     54%
      A-F          2       2    -458 N     458 N    100%
      F-B          2       2     458 N     800 N     57%
      B-G          2       2    -458 N     458 N    100%
      G-C          2       2     458 N     800 N     57%
      C-H          2       2     458 N     800 N     57%
      H-D          2       2    -458 N     458 N    100%
      D-I          2       2     458 N     800 N     57%
      I-E          2       2    -458 N     458 N    100%

      It uses 32 sticks, and holds 24.19 N per stick.

      """
    expect run_on("--budget 32 -o out.svg", warren_of_sticks) == CommandResult { stdout: lists }
  })
}

test "a budget keeps the strongest design, even if it leaves a stick over" with scenarios {
  with_tool(() => {
    lists = """
      Crossed panel

      #    Load  Member  Failure         Force  Strength
      1  1035 N  B-E     pulled apart    400 N     400 N
      2  1035 N  B-F     pulled apart  773.4 N     400 N

      The frame falls at 1035 N, after 2 failures.

      Member  Layers  Sticks     Force  Strength  Strain
      A-B          2       2   574.9 N     800 N     72%
      B-C          2       2   444.4 N     800 N     56%
      C-D          2       2   574.9 N     800 N     72%
      A-E          3       6  -773.4 N     900 N     86%
      E-F          3       3  -705.3 N     900 N     78%
      F-D          3       6  -773.4 N     900 N     86%
      B-E          1       1     400 N     400 N    100%
      C-F          1       1     400 N     400 N    100%
      B-F          1       2   175.5 N     400 N     44%
      E-C          1       2   175.5 N     400 N     44%

      It uses 27 sticks, and holds 38.32 N per stick.

      """
    expect run_on("--budget 28 -o out.svg", crossed_panel) == CommandResult { stdout: lists }
    expect run_on("--budget 28 --max-layers 9", crossed_panel) == CommandResult { stdout: lists }
  })
}

test "a budget passes over a typed member, and stops at nine layers" with scenarios {
  with_tool(() => {
    lists = """
      Hanger with a string

      #      Load  Member  Failure        Force  Strength
      1  51.08 lb  B-D     pulled apart    5 lb      5 lb
      2    720 lb  A-D     pulled apart  450 lb    450 lb

      The frame falls at 720 lb, after 2 failures.

      Member  Layers  Sticks    Force  Strength  Strain
      A-D          9       9  28.8 lb    450 lb      6%
      B-D          -       -     5 lb      5 lb    100%
      C-D          9       9  28.8 lb    450 lb      6%

      It uses 18 sticks, and holds 40 lb per stick.

      """
    expect run_on("--budget 100", hanger_with_string) == CommandResult { stdout: lists }
    expect run_on("--budget 100 --max-layers 9", hanger_with_string)
      == CommandResult { stdout: lists }
  })
}

test "a frame that never stands gets no layers, and only a count" with scenarios {
  with_tool(() => {
    lists = """
      No diagonal

      The frame can move freely from the start, so it holds no load.

      It uses 4 sticks.

      """
    expect run_on("--budget 20", no_diagonal) == CommandResult { stdout: lists }
  })
}

// Rule 10. The layers are copied from the cutting list, as a student would.
test "typing the chosen layers in gives the same lists and picture" (seed: u64) with scenarios {
  set_time_limit(120s)
  with_tool(() => {
    var design = samples.random_design(seed, 3)
    chosen = run_on("--budget {workshop.all_sticks(design) + 25} -o a.svg", design.description())
    expect chosen.exit_code == 0
    if chosen.stdout.cut_text("Strain\n").1 is some(rows) {
      design.layers = rows.lines()[..design.layers.size].map(row => row.words().get(1)?.to_int())
    }

    expect run_on("-o b.svg", design.description()) == chosen
    expect read_file("b.svg") == read_file("a.svg")
  })
}

test "a budget is refused for a frame with no sticks, or too many" with scenarios {
  with_tool(() => {
    expect run_on("--budget 7 -o out.svg", roof_of_sticks) == CommandResult {
      exit_code: 1,
      stderr: "drops: the frame already uses 8 sticks, which is over the budget of 7\n",
    }

    expect run_on("--budget 7 -o out.svg", each(hook_file, "stick 1 1 1 1; {hook_file}"))
      == CommandResult {
        exit_code: 1,
        stderr: "drops: a budget needs a member that's made of sticks\n",
      }

    expect read_file("out.svg") is none
    expect run_on("--budget 8", roof_of_sticks) == run_on("", roof_of_sticks)
  })
}

test "a budget is a whole number from 1 to 10000" with scenarios {
  with_tool(() => {
    bad = run_on("--budget {each("0", "10001", "-1", "8.5", "many", "")}", roof_of_sticks)
    expect bad.exit_code == 2 and bad.stdout == ""
    expect run_on("--budget 10000", roof_of_sticks).exit_code == 0
    expect run_on("--budget 1", "stick 1 1 1 1; {hook_file}; member top end").exit_code == 0
  })
}
