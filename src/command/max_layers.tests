// The command, with --max-layers.
import server/scenarios { CommandResult, read_file }
import ../main { run_on, with_tool }
import ../samples { hanger_with_string, roof_of_sticks, warren_of_sticks }
import ../sticks { Layers }

const three_hangers = """
  title Three hangers
  unit lb; stick 5 50 30 10; joint A -3 4; joint B 0 4; joint C 3 4; joint D 0 0; support A pin
  support B pin; support C pin; member A D; member B D; member C D; load D
  """

const side_by_side = """
  title Side by side
  stick 4 100 60 25; joint A 0 8; joint B 0 4; joint C 0 0; support A pin
  member A B; member B C; member A C; load C
  """

test "a limit on layers holds in the lists and the picture" with scenarios {
  with_tool(() => {
    lists = """
      Warren truss of sticks

      #     Load  Member  Failure  Force  Strength
      1  710.5 N  G-H     crushed  900 N     900 N

      The frame falls at 710.5 N, after 1 failure.

      Member  Layers  Sticks     Force  Strength  Strain
      A-B          1       1     225 N     400 N     56%
      B-C          2       2     675 N     800 N     84%
      C-D          2       2     675 N     800 N     84%
      D-E          1       1     225 N     400 N     56%
      F-G          3       3    -450 N     900 N     50%
      G-H          3       3    -900 N     900 N    100%
      H-I          3       3    -450 N     900 N     50%
      A-F          2       2  -420.5 N     458 N     92%
      F-B          2       2   420.5 N     800 N     53%
      B-G          2       2  -420.5 N     458 N     92%
      G-C          2       2   420.5 N     800 N     53%
      C-H          2       2   420.5 N     800 N     53%
      H-D          2       2  -420.5 N     458 N     92%
      D-I          2       2   420.5 N     800 N     53%
      I-E          2       2  -420.5 N     458 N     92%

      It uses 31 sticks, and holds 22.92 N per stick.

      """
    expect run_on("--budget 100 --max-layers 3 -o out.svg", warren_of_sticks)
      == CommandResult { stdout: lists }
    drawn = read_file("out.svg") else panic("the picture was saved")
    expect drawn.count(": 3 layers, ") == 3
    expect drawn.count(": 2 layers, ") == 10 and drawn.count(": 1 layer, ") == 2
  })
}

test "a frame may start with a member at the limit" with scenarios {
  with_tool(() => {
    lists = """
      A small roof

      #   Load  Member  Failure  Force  Strength
      1  144 N  A-C     crushed  120 N     120 N

      The frame falls at 144 N, after 1 failure.

      Member  Layers  Sticks   Force  Strength  Strain
      A-B          1       2    96 N     100 N     96%
      A-C          2       4  -120 N     120 N    100%
      C-B          2       4  -120 N     120 N    100%

      It uses 10 sticks, and holds 14.4 N per stick.

      """
    expect run_on("--budget 100 --max-layers 2", roof_of_sticks) == CommandResult { stdout: lists }
  })
}

test "the search goes on past a member that has reached the limit" with scenarios {
  with_tool(() => {
    lists = """
      Three hangers

      #      Load  Member  Failure          Force  Strength
      1  202.4 lb  B-D     pulled apart    100 lb    100 lb
      2  202.4 lb  A-D     pulled apart  126.5 lb    100 lb

      The frame falls at 202.4 lb, after 2 failures.

      Member  Layers  Sticks   Force  Strength  Strain
      A-D          2       2   64 lb    100 lb     64%
      B-D          2       2  100 lb    100 lb    100%
      C-D          2       2   64 lb    100 lb     64%

      It uses 6 sticks, and holds 33.73 lb per stick.

      """
    expect run_on("--budget 20 --max-layers 2", three_hangers) == CommandResult { stdout: lists }
  })
}

test "a limit of one layer adds none" with scenarios {
  with_tool(() => {
    lists = """
      Hanger with a string

      #      Load  Member  Failure       Force  Strength
      1  10.12 lb  B-D     pulled apart   5 lb      5 lb
      2     80 lb  A-D     pulled apart  50 lb     50 lb

      The frame falls at 80 lb, after 2 failures.

      Member  Layers  Sticks   Force  Strength  Strain
      A-D          1       1  3.2 lb     50 lb      6%
      B-D          -       -    5 lb      5 lb    100%
      C-D          1       1  3.2 lb     50 lb      6%

      It uses 2 sticks, and holds 40 lb per stick.

      """
    expect run_on("--budget 100 --max-layers 1", hanger_with_string)
      == CommandResult { stdout: lists }
  })
}

test "the limit goes by joints, so members that lie side by side are counted apart" with scenarios {
  with_tool(() => {
    lists = """
      Side by side

      #   Load  Member  Failure       Force  Strength
      1  400 N  A-B     pulled apart  200 N     200 N
      2  400 N  A-C     pulled apart  400 N     200 N

      The frame falls at 400 N, after 2 failures.

      Member  Layers  Sticks  Force  Strength  Strain
      A-B          2       2  200 N     200 N    100%
      B-C          2       2  200 N     200 N    100%
      A-C          2       4  200 N     200 N    100%

      It uses 8 sticks, and holds 50 N per stick.

      """
    expect run_on("--budget 100 --max-layers 2", side_by_side) == CommandResult { stdout: lists }
  })
}

// Rule 11, read from the cutting list, for frames that may start over the limit.
test "no design that's shown is over the limit" (seed: u64, limit: Layers) with scenarios {
  with_tool(() => {
    design = samples.random_design(seed, min(limit + 1, 9))
    shown = run_on("--budget 10000 --max-layers {limit}", design.description())
    is_too_thick = design.layers.any(layers => (layers else 0) > limit)
    expect shown.exit_code == if is_too_thick { 1 } else { 0 }
    rows = shown.stdout.cut_text("Strain\n").1 else return
    for row in rows.lines()[..design.layers.size] {
      layers = row.words().get(1) else panic("a row has six cells")
      expect layers == "-" or (layers.to_int() is some(count) and count <= limit)
    }
  })
}

test "a frame that's already over the limit is refused, and saves no picture" with scenarios {
  with_tool(() => {
    expect run_on("--budget 100 --max-layers 1 -o out.svg", roof_of_sticks) == CommandResult {
      exit_code: 1,
      stderr: "drops: A-C already has 2 layers, which is over the limit of 1\n",
    }

    expect read_file("out.svg") is none
  })
}

test "of several members that are over the limit, the first is named" with scenarios {
  with_tool(() => {
    thick = roof_of_sticks.replace("A C 2; member C B", "A C 3; member C B 4")
    expect run_on("--budget 100 --max-layers 2", thick) == CommandResult {
      exit_code: 1,
      stderr: "drops: A-C already has 3 layers, which is over the limit of 2\n",
    }
  })
}

test "a limit on layers is a whole number from 1 to 9" with scenarios {
  with_tool(() => {
    limit = each("0", "10", "-1", "2.5", "2.0", "many", "")
    bad = run_on("{each("--budget 20", "")} --max-layers {limit}", roof_of_sticks)
    expect bad.exit_code == 2 and bad.stdout == "" and bad.stderr.contains("--max-layers")
  })
}

test "a limit on layers needs a budget" with scenarios {
  with_tool(() => {
    bad = run_on("--max-layers {each(3, 9)}", roof_of_sticks)
    expect bad.exit_code == 2 and bad.stdout == ""
    expect bad.stderr.contains("--max-layers needs --budget")
  })
}
