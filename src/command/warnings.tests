// The command's warnings of supports that have to hold the frame down.
import server/scenarios { CommandResult, read_file }
import ../main { run_on, with_tool }
import ../samples
import ../workshop

// The Warren truss, with its load beyond the pin.
const overhang = samples.warren
  .replace("Warren truss", "An overhang")
  .replace("A pin", "A roller")
  .replace("E roller", "D pin")
  .replace("load C", "load E")

const tied_overhang = """
  title A tied overhang
  joint A 0 0; joint B 8 0; joint C 4 3; joint D 12 3; joint E 12 9; support A pin
  support B roller; support E pin; load C 1; load D 4; member A B 100 100; member A C 100 100
  member C B 100 100; member C D 100 100; member B D 100 100; member D E 20 20 10
  """

const crane = """
  title A crane
  joint A 0 0; joint B 3 0; joint C 6 0; joint D 6 4; joint E 9 4; support C pin; support B pin
  support A pin; member A D 100 100; member B D 100 100; member C D 100 100; member D E 100 100
  member C E 100 100; load E
  """

test "a bridge that would tip off its tables gets its list or picture, and a warning"
    with scenarios {
  with_tool(() => {
    list = """
      An overhang

      #   Load  Member  Failure  Force  Strength
      1  128 N  D-I     crushed  150 N     150 N

      The frame falls at 128 N, after 1 failure.

      """
    stderr = "drops: the roller at A has to hold the frame down\n"
    expect run_on("-o out.svg", overhang) == CommandResult { stdout: list, stderr }
    drawn = read_file("out.svg") else panic("the picture was saved")
    expect run_on("-o -", overhang) == CommandResult { stdout: drawn, stderr }
  })
}

test "a pin that only pulls down after the first break is named too" with scenarios {
  with_tool(() => {
    list = """
      A tied overhang

      #     Load  Member  Failure       Force  Strength
      1  25.99 N  D-E     pulled apart   20 N      20 N
      2     75 N  B-D     crushed       100 N     100 N

      The frame falls at 75 N, after 2 failures.

      """
    expect run_on("", tied_overhang)
      == CommandResult { stdout: list, stderr: "drops: the pin at A has to hold the frame down\n" }
  })
}

test "the warnings come in the order of the joints, and not of the supports" with scenarios {
  with_tool(() => {
    list = """
      A crane

      #  Load  Member  Failure  Force  Strength
      1  80 N  C-E     crushed  100 N     100 N

      The frame falls at 80 N, after 1 failure.

      """
    stderr = """
      drops: the pin at A has to hold the frame down
      drops: the pin at B has to hold the frame down

      """
    expect run_on("", crane) == CommandResult { stdout: list, stderr }
  })
}

// The roller at A pulls down with the load, times the arm's length over the span of 100.
test "a support has to pull by over a millionth of the load" with scenarios {
  with_tool(() => {
    (arm, is_named) = each(("-0.01", false), ("0", false), ("0.0001", false), ("0.000101", true))
    shown = run_on(
      "",
      """
        joint A -100 0; joint B 0 0; joint C {arm} 10; support A roller; support B pin; load C
        member A B 1 1; member A C 1 1; member B C 1 1
        """,
    )
    expect shown.exit_code == 0
    expect shown.stderr
      == if is_named { "drops: the roller at A has to hold the frame down\n" } else { "" }
  })
}

// Rule 12, against the model's forces. Pictures are slow, so they get fewer frames.
test "just the supports that pull down are named, whatever is shown" with scenarios {
  set_time_limit(120s)
  with_tool(() => {
    (arguments, frames) = each(("", 200), ("-o out.svg", 15), ("-o -", 15))
    var warned = 0
    for seed in 0..frames {
      design = samples.random_design(u64(seed), 3)
      shown = run_on(arguments, design.description())
      expect shown.exit_code == 0 and shown.stderr == workshop.warnings(design)
      if shown.stderr != "" { warned += 1 }
    }

    expect warned >= frames / 10
  })
}

test "with a budget, only the chosen design's supports count" with scenarios {
  set_time_limit(120s)
  with_tool(() => {
    var changed = 0
    for seed in 0..100 {
      mine = samples.random_design(u64(seed), 3)
      budget = workshop.all_sticks(mine) + 30
      warnings = workshop.warnings(workshop.chosen(workshop.trials(mine, budget, 9)))
      shown = run_on("--budget {budget}", mine.description())
      expect shown.exit_code == 0 and shown.stderr == warnings
      if warnings != workshop.warnings(mine) { changed += 1 }
    }

    expect changed >= 3
  })
}
