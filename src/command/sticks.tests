// The command, on frames that are made of sticks.
import server/scenarios { CommandResult, read_file }
import ../main { hook_file, run_on, with_tool }
import ../samples { roof_of_sticks, warren_of_sticks }

const king_post = """
  title King post
  stick 10 100 40 40; joint A 0 0; joint B 8 0; joint C 16 0; joint D 8 6; support A pin
  support C roller; member A B; member B C; member A D; member D C 2; member B D 70 5; load D
  """

const thread = """
  title A thread
  stick 1 50 10 10; joint A 0 1; joint B 0 0; joint C 1 1; joint D 1 0; support A pin
  support C pin; load B 9999999; load D; member A B; member C D 0.000002 1
  """

test "a frame of sticks gets a cutting list" with scenarios {
  with_tool(() => {
    lists = """
      A small roof

      #    Load  Member  Failure  Force  Strength
      1  19.2 N  C-B     buckled   16 N      16 N

      The frame falls at 19.2 N, after 1 failure.

      Member  Layers  Sticks   Force  Strength  Strain
      A-B          1       2  12.8 N     100 N     13%
      A-C          2       4   -16 N     120 N     13%
      C-B          1       2   -16 N      16 N    100%

      It uses 8 sticks, and holds 2.4 N per stick.

      """
    expect run_on("-o out.svg", roof_of_sticks) == CommandResult { stdout: lists }
    expect read_file("out.svg") == run_on("-o -", roof_of_sticks).stdout
  })
}

test "a member with typed strengths is in the cutting list, and uses no sticks" with scenarios {
  with_tool(() => {
    lists = """
      King post

      #  Load  Member  Failure  Force  Strength
      1  48 N  A-D     crushed   40 N      40 N

      The frame falls at 48 N, after 1 failure.

      Member  Layers  Sticks  Force  Strength  Strain
      A-B          1       1   32 N     100 N     32%
      B-C          1       1   32 N     100 N     32%
      A-D          1       1  -40 N      40 N    100%
      D-C          2       2  -40 N      80 N     50%
      B-D          -       -    0 N      70 N      0%

      It uses 5 sticks, and holds 9.6 N per stick.

      """
    expect run_on("", king_post) == CommandResult { stdout: lists }
  })
}

test "a force that shows as 0 keeps its true strain" with scenarios {
  with_tool(() => {
    lists = """
      A thread

      #  Load  Member  Failure            Force    Strength
      1  20 N  C-D     pulled apart  0.000002 N  0.000002 N

      The frame falls at 20 N, after 1 failure.

      Member  Layers  Sticks  Force    Strength  Strain
      A-B          1       1   20 N        50 N     40%
      C-D          -       -    0 N  0.000002 N    100%

      It uses 1 stick, and holds 20 N per stick.

      """
    expect run_on("", thread) == CommandResult { stdout: lists }
  })
}

test "a stick line that no member uses changes nothing" with scenarios {
  with_tool(() => {
    arguments = each("", "-o -")
    expect run_on(arguments, "stick 4 100 60 25; {hook_file}") == run_on(arguments, hook_file)
  })
}

test "too many layers are a mistake on that line" with scenarios {
  with_tool(() => {
    expect run_on("", roof_of_sticks.replace("A C 2", "A C 10")) == CommandResult {
      exit_code: 1,
      stderr: "drops: line 9: a member has 1 to 9 whole layers, not 10\n",
    }
  })
}

test "a second member of sticks between two joints is refused, and saves no picture"
    with scenarios {
  with_tool(() => {
    (description, mistake) = each(
      ("{warren_of_sticks}member H G", "line 36: H-G"),
      ("{roof_of_sticks}; member A C", "line 12: A-C"),
    )

    options = each("", "--budget 100", "--budget 100 --max-layers 3")
    expect run_on("{options} -o out.svg", description) == CommandResult {
      exit_code: 1,
      stderr: "drops: {mistake} repeats a member of sticks, so use layers to thicken the first one\n",
    }

    expect read_file("out.svg") is none
  })
}
