const triangle = """
  title Bridge #2
  unit lb  # pounds
  joint A 0 0
  joint B 8 0
  joint C 4 3

  support A pin
  support B roller
  member A B 100 40
  member A C 90 30 2
  member C B 80 20
  load C
  """

fn mistake_in(text: Str) -> Text {
  _ = read_frame(text) catch e { return e.describe() }
  "no mistake"
}

test "reads every kind of line" {
  expect read_frame(triangle) == Frame {
    title: "Bridge #2",
    unit: "lb",
    joints: [
      Joint { name: "A", at: vec2(0.0, 0.0), support: :pin },
      Joint { name: "B", at: vec2(8.0, 0.0), support: :roller },
      Joint { name: "C", at: vec2(4.0, 3.0), share: 1.0 },
    ],
    members: [
      Member { from: 0, to: 1, pull: 100.0, push: 40.0 },
      Member { from: 0, to: 2, pull: 90.0, push: 30.0, stiffness: 2.0 },
      Member { from: 2, to: 1, pull: 80.0, push: 20.0 },
    ],
  }
}

test "reads a file from Notepad" {
  expect read_frame("\u{feff}" + triangle.replace("\n", "\r\n")) == read_frame(triangle)
}

test "the load is split by its shares" {
  result = read_frame("{triangle}\njoint D 9 9\nmember C D 1 1\nload D 3")
  expect result.joints.map(joint => joint.share) == [0.0, 0.0, 0.25, 0.75]
}

test "a frame is moved until its box touches 0 0, and keeps the shape that was typed" {
  far = read_frame("""
    joint A 999999999.1 -2
    joint B 999999999.4 -1
    joint C 1e9 -5
    support A pin
    member A B 1 1
    member B C 1 1
    load B
    """)
  expect far.joints.map(joint => joint.at) == [vec2(0.0, -1.0), vec2(0.3, 0.0), vec2(0.9, -4.0)]
}

test "positions of any size can be subtracted" (a: Coordinate, b: Coordinate) {
  other = each(b, a * 0.5, a * 0.7, a * 2.0, a.nextafter(0.0))
  expect difference(a, other).is_near(a - other, a.abs() * 1e-15 + 1e-322)
}

test "a mistake in a line is named with its number" {
  (line, message) = each(
    ("beam A B", "expected title, unit, stick, joint, support, member or load"),
    (
      "member A B 5",
      "expected member JOINT JOINT PULL PUSH [STIFFNESS], or member JOINT JOINT [LAYERS] below a stick line",
    ),
    ("stick 4 100 60", "expected stick LENGTH PULL PUSH BUCKLE"),
    ("stick 0 100 60 25", "a length is from 1e-9 to 1e9, not 0"),
    ("stick 4 2e9 60 25", "a strength is from 1e-9 to 1e9, not 2e9"),
    ("stick 4 100 -1 25", "a strength is from 1e-9 to 1e9, not -1"),
    ("stick 4 100 60 1e-10", "a strength is from 1e-9 to 1e9, not 1e-10"),
    ("joint A 1 1", "there's already a joint A"),
    ("joint D 1 up", "up isn't a number"),
    ("joint D 1e10 0", "a position is from -1e9 to 1e9, not 1e10"),
    ("support C free", "a support is a pin, a roller or a slider, not free"),
    ("support C glue", "a support is a pin, a roller or a slider, not glue"),
    ("support A roller", "A already has a support"),
    ("member A Z 1 1", "there's no joint Z above this line"),
    ("member A B 0 1", "a strength is from 1e-9 to 1e9, not 0"),
    ("member A B 1 -1", "a strength is from 1e-9 to 1e9, not -1"),
    ("member A B 1 1 0", "a stiffness is from 0.001 to 1000, not 0"),
    ("load C", "C already has a load"),
    ("load A -2", "a share is from 1e-9 to 1e9, not -2"),
  )

  expect mistake_in("{triangle}\n{line}") == "line 13: {message}"
}

test "a member of sticks has one layer unless it's given more, and may be among typed members" {
  members =
    read_frame("stick 4 100 60 25\n{triangle}\nmember A B\nmember A C 9\nmember C B 2.0").members
  expect members[..3] == read_frame(triangle).members
  expect members[3..].filter_map(member => member.stack?.layers) == [1, 9, 2]
}

test "the stick comes once, above any member that uses it" {
  expect mistake_in("stick 1 1 1 1\nstick 1 1 1 1") == "line 2: there's already a stick line"
  expect mistake_in("{triangle}\nmember A B\nstick 1 1 1 1").starts_with("line 13: expected member")
}

test "a member has 1 to 9 whole layers" {
  word = each("0", "10", "-1", "2.5", "9.5", "1e99")
  expect mistake_in("{triangle}\nstick 4 100 60 25\nmember A B {word}")
    == "line 14: a member has 1 to 9 whole layers, not {word}"
}

test "a strength that's worked out to be out of range is a mistake on its member's line" {
  stick = each("8 500000001 1 1", "8 1 6e8 1e9", "2 1 1 1e-9", "1e-9 1 1 1")
  expect mistake_in("{triangle}\nstick {stick}\nmember A B 2\nnonsense")
    == "line 14: a strength is from 1e-9 to 1e9, and one of this member's wouldn't be"
}

test "a member of sticks may be as long or as short as can be typed" {
  corners = "stick 1e-9 1 1 1e9\njoint A -1e9 -1e9\njoint B 1e9 1e9\nsupport A pin\nload B"
  expect mistake_in("{corners}\nmember A B 9").starts_with("line 6: a strength is")
  expect mistake_in("{corners}\nmember A A 9") == "member A-A has both ends at the same place"
}

test "a frame that can't be tested is refused" {
  expect mistake_in("") == "the frame has no members"
  expect mistake_in(triangle.replace("support", "#")) == "the frame has no supports"
  expect mistake_in(triangle.replace("load", "#")) == "the frame has no load"
  expect mistake_in("{triangle}\njoint D 1 1") == "joint D has no members"
  expect mistake_in("{triangle}\nmember A A 1 1") == "member A-A has both ends at the same place"
  expect mistake_in("{triangle}\njoint D 1e-7 0\nmember A D 1 1")
    == "member A-D has both ends at the same place"
  expect mistake_in("{triangle}\nload B")
    == "the load on B rests on its support, so it wouldn't test the frame"
}

test "a frame that's too small to work with is refused" {
  expect mistake_in("joint A 0 1e-160\njoint B 0 0\nsupport A pin\nmember A B 1 1\nload B")
    == "member A-B has both ends at the same place"
}

test "a number that isn't finite is refused" {
  word = each("nan", "inf", "-inf", "1e999")
  line = each("joint D 0 {word}", "member A B {word} 1", "member A B 1 1 {word}", "load A {word}")
  expect mistake_in("{triangle}\n{line}").starts_with("line 13: ")
  expect mistake_in("stick {word} 1 1 1").starts_with("line 1: ")
  expect mistake_in("{triangle}\nstick 4 1 1 1\nmember A B {word}").starts_with("line 14: ")
}

type Corner = Int where 0 <= it <= 2

// A member between two of the triangle's joints. It has typed strengths if `layers` is none.
data Added { from: Corner, to: Corner, layers: Layers? } where from != to

test "just a second member of sticks between two joints is refused" (members: List<Added>) {
  var text = "stick 4 100 60 25\n{triangle}"
  for index, member in members {
    (from, to) = (["A", "B", "C"][member.from], ["A", "B", "C"][member.to])
    text += "\nmember {from} {to} {member.layers.map(layers => "{layers}") else "50 50"}"
    is_repeat = member.layers is not none and members[..index].any(earlier => {
      earlier.layers is not none and earlier.from + earlier.to == member.from + member.to
    })

    if is_repeat {
      expect mistake_in(text).starts_with("line {14 + index}: {from}-{to} repeats ")
      return
    }
  }

  expect read_frame(text).members.size == 3 + members.size
}
