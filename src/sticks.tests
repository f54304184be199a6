import ./samples { frame_of }

fn member_of(stick: Str, length: Str, layers: Int) -> Member {
  frame_of(samples.hook_of_sticks(stick, length, layers)).members[0]
}

fn stack_of(member: Member) -> Stack { member.stack else panic("it isn't of sticks") }

test "layers multiply the stiffness and the strengths, and the buckling push by their cube" {
  (layers, pull, push, buckles) =
    each((1, 100.0, 6.25, true), (3, 300.0, 168.75, true), (4, 400.0, 240.0, false))
  member = member_of("4 100 60 25", "8", layers)
  expect member.stiffness == F64(layers) and member.pull == pull and member.push == push
  expect stack_of(member).buckles() == buckles
}

test "a member that would buckle just as it's crushed is crushed" {
  expect not stack_of(member_of("1 100 60 60", "1", 1)).buckles()
  expect not stack_of(member_of("1 100 60 59.99999997", "1", 1)).buckles()
  expect stack_of(member_of("1 100 60 59.9999999", "1", 1)).buckles()
}

test "a layer's sticks are rounded up, unless it's a whole number to one part in a billion" {
  (stick, length, count) = each(
    ("4", "5", 2),
    ("4", "7.9", 2),
    ("4", "8", 2),
    ("0.7", "2.1", 3),
    ("4", "8.000000007", 2),
    ("4", "8.000000009", 3),
    ("1e9", "2e-9", 1),
    ("0.1", "1e9", 10_000_000_000),
  )

  expect stack_of(member_of("{stick} 1 1 1e9", length, 9)).layer.sticks == count
}

test "a member is the same however far from 0 0 it's drawn" {
  far = frame_of("""
    stick 0.3 100 60 60; joint A 999999999.1 0; joint B 999999999.4 0
    support B pin; load A; member A B
    """)
  expect far.members[0] == member_of("0.3 100 60 60", "0.3", 1)
}

test "a strength that's within one part in a billion of its range is in it" {
  expect member_of("1 333333333.4 1 1", "1", 3).pull == 1e9
  expect member_of("1 1 1 1e-9", "1.0000000004", 1).push == 1e-9
}

test "only the lesser of the two pushes has to be in range" {
  expect member_of("1 1 1e9 1", "1", 2).push == 8.0
  expect member_of("1 1 1 1e9", "1", 2).push == 2.0
}
