import ./samples { frame_of }

fn solve_without(frame: Frame, broken: [Int]) -> Solution? {
  solve(frame, List.filled_by(frame.members.size, i => broken.has(i)))
}

fn expect_forces(frame: Frame, broken: [Int], load: F64, expected: [F64]) {
  solution = solve_without(frame, broken) else panic("the frame should stand")
  expect solution.forces.map(force => (force * load).round_to(9)) == expected
}

test "a roof's forces follow from balance" {
  expect_forces(samples.roof(), [], 6.0, [4.0, -5.0, -5.0])
}

test "spare members share the load, and take over from a broken one" {
  fan = samples.fan(1.0, 1.0, 1.0)
  expect_forces(fan, [], 253.0, [80.0, 125.0, 80.0])
  expect_forces(fan, [1], 8.0, [5.0, 0.0, 5.0])
  expect_forces(fan, [0], 8.0, [0.0, 8.0, 0.0])
}

test "a member that's three times as stiff takes three times the force" {
  pair =
    frame_of("joint A 0 1; joint B 0 0; support A pin; load B; member A B 1 1; member A B 1 1 3")
  expect_forces(pair, [], 4.0, [1.0, 3.0])
}

test "a slider holds a bracket off the wall, but not up" {
  bracket = frame_of("""
    joint A 0 3; joint B 0 0; joint C 4 3; support A pin; support B slider; load C
    member A C 1 1; member B C 1 1; member A B 1 1
    """)
  expect_forces(bracket, [], 3.0, [4.0, -5.0, 3.0])
  expect solve_without(bracket, [2]) is none
}

test "a roof needs every member" { expect solve_without(samples.roof(), [each(0..3)]) is none }

test "a straight line can't hold a load across it" {
  line = frame_of("""
    joint A 0 0; joint B 0.1 0.7; joint C 0.3 2.1; support A pin; support C pin; load B
    member A B 1 1; member B C 1 1
    """)
  expect solve_without(line, []) is none
}

test "the loaded joint sags straight down" {
  solution = solve_without(samples.fan(1.0, 1.0, 1.0), []) else panic("the fan should stand")
  expect solution.sag[0] == vec2(0.0, 0.0)
  expect solution.sag[3].x.abs() < 1e-12 and solution.sag[3].y < 0.0
}

test "a very slender bridge stands, until a whole panel loses its diagonals" {
  bridge = samples.braced_bridge(1000)
  diagonal = 1001 + 4 * each(0, 300, 999) + 2
  expect solve_without(bridge, [diagonal]) is not none
  expect solve_without(bridge, [diagonal, diagonal + 1]) is none
}

test "a frame that needs forces of 1e15 times the load moves freely" {
  // Each lever multiplies the force by 1,000.
  var text = "joint tip0 0 0; load tip0"
  for i in 0..5 {
    text += "; joint pivot{i} {i * 1000 + 1000} {-i * 10}; support pivot{i} pin"
    text += "; joint heel{i} {i * 1000 + 999} {-i * 10 - 1}; joint tip{i + 1} {i * 1000 + 999} {-i * 10 - 10}"
    text += "; member tip{i} pivot{i} 1 1; member tip{i} heel{i} 1 1; member heel{i} pivot{i} 1 1"
    text += "; member heel{i} tip{i + 1} 1 1"
  }

  expect solve_without(frame_of("{text}; support tip5 pin"), []) is none
}
