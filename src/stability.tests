import ./model
import ./samples { frame_of }
import ./statics

// The forces can balance in every frame here, though each has a free motion. These cases are worked
// by hand, so they test the model too.
fn stands(description: Str) -> Bool {
  whole = frame_of(description)
  does_stand = statics.solve(whole, List.filled(whole.members.size, false)) is not none
  expect model.solve(whole, []).fate.stands == does_stand
  does_stand
}

test "a pendulum stays, and a pole topples" {
  expect stands("joint A 0 0; joint B 0 -1; support A pin; member A B 1 1; load B")
  expect not stands("joint A 0 0; joint B 0 1; support A pin; member A B 1 1; load B")
}

test "a swing stays, and a table with no brace folds" {
  base = "joint A 0 0; joint B 2 0; support A pin; support B pin"
  rest = "member A C 1 1; member C D 1 1; member D B 1 1; load C; load D"
  expect stands("{base}; joint C 0 -1; joint D 2 -1; {rest}")
  expect not stands("{base}; joint C 0 1; joint D 2 1; {rest}")
}

test "a pair of scales stays only if its pivot is above its weights" {
  (height, stays) = each((-0.1, true), (0.0, false), (0.1, false))
  expect stays == stands("""
    joint P 0 0; joint L -1 {height}; joint R 1 {height}; joint K 0 -1; support P pin; load L; load R
    member P L 1 1; member P R 1 1; member P K 1 1; member K L 1 1; member K R 1 1
    """)
}

test "one part that topples is enough, however well another hangs" {
  expect not stands("""
    joint A 0 0; joint B 0 -1; joint C 0 1; support A pin; load B 1000; load C
    member A B 1 1; member A C 1 1
    """)
}

test "loose sticks and rollers don't bring a roof down" {
  roof =
    "joint A 0 0; joint B 8 0; joint C 3 3; member A B 1 1; member A C 1 1; member C B 1 1; load C"
  loose = "joint D 5 7; joint E 9 9; member C D 1 1; member D E 1 1"
  expect stands("{roof}; support A pin; support B roller; {loose}")
  expect stands("{roof}; support A roller; support B roller")
  expect stands("{roof}; support A roller; support B roller; {loose}")
}

// A heavy weight on a sound hook, beside a light one on a stick from A to C.
fn with_light_load(place: Str, heavy_share: F64) -> statics.Solution? {
  whole = frame_of("""
    joint A 0 0; joint B 0 -1; joint C {place}; support A pin; load B {heavy_share}; load C
    member A B 1 1; member A C 1 1
    """)
  statics.solve(whole, [false, false])
}

test "a light load brings down a stick that can swing or topple" {
  heavy_share = each(1e3, 1e5, 1e7)
  expect with_light_load("0 -2", heavy_share) is not none
  expect with_light_load(each("1 0", "1 -9", "0 1"), heavy_share) is none
}

test "a load that's too light to tell whether it swings is refused" {
  expect with_light_load(each("0 -2", "0 1"), 1e9) fails statics.Unsolved {}
}

test "scales that are barely off level fall, and those that barely hang stay" {
  scales = """
    joint P 0 0; joint K 0 -1; support P pin
    member P L 1 1; member P R 1 1; member P K 1 1; member K L 1 1; member K R 1 1; load L
    """
  arms = "joint L -1 -1e-4; joint R 1 -1e-4"
  expect stands("{arms}; {scales}; load R")
  expect not stands("{arms}; {scales}; load R 1.0001")
}

test "a very slender bridge with a load at every joint stands on two rollers" {
  var bridge = samples.braced_bridge(1000)
  bridge.joints[0].support = :roller
  for edit joint in bridge.joints {
    joint.share = if joint.support is :free { 1.0 / 2000.0 } else { 0.0 }
  }

  for index, edit member in bridge.members {
    member.stiffness = if index % 3 == 0 { 0.001 } else { 1000.0 }
  }

  expect statics.solve(bridge, List.filled(bridge.members.size, false)) is not none
}
