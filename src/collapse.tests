import random
import vectors { vec2 }
import ./model { Fate }
import ./samples { frame_of }

fn story(frame: Frame) -> Text {
  load_until_it_drops(frame)
    .map(step => "{frame.name_of(frame.members[step.member])} at {step.load.round_to(6)}")
    .join(", ")
}

test "a roof falls with its first break, and a push is set against the strength in pushing" {
  expect story(samples.roof()) == "C-B at 24"
}

test "the rest may hold, and take more" {
  expect story(samples.fan(500.0, 125.0, 400.0)) == "M-W at 253, R-W at 640"
}

test "members that are left overloaded break at the same load, worst first" {
  expect story(samples.fan(100.0, 125.0, 90.0)) == "M-W at 253, R-W at 253"
}

test "a weight that can still hang straight is loaded further" {
  expect story(samples.fan(80.0, 900.0, 500.0)) == "L-W at 253, M-W at 900"
}

test "a tie goes to the member that's listed first" {
  expect story(samples.fan(80.0, 125.0, 80.0)) == "L-W at 253, M-W at 253"

  // These positions aren't exact as floats, so the two forces differ by rounding.
  roof = "joint A 0.1 0; joint B 0.7 0; joint C 0.4 0.4; support A pin; support B pin; load C"
  expect story(frame_of("{roof}; member A C 9 5; member B C 9 5")) == "A-C at 8"
  expect story(frame_of("{roof}; member B C 9 5; member A C 9 5")) == "B-C at 8"
}

test "a tie goes to the first member, however far from 0 0 the frame is drawn" {
  roof = """
    joint A 100000000.1 0; joint B 100000000.7 0; joint C 100000000.4 0.4
    support A pin; support B pin; load C
    """
  expect story(frame_of("{roof}; member A C 9 5; member B C 9 5")) == "A-C at 8"
  expect story(frame_of("{roof}; member B C 9 5; member A C 9 5")) == "B-C at 8"
}

test "a near tie isn't a tie" {
  expect story(samples.fan(900.0, 125.0, 79.99999)).starts_with("R-W")
}

test "a frame that can move from the start breaks nothing" {
  expect story(frame_of("joint A 0 0; joint B 1 0; support A pin; member A B 1 1; load B")) == ""
}

// Follows the program's breaks in the model, and returns the frame's fate before each break and
// after the last.
fn fates_in_model(frame: Frame) -> List<Fate> {
  var broken = List<Size>(), load = 0.0, fates = List<Fate>()
  for step in load_until_it_drops(frame) {
    answer = model.solve(frame, broken)
    expect answer.fate.stands
    fates.push(answer.fate)
    forces = answer.forces else panic("it stood when nothing balances the load")
    for m, force in forces { expect step.forces[m].is_near(force, 1e-8) }

    usage = model.usage(frame, forces, step.load)
    worst = usage.max() else panic("a frame has members")
    expect usage.find_where(used => used > worst * (1.0 - 1e-8)) == step.member

    // Nothing breaks below its strength, and the load never rises past one.
    expect usage[step.member] > 1.0 - 1e-8
    expect step.load == load or (step.load > load and worst < 1.0 + 1e-8)
    broken.push(step.member)
    load = step.load
  }

  ending = model.solve(frame, broken).fate
  expect not ending.stands
  fates + [ending]
}

// Returns how many breaks there were.
fn check_against_model(frame: Frame) -> Size { fates_in_model(frame).size - 1 }

test "agrees with a plain model" (seed: u64) {
  _ = check_against_model(samples.random_frame(seed))
  _ = check_against_model(samples.flimsy_frame(seed))
}

test "falls just when the model does, in every way that a frame can stand or fall" {
  fates = List
    .filled_by(6000, seed => u64(seed))
    .flat_map(seed => fates_in_model(samples.flimsy_frame(seed)))
  for fate in Fate.all { expect fates.count(met => met == fate) >= 10 }
}

test "agrees with the model on frames that take many breaks to fall" {
  counts = List.filled_by(300, seed => check_against_model(samples.random_frame(u64(seed))))
  expect counts.count(count => count >= 3) > 60
  expect check_against_model(samples.braced_bridge(6)) >= 2
}

fn check_same_breaks(frame: Frame, original: Frame) {
  (found, expected) = (load_until_it_drops(frame), load_until_it_drops(original))
  expect found.map(step => step.member) == expected.map(step => step.member)
  for at, step in expected { expect found[at].load.is_near(step.load, step.load * 1e-10) }
}

test "neither the units nor where the frame is drawn changes the story" (seed: u64) {
  original = samples.random_frame(seed)
  var moved = copy original
  for edit joint in moved.joints { joint.at = joint.at * 0.0254 + 17.3 }
  check_same_breaks(moved, original)
}

// Describes a frame on a whole-number grid afresh, at 0.07 of its size, and moved by these
// hundredths.
fn redrawn(frame: Frame, right: Int, up: Int) -> Frame {
  var text = ""
  for joint in frame.joints {
    (x, y) = (
      joint.at.x.to_int() else panic("it's off the grid"),
      joint.at.y.to_int() else panic("it's off the grid"),
    )
    text += "joint {joint.name} {7 * x + right}e-2 {7 * y + up}e-2; "
    if joint.support is not :free { text += "support {joint.name} {joint.support.name}; " }
    if joint.share > 0.0 { text += "load {joint.name} {joint.share}; " }
  }

  for member in frame.members {
    (from, to) = (frame.joints[member.from].name, frame.joints[member.to].name)
    text += "member {from} {to} {member.pull} {member.push} {member.stiffness}; "
  }

  frame_of(text)
}

type Hundredths = Int where -99_999_999_000 <= it <= 99_999_999_000

test "a description tells the same story anywhere that it may be drawn" (
  seed: u64,
  right: Hundredths,
  up: Hundredths,
) {
  original = each(samples.random_frame(seed), samples.flimsy_frame(seed), samples.braced_bridge(4))
  check_same_breaks(redrawn(original, right, up), original)
}

test "finds the mechanism in a frame whose joints are almost in line" {
  crooked = frame_of("""
    joint 0,0 6.341733214159261e-05 -8.488303559474577e-05
    joint 0,1 -2.399055216697072e-05 1.0000017803549142
    joint 1,0 0.9999886873499829 -5.1034742248666955e-05
    joint 1,1 1.000016001232528 0.9999689991927103
    joint 2,0 1.9999508028742798 5.35351110679438e-07
    joint 2,1 1.9999584366046435 1.000042964938898
    member 0,0 1,0 86 42 3; member 0,0 0,1 51 10 1; member 0,0 1,1 83 58 1
    member 1,0 0,1 27 33 2; member 0,1 1,1 64 40 3; member 1,0 2,0 78 57 1
    member 1,0 1,1 20 54 1; member 1,0 2,1 60 40 2; member 2,0 1,1 28 37 2
    member 1,1 2,1 42 38 2; member 2,0 2,1 31 19 2
    support 0,0 pin; support 2,0 roller; load 1,1
    """)
  expect check_against_model(crooked) > 0
}

test "a bridge that's built slightly crooked is always solved" {
  error = each(1e-8, 1e-6, 1e-4, 1e-2)
  for seed in 0..200 {
    var rng = random.new(u64(seed)), bridge = samples.braced_bridge(2 + seed % 9)
    for edit joint in bridge.joints { joint.at += vec2(rng.normal(), rng.normal()) * error }
    for edit member in bridge.members { member.push = 10.0 + 50.0 * rng.float() }
    expect load_until_it_drops(bridge).size >= 1
  }
}

test "a member that carries nothing doesn't break, however weak it is" {
  expect story(frame_of("""
    joint A 2 2; joint B 1 2; joint C 2 1; joint D 1 3; support A pin; support D roller
    member A B 1e9 1 2; member A D 1 1e9; member B C 1 1e9 2; member B D 1e-9 1e-9
    member C D 1e9 1e-9; load B; load C
    """))
    .starts_with("C-D at 894427190.99")
}

test "a weak member breaks under a ten-billionth of the load" {
  expect story(frame_of("""
    joint A 0 1; joint B 0 0; joint C 0 10000; support A pin; support C pin; load B
    member A B 50 1 1000; member C B 1e-9 1 0.001
    """))
    == "C-B at 10, A-B at 50"
}

test "a tiny load still breaks a member that's weaker yet" {
  hooks = """
    joint A 0 1; joint B 0 0; joint C 1 1; joint D 1 0; load B 1e9; load D 1e-7
    support A pin; support C pin; support B slider; support D slider
    member A B 1e9 1; member C D 1e-9 1
    """
  expect story(frame_of("{hooks}; member C D 1 1")) == "C-D at 20000000, A-B at 1000000000"

  // With no spare, D is then loose, and its load is too light to tell that it drops.
  expect story(frame_of(hooks)) fails statics.Unsolved {}
}
