import ./samples { frame_of }

fn story(frame: Frame) -> Text {
  load_until_it_drops(frame)
    .map(step => "{frame.name_of(frame.members[step.member])} at {step.load.round_to(6)}")
    .join(", ")
}

test "a roof falls with its first break, and a push is set against the strength in pushing" {
  expect story(samples.roof()) == "C-B at 24"
}

test "the rest may hold, and take more" {
  expect story(samples.fan(500.0, 125.0, 400.0)) == "M-W at 253, R-W at 640"
}

test "members that are left overloaded break at the same load, worst first" {
  expect story(samples.fan(100.0, 125.0, 90.0)) == "M-W at 253, R-W at 253"
}

test "a weight that can still hang straight is loaded further" {
  expect story(samples.fan(80.0, 900.0, 500.0)) == "L-W at 253, M-W at 900"
}

test "a tie goes to the member that's listed first" {
  expect story(samples.fan(80.0, 125.0, 80.0)) == "L-W at 253, M-W at 253"

  // These positions aren't exact as floats, so the two forces differ by rounding.
  roof = "joint A 0.1 0; joint B 0.7 0; joint C 0.4 0.4; support A pin; support B pin; load C"
  expect story(frame_of("{roof}; member A C 9 5; member B C 9 5")) == "A-C at 8"
  expect story(frame_of("{roof}; member B C 9 5; member A C 9 5")) == "B-C at 8"
}

test "a near tie isn't a tie" {
  expect story(samples.fan(900.0, 125.0, 79.99999)).starts_with("R-W")
}

test "a frame that can move from the start breaks nothing" {
  expect story(frame_of("joint A 0 0; joint B 1 0; support A pin; member A B 1 1; load B")) == ""
}
