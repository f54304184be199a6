import ./samples { frame_of }

fn directions(frame: Frame) -> List<(F64, F64)> {
  Stage(frame).mounts.map(mount => (mount.toward.x, mount.toward.y))
}

test "a roof stands on the ground, a fan hangs from the ceiling, and a bracket is on a wall" {
  expect directions(samples.roof()) == [(0.0, 1.0), (0.0, 1.0)]
  expect directions(samples.fan(1.0, 1.0, 1.0)) == [(0.0, -1.0), (0.0, -1.0), (0.0, -1.0)]
  bracket = "joint A 0 3; joint B 0 0; joint C -4 3; member A C 1 1; member B C 1 1; load C"
  expect directions(frame_of("{bracket}; support A pin; support B pin")) == [(1.0, 0.0), (1.0, 0.0)]
}

test "a frame keeps its shape, the right way up" {
  joints = Stage(samples.roof()).joints
  expect joints == [vec2(130.0, 422.5), vec2(830.0, 422.5), vec2(480.0, 160.0)]
}

test "a frame with no width is in the middle" {
  hook = frame_of("joint A 5 1; joint B 5 0; support A pin; member A B 1 1; load B")
  expect Stage(hook).joints == [vec2(480.0, 160.0), vec2(480.0, 460.0)]
}

test "every joint and bucket is in view, and clear of the floor" (seed: u64) {
  placed = Stage(samples.random_frame(seed))
  for at in placed.joints + placed.hanging_buckets(placed.joints) {
    expect 0.0 < at.x < width and ceiling < at.y < placed.floor - 100.0
  }
}

test "a joint's name goes on the side away from its members" {
  sides = Stage(samples.roof()).label_sides
  expect sides[0].x < -0.5 and sides[1].x > 0.5 and sides[2].y < -0.9
}

test "a bridge is crowded once its panels are too short for names" {
  expect not Stage(samples.braced_bridge(16)).is_crowded
  expect Stage(samples.braced_bridge(17)).is_crowded
}
