// Decides how the picture ends. Sticks that barely stretch may hold up a frame that the list says
// falls, as a straight chord between two pins does. Then a pin tears out, if that brings it down.
import ./fall { Fall }
import ./frame { Frame, Point }
import ./measures { least_fall, shots_per_second }
import ./stage { Stage }

const falling_shots = 150

pub type Outcome = falls | tears_out(pin: Size) | load_barely_moves | catches_itself

spec fn Outcome.torn(self) -> Size? {
  if self is :tears_out(pin) { pin } else { none }
}

// Where everything truly is in one shot of the fall, with no sag.
pub data Pose { joints: List<Point>, buckets: List<Point> }

pub data Ending { outcome: Outcome, poses: List<Pose> }

pub fn Ending.new(frame: Frame, stage: Stage, broken: Set<Size>) -> Ending {
  // Rule 7, for the poses that are filmed.
  claim (result.outcome is :load_barely_moves | :catches_itself)
    == stays_up(frame, stage, result.poses)
  claim (result.outcome is :catches_itself) == stays_in_place(stage, result.poses)

  // Rule 8. A pin tears out just where that's needed, and is enough.
  claim (result.outcome is :falls)
    != stays_up(frame, stage, record_fall(frame, stage, broken, none))
  claim if result.outcome is :tears_out(pin) { is_last_of_several(frame, broken, pin) }
  claim every pin in 0..frame.joints.size {
    if result.outcome is :load_barely_moves | :catches_itself
        and is_last_of_several(frame, broken, pin) {
      stays_up(frame, stage, record_fall(frame, stage, broken, pin))
    }
  }

  // What's filmed is the fall without the pin that's named, or else the one with all its pins.
  claim identical(result.poses, record_fall(frame, stage, broken, result.outcome.torn()))

  pinned = record_fall(frame, stage, broken, none)
  outcome = outcome_of(frame, stage, pinned)
  if outcome is not :falls and pin_to_tear(frame, broken) is some(pin) {
    torn = record_fall(frame, stage, broken, pin)
    if outcome_of(frame, stage, torn) is :falls {
      return Ending { outcome: :tears_out(pin), poses: torn }
    }
  }

  Ending { outcome, poses: pinned }
}

fn record_fall(frame: Frame, stage: Stage, broken: Set<Size>, torn: Size?) -> List<Pose> {
  claim result.size > 0
  claim before Fall.new(_, _, _, freed) { freed == torn }

  var fall = Fall(frame, stage, broken, torn), poses = List<Pose>()
  for _ in 0..falling_shots {
    poses.push(Pose { joints: fall.joints(), buckets: fall.buckets() })
    fall.advance(1.0 / shots_per_second)
  }

  poses
}

// Judges one fall by which of its joints get far from their places.
fn outcome_of(frame: Frame, stage: Stage, poses: [Pose]) -> Outcome {
  claim (result is :falls) != stays_up(frame, stage, poses)
  claim (result is :catches_itself) == stays_in_place(stage, poses)
  claim result is not :tears_out(_)

  var has_any_fallen = false
  for pose in poses {
    for index, place in stage.joints {
      if (pose.joints[index] - place).length() >= least_fall {
        if frame.joints[index].share > 0.0 { return :falls }
        has_any_fallen = true
      }
    }
  }

  if has_any_fallen { :load_barely_moves } else { :catches_itself }
}

// The last of the pins that still have a member, if there are two or more.
fn pin_to_tear(frame: Frame, broken: Set<Size>) -> Size? {
  claim every pin: Int { (result == pin) == is_last_of_several(frame, broken, pin) }

  holds = List.filled_by(
    frame.joints.size,
    j => frame.joints[j].support is :pin and has_member(frame, broken, j),
  )
  last = try holds.find_last_where(pin => pin)
  if holds[..last].has(true) { last } else { none }
}

fn has_member(frame: Frame, broken: Set<Size>, joint: Size) -> Bool {
  claim result == is_attached(frame, broken, joint)

  for index, member in frame.members {
    if not broken.has(index) and (member.from == joint or member.to == joint) { return true }
  }

  false
}

spec fn stays_up(frame: Frame, stage: Stage, poses: [Pose]) -> Bool {
  every pose in poses {
    every j, joint in frame.joints {
      if joint.share > 0.0 and j < pose.joints.size and j < stage.joints.size {
        not ((pose.joints[j] - stage.joints[j]).length() >= 40.0)
      }
    }
  }
}

// No joint at all gets 40 pixels from its place.
spec fn stays_in_place(stage: Stage, poses: [Pose]) -> Bool {
  every pose in poses {
    every j, place in stage.joints {
      if j < pose.joints.size { not ((pose.joints[j] - place).length() >= 40.0) }
    }
  }
}

// Of the pins that have an unbroken member, one comes before this one, and none after it.
spec fn is_last_of_several(frame: Frame, broken: Set<Size>, pin: Int) -> Bool {
  is_holding(frame, broken, pin)
    and (any earlier in 0..pin { is_holding(frame, broken, earlier) })
    and every later in pin + 1..frame.joints.size { not is_holding(frame, broken, later) }
}

spec fn is_holding(frame: Frame, broken: Set<Size>, joint: Int) -> Bool {
  0 <= joint < frame.joints.size
    and frame.joints[joint].support is :pin
    and is_attached(frame, broken, joint)
}

spec fn is_attached(frame: Frame, broken: Set<Size>, joint: Int) -> Bool {
  any m, member in frame.members {
    (member.from == joint or member.to == joint) and not broken.has(m)
  }
}
