// Decides how the picture ends. Sticks that can't stretch may hold up a frame that the list says
// falls, as a straight chord between two pins does. Then a pin tears out, if that brings it down.
import ./fall { Fall }
import ./film { shots_per_second }
import ./frame { Frame, Point }
import ./stage { Stage }

const falling_shots = 150

// In pixels. A frame stays up if no loaded joint gets this far from its place.
const least_fall = 40.0

pub type Outcome = falls | tears_out(pin: Size) | catches_itself

// Where everything truly is in one shot of the fall, with no sag.
pub data Pose { joints: List<Point>, buckets: List<Point> }

pub data Ending { outcome: Outcome, poses: List<Pose> }

pub fn Ending.new(frame: Frame, stage: Stage, broken: Set<Size>) -> Ending {
  pinned = record_fall(frame, stage, broken, none)
  if comes_down(frame, stage, pinned) { return Ending { outcome: :falls, poses: pinned } }

  if pin_to_tear(frame, broken) is some(pin) {
    torn = record_fall(frame, stage, broken, pin)
    if comes_down(frame, stage, torn) { return Ending { outcome: :tears_out(pin), poses: torn } }
  }

  Ending { outcome: :catches_itself, poses: pinned }
}

fn record_fall(frame: Frame, stage: Stage, broken: Set<Size>, torn: Size?) -> List<Pose> {
  var fall = Fall(frame, stage, broken, torn), poses = List<Pose>()
  for _ in 0..falling_shots {
    poses.push(Pose { joints: fall.joints(), buckets: fall.buckets() })
    fall.advance(1.0 / shots_per_second)
  }

  poses
}

fn comes_down(frame: Frame, stage: Stage, poses: [Pose]) -> Bool {
  for pose in poses {
    for index, joint in frame.joints {
      move = pose.joints[index] - stage.joints[index]
      if joint.share > 0.0 and move.length() >= least_fall { return true }
    }
  }

  false
}

// The last of the pins that still have a member, if there are two or more.
fn pin_to_tear(frame: Frame, broken: Set<Size>) -> Size? {
  var pins = List<Size>()
  for index, joint in frame.joints {
    if joint.support is :pin and has_member(frame, broken, index) { pins.push(index) }
  }

  if pins.size >= 2 { pins.last() } else { none }
}

fn has_member(frame: Frame, broken: Set<Size>, joint: Size) -> Bool {
  for index, member in frame.members {
    if not broken.has(index) and (member.from == joint or member.to == joint) { return true }
  }

  false
}
