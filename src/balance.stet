// The check that forces balance. It shares nothing with the solver but the frame.
import vectors { vec2 }
import ./frame { Frame }

// How much may be left over at a joint, as a share of the load.
const tolerance = 1e-6

// Whether `forces`, one for each member and positive for a pull, hold up a load of 1. A support
// takes up whatever is left in the directions that it holds.
pub fn is_balanced(frame: Frame, forces: [F64]) -> Bool {
  if forces.size != frame.members.size { return false }

  var left_over = frame.joints.map(joint => vec2(0.0, -joint.share))
  for index, member in frame.members {
    if not forces[index].is_finite() { return false }
    span = frame.span(member)
    pull = span * (forces[index] / span.length())
    left_over[member.from] += pull
    left_over[member.to] -= pull
  }

  for index, joint in frame.joints {
    if not (joint.support.holds_x or left_over[index].x.abs() <= tolerance) { return false }
    if not (joint.support.holds_y or left_over[index].y.abs() <= tolerance) { return false }
  }

  true
}
