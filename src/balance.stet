// The check that forces balance. It shares nothing with the solver but the frame.
import vectors { vec2 }
import ./frame { Frame, Point }

// How much may be left over at a joint, as a share of the load.
const tolerance = 1e-6

// Whether `forces`, one for each member and positive for a pull, hold up a load of 1. A support
// takes up whatever is left in the directions that it holds.
pub fn is_balanced(frame: Frame, forces: [F64]) -> Bool {
  claim result == balances(frame, forces)

  if forces.size != frame.members.size or not forces.all(force => force.is_finite()) {
    return false
  }

  left_over = net_forces(frame, forces)
  for index, joint in frame.joints {
    if not (joint.support.holds_x or left_over[index].x.abs() <= tolerance) { return false }
    if not (joint.support.holds_y or left_over[index].y.abs() <= tolerance) { return false }
  }

  true
}

// The force on each joint from its members and its share of a load of 1, without its support's.
pub fn net_forces(frame: Frame, forces: [F64]) -> List<Point> {
  require forces.size == frame.members.size

  claim result.size == frame.joints.size
  claim every joint in 0..result.size {
    identical(result[joint].x, net_force(frame, forces, joint, forces.size).0)
      and identical(result[joint].y, net_force(frame, forces, joint, forces.size).1)
  }

  var totals = frame.joints.map(joint => vec2(0.0, -joint.share))
  for index, member in frame.members {
    span = frame.span(member)
    pull = span * (forces[index] / span.length())
    totals[member.from] += pull
    totals[member.to] -= pull
  }

  totals
}

// Rule 1, a joint at a time. These specs share no helper, table or constant with the check.
pub spec fn balances(frame: Frame, forces: [F64]) -> Bool {
  forces.size == frame.members.size
    and (every force in forces { force.is_finite() })
    and every joint in 0..frame.joints.size { is_joint_balanced(frame, forces, joint) }
}

// At most a millionth of the load is left over, in each direction that the joint can move.
spec fn is_joint_balanced(frame: Frame, forces: [F64], joint: Int) -> Bool {
  support = frame.joints.get(joint)?.support else return false
  (right, up) = net_force(frame, forces, joint, forces.size)
  match support {
    :free => right.abs() <= 1e-6 and up.abs() <= 1e-6
    :roller => right.abs() <= 1e-6
    :slider => up.abs() <= 1e-6
    :pin => true
  }
}

// The force to the right and the force up on a joint, from its load and the first `count` members.
// A member that pulls draws each of its ends toward the other.
pub spec fn net_force(frame: Frame, forces: [F64], joint: Int, count: Int) -> (F64, F64) {
  if count <= 0 { return (0.0, -(frame.joints.get(joint)?.share else 0.0)) }
  var (right, up) = net_force(frame, forces, joint, count - 1)
  member = frame.members.get(count - 1) else return (right, up)
  force = forces.get(count - 1) else return (right, up)
  from = frame.joints.get(member.from)?.at else return (right, up)
  to = frame.joints.get(member.to)?.at else return (right, up)
  (dx, dy) = (to.x - from.x, to.y - from.y)
  per_length = force / (dx * dx + dy * dy).sqrt()
  if joint == member.from {
    (right, up) = (right + dx * per_length, up + dy * per_length)
  }

  if joint == member.to {
    (right, up) = (right - dx * per_length, up - dy * per_length)
  }

  (right, up)
}
