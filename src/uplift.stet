// Finds the supports that have to hold the frame down, which a table can't do.
import ./balance
import ./collapse { Break }
import ./frame { Frame }
import ./tie { exceeds }

// As a share of the load.
const least_pull = 1e-6

// The joints, in order, whose support pulls down at any time before the last break.
pub fn supports_that_pull(frame: Frame, breaks: [Break]) -> List<Size> {
  // Rule 12.
  claim every j in 0..frame.joints.size { result.has(j) == ever_pulls_down(frame, breaks, j) }
  claim every i in 1..result.size { result[i - 1] < result[i] }

  // Between two breaks, the forces all grow in step with the load.
  moments = breaks.map(step => balance.net_forces(frame, step.forces))
  var found = List<Size>()
  for index, joint in frame.joints {
    if joint.support.holds_y and moments.any(forces => exceeds(forces[index].y, least_pull)) {
      found.push(index)
    }
  }

  found
}

// It has a pin or a roller, and before some break its members lift it with over a millionth of the
// load.
spec fn ever_pulls_down(frame: Frame, breaks: [Break], joint: Int) -> Bool {
  frame.joints.get(joint)?.support is some(:pin | :roller) and any step in breaks {
    balance.net_force(frame, step.forces, joint, step.forces.size).1 > 1e-6 * 1.000000001
  }
}
