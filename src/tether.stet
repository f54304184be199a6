// Keeps a long, straight line of members between two pins from sagging in the fall.
//
// Each of the fall's members gives a little. Over hundreds of them that adds up, and a taut line
// needs only a few pixels more to sag by 40. So each joint on such a line is also kept within reach
// of the two pins, which rules out nothing that members of their true lengths would allow.
import graph { Network, ShortestPaths }
import ./frame { Point }
import ./measures { least_fall }

// The joint can't get further than `reach` from `pin`.
pub data Tether { joint: Size, pin: Point, reach: F64 }

// With fewer joints than this, even a tightrope sags by under 30 pixels.
const fewest_joints = 100

// The search for paths takes whole numbers.
const units_per_pixel = 1e6

// `members` are the ends of those that are unbroken, and `pins` are the joints that hold still.
pub fn for_taut_lines(joints: [Point], members: [(Int, Int)], pins: [Int]) -> List<Tether> {
  if joints.size < fewest_joints or pins.size < 2 { return [] }

  network = Network.undirected(joints.size, members) else panic("members join the frame's joints")
  lengths = members.map(((from, to)) => in_units((joints[to] - joints[from]).length()))

  // allow(slow-guard): the pins are checked once for each fall.
  from_any_pin = network.shortest_paths(pins, lengths)
  nearest_pins = from_any_pin.starts()

  // Each joint is tied to its nearest pin, and to the other pin that leaves it the least leeway.
  // One that could fall even so isn't on a taut line, and gets no tethers.
  var tightest = List.filled(joints.size, List<Tether>())
  var least = List.filled(joints.size, least_fall)
  for pin in pins {
    from_pin = network.shortest_paths([pin], lengths)
    for joint, nearest_pin in nearest_pins {
      nearest = Int(nearest_pin else continue)
      if nearest == pin or nearest == joint { continue }
      near = tether(joint, joints[nearest], from_any_pin) else panic("that pin is the nearest")
      far = tether(joint, joints[pin], from_pin) else continue
      if leeway(near, far) < least[joint] {
        (tightest[joint], least[joint]) = ([near, far], leeway(near, far))
      }
    }
  }

  tightest.flat_map(pair => pair)
}

fn in_units(pixels: F64) -> u32 {
  units = (pixels * units_per_pixel).ceil().to_int() else panic("a length is finite")
  u32(units)
}

// It's none if no members lead from the pin to the joint.
fn tether(joint: Size, pin: Point, paths: ShortestPaths) -> Tether? {
  Tether { joint, pin, reach: F64(try paths.cost(joint)) / units_per_pixel }
}

// How far two tethers could let their joint get from the straight line between their pins.
fn leeway(a: Tether, b: Tether) -> F64 {
  // On a line that's quite straight, rounding can take this a hair below 0.
  spare = (a.reach + b.reach).powi(2) - (b.pin - a.pin).length_squared()
  max(spare, 0.0).sqrt() / 2.0
}
