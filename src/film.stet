// Turns the breaks into evenly spaced shots, which say where everything is at each moment.
import vectors { vec2 }
import ./collapse { Break }
import ./fall { Fall }
import ./frame { Frame, Point }
import ./stage { Stage }

pub const shots_per_second = 25.0

// In seconds. The load takes `rising_time` to go from nothing to the last break, and waits before
// and after each rise. The waits get shorter if there are many breaks.
const rising_time = 5.0
const longest_wait = 0.5
const all_waits = 16.0

const held_shots = 25
const falling_shots = 150

// Real sag is too small to see, so it's scaled until the largest is this many pixels.
const largest_sag = 16.0

// The first `broken` of the breaks have happened. `strains` is negative for a push.
pub data Shot {
  load: F64,
  broken: Size,
  strains: List<F64>,
  joints: List<Point>,
  buckets: List<Point>,
}

pub fn shoot(frame: Frame, stage: Stage, breaks: [Break]) -> List<Shot> {
  var shots = loading_shots(frame, stage, breaks)
  joints = shots.last()?.joints else stage.joints
  load = breaks.last()?.load else 0.0

  // A frame that never stands is held still for a moment, so that its shape can be seen.
  strains = List.filled(frame.members.size, 0.0)
  if breaks.is_empty() {
    held = Shot { load, broken: 0, strains, joints, buckets: stage.hanging_buckets(joints) }
    shots.grow_by(held_shots, held)
  }

  var fall = Fall(frame, stage, joints, Set.of(breaks.map(step => step.member)))
  for _ in 0..falling_shots {
    shots.push(Shot {
      load,
      broken: breaks.size,
      strains,
      joints: fall.joints(),
      buckets: fall.buckets(),
    })

    fall.advance(1.0 / shots_per_second)
  }

  shots
}

fn loading_shots(frame: Frame, stage: Stage, breaks: [Break]) -> List<Shot> {
  last = breaks.last() else return []
  wait = min(longest_wait, all_waits / F64(2 * breaks.size))
  sag_scale =
    largest_sag / (breaks.map(step => deepest_sag(step)).max() else panic("there's a break"))
  var shots = List<Shot>(), start = 0.0, start_load = 0.0
  var joints = copy stage.joints, speeds = List.filled(stage.joints.size, vec2(0.0, 0.0))
  for broken, step in breaks {
    rise = rising_time * (step.load - start_load) / last.load
    end = start + wait + rise + wait

    // However short the waits are, there's a shot at the last break's load, and one at this one's.
    var load = start_load
    loop {
      // Each joint follows its sag on a spring, so that the frame shudders after a break.
      for index, sag in step.sag {
        goal = stage.joints[index] + vec2(sag.x, -sag.y) * (load * sag_scale)
        speeds[index] = speeds[index] * 0.7 + (goal - joints[index]) * 0.9
        joints[index] += speeds[index]
      }

      strains = signed_strains(frame, step, load)
      shots.push(Shot { load, broken, strains, joints, buckets: stage.hanging_buckets(joints) })

      now = F64(shots.size) / shots_per_second
      if now >= end and load == step.load { break }
      risen = now - start - wait
      load = if risen >= rise {
        step.load
      } else if risen <= 0.0 {
        start_load
      } else {
        start_load + (step.load - start_load) * (risen / rise)
      }
    }

    // If those shots ran over, the next rise still gets its time.
    start = max(end, F64(shots.size - 1) / shots_per_second)
    start_load = step.load
  }

  shots
}

fn deepest_sag(step: Break) -> F64 {
  step.load * (step.sag.map(sag => sag.length()).max() else panic("a frame has joints"))
}

fn signed_strains(frame: Frame, step: Break, load: F64) -> List<F64> {
  List.filled_by(frame.members.size, index => {
    force = step.forces[index] * load
    collapse.strain(frame.members[index], force).copysign(force)
  })
}
