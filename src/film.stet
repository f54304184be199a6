// Turns the breaks into evenly spaced shots, which say where everything is at each moment.
import vectors { vec2 }
import ./collapse { Break }
import ./ending { Ending, Outcome }
import ./fall { Fall }
import ./frame { Frame, Point }
import ./pace { Pace }
import ./stage { Stage }

const held_shots = 25

// Real sag is too small to see, so it's scaled until the largest is this many pixels.
const largest_sag = 16.0

// Before the fall, each joint follows its sag on a spring, so that the frame shudders after a
// break. In each shot it keeps the first share of its speed, which makes the shudder die away, and
// gains the second share of its distance from where the sag puts it.
const speed_kept = 0.7
const spring_pull = 0.9

// In the fall, the sag fades away as the frame moves this many pixels.
const sag_fades_over = 64.0

// The first `broken` of the breaks have happened. `strains` is negative for a push.
pub data Shot {
  load: F64,
  broken: Size,
  strains: List<F64>,
  joints: List<Point>,
  buckets: List<Point>,
}

pub data Film { shots: List<Shot>, outcome: Outcome }

pub fn shoot(frame: Frame, stage: Stage, breaks: [Break]) -> Film {
  claim follows(result.shots, breaks)
  claim result.shots.last() is some(last) and last.broken == breaks.size

  // What falls is the frame without the members that broke, and with all the others.
  claim Fall.new called
  claim before Fall.new(falling, _, missing, _) {
    identical(falling, frame) and every member: Size {
      missing.has(member) == breaks.any(step => step.member == member)
    }
  }

  claim last Ending.new(_, _, _) returned found and found.outcome == result.outcome

  var shots = loading_shots(frame, stage, breaks)
  joints = shots.last()?.joints else stage.joints
  load = collapse.falling_load(breaks)

  // A frame that never stands is held still for a moment, so that its shape can be seen.
  strains = List.filled(frame.members.size, 0.0)
  if breaks.is_empty() {
    held = Shot { load, broken: 0, strains, joints, buckets: stage.hanging_buckets(joints) }
    shots.grow_by(held_shots, held)
  }

  end = Ending(frame, stage, Set.of(breaks.map(step => step.member)))
  var furthest = 0.0
  for fallen, pose in end.poses {
    invariant follows(shots, breaks)
    invariant if fallen > 0 {
      shots.size > 0 and shots[shots.size - 1].broken == breaks.size
    }

    furthest = max(furthest, furthest_move(stage.joints, pose.joints))
    sag_left = max(1.0 - furthest / sag_fades_over, 0.0)
    sags = List.filled_by(joints.size, j => (joints[j] - stage.joints[j]) * sag_left)
    shots.push(Shot {
      load,
      broken: breaks.size,
      strains,
      joints: shifted(pose.joints, sags),
      buckets: shifted(pose.buckets, stage.buckets.map(bucket => sags[bucket.joint])),
    })
  }

  Film { shots, outcome: end.outcome }
}

fn furthest_move(from: [Point], to: [Point]) -> F64 {
  List.filled_by(from.size, i => (to[i] - from[i]).length()).max() else panic("a frame has joints")
}

fn shifted(points: [Point], shifts: [Point]) -> List<Point> {
  List.filled_by(points.size, i => points[i] + shifts[i])
}

fn loading_shots(frame: Frame, stage: Stage, breaks: [Break]) -> List<Shot> {
  claim follows(result, breaks)
  claim if breaks.is_empty() { result.is_empty() } else { is_due(result, breaks, breaks.size) }

  deepest = breaks.map(step => deepest_sag(step)).max() else return []
  sag_scale = largest_sag / deepest
  var shots = List<Shot>(), pace = Pace(breaks), springs = Springs(stage.joints)
  for broken, step in breaks {
    invariant if broken == 0 {
      shots.is_empty()
    } else {
      is_due(shots, breaks, broken) and pace.load == breaks[broken - 1].load
    }

    loads = pace.rise_to(step.load)
    for taken, load in loads {
      invariant follows(shots, breaks)
      invariant if taken > 0 {
        shots.last() is some(last)
          and last.broken == broken
          and identical(last.load, loads[taken - 1])
      } else if broken > 0 {
        is_due(shots, breaks, broken)
      } else {
        shots.is_empty()
      }

      springs.follow(stage.joints, step.sag, load * sag_scale)
      shots.push(Shot {
        load,
        broken,
        strains: signed_strains(frame, step, load),
        joints: springs.joints,
        buckets: stage.hanging_buckets(springs.joints),
      })
    }
  }

  shots
}

// Where the joints are shown, and their speeds in pixels a shot.
data Springs { joints: List<Point>, speeds: List<Point> }

fn Springs.new(places: [Point]) -> Springs {
  Springs { joints: places, speeds: List.filled(places.size, vec2(0.0, 0.0)) }
}

// Moves each joint, for one shot, toward its place plus `scale` times its sag. A sag's y runs up.
fn Springs.follow(edit self, places: [Point], sags: [Point], scale: F64) {
  for index, sag in sags {
    goal = places[index] + vec2(sag.x, -sag.y) * scale
    @speeds[index] = @speeds[index] * speed_kept + (goal - @joints[index]) * spring_pull
    @joints[index] += @speeds[index]
  }
}

fn deepest_sag(step: Break) -> F64 {
  step.load * (step.sag.map(sag => sag.length()).max() else panic("a frame has joints"))
}

fn signed_strains(frame: Frame, step: Break, load: F64) -> List<F64> {
  List.filled_by(frame.members.size, index => {
    force = step.forces[index] * load
    collapse.strain(frame.members[index], force).copysign(force)
  })
}

// Rule 6, for the shots. They start with nothing broken, and the breaks come one at a time. The
// shots on both sides of each show its load.
spec fn follows(shots: [Shot], breaks: [Break]) -> Bool {
  (shots.size == 0 or shots[0].broken == 0) and every i in 1..shots.size {
    shots[i].broken == shots[i - 1].broken or is_break(shots[i - 1], shots[i], breaks)
  }
}

spec fn is_break(before: Shot, after: Shot, breaks: [Break]) -> Bool {
  step = breaks.get(before.broken) else return false
  after.broken == before.broken + 1 and before.load == step.load and after.load == step.load
}

// The shots end just before the break with this number, which counts from 1.
spec fn is_due(shots: [Shot], breaks: [Break], number: Int) -> Bool {
  shot = shots.last() else return false
  step = breaks.get(number - 1) else return false
  shot.broken == number - 1 and shot.load == step.load
}
