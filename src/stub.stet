// Half of a broken member, which dangles from its joint and holds nothing.
import vectors { vec2 }
import ./fall { gravity }
import ./frame { Point }
import ./measures { shots_per_second }

// The share of the member that's left at each end.
const share = 0.42
const steps_per_shot = 8

// In pixels and seconds. The snap kicks the tip sideways.
const kick = 140.0
const drag = 1.6

// Returns the stub's two ends in each shot. `roots` is its joint in each shot, and `other` is where
// the member's other joint is in shot `snap`, when it breaks.
pub fn dangle(roots: [Point], other: Point, snap: Size, floor: F64) -> List<(Point, Point)> {
  step_time = 1.0 / (shots_per_second * F64(steps_per_shot))
  span = (other - roots[snap]) * share
  var tip = roots[snap] + span
  var before = tip - span.perpendicular().normalize_or_zero() * (kick * step_time)
  var ends = List.filled(snap + 1, (roots[snap], tip))
  for shot in snap + 1..roots.size {
    for step in 1..=steps_per_shot {
      root = roots[shot - 1].mix(roots[shot], F64(step) / F64(steps_per_shot))
      flown =
        tip + (tip - before) * (1.0 - drag * step_time) + vec2(0.0, gravity * step_time * step_time)
      before = tip
      tip = root + (flown - root).normalize_or_zero() * span.length()
      tip.y = min(tip.y, floor)
    }

    ends.push((roots[shot], tip))
  }

  ends
}

test "a stub ends up hanging straight down, even if it began straight up" {
  other = each(vec2(100.0, 0.0), vec2(0.0, -100.0))
  ends = dangle(List.filled(300, vec2(0.0, 0.0)), other, 10, 500.0)
  expect ends.size == 300 and ends[10].1 == other * share
  expect (ends[299].1 - vec2(0.0, 42.0)).length() < 0.5
}

test "a stub follows its joint down, and lies on the floor" {
  roots = List.filled_by(200, shot => vec2(0.0, min(F64(shot) * 5.0, 300.0)))
  for (root, tip) in dangle(roots, vec2(100.0, 0.0), 0, 300.0) {
    expect tip.y <= 300.0 and (tip - root).length().is_near(42.0, 1.0)
  }
}
