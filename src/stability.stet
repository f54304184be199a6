// Decides whether a frame whose forces balance would stay put after a nudge.
//
// A free motion turns members without stretching them. A member that pulls turns back, as a
// pendulum does, and one that pushes turns further, as a toppling pole does. The frame stays if
// those that pull win in every mix of free motions. A motion that turns no member with a force in
// it, as when a loose stick swings or a bridge rolls on its rollers, does no harm.
import ./factor { dot }
import ./frame { Frame, Point }

// Pulls have to win by this share, so a frame that's poised like a seesaw doesn't stay.
const margin = 1e-6

// Under a load of 1, a smaller force than this is rounding.
const least_force = 1e-9

// Each of `motions` gives a move for every joint.
pub fn stays_put(frame: Frame, forces: [F64], motions: [List<Point>]) -> Bool {
  // `resistance[a][b]`, for b up to a, is how hard the frame resists motion a after making motion
  // b.
  var resistance = List.filled_by(motions.size, a => List.filled(a + 1, 0.0)), rounding = 0.0
  for index, member in frame.members {
    force = forces[index]
    if force.abs() < least_force { continue }
    span = frame.span(member)
    turns = motions.map(moves => span.cross(moves[member.to] - moves[member.from]) / span.length())
    rate = (force - margin * force.abs()) / span.length()
    rounding += rate.abs() * (1e-12 * dot(turns, turns) + 1e-20)
    for a, turn in turns {
      for b in 0..=a { resistance[a][b] += rate * turn * turns[b] }
    }
  }

  for a, edit row in resistance { row[a] += rounding }
  is_positive_definite(resistance)
}

// Tries Cholesky's factoring on the lower half of a symmetric matrix.
fn is_positive_definite(take rows: List<List<F64>>) -> Bool {
  for a in 0..rows.size {
    for b in 0..a {
      rows[a][b] = (rows[a][b] - dot(rows[a][..b], rows[b][..b])) / rows[b][b]
    }

    pivot = rows[a][a] - dot(rows[a][..a], rows[a][..a])
    if not (pivot > 0.0) { return false }
    rows[a][a] = pivot.sqrt()
  }

  true
}
