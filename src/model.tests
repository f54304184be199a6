// A slow, plain version of the whole test to destruction. It calls nothing of the program's, and
// solves the full stiffness matrix by elimination.
import ./frame { Frame }

// `forces` is none if nothing balances the load.
pub data Answer { forces: List<F64>?, is_rigid: Bool }

pub fn solve(frame: Frame, broken: [Size]) -> Answer {
  size = 2 * frame.joints.size

  // The last column is the load.
  var rows = List.filled(size, List.filled(size + 1, 0.0))
  for m in 0..frame.members.size {
    if broken.has(m) { continue }
    (stretch, rate) = spring(frame, m)
    for i in 0..size {
      for j in 0..size { rows[i][j] += rate * stretch[i] * stretch[j] }
    }
  }

  for j, joint in frame.joints {
    rows[2 * j + 1][size] = -joint.share
    if joint.support is :pin | :slider { rows[2 * j] = held_still(size, 2 * j) }
    if joint.support is :pin | :roller { rows[2 * j + 1] = held_still(size, 2 * j + 1) }
  }

  pivots = eliminate(edit rows)
  is_rigid = pivots.size == size
  if rows[pivots.size..].any(row => row[size].abs() > 1e-7) {
    return Answer { forces: none, is_rigid }
  }

  var moves = List.filled(size, 0.0), forces = List.filled(frame.members.size, 0.0)
  for row, column in pivots { moves[column] = rows[row][size] / rows[row][column] }
  for m in 0..frame.members.size {
    if broken.has(m) { continue }
    (stretch, rate) = spring(frame, m)
    for i in 0..size { forces[m] += rate * stretch[i] * moves[i] }
  }

  Answer { forces, is_rigid }
}

// How far a member stretches for each way that a joint can move, and its force for each stretch.
fn spring(frame: Frame, m: Size) -> (List<F64>, F64) {
  member = frame.members[m]
  dx = frame.joints[member.to].at.x - frame.joints[member.from].at.x
  dy = frame.joints[member.to].at.y - frame.joints[member.from].at.y
  length = dx.hypot(dy)
  var stretch = List.filled(2 * frame.joints.size, 0.0)
  stretch[2 * member.from] = -dx / length
  stretch[2 * member.from + 1] = -dy / length
  stretch[2 * member.to] = dx / length
  stretch[2 * member.to + 1] = dy / length
  (stretch, member.stiffness / length)
}

fn held_still(size: Size, column: Int) -> List<F64> {
  List.filled_by(size + 1, i => if i == column { 1.0 } else { 0.0 })
}

// Gauss-Jordan elimination. Returns the column of each row's pivot.
fn eliminate(edit rows: List<List<F64>>) -> List<Int> {
  var pivots = List<Int>()
  for column in 0..rows.size {
    top = pivots.size
    best = top + (rows[top..].find_max_by(row => row[column].abs()) else 0)
    if rows[best][column].abs() < 1e-9 { continue }
    rows.swap(top, best)
    for other in 0..rows.size {
      if other == top { continue }
      times = rows[other][column] / rows[top][column]
      for j in 0..=rows.size { rows[other][j] -= times * rows[top][j] }
    }

    pivots.push(column)
  }

  pivots
}

// How much of its strength each member uses under `load`.
pub fn usage(frame: Frame, forces: [F64], load: F64) -> List<F64> {
  List.filled_by(forces.size, m => {
    max(forces[m] * load / frame.members[m].pull, -forces[m] * load / frame.members[m].push)
  })
}
