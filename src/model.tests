// A slow, plain version of the whole test to destruction. It calls nothing of the program's, and
// solves the full stiffness matrix by elimination.
import ./frame { Frame }

pub table Fate | stands: Bool {
  rigid        | true   // No joint can move.
  loose        | true   // It can roll, or a part that carries nothing can swing.
  hangs        | true   // It can swing, and the load pulls it back.
  poised       | false  // It can swing, and the load neither pulls it back nor tips it.
  topples      | false  // The load balances as a pencil does on its point.
  unbalanced   | false  // Nothing balances the load.
}

// `forces` is none if nothing balances the load.
pub data Answer { forces: List<F64>?, fate: Fate }

pub fn solve(frame: Frame, broken: [Size]) -> Answer {
  size = 2 * frame.joints.size

  // The last column is the load.
  var rows = List.filled(size, List.filled(size + 1, 0.0))
  for m in 0..frame.members.size {
    if broken.has(m) { continue }
    (stretch, rate) = spring(frame, m)
    for i in 0..size {
      for j in 0..size { rows[i][j] += rate * stretch[i] * stretch[j] }
    }
  }

  for j, joint in frame.joints {
    rows[2 * j + 1][size] = -joint.share
    if joint.support is :pin | :slider { rows[2 * j] = held_still(size, 2 * j) }
    if joint.support is :pin | :roller { rows[2 * j + 1] = held_still(size, 2 * j + 1) }
  }

  pivots = eliminate(edit rows)
  if rows[pivots.size..].any(row => row[size].abs() > 1e-7) {
    return Answer { forces: none, fate: :unbalanced }
  }

  var moves = List.filled(size, 0.0), forces = List.filled(frame.members.size, 0.0)
  for row, column in pivots { moves[column] = rows[row][size] / rows[row][column] }
  for m in 0..frame.members.size {
    if broken.has(m) { continue }
    (stretch, rate) = spring(frame, m)
    for i in 0..size { forces[m] += rate * stretch[i] * moves[i] }
  }

  Answer { forces, fate: fate_of(frame, forces, free_motions(rows, pivots)) }
}

// One motion that stretches nothing for each column that has no pivot.
fn free_motions(rows: [List<F64>], pivots: [Int]) -> List<List<F64>> {
  var motions = List<List<F64>>()
  for free in 0..rows.size {
    if pivots.has(free) { continue }
    var motion = List.filled(rows.size, 0.0)
    motion[free] = 1.0
    for row, column in pivots { motion[column] = -rows[row][free] / rows[row][column] }
    motions.push(motion)
  }

  motions
}

// Counts the motions that lift the load and those that lower it. Any other that turns a member with
// a force in it leaves the load level.
fn fate_of(frame: Frame, forces: [F64], motions: [List<F64>]) -> Fate {
  if motions.is_empty() { return :rigid }
  lifts = eigenvalues(lift_table(frame, forces, motions))
  turns = eigenvalues(lift_table(frame, forces.map(force => force.abs()), motions))
  if lifts.any(lift => lift < -1e-9) { return :topples }
  lifting = lifts.count(lift => lift > 1e-9)
  if lifting < turns.count(turn => turn > 1e-9) { return :poised }
  if lifting > 0 { :hangs } else { :loose }
}

// A member whose ends move d apart sideways draws them together by d² / 2L, and that lifts the load
// by its force times as much. This gives twice the total, for each pair of motions.
fn lift_table(frame: Frame, forces: [F64], motions: [List<F64>]) -> List<List<F64>> {
  var lifts = List.filled(motions.size, List.filled(motions.size, 0.0))
  for m, member in frame.members {
    (from, to) = (frame.joints[member.from].at, frame.joints[member.to].at)
    length = (to.x - from.x).hypot(to.y - from.y)
    for axis in 0..2 {
      apart = motions.map(moves => moves[2 * member.to + axis] - moves[2 * member.from + axis])
      for a in 0..motions.size {
        for b in 0..motions.size { lifts[a][b] += forces[m] * apart[a] * apart[b] / length }
      }
    }
  }

  lifts
}

// Jacobi's way: turn a symmetric matrix, two axes at a time, until only its diagonal is left.
fn eigenvalues(take rows: List<List<F64>>) -> List<F64> {
  for _ in 0..20 {
    for p in 0..rows.size {
      for q in 0..p {
        if rows[p][q].abs() < 1e-15 { continue }
        angle = (2.0 * rows[p][q] / (rows[p][p] - rows[q][q])).atan() / 2.0
        for edit row in rows { (row[p], row[q]) = turned(row[p], row[q], angle) }
        for k in 0..rows.size {
          (rows[p][k], rows[q][k]) = turned(rows[p][k], rows[q][k], angle)
        }
      }
    }
  }

  List.filled_by(rows.size, i => rows[i][i])
}

fn turned(a: F64, b: F64, angle: F64) -> (F64, F64) {
  (a * angle.cos() + b * angle.sin(), b * angle.cos() - a * angle.sin())
}

// How far a member stretches for each way that a joint can move, and its force for each stretch.
fn spring(frame: Frame, m: Size) -> (List<F64>, F64) {
  member = frame.members[m]
  dx = frame.joints[member.to].at.x - frame.joints[member.from].at.x
  dy = frame.joints[member.to].at.y - frame.joints[member.from].at.y
  length = dx.hypot(dy)
  var stretch = List.filled(2 * frame.joints.size, 0.0)
  stretch[2 * member.from] = -dx / length
  stretch[2 * member.from + 1] = -dy / length
  stretch[2 * member.to] = dx / length
  stretch[2 * member.to + 1] = dy / length
  (stretch, member.stiffness / length)
}

fn held_still(size: Size, column: Int) -> List<F64> {
  List.filled_by(size + 1, i => if i == column { 1.0 } else { 0.0 })
}

// Gauss-Jordan elimination. Returns the column of each row's pivot.
fn eliminate(edit rows: List<List<F64>>) -> List<Int> {
  var pivots = List<Int>()
  for column in 0..rows.size {
    top = pivots.size
    best = top + (rows[top..].find_max_by(row => row[column].abs()) else 0)
    if rows[best][column].abs() < 1e-9 { continue }
    rows.swap(top, best)
    for other in 0..rows.size {
      if other == top { continue }
      times = rows[other][column] / rows[top][column]
      for j in 0..=rows.size { rows[other][j] -= times * rows[top][j] }
    }

    pivots.push(column)
  }

  pivots
}

// How much of its strength each member uses under `load`.
pub fn usage(frame: Frame, forces: [F64], load: F64) -> List<F64> {
  List.filled_by(forces.size, m => {
    max(forces[m] * load / frame.members[m].pull, -forces[m] * load / frame.members[m].push)
  })
}

// The force with which a joint's support pushes it up, under a load of 1.
pub fn support_force(frame: Frame, forces: [F64], joint: Size) -> F64 {
  List.filled_by(forces.size, m => forces[m] * spring(frame, m).0[2 * joint + 1]).sum()
}
