// Works out the force in each member under a load of 1. Forces grow in step with the load.
//
// Each member is a spring, so where balance alone doesn't settle the forces, the stiffer and
// shorter members take more. The frame is taken to keep its shape, as stiff sticks nearly do.
import vectors { vec2 }
import ./balance
import ./factor { Entry, Factor }
import ./frame { Frame, Member, Point }
import ./stability

// `forces` is positive for a pull. `sag` is how far each joint moves, on a scale of its own.
pub data Solution { forces: List<F64>, sag: List<Point> }

// Rounding kept the forces from balancing, though the load drives no motion, or it hid whether a
// tiny part of the load drives one.
pub data Unsolved {}

// A joint's columns in the equations. It has none for a direction that its support holds.
data Columns { x: Size?, y: Size? }

// Each round after the first solves for what the rounds before have left unbalanced.
const rounds = 4

// A motion is free if it stretches the members by less than this share of its size. It's limp under
// the second share: a frame can resist it, but with forces too large to balance to the last digit.
// So a frame also moves freely if its forces don't balance and the load drives a limp motion.
const free_stretch = 1e-9
const limp_stretch = 1e-6

// If the load does less work than this along a motion, that's rounding.
const least_work = 1e-9

// What a lighter load than this does to a frame that can swing is lost in rounding.
const least_share = 1e-8

// Returns none if the frame can move freely.
pub fn solve(frame: Frame, is_broken: [Bool]) -> Solution? {
  require is_broken.size == frame.members.size

  claim if succeeds and result is some(solution) {
    solution.forces.size == frame.members.size
      and balance.balances(frame, solution.forces)
      and every i in 0..is_broken.size {
        if is_broken[i] { solution.forces[i] == 0.0 }
      }
  }

  equations = Equations(frame, is_broken)
  free_motions = equations.factor.null_space(free_stretch)
  (found, sag) = equations.solve(free_motions)
  noise = noise_in(frame, found)
  forces = List.filled_by(is_broken.size, i => if is_broken[i] or found[i].abs() < noise {
    0.0
  } else {
    found[i]
  })

  if not balance.is_balanced(frame, forces) {
    limp_motions = equations.factor.null_space(limp_stretch)
    if not equations.drives(limp_motions, least_work) { fail Unsolved {} }
    return none
  }

  // The balance check allows a millionth of the whole load, which can hide a light part of it.
  lightest = frame.lightest_share()
  if equations.drives(free_motions, max(lightest * 1e-6, least_work)) { return none }

  motions = free_motions.map(motion => equations.by_joint(motion))
  if not stability.stays_put(frame, forces, motions) { return none }
  if lightest < least_share and not motions.is_empty() { fail Unsolved {} }

  Solution { forces, sag: equations.by_joint(sag) }
}

// A smaller force than this is rounding, which mustn't break a very weak member that carries
// nothing. It stays well under the lightest load, whose forces are real however small they are.
fn noise_in(frame: Frame, forces: [F64]) -> F64 {
  largest = forces.map(force => force.abs()).max() else panic("a frame has members")
  min(largest * 1e-12, frame.lightest_share() * 1e-6)
}

// A member's stretch is the sum of `entries` times the joints' moves, and its force is `rate` times
// that.
data Spring { member: Size, entries: List<Entry>, rate: F64 }

type Equations {
  columns: List<Columns>,
  loads: List<F64>,
  springs: List<Spring>,
  member_count: Size,
  factor: Factor,
}

fn Equations.new(frame: Frame, is_broken: [Bool]) -> Equations {
  var columns = List.filled(frame.joints.size, Columns { x: none, y: none }), loads = List<F64>()
  for index in joints_lengthwise(frame) {
    joint = frame.joints[index]
    if not joint.support.holds_x {
      columns[index].x = loads.size
      loads.push(0.0)
    }

    if not joint.support.holds_y {
      columns[index].y = loads.size
      loads.push(-joint.share)
    }
  }

  var springs = List<Spring>()
  for index, member in frame.members {
    if is_broken[index] { continue }
    span = frame.span(member)
    along = span / span.length()
    entries = columns[member.from].entries(-along) + columns[member.to].entries(along)
    springs.push(Spring { member: index, entries, rate: spring_rate(frame, member) })
  }

  springs.sort_by(spring => spring.entries.map(entry => entry.column).min() else 0)
  softest =
    frame.members.map(member => spring_rate(frame, member)).min() else panic("a frame has members")
  var rows = Factor(loads.size, softest.sqrt())
  for spring in springs { rows.add_row(spring.entries, spring.rate.sqrt()) }
  Equations { columns, loads, springs, member_count: frame.members.size, factor: rows }
}

fn spring_rate(frame: Frame, member: Member) -> F64 {
  member.stiffness / frame.span(member).length()
}

// Numbering the joints along the frame keeps each member's columns close together, so a long bridge
// takes time in proportion to its length.
fn joints_lengthwise(frame: Frame) -> List<Size> {
  axis = frame.extent().dominant_axis()
  indexes: List<Size> = List.filled_by(frame.joints.size, i => i)
  indexes.sorted_by(i => frame.joints[i].at.component(axis))
}

fn Columns.entries(self, direction: Point) -> List<Entry> {
  var entries = List<Entry>()
  if @x is some(column) { entries.push(Entry { column, value: direction.x }) }
  if @y is some(column) { entries.push(Entry { column, value: direction.y }) }
  entries
}

// Returns each member's force, and the move in each column. No member resists a free motion, so
// those are left out of both the load and the moves.
fn Equations.solve(self, free_motions: [List<F64>]) -> (List<F64>, List<F64>) {
  var forces = List.filled(@member_count, 0.0), moves = List.filled(@loads.size, 0.0)
  var unbalanced = copy @loads
  for _ in 0..rounds {
    factor.remove_parts_along(edit unbalanced, free_motions)
    var step = @factor.solve(copy unbalanced)
    factor.remove_parts_along(edit step, free_motions)
    for column, move in step { moves[column] += move }
    for spring in @springs {
      force = spring.rate * spring.entries.sum(entry => entry.value * step[entry.column])
      forces[spring.member] += force
      for entry in spring.entries { unbalanced[entry.column] -= entry.value * force }
    }
  }

  (forces, moves)
}

// Whether the load does more than this much work along any of these motions.
fn Equations.drives(self, motions: [List<F64>], work: F64) -> Bool {
  motions.any(motion => factor.dot(motion, @loads).abs() > work)
}

fn Equations.by_joint(self, moves: [F64]) -> List<Point> {
  @columns.map(columns => vec2(move_in(moves, columns.x), move_in(moves, columns.y)))
}

fn move_in(moves: [F64], column: Size?) -> F64 {
  if column is some(at) { moves[at] } else { 0.0 }
}
