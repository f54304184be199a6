// Raises the load and breaks members, one at a time, until the frame can move freely.
part proofs/collapse

import ./balance
import ./frame { Frame, Member, Point }
import ./statics
import ./tie

// One member's failure. `forces` and `sag` are for a load of 1, just before it broke.
pub data Break { member: Size, load: F64, forces: List<F64>, sag: List<Point> }

// A force as a share of the member's strength in that direction.
pub fn strain(member: Member, force: F64) -> F64 {
  claim identical(result, overload(member, force))

  force.abs() / member.strength_against(force)
}

// Returns the breaks in order. The frame falls after the last, or at once if there are none.
pub fn load_until_it_drops(frame: Frame) -> List<Break> {
  claim if succeeds {
    every step in result { balance.balances(frame, step.forces) }
  }

  claim if succeeds {
    every step in result { is_first_of_worst(frame, step.forces, step.member) }
  }

  claim if succeeds { broken_stay_broken(result) }
  claim if succeeds {
    every i in 1..result.size { result[i - 1].load <= result[i].load }
  }

  claim if succeeds {
    every i in 0..result.size { is_load_right(frame, result, i) }
  }

  // The harm, in forces and strengths alone: a member breaks when it could have held, or the load
  // rises past what another could bear. The range only keeps the floats from overflowing.
  claim if succeeds {
    every i, step in result {
      if is_in_range(step) {
        suits_strengths(frame, step, i == 0 or step.load > result[i - 1].load)
      }
    }
  }

  // The list is whole. It goes on while the solver finds that the rest stands, and ends as soon as
  // it finds that the rest can move.
  claim if succeeds {
    every i in 0..result.size {
      stands_with(frame, broken_by(frame, result[..i]), result[i].forces)
    }
  }

  claim if succeeds { statics.solve(frame, broken_by(frame, result)) is none }

  var breaks = List<Break>(), is_broken = List.filled(frame.members.size, false), load = 0.0
  loop {
    invariant breaks.size > 0 or identical(load, 0.0)
    invariant is_broken == broken_by(frame, breaks)

    // Each break so far came from a frame that stood without the ones before it.
    invariant every i in 0..breaks.size {
      stands_with(frame, broken_by(frame, breaks[..i]), breaks[i].forces)
    }

    solution = statics.solve(frame, is_broken) else return breaks
    member = most_strained(frame, solution.forces)

    // If the member is already past its strength, it breaks at the load that's hanging there.
    limit = 1.0 / strain(frame.members[member], solution.forces[member])
    if limit > load { load = limit }
    is_broken[member] = true
    breaks.push(Break { member, load, forces: solution.forces, sag: solution.sag })
    proof load_suits_strengths(frame, breaks, breaks.size - 1)
  }
}

// A frame that can move freely from the start holds nothing.
pub fn falling_load(breaks: [Break]) -> F64 { breaks.last()?.load else 0.0 }

fn most_strained(frame: Frame, forces: [F64]) -> Size {
  require forces.size == frame.members.size, forces.size > 0

  claim is_first_of_worst(frame, forces, result)
  claim forces[result] != 0.0

  strains = List.filled_by(forces.size, i => strain(frame.members[i], forces[i]))
  var worst = 0
  for index, value in strains {
    invariant 0 <= worst < strains.size
    invariant every i in 0..index { not (strains[i] > strains[worst]) }

    if value > strains[worst] { worst = index }
  }

  if not (strains[worst] > 0.0) { panic("a load that balances puts a force in some member") }

  // Rounding mustn't choose between the two halves of a symmetric bridge.
  chosen = strains.find_where(value => not tie.exceeds(strains[worst], value))
    else panic("the worst member is tied with itself")
  prove every earlier in 0..chosen { is_worse(frame, forces, worst, earlier) }
  chosen
}

spec fn overload(member: Member, force: F64) -> F64 {
  if force < 0.0 { force.abs() / member.push } else { force.abs() / member.pull }
}

// Whether member `a` is more overloaded than member `b`, by more than one part in a billion.
spec fn is_worse(frame: Frame, forces: [F64], a: Int, b: Int) -> Bool {
  0 <= a < forces.size
    and 0 <= b < forces.size
    and forces.size == frame.members.size
    and overload(frame.members[a], forces[a]) > overload(frame.members[b], forces[b]) * 1.000000001
}

// No member is worse than the chosen one, and that's true of none that's listed before it.
spec fn is_first_of_worst(frame: Frame, forces: [F64], chosen: Int) -> Bool {
  0 <= chosen < forces.size
    and forces.size == frame.members.size
    and (every other in 0..forces.size { not is_worse(frame, forces, other, chosen) })
    and every earlier in 0..chosen {
      any other in 0..forces.size { is_worse(frame, forces, other, earlier) }
    }
}

spec fn is_in_range(step: Break) -> Bool {
  own = step.forces.get(step.member) else return true
  step.load <= 1e30 and own.abs() >= 1e-20 and every force in step.forces { force.abs() <= 1e20 }
}

// The member that broke had reached its strength. If the load rose to break it, none was past its
// own. Both are to two parts in a billion, which leaves room for a tie.
spec fn suits_strengths(frame: Frame, step: Break, has_risen: Bool) -> Bool {
  opaque
  step.member < step.forces.size
    and step.forces.size == frame.members.size
    and not bears(frame.members[step.member], step.forces[step.member] * step.load, 0.999999998)
    and if has_risen {
      every i, member in frame.members { bears(member, step.forces[i] * step.load, 1.000000002) }
    }
}

// Whether a force is within this many times the member's strengths.
spec fn bears(member: Member, force: F64, times: F64) -> Bool {
  -member.push * times <= force <= member.pull * times
}

// The solver finds that the frame stands without these members, and gives these forces.
spec fn stands_with(frame: Frame, is_broken: [Bool], forces: [F64]) -> Bool {
  opaque
  is_broken.size == frame.members.size
    and statics.solve(frame, is_broken) returns some(solution)
    and identical(solution.forces, forces)
}

// For each member, whether it's one of these breaks.
spec fn broken_by(frame: Frame, breaks: [Break]) -> [Bool] {
  claim result.size == frame.members.size

  range_list(0, frame.members.size).map(member => breaks.any(step => step.member == member))
}

// No member breaks twice, and none has a force after it has broken.
spec fn broken_stay_broken(breaks: [Break]) -> Bool {
  every later in 0..breaks.size {
    every earlier in 0..later {
      breaks[earlier].member != breaks[later].member
        and breaks[earlier].member < breaks[later].forces.size
        and breaks[later].forces[breaks[earlier].member] == 0.0
    }
  }
}

// A member breaks at the load that brings it to its strength, unless the load is already higher.
spec fn is_load_right(frame: Frame, breaks: [Break], at: Int) -> Bool {
  step = breaks.get(at) else return false
  member = frame.members.get(step.member) else return false
  force = step.forces.get(step.member) else return false
  before = if at == 0 { 0.0 } else { breaks[at - 1].load }
  at_strength = 1.0 / overload(member, force)
  identical(step.load, if at_strength > before { at_strength } else { before })
}
