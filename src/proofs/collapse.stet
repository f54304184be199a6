// Why rounding can't take a break's load far from the members' strengths.
part of collapse

proof fn load_suits_strengths(frame: Frame, breaks: [Break], at: Int) {
  require 0 <= at < breaks.size, is_load_right(frame, breaks, at)
  require is_first_of_worst(frame, breaks[at].forces, breaks[at].member)
  require at == 0 or breaks[at - 1].load >= 0.0

  claim if is_in_range(breaks[at]) {
    suits_strengths(frame, breaks[at], at == 0 or breaks[at].load > breaks[at - 1].load)
  }

  step = breaks[at]
  if not is_in_range(step) { return }
  (broken, force) = (frame.members[step.member], step.forces[step.member])
  prove 1e-30 <= overload(broken, force) <= 1e30
  prove 1.0 / overload(broken, force) > 0.0
  gives_way(broken, force, step.load)
  if at == 0 or step.load > breaks[at - 1].load {
    prove identical(step.load, 1.0 / overload(broken, force))
    prove every i in 0..frame.members.size {
      bears(frame.members[i], step.forces[i] * step.load, 1.000000002)
    } by {
      prove not is_worse(frame, step.forces, i, step.member)
      holds(frame.members[i], step.forces[i], broken, force)
    }
  }
}

proof fn gives_way(member: Member, force: F64, load: F64) {
  require 1e-20 <= force.abs() <= 1e20, load <= 1e30, load >= 1.0 / overload(member, force)

  claim not bears(member, force * load, 0.999999998)
}

proof fn holds(member: Member, force: F64, worst: Member, worst_force: F64) {
  require force.abs() <= 1e20, 1e-20 <= worst_force.abs() <= 1e20
  require not (overload(member, force) > overload(worst, worst_force) * 1.000000001)

  claim bears(member, force * (1.0 / overload(worst, worst_force)), 1.000000002)

  prove 1e-30 <= overload(worst, worst_force) <= 1e30
}
