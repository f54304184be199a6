// Why a limit on each member's layers is also one on the layers between two joints.
part of budget

// With no repeats, all the layers between two joints belong to one member.
proof fn one_member_between(members: [Member], a: Int, b: Int, max_layers: Layers) {
  require has_no_repeats(members)
  require every member in members { layers_if_between(member, a, b) <= max_layers }

  claim layers_between(members, a, b) <= max_layers

  last = members.last() else return
  rest = members[..members.size - 1]
  if layers_if_between(last, a, b) == 0 {
    one_member_between(rest, a, b, max_layers)
  } else {
    // Any other member of sticks there would be a repeat.
    prove every member in rest { layers_if_between(member, a, b) == 0 }
  }
}
