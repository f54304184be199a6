// Thickens a frame a layer at a time, where it breaks, for as long as there are sticks.
part proofs/budget

import ./collapse { Break, falling_load }
import ./frame { Frame, Member, has_no_repeats }
import ./sticks { Layers }
import ./tie { exceeds }

pub type Budget = Int where 1 <= it <= 10_000, "must be from 1 to 10000"

pub type Refusal = no_sticks | over_budget(used: Int) | too_thick(member: Size, layers: Layers)

// A design, and the load that it falls at.
data Trial { design: Frame, load: F64 }

pub fn best_design(mine: Frame, budget: Budget, max_layers: Layers) -> Frame {
  // Rule 9.
  claim if succeeds { total_sticks(result.members) <= budget }
  claim if succeeds { only_adds_layers(mine, result) }
  claim if succeeds {
    identical(result, mine)
      or falling_load(collapse.load_until_it_drops(result))
        > falling_load(collapse.load_until_it_drops(mine))
  }

  // Rule 11.
  claim if succeeds { is_within_layers(result, max_layers) }
  claim if succeeds and has_no_repeats(mine.members) {
    every a: Int, b: Int { layers_between(result.members, a, b) <= max_layers }
  } by {
    prove has_no_repeats(result.members)
    prove every a: Int, b: Int { layers_between(result.members, a, b) <= max_layers } by {
      one_member_between(result.members, a, b, max_layers)
    }
  }

  // A budget is refused just when the frame has no sticks, or too many, or too many layers.
  claim (fails Refusal)
    == ((every member in mine.members { member.stack is none })
      or total_sticks(mine.members) > budget
      or not is_within_layers(mine, max_layers))

  if not sticks.are_in(mine) { fail Refusal.no_sticks }
  used = sticks.used_by(mine)
  if used > budget { fail Refusal.over_budget(used) }
  for index, member in mine.members {
    if member.stack is some(stack) and stack.layers > max_layers {
      fail Refusal.too_thick(index, stack.layers)
    }
  }

  var design = copy mine, breaks = collapse.load_until_it_drops(mine)
  var leaders: List<Trial> = [Trial { design, load: falling_load(breaks) }]
  spec my_load = falling_load(breaks)
  while next_design(design, breaks, budget, max_layers) is some(next) {
    invariant every leader in leaders { is_within_layers(leader.design, max_layers) }
    invariant every leader in leaders { is_allowed(mine, budget, leader) }
    invariant every leader in leaders {
      leader.load > my_load or (identical(leader.design, mine) and identical(leader.load, my_load))
    }

    design = next
    breaks = collapse.load_until_it_drops(design) catch _ { break }
    trial = Trial { design, load: falling_load(breaks) }
    prove is_allowed(mine, budget, trial)
    enter(edit leaders, trial)
  }

  leaders[0].design
}

// The leaders are the trials that could still be chosen. Each is stronger than all before it, and
// is tied with the last. There can be several, since a later trial may tie with only some of them.
fn enter(edit leaders: List<Trial>, take trial: Trial) {
  require leaders.size > 0

  claim leaders.size > 0
  claim every leader in leaders {
    (any earlier in old leaders { identical(leader, earlier) })
      or (identical(leader, old trial) and leader.load > (old leaders)[(old leaders).size - 1].load)
  }

  if not (trial.load > leaders[leaders.size - 1].load) { return }
  leaders.retain(leader => not exceeds(trial.load, leader.load))
  leaders.push(trial)
}

// Adds a layer to the first member to break that can take one.
fn next_design(design: Frame, breaks: [Break], budget: Budget, max_layers: Layers) -> Frame? {
  claim if result is some(next) {
    total_sticks(next.members) <= budget and only_adds_layers(design, next)
  }

  claim if result is some(next) and is_within_layers(design, max_layers) {
    is_within_layers(next, max_layers)
  }

  spare = budget - sticks.used_by(design)
  for step in breaks {
    member = with_added_layer(design.members[step.member], spare, max_layers) else continue
    var next = copy design
    next.members[step.member] = member
    return next
  }

  none
}

fn with_added_layer(member: Member, spare: Int, max_layers: Layers) -> Member? {
  stack = try member.stack
  if stack.layer.sticks > spare or stack.layers >= max_layers { return none }
  sticks.Stack { ..stack, layers: stack.layers + 1 }.member(member.from, member.to)
}

spec fn total_sticks(members: [Member]) -> Int { members.sum(member => sticks_in(member)) }

spec fn sticks_in(member: Member) -> Int {
  if member.stack is some(stack) { stack.layers * stack.layer.sticks } else { 0 }
}

spec fn is_within_layers(design: Frame, max_layers: Int) -> Bool {
  every member in design.members {
    if member.stack is some(stack) { stack.layers <= max_layers }
  }
}

// The layers of all the members of sticks between two joints.
pub spec fn layers_between(members: [Member], a: Int, b: Int) -> Int {
  members.sum(member => layers_if_between(member, a, b))
}

spec fn layers_if_between(member: Member, a: Int, b: Int) -> Int {
  is_between = (member.from == a and member.to == b) or (member.from == b and member.to == a)
  if is_between and member.stack is some(stack) { stack.layers } else { 0 }
}

// It's my frame with layers added, within the budget, and its load is the one that it falls at.
spec fn is_allowed(mine: Frame, budget: Int, trial: Trial) -> Bool {
  opaque
  only_adds_layers(mine, trial.design)
    and total_sticks(trial.design.members) <= budget
    and collapse.load_until_it_drops(trial.design) returns breaks
    and identical(falling_load(breaks), trial.load)
}

spec fn only_adds_layers(mine: Frame, design: Frame) -> Bool {
  identical(design, Frame { ..mine, members: design.members })
    and design.members.size == mine.members.size
    and every m in 0..mine.members.size {
      identical(design.members[m], mine.members[m])
        or is_thickened(mine.members[m], design.members[m])
    }
}

// It has more of the same layers, between the same joints, and the strengths that those give.
spec fn is_thickened(before: Member, after: Member) -> Bool {
  before.stack is some(thin)
    and after.stack is some(thick)
    and thick.layers > thin.layers
    and identical(thick.layer, thin.layer)
    and thick.member(before.from, before.to) is some(made)
    and identical(after, made)
}
