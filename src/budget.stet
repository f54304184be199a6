// Thickens a frame a layer at a time, where it breaks, for as long as there are sticks.
import ./collapse { Break, falling_load }
import ./frame { Frame, Member }
import ./sticks
import ./tie { exceeds }

pub type Budget = Int where 1 <= it <= 10_000, "must be from 1 to 10000"

pub type Refusal = no_sticks | over_budget(used: Int)

// A design, and the load that it falls at.
data Trial { design: Frame, load: F64 }

pub fn best_design(mine: Frame, budget: Budget) -> Frame {
  if not sticks.are_in(mine) { fail Refusal.no_sticks }
  used = sticks.used_by(mine)
  if used > budget { fail Refusal.over_budget(used) }

  var design = copy mine, breaks = collapse.load_until_it_drops(mine)
  var leaders: List<Trial> = [Trial { design, load: falling_load(breaks) }]
  while next_design(design, breaks, budget) is some(next) {
    design = next
    breaks = collapse.load_until_it_drops(design) catch _ { break }
    enter(edit leaders, Trial { design, load: falling_load(breaks) })
  }

  leaders[0].design
}

// The leaders are the trials that could still be chosen. Each is stronger than all before it, and
// is tied with the last. There can be several, since a later trial may tie with only some of them.
fn enter(edit leaders: List<Trial>, take trial: Trial) {
  if not (trial.load > leaders[leaders.size - 1].load) { return }
  leaders.retain(leader => not exceeds(trial.load, leader.load))
  leaders.push(trial)
}

// Adds a layer to the first member to break that can take one.
fn next_design(design: Frame, breaks: [Break], budget: Budget) -> Frame? {
  spare = budget - sticks.used_by(design)
  for step in breaks {
    member = with_added_layer(design.members[step.member], spare) else continue
    var next = copy design
    next.members[step.member] = member
    return next
  }

  none
}

fn with_added_layer(member: Member, spare: Int) -> Member? {
  stack = try member.stack
  if stack.layer.sticks > spare { return none }
  layers = try sticks.Layers.of(stack.layers + 1)
  sticks.Stack { ..stack, layers }.member(member.from, member.to)
}
