import ./samples { frame_of, hook_of_sticks }
import ./statics
import ./workshop

// The layers that are chosen for each member. One with typed strengths has none, so it gives 0.
fn layers_for(description: Str, budget: Budget, max_layers: Layers = 9) -> List<Int> {
  design = best_design(frame_of(description), budget, max_layers)
  design.members.map(member => member.stack?.layers else 0)
}

// Each layer takes two sticks.
const long_hook = hook_of_sticks(length: "2")

test "a layer is added only if all of its sticks fit, and never a tenth" {
  (budget, layers) = each((2, 1), (3, 1), (4, 2), (17, 8), (18, 9), (10_000, 9))
  expect layers_for(long_hook, budget) == [layers]
}

test "a member stops at the limit on layers, or sooner if the sticks run out" {
  max_layers = each(1..=9)
  expect layers_for(long_hook, 10_000, max_layers) == [max_layers]
  expect layers_for(long_hook, 8, max_layers) == [min(max_layers, 4)]
}

test "a member that's at the limit is passed over for the next one to break" {
  // The post under B buckles first, however many layers the hanger above it has.
  propped = """
    stick 1 50 10 1; joint A 0 -3; joint B 0 0; joint C 0 1; support A pin; support C pin; load B
    member A B 2; member C B
    """
  expect layers_for(propped, 100, 2) == [2, 2]
}

test "the limit doesn't touch a member with typed strengths, whatever its stiffness" {
  tied = "{long_hook}; member A B 5 5 {each(2, 3, 1000)}"
  expect best_design(frame_of(tied), 100, 1) == frame_of(tied)
  expect best_design(frame_of(tied), 100, 2) == frame_of(tied.replace("A B 1;", "A B 2;"))
}

test "a frame that's already over the limit is refused, for its first such member" {
  thick = """
    {hook_of_sticks(length: "2", layers: 2)}
    joint C 0 2; support C pin; member C B 3; joint D 0 2; support D pin; member D B 4
    """
  expect layers_for(thick, 100, 1) fails Refusal.too_thick(0, 2)
  expect layers_for(thick, 100, 2) fails Refusal.too_thick(1, 3)
  expect layers_for(thick, 100, 3) fails Refusal.too_thick(2, 4)
  expect layers_for(thick, 100, 4) == [4, 4, 4]
  expect layers_for(thick, 17, 1) fails Refusal.over_budget(18)
}

test "no layer is added that would take a strength out of range" {
  expect layers_for(long_hook.replace("50 10 10", each("3e8 10 10", "50 3e8 1e9")), 100) == [3]
}

test "a member whose layer doesn't fit is passed over for the next one to break" {
  // The post under B buckles first, and a layer of it takes three sticks.
  propped = """
    stick 1 50 10 10; joint A 0 -3; joint B 0 0; joint C 0 1; support A pin; support C pin; load B
    member A B; member C B
    """
  expect layers_for(propped, 6) == [1, 3]
}

// Four layers would hold until C-D breaks, and D's load is too light to tell what happens then.
test "the search stops at a design that can't be balanced, unless that's the one described" {
  hooks = """
    stick 1 3e6 1 1; joint A 0 1; joint B 0 0; joint C 1 1; joint D 1 0; load B 1e9; load D 1e-7
    support A pin; support C pin; support B slider; support D slider; member C D 1e-9 1; member A B
    """
  expect layers_for(hooks, 100) == [0, 3]
  expect layers_for("{hooks} 4", 100) fails statics.Unsolved {}
}

test "a layer that gains nothing isn't kept, unless later ones make it worth while" {
  vee = """
    stick 5 50 10 10; joint A -3 4; joint B 3 4; joint C 0 0; support A pin; support B pin; load C
    member A C; member B C
    """
  expect layers_for(vee, 3) == [1, 1]
  expect layers_for(vee, 4) == [2, 2]
  expect layers_for(vee, 5) == [2, 2]
}

fn chosen_among(loads: [F64]) -> Text {
  trials = List.filled_by(loads.size, at => {
    Trial { design: Frame { ..samples.roof(), title: "{at}" }, load: loads[at] }
  })

  var leaders = copy trials[..1]
  for trial in trials[1..] { enter(edit leaders, trial) }
  leaders[0].design.title
}

test "the earliest design that's tied with the strongest is chosen" {
  expect chosen_among([5.0, 4.0, 0.0]) == "0"
  expect chosen_among([1.0, 3.0, 2.0, 3.0]) == "1"
  expect chosen_among([1.0, 1.0000000007]) == "0"
  expect chosen_among([1.0, 1.0000000007, 1.0000000014]) == "1"
  expect chosen_among([1.0, 1.0000000007, 1.0000000014, 1.0000000028]) == "3"
}

// Returns the load of each design that the plain search tried.
fn check_against_workshop(seed: u64, spare: Int, max_layers: Layers = 9) -> List<F64> {
  mine = samples.random_design(seed, min(max_layers, 3))
  budget = workshop.all_sticks(mine) + spare
  trials = workshop.trials(mine, budget, max_layers)
  expect best_design(frame_of(mine.description()), budget, max_layers)
    == frame_of(workshop.chosen(trials).description())
  trials.map(trial => trial.1)
}

type Spare = Int where 0 <= it <= 200

test "chooses the design that a plain search does" (seed: u64, spare: Spare) {
  _ = check_against_workshop(seed, spare)
}

test "agrees with the plain search under a limit" (seed: u64, spare: Spare, max_layers: Layers) {
  _ = check_against_workshop(seed, spare, max_layers)
}

test "agrees with the plain search on frames that thickening weakens" {
  searches = List.filled_by(200, seed => check_against_workshop(u64(seed), 30))
  expect searches.count(loads => loads.any(load => load > 1.01 * loads[loads.size - 1])) >= 10
  expect searches.count(loads => loads.any(load => load < 0.99 * loads[0])) >= 3
}
