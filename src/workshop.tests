// A slow, plain version of members of sticks, the budget's search and the warnings about supports,
// from README.md's words. Like the model that it uses, it calls nothing of the program's.
import ./frame { Frame, Member }
import ./model
import ./samples { Design }

fn is_equal(a: F64, b: F64) -> Bool { (a - b).abs() <= 1e-9 * max(a, b) }

fn length_of(design: Design, m: Size) -> F64 {
  member = design.shape.members[m]
  (from, to) = (design.shape.joints[member.from].at, design.shape.joints[member.to].at)
  (to.x - from.x).hypot(to.y - from.y)
}

pub fn sticks_in(design: Design, m: Size) -> Int {
  layers = design.layers[m] else return 0
  var count = 1
  loop {
    reach = F64(count) * design.stick.0
    if reach > length_of(design, m) or is_equal(reach, length_of(design, m)) { break }
    count += 1
  }

  layers * count
}

pub fn all_sticks(design: Design) -> Int {
  List.filled_by(design.layers.size, m => sticks_in(design, m)).sum()
}

// The same frame, as if the student had worked out every strength and typed it.
pub fn typed(design: Design) -> Frame {
  (whole, pull, push, buckle) = design.stick
  var frame = copy design.shape
  for m, edit member in frame.members {
    n = F64(design.layers[m] else continue)
    buckling = n * n * n * buckle * (whole / length_of(design, m)).pow(2.0)
    member = Member { ..member, pull: n * pull, push: min(n * push, buckling), stiffness: n }
  }

  frame
}

// The members that fail, in order, and the load that the frame falls at.
fn failures(frame: Frame) -> (List<Size>, F64) {
  var broken = List<Size>(), load = 0.0
  loop {
    answer = model.solve(frame, broken)
    if not answer.fate.stands { return (broken, load) }
    usage = model.usage(frame, answer.forces else panic("it stands"), 1.0)
    worst = usage.max() else panic("a frame has members")
    broken.push(usage.find_where(used => is_equal(used, worst)) else panic("one is the worst"))
    load = max(load, 1.0 / worst)
  }
}

// Every design that a budget loads, with the load that it falls at. The samples' strengths are far
// from the ends of their range.
pub fn trials(mine: Design, budget: Int, max_layers: Int) -> List<(Design, F64)> {
  (broken, load) = failures(typed(mine))
  for m in broken {
    layers = mine.layers[m] else continue
    var next = copy mine
    next.layers[m] = layers + 1
    if layers < max_layers and all_sticks(next) <= budget {
      return [(mine, load)] + trials(next, budget, max_layers)
    }
  }

  [(mine, load)]
}

pub fn chosen(loaded: [(Design, F64)]) -> Design {
  highest = loaded.map(trial => trial.1).max() else panic("mine was loaded")
  loaded.first_where(trial => is_equal(trial.1, highest))?.0 else panic("one is the highest")
}

// The warnings that this design should get, from every moment before its last break.
pub fn warnings(design: Design) -> Text {
  frame = typed(design)
  broken = failures(frame).0
  moments = List.filled_by(broken.size, count => {
    model.solve(frame, broken[..count]).forces else panic("it stands until the last break")
  })

  var text = ""
  for j, joint in frame.joints {
    if joint.support is :pin | :roller
        and moments.any(forces => model.support_force(frame, forces, j) < -1e-6) {
      text += "drops: the {joint.support.name} at {joint.name} has to hold the frame down\n"
    }
  }

  text
}
