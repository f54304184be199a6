// The frames that tests share. A description may have "; " between its lines.
import random
import ./frame { Frame }
import ./reading

pub const warren: Str = embed "../examples/warren.txt"
pub const warren_of_sticks: Str = embed "../examples/sticks.txt"

pub fn frame_of(description: Str) -> Frame {
  reading.read_frame(description.replace("; ", "\n")) catch e { panic("{e.describe()}") }
}

// A weight that hangs from a pin by one member. `made_of` is its strengths, or its layers.
pub fn hook(made_of: Str, length: Str = "1", top: Str = "A", end: Str = "B") -> Text {
  """
    joint {top} 0 {length}; joint {end} 0 0; support {top} pin; load {end}
    member {top} {end} {made_of}
    """
}

pub fn hook_of_sticks(stick: Str = "1 50 10 10", length: Str = "1", layers: Int = 1) -> Text {
  "stick {stick}; {hook("{layers}", length)}"
}

// Under a load of 6, the tie pulls with 4 and each rafter pushes with 5.
pub fn roof() -> Frame {
  frame_of("""
    joint A 0 0; joint B 8 0; joint C 4 3; support A pin; support B roller; load C
    member A B 100 40; member A C 90 30; member C B 80 20
    """)
}

// The same roof in sticks. C-B buckles at a push of 16, and A-C is crushed at 120.
pub const roof_of_sticks = """
  title A small roof
  stick 4 100 60 25; joint A 0 0; joint B 8 0; joint C 4 3; support A pin; support B roller
  member A B; member A C 2; member C B; load C
  """

// A weight that hangs from three sticks, with these strengths in pulling. The middle one is 4 long
// and the others are 5, so under a load of 253 the middle one takes 125, and the others 80 each.
pub fn fan(left: F64, middle: F64, right: F64) -> Frame {
  frame_of("""
    joint L -3 4; joint M 0 4; joint R 3 4; joint W 0 0; load W
    support L pin; support M pin; support R pin
    member L W {left} 1; member M W {middle} 1; member R W {right} 1
    """)
}

// Its middle member has typed strengths, and is the first to break.
pub const hanger_with_string = """
  title Hanger with a string
  unit lb; stick 5 50 30 10; joint A -3 4; joint B 0 4; joint C 3 4; joint D 0 0; support A pin
  support B pin; support C pin; member A D; member B D 5 1; member C D; load D
  """

// A weight on this many strands. The weaker half break one at a time, each at a higher load, and
// then the rest go at once.
pub fn fraying_rope(strands: Int) -> Frame {
  members = List.filled_by(strands, i => "member A B {i + 1} 1")
  frame_of("joint A 0 1; joint B 0 0; support A pin; load B; {members.join("; ")}")
}

// A bridge of square panels with both diagonals, loaded in the middle.
pub fn braced_bridge(panels: Int) -> Frame {
  var text = ""
  for i in 0..=panels {
    text += "joint b{i} {i} 0; joint t{i} {i} 1; member b{i} t{i} 90 60; "
  }

  for i in 0..panels {
    text += "member b{i} b{i + 1} 300 200; member t{i} t{i + 1} 300 200; "
    text += "member b{i} t{i + 1} 60 30; member t{i} b{i + 1} 60 30; "
  }

  frame_of("{text}support b0 pin; support b{panels} roller; load b{panels / 2}")
}

// examples/bridge.txt. B-I, K-F, J-E and D-K break.
pub fn bowed_bridge() -> Frame {
  frame_of("""
    joint A 0 0; joint B 10 0; joint C 20 0; joint D 30 0; joint E 40 0; joint F 50 0; joint G 60 0
    joint H 10 9; joint I 20 12; joint J 30 13; joint K 40 12; joint L 50 9
    support A pin; support G roller; load D 2; load C 1
    member A B 800 620 2; member B C 800 620 2; member C D 800 620 2; member D E 800 620 2
    member E F 800 620 2; member F G 800 620 2; member A H 800 620 2; member H I 800 620 2
    member I J 800 620 2; member J K 800 620 2; member K L 800 620 2; member L G 800 620 2
    member B H 400 150; member C I 400 150; member D J 400 150; member E K 400 150
    member F L 400 150; member B I 260 60; member H C 260 60; member C J 260 60; member I D 260 60
    member D K 260 60; member J E 260 60; member E L 260 60; member K F 260 60
    """)
}

pub fn warren_on_two_pins() -> Frame { frame_of(warren.replace("E roller", "E pin")) }

// Its joints aren't in the order of its supports, nor from left to right.
pub fn king_post() -> Frame {
  frame_of("""
    title King post; joint C 16 0; joint B 8 0; joint D 8 6; joint A 0 0
    support A pin; support C pin; load B
    member A B 200 80; member B C 200 80; member A D 200 50; member D C 200 80; member B D 200 80
    """)
}

pub fn tightrope() -> Frame {
  frame_of("""
    title Tightrope; joint A 0 0; joint B 10 0; joint C 20 0; support A pin; support C pin; load B
    member A B 100 40; member B C 100 40
    """)
}

// A tightrope whose middle hangs from a third pin.
pub fn hung_deck() -> Frame {
  frame_of("""
    title Hung deck; joint A 0 0; joint B 10 0; joint C 20 0; joint D 10 8
    support A pin; support C pin; support D pin; load B
    member A B 100 40; member B C 100 40; member D B 70 40
    """)
}

pub fn leaning_posts() -> Frame {
  frame_of("""
    title Leaning posts; joint A 0 0; joint B 8 0; joint C 3 4; joint D 11 4
    support A pin; support B pin; load C
    member A C 200 200; member B D 200 200; member C D 200 200; member B C 200 40
    """)
}

// When its hanger breaks, the arch still keeps the deck taut.
pub fn stiff_arch(right_support: Str) -> Frame {
  frame_of("""
    title Stiff arch; joint A 0 0; joint B 10 0; joint C 20 0; joint D 10 8; joint E 10 4
    support A pin; support C {right_support}; load B
    member A B 500 500; member B C 500 500; member A D 500 500; member D C 500 500
    member A E 500 500; member E C 500 500; member D E 500 500; member B E 30 30
    """)
}

pub type Truss = warren | pratt | howe | cross_braced

// A bridge with a pin at each end, of any length and depth, and with members of uneven strength.
pub fn truss_on_two_pins(kind: Truss, seed: u64) -> Frame {
  var rng = random.new(seed), text = "", pairs = List<Text>()
  (panels, depth) = (rng.between(3, 8), rng.between(6, 12))
  for i in 0..=panels { text += "joint b{i} {10 * i} 0; " }
  for i in 0..panels { pairs.push("b{i} b{i + 1}") }
  if kind is :warren {
    for i in 0..panels {
      text += "joint t{i} {10 * i + 5} {depth}; "
      pairs += ["b{i} t{i}", "t{i} b{i + 1}"]
      if i > 0 { pairs.push("t{i - 1} t{i}") }
    }
  } else {
    pairs += ["b0 t1", "t{panels - 1} b{panels}"]
    for i in 1..panels {
      text += "joint t{i} {10 * i} {depth}; "
      pairs.push("b{i} t{i}")
      if i == 1 { continue }
      pairs.push("t{i - 1} t{i}")

      // A Pratt truss's diagonals slope down toward the middle, and a Howe truss's slope up.
      slopes_down = (kind is :pratt) == (2 * i <= panels)
      if kind is :cross_braced or slopes_down { pairs.push("t{i - 1} b{i}") }
      if kind is :cross_braced or not slopes_down { pairs.push("b{i - 1} t{i}") }
    }
  }

  for pair in pairs {
    text += "member {pair} {rng.between(200, 400)} {rng.between(50, 150)}; "
  }

  frame_of("{text}support b0 pin; support b{panels} pin; load b{panels / 2}")
}

// A frame on a small grid, with so few kinds of stick that ties and straight lines are common.
pub fn random_frame(seed: u64) -> Frame {
  var rng = random.new(seed), text = ""
  columns = rng.between(2, 4)
  count = columns * rng.between(2, 3)
  for j in 0..count {
    text += "joint {j} {3 * (j % columns)} {-2 * (j / columns)}; "
  }

  for a in 0..count {
    for b in a + 1..count {
      is_near = (a % columns - b % columns).abs() <= 1 and b / columns - a / columns <= 1
      if b == a + 1 or (is_near and rng.chance(0.85)) {
        text += "member {a} {b} {30 * rng.between(1, 3)} {20 * rng.between(1, 2)} {rng.between(1, 2)}; "
      }
    }
  }

  var joints = List.filled_by(count, j => j)
  rng.shuffle(edit joints)
  kinds = ["pin", "pin", "roller", "slider"]
  for j in joints[2..min(count, rng.between(4, 5))] {
    text += "support {j} {kinds[rng.below(4)]}; "
  }

  for j in joints[..rng.between(1, 2)] { text += "load {j} {rng.between(1, 2)}; " }
  frame_of(text)
}

// A description in parts. `stick` is its line's four numbers. `layers` has one for each of
// `shape`'s members, or none for one that keeps its typed strengths.
pub data Design { shape: Frame, stick: (F64, F64, F64, F64), layers: List<Int?> }

pub fn Design.description(self) -> Text {
  var text = "stick {@stick.0} {@stick.1} {@stick.2} {@stick.3}\n"
  for joint in @shape.joints {
    text += "joint {joint.name} {joint.at.x} {joint.at.y}\n"
    if joint.support is not :free { text += "support {joint.name} {joint.support.name}\n" }
    if joint.share > 0.0 { text += "load {joint.name} {joint.share}\n" }
  }

  for m, member in @shape.members {
    typed = "{member.pull} {member.push} {member.stiffness}"
    made = if @layers[m] is some(layers) { "{layers}" } else { typed }
    text += "member {@shape.joints[member.from].name} {@shape.joints[member.to].name} {made}\n"
  }

  text
}

// A random frame, with its first member and most of the others made of sticks.
pub fn random_design(seed: u64, most_layers: Int) -> Design {
  var rng = random.new(seed +% 1)
  shape = random_frame(seed)
  (length, buckle) = (F64(rng.between(1, 4)), F64(10 * rng.between(1, 6)))
  var layers = List<Int?>()
  for m in 0..shape.members.size {
    layers.push(if m == 0 or rng.chance(0.85) { rng.between(1, most_layers) } else { none })
  }

  Design { shape, stick: (length, 30.0, 20.0, buckle), layers }
}

// A few joints on a narrow grid, with few members and supports, so that many of these hang, roll,
// topple or are poised.
pub fn flimsy_frame(seed: u64) -> Frame {
  var rng = random.new(seed), text = ""
  columns = rng.between(1, 3)
  var places = List.filled_by(5 * columns, place => place)
  rng.shuffle(edit places)
  count = rng.between(2, 5)
  for j, place in places[..count] { text += "joint {j} {place % columns} {place / columns}; " }

  for b in 1..count {
    parent = rng.below(b)
    for a in 0..b {
      if a == parent or rng.chance(0.5) {
        text += "member {a} {b} {30 * rng.between(1, 3)} {20 * rng.between(1, 2)} {rng.between(1, 2)}; "
      }
    }
  }

  // Joint 0 always has a support, and joint 1 a load.
  kinds = ["pin", "pin", "roller", "slider"]
  text += "support 0 {kinds[rng.below(3)]}; load 1; "
  if rng.chance(0.15) { text += "support 1 slider; " }
  for j in 2..count {
    if rng.chance(0.4) {
      text += "support {j} {kinds[rng.below(4)]}; "
    } else if rng.chance(0.4) {
      text += "load {j} {rng.between(1, 2)}; "
    }
  }

  frame_of(text)
}
