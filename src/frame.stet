// A flat frame of sticks that are pinned together at their ends. x runs right, and y runs up.
import vectors { Vec2 }
import ./sticks { Stack }

pub type Point = Vec2<F64>

// These ranges keep every product and quotient of the solver far from a float's limits.
pub type Coordinate = F64 where -1e9 <= it <= 1e9
pub type Amount = F64 where 1e-9 <= it <= 1e9
pub type Stiffness = F64 where 0.001 <= it <= 1000.0

pub table Support | holds_x: Bool | holds_y: Bool {
  free            | false         | false
  pin             | true          | true
  roller          | false         | true
  slider          | true          | false
}

// `share` is the part of the load that hangs from this joint. A frame's shares add up to 1.
pub data Joint { name: Text, at: Point, support: Support = :free, share: F64 = 0.0 }

// `from` and `to` are positions in the frame's joints. `pull` and `push` are the forces that break
// the member. `stack` is the sticks that it's made of, or none if its strengths were typed.
pub data Member {
  from: Size,
  to: Size,
  pull: Amount,
  push: Amount,
  stiffness: Stiffness = 1.0,
  stack: Stack? = none,
}

// The strength that opposes this force, which is negative for a push.
pub fn Member.strength_against(self, force: F64) -> Amount {
  if force < 0.0 { @push } else { @pull }
}

// No two members of sticks have the same two joints, in either order.
pub spec fn has_no_repeats(members: [Member]) -> Bool {
  every later in 0..members.size {
    every earlier in 0..later { not repeats(members[later], members[earlier]) }
  }
}

spec fn repeats(a: Member, b: Member) -> Bool {
  a.stack is not none
    and b.stack is not none
    and ((a.from == b.from and a.to == b.to) or (a.from == b.to and a.to == b.from))
}

pub data Frame { title: Text, unit: Text, joints: List<Joint>, members: List<Member> }

// The vector from a member's first joint to its second.
pub fn Frame.span(self, member: Member) -> Point { @joints[member.to].at - @joints[member.from].at }

// The lower left and upper right corners of the box around the joints.
pub fn Frame.bounds(self) -> (Point, Point) {
  var low = @joints[0].at, high = @joints[0].at
  for joint in @joints {
    low = low.min(joint.at)
    high = high.max(joint.at)
  }

  (low, high)
}

pub fn Frame.extent(self) -> Point {
  (low, high) = @bounds()
  high - low
}

pub fn Frame.lightest_share(self) -> F64 {
  @joints.map(joint => joint.share).filter(share => share > 0.0).min()
    else panic("a frame has a load")
}

pub fn Frame.name_of(self, member: Member) -> Text {
  "{@joints[member.from].name}-{@joints[member.to].name}"
}
