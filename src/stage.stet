// Places a frame in the picture, with something for each support to rest on and a bucket for each
// load. Everything here is in pixels, and y runs down.
import vectors { vec2 }
import ./frame { Frame, Member, Point }
import ./sticks

pub const width = 960.0
pub const ceiling = 104.0
pub const rope_length = 30.0

// How far a support's joint is from the block that it rests on.
pub const support_height = 18.0

const room_for_frame = vec2(700.0, 300.0)
const room_above = 56.0
const room_below = 220.0
const block_half_width = 22.0

// A frame is crowded if its members are so short that they'd be narrower than this.
const least_roomy_width = 3.5

pub data Block { low: Point, high: Point }

pub fn Block.has(self, at: Point) -> Bool { @low.x < at.x < @high.x and @low.y < at.y < @high.y }

pub fn Block.is_bank(self) -> Bool { @low.x == 0.0 or @high.x == width }

// A bank doesn't end at the picture's edge, so nothing can fall off it there, or get in behind it.
pub fn Block.continued(self) -> Block {
  Block {
    low: vec2(if @low.x == 0.0 { -F64.infinity() } else { @low.x }, @low.y),
    high: vec2(if @high.x == width { F64.infinity() } else { @high.x }, @high.y),
  }
}

// `toward` is the direction from the joint to its block.
pub data Mount { joint: Size, toward: Point, block: Block }
pub data Bucket { joint: Size, height: F64 }

// `plain_width` is the width of a member that has one layer, or typed strengths.
pub data Stage {
  joints: List<Point>,
  label_sides: List<Point>,
  mounts: List<Mount>,
  buckets: List<Bucket>,
  floor: F64,
  plain_width: F64,
  is_crowded: Bool,
}

pub fn Stage.new(frame: Frame) -> Stage {
  (low, high) = frame.bounds()
  extent = frame.extent()
  scale = 1.0 / (extent / room_for_frame).max_abs_component()
  top = ceiling + room_above
  middle = (low.x + high.x) / 2.0
  joints = frame.joints.map(joint => {
    vec2(width / 2.0 + (joint.at.x - middle) * scale, top + (high.y - joint.at.y) * scale)
  })

  floor = top + extent.y * scale + room_below
  var mounts = List<Mount>(), buckets = List<Bucket>()
  for index, joint in frame.joints {
    if joint.support is not :free {
      toward = mount_direction(frame, index)
      mounts.push(Mount { joint: index, toward, block: block_for(joints, index, toward, floor) })
    }

    if joint.share > 0.0 {
      buckets.push(Bucket { joint: index, height: max(54.0 * joint.share.sqrt(), 8.0) })
    }
  }

  usual_length = frame.members.sum(member => frame.span(member).length()) / F64(frame.members.size)

  // A single stick is drawn narrower, to leave room for nine layers.
  widest = if sticks.are_in(frame) { 5.0 } else { 8.0 }
  fitting_width = usual_length * scale / 14.0
  plain_width = fitting_width.clamp(1.0, widest)
  is_crowded = fitting_width < least_roomy_width
  label_sides = clearest_sides(frame, joints, mounts)
  Stage { joints, label_sides, mounts, buckets, floor, plain_width, is_crowded }
}

// A member with typed strengths has no layers, and is drawn as wide as one.
pub fn Stage.width_of(self, member: Member) -> F64 {
  stack = member.stack else return @plain_width
  @plain_width + F64(stack.layers - 1) * max(@plain_width / 2.0, 1.0)
}

// A support is on a wall if it's a slider or is in line with another above or below it, on the
// ceiling if the frame hangs from it, and otherwise on the ground.
fn mount_direction(frame: Frame, index: Size) -> Point {
  joint = frame.joints[index]
  is_stacked = frame.joints.any(other => {
    other.support is not :free and other.at.x == joint.at.x and other.at.y != joint.at.y
  })

  if joint.support is :slider or (joint.support is :pin and is_stacked) {
    (low, high) = frame.bounds()
    return vec2(if joint.at.x <= (low.x + high.x) / 2.0 { -1.0 } else { 1.0 }, 0.0)
  }

  hangs = frame.members.all(member => {
    other = frame.joints[if member.from == index { member.to } else { member.from }]
    is_attached = member.from == index or member.to == index
    not is_attached or other.support is not :free or other.at.y < joint.at.y
  })

  vec2(0.0, if hangs { -1.0 } else { 1.0 })
}

// A block at either end of the frame runs to the picture's edge, as a bank or a wall.
fn block_for(joints: [Point], index: Size, toward: Point, floor: F64) -> Block {
  at = joints[index]
  face = at + toward * support_height
  is_leftmost = joints.all(other => other.x >= at.x)
  is_rightmost = joints.all(other => other.x <= at.x)
  if toward.x < 0.0 {
    left = if is_leftmost { 0.0 } else { face.x - block_half_width }
    return Block { low: vec2(left, ceiling), high: vec2(face.x, floor) }
  }

  if toward.x > 0.0 {
    right = if is_rightmost { width } else { face.x + block_half_width }
    return Block { low: vec2(face.x, ceiling), high: vec2(right, floor) }
  }

  (left, right) = (at.x - block_half_width, at.x + block_half_width)
  if toward.y < 0.0 {
    return Block { low: vec2(left, ceiling), high: vec2(right, face.y) }
  }

  Block {
    low: vec2(if is_leftmost { 0.0 } else { left }, face.y),
    high: vec2(if is_rightmost { width } else { right }, floor),
  }
}

// For each joint, the direction that's furthest from its members, support and rope.
fn clearest_sides(frame: Frame, joints: [Point], mounts: [Mount]) -> List<Point> {
  var taken = List.filled(joints.size, List<Point>())
  for member in frame.members {
    along = (joints[member.to] - joints[member.from]).normalize_or_zero()
    taken[member.from].push(along)
    taken[member.to].push(-along)
  }

  for mount in mounts { taken[mount.joint].push(mount.toward) }
  for index, joint in frame.joints {
    if joint.share > 0.0 { taken[index].push(vec2(0.0, 1.0)) }
  }

  sides = List.filled_by(16, step => {
    angle = (22.5 * F64(step)).to_radians()
    vec2(angle.sin(), -angle.cos())
  })

  taken.map(directions => {
    sides.min_by(side => directions.map(direction => direction.dot(side)).max() else -1.0)
      else panic("there are sides")
  })
}

// Where each bucket's handle is, when it hangs straight down from these joints.
pub fn Stage.hanging_buckets(self, joints: [Point]) -> List<Point> {
  @buckets.map(bucket => joints[bucket.joint] + vec2(0.0, rope_length))
}
