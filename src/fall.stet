// Lets what's left of the frame fall. This is for the eye, in pixels, and breaks nothing more.
//
// The joints and buckets are weights. In each small step they fly freely, and are then moved back
// to where the members, ropes, tethers, supports and ground allow.
import random
import vectors { vec2 }
import ./frame { Frame, Point, Support }
import ./stage { Block, Stage, rope_length, support_height }
import ./tether { Tether }

// In pixels and seconds. It's far less than a model's real gravity, so the fall is in slow motion.
pub const gravity = 620.0

// More steps make the members stiffer.
const steps_per_second = 8000.0
const air_drag = 0.45
const ground_drag = 12.0

// A link gives this much by itself, where a joint gives 1. Without that, a link that the supports
// leave almost no way to change its length would fling its ends.
const own_give = 0.01

// Each joint starts with about this speed, or a pole that's exactly upright would never topple.
const nudge = 20.0

// The buckets together weigh this many times as much as the frame.
const load_weight = 1.5

// `lightness` is 1 over the mass, in each direction. It's 0 in a direction that a support holds.
// `depth` is how far the body reaches below `at`.
data Body { at: Point, before: Point, lightness: Point, depth: F64 }
data Link { from: Size, to: Size, length: F64, can_slacken: Bool }

// A roller or a slider is held only until it runs off its block. A roller's rail is level, and a
// slider's is upright.
data Rail { joint: Size, block: Block, is_level: Bool }

// `bodies` has the joints, and then the buckets.
pub type Fall {
  bodies: List<Body>,
  joint_count: Size,
  links: List<Link>,
  tethers: List<Tether>,
  rails: List<Rail>,
  banks: List<Block>,
  floor: F64,
}

// Starts from the frame's true shape, with the members that aren't `broken`. Lengths that were
// taken from its exaggerated sag could jam a frame that's free to fold. `torn` is a joint whose pin
// no longer holds it.
pub fn Fall.new(frame: Frame, stage: Stage, broken: Set<Size>, torn: Size?) -> Fall {
  supports = List.filled_by(frame.joints.size, j => if j == torn {
    Support.free
  } else {
    frame.joints[j].support
  })

  joints = joint_bodies(stage, supports)
  bodies = joints + bucket_bodies(frame, stage, joints)
  members = member_links(frame, stage, broken)
  Fall {
    bodies,
    joint_count: joints.size,
    links: members + rope_links(stage),
    tethers: tethers_along(members, stage, supports),
    rails: rails_under(stage, supports),
    banks: banks_clear_of(bodies, stage),
    floor: stage.floor,
  }
}

fn joint_bodies(stage: Stage, supports: [Support]) -> List<Body> {
  var rng = random.new(1), bodies = List<Body>()
  for index, support in supports {
    lightness =
      vec2(if support.holds_x { 0.0 } else { 1.0 }, if support.holds_y { 0.0 } else { 1.0 })
    speed = vec2(0.5 + rng.float(), rng.float()) * lightness * nudge
    at = stage.joints[index]

    // A roller takes its wheel down with it.
    depth = if support is :roller { support_height } else { stage.plain_width }
    bodies.push(Body { at, before: at - speed / steps_per_second, lightness, depth })
  }

  bodies
}

// Each bucket starts with the speed of the joint that it hangs from.
fn bucket_bodies(frame: Frame, stage: Stage, joints: [Body]) -> List<Body> {
  var bodies = List<Body>()
  for index, at in stage.hanging_buckets(stage.joints) {
    bucket = stage.buckets[index]
    mass = load_weight * F64(joints.size) * frame.joints[bucket.joint].share
    before = at - (joints[bucket.joint].at - joints[bucket.joint].before)
    bodies.push(Body { at, before, lightness: vec2(1.0, 1.0) / mass, depth: bucket.height })
  }

  bodies
}

fn member_links(frame: Frame, stage: Stage, broken: Set<Size>) -> List<Link> {
  var links = List<Link>()
  for index, member in frame.members {
    if broken.has(index) { continue }
    length = (stage.joints[member.to] - stage.joints[member.from]).length()
    links.push(Link { from: member.from, to: member.to, length, can_slacken: false })
  }

  links
}

fn rope_links(stage: Stage) -> List<Link> {
  List.filled_by(stage.buckets.size, index => Link {
    from: stage.buckets[index].joint,
    to: stage.joints.size + index,
    length: rope_length,
    can_slacken: true,
  })
}

// `members` mustn't include the ropes, since tethers follow paths from joint to joint, and a rope
// ends at a bucket.
fn tethers_along(members: [Link], stage: Stage, supports: [Support]) -> List<Tether> {
  pins = List.filled_by(supports.size, j => j).filter(j => supports[j] is :pin)
  tether.for_taut_lines(stage.joints, members.map(link => (Int(link.from), Int(link.to))), pins)
}

fn rails_under(stage: Stage, supports: [Support]) -> List<Rail> {
  stage.mounts.filter(mount => supports[mount.joint] is :roller | :slider).map(mount => Rail {
    joint: mount.joint,
    block: mount.block.continued(),
    is_level: supports[mount.joint] is :roller,
  })
}

// The blocks that bodies can land on. Any other is behind the frame, which falls past it.
fn banks_clear_of(bodies: [Body], stage: Stage) -> List<Block> {
  var banks = List<Block>()
  for mount in stage.mounts {
    if mount.block.is_bank() and not bodies.any(body => mount.block.has(body.at)) {
      _ = banks.push_unique(mount.block.continued())
    }
  }

  banks
}

pub fn Fall.joints(self) -> List<Point> { @bodies[..@joint_count].map(body => body.at) }
pub fn Fall.buckets(self) -> List<Point> { @bodies[@joint_count..].map(body => body.at) }

pub fn Fall.advance(edit self, seconds: F64) {
  steps = (seconds * steps_per_second).round().to_int() else panic("the time is finite")
  for _ in 0..steps {
    for edit body in @bodies { body.fly() }

    // Going through the links only one way would feed a shudder in a braced frame, until it blew
    // up.
    for link in @links { pull_together(edit @bodies, link) }
    for link in reverse @links { pull_together(edit @bodies, link) }
    for held in @tethers { @bodies[held.joint].keep_within(held) }
    for rail in @rails { @bodies[rail.joint].leave_if_off(rail) }
    for edit body in @bodies {
      for bank in @banks { body.keep_out_of(bank) }
      body.keep_above(@floor)
    }
  }
}

fn Body.fly(edit self) {
  var move = (@at - @before) * (1.0 - air_drag / steps_per_second)
  if @lightness.y > 0.0 { move.y += gravity / (steps_per_second * steps_per_second) }
  @before = @at
  @at += move
}

fn pull_together(edit bodies: [Body], link: Link) {
  (from, to) = (bodies[link.from], bodies[link.to])
  span = to.at - from.at
  length = span.length()
  if length == 0.0 or (link.can_slacken and length < link.length) { return }

  along = span / length
  give = (from.lightness + to.lightness).dot(along * along)
  pull = along * ((length - link.length) / (give + own_give))
  bodies[link.from].at += pull * from.lightness
  bodies[link.to].at -= pull * to.lightness
}

fn Body.keep_within(edit self, held: Tether) {
  span = @at - held.pin
  length = span.length()
  if length > held.reach { @at -= span * @lightness * (1.0 - held.reach / length) }
}

fn Body.leave_if_off(edit self, rail: Rail) {
  Block { low, high } = rail.block
  is_on = if rail.is_level { low.x <= @at.x <= high.x } else { low.y <= @at.y <= high.y }
  if not is_on { @lightness = vec2(1.0, 1.0) }
}

// Leaves by the nearest of the bank's top and sides.
fn Body.keep_out_of(edit self, bank: Block) {
  if not bank.has(@at) { return }
  side = if @at.x - bank.low.x < bank.high.x - @at.x { bank.low.x } else { bank.high.x }
  if @at.y - bank.low.y < (@at.x - side).abs() { @land(bank.low.y) } else { @at.x = side }
}

fn Body.keep_above(edit self, floor: F64) {
  if @at.y > floor - @depth { @land(floor - @depth) }
}

fn Body.land(edit self, y: F64) {
  @at.y = y
  @before.x += (@at.x - @before.x) * (ground_drag / steps_per_second)
}
