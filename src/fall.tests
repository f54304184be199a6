import ./collapse
import ./samples { frame_of }

fn fall_of(whole: Frame, torn: Size? = none) -> Fall {
  broken = collapse.load_until_it_drops(whole).map(step => step.member)
  Fall(whole, Stage(whole), Set.of(broken), torn)
}

fn after_falling(whole: Frame) -> Fall {
  var falling = fall_of(whole)
  falling.advance(5.0)
  falling
}

test "a broken bridge pulls its roller off the bank, and its bucket lands on the floor" {
  bridge = samples.braced_bridge(6)
  placed = Stage(bridge)
  fallen = after_falling(bridge)
  expect fallen.joints()[0] == placed.joints[0]
  expect fallen.joints()[12].y > placed.joints[12].y + 50.0
  expect fallen.joints()[12].y <= placed.floor - support_height
  expect fallen.buckets()[0].y.is_near(placed.floor - placed.buckets[0].height, 0.5)
}

test "an upright pole topples" {
  pole = frame_of("joint A 0 0; joint B 0 1; support A pin; member A B 1 1; load B")
  joints = after_falling(pole).joints()
  expect joints[1].y > joints[0].y
}

test "members keep their lengths, pins hold, and nothing goes through the floor" {
  whole = samples.random_frame(u64(each(0..40)))
  placed = Stage(whole)
  var falling = fall_of(whole)
  for _ in 0..50 {
    falling.advance(0.1)
    joints = falling.joints()
    for link in falling.links.filter(link => not link.can_slacken) {
      expect (joints[link.to] - joints[link.from]).length().is_near(link.length, 2.0)
    }

    for index, joint in whole.joints {
      expect joints[index].y <= placed.floor
      if joint.support is :pin { expect joints[index] == placed.joints[index] }
    }
  }
}

// A straight line of sticks between two pins, at any slope, with its load anywhere along it. Its
// joints come first, and it may have a truss on top that's hinged over the load.
fn taut_line(panels: Int, seed: u64) -> Frame {
  var rng = random.new(seed), text = ""
  (slope, loaded, has_truss) = (rng.float() - 0.5, rng.between(1, panels - 1), rng.chance(0.5))
  for i in 0..=panels { text += "joint b{i} {i} {slope * F64(i)}; " }
  for i in 0..panels {
    text += "member b{i} b{i + 1} 1 1; "
    if not has_truss { continue }
    text += "joint t{i} {i}.5 {slope * F64(i) + 1.0}; member b{i} t{i} 1 1; member t{i} b{i + 1} 1 1; "
    if i > 0 and i != loaded { text += "member t{i - 1} t{i} 1 1; " }
  }

  frame_of("{text}support b0 pin; support b{panels} pin; load b{loaded}")
}

type Panels = Int where 2 <= it <= 1000

// Sticks that can't stretch wouldn't let it move at all. It's lowest within the first half second.
test "a straight line between two pins stays up, however long it is" (panels: Panels, seed: u64) {
  set_time_limit(120s)
  whole = taut_line(panels, seed)
  placed = Stage(whole)
  var falling = Fall(whole, placed, Set(), none)
  for _ in 0..15 {
    falling.advance(0.04)
    for j, at in falling.joints()[..panels] { expect (at - placed.joints[j]).length() < 30.0 }
  }
}

test "a long line drops once it's cut through, or loses a pin" {
  whole = taut_line(200, u64(each(0..4)))
  placed = Stage(whole)
  loaded = placed.buckets[0].joint
  all: List<Size> = List.filled_by(whole.members.size, m => m)
  cut = all.filter(m => whole.members[m].from == loaded)
  var falling = each(Fall(whole, placed, Set.of(cut), none), Fall(whole, placed, Set(), 200))
  falling.advance(0.6)
  expect falling.joints()[loaded].y > placed.joints[loaded].y + 40.0
}

// The least height, in pixels down the picture, that the first bucket reaches in the fall.
fn top_of_bucket(whole: Frame) -> F64 {
  var falling = fall_of(whole), top = falling.buckets()[0].y
  for _ in 0..150 {
    falling.advance(0.04)
    top = min(top, falling.buckets()[0].y)
  }

  top
}

test "a roof whose tie breaks spreads past the picture's edge, and isn't thrown back up" {
  var roof = samples.roof()
  roof.members[0].pull = 1.0
  expect top_of_bucket(roof) > fall_of(roof).buckets()[0].y - 2.0
}

test "a roller that's straight under a pin doesn't fling the bucket" {
  bracket = frame_of("""
    joint A 0 0; joint B 3 0; joint C 3 -2; support B pin; support C roller; load A
    member A B 1 1; member A C 1 1; member B C 1 1
    """)
  expect top_of_bucket(bracket) > fall_of(bracket).buckets()[0].y - 2.0
}

// How high the center of weight could rise on all of the frame's speed, in pixels up the picture.
fn Fall.energy(self) -> F64 {
  var total = 0.0, total_mass = 0.0
  for index, body in @bodies {
    mass = if index < @joint_count { 1.0 } else { 1.0 / body.lightness.x }
    speed = (body.at - body.before).length() * steps_per_second
    total += mass * (speed * speed / (2.0 * gravity) - body.at.y)
    total_mass += mass
  }

  total / total_mass
}

// It may bounce, since the members are slightly springy, but never with more than it began with.
fn check_gains_no_energy(whole: Frame, torn: Size? = none) {
  var falling = fall_of(whole, torn)
  at_first = falling.energy()
  for _ in 0..150 {
    falling.advance(0.04)
    expect falling.energy() < at_first + 0.5
  }
}

fn widened(take whole: Frame, times: F64) -> Frame {
  for edit joint in whole.joints { joint.at.x *= times }
  whole
}

test "nothing but its weight drives a falling frame" (seed: u64) {
  set_time_limit(120s)
  times = each(0.2, 1.0, 3.0, 20.0)
  check_gains_no_energy(widened(samples.random_frame(seed), times))
  check_gains_no_energy(widened(samples.flimsy_frame(seed), times))
}

test "nothing but its weight drives a frame whose pin tears out" (seed: u64) {
  set_time_limit(120s)
  whole = samples.random_frame(seed)
  check_gains_no_energy(whole, whole.joints.find_last_where(joint => joint.support is :pin))
}

test "nothing but its weight drives a long line that its tethers hold" {
  set_time_limit(120s)
  var whole = taut_line(120, u64(each(0..3)))
  pitch = each(0.0, 0.05)
  for j, edit joint in whole.joints[..120] { joint.at.y += pitch * F64(min(j, 120 - j)) }
  expect not fall_of(whole).tethers.is_empty()
  check_gains_no_energy(whole)
}

test "a joint whose pin tears out drops from its stand to the bank" {
  arch = samples.stiff_arch("pin")
  var falling = fall_of(arch, 2)
  falling.advance(5.0)
  expect (falling.joints()[2].y - Stage(arch).joints[2].y).is_near(support_height, 0.5)
}

test "nothing but its weight drives a roof, whatever its pitch and whichever member breaks" {
  var roof = widened(samples.roof(), each(-4.0, -1.0, -0.5, 0.5, 1.0, 4.0))
  edit weakest = roof.members[each(0..3)]
  (weakest.pull, weakest.push) = (1.0, 1.0)
  check_gains_no_energy(roof)
}

test "nothing but its weight drives a roller or a slider that one stick all but locks" {
  (place, kind) = each(("0 -2", "roller"), ("0 2", "roller"), ("2 0", "slider"), ("-2 0", "slider"))
  check_gains_no_energy(frame_of("""
    joint P 0 0; joint S {place}; joint W {each("-3 1", "1 -1", "5 3")}; load W
    support P pin; support S {kind}; member P S 1 1; member P W 1 1; member S W 1 1
    """))
}
