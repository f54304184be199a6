// Rule 6, from the outside: plays the finished SVG, and compares each shot with the printed list.
import random
import vectors { Vec3, vec3 }
import ./collapse
import ./frame { Frame, Joint, Point }
import ./model
import ./picture
import ./report
import ./samples
import ./sight
import ./viewer { Mark, Viewer }

// What a student can read off one shot. `rows` are those of the list that are lit.
data Screen {
  load: Text,
  caption: Text,
  rows: List<List<Text>>,
  members: List<Mark>,
  joints: List<Point>,
  marks: List<Mark>,
}

fn Screen.new(take marks: List<Mark>) -> Screen {
  texts = marks.filter(mark => mark.tag == "text")
  [load] = texts.filter(mark => mark.has("font-size", "36")) else panic("there isn't one load")
  [caption] =
    texts.filter(mark => mark.has("fill", "#aab6c8")) else panic("there isn't one caption")
  cells = texts.filter(mark => {
    mark.has("font-size", "15") and mark.has("fill", "#dfe5ee") and mark.style.has("text-anchor")
  })

  rows =
    cells.filter(cell => cell.opacity == 1.0).map(cell => cell.text).chunks(6).map(row => copy row)
  members = marks.filter(mark => sight.is_member(mark))
  joints = marks
    .filter(mark => mark.tag == "circle" and mark.has("fill", "#111722"))
    .map(mark => mark.origin)
  Screen { load: load.text, caption: caption.text, rows, members, joints, marks }
}

fn Screen.weight(self) -> F64 {
  @load.cut(' ').0.to_float() else panic("the load isn't a number")
}

fn Screen.buckets(self) -> List<Point> {
  @marks.filter(mark => mark.has("href", "#bucket")).map(mark => mark.origin)
}

fn Screen.paths(self, color: Str) -> List<Mark> {
  @marks.filter(mark => mark.tag == "path" and mark.has("stroke", color))
}

// The picture leaves out shots and digits that move a point by less than a pixel.
fn is_at(a: Point, b: Point) -> Bool { (a - b).length() < 1.0 }

fn is_between(at: Point, from: Point, to: Point) -> Bool {
  along = (at - from).dot(to - from) / (to - from).length_squared()
  0.1 < along < 0.9 and is_at(at, from.mix(to, along))
}

// `printed` is the rows that the terminal shows, and `broken` is the member in each.
data Showing {
  frame: Frame,
  printed: List<List<Text>>,
  verdict: Text,
  broken: List<Size>,
  screens: List<Screen>,
  still: Screen,
}

fn Showing.new(frame: Frame) -> Showing {
  breaks = collapse.load_until_it_drops(frame)
  lines = report.text(frame, breaks).lines()
  viewer = Viewer(picture.svg(frame, breaks))
  Showing {
    frame,
    printed: lines[3..3 + breaks.size].map(line => cells_of(line)),
    verdict: lines[lines.size - 1],
    broken: breaks.map(step => step.member),
    screens: List.filled_by(viewer.shots, shot => Screen(viewer.marks(shot))),
    still: Screen(viewer.marks(none)),
  }
}

fn cells_of(line: Str) -> List<Text> {
  line.split_text("  ").filter(cell => not cell.is_blank()).map(cell => "{cell.trim()}")
}

// The members that the list leaves whole after this many breaks, in the order that they're drawn.
fn Showing.left_after(self, count: Size) -> List<Size> {
  all: List<Size> = List.filled_by(@frame.members.size, m => m)
  all
    .filter(m => not @broken[..count].has(m))
    .sorted_by(m => -(@frame.members[m].stack?.layers else 1))
}

fn Showing.joints_where(self, is_wanted: fn(Joint) -> Bool) -> List<Size> {
  all: List<Size> = List.filled_by(@frame.joints.size, j => j)
  all.filter(j => is_wanted(@frame.joints[j]))
}

fn Showing.check_breaks(self) {
  expect @screens[0].weight() == 0.0 and @screens[0].rows.is_empty()
  expect @screens[@screens.size - 1].rows == @printed
  for shot in 1..@screens.size {
    (before, after) = (@screens[shot - 1], @screens[shot])
    count = after.rows.size
    expect after.rows == @printed[..count]
    expect after.members.map(mark => "{mark.text.cut(':').0}")
      == @left_after(count).map(m => @frame.name_of(@frame.members[m]))
    expect after.caption == @caption_after(count)
    expect before.weight() <= after.weight()
    if count == before.rows.size {
      if count == @printed.size { expect after.load == before.load }
    } else {
      expect count == before.rows.size + 1
      expect before.load == after.rows[count - 1][1] and after.load == before.load
    }
  }
}

fn Showing.caption_after(self, count: Size) -> Text {
  if count == @printed.size { return @last_caption() }
  if count == 0 { return "Every member holds." }
  row = @printed[count - 1]
  "{row[2]} was {row[3]} at {row[1]}."
}

fn Showing.last_caption(self) -> Text { @screens[@screens.size - 1].caption }

// The still picture is the moment before the first break, above the whole list.
fn Showing.check_still(self) {
  moment = @screens.last_where(screen => screen.rows.is_empty()) else panic("it starts whole")
  expect @still.load == moment.load and @still.caption == moment.caption
  expect @still.rows == @printed and @still.members.size == @frame.members.size
}

// The list names members by their joints, so each joint needs its own name beside it.
fn Showing.check_names(self) {
  labels = @still.marks.filter(mark => mark.has("paint-order", "stroke"))
  expect labels.map(label => label.text) == @frame.joints.map(joint => joint.name)
  expect labels.map(label => label.origin) == @still.joints
}

// Each member runs between its joints, colored by the model's force at the load that's shown.
fn Showing.check_members(self) {
  for count in 0..=@broken.size {
    forces = if count == @broken.size {
      List.filled(@frame.members.size, 0.0)
    } else {
      model.solve(@frame, @broken[..count]).forces else panic("it stands until the last break")
    }

    for screen in @screens.filter(screen => screen.rows.size == count) {
      @check_members_in(screen, count, forces)
    }

    if count == 0 { @check_members_in(@still, 0, forces) }
  }
}

fn Showing.check_members_in(self, screen: Screen, count: Size, forces: [F64]) {
  usage = model.usage(@frame, forces, screen.weight())
  for index, m in @left_after(count) {
    (member, drawn) = (@frame.members[m], screen.members[index])
    expect is_at(drawn.points[0], screen.joints[member.from])
    expect is_at(drawn.points[1], screen.joints[member.to])
    expect (drawn.stroke - color_for(forces[m], usage[m])).max_abs_component() < 3.0
  }
}

// A tooltip gives a member's layers, and more of them are plainly wider. A broken member's halves
// are as wide as it was.
fn Showing.check_layers(self) {
  halves = @screens[@screens.size - 1].paths("#8a7350")
  for index, m in @left_after(0) {
    (member, drawn) = (@frame.members[m], @still.members[index])
    expect drawn.text.contains(" layer") == (member.stack is not none)
    expect sight.layers_of(drawn) == (member.stack?.layers else 1)
    width = drawn.length("stroke-width")
    for other in @still.members {
      added = sight.layers_of(drawn) - sight.layers_of(other)
      other_width = other.length("stroke-width")
      if added == 0 { expect width == other_width }
      if added > 0 { expect width >= max(other_width + 0.99, other_width * 1.1) }
    }

    if @broken.find(m) is some(at) {
      for half in halves[2 * at..2 * at + 2] { expect half.length("stroke-width") == width }
    }
  }
}

// `check_breaks` finds each unbroken member among a shot's marks. This checks that it shows.
fn Showing.check_members_are_seen(self) {
  expect sight.unseen_members(@still.marks, false) == []
  for screen in @screens {
    expect sight.unseen_members(screen.marks, screen.rows.size == @broken.size) == []
  }
}

// From pale at rest, to red when it's pulled to its limit and blue when it's pushed to it.
fn color_for(force: F64, usage: F64) -> Vec3<F64> {
  limit = if force > 0.0 { vec3(255.0, 64.0, 40.0) } else { vec3(24.0, 132.0, 255.0) }
  vec3(226.0, 220.0, 204.0).mix(limit, min(usage, 1.0))
}

// Each break so far has its number where its member was, and a half hanging from each joint.
fn Showing.check_remains(self) {
  for screen in @screens {
    @check_badges_in(screen)
    halves = screen.paths("#8a7350")
    expect halves.size == 2 * screen.rows.size
    for index, m in @broken[..screen.rows.size] {
      expect is_at(halves[2 * index].points[0], screen.joints[@frame.members[m].from])
      expect is_at(halves[2 * index + 1].points[0], screen.joints[@frame.members[m].to])
    }
  }

  @check_badges_in(@still)
}

fn Showing.check_badges_in(self, screen: Screen) {
  badges = screen.marks.filter(mark => mark.tag == "text" and mark.has("fill", "#111722"))
  expect badges.map(badge => badge.text) == screen.rows.map(row => row[0])
  for index, badge in badges {
    member = @frame.members[@broken[index]]
    expect is_between(badge.origin, @still.joints[member.from], @still.joints[member.to])
  }
}

// As each member snaps, its halves lie along it and a star marks its middle. The stars don't stay.
fn Showing.check_snaps(self) {
  for index, m in @broken {
    snap = @screens.first_where(screen => screen.rows.size > index) else panic("it never breaks")
    star = snap.paths("#fff3b8").last() else panic("there's no flash")
    member = @frame.members[m]
    (from, to) = (snap.joints[member.from], snap.joints[member.to])
    expect is_at(star.points[0].mix(star.points[10], 0.5), from.mix(to, 0.5))
    for half in snap.paths("#8a7350").last_items(2) { expect is_between(half.points[1], from, to) }
  }

  expect @screens[0].paths("#fff3b8").is_empty()
  expect @screens[@screens.size - 1].paths("#fff3b8").is_empty()
}

// A bucket hangs from each loaded joint, and its sand rises in step with the load.
fn Showing.check_buckets(self) {
  loaded = @joints_where(joint => joint.share > 0.0)
  full = @screens[@screens.size - 1].weight()
  for screen in @screens {
    ropes = screen.paths("#aab6c8").filter(mark => mark.has("stroke-width", "1.5"))
    buckets = screen.buckets()
    expect ropes.size == loaded.size and buckets.size == loaded.size
    for index, j in loaded {
      expect is_at(ropes[index].points[0], screen.joints[j])
      expect is_at(ropes[index].points[1], buckets[index])
    }

    depth = 98.0 - screen.paths("#f2c14e")[0].points[1].y
    expect depth.is_near(if full > 0.0 { 60.0 * screen.weight() / full } else { 0.0 }, 0.5)
  }
}

fn Showing.last_snap(self) -> Screen {
  @screens.first_where(screen => screen.rows.size == @broken.size) else panic("a break is missing")
}

// Until the last break, the frame only sags and shudders. After it, no member that's left gives
// way. Each only goes back from its sagged length to its true one, by the time the frame is well on
// its way down.
fn Showing.check_shape(self) {
  (whole, start) = (@screens[0], @last_snap())
  for screen in @screens {
    moves = List.filled_by(whole.joints.size, j => (screen.joints[j] - whole.joints[j]).length())
    if screen.rows.size < @broken.size {
      for move in moves { expect move < 50.0 }
      continue
    }

    for index, m in @left_after(@broken.size) {
      member = @frame.members[m]
      drawn = length_of(screen.members[index])
      real = (whole.joints[member.to] - whole.joints[member.from]).length()
      sagged = if moves.any(move => move > 100.0) { real } else { length_of(start.members[index]) }
      expect min(real, sagged) - 4.0 <= drawn <= max(real, sagged) + 4.0
    }
  }
}

fn length_of(line: Mark) -> F64 { (line.points[1] - line.points[0]).length() }

// The furthest that a joint is ever drawn from its place in the unloaded frame.
fn Showing.reach(self, joint: Size) -> F64 {
  @screens.map(screen => (screen.joints[joint] - @screens[0].joints[joint]).length()).max()
    else panic("there are shots")
}

fn Showing.says_it_catches_itself(self) -> Bool {
  @last_caption() == "{@verdict} What is left catches itself."
}

fn Showing.says_the_load_barely_moves(self) -> Bool {
  @last_caption() == "{@verdict} The load barely moves."
}

fn Showing.torn_pin(self) -> Size? {
  @joints_where(joint => @last_caption() == "{@verdict} The pin at {joint.name} tears out.").first()
}

// The most that a joint sags before the fall.
fn Showing.sag(self, joint: Size) -> F64 {
  loading = @screens.filter(screen => screen.rows.size < @broken.size) + [@last_snap()]
  loading.map(screen => (screen.joints[joint] - loading[0].joints[joint]).length()).max()
    else panic("there are shots")
}

// A loaded joint moves 40 pixels, or else the caption says whether any other does. The sag doesn't
// count, so each joint is allowed as much as it ever had.
fn Showing.check_ending(self) {
  loaded = @joints_where(joint => joint.share > 0.0)
  unloaded = @joints_where(joint => joint.share == 0.0)
  if @says_it_catches_itself() {
    for j in loaded + unloaded { expect @reach(j) - @sag(j) < 41.0 }
  } else if @says_the_load_barely_moves() {
    for j in loaded { expect @reach(j) - @sag(j) < 41.0 }
    expect unloaded.any(j => @reach(j) + @sag(j) > 39.0)
  } else {
    expect @last_caption() == @verdict or @torn_pin() is not none
    expect loaded.any(j => @reach(j) + @sag(j) > 39.0)
  }
}

// No pin moves unless the caption names it, and that one holds until the last break.
fn Showing.check_pins(self) {
  pins = @joints_where(joint => joint.support is :pin)
  for j in pins.filter(j => j != @torn_pin()) { expect @reach(j) == 0.0 }

  // Every stand remains.
  stands = @screens[@screens.size - 1].marks.filter(
    mark => mark.tag == "path" and mark.has("fill", "#7f8da3")
  )
  expect stands.map(stand => stand.points[0]) == pins.map(j => @screens[0].joints[j])

  torn = @torn_pin() else return
  members = @left_after(@broken.size).map(m => @frame.members[m])
  holding = pins.filter(j => members.any(member => member.from == j or member.to == j))
  expect holding.size >= 2 and holding.last() == torn
  expect @reach(torn) > 0.0
  for screen in @screens.filter(screen => screen.rows.size < @broken.size) + [@last_snap()] {
    expect is_at(screen.joints[torn], @screens[0].joints[torn])
  }
}

// How many pixels lower the first bucket is at the end than at the last break.
fn Showing.drop(self) -> F64 {
  @screens[@screens.size - 1].buckets()[0].y - @last_snap().buckets()[0].y
}

fn checked_showing(frame: Frame) -> Showing {
  showing = Showing(frame)
  showing.check_breaks()
  showing.check_still()
  showing.check_names()
  showing.check_members()
  showing.check_layers()
  showing.check_members_are_seen()
  showing.check_remains()
  showing.check_snaps()
  showing.check_buckets()
  showing.check_shape()
  showing.check_ending()
  showing.check_pins()
  showing
}

test "the picture of a roof, a bridge or a rope tells the list's story, and then it falls" {
  frame = each(samples.roof(), samples.braced_bridge(4), samples.fraying_rope(12))

  expect checked_showing(frame).drop() > 100.0
}

test "each member of a roof can be seen until it breaks, and the others stay in view as it falls" {
  showing = checked_showing(samples.roof())
  check_words(showing, "1  24 N  C-B  crushed  20 N  20 N", "")
  for screen in showing.screens { expect sight.unseen_members(screen.marks, false) == [] }
}

test "a weight that loses two of its three sticks swings down under the third" {
  (fan, anchor) = each(
    (samples.fan(500.0, 125.0, 400.0), 0),
    (samples.fan(100.0, 125.0, 90.0), 0),
    (samples.fan(80.0, 900.0, 500.0), 2),
  )

  showing = checked_showing(fan)
  lowest = showing.screens.max_by(screen => screen.joints[3].y) else panic("there are shots")
  expect lowest.joints[3].x.is_near(lowest.joints[anchor].x, 10.0)
  expect lowest.joints[3].y > showing.last_snap().joints[3].y + 50.0
}

test "a frame that never stands is shown whole, and then falls" {
  tip = each("1 0", "0 1")
  stick = samples.frame_of("joint A 0 0; joint B {tip}; support A pin; member A B 1 1; load B")
  showing = checked_showing(stick)
  expect showing.screens[20].joints == showing.screens[0].joints
  expect showing.drop() > 100.0
}

test "the picture of a random frame tells the list's story" (seed: u64) {
  set_time_limit(120s)
  _ = checked_showing(samples.random_frame(seed))
}

test "a frame that hangs, rolls or never stands also comes down, or says why not" (seed: u64) {
  set_time_limit(120s)
  showing = Showing(samples.flimsy_frame(seed))
  showing.check_ending()
  showing.check_pins()
}

fn uneven_bridge(seed: u64) -> Frame {
  var rng = random.new(seed), bridge = samples.braced_bridge(4)
  for edit member in bridge.members {
    member.pull = 10.0 + 90.0 * rng.float()
    member.push = 10.0 + 90.0 * rng.float()
  }

  bridge
}

// A bank may catch it on the way, but only when it has dropped three times as far as it could sag.
test "a bridge comes down, whichever of its members break" (seed: u64) {
  set_time_limit(120s)
  expect checked_showing(uneven_bridge(seed)).drop() > 50.0
}

test "a bridge that loses its roller lands on the bank" {
  expect 70.0 < checked_showing(uneven_bridge(6914330396065178118)).drop() < 90.0
}

// Checks the list's one row and its verdict, and the words that the caption adds.
fn check_words(showing: Showing, row: Str, added: Str) {
  expect showing.printed == [cells_of(row)]
  expect showing.verdict == "The frame falls at {cells_of(row)[1]}, after 1 failure."
  expect showing.last_caption() == "{showing.verdict}{added}"
}

test "the picture of a roof of sticks says that it buckled, as the list does" {
  check_words(
    checked_showing(samples.frame_of(samples.roof_of_sticks)),
    "1  19.2 N  C-B  buckled  16 N  16 N",
    "",
  )
}

test "a caption says that a member buckled, if the frame outlasts it" {
  showing = checked_showing(samples.frame_of("""
    stick 1 100 100 10; joint A 0 0; joint B 0 1; joint C 0 2; support A pin; support C pin
    support B slider; load B; member A B 2; member B C 3
    """))
  expect showing.screens.any(screen => screen.caption == "A-B was buckled at 200 N.")
}

test "the picture of a random frame of sticks tells the list's story" (seed: u64) {
  set_time_limit(120s)
  _ = checked_showing(samples.frame_of(samples.random_design(seed, 9).description()))
}

test "a bridge on two pins comes down, as the last pin that has a member tears out" {
  (bridge, row, pin) = each(
    (samples.warren_on_two_pins(), "1  122.7 N  G-H  crushed  150 N  150 N", "E"),
    (samples.king_post(), "1  60 N  A-D  crushed  50 N  50 N", "A"),
    (samples.hung_deck(), "1  70 N  D-B  pulled apart  70 N  70 N", "C"),
  )

  showing = checked_showing(bridge)
  check_words(showing, row, " The pin at {pin} tears out.")
  expect showing.drop() > 100.0
}

test "a pin tears out of a tightrope, which never stands" {
  showing = checked_showing(samples.tightrope())
  expect showing.verdict == "The frame can move freely from the start, so it holds no load."
  expect showing.last_caption() == "{showing.verdict} The pin at C tears out."
  expect showing.screens[20].joints == showing.screens[0].joints
  expect showing.drop() > 100.0
}

test "a frame that can fold on both its pins keeps them" {
  showing = checked_showing(samples.leaning_posts())
  check_words(showing, "1  66.63 N  B-C  crushed  40 N  40 N", "")
  expect showing.drop() > 100.0
}

test "an arch catches itself if it has one pin, or would only settle on the bank without its second" {
  showing = checked_showing(samples.stiff_arch(each("roller", "pin")))
  check_words(showing, "1  30 N  B-E  pulled apart  30 N  30 N", " What is left catches itself.")
}

test "a bridge that lies on the floor doesn't catch itself, even if its load is by the pin" {
  weakened = samples.warren.replace("G H  400  150", "G H 400 5")
  by_the_pin = "joint P 2 0; member A P 400 150; member P F 400 150; load P"
  showing = checked_showing(samples.frame_of("{weakened.replace("load C", "")}; {by_the_pin}"))
  check_words(showing, "1  45 N  G-H  crushed  5 N  5 N", " The load barely moves.")
  expect showing.reach(7).is_near(234.0, 1.0)
}

test "no other pin is tried, even if it would bring the frame down" {
  showing = checked_showing(samples.frame_of("""
    joint A 0 0; joint B 10 0; joint C 20 0; joint D 30 0; load B
    support A pin; support C pin; support D pin; member A B 1 1; member B C 1 1; member C D 1 1
    """))
  expect showing.says_it_catches_itself()
}

test "a loose part that swings away doesn't count as the frame coming down" {
  showing = checked_showing(samples.frame_of("""
    joint A 0 0; joint B 10 0; joint C 20 0; joint D 15 5; support A pin; support C pin; load B
    member A B 1 1; member B C 1 1; member A D 1 1
    """))
  expect showing.torn_pin() == 2
}

test "a Warren, Pratt, Howe or cross-braced bridge on two pins comes down" {
  set_time_limit(120s)
  showing = checked_showing(samples.truss_on_two_pins(each(samples.Truss.all), u64(each(0..10))))
  expect not showing.says_it_catches_itself() and not showing.says_the_load_barely_moves()
  expect showing.drop() > 50.0
}

// A stiff deck on parallel posts that lean to the right. It folds when its one brace breaks, but
// only because the posts are all of one length.
fn trestle(posts: Int, lean: Int) -> Frame {
  var text = ""
  for i in 0..posts {
    text += "joint g{i} {4 * i} 0; support g{i} pin; joint d{i} {4 * i + lean} 3; member g{i} d{i} 99 99; "
  }

  for i in 1..posts {
    text += "joint t{i} {4 * i + lean - 2} 5; member d{i - 1} d{i} 500 500; "
    text += "member d{i - 1} t{i} 500 500; member t{i} d{i} 500 500; "
    if i > 1 { text += "member t{i - 1} t{i} 500 500; " }
  }

  samples.frame_of("{text}member d0 g1 5 5; load d1")
}

test "a deck on leaning posts folds when its brace breaks, however many there are" {
  expect checked_showing(trestle(each(2..=5), each(1, 3))).drop() > 100.0
}

test "the legend's colors are the members'" {
  marks = Showing(samples.roof()).still.marks
  expect marks.filter(mark => mark.tag == "stop").map(stop => stop.style["stop-color"])
    == ["#1884ff", "#e2dccc", "#ff4028"]
  labels =
    marks.filter(mark => mark.text.ends_with("to its limit")).sorted_by(mark => mark.points[0].x)
  expect labels.map(label => label.text) == ["pushed to its limit", "pulled to its limit"]
}
