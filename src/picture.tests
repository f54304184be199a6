import ./collapse
import ./samples { frame_of }
import ./sight
import ./viewer { Mark, Viewer }

fn svg_of(frame: Frame) -> Text { svg(frame, collapse.load_until_it_drops(frame)) }

// The members in the still picture.
fn members_of(frame: Frame) -> List<Mark> {
  Viewer(svg_of(frame)).marks(none).filter(mark => sight.is_member(mark))
}

fn is_member_named(mark: Mark, name: Str) -> Bool {
  sight.is_member(mark) and mark.text.starts_with("{name}: ")
}

fn words_in(marks: [Mark]) -> List<Text> {
  marks.filter(mark => mark.tag == "text").map(mark => mark.text)
}

// What can be seen in each shot.
fn shots_of(viewer: Viewer) -> List<List<Mark>> {
  List.filled_by(viewer.shots, shot => viewer.marks(shot))
}

test "members are colored by their strain as the first one breaks" {
  (name, color) = each(("A-B", "{palette.strain_color(0.16)}"), ("C-B", "#1884ff"))
  drawn = members_of(samples.roof())
  expect drawn.first_where(mark => is_member_named(mark, name))?.has("stroke", color) == true
}

// This looks before any break, since a break's number is larger than the shortest of these members.
test "the members of a crowded frame are thinner, but can still be seen" {
  marks = Viewer(svg_of(samples.braced_bridge(each(12, 30, 100)))).marks(0)
  expect marks.any(mark => sight.is_member(mark)) and sight.unseen_members(marks, false) == []
}

test "a tooltip gives the layers, and a narrow member is drawn over a wide one" {
  strands = frame_of("""
    stick 1 50 10 10; joint A 0 1; joint B 0 0; joint C 0 1; support A pin; support C pin; load B
    member C B; member A B 7 3; member A B 9
    """)
  expect members_of(strands).map(mark => (mark.text, mark.length("stroke-width"))) == [
    ("A-B: 9 layers, 450 N pulling, 90 N pushing", 25.0),
    ("C-B: 1 layer, 50 N pulling, 10 N pushing", 5.0),
    ("A-B: 7 N pulling, 3 N pushing", 5.0),
  ]
}

// The tooltip at each of several places along the members with this name, or "" where there's none.
fn tooltips_along(viewer: Viewer, shot: Int, name: Str) -> List<Text> {
  targets = viewer.targets(shot)
  viewer.marks(shot)
    .filter(mark => is_member_named(mark, name))
    .flat_map(member => sight.places_along(member))
    .map(at => sight.under_pointer(targets, at).text)
}

test "once a tie breaks, the member that was beside it gives its own tooltip" {
  viewer = Viewer(svg_of(frame_of("""
    stick 10 100 60 25; joint A 0 10; joint B 0 0; support A pin; load B
    member A B 3; member A B 50 50
    """)))
  expect tooltips_along(viewer, 10, "A-B")[4] == "A-B: 50 N pulling, 50 N pushing"
  expect tooltips_along(viewer, 150, "A-B")[4] == "A-B: 3 layers, 300 N pulling, 180 N pushing"
}

test "in a bridge that's down, no member gives a broken one's tooltip" {
  viewer = Viewer(svg_of(samples.bowed_bridge()))
  tooltips = tooltips_along(viewer, viewer.shots - 1, each("D-E", "E-K"))
  expect tooltips.size > 0 and not tooltips.any(tooltip => tooltip.starts_with("D-K"))
}

test "a member that will break has a tooltip all along it" {
  tooltips =
    tooltips_along(Viewer(svg_of(samples.bowed_bridge())), 0, each("B-I", "K-F", "J-E", "D-K"))
  expect tooltips.size > 0 and tooltips.all(tooltip => tooltip.ends_with(" pushing"))
}

// Rule 13. Words answer the pointer in a whole box, most of which is blank, so they mustn't take it
// from a member.
fn check_pointer(frame: Frame) {
  viewer = Viewer(svg_of(frame))
  for shot in [none] + List.filled_by(viewer.shots, shot => some(shot)) {
    targets = viewer.targets(shot)
    for target in targets { expect target.opacity > 0.0 }
    if (shot else 0) % 25 != 0 { continue }
    for member in targets.filter(mark => sight.is_member(mark)) {
      for at in sight.places_along(member) { expect sight.under_pointer(targets, at).tag != "text" }
    }
  }
}

test "only what can be seen answers the pointer, at every moment" (seed: u64) {
  set_time_limit(120s)
  check_pointer(samples.random_frame(seed))
}

test "that holds for layers, for many breaks, and for names that lie over members" {
  check_pointer(
    each(frame_of(samples.roof_of_sticks), samples.fraying_rope(12), samples.braced_bridge(12))
  )
}

test "even in a crowded frame, each layer adds a pixel" {
  shape = samples.braced_bridge(60)
  layers: List<Int?> = List.filled_by(shape.members.size, m => some(m % 9 + 1))
  crowded = frame_of(samples.Design { shape, stick: (1.0, 50.0, 10.0, 10.0), layers }.description())
  for mark in members_of(crowded) {
    expect mark.length("stroke-width") == F64(sight.layers_of(mark))
  }
}

test "the picture has no cutting list" {
  drawn = svg_of(frame_of(samples.roof_of_sticks))
  expect not drawn.contains("Layers") and not drawn.contains("per stick")
}

test "the failures are listed in order" {
  words = words_in(Viewer(svg_of(samples.fan(500.0, 125.0, 400.0))).marks(none))
  expect words.last_items(19).chunks(6).map(row => row.join(", ")) == [
    "#, Load, Member, Failure, Force, Strength",
    "1, 253 N, M-W, pulled apart, 125 N, 125 N",
    "2, 640 N, R-W, pulled apart, 400 N, 400 N",
    "The frame falls at 640 N, after 2 failures.",
  ]
}

test "names can't add markup" {
  drawn = svg_of(frame_of("""
    title <script>&
    unit <script>; joint <script> 0 1; joint B 0 0; support <script> pin; member <script> B 1 1; load B
    """))
  expect not drawn.contains("<script") and drawn.contains("&lt;script&gt;&amp;")
}

fn svg_with_torn_pin(name: Str) -> Text {
  var rope = samples.tightrope()
  rope.joints[2].name = name
  svg_of(rope)
}

test "nor can the name of a pin that tears out" {
  expect svg_with_torn_pin("<script>").contains("The pin at &lt;script&gt; tears out.")
}

test "every number in the picture is finite" (seed: u64) {
  drawn = svg_of(samples.random_frame(seed)).lower_ascii().replace("indefinite", "")
  expect not drawn.contains("nan") and not drawn.contains("inf")
}

// The members that are drawn solidly, by name.
fn whole_members(marks: [Mark]) -> List<Text> {
  marks
    .filter(mark => sight.is_member(mark) and mark.opacity == 1.0)
    .map(mark => "{mark.text.cut(':').0}")
}

// The cells of the list that have one of these names.
fn cells_naming(marks: [Mark], names: [Text]) -> List<Mark> {
  marks.filter(mark => mark.tag == "text" and names.has(mark.text))
}

test "each member vanishes as its row lights up, in the list's order" (seed: u64) {
  set_time_limit(120s)
  whole = samples.random_frame(seed)
  breaks = collapse.load_until_it_drops(whole)
  names = whole.members.map(member => whole.name_of(member))
  broken = breaks.map(step => names[step.member])
  var counts = List<Int>()
  for marks in shots_of(Viewer(svg(whole, breaks))) {
    cells = cells_naming(marks, names)
    lit = cells.filter(cell => cell.opacity == 1.0).map(cell => cell.text)
    expect cells.map(cell => cell.text) == broken and lit == broken[..lit.size]
    expect whole_members(marks) == names.filter(name => not lit.has(name))
    expect marks.count(mark => sight.is_member(mark)) == names.size - lit.size
    counts.push(lit.size)
  }

  // The rows light up one at a time, from none to all.
  counts.dedup()
  expect counts == List.filled_by(breaks.size + 1, count => count)
}

test "the caption names each break that the frame survives" {
  captions = shots_of(Viewer(svg_of(samples.fan(500.0, 125.0, 400.0))))
    .flat_map(marks => words_in(marks.filter(mark => mark.has("fill", "#aab6c8"))))
  expect captions.has("M-W was pulled apart at 253 N.")
  expect captions.has("The frame falls at 640 N, after 2 failures.")
}

test "a broken member's halves appear as it vanishes" {
  var seen = shots_of(Viewer(svg_of(samples.roof()))).map(marks => {
    halves = marks.count(mark => mark.tag == "path" and mark.has("stroke", "#8a7350"))
    (whole_members(marks).has("C-B"), halves)
  })

  seen.dedup()
  expect seen == [(true, 0), (false, 2)]
}

// Without a size, a browser shrinks the whole page to fit its window, and zooming doesn't help.
test "the picture has a size of its own, so a long list doesn't shrink the frame" {
  root = Viewer(svg_of(samples.fraying_rope(60))).marks(none)[0]
  expect root.has("width", "960")
  expect root.style["viewBox"] == "0 0 {root.style["width"]} {root.style["height"]}"
}

// Where a text starts and ends. In a wide font, H is 0.84 of the font's size, and digits and small
// letters are about 0.6.
fn ends_of(mark: Mark) -> (F64, F64) {
  size = mark.style["font-size"].to_float() else panic("a size is a number")
  wide = F64(mark.text.count("H"))
  length = size * (0.84 * wide + 0.6 * (F64(mark.text.char_count()) - wide))
  x = mark.points.first()?.x else mark.origin.x
  if mark.has("text-anchor", "end") { (x - length, x) } else { (x, x + length) }
}

// A hook with a weaker member beside its own, so that there are two breaks to put into words.
fn worded(title: Str, unit: Str, joint: Str, strength: F64) -> Frame {
  frame_of("""
    title {title}; unit {unit}; {samples.hook("{strength} 1", top: joint)}
    member {joint} B {strength / 3.0} 1
    """)
}

test "a long title stays clear of the load" {
  marks = Viewer(svg_of(worded("H".repeat(30), "kilograms", "A", 584.2))).marks(none)
  [title, _, load, ..] =
    marks.filter(mark => mark.tag == "text")[2..] else panic("there's a header")
  expect ends_of(title).1 < ends_of(load).0
}

test "a caption that names a pin stays in the picture" {
  marks = Viewer(svg_with_torn_pin("H".repeat(each(1, 25, 90)))).marks(none)
  [caption] = marks.filter(mark => mark.text.ends_with(" tears out.")) else panic("it isn't named")
  expect ends_of(caption).1 <= 960.0
}

fn line_of(mark: Mark) -> F64 { mark.points.first()?.y else mark.origin.y }

test "no words in the header or the list run into others, or out of the picture" {
  (title, unit, joint) =
    ("H".repeat(each(1, 30, 200)), "H".repeat(each(1, 12)), "H".repeat(each(1, 25, 90)))
  viewer = Viewer(svg_of(worded(title, unit, joint, each(1.234e-8, 584.2, 1e9))))
  for shot in [0, viewer.shots / 4, viewer.shots - 151, viewer.shots - 1] {
    texts = viewer.marks(shot).filter(mark => mark.tag == "text")
    words = texts.filter(mark => line_of(mark) < 100.0 or line_of(mark) > 740.0)
    expect words.size == 3 + 3 * 6 + 1
    for at, mark in words {
      (left, right) = ends_of(mark)
      expect left >= 0.0 and right <= 960.0
      for other in words[..at].filter(other => line_of(other).is_near(line_of(mark), 15.0)) {
        expect ends_of(other).1 < left
      }
    }
  }
}
