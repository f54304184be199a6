// Judges, from the marks of one shot, whether a student could see a member, and what the pointer
// finds at a place on it.
import vectors { Vec3, vec2 }
import ./collapse
import ./frame { Point }
import ./picture
import ./samples
import ./viewer { Mark, Viewer }

// In pixels. A member that's thicker would hide the others.
const thinnest = 1.0
const thickest = 10.0
const per_added_layer = 2.0

// In steps of red, green or blue.
const least_contrast = 100.0

// Joints, names and numbers may cover the rest of a member.
const places = 9
const least_places_seen = 3

// All that's within `margin` of a box.
data Area { low: Point, high: Point, margin: F64 = 0.0 }

fn Area.has(self, at: Point) -> Bool {
  (at - at.max(@low).min(@high)).length_squared() <= @margin * @margin
}

// `order` is its place among the marks, and `color` is none unless it's a plain rectangle.
data Patch { order: Size, area: Area, color: Vec3<F64>? }

pub fn is_member(mark: Mark) -> Bool { mark.tag == "path" and mark.text.ends_with(" pushing") }

// The layers that a member's tooltip gives, or else 1.
pub fn layers_of(member: Mark) -> Int {
  (before, some(_)) = member.text.cut_text(" layer") else return 1
  before.cut_last(' ').1?.to_int() else panic("the layers aren't a number")
}

// The tooltips of the members that are among these marks, but can't be seen. In a fall, a member
// may leave the picture.
pub fn unseen_members(marks: [Mark], is_falling: Bool) -> List<Text> {
  root = marks[0]
  view = Area { low: vec2(0.0, 0.0), high: vec2(root.length("width"), root.length("height")) }
  expect root.style["viewBox"] == "0 0 {view.high.x} {view.high.y}"

  var patches = List<Patch>(), unseen = List<Text>()
  for order, mark in marks {
    if not mark.is_painted or mark.tag is "svg" | "g" or is_member(mark) { continue }
    color = if mark.tag == "rect" { viewer.color_in(mark.style["fill"]) } else { none }
    patches.push(Patch { order, area: area_of(mark) else view, color })
  }

  for order, mark in marks {
    if not is_member(mark) { continue }
    seen = places_along(mark)
      .count(at => if view.has(at) { stands_out(mark, order, at, patches) } else { is_falling })

    if not is_solid_line(mark) or seen < least_places_seen { unseen.push(mark.text) }
  }

  unseen
}

fn is_solid_line(mark: Mark) -> Bool {
  mark.is_painted
    and mark.opacity == 1.0
    and viewer.is_one_line(mark.style["d"])
    and thinnest
      <= mark.length("stroke-width", "1")
      <= thickest + per_added_layer * F64(layers_of(mark) - 1)
    and not mark.style.has("stroke-dasharray")
    and not mark.style.has("clip-path")
}

// Nothing is drawn over this place, and the rectangle behind it has quite another color.
fn stands_out(member: Mark, order: Size, at: Point, patches: [Patch]) -> Bool {
  for patch in reverse patches {
    if not patch.area.has(at) { continue }
    if patch.order > order { return false }
    if patch.color is some(behind) {
      return (member.stroke - behind).max_abs_component() >= least_contrast
    }
  }

  false
}

// Holds all that a mark may paint. It's none if that could be anywhere.
fn area_of(mark: Mark) -> Area? {
  at = mark.origin + vec2(mark.length("x"), mark.length("y"))
  middle = at + vec2(mark.length("cx"), mark.length("cy"))
  (from, to) = match mark.tag {
    "rect" => (at, at + vec2(mark.length("width"), mark.length("height")))
    "circle" => (middle, middle)
    "text" => corners_of_words(mark, at)
    "path" if viewer.is_one_line(mark.style["d"]) => (mark.points[0], mark.points[1])
    else => return none
  }

  outline = if mark.style.has("stroke") { mark.length("stroke-width", "1") / 2.0 } else { 0.0 }
  Area { low: from.min(to), high: from.max(to), margin: mark.length("r") + outline }
}

fn corners_of_words(mark: Mark, at: Point) -> (Point, Point) {
  size = vec2(0.7 * F64(mark.text.char_count()), 1.0) * mark.length("font-size")
  share_to_left = match mark.style.get("text-anchor") else "start" {
    "middle" => 0.5
    "end" => 1.0
    else => 0.0
  }

  corner = at - vec2(share_to_left, 0.85) * size
  (corner, corner + size)
}

// The mark that a browser finds at this place on a member, which is the last target drawn there.
pub fn under_pointer(targets: [Mark], at: Point) -> Mark {
  targets.last_where(mark => if mark.tag == "path" {
    reach = mark.length("stroke-width", "1") / 2.0
    mark.points.chunks(2).any(ends => ends is [from, to] and distance(at, from, to) <= reach)
  } else {
    area_of(mark)?.has(at) else true
  }) else panic("the member is there")
}

// From a place to the nearest point of a straight line.
fn distance(at: Point, from: Point, to: Point) -> F64 {
  along = if from == to { 0.0 } else { (at - from).dot(to - from) / (to - from).length_squared() }
  (at - from.mix(to, along.clamp(0.0, 1.0))).length()
}

// Evenly spaced places along a member, between its joints.
pub fn places_along(member: Mark) -> List<Point> {
  List.filled_by(places, i => member.points[0].mix(member.points[1], F64(i + 1) / F64(places + 1)))
}

const members_group = `<g fill="none" stroke-width="8"`

test "notices when a picture's members are made invisible" {
  roof = samples.roof()
  drawn = picture.svg(roof, collapse.load_until_it_drops(roof))
  expect unseen_members(Viewer(drawn).marks(0), false).is_empty()

  (from, to) = each(
    (members_group, `<g fill="none" stroke-width="0"`),
    (members_group, `<g fill="none" stroke-width="0.1"`),
    (members_group, `<g fill="none" stroke-width="2000"`),
    (members_group, `<defs fill="none" stroke-width="8"`),
    (members_group, "{members_group} opacity='0.01'"),
    (members_group, "{members_group} stroke-dasharray='0 9999'"),
    (members_group, "{members_group} clip-path='url(#inside)'"),
    (members_group, "{members_group} transform='scale(0)'"),
    (members_group, "{members_group} transform='translate(0 9999)'"),
    (`<path d="M`, `<path d="`),
    (`fill="#1b2433"`, `fill="#e2dccc"`),
    ("r='5.6'", "r='560'"),
    ("</svg>", "<rect width='960' height='700'/></svg>"),
    ("</svg>", "<path d='M0 0H960V700H0Z'/></svg>"),
  )

  expect unseen_members(Viewer(drawn.replace(from, to)).marks(0), false).size == 3
}
