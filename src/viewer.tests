// Plays an animated SVG as a browser would, so that tests can look at what a student sees. It reads
// only the picture's text, and calls nothing of the program's.
//
// A browser has many ways to hide a thing, so this refuses any SVG that it doesn't understand.
import vectors { Vec3, vec2, vec3 }
import ./frame { Point }

// What one element draws at one moment. `text` is its words or its tooltip. `points` are a path's
// corners, or else its one position. `origin` is where its groups have moved 0 0 to, and `scale` is
// how much they enlarge it. It isn't painted if it's only a definition, or a tooltip.
pub data Mark {
  tag: Text,
  text: Text,
  style: Map<Text, Text>,
  opacity: F64,
  stroke: Vec3<F64>,
  origin: Point,
  scale: F64,
  points: List<Point>,
  is_painted: Bool,
}

pub fn Mark.has(self, name: Str, value: Str) -> Bool { @style.get(name) == value }

// One of its lengths, in pixels.
pub fn Mark.length(self, name: Str, unless_given: Str = "0") -> F64 {
  @scale * number(@style.get(name) else unless_given)
}

// `times` are in shots, and `values` has the numbers that each time sets.
data Animation { times: List<F64>, values: List<List<F64>>, is_discrete: Bool }

// `style` is its attributes, and those that it inherits.
data Element {
  tag: Text,
  text: Text,
  parent: Size?,
  style: Map<Text, Text>,
  numbers: Map<Text, List<F64>>,
  animations: Map<Text, Animation>,
}

pub type Viewer { elements: List<Element>, pub readonly shots: Size }

pub data NotUnderstood { part: Text }

const shots_per_second = 25.0

const inner_tags: List<Text> = [
  "g", "path", "rect", "circle", "text", "use", "title", "defs", "clipPath", "linearGradient",
  "stop",
]

pub fn Viewer.new(svg: Str) -> Viewer {
  var elements = List<Element>(), open: Size? = none, shots = 0
  for piece in svg.split('<').list()[1..] {
    (inside, some(text)) = piece.cut('>') else fail NotUnderstood { part: piece }
    if inside.starts_with("/") {
      open = elements[open else panic("no element is open")].parent
      continue
    }

    tag = inside.cut(' ').0
    own = attributes(inside)
    if not is_understood(tag, own, open is none) { fail NotUnderstood { part: inside } }
    if tag.starts_with("animate") {
      shots = 1 + ((number(own["dur"].trim_suffix("s")) * shots_per_second).round().to_int() else 0)
      edit target = elements[open else panic("nothing is animated")]
      target.animations[own["attributeName"]] = animation(own, shots)
      continue
    }

    var style = Map<Text, Text>(), numbers = Map<Text, List<F64>>()
    if open is some(parent) {
      style = elements[parent].style
      if tag == "title" { elements[parent].text = text }
    }

    for name, value in own {
      style[name] = value
      numbers[name] = numbers_in(value)
    }

    elements.push(Element {
      tag,
      text: text.trim(),
      parent: open,
      style,
      numbers,
      animations: Map(),
    })

    if not inside.ends_with("/") { open = elements.size - 1 }
  }

  Viewer { elements, shots }
}

fn is_understood(tag: Str, own: Map<Text, Text>, is_root: Bool) -> Bool {
  if tag is "animate" | "animateTransform" { return is_plain_animation(own) }
  if is_root {
    return tag == "svg"
      and own.all((name, value) => name is "xmlns" | "viewBox" or is_plain(name, value))
  }

  inner_tags.has(tag) and own.all((name, value) => is_plain(name, value))
}

fn is_plain(name: Str, value: Str) -> Bool {
  match name {
    "x" | "y" | "cx" | "cy" | "r" | "rx" | "width" | "height" => value.to_float() is not none
    "opacity" | "stroke-width" | "font-size" => value.to_float() is not none
    "stroke" => color_in(value) is not none
    "visibility" => value is "visible" | "hidden"
    "pointer-events" => value == "none"
    "transform" => form_of(value) is "translate( )" | "translate( ) scale()" | "scale()"
    "d" | "fill" | "clip-path" | "id" | "href" | "offset" | "stop-color" => true
    "stroke-dasharray" | "stroke-linecap" | "stroke-linejoin" | "paint-order" => true
    "font-family" | "font-weight" | "text-anchor" => true
    else => false
  }
}

fn is_plain_animation(own: Map<Text, Text>) -> Bool {
  values = own["values"].split(';').list()
  has_plain_values = match own["attributeName"] {
    "d" => values.all(value => is_one_line(value))
    "transform" => own.get("type") == "translate" and values.all(value => form_of(value) == " ")
    "opacity" | "stroke" | "visibility" =>
      values.all(value => is_plain(own["attributeName"], value))
    else => false
  }

  has_plain_values and own.all((name, _) => {
    name is "attributeName" | "type" | "calcMode" | "values" | "keyTimes" | "dur" | "repeatCount"
  })
}

// Whether a path is a single straight line.
pub fn is_one_line(path: Str) -> Bool { form_of(path) == "M   " and numbers_in(path).size == 4 }

const number_letters = ascii_set("0123456789.-")

// A value without its numbers.
fn form_of(value: Str) -> Text { value.split_in(number_letters).list().join("") }

// Everything that can be seen in this shot, in the order that it's drawn. With none, it's what a
// viewer that can't animate shows.
pub fn Viewer.marks(self, shot: Int?) -> List<Mark> { @all_marks(shot, with_clear: false) }

// Every shape that answers the pointer in this shot. An opacity of 0 doesn't stop that.
pub fn Viewer.targets(self, shot: Int?) -> List<Mark> {
  @all_marks(shot, with_clear: true).filter(mark => {
    mark.is_painted and mark.tag is not "svg" | "g" and not mark.has("pointer-events", "none")
  })
}

fn Viewer.all_marks(self, shot: Int?, with_clear: Bool) -> List<Mark> {
  var marks = List<Mark?>()
  for element in @elements { marks.push(element.mark(marks, shot, with_clear)) }
  marks.filter_map(mark => mark)
}

fn Element.mark(self, earlier: [Mark?], shot: Int?, with_clear: Bool) -> Mark? {
  var opacity = 1.0, stroke = vec3(0.0, 0.0, 0.0), origin = vec2(0.0, 0.0), scale = 1.0
  var is_painted = @tag is "svg" | "g" | "path" | "rect" | "circle" | "text" | "use"
  visibility = @value("visibility", shot)
  if visibility == [0.0] { return none }
  if @parent is some(parent) {
    if earlier[parent] is none and visibility == [1.0] { panic("it would show in a hidden group") }
    group = try earlier[parent]
    (opacity, stroke, origin, scale) = (group.opacity, group.stroke, group.origin, group.scale)
    is_painted = is_painted and group.is_painted and group.tag is "svg" | "g"
  }

  if @value("opacity", shot) is [share] { opacity *= share }
  if opacity == 0.0 and not with_clear { return none }
  if @value("stroke", shot) is [red, green, blue] { stroke = vec3(red, green, blue) }
  transform = @value("transform", shot)
  if transform is [x, y, ..] { origin += vec2(x, y) * scale }
  if transform is [times] | [_, _, times] { scale *= times }
  place = if @tag == "path" { @value("d", shot) } else { @value("x", shot) + @value("y", shot) }
  points =
    List.filled_by(place.size / 2, i => origin + vec2(place[2 * i], place[2 * i + 1]) * scale)
  Mark { tag: @tag, text: @text, style: @style, opacity, stroke, origin, scale, points, is_painted }
}

fn Element.value(self, name: Str, shot: Int?) -> List<F64> {
  if shot is some(now) and @animations.get(name) is some(moving) { return moving.at(F64(now)) }
  @numbers.get(name) else []
}

fn Animation.at(self, time: F64) -> List<F64> {
  key = @times.partition_point(start => start <= time) - 1
  if @is_discrete or key == @times.size - 1 { return @values[key] }
  part = (time - @times[key]) / (@times[key + 1] - @times[key])
  (from, to) = (@values[key], @values[key + 1])
  List.filled_by(from.size, i => from[i] + (to[i] - from[i]) * part)
}

fn animation(own: Map<Text, Text>, shots: Int) -> Animation {
  Animation {
    times: own["keyTimes"].split(';').map(time => (number(time) * F64(shots - 1)).round()),
    values: own["values"].split(';').map(value => numbers_in(value)),
    is_discrete: own.get("calcMode") == "discrete",
  }
}

fn attributes(tag: Str) -> Map<Text, Text> {
  var found = Map<Text, Text>(), rest = tag
  while rest.cut('=') is (before, some(after)) {
    (value, some(next)) = after[1..].cut_text(after[..1]) else panic("a quote isn't closed")
    found[before.cut_last(' ').1 else panic("an attribute has no name")] = value
    rest = next
  }

  found
}

const separators = ascii_set(" M()")

// A color's three channels, a visibility as 1 or 0, or the numbers in any other value.
fn numbers_in(value: Str) -> List<F64> {
  if value is "visible" | "hidden" {
    return [if value == "visible" { 1.0 } else { 0.0 }]
  }

  if color_in(value) is some(color) { return [color.x, color.y, color.z] }
  value.split_in(separators).filter_map(word => word.to_float())
}

pub fn color_in(value: Str) -> Vec3<F64>? {
  if value.size != 7 { return none }
  rgb = try value.strip_prefix("#")?.parse_digits(16)
  vec3(F64(rgb >> 16), F64((rgb >> 8) & 255), F64(rgb & 255))
}

fn number(word: Str) -> F64 { word.to_float() else panic("{word} isn't a number") }

test "moves, colors and hides what's in a group" {
  viewer = Viewer("""
    <svg><g opacity='0' stroke='#000000' transform='translate(5 5)'>
    <animate attributeName="opacity" calcMode="discrete" values="1;0" keyTimes="0;0.75" dur="0.16s"/>
    <animate attributeName="stroke" values="#000000;#ff0040" keyTimes="0;1" dur="0.16s"/>
    <path d="M0 0 1 1"><title>stick</title><animate attributeName="d" values="M0 0 1 1;M8 0 1 -7" keyTimes="0;1" dur="0.16s"/></path>
    </g></svg>
    """)
  expect viewer.shots == 5
  stick = viewer.marks(2).first_where(mark => mark.tag == "path") else panic("it's shown at first")
  expect stick.text == "stick" and stick.stroke == vec3(127.5, 0.0, 32.0)
  expect stick.points == [vec2(9.0, 5.0), vec2(6.0, 2.0)]
  expect viewer.marks(3).size == 1 and viewer.marks(none).size == 1
}

test "a clear shape answers the pointer, but a hidden one doesn't" {
  (attribute, is_seen, answers) = each(
    ("opacity='0.5'", true, true),
    ("opacity='0'", false, true),
    ("visibility='hidden'", false, false),
    ("pointer-events='none'", true, false),
  )

  viewer = Viewer("<svg><g {attribute}><circle r='1'/></g></svg>")
  expect viewer.marks(none).any(mark => mark.tag == "circle") == is_seen
  expect viewer.targets(none).any(mark => mark.tag == "circle") == answers
}

test "refuses the ways of hiding a thing that it doesn't follow" {
  inside = each(
    "<g display='none'/>",
    "<g visibility='collapse'/>",
    "<g pointer-events='all'/>",
    "<g stroke-opacity='0'/>",
    "<g style='opacity: 0'/>",
    "<g mask='url(#inside)'/>",
    "<g opacity='0%'/>",
    "<g stroke='none'/>",
    "<g stroke-width='0.001em'/>",
    "<g transform='rotate(180)'/>",
    "<g xmlns='other'/>",
    "<svg width='0'/>",
    "<style>path \{ display: none }</style>",
    "<!-- <g/> -->",
    "<set attributeName='opacity' to='0'/>",
    "<animate attributeName='stroke-width' values='8;0' keyTimes='0;1' dur='1s'/>",
    "<animate attributeName='d' values='M0 0M1 1;M0 0M1 1' keyTimes='0;1' dur='1s'/>",
    "<animateTransform attributeName='transform' type='scale' values='0 0;0 0' keyTimes='0;1' dur='1s'/>",
  )

  expect Viewer("<svg>{inside}</svg>") fails NotUnderstood { .. }
}
