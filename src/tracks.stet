// SVG's animation elements. Each takes a value for every shot, and loops with the film.
import markup
import vectors { Vec4, vec2, vec4 }
import ./frame { Point }
import ./measures { shots_per_second }
import ./palette
import ./scenery

// A shot is left out if the browser would come within `tolerance` of it anyway, in pixels or in
// steps of color.
table Kind | opening: Str                     | tolerance: F64 {
  line     | `animate attributeName="d"`      | 0.3
  place    | `animateTransform attributeName="transform" type="translate"` | 0.3
  stroke   | `animate attributeName="stroke"` | 2.0
}

// Moves the ends of a path that's one straight line.
pub fn line(ends: [(Point, Point)]) -> Html {
  track(:line, ends.map(((from, to)) => vec4(from.x, from.y, to.x, to.y)))
}

pub fn place(places: [Point]) -> Html {
  track(:place, places.map(at => vec4(at.x, at.y, 0.0, 0.0)))
}

pub fn strain(strains: [F64]) -> Html {
  track(:stroke, strains.map(value => Vec4.of(palette.strain_channels(value), 0.0)))
}

// Shows an element from shot `from` until just before shot `to`, out of `count`. This doesn't use
// opacity, since a clear element still answers the pointer.
pub fn shown(from: Int, to: Int, count: Size) -> Html {
  var steps = List<(Int, Text)>()
  if from > 0 { steps.push((0, "hidden")) }
  steps.push((from, "visible"))
  if to < count { steps.push((to, "hidden")) }
  element(
    `animate attributeName="visibility" calcMode="discrete"`,
    steps.map(step => step.1),
    steps.map(step => step.0),
    count,
  )
}

// Dims an element until shot `from`.
pub fn lit(from: Int, count: Size) -> Html {
  element(`animate attributeName="opacity" calcMode="discrete"`, ["0.25", "1"], [0, from], count)
}

fn track(kind: Kind, samples: [Vec4<F64>]) -> Html {
  keys = key_shots(samples, kind.tolerance)
  element(kind.opening, keys.map(shot => value_text(kind, samples[shot])), keys, samples.size)
}

fn value_text(kind: Kind, sample: Vec4<F64>) -> Text {
  match kind {
    :line => scenery.line(sample.xy(), sample.zw())
    :place => scenery.pair(sample.xy())
    :stroke => "{palette.color_of(sample.xyz())}"
  }
}

// The markup library won't put text in an animation's values, since they could set a link. This
// module takes only numbers, so nothing from the description can reach these.
fn element(opening: Str, values: [Text], keys: [Int], count: Size) -> Html {
  require count >= 2

  places = max(4, "{count}".size + 1)
  times = keys.map(shot => "{(F64(shot) / F64(count - 1)).round_to(places)}")
  seconds = F64(count - 1) / shots_per_second
  markup.any_html("""
    <{opening} values="{values.join(";")}" keyTimes="{times.join(";")}" dur="{seconds}s" repeatCount="indefinite"/>
    """)
}

// The shots to keep, in order, so that straight lines between them pass near all the others. This
// is Douglas and Peucker's way: split each stretch at the shot that's furthest off.
fn key_shots(samples: [Vec4<F64>], tolerance: F64) -> List<Int> {
  var keys: List<Int> = [0], ends: List<Int> = [samples.size - 1]
  while ends.last() is some(end) {
    start = keys[keys.size - 1]
    var furthest: Int? = none, distance = tolerance
    for shot in start + 1..end {
      guess = samples[start].mix(samples[end], F64(shot - start) / F64(end - start))
      off = (samples[shot] - guess).max_abs_component()
      if off > distance { (furthest, distance) = (shot, off) }
    }

    if furthest is some(shot) {
      ends.push(shot)
    } else {
      keys.push(end)
      _ = ends.pop()
    }
  }

  keys
}
