// Draws the film as an animated SVG, above the list of failures. A viewer that can't animate shows
// the moment before the first break.
import markup
import vectors { vec2 }
import ./collapse { Break }
import ./ending { Outcome }
import ./film { Film, Shot }
import ./frame { Frame, Member, Point }
import ./lettering { size_for, widest }
import ./palette
import ./report { Column, Row }
import ./scenery { line, pair, pixels }
import ./stage { Stage, support_height, width }
import ./stub
import ./tracks

const margin = 32.0
const row_height = 26.0
const flash_shots = 6

// In pixels. The title gets what the load leaves.
const full_room = width - 2.0 * margin
const room_for_load = 360.0

// `x` is the edge that a column's cells line up on, and `room` is how wide they may be.
data Place { x: F64, room: F64 }

table place_of(column: Column) -> Place {
  :number   => Place { x: 52.0, room: 48.0 }
  :load     => Place { x: 190.0, room: 130.0 }
  :member   => Place { x: 230.0, room: 260.0 }
  :failure  => Place { x: 500.0, room: 130.0 }
  :force    => Place { x: 780.0, room: 140.0 }
  :strength => Place { x: 928.0, room: 140.0 }
}

// `poster` is the shot that the still picture shows.
type Picture {
  frame: read Frame,
  breaks: [Break],
  stage: Stage,
  shots: List<Shot>,
  outcome: Outcome,
  poster: Size,
}

pub fn svg(frame: Frame, breaks: [Break]) -> Text {
  // What's proved of the film holds for the picture, which is drawn from this frame's whole film.
  claim before Picture.draw(drawn) {
    last film.shoot(filmed, _, steps) returned taken
      and identical(filmed, frame)
      and identical(steps, breaks)
      and identical(drawn.shots, taken.shots)
      and drawn.outcome == taken.outcome
      and identical(drawn.breaks, breaks)
  }

  claim Picture.draw called

  placed = Stage(frame)
  Film { shots, outcome } = film.shoot(frame, placed, breaks)
  poster = if breaks.is_empty() { 0 } else { shots.count(shot => shot.broken == 0) - 1 }
  Picture { frame, breaks, stage: placed, shots, outcome, poster }.draw().xml()
}

fn Picture.draw(self) -> Html {
  list_top = @stage.floor + scenery.ground_depth + 36.0
  list_rows = if @breaks.is_empty() { 0 } else { @breaks.size + 1 }
  verdict_y = (list_top + row_height * F64(list_rows) + 8.0).round()
  height = verdict_y + margin
  verdict = report.verdict(@frame, @breaks)
  """
    <svg xmlns="http://www.w3.org/2000/svg" width="{width}" height="{height}" viewBox="0 0 {width} {height}" font-family="system-ui, sans-serif" font-size="15" fill="#dfe5ee">
    <title>{@frame.title}</title>
    <rect width="{width}" height="{height}" fill="#111722"/>
    {scenery.backdrop(@frame, @stage)}{@header()}{@buckets()}
    <g fill="none" stroke-width="{pixels(@stage.plain_width)}" stroke-linecap="round">
    {@stubs()}{@members()}</g>
    {@joints()}{@badges()}{@failure_list(list_top)}
    <text x="{margin}" y="{verdict_y}" font-size="{size_for([verdict], full_room, 15.0)}" font-weight="bold">{verdict}</text>
    </svg>

    """
}

// The first shot in which this many members have broken.
fn Picture.shot_after(self, broken: Size) -> Size {
  @shots.partition_point(shot => shot.broken < broken)
}

fn Picture.shown_after(self, broken: Size) -> Html {
  tracks.shown(@shot_after(broken), @shots.size, @shots.size)
}

fn Picture.header(self) -> Html {
  rows = report.rows(@frame, @breaks)
  captions = @shots.map(shot => {
    if shot.broken == @breaks.size {
      @last_caption()
    } else if shot.broken == 0 {
      "Every member holds."
    } else {
      rows[shot.broken - 1].sentence()
    }
  })

  loads = @shots.map(shot => report.amount(@frame, shot.load))
  load_size = size_for(loads, room_for_load, 36.0)
  title_size = size_for([@frame.title], full_room - load_size * widest(loads) - margin, 26.0)
  """
    <text x="{margin}" y="48" font-size="{title_size}" font-weight="bold">{@frame.title}</text>
    <g transform="translate({margin} 78)" font-size="{size_for(captions, full_room, 17.0)}" fill="#aab6c8">{@changing_text(captions)}</g>
    <g transform="translate({width - margin} 52)" font-size="{load_size}" font-weight="bold" text-anchor="end" fill="#f2c14e">{@changing_text(loads)}</g>

    """
}

fn Picture.last_caption(self) -> Text {
  verdict = report.verdict(@frame, @breaks)
  match @outcome {
    :falls => verdict
    :tears_out(pin) => "{verdict} The pin at {@frame.joints[pin].name} tears out."
    :load_barely_moves => "{verdict} The load barely moves."
    :catches_itself => "{verdict} What is left catches itself."
  }
}

// `texts` has one for each shot. SVG can't animate words, so each has its own element, which is
// shown in its turn.
fn Picture.changing_text(self, texts: [Text]) -> List<Html> {
  var parts = List<Html>(), from = 0
  for to in 1..=texts.size {
    if to < texts.size and texts[to] == texts[from] { continue }
    visibility = if from <= @poster < to { "visible" } else { "hidden" }
    parts.push(
      "<text visibility='{visibility}'>{texts[from]}{tracks.shown(from, to, texts.size)}</text>\n"
    )
    from = to
  }

  parts
}

// The widest go first, so that they can't hide the others.
fn Picture.members(self) -> List<Html> {
  indexes: List<Size> = List.filled_by(@frame.members.size, index => index)
  indexes.sorted_by(index => -@stage.width_of(@frame.members[index])).map(index => @member(index))
}

// Draws a member, or its halves, as wide as its layers make it.
fn Picture.widened(self, member: Member, take drawn: Html) -> Html {
  stroke_width = @stage.width_of(member)
  if stroke_width == @stage.plain_width { return drawn }
  "<g stroke-width='{pixels(stroke_width)}'>{drawn}</g>\n"
}

fn Picture.member(self, index: Size) -> Html {
  member = @frame.members[index]
  still = @shots[@poster]
  layers = if member.stack is some(stack) { "{stack.layers.with_noun("layer")}, " } else { "" }
  strengths =
    "{report.amount(@frame, member.pull)} pulling, {report.amount(@frame, member.push)} pushing"
  var motion: List<Html> = [
    tracks.line(@shots.map(shot => (shot.joints[member.from], shot.joints[member.to]))),
    tracks.strain(@shots.map(shot => shot.strains[index])),
  ]

  if @breaks.find_where(step => step.member == index) is some(before) {
    motion.push(tracks.shown(0, @shot_after(before + 1), @shots.size))
  }

  @widened(member, """
    <path d="{line(still.joints[member.from], still.joints[member.to])}" stroke="{palette.strain_color(still.strains[index])}"><title>{@frame.name_of(member)}: {layers}{strengths}</title>{motion}</path>

    """)
}

fn Picture.stubs(self) -> List<Html> {
  var parts = List<Html>()
  for index, step in @breaks {
    member = @frame.members[step.member]
    snap = @shot_after(index + 1)
    var halves = List<Html>()
    for (root, other) in [(member.from, member.to), (member.to, member.from)] {
      roots = @shots.map(shot => shot.joints[root])
      ends = stub.dangle(roots, @shots[snap].joints[other], snap, @stage.floor - @stage.plain_width)
      halves.push("<path d='{line(ends[0].0, ends[0].1)}'>{tracks.line(ends)}</path>")
    }

    parts.push(
      @widened(
        member,
        "<g visibility='hidden' stroke='#8a7350' stroke-linecap='butt'>{@shown_after(index + 1)}{halves}</g>\n",
      )
    )
    parts.push(@flash(member, snap))
  }

  parts
}

// A star where the member snaps, which draws the eye for a moment.
fn Picture.flash(self, member: Member, snap: Size) -> Html {
  joints = @shots[snap].joints
  at = joints[member.from].mix(joints[member.to], 0.5)
  rays = List.filled_by(10, ray => {
    angle = (36.0 * F64(ray)).to_radians()
    reach = vec2(angle.cos(), angle.sin()) * (@stage.width_of(member) + 3.0)
    line(at + reach, at + reach * if ray % 2 == 0 { 3.2 } else { 2.2 })
  })

  shown = tracks.shown(snap, snap + flash_shots, @shots.size)
  "<path d='{rays.join("")}' visibility='hidden' stroke='#fff3b8' stroke-width='3'>{shown}</path>\n"
}

fn Picture.joints(self) -> List<Html> { List.filled_by(@frame.joints.size, index => @joint(index)) }

fn Picture.joint(self, index: Size) -> Html {
  joint = @frame.joints[index]
  var parts: List<Html> = [tracks.place(@shots.map(shot => shot.joints[index]))]
  if joint.support is :roller | :slider {
    mount =
      @stage.mounts.first_where(mount => mount.joint == index) else panic("a support has a mount")
    hub = mount.toward * (support_height / 2.0)
    parts.push("<circle cx='{hub.x}' cy='{hub.y}' r='{support_height / 2.0}' fill='#7f8da3'/>")
  }

  radius = pixels(@stage.plain_width * 0.7)
  parts.push(
    "<circle r='{radius}' fill='#111722' stroke='#dfe5ee' stroke-width='{pixels(radius / 3.0)}'/>"
  )

  // In a crowded frame, names would hide the members. They ignore the pointer, or the blank box
  // around each would block it.
  if not @stage.is_crowded {
    label = @stage.label_sides[index] * 20.0 + vec2(0.0, 4.5)
    parts.push(
      "<text x='{pixels(label.x)}' y='{pixels(label.y)}' text-anchor='middle' font-size='13' stroke='#1b2433' stroke-width='3' paint-order='stroke' pointer-events='none'>{joint.name}</text>"
    )
  }

  "<g transform='translate({pair(@shots[@poster].joints[index])})'>{parts}</g>\n"
}

fn Picture.buckets(self) -> List<Html> {
  still = @shots[@poster]
  base = vec2(0.0, 100.0)
  filling = tracks.line(@shots.map(shot => (base, @sand_top(shot))))

  // The bucket is 100 high, with the top of its handle at 0.
  var parts: List<Html> = [
    """
      <defs><g id="bucket">
      <clipPath id="inside"><path d="M-46 34H46L34 98H-34Z"/></clipPath>
      <path d="{line(base, @sand_top(still))}" stroke="#f2c14e" stroke-width="100" clip-path="url(#inside)">{filling}</path>
      <path d="M-46 34H46L34 98H-34ZC-40-11 40-11 46 34" fill="none" stroke="#aab6c8" stroke-width="5" stroke-linejoin="round"/>
      </g></defs>

      """,
  ]

  for index, bucket in @stage.buckets {
    rope = tracks.line(@shots.map(shot => (shot.joints[bucket.joint], shot.buckets[index])))
    swing = tracks.place(@shots.map(shot => shot.buckets[index]))
    parts.push("""
      <path d="{line(still.joints[bucket.joint], still.buckets[index])}" stroke="#aab6c8" stroke-width="1.5">{rope}</path>
      <g transform="translate({pair(still.buckets[index])})">{swing}<use href="#bucket" transform="scale({(bucket.height / 100.0).round_to(3)})"/></g>

      """)
  }

  parts
}

// The share of the last break's load that's hanging in this shot.
fn Picture.fullness(self, shot: Shot) -> F64 {
  if @breaks.last() is some(last) { shot.load / last.load } else { 0.0 }
}

fn Picture.sand_top(self, shot: Shot) -> Point { vec2(0.0, 98.0 - 60.0 * @fullness(shot)) }

// Each break's number goes where its member was. It's off center, since diagonals cross there.
fn Picture.badges(self) -> List<Html> { List.filled_by(@breaks.size, index => @badge(index)) }

fn Picture.badge(self, index: Size) -> Html {
  member = @frame.members[@breaks[index].member]
  joints = @shots[@poster].joints
  at = joints[member.from].mix(joints[member.to], 0.32)
  scale = (@stage.plain_width / 6.0).clamp(0.6, 1.0).round_to(2)
  """
    <g transform="translate({pair(at)}) scale({scale})">{@shown_after(index + 1)}<circle r="11" fill="#f2c14e"/><text y="4.5" text-anchor="middle" font-size="13" font-weight="bold" fill="#111722" pointer-events="none">{index + 1}</text></g>

    """
}

fn Picture.failure_list(self, top: F64) -> List<Html> {
  if @breaks.is_empty() { return [] }
  var lines: List<Html> = ["<g fill='#8b98ad'>{list_row(report.headings, top)}</g>\n"]
  for index, row in report.rows(@frame, @breaks) {
    lit = tracks.lit(@shot_after(index + 1), @shots.size)
    lines.push("<g>{lit}{list_row(row, top + row_height * F64(index + 1))}</g>\n")
  }

  lines
}

fn list_row(row: Row, y: F64) -> List<Html> {
  Column.all.map(column => list_cell(row.cell(column), column, y))
}

fn list_cell(cell: Str, column: Column, y: F64) -> Html {
  Place { x, room } = place_of(column)
  anchor = if column.align is :left { "start" } else { "end" }
  size = size_for([cell], room, 15.0)
  "<text x='{x}' y='{pixels(y)}' font-size='{size}' text-anchor='{anchor}'>{cell}</text>"
}
