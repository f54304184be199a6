// Draws the frame as an SVG, at the moment before its first break, above the list of failures.
import markup
import vectors { vec2 }
import ./collapse { Break }
import ./film { Shot }
import ./frame { Frame, Point }
import ./palette
import ./report
import ./scenery { line, pair, pixels }
import ./stage { Stage, support_height, width }

const margin = 32.0
const row_height = 26.0

// Where each of the report's columns is.
const columns = [
  (52.0, "end"),
  (190.0, "end"),
  (230.0, "start"),
  (500.0, "start"),
  (780.0, "end"),
  (928.0, "end"),
]

// `poster` is the shot that the still picture shows.
type Picture { frame: read Frame, breaks: [Break], stage: Stage, shots: List<Shot>, poster: Size }

pub fn svg(frame: Frame, breaks: [Break]) -> Text {
  placed = Stage(frame)
  shots = film.shoot(frame, placed, breaks)
  poster = if breaks.is_empty() { 0 } else { shots.count(shot => shot.broken == 0) - 1 }
  Picture { frame, breaks, stage: placed, shots, poster }.draw().xml()
}

fn Picture.draw(self) -> Html {
  list_top = @stage.floor + scenery.ground_depth + 36.0
  list_rows = if @breaks.is_empty() { 0 } else { @breaks.size + 1 }
  verdict_y = (list_top + row_height * F64(list_rows) + 8.0).round()
  height = verdict_y + margin
  """
    <svg xmlns="http://www.w3.org/2000/svg" viewBox="0 0 {width} {height}" font-family="system-ui, sans-serif" font-size="15" fill="#dfe5ee">
    <title>{@frame.title}</title>
    <rect width="{width}" height="{height}" fill="#111722"/>
    {scenery.backdrop(@frame, @stage)}{@header()}{@buckets()}
    <g fill="none" stroke-width="{pixels(@stage.stick_width)}" stroke-linecap="round">
    {@members()}</g>
    {@joints()}{@badges()}{@failure_list(list_top)}
    <text x="{margin}" y="{verdict_y}" font-weight="bold">{report.verdict(@frame, @breaks)}</text>
    </svg>

    """
}

fn Picture.header(self) -> Html {
  title_size = pixels(min(26.0, 1100.0 / F64(@frame.title.char_count())))
  """
    <text x="{margin}" y="48" font-size="{title_size}" font-weight="bold">{@frame.title}</text>
    <text x="{width - margin}" y="60" font-size="36" font-weight="bold" text-anchor="end" fill="#f2c14e">{report.amount(@frame, @shots[@poster].load)}</text>

    """
}

fn Picture.members(self) -> List<Html> {
  List.filled_by(@frame.members.size, index => @member(index))
}

fn Picture.member(self, index: Size) -> Html {
  member = @frame.members[index]
  still = @shots[@poster]
  strengths =
    "{report.amount(@frame, member.pull)} pulling, {report.amount(@frame, member.push)} pushing"
  """
    <path d="{line(still.joints[member.from], still.joints[member.to])}" stroke="{palette.strain_color(still.strains[index])}"><title>{@frame.name_of(member)}: {strengths}</title></path>

    """
}

fn Picture.joints(self) -> List<Html> { List.filled_by(@frame.joints.size, index => @joint(index)) }

fn Picture.joint(self, index: Size) -> Html {
  joint = @frame.joints[index]
  var parts = List<Html>()
  if joint.support is :roller | :slider {
    mount =
      @stage.mounts.first_where(mount => mount.joint == index) else panic("a support has a mount")
    hub = mount.toward * (support_height / 2.0)
    parts.push("<circle cx='{hub.x}' cy='{hub.y}' r='{support_height / 2.0}' fill='#7f8da3'/>")
  }

  radius = pixels(@stage.stick_width * 0.7)
  parts.push(
    "<circle r='{radius}' fill='#111722' stroke='#dfe5ee' stroke-width='{pixels(radius / 3.0)}'/>"
  )

  // In a crowded frame, names would hide the members.
  if @stage.stick_width >= 2.5 {
    parts.push(
      "<text x='-9' y='-11' text-anchor='end' font-size='13' stroke='#1b2433' stroke-width='3' paint-order='stroke'>{joint.name}</text>"
    )
  }

  "<g transform='translate({pair(@shots[@poster].joints[index])})'>{parts}</g>\n"
}

fn Picture.buckets(self) -> List<Html> {
  still = @shots[@poster]

  // The bucket is 100 high, with the top of its handle at 0.
  var parts: List<Html> = [
    """
      <defs><g id="bucket">
      <clipPath id="inside"><path d="M-46 34H46L34 98H-34Z"/></clipPath>
      <path d="{line(vec2(0.0, 100.0), @sand_top(still))}" stroke="#f2c14e" stroke-width="100" clip-path="url(#inside)"/>
      <path d="M-46 34H46L34 98H-34ZC-40-11 40-11 46 34" fill="none" stroke="#aab6c8" stroke-width="5" stroke-linejoin="round"/>
      </g></defs>

      """,
  ]

  for index, bucket in @stage.buckets {
    parts.push("""
      <path d="{line(still.joints[bucket.joint], still.buckets[index])}" stroke="#aab6c8" stroke-width="1.5"/>
      <g transform="translate({pair(still.buckets[index])})"><use href="#bucket" transform="scale({(bucket.height / 100.0).round_to(3)})"/></g>

      """)
  }

  parts
}

// The share of the last break's load that's hanging in this shot.
fn Picture.fullness(self, shot: Shot) -> F64 {
  if @breaks.last() is some(last) { shot.load / last.load } else { 0.0 }
}

fn Picture.sand_top(self, shot: Shot) -> Point { vec2(0.0, 98.0 - 60.0 * @fullness(shot)) }

// Each break's number goes where its member was. It's off center, since diagonals cross there.
fn Picture.badges(self) -> List<Html> { List.filled_by(@breaks.size, index => @badge(index)) }

fn Picture.badge(self, index: Size) -> Html {
  member = @frame.members[@breaks[index].member]
  joints = @shots[@poster].joints
  at = joints[member.from].mix(joints[member.to], 0.32)
  scale = (@stage.stick_width / 6.0).clamp(0.6, 1.0).round_to(2)
  """
    <g transform="translate({pair(at)}) scale({scale})"><circle r="11" fill="#f2c14e"/><text y="4.5" text-anchor="middle" font-size="13" font-weight="bold" fill="#111722">{index + 1}</text></g>

    """
}

fn Picture.failure_list(self, top: F64) -> List<Html> {
  if @breaks.is_empty() { return [] }
  var lines: List<Html> = ["<g fill='#8b98ad'>{list_row(report.headings, top)}</g>\n"]
  for index, cells in report.rows(@frame, @breaks) {
    lines.push("<g>{list_row(cells, top + row_height * F64(index + 1))}</g>\n")
  }

  lines
}

fn list_row(cells: [Text], y: F64) -> List<Html> {
  var parts = List<Html>()
  for index, (x, anchor) in columns {
    parts.push("<text x='{x}' y='{pixels(y)}' text-anchor='{anchor}'>{cells[index]}</text>")
  }

  parts
}
