// The parts of the picture that never move.
import markup
import vectors { vec2 }
import ./frame { Frame, Point }
import ./palette
import ./stage { Block, Mount, Stage, ceiling, support_height, width }

pub const ground_depth = 56.0

// A tenth of a pixel is fine enough, and keeps the file small.
pub fn pixels(value: F64) -> F64 { value.round_to(1) }

pub fn pair(at: Point) -> Text { "{pixels(at.x)} {pixels(at.y)}" }

pub fn line(from: Point, to: Point) -> Text { "M{pair(from)} {pair(to)}" }

pub fn backdrop(frame: Frame, stage: Stage) -> Html {
  floor = pixels(stage.floor)
  blocks = stage.mounts.map(mount => block(mount.block))
  stands = stage.mounts
    .filter(mount => frame.joints[mount.joint].support is :pin)
    .map(mount => pin_stand(stage.joints[mount.joint], mount))
  outline = frame.members.map(member => line(stage.joints[member.from], stage.joints[member.to]))
  """
    <rect y="{ceiling}" width="{width}" height="{pixels(floor - ceiling)}" fill="#1b2433"/>
    <g fill="#303c50">{blocks}<rect y="{floor}" width="{width}" height="{ground_depth}"/></g>
    <g fill="#7f8da3">{stands}</g>
    <path d="{outline.join("")}" fill="none" stroke="#4d5c76" stroke-dasharray="3 5"/>
    {legend(floor + ground_depth / 2.0)}

    """
}

fn block(shape: Block) -> Html {
  (low, size) = (shape.low.map(pixels), (shape.high - shape.low).map(pixels))
  "<rect x='{low.x}' y='{low.y}' width='{size.x}' height='{size.y}'/>"
}

fn pin_stand(at: Point, mount: Mount) -> Html {
  base = at + mount.toward * support_height
  side = mount.toward.perpendicular() * 13.0
  "<path d='M{pair(at)} {pair(base + side)} {pair(base - side)}Z'/>"
}

fn legend(y: F64) -> Html {
  """
    <linearGradient id="strain">
      <stop offset="0" stop-color="{palette.strain_color(-1.0)}"/>
      <stop offset="0.5" stop-color="{palette.strain_color(0.0)}"/>
      <stop offset="1" stop-color="{palette.strain_color(1.0)}"/>
    </linearGradient>
    <g transform="translate({pair(vec2(width / 2.0, y))})" font-size="13">
      <rect x="-130" y="-5" width="260" height="10" rx="5" fill="url(#strain)"/>
      <text x="-142" y="4.5" text-anchor="end">pushed to its limit</text>
      <text x="142" y="4.5">pulled to its limit</text>
    </g>
    """
}
