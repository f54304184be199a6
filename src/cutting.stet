// The cutting list: each member's sticks, and how hard it works just before the first break.
import printf
import unicode
import ./collapse { Break }
import ./frame { Frame }
import ./report
import ./sticks
import ./tie { exceeds }

const headings: List<Text> = ["Member", "Layers", "Sticks", "Force", "Strength", "Strain"]

// A force under this share of the load shows as 0.
const least_force = 1e-6

pub fn text(frame: Frame, breaks: [Break]) -> Text {
  require sticks.are_in(frame)

  count = sticks.used_by(frame)
  [first, ..] = breaks else return "It uses {sticks.counted(count)}.\n"
  cells = [headings] + List.filled_by(frame.members.size, index => row(frame, first, index))
  members = unicode.format_table(cells, [:left, :right, :right, :right, :right, :right])
  per_stick = report.amount(frame, collapse.falling_load(breaks) / F64(count))
  total = "It uses {sticks.counted(count)}, and holds {per_stick} per stick."
  "{members}\n{printf.replace_control_chars(total)}\n"
}

fn row(frame: Frame, first: Break, index: Size) -> List<Text> {
  member = frame.members[index]
  force = first.forces[index] * first.load
  shown = if exceeds(least_force, first.forces[index].abs()) { 0.0 } else { force }
  sign = if shown < 0.0 { "-" } else { "" }
  (layers, count) = if member.stack is some(stack) {
    ("{stack.layers}", "{stack.sticks()}")
  } else {
    ("-", "-")
  }

  [
    frame.name_of(member),
    layers,
    count,
    "{sign}{report.amount(frame, shown.abs())}",
    report.amount(frame, member.strength_against(shown)),
    percentage(collapse.strain(member, force)),
  ]
}

// A half rounds up, and so does a value that's tied with one.
fn percentage(share: F64) -> Text {
  below = (100.0 * share).floor()
  "{if exceeds(below + 0.5, 100.0 * share) { below } else { below + 1.0 }}%"
}
