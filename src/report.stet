// The list of failures, in the words that both the terminal and the picture use.
import printf
import unicode
import ./collapse { Break }
import ./frame { Frame, Member }

pub const headings: List<Text> = ["#", "Load", "Member", "Failure", "Force", "Strength"]

// One row for each break, with a cell for each heading.
pub fn rows(frame: Frame, breaks: [Break]) -> List<List<Text>> {
  List.filled_by(breaks.size, index => {
    step = breaks[index]
    member = frame.members[step.member]
    force = step.forces[step.member] * step.load
    [
      "{index + 1}",
      amount(frame, step.load),
      frame.name_of(member),
      failure_of(member, force),
      amount(frame, force.abs()),
      amount(frame, member.strength_against(force)),
    ]
  })
}

fn failure_of(member: Member, force: F64) -> Str {
  if force < 0.0 {
    if member.stack?.buckles() == true { "buckled" } else { "crushed" }
  } else {
    "pulled apart"
  }
}

// One of `rows`, as a caption.
pub fn sentence(row: [Text]) -> Text { "{row[2]} was {row[3]} at {row[1]}." }

pub fn verdict(frame: Frame, breaks: [Break]) -> Text {
  last = breaks.last() else return "The frame can move freely from the start, so it holds no load."
  "The frame falls at {amount(frame, last.load)}, after {breaks.size.with_noun("failure", "failures")}."
}

pub fn text(frame: Frame, breaks: [Break]) -> Text {
  var page = "{printf.replace_control_chars(frame.title)}\n\n"
  if not breaks.is_empty() {
    cells = [headings] + rows(frame, breaks)
    page += unicode.format_table(cells, [:right, :right, :left, :left, :right, :right]) + "\n"
  }

  "{page}{printf.replace_control_chars(verdict(frame, breaks))}\n"
}

pub fn amount(frame: Frame, value: F64) -> Text { "{figure(value)} {frame.unit}" }

// Rounds to four significant digits, but never to more than a whole number.
pub fn figure(value: F64) -> Text {
  places = (3.0 - value.log10().floor()).to_int_clamped(0, 100)

  // Dropping the solver's last digits first keeps equal values on the same side of a half.
  scale = 10.0.powi(places)
  digits = ((value * scale).round_to(5).round() / scale).to_fixed(places)
  if places == 0 { return digits }
  var end = digits.size
  while digits[end - 1] == '0' { end -= 1 }
  digits[..end].trim_suffix(".")
}
