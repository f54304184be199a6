// The list of failures, in the words that both the terminal and the picture use.
import printf
import unicode
import ./collapse { Break }
import ./frame { Frame, Member }

// The list's columns, from left to right.
pub table Column | align: unicode.Align {
  number         | :right
  load           | :right
  member         | :left
  failure        | :left
  force          | :right
  strength       | :right
}

pub data Row { number: Text, load: Text, member: Text, failure: Text, force: Text, strength: Text }

pub const headings = Row {
  number: "#",
  load: "Load",
  member: "Member",
  failure: "Failure",
  force: "Force",
  strength: "Strength",
}

pub fn Row.cell(self, column: Column) -> Str {
  match column {
    :number => @number
    :load => @load
    :member => @member
    :failure => @failure
    :force => @force
    :strength => @strength
  }
}

fn Row.cells(self) -> List<Text> { Column.all.map(column => "{@cell(column)}") }

// The row as a caption.
pub fn Row.sentence(self) -> Text { "{@member} was {@failure} at {@load}." }

// One row for each break.
pub fn rows(frame: Frame, breaks: [Break]) -> List<Row> {
  List.filled_by(breaks.size, index => {
    step = breaks[index]
    member = frame.members[step.member]
    force = step.forces[step.member] * step.load
    Row {
      number: "{index + 1}",
      load: amount(frame, step.load),
      member: frame.name_of(member),
      failure: failure_of(member, force),
      force: amount(frame, force.abs()),
      strength: amount(frame, member.strength_against(force)),
    }
  })
}

fn failure_of(member: Member, force: F64) -> Str {
  if force < 0.0 {
    if member.stack?.buckles() == true { "buckled" } else { "crushed" }
  } else {
    "pulled apart"
  }
}

pub fn verdict(frame: Frame, breaks: [Break]) -> Text {
  last = breaks.last() else return "The frame can move freely from the start, so it holds no load."
  "The frame falls at {amount(frame, last.load)}, after {breaks.size.with_noun("failure", "failures")}."
}

pub fn text(frame: Frame, breaks: [Break]) -> Text {
  var page = "{printf.replace_control_chars(frame.title)}\n\n"
  if not breaks.is_empty() {
    cells = [headings.cells()] + rows(frame, breaks).map(row => row.cells())
    page += unicode.format_table(cells, Column.all.map(column => column.align)) + "\n"
  }

  "{page}{printf.replace_control_chars(verdict(frame, breaks))}\n"
}

pub fn amount(frame: Frame, value: F64) -> Text { "{figure(value)} {frame.unit}" }

// Rounds to four significant digits, but never to more than a whole number.
pub fn figure(value: F64) -> Text {
  places = (3.0 - value.log10().floor()).to_int_clamped(0, 100)

  // Dropping the solver's last digits first keeps equal values on the same side of a half.
  scale = 10.0.powi(places)
  digits = ((value * scale).round_to(5).round() / scale).to_fixed(places)
  if places == 0 { return digits }
  var end = digits.size
  while digits[end - 1] == '0' { end -= 1 }
  digits[..end].trim_suffix(".")
}
