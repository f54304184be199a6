// Rule 6, from the outside: plays the finished SVG, and compares each shot with the printed list.
import ./collapse
import ./frame { Frame }
import ./picture
import ./report
import ./samples
import ./viewer { Mark, Viewer }

// What a student can read off one shot. `rows` are those of the list that are lit.
data Screen {
  load: Text,
  caption: Text,
  rows: List<List<Text>>,
  members: List<Mark>,
  marks: List<Mark>,
}

fn Screen.new(take marks: List<Mark>) -> Screen {
  texts = marks.filter(mark => mark.tag == "text")
  [load] = texts.filter(mark => mark.has("font-size", "36")) else panic("there isn't one load")
  [caption] =
    texts.filter(mark => mark.has("font-size", "17")) else panic("there isn't one caption")
  cells = texts.filter(mark => {
    mark.has("font-size", "15") and mark.has("fill", "#dfe5ee") and mark.style.has("text-anchor")
  })

  rows =
    cells.filter(cell => cell.opacity == 1.0).map(cell => cell.text).chunks(6).map(row => copy row)
  members = marks.filter(mark => mark.tag == "path" and mark.text.ends_with(" pushing"))
  Screen { load: load.text, caption: caption.text, rows, members, marks }
}

fn Screen.weight(self) -> F64 {
  @load.cut(' ').0.to_float() else panic("the load isn't a number")
}

// `printed` is the rows that the terminal shows, and `broken` is the member in each.
data Showing {
  frame: Frame,
  printed: List<List<Text>>,
  verdict: Text,
  broken: List<Size>,
  screens: List<Screen>,
  still: Screen,
}

fn Showing.new(frame: Frame) -> Showing {
  breaks = collapse.load_until_it_drops(frame)
  lines = report.text(frame, breaks).lines()
  viewer = Viewer(picture.svg(frame, breaks))
  Showing {
    frame,
    printed: lines[3..3 + breaks.size].map(line => cells_of(line)),
    verdict: lines[lines.size - 1],
    broken: breaks.map(step => step.member),
    screens: List.filled_by(viewer.shots, shot => Screen(viewer.marks(shot))),
    still: Screen(viewer.marks(none)),
  }
}

fn cells_of(line: Str) -> List<Text> {
  line.split_text("  ").filter(cell => not cell.is_blank()).map(cell => "{cell.trim()}")
}

// The members that the list leaves whole after this many breaks.
fn Showing.left_after(self, count: Size) -> List<Size> {
  all: List<Size> = List.filled_by(@frame.members.size, m => m)
  all.filter(m => not @broken[..count].has(m))
}

fn Showing.check_breaks(self) {
  expect @screens[0].weight() == 0.0 and @screens[0].rows.is_empty()
  expect @screens[@screens.size - 1].rows == @printed
  for shot in 1..@screens.size {
    (before, after) = (@screens[shot - 1], @screens[shot])
    count = after.rows.size
    expect after.rows == @printed[..count]
    expect after.members.map(mark => "{mark.text.cut(':').0}")
      == @left_after(count).map(m => @frame.name_of(@frame.members[m]))
    expect after.caption == @caption_after(count)
    expect before.weight() <= after.weight()
    if count == before.rows.size {
      if count == @printed.size { expect after.load == before.load }
    } else {
      expect count == before.rows.size + 1
      expect before.load == after.rows[count - 1][1] and after.load == before.load
    }
  }
}

fn Showing.caption_after(self, count: Size) -> Text {
  if count == @printed.size { return @verdict }
  if count == 0 { return "Every member holds." }
  row = @printed[count - 1]
  "{row[2]} was {row[3]} at {row[1]}."
}

// The still picture is the moment before the first break, above the whole list.
fn Showing.check_still(self) {
  moment = @screens.last_where(screen => screen.rows.is_empty()) else panic("it starts whole")
  expect @still.load == moment.load and @still.caption == moment.caption
  expect @still.rows == @printed and @still.members.size == @frame.members.size
}

fn check_picture_of(frame: Frame) {
  showing = Showing(frame)
  showing.check_breaks()
  showing.check_still()
}

test "the picture of a roof, a fan, a bridge or a rope tells the list's story" {
  check_picture_of(
    each(
      samples.roof(),
      samples.fan(500.0, 125.0, 400.0),
      samples.fan(100.0, 125.0, 90.0),
      samples.braced_bridge(4),
      samples.fraying_rope(12),
    )
  )
}

test "so does the picture of a random frame" (seed: u64) {
  check_picture_of(samples.random_frame(seed))
}
