import ./collapse
import ./samples { frame_of }

fn svg_of(frame: Frame) -> Text { svg(frame, collapse.load_until_it_drops(frame)) }

// The line of the picture that draws the member with this name.
fn member_in(drawn: Str, name: Str) -> Text {
  drawn.lines().first_where(row => row.contains("<title>{name}: ")) else panic("it isn't drawn")
}

test "members are colored by their strain as the first one breaks" {
  drawn = svg_of(samples.roof())
  expect member_in(drawn, "A-B").contains("stroke=\"{palette.strain_color(0.16)}\"")
  expect member_in(drawn, "C-B").contains("stroke=\"#1884ff\"")
}

test "the failures are listed in order" {
  drawn = svg_of(samples.fan(500.0, 125.0, 400.0))
  var rest = drawn[..]
  for cell in ["Strength", "1", "253 N", "M-W", "pulled apart", "2", "640 N", "R-W"] {
    rest = rest.cut_text(">{cell}</text>").1 else panic("a cell is missing, or out of order")
  }

  expect rest.contains("The frame falls at 640 N, after 2 failures.")
}

test "names can't add markup" {
  drawn = svg_of(frame_of("""
    title <script>&
    unit <script>; joint <script> 0 1; joint B 0 0; support <script> pin; member <script> B 1 1; load B
    """))
  expect not drawn.contains("<script") and drawn.contains("&lt;script&gt;&amp;")
}

test "every number in the picture is finite" (seed: u64) {
  drawn = svg_of(samples.random_frame(seed)).lower_ascii().replace("indefinite", "")
  expect not drawn.contains("nan") and not drawn.contains("inf")
}

// When the first opacity in this part of the picture changes, as a share of the film.
fn first_change(part: Str) -> F64 {
  opacity = part.cut_text(`attributeName="opacity"`).1 else panic("it's always shown")
  times = opacity.cut_text(`keyTimes="0;`).1 else panic("it never changes")
  times.cut('"').0.cut(';').0.to_float() else panic("that isn't a time")
}

test "each member vanishes as its row lights up, in the list's order" (seed: u64) {
  whole = samples.random_frame(seed)
  breaks = collapse.load_until_it_drops(whole)
  drawn = svg(whole, breaks)
  rows = drawn.lines().filter(row => row.starts_with("<g><animate"))
  expect rows.size == breaks.size
  for index, member in whole.members {
    name = whole.name_of(member)
    if breaks.find_where(step => step.member == index) is some(at) {
      expect rows[at].contains(">{name}<")
      expect first_change(member_in(drawn, name)) == first_change(rows[at])
    } else {
      expect not member_in(drawn, name).contains("opacity")
    }
  }

  for at in 1..rows.size { expect first_change(rows[at - 1]) < first_change(rows[at]) }
}

test "the caption names each break that the frame survives" {
  drawn = svg_of(samples.fan(500.0, 125.0, 400.0))
  expect drawn.contains(">M-W was pulled apart at 253 N.<animate")
  expect drawn.contains(">The frame falls at 640 N, after 2 failures.<animate")
}

test "a broken member's halves appear as it vanishes" {
  drawn = svg_of(samples.roof())
  stubs = drawn.lines().filter(row => row.contains("#8a7350"))
  expect stubs.size == 1 and stubs[0].count("<path") == 2
  expect first_change(stubs[0]) == first_change(member_in(drawn, "C-B"))
}
