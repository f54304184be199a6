import ./model
import ./samples { frame_of, hook_of_sticks }
import ./workshop

fn text_for(frame: Frame) -> Text { text(frame, collapse.load_until_it_drops(frame)) }

fn first_rows(frame: Frame) -> List<Text> {
  first = collapse.load_until_it_drops(frame)[0]
  List.filled_by(frame.members.size, index => row(frame, first, index).join(", "))
}

test "one stick is 1 stick" {
  expect text_for(frame_of(hook_of_sticks()))
    .ends_with("\nIt uses 1 stick, and holds 50 N per stick.\n")
  expect text_for(frame_of(hook_of_sticks().replace("A 0 1", "A 1 0"))) == "It uses 1 stick.\n"
}

test "a large count has no commas, like the other figures" {
  expect text_for(frame_of(hook_of_sticks(length: "1250")))
    .ends_with("\nIt uses 1250 sticks, and holds 0.04 N per stick.\n")
}

test "the table is from before the first break, and the total is for the load that it falls at" {
  expect text_for(frame_of("{hook_of_sticks()}; member A B 5 5")) == """
    Member  Layers  Sticks  Force  Strength  Strain
    A-B          1       1    5 N      50 N     10%
    A-B          -       -    5 N       5 N    100%

    It uses 1 stick, and holds 50 N per stick.

    """
}

test "a push is rounded as its size would be" {
  post = frame_of("""
    stick 1 1 1000.5 1e9; joint A 0 0; joint B 0 1; support A pin; support B slider; load B
    member A B
    """)
  expect first_rows(post) == ["A-B, 1, 1, -1001 N, 1001 N, 100%"]
}

// A hook, and beside it a post that has this much of a load of a million.
fn hook_and_post(share: F64, push: F64) -> Frame {
  frame_of("""
    {hook_of_sticks().replace("load B", "load B {1e6 - share}")}
    joint C 1 0; joint D 1 1; support C pin; support D slider; load D {share}; member C D 70 {push}
    """)
}

test "a force under a millionth of the load shows as 0, beside the pull strength" {
  expect first_rows(hook_and_post(0.999, 5.0))[1] == "C-D, -, -, 0 N, 70 N, 0%"
  expect first_rows(hook_and_post(each(1.0, 0.9999999995), 5.0))[1]
    == "C-D, -, -, -0.00005 N, 5 N, 0%"
}

test "a member that's about to break has its true strain, even if its force shows as 0" {
  expect first_rows(hook_and_post(0.5, 1e-6))[1] == "C-D, -, -, 0 N, 70 N, 100%"
}

test "half a percent rounds up, on whichever side of it the solver comes out" {
  below = each(0..100)
  half = (F64(below) + 0.5) / 100.0
  expect percentage(half * (1.0 + each(-5e-10, 0.0, 5e-10))) == "{below + 1}%"
  expect percentage(half * (1.0 - 2e-9)) == "{below}%"
}

test "a unit or a joint's name can't send codes to the terminal" {
  var roof = Frame { ..frame_of(samples.roof_of_sticks), unit: "\u{1b}c" }
  roof.joints[2].name = "\u{1b}[2J"
  expect not text_for(roof).has(27)
}

test "each row gives the plain model's sticks, force, strength and strain" (seed: u64) {
  design = samples.random_design(seed, 9)
  (whole, typed) = (frame_of(design.description()), workshop.typed(design))
  expect sticks.used_by(whole) == workshop.all_sticks(design)
  first = collapse.load_until_it_drops(whole).first() else return
  forces = model.solve(typed, []).forces else panic("it stands until the first break")
  usage = model.usage(typed, forces, first.load)
  for m, member in typed.members {
    [name, layers, count, force, strength, strain] =
      row(whole, first, m) else panic("a row has six cells")
    pull = if forces[m].abs() < 1e-6 { 0.0 } else { forces[m] * first.load }
    expect name == "{member.from}-{member.to}" and layers.to_int() == design.layers[m]
    expect (count.to_int() else 0) == workshop.sticks_in(design, m)
    expect report.shows(force, pull)
    expect report.shows(strength, if pull < 0.0 { member.push } else { member.pull })
    percent = strain.strip_suffix("%")?.to_int() else panic("{strain} isn't a whole percentage")
    expect F64(percent).is_near(100.0 * usage[m], 0.500001)
  }
}
