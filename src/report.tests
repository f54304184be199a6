import random
import ./collapse
import ./model
import ./samples

fn text_for(frame: Frame) -> Text { text(frame, collapse.load_until_it_drops(frame)) }

test "lists the failures in order, with the force that each member had" {
  expect text_for(samples.fan(100.0, 125.0, 90.0)) == """
    Loaded until it drops

    #   Load  Member  Failure         Force  Strength
    1  253 N  M-W     pulled apart    125 N     125 N
    2  253 N  R-W     pulled apart  158.1 N      90 N

    The frame falls at 253 N, after 2 failures.

    """
}

test "a member that's pushed is crushed" {
  roof = samples.roof()
  expect rows(roof, collapse.load_until_it_drops(roof)).map(row => row.cells())
    == [["1", "24 N", "C-B", "crushed", "20 N", "20 N"]]
}

test "a member of sticks buckles only if it's pushed, and that takes less than crushing it" {
  (stick, failure) =
    each(("4 100 60 25", "buckled"), ("4 100 10 25", "crushed"), ("4 1 60 25", "pulled apart"))
  roof = samples.frame_of("""
    stick {stick}; joint A 0 0; joint B 8 0; joint C 4 3; support A pin; support B roller; load C
    member A B; member A C; member C B
    """)
  expect rows(roof, collapse.load_until_it_drops(roof)).map(row => row.failure) == [failure]
}

test "a member that breaks at its strength shows a force that's the same" {
  roof = samples.frame_of("""
    joint A 0 0; joint B 8 0; joint C 4 11; support A pin; support B roller; load C
    member A B 1e5 1e5; member A C 1 1000.5; member B C 1 1e5
    """)
  expect rows(roof, collapse.load_until_it_drops(roof)).map(row => row.cells())
    == [["1", "1881 N", "A-C", "crushed", "1001 N", "1001 N"]]
}

// Whether a cell gives this many newtons, to four digits.
pub fn shows(cell: Str, value: F64) -> Bool {
  shown = cell.strip_suffix(" N")?.to_float() else return false
  (shown - value).abs() <= 0.000501 * value.abs()
}

test "each row gives its break's load, and the model's force" (seed: u64) {
  whole = samples.random_frame(seed)
  breaks = collapse.load_until_it_drops(whole)
  listed = rows(whole, breaks)
  expect listed.size == breaks.size
  for at, step in breaks {
    Row { number, load, member: name, failure, force, strength } = listed[at]
    member = whole.members[step.member]
    answer = model.solve(whole, breaks[..at].map(earlier => earlier.member))
    pull = (answer.forces else panic("it stands until the last break"))[step.member] * step.load
    expect number.to_int() == at + 1 and name == "{member.from}-{member.to}"
    expect shows(load, step.load) and shows(force, pull.abs())
    expect failure == if pull > 0.0 { "pulled apart" } else { "crushed" }
    expect shows(strength, if pull > 0.0 { member.pull } else { member.push })
  }
}

test "no force is shown under its strength, or over it if the load rose" (seed: u64) {
  var whole = samples.random_frame(seed)

  // Each of these strengths is halfway between two figures.
  extra = each(0.005, 100.25, 1000.5, 123456.5)
  for edit member in whole.members {
    (member.pull, member.push) = (member.pull + extra, member.push + extra)
  }

  var before = "0 N"
  for row in rows(whole, collapse.load_until_it_drops(whole)) {
    expect newtons(row.force) >= newtons(row.strength)
    if row.load != before { expect row.force == row.strength }
    before = row.load
  }
}

fn newtons(cell: Str) -> F64 {
  cell.trim_suffix(" N").to_float() else panic("{cell} isn't a force")
}

test "a figure that's halfway rounds up, on whichever side of it the solver comes out" (seed: u64) {
  var rng = random.new(seed)
  digits = rng.between(1000, 9999)
  exponent = each(-12..=0)
  halfway = F64.from_decimal(10 * digits + 5, exponent - 1) * (1.0 + each(-1e-12, 0.0, 1e-12))
  expect figure(halfway).to_float() == F64.from_decimal(digits + 1, exponent)
}

test "a frame that never stands has no list" {
  expect text(samples.roof(), [])
    == "Loaded until it drops\n\nThe frame can move freely from the start, so it holds no load.\n"
}

test "a title or a unit can't send codes to the terminal" {
  expect not text_for(Frame { ..samples.roof(), title: "\u{1b}[2J", unit: "\u{1b}c" }).has(27)
}

test "nor can a joint's name" {
  var roof = samples.roof()
  roof.joints[2].name = "\u{1b}[2J"
  expect not text_for(roof).has(27)
}

expect [0.0, 0.000123456, 9.99999, 100.0, 253.04, 1200.0, 123456.7].map(value => figure(value))
  == ["0", "0.0001235", "10", "100", "253", "1200", "123457"]
