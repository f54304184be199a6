import ./collapse
import ./samples

fn text_for(frame: Frame) -> Text { text(frame, collapse.load_until_it_drops(frame)) }

test "lists the failures in order, with the force that each member had" {
  expect text_for(samples.fan(100.0, 125.0, 90.0)) == """
    Loaded until it drops

    #   Load  Member  Failure         Force  Strength
    1  253 N  M-W     pulled apart    125 N     125 N
    2  253 N  R-W     pulled apart  158.1 N      90 N

    The frame falls at 253 N, after 2 failures.

    """
}

test "a member that's pushed is crushed" {
  roof = samples.roof()
  expect rows(roof, collapse.load_until_it_drops(roof))
    == [["1", "24 N", "C-B", "crushed", "20 N", "20 N"]]
}

test "a frame that never stands has no list" {
  expect text(samples.roof(), [])
    == "Loaded until it drops\n\nThe frame can move freely from the start, so it holds no load.\n"
}

test "a title or a unit can't send codes to the terminal" {
  expect not text_for(Frame { ..samples.roof(), title: "\u{1b}[2J", unit: "\u{1b}c" }).has(27)
}

expect [0.0, 0.000123456, 9.99999, 100.0, 253.04, 1200.0, 123456.7].map(value => figure(value))
  == ["0", "0.0001235", "10", "100", "253", "1200", "123457"]
