#!/usr/bin/env python3
"""Runs the built program on the examples and on a large bridge, and reads each SVG as XML."""
import os
import pathlib
import re
import subprocess
import xml.etree.ElementTree as tree

examples = pathlib.Path(__file__).resolve().parent.parent / "examples"


def check(description, verdict, ending="", options=(), total=None):
    command = [os.environ["PROGRAM"], "-o", "out.svg", *options]
    run = subprocess.run(command, input=description, capture_output=True, text=True, check=True)
    assert run.stdout.endswith((total or verdict) + "\n"), run.stdout
    assert verdict in run.stdout.splitlines(), run.stdout

    picture = tree.parse("out.svg").getroot()
    texts = [text.text for text in picture.iter("{http://www.w3.org/2000/svg}text")]

    # The caption is above the frame, and the verdict alone is under the list.
    assert [text for text in texts if text.startswith(verdict)] == [verdict + ending, verdict]

    # A browser silently ignores an animation that breaks any of these rules.
    animations = [element for element in picture.iter() if "keyTimes" in element.attrib]
    assert len({element.get("dur") for element in animations}) == 1
    for element in animations:
        times = [float(time) for time in element.get("keyTimes").split(";")]
        assert len(times) == len(element.get("values").split(";"))
        assert times[0] == 0 and times == sorted(times) and times[-1] <= 1
        assert times[-1] == 1 or element.get("calcMode") == "discrete"


def braced_grid(width, height):
    lines = [f"joint {x},{y} {x} {y}" for x in range(width + 1) for y in range(height + 1)]
    for x in range(width + 1):
        for y in range(height + 1):
            if x < width:
                lines.append(f"member {x},{y} {x + 1},{y} 300 200")
            if y < height:
                lines.append(f"member {x},{y} {x},{y + 1} 300 200")
            if x < width and y < height:
                lines.append(f"member {x},{y} {x + 1},{y + 1} 60 30")
                lines.append(f"member {x + 1},{y} {x},{y + 1} 60 30")
    lines += ["support 0,0 pin", f"support {width},0 roller", f"load {width // 2},0"]
    return "\n".join(lines)


def bridge_on_two_pins(panels):
    lines = []
    for i in range(panels + 1):
        lines += [f"joint B{i} {i} 0", f"joint T{i} {i} 1", f"member B{i} T{i} 400 150"]
    for i in range(panels):
        lines += [f"member {a}{i} {b}{i + 1} 400 150" for a, b in ["BT", "BB", "TT", "TB"]]
    lines += ["support B0 pin", f"support B{panels} pin", f"load B{panels // 2}"]
    return "\n".join(lines)


# By hand: half the load, 22 from the middle, is held by a top chord 9 up. 150 * 9 / 11 = 122.7.
check((examples / "warren.txt").read_text(), "The frame falls at 122.7 N, after 1 failure.")
check(
    (examples / "warren.txt").read_text().replace("E roller", "E pin"),
    "The frame falls at 122.7 N, after 1 failure.",
    " The pin at E tears out.",
)
check((examples / "bridge.txt").read_text(), "The frame falls at 584.2 N, after 4 failures.")
check((examples / "hanger.txt").read_text(), "The frame falls at 97.75 lb, after 4 failures.")
check(
    "joint A 0 0\njoint B 1 0\nsupport A pin\nmember A B 1 1\nload B",
    "The frame can move freely from the start, so it holds no load.",
)

# This has 3,675 members, many times what a contest allows.
check(
    braced_grid(60, 15),
    "The frame falls at 198.9 N, after 58 failures.",
    " What is left catches itself.",
)

# A very long bridge on two pins would hang from its straight bottom chord, as a short one would.
check(
    bridge_on_two_pins(140),
    "The frame falls at 4.524 N, after 2 failures.",
    " The pin at B140 tears out.",
)
check(
    bridge_on_two_pins(1000),
    "The frame falls at 0.6301 N, after 2 failures.",
    " The pin at B1000 tears out.",
)

check(
    (examples / "sticks.txt").read_text(),
    "The frame falls at 773.9 N, after 1 failure.",
    options=["--budget", "32"],
    total="It uses 32 sticks, and holds 24.19 N per stick.",
)

check(
    (examples / "sticks.txt").read_text(),
    "The frame falls at 710.5 N, after 1 failure.",
    options=["--budget", "100", "--max-layers", "3"],
    total="It uses 31 sticks, and holds 22.92 N per stick.",
)

# The largest budget, for 1,251 members of sticks.
long_bridge = "stick 1.5 400 300 50\n" + re.sub(r"(member \S+ \S+) .*", r"\1", braced_grid(250, 1))
check(
    long_bridge,
    "The frame falls at 43.35 N, after 4 failures.",
    options=["--budget", "10000"],
    total="It uses 3032 sticks, and holds 0.0143 N per stick.",
)
check(
    long_bridge,
    "The frame falls at 14.45 N, after 2 failures.",
    options=["--budget", "10000", "--max-layers", "3"],
    total="It uses 1713 sticks, and holds 0.008438 N per stick.",
)
