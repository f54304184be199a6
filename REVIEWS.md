# Reviews

## 2027-01-09, at ecf9705
One minor bug, in the picture. I found none in the lists, the budget or `--max-layers`.

**What I tried**
- 20,000 random bridges, arches, grids and hanging frames against a separate 70-digit model, some with
  budgets and limits on layers. Every list of failures and cutting list agreed.
- 3,000 gabled trusses, with positions rounded to between 1 and 14 decimals. In 376 the list differed
  from the model's in its length alone. In the six that I traced it stopped sooner, at the same falling
  load, where forces would have been tens of millions of times the load. NOTES.md allows that.
- Typing the chosen layers in, for 190 budgets. The lists and pictures were the same, byte for byte.
- 4,000 pictures, for valid XML, their timing and the 40 pixels, and 14 by eye in Chromium.
- Bridges of up to 15,000 members, on rollers and with loose parts, a deep grid, fans of cables, 199
  members side by side, and the largest budget. None took over 11 seconds.
- Odd names, titles and numbers, CR LF, UTF-16, a description given twice, the edges of each option,
  pipes, a full disk, and saving over the description through links.

### Bug: a very long bridge on two pins is said to fall, but stays up on stretched sticks
The input is a cross-braced bridge of 200 panels and 1,001 members:

    awk -v n=200 'BEGIN { s = " 400 150"
      for (i = 0; i <= n; i++) print "joint B" i, i, 0 "\njoint T" i, i, 1 "\nmember B" i, "T" i s
      for (i = 1; i <= n; i++) for (k = 0; k < 4; k++)
        print "member", (k < 2 ? "B" : "T") (i - 1), (k % 2 ? "B" : "T") i s
      print "support B0 pin\nsupport B" n " pin\nload B" n / 2 }' | tmp/main -o tmp/long.svg

**The right answer:** the pin at B200 tears out, and the bridge comes down, as it does with `n=100`.
The bottom chord is unbroken, and runs straight from pin to pin. README.md says that the sticks in the
picture can't stretch, and gives just this bridge as one that would stay up and so loses a pin.

**What it did:** the chord stretches, and B100 dips 52 pixels and ends 33 below its place. No pin tears
out, and the caption is only "The frame falls at 3.161 N, after 2 failures." The bridge is left hanging
between its pins, with its bucket full. `n=140` and `n=160` do the same. The list isn't affected, and I
didn't see it in a bridge of under 700 members.

### For the owner to decide
Both follow the rules as they're written.

1. **Rounding a joint on a sloping line can decide whether a frame holds anything.** M is meant to be on
   the line from A to B:

       joint A 0 0
       joint M 1 0.3333
       joint B 3 1
       joint C 0 -2
       support A pin
       support C pin
       load B
       member A M 100 100
       member M B 100 100
       member C B 100 100

   This "can move freely from the start, so it holds no load". With 0.333333 it holds 47.14 N, as a real
   one would once the pull had straightened it. A student who splices two sticks on a slope isn't told
   which joint is at fault. Should the verdict name a joint that moves, or README.md warn of this?
2. **"What is left catches itself" can caption a bridge that lies on the floor,** since only loaded
   joints count toward the 40 pixels. In examples/warren.txt, make G-H's push strength 5, and replace
   `load C` with `joint P 2 0`, `member A P 400 150`, `member P F 400 150` and `load P`. The bridge
   folds, leaves its roller's bank and lands, but P is near the pin and moves only 20 pixels. Should a
   frame that has clearly come down lose that caption?
