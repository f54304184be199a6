# Reviews

## 2027-01-09, at ecf9705
One minor bug, in the picture. I found none in the lists, the budget or `--max-layers`.

**What I tried**
- 20,000 random bridges, arches, grids and hanging frames against a separate 70-digit model, some with
  budgets and limits on layers. Every list of failures and cutting list agreed.
- 3,000 gabled trusses, with positions rounded to between 1 and 14 decimals. In 376 the list differed
  from the model's in its length alone. In the six that I traced it stopped sooner, at the same falling
  load, where forces would have been tens of millions of times the load. NOTES.md allows that.
- Typing the chosen layers in, for 190 budgets. The lists and pictures were the same, byte for byte.
- 4,000 pictures, for valid XML, their timing and the 40 pixels, and 14 by eye in Chromium.
- Bridges of up to 15,000 members, on rollers and with loose parts, a deep grid, fans of cables, 199
  members side by side, and the largest budget. None took over 11 seconds.
- Odd names, titles and numbers, CR LF, UTF-16, a description given twice, the edges of each option,
  pipes, a full disk, and saving over the description through links.

### Bug: a very long bridge on two pins is said to fall, but stays up on stretched sticks
The input is a cross-braced bridge of 200 panels and 1,001 members:

    awk -v n=200 'BEGIN { s = " 400 150"
      for (i = 0; i <= n; i++) print "joint B" i, i, 0 "\njoint T" i, i, 1 "\nmember B" i, "T" i s
      for (i = 1; i <= n; i++) for (k = 0; k < 4; k++)
        print "member", (k < 2 ? "B" : "T") (i - 1), (k % 2 ? "B" : "T") i s
      print "support B0 pin\nsupport B" n " pin\nload B" n / 2 }' | tmp/main -o tmp/long.svg

**The right answer:** the pin at B200 tears out, and the bridge comes down, as it does with `n=100`.
The bottom chord is unbroken, and runs straight from pin to pin. README.md says that the sticks in the
picture can't stretch, and gives just this bridge as one that would stay up and so loses a pin.

**What it did:** the chord stretches, and B100 dips 52 pixels and ends 33 below its place. No pin tears
out, and the caption is only "The frame falls at 3.161 N, after 2 failures." The bridge is left hanging
between its pins, with its bucket full. `n=140` and `n=160` do the same. The list isn't affected, and I
didn't see it in a bridge of under 700 members.

### For the owner to decide
Both follow the rules as they're written.

1. **Rounding a joint on a sloping line can decide whether a frame holds anything.** M is meant to be on
   the line from A to B:

       joint A 0 0
       joint M 1 0.3333
       joint B 3 1
       joint C 0 -2
       support A pin
       support C pin
       load B
       member A M 100 100
       member M B 100 100
       member C B 100 100

   This "can move freely from the start, so it holds no load". With 0.333333 it holds 47.14 N, as a real
   one would once the pull had straightened it. A student who splices two sticks on a slope isn't told
   which joint is at fault. Should the verdict name a joint that moves, or README.md warn of this?
2. **"What is left catches itself" can caption a bridge that lies on the floor,** since only loaded
   joints count toward the 40 pixels. In examples/warren.txt, make G-H's push strength 5, and replace
   `load C` with `joint P 2 0`, `member A P 400 150`, `member P F 400 150` and `load P`. The bridge
   folds, leaves its roller's bank and lands, but P is near the pin and moves only 20 pixels. Should a
   frame that has clearly come down lose that caption?

## 2027-01-09, a second review, at 5453d0d
One minor bug, in the picture's tooltips. I found none in the lists, the budget or the options. The code
hasn't changed since the review above, so its bug is still open.

**What I tried**
- The fall, in 8,000 towers, cranes, cantilevers, deck trusses, overhangs, stayed bridges and hanging
  frames. No pin moved unless it tore out, no slider left its line, and the members that came down kept
  their lengths to within a pixel. I looked at 19 in Chromium, at six moments each.
- Pointing at members in Chromium, before and after breaks.
- 16,000 such frames, each also mirrored, moved and scaled, with its joints shuffled, and with a loose
  part added. Most had extreme stiffness, strengths or shares. The printed list never changed.
- 30,000 tilted frames, with positions rounded to between 2 and 15 decimals. None was refused.
- Wheels, a net, a viaduct, rows of hangers, and grids of up to 5,000 members and 200 breaks. None took
  over 19 seconds. A frame with very many free joints is slow even if it never stands: a straight line
  of 2,000 sticks takes 85 seconds, much like the hanging chain that the owner has accepted.
- Two examples cut short at every byte, the program piped into itself, swapped file names, options in
  other orders and given twice, and saving to devices and over a hard link.

### Bug: pointing at a member can give the tooltip of one that has broken and can't be seen
Save the picture of this frame, in which a weak tie runs beside a member of three layers:

    stick 10 100 60 25
    joint A 0 10
    joint B 0 0
    support A pin
    member A B 3
    member A B 50 50
    load B

The tie breaks at 200 N. Between 4.6 and 6.8 seconds, point at the middle of the member that's left.

**The right answer:** "A-B: 3 layers, 300 N pulling, 180 N pushing". It's the only whole member in the
picture, and README.md says "Point at one to see its layers."

**What it did:** the tooltip there is "A-B: 50 N pulling, 50 N pushing", which is the broken tie's.

It happens without doubled members too. In examples/bridge.txt, once the bridge is down, about an eighth
of D-E and of E-K gives "D-K: 260 N pulling, 60 N pushing". And before any break, each of the four
members that will break has a stretch with no tooltip at all, though nothing can be seen over it.

I found these by asking Chromium which element is under each point (`elementFromPoint`), with the
animation paused. The lists, and all that's drawn, are unaffected.

### For the owner to decide
Neither breaks a written rule, but each can promise a student more than the real bridge will hold.

1. **A member that's listed twice counts twice, with no warning, and gets around `--max-layers`.**

       (cat examples/sticks.txt; echo 'member H G') | tmp/main --budget 100 --max-layers 3

   G-H and H-G get 3 layers each, so six sticks lie between those joints. The frame falls at 1263 N,
   against 710.5 N without the extra line. The two are drawn on top of each other, so only the cutting
   list gives the slip away. NOTES.md lets two members join the same joints. Should the command point
   out such a pair, or the limit count their layers together?
2. **A roller holds its joint down as well as up, and nothing says so.** README.md gives a pin and a
   roller for "a bridge that rests on two tables". In examples/warren.txt, write `support A roller`,
   `support D pin` and `load E` in place of its supports and load. It holds 128 N, with the roller at A
   pulling down by 42.7 N, though it's drawn as a wheel on top of its bank. On tables, it would tip over
   at the first sand. Should a roller that has to pull be reported, or README.md warn of it?
