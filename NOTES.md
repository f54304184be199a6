# Notes

## Rules that must always hold
1. While the frame stands, the forces balance at every joint.
2. The member that breaks is the most overloaded one. In a tie, it's the one that I listed first.
3. A member breaks at most once, and carries nothing afterward.
4. The load never goes down. Nothing breaks below its strength, and the load never rises past a
   member's strength without breaking it.
5. The frame falls when it can move freely, and no sooner.
6. The picture tells the same story as the list: the same members and no others, in the same order,
   at the same loads.
7. Every picture shows a loaded joint move 40 pixels, or else says just one of two things: that what
   is left catches itself, if no joint moves that far, or that the load barely moves. The exaggerated
   sag doesn't count.
8. A pin tears out only after the last listed failure, and only where the frame would otherwise stay
   up.
9. The design that a budget chooses never exceeds that budget, never falls at a lower load than mine,
   and differs from mine only by added layers.
10. If I type its layers in and run without a budget, I get the same lists and picture.
11. With `--max-layers N`, the members of sticks between any two joints have at most N layers in all.
12. I'm never shown a result that needs a pin or a roller to pull down, without being told which.
13. Nothing that's invisible at that moment answers the pointer, or blocks it.

## Other rules

### The description
- A frame needs a support, a member and a load. A joint with no members is refused, and so is a load
  on a pin or a roller, which wouldn't test the frame.
- Positions run from -1e9 to 1e9, a stick's length, strengths and shares from 1e-9 to 1e9, and
  stiffness from 0.001 to 1000. A member has to be longer than 1e-9, and than a millionth of the frame.
- A position is kept to 15 digits or more. Within that, it doesn't matter how far from 0 0 the frame
  is drawn.
- A member's layers may be typed as any number that's whole, such as 2.0, but `--budget` and
  `--max-layers` take no decimal point.
- A title runs to the end of its line, even past a #.
- Members that cross without a joint don't touch.

### Standing and falling
- A frame moves freely when no forces balance the load, or when they balance it only as a pencil
  balances on its point. It stands if it only swings back, rolls on its rollers, or has a loose part
  that carries nothing.
- The test ends when the frame starts to move, even if it would catch itself, and nothing more breaks
  in the fall. So a V that loses one arm swings down and hangs from the other. A straight line of
  sticks that's loaded across, or that's pushed along its length and could kink, counts as falling.

### Rounding
- Values that are worked out are equal if they're within one part in a billion, so that rounding never
  decides between them. That goes for two strains, two designs' falling loads, a length and a whole
  number of sticks, a buckling push and a crushing one (the member is then crushed), a strength and an
  end of its range, a force or a support's pull and a millionth of the load, and a strain and half a
  percent. A number that's typed has to be within its limits exactly.
- A force under a trillionth of the largest is rounding and counts as zero, unless it's over a
  millionth of the lightest load.
- A frame so nearly limp that its forces would be tens of millions of times the load may count as
  moving freely. If rounding keeps the forces from balancing for any other reason, the command says
  so and exits with 1. It does the same if a frame that seems to stand can swing or roll, and one of
  its loads is under a hundred-millionth of the total.
- A frame that can swing falls if it's off balance by more than about a millionth of its lightest
  load, or if the load pulls it back by less than a millionth of what its members' forces could. In
  judging that, a force under a billionth of the load is ignored. A pole's toppling can also be missed
  if its share of the load, over its length, is under a trillionth of a hanging weight's.

### The lists and messages
- Loads and forces are shown to four significant digits, or to the nearest whole number if that's
  finer. A half rounds up. No figure or count of sticks has commas.
- In the cutting list, a force under a millionth of the load shows as 0, beside the pull strength. It
  keeps its true strain, so a very weak member that's about to break reads 0 N and 100%.
- Warnings come in the order of the `joint` lines, before any list or picture, even with `-o -`. A
  frame that never stands gets none.
- A budget's search also stops at a design whose forces can't be balanced, which isn't an error.
- A frame that's refused for its layers has the first member that's over the limit named. If it's over
  its budget too, only that is reported.

### The picture
- The same description always gives the same picture. It's never saved over a file that holds the
  description, or an exact copy of it. That exits with 2.
- The picture is 960 pixels wide, and as long as its list. A title, a unit or a name that's too long
  for its place in the header or the list is set in smaller type.
- Each added layer makes a member wider by half of its first, and by at least a pixel. A member with
  typed strengths is as wide as one layer. Where members lie along each other, the narrower one is
  drawn over the wider, or else the later over the earlier.
- The pointer passes through a joint's name, to any member that's under it. A crowded frame is drawn
  without the names, and in a very crowded one, a break's number can cover the members around it.
- The film lasts under half a minute, unless there are hundreds of breaks. Each is always shown by
  itself, at its load, for at least a 25th of a second.
- The picture exaggerates sag. That fades as the frame falls, and never changes how it falls. Rule 7's
  40 pixels are measured without it, in a straight line, in each shot of the fall. So a frame that only
  just stays up may be drawn a little past them, and one that only just comes down a little short.
- A loose part that carries nothing stays where it was until the fall.
- A frame that can move freely from the start has its whole caption from the first shot, and in the
  still picture.
- In the fall, a roller or a slider drops once it runs off its block. A bank goes on past the
  picture's edge, and a part of the frame may roll or swing out of view.
