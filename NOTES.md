# Notes

## Open questions
- Should `--max-layers` count members that lie along each other between different joints, such as A-C
  beside A-B and B-C, or from two joints at one place? Rule 11 goes by the joints, so it doesn't.

## Rules that must always hold
1. While the frame stands, the forces balance at every joint.
2. The member that breaks is the most overloaded one. In a tie, it's the one that I listed first.
3. A member breaks at most once, and carries nothing afterward.
4. The load never goes down. Nothing breaks below its strength, and the load never rises past a
   member's strength without breaking it.
5. The frame falls when it can move freely, and no sooner.
6. The picture tells the same story as the list: the same members and no others, in the same order,
   at the same loads.
7. Every picture shows a loaded joint move 40 pixels, or else says just one of two things: that what
   is left catches itself, if no joint moves that far, or that the load barely moves. The exaggerated
   sag doesn't count.
8. A pin tears out only after the last listed failure, and only where the frame would otherwise stay
   up.
9. The design that a budget chooses never exceeds that budget, never falls at a lower load than mine,
   and differs from mine only by added layers.
10. If I type its layers in and run without a budget, I get the same lists and picture.
11. With `--max-layers N`, the members of sticks between any two joints have at most N layers in all.
12. I'm never shown a result that needs a pin or a roller to pull down, without being told which.
13. Nothing that's invisible at that moment answers the pointer, or blocks it.

## Other rules
- A frame moves freely when no forces balance the load, or when they balance it only as a pencil
  balances on its point. It stands if it only swings back, rolls on its rollers, or has a loose part
  that carries nothing.
- The test ends when the frame starts to move, even if it would catch itself, and nothing more breaks
  in the fall. So a V that loses one arm swings down and hangs from the other. A straight line of
  sticks that's loaded across, or that's pushed along its length and could kink, counts as falling.
- Strain is a member's force as a share of its strength in that direction. The most overloaded member
  has the most.
- Strains within one part in a billion are tied, so that rounding never settles a tie.
- A force under a trillionth of the largest is rounding and counts as zero, unless it's over a
  millionth of the lightest load.
- A frame so nearly limp that its forces would be tens of millions of times the load may count as
  moving freely. If rounding keeps the forces from balancing for any other reason, the command says
  so and exits with 1. It does the same if a frame that seems to stand can swing or roll, and one of
  its loads is under a hundred-millionth of the total.
- A frame that can swing falls if it's off balance by more than about a millionth of its lightest
  load, or if the load pulls it back by less than a millionth of what its members' forces could. In
  judging that, a force under a billionth of the load is ignored. A pole's toppling can also be missed
  if its share of the load, over its length, is under a trillionth of a hanging weight's.
- A support's pull that's within one part in a billion of a millionth of the load isn't over it. A
  frame that never stands gets no warning. Warnings are printed before the lists and the picture.
- A position is kept to 15 digits or more. Within that, it doesn't matter how far from 0 0 the frame
  is drawn. A joint that's rounded off a sloping line is taken where it's typed.
- Positions run from -1e9 to 1e9, strengths and shares from 1e-9 to 1e9, and stiffness from 0.001 to
  1000. A member has to be longer than 1e-9, and than a millionth of the frame.
- For members of sticks, the cutting list and the budget, values within one part in a billion are
  equal. So a member that's that near to a whole number of sticks takes that many, one that would
  buckle that near to its crushing strength is crushed, and a strength that's that near to 1e-9 or 1e9
  is in range. A number that's typed has to be within its limits exactly.
- A member's layers may be typed as any number that's whole, such as 2.0, but `--budget` and
  `--max-layers` take no decimal point. A count of sticks has no commas.
- A `stick` line that no member uses changes nothing.
- In the cutting list, a force under a millionth of the load shows as 0, beside the pull strength. It
  keeps its true strain, so a very weak member that's about to break reads 0 N and 100%.
- A budget adds each layer to the first member in the list of failures that can take it. It stops when
  none can, or when the new design's forces can't be balanced, which isn't an error. Of the designs
  that fall within one part in a billion of the highest load, it chooses the earliest.
- A member can't take a layer once it has as many as `--max-layers`, or 9 without that option. The limit
  doesn't touch a member with typed strengths, whatever its stiffness.
- A frame that's refused for its layers has the first member that's over the limit named. If it's over
  its budget too, only that is reported.
- A frame needs a support, a member and a load. A joint with no members is refused, and so is a load
  on a pin or a roller, which wouldn't test the frame.
- A title runs to the end of its line, even past a #.
- Members that cross without a joint don't touch.
- Each added layer makes a member wider by half of its first, and by at least a pixel. A member with
  typed strengths is as wide as one layer.
- Where members lie along each other, the narrower one is drawn over the wider, or else the later over
  the earlier. In a very crowded frame, a break's number can cover the members around it.
- The pointer passes through a joint's name, to any member that's under it.
- Loads and forces are shown to four significant digits, or to the nearest whole number if that's
  finer. A half rounds up.
- The film lasts under half a minute, unless there are hundreds of breaks. Each is always shown by
  itself, at its load, for at least a 25th of a second.
- The picture is 960 pixels wide, and as long as its list. A title, a unit or a name that's too long
  for its place in the header or the list is set in smaller type. A crowded frame is drawn without
  its joints' names.
- The picture exaggerates sag. That fades as the frame falls, and never changes how it falls. A loose
  part that carries nothing stays where it was until the fall.
- The 40 pixels are measured in a straight line, in each shot of the fall. The sag is drawn on top,
  so a frame that only just stays up may be drawn a little past them, and one that only just comes
  down a little short.
- A frame that can move freely from the start has its whole caption from the first shot, and in the
  still picture.
- In the fall, a roller or a slider drops once it runs off its block. A bank goes on past the
  picture's edge, and a part of the frame may roll or swing out of view.
- The picture is never saved over a file that holds the description, or an exact copy of it. That
  exits with 2.
- The same description always gives the same picture.
