# Notes

## Open questions
- **Does a frame that can only swing "move freely"?** A weight that hangs from one stick can swing,
  but doesn't fall, and the spec speaks of hanging frames. So a frame counts as moving freely when
  no forces balance the load, or when they balance it only as a pencil balances on its point. It
  still stands if the load pulls it back, if it only rolls along its rollers, or if the part that's
  loose carries nothing.
- **What is "strain"?** The spec gives members strengths but no elasticity, so strain is a member's
  force as a share of its strength in that direction. The most overloaded member has the most.

## Rules that must always hold
1. While the frame stands, the forces balance at every joint.
2. The member that breaks is the most overloaded one. In a tie, it's the one that I listed first.
3. A member breaks at most once, and carries nothing afterward.
4. The load never goes down. Nothing breaks below its strength, and the load never rises past a
   member's strength without breaking it.
5. The frame falls when it can move freely, and no sooner.
6. The picture tells the same story as the list: the same members, in the same order, at the same
   loads.
