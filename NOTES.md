# Notes

## Open questions about the spec
The spec is a brief. Where it leaves a choice, the library takes the one that gives the larger loss.

- **What do working sprinklers do?** Here they shorten the gap and lower the wall rating that an area
  needs, by the insurer's table. They never save a part of an area that's alight, and never stop a
  fire between areas that touch and have no rated wall.
- **Are two walls between the same two areas side by side, or one behind the other?** Here they're
  sections of one boundary, so the weakest decides.
- **Can a fire cross a gap in one direction only?** Here it can't. The spec speaks of groups, so the
  more demanding of the two areas decides for both.
- **Does a stoppage end with the policy's indemnity period?** The spec names none, so it isn't cut off.

## Rules that must always hold
1. Each area's value is counted at most once in a scenario, and the items sum to its total.
2. A wall with no known rating offers no protection.
3. Improving a wall never raises the estimated loss.
4. Areas that a fire can cross between are in one scenario, no others are, and no area is left out.
5. A department stops for as long as its own damage or its suppliers force it to, and no longer.
6. The first scenario is the worst, and working sprinklers never make it worse.
7. A survey that makes no sense is refused, and never turned into a low estimate.
