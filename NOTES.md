# Notes

## Rules that must always hold
1. Each area's value is counted at most once in a scenario, and the items sum to its total.
2. Areas that a fire can cross between are in one scenario, no others are, and no area is left out.
   The first scenario is the worst.
3. A wall with no known rating offers no protection.
4. No improvement raises any fire's loss: a higher rating, a lower or sealed leak, working sprinklers,
   one more supplier on a link, a higher share or a shorter lead time. So a new or worse leak never
   lowers one.
5. On each day a department loses the output that its own damage or its links force it to, and no
   more, by README.md's four rules. Departments never wait for each other in a circle.
6. Smoke only spoils the contents of unburned areas. It stops no department, takes no days off a
   stock, and goes no further.
7. With floors recorded as README.md says, a slab's price is the loss that comes of changing that one
   rating and estimating again.
8. Every amount within the limit on a site's worth is exact.
9. A mistake in a survey comes back as a refusal that says where it is, and never as a low estimate.
   Leaving out a figure that could lower the estimate is such a mistake. README.md gives the slips that
   can't be noticed.
10. Time grows with about the square of a site's size, however many floors it has, and not with the
    number of days. Smoke adds almost none if no wall leaks, and leaks take up to three times as long.
    README.md gives the exceptions.

## Other rules
### Spread
- Working sprinklers shorten the gap and lower the wall rating that an area needs, by the insurer's
  table. They never save a part of an area that's alight.
- A fire crosses a gap both ways or neither. Another building in between gives no shelter.
- A gap is the shortest distance between two outlines, rounded down to a millimeter. A gap or a rating
  that equals the insurer's figure is enough.

### Production
- A department's own stoppage and a supplier's overlap fully. Say a fire stops a fuel store for 100 days
  and a dye house for 30, and the boiler between them has fuel for 30. The dye house loses 70 days.
- A lead time runs while stock is being used. A supplier with a lead time delivers by its own output,
  which the same fire may have cut.
- Burned areas are rebuilt at the same time. Lost production is never made up later, and no indemnity
  period cuts a stoppage short.
- If several suppliers cause a department's last short day, any of them may be named.
- A customer may be its link's only supplier, which changes nothing.

### Findings
- Findings that would make the same difference are in the order of their walls, or of their areas.
- Where a fire passes through a wall, the wall is listed and not the gap. A breach is listed even if
  mending it alone would save nothing.
- A wall that's tried as failed fails along its whole length.
- A leak alone doesn't make a wall breached, and sealing one isn't priced.
- A barely safe gap isn't listed if a wall between the same areas would hold the fire anyway.

### Refusals
README.md lists every kind of mistake, under "Refusals".

- An outline may run either way, repeat a corner, and touch or retrace itself. One that crosses
  itself is refused, even at a corner or along a stretch that it shares. So a closed courtyard has
  to be drawn the other way around from the outside.
- One crossing may be accepted: a spike of no width through an edge, where each of the two also
  doubles back along the other. No floor is inside out then, and gaps are measured to it as drawn.
- A corner at the origin is written `{0, 0}`, since `{}` leaves out its x and y.
- A figure that's only added to hasn't been given. It starts at -987,654,321,987,654, so
  `daily_value += share` with no `daily_value = 0` before it is refused as negative, unless the sum
  that's added reaches 987,654,321,987,654.
- A mistake in an item of contents is its area's, and a negative `gap_margin_mm` is the site's.
- A name that isn't UTF-8 isn't quoted in a message, which gives the part's position alone.
- Of several mistakes in a survey, a refusal names any one.

### Calling code
- Each fault's number is fixed, so a new one goes last.
- A structured binding leaves out a `Wall`'s `leak`, a `Link`'s `suppliers` and a `ProductionLoss`'s `periods`.
