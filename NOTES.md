# Notes

## Rules that must always hold
1. Each area's value is counted at most once in a scenario, and the items sum to its total.
2. Areas that a fire can cross between are in one scenario, no others are, and no area is left out.
   The first scenario is the worst.
3. A wall with no known rating offers no protection.
4. No improvement raises any fire's loss: a higher rating, a lower or sealed leak, working sprinklers,
   one more supplier on a link, a higher share or a shorter lead time. So a new or worse leak never
   lowers one.
5. On each day a department loses the output that its own damage or its links force it to, and no
   more, by README.md's four rules. Departments never wait for each other in a circle.
6. Smoke only spoils the contents of unburned areas. It stops no department, takes no days off a
   stock, and goes no further.
7. With floors recorded as README.md says, a slab's price is the loss that comes of changing that one
   rating and estimating again.
8. Every amount within the limit on a site's worth is exact.
9. A mistake in a survey comes back as a refusal that says where it is, and never as a low estimate.
   Leaving out a figure that could lower the estimate is such a mistake. README.md gives the slips that
   can't be noticed.
10. Time grows with about the square of a site's size, however many floors it has, and not with the
    number of days. Smoke adds almost none if no wall leaks, and leaks take up to three times as long.
    README.md gives the exceptions.

## Other rules
- Stock takes its days off the start of a link's shortage, and a department's own stoppage and a
  supplier's overlap fully. Say a fire stops a fuel store for 100 days and a dye house for 30, and the
  boiler between them has fuel for 30. The dye house loses 70 days.
- A lead time counts from the fire, so it runs while stock is being used. A supplier with a lead time
  delivers by its own output, which the same fire may have cut.
- If several suppliers cause a department's last short day, any of them may be named.
- No indemnity period cuts a stoppage short.
- Working sprinklers shorten the gap and lower the wall rating that an area needs, by the insurer's
  table. They never save a part of an area that's alight, and never stop a fire between areas that
  touch and have no rated wall.
- Of several walls between two areas, the weakest decides. Listing a weak or unrated wall as well as
  a good one, or naming more areas on it, can therefore raise the loss.
- A fire crosses a gap both ways or neither, so the more demanding area decides for both.
- A gap is the shortest distance between two outlines, rounded down to a millimeter. A gap or a
  rating that equals the insurer's figure is enough. Another building in between gives no shelter.
- An outline may run either way, repeat a corner, and touch or retrace itself. One that crosses
  itself is refused, even at a corner or along a stretch that it shares. So a closed courtyard has
  to be drawn the other way around from the outside. One that encloses nothing is refused too.
- One crossing may be accepted: a spike of no width through an edge, where each of the two also
  doubles back along the other. No floor is inside out then, and gaps are measured to it as drawn.
- A part is refused if it leaves out `building_value`, `rebuild_days`, the `value` of its contents or
  `daily_value`. A 0 that's written is accepted.
- An area is refused if a corner's x or y is left out, so the origin is written `{0, 0}`, and not `{}`.
- A figure that's only added to hasn't been given. It starts at -987,654,321,987,654, so
  `daily_value += share` with no `daily_value = 0` before it is refused as negative, unless the sum
  that's added reaches 987,654,321,987,654.
- A link is refused if a supplier in its list leaves out its share or lead time, or has a share outside
  1 to 100. It's also refused if its regular shares total less than 100, if it lists a supplier twice,
  or if its customer is one of several suppliers. A customer may be its link's only supplier, which
  changes nothing.
- A link that gives both its one `supplier` and a list of `suppliers` is refused, as leaving out a share.
- A wall is refused if its leak has a percent that's left out, or isn't from 1 to 100. A wall that's
  given no leak at all lets no smoke through.
- A part is refused if it has a negative amount, number of days, gap or rating, a position that's
  left out or refers to nothing, or a name that isn't UTF-8. A mistake in an item of contents is its
  area's, and a negative `gap_margin_mm` is the site's.
- The limit of 1,000 km is on each of x and y, and a corner at just 1,000 km is accepted.
- A name that isn't UTF-8 isn't quoted in a message, which gives the part's position alone.
- Of several mistakes in a survey, a refusal names any one.
- A hazard is refused if a gap in it is under 1,000 mm, a rating is under 10 minutes, or either is higher
  with sprinklers than without. That holds even if no area has the hazard. The fault for a 0 is
  `no_separation`, and not `wrong_unit`.
- A wall is refused if one side is empty, or if an area is on both sides.
- A site is refused if it has no areas, or if all its property, plus all its production for the
  longest rebuild, wouldn't fit in a signed 64-bit number.
- A department may have no areas, as a sister plant or an outside firm would. It's refused if it has a
  daily value above 0 and is the customer of no link. One that's any link's customer needs no areas,
  even if no fire can cost it anything.
- Burned areas are rebuilt at the same time, and lost production is never made up later.
- If a department's own damage lasts as long as any shortage of supply, its own damage is the cause.
- Of two scenarios with equal losses, the one with the earlier area comes first.
- Findings that would make the same difference are in the order of their walls, or of their areas.
- Where a fire passes through a wall, the wall is listed and not the gap. A breach is listed even if
  mending it alone would save nothing.
- A wall that's tried as failed fails along its whole length.
- A wall that's tried as made safe, or as failed, leaks just as it did. A leak alone doesn't make a wall
  breached, and sealing one isn't priced.
- A barely safe gap isn't listed if a wall between the same areas would hold the fire anyway.
