# Reviews

## 2027-01-07, after "Smoke past a wall" (fcd288a)
Three bugs: two of time, and one wrong amount that takes a very large figure. All were seen from C++,
with the library from `stet build --lib c`. "The bakery" is the site in TICKET.md.

### What was tried, and was right
- 400,000 generated sites, called from four threads at once, against a new slow model. They had leaks,
  overlapping areas, several walls between two areas, shared and looped links, ties and very large
  values. Every scenario's areas, items and periods agreed, and so did every gap and wall that was
  listed, with its price and its order.
- 2,000,000 random small outlines, of which none that was accepted had a floor inside out, and 200,000
  sound ones that touch and retrace themselves, of which none was refused as crossing.
- Leaks that are left out or out of range, a site worth exactly the limit and 1 more, the largest days,
  gaps and coordinates, outlines of 10,000 corners, and a thread with a 32 KB stack.
- Sites of 1,600 areas with no leak, before and after the ticket. They take as long as they did.

### Bugs, worst first
**1. Leaks make a survey up to 75 times slower, and seconds become minutes.** This is the test layout
"a wall between each two rooms", with the partitions on each floor unrated, so that a floor burns as one.

- Input: one hazard, `{15'000, 120}` and `{15'000, 60}`. Each floor is a square grid of touching,
  sprinklered 10 m rooms, on the same plan. Each room has a building value of 1,000, contents of 100 and
  10 days to rebuild. Each two rooms that are at most two columns and two rows apart have a wall of their
  own. It has no rating if they're on one floor, and is rated 60 otherwise. There are no departments.
  Estimate it, then give every wall `Leak{25}` and estimate it again.
- Right: a few seconds. README.md says that a leak in every wall took up to three times as long as none.
- Seen:

  | Floors | Areas | Walls | No leak | Leaking |
  |-|-|-|-|-|
  | 10, of 5 by 5 | 250 | 17,925 | 0.18 s | 5.3 s |
  | 5, of 10 by 10 | 500 | 23,950 | 0.23 s | 12 s |
  | 2, of 22 by 22 | 968 | 21,148 | 0.49 s | 12 s |
  | 10, of 10 by 10 | 1,000 | 96,300 | 1.8 s | 137 s |

**2. In a tall building, time grows with the cube of its rooms or faster.**

- Input: one hazard, `{15'000, 120}` and `{8'000, 60}`. Each floor is a 10 by 10 grid of touching,
  sprinklered 5 m rooms, on the same plan, with the values above. There are no departments or leaks,
  and `gap_margin_mm` is 0.
- Right: seconds. README.md says that time grows with about the square of a site's size, and that 5,000
  areas took 10 to 16 s. Its only exceptions are loops of links, leaks and a wide margin. The same 3,000
  rooms on one floor of 60 by 50 take 2 s.
- Seen: with no walls, 10 floors take 1.5 s, 20 take 17 s, and 30 take 85 s. With 29 slabs, each naming
  all the rooms below it and all those above, 30 floors take 59 s if they're rated 60, and 66 s if 240.

**3. A large figure that's only added to is accepted, and comes out far too low.**

- Input: the bakery, with the store's contents made by `Contents c{"c"}; c.value += 1'000'000'000'000'000;`.
- Right: a refusal, with area 1 as the subject. NOTES.md says that a figure that's only added to is
  refused, and its rule 9 that leaving one out never lowers an estimate unnoticed. The amount is well
  within the limit on worth, and adding 900,000,000,000,000 is refused.
- Seen: it's accepted, and the store's fire costs 12,345,678,012,876, about 1% of what the store holds.
  Only a site valued in a very small unit would meet this.

### For the owner to decide
Each of these follows README.md, NOTES.md or the ticket, but could cost a user something.

- **A leak written as `{}` is silently no leak.** With `.leak = {}` on wall 0, the bake house's fire
  costs 880, while `Leak{}` is refused. The ticket refuses a leak whose percent is left out. README.md warns of it.
- **Stock that smoke has wholly spoiled still keeps its customer working.** Give wall 0 a leak of 100,
  and packing a link from baking with 90 days of stock in the store. The bake house's fire writes off
  all of the store's contents, yet packing loses no day: 1,880, against 2,150 with no stock.
- **Smoke from two sides costs no more than from one.** If two burning areas each leak 50% into the
  store, it loses 500 of its 1,000. This is the open question in NOTES.md, and the answer taken is the lowest.
- **README.md's advice on floors sends smoke through a sealed one.** It says to name two areas only on
  the strongest of the floors between them. Stack the bakery's bays, with the lower slab rated 240 and
  leaking 25%, and the upper rated 120 and sealed. A fire at the bottom then spoils 13 at the top, and
  one at the top spoils 50 at the bottom. A surveyor can avoid it by listing those two on a wall of
  their own, but isn't told so.
- **A name with a zero byte cuts a refusal's message short,** as a name copied from a padded buffer
  would. With wall 0 named `"a\0b"` and a leak of 0, `what()` is "wall 0 (a", which doesn't say what's wrong.
